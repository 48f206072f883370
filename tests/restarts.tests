// A restart runs the same simulated flash with a new kernel.
import runtime
import sim
import stackless { Kernel, Limits, Next, Operation, Outcome, Routine, StepTable, Task }
import tasks
import stackless/flash { Flash, Options }
import ./helpers { Trail, take_buffer }
import ./rig { erased }

const limits = Limits { commands: 4, records: 4, buffers: 8, buffer_size: 4, channels: 8, locks: 4 }

// A command saves a channel, a page and a byte.
fn start_read(edit _trail: Trail, edit task: Task) -> Next { :read(task.saved[0], task.saved[1]) }
fn start_erase(edit _trail: Trail, edit task: Task) -> Next { :erase(task.saved[0], task.saved[1]) }

fn start_program(edit _trail: Trail, edit task: Task) -> Next {
  task.buffer().fill(u8(task.saved[2]))
  :program(task.saved[0], task.saved[1])
}

fn save_byte(edit _trail: Trail, edit task: Task) -> Next {
  first = task.buffer()[0]
  task.saved[2] = first
  if task.buffer().all(byte => byte == first) { :done } else { :failed }
}

fn clean_up(edit _trail: Trail, _task: Task) {}

// Returns a kernel, and its routine for each operation.
fn boot(sizes: Limits) -> (Kernel<Trail>, [Routine; 3]) {
  var table = StepTable<Trail>.new()
  read = table.routine([take_buffer, start_read, save_byte], clean_up)
  program = table.routine([take_buffer, start_program], clean_up)
  erase = table.routine([start_erase], clean_up)
  (Kernel.new(table, sizes), [read, program, erase])
}

type Drive { kernel: Kernel<Trail>, routines: [Routine; 3], sizes: Limits, flash: Flash }

fn Drive.new(sizes: Limits = limits) -> Drive {
  (kernel, routines) = boot(sizes)
  flash = Flash.new(Options { dispatches_per_microsecond: 1_000_000 })
  Drive { kernel, routines, sizes, flash }
}

fn Drive.submit(
  edit self,
  id: Int,
  operation: Operation,
  page: u32,
  byte: u8 = 0,
  channel: u16 = 0,
) {
  @kernel.submit(id, @routines[Int(operation)], [channel, page, byte])
}

// Returns the outcome and the time of each command that completes.
fn Drive.run(edit self, until: Duration? = none) -> List<(Outcome, Duration)> {
  var trail = Trail(), endings = List<(Outcome, Duration)>()
  while @flash.run(edit @kernel, edit trail, until) is some(completion) {
    endings.push((completion.outcome, @flash.now))
  }

  endings
}

// Returns the old kernel.
fn Drive.restart(edit self, at: Duration) -> Kernel<Trail> {
  _ = @run(until: at)
  (kernel, _) = boot(@sizes)
  replace(edit @kernel, kernel)
}

// The byte that fills a page.
fn Drive.read(edit self, page: u32, channel: u16 = 0) -> Int {
  var trail = Trail()
  @submit(0, :read, page, channel: channel)
  completion = @flash.run(edit @kernel, edit trail) else panic("the read never completed")
  expect completion.outcome == :succeeded
  completion.saved[2]
}

test "a restart drops a program that the flash hasn't finished, and keeps one that it has" {
  (time, first_page) = each((100us, erased), (599us, erased), (600us, 11))
  var drive = Drive.new()
  drive.submit(0, :program, page: 1, byte: 11)
  _ = drive.restart(at: time)
  drive.submit(0, :program, page: 2, byte: 22)
  expect drive.run() == [(:succeeded, time + 600us)]
  expect drive.read(1) == first_page and drive.read(2) == 22
}

test "running the old kernel again panics, and says why" {
  sim.allow_panics(1)
  channel = each(u16(0), 1)
  message: Text = tasks.isolated(() => {
    var drive = Drive.new()
    drive.submit(0, :program, page: 1, byte: 11)
    earlier = drive.restart(at: 100us)
    drive.submit(0, :program, page: 2, byte: 22, channel)
    _ = drive.run(until: 200us)
    drive.kernel = earlier
    "{drive.run()}"
  }) catch tasks.StopReport(_) {
    runtime.last_stop()?.message else ""
  }

  expect message.contains("the kernel doesn't have the transfer that's due")
}

test "a restart drops an erase, and doesn't wait for it" {
  var drive = Drive.new()
  drive.submit(0, :program, page: 1, byte: 11)
  _ = drive.run(until: 600us)
  drive.submit(1, :erase, page: 1)
  _ = drive.restart(at: 1000us)
  expect drive.run() == [] and drive.flash.now == 1000us
  expect drive.run(until: 5000us) == [] and drive.read(1) == 11
}

test "a transfer that's dropped uses up no planned failure" {
  var drive = Drive.new()
  drive.flash.fail_next(channel: 0, page: 1)
  drive.submit(0, :program, page: 1)
  _ = drive.restart(at: 100us)
  drive.submit(0, :program, page: 1)
  expect drive.run() == [(:failed, 700us)]
  drive.submit(0, :program, page: 1)
  expect drive.run() == [(:succeeded, 1300us)]
}

test "a restart drops a transfer on each of the most channels that there can be" {
  var drive = Drive.new(Limits { ..limits, commands: 0xffff, records: 0xffff, channels: 0xffff })
  for id in 0..0xffff { drive.submit(id, :erase, page: 0, channel: u16(id)) }
  _ = drive.restart(at: 100us)
  for id in 0..0xffff { drive.submit(id, :erase, page: 0, channel: u16(id)) }
  endings = drive.run()
  expect endings.size == 0xffff and endings.all(ending => ending == (:succeeded, 3100us))
}
