// A restart runs the same simulated flash with a new kernel.
import random
import runtime
import sim
import stackless { Kernel, Limits, Next, Operation, Outcome, Routine, StepTable, Task }
import tasks
import stackless/flash { Flash, Options }
import ./helpers { Trail, take_buffer }
import ./rig { erased }

const limits = Limits { commands: 4, records: 4, buffers: 8, buffer_size: 4, channels: 8, locks: 4 }

// A command saves a channel, a page and a byte.
fn start_read(edit _trail: Trail, edit task: Task) -> Next { :read(task.saved[0], task.saved[1]) }
fn start_erase(edit _trail: Trail, edit task: Task) -> Next { :erase(task.saved[0], task.saved[1]) }

fn start_program(edit _trail: Trail, edit task: Task) -> Next {
  task.buffer().fill(u8(task.saved[2]))
  :program(task.saved[0], task.saved[1])
}

fn save_byte(edit _trail: Trail, edit task: Task) -> Next {
  first = task.buffer()[0]
  task.saved[2] = first
  if task.buffer().all(byte => byte == first) { :done } else { :failed }
}

fn clean_up(edit _trail: Trail, _task: Task) {}

// Returns a kernel, and its routine for each operation.
fn boot(sizes: Limits) -> (Kernel<Trail>, [Routine; 3]) {
  var table = StepTable<Trail>.new()
  read = table.routine([take_buffer, start_read, save_byte], clean_up)
  program = table.routine([take_buffer, start_program], clean_up)
  erase = table.routine([start_erase], clean_up)
  (Kernel.new(table, sizes), [read, program, erase])
}

type Drive { kernel: Kernel<Trail>, routines: [Routine; 3], sizes: Limits, flash: Flash }

fn Drive.new(sizes: Limits = limits) -> Drive {
  (kernel, routines) = boot(sizes)
  flash = Flash.new(Options { dispatches_per_microsecond: 1_000_000 })
  Drive { kernel, routines, sizes, flash }
}

fn Drive.submit(
  edit self,
  id: Int,
  operation: Operation,
  page: u32,
  byte: u8 = 0,
  channel: u16 = 0,
) {
  @kernel.submit(id, @routines[Int(operation)], [channel, page, byte])
}

// Returns the outcome and the time of each command that completes.
fn Drive.run(edit self, until: Duration? = none) -> List<(Outcome, Duration)> {
  var trail = Trail(), endings = List<(Outcome, Duration)>()
  while @flash.run(edit @kernel, edit trail, until) is some(completion) {
    endings.push((completion.outcome, @flash.now))
  }

  endings
}

// Returns the old kernel.
fn Drive.restart(edit self, at: Duration) -> Kernel<Trail> {
  _ = @run(until: at)
  (kernel, _) = boot(@sizes)
  replace(edit @kernel, kernel)
}

// The byte that fills a page.
fn Drive.read(edit self, page: u32, channel: u16 = 0) -> Int {
  var trail = Trail()
  @submit(0, :read, page, channel: channel)
  completion = @flash.run(edit @kernel, edit trail) else panic("the read never completed")
  expect completion.outcome == :succeeded
  completion.saved[2]
}

test "a restart drops a program that the flash hasn't finished, and keeps one that it has" {
  (time, first_page) = each((100us, erased), (599us, erased), (600us, 11))
  var drive = Drive.new()
  drive.submit(0, :program, page: 1, byte: 11)
  _ = drive.restart(at: time)
  drive.submit(0, :program, page: 2, byte: 22)
  expect drive.run() == [(:succeeded, time + 600us)]
  expect drive.read(1) == first_page and drive.read(2) == 22
}

test "running the old kernel again panics, and says why" {
  sim.allow_panics(1)
  channel = each(u16(0), 1)
  message: Text = tasks.isolated(() => {
    var drive = Drive.new()
    drive.submit(0, :program, page: 1, byte: 11)
    earlier = drive.restart(at: 100us)
    drive.submit(0, :program, page: 2, byte: 22, channel)
    _ = drive.run(until: 200us)
    drive.kernel = earlier
    "{drive.run()}"
  }) catch tasks.StopReport(_) {
    runtime.last_stop()?.message else ""
  }

  expect message.contains("the kernel doesn't have the transfer that's due")
}

test "a restart drops an erase, and doesn't wait for it" {
  var drive = Drive.new()
  drive.submit(0, :program, page: 1, byte: 11)
  _ = drive.run(until: 600us)
  drive.submit(1, :erase, page: 1)
  _ = drive.restart(at: 1000us)
  expect drive.run() == [] and drive.flash.now == 1000us
  expect drive.run(until: 5000us) == [] and drive.read(1) == 11
}

test "a transfer that's dropped uses up no planned failure" {
  var drive = Drive.new()
  drive.flash.fail_next(channel: 0, page: 1)
  drive.submit(0, :program, page: 1)
  _ = drive.restart(at: 100us)
  drive.submit(0, :program, page: 1)
  expect drive.run() == [(:failed, 700us)]
  drive.submit(0, :program, page: 1)
  expect drive.run() == [(:succeeded, 1300us)]
}

test "a restart drops a transfer on each of the most channels that there can be" {
  var drive = Drive.new(Limits { ..limits, commands: 0xffff, records: 0xffff, channels: 0xffff })
  for id in 0..0xffff { drive.submit(id, :erase, page: 0, channel: u16(id)) }
  _ = drive.restart(at: 100us)
  for id in 0..0xffff { drive.submit(id, :erase, page: 0, channel: u16(id)) }
  endings = drive.run()
  expect endings.size == 0xffff and endings.all(ending => ending == (:succeeded, 3100us))
}

data Order { id: Int, operation: Operation, channel: u16, page: u32, byte: u8, ends: Duration }

// The flash as README.md describes it. `orders` are the commands in flight.
type Model {
  orders: List<Order> = [],
  pages: Map<(u16, u32), u8> = Map(),
  failing: Set<(u16, u32)> = Set(),
}

table time_of(operation: Operation) -> Duration {
  :read    => 60us
  :program => 600us
  :erase   => 3ms
}

// Returns whether the transfer succeeds. All of a channel's pages are in one block.
fn Model.perform(edit self, order: Order) -> Bool {
  address = (order.channel, order.page)
  if @failing.swap_remove(address) { return false }
  match order.operation {
    :read => {}
    :program if @pages.has(address) => return false
    :program => @pages[address] = order.byte
    :erase => @pages.retain((other, _) => other.0 != order.channel)
  }

  true
}

// A transfer that ends just as a run does is finished, but its command completes in the next run.
fn Model.run(edit self, from: Duration, until: Duration, edit endings: List<(Outcome, Duration)>) {
  for order in @orders.sorted_by(each => (each.ends, each.channel)) {
    if from < order.ends <= until {
      endings.push((if @perform(order) { :succeeded } else { :failed }, order.ends))
    }
  }

  @orders.retain(order => order.ends >= until)
}

test "with restarts at any times, the flash has just what its finished transfers left" (seed: u32) {
  var rng = random.stream(seed, 0), drive = Drive.new(), model = Model {}
  for _ in 0..20 {
    var expected = List<(Outcome, Duration)>(), endings = List<(Outcome, Duration)>()
    for _ in 0..rng.below(12) {
      now = drive.flash.now
      id = rng.below(limits.commands)
      (channel, page) = (u16(rng.below(2)), u32(rng.below(4)))
      if rng.chance(0.1) {
        drive.flash.fail_next(channel, page)
        model.failing.add((channel, page))
      }

      if not model.orders.any(order => order.id == id) {
        operation = [Operation.read, :program, :program, :erase][rng.below(4)]
        byte = u8(rng.below(erased))
        starts = model.orders.last_where(order => order.channel == channel)?.ends else now
        ends = starts + time_of(operation)
        drive.submit(id, operation, page, byte, channel)
        model.orders.push(Order { id, operation, channel, page, byte, ends })
      }

      until = now + [1us, 59us, 60us, 599us, 600us, 3ms][rng.below(6)]
      endings += drive.run(until)
      model.run(from: now, until, edit expected)
    }

    expect endings == expected.filter(ending => ending.1 < drive.flash.now)
    _ = drive.restart(at: drive.flash.now)
    model.orders.clear()
  }

  for channel in u16(0)..2 {
    for page in u32(0)..4 {
      drive.flash.fail_next(channel, page, times: 0)
      expect drive.read(page, channel) == (model.pages.get((channel, page)) else erased)
    }
  }
}
