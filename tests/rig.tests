// A kernel on simulated flash, for any test that needs time to pass or pages to be kept. Build a
// table, make a Rig of it, submit commands to its kernel, and compare what `run` returns.
//
// helpers.tests has the common steps, and `settle`, for a test that plays the hardware itself.
import stackless { Completion, Kernel, Limits, Next, Operation, Outcome, Routine, StepTable, Task }
import stackless/flash { Flash, Options }
import ./helpers { take_buffer }

pub const small_limits = Limits {
  commands: 4,
  records: 128,
  buffers: 2,
  buffer_size: 4,
  channels: 2,
}

// With these, only transfers take any time to speak of.
pub const quick_steps = Options { dispatches_per_microsecond: 1_000_000 }

pub const erased = 0xff

// A command's id, its outcome, and when it completed.
pub type Ending = (Int, Outcome, Duration)

pub type Rig<Firmware> {
  pub kernel: Kernel<Firmware>,
  pub flash: Flash,
  pub firmware: Firmware,
  // A restart makes its kernel from these.
  table: StepTable<Firmware>,
  limits: Limits,
  // The rig's own routine for each Operation.
  transfers: [Routine; 3],
}

pub fn Rig.new(
  take table: StepTable<Firmware>,
  take firmware: Firmware,
  limits: Limits = small_limits,
  options: Options = Options {},
) -> Rig<Firmware> {
  transfers = [
    table.routine([take_buffer, start_read, save_byte]),
    table.routine([take_buffer, start_program]),
    table.routine([start_erase]),
  ]

  kernel = Kernel.new(table, limits)
  Rig { kernel, flash: Flash.new(options), firmware, table, limits, transfers }
}

// Returns the commands that complete, in the order that they do.
pub fn Rig.run(edit self, until: Duration? = none) -> List<Ending> {
  var endings = List<Ending>()
  while @flash.run(edit @kernel, edit @firmware, until) is some(completion) {
    endings.push((completion.command, completion.outcome, @flash.now))
  }

  endings
}

// Runs until the next command completes.
pub fn Rig.finish(edit self) -> Ending {
  completion = @next_completion()
  (completion.command, completion.outcome, @flash.now)
}

fn Rig.next_completion(edit self) -> Completion {
  @flash.run(edit @kernel, edit @firmware) else panic("no command completed")
}

// Runs the commands that are left, which have to succeed. Returns their times, in order of id.
pub fn Rig.times(edit self) -> List<Duration> {
  endings = @run()
  expect endings.all(((_, outcome, _)) => outcome is :succeeded)
  expect @held_and_waiting() == (0, 0) and @kernel.report().commands == 0
  endings.sorted_by(((id, _, _)) => id).map(((_, _, time)) => time)
}

// How many locks are held, and how many tasks are in line for one.
pub fn Rig.held_and_waiting(self) -> (Int, Int) {
  report = @kernel.report()
  (report.held_locks, report.lock_waiters)
}

// Runs until this time, and then goes on with a new kernel. Returns the old one.
pub fn Rig.restart(edit self, at: Duration) -> Kernel<Firmware> {
  _ = @run(until: at)
  replace(edit @kernel, Kernel.new(@table, @limits))
}

// Submits a command that makes one transfer. A program fills its page with `byte`.
pub fn Rig.submit_transfer(
  edit self,
  id: Int,
  operation: Operation,
  page: u32,
  byte: u8 = 0,
  channel: u16 = 0,
) {
  @kernel.submit(id, @transfers[Int(operation)], [channel, page, byte])
}

// The byte that fills a page, which command 0 reads.
pub fn Rig.read(edit self, page: u32, channel: u16 = 0) -> Int {
  @submit_transfer(0, :read, page, channel: channel)
  completion = @next_completion()
  expect completion.outcome == :succeeded
  [_, _, byte] = completion.saved
  byte
}

pub fn Rig.read_pages(edit self, pages: [u32], channel: u16 = 0) -> List<Int> {
  pages.map(page => @read(page, channel))
}

fn start_read<Firmware>(edit _firmware: Firmware, edit task: Task) -> Next {
  [channel, page, _] = task.saved
  :read(channel, page)
}

fn save_byte<Firmware>(edit _firmware: Firmware, edit task: Task) -> Next {
  [channel, page, _] = task.saved
  first = task.buffer()[0]
  task.saved = [channel, page, first]
  if task.buffer().all(byte => byte == first) { :done } else { :failed }
}

fn start_program<Firmware>(edit _firmware: Firmware, edit task: Task) -> Next {
  [channel, page, byte] = task.saved
  task.buffer().fill(u8(byte))
  :program(channel, page)
}

fn start_erase<Firmware>(edit _firmware: Firmware, edit task: Task) -> Next {
  [channel, page, _] = task.saved
  :erase(channel, page)
}
