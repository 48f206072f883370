// A kernel with four locks, two buffers and eight channels, on fresh simulated flash whose steps
// take next to no time. Every routine has a cleanup.
import stackless { Fault, Kernel, Limits, LockMode, Next, Outcome, Routine, Step, StepTable, Task }
import stackless/flash { Flash, Options }

pub const limits = Limits { commands: 8, records: 32, buffers: 2, channels: 8, locks: 4 }

pub data Drive {
  // The page of channel 0 that the map names, and the last that has been handed out.
  mapped: u32 = 0,
  newest: u32 = 0,
  erases: Int = 0,
  trail: List<Text> = [],
}

// A task is named by its command and its first saved value, as in "1.0".
fn clean_up(edit drive: Drive, task: Task) {
  how = if task.is_canceled() { "canceled" } else { "stopped" }
  drive.trail.push("{task.command}.{task.saved[0]} {how}")
}

pub fn routine(edit table: StepTable<Drive>, steps: [Step<Drive>]) -> Routine {
  table.routine(steps, clean_up)
}

pub fn ask(edit _drive: Drive, edit _task: Task, next: Next) -> Next { next }

pub fn lock(number: Int, mode: LockMode) -> Step<Drive> { ask(_, _, :take_lock(number, mode)) }

pub fn take_buffer(edit _drive: Drive, edit _task: Task) -> Next { :take_buffer }

pub fn unlock(edit _drive: Drive, edit task: Task) -> Next {
  task.release_lock()
  :go_on
}

// Each erase has a channel of its own.
pub fn erase(edit drive: Drive, edit task: Task) -> Next {
  drive.trail.push("{task.command}.{task.saved[0]} erases")
  drive.erases += 1
  :erase(drive.erases - 1, 0)
}

pub fn locked_erase(edit table: StepTable<Drive>, number: Int, mode: LockMode) -> Routine {
  routine(edit table, [lock(number, mode), erase])
}

// A step that spawns a child for each routine, numbered from 1.
pub fn split(edit _drive: Drive, edit task: Task, children: [Routine]) -> Next {
  for at, child in children { task.spawn(child, [u32(at + 1), 0, 0]) }
  :join
}

// A command's id, its outcome, and when it completed, in microseconds.
pub type Ending = (Int, Outcome, Int)

pub data LockRig { kernel: Kernel<Drive>, flash: Flash, drive: Drive = Drive {} }

// Submits a command for each routine, with ids from 0.
pub fn LockRig.new(take table: StepTable<Drive>, commands: [Routine]) -> LockRig {
  var kernel = Kernel.new(table, limits)
  for id, command in commands { kernel.submit(id, command, children: 3) }
  LockRig { kernel, flash: Flash.new(Options { dispatches_per_microsecond: 1_000_000 }) }
}

// Returns the commands that complete, in the order that they do.
pub fn LockRig.run(edit self, until: Duration? = none) -> List<Ending> {
  var endings = List<Ending>()
  while @flash.run(edit @kernel, edit @drive, until) is some(completion) {
    endings.push((completion.command, completion.outcome, @flash.now.micros()))
  }

  endings
}

// Runs the commands that are left, which have to succeed. Returns their times, in order of id.
pub fn LockRig.times(edit self) -> List<Int> {
  endings = @run()
  expect endings.all(ending => ending.1 is :succeeded)
  expect @held_and_waiting() == (0, 0) and @kernel.report().commands == 0
  endings.sorted_by(ending => ending.0).map(ending => ending.2)
}

pub fn LockRig.held_and_waiting(self) -> (Int, Int) {
  report = @kernel.report()
  (report.held_locks, report.lock_waiters)
}

// Runs one command by itself, which has to leave no lock held, and returns its fault.
pub fn fault_of(take table: StepTable<Drive>, steps: [Step<Drive>]) -> Fault? {
  command = routine(edit table, steps)
  var rig = LockRig.new(table, [command])
  [(_, outcome, _)] = rig.run() else panic("the command didn't complete")
  expect rig.held_and_waiting() == (0, 0)
  if outcome is :faulted(fault) { return fault }
  expect outcome == :succeeded
  none
}

// Five commands ask for lock 0, the third of them exclusive, and a sixth for lock 1. Each erases.
pub fn readers_and_writer() -> LockRig {
  var table = StepTable<Drive>.new()
  reader = locked_erase(edit table, 0, :shared)
  writer = locked_erase(edit table, 0, :exclusive)
  other = locked_erase(edit table, 1, :exclusive)
  LockRig.new(table, [reader, reader, writer, reader, reader, other])
}
