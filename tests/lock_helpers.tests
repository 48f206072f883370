// Steps and commands for tests of locks. They run with four locks, two buffers and eight channels,
// and take next to no time. Every routine has a cleanup.
import stackless { Fault, Limits, LockMode, Next, Routine, Step, StepTable, Task }
import ./helpers { Trail, ask }
import ./rig { Rig, quick_steps }

pub const lock_limits = Limits { commands: 8, records: 32, buffers: 2, channels: 8, locks: 4 }

// A task is named by its command and its first saved value, as in "1.0".
fn clean_up(edit trail: Trail, task: Task) {
  how = if task.is_canceled() { "canceled" } else { "stopped" }
  trail.push("{task.command}.{task.saved[0]} {how}")
}

pub fn routine(edit table: StepTable<Trail>, steps: [Step<Trail>]) -> Routine {
  table.routine(steps, clean_up)
}

pub fn lock(number: Int, mode: LockMode) -> Step<Trail> { ask(_, _, :take_lock(number, mode)) }

pub fn unlock(edit _trail: Trail, edit task: Task) -> Next {
  task.release_lock()
  :go_on
}

// Logs whether the task could upgrade its lock.
pub fn note_answer(edit trail: Trail, task: Task) {
  trail.push(if task.can_upgrade() { "yes" } else { "no" })
}

// Each erase has a channel of its own.
pub fn erase(edit trail: Trail, edit task: Task) -> Next {
  channel = trail.count(line => line.ends_with(" erases"))
  trail.push("{task.command}.{task.saved[0]} erases")
  :erase(channel, 0)
}

pub fn locked_erase(edit table: StepTable<Trail>, number: Int, mode: LockMode) -> Routine {
  routine(edit table, [lock(number, mode), erase])
}

// A step that spawns a child for each routine, numbered from 1.
pub fn spawn_children(edit _trail: Trail, edit task: Task, children: [Routine]) -> Next {
  for at, child in children { task.spawn(child, [u32(at + 1), 0, 0]) }
  :join
}

// Submits a command for each routine, with ids from 0.
pub fn submit_all(take table: StepTable<Trail>, commands: [Routine]) -> Rig<Trail> {
  var rig = Rig.new(table, Trail(), lock_limits, quick_steps)
  for id, command in commands { rig.kernel.submit(id, command, children: 3) }
  rig
}

// Runs one command by itself, which has to leave no lock held, and returns its fault.
pub fn fault_of(take table: StepTable<Trail>, steps: [Step<Trail>]) -> Fault? {
  command = routine(edit table, steps)
  var rig = submit_all(table, [command])
  [(_, outcome, _)] = rig.run() else panic("the command didn't complete")
  expect rig.held_and_waiting() == (0, 0)
  if outcome is :faulted(fault) { return fault }
  expect outcome == :succeeded
  none
}

// Five commands ask for lock 0, the third of them exclusive, and a sixth for lock 1. Each erases.
pub fn readers_and_writer() -> Rig<Trail> {
  var table = StepTable<Trail>.new()
  reader = locked_erase(edit table, 0, :shared)
  writer = locked_erase(edit table, 0, :exclusive)
  other = locked_erase(edit table, 1, :exclusive)
  submit_all(table, [reader, reader, writer, reader, reader, other])
}
