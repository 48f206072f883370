// The steps that tests share. Most are for a firmware whose state is a log of the steps that ran.
// rig.tests runs them on simulated flash, and lock_helpers.tests has more for tests of locks.
import stackless { Completion, Event, Kernel, Next, Outcome, Routine, Task, Transfer }

pub type Trail = List<Text>

// A step that logs its name and its task's first saved value, as in "read 7".
pub fn note(edit trail: Trail, edit task: Task, name: Str, next: Next) -> Next {
  trail.push("{name} {task.saved[0]}")
  next
}

// Dispatches until no task is ready, and returns the events that ask something of the caller.
pub fn settle(edit kernel: Kernel<Trail>, edit trail: Trail) -> List<Event> {
  var events = List<Event>()
  loop {
    match kernel.dispatch(edit trail) {
      :idle => return events
      :ran => {}
      event => events.push(event)
    }
  }
}

pub fn outcomes(events: [Event]) -> List<(u16, Outcome)> {
  events.filter_map(event => {
    :completed(completion) = event else return none
    (completion.command, completion.outcome)
  })
}

// A step that spawns children numbered from 1, each of which declares `declared` descendants.
pub fn split(
  edit _trail: Trail,
  edit task: Task,
  child: Routine,
  count: u32,
  declared: Size,
) -> Next {
  for number in 1..=count { task.spawn(child, [number, 0, 0], declared) }
  :join
}

pub fn transfers(events: [Event]) -> List<Transfer> {
  events.filter_map(event => if event is :start(transfer) { transfer } else { none })
}

pub fn ask<Firmware>(edit _firmware: Firmware, edit _task: Task, next: Next) -> Next { next }

pub fn take_buffer<Firmware>(edit _firmware: Firmware, edit _task: Task) -> Next { :take_buffer }

// A step that reads the page in its task's first saved value.
pub fn read_from(edit _trail: Trail, edit task: Task, channel: Int) -> Next {
  :read(channel, task.saved[0])
}

// A step that programs the page in its task's first saved value.
pub fn program_on(edit _trail: Trail, edit task: Task, channel: Int) -> Next {
  :program(channel, task.saved[0])
}

// A step that spawns a child for each routine, numbered from 0.
pub fn spawn_each(edit _trail: Trail, edit task: Task, children: [Routine]) -> Next {
  for number, child in children { task.spawn(child, [u32(number), 0, 0]) }
  :join
}

pub fn release(edit _trail: Trail, edit task: Task) -> Next {
  task.release_buffer()
  :go_on
}

pub fn fill(edit _trail: Trail, edit task: Task, byte: u8) -> Next {
  task.buffer().fill(byte)
  :go_on
}

// Logs the first byte of the task's buffer, or why it can't be seen.
pub fn look(edit trail: Trail, task: Task) {
  trail.push("{task.buffer()[0]}" catch fault { fault.name })
}

pub fn look_and_go_on(edit trail: Trail, edit task: Task) -> Next {
  look(edit trail, task)
  :go_on
}

// A cleanup that logs its task's first saved value and what it sees, as in "2 at 1, canceled".
pub fn describe_stop(edit trail: Trail, task: Task) {
  var line = "{task.saved[0]} at {task.position}"
  if task.has_failed { line += ", failed" }
  if task.is_canceled() { line += ", canceled" }
  if task.has_faulted() { line += ", faulted" }
  trail.push(line)
}
