// Makes each kind of call on a kernel with long queues, long lines for locks, upgrades, wide joins
// and deep trees, for test/constant_time.sh to count the instructions of every one. It finds them
// by the names below.
//
// Usage: instructions TASKS

import stackless { Event, Kernel, Limits, LockMode, Next, Routine, Step, StepTable, Task }

fn counted_submit(edit kernel: Kernel<Int>, id: Int, routine: Routine, tasks: u16) {
  kernel.submit(id, routine, [u32(tasks - 1), 0, 0], children: tasks - 1)
}

fn counted_dispatch(edit kernel: Kernel<Int>, edit steps: Int) -> Event {
  kernel.dispatch(edit steps)
}

fn counted_spawn(edit task: Task, routine: Routine, descendants: u32) {
  task.spawn(routine, [descendants, 0, 0], children: descendants)
}

fn counted_interrupt(edit kernel: Kernel<Int>, channel: Int) -> Bool {
  _ = kernel.finish_transfer(channel) catch _ { return false }
  true
}

// This loop is the firmware's own, so it's left out of its dispatch.
fn uncounted_loop(edit task: Task, child: Routine) {
  for _ in 0..task.saved[0] { counted_spawn(edit task, child, 0) }
}

fn split(edit _steps: Int, edit task: Task, child: Routine) -> Next {
  uncounted_loop(edit task, child)
  :join
}

// Has one child, which takes the rest of this task's declaration.
fn descend(edit _steps: Int, edit task: Task, child: Routine) -> Next {
  counted_spawn(edit task, child, task.saved[0] - 1)
  :join
}

fn release(edit _steps: Int, edit task: Task) -> Next {
  task.release_buffer()
  :go_on
}

fn unlock(edit _steps: Int, edit task: Task) -> Next {
  task.release_lock()
  :go_on
}

// Each group of commands has a lock. One of them asks for it exclusive, and the others shared.
fn lock_in_groups(edit _steps: Int, edit task: Task, group: u16, writer: u16) -> Next {
  mode: LockMode = if task.command % group == writer { :exclusive } else { :shared }
  :take_lock(task.command / group, mode)
}

// The second command upgrades lock 0, and the others erase.
fn upgrade_or_erase(edit _steps: Int, edit task: Task) -> Next {
  if task.command == 1 { :take_lock(0, :exclusive) } else { :erase(1, 0) }
}

fn upgrade_or_line_up(edit _steps: Int, edit task: Task) -> Next {
  if not task.can_upgrade() { task.release_lock() }
  :take_lock(0, :exclusive)
}

fn ask(edit steps: Int, edit _task: Task, next: Next) -> Next {
  steps += 1
  next
}

// Each load is a routine, with how many commands run it and how many tasks each of those has.
fn add_loads(edit table: StepTable<Int>, tasks: u16) -> List<(Routine, u16, u16)> {
  take_buffer: Step<Int> = ask(_, _, :take_buffer)
  read: Step<Int> = ask(_, _, :read(0, 0))
  reader = table.routine([take_buffer, read, release, ask(_, _, :erase(1, 0))])
  sharer = table.routine([take_buffer, split(_, _, table.routine([ask(_, _, :program(0, 0))]))])
  clasher = table.routine([take_buffer, split(_, _, table.routine([read]))])
  faulty = table.routine([take_buffer, read, take_buffer])
  erase: Step<Int> = ask(_, _, :erase(1, 0))
  locker = table.routine([ask(_, _, :take_lock(1, :exclusive)), take_buffer, read])
  share: Step<Int> = ask(_, _, :take_lock(0, :shared))
  var chain = reader
  for _ in 1..tasks { chain = table.routine([descend(_, _, chain)]) }
  var locking_chain = locker
  for _ in 1..tasks {
    locking_chain = table.routine([descend(_, _, locking_chain)])
  }

  [
    (reader, tasks, 1),
    (table.routine([split(_, _, reader)]), 1, tasks),
    (table.routine([split(_, _, reader)]), tasks / 4, 4),
    (table.routine([split(_, _, faulty)]), 1, tasks),
    (sharer, 1, tasks),
    (clasher, 1, tasks),
    (chain, 1, tasks),
    (locker, tasks, 1),
    (table.routine([share, split(_, _, locker)]), 1, tasks),
    (table.routine([lock_in_groups(_, _, tasks, 0), erase]), tasks, 1),
    (table.routine([lock_in_groups(_, _, tasks, 1), erase, unlock]), tasks, 1),
    (table.routine([lock_in_groups(_, _, 4, 1), erase]), tasks, 1),
    (table.routine([share, ask(_, _, :take_lock(0, :exclusive)), erase]), tasks, 1),
    (table.routine([lock_in_groups(_, _, tasks, tasks / 2), upgrade_or_erase]), tasks, 1),
    (table.routine([share, upgrade_or_line_up]), tasks, 1),
    (locking_chain, 1, tasks),
  ]
}

fn settle(edit kernel: Kernel<Int>, edit steps: Int) {
  while counted_dispatch(edit kernel, edit steps) is not :idle {}
}

fn run(tasks: u16, buffers: u16, aborted: [Int]) {
  var table = StepTable<Int>.new(), steps = 0
  loads = add_loads(edit table, tasks)
  limits = Limits {
    commands: tasks,
    records: tasks,
    buffers,
    buffer_size: 1,
    channels: 2,
    locks: tasks,
  }

  var kernel = Kernel.new(table, limits)
  for (routine, commands, tasks_each) in loads {
    // With nothing to abort, this would repeat another run.
    if aborted.first() is some(first) and first >= commands { continue }
    for id in 0..commands { counted_submit(edit kernel, id, routine, tasks_each) }
    settle(edit kernel, edit steps)
    for id in aborted { _ = kernel.abort(id) }

    loop {
      settle(edit kernel, edit steps)
      if not any channel in 0..2 { counted_interrupt(edit kernel, channel) } { break }
    }

    if kernel.report().records != 0 { panic("every command completes") }
  }
}

fn main() -> u8 {
  tasks = u16.of(Env.args().first()?.to_int() else 0) else 0
  if tasks < 4 {
    Log.line("usage: instructions TASKS, from 4 up")
    return 2
  }

  // Aborting just the writers opens their lines to all of the readers behind them.
  all = List.filled_by(tasks, id => Int(id))
  writers = all.filter(id => id % 4 == 1)
  aborts = [List<Int>(), all, writers]

  // With few buffers the tasks wait for those, and with many they wait for the channels.
  for buffers in [2, tasks] {
    for aborted in aborts { run(tasks, buffers, aborted) }
  }

  0
}
