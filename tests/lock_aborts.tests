import stackless { Kernel, Limits, LockMode, Next, StepTable, Task }
import ./helpers { Trail, note, outcomes, settle, split }
import ./lock_helpers {
  lock, lock_limits, locked_erase, readers_and_writer, routine, spawn_children, submit_all,
}

test "an abort takes a task out of a lock's line, and those behind it move up" {
  var rig = readers_and_writer()
  expect rig.run(until: 100us) == [] and rig.kernel.abort(2)
  expect rig.run(until: 101us) == [(2, :aborted, 100us)] and rig.held_and_waiting() == (2, 0)
  expect rig.firmware[3..] == ["2.0 canceled", "3.0 erases", "4.0 erases"]
  expect rig.times() == [3000us, 3000us, 3100us, 3100us, 3000us]
}

test "an aborted holder keeps its lock through its transfer and its cleanup" {
  var rig = readers_and_writer()
  expect rig.run(until: 3100us).size == 3 and rig.kernel.abort(2)
  expect rig.run(until: 5999us) == [] and rig.held_and_waiting() == (1, 2)
  expect rig.run() == [(2, :aborted, 6000us), (3, :succeeded, 9000us), (4, :succeeded, 9000us)]
  expect rig.firmware[3..] == ["2.0 erases", "2.0 stopped", "3.0 erases", "4.0 erases"]
}

test "all of a command's tasks leave the line before any task moves up" {
  var table = StepTable<Trail>.new()
  reader = locked_erase(edit table, 0, :shared)
  first = routine(edit table, [lock(0, :exclusive)])
  second = routine(edit table, [lock(0, :shared)])
  parent = routine(edit table, [spawn_children(_, _, [first, second])])
  var rig = submit_all(table, [reader, parent])
  expect rig.run(until: 50us) == []
  rig.kernel.submit(2, reader)
  expect rig.run(until: 100us) == [] and rig.kernel.abort(1)

  expect rig.run() == [(1, :aborted, 100us), (0, :succeeded, 3000us), (2, :succeeded, 3100us)]
  expect rig.firmware[1..] == ["1.1 canceled", "1.2 canceled", "2.0 erases", "1.0 stopped"]
}

test "a task that has just been given its lock isn't canceled, and passes it on" {
  var rig = readers_and_writer()
  expect rig.run(until: 3100us).size == 3
  expect rig.finish() == (2, :succeeded, 6000us)
  expect rig.kernel.abort(3)
  expect rig.run() == [(3, :aborted, 6000us), (4, :succeeded, 9000us)]
  expect rig.firmware[4..] == ["3.0 stopped", "4.0 erases"]
}

test "a fault by itself takes no task out of a lock's line" {
  var table = StepTable<Trail>.new(), trail = Trail()
  writer = locked_erase(edit table, 0, :exclusive)
  faulty = routine(edit table, [lock(4, :shared)])
  parent = routine(edit table, [spawn_children(_, _, [writer, writer, faulty])])
  var kernel = Kernel.new(table, lock_limits)
  kernel.submit(0, writer)
  kernel.submit(1, parent, children: 3)
  while kernel.dispatch(edit trail) is not :idle {}
  expect kernel.report().lock_waiters == 2

  _ = kernel.finish_transfer(0)
  while kernel.dispatch(edit trail) is not :idle {}
  expect trail == ["0.0 erases", "1.3 stopped", "1.1 stopped", "1.2 stopped", "1.0 stopped"]
  expect kernel.report().commands == 0 and kernel.report().held_locks == 0
}

fn lock_saved(edit _trail: Trail, edit task: Task, mode: LockMode) -> Next {
  :take_lock(task.saved[0], mode)
}

test "one abort can open many lines, and all move up before a dispatch is idle" {
  var table = StepTable<Trail>.new(), trail = Trail()
  holder = table.routine([lock_saved(_, _, :shared), note(_, _, "erase", :erase(0, 0))])
  writer = table.routine([lock_saved(_, _, :exclusive)])
  reader = table.routine([lock_saved(_, _, :shared)])
  parents =
    [holder, writer, reader, reader].map(child => table.routine([split(_, _, child, 300, 0)]))
  var kernel = Kernel.new(table, Limits { commands: 4, records: 1204, channels: 1, locks: 301 })
  for id, parent in parents { kernel.submit(id, parent, children: 300) }
  expect outcomes(settle(edit kernel, edit trail)) == [] and kernel.report().lock_waiters == 900

  expect kernel.abort(1)
  expect outcomes(settle(edit kernel, edit trail))
    == [(1, :aborted), (2, :succeeded), (3, :succeeded)]
  expect kernel.report().held_locks == 300 and kernel.report().lock_waiters == 0
}

test "an abort empties the longest line, and leaves the lock with its holder" {
  var table = StepTable<Trail>.new(), trail = Trail()
  child = table.routine([
    note(_, _, "lock", :take_lock(0, :exclusive)),
    note(_, _, "erase", :erase(0, 0)),
  ])
  parent = table.routine([split(_, _, child, 0xfffe, 0)])
  var kernel = Kernel.new(table, Limits { commands: 1, records: 0xffff, channels: 1, locks: 1 })
  kernel.submit(0, parent, children: 0xfffe)
  expect settle(edit kernel, edit trail).size == 1 and kernel.report().lock_waiters == 0xfffd

  expect kernel.abort(0) and kernel.report().lock_waiters == 0
  expect settle(edit kernel, edit trail) == [] and kernel.report().held_locks == 1
  expect kernel.finish_transfer(0) is none
  expect outcomes(settle(edit kernel, edit trail)) == [(0, :aborted)]
  expect kernel.report().held_locks == 0
}
