import stackless { Fault, Kernel, Limits, LockMode, Next, Routine, Step, StepTable, Task }
import ./helpers { Trail, ask, note, outcomes, settle, take_buffer }
import ./lock_helpers {
  erase, fault_of, lock, lock_limits, locked_erase, note_answer, routine, spawn_children,
  submit_all, unlock,
}
import ./rig { Rig }

test "a lock's only holder is upgraded at once, and goes behind the ready tasks" {
  var table = StepTable<Trail>.new()
  upgrader = routine(edit table, [lock(0, :shared), lock(0, :exclusive)])
  other = routine(edit table, [lock(1, :shared)])
  var rig = submit_all(table, [upgrader, other])
  expect rig.run() == [(1, :succeeded, 0us), (0, :succeeded, 0us)]
  expect rig.kernel.report().peak_bytes_per_blocked_command == 0
}

test "an upgrade passes the lock's line, and keeps later requests out" {
  var table = StepTable<Trail>.new()
  upgrader = upgraded_erase(edit table)
  writer = locked_erase(edit table, 0, :exclusive)
  reader = locked_erase(edit table, 0, :shared)
  has_line = each(false, true)
  var rig = submit_all(table, if has_line { [upgrader, writer][..] } else { [upgrader][..] })
  expect rig.run(until: 100us) == []
  rig.kernel.submit(2, reader)
  expect rig.times() == if has_line { [3000us, 6000us, 9000us][..] } else { [3000us, 6000us][..] }
}

test "a child upgrades under its parent's lock, and the parent after the join" {
  var table = StepTable<Trail>.new()
  child = routine(edit table, [lock(2, :shared), lock(2, :exclusive), erase])
  parent = routine(edit table, [
    lock(1, :shared),
    spawn_children(_, _, [child]),
    lock(1, :exclusive),
    erase,
  ])
  var rig = submit_all(table, [parent])
  expect rig.run(until: 100us) == [] and rig.held_and_waiting() == (2, 0)
  expect rig.times() == [6000us]
}

test "a child can't upgrade its parent's lock" {
  var table = StepTable<Trail>.new()
  request = lock(1, :exclusive)
  child = routine(edit table, each([request][..], [lock(2, :shared), request][..]))
  parent = routine(edit table, [lock(1, :shared), spawn_children(_, _, [child]), request, erase])
  var rig = submit_all(table, [parent])
  expect rig.run() == [(0, :faulted(:out_of_order), 0us)]
}

test "any other request by a task that has a lock is still out of order" {
  table = StepTable<Trail>.new()
  reading = lock(1, :shared)
  writing = lock(1, :exclusive)
  either = lock(1, each(LockMode.all))
  expect fault_of(table, [reading, reading]) == :out_of_order
  expect fault_of(table, [reading, lock(each(0, 2), :exclusive)]) == :out_of_order
  expect fault_of(table, [reading, take_buffer, writing]) == :out_of_order
  expect fault_of(table, [writing, either]) == :out_of_order
  expect fault_of(table, [reading, writing, either]) == :out_of_order
}

test "a task that gives up an upgraded lock may take a lower one" {
  lower = lock(0, each(LockMode.all))
  expect fault_of(StepTable.new(), [lock(1, :shared), lock(1, :exclusive), unlock, lower]) is none
}

fn upgraded_erase(edit table: StepTable<Trail>) -> Routine {
  routine(edit table, [lock(0, :shared), lock(0, :exclusive), erase])
}

test "an upgrade waits for the other holders, ahead of the line" {
  var table = StepTable<Trail>.new()
  upgrader = upgraded_erase(edit table)
  reader = locked_erase(edit table, 0, :shared)
  writer = locked_erase(edit table, 0, :exclusive)
  var rig = submit_all(table, [upgrader, reader, writer, reader])
  expect rig.run(until: 100us) == [] and rig.held_and_waiting() == (1, 3)
  expect rig.kernel.report().blocked_commands == 4
  expect rig.times() == [6000us, 3000us, 9000us, 12_000us]
    and rig.kernel.report().blocked_commands == 0
}

// At 100 us, command 0 waits to upgrade, 1 has the lock shared and is erasing, and 2 is in line.
fn upgrade_between_readers() -> Rig<Trail> {
  var table = StepTable<Trail>.new()
  upgrader = upgraded_erase(edit table)
  reader = locked_erase(edit table, 0, :shared)
  var rig = submit_all(table, [upgrader, reader])
  expect rig.run(until: 50us) == []
  rig.kernel.submit(2, reader)
  expect rig.run(until: 100us) == []
  rig
}

test "a shared request lines up behind an upgrade" {
  var rig = upgrade_between_readers()
  expect rig.times() == [6000us, 3000us, 9000us]
}

test "an upgrade waits for an aborted holder to end" {
  var rig = upgrade_between_readers()
  expect rig.kernel.abort(1)
  expect rig.run() == [(1, :aborted, 3000us), (0, :succeeded, 6000us), (2, :succeeded, 9000us)]
}

test "an abort cancels an upgrade that's waiting, and those behind it move up" {
  var rig = upgrade_between_readers()
  expect rig.kernel.abort(0)
  expect rig.run() == [(0, :aborted, 100us), (1, :succeeded, 3000us), (2, :succeeded, 3100us)]
  expect rig.firmware == ["1.0 erases", "0.0 canceled", "2.0 erases"]
  expect rig.held_and_waiting() == (0, 0)
}

test "an abort after an upgrade cancels nothing, and leaves the lock exclusive" {
  var rig = upgrade_between_readers()
  expect rig.run(until: 3100us) == [(1, :succeeded, 3000us)] and rig.kernel.abort(0)
  expect rig.run() == [(0, :aborted, 6000us), (2, :succeeded, 9000us)]
  expect rig.firmware == ["1.0 erases", "0.0 erases", "0.0 stopped", "2.0 erases"]
}

test "a task whose upgrade was canceled keeps its shared lock through its cleanup" {
  var table = StepTable<Trail>.new(), trail = Trail()
  upgrader = upgraded_erase(edit table)
  holder =
    routine(edit table, [lock(0, :shared), ask(_, _, :erase(7, 0)), lock(0, :exclusive), erase])
  var kernel = Kernel.new(table, lock_limits)
  kernel.submit(0, upgrader)
  kernel.submit(1, holder)
  while kernel.dispatch(edit trail) is not :idle {}

  // The other holder runs first. It may upgrade now, but has to wait for the canceled task.
  expect kernel.finish_transfer(7) is none and kernel.abort(0)
  expect kernel.dispatch(edit trail) == :ran and kernel.report().lock_waiters == 1
  while kernel.dispatch(edit trail) is not :idle {}
  expect trail == ["0.0 canceled", "1.0 erases"]
}

test "an abort can take out the task that an upgrade has passed" {
  var table = StepTable<Trail>.new()
  upgrader = upgraded_erase(edit table)
  reader = locked_erase(edit table, 0, :shared)
  writer = locked_erase(edit table, 0, :exclusive)
  var rig = submit_all(table, [upgrader, reader, writer, writer])
  expect rig.run(until: 100us) == [] and rig.kernel.abort(2)
  expect rig.run(until: 101us) == [(2, :aborted, 100us)]
  expect rig.times() == [6000us, 3000us, 9000us]
}

test "a holder that gives its lock up early lets the upgrade in at once" {
  var table = StepTable<Trail>.new()
  upgrader = upgraded_erase(edit table)
  reader = routine(edit table, [lock(0, :shared), erase, unlock, erase])
  var rig = submit_all(table, [upgrader, reader])
  expect rig.times() == [6000us, 6000us]
  expect rig.firmware == ["1.0 erases", "0.0 erases", "1.0 erases"]
}

test "a second upgrade of a lock faults, since the two would wait for each other" {
  var table = StepTable<Trail>.new()
  upgrader = upgraded_erase(edit table)
  writer = locked_erase(edit table, 0, :exclusive)
  var rig = submit_all(table, [upgrader, upgrader, upgrader, writer])
  expect rig.run() == [
    (1, :faulted(:second_upgrade), 0us),
    (2, :faulted(:second_upgrade), 0us),
    (0, :succeeded, 3000us),
    (3, :succeeded, 6000us),
  ]

  expect rig.firmware == ["1.0 stopped", "2.0 stopped", "0.0 erases", "3.0 erases"]
}

fn spawn_and_upgrade(edit _trail: Trail, edit task: Task, child: Routine) -> Next {
  task.spawn(child)
  :take_lock(0, :exclusive)
}

test "a request with another mistake gets that one's fault, though an upgrade is waiting" {
  var table = StepTable<Trail>.new()
  upgrader = upgraded_erase(edit table)
  child = routine(edit table, [])
  mistakes: List<(Step<Trail>, Fault)> = [
    (lock(0, :shared), :out_of_order),
    (lock(1, :exclusive), :out_of_order),
    (lock(4, :exclusive), :no_such_lock),
    (spawn_and_upgrade(_, _, child), :not_joined),
  ]

  (mistake, fault) = mistakes[each(0..4)]
  other = routine(edit table, [lock(0, :shared), mistake])
  var rig = submit_all(table, [upgrader, other])
  expect rig.run() == [(1, :faulted(fault), 0us), (0, :succeeded, 3000us)]
}

test "upgrades of different locks may wait at the same time" {
  var table = StepTable<Trail>.new()
  first = upgraded_erase(edit table)
  second = routine(edit table, [
    lock(1, :shared),
    ask(_, _, :go_on),
    ask(_, _, :go_on),
    lock(1, :exclusive),
    erase,
  ])
  child = locked_erase(edit table, 1, :shared)
  parent = routine(edit table, [lock(0, :shared), spawn_children(_, _, [child])])
  var rig = submit_all(table, [first, parent, second])
  expect rig.run(until: 100us) == [] and rig.held_and_waiting() == (2, 2)
  expect rig.times() == [6000us, 3000us, 6000us]
}

test "an upgrade waits for the most holders that there can be" {
  var table = StepTable<Trail>.new(), trail = Trail()
  share: Step<Trail> = note(_, _, "share", :take_lock(0, :shared))
  upgrader = table.routine([
    share,
    note(_, _, "upgrade", :take_lock(0, :exclusive)),
    note(_, _, "upgraded", :done),
  ])
  reader = table.routine([share, note(_, _, "erase", :erase(0, 0))])
  var kernel = Kernel.new(table, Limits { ..lock_limits, commands: 0xffff, records: 0xffff })
  for id in 0..0xffff {
    kernel.submit(id, if id == 0 { upgrader } else { reader })
  }

  expect outcomes(settle(edit kernel, edit trail)) == []
  report = kernel.report()
  expect (report.held_locks, report.lock_waiters, report.blocked_commands) == (1, 1, 0xffff)

  trail.clear()
  for id in 1..0xfffe {
    _ = kernel.finish_transfer(0)
    expect outcomes(settle(edit kernel, edit trail)) == [(u16(id), :succeeded)]
  }

  expect trail == [] and kernel.finish_transfer(0) is none
  expect outcomes(settle(edit kernel, edit trail)) == [(0xfffe, :succeeded), (0, :succeeded)]
  expect trail == ["upgraded 0"] and kernel.report().held_locks == 0
}

// A step that spawns these children, and then asks whether it could upgrade.
fn inquire(edit trail: Trail, edit task: Task, children: [Routine]) -> Next {
  next = spawn_children(edit trail, edit task, children)
  note_answer(edit trail, task)
  next
}

// Runs one command by itself, which has to succeed.
fn answers_to(take table: StepTable<Trail>, steps: [Step<Trail>]) -> List<Text> {
  command = routine(edit table, steps)
  var rig = submit_all(table, [command])
  expect rig.times() == [0us]
  rig.firmware
}

test "a step is told yes only if its own lock is shared, with no buffer and no children" {
  var table = StepTable<Trail>.new()
  asking: Step<Trail> = inquire(_, _, [])
  reading = lock(each(0, 3), :shared)
  quiet_child = routine(edit table, [])
  asking_child = routine(edit table, [asking])
  expect answers_to(table, [asking]) == ["no"]
  expect answers_to(table, [lock(0, :exclusive), asking]) == ["no"]
  expect answers_to(table, [reading, take_buffer, asking]) == ["no"]
  expect answers_to(table, [reading, inquire(_, _, [quiet_child]), asking]) == ["no", "yes"]
  expect answers_to(table, [reading, spawn_children(_, _, [asking_child])]) == ["no"]
  expect answers_to(table, [reading, asking, unlock, asking]) == ["yes", "no"]
}

fn ask_twice_and_erase(edit trail: Trail, edit task: Task) -> Next {
  for _ in 0..2 { note_answer(edit trail, task) }
  :erase(0, 0)
}

test "asking holds up no other task, and a cleanup is told no" {
  var table = StepTable<Trail>.new()
  asker = table.routine([lock(0, :shared), ask_twice_and_erase], note_answer)
  reader = routine(edit table, [lock(0, :shared)])
  var rig = submit_all(table, [asker])
  expect rig.run(until: 100us) == [] and rig.held_and_waiting() == (1, 0)
  rig.kernel.submit(1, reader)
  expect rig.run(until: 200us) == [(1, :succeeded, 100us)]
  expect rig.kernel.abort(0) and rig.run() == [(0, :aborted, 3000us)]
  expect rig.firmware == ["yes", "yes", "no"]
}
