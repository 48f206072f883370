import stackless { LockMode, Step, StepTable }
import ./lock_rig {
  Drive, LockRig, erase, fault_of, lock, locked_erase, routine, split, take_buffer, unlock,
}

test "a lock's only holder is upgraded at once, and goes behind the ready tasks" {
  var table = StepTable<Drive>.new()
  upgrader = routine(edit table, [lock(0, :shared), lock(0, :exclusive)])
  other = routine(edit table, [lock(1, :shared)])
  var rig = LockRig.new(table, [upgrader, other])
  expect rig.run() == [(1, :succeeded, 0), (0, :succeeded, 0)]
  expect rig.kernel.report().peak_bytes_per_blocked_command == 0
}

test "an upgrade passes the lock's line, and keeps later requests out" {
  var table = StepTable<Drive>.new()
  upgrader = routine(edit table, [lock(0, :shared), lock(0, :exclusive), erase])
  writer = locked_erase(edit table, 0, :exclusive)
  reader = locked_erase(edit table, 0, :shared)
  has_line = each(false, true)
  var rig = LockRig.new(table, if has_line { [upgrader, writer][..] } else { [upgrader][..] })
  expect rig.run(until: 100us) == []
  rig.kernel.submit(2, reader)
  expect rig.times() == if has_line { [3000, 6000, 9000][..] } else { [3000, 6000][..] }
}

test "a child upgrades under its parent's lock, and the parent after the join" {
  var table = StepTable<Drive>.new()
  child = routine(edit table, [lock(2, :shared), lock(2, :exclusive), erase])
  parent = routine(edit table, [lock(1, :shared), split(_, _, [child]), lock(1, :exclusive), erase])
  var rig = LockRig.new(table, [parent])
  expect rig.run(until: 100us) == [] and rig.held_and_waiting() == (2, 0)
  expect rig.times() == [6000]
}

test "a child can't upgrade its parent's lock" {
  var table = StepTable<Drive>.new()
  request = lock(1, :exclusive)
  child = routine(edit table, each([request][..], [lock(2, :shared), request][..]))
  parent = routine(edit table, [lock(1, :shared), split(_, _, [child]), request, erase])
  var rig = LockRig.new(table, [parent])
  expect rig.run() == [(0, :faulted(:out_of_order), 0)]
}

test "any other request by a task that has a lock is still out of order" {
  table = StepTable<Drive>.new()
  reading = lock(1, :shared)
  writing = lock(1, :exclusive)
  either = lock(1, each(LockMode.all))
  expect fault_of(table, [reading, reading]) == :out_of_order
  expect fault_of(table, [reading, lock(each(0, 2), :exclusive)]) == :out_of_order
  expect fault_of(table, [reading, take_buffer, writing]) == :out_of_order
  expect fault_of(table, [writing, either]) == :out_of_order
  expect fault_of(table, [reading, writing, either]) == :out_of_order
}

test "a task that gives up an upgraded lock may take a lower one" {
  lower = lock(0, each(LockMode.all))
  expect fault_of(StepTable.new(), [lock(1, :shared), lock(1, :exclusive), unlock, lower]) is none
}
