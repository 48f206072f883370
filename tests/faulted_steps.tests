// A cleanup can tell whether its own task's step faulted.
import stackless { Next, Routine, Step, StepTable, Task }
import ./helpers { Trail, ask, describe_stop }
import ./lock_helpers { spawn_children, submit_all }

fn asking(edit table: StepTable<Trail>, next: Next) -> Routine {
  table.routine([ask(_, _, next)], describe_stop)
}

fn go_astray(edit _trail: Trail, edit task: Task) -> Next {
  task.go_to(9)
  :go_on
}

test "a cleanup can tell a step that faulted from one that never ran" {
  var table = StepTable<Trail>.new()
  is_refused = each(true, false)
  command = if is_refused {
    asking(edit table, :erase(99, 0))
  } else {
    table.routine([go_astray], describe_stop)
  }

  var rig = submit_all(table, [command])
  expect rig.run()
    == [(0, :faulted(if is_refused { :no_such_channel } else { :no_such_step }), 0us)]
  rig.kernel.submit(0, command)
  expect rig.kernel.abort(0) and rig.run() == [(0, :aborted, 0us)]
  expect rig.firmware == ["0 at 0, faulted", "0 at 0"]
}

fn recover_and_erase(edit trail: Trail, edit task: Task) -> Next {
  go_astray(edit trail, edit task) catch _ { :erase(0, 0) }
}

test "a step that catches a failure hasn't faulted" {
  var table = StepTable<Trail>.new()
  command = table.routine([recover_and_erase], describe_stop)
  var rig = submit_all(table, [command])
  expect rig.run(until: 100us) == [] and rig.kernel.abort(0)
  expect rig.run() == [(0, :aborted, 3000us)] and rig.firmware == ["0 at 1"]
}

test "a child's fault isn't its siblings' or its parent's" {
  var table = StepTable<Trail>.new()
  children = [0, 0, 0, 99].map(channel => asking(edit table, :erase(channel, 0)))
  parent = table.routine([spawn_children(_, _, children)], describe_stop)
  var rig = submit_all(table, [])
  rig.kernel.submit(0, parent, children: 4)
  expect rig.run() == [(0, :faulted(:no_such_channel), 3000us)]
  expect rig.firmware
    == ["4 at 0, faulted", "2 at 1, canceled", "3 at 1, canceled", "1 at 1", "0 at 1"]
}

test "a parent that faults after it has spawned sees that, and its child doesn't" {
  var table = StepTable<Trail>.new()
  child = asking(edit table, :erase(0, 0))
  parent = table.routine([spawn_children(_, _, [child, child])], describe_stop)
  var rig = submit_all(table, [])
  rig.kernel.submit(0, parent, children: 1)
  expect rig.run() == [(0, :faulted(:too_many_children), 0us)]
  expect rig.firmware == ["1 at 0", "0 at 0, faulted"]
}

test "a fault hides no earlier failure, which still passes to the parent" {
  var table = StepTable<Trail>.new()
  child = table.routine([ask(_, _, :erase(0, 0)), ask(_, _, :erase(99, 0))], describe_stop)
  parent = table.routine([spawn_children(_, _, [child])], describe_stop)
  var rig = submit_all(table, [parent])
  rig.flash.fail_next(channel: 0, page: 0)
  expect rig.run() == [(0, :faulted(:no_such_channel), 3000us)]
  expect rig.firmware == ["1 at 1, failed, faulted", "0 at 1, failed"]
}
