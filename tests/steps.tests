import stackless { Completion, Kernel, Limits, Next, StepTable, Task }
import ./helpers { Trail, note, outcomes, settle }

const limits = Limits { commands: 3, records: 2 }

test "commands take turns, a step at a time" {
  var table = StepTable<Trail>.new(), trail = Trail()
  routine = table.routine([note(_, _, "first", :go_on), note(_, _, "second", :done)])
  var kernel = Kernel.new(table, limits)
  kernel.submit(2, routine, [7, 0, 0])
  kernel.submit(0, routine, [8, 0, 0])

  expect outcomes(settle(edit kernel, edit trail)) == [(2, :succeeded), (0, :succeeded)]
  expect trail == ["first 7", "first 8", "second 7", "second 8"]
}

test "a task that passes its last step is done, and doesn't run into the next routine" {
  var table = StepTable<Trail>.new(), trail = Trail()
  empty = table.routine([])
  short = table.routine([note(_, _, "short", :go_on)])
  _ = table.routine([note(_, _, "other", :done)])
  var kernel = Kernel.new(table, limits)
  kernel.submit(0, empty)
  kernel.submit(1, short)

  expect outcomes(settle(edit kernel, edit trail)) == [(0, :succeeded), (1, :succeeded)]
  expect trail == ["short 0"]
}

fn add_and_count_down(edit _trail: Trail, edit task: Task) -> Next {
  task.saved[1] += task.saved[0]
  task.saved[0] -= 1
  if task.saved[0] > 0 { task.go_to(task.position) }
  :go_on
}

test "a step can loop, and the completion has the saved values" {
  var table = StepTable<Trail>.new(), trail = Trail()
  _ = table.routine([note(_, _, "other", :done)])
  routine = table.routine([note(_, _, "start", :go_on), add_and_count_down])
  var kernel = Kernel.new(table, limits)
  kernel.submit(1, routine, [4, 0, 9])

  expected = Completion { command: 1, outcome: :succeeded, saved: [0, 10, 9] }
  expect settle(edit kernel, edit trail) == [:completed(expected)]
  expect trail == ["start 4"]
}

fn jump(edit _trail: Trail, edit task: Task, position: Int) -> Next {
  task.go_to(position)
  :go_on
}

test "a jump out of the routine faults that command alone" {
  var table = StepTable<Trail>.new(), trail = Trail()
  wild = table.routine([jump(_, _, each(-1, 2, 1 << 16)), note(_, _, "wild", :done)])
  failing = table.routine([note(_, _, "failing", :failed)])
  var kernel = Kernel.new(table, limits)
  kernel.submit(0, wild)
  kernel.submit(1, failing)

  expect outcomes(settle(edit kernel, edit trail)) == [(1, :failed), (0, :faulted(:no_such_step))]
  expect trail == ["failing 0"]
}

test "an id and a record are taken until their command completes" {
  var table = StepTable<Trail>.new(), trail = Trail()
  routine = table.routine([])
  var kernel = Kernel.new(table, limits)
  expect kernel.submit(each(-1, 3, 1 << 16), routine) fails :no_such_id
  kernel.submit(0, routine)
  expect kernel.submit(0, routine) fails :id_in_use
  kernel.submit(1, routine)
  expect kernel.submit(2, routine) fails :no_room

  expect settle(edit kernel, edit trail).size == 2
  expect kernel.submit(0, routine) succeeds
  expect kernel.submit(2, routine) succeeds
}
