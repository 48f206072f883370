import stackless { Kernel, Limits, Next, Routine, StepTable, Task }
import ./helpers { Trail, note, outcomes, settle, split }

const limits = Limits { commands: 4, records: 7 }

// The child with the lowest number takes the most turns.
fn dawdle(edit _trail: Trail, edit task: Task) -> Next {
  task.saved[1] += 1
  if task.saved[0] + task.saved[1] < 5 { task.go_to(0) }
  :go_on
}

test "a parent resumes once, after its last child" {
  var table = StepTable<Trail>.new(), trail = Trail()
  child = table.routine([dawdle, note(_, _, "child", :done)])
  parent = table.routine([split(_, _, child, 3, 0), note(_, _, "parent", :done)])
  var kernel = Kernel.new(table, limits)
  kernel.submit(0, parent, children: 3)

  expect outcomes(settle(edit kernel, edit trail)) == [(0, :succeeded)]
  expect trail == ["child 3", "child 2", "child 1", "parent 0"]
}

test "a join with no children resumes too" {
  var table = StepTable<Trail>.new(), trail = Trail()
  routine = table.routine([note(_, _, "join", :join), note(_, _, "after", :done)])
  var kernel = Kernel.new(table, limits)
  kernel.submit(0, routine)

  expect outcomes(settle(edit kernel, edit trail)) == [(0, :succeeded)]
  expect trail == ["join 0", "after 0"]
}

test "children that haven't been spawned yet keep other commands out" {
  var table = StepTable<Trail>.new(), trail = Trail()
  child = table.routine([])
  parent = table.routine([split(_, _, child, 4, 0)])
  var kernel = Kernel.new(table, limits)
  kernel.submit(0, parent, children: 4)
  expect kernel.submit(1, child, children: 2) fails :no_room
  kernel.submit(1, child, children: 1)
  expect kernel.submit(2, child) fails :no_room
  expect kernel.submit(2, child, children: each(7, 1 << 16, 1 << 56)) fails :too_large

  expect outcomes(settle(edit kernel, edit trail)) == [(1, :succeeded), (0, :succeeded)]
  expect kernel.submit(2, child, children: 6) succeeds
}

test "grandchildren count as declared, and a join frees the records for another split" {
  var table = StepTable<Trail>.new(), trail = Trail()
  leaf = table.routine([note(_, _, "leaf", :done)])
  middle = table.routine([split(_, _, leaf, 2, 0), note(_, _, "middle", :done)])
  top = table.routine([split(_, _, middle, 2, 2), split(_, _, leaf, 6, 0)])
  var kernel = Kernel.new(table, limits)
  kernel.submit(0, top, children: 6)

  expect outcomes(settle(edit kernel, edit trail)) == [(0, :succeeded)]
  expect trail[..6] == ["leaf 1", "leaf 2", "leaf 1", "leaf 2", "middle 1", "middle 2"]
  expect trail.size == 12
}

test "a child too many faults the command, even if records are free" {
  var table = StepTable<Trail>.new(), trail = Trail()
  child = table.routine([note(_, _, "child", :done)])
  (count, declared) = each((u32(4), 0), (u32(2), 1), (u32(1), 3))
  parent = table.routine([split(_, _, child, count, declared), note(_, _, "parent", :done)])
  var kernel = Kernel.new(table, limits)
  kernel.submit(0, parent, children: 3)

  expect outcomes(settle(edit kernel, edit trail)) == [(0, :faulted(:too_many_children))]
  expect trail.is_empty()
  expect kernel.submit(0, child, children: 6) succeeds
}

fn spawn_and(edit _trail: Trail, edit task: Task, child: Routine, next: Next) -> Next {
  task.spawn(child)
  next
}

test "a parent can't leave its children behind" {
  var table = StepTable<Trail>.new(), trail = Trail()
  child = table.routine([])
  parent = table.routine([spawn_and(_, _, child, each(Next.done, :failed, :go_on))])
  var kernel = Kernel.new(table, limits)
  kernel.submit(0, parent, children: 1)

  expect outcomes(settle(edit kernel, edit trail)) == [(0, :faulted(:not_joined))]
}

fn fail_if_first(edit trail: Trail, edit task: Task) -> Next {
  note(edit trail, edit task, "child", if task.saved[0] == 1 { :failed } else { :done })
}

fn recover(edit trail: Trail, edit task: Task) -> Next {
  trail.push("failed: {task.has_failed}")
  task.has_failed = false
  :done
}

test "a child's failure is its parent's, unless a step clears it" {
  var table = StepTable<Trail>.new(), trail = Trail()
  child = table.routine([fail_if_first])
  careless = table.routine([split(_, _, child, 2, 0), note(_, _, "parent", :done)])
  careful = table.routine([split(_, _, child, 2, 0), recover])
  var kernel = Kernel.new(table, limits)
  kernel.submit(0, careless, children: 2)
  kernel.submit(1, careful, children: 2)

  expect outcomes(settle(edit kernel, edit trail)) == [(0, :failed), (1, :succeeded)]
  expect trail == ["child 1", "child 2", "child 1", "child 2", "parent 0", "failed: true"]
}
