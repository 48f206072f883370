import stackless { Fault, Kernel, Limits, Next, Routine, StepTable, Task }
import ./helpers { Trail, note, outcomes, release, settle, split, take_buffer }

fn limits(buffers: u16) -> Limits { Limits { commands: 4, records: 8, buffers, buffer_size: 2 } }

fn fill(edit _trail: Trail, edit task: Task) -> Next {
  task.buffer().fill(u8(task.saved[0]))
  :go_on
}

fn show(edit trail: Trail, edit task: Task) -> Next {
  trail.push("{task.saved[0]} sees {task.buffer().map(Int)}")
  :go_on
}

test "tasks get buffers in the order that they asked, and nobody else writes in theirs" {
  var table = StepTable<Trail>.new(), trail = Trail()
  routine = table.routine([take_buffer, fill, show])
  var kernel = Kernel.new(table, limits(each(u16(1), 2, 4)))
  for id in 0..4 { kernel.submit(id, routine, [u32(id + 1), 0, 0]) }

  expect settle(edit kernel, edit trail).size == 4
  expect trail == ["1 sees [1, 1]", "2 sees [2, 2]", "3 sees [3, 3]", "4 sees [4, 4]"]
}

test "a released buffer goes to the task that waits, even if its holder asks again at once" {
  var table = StepTable<Trail>.new(), trail = Trail()
  greedy = table.routine([take_buffer, fill, release, take_buffer, show])
  patient = table.routine([take_buffer, show, fill])
  var kernel = Kernel.new(table, limits(1))
  kernel.submit(0, greedy, [1, 0, 0])
  kernel.submit(1, patient, [2, 0, 0])

  expect outcomes(settle(edit kernel, edit trail)) == [(1, :succeeded), (0, :succeeded)]
  expect trail == ["2 sees [1, 1]", "1 sees [2, 2]"]
}

test "children share their parent's buffer, and it stays the parent's when they end" {
  var table = StepTable<Trail>.new(), trail = Trail()
  child = table.routine([show])
  parent = table.routine([take_buffer, fill, split(_, _, child, 2, 0), show])
  other = table.routine([take_buffer, fill])
  var kernel = Kernel.new(table, limits(1))
  kernel.submit(0, parent, [7, 0, 0], children: 2)
  kernel.submit(1, other, [9, 0, 0])

  expect outcomes(settle(edit kernel, edit trail)) == [(0, :succeeded), (1, :succeeded)]
  expect trail == ["1 sees [7, 7]", "2 sees [7, 7]", "7 sees [7, 7]"]
}

fn spawn_then_release(edit _trail: Trail, edit task: Task, child: Routine) -> Next {
  task.spawn(child)
  task.release_buffer()
  :join
}

test "each misuse of a buffer faults its command, and the buffer isn't lost" {
  var table = StepTable<Trail>.new(), trail = Trail()
  taker = table.routine([take_buffer, note(_, _, "taker", :done)])
  releaser = table.routine([release])
  cases: List<(Routine, Fault)> = [
    (table.routine([show]), :no_buffer),
    (releaser, :no_buffer),
    (table.routine([take_buffer, release, show]), :no_buffer),
    (table.routine([take_buffer, take_buffer]), :second_buffer),
    (table.routine([take_buffer, split(_, _, taker, 1, 0)]), :second_buffer),
    (table.routine([take_buffer, split(_, _, releaser, 1, 0)]), :buffer_is_shared),
    (table.routine([take_buffer, spawn_then_release(_, _, taker)]), :buffer_is_shared),
  ]

  var kernel = Kernel.new(table, limits(1))
  for (routine, fault) in cases {
    kernel.submit(0, routine, children: 1)
    expect outcomes(settle(edit kernel, edit trail)) == [(0, :faulted(fault))]
  }

  kernel.submit(0, taker)
  expect outcomes(settle(edit kernel, edit trail)) == [(0, :succeeded)]
  expect trail == ["taker 0"]
}

test "a task doesn't wait forever in a kernel that has no buffers" {
  var table = StepTable<Trail>.new(), trail = Trail()
  routine = table.routine([take_buffer])
  var kernel = Kernel.new(table, limits(0))
  kernel.submit(0, routine)

  expect outcomes(settle(edit kernel, edit trail)) == [(0, :faulted(:no_buffer))]
}
