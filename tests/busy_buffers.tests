import stackless { Kernel, Next, Outcome, StepTable, Task }
import ./helpers {
  Trail, fill, look, look_and_go_on, note, program_on, release, spawn_each, take_buffer, transfers,
}
import ./rig { Rig, erased, small_limits }

// Page 0 gets 1s, and page 1 gets 2s.
fn fill_and_program(edit _trail: Trail, edit task: Task) -> Next {
  page = task.saved[0]
  task.buffer().fill(u8(page + 1))
  :program(0, page)
}

test "a child can't fill the buffer that its sibling is programming" {
  var table = StepTable<Trail>.new()
  child = table.routine([fill_and_program])
  write = table.routine([take_buffer, spawn_each(_, _, [child, child])])
  var rig = Rig.new(table, Trail())
  rig.kernel.submit(0, write, children: 2)

  expect rig.finish() == (0, :faulted(:buffer_is_busy), 600us)
  expect rig.read_pages([0, 1]) == [1, erased]
}

fn program_if_free(edit trail: Trail, edit task: Task) -> Next {
  fill_and_program(edit trail, edit task) catch :buffer_is_busy { :done }
}

test "a step that catches a busy buffer goes on" {
  var table = StepTable<Trail>.new()
  child = table.routine([program_if_free])
  write = table.routine([take_buffer, spawn_each(_, _, [child, child])])
  var rig = Rig.new(table, Trail())
  rig.kernel.submit(0, write, children: 2)

  expect rig.finish() == (0, :succeeded, 600us)
  expect rig.read_pages([0, 1]) == [1, erased]
}

test "children can mirror a page from one buffer" {
  var table = StepTable<Trail>.new()
  child = table.routine([program_on(_, _, 0)])
  mirror = table.routine([take_buffer, fill(_, _, 7), spawn_each(_, _, [child; 3]), look_and_go_on])
  var rig = Rig.new(table, Trail())
  rig.kernel.submit(0, mirror, children: 3)

  expect rig.finish() == (0, :succeeded, 1800us) and rig.firmware == ["7"]
  expect rig.read_pages([0, 1, 2]) == [7, 7, 7]
}

const pairs: List<(Next, Next, Outcome)> = [
  (:read(0, 0), :read(1, 0), :faulted(:buffer_is_busy)),
  (:read(0, 0), :program(1, 0), :faulted(:buffer_is_busy)),
  (:program(0, 0), :read(1, 0), :faulted(:buffer_is_busy)),
  (:program(0, 0), :program(1, 0), :succeeded),
  (:read(0, 0), :erase(1, 0), :succeeded),
  (:erase(0, 0), :read(1, 0), :succeeded),
  (:read(0, 0), :read(9, 0), :faulted(:no_such_channel)),
]

test "a transfer that's still in line shares its buffer only if both are programs" {
  (first, second, outcome) = each(pairs)
  var table = StepTable<Trail>.new()
  eraser = table.routine([note(_, _, "erase", :erase(0, 0))])
  children = [first, second].map(next => table.routine([note(_, _, "child", next)]))
  parent = table.routine([take_buffer, spawn_each(_, _, children)])
  var rig = Rig.new(table, Trail())
  rig.kernel.submit(0, eraser)
  rig.kernel.submit(1, parent, children: 2)

  if outcome is :succeeded {
    expect rig.finish() == (0, :succeeded, 3ms) and rig.finish().1 == :succeeded
  } else {
    // It would have had to wait for a transfer that started.
    expect rig.finish() == (1, outcome, 0us) and rig.finish() == (0, :succeeded, 3ms)
  }
}

test "a buffer is busy until the last of its programs is finished, even if they fail" {
  var table = StepTable<Trail>.new(), trail = Trail()
  left = table.routine([program_on(_, _, 0)])
  right = table.routine([program_on(_, _, 1)])
  watcher = table.routine(List.filled(9, look_and_go_on(_, _)))
  parent = table.routine([take_buffer, spawn_each(_, _, [left, right, watcher])])
  var kernel = Kernel.new(table, small_limits)
  kernel.submit(0, parent, children: 3)
  expect transfers(List.filled_by(5, _ => kernel.dispatch(edit trail))).size == 2

  is_ok = each(true, false)
  for channel in each([0, 1], [1, 0]) {
    expect kernel.finish_transfer(channel, is_ok) is none
    for _ in 0..2 { expect kernel.dispatch(edit trail) == :ran }
  }

  expect trail == ["buffer_is_busy", "buffer_is_busy", "0"]
}

test "a cleanup can't see a buffer that the hardware still has through a sibling" {
  var table = StepTable<Trail>.new()
  child = table.routine([program_on(_, _, 0)], look)
  mirror = table.routine([take_buffer, fill(_, _, 7), spawn_each(_, _, [child, child])], look)
  var rig = Rig.new(table, Trail())
  rig.kernel.submit(0, mirror, children: 2)
  expect rig.run(until: 100us) == []

  expect rig.kernel.abort(0) and rig.finish() == (0, :aborted, 600us)
  expect rig.firmware == ["buffer_is_busy", "7", "7"]
}

test "a child that releases a busy buffer is told that it's shared" {
  var table = StepTable<Trail>.new()
  children = [table.routine([program_on(_, _, 0)]), table.routine([release])]
  parent = table.routine([take_buffer, spawn_each(_, _, children)])
  var rig = Rig.new(table, Trail())
  rig.kernel.submit(0, parent, children: 2)

  expect rig.finish() == (0, :faulted(:buffer_is_shared), 600us)
}
