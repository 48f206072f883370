import stackless { Next, StepTable, Task }
import ./helpers { Trail, spawn_each, take_buffer }
import ./rig { Rig, erased }

// Page 0 gets 1s, and page 1 gets 2s.
fn fill_and_program(edit _trail: Trail, edit task: Task) -> Next {
  page = task.saved[0]
  task.buffer().fill(u8(page + 1))
  :program(0, page)
}

test "a child can't fill the buffer that its sibling is programming" {
  var table = StepTable<Trail>.new()
  child = table.routine([fill_and_program])
  write = table.routine([take_buffer, spawn_each(_, _, [child, child])])
  var drive = Rig.new(table)
  drive.kernel.submit(0, write, children: 2)

  (outcome, time) = drive.finish()
  expect drive.read([0, 1]) == [1, erased]
  expect outcome is :faulted(_) and time == 600us
}
