import stackless { StepTable, Task }
import ./helpers { Trail, program_on, spawn_each, take_buffer }
import ./rig { Rig, erased }

fn note_if_written(edit trail: Trail, task: Task) {
  if task.position == 2 and not task.has_failed { trail.push("wrote {task.saved[0]}") }
}

test "cleanups can tell which pages an aborted write programmed" {
  var table = StepTable<Trail>.new()
  child = table.routine([take_buffer, program_on(_, _, 0)], note_if_written)
  write = table.routine([spawn_each(_, _, [child, child])])
  var drive = Rig.new(table)
  drive.kernel.submit(0, write, children: 2)
  expect drive.flash.run(edit drive.kernel, edit drive.trail, until: 100us) is none
  expect drive.kernel.abort(0) and drive.finish() == (:aborted, 600us)

  expect drive.read([0, 1]) == [0, erased]
  expect drive.trail == ["wrote 0"]
}
