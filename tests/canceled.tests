import stackless { Kernel, Limits, StepTable, Task }
import ./helpers { Trail, outcomes, program_on, settle, spawn_each, take_buffer }
import ./rig { Rig, erased, small_limits }

fn note_if_written(edit trail: Trail, task: Task) {
  if task.position == 2 and not task.has_failed and not task.is_canceled() {
    trail.push("wrote {task.saved[0]}")
  }
}

test "cleanups can tell which pages an aborted write programmed" {
  var table = StepTable<Trail>.new()
  child = table.routine([take_buffer, program_on(_, _, 0)], note_if_written)
  write = table.routine([spawn_each(_, _, [child, child])])
  var rig = Rig.new(table, Trail())
  rig.kernel.submit(0, write, children: 2)
  expect rig.run(until: 100us) == []
  expect rig.kernel.abort(0) and rig.finish() == (0, :aborted, 600us)

  expect rig.read_pages([0, 1]) == [0, erased]
  expect rig.firmware == ["wrote 0"]
}

fn describe(edit trail: Trail, task: Task, role: Str) {
  var line = "{role} {task.saved[0]}"
  if task.is_canceled() { line += ", canceled" }
  if task.has_failed { line += ", failed" }
  bytes = task.buffer().size catch _ { 0 }
  trail.push("{line}, {bytes} bytes")
}

test "an abort cancels just the tasks that are in line, and that isn't a failure" {
  var table = StepTable<Trail>.new()
  child = table.routine([take_buffer, program_on(_, _, 0)], describe(_, _, "child"))
  write = table.routine([spawn_each(_, _, [child; 3])], describe(_, _, "parent"))
  var rig = Rig.new(table, Trail())
  is_worn = each(false, true)
  if is_worn { rig.flash.fail_next(channel: 0, page: 0) }
  rig.kernel.submit(0, write, children: 3)
  expect rig.run(until: 100us) == []
  expect rig.kernel.abort(0) and rig.kernel.abort(0)
  expect rig.finish() == (0, :aborted, 600us)

  failed = if is_worn { ", failed" } else { "" }
  expect rig.firmware == [
    "child 1, canceled, 4 bytes",
    "child 2, canceled, 0 bytes",
    "child 0{failed}, 4 bytes",
    "parent 0{failed}, 0 bytes",
  ]

  // These get the same four records.
  for id in 0..4 {
    rig.kernel.submit(id, write, [7, 0, 0], children: 3)
    expect rig.kernel.abort(id)
  }

  for _ in 0..4 { expect rig.finish().1 == :aborted }
  expect rig.firmware[4..] == List.filled(4, "parent 7, 0 bytes")
  expect rig.read_pages([0, 1, 2]) == [if is_worn { erased } else { 0 }, erased, erased]
}

test "a task that has just been handed its buffer isn't canceled" {
  var table = StepTable<Trail>.new(), trail = Trail()
  taker = table.routine([take_buffer], describe(_, _, "taker"))
  var kernel = Kernel.new(table, Limits { ..small_limits, buffers: 1 })
  for id in 0..2 { kernel.submit(id, taker, [u32(id), 0, 0]) }
  expect outcomes(List.filled_by(3, _ => kernel.dispatch(edit trail))) == [(0, :succeeded)]

  expect kernel.abort(1)
  expect outcomes(settle(edit kernel, edit trail)) == [(1, :aborted)]
  expect trail == ["taker 1, 4 bytes"]
}
