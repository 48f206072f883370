import stackless { Next, Routine, StepTable, Task }
import ./helpers { Trail, program_on, spawn_each, take_buffer }
import ./rig { Rig, erased }

const pages_per_block = 256

fn first_pages() -> List<u32> { List.filled_by(100, block => u32(block * pages_per_block)) }

fn erase_block(edit _trail: Trail, edit task: Task, channel: Int) -> Next {
  :erase(channel, task.saved[0] * pages_per_block)
}

// The first 100 children each erase a block, and the last one faults.
fn add_faulty_eraser(edit table: StepTable<Trail>) -> Routine {
  var children = List.filled(100, table.routine([erase_block(_, _, 0)]))
  children.push(table.routine([erase_block(_, _, 9)]))
  table.routine([spawn_each(_, _, children)])
}

test "on simulated flash, a fault stops the erases that are in line" {
  var table = StepTable<Trail>.new()
  eraser = add_faulty_eraser(edit table)
  writer = table.routine([take_buffer, program_on(_, _, 0)])
  var drive = Rig.new(table)
  for page in first_pages() {
    drive.kernel.submit(0, writer, [page, 0, 0])
    expect drive.finish().0 == :succeeded
  }

  start = drive.flash.now
  drive.kernel.submit(1, eraser, children: 101)
  expect drive.finish() == (:faulted(:no_such_channel), start + 3000us)
  expect drive.read(first_pages()) == List.filled(1, erased) + List.filled(99, 0)
}
