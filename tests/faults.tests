import stackless { Kernel, Next, Routine, StepTable, Task }
import stackless/flash { Options }
import ./helpers { Trail, note, outcomes, program_on, settle, spawn_each, take_buffer, transfers }
import ./rig { Rig, erased, small_limits }

const pages_per_block = 256

fn first_pages() -> List<u32> { List.filled_by(100, block => u32(block * pages_per_block)) }

fn erase_block(edit _trail: Trail, edit task: Task, channel: Int) -> Next {
  :erase(channel, task.saved[0] * pages_per_block)
}

fn note_if_canceled(edit trail: Trail, task: Task) {
  if task.is_canceled() { trail.push("canceled {task.saved[0]}") }
}

// The first 100 children each erase a block, and the last one faults.
fn add_faulty_eraser(edit table: StepTable<Trail>) -> Routine {
  var children = List.filled(100, table.routine([erase_block(_, _, 0)], note_if_canceled))
  children.push(table.routine([erase_block(_, _, 9)], note_if_canceled))
  table.routine([spawn_each(_, _, children)], note_if_canceled)
}

test "on simulated flash, a fault stops the erases that are in line" {
  var table = StepTable<Trail>.new()
  eraser = add_faulty_eraser(edit table)
  writer = table.routine([take_buffer, program_on(_, _, 0)])
  var rig = Rig.new(table, Trail())
  for page in first_pages() {
    rig.kernel.submit(0, writer, [page, 0, 0])
    expect rig.finish().1 == :succeeded
  }

  start = rig.flash.now
  rig.kernel.submit(1, eraser, children: 101)
  expect rig.finish() == (1, :faulted(:no_such_channel), start + 3000us)
  expect rig.firmware == List.filled_by(99, at => "canceled {at + 1}")
  expect rig.read_pages(first_pages()) == List.filled(1, erased) + List.filled(99, 0)
}

test "a dispatch tells of a fault once, and cancels nothing" {
  var table = StepTable<Trail>.new(), trail = Trail()
  eraser = add_faulty_eraser(edit table)
  var kernel = Kernel.new(table, small_limits)
  kernel.submit(1, eraser, children: 101)
  var events = List.filled_by(102, _ => kernel.dispatch(edit trail))
  expect events[101] == :faulted(1, :no_such_channel)

  for _ in 0..100 {
    events += settle(edit kernel, edit trail)
    if kernel.finish_transfer(0) is some(next) { events.push(:start(next)) }
  }

  events += settle(edit kernel, edit trail)
  expect events.count(event => event is :faulted(_, _)) == 1
  expect transfers(events).map(transfer => transfer.page) == first_pages()
  expect outcomes(events) == [(1, :faulted(:no_such_channel))] and trail.is_empty()
}

fn fault_later(edit trail: Trail, edit task: Task, turns: u32) -> Next {
  if task.saved[1] == turns { return note(edit trail, edit task, "fault", :take_buffer) }
  task.saved[1] += 1
  task.go_to(0)
  note(edit trail, edit task, "poll", :go_on)
}

type Few = u32 where it <= 12

// Each dispatch takes 1 us and adds a line to the trail, so a line's index gives its time. Some
// faults come just as a program is due to end.
test "the flash starts a command's transfers until it faults, and then none" (
  pages: Few,
  program_time: Few,
) {
  var table = StepTable<Trail>.new()
  numbers = List.filled_by(pages, page => u32(page))
  var children = numbers.map(page => table.routine([
    note(_, _, "program", :program(0, page)),
    note(_, _, "end", :done),
  ]))
  children.push(table.routine([fault_later(_, _, u32(each(0..12)))]))
  parent = table.routine([take_buffer, spawn_each(_, _, children)])
  options = Options { program_time: program_time * 1us, dispatches_per_microsecond: 1 }
  var rig = Rig.new(table, Trail(), small_limits, options)
  rig.kernel.submit(1, parent, children: children.size)
  expect rig.finish().1 == :faulted(:second_buffer)

  fault_time = rig.firmware.size - 1
  expect rig.read_pages(numbers)
    == numbers.map(page => if page * program_time < fault_time { 0 } else { erased })
}
