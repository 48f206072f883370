import stackless { Fault, Kernel, Limits, Next, NoTransfer, Routine, StepTable, Task, Transfer }
import ./helpers { Trail, note, outcomes, read_from, settle, take_buffer, transfers }

const limits = Limits { commands: 4, records: 4, buffers: 4, buffer_size: 1, channels: 2 }

fn show(edit trail: Trail, edit task: Task) -> Next {
  trail.push("page {task.saved[0]} has {task.buffer()[0]}")
  :done
}

test "a channel carries one transfer at a time, in order, beside the other channels" {
  var table = StepTable<Trail>.new(), trail = Trail()
  left = table.routine([take_buffer, read_from(_, _, 0)])
  right = table.routine([take_buffer, read_from(_, _, 1)])
  var kernel = Kernel.new(table, limits)
  for id, routine in [left, left, left, right] { kernel.submit(id, routine, [u32(10 + id), 0, 0]) }

  expect transfers(settle(edit kernel, edit trail)) == [
    Transfer { operation: :read, channel: 0, page: 10, buffer: 0, command: 0 },
    Transfer { operation: :read, channel: 1, page: 13, buffer: 3, command: 3 },
  ]

  expect kernel.finish_transfer(1) is none
  expect kernel.finish_transfer(0)?.page == 11
  expect outcomes(settle(edit kernel, edit trail)) == [(3, :succeeded), (0, :succeeded)]
  expect kernel.finish_transfer(0, is_ok: false)?.page == 12
  expect kernel.finish_transfer(0) is none
  expect outcomes(settle(edit kernel, edit trail)) == [(1, :failed), (2, :succeeded)]
}

test "the hardware reaches a buffer only during its transfer" {
  var table = StepTable<Trail>.new(), trail = Trail()
  routine = table.routine([take_buffer, read_from(_, _, 1), show])
  var kernel = Kernel.new(table, limits)
  kernel.submit(0, routine, [5, 0, 0])
  expect settle(edit kernel, edit trail).size == 1

  expect kernel.transfer_bytes(each(-1, 0, 2)) is none
  if edit kernel.transfer_bytes(1) is some(bytes) { bytes[0] = 42 }
  expect kernel.finish_transfer(1) is none
  expect kernel.transfer_bytes(1) is none
  expect settle(edit kernel, edit trail).size == 1
  expect trail == ["page 5 has 42"]
}

test "an erase uses no buffer, whether or not its task has one" {
  var table = StepTable<Trail>.new(), trail = Trail()
  first_step: Next = each(Next.go_on, :take_buffer)
  routine = table.routine([note(_, _, "first", first_step), note(_, _, "erase", :erase(0, 64))])
  var kernel = Kernel.new(table, limits)
  kernel.submit(2, routine)

  erase = Transfer { operation: :erase, channel: 0, page: 64, buffer: none, command: 2 }
  expect settle(edit kernel, edit trail) == [:start(erase)]
  expect kernel.transfer_bytes(0) is none
}

test "a stray interrupt is refused, and wakes nobody" {
  var table = StepTable<Trail>.new(), trail = Trail()
  routine = table.routine([take_buffer, read_from(_, _, 1)])
  var kernel = Kernel.new(table, limits)
  kernel.submit(0, routine)
  expect settle(edit kernel, edit trail).size == 1

  channel = each(-1, 0, 2)
  expect kernel.finish_transfer(channel) fails NoTransfer { .. }
  expect settle(edit kernel, edit trail).is_empty()
  expect kernel.finish_transfer(1) is none
  expect kernel.finish_transfer(1) fails NoTransfer { channel: 1 }
}

test "a bad request faults its command, and never reaches the hardware" {
  var table = StepTable<Trail>.new(), trail = Trail()
  cases: List<(Routine, Fault)> = [
    (table.routine([read_from(_, _, 0)]), :no_buffer),
    (table.routine([note(_, _, "program", :program(0, 0))]), :no_buffer),
    (table.routine([take_buffer, read_from(_, _, -1)]), :no_such_channel),
    (table.routine([take_buffer, read_from(_, _, 2)]), :no_such_channel),
  ]

  var kernel = Kernel.new(table, limits)
  for (routine, fault) in cases {
    kernel.submit(0, routine)
    events = settle(edit kernel, edit trail)
    expect outcomes(events) == [(0, :faulted(fault))] and transfers(events).is_empty()
  }
}
