import stackless { Kernel, Limits, Next, Routine, StepTable, Task }
import ./helpers {
  Trail, note, outcomes, program_on, read_from, settle, split, take_buffer, transfers,
}

fn limits(buffers: u16) -> Limits {
  Limits { commands: 4, records: 8, buffers, buffer_size: 1, channels: 2 }
}

fn clean_up(edit trail: Trail, task: Task) {
  trail.push("stopped {task.saved[0]} at {task.position}")
}

test "an aborted command keeps its buffer and its id until the hardware is done" {
  var table = StepTable<Trail>.new(), trail = Trail()
  reader = table.routine([take_buffer, read_from(_, _, 0), note(_, _, "read", :done)], clean_up)
  waiter = table.routine([take_buffer, note(_, _, "has buffer", :done)])
  var kernel = Kernel.new(table, limits(1))
  kernel.submit(0, reader, [1, 0, 0])
  kernel.submit(1, waiter, [2, 0, 0])
  expect transfers(settle(edit kernel, edit trail)).size == 1

  expect kernel.abort(0) and kernel.abort(0)
  expect settle(edit kernel, edit trail).is_empty() and trail.is_empty()
  expect kernel.transfer_bytes(0) is not none
  expect kernel.submit(0, reader) fails :id_in_use

  expect kernel.finish_transfer(0, is_ok: each(true, false)) is none
  expect outcomes(settle(edit kernel, edit trail)) == [(0, :aborted), (1, :succeeded)]
  expect trail == ["stopped 1 at 2", "has buffer 2"]
}

test "a parent keeps a buffer that the hardware has through its child" {
  var table = StepTable<Trail>.new(), trail = Trail()
  child = table.routine([program_on(_, _, 0)], clean_up)
  parent = table.routine([take_buffer, split(_, _, child, 2, 0)], clean_up)
  waiter = table.routine([take_buffer, note(_, _, "has buffer", :done)])
  var kernel = Kernel.new(table, limits(1))
  kernel.submit(0, parent, children: 2)
  kernel.submit(1, waiter, [9, 0, 0])
  expect transfers(settle(edit kernel, edit trail)).size == 1

  expect kernel.abort(0)
  expect settle(edit kernel, edit trail).is_empty()
  expect trail == ["stopped 2 at 1"]

  expect kernel.finish_transfer(0) is none
  expect outcomes(settle(edit kernel, edit trail)) == [(0, :aborted), (1, :succeeded)]
  expect trail[1..] == ["stopped 1 at 1", "stopped 0 at 2", "has buffer 9"]
}

// With one buffer the others wait for it, and with four they wait for the channel.
test "an abort doesn't wait for other commands, and leaves them in their order" {
  var table = StepTable<Trail>.new(), trail = Trail()
  reader = table.routine([take_buffer, read_from(_, _, 0)])
  var kernel = Kernel.new(table, limits(each(u16(1), 4)))
  for id in 0..4 { kernel.submit(id, reader) }
  expect transfers(settle(edit kernel, edit trail)).size == 1

  victim = each(u16(1), 2, 3)
  expect kernel.abort(victim)
  expect outcomes(settle(edit kernel, edit trail)) == [(victim, :aborted)]

  var finished = List<u16>()
  for _ in 0..3 {
    _ = kernel.finish_transfer(0)
    for (id, outcome) in outcomes(settle(edit kernel, edit trail)) {
      expect outcome == :succeeded
      finished.push(id)
    }
  }

  expect finished == [u16(0), 1, 2, 3].filter(id => id != victim)
}

test "an abort that comes too late doesn't touch the id's next command" {
  var table = StepTable<Trail>.new(), trail = Trail()
  routine = table.routine([note(_, _, "ran", :done)], clean_up)
  var kernel = Kernel.new(table, limits(1))
  kernel.submit(0, routine, [1, 0, 0])
  expect kernel.abort(0)
  expect outcomes(settle(edit kernel, edit trail)) == [(0, :aborted)]

  expect not kernel.abort(each(-1, 0, 4))
  kernel.submit(0, routine, [2, 0, 0])
  expect outcomes(settle(edit kernel, edit trail)) == [(0, :succeeded)]
  expect trail == ["stopped 1 at 0", "ran 2"]
}

test "a fault waits for the hardware too, and a later abort doesn't hide it" {
  var table = StepTable<Trail>.new(), trail = Trail()
  child = table.routine([take_buffer, read_from(_, _, 0), read_from(_, _, 7)], clean_up)
  parent = table.routine([split(_, _, child, 2, 0)], clean_up)
  var kernel = Kernel.new(table, limits(2))
  kernel.submit(0, parent, children: 2)
  expect transfers(settle(edit kernel, edit trail)).size == 1
  expect kernel.finish_transfer(0) is not none
  expect settle(edit kernel, edit trail) == [:faulted(0, :no_such_channel)]

  expect kernel.abort(0)
  expect kernel.finish_transfer(0) is none
  expect outcomes(settle(edit kernel, edit trail)) == [(0, :faulted(:no_such_channel))]
  expect trail == ["stopped 1 at 2", "stopped 2 at 2", "stopped 0 at 1"]
}

// The child with the lowest number takes the most turns, and so splits last.
fn split_late(edit _trail: Trail, edit task: Task, child: Routine) -> Next {
  [number, turns, _] = task.saved
  if number + turns < 3 {
    task.saved[1] += 1
    task.go_to(0)
    return :go_on
  }

  for at in 1..=u32(2) { task.spawn(child, [10 * number + at, 0, 0]) }
  :join
}

test "an abort wakes tasks in the order that they were spawned, whoever their parents are" {
  var table = StepTable<Trail>.new(), trail = Trail()
  leaf = table.routine([take_buffer, read_from(_, _, 0)], clean_up)
  middle = table.routine([split_late(_, _, leaf)])
  top = table.routine([split(_, _, middle, 3, 2)])
  var kernel = Kernel.new(table, Limits { ..limits(each(u16(1), 4, 7)), records: 11 })
  kernel.submit(0, leaf)
  kernel.submit(1, top, children: 9)
  expect transfers(settle(edit kernel, edit trail)).size == 1

  expect kernel.abort(1)
  expect outcomes(settle(edit kernel, edit trail)) == [(1, :aborted)]
  expect trail.filter_map(line => line.words().get(1)?.to_int()) == [31, 32, 21, 22, 11, 12]
}

// There are more channels than records, so every link between records is also a channel's number.
test "an abort takes tasks from the middle and the end of a queue, on any channel" {
  var table = StepTable<Trail>.new(), trail = Trail()
  channel = each(0..10)
  reader = table.routine([take_buffer, read_from(_, _, channel)])
  var kernel = Kernel.new(table, Limits { ..limits(4), channels: 10 })
  for id in 0..4 { kernel.submit(id, reader, [u32(id), 0, 0]) }
  expect transfers(settle(edit kernel, edit trail)).size == 1

  (first, second) = each((u16(2), u16(3)), (u16(3), u16(2)))
  expect kernel.abort(first) and kernel.abort(second)
  expect outcomes(settle(edit kernel, edit trail)) == [(first, :aborted), (second, :aborted)]

  kernel.submit(2, reader, [9, 0, 0])
  expect settle(edit kernel, edit trail).is_empty()
  expect kernel.finish_transfer(channel)?.page == 1
  expect kernel.finish_transfer(channel)?.page == 9
  expect kernel.finish_transfer(channel) is none
}

fn jump_then_fault(edit _trail: Trail, edit task: Task) -> Next {
  task.saved[0] = 7
  task.go_to(0)
  :take_buffer
}

test "a cleanup sees the step that faulted, and what that step saved" {
  var table = StepTable<Trail>.new(), trail = Trail()
  _ = table.routine([take_buffer])
  routine = table.routine([take_buffer, jump_then_fault], clean_up)
  var kernel = Kernel.new(table, limits(2))
  kernel.submit(0, routine)

  expect outcomes(settle(edit kernel, edit trail)) == [(0, :faulted(:second_buffer))]
  expect trail == ["stopped 7 at 1"]
}
