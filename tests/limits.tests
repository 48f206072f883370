import sim
import stackless {
  Completion, Event, Kernel, Limits, Next, Routine, Step, StepTable, Task, Transfer,
}
import ./helpers { Trail, note, outcomes, settle, split, take_buffer, transfers }

test "the last step of a full table reaches the last channel, for the last id" {
  var table = StepTable<Trail>.new(), trail = Trail()
  _ = table.routine(List.filled(0xffff - 2, take_buffer(_, _)))
  last = table.routine([note(_, _, "last", :erase(0xfffe, 0xffff_ffff))])
  var kernel = Kernel.new(table, Limits { commands: 0xffff, records: 1, channels: 0xffff })
  kernel.submit(0xfffe, last)

  [transfer] = transfers(settle(edit kernel, edit trail)) else panic("the erase didn't start")
  expect (transfer.channel, transfer.page, transfer.command) == (0xfffe, 0xffff_ffff, 0xfffe)
  expect kernel.finish_transfer(0xfffe) is none
  expect outcomes(settle(edit kernel, edit trail)) == [(0xfffe, :succeeded)]
}

fn add_all(edit total: Int, edit _task: Task, numbers: [Int]) -> Next {
  total += numbers.sum()
  :go_on
}

fn subtract_all(edit total: Int, _task: Task, numbers: [Int]) { total -= numbers.sum() }

// The step in bench/no_heap.stet has nothing stored with it.
test "a dispatch doesn't copy what's stored with a step or a cleanup" {
  var table = StepTable<Int>.new(), total = 0
  routine = table.routine([add_all(_, _, [10, 20])], subtract_all(_, _, [1, 2]))
  var kernel = Kernel.new(table, Limits { commands: 2, records: 2 })
  kernel.submit(0, routine)
  kernel.submit(1, routine)
  expect kernel.abort(1)

  expect sim.bytes_allocated(() => {
    while kernel.dispatch(edit total) is not :idle {}
  }) == 0

  expect total == 27
}

test "a long routine keeps one copy of what's stored with its cleanup" {
  numbers = List.filled(10_000, 1)
  steps: List<Step<Int>> = List.filled(100, add_all(_, _, []))
  var table = StepTable<Int>.new()
  bytes = sim.bytes_allocated(() => { _ = table.routine(steps, subtract_all(_, _, numbers)) })
  expect bytes < 2 * 8 * numbers.size
}

type StepCount = Size where it <= 40

// What a table and its kernel allocate, if each step and cleanup has this many numbers stored.
fn bytes_to_build(step_counts: [StepCount], stored: Size) -> Int {
  numbers = List.filled(stored, 1)
  var table = StepTable<Int>.new(), bytes = 0
  for count in step_counts {
    steps: List<Step<Int>> = List.filled(count, add_all(_, _, numbers))
    bytes += sim.bytes_allocated(() => { _ = table.routine(steps, subtract_all(_, _, numbers)) })
  }

  bytes + sim.bytes_allocated(() => {
    _ = Kernel.new(replace(edit table, StepTable.new()), Limits { commands: 2, records: 2 })
  })
}

test "a kernel and its table copy each stored value just once" (step_counts: [StepCount; 4]) {
  functions = step_counts.sum(count => count + 1)
  expect bytes_to_build(step_counts, 200) - bytes_to_build(step_counts, 100) == functions * 8 * 100
}

// Each of these is just past a byte, just past 15 bits, or the most that there's room for.
const large: [u16; 3] = [0x100, 0x8001, 0xfffd]

fn count_spawns(edit count: Int, edit task: Task, child: Routine) -> Next {
  loop {
    task.spawn(child) catch :too_many_children { return :join }
    count += 1
  }
}

fn spawn_one(edit _count: Int, edit task: Task, child: Routine, declared: Size) -> Next {
  task.spawn(child, children: declared)
  :join
}

test "a command or a child gets exactly the children that it declared, however many" {
  declared = each(large)
  var table = StepTable<Int>.new(), count = 0
  greedy = table.routine([count_spawns(_, _, table.routine([]))])
  parent = table.routine([spawn_one(_, _, greedy, declared)])
  (routine, records) = each((greedy, declared + 1), (parent, declared + 2))
  var kernel = Kernel.new(table, Limits { commands: 1, records })
  expect kernel.submit(0, routine, children: records) fails :too_large
  kernel.submit(0, routine, children: records - 1)

  var events = List<Event>()
  while kernel.report().commands > 0 { events = [kernel.dispatch(edit count)] }
  expect outcomes(events) == [(0, :succeeded)]
  expect count == declared and kernel.report().peak_records == records
}

test "a declaration that no kernel has room for isn't cut down to fit" {
  declared = each(0xffff, 0x1_0000, 1 << 32, 1 << 56)
  var table = StepTable<Trail>.new(), trail = Trail()
  parent = table.routine([split(_, _, table.routine([]), 1, declared)])
  var kernel = Kernel.new(table, Limits { commands: 1, records: 0xffff })
  expect kernel.submit(0, parent, children: declared) fails :too_large

  kernel.submit(0, parent, children: 0xfffe)
  expect outcomes(settle(edit kernel, edit trail)) == [(0, :faulted(:too_many_children))]
}

test "an abort takes the last task from the queue of a channel with a large number" {
  channel = each(large)
  var table = StepTable<Trail>.new(), trail = Trail()
  eraser = table.routine([note(_, _, "erase", :erase(channel, 0))])
  var kernel = Kernel.new(table, Limits { commands: 4, records: 4, channels: channel + 1 })
  for id in 0..3 { kernel.submit(id, eraser) }
  expect transfers(settle(edit kernel, edit trail)).size == 1

  expect kernel.abort(2)
  kernel.submit(3, eraser)
  expect outcomes(settle(edit kernel, edit trail)) == [(2, :aborted)]
  expect kernel.finish_transfer(channel)?.command == 1
  expect kernel.finish_transfer(channel)?.command == 3
  expect kernel.finish_transfer(channel) is none
}

fn jump_then_fault(edit trail: Trail, edit task: Task, position: Int) -> Next {
  trail.push("step {task.position}")
  task.go_to(if task.position == 0 { position } else { -1 })
  :go_on
}

fn note_stop(edit trail: Trail, task: Task) { trail.push("stopped at {task.position}") }

test "a task can jump far into a long routine, and a fault there is reported there" {
  position = each(large)
  var table = StepTable<Trail>.new(), trail = Trail()
  _ = table.routine([])
  routine = table.routine(List.filled(position + 1, jump_then_fault(_, _, position)), note_stop)
  var kernel = Kernel.new(table, Limits { commands: 1, records: 1 })
  kernel.submit(0, routine)

  expect outcomes(settle(edit kernel, edit trail)) == [(0, :faulted(:no_such_step))]
  expect trail == ["step 0", "step {position}", "stopped at {position}"]
}

fn stamp_and_program(edit _trail: Trail, edit task: Task) -> Next {
  task.buffer().store_le16(0, task.command)
  :program(task.command, task.saved[2])
}

test "every command can have a buffer and a channel of its own, and its saved values stay whole" {
  count: u16 = 0xffff
  var table = StepTable<Trail>.new(), trail = Trail()
  routine = table.routine([take_buffer, stamp_and_program])
  limits = Limits {
    commands: count,
    records: count,
    buffers: count,
    buffer_size: 2,
    channels: count,
  }

  var kernel = Kernel.new(table, limits)
  for id in 0..count { kernel.submit(id, routine, [~u32(id); 3]) }

  started = transfers(settle(edit kernel, edit trail))
  expect started.size == count
  for id in 0..count {
    page = ~u32(id)
    expect started[id]
      == Transfer { operation: :program, channel: id, page, buffer: id, command: id }
    expect kernel.transfer_bytes(id)?.le16(0) == id and kernel.finish_transfer(id) is none
    completion = Completion { command: id, outcome: :succeeded, saved: [page; 3] }
    expect kernel.dispatch(edit trail) == :completed(completion)
  }
}

fn mirror_or_read(edit _trail: Trail, edit task: Task, reader: u32) -> Next {
  if task.saved[0] == reader { :read(0, 0) } else { :program(0, task.saved[0]) }
}

fn note_buffer(edit trail: Trail, task: Task) {
  if task.is_canceled() { trail.push("canceled") }
  _ = task.buffer() catch _ { return }
  trail.push("{task.saved[0]} has its buffer")
}

test "a buffer stays busy for the last of its programs, however many an abort takes out of line" {
  count = each(large) + 1
  var table = StepTable<Trail>.new(), trail = Trail()
  child = table.routine([mirror_or_read(_, _, count)], note_buffer)
  parent = table.routine([take_buffer, split(_, _, child, count, 0)])
  var kernel =
    Kernel.new(table, Limits { commands: 1, records: count + 1, buffers: 1, channels: 1 })
  kernel.submit(0, parent, children: count)
  expect settle(edit kernel, edit trail)[1..] == [:faulted(0, :buffer_is_busy)]

  expect kernel.abort(0) and settle(edit kernel, edit trail).is_empty()
  expect trail == List.filled(count - 2, "canceled")
  expect kernel.finish_transfer(0) is none
  expect outcomes(settle(edit kernel, edit trail)) == [(0, :faulted(:buffer_is_busy))]
  expect trail[count - 2..] == ["1 has its buffer"]
}
