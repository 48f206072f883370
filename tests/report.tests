import stackless { Kernel, Limits, Report, StepTable }
import ./helpers { Trail, note, read_from, settle, split, take_buffer }

const limits = Limits { commands: 4, records: 16, buffers: 2, buffer_size: 1, channels: 1 }

test "the report follows two commands from admission to completion" {
  var table = StepTable<Trail>.new(), trail = Trail()
  reader = table.routine([take_buffer, read_from(_, _, 0)])
  parent = table.routine([split(_, _, reader, 3, 0)])
  var kernel = Kernel.new(table, limits)
  kernel.submit(0, reader)
  kernel.submit(1, parent, children: 5)
  expect kernel.report().records == 2 and kernel.report().reserved_records == 7
  expect kernel.report().bytes_per_blocked_command() is none

  _ = settle(edit kernel, edit trail)
  busy = Report {
    commands: 2,
    peak_commands: 2,
    records: 5,
    peak_records: 5,
    reserved_records: 7,
    peak_reserved_records: 7,
    free_buffers: 0,
    blocked_commands: 2,
    blocked_bytes: 44 + 152,
    peak_bytes_per_blocked_command: 152,
  }

  expect kernel.report() == busy and busy.bytes_per_blocked_command() == 98

  _ = kernel.finish_transfer(0)
  expect kernel.report().blocked_commands == 1
    and kernel.report().bytes_per_blocked_command() == 152

  for _ in 0..3 {
    _ = settle(edit kernel, edit trail)
    _ = kernel.finish_transfer(0)
  }

  _ = settle(edit kernel, edit trail)
  expect kernel.report() == Report {
    ..busy,
    commands: 0,
    records: 0,
    reserved_records: 0,
    free_buffers: 2,
    blocked_commands: 0,
    blocked_bytes: 0,
  }
}

test "a command that always has a task to run is never counted as blocked" {
  var table = StepTable<Trail>.new(), trail = Trail()
  child = table.routine([take_buffer, note(_, _, "child", :done)])
  parent = table.routine([split(_, _, child, 3, 0)])
  var kernel = Kernel.new(table, limits)
  kernel.submit(0, parent, children: 3)

  expect settle(edit kernel, edit trail).size == 1
  expect kernel.report().peak_records == 4 and kernel.report().peak_bytes_per_blocked_command == 0
}

test "the peak of reserved records is what a kernel needs, however few were used" {
  var table = StepTable<Trail>.new(), trail = Trail()
  eraser = table.routine([note(_, _, "erase", :erase(0, 0))])
  var kernel = Kernel.new(table, Limits { ..limits, records: 1000 })
  kernel.submit(0, eraser, children: 999)
  _ = settle(edit kernel, edit trail)
  report = kernel.report()
  expect report.peak_records == 1 and report.peak_reserved_records == 1000
  expect report.peak_bytes_per_blocked_command == 44

  var smaller = Kernel.new(table, Limits { ..limits, records: 999 })
  expect smaller.submit(0, eraser, children: 999) fails :too_large
}
