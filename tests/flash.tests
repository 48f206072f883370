import stackless { Limits, Next, Operation, Outcome, StepTable, Task }
import stackless/flash { Options }
import ./helpers { Trail, note, read_from, take_buffer }
import ./rig { Rig, erased }

const limits = Limits { commands: 3, records: 3, buffers: 3, buffer_size: 2, channels: 2 }
const options = Options { pages_per_channel: 10, pages_per_block: 4 }

fn outcome_of(
  edit rig: Rig<Trail>,
  operation: Operation,
  page: u32,
  byte: u8 = 0,
  channel: u16 = 0,
) -> Outcome {
  rig.submit_transfer(0, operation, page, byte, channel)
  (_, outcome, _) = rig.finish()
  outcome
}

test "a page is programmed once, until its block is erased" {
  var rig = Rig.new(StepTable.new(), Trail(), limits, options)
  for page in [u8(3), 4, 7, 8] {
    expect outcome_of(edit rig, :program, page, byte: page, channel: 1) == :succeeded
  }

  expect outcome_of(edit rig, :program, page: 4, byte: 40) == :succeeded
  expect outcome_of(edit rig, :program, page: 4, byte: 99, channel: 1) == :failed
  expect rig.read(4, channel: 1) == 4

  expect outcome_of(edit rig, :erase, page: 5, channel: 1) == :succeeded
  expect rig.read_pages([3, 4, 7, 8], channel: 1) == [3, erased, erased, 8]
  expect rig.read(4) == 40
  expect outcome_of(edit rig, :program, page: 4, byte: 99, channel: 1) == :succeeded
}

test "a transfer fails past the last page, or as often as it was told to" {
  var rig = Rig.new(StepTable.new(), Trail(), limits, options)
  operation = each(Operation.all)
  expect outcome_of(edit rig, operation, page: 10) == :failed
  rig.flash.fail_next(0, 9, times: 2)
  expect outcome_of(edit rig, operation, page: 9, channel: 1) == :succeeded
  expect List.filled_by(3, _ => outcome_of(edit rig, operation, page: 9))
    == [:failed, :failed, :succeeded]
}

test "channels work side by side, and each takes its transfers in turn" {
  var rig = Rig.new(StepTable.new(), Trail(), limits, options)
  rig.submit_transfer(0, :program, page: 0)
  rig.submit_transfer(1, :read, page: 0)
  rig.submit_transfer(2, :erase, page: 0, channel: 1)
  expect rig.run() == [(0, :succeeded, 600us), (1, :succeeded, 660us), (2, :succeeded, 3ms)]
}

test "an aborted program completes only when the flash does, and its page is written" {
  var rig = Rig.new(StepTable.new(), Trail(), limits, options)
  rig.submit_transfer(0, :program, page: 0, byte: 7)
  rig.submit_transfer(1, :program, page: 1, byte: 8)
  expect rig.run(until: 100us) == [] and rig.flash.now == 100us

  expect rig.kernel.abort(0) and rig.kernel.abort(1)
  expect rig.run(until: 1s) == [(1, :aborted, 100us), (0, :aborted, 600us)] and rig.flash.now == 1s
  expect rig.read_pages([0, 1]) == [7, erased]
}

fn wait_for_a_read(edit trail: Trail, edit task: Task) -> Next {
  task.go_to(0)
  if trail.is_empty() { :go_on } else { :done }
}

test "a step that polls doesn't stop the clock" {
  var table = StepTable<Trail>.new()
  poller = table.routine([wait_for_a_read])
  reader = table.routine([take_buffer, read_from(_, _, 0), note(_, _, "read", :done)])
  var rig = Rig.new(table, Trail(), limits, options)
  rig.kernel.submit(0, poller)
  rig.kernel.submit(1, reader)
  expect rig.run() == [(1, :succeeded, 60us), (0, :succeeded, 60us)]
}
