// Short runs that cross several of the kernel's rules. All have the same limits, and every routine
// has a cleanup.
import stackless { Limits, Next, Routine, StepTable, Task }
import ./helpers { Trail, ask, describe_stop, fill, look_and_go_on, take_buffer }
import ./lock_helpers { lock, note_answer, spawn_children }
import ./rig { Rig, quick_steps }

const limits = Limits { commands: 8, records: 16, buffers: 8, channels: 8, locks: 4 }

fn add_eraser(edit table: StepTable<Trail>, channel: Int = 0, page: u32 = 0) -> Routine {
  table.routine([ask(_, _, :erase(channel, page))], describe_stop)
}

test "transfers that end together complete in the order of their channels" {
  var table = StepTable<Trail>.new()
  erasers = [2, 0, 1].map(channel => add_eraser(edit table, channel))
  var rig = Rig.new(table, Trail(), limits, quick_steps)
  for id, eraser in erasers { rig.kernel.submit(id, eraser) }
  expect rig.run() == [(1, :succeeded, 3000us), (2, :succeeded, 3000us), (0, :succeeded, 3000us)]
}

test "a write that's repeated after a restart fails at its old pages, and programs the rest" {
  var table = StepTable<Trail>.new()
  children = [u8(1), 2, 3].map(page => {
    table.routine([take_buffer, fill(_, _, 11 * page), ask(_, _, :program(0, page))], describe_stop)
  })

  parent = table.routine([spawn_children(_, _, children)], describe_stop)
  var rig = Rig.new(table, Trail(), limits, quick_steps)
  rig.kernel.submit(0, parent, children: 3)
  _ = rig.restart(at: 1300us)
  rig.kernel.submit(0, parent, children: 3)
  expect rig.run() == [(0, :failed, 3100us)] and rig.firmware == []
  expect rig.read_pages([1, 2, 3]) == [11, 22, 33]
}

fn inquire_then(edit trail: Trail, edit task: Task, next: Next) -> Next {
  note_answer(edit trail, task)
  next
}

test "a yes to an upgrade is only good for the step that asked" {
  var table = StepTable<Trail>.new()
  slow = table.routine(
    [
      lock(0, :shared),
      inquire_then(_, _, :erase(1, 0)),
      inquire_then(_, _, :take_lock(0, :exclusive)),
    ],
    describe_stop,
  )
  upgrader = add_upgrader(edit table)
  var rig = Rig.new(table, Trail(), limits, quick_steps)
  rig.kernel.submit(0, slow)
  rig.kernel.submit(1, upgrader)
  expect rig.run() == [(0, :faulted(:second_upgrade), 3000us), (1, :succeeded, 6000us)]
  expect rig.firmware == ["yes", "no", "0 at 2, faulted"]
}

fn add_upgrader(edit table: StepTable<Trail>) -> Routine {
  table.routine([lock(0, :shared), lock(0, :exclusive), ask(_, _, :erase(0, 0))], describe_stop)
}

test "a second upgrade within one command cancels the first" {
  var table = StepTable<Trail>.new()
  child = add_upgrader(edit table)
  parent = table.routine([spawn_children(_, _, [child, child])], describe_stop)
  var rig = Rig.new(table, Trail(), limits, quick_steps)
  rig.kernel.submit(0, parent, children: 2)
  expect rig.run() == [(0, :faulted(:second_upgrade), 0us)]
  expect rig.firmware == ["2 at 1, faulted", "1 at 2, canceled", "0 at 1"]
}

test "a page's latest planned failures replace its earlier ones, and outlast an erase" {
  var table = StepTable<Trail>.new()
  eraser = add_eraser(edit table, page: 2)
  reader = table.routine(
    [take_buffer, fill(_, _, 7), ask(_, _, :read(0, 1)), look_and_go_on],
    describe_stop,
  )
  var rig = Rig.new(table, Trail(), limits, quick_steps)
  rig.flash.fail_next(channel: 0, page: 1, times: 3)
  rig.flash.fail_next(channel: 0, page: 1)
  rig.kernel.submit(0, eraser)
  expect rig.run() == [(0, :succeeded, 3000us)]
  rig.kernel.submit(1, reader)
  expect rig.run() == [(1, :failed, 3060us)]
  rig.kernel.submit(2, reader)
  expect rig.run() == [(2, :succeeded, 3120us)] and rig.firmware == ["7", "255"]
}

test "the mean bytes per blocked command are rounded up" {
  var table = StepTable<Trail>.new()
  eraser = add_eraser(edit table)
  parent = table.routine([spawn_children(_, _, [eraser])], describe_stop)
  var rig = Rig.new(table, Trail(), limits, quick_steps)
  for id in 0..4 { rig.kernel.submit(id, eraser) }
  rig.kernel.submit(4, parent, children: 1)
  expect rig.run(until: 100us) == []
  report = rig.kernel.report()
  expect report.blocked_commands == 5 and report.blocked_bytes == 256
  expect report.bytes_per_blocked_command() == 52 and report.peak_bytes_per_blocked_command == 80
}

test "a run until a time that has already come does nothing" {
  var table = StepTable<Trail>.new()
  eraser = add_eraser(edit table)
  var rig = Rig.new(table, Trail(), limits, quick_steps)
  expect rig.run(until: 500us) == []
  rig.kernel.submit(0, eraser)
  for until in [100us, 500us] {
    expect rig.run(until) == [] and rig.flash.now == 500us
    expect rig.kernel.report().blocked_commands == 0
  }

  expect rig.run() == [(0, :succeeded, 3500us)]
}

fn refusal_of(edit rig: Rig<Trail>, id: Int, routine: Routine, children: Size) -> Text? {
  rig.kernel.submit(id, routine, children: children) catch refusal { return "{refusal}" }
  none
}

test "a refusal gives its first reason, and disturbs no command" {
  var table = StepTable<Trail>.new()
  eraser = add_eraser(edit table)
  var rig = Rig.new(table, Trail(), limits, quick_steps)
  rig.kernel.submit(0, eraser)
  expect refusal_of(edit rig, 8, eraser, 16) == "the command's id isn't below Limits.commands"
  expect refusal_of(edit rig, 0, eraser, 16) == "a command with that id is still in flight"
  expect refusal_of(edit rig, 1, eraser, 16)
    == "the command and its children need more than Limits.records"
  expect refusal_of(edit rig, 1, eraser, 15) == "too few records are unreserved just now"

  var message = ""
  _ = rig.kernel.finish_transfer(5) catch stray { message = "{stray}" }
  expect message == "channel 5 has no transfer in progress"
  expect rig.run() == [(0, :succeeded, 3000us)]
}
