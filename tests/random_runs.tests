// Runs random firmware on the kernel and on the model, with aborts and interrupts at random times.
// Beside that comparison, watchers.tests looks for harm without asking the model.
import random
import stackless { Kernel, Limits, NoTransfer, Transfer }
import ./model { Effect, Model, Request }
import ./random_firmware { Firmware, buffer_size }
import ./random_plans { Planner }
import ./watchers { Tag }

// It plays the host and the hardware.
type Run { kernel: Kernel<Firmware>, firmware: Firmware, model: Model }

fn Run.submit(edit self, id: Int, children: Size) {
  shape = @firmware.planner.draw_shape()
  routine = @firmware.routines[shape.number]
  refusal = @model.submit(id, shape, children)
  @kernel.submit(id, routine, Tag { name: @firmware.next_name }.saved(), children) catch reason {
    expect refusal == reason
    return
  }

  expect refusal is none
  @firmware.next_name += 1
  @firmware.watchers.commands.on_admission(id)
}

fn Run.contents_on(self, channel: Int) -> u64? { @kernel.transfer_bytes(channel)?.le64(0) }

fn Run.start(edit self, transfer: Transfer) -> Request {
  Transfer { operation, channel, page, buffer, command } = transfer
  @firmware.watchers.on_start(transfer, @contents_on(channel))
  Request { operation, channel, page, buffer, command }
}

fn Run.dispatch(edit self) -> Bool {
  @firmware.turn = none
  effect: Effect = match @kernel.dispatch(edit @firmware) {
    :idle => :idle
    :ran => :ran
    :start(transfer) => :start(@start(transfer))
    :completed(completion) => {
      @firmware.watchers.commands.on_completion(completion)
      :completed(completion.command, completion.outcome)
    }
    :faulted(command, fault) => {
      turn = @firmware.turn else panic("only a step faults")
      @firmware.watchers.on_fault(u32(turn.name), command, fault)
      :faulted(command, fault)
    }
  }

  @firmware.watchers.locks.after_dispatch(effect)
  expect (@firmware.turn, effect) == @model.dispatch(@firmware.plan)
  if effect is :faulted(command, _) and @firmware.planner.rng.chance(0.5) { @abort(command) }
  effect is not :idle
}

fn Run.interrupt(edit self, channel: Int, is_ok: Bool) {
  if not @firmware.watchers.transfers.busy_channels().has(channel) {
    expect @kernel.finish_transfer(channel, is_ok) fails NoTransfer { .. }
    return
  }

  @firmware.watchers.transfers.on_finish(channel, @contents_on(channel))
  next = @kernel.finish_transfer(channel, is_ok).map(transfer => @start(transfer))
  expect next == @model.finish_transfer(channel, is_ok)
}

fn Run.abort(edit self, id: Int) {
  expect @kernel.abort(id) == @model.abort(id)
  @firmware.watchers.on_abort(id)
}

fn Run.compare(edit self) {
  expect @kernel.report() == @model.report()
  @firmware.watchers.transfers.between_calls()
}

type Records = u16 where it <= 24
type Buffers = u16 where it <= 3
type LockCount = Int where 1 <= it <= 4

// Spaces some numbers out, so that they're either also records' numbers or alike in their low bits.
// Returns them with the limit that they're below.
fn spaced(edit rng: random.Rng, count: Int) -> (List<Int>, u16) {
  gap = rng.choice([1, 1, 3, 0x100, 0x2000]) else 1
  (List.filled_by(Size(count), at => at * gap), u16((count - 1) * gap + 1))
}

fn run_at_random(seed: u32, records: u16, buffers: u16, spread: Int = 3, lock_count: Int = 0) {
  var rng = random.stream(seed, 0)
  (ids, commands) = spaced(edit rng, 5)
  channel_count = rng.between(1, 6)
  (channels, channel_limit) = spaced(edit rng, channel_count)
  (locks, lock_limit) = if lock_count == 0 {
    (List<Int>(), u16(0))
  } else {
    spaced(edit rng, lock_count)
  }

  limits = Limits {
    commands,
    records,
    buffers,
    buffer_size,
    channels: channel_limit,
    locks: lock_limit,
  }

  planner = Planner {
    rng: random.stream(seed, 1),
    spread,
    channels,
    channel_limit,
    locks,
    lock_limit,
  }

  var firmware = Firmware { planner }
  table = firmware.build_table()
  var run = Run { kernel: Kernel.new(table, limits), firmware, model: Model.new(limits) }

  // Slow hardware leaves long queues for aborts to cut into.
  interrupts = rng.between(2, 12)
  for _ in 0..400 {
    id = ids.get(rng.below(ids.size + 1)) else commands
    match rng.below(40) {
      0..=5 => run.submit(id, Size(rng.below(spread * spread - 1)))
      6 => run.abort(id)
      n if n < 7 + interrupts => run.interrupt(channels[rng.below(channels.size)], rng.chance(0.9))
      else => _ = run.dispatch()
    }

    run.compare()
  }

  // Once steps stop asking for more, every command has to complete and give everything back.
  run.firmware.planner.is_winding_down = true
  loop {
    if not run.dispatch() {
      channel = run.firmware.watchers.transfers.busy_channels().first() else break
      run.interrupt(channel, true)
    }

    run.compare()
  }

  run.firmware.watchers.on_end()
  report = run.kernel.report()
  expect report.records == 0 and report.reserved_records == 0 and report.free_buffers == buffers
  expect report.held_locks == 0 and report.lock_waiters == 0
}

test "the kernel agrees with the model at any size" (
  seed: u32,
  records: Records,
  buffers: Buffers,
) {
  run_at_random(seed, records, buffers)
}

test "the kernel agrees with the model while commands compete for buffers" {
  run_at_random(u32(each(0..40)), 24, each(u16(1), 3))
}

test "the kernel agrees with the model while children split again and again" (
  seed: u32,
  buffers: Buffers,
) {
  run_at_random(seed, records: 64, buffers: 3 * buffers, spread: 8)
}

test "the kernel agrees with the model while commands compete for locks" {
  run_at_random(u32(each(0..40)), records: 24, buffers: 2, lock_count: each(1, 3))
}

test "the kernel agrees with the model while children lock under their ancestors' locks" (
  seed: u32,
  buffers: Buffers,
  lock_count: LockCount,
) {
  run_at_random(seed, records: 128, buffers, spread: 6, lock_count)
}
