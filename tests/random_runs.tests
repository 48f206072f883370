// Runs random firmware on the kernel and on the model, with aborts and interrupts at random times.
// Beside that comparison, the firmware and the hardware watch for harm without asking the model.
import random
import stackless { Event, Kernel, Limits, Next, Routine, StepTable, Task, Transfer }
import ./model { Effect, Model, Plan, Request, Turn }

// A task saves its name, the name of its buffer's owner (or 0), and whether that buffer is new.
type Firmware {
  rng: random.Rng,
  // A child declares fewer descendants than this.
  spread: Int,
  routine: Routine? = none,
  names: u32 = 0,
  // What the last dispatch did.
  plan: Plan = Plan { release: :keep, spawns: [], recovers: false, is_last: false, next: :done },
  turn: Turn? = none,
  // The parent of each child that still has steps or a cleanup to run.
  parents: Map<u32, u32> = Map(),
  is_winding_down: Bool = false,
  harms: List<Text> = [],
}

// Most plans keep the kernel's rules, so that commands live long enough to get in each other's way.
fn choose_plan(edit rng: random.Rng, has_buffer: Bool, spread: Int) -> Plan {
  channel = rng.below(2)
  page = u32(rng.below(100))
  var plan = Plan {
    release: :keep,
    spawns: [],
    recovers: rng.chance(0.3),
    is_last: rng.chance(0.05),
    next: :join,
  }

  if rng.chance(0.03) {
    plan.release = rng.choice(model.Release.all) else :keep
    plan.spawns = List.filled_by(Size(rng.below(3)), _ => Size(rng.below(3)))
    plan.next =
      rng.choice([Next.join, :go_on, :take_buffer, :read(0, page), :erase(2, page)]) else :join
    return plan
  }

  match rng.below(12) {
    0..=3 => plan.spawns = List.filled_by(Size(rng.below(4)), _ => Size(rng.below(spread)))
    4..=6 => plan.next = if has_buffer { :read(channel, page) } else { :take_buffer }
    7 => plan.next = if has_buffer { :program(channel, page) } else { :go_on }
    8 => plan.next = :erase(channel, page)
    9 => plan.next = :failed
    else => plan.next = :done
  }

  plan
}

// Each owner stamps its buffer with its name, so a buffer with two owners loses a stamp.
fn check_in(edit firmware: Firmware, task: Task) {
  [name, owner, is_new] = task.saved
  if firmware.parents.any((_, parent) => parent == name) {
    firmware.harms.push("task {name} resumed before its last child ended")
  }

  if owner != 0 and is_new == 0 and (task.buffer().le32(0) catch _ { none }) != owner {
    firmware.harms.push("task {name} lost its buffer")
  }
}

fn improvise(edit firmware: Firmware, edit task: Task) -> Next {
  check_in(edit firmware, task)
  name = task.saved[0]
  firmware.turn = :step(name, task.has_failed)
  if task.saved[2] == 1 { task.buffer().store_le32(0, name) }
  task.saved[2] = 0

  var plan = choose_plan(edit firmware.rng, task.saved[1] != 0, firmware.spread)
  if task.saved[1] == name and firmware.rng.chance(0.2) and plan.next is :join | :erase(_, _) {
    plan.release = :before_spawning
  }

  if firmware.is_winding_down { plan = Plan { ..plan, spawns: [], next: :done } }
  firmware.plan = plan
  if plan.recovers { task.has_failed = false }
  if plan.release is :before_spawning { release(edit task) }
  for at, declared in plan.spawns {
    routine = firmware.routine else panic("it's set before the first step")
    task.spawn(routine, [firmware.names + 1, task.saved[1], 0], declared) catch fault {
      // A step may make do with the children that fit.
      firmware.plan.spawns.truncate(at + 1)
      if firmware.rng.chance(0.05) { fail fault }
      firmware.plan.spawns.truncate(at)
      break
    }

    firmware.names += 1
    firmware.parents[firmware.names] = name
  }

  if plan.release is :after_spawning { release(edit task) }
  if plan.next is :take_buffer and task.saved[1] == 0 { task.saved = [name, name, 1] }
  if not plan.is_last { task.go_to(0) }
  if plan.is_last or plan.next is :done | :failed { _ = firmware.parents.swap_remove(name) }
  plan.next
}

fn release(edit task: Task) {
  task.release_buffer()
  task.saved[1] = 0
}

fn clean_up(edit firmware: Firmware, task: Task) {
  check_in(edit firmware, task)
  firmware.turn = :cleanup(task.saved[0])
  _ = firmware.parents.swap_remove(task.saved[0])
}

type Run {
  kernel: Kernel<Firmware>,
  firmware: Firmware,
  model: Model,
  // What was in the buffer of each busy channel when its transfer started.
  stamps: Map<Int, u32?> = Map(),
  in_flight: Set<Int> = Set(),
  aborted: Set<Int> = Set(),
}

fn Run.submit(edit self, id: Int, children: Size) {
  routine = @firmware.routine else panic("it's set before the first command")
  refusal = @model.submit(id, children)
  @kernel.submit(id, routine, [@firmware.names + 1, 0, 0], children) catch reason {
    expect refusal == reason
    return
  }

  expect refusal is none and not @in_flight.has(id)
  @firmware.names += 1
  @in_flight.add(id)
}

fn Run.start(edit self, transfer: Transfer) -> Request {
  Transfer { operation, channel, page, buffer, command } = transfer
  expect not @stamps.has(channel) and not @aborted.has(command)
  @stamps[channel] = @kernel.transfer_bytes(channel)?.le32(0)
  Request { operation, channel, page, buffer, command }
}

fn Run.dispatch(edit self) -> Bool {
  @firmware.turn = none
  effect: Effect = match @kernel.dispatch(edit @firmware) {
    :idle => :idle
    :ran => :ran
    :start(transfer) => :start(@start(transfer))
    :completed(completion) => {
      expect @in_flight.swap_remove(completion.command)
      _ = @aborted.swap_remove(completion.command)
      :completed(completion.command, completion.outcome)
    }
  }

  expect (@firmware.turn, effect) == @model.dispatch(@firmware.plan)
  effect is not :idle
}

fn Run.interrupt(edit self, channel: Int, is_ok: Bool) {
  stamp = @stamps.swap_remove(channel) else return
  expect @kernel.transfer_bytes(channel)?.le32(0) == stamp
  next = @kernel.finish_transfer(channel, is_ok).map(transfer => @start(transfer))
  expect next == @model.finish_transfer(channel, is_ok)
}

fn Run.abort(edit self, id: Int) {
  expect @kernel.abort(id) == @model.abort(id)
  if @in_flight.has(id) { @aborted.add(id) }
}

fn Run.compare(edit self) {
  expect @firmware.harms == [] and @kernel.report() == @model.report()
}

type Records = u16 where it <= 24
type Buffers = u16 where it <= 3

fn run_at_random(seed: u32, records: u16, buffers: u16, spread: Int = 3) {
  limits = Limits { commands: 5, records, buffers, buffer_size: 4, channels: 2 }
  var table = StepTable<Firmware>.new(), rng = random.stream(seed, 0)
  firmware = Firmware {
    rng: random.stream(seed, 1),
    spread,
    routine: table.routine([improvise], clean_up),
  }

  var run = Run { kernel: Kernel.new(table, limits), firmware, model: Model.new(limits) }

  // Slow hardware leaves long queues for aborts to cut into.
  interrupts = rng.between(2, 12)
  for _ in 0..400 {
    match rng.below(40) {
      0..=5 => run.submit(rng.below(6), Size(rng.below(spread * spread - 1)))
      6 => run.abort(rng.below(6))
      n if n < 7 + interrupts => run.interrupt(rng.below(2), rng.chance(0.9))
      else => _ = run.dispatch()
    }

    run.compare()
  }

  // Once steps stop asking for more, every command has to complete and give everything back.
  run.firmware.is_winding_down = true
  loop {
    if not run.dispatch() {
      channel = run.stamps.keys().first() else break
      run.interrupt(channel, true)
    }

    run.compare()
  }

  report = run.kernel.report()
  expect run.in_flight.is_empty() and run.firmware.parents.is_empty()
  expect report.records == 0 and report.reserved_records == 0 and report.free_buffers == buffers
}

test "the kernel agrees with the model at any size" (
  seed: u32,
  records: Records,
  buffers: Buffers,
) {
  run_at_random(seed, records, buffers)
}

test "the kernel agrees with the model while commands compete for buffers" {
  run_at_random(u32(each(0..40)), 24, each(u16(1), 3))
}

test "the kernel agrees with the model while children split again and again" (
  seed: u32,
  buffers: Buffers,
) {
  run_at_random(seed, records: 64, buffers: 3 * buffers, spread: 8)
}
