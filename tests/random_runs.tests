// Runs random firmware on the kernel and on the model, with aborts and interrupts at random times.
// Beside that comparison, the firmware and the hardware watch for harm without asking the model.
import random
import stackless {
  Cleanup, Event, Fault, Kernel, Limits, Next, NoTransfer, Operation, Routine, StepTable, Task,
  Transfer,
}
import ./model { Child, Effect, Hold, Model, Plan, Request, Shape, Turn }
import ./random_plans { Planner, Situation }

// A transfer that a step asked for, and that the hardware hasn't finished.
data Order {
  operation: Operation,
  channel: Int,
  page: u32,
  command: Int,
  // The name of its buffer's owner, and what was in that buffer when the step asked.
  owner: u32,
  contents: u64?,
  stage: Stage = :in_line,
}

type Stage = in_line | started | dropped

fn Order.uses_buffer_of(self, owner: u32) -> Bool {
  @owner == owner and @operation is not :erase and @stage is not :dropped
}

// A task saves its name, the name of its buffer's owner (or 0), and whether that buffer is new.
type Firmware {
  planner: Planner,
  // These are by a routine's number.
  routines: List<Routine> = [],
  names: u32 = 0,
  // What the last dispatch did.
  plan: Plan = Plan {},
  turn: Turn? = none,
  // If its step asked for its own lock exclusive, what `can_upgrade` said just before.
  upgrade_answer: Bool? = none,
  // The parent of each child that's sure to run another step or a cleanup.
  parents: Map<u32, u32> = Map(),
  // How many turns each task has had, and each child's parent with its turns as it spawned.
  turns: Map<u32, Int> = Map(),
  births: Map<u32, (u32, Int)> = Map(),
  // These are by a task's name.
  orders: Map<u32, Order> = Map(),
  faulted: Set<u32> = Set(),
  // What was last written to each owner's buffer.
  contents: Map<u32, u64> = Map(),
  // The lock that each task has asked for and not given up, and the ones that tasks are sure to
  // hold.
  asked: Map<u32, Hold> = Map(),
  holds: Map<u32, Hold> = Map(),
  // The tasks whose latest step asked for a lock.
  awaiting_lock: Set<u32> = Set(),
  // The task that last had each lock exclusive, and the one that each holder last saw there.
  writers: Map<Int, u32> = Map(),
  writers_seen: Map<u32, (Int, u32?)> = Map(),
  harms: List<Text> = [],
}

fn Firmware.build_table(edit self) -> StepTable<Firmware> {
  var own = StepTable<Firmware>.new(), other = StepTable<Firmware>.new("other")
  @planner.draw_routines()
  for Shape { number, steps, has_cleanup, is_foreign } in @planner.shapes {
    on_stop: Cleanup<Firmware>? = if has_cleanup { clean_up(_, _, number) } else { none }
    edit table = if is_foreign { other } else { own }
    @routines.push(
      table.routine(List.filled_by(Size(steps), at => improvise(_, _, number, at)), on_stop)
    )
  }

  own
}

// The highest lock that a task's ancestors have asked for.
fn Firmware.ancestors_lock(self, name: u32) -> Int? {
  (parent, _) = try @births.get(name)
  @asked.get(parent)?.lock else @ancestors_lock(parent)
}

fn Firmware.situation_of(self, task: Task, steps: Int) -> Situation {
  [name, owner, _] = task.saved
  Situation {
    steps,
    position: task.position,
    has_buffer: owner != 0,
    owns_buffer: owner == name,
    is_buffer_busy: @is_busy(owner),
    own_lock: @asked.get(name),
    ancestors_lock: @ancestors_lock(name),
  }
}

// A task that has a turn after it asked for a lock holds it, unless it was canceled or faulted.
fn Firmware.check_lock(edit self, task: Task, routine: Int) {
  name = task.saved[0]
  if @writers_seen.get(name) is some((lock, writer)) and @writers.get(lock) != writer {
    @harms.push("lock {lock} had another writer while task {name} held it")
  }

  hold = @asked.get(name) else return
  if task.is_canceled() or @faulted.has(name) { return }
  for other, held in @holds {
    if other != name and held.lock == hold.lock and (held.mode, hold.mode) != (:shared, :shared) {
      @harms.push("tasks {name} and {other} both hold lock {hold.lock}")
    }
  }

  if hold.mode is :exclusive { @writers[hold.lock] = name }
  @writers_seen[name] = (hold.lock, @writers.get(hold.lock))

  // With no cleanup, a task could end unseen.
  if @planner.shapes[routine].has_cleanup { @holds[name] = hold }
}

// The task may have had its last turn.
fn Firmware.forget(edit self, name: u32) {
  _ = @parents.swap_remove(name)
  _ = @holds.swap_remove(name)
}

// Each owner stamps its buffer with its name, so a buffer with two owners loses a stamp.
fn check_in(edit firmware: Firmware, task: Task, routine: Int, is_cleanup: Bool) {
  [name, owner, is_new] = task.saved
  var buffer_fault: Fault? = none
  stamp = task.buffer().le32(0) catch fault {
    buffer_fault = fault
    none
  }

  firmware.turn = Turn {
    name,
    routine,
    position: task.position,
    has_failed: task.has_failed,
    is_canceled: task.is_canceled(),
    has_faulted: task.has_faulted(),
    is_cleanup,
    can_upgrade: task.can_upgrade(),
    buffer_fault,
  }

  firmware.turns.increment(name)
  firmware.check_lock(task, routine)
  if firmware.parents.any((_, parent) => parent == name) {
    firmware.harms.push("task {name} resumed before its last child ended")
  }

  if firmware.births.get(name) is some((parent, turns)) and firmware.turns[parent] != turns {
    firmware.harms.push("task {name} ran after its parent had resumed")
  }

  if firmware.is_busy(owner) {
    if stamp is not none { firmware.harms.push("task {name} saw a busy buffer") }
  } else if owner != 0 and is_new == 0 and stamp != owner {
    firmware.harms.push("task {name} lost its buffer")
  }
}

fn improvise(edit firmware: Firmware, edit task: Task, routine: Int, position: Int) -> Next {
  check_in(edit firmware, task, routine, is_cleanup: false)
  name = task.saved[0]
  if task.position != position { firmware.harms.push("task {name} ran the wrong step") }
  if task.saved[2] == 1 { task.buffer().store_le32(0, name) }
  task.saved[2] = 0
  firmware.scribble(edit task)

  steps = firmware.planner.shapes[routine].steps
  plan = firmware.planner.draw_plan(firmware.situation_of(task, steps))
  firmware.plan = plan
  if plan.recovers { task.has_failed = false }
  if plan.release is :before_spawning { release(edit task) }
  if plan.unlock is :before_spawning { unlock(edit firmware, edit task) }
  spawn_children(edit firmware, edit task, plan.spawns)
  if plan.release is :after_spawning { release(edit task) }
  if plan.unlock is :after_spawning { unlock(edit firmware, edit task) }
  firmware.note_lock(task, plan.next)
  if plan.next is :take_buffer and task.saved[1] == 0 { task.saved = [name, name, 1] }
  if plan.jump is some(target) { task.go_to(target) }
  is_last = plan.jump is none and position == steps - 1
  if is_last or plan.next is :done | :failed { firmware.forget(name) }
  firmware.note_order(task, plan.next)
  plan.next
}

// Changes what follows the stamp, if the kernel allows it.
fn Firmware.scribble(edit self, edit task: Task) {
  edit bytes = task.buffer() catch _ { return }
  bytes.store_le32(4, u32.wrap(@planner.rng.next()))
  @contents[task.saved[1]] = bytes.load_le64(0)
}

fn Firmware.note_lock(edit self, task: Task, next: Next) {
  name = task.saved[0]
  _ = @awaiting_lock.swap_remove(name)
  :take_lock(lock, mode) = next else return
  if @asked.get(name)?.lock == lock and mode is :exclusive { @upgrade_answer = task.can_upgrade() }
  @asked[name] = Hold { lock, mode }
  @awaiting_lock.add(name)
}

fn Firmware.note_order(edit self, task: Task, next: Next) {
  (operation, channel, page) = match next {
    :read(channel, page) => (Operation.read, channel, page)
    :program(channel, page) => (Operation.program, channel, page)
    :erase(channel, page) => (Operation.erase, channel, page)
    else => return
  }

  [name, owner, _] = task.saved
  contents = @contents.get(owner)
  @orders[name] = Order { operation, channel, page, command: task.command, owner, contents }
}

fn Firmware.is_busy(self, owner: u32) -> Bool {
  @orders.any((_, order) => order.uses_buffer_of(owner))
}

fn spawn_children(edit firmware: Firmware, edit task: Task, children: [Child]) {
  [name, owner, _] = task.saved
  for at, child in children {
    routine = firmware.routines[child.shape.number]
    task.spawn(routine, [firmware.names + 1, owner, 0], child.declared) catch fault {
      // A step may make do with the children that fit.
      firmware.plan.spawns.truncate(at + 1)
      if firmware.planner.rng.chance(0.05) { fail fault }
      firmware.plan.spawns.truncate(at)
      return
    }

    firmware.names += 1
    firmware.births[firmware.names] = (name, firmware.turns[name])
    if child.shape.steps > 0 and child.shape.has_cleanup { firmware.parents[firmware.names] = name }
  }
}

fn release(edit task: Task) {
  task.release_buffer()
  task.saved[1] = 0
}

fn unlock(edit firmware: Firmware, edit task: Task) {
  task.release_lock()
  _ = firmware.asked.swap_remove(task.saved[0])
  _ = firmware.holds.swap_remove(task.saved[0])
  _ = firmware.writers_seen.swap_remove(task.saved[0])
}

fn clean_up(edit firmware: Firmware, task: Task, routine: Int) {
  check_in(edit firmware, task, routine, is_cleanup: true)
  [name, _, is_new] = task.saved
  firmware.forget(name)
  if task.has_faulted() != firmware.faulted.has(name) {
    firmware.harms.push("task {name} was misled about whether its step faulted")
  }

  // A step that faulted never waited for what it asked for.
  lacks_buffer = is_new == 1 and (task.buffer().size catch _ { 0 }) == 0
  lacks_transfer = firmware.orders.swap_remove(name) is not none
  is_lacking = (lacks_buffer or lacks_transfer) and not firmware.faulted.has(name)

  // Only the model knows whether a lock came before the abort. `check_lock` watches a task that's
  // told that it did.
  if task.is_canceled() != is_lacking and not firmware.awaiting_lock.has(name) {
    firmware.harms.push("task {name} was misled about its last wait")
  }
}

type Run {
  kernel: Kernel<Firmware>,
  firmware: Firmware,
  model: Model,
  // What was in the buffer of each busy channel when its transfer started.
  stamps: Map<Int, u64?> = Map(),
  in_flight: Set<Int> = Set(),
  aborted: Set<Int> = Set(),
  // What dispatches have said of the commands in flight.
  faults: Map<Int, Fault> = Map(),
}

fn Run.submit(edit self, id: Int, children: Size) {
  shape = @firmware.planner.draw_shape()
  routine = @firmware.routines[shape.number]
  refusal = @model.submit(id, shape, children)
  @kernel.submit(id, routine, [@firmware.names + 1, 0, 0], children) catch reason {
    expect refusal == reason
    return
  }

  expect refusal is none and not @in_flight.has(id)
  @firmware.names += 1
  @in_flight.add(id)
}

fn Run.start(edit self, transfer: Transfer) -> Request {
  Transfer { operation, channel, page, buffer, command } = transfer
  expect not @stamps.has(channel) and not @aborted.has(command)
  @stamps[channel] = @kernel.transfer_bytes(channel)?.le64(0)
  for _, edit order in @firmware.orders {
    if order.channel != channel or order.page != page { continue }
    expect order.stage is :in_line
      and @stamps[channel] == if operation is :erase { none } else { order.contents }
    order.stage = :started
  }

  Request { operation, channel, page, buffer, command }
}

fn Run.dispatch(edit self) -> Bool {
  @firmware.turn = none
  @firmware.upgrade_answer = none
  effect: Effect = match @kernel.dispatch(edit @firmware) {
    :idle => :idle
    :ran => :ran
    :start(transfer) => :start(@start(transfer))
    :completed(completion) => {
      expect @in_flight.swap_remove(completion.command)
      _ = @aborted.swap_remove(completion.command)
      fault: Fault? = if completion.outcome is :faulted(reason) { reason } else { none }
      expect @faults.swap_remove(completion.command) == fault
      :completed(completion.command, completion.outcome)
    }
    :faulted(command, fault) => {
      expect @in_flight.has(command) and not @faults.has(command)
      @faults[command] = fault
      turn = @firmware.turn else panic("only a step faults")
      @firmware.faulted.add(u32(turn.name))
      _ = @firmware.orders.swap_remove(u32(turn.name))
      :faulted(command, fault)
    }
  }

  // A step that fails at its jump never makes its request.
  if @firmware.upgrade_answer is some(answer) and effect is not :faulted(_, :no_such_step) {
    expect answer == (effect is :ran)
  }

  expect (@firmware.turn, effect) == @model.dispatch(@firmware.plan)
  if effect is :faulted(command, _) and @firmware.planner.rng.chance(0.5) { @abort(command) }
  effect is not :idle
}

fn Run.interrupt(edit self, channel: Int, is_ok: Bool) {
  stamp = @stamps.swap_remove(channel) else {
    expect @kernel.finish_transfer(channel, is_ok) fails NoTransfer { .. }
    return
  }

  expect @kernel.transfer_bytes(channel)?.le64(0) == stamp
  @firmware.orders.retain((_, order) => not (order.stage is :started and order.channel == channel))
  next = @kernel.finish_transfer(channel, is_ok).map(transfer => @start(transfer))
  expect next == @model.finish_transfer(channel, is_ok)
}

fn Run.abort(edit self, id: Int) {
  expect @kernel.abort(id) == @model.abort(id)
  if @in_flight.has(id) { @aborted.add(id) }
  for _, edit order in @firmware.orders {
    if order.command == id and order.stage is :in_line { order.stage = :dropped }
  }
}

fn Run.compare(edit self) {
  expect @firmware.harms == [] and @kernel.report() == @model.report()
  for _, order in @firmware.orders {
    if order.operation is :read and order.stage is not :dropped {
      expect @firmware.orders.count((_, other) => other.uses_buffer_of(order.owner)) == 1
    }
  }
}

type Records = u16 where it <= 24
type Buffers = u16 where it <= 3
type LockCount = Int where 1 <= it <= 4

// Spaces some numbers out, so that they're either also records' numbers or alike in their low bits.
// Returns them with the limit that they're below.
fn spaced(edit rng: random.Rng, count: Int) -> (List<Int>, u16) {
  gap = rng.choice([1, 1, 3, 0x100, 0x2000]) else 1
  (List.filled_by(Size(count), at => at * gap), u16((count - 1) * gap + 1))
}

fn run_at_random(seed: u32, records: u16, buffers: u16, spread: Int = 3, lock_count: Int = 0) {
  var rng = random.stream(seed, 0)
  (ids, commands) = spaced(edit rng, 5)
  channel_count = rng.between(1, 6)
  (channels, channel_limit) = spaced(edit rng, channel_count)
  (locks, lock_limit) = if lock_count == 0 {
    (List<Int>(), u16(0))
  } else {
    spaced(edit rng, lock_count)
  }

  limits = Limits {
    commands,
    records,
    buffers,
    buffer_size: 8,
    channels: channel_limit,
    locks: lock_limit,
  }

  planner = Planner {
    rng: random.stream(seed, 1),
    spread,
    channels,
    channel_limit,
    locks,
    lock_limit,
  }

  var firmware = Firmware { planner }
  table = firmware.build_table()
  var run = Run { kernel: Kernel.new(table, limits), firmware, model: Model.new(limits) }

  // Slow hardware leaves long queues for aborts to cut into.
  interrupts = rng.between(2, 12)
  for _ in 0..400 {
    id = ids.get(rng.below(ids.size + 1)) else commands
    match rng.below(40) {
      0..=5 => run.submit(id, Size(rng.below(spread * spread - 1)))
      6 => run.abort(id)
      n if n < 7 + interrupts => run.interrupt(channels[rng.below(channels.size)], rng.chance(0.9))
      else => _ = run.dispatch()
    }

    run.compare()
  }

  // Once steps stop asking for more, every command has to complete and give everything back.
  run.firmware.planner.is_winding_down = true
  loop {
    if not run.dispatch() {
      channel = run.stamps.keys().first() else break
      run.interrupt(channel, true)
    }

    run.compare()
  }

  report = run.kernel.report()
  expect run.in_flight.is_empty() and run.firmware.parents.is_empty()
  expect report.records == 0 and report.reserved_records == 0 and report.free_buffers == buffers
  expect report.held_locks == 0 and report.lock_waiters == 0
}

test "the kernel agrees with the model at any size" (
  seed: u32,
  records: Records,
  buffers: Buffers,
) {
  run_at_random(seed, records, buffers)
}

test "the kernel agrees with the model while commands compete for buffers" {
  run_at_random(u32(each(0..40)), 24, each(u16(1), 3))
}

test "the kernel agrees with the model while children split again and again" (
  seed: u32,
  buffers: Buffers,
) {
  run_at_random(seed, records: 64, buffers: 3 * buffers, spread: 8)
}

test "the kernel agrees with the model while commands compete for locks" {
  run_at_random(u32(each(0..40)), records: 24, buffers: 2, lock_count: each(1, 3))
}

test "the kernel agrees with the model while children lock under their ancestors' locks" (
  seed: u32,
  buffers: Buffers,
  lock_count: LockCount,
) {
  run_at_random(seed, records: 128, buffers, spread: 6, lock_count)
}
