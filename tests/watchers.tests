// Watches a random run for harm. The watchers see only what firmware and hardware could, and never
// ask the model. Each one's comment gives the rules that it guards.
import stackless { Completion, Fault, Next, Operation, Saved, Task, Transfer }
import ./model { Effect, Hold }

// What a task of the random firmware saves. Names count from 1, and are never reused.
pub data Tag {
  name: u32,
  // The task that took this one's buffer.
  owner: u32 = nobody,
  // The task has asked for a buffer, and has yet to stamp it.
  is_buffer_new: Bool = false,
}

pub const nobody: u32 = 0

pub fn tag_of(task: Task) -> Tag {
  [name, owner, is_buffer_new] = task.saved
  Tag { name, owner, is_buffer_new: is_buffer_new == 1 }
}

pub fn Tag.saved(self) -> Saved { [@name, @owner, u32(Int(@is_buffer_new))] }

// Each owner stamps its buffer with its name, so a buffer with two owners loses a stamp.
pub const stamp_offset = 0

pub data Watchers {
  commands: CommandWatcher = CommandWatcher {},
  joins: JoinWatcher = JoinWatcher {},
  transfers: TransferWatcher = TransferWatcher {},
  locks: LockWatcher = LockWatcher {},
  cleanups: CleanupWatcher = CleanupWatcher {},
}

// A step or a cleanup is starting.
pub fn Watchers.on_turn(edit self, task: Task, has_cleanup: Bool) {
  name = tag_of(task).name
  was_served = not task.is_canceled() and not @cleanups.faulted.has(name)
  @locks.on_turn(name, was_served, has_cleanup)
  @joins.on_turn(name)
  @transfers.on_turn(task)
}

// A step is about to return this.
pub fn Watchers.on_request(edit self, task: Task, next: Next) {
  @locks.on_request(task, next)
  @transfers.on_request(task, next)
  @cleanups.on_request(tag_of(task).name, next)
}

// The task may have had its last turn.
pub fn Watchers.on_last_turn(edit self, name: u32) {
  _ = @joins.parents.swap_remove(name)
  _ = @locks.holds.swap_remove(name)
}

pub fn Watchers.on_fault(edit self, name: u32, command: Int, fault: Fault) {
  @commands.on_fault(command, fault)
  @cleanups.faulted.add(name)
  _ = @transfers.orders.swap_remove(name)
}

pub fn Watchers.on_cleanup(edit self, task: Task) {
  name = tag_of(task).name
  @on_last_turn(name)
  @cleanups.on_cleanup(task, lacks_transfer: @transfers.orders.swap_remove(name) is not none)
}

// The hardware starts a transfer, and finds `contents` in its buffer.
pub fn Watchers.on_start(edit self, transfer: Transfer, contents: u64?) {
  @commands.on_start(transfer.command)
  @transfers.on_start(transfer, contents)
}

pub fn Watchers.on_abort(edit self, id: Int) {
  @commands.on_abort(id)
  @transfers.on_abort(id)
}

// No task is ready, and the hardware has nothing left to finish.
pub fn Watchers.on_end(self) {
  expect @commands.in_flight.is_empty() and @joins.parents.is_empty()
}

// Every admitted command completes exactly once. A dispatch tells of its fault once, and it
// completes with that same fault. An aborted command starts no more transfers.
pub type CommandWatcher {
  in_flight: Set<Int> = Set(),
  aborted: Set<Int> = Set(),
  faults: Map<Int, Fault> = Map(),
}

pub fn CommandWatcher.on_admission(edit self, id: Int) {
  expect not @in_flight.has(id)
  @in_flight.add(id)
}

fn CommandWatcher.on_fault(edit self, id: Int, fault: Fault) {
  expect @in_flight.has(id) and not @faults.has(id)
  @faults[id] = fault
}

fn CommandWatcher.on_abort(edit self, id: Int) {
  if @in_flight.has(id) { @aborted.add(id) }
}

fn CommandWatcher.on_start(self, id: Int) { expect not @aborted.has(id) }

pub fn CommandWatcher.on_completion(edit self, completion: Completion) {
  expect @in_flight.swap_remove(completion.command)
  _ = @aborted.swap_remove(completion.command)
  fault: Fault? = if completion.outcome is :faulted(reason) { reason } else { none }
  expect @faults.swap_remove(completion.command) == fault
}

// A parent resumes exactly once, after its last child ends.
pub type JoinWatcher {
  // The parent of each child that's sure to run another step or a cleanup.
  parents: Map<u32, u32> = Map(),
  // How many turns each task has had, and each child's parent with its turns as it spawned.
  turns: Map<u32, Int> = Map(),
  births: Map<u32, (u32, Int)> = Map(),
}

pub fn JoinWatcher.parent_of(self, name: u32) -> u32? {
  (parent, _) = try @births.get(name)
  parent
}

pub fn JoinWatcher.on_spawn(edit self, parent: u32, child: u32, is_sure_of_turn: Bool) {
  @births[child] = (parent, @turns[parent])
  if is_sure_of_turn { @parents[child] = parent }
}

fn JoinWatcher.on_turn(edit self, name: u32) {
  @turns.increment(name)
  if @parents.any((_, parent) => parent == name) {
    panic("task {name} resumed before its last child ended")
  }

  if @births.get(name) is some((parent, turns)) and @turns[parent] != turns {
    panic("task {name} ran after its parent had resumed")
  }
}

// A task keeps its buffer, and no step or cleanup sees a busy one. A transfer has the bytes that
// were there when it was asked for, from its start to its end, and a read shares them with no
// other. A channel carries one transfer at a time.
pub type TransferWatcher {
  // These are by the name of the task that asked.
  orders: Map<u32, Order> = Map(),
  // What was last written to each owner's buffer.
  contents: Map<u32, u64> = Map(),
  // What was in the buffer of each busy channel when its transfer started.
  on_hardware: Map<Int, u64?> = Map(),
}

// A transfer that a step asked for, and that the hardware hasn't finished.
data Order {
  operation: Operation,
  channel: Int,
  page: u32,
  command: Int,
  // The name of its buffer's owner, and what was in that buffer when the step asked.
  owner: u32,
  contents: u64?,
  stage: Stage = :in_line,
}

type Stage = in_line | started | dropped

fn Order.uses_buffer_of(self, owner: u32) -> Bool {
  @owner == owner and @operation is not :erase and @stage is not :dropped
}

pub fn TransferWatcher.is_busy(self, owner: u32) -> Bool {
  @orders.any((_, order) => order.uses_buffer_of(owner))
}

pub fn TransferWatcher.busy_channels(self) -> List<Int> { @on_hardware.keys() }

fn TransferWatcher.on_turn(self, task: Task) {
  Tag { name, owner, is_buffer_new } = tag_of(task)
  stamp = task.buffer().le32(stamp_offset) catch _ { none }
  if @is_busy(owner) {
    if stamp is not none { panic("task {name} saw a busy buffer") }
  } else if owner != nobody and not is_buffer_new and stamp != owner {
    panic("task {name} lost its buffer")
  }
}

pub fn TransferWatcher.on_write(edit self, owner: u32, contents: u64) {
  @contents[owner] = contents
}

fn TransferWatcher.on_request(edit self, task: Task, next: Next) {
  (operation, channel, page) = match next {
    :read(channel, page) => (Operation.read, channel, page)
    :program(channel, page) => (Operation.program, channel, page)
    :erase(channel, page) => (Operation.erase, channel, page)
    else => return
  }

  Tag { name, owner, .. } = tag_of(task)
  contents = @contents.get(owner)
  @orders[name] = Order { operation, channel, page, command: task.command, owner, contents }
}

fn TransferWatcher.on_start(edit self, transfer: Transfer, contents: u64?) {
  Transfer { operation, channel, page, .. } = transfer
  expect not @on_hardware.has(channel)
  @on_hardware[channel] = contents
  for _, edit order in @orders {
    if order.channel != channel or order.page != page { continue }
    expect order.stage is :in_line
      and contents == if operation is :erase { none } else { order.contents }
    order.stage = :started
  }
}

pub fn TransferWatcher.on_finish(edit self, channel: Int, contents: u64?) {
  expect contents == @on_hardware[channel]
  _ = @on_hardware.swap_remove(channel)
  @orders.retain((_, order) => not (order.stage is :started and order.channel == channel))
}

fn TransferWatcher.on_abort(edit self, id: Int) {
  for _, edit order in @orders {
    if order.command == id and order.stage is :in_line { order.stage = :dropped }
  }
}

pub fn TransferWatcher.between_calls(self) {
  for _, order in @orders {
    if order.operation is :read and order.stage is not :dropped {
      expect @orders.count((_, other) => other.uses_buffer_of(order.owner)) == 1
    }
  }
}

// While a task holds a lock, no other holds it exclusive, even during an upgrade. A step is told
// that it could upgrade exactly when that request would be accepted.
pub type LockWatcher {
  // The lock that each task has asked for and not given up, and the ones that tasks are sure to
  // hold.
  pub readonly asked: Map<u32, Hold> = Map(),
  holds: Map<u32, Hold> = Map(),
  // The task that last had each lock exclusive, and the one that each holder last saw there.
  writers: Map<Int, u32> = Map(),
  writers_seen: Map<u32, (Int, u32?)> = Map(),
  // If this dispatch's step asked for its own lock exclusive, what `can_upgrade` said just before.
  upgrade_answer: Bool? = none,
}

// A task holds the lock that it asked for if its last request was served.
fn LockWatcher.on_turn(edit self, name: u32, was_served: Bool, has_cleanup: Bool) {
  if @writers_seen.get(name) is some((lock, writer)) and @writers.get(lock) != writer {
    panic("lock {lock} had another writer while task {name} held it")
  }

  hold = @asked.get(name) else return
  if not was_served { return }
  for other, held in @holds {
    if other != name and held.lock == hold.lock and (held.mode, hold.mode) != (:shared, :shared) {
      panic("tasks {name} and {other} both hold lock {hold.lock}")
    }
  }

  if hold.mode is :exclusive { @writers[hold.lock] = name }
  @writers_seen[name] = (hold.lock, @writers.get(hold.lock))

  // With no cleanup, a task could end unseen.
  if has_cleanup { @holds[name] = hold }
}

fn LockWatcher.on_request(edit self, task: Task, next: Next) {
  :take_lock(lock, mode) = next else return
  name = tag_of(task).name
  if @asked.get(name)?.lock == lock and mode is :exclusive { @upgrade_answer = task.can_upgrade() }
  @asked[name] = Hold { lock, mode }
}

pub fn LockWatcher.on_release(edit self, name: u32) {
  _ = @asked.swap_remove(name)
  _ = @holds.swap_remove(name)
  _ = @writers_seen.swap_remove(name)
}

pub fn LockWatcher.after_dispatch(edit self, effect: Effect) {
  // A step that fails at its jump never makes its request.
  if @upgrade_answer.take() is some(answer) and effect is not :faulted(_, :no_such_step) {
    expect answer == (effect is :ran)
  }
}

// A cleanup sees that its task's step faulted exactly when it did, and that its task was canceled
// exactly when it never got what it waited for.
pub type CleanupWatcher {
  faulted: Set<u32> = Set(),
  // The tasks whose latest step asked for a lock.
  awaiting_lock: Set<u32> = Set(),
}

fn CleanupWatcher.on_request(edit self, name: u32, next: Next) {
  _ = @awaiting_lock.swap_remove(name)
  if next is :take_lock(_, _) { @awaiting_lock.add(name) }
}

fn CleanupWatcher.on_cleanup(self, task: Task, lacks_transfer: Bool) {
  Tag { name, is_buffer_new, .. } = tag_of(task)
  if task.has_faulted() != @faulted.has(name) {
    panic("task {name} was misled about whether its step faulted")
  }

  // A step that faulted never waited for what it asked for.
  lacks_buffer = is_buffer_new and (task.buffer().size catch _ { 0 }) == 0
  is_lacking = (lacks_buffer or lacks_transfer) and not @faulted.has(name)

  // Only the model knows whether a lock came before the abort. The LockWatcher checks a task that's
  // told that it did.
  if task.is_canceled() != is_lacking and not @awaiting_lock.has(name) {
    panic("task {name} was misled about its last wait")
  }
}
