// Keeps the records of the tasks in flight, and decides which one runs next. It knows nothing of
// what a step does, so it isn't generic, and its claims hold for any firmware.

import ./backlog { Backlog, has_none }
import ./blocked { Blocked, TaskCount }
import ./busy { BusyBuffers, Loan, sole_reader }
import ./ledger { Ledger, Tally, Totals, buffer_queue, channel_queues, has_tasks, ready_queue }
import ./locks {
  Locks, Stake, allows_if_open, allows_upgrade_if_alone, none_held, totals_are_right,
}
import ./public_types { Completion, Fault, Limits, NoTransfer, Outcome, Refusal, Transfer }
import ./records {
  LockMode, Operation, ReadyQueue, Record, Saved, Status, WaitQueue, awaiting, awaiting_lock,
  no_buffer, no_task, unlink,
}
import ./report { Report, command_bytes, record_bytes }
import ./rings { Rings, Seat }
import ./tree {
  Node, Tree, childless, ends_last, has_child, has_holder, has_ring, owner_of, parent_is_older,
  reserves_declarations, ring_of, sole_holder, spare_is_free,
}

part lock_rules, locking, rules, soundness

type Command {
  // The command is in flight while it has any.
  tasks: TaskCount = TaskCount(0),
  // The last record in the command's ring, which its first task follows.
  newest: u16 = no_task,
  // Once this is set, none of the command's steps run, and it's how the command will complete.
  stop: Outcome? = none,
}

// The free buffers are a stack, of the first `free` numbers. Tasks wait only while it's empty.
type Buffers { numbers: List<u16>, free: u16, waiting: WaitQueue = WaitQueue() }

// The hardware has the transfer of the first task in the queue, and `operation` is that one's.
type Channel { queue: WaitQueue = WaitQueue(), operation: Operation = :read }

fn bytes_of(commands: Int, records: Int) -> Int {
  command_bytes * commands + record_bytes * records
}

// These are kept up as tasks change, so that a report takes constant time too.
type Counts {
  commands: Int = 0,
  peak_commands: Int = 0,
  records: Int = 0,
  peak_records: Int = 0,
  peak_reserved: Int = 0,
  blocked: Blocked = Blocked(),
}

fn Counts.add_records(edit self, count: u16) {
  @records += count
  @peak_records = max(@peak_records, @records)
}

// The children of the step that's running. They're the free records up to `last`, and `records`
// counts them and the descendants that they've declared.
type Spawned { children: u16 = 0, records: u16 = 0, last: u16 = no_task }

internal type Scheduler {
  internal readonly records: List<Record>,
  commands: List<Command>,
  // Each command has a ring of its records in the order that they were made, so that an abort can
  // find them. The free records are in a ring with no_task. A step's children move between the two
  // together, so one that has ended keeps its place until the join, for which time it's reserved.
  rings: Rings,
  // The task whose step is running, if any.
  internal readonly running: u16 = no_task,
  spawned: Spawned = Spawned {},
  ready: ReadyQueue = ReadyQueue(),
  // The records that are promised to the commands in flight, whether or not they're in use.
  reserved: u16 = 0,
  buffers: Buffers,
  busy: BusyBuffers,
  channels: List<Channel>,
  internal readonly locks: Locks,
  // The tasks that wait for each lock.
  lines: List<WaitQueue>,
  // The locks whose lines have lost a task since they were last served.
  backlog: Backlog,
  counts: Counts = Counts {},
  // These say what the other fields stand for. They're never built, and only proofs read them.
  ledger: ProofOnly<Ledger>,
  tree: ProofOnly<Tree>,
}
  // Only a request starts a transfer, and only an interrupt ends one or starts the next.
  claim every pub method except [request, finish_transfer] { keeps_transfers(old self, self) }
  claim every pub method except [abort] { keeps_waits(old self, self) }
  claim every pub method except [take_lock, release_lock, end] {
    keeps_locks(old self, self, except: -1)
  }
  claim every pub method except [admit, spawn, fault] { keeps_faults(old self, self, except: -1) }

internal fn Scheduler.new(limits: Limits) -> Scheduler {
  claim never panics
  claim result.is_sound(), result.running == no_task, result.is_new(limits)

  numbers = List.filled_by(limits.buffers, at => u16(limits.buffers - 1 - at))
  Scheduler {
    records: List.filled(Int(limits.records) + 1, Record {}),
    commands: List.filled(limits.commands, Command {}),
    rings: Rings.new(limits.records),
    buffers: Buffers { numbers, free: limits.buffers },
    busy: BusyBuffers.new(limits.buffers, limits.records),
    channels: List.filled(limits.channels, Channel {}),
    locks: Locks.new(limits.locks, limits.records),
    lines: List.filled(limits.locks, WaitQueue()),
    backlog: Backlog.new(limits.locks),
    ledger: proof_only(
      Ledger.new(limits.records + 1, limits.commands, limits.channels, limits.locks)
    ),
    tree: proof_only(Tree.new(limits.records + 1, limits.commands, limits.buffers)),
  }
}

// Limits.records, which leaves out no_task's.
fn Scheduler.capacity(self) -> Int { @records.size - 1 }

internal fn Scheduler.admit(edit self, id: Int, step: u16, saved: Saved, children: Size)
    fails Refusal {
  proved require @is_sound(), @running == no_task
  claim never panics
  claim @is_sound(), @running == no_task
  claim succeeds == (old self).can_admit(id, children)
  claim if succeeds {
    has_admitted(old self, self, id, step, saved, children)
  } else {
    identical(self, old self)
  }

  command = @commands.get(id) else fail :no_such_id
  proof {
    in_flight(@ledger, @tree, id)
    has_ring(@tree, id)
  }

  if not command.tasks.is_zero() { fail :id_in_use }
  if children >= @capacity() { fail :too_large }
  if children >= @capacity() - @reserved { fail :no_room }

  @reserved += u16(1 + children)
  @counts.peak_reserved = max(@counts.peak_reserved, @reserved)
  @counts.commands += 1
  @counts.peak_commands = max(@counts.peak_commands, @counts.commands)
  proof spare_is_free(@tree, no_task)
  prove @rings.seating.seats[no_task] == Seat { ring: no_task, at: 0 }
    and @rings.seating.sizes[no_task] > 1
  task = @rings.split_off(no_task)
  @tree = proof_only(@tree.admitted(task, id, children))
  @commands[id] = Command { tasks: TaskCount(1), newest: task }
  @counts.add_records(1)
  @create(task, Record { saved, step, command: u16(id), declared: u16(children) })

  // As one goal, these are too much for the prover.
  prove @do_records_match()
  prove @does_tree_match()
  prove @do_loans_match()
  prove @do_waits_match()
  prove are_locks_ordered(@tree.nodes, @locks)
  prove @are_tasks_counted() and @are_totals_kept()
  prove @are_lines_served(except: -1)
}

// What the running step has left of its task's declaration.
fn Scheduler.spare_records(self, task: u16) -> Int {
  Int(@records[task].declared) - @spawned.records
}

internal fn Scheduler.spawn(edit self, parent: u16, step: u16, saved: Saved, children: Size)
    fails Fault {
  proved require @is_sound(), parent == @running
  claim never panics
  claim @is_sound(), @running == parent
  claim succeeds == (old self).can_spawn(children)
  claim if succeeds {
    has_spawned_child(old self, self, step, saved, children)
  } else {
    identical(self, old self)
  }

  if children >= @spare_records(parent) { fail :too_many_children }
  Record { command, buffer, .. } = @records[parent]
  @spawned.records += u16(1 + children)
  @spawned.children += 1
  @spawned.last = @rings.after(@spawned.last)
  proof spare_is_free(@tree, parent)
  @tree = proof_only(@tree.spawned(@spawned.last, parent, children))
  @create(@spawned.last, Record { saved, step, command, parent, declared: u16(children), buffer })

  // As one goal, these are too much for the prover.
  prove @do_records_match()
  prove @does_tree_match()
  prove @do_loans_match()
  prove @do_waits_match()
  prove are_locks_ordered(@tree.nodes, @locks)
  prove @are_tasks_counted() and @are_totals_kept()
  prove @are_lines_served(except: -1)
}

internal fn Scheduler.has_spawned(self) -> Bool { @spawned.children > 0 }

fn Scheduler.create(edit self, task: u16, record: Record) {
  proved require @is_linked(), 0 < task < @records.size, @ledger.jobs[task].place is :nowhere
  proved require record.command < @commands.size, record.parent < @records.size
  proved require @locks.has_no_stake(task)
  claim never panics
  claim @is_linked()

  @records[task] = record
  @locks.inherit(task, record.parent)
  @ledger = proof_only(@ledger.added(task, record.command))
  @make_ready(task)
}

// Returns the task that has been ready the longest. The caller has to say what becomes of it.
internal fn Scheduler.start_next(edit self) -> u16? {
  proved require @is_sound(), @running == no_task, @is_backlog_ahead()
  claim never panics
  claim @is_sound(), @running == (result else no_task), result != no_task
  claim (old self).ready_tasks() == if result is some(task) { [task] + @ready_tasks() } else { [] }

  // No task runs before its last child has ended.
  claim if result is some(task) { not @has_children(task) }
  claim if result is none { @is_done_or_awaits_hardware() and @has_served_all() }

  proof if @ready.last == no_task {
    no_deadlock(self)
    awaited_locks_are_held(self)
  }

  task = try @ready.pop(edit @records)
  @running = task
  @ledger = proof_only(@ledger.taken(ready_queue, at: 0))
  proof has_child(@tree, task)
  task
}

internal fn Scheduler.set_step(edit self, task: u16, step: u16) {
  proved require @is_sound(), task == @running
  claim never panics
  claim @is_sound(), @running == old @running, @records[task].step == step

  @records[task].step = step
}

internal fn Scheduler.save(edit self, task: u16, saved: Saved, has_failed: Bool) {
  proved require @is_sound(), task == @running
  claim never panics
  claim @is_sound(), @running == old @running
  claim @records[task].saved == saved, @records[task].marks.has_failed() == has_failed

  edit record = @records[task]
  record.saved = saved
  record.marks.set_failed(has_failed)
}

fn Scheduler.make_ready(edit self, task: u16) {
  proved require @is_linked(), @is_unqueued(task)
  claim never panics
  claim @is_linked()

  @ready.push(edit @records, task)
  @ledger = proof_only(@ledger.moved(task, :queued(ready_queue)))
}

// Puts the running task behind the others that are ready.
internal fn Scheduler.go_on(edit self, task: u16) {
  proved require @is_sound(), @runs_alone(task)
  claim never panics
  claim @is_sound(), @running == no_task

  @running = no_task
  @make_ready(task)
}

// Takes the running task off the processor until something wakes it.
fn Scheduler.suspend(edit self, task: u16, status: Status) {
  proved require @is_linked(), @is_unqueued(task)
  claim @is_linked(), @ledger == (old @ledger).moved(task, :aside)

  @counts.blocked.count_wait(edit @commands[@records[task].command].tasks)
  @records[task].status = status
  @running = no_task
  @ledger = proof_only(@ledger.moved(task, :aside))
}

// Makes a task ready that was waiting.
fn Scheduler.wake(edit self, task: u16) {
  proved require @is_linked(), @is_unqueued(task)
  claim @is_linked(), @ledger == (old @ledger).moved(task, :queued(ready_queue))

  @counts.blocked.count_wake(edit @commands[@records[task].command].tasks)
  @records[task].status = :not_waiting
  @make_ready(task)
}

internal fn Scheduler.is_stopped(self, command: u16) -> Bool {
  proved require @has_id(command)
  claim never panics

  @commands[command].stop is not none
}

// Stops the running task's command, and marks that task as the one that faulted.
internal fn Scheduler.fault(edit self, fault: Fault) {
  proved require @is_sound(), @running != no_task
  claim never panics
  claim @is_sound(), @running == old @running, @is_stopped(@records[@running].command)
  claim @has_faulted(@running), keeps_faults(old self, self, except: @running)

  @commands[@records[@running].command].stop = :faulted(fault)
  @records[@running].marks.set_faulted()
}

// Stops a command, and cancels those of its tasks that wait in a queue, so that they can end. It
// frees nothing itself: a buffer or a lock is released only when its owner ends.
internal fn Scheduler.abort(edit self, id: Int) -> Bool {
  proved require @is_sound(), @running == no_task
  claim never panics
  claim @is_sound(), @running == no_task
  claim leaves_hardware_alone(old self, self), result == (old self).is_in_flight(id)
  claim if result { has_stopped(old self, self, id) } else { identical(self, old self) }

  // No task loses a lock, and none moves up.
  claim @locks.holds == old @locks.holds

  proof if 0 <= id < @commands.size {
    in_flight(@ledger, @tree, id)
    has_ring(@tree, id)
  }

  edit command = @commands.get(id) else return false
  if command.tasks.is_zero() { return false }
  if command.stop is none { command.stop = :aborted }

  newest = command.newest
  var task = newest
  spec ring = @tree.seating.seats[newest].ring
  proof ring_of(@tree, id)

  // A ring has no more records than there are, and saying so shows that this ends.
  for visited in 0..@records.size {
    invariant @is_sound(), @running == no_task
    invariant @stop_of(id) == ((old self).stop_of(id) else :aborted)
    invariant visited < @tree.seating.sizes[ring]
    invariant @tree.seating.after(@tree.seating.seats[task]) == Seat { ring, at: visited }
    invariant every other, seat in @tree.seating.seats {
      if seat.ring == ring and seat.at < visited and (old self).awaits_turn(other) {
        @is_canceled(other)
      } else {
        @records[other].status == (old @records)[other].status
      }
    }

    invariant leaves_hardware_alone(old self, self), keeps_transfers(old self, self)
    invariant stops_no_other(old self, self, id), @locks.holds == old @locks.holds

    task = @rings.after(task)
    @cancel_wait(task)
    if task == newest { return true }
  }

  panic("a command's ring comes back to its newest record")
}

fn Scheduler.cancel_wait(edit self, task: u16) {
  proved require @is_sound(), @running == no_task, task < @records.size
  claim never panics
  claim @is_sound(), @running == no_task
  claim leaves_hardware_alone(old self, self), keeps_transfers(old self, self)
  claim @records[task].status
    == if (old self).awaits_turn(task) { :canceled } else { (old @records)[task].status }
  claim keeps_statuses(old self, self, except: task), @locks.holds == old @locks.holds
  claim every id, command in old @commands { @commands[id].stop == command.stop }

  match @records[task].status {
    :awaiting_shared | :awaiting_exclusive | :awaiting_upgrade => return @cancel_lock_wait(task)
    :awaiting_buffer => @leave_buffer_queue(task)
    :awaiting_read | :awaiting_program => {
      @busy.remove(task, @records[task].buffer)
      @leave_channel(task)
    }
    :awaiting_erase => @leave_channel(task)
    // The hardware can't be interrupted, and a parent has to outlast its children.
    :on_flash | :joining => return
    :not_waiting | :canceled => return
  }

  @wake_canceled(task)
  proof canceling_keeps_matches(old self, self, task)
}

fn Scheduler.wake_canceled(edit self, task: u16) {
  proved require @is_linked(), @are_tasks_counted(), @are_totals_kept(), task < @records.size
  proved require @running == no_task, @spawned.children == 0
  proved require @ledger.jobs[task] == ledger.Job { place: :aside, command: @records[task].command }
  claim never panics
  claim @is_linked(), @are_tasks_counted(), @are_totals_kept(), @is_canceled(task)
  claim @ledger == (old @ledger).moved(task, :queued(ready_queue))
  claim only_relinks(old self, self, except: task)
  claim every id, command in old @commands { @commands[id].stop == command.stop }

  @wake(task)
  @records[task].status = :canceled
}

fn Scheduler.leave_buffer_queue(edit self, task: u16) {
  proved require @is_linked(),
    task < @records.size,
    @ledger.jobs[task].place == :queued(buffer_queue)
  claim never panics
  claim @is_linked()
  claim @ledger == (old @ledger).withdrawn(task), only_relinks(old self, self, except: -1)

  @buffers.waiting.remove(edit @records, task)
  @ledger = proof_only(@ledger.withdrawn(task))
}

// Only the last task in a channel's queue knows its channel, and only that one needs to.
// Another's `next` may happen to be a channel's number, but it won't be that channel's last task.
fn Scheduler.leave_channel(edit self, task: u16) {
  proved require @is_linked(), task < @records.size
  proved require @ledger.jobs[task].place is :queued(queue)
    and channel_queues <= queue < @lock_queues()
    and @ledger.queues[queue][0] != task
  claim never panics
  claim @is_linked(), keeps_channels(old self, self)
  claim @ledger == (old @ledger).withdrawn(task), only_relinks(old self, self, except: -1)

  if edit @channels.get(@records[task].next) is some(channel) and channel.queue.last == task {
    channel.queue.remove_last(edit @records)
  } else {
    unlink(edit @records, task)
  }

  @ledger = proof_only(@ledger.withdrawn(task))
}

// Has the running task wait for the children that it has just spawned. None of them has run yet.
internal fn Scheduler.join(edit self, task: u16) {
  proved require @is_sound(), task != no_task, task == @running
  claim never panics
  claim @is_sound(), @running == no_task

  Spawned { children, last, .. } = replace(edit @spawned, Spawned {})
  if children == 0 { return @go_on(task) }
  edit command = @commands[@records[task].command]
  before = command.newest
  command.newest = last
  command.tasks.add_runnable(children)
  @rings.move_run(no_task, last, target: before)
  @tree = proof_only(@tree.joined(last))
  @counts.add_records(children)
  edit record = @records[task]
  record.awaited = children
  record.previous = before
  record.next = last
  @suspend(task, :joining)
}

internal fn Scheduler.buffer_of(self, task: u16) -> u16 fails Fault {
  proved require @is_sound(), task == @running
  claim never panics
  claim succeeds == @may_touch_buffer(task)
  claim if succeeds { result == @records[task].buffer }

  buffer = @records[task].buffer
  if buffer == no_buffer { fail :no_buffer }
  proof owner_of(@tree, task)
  if @busy.has(buffer) { fail :buffer_is_busy }
  buffer
}

// A task that has a buffer, even its parent's, may not wait for another. So no holder of a buffer
// depends on a task that's waiting for one, and the waiting always ends.
internal fn Scheduler.take_buffer(edit self, task: u16) fails Fault {
  proved require @is_sound(), @runs_alone(task)
  claim never panics
  claim @is_sound(), @running == if succeeds { no_task } else { task }
  claim succeeds == ((old @records)[task].buffer == no_buffer and old @buffers.numbers.size > 0)

  if @records[task].buffer != no_buffer { fail :second_buffer }
  if @buffers.free > 0 {
    @buffers.free -= 1
    @records[task].buffer = @buffers.numbers[@buffers.free]
    @tree = proof_only(@tree.given_buffer(task, @records[task].buffer))
    return @go_on(task)
  }

  if @buffers.numbers.is_empty() { fail :no_buffer }
  @suspend(task, :awaiting_buffer)
  @buffers.waiting.push(edit @records, task)
  @ledger = proof_only(@ledger.moved(task, :queued(buffer_queue)))
}

// A parent can't take or release a buffer while it has children, and no_task's record has none.
fn Scheduler.owns_buffer(self, task: u16) -> Bool {
  @records[task].buffer != @records[@records[task].parent].buffer
}

internal fn Scheduler.release_buffer(edit self, task: u16) fails Fault {
  proved require @is_sound(), task == @running
  claim never panics
  claim @is_sound(), @running == task
  claim succeeds == ((old @tree).owns_buffer(task) and old @spawned.children == 0)
  claim if succeeds { not @tree.owns_buffer(task) }

  if @records[task].buffer == no_buffer { fail :no_buffer }
  if @has_spawned() or not @owns_buffer(task) { fail :buffer_is_shared }
  @pass_on(task)
}

// A buffer goes straight to the task that has waited longest, so that no later one can take it.
fn Scheduler.pass_on(edit self, owner: u16) {
  proved require @is_sound(), @runs_alone(owner), @owns_buffer(owner)
  claim never panics
  claim @is_sound(),
    not @owns_buffer(owner),
    @records[owner].parent == (old @records)[owner].parent,
    @records[owner].command == (old @records)[owner].command
  claim keeps_transfers(old self, self), keeps_waits(old self, self)
  claim keeps_faults(old self, self, except: -1)
  claim every task, record in old @records {
    record.status is :awaiting_buffer or @records[task].status == record.status
  }

  // The hardware isn't using the buffer, since no other task has it.
  claim every channel in 0..@channels.size {
    @transfer_on(channel)?.buffer != (old @records)[owner].buffer
  }

  proof sole_holder(@tree, owner)
  @tree = proof_only(@tree.released_buffer(owner))
  buffer = replace(edit @records[owner].buffer, no_buffer)
  if @buffers.waiting.pop(@records) is some(task) {
    // This queue can be so long that its tasks' records, and their parents', have left the cache.
    @records.prefetch(@buffers.waiting.first)
    @records.prefetch(@records[task].parent)
    @records[task].buffer = buffer
    @tree = proof_only(@tree.given_buffer(task, buffer))
    @ledger = proof_only(@ledger.taken(buffer_queue, at: 0))
    @wake(task)

    // As one goal, these take the prover several times as long.
    prove @do_records_match()
    prove @does_tree_match()
    prove @do_loans_match()
    prove @do_waits_match()
    prove are_locks_ordered(@tree.nodes, @locks)
    prove @are_tasks_counted() and @are_totals_kept()
    prove is_free_stack_right(@buffers.numbers, @buffers.free, @tree.owners)
    prove @are_joins_pending()
    prove @backlog.queued.size <= @ledger.queues[ready_queue].size
    prove @are_lines_served(except: -1)
    prove @is_sound()
  } else {
    @buffers.numbers[@buffers.free] = buffer
    @buffers.free += 1
    prove @is_linked()
    prove @do_records_match()
    prove @do_loans_match()
    prove @do_waits_match()
    prove are_locks_ordered(@tree.nodes, @locks)
    prove is_free_stack_right(@buffers.numbers, @buffers.free, @tree.owners)
    prove @is_sound()
  }
}

// Returns the transfer to start, or none if the task has to wait for the channel.
internal fn Scheduler.request(
  edit self,
  task: u16,
  operation: Operation,
  channel: Int,
  page: u32,
) -> Transfer? fails Fault {
  proved require @is_sound(), @runs_alone(task)
  claim never panics
  claim @is_sound(), @running == if succeeds { no_task } else { task }
  claim succeeds
    == (0 <= channel < @channels.size
      and (operation is :erase or (old self).may_lend_buffer(task, operation)))
  claim keeps_other_transfers(
    old self,
    self,
    except: if succeeds and result is not none { channel } else { -1 },
  )
  claim if succeeds and result is some(transfer) {
    @transfer_on(channel) == transfer
      and transfer.operation == operation
      and transfer.page == page
      and transfer.command == (old @records)[task].command
      and (operation is :erase or transfer.buffer == (old @records)[task].buffer)
  }

  claim if succeeds {
    (result is not none) == ((old @channels)[channel].queue.first == no_task)
  }

  if not 0 <= channel < @channels.size { fail :no_such_channel }
  if operation is not :erase {
    buffer = @records[task].buffer
    if buffer == no_buffer { fail :no_buffer }
    proof owner_of(@tree, task)
    if not @busy.allows(buffer, operation) { fail :buffer_is_busy }
    @busy.add(task, buffer, operation)
  }

  is_idle = @channels[channel].queue.first == no_task
  @join_channel(task, operation, u16(channel))
  @records[task].awaited = page
  started: Transfer? = if is_idle { @start_transfer(task, operation, u16(channel)) } else { none }

  // As one goal, these are too much for the prover in a program that imports the package.
  prove keeps_statuses(old self, self, except: task)
  prove @is_linked()
  prove @do_records_match()
  prove @do_loans_match()
  prove @do_waits_match()
  prove @are_tasks_counted() and @are_totals_kept()
  prove @does_tree_match()
  prove @backlog.queued.size <= @ledger.queues[ready_queue].size
  prove @are_lines_served(except: -1)
  prove @is_sound()
  started
}

fn Scheduler.join_channel(edit self, task: u16, operation: Operation, channel: u16) {
  proved require @is_linked(), @are_tasks_counted(), @are_totals_kept()
  proved require @runs_alone(task), channel < @channels.size
  proved require @ledger.jobs[task]
    == ledger.Job { place: :running, command: @records[task].command }
  claim never panics
  claim @is_linked(), @are_tasks_counted(), @are_totals_kept(), @running == no_task
  claim @ledger.jobs == (old @ledger.jobs).with_item_at(task, ledger.Job {
    ..(old @ledger.jobs)[task],
    place: :queued(channel_queues + channel),
  })

  claim @ready_tasks() == (old self).ready_tasks()
  claim only_relinks(old self, self, except: task), @records[task].status == awaiting(operation)
  claim @channels.size == old @channels.size and every number, earlier in old @channels {
    @channels[number].operation == earlier.operation
      and @channels[number].queue.first
        == if number == channel and earlier.queue.first == no_task {
          task
        } else {
          earlier.queue.first
        }
  }

  @suspend(task, awaiting(operation))
  @channels[channel].queue.push(edit @records, task, label: channel)
  @ledger = proof_only(@ledger.moved(task, :queued(channel_queues + channel)))
}

fn Scheduler.start_transfer(edit self, task: u16, operation: Operation, channel: u16) -> Transfer {
  edit record = @records[task]
  record.status = :on_flash
  @channels[channel].operation = operation
  transfer_for(record, operation, channel)
}

fn transfer_for(record: Record, operation: Operation, channel: u16) -> Transfer {
  buffer: u16? = if operation is :erase { none } else { record.buffer }
  Transfer { operation, channel, page: record.awaited, buffer, command: record.command }
}

internal fn Scheduler.transfer_in_progress(self, channel: u16) -> Transfer? {
  proved require @is_sound()
  claim never panics
  claim result == @transfer_on(channel)

  Channel { queue, operation } = try @channels.get(channel)
  if queue.first == no_task {
    none
  } else {
    transfer_for(@records[queue.first], operation, channel)
  }
}

// This may look at every channel.
internal fn Scheduler.has_transfers(self) -> Bool {
  proved require @is_sound()
  claim never panics
  claim result == any channel in 0..@channels.size { @transfer_on(channel) is not none }

  @channels.any(channel => channel.queue.first != no_task)
}

// The buffer that the hardware is using on this channel.
internal fn Scheduler.buffer_on(self, channel: Int) -> u16? {
  proved require @is_sound()
  claim never panics
  claim result == @transfer_on(channel)?.buffer

  Channel { queue, operation } = try @channels.get(channel)
  if queue.first == no_task or operation is :erase { none } else { @records[queue.first].buffer }
}

// Wakes the task whose transfer has ended, and returns the channel's next transfer.
internal fn Scheduler.finish_transfer(edit self, channel: Int, is_ok: Bool) -> Transfer?
    fails NoTransfer {
  proved require @is_sound(), @running == no_task
  claim never panics
  claim @is_sound(), @running == no_task
  claim succeeds == ((old self).transfer_on(channel) is not none)
  claim keeps_other_transfers(old self, self, except: channel)
  claim @transfer_on(channel) == if succeeds { result } else { none }

  if not 0 <= channel < @channels.size { fail NoTransfer { channel } }
  task = @channels[channel].queue.first
  if task == no_task { fail NoTransfer { channel } }
  if not is_ok { @records[task].marks.set_failed(true) }
  prove @is_sound()
  if @channels[channel].operation is not :erase { @busy.remove(task, @records[task].buffer) }
  @wake_from_channel(task, u16(channel))
  next = @start_waiting(u16(channel))

  // As one goal, these are too much for the prover in a program that imports the package.
  prove @is_linked()
  prove @do_records_match()
  prove @do_loans_match()
  prove @do_waits_match()
  prove @are_tasks_counted() and @are_totals_kept()
  next
}

fn Scheduler.wake_from_channel(edit self, task: u16, channel: u16) {
  proved require @is_linked(), @are_tasks_counted(), @are_totals_kept()
  proved require @running == no_task, @spawned.children == 0, no_task < task < @records.size
  proved require @channels.get(channel)?.queue.first == task
  proved require @ledger.jobs[task].command == @records[task].command
  claim never panics
  claim @is_linked(), @are_tasks_counted(), @are_totals_kept()
  claim @ledger.jobs == (old @ledger.jobs).with_item_at(task, ledger.Job {
    ..(old @ledger.jobs)[task],
    place: :queued(ready_queue),
  })

  claim @ready_tasks() == (old self).ready_tasks() + [task]
  claim only_relinks(old self, self, except: task), @records[task].status is :not_waiting
  claim @channels.size == old @channels.size
    and every number, earlier in old @channels { number == channel or @channels[number] == earlier }

  _ = @channels[channel].queue.pop(@records)
  @ledger = proof_only(@ledger.taken(channel_queues + channel, at: 0))
  @wake(task)
}

// Starts the transfer that's first in line for a channel that has just been freed, if there is one.
fn Scheduler.start_waiting(edit self, channel: u16) -> Transfer? {
  task = @channels[channel].queue.first
  if task == no_task { return none }
  operation = @records[task].status.request else panic("only a task with a request gets a channel")
  @start_transfer(task, operation, channel)
}

// Ends the running task. If it was its command's first, then it's also the last.
internal inline fn Scheduler.end(edit self, task: u16, has_failed: Bool) -> Completion? {
  proved require @is_sound(), @runs_alone(task)
  claim never panics
  claim @is_sound(), @running == no_task
  claim @is_in_flight((old @records)[task].command) == (result is none)
  claim if result is some(completion) { completion.command == (old @records)[task].command }
  claim keeps_locks(old self, self, except: task), @lock_of(task) is none

  parent = @records[task].parent
  if @owns_buffer(task) { @pass_on(task) }
  if @owns_lock(task) { @pass_lock_on(task) }
  if parent == no_task { return @complete(task, has_failed) }
  @end_child(task, has_failed)
  none
}

fn Scheduler.end_child(edit self, task: u16, has_failed: Bool) {
  spec waiter = (old self).parent_of(task)

  proved require @is_sound(),
    @runs_alone(task),
    @records[task].parent != no_task,
    not @owns_buffer(task),
    @lock_of(task) is none
  claim never panics
  claim @is_sound(), @running == no_task
  claim keeps_transfers(old self, self), keeps_statuses(old self, self, except: waiter)
  claim (old self).is_joining(waiter), not @is_canceled(waiter)
  claim keeps_faults(old self, self, except: -1)

  // The parent is made ready, once, if this was its last child, and otherwise it goes on waiting.
  claim not @is_live(task), @is_in_flight((old @records)[task].command)
  claim @is_joining(waiter) == @has_children(waiter)
  claim @ready_tasks()
    == (old self).ready_tasks() + if @has_children(waiter) { [] } else { [waiter] }

  Record { command, parent, .. } = @records[task]
  @leave_parent(task, has_failed)
  if @records[parent].awaited == 0 { @resume(parent) }

  // This comes after any parent has been woken, so the command isn't counted as blocked in between.
  @count_end(command)
  proof has_child(@tree, parent)
}

fn Scheduler.count_end(edit self, command: u16) {
  proved require @is_consistent() and @still_counts_task(command)
  claim never panics
  claim @is_consistent() and @are_tasks_counted() and @are_totals_kept()

  @counts.blocked.count_end(edit @commands[command].tasks)
  @counts.records -= 1
}

// Has the parent wait for one child fewer. The command's counts are left to `count_end`.
fn Scheduler.leave_parent(edit self, task: u16, has_failed: Bool) {
  proved require @is_sound(),
    @runs_alone(task),
    @records[task].parent != no_task,
    not @owns_buffer(task),
    @lock_of(task) is none
  claim never panics
  claim @is_consistent() and @still_counts_task((old @records)[task].command)
  claim @running == no_task, keeps_transfers(old self, self)
  claim keeps_statuses(old self, self, except: -1)
  claim @ledger == (old @ledger).moved(task, :nowhere), @tree == (old @tree).child_ended(task)

  @running = no_task
  @ledger = proof_only(@ledger.moved(task, :nowhere))
  @tree = proof_only(@tree.child_ended(task))
  edit record = @records[@records[task].parent]
  if has_failed { record.marks.set_failed(true) }
  record.awaited -= 1
}

fn Scheduler.resume(edit self, parent: u16) {
  proved require @is_consistent() and @tree.is_joining(parent) and @records[parent].awaited == 0
  proved require @still_counts_task(@records[parent].command)
  claim never panics
  claim @is_consistent() and @still_counts_task((old @records)[parent].command)
  claim keeps_transfers(old self, self), keeps_statuses(old self, self, except: parent)
  claim not @is_canceled(parent)
  claim @ledger == (old @ledger).moved(parent, :queued(ready_queue))
  claim every task, node in @tree.nodes {
    if node.stage is :joining {
      task != parent
        and node.children == (old @tree).nodes[task].children
        and (old @tree).is_joining(task)
    }
  }

  Record { command, previous, next, .. } = @records[parent]
  @tree = proof_only(@tree.resumed(parent, following: @rings.after(next)))
  @free_children(command, before: previous, last: next)
  @wake(parent)
}

// The records go to the front of the free ones, since they're the likeliest to be in the cache.
fn Scheduler.free_children(edit self, id: u16, before: u16, last: u16) {
  proved require @rings.seating.can_move_run(before, last, target: no_task)

  edit command = @commands[id]
  if last == command.newest {
    command.newest = before
  } else {
    @records[@records[@rings.after(last)].parent].previous = before
  }

  @rings.move_run(before, last, target: no_task)
}

fn Scheduler.complete(edit self, task: u16, has_failed: Bool) -> Completion {
  proved require @is_sound(),
    @runs_alone(task),
    @records[task].parent == no_task,
    not @owns_buffer(task),
    @lock_of(task) is none
  claim never panics
  claim @is_sound(), @running == no_task
  claim result.command == (old @records)[task].command, not @is_in_flight(result.command)
  claim @records == old @records

  record = @records[task]
  proof ends_last(@tree, task, @rings.after(task))
  @running = no_task
  @ledger = proof_only(@ledger.moved(task, :nowhere))
  @tree = proof_only(@tree.completed(task))
  proof {
    in_flight(@ledger, @tree, record.command)
    has_ring(@tree, record.command)
  }

  @rings.move_run(task, task, target: no_task)
  @reserved -= 1 + record.declared
  @counts.commands -= 1
  @counts.records -= 1
  edit command = @commands[record.command]
  command.tasks = TaskCount(0)
  outcome: Outcome = command.stop else if has_failed { :failed } else { :succeeded }
  Completion { command: record.command, outcome, saved: record.saved }
}

internal fn Scheduler.report(self) -> Report {
  proved require @is_sound(), @running == no_task
  claim never panics
  claim @is_reported_by(result)

  proof totals_are_right(@locks)
  peak = @counts.blocked.peak_records()
  Report {
    commands: @counts.commands,
    peak_commands: @counts.peak_commands,
    records: @counts.records,
    peak_records: @counts.peak_records,
    reserved_records: @reserved,
    peak_reserved_records: @counts.peak_reserved,
    free_buffers: @buffers.free,
    held_locks: @locks.held,
    lock_waiters: @locks.waiters,
    blocked_commands: @counts.blocked.commands(),
    blocked_bytes: bytes_of(@counts.blocked.commands(), @counts.blocked.records()),
    peak_bytes_per_blocked_command: if peak == 0 { 0 } else { bytes_of(1, peak) },
  }
}
