// Keeps the records of the tasks in flight, and decides which one runs next. It knows nothing of
// what a step does, so it isn't generic, and its claims hold for any firmware.
//
// This file has its state, and how a task is created, runs, waits and ends.

import ./backlog { Backlog, has_none }
import ./blocked { Blocked, TaskCount }
import ./busy { BusyBuffers, Loan, sole_reader }
import ./ledger {
  Job, Ledger, Place, Tally, Totals, buffer_queue, first_channel_queue, has_tasks, ready_queue,
}
import ./lock_table {
  LockTable, Stake, allows_if_open, allows_upgrade_if_alone, none_held, totals_are_right,
}
import ./public_types { Completion, Fault, Limits, NoTransfer, Outcome, Refusal, Transfer }
import ./records {
  LockMode, LockRequest, Operation, ReadyQueue, Record, Saved, Status, WaitQueue, awaiting,
  awaiting_lock, no_buffer, no_task, unlink,
}
import ./report { Report, command_bytes, record_bytes }
import ./rings { Rings, Seat }
import ./tree {
  Node, Tree, childless, ends_last, has_child, has_holder, has_ring, owner_of, parent_is_older,
  reserves_declarations, ring_of, sole_holder, spare_is_free,
}

// Each of these has one of the scheduler's jobs.
part scheduler/commands, scheduler/children, scheduler/aborts, scheduler/counts
part scheduler/buffers, scheduler/channels, scheduler/locks

// These have no code that runs.
part scheduler/soundness, scheduler/specs, scheduler/lock_specs

internal type Scheduler {
  internal readonly records: List<Record>,
  commands: List<Command>,
  // Each command has a ring of its records in the order that they were made, so that an abort can
  // find them. The free records are in a ring with no_task. A step's children move between the two
  // together, so one that has ended keeps its place until the join, for which time it's reserved.
  rings: Rings,
  // The task whose step or cleanup is running, if any.
  internal readonly running: u16 = no_task,
  spawned: Spawned = Spawned {},
  ready: ReadyQueue = ReadyQueue(),
  // The records that are promised to the commands in flight, whether or not they're in use.
  reserved: u16 = 0,
  buffers: Buffers,
  busy: BusyBuffers,
  channels: List<Channel>,
  internal readonly locks: LockTable,
  // The tasks that wait for each lock, or to upgrade it.
  lines: List<WaitQueue>,
  // The locks whose lines have lost a task since they were last served.
  backlog: Backlog,
  counts: Counts = Counts {},
  // These say what the other fields stand for. They're never built, and only proofs read them.
  ledger: ProofOnly<Ledger>,
  tree: ProofOnly<Tree>,
}
  // Only a request starts a transfer, and only an interrupt ends one or starts the next.
  claim every pub method except [request_transfer, finish_transfer] {
    keeps_transfers(old self, self)
  }
  claim every pub method except [abort] { keeps_waits(old self, self) }
  claim every pub method except [take_lock, release_lock, end] {
    keeps_locks(old self, self, except: none)
  }
  claim every pub method except [admit, spawn, fault] { keeps_faults(old self, self, except: none) }

internal fn Scheduler.new(limits: Limits) -> Scheduler {
  claim never panics
  claim result.is_sound(), result.running == no_task, result.is_new(limits)

  numbers = List.filled_by(limits.buffers, at => u16(limits.buffers - 1 - at))
  Scheduler {
    records: List.filled(Int(limits.records) + 1, Record {}),
    commands: List.filled(limits.commands, Command {}),
    rings: Rings.new(limits.records),
    buffers: Buffers { numbers, free: limits.buffers },
    busy: BusyBuffers.new(limits.buffers, limits.records),
    channels: List.filled(limits.channels, Channel {}),
    locks: LockTable.new(limits.locks, limits.records),
    lines: List.filled(limits.locks, WaitQueue()),
    backlog: Backlog.new(limits.locks),
    ledger: proof_only(
      Ledger.new(limits.records + 1, limits.commands, limits.channels, limits.locks)
    ),
    tree: proof_only(Tree.new(limits.records + 1, limits.commands, limits.buffers)),
  }
}

fn Scheduler.create(edit self, task: u16, record: Record) {
  proved require @is_linked(), 0 < task < @records.size, @ledger.jobs[task].place is :nowhere
  proved require record.command < @commands.size, record.parent < @records.size
  proved require @locks.has_no_stake(task)
  claim never panics
  claim @is_linked()

  @records[task] = record
  @locks.inherit(task, record.parent)
  @ledger = proof_only(@ledger.added(task, record.command))
  @make_ready(task)
}

// Returns the task that has been ready the longest. The caller has to say what becomes of it.
internal fn Scheduler.start_next_task(edit self) -> u16? {
  proved require @is_sound(), @running == no_task, @is_backlog_ahead()
  claim never panics
  claim @is_sound(), @running == (result else no_task), result != no_task
  claim (old self).ready_tasks() == if result is some(task) { [task] + @ready_tasks() } else { [] }

  // No task runs before its last child has ended.
  claim if result is some(task) { not @has_children(task) }
  claim if result is none { @is_done_or_awaits_hardware() and @has_served_all() }

  proof if @ready.last == no_task {
    no_deadlock(self)
    awaited_locks_are_held(self)
  }

  task = try @ready.pop(edit @records)
  @running = task
  @ledger = proof_only(@ledger.taken(ready_queue, at: 0))
  proof has_child(@tree, task)
  task
}

internal fn Scheduler.set_step(edit self, task: u16, step: u16) {
  proved require @is_sound(), task == @running
  claim never panics
  claim @is_sound(), @running == old @running, @records[task].step == step

  @records[task].step = step
}

internal fn Scheduler.save(edit self, task: u16, saved: Saved, has_failed: Bool) {
  proved require @is_sound(), task == @running
  claim never panics
  claim @is_sound(), @running == old @running
  claim @records[task].saved == saved, @records[task].marks.has_failed() == has_failed

  edit record = @records[task]
  record.saved = saved
  record.marks.set_failed(has_failed)
}

fn Scheduler.make_ready(edit self, task: u16) {
  proved require @is_linked(), @is_unqueued(task)
  claim never panics
  claim @is_linked()

  @ready.push(edit @records, task)
  @ledger = proof_only(@ledger.moved(task, :queued(ready_queue)))
}

// Puts the running task behind the others that are ready.
internal fn Scheduler.go_on(edit self, task: u16) {
  proved require @is_sound(), @runs_alone(task)
  claim never panics
  claim @is_sound(), @running == no_task

  @running = no_task
  @make_ready(task)
}

// Takes the running task off the processor until something wakes it.
fn Scheduler.suspend(edit self, task: u16, status: Status) {
  proved require @is_linked(), @is_unqueued(task)
  claim @is_linked(), @ledger == (old @ledger).moved(task, :aside)

  @counts.blocked.count_wait(edit @commands[@records[task].command].tasks)
  @records[task].status = status
  @running = no_task
  @ledger = proof_only(@ledger.moved(task, :aside))
}

// Makes a task ready that was waiting.
fn Scheduler.wake(edit self, task: u16) {
  proved require @is_linked(), @is_unqueued(task)
  claim @is_linked(), @ledger == (old @ledger).moved(task, :queued(ready_queue))

  @counts.blocked.count_wake(edit @commands[@records[task].command].tasks)
  @records[task].status = :not_waiting
  @make_ready(task)
}

// Ends the running task, which gives up its own buffer and lock. If it was its command's first,
// then it's also the last.
internal inline fn Scheduler.end(edit self, task: u16, has_failed: Bool) -> Completion? {
  proved require @is_sound(), @runs_alone(task)
  claim never panics
  claim @is_sound(), @running == no_task
  claim @is_in_flight((old @records)[task].command) == (result is none)
  claim if result is some(completion) { completion.command == (old @records)[task].command }
  claim keeps_locks(old self, self, except: task), @lock_of(task) is none

  parent = @records[task].parent
  if @owns_buffer(task) { @pass_buffer_on(task) }
  if @owns_lock(task) { @pass_lock_on(task) }
  if parent == no_task { return @complete(task, has_failed) }
  @end_child(task, has_failed)
  none
}
