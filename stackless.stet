// A firmware kernel that keeps thousands of storage commands in flight, with no stack for any of
// them. A task is a small record that holds its next step and a few saved values.

pub module

import fnv
import ./public_types
import ./records { no_task }
import ./report
import ./scheduler {
  Scheduler, has_admitted, has_spawned_child, has_stopped, keeps_faults, keeps_locks,
  keeps_or_upgrades, keeps_other_transfers, keeps_transfers, keeps_waits, leaves_hardware_alone,
}

pub type Completion = public_types.Completion
pub type Fault = public_types.Fault
pub type Limits = public_types.Limits
pub type LockMode = records.LockMode
pub type NoTransfer = public_types.NoTransfer
pub type Operation = records.Operation
pub type Outcome = public_types.Outcome
pub type Refusal = public_types.Refusal
pub type Report = report.Report
pub type Saved = records.Saved
pub type Transfer = public_types.Transfer

// The memory that a kernel takes for each of Limits.records, Limits.commands and Limits.locks.
pub const record_bytes = report.record_bytes
pub const command_bytes = report.command_bytes
pub const lock_bytes = report.lock_bytes

// What a task does after a step. Unless it ends, it resumes at the following step of its routine,
// or where `go_to` said. A task that resumes after its last step is done.
pub type Next =
  // Lets the other ready tasks have their turn.
  | go_on
  // Waits until the last of the children that this step spawned has ended.
  | join
  // Waits for the lock with this number, which the task holds until it releases it or ends. The
  // task can't have a buffer or a lock of its own, and its ancestors' locks have to be lower. But
  // a task with no buffer whose own lock is shared may ask for that one exclusive, to upgrade it,
  // unless another task is already waiting to. `task.can_upgrade()` says whether it may.
  | take_lock(Int, LockMode)
  // Waits for a buffer, which the task holds until it releases it or ends.
  | take_buffer
  // These have a channel and a page. They wait for the channel, and then for the hardware. A read
  // fills the task's buffer, a program writes it to the page, and an erase needs none. Only
  // programs may use a buffer together.
  | read(Int, u32)
  | program(Int, u32)
  | erase(Int, u32)
  // Ends the task, which has succeeded unless `has_failed` is set.
  | done
  | failed

// Firmware is the author's own state, which all steps share.
pub type Step<Firmware> = fn(edit Firmware, edit Task) -> Next fails Fault

// Runs in place of a task's next step if its command was aborted or has faulted. By then the task's
// children have ended, the hardware is done with it, and it still has any lock and buffer that it
// got. `task.is_canceled()` says whether an abort cut its last wait short, and `task.has_faulted()`
// whether it was its own step that faulted.
pub type Cleanup<Firmware> = fn(edit Firmware, Task)

// A run of steps in a StepTable. A kernel refuses one that isn't from the table that it was given,
// which it tells by the fingerprint that the table had once the routine was added.
pub type Routine { first: u16, size: u16, fingerprint: u32 } where first + size < max_entries

// A routine has an entry for each of its steps, and then one with no step, which ends the task.
// Only that one has the routine's cleanup, since what's stored with that may be large.
type Entry<Firmware> {
  step: Step<Firmware>?,
  on_stop: Cleanup<Firmware>?,
  routine: Routine,
  position: u16,
  next_step: u16,
} where position <= routine.size

// The fingerprint is a hash of the table's name, and the names of its steps and cleanups in order.
// A serial number would need a port, which every program that imports this would have to grant.
pub type StepTable<Firmware> { entries: List<Entry<Firmware>>, fingerprint: u32 }

// A record has 16 bits for its next step.
const max_entries = 1 << 16

// A package can't hash a step's module, or the values that are stored with it, such as the 4 in
// `read(_, _, 4)`. So if a program has several tables, give each a name of its own, and their
// routines can't be mixed up. A copy of a table has the same name.
pub fn StepTable.new(name: Str = "") -> StepTable<Firmware> {
  claim result.entries.is_empty()

  StepTable { entries: [], fingerprint: fnv.hash_32(name) }
}

pub fn StepTable.routine(
  edit self,
  steps: [Step<Firmware>],
  take on_stop: Cleanup<Firmware>? = none,
) -> Routine {
  require @entries.size + steps.size < max_entries

  // With this, a caller can prove that its next routine fits too.
  claim @entries.size == old @entries.size + steps.size + 1

  // A kernel accepts the routine that's at its first entry, so this one and all earlier ones.
  claim @entries.get(result.first)?.routine == result
  claim every at, entry in old @entries { @entries[at].routine == entry.routine }

  @fingerprint = fnv.hash_32("{steps}", earlier: @fingerprint)
  if on_stop is some(clean_up) {
    @fingerprint = fnv.hash_32("{clean_up}", earlier: @fingerprint)
  }

  routine = Routine { first: u16(@entries.size), size: u16(steps.size), fingerprint: @fingerprint }
  for position, step in steps {
    next_step = u16(@entries.size + 1)
    @entries.push(Entry { step, on_stop: none, routine, position: u16(position), next_step })
  }

  @entries.push(Entry { step: none, on_stop, routine, position: routine.size, next_step: 0 })
  routine
}

// The task that's running, as its step or its cleanup sees it. A kernel has just one, which it
// loads from a record at each dispatch. It owns the scheduler and the buffers, since that's how a
// step's calls reach them.
pub unique type Task {
  pub saved: Saved = [0; 3],
  // A failed transfer or child sets this. It stays set until a step clears it, so a task that
  // ignores a failure ends as failed.
  pub has_failed: Bool = false,
  pub readonly command: u16 = 0,
  // The step's position in its routine, from 0. A cleanup sees that of the step that would have
  // run next, or that faulted.
  pub readonly position: u16 = 0,
  routine: Routine = Routine { first: 0, size: 0, fingerprint: 0 },
  // The routine of each entry in the kernel's table, which a task isn't generic enough to hold.
  routines: List<Routine>,
  scheduler: Scheduler,
  memory: BufferMemory,
}
  claim @scheduler.is_sound(), @position <= @routine.size
  // Nothing that a step does to its task can disturb a transfer.
  claim every pub method except [buffer] { keeps_transfers(old @scheduler, @scheduler) }
  claim every pub method except [buffer] { identical(@memory, old @memory) }
  claim every pub method except [buffer, release_lock] {
    keeps_locks(old @scheduler, @scheduler, except: none)
  }
  // A call that fails marks no fault, since its step may catch that.
  claim every pub method except [buffer, spawn] {
    keeps_faults(old @scheduler, @scheduler, except: none)
  }

type BufferMemory { bytes: List<u8>, buffer_size: u32 }

fn BufferMemory.buffer(self, number: u16) -> edit [u8] {
  start = Int(number) * @buffer_size
  @bytes[start..start + @buffer_size]
}

// Has the task resume at this position in its routine, after whatever the step returns.
pub fn Task.go_to(edit self, position: Int) fails Fault {
  claim never panics
  claim succeeds == (0 <= position < @routine.size)
  claim if succeeds {
    @scheduler.records[@scheduler.running].step == @routine.first + position
  }

  if not 0 <= position < @routine.size { fail :no_such_step }
  @resume_at(u16(position))
}

fn Task.resume_at(edit self, position: u16) {
  proved require position <= @routine.size
  claim never panics

  @scheduler.set_step(@scheduler.running, @routine.first + position)
}

fn Task.can_run(self, routine: Routine) -> Bool { @routines.get(routine.first) == routine }

// Starts a child, which may itself have `children` descendants at one time. The child and those
// count against what this task declared, until the join. The step has to return `:join`. If this
// task has a buffer, the child shares it.
pub fn Task.spawn(edit self, routine: Routine, saved: Saved = [0; 3], children: Size = 0)
    fails Fault {
  claim never panics
  claim succeeds
    == (@routines.get(routine.first) == routine and (old @scheduler).can_spawn(children))
  claim if succeeds {
    has_spawned_child(old @scheduler, @scheduler, routine.first, saved, children)
  } else {
    identical(self, old self)
  }

  if not @can_run(routine) { fail :no_such_routine }
  @scheduler.spawn(@scheduler.running, routine.first, saved, children)
}

// The bytes of the task's buffer. A new buffer still has what its last holder left in it. It fails
// while the buffer is busy, which is from when a read or a program is asked for with it, until that
// is finished or an abort takes it out of line.
pub fn Task.buffer(self) -> edit [u8] fails Fault {
  @memory.buffer(@scheduler.buffer_of(@scheduler.running))
}

// Gives up the task's buffer before the task ends.
pub fn Task.release_buffer(edit self) fails Fault {
  claim never panics

  @scheduler.release_buffer(@scheduler.running)
}

// Gives up the task's own lock before the task ends, and keeps any buffer. It fails once the step
// has spawned, since the children work under that lock.
pub fn Task.release_lock(edit self) fails Fault {
  claim never panics
  claim keeps_locks(old @scheduler, @scheduler, except: @scheduler.running)

  @scheduler.release_lock(@scheduler.running)
}

// Whether a request to upgrade the task's lock would be accepted, if the step returned it now. That
// is when its own lock is shared, it has no buffer, the step hasn't spawned, and no other task is
// waiting to upgrade that lock. By a later step, one may be. A cleanup is told no.
pub fn Task.can_upgrade(self) -> Bool {
  spec id = @scheduler.records[@scheduler.running].command

  claim never panics
  claim result == (@scheduler.would_accept_upgrade() and @scheduler.stop_of(id) is none)

  @scheduler.can_upgrade(@scheduler.running)
}

// Whether an abort took the task out of line, so that it never got the lock, the upgrade or the
// buffer that it waited for, or its transfer never started. Only a cleanup can see this be true. It
// isn't a failure, and it doesn't pass to a parent.
pub fn Task.is_canceled(self) -> Bool {
  claim never panics
  claim result == @scheduler.is_canceled(@scheduler.running)

  @scheduler.records[@scheduler.running].status is :canceled
}

// Whether it was this task's step that stopped its command, by failing or by a request that was
// refused. If so, the step at `position` has run, at least in part. Only a cleanup can see this be
// true. It doesn't pass to a parent, and an abort doesn't clear it.
pub fn Task.has_faulted(self) -> Bool {
  claim never panics
  claim result == @scheduler.has_faulted(@scheduler.running)

  @scheduler.records[@scheduler.running].marks.has_faulted()
}

fn Task.load<Firmware>(edit self, record: u16, entry: Entry<Firmware>) {
  proved require @is_running(record)

  stored = @scheduler.records[record]
  @saved = stored.saved
  @has_failed = stored.marks.has_failed()
  @command = stored.command
  @position = entry.position
  @routine = entry.routine
  @scheduler.set_step(record, entry.next_step)
}

spec fn Task.is_running(self, record: u16) -> Bool {
  record != no_task and record == @scheduler.running
}

fn Task.save(edit self, record: u16) {
  proved require @is_running(record)

  @scheduler.save(record, @saved, @has_failed)
}

// Does what a step asked for. If it fails, the task is still running. The record is passed
// along, since `running` would have to be loaded and checked again.
inline fn Task.carry_out(edit self, record: u16, next: Next) -> Event fails Fault {
  proved require @is_running(record)
  claim never panics
  claim @scheduler.running == if succeeds { no_task } else { record }
  claim keeps_faults(old @scheduler, @scheduler, except: none)

  claim if succeeds { result is :ran | :start(_) | :completed(_) }
  claim if succeeds and result is :completed(completion) {
    not @scheduler.is_in_flight(completion.command)
  }

  // Only a task that ends loses its lock, and only one that asks has its lock upgraded.
  claim keeps_locks(
    old @scheduler,
    @scheduler,
    except: if succeeds and next is :done | :failed | :take_lock(_, _) { record } else { none },
  )

  claim if next is :take_lock(_, _) { keeps_or_upgrades(old @scheduler, @scheduler, record) }

  // An upgrade is accepted exactly when `can_upgrade` would have told the step so.
  claim if next is :take_lock(lock, :exclusive) and (old @scheduler).lock_of(record)?.lock == lock {
    succeeds == (old @scheduler).would_accept_upgrade()
  }

  // The caller is told when a command's first task ends.
  claim if succeeds {
    (result is :completed(_))
      == (next is :done | :failed and (old @scheduler).parent_of(record) == no_task)
  }

  // The caller is told of any transfer that starts, which is on an idle channel.
  claim if succeeds and result is :start(transfer) {
    (old @scheduler).transfer_on(transfer.channel) is none
      and @scheduler.transfer_on(transfer.channel) == transfer
      and keeps_other_transfers(old @scheduler, @scheduler, except: transfer.channel)
  } else {
    keeps_transfers(old @scheduler, @scheduler)
  }

  @save(record)
  if @scheduler.has_spawned() {
    if next is not :join { fail :not_joined }
    @scheduler.join(record)
    return :ran
  }

  match next {
    :go_on | :join => @scheduler.go_on(record)
    :take_lock(lock, mode) => @scheduler.take_lock(record, lock, mode)
    :take_buffer => @scheduler.take_buffer(record)
    :read(channel, page) => return @request(record, :read, channel, page)
    :program(channel, page) => return @request(record, :program, channel, page)
    :erase(channel, page) => return @request(record, :erase, channel, page)
    :done | :failed => return @end(record, @has_failed | (next is :failed))
  }

  :ran
}

fn Task.request(edit self, record: u16, operation: Operation, channel: Int, page: u32) -> Event
    fails Fault {
  proved require @scheduler.runs_alone(record)

  transfer = @scheduler.request_transfer(record, operation, channel, page) else return :ran
  :start(transfer)
}

// Stops the task's command. The task ends at its next turn, after any children that it spawned.
fn Task.fault(edit self, record: u16, fault: Fault) -> Event {
  spec id = (old @scheduler).records[record].command

  proved require @is_running(record)
  claim never panics
  claim @scheduler.running == no_task, keeps_transfers(old @scheduler, @scheduler)
  claim keeps_waits(old @scheduler, @scheduler),
    keeps_locks(old @scheduler, @scheduler, except: none)
  claim result == :faulted(id, fault), @scheduler.stop_of(id) == :faulted(fault)
  claim @scheduler.has_faulted(record), keeps_faults(old @scheduler, @scheduler, except: record)

  @save(record)
  @resume_at(@position)
  @scheduler.fault(fault)
  @scheduler.join(record)
  :faulted(@scheduler.records[record].command, fault)
}

inline fn Task.end(edit self, record: u16, has_failed: Bool) -> Event {
  proved require @scheduler.runs_alone(record)

  if @scheduler.end(record, has_failed) is some(completion) { :completed(completion) } else { :ran }
}

// What a dispatch leaves for its caller to do.
pub type Event =
  // No task was ready.
  | idle
  | ran
  // Give this to the hardware, and call `finish_transfer` when that's done with it.
  | start(Transfer)
  // The command is over, and its id may be used again.
  | completed(Completion)
  // A step broke a rule, which stopped the command with this id. Abort it before you finish any
  // transfer, or those that it has in line will still start. Either way, it completes as faulted.
  | faulted(u16, Fault)

pub unique type Kernel<Firmware> { entries: List<Entry<Firmware>>, task: Task }
  claim @task.scheduler.running == no_task

pub fn Kernel.new(take table: StepTable<Firmware>, limits: Limits) -> Kernel<Firmware> {
  claim result.task.scheduler.is_new(limits)
  claim result.task.routines == table.entries.map(entry => entry.routine)

  bytes = List.filled(Int(limits.buffers) * limits.buffer_size, u8(0))
  memory = BufferMemory { bytes, buffer_size: limits.buffer_size }
  routines = table.entries.map(entry => entry.routine)
  task = Task { routines, scheduler: Scheduler.new(limits), memory }
  Kernel { entries: table.entries, task }
}

// Admits a command, whose first task will run the routine. The caller chooses its id, as a host
// does for a drive. It reserves a record for that task, and one for each of the `children`
// descendants that it may have at one time. A refusal changes nothing.
pub fn Kernel.submit(
  edit self,
  id: Int,
  routine: Routine,
  saved: Saved = [0; 3],
  children: Size = 0,
) fails Refusal {
  spec before = old @task.scheduler

  claim never panics
  claim succeeds
    == (@task.routines.get(routine.first) == routine and before.can_admit(id, children))
  claim if succeeds {
    has_admitted(before, @task.scheduler, id, routine.first, saved, children)
  } else {
    identical(@task, old @task)
  }

  claim keeps_transfers(before, @task.scheduler)

  if not @task.can_run(routine) { fail :no_such_routine }
  @task.scheduler.admit(id, routine.first, saved, children)
}

// A step can't make or copy a Task, but it could swap its own with that of another kernel's step.
// Every kernel numbers its records alike, so it's the routine that tells the two apart.
fn Task.check_running(self, record: u16, routine: Routine) {
  if @scheduler.running != record or @routine.fingerprint != routine.fingerprint {
    panic("a step keeps the task that it was given")
  }
}

// Runs the entry's step, or its routine's cleanup. Every way to end gives a `:done`, so that a
// dispatch has just one copy of the code for that.
inline fn Entry.run(
  self,
  entries: [Entry<Firmware>],
  edit firmware: Firmware,
  edit task: Task,
) -> Next fails Fault {
  proved require task.scheduler.has_id(task.command)

  // A task of a stopped command asks for nothing more.
  claim if (old task.scheduler).is_stopped(old task.command) { succeeds and result is :done }

  if task.scheduler.is_stopped(task.command) {
    last = entries[@routine.first + @routine.size]
    if last.on_stop is some(clean_up) { clean_up(edit firmware, task) }
    return :done
  }

  step = @step else return :done
  record = task.scheduler.running
  next = step(edit firmware, edit task) catch fault {
    task.check_running(record, @routine)
    fail fault
  }

  task.check_running(record, @routine)
  next
}

// Runs one step of the task that has been ready the longest, or its cleanup if its command has been
// stopped. It may first give one waiting task its lock.
pub inline fn Kernel.dispatch(edit self, edit firmware: Firmware) -> Event {
  claim (result is :idle) == ((old @task.scheduler).ready_tasks() == [])
  claim if result is :idle { @task.scheduler.is_done_or_awaits_hardware() }
  claim if result is :idle { @task.scheduler.has_served_all() }
  claim if result is :completed(completion) { not @task.scheduler.is_in_flight(completion.command) }
  claim if result is :start(transfer) { @task.scheduler.transfer_on(transfer.channel) == transfer }
  claim if result is :faulted(id, fault) { @task.scheduler.stop_of(id) == :faulted(fault) }

  edit task = @task
  task.scheduler.serve_backlog()
  record = task.scheduler.start_next_task() else return :idle
  entry = @entries[task.scheduler.records[record].step]
  task.load(record, entry)
  task.carry_out(record, entry.run(@entries, edit firmware, edit task)) catch fault {
    task.fault(record, fault)
  }
}

// Stops a command, so that it runs no more steps and starts no more transfers, and cancels those of
// its tasks that are in line. It completes once the hardware has finished the transfers that it had
// started, and keeps their buffers and locks until then. One that has faulted still completes as
// faulted. Returns false if no command with this id is in flight. It takes time in proportion to
// the command's tasks, counting the children that have ended but haven't been joined.
pub fn Kernel.abort(edit self, id: Int) -> Bool {
  spec before = old @task.scheduler

  claim never panics
  claim result == before.is_in_flight(id)
  claim if result { has_stopped(before, @task.scheduler, id) } else { identical(@task, old @task) }
  claim leaves_hardware_alone(before, @task.scheduler), keeps_transfers(before, @task.scheduler)
  claim @task.scheduler.locks.holds == before.locks.holds

  @task.scheduler.abort(id)
}

internal fn Kernel.transfer_in_progress(self, channel: u16) -> Transfer? {
  claim result == @task.scheduler.transfer_on(channel)

  @task.scheduler.transfer_in_progress(channel)
}

// Whether any transfer is in progress. This may look at every channel.
internal fn Kernel.has_transfers(self) -> Bool { @task.scheduler.has_transfers() }

// The bytes that the hardware may read or fill for the transfer that's in progress on a channel.
pub fn Kernel.transfer_bytes(self, channel: Int) -> edit [u8]? {
  @task.memory.buffer(try @task.scheduler.buffer_on(channel))
}

// Reports that the hardware is done with a channel's transfer. If another was waiting for the
// channel, it's returned, and the caller has to start it. That keeps the channel busy however many
// tasks are ready.
pub fn Kernel.finish_transfer(edit self, channel: Int, is_ok: Bool = true) -> Transfer?
    fails NoTransfer {
  spec before = old @task.scheduler

  claim never panics
  claim succeeds == (before.transfer_on(channel) is not none)
  claim @task.scheduler.transfer_on(channel) == if succeeds { result } else { none }
  claim keeps_other_transfers(before, @task.scheduler, except: channel)

  @task.scheduler.finish_transfer(channel, is_ok)
}

pub fn Kernel.report(self) -> Report {
  claim never panics
  claim @task.scheduler.is_reported_by(result)

  @task.scheduler.report()
}
