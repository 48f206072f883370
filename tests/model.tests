// A slow, plain kernel, written from the rules. It keeps one list of tasks, and searches that for
// everything that the real kernel links or counts. It uses only the package's data types.
import stackless {
  Fault, Limits, LockMode, Next, Operation, Outcome, Refusal, Report, command_bytes, record_bytes,
}

pub type Release = keep | before_spawning | after_spawning

// What the model knows of a routine. One that's foreign came from another table.
pub data Shape { number: Int, steps: Int, has_cleanup: Bool, is_foreign: Bool }
pub data Child { shape: Shape, declared: Size }

// What the next step will do, in this order.
pub data Plan {
  recovers: Bool = false,
  release: Release = :keep,
  unlock: Release = :keep,
  spawns: List<Child> = [],
  jump: Int? = none,
  next: Next = :join,
}

// What can be seen of a dispatch. Tasks are named by numbers that are never reused.
pub data Turn {
  name: Int,
  routine: Int,
  position: Int,
  has_failed: Bool,
  is_canceled: Bool,
  has_faulted: Bool,
  is_cleanup: Bool,
  can_upgrade: Bool,
  // Why the task can't have its buffer's bytes.
  buffer_fault: Fault?,
}

pub data Request { operation: Operation, channel: Int, page: u32, buffer: u16?, command: Int }
pub type Effect = idle | ran | start(Request) | completed(Int, Outcome) | faulted(Int, Fault)

pub data Hold { lock: Int, mode: LockMode }

type Wait =
  | for_turn
  | for_children
  | for_lock(Hold)
  | for_buffer
  | for_channel(Request)
  | for_hardware(Request)

type Job {
  name: Int,
  command: Int,
  parent: Int?,
  declared: Size,
  shape: Shape,
  position: Int = 0,
  wait: Wait = :for_turn,
  since: Int = 0,
  own_buffer: u16? = none,
  own_lock: Hold? = none,
  has_failed: Bool = false,
  is_canceled: Bool = false,
  has_faulted: Bool = false,
}

pub type Model {
  limits: Limits,
  // The last of these is handed out first.
  free_buffers: List<u16>,
  jobs: List<Job> = [],
  stops: Map<Int, Outcome> = Map(),
  // The locks whose lines have lost a task. Each dispatch tries to hand out the first of these.
  changed_lines: List<Int> = [],
  names: Int = 0,
  clock: Int = 0,
  peak_commands: Int = 0,
  peak_records: Int = 0,
  peak_reserved: Int = 0,
  peak_blocked: Int = 0,
}

pub fn Model.new(limits: Limits) -> Model {
  Model { limits, free_buffers: List.filled_by(limits.buffers, number => u16(number)).reversed() }
}

fn Model.job(self, name: Int) -> edit Job {
  @jobs.first_where(job => job.name == name) else panic("no task {name}")
}

fn Model.longest_waiting(self, is_wanted: fn(Wait) -> Bool) -> Int? {
  @jobs.filter(job => is_wanted(job.wait)).min_by(job => job.since)?.name
}

fn Model.set_wait(edit self, name: Int, wait: Wait) {
  @clock += 1
  @job(name).wait = wait
  @job(name).since = @clock
}

fn Model.add(edit self, command: Int, parent: Int?, shape: Shape, declared: Size) {
  @names += 1
  @jobs.push(Job { name: @names, command, parent, declared, shape })
  @set_wait(@names, :for_turn)
}

fn Model.roots(self) -> List<Job> { @jobs.filter(job => job.parent is none) }
fn Model.reserved(self) -> Int { @roots().sum(root => 1 + root.declared) }
fn Model.has_children(self, name: Int) -> Bool { @jobs.any(job => job.parent == name) }

fn Model.buffer(self, name: Int) -> u16? {
  @job(name).own_buffer else @buffer(try @job(name).parent)
}

fn Model.has_buffer(self, name: Int) -> Bool { @buffer(name) is not none }

// The reads and programs that are in line or on the hardware with this task's buffer.
fn Model.buffer_uses(self, name: Int) -> List<Operation> {
  buffer = @buffer(name) else return []
  @jobs.filter_map(job => match job.wait {
    :for_channel(request) | :for_hardware(request) if request.buffer == buffer => request.operation
    else => none
  })
}

fn Model.buffer_fault(self, name: Int) -> Fault? {
  if not @has_buffer(name) { return :no_buffer }
  if @buffer_uses(name).is_empty() { none } else { :buffer_is_busy }
}

pub fn Model.submit(edit self, id: Int, shape: Shape, children: Size) -> Refusal? {
  if shape.is_foreign { return :no_such_routine }
  if id < 0 or id >= @limits.commands { return :no_such_id }
  if @jobs.any(job => job.command == id) { return :id_in_use }
  if 1 + children > @limits.records { return :too_large }
  if @reserved() + 1 + children > @limits.records { return :no_room }
  @add(id, none, shape, children)
  none
}

pub fn Model.dispatch(edit self, plan: Plan) -> (Turn?, Effect) {
  if not @changed_lines.is_empty() { @hand_out_lock(@changed_lines.remove(0)) }
  name = @longest_waiting(wait => wait is :for_turn) else {
    expect not @jobs.any(job => job.wait is :for_lock(_) and @could_have_lock(job.name))
    return (none, :idle)
  }

  job = copy @job(name)
  Job { shape, position, has_failed, is_canceled, has_faulted, .. } = job
  turn = Turn {
    name,
    routine: shape.number,
    position,
    has_failed,
    is_canceled,
    has_faulted,
    is_cleanup: @stops.has(job.command),
    can_upgrade: not @stops.has(job.command) and @could_upgrade(name),
    buffer_fault: @buffer_fault(name),
  }

  if turn.is_cleanup {
    return (if shape.has_cleanup { turn } else { none }, @end(name))
  }

  if position == shape.steps { return (none, @end(name)) }

  effect = @follow(name, plan) catch fault {
    @stops[job.command] = :faulted(fault)
    @job(name).position = position
    @job(name).has_faulted = true
    @set_wait(name, if @has_children(name) { :for_children } else { :for_turn })
    Effect.faulted(job.command, fault)
  }

  (turn, effect)
}

fn Model.follow(edit self, name: Int, plan: Plan) -> Effect fails Fault {
  job = copy @job(name)
  if plan.recovers { @job(name).has_failed = false }
  if plan.release is :before_spawning { @release(name) }
  if plan.unlock is :before_spawning { @unlock(name) }
  for at, child in plan.spawns {
    if child.shape.is_foreign { fail :no_such_routine }
    if plan.spawns[..=at].sum(each => 1 + each.declared) > job.declared { fail :too_many_children }
    @add(job.command, name, child.shape, child.declared)
  }

  if plan.release is :after_spawning { @release(name) }
  if plan.unlock is :after_spawning { @unlock(name) }
  if plan.jump is some(position) and not 0 <= position < job.shape.steps { fail :no_such_step }
  if @has_children(name) and plan.next is not :join { fail :not_joined }
  @job(name).position = plan.jump else job.position + 1
  match plan.next {
    :go_on => @set_wait(name, :for_turn)
    :join => @set_wait(name, if @has_children(name) { :for_children } else { :for_turn })
    :take_lock(lock, mode) => @take_lock(name, Hold { lock, mode })
    :take_buffer => {
      if @has_buffer(name) { fail :second_buffer }
      if @limits.buffers == 0 { fail :no_buffer }
      @set_wait(name, :for_buffer)
      @hand_out_buffer()
    }
    :read(channel, page) => return @request(name, :read, channel, page)
    :program(channel, page) => return @request(name, :program, channel, page)
    :erase(channel, page) => return @request(name, :erase, channel, page)
    :done => return @end(name)
    :failed => {
      @job(name).has_failed = true
      return @end(name)
    }
  }

  :ran
}

fn Model.release(edit self, name: Int) fails Fault {
  if not @has_buffer(name) { fail :no_buffer }
  if @has_children(name) { fail :buffer_is_shared }
  buffer = @job(name).own_buffer.take() else fail :buffer_is_shared
  @free_buffers.push(buffer)
  @hand_out_buffer()
}

fn Model.hand_out_buffer(edit self) {
  if @free_buffers.is_empty() { return }
  name = @longest_waiting(wait => wait is :for_buffer) else return
  @job(name).own_buffer = @free_buffers.pop()
  @set_wait(name, :for_turn)
}

// The locks that a task and its ancestors hold.
fn Model.locks_over(self, name: Int) -> List<Int> {
  var locks = if @job(name).parent is some(parent) { @locks_over(parent) } else { List<Int>() }
  if @job(name).own_lock is some(hold) { locks.push(hold.lock) }
  locks
}

fn Model.take_lock(edit self, name: Int, hold: Hold) fails Fault {
  if hold.lock < 0 or hold.lock >= @limits.locks { fail :no_such_lock }
  if @has_buffer(name) { fail :out_of_order }
  if @job(name).own_lock == Hold { ..hold, mode: :shared } and hold.mode is :exclusive {
    if @upgrader(hold.lock) is not none { fail :second_upgrade }
  } else {
    if @job(name).own_lock is not none { fail :out_of_order }
    if @locks_over(name).any(held => held >= hold.lock) { fail :out_of_order }
  }

  @set_wait(name, :for_lock(hold))
  if @could_have_lock(name) { @give_lock(name) }
}

// What a step is told as it starts, when it has yet to spawn.
fn Model.could_upgrade(self, name: Int) -> Bool {
  hold = @job(name).own_lock else return false
  hold.mode is :shared and not @has_buffer(name) and @upgrader(hold.lock) is none
}

// The task that waits for this lock while it holds it.
fn Model.upgrader(self, lock: Int) -> Int? {
  @jobs.first_where(job => job.wait is :for_lock(_) and job.own_lock?.lock == lock)?.name
}

// The task is the first in its line, and no other holder is in its way.
fn Model.could_have_lock(self, name: Int) -> Bool {
  :for_lock(wanted) = @job(name).wait else return false
  others = @jobs.filter(job => job.name != name)
  holds = others.filter_map(job => job.own_lock).filter(hold => hold.lock == wanted.lock)
  @first_in_line(wanted.lock) == name
    and holds.all(hold => hold.mode is :shared and wanted.mode is :shared)
}

fn Model.first_in_line(self, lock: Int) -> Int? {
  @upgrader(lock) else @longest_waiting(wait => wait is :for_lock(hold) and hold.lock == lock)
}

fn Model.give_lock(edit self, name: Int) {
  :for_lock(hold) = @job(name).wait else panic("task {name} wants no lock")
  @job(name).own_lock = hold
  @set_wait(name, :for_turn)
}

fn Model.hand_out_lock(edit self, lock: Int) {
  if @first_in_line(lock) is some(name) and @could_have_lock(name) {
    @give_lock(name)
    @changed_lines.push_unique(lock)
  }
}

fn Model.unlock(edit self, name: Int) fails Fault {
  if @has_children(name) { fail :cannot_release_lock }
  hold = @job(name).own_lock.take() else fail :cannot_release_lock
  @hand_out_lock(hold.lock)
}

fn Model.request(edit self, name: Int, operation: Operation, channel: Int, page: u32) -> Effect
    fails Fault {
  if channel < 0 or channel >= @limits.channels { fail :no_such_channel }
  if operation is not :erase and not @has_buffer(name) { fail :no_buffer }
  for other in @buffer_uses(name) {
    if operation is :read or (operation is :program and other is :read) { fail :buffer_is_busy }
  }

  buffer = if operation is :erase { none } else { @buffer(name) }
  request = Request { operation, channel, page, buffer, command: @job(name).command }
  @set_wait(name, :for_channel(request))
  if @start(channel) is some(started) { :start(started) } else { :ran }
}

fn Model.on_hardware(self, channel: Int) -> Int? {
  @longest_waiting(wait => wait is :for_hardware(request) and request.channel == channel)
}

fn Model.start(edit self, channel: Int) -> Request? {
  if @on_hardware(channel) is not none { return none }
  name = try @longest_waiting(wait => wait is :for_channel(request) and request.channel == channel)
  :for_channel(request) = @job(name).wait else panic("it was found by its wait")
  @set_wait(name, :for_hardware(request))
  request
}

pub fn Model.finish_transfer(edit self, channel: Int, is_ok: Bool) -> Request? {
  name = @on_hardware(channel) else panic("channel {channel} is idle in the model")
  if not is_ok { @job(name).has_failed = true }
  @set_wait(name, :for_turn)
  @start(channel)
}

fn Model.end(edit self, name: Int) -> Effect {
  job = copy @job(name)
  @jobs.retain(other => other.name != name)
  if job.own_buffer is some(buffer) { @free_buffers.push(buffer) }
  @hand_out_buffer()
  if job.own_lock is some(hold) { @hand_out_lock(hold.lock) }
  parent = job.parent else {
    outcome: Outcome = if job.has_failed { :failed } else { :succeeded }
    return :completed(job.command, @stops.swap_remove(job.command) else outcome)
  }

  if job.has_failed { @job(parent).has_failed = true }
  if not @has_children(parent) { @set_wait(parent, :for_turn) }
  :ran
}

pub fn Model.abort(edit self, id: Int) -> Bool {
  jobs = @jobs.filter(job => job.command == id)
  if jobs.is_empty() { return false }
  if not @stops.has(id) { @stops[id] = :aborted }
  for job in jobs {
    if job.wait is :for_lock(hold) { @changed_lines.push_unique(hold.lock) }
    if job.wait is :for_lock(_) | :for_buffer | :for_channel(_) {
      @job(job.name).is_canceled = true
      @set_wait(job.name, :for_turn)
    }
  }

  true
}

// This has to be called after every change, since it's what notices the peaks.
pub fn Model.report(edit self) -> Report {
  blocked = @roots().filter_map(root => {
    jobs = @jobs.filter(job => job.command == root.command)
    if jobs.any(job => job.wait is :for_turn) {
      none
    } else {
      command_bytes + record_bytes * jobs.size
    }
  })

  @peak_commands = max(@peak_commands, @roots().size)
  @peak_records = max(@peak_records, @jobs.size)
  @peak_reserved = max(@peak_reserved, @reserved())
  for bytes in blocked { @peak_blocked = max(@peak_blocked, bytes) }
  Report {
    commands: @roots().size,
    peak_commands: @peak_commands,
    records: @jobs.size,
    peak_records: @peak_records,
    reserved_records: @reserved(),
    peak_reserved_records: @peak_reserved,
    free_buffers: @free_buffers.size,
    held_locks: Set.of(@jobs.filter_map(job => job.own_lock?.lock)).size,
    lock_waiters: @jobs.count(job => job.wait is :for_lock(_)),
    blocked_commands: blocked.size,
    blocked_bytes: blocked.sum(),
    peak_bytes_per_blocked_command: @peak_blocked,
  }
}
