// Keeps the records of the tasks in flight, and decides which one runs next. It knows nothing of
// what a step does, so it isn't generic, and its claims hold for any firmware.

import ./queues { Link, Queue, new_links }
import ./report { Report, command_bytes, record_bytes }

// Stands for no record or no buffer. It's never one's number, since there are at most this many.
const absent: u16 = 0xffff

// All of a kernel's memory is allocated from these when it's made. Records refer to each other by
// 16-bit numbers, which is what keeps them small.
pub data Limits {
  // Commands have the ids from 0 up to this.
  commands: u16,
  records: u16,
  buffers: u16 = 0,
  buffer_size: u32 = 4096,
  channels: u16 = 0,
}

// What a task keeps from one step to the next.
pub type Saved = [u32; 3]

// Why a command wasn't admitted. Only `no_room` is worth retrying as it is.
pub type Refusal = no_such_id | id_in_use | too_large | no_room

Refusal is Shown {
  fn text(self) -> Text {
    match self {
      :no_such_id => "the command's id isn't below Limits.commands"
      :id_in_use => "a command with that id is still in flight"
      :too_large => "the command and its children need more than Limits.records"
      :no_room => "too few records are unreserved just now"
    }
  }
}

// A rule of the kernel that a step broke. It stops that step's command, and no other.
pub type Fault =
  | no_such_step
  | too_many_children
  | not_joined
  | no_buffer
  | second_buffer
  | buffer_is_shared
  | no_such_channel

Fault is Shown {
  fn text(self) -> Text {
    match self {
      :no_such_step => "a step went to a position outside its routine"
      :too_many_children => "a step spawned more children than its task declared"
      :not_joined => "a step spawned children and didn't join them"
      :no_buffer => "a step needed a buffer, and its task has none"
      :second_buffer => "a step asked for a buffer, and its task has one already"
      :buffer_is_shared => "a step released a buffer that its parent or its children share"
      :no_such_channel => "a step named a channel that isn't below Limits.channels"
    }
  }
}

pub type Outcome = succeeded | failed | aborted | faulted(Fault)

// `saved` has the values that the command's first task ended with.
pub data Completion { command: u16, outcome: Outcome, saved: Saved }

// An erase clears the block that the page is in.
pub type Operation = read | program | erase

// Work for the hardware. An erase has no buffer.
pub data Transfer { operation: Operation, channel: u16, page: u32, buffer: u16?, command: u16 }

// The hardware reported the end of a transfer on a channel that had none.
pub data NoTransfer { channel: Int }

NoTransfer is Shown {
  fn text(self) -> Text { "channel {@channel} has no transfer in progress" }
}

type Status =
  | free
  | ready
  | running
  // This many children haven't ended yet.
  | joining(u16)
  | awaiting_buffer
  // This has the channel and the page. As a record of their own, they'd add 4 bytes to a Record.
  | awaiting_channel(Operation, u16, u32)
  | on_flash(Operation)

// All that's kept of a task between its steps.
internal type Record {
  internal readonly saved: Saved = [0; 3],
  status: Status = :free,
  // Where the task resumes, as an index into the step table.
  internal readonly step: u16 = 0,
  internal readonly command: u16 = 0,
  parent: u16 = absent,
  // How many descendants the task may have at one time.
  internal readonly declared: u16 = 0,
  buffer: u16 = absent,
  // If this is false, any buffer is an ancestor's, who can't release it before this task ends.
  owns_buffer: Bool = false,
  internal readonly has_failed: Bool = false,
}

fn Record.own(edit self, buffer: u16) {
  @buffer = buffer
  @owns_buffer = true
}

type Command {
  // The command is in flight while it has any.
  tasks: Queue = Queue(),
  // How many of those are ready or running. The command is blocked while none are.
  runnable: u16 = 0,
  // Once this is set, none of the command's steps run, and it's how the command will complete.
  stop: Outcome? = none,
}

// Tasks wait only while no buffer is free.
type Buffers { count: u16, links: List<Link>, free: Queue, waiting: Queue = Queue() }

// `active` is the task whose transfer the hardware has. Tasks wait only while there is one.
type Channel { active: u16 = absent, waiting: Queue = Queue() }

fn Command.bytes(self) -> Int { command_bytes + record_bytes * Int(@tasks.size) }

// These are kept up as tasks change, so that a report takes constant time too.
type Counts {
  commands: Int = 0,
  peak_commands: Int = 0,
  peak_records: Int = 0,
  peak_reserved: Int = 0,
  blocked_commands: Int = 0,
  blocked_bytes: Int = 0,
  peak_blocked_bytes: Int = 0,
}

internal type Scheduler {
  internal readonly records: List<Record>,
  commands: List<Command>,
  // These link the queue that each record's status puts it in.
  links: List<Link>,
  // These link each command's tasks, so that an abort can find them.
  command_links: List<Link>,
  free: Queue,
  ready: Queue = Queue(),
  // The records that are promised to the commands in flight, whether or not they're in use.
  reserved: u16 = 0,
  buffers: Buffers,
  channels: List<Channel>,
  counts: Counts = Counts {},
}

internal fn Scheduler.new(limits: Limits) -> Scheduler {
  (links, free) = queue_of_all(limits.records)
  (buffer_links, free_buffers) = queue_of_all(limits.buffers)

  Scheduler {
    records: List.filled(limits.records, Record {}),
    commands: List.filled(limits.commands, Command {}),
    links,
    command_links: new_links(limits.records),
    free,
    buffers: Buffers { count: limits.buffers, links: buffer_links, free: free_buffers },
    channels: List.filled(limits.channels, Channel {}),
  }
}

fn queue_of_all(count: u16) -> (List<Link>, Queue) {
  var links = new_links(count), queue = Queue()
  for number in 0..count { queue.push(edit links, number) }
  (links, queue)
}

internal fn Scheduler.admit(edit self, id: Int, step: u16, saved: Saved, children: Size)
    fails Refusal {
  spec is_id_free = (old @commands).get(id) is some(slot) and slot.tasks.size == 0

  claim succeeds == (is_id_free and old @reserved + 1 + children <= @records.size)
  claim if succeeds { @reserved == old @reserved + 1 + children } else { identical(self, old self) }

  // No record is promised twice.
  claim if succeeds { @reserved <= @records.size }

  command = @commands.get(id) else fail :no_such_id
  if command.tasks.size > 0 { fail :id_in_use }
  if children >= @records.size { fail :too_large }
  if children >= @records.size - @reserved { fail :no_room }

  @reserved += u16(1 + children)
  @counts.peak_reserved = max(@counts.peak_reserved, @reserved)
  @counts.commands += 1
  @counts.peak_commands = max(@counts.peak_commands, @counts.commands)
  @commands[id] = Command {}
  @create(Record { saved, step, command: u16(id), declared: u16(children) })
}

// The caller has checked that the parent declared this child and the child's own descendants.
internal fn Scheduler.spawn(edit self, parent: u16, step: u16, saved: Saved, declared: u16) {
  Record { command, buffer, .. } = @records[parent]
  @create(Record { saved, step, command, parent, declared, buffer })
}

fn Scheduler.create(edit self, record: Record) {
  task = @free.pop(@links) else panic("every task's record was reserved at admission")
  @records[task] = record
  edit command = @commands[record.command]
  command.tasks.push(edit @command_links, task)
  command.runnable += 1
  @counts.peak_records = max(@counts.peak_records, @records.size - @free.size)
  @make_ready(task)
}

// Returns the task that has been ready the longest. The caller has to say what becomes of it.
internal fn Scheduler.start_next(edit self) -> u16? {
  task = try @ready.pop(@links)
  @records[task].status = :running
  task
}

internal fn Scheduler.save(edit self, task: u16, step: u16, saved: Saved, has_failed: Bool) {
  edit record = @records[task]
  record.step = step
  record.saved = saved
  record.has_failed = has_failed
}

internal fn Scheduler.make_ready(edit self, task: u16) {
  @records[task].status = :ready
  @ready.push(edit @links, task)
}

// Takes the running task off the processor until something wakes it.
fn Scheduler.suspend(edit self, task: u16, status: Status) {
  @records[task].status = status
  @lose_runnable(@records[task].command)
}

fn Scheduler.lose_runnable(edit self, id: u16) {
  edit command = @commands[id]
  command.runnable -= 1
  if command.runnable > 0 { return }
  @counts.blocked_commands += 1
  @counts.blocked_bytes += command.bytes()
  @counts.peak_blocked_bytes = max(@counts.peak_blocked_bytes, command.bytes())
}

// Makes a task ready that was waiting. No task of a blocked command starts or ends, so the command
// has the same bytes as when it blocked.
fn Scheduler.wake(edit self, task: u16) {
  edit command = @commands[@records[task].command]
  if command.runnable == 0 {
    @counts.blocked_commands -= 1
    @counts.blocked_bytes -= command.bytes()
  }

  command.runnable += 1
  @make_ready(task)
}

internal fn Scheduler.is_stopped(self, command: u16) -> Bool { @commands[command].stop is not none }

internal fn Scheduler.fault(edit self, command: u16, fault: Fault) {
  @commands[command].stop = :faulted(fault)
}

// Stops a command, and wakes those of its tasks that wait in a queue, so that they can end. It
// frees nothing itself: a buffer is released only when its owner ends.
internal fn Scheduler.abort(edit self, id: Int) -> Bool {
  claim leaves_hardware_alone(old self, self)

  edit command = @commands.get(id) else return false
  if command.tasks.size == 0 { return false }
  if command.stop is none { command.stop = :aborted }

  var unvisited = copy command.tasks
  while unvisited.pop(@command_links) is some(task) { @cancel_wait(task) }

  true
}

// No buffer has changed hands, no channel has been freed, and no task that waits for the hardware
// or for its children has been woken.
spec fn leaves_hardware_alone(before: Scheduler, after: Scheduler) -> Bool {
  after.buffers.free == before.buffers.free
    and after.channels.size == before.channels.size
    and (every at, channel in before.channels { after.channels[at].active == channel.active })
    and after.records.size == before.records.size
    and every task, record in before.records {
      after.records[task].buffer == record.buffer
        and after.records[task].owns_buffer == record.owns_buffer
        and if record.status is :on_flash(_) | :joining(_) {
          after.records[task].status == record.status
        }
    }
}

fn Scheduler.cancel_wait(edit self, task: u16) {
  match @records[task].status {
    :awaiting_buffer => @buffers.waiting.remove(edit @links, task)
    :awaiting_channel(_, channel, _) => @channels[channel].waiting.remove(edit @links, task)
    // The hardware can't be interrupted, and a parent has to outlast its children.
    :on_flash(_) | :joining(_) => return
    :free | :ready | :running => return
  }

  @wake(task)
}

// Has the running task wait for the children that it has just spawned. None of them has run yet.
internal fn Scheduler.join(edit self, task: u16, children: u16) {
  if children == 0 { @make_ready(task) } else { @suspend(task, :joining(children)) }
}

internal fn Scheduler.buffer_of(self, task: u16) -> u16 fails Fault {
  buffer = @records[task].buffer
  if buffer == absent { fail :no_buffer }
  buffer
}

// A task that has a buffer, even its parent's, may not wait for another. So no holder of a buffer
// depends on a task that's waiting for one, and the waiting always ends.
internal fn Scheduler.take_buffer(edit self, task: u16) fails Fault {
  if @records[task].buffer != absent { fail :second_buffer }
  if @buffers.count == 0 { fail :no_buffer }
  if @buffers.free.pop(@buffers.links) is some(buffer) {
    @records[task].own(buffer)
    return @make_ready(task)
  }

  @suspend(task, :awaiting_buffer)
  @buffers.waiting.push(edit @links, task)
}

// `children` is how many the running task has spawned in this step.
internal fn Scheduler.release_buffer(edit self, task: u16, children: u16) fails Fault {
  buffer = @buffer_of(task)
  edit record = @records[task]
  if children > 0 or not record.owns_buffer { fail :buffer_is_shared }
  record.buffer = absent
  record.owns_buffer = false
  @pass_on(buffer)
}

// A buffer goes straight to the task that has waited longest, so that no later one can take it.
fn Scheduler.pass_on(edit self, buffer: u16) {
  if @buffers.waiting.pop(@links) is some(task) {
    @records[task].own(buffer)
    @wake(task)
  } else {
    @buffers.free.push_front(edit @buffers.links, buffer)
  }
}

// Returns the transfer to start, or none if the task has to wait for the channel.
internal fn Scheduler.request(
  edit self,
  task: u16,
  operation: Operation,
  channel: Int,
  page: u32,
) -> Transfer? fails Fault {
  claim if succeeds {
    (result is not none) == ((old @channels)[channel].active == absent)
  }

  if not 0 <= channel < @channels.size { fail :no_such_channel }
  if operation is not :erase and @records[task].buffer == absent { fail :no_buffer }

  @suspend(task, :awaiting_channel(operation, u16(channel), page))
  if @channels[channel].active == absent { return @start_transfer(task) }
  @channels[channel].waiting.push(edit @links, task)
  none
}

fn Scheduler.start_transfer(edit self, task: u16) -> Transfer {
  :awaiting_channel(operation, channel, page) =
    @records[task].status else panic("only a task with a request gets a channel")

  @channels[channel].active = task
  @records[task].status = :on_flash(operation)
  Transfer {
    operation,
    channel,
    page,
    buffer: @buffer_on(channel),
    command: @records[task].command,
  }
}

// The buffer that the hardware is using on this channel.
internal fn Scheduler.buffer_on(self, channel: Int) -> u16? {
  record = @records[try @active_on(channel)]
  if record.status is :on_flash(:erase) { none } else { record.buffer }
}

fn Scheduler.active_on(self, channel: Int) -> u16? {
  task = (try @channels.get(channel)).active
  if task == absent { none } else { task }
}

// Wakes the task whose transfer has ended, and returns the channel's next transfer.
internal fn Scheduler.finish_transfer(edit self, channel: Int, is_ok: Bool) -> Transfer?
    fails NoTransfer {
  task = @active_on(channel) else fail NoTransfer { channel }
  @channels[channel].active = absent
  if not is_ok { @records[task].has_failed = true }
  @wake(task)
  @start_transfer(try @channels[channel].waiting.pop(@links))
}

// Ends the running task. If it was its command's first, then it's also the last.
internal fn Scheduler.end(edit self, task: u16) -> Completion? {
  Record { command, parent, buffer, owns_buffer, has_failed, .. } = @records[task]
  if owns_buffer { @pass_on(buffer) }
  @records[task].status = :free
  @commands[command].tasks.remove(edit @command_links, task)

  // The record that was used last is the likeliest to be in the cache.
  @free.push_front(edit @links, task)

  if parent == absent { return @complete(task) }
  @count_ended_child(parent, has_failed)

  // This comes after any parent has been woken, so the command isn't counted as blocked in between.
  @lose_runnable(command)
  none
}

fn Scheduler.count_ended_child(edit self, parent: u16, has_failed: Bool) {
  claim (old @records)[parent].status is :joining(children)
    and if children == 1 {
      @records[parent].status is :ready and @ready.size == old @ready.size + 1
    } else {
      @records[parent].status is :joining(left) and left == children - 1 and @ready == old @ready
    }

  edit record = @records[parent]
  :joining(children) = record.status else panic("a task's parent waits until it ends")
  if has_failed { record.has_failed = true }
  if children == 1 { @wake(parent) } else { record.status = :joining(children - 1) }
}

fn Scheduler.complete(edit self, task: u16) -> Completion {
  record = @records[task]
  @reserved -= 1 + record.declared
  @counts.commands -= 1
  command = @commands[record.command]
  outcome: Outcome = command.stop else if record.has_failed { :failed } else { :succeeded }
  Completion { command: record.command, outcome, saved: record.saved }
}

internal fn Scheduler.report(self) -> Report {
  Report {
    commands: @counts.commands,
    peak_commands: @counts.peak_commands,
    records: @records.size - @free.size,
    peak_records: @counts.peak_records,
    reserved_records: @reserved,
    peak_reserved_records: @counts.peak_reserved,
    free_buffers: @buffers.free.size,
    blocked_commands: @counts.blocked_commands,
    blocked_bytes: @counts.blocked_bytes,
    peak_bytes_per_blocked_command: @counts.peak_blocked_bytes,
  }
}
