// The record that's kept of a task, and the queues that are linked through records. A task is in at
// most one queue, so queues need no memory of their own, and every operation takes constant time.

// Tasks are numbered from 1. This number has a record too, but no task ever gets it.
internal const no_task: u16 = 0

// This is never a buffer's number, since there are at most this many.
internal const no_buffer: u16 = 0xffff

// What a task keeps from one step to the next.
pub type Saved = [u32; 3]

// An erase clears the block that the page is in.
pub type Operation = read | program | erase

// Any number of tasks may hold a lock shared, or one may hold it exclusive.
pub type LockMode = shared | exclusive

// What a task may ask of a lock, and how it will then hold it. Only a task that has the lock shared
// asks for an upgrade.
internal table LockRequest | mode: LockMode {
  shared                   | :shared
  exclusive                | :exclusive
  upgrade                  | :exclusive
}

// A task that's ready or running, or has ended, is `not_waiting`, or `canceled` if an abort took it
// out of line. `request` is what a task awaits its channel for, and `lock_request` is what it has
// asked of the lock that it awaits. As a case's payload, either would take a second byte.
internal table Status | request: Operation? | lock_request: LockRequest? {
  awaiting_read       | :read               | none
  awaiting_program    | :program            | none
  awaiting_erase      | :erase              | none
  awaiting_buffer     | none                | none
  awaiting_shared     | none                | :shared
  awaiting_exclusive  | none                | :exclusive
  awaiting_upgrade    | none                | :upgrade
  on_flash            | none                | none
  joining             | none                | none
  not_waiting         | none                | none
  canceled            | none                | none
}

internal table awaiting(operation: Operation) -> Status {
  :read    => :awaiting_read
  :program => :awaiting_program
  :erase   => :awaiting_erase
}

internal table awaiting_lock(request: LockRequest) -> Status {
  :shared    => :awaiting_shared
  :exclusive => :awaiting_exclusive
  :upgrade   => :awaiting_upgrade
}

// Whether a task has failed, and whether its own step has faulted. A record has room for only one
// Bool, so these share a byte.
internal type Marks { bits: u8 = 0 }

const failed_bit: u8 = 1
const faulted_bit: u8 = 2

internal fn Marks.has_failed(self) -> Bool { (@bits & failed_bit) != 0 }
internal fn Marks.has_faulted(self) -> Bool { (@bits & faulted_bit) != 0 }

internal fn Marks.set_failed(edit self, has_failed: Bool) {
  claim @has_failed() == has_failed, @has_faulted() == (old self).has_faulted()

  @bits = (@bits & faulted_bit) | if has_failed { failed_bit } else { 0 }
}

internal fn Marks.set_faulted(edit self) {
  claim @has_faulted(), @has_failed() == (old self).has_failed()

  @bits |= faulted_bit
}

// What's kept of a task between its steps, but for its link in a ring and its level among the
// locks. It's exactly 32 bytes, or half a cache line, which is why three fields have a meaning that
// depends on the status. scheduler/soundness.stet proves each meaning.
internal data Record {
  saved: Saved = [0; 3],
  // The page that the task awaits a channel for, or how many children it's still joining.
  awaited: u32 = 0,
  // The task's neighbors in its queue. A joining task is in none, and these say where its children
  // are in their command's ring: the record before the first of them, and the last.
  previous: u16 = no_task,
  next: u16 = no_task,
  // Where the task resumes, as an index into the step table.
  step: u16 = 0,
  command: u16 = 0,
  parent: u16 = no_task,
  // How many descendants the task may have at one time.
  declared: u16 = 0,
  // The task owns this unless its parent has it too.
  buffer: u16 = no_buffer,
  status: Status = :not_waiting,
  marks: Marks = Marks {},
}

// Nothing leaves the middle of this queue, so it's linked one way. Its first task is the `next` of
// no_task's record, so that a push has no test to make.
internal type ReadyQueue { internal readonly last: u16 = no_task }

internal fn ReadyQueue.new() -> ReadyQueue { ReadyQueue {} }

internal fn ReadyQueue.push(edit self, edit records: [Record], task: u16) {
  records[@last].next = task
  @last = task
}

internal fn ReadyQueue.pop(edit self, edit records: [Record]) -> u16? {
  if @last == no_task { return none }
  task = records[no_task].next
  next = records[task].next
  records[no_task].next = next
  records.prefetch(next)
  @last = if task == @last { no_task } else { @last }
  task
}

// An empty queue has no_task at both ends. The first task's `previous` is left stale, so that `pop`
// doesn't have to touch a second record.
internal type WaitQueue {
  internal readonly first: u16 = no_task,
  internal readonly last: u16 = no_task,
}

internal fn WaitQueue.new() -> WaitQueue { WaitQueue {} }

// The last task has the queue's `label` as its `next`, so a record needs no field for its queue.
internal fn WaitQueue.push(edit self, edit records: [Record], task: u16, label: u16 = 0) {
  last = @last
  records[task].previous = last
  records[task].next = label
  @last = task
  if @first == no_task { @first = task } else { records[last].next = task }
}

// This is for a queue that has no use for a label.
internal fn WaitQueue.push_front(edit self, edit records: [Record], task: u16) {
  first = @first
  records[task].next = first
  @first = task
  if first == no_task { @last = task } else { records[first].previous = task }
}

internal fn WaitQueue.pop(edit self, records: [Record]) -> u16? {
  task = @first
  if task == no_task { return none }
  if task == @last { self = WaitQueue {} } else { @first = records[task].next }
  task
}

// The task has to be in this queue.
internal fn WaitQueue.remove(edit self, edit records: [Record], task: u16) {
  if task == @first {
    _ = @pop(records)
  } else if task == @last {
    @remove_last(edit records)
  } else {
    unlink(edit records, task)
  }
}

// There has to be a task before it, which inherits the label.
internal fn WaitQueue.remove_last(edit self, edit records: [Record]) {
  Record { previous, next, .. } = records[@last]
  records[previous].next = next
  @last = previous
}

// Takes a task out of whichever WaitQueue it's in. It can't be the first or the last.
internal fn unlink(edit records: [Record], task: u16) {
  Record { previous, next, .. } = records[task]
  records[previous].next = next
  records[next].previous = previous
}
