// How tasks take buffers, wait for them and give them up.

part of scheduler

// The free buffers are a stack, of the first `free` numbers. Tasks wait only while it's empty.
type Buffers { numbers: List<u16>, free: u16, waiting: WaitQueue = WaitQueue() }

internal fn Scheduler.buffer_of(self, task: u16) -> u16 fails Fault {
  proved require @is_sound(), task == @running
  claim never panics
  claim succeeds == @may_touch_buffer(task)
  claim if succeeds { result == @records[task].buffer }

  buffer = @records[task].buffer
  if buffer == no_buffer { fail :no_buffer }
  proof owner_of(@tree, task)
  if @busy.has(buffer) { fail :buffer_is_busy }
  buffer
}

// A task that has a buffer, even its parent's, may not wait for another. So no holder of a buffer
// depends on a task that's waiting for one, and the waiting always ends.
internal fn Scheduler.take_buffer(edit self, task: u16) fails Fault {
  proved require @is_sound(), @runs_alone(task)
  claim never panics
  claim @is_sound(), @running == if succeeds { no_task } else { task }
  claim succeeds == ((old @records)[task].buffer == no_buffer and old @buffers.numbers.size > 0)

  if @records[task].buffer != no_buffer { fail :second_buffer }
  if @buffers.free > 0 {
    @buffers.free -= 1
    @records[task].buffer = @buffers.numbers[@buffers.free]
    @tree = proof_only(@tree.given_buffer(task, @records[task].buffer))
    return @go_on(task)
  }

  if @buffers.numbers.is_empty() { fail :no_buffer }
  @suspend(task, :awaiting_buffer)
  @buffers.waiting.push(edit @records, task)
  @ledger = proof_only(@ledger.moved(task, :queued(buffer_queue)))
}

// A parent can't take or release a buffer while it has children, and no_task's record has none.
fn Scheduler.owns_buffer(self, task: u16) -> Bool {
  @records[task].buffer != @records[@records[task].parent].buffer
}

internal fn Scheduler.release_buffer(edit self, task: u16) fails Fault {
  proved require @is_sound(), task == @running
  claim never panics
  claim @is_sound(), @running == task
  claim succeeds == ((old @tree).owns_buffer(task) and old @spawned.children == 0)
  claim if succeeds { not @tree.owns_buffer(task) }

  if @records[task].buffer == no_buffer { fail :no_buffer }
  if @has_spawned() or not @owns_buffer(task) { fail :buffer_is_shared }
  @pass_buffer_on(task)
}

// A buffer goes straight to the task that has waited longest, so that no later one can take it.
fn Scheduler.pass_buffer_on(edit self, owner: u16) {
  proved require @is_sound(), @runs_alone(owner), @owns_buffer(owner)
  claim never panics
  claim @is_sound(),
    not @owns_buffer(owner),
    @records[owner].parent == (old @records)[owner].parent,
    @records[owner].command == (old @records)[owner].command
  claim keeps_transfers(old self, self), keeps_waits(old self, self)
  claim keeps_faults(old self, self, except: none)
  claim every task, record in old @records {
    record.status is :awaiting_buffer or @records[task].status == record.status
  }

  // The hardware isn't using the buffer, since no other task has it.
  claim every channel in 0..@channels.size {
    @transfer_on(channel)?.buffer != (old @records)[owner].buffer
  }

  proof sole_holder(@tree, owner)
  @tree = proof_only(@tree.released_buffer(owner))
  buffer = replace(edit @records[owner].buffer, no_buffer)
  prove @buffers.free + 1 == @tree.owners.count(each => each == no_task)
  if @wake_from_buffer_queue() is some(task) {
    @records[task].buffer = buffer
    @tree = proof_only(@tree.given_buffer(task, buffer))
    proof sound_by_parts(self)
  } else {
    @buffers.numbers[@buffers.free] = buffer
    @buffers.free += 1
    proof sound_by_parts(self)
  }
}

// Returns the task that it woke, if any was waiting.
fn Scheduler.wake_from_buffer_queue(edit self) -> u16? {
  spec first = old @buffers.waiting.first

  proved require @is_linked_and_counted(), @spawned.children == 0
  proved require first == no_task or @is_placed(first, :queued(buffer_queue))
  claim never panics
  claim @is_linked_and_counted()
  claim if first == no_task {
    result is none and identical(self, old self)
  } else {
    result == first
  }

  claim if result is some(task) {
    only_queues(old self, self, task, ready_queue)
      and @ready_tasks() == (old self).ready_tasks() + [task]
      and only_relinks(old self, self, except: task)
      and @records[task].status is :not_waiting
  }

  task = try @buffers.waiting.pop(@records)

  // This queue can be so long that its tasks' records, and their parents', have left the cache.
  @records.prefetch(@buffers.waiting.first)
  @records.prefetch(@records[task].parent)
  @ledger = proof_only(@ledger.taken(buffer_queue, at: 0))
  @wake(task)
  task
}

fn Scheduler.leave_buffer_queue(edit self, task: u16) {
  proved require @is_linked(),
    task < @records.size,
    @ledger.jobs[task].place == :queued(buffer_queue)
  claim never panics
  claim @is_linked()
  claim @ledger == (old @ledger).withdrawn(task), only_relinks(old self, self, except: none)

  @buffers.waiting.remove(edit @records, task)
  @ledger = proof_only(@ledger.withdrawn(task))
}
