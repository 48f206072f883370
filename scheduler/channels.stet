// How tasks wait for channels, and how their transfers start and finish.

part of scheduler

// The hardware has the transfer of the first task in the queue, and `operation` is that one's.
type Channel { queue: WaitQueue = WaitQueue(), operation: Operation = :read }

// Returns the transfer to start, or none if the task has to wait for the channel.
internal fn Scheduler.request_transfer(
  edit self,
  task: u16,
  operation: Operation,
  channel: Int,
  page: u32,
) -> Transfer? fails Fault {
  proved require @is_sound(), @runs_alone(task)
  claim never panics
  claim @is_sound(), @running == if succeeds { no_task } else { task }
  claim succeeds
    == (0 <= channel < @channels.size
      and (operation is :erase or (old self).may_lend_buffer(task, operation)))
  claim keeps_other_transfers(
    old self,
    self,
    except: if succeeds and result is not none { channel } else { none },
  )
  claim if succeeds and result is some(transfer) {
    @transfer_on(channel) == transfer
      and transfer.operation == operation
      and transfer.page == page
      and transfer.command == (old @records)[task].command
      and (operation is :erase or transfer.buffer == (old @records)[task].buffer)
  }

  claim if succeeds {
    (result is not none) == ((old @channels)[channel].queue.first == no_task)
  }

  if not 0 <= channel < @channels.size { fail :no_such_channel }
  if operation is not :erase {
    buffer = @records[task].buffer
    if buffer == no_buffer { fail :no_buffer }
    proof owner_of(@tree, task)
    if not @busy.allows(buffer, operation) { fail :buffer_is_busy }
    @busy.add(task, buffer, operation)
  }

  is_idle = @channels[channel].queue.first == no_task
  @suspend_for_channel(task, operation, u16(channel))
  @records[task].awaited = page
  started: Transfer? = if is_idle { @start_transfer(task, operation, u16(channel)) } else { none }
  prove keeps_statuses(old self, self, except: task)
  proof sound_by_parts(self)
  started
}

fn Scheduler.suspend_for_channel(edit self, task: u16, operation: Operation, channel: u16) {
  proved require @is_linked_and_counted()
  proved require @runs_alone(task), channel < @channels.size
  proved require @is_placed(task, :running)
  claim never panics
  claim @is_linked_and_counted(), @running == no_task
  claim only_queues(old self, self, task, first_channel_queue + channel)
  claim @ready_tasks() == (old self).ready_tasks()
  claim only_relinks(old self, self, except: task), @records[task].status == awaiting(operation)
  claim @channels.size == old @channels.size and every number, earlier in old @channels {
    @channels[number].operation == earlier.operation
      and @channels[number].queue.first
        == if number == channel and earlier.queue.first == no_task {
          task
        } else {
          earlier.queue.first
        }
  }

  @suspend(task, awaiting(operation))
  @channels[channel].queue.push(edit @records, task, label: channel)
  @ledger = proof_only(@ledger.moved(task, :queued(first_channel_queue + channel)))
}

fn Scheduler.start_transfer(edit self, task: u16, operation: Operation, channel: u16) -> Transfer {
  edit record = @records[task]
  record.status = :on_flash
  @channels[channel].operation = operation
  transfer_for(record, operation, channel)
}

fn transfer_for(record: Record, operation: Operation, channel: u16) -> Transfer {
  buffer: u16? = if operation is :erase { none } else { record.buffer }
  Transfer { operation, channel, page: record.awaited, buffer, command: record.command }
}

internal fn Scheduler.transfer_in_progress(self, channel: u16) -> Transfer? {
  proved require @is_sound()
  claim never panics
  claim result == @transfer_on(channel)

  Channel { queue, operation } = try @channels.get(channel)
  if queue.first == no_task {
    none
  } else {
    transfer_for(@records[queue.first], operation, channel)
  }
}

// This may look at every channel.
internal fn Scheduler.has_transfers(self) -> Bool {
  proved require @is_sound()
  claim never panics
  claim result == any channel in 0..@channels.size { @transfer_on(channel) is not none }

  @channels.any(channel => channel.queue.first != no_task)
}

// The buffer that the hardware is using on this channel.
internal fn Scheduler.buffer_on(self, channel: Int) -> u16? {
  proved require @is_sound()
  claim never panics
  claim result == @transfer_on(channel)?.buffer

  Channel { queue, operation } = try @channels.get(channel)
  if queue.first == no_task or operation is :erase { none } else { @records[queue.first].buffer }
}

// Wakes the task whose transfer has ended, and returns the channel's next transfer.
internal fn Scheduler.finish_transfer(edit self, channel: Int, is_ok: Bool) -> Transfer?
    fails NoTransfer {
  proved require @is_sound(), @running == no_task
  claim never panics
  claim @is_sound(), @running == no_task
  claim succeeds == ((old self).transfer_on(channel) is not none)
  claim keeps_other_transfers(old self, self, except: channel)
  claim @transfer_on(channel) == if succeeds { result } else { none }

  if not 0 <= channel < @channels.size { fail NoTransfer { channel } }
  task = @channels[channel].queue.first
  if task == no_task { fail NoTransfer { channel } }
  if not is_ok { @records[task].marks.set_failed(true) }
  prove @is_sound()
  if @channels[channel].operation is not :erase { @busy.remove(task, @records[task].buffer) }
  @wake_from_channel(task, u16(channel))
  next = @start_next_transfer(u16(channel))
  prove every other, record in old @records {
    other == task
      or other == @channels[channel].queue.first
      or @records[other].status == record.status
  }

  prove @do_records_match()
  proof sound_by_parts(self)
  next
}

fn Scheduler.wake_from_channel(edit self, task: u16, channel: u16) {
  proved require @is_linked_and_counted()
  proved require @running == no_task, @spawned.children == 0, no_task < task < @records.size
  proved require @channels.get(channel)?.queue.first == task
  proved require @ledger.jobs[task].command == @records[task].command
  claim never panics
  claim @is_linked_and_counted()
  claim only_queues(old self, self, task, ready_queue)
  claim @ready_tasks() == (old self).ready_tasks() + [task]
  claim only_relinks(old self, self, except: task), @records[task].status is :not_waiting
  claim @channels.size == old @channels.size
    and every number, earlier in old @channels { number == channel or @channels[number] == earlier }

  _ = @channels[channel].queue.pop(@records)
  @ledger = proof_only(@ledger.taken(first_channel_queue + channel, at: 0))
  @wake(task)
}

// Starts the transfer that's first in line for a channel that has just been freed, if there is one.
fn Scheduler.start_next_transfer(edit self, channel: u16) -> Transfer? {
  task = @channels[channel].queue.first
  if task == no_task { return none }
  operation = @records[task].status.request else panic("only a task with a request gets a channel")
  @start_transfer(task, operation, channel)
}

// Only the last task in a channel's queue knows its channel, and only that one needs to.
// Another's `next` may happen to be a channel's number, but it won't be that channel's last task.
fn Scheduler.leave_channel_queue(edit self, task: u16) {
  proved require @is_linked(), task < @records.size
  proved require @ledger.jobs[task].place is :queued(queue)
    and first_channel_queue <= queue < @first_lock_queue()
    and @ledger.queues[queue][0] != task
  claim never panics
  claim @is_linked(), keeps_channels(old self, self)
  claim @ledger == (old @ledger).withdrawn(task), only_relinks(old self, self, except: none)

  if edit @channels.get(@records[task].next) is some(channel) and channel.queue.last == task {
    channel.queue.remove_last(edit @records)
  } else {
    unlink(edit @records, task)
  }

  @ledger = proof_only(@ledger.withdrawn(task))
}
