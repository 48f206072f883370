// The words that the kernel's claims are written in, and what follows from a scheduler's being
// sound.

part of scheduler

internal spec fn Scheduler.is_live(self, task: Int) -> Bool {
  @tree.nodes.get(task) is some(node) and node.is_live()
}

internal spec fn Scheduler.is_joining(self, task: Int) -> Bool {
  @records.get(task) is some(record) and record.status is :joining
}

internal spec fn Scheduler.parent_of(self, task: Int) -> u16 {
  @records.get(task)?.parent else no_task
}

// Whether any task that hasn't ended has this one as its parent.
internal spec fn Scheduler.has_children(self, parent: Int) -> Bool {
  any task, record in @records { @is_live(task) and record.parent == parent }
}

// The tasks that are ready, in the order that they'll run.
internal spec fn Scheduler.ready_tasks(self) -> [u16] { @ledger.queues.get(ready_queue) else [] }

// The transfer that a channel's hardware is working on.
internal spec fn Scheduler.transfer_on(self, channel: Int) -> Transfer? {
  if not 0 <= channel <= 0xffff { return none }
  Channel { queue, operation } = try @channels.get(channel)
  if queue.first == no_task { return none }
  Record { awaited, buffer, command, .. } = try @records.get(queue.first)
  Transfer {
    operation,
    channel: u16(channel),
    page: awaited,
    buffer: if operation is :erase { none } else { buffer },
    command,
  }
}

internal spec fn keeps_transfers(before: Scheduler, after: Scheduler) -> Bool {
  keeps_other_transfers(before, after, except: none)
}

// Each channel but `except` has the same transfer for the same task, or still has none.
internal spec fn keeps_other_transfers(before: Scheduler, after: Scheduler, except: Int?) -> Bool {
  after.channels.size == before.channels.size and every number, channel in before.channels {
    number == except
      or (after.channels[number].queue.first == channel.queue.first
        and after.transfer_on(number) == before.transfer_on(number))
  }
}

// The read or the program that a task has in line or on the hardware.
spec fn Scheduler.loan_of(self, task: Int) -> Loan? {
  Record { status, buffer, .. } = try @records.get(task)
  operation = if status is :on_flash and @ledger.jobs.get(task)?.place is some(:queued(queue)) {
    try @channels.get(queue - first_channel_queue)?.operation
  } else {
    try status.request
  }

  if operation is :erase { none } else { Loan { buffer, operation } }
}

spec fn Scheduler.is_busy(self, buffer: u16) -> Bool {
  any task in 0..@records.size { @loan_of(task)?.buffer == buffer }
}

spec fn Scheduler.may_touch_buffer(self, task: Int) -> Bool {
  @records.get(task)?.buffer is some(buffer) and buffer != no_buffer and not @is_busy(buffer)
}

// The task has a buffer, and would share it with another transfer only if both are programs.
spec fn Scheduler.may_lend_buffer(self, task: Int, operation: Operation) -> Bool {
  @records.get(task)?.buffer is some(buffer)
    and buffer != no_buffer
    and every other in 0..@records.size {
      if @loan_of(other) is some(loan) and loan.buffer == buffer {
        loan.operation is :program and operation is :program
      }
    }
}

// No other transfer, in line or on the hardware, has the buffer of a read.
internal proof fn read_keeps_buffer(scheduler: Scheduler, reader: Int, buffer: u16) {
  require scheduler.is_sound(), scheduler.loan_of(reader) == Loan { buffer, operation: :read }
  claim every task in 0..scheduler.records.size {
    task == reader or scheduler.loan_of(task)?.buffer != buffer
  }

  sole_reader(scheduler.busy, reader, buffer)
}

// A buffer that the hardware is using is busy and isn't free, and only tasks of the transfer's own
// command have it. They're the one task that took it, which hasn't ended, and its descendants.
internal proof fn hardware_keeps_buffer(scheduler: Scheduler, channel: Int, buffer: u16) {
  spec buffers = scheduler.buffers

  require scheduler.is_sound() and scheduler.transfer_on(channel)?.buffer == buffer

  claim buffer < buffers.numbers.size, scheduler.is_busy(buffer)
  claim every at in 0..buffers.free { buffers.numbers[at] != buffer }
  claim scheduler.is_live(scheduler.tree.owners[buffer])
  claim every task, record in scheduler.records {
    if scheduler.is_live(task) and record.buffer == buffer {
      scheduler.transfer_on(channel)?.command == record.command
        and scheduler.tree.descends_from(task, scheduler.tree.owners[buffer])
    }
  } by {
    owner_of(scheduler.tree, task)
  }

  owner_of(scheduler.tree, scheduler.channels[channel].queue.first)
}

// No buffer has changed hands, no channel has been freed, and no task that waits for the hardware
// or for its children has been woken.
internal spec fn leaves_hardware_alone(before: Scheduler, after: Scheduler) -> Bool {
  after.buffers.free == before.buffers.free
    and after.buffers.numbers == before.buffers.numbers
    and after.channels.size == before.channels.size
    and (every at, channel in before.channels {
      after.channels[at].queue.first == channel.queue.first
    })
    and after.records.size == before.records.size
    and every task, record in before.records {
      after.records[task].buffer == record.buffer
        and after.records[task].parent == record.parent
        and if record.status is :on_flash | :joining { after.records[task].status == record.status }
    }
}

// It has just what the limits allow, and none of it is in use.
internal spec fn Scheduler.is_new(self, limits: Limits) -> Bool {
  @records.size - 1 == limits.records
    and @commands.size == limits.commands
    and @channels.size == limits.channels
    and @lines.size == limits.locks
    and @buffers.free == @buffers.numbers.size == limits.buffers
    and @reserved == 0
}

internal spec fn Scheduler.has_id(self, id: Int) -> Bool { 0 <= id < @commands.size }

internal spec fn Scheduler.is_in_flight(self, id: Int) -> Bool {
  any task, record in @records { @is_live(task) and record.command == id }
}

// How a command that has been stopped is to complete.
internal spec fn Scheduler.stop_of(self, id: Int) -> Outcome? { (try @commands.get(id)).stop }

internal spec fn Scheduler.can_admit(self, id: Int, children: Int) -> Bool {
  @has_id(id) and not @is_in_flight(id) and @reserved + 1 + children <= @records.size - 1
}

// The child fits in what the running step has left of its task's declaration.
internal spec fn Scheduler.can_spawn(self, children: Int) -> Bool {
  @records.get(@running) is some(record) and @spawned.records + 1 + children <= record.declared
}

// One more task is ready, in a record that no task had, and it's just as it was asked for.
spec fn has_new_task(
  before: Scheduler,
  after: Scheduler,
  id: Int,
  step: u16,
  saved: Saved,
  children: Int,
) -> Bool {
  task = after.ready.last
  after.ready_tasks() == before.ready_tasks() + [task]
    and not before.is_live(task)
    and after.is_live(task)
    and after.records.get(task) is some(record)
    and record.command == id
    and record.parent == before.running
    and record.step == step
    and record.saved == saved
    and record.declared == children
    and not record.marks.has_failed()
    and not after.is_canceled(task)
    and not after.has_faulted(task)
    and keeps_faults(before, after, except: task)
}

internal spec fn has_admitted(
  before: Scheduler,
  after: Scheduler,
  id: Int,
  step: u16,
  saved: Saved,
  children: Int,
) -> Bool {
  has_new_task(before, after, id, step, saved, children)
    and after.reserved == before.reserved + 1 + children
    and after.reserved <= after.records.size - 1
}

internal spec fn has_spawned_child(
  before: Scheduler,
  after: Scheduler,
  step: u16,
  saved: Saved,
  children: Int,
) -> Bool {
  before.records.get(before.running) is some(parent)
    and has_new_task(before, after, parent.command, step, saved, children)
    and after.spawned.records == before.spawned.records + 1 + children
}

// All of a report but its peaks is what a count of the tasks, commands, buffers and locks gives.
internal spec fn Scheduler.is_reported_by(self, report: Report) -> Bool {
  Totals { tasks, commands, blocked_tasks, blocked_commands } = @ledger.totals
  report.records == tasks
    and report.commands == commands
    and report.blocked_commands == blocked_commands
    and report.blocked_bytes == blocked_commands * command_bytes + blocked_tasks * record_bytes
    and reserves_declarations(@tree.nodes, report.reserved_records)
    and report.free_buffers == @tree.owners.count(owner => owner == no_task)
    and report.held_locks == @locks.count_held()
    and report.lock_waiters == @locks.waits.count(wait => wait is not none)
}

// Whether a task is in line for a lock, an upgrade, a buffer or a channel.
spec fn Scheduler.awaits_turn(self, task: Int) -> Bool {
  @records.get(task) is some(record)
    and record.status is :awaiting_shared | :awaiting_exclusive | :awaiting_upgrade
      | :awaiting_buffer | :awaiting_read | :awaiting_program | :awaiting_erase
}

internal spec fn Scheduler.is_canceled(self, task: Int) -> Bool {
  @records.get(task) is some(record) and record.status is :canceled
}

internal spec fn Scheduler.has_faulted(self, task: Int) -> Bool {
  @records.get(task) is some(record) and record.marks.has_faulted()
}

// Each task but `except` is marked as faulted exactly if it was before.
internal spec fn keeps_faults(before: Scheduler, after: Scheduler, except: Int?) -> Bool {
  after.records.size == before.records.size and every task, record in before.records {
    task == except or after.records[task].marks.has_faulted() == record.marks.has_faulted()
  }
}

spec fn keeps_statuses(before: Scheduler, after: Scheduler, except: Int?) -> Bool {
  after.records.size == before.records.size and every task, record in before.records {
    task == except or after.records[task].status == record.status
  }
}

// A task leaves its line only with the lock, the upgrade, the buffer or the channel that it waited
// for. None is canceled, and one that was before still is, unless it has had its turn.
internal spec fn keeps_waits(before: Scheduler, after: Scheduler) -> Bool {
  after.records.size == before.records.size and every task, record in before.records {
    Record { status, buffer, .. } = after.records[task]
    status == record.status or match record.status {
      :awaiting_buffer => status is :not_waiting and buffer != no_buffer
      :awaiting_read | :awaiting_program | :awaiting_erase => status is :on_flash
      :awaiting_shared | :awaiting_exclusive | :awaiting_upgrade =>
        status is :not_waiting and after.lock_of(task) == before.awaited_lock(task)
      :canceled => task == before.running or not before.is_live(task)
      :on_flash | :joining | :not_waiting => status is not :canceled
    }
  }
}

spec fn stops_no_other(before: Scheduler, after: Scheduler, id: Int) -> Bool {
  after.commands.size == before.commands.size and every other, command in before.commands {
    other == id or after.commands[other].stop == command.stop
  }
}

// Each of the command's tasks that awaited its turn is canceled. No other task has had its wait cut
// short or been canceled, and no other command has been stopped.
internal spec fn has_stopped(before: Scheduler, after: Scheduler, id: Int) -> Bool {
  after.commands.get(id) is some(command)
    and command.stop == (before.stop_of(id) else :aborted)
    and stops_no_other(before, after, id)
    and every task, record in before.records {
      if record.command == id and before.awaits_turn(task) {
        after.is_canceled(task)
      } else {
        after.records.get(task)?.status == record.status
      }
    }
}

// Some transfer has yet to end, or else every command has completed and given everything back.
internal spec fn Scheduler.is_done_or_awaits_hardware(self) -> Bool {
  (any channel in 0..@channels.size { @transfer_on(channel) is not none })
    or ((every task in 0..@records.size { not @is_live(task) })
      and @reserved == 0
      and @locks.held == 0
      and @buffers.free == @buffers.numbers.size)
}

// Tasks can't all be waiting for each other.
proof fn no_deadlock(scheduler: Scheduler) {
  require scheduler.is_sound() and scheduler.running == no_task and scheduler.ready_tasks() == []
  claim scheduler.is_done_or_awaits_hardware()

  if every channel in 0..scheduler.channels.size { scheduler.transfer_on(channel) is none } {
    prove every number, channel in scheduler.channels { channel.queue.first == no_task }

    prove every task, node in scheduler.tree.nodes {
      if node.stage is :active {
        (scheduler.ledger.jobs[task].place == :queued(buffer_queue)
            or scheduler.locks.waits[task] is not none)
          and node.buffer == no_buffer
      }
    }

    has_holder(scheduler.tree)

    // So every buffer is free, and only the locks are left to wait for.
    prove scheduler.buffers.free == scheduler.buffers.numbers.size
    awaited_locks_are_held(scheduler)
    if scheduler.tree.nodes.find_where(node => node.is_live()) is some(task) {
      not_all_await_locks(scheduler.tree, scheduler.locks, task)
    }

    none_held(scheduler.locks)
  }
}
