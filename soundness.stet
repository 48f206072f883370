// What's true of a scheduler between any two calls. Each call proves that it keeps all of this, so
// it holds however long a kernel runs, and whatever its steps, aborts and interrupts do. Most of it
// says that the real fields agree with the ledger and the tree, which have rules of their own.

part of scheduler

internal spec fn Scheduler.is_sound(self) -> Bool {
  @is_consistent() and @are_tasks_counted() and @are_totals_kept() and @are_joins_pending()
}

// The part that holds even halfway through the end of a child.
spec fn Scheduler.is_consistent(self) -> Bool {
  @has_sizes()
    and @are_queues_linked()
    and @do_records_match()
    and @does_tree_match()
    and @do_loans_match()
    and is_free_stack_right(@buffers.numbers, @buffers.free, @tree.owners)
    and (@buffers.waiting.first == no_task or @buffers.free == 0 < @buffers.numbers.size)
}

spec fn Scheduler.are_joins_pending(self) -> Bool {
  every node in @tree.nodes { node.stage is not :joining or node.children > 0 }
}

spec fn Scheduler.has_sizes(self) -> Bool {
  @ledger.jobs.size == @records.size
    and @tree.nodes.size == @records.size
    and @busy.loans.size == @records.size
    and @busy.uses.size == @buffers.numbers.size
    and @ledger.tallies.size == @commands.size
    and @tree.newest.size == @commands.size
    and @ledger.queues.size == channel_queues + @channels.size
    and @channels.size <= 0xffff
    and @commands.size <= 0xffff
    and @running < @records.size
}

spec fn has_ends(queue: WaitQueue, tasks: [u16]) -> Bool {
  if tasks.size == 0 {
    queue.first == no_task and queue.last == no_task
  } else {
    queue.first == tasks[0] and queue.last == tasks[tasks.size - 1]
  }
}

// What `previous` and `next` mean for a task that's in a queue.
spec fn Scheduler.are_queues_linked(self) -> Bool {
  require @has_sizes()

  ready = @ledger.queues[ready_queue]
  (every queue, tasks in @ledger.queues {
    every at in 1..tasks.size {
      @records[tasks[at - 1]].next == tasks[at]
        and (queue == ready_queue or @records[tasks[at]].previous == tasks[at - 1])
    }
  })
    and (if ready.size == 0 {
      @ready.last == no_task
    } else {
      @records[no_task].next == ready[0] and @ready.last == ready[ready.size - 1]
    })
    and has_ends(@buffers.waiting, @ledger.queues[buffer_queue])
    and every number, channel in @channels {
      has_ends(channel.queue, @ledger.queues[channel_queues + number])
        and (channel.queue.last == no_task or @records[channel.queue.last].next == number)
    }
}

// A command's count leaves out the children of the running step until their join.
spec fn Scheduler.are_tasks_counted(self) -> Bool {
  require @has_sizes()

  every id, command in @commands {
    Tally { all, runnable } = @ledger.tallies[id]
    spawned = if id == @ledger.jobs[@running].command { @spawned.children } else { 0 }
    command.tasks.counts(all - spawned, runnable - spawned)
  }
}

spec fn Scheduler.are_totals_kept(self) -> Bool {
  Totals { tasks, commands, blocked_tasks, blocked_commands } = @ledger.totals
  @counts.records == tasks - @spawned.children
    and @counts.commands == commands
    and @counts.blocked.counts(blocked_commands, records: blocked_tasks)
}

// The counts are right, except that they still have a task of this command that has just ended.
spec fn Scheduler.still_counts_task(self, command: Int) -> Bool {
  tally = @ledger.tallies.get(command) else return false
  earlier = tally.moved(:nowhere, :running)
  totals = @ledger.totals.plus(-1, tally).plus(1, earlier)
  @running == no_task
    and tally.all > 0
    and earlier.all < @records.size
    and totals.tasks < @records.size
    and @counts.records == totals.tasks
    and @counts.commands == totals.commands
    and @counts.blocked.counts(totals.blocked_commands, records: totals.blocked_tasks)
    and every id, each in @ledger.tallies {
      Tally { all, runnable } = if id == command { earlier } else { each }
      @commands.get(id) is some(entry) and entry.tasks.counts(all, runnable)
    }
}

// What a record's status means, and what `awaited`, `previous` and `next` mean while it's joining.
spec fn Scheduler.do_records_match(self) -> Bool {
  require @has_sizes()

  every task, record in @records {
    job = @ledger.jobs[task]
    node = @tree.nodes[task]
    record.command == job.command == node.command
      and record.parent == node.parent
      and record.declared == node.declared
      and record.buffer == node.buffer
      and (job.place is :nowhere) == (node.stage is :gone)
      and (job.place is :aside) == (node.stage is :joining)
      and (job.place is :running) == (task == @running and task != no_task)
      and match job.place {
        :nowhere | :running => record.status is :not_waiting | :canceled
        :aside => record.status is :joining
          and record.awaited == node.children
          and record.previous == node.before
          and record.next == node.last
        :queued(queue) if queue == ready_queue => record.status is :not_waiting | :canceled
        :queued(queue) if queue == buffer_queue =>
          record.status is :awaiting_buffer and record.buffer == no_buffer
        :queued(queue) => is_on_channel(record, task, @channels[queue - channel_queues])
      }
  }
}

// The hardware has the first task in a channel's queue. Each has a buffer, unless it's to erase.
inline spec fn is_on_channel(record: Record, task: Int, channel: Channel) -> Bool {
  has_buffer = record.buffer != no_buffer
  if channel.queue.first == task {
    record.status is :on_flash and (has_buffer or channel.operation is :erase)
  } else {
    record.status.request is some(operation) and (has_buffer or operation is :erase)
  }
}

spec fn Scheduler.does_tree_match(self) -> Bool {
  require @has_sizes()

  node = @tree.nodes[@running]
  @tree.seating == @rings.seating
    and @tree.unreserved == @records.size - 1 - @reserved
    and @tree.spawner == (if @spawned.children > 0 { @running } else { no_task })
    and @spawned.children == node.brood
    and @spawned.records == node.declared - node.spare
    and @tree.is_free(@spawned.last, at: @spawned.children)
    and every id, newest in @tree.newest { newest == no_task or newest == @commands[id].newest }
}

spec fn Scheduler.do_loans_match(self) -> Bool {
  every task, loan in @busy.loans { loan == @loan_of(task) }
}

// The stack has each buffer that has no owner, once.
spec fn is_free_stack_right(numbers: [u16], free: u16, owners: [Int]) -> Bool {
  opaque

  free <= numbers.size <= no_buffer
    and owners.size == numbers.size
    and free == owners.count(owner => owner == no_task)
    and (every at in 0..free { owners.get(numbers[at]) == no_task })
    and every j in 0..free {
      every i in 0..j { numbers[i] != numbers[j] }
    }
}

// A command's count is zero exactly when it has no ring.
proof fn in_flight(ledger: Ledger, tree: Tree, id: Int) {
  require ledger.jobs.size == tree.nodes.size, 0 <= id < ledger.tallies.size == tree.newest.size
  require every task, job in ledger.jobs {
    job.command == tree.nodes[task].command
      and (job.place is :nowhere) == (tree.nodes[task].stage is :gone)
  }

  claim (ledger.tallies[id].all == 0) == (tree.newest[id] == no_task)

  has_tasks(ledger, id)
}

spec fn Scheduler.is_linked(self) -> Bool { @has_sizes() and @are_queues_linked() }

spec fn Scheduler.is_unqueued(self, task: u16) -> Bool {
  task < @ledger.jobs.size and @ledger.jobs[task].place is :running | :aside
}

// The running task has no children, and so is free to wait or to end.
internal spec fn Scheduler.runs_alone(self, task: u16) -> Bool {
  task != no_task and task == @running and @spawned.children == 0
}
