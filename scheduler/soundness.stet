// What's true of a scheduler between any two calls. Each call proves that it keeps all of this, so
// it holds however long a kernel runs, and whatever its steps, aborts and interrupts do. Most of it
// says that the real fields agree with the ledger and the tree, which have rules of their own.

part of scheduler

internal spec fn Scheduler.is_sound(self) -> Bool {
  @is_accounted_for() and @are_lines_served(except: none)
}

// The part that holds even between a lock's release and the serving of its line.
spec fn Scheduler.is_accounted_for(self) -> Bool {
  @is_consistent()
    and @are_tasks_counted()
    and @are_totals_kept()
    and @are_joins_pending()
    and @is_backlog_covered()
}

// The part that holds even halfway through the end of a child.
spec fn Scheduler.is_consistent(self) -> Bool {
  @has_sizes()
    and @are_queues_linked()
    and @do_records_match()
    and @does_tree_match()
    and @do_loans_match()
    and @do_waits_match()
    and are_locks_ordered(@tree.nodes, @locks)
    and @are_free_buffers_right()
}

// After a large change, `is_sound` is too much for the prover as one goal, above all in a program
// that imports the package. Citing this has it prove the parts one at a time.
proof fn sound_by_parts(scheduler: Scheduler) {
  require scheduler.is_linked()
  require scheduler.do_records_match()
  require scheduler.does_tree_match()
  require scheduler.do_loans_match()
  require scheduler.do_waits_match()
  require are_locks_ordered(scheduler.tree.nodes, scheduler.locks)
  require scheduler.are_tasks_counted() and scheduler.are_totals_kept()
  require scheduler.are_free_buffers_right()
  require scheduler.are_joins_pending()
  require scheduler.is_backlog_covered()
  require scheduler.are_lines_served(except: none)
  claim scheduler.is_sound()
}

spec fn Scheduler.are_free_buffers_right(self) -> Bool {
  is_free_stack_right(@buffers.numbers, @buffers.free, @tree.owners)
    and (@buffers.waiting.first == no_task or @buffers.free == 0 < @buffers.numbers.size)
}

// There's a ready task, and so a dispatch to come, for each lock in the backlog.
spec fn Scheduler.is_backlog_covered(self) -> Bool {
  require @has_sizes()

  @backlog.queued.size <= @ledger.queues[ready_queue].size
}

spec fn Scheduler.are_joins_pending(self) -> Bool {
  every node in @tree.nodes { node.stage is not :joining or node.children > 0 }
}

spec fn Scheduler.has_sizes(self) -> Bool {
  @ledger.jobs.size == @records.size
    and @tree.nodes.size == @records.size
    and @busy.loans.size == @records.size
    and @busy.uses.size == @buffers.numbers.size
    and @ledger.tallies.size == @commands.size
    and @tree.newest.size == @commands.size
    and @ledger.queues.size == @first_lock_queue() + @lines.size
    and @locks.levels.size == @records.size
    and @locks.all.size == @lines.size
    and @backlog.next.size == @lines.size
    and @channels.size <= 0xffff
    and @commands.size <= 0xffff
    and @running < @records.size
}

// The number of the ledger's queue for lock 0.
spec fn Scheduler.first_lock_queue(self) -> Int { first_channel_queue + @channels.size }

spec fn has_ends(queue: WaitQueue, tasks: [u16]) -> Bool {
  if tasks.size == 0 {
    queue.first == no_task and queue.last == no_task
  } else {
    queue.first == tasks[0] and queue.last == tasks[tasks.size - 1]
  }
}

spec fn do_lines_match(lines: [WaitQueue], queues: [List<u16>], first_lock_queue: Int) -> Bool {
  opaque

  0 <= first_lock_queue <= queues.size - lines.size
    and every lock, line in lines { has_ends(line, queues[first_lock_queue + lock]) }
}

// What `previous` and `next` mean for a task that's in a queue.
spec fn Scheduler.are_queues_linked(self) -> Bool {
  require @has_sizes()

  ready = @ledger.queues[ready_queue]
  (every queue, tasks in @ledger.queues {
    every at in 1..tasks.size {
      @records[tasks[at - 1]].next == tasks[at]
        and (queue == ready_queue or @records[tasks[at]].previous == tasks[at - 1])
    }
  })
    and (if ready.size == 0 {
      @ready.last == no_task
    } else {
      @records[no_task].next == ready[0] and @ready.last == ready[ready.size - 1]
    })
    and has_ends(@buffers.waiting, @ledger.queues[buffer_queue])
    and do_lines_match(@lines, @ledger.queues, @first_lock_queue())
    and every number, channel in @channels {
      has_ends(channel.queue, @ledger.queues[first_channel_queue + number])
        and (channel.queue.last == no_task or @records[channel.queue.last].next == number)
    }
}

// A command's count leaves out the children of the running step until their join.
spec fn Scheduler.are_tasks_counted(self) -> Bool {
  require @has_sizes()

  every id, command in @commands {
    Tally { all, runnable } = @ledger.tallies[id]
    spawned = if id == @ledger.jobs[@running].command { @spawned.children } else { 0 }
    command.tasks.counts(all - spawned, runnable - spawned)
  }
}

spec fn Scheduler.are_totals_kept(self) -> Bool {
  Totals { tasks, commands, blocked_tasks, blocked_commands } = @ledger.totals
  @counts.records == tasks - @spawned.children
    and @counts.commands == commands
    and @counts.blocked.counts(blocked_commands, records: blocked_tasks)
}

// The counts are right, except that they still have a task of this command that has just ended.
spec fn Scheduler.still_counts_task(self, command: Int) -> Bool {
  tally = @ledger.tallies.get(command) else return false
  earlier = tally.moved(:nowhere, :running)
  totals = @ledger.totals.plus(-1, tally).plus(1, earlier)
  @running == no_task
    and tally.all > 0
    and earlier.all < @records.size
    and totals.tasks < @records.size
    and @counts.records == totals.tasks
    and @counts.commands == totals.commands
    and @counts.blocked.counts(totals.blocked_commands, records: totals.blocked_tasks)
    and every id, each in @ledger.tallies {
      Tally { all, runnable } = if id == command { earlier } else { each }
      @commands.get(id) is some(entry) and entry.tasks.counts(all, runnable)
    }
}

// What a record's status means, and what `awaited`, `previous` and `next` mean while it's joining.
spec fn Scheduler.do_records_match(self) -> Bool {
  require @has_sizes()

  every task, record in @records {
    job = @ledger.jobs[task]
    node = @tree.nodes[task]
    record.command == job.command == node.command
      and record.parent == node.parent
      and record.declared == node.declared
      and record.buffer == node.buffer
      and (job.place is :nowhere) == (node.stage is :gone)
      and (job.place is :aside) == (node.stage is :joining)
      and (job.place is :running) == (task == @running and task != no_task)
      and match job.place {
        :nowhere | :running => record.status is :not_waiting | :canceled
        :aside => record.status is :joining
          and record.awaited == node.children
          and record.previous == node.before
          and record.next == node.last
        :queued(queue) if queue == ready_queue => record.status is :not_waiting | :canceled
        :queued(queue) if queue == buffer_queue =>
          record.status is :awaiting_buffer and record.buffer == no_buffer
        :queued(queue) if queue >= @first_lock_queue() =>
          record.status.lock_request is not none and record.buffer == no_buffer
        :queued(queue) => is_on_channel(record, task, @channels[queue - first_channel_queue])
      }
  }
}

// The hardware has the first task in a channel's queue. Each has a buffer, unless it's to erase.
inline spec fn is_on_channel(record: Record, task: Int, channel: Channel) -> Bool {
  has_buffer = record.buffer != no_buffer
  if channel.queue.first == task {
    record.status is :on_flash and (has_buffer or channel.operation is :erase)
  } else {
    record.status.request is some(operation) and (has_buffer or operation is :erase)
  }
}

spec fn Scheduler.does_tree_match(self) -> Bool {
  require @has_sizes()

  node = @tree.nodes[@running]
  @tree.seating == @rings.seating
    and @tree.unreserved == @records.size - 1 - @reserved
    and @tree.spawner == (if @spawned.children > 0 { @running } else { no_task })
    and @spawned.children == node.brood
    and @spawned.records == node.declared - node.spare
    and @tree.is_free(@spawned.last, at: @spawned.children)
    and every id, newest in @tree.newest { newest == no_task or newest == @commands[id].newest }
}

spec fn Scheduler.do_loans_match(self) -> Bool {
  every task, loan in @busy.loans { loan == @loan_of(task) }
}

spec fn Scheduler.do_waits_match(self) -> Bool {
  are_waiters_in_line(@locks.waits, @records, @ledger.jobs, @first_lock_queue())
    and are_upgrades_first(@locks, @records, @lines)
}

// A task that waits for the lock that it holds is first in its line, so a lock has at most one.
spec fn are_upgrades_first(locks: LockTable, records: [Record], lines: [WaitQueue]) -> Bool {
  opaque

  records.size == locks.waits.size and every task, each in locks.waits {
    (records[task].status is :awaiting_upgrade)
        == (each is not none and locks.holds[task] is not none)
      and if each is some(wait) and locks.holds[task] is not none {
        lines.get(wait.lock)?.first == task
      }
  }
}

spec fn are_waiters_in_line(
  waits: [Stake?],
  records: [Record],
  jobs: [Job],
  first_lock_queue: Int,
) -> Bool {
  opaque

  records.size == waits.size and jobs.size == waits.size and every task, each in waits {
    records[task].status.lock_request?.mode == each?.mode
      and if each is some(wait) { jobs[task].place == :queued(first_lock_queue + wait.lock) }
  }
}

// A task is above its parent's level if it holds or awaits a lock, and otherwise it's at that
// level.
spec fn are_locks_ordered(nodes: [Node], locks: LockTable) -> Bool {
  opaque

  nodes.size == locks.levels.size and every task, node in nodes {
    0 <= node.parent < nodes.size
      and if locks.holds[task] is none and locks.waits[task] is none {
        not node.is_live() or locks.levels[task] == locks.levels[node.parent]
      } else {
        node.is_live() and locks.levels[task] > locks.levels[node.parent]
      }
  }
}

// If the first task in a line could have its lock, then that lock is in the backlog.
spec fn Scheduler.are_lines_served(self, except: Int?) -> Bool {
  are_open_lines_queued(@lines, @locks, @backlog, except)
}

spec fn are_open_lines_queued(
  lines: [WaitQueue],
  locks: LockTable,
  backlog: Backlog,
  except: Int?,
) -> Bool {
  opaque

  every lock, line in lines {
    lock == except or backlog.has(lock) or not locks.could_grant(line.first, lock)
  }
}

// The stack has each buffer that has no owner, once.
spec fn is_free_stack_right(numbers: [u16], free: u16, owners: [Int]) -> Bool {
  opaque

  free <= numbers.size <= no_buffer
    and owners.size == numbers.size
    and free == owners.count(owner => owner == no_task)
    and (every at in 0..free { owners.get(numbers[at]) == no_task })
    and every j in 0..free {
      every i in 0..j { numbers[i] != numbers[j] }
    }
}

// A command's count is zero exactly when it has no ring.
proof fn in_flight(ledger: Ledger, tree: Tree, id: Int) {
  require ledger.jobs.size == tree.nodes.size, 0 <= id < ledger.tallies.size == tree.newest.size
  require every task, job in ledger.jobs {
    job.command == tree.nodes[task].command
      and (job.place is :nowhere) == (tree.nodes[task].stage is :gone)
  }

  claim (ledger.tallies[id].all == 0) == (tree.newest[id] == no_task)

  has_tasks(ledger, id)
}

spec fn Scheduler.is_linked(self) -> Bool { @has_sizes() and @are_queues_linked() }

// The part that a helper keeps as it moves a task into a queue or out of one.
spec fn Scheduler.is_linked_and_counted(self) -> Bool {
  @is_linked() and @are_tasks_counted() and @are_totals_kept()
}

// The ledger has the task in this place, and in the command that its record names.
spec fn Scheduler.is_placed(self, task: u16, place: Place) -> Bool {
  task < @records.size == @ledger.jobs.size
    and @ledger.jobs[task] == Job { place, command: @records[task].command }
}

spec fn Scheduler.is_unqueued(self, task: u16) -> Bool {
  task < @ledger.jobs.size and @ledger.jobs[task].place is :running | :aside
}

// The running task has no children, and so is free to wait or to end.
internal spec fn Scheduler.runs_alone(self, task: u16) -> Bool {
  task != no_task and task == @running and @spawned.children == 0
}

// The ledger has this task in this queue, and every other where it was.
spec fn only_queues(before: Scheduler, after: Scheduler, task: u16, queue: Int) -> Bool {
  jobs = before.ledger.jobs
  task < jobs.size
    and after.ledger.jobs == jobs.with_item_at(task, Job { ..jobs[task], place: :queued(queue) })
}

// The records are as they were, but for the links of the queued tasks and for one task's status.
spec fn only_relinks(before: Scheduler, after: Scheduler, except: Int?) -> Bool {
  after.records.size == before.records.size and every task, record in before.records {
    Record { previous, next, status, .. } = after.records[task]
    after.records[task] == Record { ..record, previous, next, status }
      and (task == except or status == record.status)
      and (task == except
        or before.ledger.jobs.get(task)?.place != :aside
        or (previous == record.previous and next == record.next))
  }
}

spec fn keeps_channels(before: Scheduler, after: Scheduler) -> Bool {
  after.channels.size == before.channels.size and every number, channel in before.channels {
    after.channels[number].queue.first == channel.queue.first
      and after.channels[number].operation == channel.operation
  }
}

// Canceling a task keeps the records in step with the ledger, the loans and the locks. That's too
// much for the prover where it can also see how the links were changed.
proof fn canceling_keeps_matches(before: Scheduler, after: Scheduler, task: u16) {
  require before.has_sizes(), after.has_sizes(), task < before.records.size
  require before.do_records_match(), before.do_loans_match(), before.do_waits_match()
  require before.awaits_turn(task), after.is_canceled(task)
  require only_relinks(before, after, except: task), keeps_channels(before, after)
  require after.running == before.running, after.tree.nodes == before.tree.nodes
  require after.locks.holds == before.locks.holds, after.lines.size == before.lines.size
  require every lock, line in before.lines {
    line.first == task or after.lines[lock].first == line.first
  }

  require every other, job in before.ledger.jobs {
    if other == task {
      after.ledger.jobs[task] == Job { ..job, place: :queued(ready_queue) }
        and after.busy.loans[task] is none
        and after.locks.waits[task] is none
    } else {
      after.ledger.jobs[other] == job
        and after.busy.loans[other] == before.busy.loans[other]
        and after.locks.waits[other] == before.locks.waits[other]
    }
  }

  claim after.do_records_match()
  claim after.do_loans_match()
  claim after.do_waits_match()
}

// The same goes for giving a task its lock, or its upgrade.
proof fn serving_keeps_matches(before: Scheduler, after: Scheduler, lock: Int, task: u16) {
  require before.has_sizes(), after.has_sizes(), after.lines.size == before.lines.size
  require before.do_records_match(), before.do_loans_match(), before.do_waits_match()
  require are_locks_ordered(before.tree.nodes, before.locks), before.are_lines_served(except: lock)
  require before.lines.get(lock)?.first == task, before.awaited_lock(task)?.lock == lock
  require only_relinks(before, after, except: task), after.channels == before.channels
  require after.records[task].status is :not_waiting, after.backlog.has(lock)
  require after.running == before.running, after.tree.nodes == before.tree.nodes
  require after.busy.loans == before.busy.loans, after.locks.levels == before.locks.levels
  require after.locks.waits == before.locks.waits.with_item_at(task, none)
  require after.locks.holds == before.locks.holds.with_item_at(task, before.locks.waits[task])
  require only_queues(before, after, task, ready_queue)
  require every other, line in before.lines {
    other == lock
      or (after.lines[other] == line
        and after.locks.all[other] == before.locks.all[other]
        and after.backlog.has(other) == before.backlog.has(other))
  }

  claim after.do_records_match()
  claim after.do_loans_match()
  claim after.do_waits_match()
  claim are_locks_ordered(after.tree.nodes, after.locks)
  claim after.are_lines_served(except: none)
}
