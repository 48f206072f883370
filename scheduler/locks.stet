// How tasks take and upgrade locks, wait in line for them and give them up. lock_table.stet counts
// their holders.

part of scheduler

// A parent can't take or release a lock while it has children, so its level stays as they found it.
fn Scheduler.owns_lock(self, task: u16) -> Bool {
  not @lines.is_empty() and @locks.levels[task] != @locks.levels[@records[task].parent]
}

// The holder of a lock only ever depends on tasks that wait for a higher lock or for a buffer, and
// the holder of a buffer on neither. One holder may also wait for the others, to upgrade. So the
// waiting always ends.
internal fn Scheduler.take_lock(edit self, task: u16, lock: Int, mode: LockMode) fails Fault {
  spec stake = Stake { lock, mode }

  proved require @is_sound(), @runs_alone(task)
  claim never panics
  claim @is_sound(), @running == if succeeds { no_task } else { task }
  claim if not 0 <= lock < @lines.size {
    fails :no_such_lock
  } else if (old self).asks_for_higher_lock(task, lock) {
    succeeds
  } else if (old self).asks_for_upgrade(task, lock, mode) {
    if (old self).is_being_upgraded(lock) { fails :second_upgrade } else { succeeds }
  } else {
    fails :out_of_order
  }

  claim keeps_locks(old self, self, except: task)

  // Only an upgrade passes another request, and either waits only if it has to.
  claim if fails {
    identical(self, old self)
  } else if (old self).lock_of(task) is not none {
    is_upgraded_or_first(old self, self, task, lock)
  } else if (old self).line(lock) == [] and (old @locks).is_open(lock, mode) {
    @lock_of(task) == stake and @ready_tasks() == (old self).ready_tasks() + [task]
  } else {
    @awaited_lock(task) == stake and @line(lock) == (old self).line(lock) + [task]
  }

  request = @check_lock_request(task, lock, mode)
  proof if request is :upgrade {
    allows_upgrade_if_alone(@locks, task, u16(lock))
  } else {
    allows_if_open(@locks, u16(lock), request)
  }

  if @needs_no_wait(u16(lock), request) {
    @take_open_lock(task, u16(lock), request)
  } else {
    @wait_for_lock(task, u16(lock), request)
  }
}

// Returns what the running task is asking of a lock, or fails if that breaks a rule.
fn Scheduler.check_lock_request(self, task: u16, lock: Int, mode: LockMode) -> LockRequest
    fails Fault {
  proved require @is_sound(), @runs_alone(task)

  if not 0 <= lock < @lines.size { fail :no_such_lock }
  if @records[task].buffer != no_buffer { fail :out_of_order }
  if @owns_lock(task) {
    if mode is :shared or not @locks.is_shared_by(task, u16(lock)) { fail :out_of_order }

    // Two upgrades would wait for each other forever. One that's waiting is first in its line.
    if @awaits_upgrade(@lines[lock].first) { fail :second_upgrade }
    return :upgrade
  }

  proof level_is_highest(@tree, @locks, task, lock)
  if lock < @locks.levels[task] { fail :out_of_order }
  if mode is :shared { :shared } else { :exclusive }
}

// A task of a stopped command is in its cleanup, which can ask for nothing.
internal fn Scheduler.can_upgrade(self, task: u16) -> Bool {
  proved require @is_sound(), task == @running
  claim never panics
  claim result == (@would_accept_upgrade() and @stop_of(@records[task].command) is none)

  if not @owns_lock(task) or @is_stopped(@records[task].command) or @has_spawned() { return false }
  _ = @check_lock_request(task, @locks.levels[task] - 1, :exclusive) catch _ { return false }
  true
}

fn Scheduler.awaits_upgrade(self, task: u16) -> Bool { @records[task].status is :awaiting_upgrade }

// An upgrade passes the whole line, which may be waiting for that very task.
fn Scheduler.needs_no_wait(self, lock: u16, request: LockRequest) -> Bool {
  proved require @has_sizes(), lock < @lines.size

  (request is :upgrade or @lines[lock].first == no_task) and @locks.allows(lock, request)
}

fn Scheduler.take_open_lock(edit self, task: u16, lock: u16, request: LockRequest) {
  proved require @is_sound(), @has_passed_checks(task, lock, request), @needs_no_wait(lock, request)
  claim never panics
  claim @is_sound(), @running == no_task, disturbs_no_other(old self, self, task)
  claim @lock_of(task) == Stake { lock, mode: request.mode }
  claim @ready_tasks() == (old self).ready_tasks() + [task]

  @locks.ask(task, lock, request)
  @locks.grant(task, lock, request)
  prove are_locks_ordered(@tree.nodes, @locks)
  prove @do_waits_match()
  prove @are_lines_served(except: none)
  @go_on(task)
}

fn Scheduler.wait_for_lock(edit self, task: u16, lock: u16, request: LockRequest) {
  spec earlier = (old self).line(lock)

  proved require @is_sound(), @has_passed_checks(task, lock, request)
  proved require not @needs_no_wait(lock, request)
  claim never panics
  claim @is_sound(), @running == no_task, disturbs_no_other(old self, self, task)
  claim @lock_of(task) == (old self).lock_of(task)
  claim @awaited_lock(task) == Stake { lock, mode: request.mode }
  claim @line(lock) == if request is :upgrade { [task] + earlier } else { earlier + [task] }

  proof childless(@tree, task)
  prove every line in @lines { line.first != task }
  @suspend_for_lock(task, lock, request)
  @locks.ask(task, lock, request)
  prove are_waiters_in_line(@locks.waits, @records, @ledger.jobs, @first_lock_queue())
  prove are_upgrades_first(@locks, @records, @lines)
  proof sound_by_parts(self)
}

fn Scheduler.suspend_for_lock(edit self, task: u16, lock: u16, request: LockRequest) {
  spec earlier = (old self).line(lock)

  proved require @is_linked_and_counted()
  proved require @runs_alone(task), lock < @lines.size
  proved require @is_placed(task, :running)
  claim never panics
  claim @is_linked_and_counted(), @running == no_task
  claim only_queues(old self, self, task, @first_lock_queue() + lock)
  claim @ready_tasks() == (old self).ready_tasks()
  claim @line(lock) == if request is :upgrade { [task] + earlier } else { earlier + [task] }
  claim only_relinks(old self, self, except: task), @records[task].status.lock_request == request
  claim @lines.size == old @lines.size and every number, line in old @lines {
    @lines[number].first
      == if number == lock and (request is :upgrade or line.first == no_task) {
        task
      } else {
        line.first
      }
  }

  @suspend(task, awaiting_lock(request))
  if request is :upgrade {
    @lines[lock].push_front(edit @records, task)
    @ledger = proof_only(@ledger.put_first(task, @first_lock_queue() + lock))
    prove @is_linked()
  } else {
    @lines[lock].push(edit @records, task)
    @ledger = proof_only(@ledger.moved(task, :queued(@first_lock_queue() + lock)))
    prove @is_linked()
  }
}

internal fn Scheduler.release_lock(edit self, task: u16) fails Fault {
  proved require @is_sound(), task == @running
  claim never panics
  claim @is_sound(), @running == task
  claim succeeds == ((old self).lock_of(task) is not none and old @spawned.children == 0)
  claim if succeeds { @lock_of(task) is none } else { identical(self, old self) }
  claim keeps_locks(old self, self, except: task)

  if @has_spawned() or not @owns_lock(task) { fail :cannot_release_lock }
  @pass_lock_on(task)
}

// A lock goes straight to the first task in its line, if that can have it now. It's the one that
// waits to upgrade, or else the one that has waited longest.
fn Scheduler.pass_lock_on(edit self, holder: u16) {
  proved require @is_sound(), @runs_alone(holder), @lock_of(holder) is not none
  claim never panics
  claim @is_sound(), @lock_of(holder) is none, keeps_locks(old self, self, except: holder)
  claim keeps_transfers(old self, self), keeps_waits(old self, self)
  claim keeps_faults(old self, self, except: none)
  claim leaves_hardware_alone(old self, self), @records[holder] == (old @records)[holder]
  claim every task, record in old @records {
    record.status.lock_request is not none or @records[task].status == record.status
  }

  @serve_lock_line(@locks.release(holder, @records[holder].parent))
}

// Gives a lock to the first task in its line, if there's one and it can have it.
fn Scheduler.serve_lock_line(edit self, lock: u16) {
  spec first = (old @lines)[lock].first

  proved require @is_accounted_for(), @are_lines_served(except: lock), lock < @lines.size
  proved require @spawned.children == 0
  claim never panics
  claim @is_sound()
  claim keeps_transfers(old self, self), keeps_waits(old self, self)
  claim keeps_faults(old self, self, except: none)
  claim keeps_locks(old self, self, except: none),
    @lock_of(@running) == (old self).lock_of(@running)
  claim leaves_hardware_alone(old self, self)
  claim @running == no_task or @records[@running] == (old @records)[@running]
  claim if (old self).can_move_up(lock) {
    (old self).line(lock) == [first] + @line(lock)
      and @locks.holds == (old @locks.holds).with_item_at(first, (old self).awaited_lock(first))
      and @ready_tasks() == (old self).ready_tasks() + [first]
      and keeps_statuses(old self, self, except: first)
      and @backlog.queued.size <= old @backlog.queued.size + 1
  } else {
    identical(self, old self)
  }

  task = @lines[lock].first
  request = @records[task].status.lock_request else return
  prove @awaited_lock(task)?.lock == lock and @locks.request_of(task) == request
  if not @locks.allows(lock, request) { return }
  @locks.grant(task, lock, request)
  @wake_from_lock_line(lock)
  @backlog.add(lock)
  proof serving_keeps_matches(old self, self, lock, task)
}

fn Scheduler.wake_from_lock_line(edit self, lock: u16) {
  spec first = (old @lines)[lock].first

  proved require @is_linked_and_counted(), @spawned.children == 0
  proved require lock < @lines.size, no_task < first < @records.size
  proved require @ledger.jobs[first].command == @records[first].command
  proved require @running == no_task or @ledger.jobs[@running].place is :running
  claim never panics
  claim @is_linked_and_counted()
  claim only_queues(old self, self, first, ready_queue)
  claim @ready_tasks() == (old self).ready_tasks() + [first]
  claim (old self).line(lock) == [first] + @line(lock)
  claim only_relinks(old self, self, except: first), @records[first].status is :not_waiting
  claim @running == no_task or @records[@running] == (old @records)[@running]
  claim @lines.size == old @lines.size
    and every number, line in old @lines { number == lock or @lines[number] == line }

  task = @lines[lock].first
  _ = @lines[lock].pop(@records)
  @ledger = proof_only(@ledger.taken(@first_lock_queue() + lock, at: 0))
  @wake(task)
}

// Each dispatch starts by serving one lock of the backlog, so that any number of shared requests
// get in, and no dispatch is long. A lock only joins the backlog as a task is made ready, so there
// are enough dispatches for all of them before the next idle one.
internal inline fn Scheduler.serve_backlog(edit self) {
  proved require @is_sound(), @running == no_task
  claim never panics
  claim @is_sound(), @running == no_task, @is_backlog_ahead()
  claim (@ready_tasks() == []) == ((old self).ready_tasks() == [])

  if @backlog.pop() is some(lock) { @serve_lock_line(lock) }
}

// A task that was to upgrade keeps its shared lock. Those behind it are left to the backlog, so
// none moves up before the abort is over.
fn Scheduler.cancel_lock_wait(edit self, task: u16) {
  proved require @is_sound(), @running == no_task, @awaited_lock(task) is not none
  claim never panics
  claim @is_sound(), @running == no_task, @is_canceled(task)
  claim leaves_hardware_alone(old self, self), keeps_transfers(old self, self)
  claim keeps_statuses(old self, self, except: task), @locks.holds == old @locks.holds
  claim every id, command in old @commands { @commands[id].stop == command.stop }

  proof childless(@tree, task)
  lock = @locks.withdraw(task)
  if not @awaits_upgrade(task) { @locks.inherit(task, @records[task].parent) }
  prove are_locks_ordered(@tree.nodes, @locks)
  @backlog.add(lock)
  @leave_lock_line(task, lock)
  prove @are_lines_served(except: none)
  @wake_canceled(task)
  proof canceling_keeps_matches(old self, self, task)
}

fn Scheduler.leave_lock_line(edit self, task: u16, lock: u16) {
  proved require @is_linked(),
    task < @records.size,
    @ledger.jobs[task].place == :queued(@first_lock_queue() + lock)
  claim never panics
  claim @is_linked()
  claim @ledger == (old @ledger).withdrawn(task), only_relinks(old self, self, except: none)
  claim @lines.size == old @lines.size and every number, line in old @lines {
    line.first == task or @lines[number].first == line.first
  }

  @lines[lock].remove(edit @records, task)
  @ledger = proof_only(@ledger.withdrawn(task))
}
