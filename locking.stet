// How tasks take locks, wait in line for them and give them up.

part of scheduler

// A parent can't take or release a lock while it has children, so its level stays as they found it.
fn Scheduler.owns_lock(self, task: u16) -> Bool {
  not @lines.is_empty() and @locks.levels[task] != @locks.levels[@records[task].parent]
}

// The holder of a lock only ever depends on tasks that wait for a higher lock or for a buffer, and
// the holder of a buffer on neither. So the waiting always ends.
internal fn Scheduler.take_lock(edit self, task: u16, lock: Int, mode: LockMode) fails Fault {
  if not 0 <= lock < @lines.size { fail :no_such_lock }
  if @owns_lock(task) or lock < @locks.levels[task] or @records[task].buffer != no_buffer {
    fail :out_of_order
  }

  @locks.ask(task, u16(lock))
  if @lines[lock].first == no_task and @locks.allows(u16(lock), mode) {
    @locks.grant(task, mode)
    return @go_on(task)
  }

  @suspend(task, awaiting_lock(mode))
  @lines[lock].push(edit @records, task)
}

internal fn Scheduler.release_lock(edit self, task: u16) fails Fault {
  if @has_spawned() or not @owns_lock(task) { fail :cannot_release_lock }
  @pass_lock_on(task)
}

// A lock goes straight to the task that has waited longest, if that can have it now.
fn Scheduler.pass_lock_on(edit self, holder: u16) {
  @serve(@locks.release(holder, @records[holder].parent))
}

// Gives a lock to the first task in its line, if there's one and it can have it.
fn Scheduler.serve(edit self, lock: u16) {
  task = @lines[lock].first
  mode = @records[task].status.lock_mode else return
  if not @locks.allows(lock, mode) { return }
  _ = @lines[lock].pop(@records)
  @locks.grant(task, mode)
  @wake(task)
  @backlog.add(lock)
}

// Each dispatch starts by serving one lock of the backlog, so that any number of shared requests
// get in, and no dispatch is long. A lock only joins the backlog as a task is made ready, so there
// are enough dispatches for all of them before the next idle one.
internal inline fn Scheduler.serve_backlog(edit self) {
  if @backlog.pop() is some(lock) { @serve(lock) }
}

// Those behind the task are left to the backlog, so none moves up before the abort is over.
fn Scheduler.leave_line(edit self, task: u16) {
  lock = @locks.withdraw(task, @records[task].parent)
  @lines[lock].remove(edit @records, task)
  @backlog.add(lock)
}
