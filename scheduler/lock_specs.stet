// The words that the claims about locks are written in, and what follows for the locks from a
// scheduler's being sound.

part of scheduler

// The task's own lock, once it has been given that.
internal spec fn Scheduler.lock_of(self, task: Int) -> Stake? {
  if 0 <= task < @locks.holds.size { @locks.holds[task] } else { none }
}

spec fn Scheduler.awaited_lock(self, task: Int) -> Stake? {
  if 0 <= task < @locks.waits.size { @locks.waits[task] } else { none }
}

// The tasks that wait for a lock. Any upgrade is first, and the rest are in the order that they
// asked.
spec fn Scheduler.line(self, lock: Int) -> [u16] {
  @ledger.queues.get(@first_lock_queue() + lock) else []
}

// Each task but `except` still holds any lock that it did, in the same mode unless it has been
// given the upgrade that it waited for.
internal spec fn keeps_locks(before: Scheduler, after: Scheduler, except: Int?) -> Bool {
  after.locks.holds.size == before.locks.holds.size and every task, hold in before.locks.holds {
    task == except
      or hold is none
      or after.locks.holds[task] == hold
      or (before.locks.waits[task] is some(wait) and after.locks.holds[task] == wait)
  }
}

// The task still holds any lock that it did, though perhaps exclusive now.
internal spec fn keeps_or_upgrades(before: Scheduler, after: Scheduler, task: Int) -> Bool {
  if before.lock_of(task) is some(hold) {
    after.lock_of(task) == hold or after.lock_of(task) == Stake { ..hold, mode: :exclusive }
  }
}

spec fn disturbs_no_other(before: Scheduler, after: Scheduler, task: Int) -> Bool {
  keeps_transfers(before, after)
    and keeps_waits(before, after)
    and keeps_locks(before, after, except: task)
}

// What's known of the running task once `check_lock_request` has returned this request.
spec fn Scheduler.has_passed_checks(self, task: u16, lock: Int, request: LockRequest) -> Bool {
  @runs_alone(task)
    and @locks.suits_hold(task, lock, request)
    and 0 <= lock < @lines.size
    and @records.get(task)?.buffer == no_buffer
    and if request is :upgrade {
      @records.get(@lines[lock].first)?.status != :awaiting_upgrade
    } else {
      @locks.levels[task] <= lock
    }
}

// The first task in a lock's line could have that lock, or its upgrade, now.
spec fn Scheduler.can_move_up(self, lock: Int) -> Bool {
  @lines.get(lock) is some(line) and @locks.could_grant(line.first, lock)
}

internal spec fn Scheduler.has_served_all(self) -> Bool {
  every lock in 0..@lines.size { not @can_move_up(lock) }
}

// The backlog can spare one of the ready tasks.
internal spec fn Scheduler.is_backlog_ahead(self) -> Bool {
  @backlog.queued.size == 0 or @backlog.queued.size < @ready_tasks().size
}

// The task has no buffer, and no lock but its ancestors', which are all lower than this one.
spec fn Scheduler.asks_for_higher_lock(self, task: Int, lock: Int) -> Bool {
  @records.get(task)?.buffer == no_buffer
    and @lock_of(task) is none
    and is_above_ancestors(@tree, @locks, task, lock)
}

// The task has no buffer, and wants exclusive the lock that it has shared.
spec fn Scheduler.asks_for_upgrade(self, task: Int, lock: Int, mode: LockMode) -> Bool {
  @records.get(task)?.buffer == no_buffer
    and @lock_of(task) == Stake { lock, mode: :shared }
    and mode is :exclusive
}

// The running step hasn't spawned, and could ask for an upgrade that no other task is waiting for.
internal spec fn Scheduler.would_accept_upgrade(self) -> Bool {
  @spawned.children == 0
    and @lock_of(@running) is some(hold)
    and @asks_for_upgrade(@running, hold.lock, :exclusive)
    and not @is_being_upgraded(hold.lock)
}

spec fn Scheduler.is_being_upgraded(self, lock: Int) -> Bool {
  any task, hold in @locks.holds { hold?.lock == lock and @locks.waits[task] is not none }
}

// The task has gone behind the ready tasks with its lock exclusive, if it was the only holder.
// Otherwise it still has the lock shared, and waits ahead of the whole line.
spec fn is_upgraded_or_first(before: Scheduler, after: Scheduler, task: u16, lock: Int) -> Bool {
  stake = Stake { lock, mode: :exclusive }
  if before.locks.has_other_holder(lock, task) {
    after.lock_of(task) == before.lock_of(task)
      and after.awaited_lock(task) == stake
      and after.line(lock) == [task] + before.line(lock)
  } else {
    after.lock_of(task) == stake and after.ready_tasks() == before.ready_tasks() + [task]
  }
}

spec fn is_above_ancestors(tree: Tree, locks: LockTable, task: Int, lock: Int) -> Bool {
  opaque

  every holder, each in locks.holds {
    if each is some(hold) and tree.descends_from(task, holder) { hold.lock < lock }
  }
}

// A task's level stands for all the locks that it and its ancestors hold.
proof fn level_is_highest(tree: Tree, locks: LockTable, task: Int, lock: Int) {
  require are_locks_ordered(tree.nodes, locks), tree.nodes.size == locks.levels.size, lock >= 0
  require 0 <= task < tree.nodes.size, tree.nodes[task].is_live(), locks.waits[task] is none
  require every other, node in tree.nodes { node.children == 0 or locks.waits[other] is none }
  decreases tree.rank(task)

  claim (lock >= locks.levels[task]) == is_above_ancestors(tree, locks, task, lock)

  parent = tree.nodes[task].parent
  unfold is_above_ancestors(tree, locks, task, lock)
  if parent != no_task {
    parent_is_older(tree, task)
    level_is_highest(tree, locks, parent, lock)
  }
}

// With no task ready, each line's first task has a holder in its way. That one isn't waiting for an
// upgrade, since it would be first itself.
proof fn awaited_locks_are_held(scheduler: Scheduler) {
  require scheduler.is_sound(), scheduler.ready_tasks() == []
  claim scheduler.has_served_all()
  claim every each in scheduler.locks.waits {
    if each is some(wait) { scheduler.locks.has_working_holder(wait.lock) }
  }

  has_none(scheduler.backlog)
  prove scheduler.has_served_all()
  prove every lock, line in scheduler.lines {
    if line.first != no_task { scheduler.locks.has_working_holder(lock) }
  } by {
    prove scheduler.awaited_lock(line.first)?.lock == lock
    prove not scheduler.can_move_up(lock)
    if scheduler.lock_of(line.first) is none {
      allows_if_open(scheduler.locks, u16(lock), :exclusive)
    } else {
      allows_upgrade_if_alone(scheduler.locks, line.first, u16(lock))
    }

    prove scheduler.locks.has_other_holder(lock, line.first)
  }
}

// If every task were joining or in line for a lock that's held, then there'd be no end to going
// from a parent to its child, and from a waiter to its lock's holder. But that only ever leads to a
// higher lock, or further down a tree.
proof fn not_all_await_locks(tree: Tree, locks: LockTable, task: Int) {
  require are_locks_ordered(tree.nodes, locks), tree.nodes.size == locks.levels.size
  require 0 <= task < tree.nodes.size
  require every node in tree.nodes { node.stage is not :joining or node.children > 0 }
  require every other, node in tree.nodes {
    (node.stage is :active) == (locks.waits[other] is not none)
  }

  require every each in locks.waits {
    if each is some(wait) { locks.has_working_holder(wait.lock) }
  }

  decreases (0xffff - locks.levels[task]) * 0x2_0000
    + if locks.waits[task] is none { tree.nodes.size - tree.rank(task) } else { 0x1_ffff }

  claim not tree.nodes[task].is_live()

  if not tree.nodes[task].is_live() { return }
  if locks.waits[task] is some(wait) {
    tasks = range_list(0, locks.holds.size)
    if tasks.find_where(other => locks.is_working_holder(other, wait.lock)) is some(holder) {
      not_all_await_locks(tree, locks, holder)
    }
  } else {
    has_child(tree, task)
    if tree.nodes.find_where(child => child.is_live() and child.parent == task) is some(child) {
      parent_is_older(tree, child)
      not_all_await_locks(tree, locks, child)
    }
  }
}
