// Counts the tasks that hold each lock, and knows which lock each task holds or waits for.

import ./records { LockMode, LockRequest, no_task }

// All of a lock's holders have it in the same mode.
type Lock { holders: u16 = 0, mode: LockMode = :shared }

// A task's own lock, which it holds or is in line for. It's both while it waits for an upgrade.
internal spec data Stake { lock: Int, mode: LockMode }

internal type LockTable {
  internal readonly all: List<Lock>,
  // A task's level is one more than the number of the lock that it holds or waits for. With none of
  // its own it has its parent's level, and may ask for the locks from there up. no_task's is 0.
  // These are kept apart from the records, which have no room.
  internal readonly levels: List<u16>,
  // How many locks have a holder, and how many tasks are in line for one or for an upgrade.
  internal readonly held: u16 = 0,
  internal readonly waiters: u16 = 0,
  // What each task holds, and what each is in line for.
  internal readonly holds: ProofOnly<List<Stake?>>,
  internal readonly waits: ProofOnly<List<Stake?>>,
}
  claim 1 <= @levels.size <= 0x1_0000, @holds.size == @levels.size, @waits.size == @levels.size
  claim @all.size <= 0xffff, @levels[no_task] == 0, @holds[no_task] is none, @waits[no_task] is none
  claim do_stakes_fit(@all, @levels, @holds, @waits)
  claim are_holders_counted(@all, @holds), are_totaled(@all, @waits, @held, @waiters)

spec fn do_stakes_fit(all: [Lock], levels: [u16], holds: [Stake?], waits: [Stake?]) -> Bool {
  opaque

  holds.size == levels.size and waits.size == levels.size and every task, level in levels {
    level <= all.size
      and (if holds[task] is some(hold) {
        level == hold.lock + 1 and all.get(hold.lock)?.mode == hold.mode
      })
      and (if waits[task] is some(wait) {
        level == wait.lock + 1 > 0
          and (holds[task] is none or (holds[task]?.mode == :shared and wait.mode is :exclusive))
      })
  }
}

spec fn are_holders_counted(all: [Lock], holds: [Stake?]) -> Bool {
  opaque

  every number, lock in all {
    lock.holders == holds.count(hold => hold?.lock == number)
      and (lock.holders <= 1 or lock.mode is :shared)
  }
}

spec fn are_totaled(all: [Lock], waits: [Stake?], held: Int, waiters: Int) -> Bool {
  opaque

  held == all.count(lock => lock.holders > 0) and waiters == waits.count(wait => wait is not none)
}

internal fn LockTable.new(locks: u16, tasks: u16) -> LockTable {
  LockTable {
    all: List.filled(locks, Lock {}),
    levels: List.filled(Int(tasks) + 1, u16(0)),
    holds: proof_only(range_list(0, tasks + 1).map(_ => none)),
    waits: proof_only(range_list(0, tasks + 1).map(_ => none)),
  }
}

// No other holder is in the way of this request.
internal fn LockTable.allows(self, lock: u16, request: LockRequest) -> Bool {
  proved require lock < @all.size

  Lock { holders, mode } = @all[lock]
  match request {
    :shared => holders == 0 or mode is :shared
    :exclusive => holders == 0
    :upgrade => holders == 1
  }
}

// Whether the lock that a task holds is this one, and is shared.
internal fn LockTable.is_shared_by(self, holder: u16, lock: u16) -> Bool {
  proved require holder < @holds.size, @holds[holder] is not none, lock < @all.size
  claim result == (@holds[holder] == Stake { lock, mode: :shared })

  @levels[holder] == lock + 1 and @all[lock].mode is :shared
}

internal spec fn LockTable.has_no_stake(self, task: Int) -> Bool {
  no_task < task < @levels.size and @holds[task] is none and @waits[task] is none
}

// The task waits for nothing. It has this lock shared if it's to upgrade, and otherwise has none.
internal spec fn LockTable.suits_hold(self, task: Int, lock: Int, request: LockRequest) -> Bool {
  no_task < task < @levels.size
    and @waits[task] is none
    and @holds[task] == if request is :upgrade { Stake { lock, mode: :shared } } else { none }
}

// What a task has asked of the lock that it's in line for.
internal spec fn LockTable.request_of(self, task: Int) -> LockRequest? {
  if not 0 <= task < @waits.size { return none }
  wait = try @waits[task]
  if @holds[task] is not none { return :upgrade }
  if wait.mode is :shared { :shared } else { :exclusive }
}

// Gives a task its parent's level. With no locks every level stays 0, and it's quicker to leave
// them alone.
internal fn LockTable.inherit(edit self, task: u16, parent: u16) {
  proved require @has_no_stake(task), parent < @levels.size
  claim never panics
  claim @levels == (old @levels).with_item_at(task, (old @levels)[parent])

  if not @all.is_empty() { @levels[task] = @levels[parent] }
}

internal fn LockTable.ask(edit self, task: u16, lock: u16, request: LockRequest) {
  proved require @suits_hold(task, lock, request), lock < @all.size
  claim never panics

  @levels[task] = lock + 1
  @waiters += 1
  @waits = proof_only(@waits.with_item_at(task, Stake { lock, mode: request.mode }))
}

// Gives a task the lock or the upgrade that it has asked for.
internal fn LockTable.grant(edit self, task: u16, number: u16, request: LockRequest) {
  proved require @request_of(task) == request, @waits[task]?.lock == number
  proved require number < @all.size, @allows(number, request)
  claim never panics
  claim every other, lock in old @all { other == number or @all[other] == lock }
  claim @all.size == old @all.size, @levels == old @levels
  claim @holds == (old @holds).with_item_at(task, (old @waits)[task])
  claim @waits == (old @waits).with_item_at(task, none)

  edit lock = @all[number]
  if lock.holders == 0 { @held += 1 }
  lock.holders = if request is :shared { lock.holders + 1 } else { 1 }
  lock.mode = request.mode
  @waiters -= 1
  @holds = proof_only(@holds.with_item_at(task, @waits[task]))
  @waits = proof_only(@waits.with_item_at(task, none))
}

// Returns the lock that the task held.
internal fn LockTable.release(edit self, task: u16, parent: u16) -> u16 {
  proved require task < @holds.size, @holds[task] is not none, parent < @levels.size
  proved require @waits[task] is none
  claim never panics
  claim (old @holds)[task]?.lock == result, result < @all.size

  lock = @levels[task] - 1
  @levels[task] = @levels[parent]
  @all[lock].holders -= 1
  if @all[lock].holders == 0 { @held -= 1 }
  @holds = proof_only(@holds.with_item_at(task, none))
  lock
}

// Takes back a task's request, and returns the lock that it was for. The task keeps its level.
internal fn LockTable.withdraw(edit self, task: u16) -> u16 {
  proved require task < @waits.size, @waits[task] is not none
  claim never panics
  claim (old @waits)[task]?.lock == result, result < @all.size

  lock = @levels[task] - 1
  @waiters -= 1
  @waits = proof_only(@waits.with_item_at(task, none))
  lock
}

internal spec fn LockTable.could_grant(self, task: Int, lock: Int) -> Bool {
  0 <= task < @waits.size
    and 0 <= lock < @all.size
    and @waits[task] is some(wait)
    and wait.lock == lock
    and (@all[lock].holders == Int(@holds[task] is not none)
      or (wait.mode is :shared and @all[lock].mode is :shared))
}

// No holder of the lock is in the way of a task that wants it in this mode.
internal spec fn LockTable.is_open(self, lock: Int, mode: LockMode) -> Bool {
  every each in @holds {
    if each is some(hold) and hold.lock == lock { hold.mode is :shared and mode is :shared }
  }
}

internal proof fn allows_if_open(locks: LockTable, lock: u16, request: LockRequest) {
  require lock < locks.all.size, request is not :upgrade
  claim locks.allows(lock, request) == locks.is_open(lock, request.mode)
}

internal spec fn LockTable.is_held(self, lock: Int) -> Bool {
  any hold in @holds { hold?.lock == lock }
}

internal spec fn LockTable.has_other_holder(self, lock: Int, task: Int) -> Bool {
  any other, hold in @holds { other != task and hold?.lock == lock }
}

internal proof fn allows_upgrade_if_alone(locks: LockTable, task: Int, lock: u16) {
  require 0 <= task < locks.holds.size, locks.holds[task]?.lock == lock, lock < locks.all.size
  claim locks.allows(lock, :upgrade) == not locks.has_other_holder(lock, task)
}

// The task holds the lock, and isn't waiting to upgrade it.
internal spec fn LockTable.is_working_holder(self, task: Int, lock: Int) -> Bool {
  0 <= task < @holds.size and @holds[task]?.lock == lock and @waits[task] is none
}

internal spec fn LockTable.has_working_holder(self, lock: Int) -> Bool {
  any task in 0..@holds.size { @is_working_holder(task, lock) }
}

internal spec fn LockTable.count_held(self) -> Int {
  range_list(0, @all.size).count(lock => @is_held(lock))
}

internal proof fn totals_are_right(locks: LockTable) {
  claim locks.held == locks.count_held()
  claim locks.waiters == locks.waits.count(wait => wait is not none)

  prove every number, lock in locks.all { (lock.holders > 0) == locks.is_held(number) }
}

internal proof fn none_held(locks: LockTable) {
  require every hold in locks.holds { hold is none }
  claim locks.held == 0
}

// While a task holds a lock, even if it's waiting to upgrade it, no other holds it exclusive. So
// an exclusive lock has one holder.
internal proof fn no_other_writer(locks: LockTable, holder: Int, lock: Int) {
  require 0 <= holder < locks.holds.size, locks.holds[holder]?.lock == lock
  claim every task, hold in locks.holds {
    task == holder or hold != Stake { lock, mode: :exclusive }
  }
}
