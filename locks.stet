// Counts the tasks that hold each lock, and knows which lock each task holds or waits for.

import ./records { LockMode }

// All of a lock's holders have it in the same mode.
type Lock { holders: u16 = 0, mode: LockMode = :shared }

internal type Locks {
  internal readonly all: List<Lock>,
  // A task's level is one more than the number of the lock that it holds or waits for. With none of
  // its own it has its parent's level, and no_task's is 0. So a task may ask for the locks from its
  // level up. These are kept apart from the records, which have no room.
  internal readonly levels: List<u16>,
  // How many locks have a holder, and how many tasks are in line for one.
  internal readonly held: u16 = 0,
  internal readonly waiters: u16 = 0,
}

internal fn Locks.new(locks: u16, tasks: u16) -> Locks {
  Locks { all: List.filled(locks, Lock {}), levels: List.filled(Int(tasks) + 1, u16(0)) }
}

internal fn Locks.allows(self, lock: u16, mode: LockMode) -> Bool {
  @all[lock].holders == 0 or (mode is :shared and @all[lock].mode is :shared)
}

// With no locks every level stays 0, and it's quicker to leave them alone.
internal fn Locks.inherit(edit self, task: u16, parent: u16) {
  if not @all.is_empty() { @levels[task] = @levels[parent] }
}

internal fn Locks.ask(edit self, task: u16, lock: u16) {
  @levels[task] = lock + 1
  @waiters += 1
}

// Gives a task the lock that it has asked for.
internal fn Locks.grant(edit self, task: u16, mode: LockMode) {
  edit lock = @all[@levels[task] - 1]
  if lock.holders == 0 { @held += 1 }
  lock.holders += 1
  lock.mode = mode
  @waiters -= 1
}

// Returns the lock that the task held.
internal fn Locks.release(edit self, task: u16, parent: u16) -> u16 {
  lock = @levels[task] - 1
  @levels[task] = @levels[parent]
  @all[lock].holders -= 1
  if @all[lock].holders == 0 { @held -= 1 }
  lock
}

// Returns the lock that the task waited for.
internal fn Locks.withdraw(edit self, task: u16, parent: u16) -> u16 {
  lock = @levels[task] - 1
  @levels[task] = @levels[parent]
  @waiters -= 1
  lock
}
