// A queue of lock numbers, which has each at most once. It never allocates after it's made, and
// every operation takes constant time.

// This is never a lock's number, since there are at most this many.
const no_lock: u16 = 0xffff

internal type Backlog {
  // The lock that follows each one. The last has itself here, and one that isn't queued has
  // no_lock.
  next: List<u16>,
  first: u16 = no_lock,
  last: u16 = no_lock,
}

internal fn Backlog.new(locks: u16) -> Backlog { Backlog { next: List.filled(locks, no_lock) } }

// A lock that's queued already keeps its place.
internal fn Backlog.add(edit self, lock: u16) {
  if @next[lock] != no_lock { return }
  @next[lock] = lock
  if @first == no_lock { @first = lock } else { @next[@last] = lock }
  @last = lock
}

internal fn Backlog.pop(edit self) -> u16? {
  lock = @first
  if lock == no_lock { return none }
  @first = if lock == @last { no_lock } else { @next[lock] }
  @next[lock] = no_lock
  lock
}
