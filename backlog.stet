// A queue of lock numbers, which has each at most once. It never allocates after it's made, and
// every operation takes constant time.

// This is never a lock's number, since there are at most this many.
const no_lock: u16 = 0xffff

internal type Backlog {
  // The lock that follows each one, or no_lock if it isn't queued. The last follows itself.
  internal readonly next: List<u16>,
  first: u16 = no_lock,
  last: u16 = no_lock,
  internal readonly queued: ProofOnly<List<u16>>,
}
  claim @next.size <= no_lock, is_chain(@queued, @next, @first, @last)

spec fn is_chain(queued: [u16], next: [u16], first: u16, last: u16) -> Bool {
  opaque

  (every lock in queued { lock < next.size and next[lock] != no_lock })
    and (every lock, following in next { following == no_lock or queued.has(lock) })
    and (every j in 0..queued.size {
      every i in 0..j { queued[i] != queued[j] }
    })
    and (every at in 1..queued.size { next[queued[at - 1]] == queued[at] })
    and if queued.size == 0 {
      first == no_lock
    } else {
      first == queued[0] and last == queued[queued.size - 1]
    }
}

internal spec fn Backlog.has(self, lock: Int) -> Bool {
  0 <= lock < @next.size and @next[lock] != no_lock
}

internal fn Backlog.new(locks: u16) -> Backlog {
  Backlog { next: List.filled(locks, no_lock), queued: proof_only([]) }
}

// A lock that's queued already keeps its place.
internal fn Backlog.add(edit self, lock: u16) {
  proved require lock < @next.size
  claim never panics
  claim @next.size == old @next.size
  claim @queued == if (old self).has(lock) { old @queued } else { old @queued + [lock] }
  claim every other in 0..@next.size { @has(other) == (other == lock or (old self).has(other)) }

  if @next[lock] != no_lock { return }
  @next[lock] = lock
  if @first == no_lock { @first = lock } else { @next[@last] = lock }
  @last = lock
  @queued = proof_only(@queued + [lock])
}

internal fn Backlog.pop(edit self) -> u16? {
  claim never panics
  claim @next.size == old @next.size
  claim if result is some(lock) {
    lock < @next.size and old @queued == [lock] + @queued
  } else {
    @queued == [] and identical(self, old self)
  }

  claim every other in 0..@next.size {
    @has(other) == (result != u16(other) and (old self).has(other))
  }

  lock = @first
  if lock == no_lock { return none }
  @first = if lock == @last { no_lock } else { @next[lock] }
  @next[lock] = no_lock
  @queued = proof_only(@queued[1..])
  lock
}

internal proof fn has_none(backlog: Backlog) {
  require backlog.queued.size == 0
  claim every lock in 0..backlog.next.size { not backlog.has(lock) }
}
