// Queues of record or buffer numbers. Their links are in a table that queues share, so one needs no
// memory of its own, and every operation takes constant time.

// A record's neighbors in the queue that it's in. Nothing reads the first record's `previous` or
// the last one's `next`, so those are left stale, and `pop` doesn't have to touch a second record.
internal type Link { previous: u16 = 0, next: u16 = 0 }

// A record may be in only one of the queues that share a table. An empty queue's ends are stale.
internal type Queue { first: u16 = 0, last: u16 = 0, internal readonly size: u16 = 0 }

internal fn new_links(records: Size) -> List<Link> { List.filled(records, Link {}) }

internal fn Queue.new() -> Queue { Queue {} }

internal fn Queue.push(edit self, edit links: [Link], record: u16) {
  if @size == 0 { @first = record } else { links[@last].next = record }
  links[record].previous = @last
  @last = record
  @size += 1
}

internal fn Queue.push_front(edit self, edit links: [Link], record: u16) {
  if @size == 0 { @last = record } else { links[@first].previous = record }
  links[record].next = @first
  @first = record
  @size += 1
}

internal fn Queue.pop(edit self, links: [Link]) -> u16? {
  if @size == 0 { return none }
  record = @first
  @first = links[record].next
  @size -= 1
  record
}

// The record has to be in this queue.
internal fn Queue.remove(edit self, edit links: [Link], record: u16) {
  Link { previous, next } = links[record]
  if record == @first { @first = next } else { links[previous].next = next }
  if record == @last { @last = previous } else { links[next].previous = previous }
  @size -= 1
}
