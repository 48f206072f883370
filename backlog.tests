type Number = u16 where it < 4
type Change = add(Number) | pop

test "a backlog behaves like a list with no repeats" (changes: List<Change>) {
  var backlog = Backlog.new(4), locks = List<u16>()
  for change in changes + List.filled(5, Change.pop) {
    match change {
      :add(lock) => {
        backlog.add(lock)
        if not locks.has(lock) { locks.push(lock) }
      }
      :pop => expect backlog.pop() == if locks.is_empty() { none } else { locks.remove(0) }
    }
  }
}
