type Number = u16 where it < 5
type Side = left | right
type Change = push(Side, Number) | push_front(Side, Number) | pop(Side) | remove(Side, Number)

fn drained(queue: Queue, links: [Link]) -> List<u16> {
  var rest = queue, records = List<u16>()
  while rest.pop(links) is some(record) { records.push(record) }
  records
}

test "two queues that share their links behave like two lists" (changes: List<Change>) {
  var links = new_links(5), queues = [Queue {}; 2], lists = [List<u16>(), List<u16>()]
  for change in changes {
    match change {
      :push(side, record) => if not lists.any(list => list.has(record)) {
        queues[Int(side)].push(edit links, record)
        lists[Int(side)].push(record)
      }
      :push_front(side, record) => if not lists.any(list => list.has(record)) {
        queues[Int(side)].push_front(edit links, record)
        lists[Int(side)].insert(0, record)
      }
      :pop(side) => {
        expect queues[Int(side)].pop(links) == lists[Int(side)].first()
        if not lists[Int(side)].is_empty() { lists[Int(side)].remove(0) }
      }
      :remove(side, record) => if lists[Int(side)].has(record) {
        queues[Int(side)].remove(edit links, record)
        lists[Int(side)].retain(other => other != record)
      }
    }

    for side in 0..2 { expect drained(queues[side], links) == lists[side] }
  }
}

test "a record can leave from the front, the middle or the back" {
  var links = new_links(4), queue = Queue {}
  for record in 0..3 { queue.push(edit links, u16(record)) }
  leaving = each(0..3)
  queue.remove(edit links, u16(leaving))
  queue.push(edit links, 3)
  expect drained(queue, links) == [u16(0), 1, 2, 3].filter(record => record != leaving)
}
