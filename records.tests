type Number = u16 where 1 <= it <= 5
type Side = left | right

type Change =
  | push(Side, Number)
  | push_front(Number)
  | pop(Side)
  | remove(Side, Number)
  | make_ready(Number)
  | run

fn drained(queue: WaitQueue, records: [Record]) -> List<u16> {
  var rest = queue, tasks = List<u16>()
  while rest.pop(records) is some(task) { tasks.push(task) }
  tasks
}

fn pop_front(edit tasks: List<u16>) -> u16? {
  if tasks.is_empty() { none } else { tasks.remove(0) }
}

test "queues that share their records behave like lists" (changes: List<Change>) {
  var records = List.filled(6, Record {}), ready = ReadyQueue {}, ready_list = List<u16>()
  var queues = [WaitQueue {}; 2], lists = [List<u16>(), List<u16>()]
  for change in changes {
    queued = ready_list + lists[0] + lists[1]
    match change {
      :push(side, task) => if not queued.has(task) {
        queues[Int(side)].push(edit records, task, label: u16(Int(side)))
        lists[Int(side)].push(task)
      }
      // Only the left queue's label is the default one.
      :push_front(task) => if not queued.has(task) {
        queues[0].push_front(edit records, task)
        lists[0].insert(0, task)
      }
      :pop(side) => expect queues[Int(side)].pop(records) == pop_front(edit lists[Int(side)])
      :remove(side, task) => if lists[Int(side)].has(task) {
        queues[Int(side)].remove(edit records, task)
        lists[Int(side)].retain(other => other != task)
      }
      :make_ready(task) => if not queued.has(task) {
        ready.push(edit records, task)
        ready_list.push(task)
      }
      :run => expect ready.pop(edit records) == pop_front(edit ready_list)
    }

    for side, queue in queues {
      expect drained(queue, records) == lists[side]
      expect queue.last == (lists[side].last() else no_task)
      expect queue.last == no_task or records[queue.last].next == side
    }
  }
}

test "a task can leave from the front, the middle or the back" {
  var records = List.filled(5, Record {}), queue = WaitQueue {}
  for task in 1..=3 { queue.push(edit records, u16(task)) }
  leaving = each(1..=3)
  queue.remove(edit records, u16(leaving))
  queue.push(edit records, 4)
  expect drained(queue, records) == [u16(1), 2, 3, 4].filter(task => task != leaving)
}
