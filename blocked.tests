test "a command is blocked only while all of its tasks wait, up to the most that it can have" {
  count = each(u16(1), 2, 0xffff)
  var blocked = Blocked(), tasks = TaskCount(1)
  tasks.add_runnable(count - 1)
  for _ in 1..count { blocked.count_wait(edit tasks) }
  expect blocked == Blocked()

  blocked.count_wait(edit tasks)
  expect blocked.commands() == 1 and blocked.records() == count

  blocked.count_wake(edit tasks)
  expect blocked.commands() == 0 and blocked.records() == 0 and blocked.peak_records() == count
}

test "every record can belong to a blocked command of its own" {
  var blocked = Blocked(), commands = List.filled(0xffff, TaskCount(1))
  for edit tasks in commands { blocked.count_wait(edit tasks) }
  expect (blocked.commands(), blocked.records(), blocked.peak_records()) == (0xffff, 0xffff, 1)
}

test "the end of the last runnable task blocks its command, without that task's record" {
  var blocked = Blocked(), tasks = TaskCount(3)
  for _ in 0..2 { blocked.count_wait(edit tasks) }
  blocked.count_end(edit tasks)
  expect (blocked.commands(), blocked.records(), blocked.peak_records()) == (1, 2, 2)
}
