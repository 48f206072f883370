import stackless { Kernel, Limits, LockMode, Next, Routine, Step, StepTable, Task }
import ./helpers { Trail, ask, take_buffer }
import ./lock_helpers {
  erase, fault_of, lock, locked_erase, routine, spawn_children, submit_all, unlock,
}

test "a parent keeps its lock while its children take turns at a higher one" {
  var table = StepTable<Trail>.new()
  child = locked_erase(edit table, 2, :exclusive)
  parent = routine(edit table, [lock(1, :exclusive), spawn_children(_, _, [child, child])])
  other = locked_erase(edit table, 1, :shared)
  var rig = submit_all(table, [parent, other])
  expect rig.times() == [6000us, 9000us]
}

test "a child's lock has to be higher than its parent's, whatever the modes" {
  var table = StepTable<Trail>.new()
  child = locked_erase(edit table, each(0, 1), each(LockMode.all))
  parent = routine(edit table, [lock(1, each(LockMode.all)), spawn_children(_, _, [child, child])])
  other = locked_erase(edit table, 1, :shared)
  var rig = submit_all(table, [parent, other])
  expect rig.run() == [(0, :faulted(:out_of_order), 0us), (1, :succeeded, 3000us)]
}

test "a number outside the limits is no such lock, even if it's also out of order" {
  first = each(Next.go_on, Next.take_buffer, Next.take_lock(2, :shared))
  second = lock(each(4, -1, 0xffff, 0x1_0000, Int.min_value()), each(LockMode.all))
  expect fault_of(StepTable.new(), [ask(_, _, first), second]) == :no_such_lock
}

test "a kernel has no locks unless its limits say so" {
  var table = StepTable<Trail>.new(), trail = Trail()
  command = locked_erase(edit table, 0, :shared)
  var kernel = Kernel.new(table, Limits { commands: 1, records: 1 })
  kernel.submit(0, command)
  expect kernel.dispatch(edit trail) == :faulted(0, :no_such_lock)
}

test "a task that has a lock or a buffer may not ask for a lock, but for an upgrade" {
  var table = StepTable<Trail>.new()
  mode = each(LockMode.all)
  request = lock(3, mode)
  child = routine(edit table, [request])
  expect fault_of(table, [lock(2, :shared), request]) == :out_of_order
  expect fault_of(table, [lock(3, :shared), request])
    == if mode is :exclusive { none } else { :out_of_order }
  expect fault_of(table, [take_buffer, request]) == :out_of_order
  expect fault_of(table, [take_buffer, spawn_children(_, _, [child])]) == :out_of_order
}

fn spawn_then(edit _trail: Trail, edit task: Task, child: Routine, next: Next) -> Next {
  task.spawn(child, children: 1)
  next
}

test "a grandparent's lock counts, though the parent has none" {
  var table = StepTable<Trail>.new()
  number = each(0..4)
  grandchild = routine(edit table, [lock(number, :shared)])
  child = routine(edit table, [spawn_children(_, _, [grandchild])])
  fault = fault_of(table, [lock(2, :shared), spawn_then(_, _, child, :join)])
  expect fault == if number == 3 { none } else { :out_of_order }
}

test "spawning without joining comes before a lock's faults" {
  var table = StepTable<Trail>.new()
  child = routine(edit table, [])
  request = Next.take_lock(each(0, 4), :shared)
  expect fault_of(table, [take_buffer, spawn_then(_, _, child, request)]) == :not_joined
}

test "a task that gets a free lock goes behind the ready tasks, and is never blocked" {
  var table = StepTable<Trail>.new()
  locker = routine(edit table, [lock(0, each(LockMode.all))])
  other = routine(edit table, [])
  var rig = submit_all(table, [locker, other])
  expect rig.run() == [(1, :succeeded, 0us), (0, :succeeded, 0us)]
  expect rig.kernel.report().peak_bytes_per_blocked_command == 0
}

test "a task gives up its lock however it ends" {
  var table = StepTable<Trail>.new()
  last = each(Next.go_on, Next.done, Next.failed, Next.erase(8, 0))
  holder = routine(edit table, [lock(0, :exclusive), erase, ask(_, _, last)])
  waiter = locked_erase(edit table, 0, :exclusive)
  var rig = submit_all(table, [holder, waiter])
  expect rig.run()[1] == (1, :succeeded, 6000us)
}

test "an end wakes the buffer's waiter, then the lock's, and then the parent" {
  var table = StepTable<Trail>.new()
  child = routine(edit table, [lock(0, :exclusive), take_buffer, ask(_, _, :read(0, 0))])
  parent = routine(edit table, [spawn_children(_, _, [child]), erase])
  hoarder = routine(edit table, [take_buffer, ask(_, _, :erase(7, 0))])
  lock_waiter = locked_erase(edit table, 0, each(LockMode.all))
  buffer_waiter = routine(edit table, [take_buffer, erase])
  var rig = submit_all(table, [parent, hoarder])
  expect rig.run(until: 10us) == []
  rig.kernel.submit(2, lock_waiter)
  rig.kernel.submit(3, buffer_waiter)
  expect rig.times() == [3060us, 3000us, 3060us, 3060us]
  expect rig.firmware == ["3.0 erases", "2.0 erases", "0.0 erases"]
}

fn read_own_channel(edit _trail: Trail, edit task: Task) -> Next { :read(task.command, 0) }

fn unlock_and_program(edit _trail: Trail, edit task: Task) -> Next {
  task.release_lock()
  :program(task.command, 1)
}

test "a step can give up its lock early, and keep its buffer" {
  var table = StepTable<Trail>.new()
  move =
    routine(edit table, [lock(0, :exclusive), take_buffer, read_own_channel, unlock_and_program])
  var rig = submit_all(table, [move, move])
  expect rig.times() == [660us, 720us]
}

fn start_over(edit _trail: Trail, edit task: Task) -> Next {
  task.release_lock()
  task.release_buffer()
  :take_lock(0, :exclusive)
}

test "a task that has given up its lock and its buffer is bound only by its ancestors' locks" {
  var table = StepTable<Trail>.new()
  steps: List<Step<Trail>> = [lock(2, each(LockMode.all)), take_buffer, start_over]
  child = routine(edit table, steps)
  expect fault_of(table, steps) is none
  expect fault_of(table, [lock(1, :shared), spawn_children(_, _, [child])]) == :out_of_order
}

fn spawn_and_unlock(edit trail: Trail, edit task: Task, child: Routine, catches: Bool) -> Next {
  task.spawn(child, [1, 0, 0])
  task.release_lock() catch fault {
    if not catches { fail fault }
    trail.push(fault.name)
  }

  :join
}

test "a lock can't be given up by a task that has none of its own, or after a spawn" {
  var table = StepTable<Trail>.new()
  take_lock = lock(0, each(LockMode.all))
  unlocker = routine(edit table, [unlock])
  idler = routine(edit table, [])
  expect fault_of(table, [unlock]) == :cannot_release_lock
  expect fault_of(table, [take_lock, unlock, unlock]) == :cannot_release_lock
  expect fault_of(table, [take_lock, spawn_children(_, _, [unlocker])]) == :cannot_release_lock
  expect fault_of(table, [take_lock, spawn_and_unlock(_, _, idler, false)]) == :cannot_release_lock
}

test "a step that catches that failure still has its lock while its child works" {
  var table = StepTable<Trail>.new()
  child = routine(edit table, [erase])
  parent = routine(edit table, [lock(0, :exclusive), spawn_and_unlock(_, _, child, true)])
  other = locked_erase(edit table, 0, :shared)
  var rig = submit_all(table, [parent, other])
  expect rig.run(until: 100us) == [] and rig.held_and_waiting() == (1, 1)
  expect rig.firmware == ["cannot_release_lock", "0.1 erases"]
  expect rig.times() == [3000us, 6000us]
}
