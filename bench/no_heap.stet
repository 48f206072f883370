// This program is only here for its claims. Whether a dispatch allocates or ends depends on the
// firmware's steps, so it can only be checked in a program. This one's step and cleanup can make
// each call on their task, and the step can return anything.

import stackless { Event, Kernel, Limits, Next, Routine, Saved, StepTable, Task, Transfer }

pub data Order {
  child: (Routine, Saved, Size)?,
  releases: Bool,
  unlocks: Bool,
  reads_buffer: Bool,
  position: Int?,
  next: Next,
}

fn obey(edit order: Order, edit task: Task) -> Next {
  if order.child is some((routine, saved, children)) { task.spawn(routine, saved, children) }
  if order.releases { task.release_buffer() }
  if order.unlocks { task.release_lock() }
  order.unlocks = not task.can_upgrade()
  if order.position is some(position) { task.go_to(position) }
  if order.reads_buffer { _ = task.buffer().first() }
  order.next
}

fn clean_up(edit order: Order, task: Task) {
  order.reads_buffer = not task.is_canceled() and not task.has_faulted()
}

pub fn dispatch(edit kernel: Kernel<Order>, edit order: Order) -> Event {
  claim terminates
  claim never allocates
  claim never frees

  kernel.dispatch(edit order)
}

pub fn submit(edit kernel: Kernel<Order>, id: Int, routine: Routine, saved: Saved, children: Size) {
  claim terminates
  claim never allocates
  claim never frees

  kernel.submit(id, routine, saved, children)
}

pub fn finish_transfer(edit kernel: Kernel<Order>, channel: Int, is_ok: Bool) -> Transfer? {
  claim terminates
  claim never allocates
  claim never frees

  kernel.finish_transfer(channel, is_ok)
}

pub fn abort(edit kernel: Kernel<Order>, id: Int) -> Bool {
  claim terminates
  claim never allocates
  claim never frees

  kernel.abort(id)
}

fn main() {
  var table = StepTable<Order>.new()
  routine = table.routine([obey], clean_up)
  var kernel = Kernel.new(table, Limits { commands: 1, records: 1, channels: 1 })
  var order = Order {
    child: none,
    releases: false,
    unlocks: false,
    reads_buffer: false,
    position: none,
    next: :erase(0, 0),
  }

  submit(edit kernel, 0, routine, [0; 3], 0)
  _ = dispatch(edit kernel, edit order)
  _ = abort(edit kernel, 0)
  _ = finish_transfer(edit kernel, 0, true)
}
