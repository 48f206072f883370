// This file is only here for its proofs, and the package's users can't import it.
//
// What a dispatch costs depends on the firmware's steps, so that can't be claimed of `dispatch`
// itself. It's claimed here, of a step that can make each call on its task and return anything. The
// prover's "steps" count turns of loops and long copies, so 0 means straight-line code.

import cost
import ./stackless { Event, Kernel, Next, Routine, Saved, Task, Transfer }

pub data Order {
  child: (Routine, Saved, Size)?,
  releases: Bool,
  reads_buffer: Bool,
  position: Int?,
  next: Next,
}

fn obey(edit order: Order, edit task: Task) -> Next {
  if order.child is some((routine, saved, children)) { task.spawn(routine, saved, children) }
  if order.releases { task.release_buffer() }
  if order.position is some(position) { task.go_to(position) }
  if order.reads_buffer { _ = task.buffer().first() }
  order.next
}

pub fn dispatch(edit kernel: Kernel<Order>, edit order: Order) -> Event {
  claim cost.steps() == 0
  claim never allocates
  claim never frees

  kernel.dispatch_through(
    edit order,
    (_, edit state, edit task) => obey(edit state, edit task),
    (_, edit _state, _) => {},
  )
}

pub fn submit(edit kernel: Kernel<Order>, id: Int, routine: Routine, saved: Saved, children: Size) {
  claim cost.steps() == 0
  claim never allocates
  claim never frees

  kernel.submit(id, routine, saved, children)
}

pub fn finish_transfer(edit kernel: Kernel<Order>, channel: Int, is_ok: Bool) -> Transfer? {
  claim cost.steps() == 0
  claim never allocates
  claim never frees

  kernel.finish_transfer(channel, is_ok)
}

pub fn abort(edit kernel: Kernel<Order>, id: Int) -> Bool {
  claim terminates
  claim never allocates
  claim never frees

  kernel.abort(id)
}
