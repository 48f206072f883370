// A step can run a second kernel with its own Task as that one's firmware. That's the only way for
// a step to hold two Tasks, and so to swap them.
import runtime
import sim
import stackless { Fault, Kernel, Limits, Next, Step, StepTable, Task }
import tasks

const limits = Limits { commands: 4, records: 4, channels: 1 }

fn erase<Firmware>(edit _firmware: Firmware, edit _task: Task) -> Next { :erase(0, 0) }

fn run_inner(edit inner: Kernel<Task>, edit task: Task) -> Next {
  while inner.dispatch(edit task) is not :idle {}
  :go_on
}

// With no `next`, the step faults.
fn trade(edit outer: Task, edit task: Task, swaps: Int, next: Next?) -> Next {
  for _ in 0..swaps { swap(edit outer, edit task) }
  next else fail Fault.no_such_step
}

// The erases come first, so their number decides which record the routine's task gets.
fn busy_kernel<Firmware>(take step: Step<Firmware>, erases: Int) -> Kernel<Firmware> {
  var table = StepTable<Firmware>.new()
  eraser = table.routine([erase<Firmware>(_, _)])
  routine = table.routine([step])
  var kernel = Kernel.new(table, limits)
  for id in 0..erases { kernel.submit(id, eraser) }
  kernel.submit(erases, routine)
  kernel
}

// Returns how many interrupts the outer kernel takes once its inner one has run.
fn run_nested(outer_erases: Int, inner_erases: Int, swaps: Int, next: Next?) -> Int {
  var outer = busy_kernel<Kernel<Task>>(run_inner, outer_erases)
  var inner = busy_kernel<Task>(trade(_, _, swaps, next), inner_erases)
  while outer.dispatch(edit inner) is not :idle {}

  var interrupts = 0
  loop {
    _ = outer.finish_transfer(0) catch _ { return interrupts }
    interrupts += 1
  }
}

fn panic_message(work: concurrent fn() -> Int) -> Text? {
  sim.allow_panics(1)
  _ = tasks.isolated(f: work) catch _ { return runtime.last_stop()?.message }
  none
}

const swap_message = "a step keeps the task that it was given"

test "a step that swaps two kernels' first tasks panics" {
  expect panic_message(() => run_nested(0, 0, swaps: 1, next: :go_on)) == swap_message
}

test "a kernel keeps its own transfers, or else panics, whichever tasks are swapped" {
  outer = each(0..3)
  inner = each(0..3)
  swaps = each(0..3)
  next: Next? = each(none, :go_on, :done, :erase(0, 0))
  if swaps == 1 {
    expect panic_message(() => run_nested(outer, inner, swaps, next)) == swap_message
  } else {
    expect run_nested(outer, inner, swaps, next) == outer
  }
}
