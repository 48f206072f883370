// A step can run a second kernel with its own Task as that one's firmware. That's the only way for
// a step to hold two Tasks, and so to swap them.
import sim
import stackless { Event, Kernel, Limits, Next, StepTable, Task }
import tasks { StopReport }

const limits = Limits { commands: 4, records: 4, channels: 1 }

fn run_inner(edit inner: Kernel<Task>, edit task: Task) -> Next {
  _ = inner.dispatch(edit task)
  :go_on
}

fn trade(edit outer: Task, edit task: Task) -> Next {
  swap(edit outer, edit task)
  :go_on
}

fn swap_first_tasks() -> Event {
  var outer_table = StepTable<Kernel<Task>>.new(), inner_table = StepTable<Task>.new()
  outer_routine = outer_table.routine([run_inner])
  inner_routine = inner_table.routine([trade])
  var outer = Kernel.new(outer_table, limits), inner = Kernel.new(inner_table, limits)
  outer.submit(0, outer_routine)
  inner.submit(1, inner_routine)
  outer.dispatch(edit inner)
}

test "a step that swaps two kernels' first tasks panics" {
  sim.allow_panics(1)
  expect tasks.isolated(() => swap_first_tasks()) fails StopReport { .. }
}
