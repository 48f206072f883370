import stackless { Kernel, Limits, Next, Routine, Step, StepTable, Task }
import ./helpers { Trail, note, outcomes, settle, split, transfers }

const limits = Limits { commands: 2, records: 4, channels: 1 }

fn count(edit trail: Trail, edit task: Task) -> Next { note(edit trail, edit task, "count", :done) }
fn erase(edit _trail: Trail, edit _task: Task) -> Next { :erase(0, 0) }
fn clean_up(edit trail: Trail, _task: Task) { trail.push("stopped") }

// What another table has in the place of `table.routine([erase])`, or beyond it.
type Difference = step | size | cleanup | position | table_name

fn foreign_routine(difference: Difference) -> Routine {
  var other = StepTable<Trail>.new(if difference is :table_name { "other" } else { "" })
  match difference {
    :step => other.routine([count])
    :size => other.routine([erase, erase])
    :cleanup => other.routine([erase], clean_up)
    :position => {
      _ = other.routine(List.filled(each(0, 1, 1000), erase(_, _)))
      other.routine([erase])
    }
    :table_name => other.routine([erase])
  }
}

test "a command with another table's routine is refused, and nothing runs in its place" {
  var table = StepTable<Trail>.new(), trail = Trail()
  own = table.routine([erase])
  var kernel = Kernel.new(table, limits)
  before = kernel.report()

  expect kernel.submit(0, foreign_routine(each(Difference.all))) fails :no_such_routine
  expect kernel.report() == before and settle(edit kernel, edit trail).is_empty()
  expect kernel.submit(0, own) succeeds
}

test "a child with another table's routine faults its command alone" {
  var table = StepTable<Trail>.new(), trail = Trail()
  _ = table.routine([erase])
  parent = table.routine([split(_, _, foreign_routine(each(Difference.all)), 1, 0)], clean_up)
  bystander = table.routine([count])
  var kernel = Kernel.new(table, limits)
  kernel.submit(0, parent, children: 1)
  kernel.submit(1, bystander)

  events = settle(edit kernel, edit trail)
  expect outcomes(events) == [(1, :succeeded), (0, :faulted(:no_such_routine))]
  expect transfers(events).is_empty() and trail == ["count 0", "stopped"]
}

test "a kernel doesn't have the routines that were added after its table was copied" {
  var table = StepTable<Trail>.new()
  shared = table.routine([count])
  var fork = copy table
  own = table.routine([erase])
  var kernel = Kernel.new(table, limits)

  expect kernel.submit(0, fork.routine([count])) fails :no_such_routine
  expect kernel.submit(0, table.routine([count])) fails :no_such_routine
  expect kernel.submit(0, shared) succeeds
  expect kernel.submit(1, own) succeeds
}

test "names tell apart tables that differ only in what's stored with their steps" {
  var left = StepTable<Trail>.new("left"), right = StepTable<Trail>.new("right")
  _ = left.routine([note(_, _, "erase", :erase(0, 0))])
  counting = right.routine([note(_, _, "count", :done)])
  var kernel = Kernel.new(left, limits)

  expect kernel.submit(0, counting) fails :no_such_routine
}

fn other_clean_up(edit trail: Trail, _task: Task) { trail.push("also stopped") }

// Adds two routines of three steps, and returns the second. A bit chooses each step and cleanup.
fn add_chosen(edit table: StepTable<Trail>, choices: u8) -> Routine {
  _ = add_routine(edit table, choices % 16)
  add_routine(edit table, choices / 16)
}

fn add_routine(edit table: StepTable<Trail>, bits: u8) -> Routine {
  var steps = List<Step<Trail>>()
  for at in 0..3 {
    steps.push(if (bits >> at) % 2 == 0 { count } else { erase })
  }

  table.routine(steps, if bits < 8 { clean_up } else { other_clean_up })
}

test "a routine is refused if any one step or cleanup differs, up to the end of that routine" (
  choices: u8,
) {
  var table = StepTable<Trail>.new(), other = StepTable<Trail>.new()
  own = add_chosen(edit table, choices)
  foreign = add_chosen(edit other, choices ^ (u8(1) << each(0..8)))
  var kernel = Kernel.new(table, limits)

  expect kernel.submit(0, foreign) fails :no_such_routine
  expect kernel.submit(0, own) succeeds
}
