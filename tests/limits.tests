import sim
import stackless { Kernel, Limits, Next, StepTable, Task }
import ./helpers { Trail, note, outcomes, settle, take_buffer, transfers }

test "the last step of a full table reaches the last channel, for the last id" {
  var table = StepTable<Trail>.new(), trail = Trail()
  _ = table.routine(List.filled(0xffff - 2, take_buffer(_, _)))
  last = table.routine([note(_, _, "last", :erase(0xfffe, 0xffff_ffff))])
  var kernel = Kernel.new(table, Limits { commands: 0xffff, records: 1, channels: 0xffff })
  kernel.submit(0xfffe, last)

  [transfer] = transfers(settle(edit kernel, edit trail)) else panic("the erase didn't start")
  expect (transfer.channel, transfer.page, transfer.command) == (0xfffe, 0xffff_ffff, 0xfffe)
  expect kernel.finish_transfer(0xfffe) is none
  expect outcomes(settle(edit kernel, edit trail)) == [(0xfffe, :succeeded)]
}

fn add_all(edit total: Int, edit _task: Task, numbers: [Int]) -> Next {
  total += numbers.sum()
  :go_on
}

fn subtract_all(edit total: Int, _task: Task, numbers: [Int]) { total -= numbers.sum() }

// The step in bench/no_heap.stet has nothing stored with it.
test "a dispatch doesn't copy what's stored with a step or a cleanup" {
  var table = StepTable<Int>.new(), total = 0
  routine = table.routine([add_all(_, _, [10, 20])], subtract_all(_, _, [1, 2]))
  var kernel = Kernel.new(table, Limits { commands: 2, records: 2 })
  kernel.submit(0, routine)
  kernel.submit(1, routine)
  expect kernel.abort(1)

  expect sim.bytes_allocated(() => {
    while kernel.dispatch(edit total) is not :idle {}
  }) == 0

  expect total == 27
}
