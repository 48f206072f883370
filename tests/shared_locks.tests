import stackless { Kernel, Limits, Step, StepTable }
import ./helpers { Trail, note, outcomes, settle }
import ./lock_helpers { lock_limits, readers_and_writer }

test "shared requests get in together, but never pass an exclusive one" {
  var rig = readers_and_writer()
  expect rig.run(until: 100us) == [] and rig.held_and_waiting() == (2, 3)
  expect rig.times() == [3000us, 3000us, 6000us, 9000us, 9000us, 3000us]
}

test "the longest line of shared requests gets in before a dispatch is idle, and in order" {
  var table = StepTable<Trail>.new(), trail = Trail()
  (locks, lock) = each((u16(4), 0), (u16(0xffff), 0xfffe))
  erase: Step<Trail> = note(_, _, "erase", :erase(0, 0))
  writer = table.routine([note(_, _, "lock", :take_lock(lock, :exclusive)), erase])
  reader = table.routine([note(_, _, "lock", :take_lock(lock, :shared)), erase])
  limits = Limits { ..lock_limits, commands: 0xffff, records: 0xffff, locks }
  var kernel = Kernel.new(table, limits)
  for id in 0..0xffff {
    kernel.submit(id, if id == 0 { writer } else { reader })
  }

  expect outcomes(settle(edit kernel, edit trail)) == [] and kernel.report().lock_waiters == 0xfffe

  _ = kernel.finish_transfer(0)
  expect outcomes(settle(edit kernel, edit trail)) == [(0, :succeeded)]
  report = kernel.report()
  expect (report.held_locks, report.lock_waiters, report.blocked_commands) == (1, 0, 0xfffe)

  for id in 1..0xffff {
    _ = kernel.finish_transfer(0)
    expect outcomes(settle(edit kernel, edit trail)) == [(u16(id), :succeeded)]
  }

  expect kernel.report().held_locks == 0
}
