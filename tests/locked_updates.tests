import stackless { Limits, Next, Outcome, StepTable, Task }
import ./helpers { take_buffer }
import ./lock_helpers { lock_limits }
import ./rig { Rig, quick_steps }

const counters = 16

// Each counter has a lock, and a channel on which the map names its page.
data Drive { map: [u32; counters] = [0; counters], newest: u32 = 0, total: Int = 0 }

fn lock(edit _drive: Drive, edit task: Task) -> Next { :take_lock(task.saved[0], :exclusive) }

fn read(edit drive: Drive, edit task: Task) -> Next {
  :read(task.saved[0], drive.map[task.saved[0]])
}

// An erased page has a count of 0.
fn count_in(task: Task) -> u32 { ~task.buffer().load_le32(0) }

fn rewrite(edit drive: Drive, edit task: Task) -> Next {
  count = count_in(task) + 1
  task.buffer().store_le32(0, ~count)
  drive.newest += 1
  task.saved[1] = drive.newest
  :program(task.saved[0], drive.newest)
}

fn remap(edit drive: Drive, edit task: Task) -> Next {
  drive.map[task.saved[0]] = task.saved[1]
  :done
}

fn add_to_total(edit drive: Drive, edit task: Task) -> Next {
  drive.total += count_in(task)
  :done
}

test "updates of one page take turns, and none is lost" {
  var table = StepTable<Drive>.new()
  update = table.routine([lock, take_buffer, read, rewrite, remap])
  check = table.routine([take_buffer, read, add_to_total])
  var rig = Rig.new(table, Drive {}, lock_limits, quick_steps)
  for id in 0..3 { rig.kernel.submit(id, update) }
  expect rig.run(until: 100us) == [] and rig.held_and_waiting() == (1, 2)
  expect rig.kernel.report().blocked_commands == 3 and rig.kernel.report().free_buffers == 1
  expect rig.times() == [660us, 1320us, 1980us]

  rig.kernel.submit(0, check)
  expect rig.times() == [2040us] and rig.firmware.total == 3
}

test "4,000 updates of 16 pages all survive, but for those that fault or are aborted" {
  var table = StepTable<Drive>.new()
  update = table.routine([lock, take_buffer, read, rewrite, remap])
  buffer_first = table.routine([take_buffer, lock, read, rewrite, remap])
  check = table.routine([take_buffer, read, add_to_total])
  limits = Limits {
    commands: 4000,
    records: 4000,
    buffers: 8,
    buffer_size: 4,
    channels: counters,
    locks: counters,
  }

  var rig = Rig.new(table, Drive {}, limits), expected = List.filled(4000, Outcome.succeeded)
  has_faults = each(false, true)
  for id in 0..4000 {
    is_faulty = has_faults and id % 3 == 0
    rig.kernel.submit(id, if is_faulty { buffer_first } else { update }, [u32(id % counters), 0, 0])
    if is_faulty { expected[id] = :faulted(:out_of_order) }
  }

  has_aborts = each(false, true)
  for _ in 0..4000 {
    (id, outcome, _) = rig.finish()
    expect outcome == expected[id]

    // These are at every stage, from far back in a line to on the hardware.
    victim = id + 1 + id % 40
    if has_aborts and outcome is :succeeded and id % 7 == 0 and rig.kernel.abort(victim) {
      expected[victim] = :aborted
    }
  }

  expect rig.run() == [] and rig.kernel.report().commands == 0
  for counter in 0..counters { rig.kernel.submit(counter, check, [u32(counter), 0, 0]) }
  _ = rig.run()
  expect rig.firmware.total == expected.count(outcome => outcome is :succeeded)
}
