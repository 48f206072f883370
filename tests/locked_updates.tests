import stackless { Kernel, Limits, Next, Outcome, Step, StepTable, Task }
import stackless/flash { Flash }

const counters = 16

// Each counter has a lock, and a channel on which the map names its page.
data Drive { map: [u32; counters] = [0; counters], newest: u32 = 0, total: Int = 0 }

fn lock(edit _drive: Drive, edit task: Task) -> Next { :take_lock(task.saved[0], :exclusive) }
fn take_buffer(edit _drive: Drive, edit _task: Task) -> Next { :take_buffer }

fn read(edit drive: Drive, edit task: Task) -> Next {
  :read(task.saved[0], drive.map[task.saved[0]])
}

// An erased page has a count of 0.
fn count_in(task: Task) -> u32 { ~task.buffer().load_le32(0) }

fn rewrite(edit drive: Drive, edit task: Task) -> Next {
  count = count_in(task) + 1
  task.buffer().store_le32(0, ~count)
  drive.newest += 1
  task.saved[1] = drive.newest
  :program(task.saved[0], drive.newest)
}

fn remap(edit drive: Drive, edit task: Task) -> Next {
  drive.map[task.saved[0]] = task.saved[1]
  :done
}

fn add_to_total(edit drive: Drive, edit task: Task) -> Next {
  drive.total += count_in(task)
  :done
}

test "4,000 updates of 16 pages all survive, but for those that fault or are aborted" {
  var table = StepTable<Drive>.new(), flash = Flash.new(), drive = Drive {}
  update = table.routine([lock, take_buffer, read, rewrite, remap])
  buffer_first = table.routine([take_buffer, lock, read, rewrite, remap])
  check = table.routine([take_buffer, read, add_to_total])
  limits = Limits {
    commands: 4000,
    records: 4000,
    buffers: 8,
    buffer_size: 4,
    channels: counters,
    locks: counters,
  }

  var kernel = Kernel.new(table, limits), expected = List.filled(4000, Outcome.succeeded)
  has_faults = each(false, true)
  for id in 0..4000 {
    is_faulty = has_faults and id % 3 == 0
    kernel.submit(id, if is_faulty { buffer_first } else { update }, [u32(id % counters), 0, 0])
    if is_faulty { expected[id] = :faulted(:out_of_order) }
  }

  has_aborts = each(false, true)
  while flash.run(edit kernel, edit drive) is some(completion) {
    id = Int(completion.command)
    expect completion.outcome == expected[id]

    // These are at every stage, from far back in a line to on the hardware.
    victim = id + 1 + id % 40
    if has_aborts and completion.outcome is :succeeded and id % 7 == 0 and kernel.abort(victim) {
      expected[victim] = :aborted
    }
  }

  expect kernel.report().commands == 0
  for counter in 0..counters { kernel.submit(counter, check, [u32(counter), 0, 0]) }
  while flash.run(edit kernel, edit drive) is not none {}
  expect drive.total == expected.count(outcome => outcome is :succeeded)
}
