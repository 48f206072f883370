// Garbage collection moves a page while hosts read and write it.
import stackless { Kernel, Limits, Next, Outcome, Step, StepTable, Task }
import stackless/flash { Flash, Options }

data Address { channel: Int, page: u32 }

data Drive {
  mapped: Address = Address { channel: 0, page: 0 },
  newest: u32 = 0,
  seen: List<u8> = [],
}

fn share(edit _drive: Drive, edit _task: Task) -> Next { :take_lock(0, :shared) }
fn exclude(edit _drive: Drive, edit _task: Task) -> Next { :take_lock(0, :exclusive) }
fn take_buffer(edit _drive: Drive, edit _task: Task) -> Next { :take_buffer }
fn clean_up(edit _drive: Drive, _task: Task) {}

fn read_mapped(edit drive: Drive, edit task: Task) -> Next {
  task.saved[2] = drive.mapped.page
  :read(drive.mapped.channel, drive.mapped.page)
}

fn note_byte(edit drive: Drive, edit task: Task) -> Next {
  drive.seen.push(task.buffer()[0])
  :done
}

fn program(edit drive: Drive, edit task: Task, channel: u32) -> Next {
  drive.newest += 1
  task.saved = [channel, drive.newest, task.saved[2]]
  :program(channel, drive.newest)
}

fn write(edit drive: Drive, edit task: Task) -> Next {
  task.buffer()[0] = u8(task.saved[0])
  program(edit drive, edit task, 2)
}

fn upgrade(edit _drive: Drive, edit task: Task) -> Next {
  task.release_buffer()
  :take_lock(0, :exclusive)
}

fn remap(edit drive: Drive, edit task: Task) -> Next {
  drive.mapped = Address { channel: task.saved[0], page: task.saved[1] }
  :done
}

fn upgrade_or_line_up(edit _drive: Drive, edit task: Task) -> Next {
  task.release_buffer()
  if not task.can_upgrade() { task.release_lock() }
  :take_lock(0, :exclusive)
}

fn remap_if_unchanged(edit drive: Drive, edit task: Task) -> Next {
  if drive.mapped.page == task.saved[2] { remap(edit drive, edit task) } else { :done }
}

type Job = move | careful_move | read | write(u8)

// Submits each job at its time in microseconds. Returns their outcomes and times, in the same
// order, and the bytes that the reads saw.
fn run(jobs: [(Job, Int)]) -> (List<(Outcome, Int)>, List<u8>) {
  var table = StepTable<Drive>.new(), drive = Drive {}
  move =
    table.routine([share, take_buffer, read_mapped, program(_, _, 1), upgrade, remap], clean_up)
  careful_move = table.routine(
    [share, take_buffer, read_mapped, program(_, _, 1), upgrade_or_line_up, remap_if_unchanged],
    clean_up,
  )
  reader = table.routine([share, take_buffer, read_mapped, note_byte], clean_up)
  writer = table.routine([exclude, take_buffer, write, remap], clean_up)
  count = u16(jobs.size)
  limits = Limits { commands: count, records: count, buffers: 2, channels: 8, locks: 4 }
  var kernel = Kernel.new(table, limits)
  var flash = Flash.new(Options { dispatches_per_microsecond: 1_000_000 })
  var endings = List.filled(jobs.size, (Outcome.failed, -1))
  for id in 0..=jobs.size {
    until = jobs.get(id).map(job => 1us * job.1)
    while flash.run(edit kernel, edit drive, until) is some(completion) {
      endings[completion.command] = (completion.outcome, flash.now.micros())
    }

    (job, _) = jobs.get(id) else break
    match job {
      :move => kernel.submit(id, move)
      :careful_move => kernel.submit(id, careful_move)
      :read => kernel.submit(id, reader)
      :write(byte) => kernel.submit(id, writer, [byte, 0, 0])
    }
  }

  expect kernel.report().commands == 0 and kernel.report().held_locks == 0
  (endings, drive.seen)
}

test "a move doesn't hold up a read, or lose a write" {
  (endings, seen) = run([(:move, 0), (:read, 100), (:write(7), 200), (:read, 2000)])
  expect endings == [660, 160, 1260, 2060].map(time => (Outcome.succeeded, time))
  expect seen == [255, 7]
}

type Gap = Int where 0 <= it <= 700

test "each read sees the write before it, whatever moves are going on" (spaced: List<(Job, Gap)>) {
  var jobs = List<(Job, Int)>(), now = 0, latest: u8 = 255, expected = List<u8>()
  for (job, gap) in spaced + [(Job.read, 0)] {
    now += gap
    jobs.push((job, now))
    if job is :write(byte) { latest = byte }
    if job is :read { expected.push(latest) }
  }

  (endings, seen) = run(jobs)
  expect seen == expected

  // Only a move that doesn't ask can be refused, for an earlier one that had yet to be upgraded.
  for id, (outcome, time) in endings {
    if outcome is :succeeded { continue }
    expect jobs[id].0 is :move and outcome == :faulted(:second_upgrade)
    expect any other in 0..id {
      jobs[other].0 is :move | :careful_move
        and endings[other].0 is :succeeded
        and endings[other].1 >= time
    }
  }
}
