// Garbage collection moves a page while hosts read and write it.
import stackless { Fault, Limits, Next, Routine, StepTable, Task }
import ./helpers { ask, take_buffer }
import ./rig { Ending, Rig, erased, quick_steps }

const limits = Limits { commands: 256, records: 256, buffers: 8, channels: 8, locks: 4 }
const sectors = 256

data Drive {
  // Each sector's page, and the channel of each page that has been used.
  map: List<u32> = List.filled_by(sectors, sector => u32(sector)),
  channels: List<Int> = List.filled_by(sectors, page => page % limits.channels),
  // What the reads saw, and what the moves were told and did.
  seen: List<u8> = [],
  answers: List<Bool> = [],
  copies: Int = 0,
  remaps: Int = 0,
}

// A careful move that's told no lines up for the lock again, and then checks the map. The others
// ask to upgrade whatever they're told.
type Manner = careful | stubborn | keeps_buffer

fn share(edit _drive: Drive, edit _task: Task) -> Next { :take_lock(0, :shared) }
fn exclude(edit _drive: Drive, edit _task: Task) -> Next { :take_lock(0, :exclusive) }
fn clean_up(edit _drive: Drive, _task: Task) {}

// A task saves its sector, the page that it read, and the page that it programmed.
fn read_mapped(edit drive: Drive, edit task: Task) -> Next {
  [sector, _, _] = task.saved
  source = drive.map[sector]
  task.saved = [sector, source, 0]
  :read(drive.channels[source], source)
}

// Programs a new page on this channel, or else on that of the page that was read.
fn program(edit drive: Drive, edit task: Task, channel: Int?) -> Next {
  [sector, source, _] = task.saved
  target = u32(drive.channels.size)
  drive.channels.push(channel else drive.channels[source])
  task.saved = [sector, source, target]
  :program(drive.channels[target], target)
}

fn upgrade(edit drive: Drive, edit task: Task, manner: Manner) -> Next {
  if not task.has_failed { drive.copies += 1 }
  if manner is not :keeps_buffer { task.release_buffer() }
  answer = task.can_upgrade()
  drive.answers.push(answer)
  if not answer and manner is :careful { task.release_lock() }
  :take_lock(0, :exclusive)
}

fn remap(edit drive: Drive, edit task: Task, checks_map: Bool) -> Next {
  [sector, source, target] = task.saved
  if checks_map and drive.map[sector] != source { return :done }
  drive.map[sector] = target
  drive.remaps += 1
  :done
}

fn add_move(edit table: StepTable<Drive>, manner: Manner, channel: Int? = none) -> Routine {
  table.routine(
    [
      share,
      take_buffer,
      read_mapped,
      program(_, _, channel),
      upgrade(_, _, manner),
      remap(_, _, manner is :careful),
    ],
    clean_up,
  )
}

fn spawn_moves(edit _drive: Drive, edit task: Task, move: Routine, count: u32) -> Next {
  for sector in 0..count { task.spawn(move, [sector, 0, 0]) }
  :join
}

test "four moves of one command all finish" {
  var table = StepTable<Drive>.new()
  move = add_move(edit table, :careful)
  parent = table.routine([spawn_moves(_, _, move, 4)], clean_up)
  var rig = Rig.new(table, Drive {}, limits, quick_steps)
  rig.kernel.submit(0, parent, children: 4)
  expect rig.run() == [(0, :succeeded, 660us)]
  expect rig.firmware.answers == [true, false, false, false]
  expect rig.firmware.copies == 4 and rig.firmware.remaps == 4
}

test "a block's 256 moves program a page each" {
  var table = StepTable<Drive>.new()
  move = add_move(edit table, :careful)
  var rig = Rig.new(table, Drive {}, limits, quick_steps)
  for id in u32(0)..256 { rig.kernel.submit(id, move, [id, 0, 0]) }
  times = rig.times()
  expect times.size == 256 and times.max() == 21_120us
  expect rig.firmware.answers.count(answer => answer) == 1
  expect rig.firmware.copies == 256 and rig.firmware.remaps == 256
}

// Command 0 is a careful move, and 1 is a move beside it. At 100 us, 2 lines up to erase.
fn run_two_moves_and_writer(second: Manner) -> List<Ending> {
  var table = StepTable<Drive>.new()
  moves = [add_move(edit table, :careful), add_move(edit table, second)]
  writer = table.routine([exclude, ask(_, _, :erase(2, 0))], clean_up)
  var rig = Rig.new(table, Drive {}, limits, quick_steps)
  for id, move in moves { rig.kernel.submit(id, move, [u32(id), 0, 0]) }
  expect rig.run(until: 100us) == []
  rig.kernel.submit(2, writer)
  rig.run()
}

test "a move that's told no goes behind a writer that's in line" {
  expect run_two_moves_and_writer(second: :careful)
    == [(0, :succeeded, 660us), (2, :succeeded, 3660us), (1, :succeeded, 3660us)]
}

test "a move that upgrades although it was told no faults, and holds up no other" {
  (manner, fault) =
    each((Manner.stubborn, Fault.second_upgrade), (Manner.keeps_buffer, Fault.out_of_order))
  expect run_two_moves_and_writer(second: manner)
    == [(1, :faulted(fault), 660us), (0, :succeeded, 660us), (2, :succeeded, 3660us)]
}

fn note_byte(edit drive: Drive, edit task: Task) -> Next {
  drive.seen.push(task.buffer()[0])
  :done
}

fn write(edit drive: Drive, edit task: Task, byte: u8) -> Next {
  task.buffer()[0] = byte
  program(edit drive, edit task, channel: 2)
}

// These are all for sector 0.
type Job = move | careful_move | read | write(u8)

fn add_job(edit table: StepTable<Drive>, job: Job) -> Routine {
  match job {
    :move => add_move(edit table, :stubborn, channel: 1)
    :careful_move => add_move(edit table, :careful, channel: 1)
    :read => table.routine([share, take_buffer, read_mapped, note_byte], clean_up)
    :write(byte) =>
      table.routine([exclude, take_buffer, write(_, _, byte), remap(_, _, false)], clean_up)
  }
}

// Submits each job at its time. Returns their endings, in the same order, and the bytes that the
// reads saw.
fn run_jobs(jobs: [(Job, Duration)]) -> (List<Ending>, List<u8>) {
  var table = StepTable<Drive>.new(), endings = List<Ending>()
  routines = jobs.map(((job, _)) => add_job(edit table, job))
  count = u16(jobs.size)
  tight = Limits { ..limits, commands: count, records: count, buffers: 2 }
  var rig = Rig.new(table, Drive {}, tight, quick_steps)
  for id, (_, time) in jobs {
    endings += rig.run(until: time)
    rig.kernel.submit(id, routines[id])
  }

  endings += rig.run()
  expect endings.size == jobs.size
  expect rig.kernel.report().commands == 0 and rig.kernel.report().held_locks == 0
  (endings.sorted_by(((id, _, _)) => id), rig.firmware.seen)
}

test "a move doesn't hold up a read, or lose a write" {
  (endings, seen) = run_jobs([(:move, 0us), (:read, 100us), (:write(7), 200us), (:read, 2000us)])
  expect endings == [
    (0, :succeeded, 660us),
    (1, :succeeded, 160us),
    (2, :succeeded, 1260us),
    (3, :succeeded, 2060us),
  ]
  expect seen == [erased, 7]
}

type Gap = Int where 0 <= it <= 700

test "each read sees the write before it, whatever moves are going on" (spaced: List<(Job, Gap)>) {
  var jobs = List<(Job, Duration)>(), now = 0us, latest: u8 = erased, expected = List<u8>()
  for (job, gap) in spaced + [(Job.read, 0)] {
    now += gap * 1us
    jobs.push((job, now))
    if job is :write(byte) { latest = byte }
    if job is :read { expected.push(latest) }
  }

  (endings, seen) = run_jobs(jobs)
  expect seen == expected

  // Only a stubborn move can be refused, for an earlier one that had yet to be upgraded.
  for (id, outcome, time) in endings {
    if outcome is :succeeded { continue }
    expect jobs[id].0 is :move and outcome == :faulted(:second_upgrade)
    expect endings[..id].any(((other, its_outcome, its_time)) => {
      jobs[other].0 is :move | :careful_move and its_outcome is :succeeded and its_time >= time
    })
  }
}
