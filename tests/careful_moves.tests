// A careful move copies a page under a shared lock, and asks before it upgrades.
import stackless { Fault, Kernel, Limits, Next, Outcome, Routine, StepTable, Task }
import stackless/flash { Flash, Options }

data Drive { newest: u32 = 0, answers: List<Bool> = [], programmed: Int = 0, remaps: Int = 0 }

fn share(edit _drive: Drive, edit _task: Task) -> Next { :take_lock(0, :shared) }
fn exclude(edit _drive: Drive, edit _task: Task) -> Next { :take_lock(0, :exclusive) }
fn take_buffer(edit _drive: Drive, edit _task: Task) -> Next { :take_buffer }
fn erase(edit _drive: Drive, edit _task: Task) -> Next { :erase(2, 0) }
fn clean_up(edit _drive: Drive, _task: Task) {}

// A move saves its number and its Manner.
fn read_page(edit _drive: Drive, edit task: Task) -> Next { :read(task.saved[0] % 8, 0) }

fn program(edit drive: Drive, edit task: Task) -> Next {
  drive.newest += 1
  :program(task.saved[0] % 8, drive.newest)
}

// The last two ask to upgrade whatever they're told.
type Manner = careful | stubborn | keeps_buffer

fn upgrade(edit drive: Drive, edit task: Task) -> Next {
  manner = Manner.all[task.saved[1]]
  if not task.has_failed { drive.programmed += 1 }
  if manner is not :keeps_buffer { task.release_buffer() }
  answer = task.can_upgrade()
  drive.answers.push(answer)
  if not answer and manner is :careful { task.release_lock() }
  :take_lock(0, :exclusive)
}

fn remap(edit drive: Drive, edit _task: Task) -> Next {
  drive.remaps += 1
  :done
}

fn spawn_moves(edit _drive: Drive, edit task: Task, move: Routine) -> Next {
  for number in 0..task.saved[0] { task.spawn(move, [number, 0, 0]) }
  :join
}

type Bench {
  kernel: Kernel<Drive>,
  move: Routine,
  parent: Routine,
  writer: Routine,
  flash: Flash = Flash.new(Options { dispatches_per_microsecond: 1_000_000 }),
  drive: Drive = Drive {},
}

fn Bench.new() -> Bench {
  var table = StepTable<Drive>.new()
  move = table.routine([share, take_buffer, read_page, program, upgrade, remap], clean_up)
  parent = table.routine([spawn_moves(_, _, move)], clean_up)
  writer = table.routine([exclude, erase], clean_up)
  limits = Limits { commands: 256, records: 256, buffers: 8, channels: 8, locks: 4 }
  Bench { kernel: Kernel.new(table, limits), move, parent, writer }
}

// Returns the id, the outcome and the time of each command that completes.
fn Bench.run(edit self, until: Duration? = none) -> List<(Int, Outcome, Duration)> {
  var endings = List<(Int, Outcome, Duration)>()
  while @flash.run(edit @kernel, edit @drive, until) is some(completion) {
    endings.push((completion.command, completion.outcome, @flash.now))
  }

  endings
}

test "four moves of one command all finish" {
  var bench = Bench.new()
  bench.kernel.submit(0, bench.parent, [4, 0, 0], children: 4)
  expect bench.run() == [(0, :succeeded, 660us)]
  expect bench.drive.answers == [true, false, false, false]
  expect bench.drive.programmed == 4 and bench.drive.remaps == 4
}

test "a block's 256 moves program a page each" {
  var bench = Bench.new()
  for id in u32(0)..256 { bench.kernel.submit(id, bench.move, [id, 0, 0]) }
  endings = bench.run()
  expect endings.count(ending => ending.1 is :succeeded) == 256 and endings[255].2 == 21_120us
  expect bench.drive.answers.count(answer => answer) == 1
  expect bench.drive.programmed == 256 and bench.drive.remaps == 256
}

test "a move that's told no goes behind a writer that's in line" {
  var bench = Bench.new()
  for id in u32(0)..2 { bench.kernel.submit(id, bench.move, [id, 0, 0]) }
  expect bench.run(until: 100us) == []
  bench.kernel.submit(2, bench.writer)
  expect bench.run() == [(0, :succeeded, 660us), (2, :succeeded, 3660us), (1, :succeeded, 3660us)]
}

test "a move that upgrades although it was told no faults, and holds up no other" {
  (manner, fault) =
    each((Manner.stubborn, Fault.second_upgrade), (Manner.keeps_buffer, Fault.out_of_order))
  var bench = Bench.new()
  bench.kernel.submit(0, bench.move)
  bench.kernel.submit(1, bench.move, [1, u32(Int(manner)), 0])
  expect bench.run(until: 100us) == []
  bench.kernel.submit(2, bench.writer)
  expect bench.run()
    == [(1, :faulted(fault), 660us), (0, :succeeded, 660us), (2, :succeeded, 3660us)]
}
