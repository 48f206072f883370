import stackless { Kernel, Limits, Next, Outcome, Routine, StepTable, Task }
import stackless/flash { Flash, Options }
import ./helpers { Trail, take_buffer }

// A command saves a channel, a page and a byte.
type Bench {
  kernel: Kernel<Trail>,
  flash: Flash,
  read: Routine,
  program: Routine,
  erase: Routine,
  poll: Routine,
}

fn start_read(edit _trail: Trail, edit task: Task) -> Next { :read(task.saved[0], task.saved[1]) }
fn start_erase(edit _trail: Trail, edit task: Task) -> Next { :erase(task.saved[0], task.saved[1]) }

fn start_program(edit _trail: Trail, edit task: Task) -> Next {
  task.buffer().fill(u8(task.saved[2]))
  :program(task.saved[0], task.saved[1])
}

fn save_byte(edit trail: Trail, edit task: Task) -> Next {
  trail.push("read")
  task.saved[2] = task.buffer()[1]
  :done
}

fn wait_for_a_read(edit trail: Trail, edit task: Task) -> Next {
  task.go_to(0)
  if trail.is_empty() { :go_on } else { :done }
}

fn Bench.new() -> Bench {
  var table = StepTable<Trail>.new()
  read = table.routine([take_buffer, start_read, save_byte])
  program = table.routine([take_buffer, start_program])
  erase = table.routine([start_erase])
  poll = table.routine([wait_for_a_read])
  limits = Limits { commands: 3, records: 3, buffers: 3, buffer_size: 2, channels: 2 }
  flash = Flash.new(Options { pages_per_channel: 10, pages_per_block: 4 })
  Bench { kernel: Kernel.new(table, limits), flash, read, program, erase, poll }
}

// Runs one command, and returns its outcome and its byte.
fn Bench.do(edit self, routine: Routine, saved: [u32; 3]) -> (Outcome, u32) {
  var trail = Trail()
  @kernel.submit(0, routine, saved)
  completion = @flash.run(edit @kernel, edit trail) else panic("the command never completed")
  (completion.outcome, completion.saved[2])
}

// Returns each completion's id and time.
fn Bench.timeline(edit self, until: Duration? = none) -> List<(u16, Duration)> {
  var trail = Trail(), times = List<(u16, Duration)>()
  while @flash.run(edit @kernel, edit trail, until) is some(completion) {
    times.push((completion.command, @flash.now))
  }

  times
}

test "a page is programmed once, until its block is erased" {
  var bench = Bench.new()
  for page in [u32(3), 4, 7, 8] {
    expect bench.do(bench.program, [1, page, page]).0 == :succeeded
  }

  expect bench.do(bench.program, [0, 4, 40]).0 == :succeeded
  expect bench.do(bench.program, [1, 4, 99]).0 == :failed
  expect bench.do(bench.read, [1, 4, 0]) == (:succeeded, 4)

  expect bench.do(bench.erase, [1, 5, 0]).0 == :succeeded
  expect [u32(3), 4, 7, 8].map(page => bench.do(bench.read, [1, page, 0]).1) == [3, 0xff, 0xff, 8]
  expect bench.do(bench.read, [0, 4, 0]) == (:succeeded, 40)
  expect bench.do(bench.program, [1, 4, 99]).0 == :succeeded
}

test "a transfer fails past the last page, or as often as it was told to" {
  var bench = Bench.new()
  routine = each(bench.read, bench.program, bench.erase)
  expect bench.do(routine, [0, 10, 0]).0 == :failed
  bench.flash.fail_next(0, 9, times: 2)
  expect bench.do(routine, [1, 9, 0]).0 == :succeeded
  expect List.filled_by(3, _ => bench.do(routine, [0, 9, 0]).0) == [:failed, :failed, :succeeded]
}

test "channels work side by side, and each takes its transfers in turn" {
  var bench = Bench.new()
  bench.kernel.submit(0, bench.program, [0, 0, 0])
  bench.kernel.submit(1, bench.read, [0, 0, 0])
  bench.kernel.submit(2, bench.erase, [1, 0, 0])
  expect bench.timeline() == [(0, 600us), (1, 660us), (2, 3ms)]
}

test "an aborted program completes only when the flash does, and its page is written" {
  var bench = Bench.new()
  bench.kernel.submit(0, bench.program, [0, 0, 7])
  bench.kernel.submit(1, bench.program, [0, 1, 8])
  expect bench.timeline(until: 100us) == [] and bench.flash.now == 100us

  expect bench.kernel.abort(0) and bench.kernel.abort(1)
  expect bench.timeline(until: 1s) == [(1, 100us), (0, 600us)] and bench.flash.now == 1s
  expect bench.do(bench.read, [0, 0, 0]).1 == 7 and bench.do(bench.read, [0, 1, 0]).1 == 0xff
}

test "a step that polls doesn't stop the clock" {
  var bench = Bench.new()
  bench.kernel.submit(0, bench.poll)
  bench.kernel.submit(1, bench.read)
  expect bench.timeline() == [(1, 60us), (0, 60us)]
}
