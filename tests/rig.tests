// A kernel with two buffers and two channels, on fresh simulated flash.
import stackless { Kernel, Limits, Next, Outcome, Routine, StepTable, Task }
import stackless/flash { Flash, Options }
import ./helpers { Trail, read_from, take_buffer }

pub const limits = Limits { commands: 4, records: 128, buffers: 2, buffer_size: 4, channels: 2 }
pub const erased = 0xff

pub data Rig { kernel: Kernel<Trail>, flash: Flash, reader: Routine, trail: Trail = [] }

pub fn Rig.new(take table: StepTable<Trail>, options: Options = Options {}) -> Rig {
  reader = table.routine([take_buffer, read_from(_, _, 0), save_byte])
  Rig { kernel: Kernel.new(table, limits), flash: Flash.new(options), reader }
}

fn save_byte(edit _trail: Trail, edit task: Task) -> Next {
  first = task.buffer()[0]
  if task.buffer().any(byte => byte != first) { return :failed }
  task.saved[1] = first
  :done
}

// Runs until a command completes, and returns its outcome and the time.
pub fn Rig.finish(edit self) -> (Outcome, Duration) {
  completion = @flash.run(edit @kernel, edit @trail) else panic("no command completed")
  (completion.outcome, @flash.now)
}

// The byte that fills each of these pages of channel 0.
pub fn Rig.read(edit self, pages: [u32]) -> List<Int> {
  var bytes = List<Int>()
  for page in pages {
    @kernel.submit(0, @reader, [page, 0, 0])
    completion = @flash.run(edit @kernel, edit @trail) else panic("the read never completed")
    expect completion.outcome == :succeeded
    bytes.push(completion.saved[1])
  }

  bytes
}
