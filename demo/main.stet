// Writes 4,096 commands of four pages each to simulated flash, and reads them back. Two pages are
// worn, and the host aborts every tenth read that's still in flight after 50 ms.

import stackless { Kernel, Limits, Routine, StepTable }
import stackless/flash { Flash }
import ./firmware { Drive, channels }

const commands = 4096
const pages_per_command = 4

// There are too few records for all of the commands, so the last ones have to wait to be admitted.
const limits = Limits { commands, records: 16_384, buffers: 64, channels }

type Host { kernel: Kernel<Drive>, flash: Flash, drive: Drive }

// Submits commands in order until one doesn't fit, and returns the id to carry on from.
fn Host.submit_from(edit self, first_id: Int, routine: Routine) -> Int {
  for id in first_id..commands {
    saved = [u32(id * pages_per_command), pages_per_command, 0]
    @kernel.submit(id, routine, saved, children: pages_per_command) catch :no_room { return id }
  }

  commands
}

fn Host.run_all(edit self, title: Str, routine: Routine, patience: Duration? = none) {
  start = @flash.now
  var next_id = 0, completed = 0, outcomes = Map<Text, Int>()
  var deadline = patience.map(time => start + time)
  while completed < commands {
    next_id = @submit_from(next_id, routine)
    completion = @flash.run(edit @kernel, edit @drive, until: deadline) else {
      @print_blocked()
      for id in 0..commands by 10 { _ = @kernel.abort(id) }
      deadline = none
      continue
    }

    completed += 1
    outcomes.increment("{completion.outcome}")
  }

  counts = outcomes.map((outcome, count) => "{count} {outcome}").join(", ")
  Console.print("{title} took {(@flash.now - start).ms()} ms: {counts}")
}

fn Host.print_blocked(self) {
  report = @kernel.report()
  bytes = report.bytes_per_blocked_command() else return
  Console.print(
    "at the deadline, {report.blocked_commands} commands are blocked in {bytes} bytes each"
  )
}

fn main() {
  var table = StepTable<Drive>.new()
  routines = firmware.add_commands(edit table)
  var host = Host { kernel: Kernel.new(table, limits), flash: Flash.new(), drive: Drive {} }
  host.run_all("writing", routines.write)

  // A retry saves the first of these, and the second is past saving.
  host.flash.fail_next(channel: 1, page: 3, times: 2)
  host.flash.fail_next(channel: 2, page: 7, times: 9)
  host.run_all("reading", routines.read, patience: 50ms)

  Drive { pages_read, wrong_pages, retries, pages_dropped } = host.drive
  Console.print(
    "pages: {pages_read} read, {wrong_pages} wrong, {pages_dropped} dropped, {retries} retries"
  )
  report = host.kernel.report()
  Console.print(
    "peak: {report.peak_commands} commands, {report.peak_records} records, {report.peak_bytes_per_blocked_command} bytes per blocked command"
  )
}
