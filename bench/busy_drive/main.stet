// A busy drive's traffic, which is the load that the kernel is tuned on. It prints a digest of
// every transfer, completion and report, so two builds print the same only if they scheduled alike.
//
// Usage: busy_drive [COMMANDS [PACE]]
//
// After every PACE dispatches the hardware looks at one random channel, and finishes its transfer.
// At 1, tasks mostly wait for the processor. From about 3 they mostly wait for the channels.

import random
import stackless { Completion, Kernel, Limits, Routine, Saved, StepTable, Transfer }
import ./firmware { Drive, Routines, channels, tasks_per_collection }

const limits = Limits { commands: 8192, records: 49_152, buffers: 512, channels }

data Command { routine: Routine, saved: Saved, children: Size = 0 }

fn draw_command(edit rng: random.Rng, routines: Routines) -> Command {
  percent = rng.below(100)
  page = u32(rng.below(1 << 24))
  if percent == 99 {
    return Command {
      routine: routines.collect,
      saved: [page, 0, 0],
      children: tasks_per_collection,
    }
  }

  is_read = percent < 70
  if rng.below(2) == 0 {
    routine = if is_read { routines.read_page } else { routines.write_page }
    return Command { routine, saved: [page, 1, 0] }
  }

  pages = rng.between(2, 32)
  routine = if is_read { routines.read_pages } else { routines.write_pages }
  Command { routine, saved: [page, u32(pages), 0], children: pages }
}

type Host {
  kernel: Kernel<Drive>,
  routines: Routines,
  rng: random.Rng,
  unsubmitted: Int,
  next_command: Command,
  free_ids: List<u16>,
  drive: Drive = Drive {},
  transfers: [Transfer?; channels] = [none; channels],
  completed: Int = 0,
  aborted: Int = 0,
  digest: u64 = 0,
}

fn Host.record(edit self, value: Int) { @digest = @digest *% 1_000_003 +% u64.wrap(value) }

// A command that finds no room is tried again after the next completion.
fn Host.submit_more(edit self) {
  while @unsubmitted > 0 and @free_ids.last() is some(id) {
    Command { routine, saved, children } = @next_command
    @kernel.submit(id, routine, saved, children) catch :no_room { return }
    _ = @free_ids.pop()
    @unsubmitted -= 1
    @next_command = draw_command(edit @rng, @routines)
    if @unsubmitted % 200 == 0 {
      while not @kernel.abort(@rng.below(limits.commands)) {}
    }
  }
}

fn Host.complete(edit self, completion: Completion) {
  @completed += 1
  @aborted += Int(completion.outcome is :aborted)
  @record(Int(completion.command) + completion.saved[0])
  if @completed % 1000 == 0 { @read_report() }
  @free_ids.push(completion.command)
  @submit_more()
}

// Bytes go into the digest as a number of records, so that it doesn't depend on their sizes.
fn Host.read_report(edit self) {
  report = @kernel.report()
  entry_bytes = report.blocked_commands * stackless.command_bytes
  @record(report.records + report.reserved_records + report.free_buffers)
  @record(report.blocked_commands)
  @record((report.blocked_bytes - entry_bytes) / stackless.record_bytes)
}

fn Host.start(edit self, transfer: Transfer) {
  @transfers[transfer.channel] = transfer
  @record(Int(transfer.page) + (transfer.buffer else 0))
}

fn Host.poll_hardware(edit self) {
  channel = @rng.below(channels)
  transfer = @transfers[channel].take() else return
  is_ok = not (@rng.below(1000) == 0 and transfer.operation is :read)
  if @kernel.finish_transfer(channel, is_ok) is some(next) { @start(next) }
}

fn run(commands: Int, pace: Int) {
  var table = StepTable<Drive>.new(), rng = random.new(1)
  routines = firmware.add_routines(edit table)
  next_command = draw_command(edit rng, routines)
  var host = Host {
    kernel: Kernel.new(table, limits),
    routines,
    rng,
    unsubmitted: commands,
    next_command,
    free_ids: List.filled_by(limits.commands, id => u16(id)),
  }

  host.submit_more()
  while host.completed < commands {
    for _ in 0..pace {
      match host.kernel.dispatch(edit host.drive) {
        :idle => break
        :ran => {}
        :start(transfer) => host.start(transfer)
        :completed(completion) => host.complete(completion)
        :faulted(command, _) => _ = host.kernel.abort(command)
      }
    }

    host.poll_hardware()
  }

  host.read_report()
  report = host.kernel.report()
  Console.print("{host.completed} commands, {host.aborted} aborted, {host.drive}")
  Console.print("peak: {report.peak_commands} commands, {report.peak_records} records")
  Console.print("digest: {host.digest}")
}

fn main() -> u8 {
  numbers = Env.args().filter_map(arg => arg.to_int()).filter(number => number > 0)
  if numbers.size != Env.args().size or numbers.size > 2 {
    Log.line("usage: busy_drive [COMMANDS [PACE]]")
    return 2
  }

  run(commands: numbers.get(0) else 5_000_000, pace: numbers.get(1) else 1)
  0
}
