// The running counts of commands and records, and the report that's made from them.

part of scheduler

// These are kept up as tasks change, so that a report takes constant time too.
type Counts {
  commands: Int = 0,
  peak_commands: Int = 0,
  records: Int = 0,
  peak_records: Int = 0,
  peak_reserved: Int = 0,
  blocked: Blocked = Blocked(),
}

fn Counts.add_records(edit self, count: u16) {
  @records += count
  @peak_records = max(@peak_records, @records)
}

fn Scheduler.count_end(edit self, command: u16) {
  proved require @is_consistent() and @still_counts_task(command)
  claim never panics
  claim @is_consistent() and @are_tasks_counted() and @are_totals_kept()

  @counts.blocked.count_end(edit @commands[command].tasks)
  @counts.records -= 1
}

internal fn Scheduler.report(self) -> Report {
  proved require @is_sound(), @running == no_task
  claim never panics
  claim @is_reported_by(result)

  proof totals_are_right(@locks)
  peak = @counts.blocked.peak_records()
  Report {
    commands: @counts.commands,
    peak_commands: @counts.peak_commands,
    records: @counts.records,
    peak_records: @counts.peak_records,
    reserved_records: @reserved,
    peak_reserved_records: @counts.peak_reserved,
    free_buffers: @buffers.free,
    held_locks: @locks.held,
    lock_waiters: @locks.waiters,
    blocked_commands: @counts.blocked.commands(),
    blocked_bytes: bytes_of(@counts.blocked.commands(), @counts.blocked.records()),
    peak_bytes_per_blocked_command: if peak == 0 { 0 } else { bytes_of(1, peak) },
  }
}

fn bytes_of(commands: Int, records: Int) -> Int {
  command_bytes * commands + record_bytes * records
}
