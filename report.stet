// What a kernel says about its use of records, buffers and locks.

// A task's record, with its link in a ring and its level among the locks, and a command's entry in
// the table of commands. A package can't ask for a type's size, so test/sizes.sh measures these in
// an optimized build. A test or development build lays them out less tightly.
pub const record_bytes = 36
pub const command_bytes = 8

// A lock's count of holders and their mode, the ends of its line, and its link in the backlog.
pub const lock_bytes = 9

// A command is blocked while all of its tasks wait for a lock, an upgrade, a buffer, a channel, the
// hardware or their children. Its bytes are its entry and the records that it's using. Peaks are
// since the kernel was made.
pub data Report {
  commands: Int,
  peak_commands: Int,
  records: Int,
  peak_records: Int,
  // These include the records that are in use. Size Limits.records by this peak.
  reserved_records: Int,
  peak_reserved_records: Int,
  free_buffers: Int,
  // A lock counts once, however many tasks share it.
  held_locks: Int = 0,
  // The tasks that are in line for a lock, or for an upgrade.
  lock_waiters: Int = 0,
  blocked_commands: Int,
  blocked_bytes: Int,
  // The most that any one command held while it was blocked.
  peak_bytes_per_blocked_command: Int,
}

// The mean over the commands that are blocked now, rounded up, or none if there aren't any.
pub fn Report.bytes_per_blocked_command(self) -> Int? {
  if @blocked_commands <= 0 { none } else { @blocked_bytes.ceil_div(@blocked_commands) }
}
