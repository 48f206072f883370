// Checks the sizes that a kernel reports against the memory that this process really takes.

import stackless { Kernel, Limits, StepTable, command_bytes, lock_bytes, record_bytes }
import unix { Process }

// The system's count of a process's memory can be off by a few megabytes. With this many items that
// comes to well under a byte each, and a change to a layout would add at least two.
const kernels = 200
const count: u16 = 0xffff

fn peak_memory() -> Int {
  :ok(_, _, bytes) = Process.resource_usage() else panic("a process can read its own usage")
  bytes
}

// Returns the bytes that each item takes. All kernels are kept, so that each one raises the peak.
fn measure(edit kept: List<Kernel<Int>>, limits: Limits) -> F64 {
  before = peak_memory()
  for _ in 0..kernels { kept.push(Kernel.new(StepTable<Int>.new(), limits)) }
  F64(peak_memory() - before) / F64(kernels * Int(count))
}

fn agrees(item: Str, measured: F64, reported: Int) -> Bool {
  Console.print("{item} takes {measured.to_fixed(1)} bytes, and is reported as {reported}")
  (measured - F64(reported)).abs() < 1.0
}

fn main() -> u8 {
  var kept = List<Kernel<Int>>()

  // A process starts with its parent's peak, which would hide part of the first measure.
  _ = measure(edit kept, Limits { commands: count, records: 0 })
  per_command = measure(edit kept, Limits { commands: count, records: 0 })
  per_record = measure(edit kept, Limits { commands: 0, records: count })
  per_lock = measure(edit kept, Limits { commands: 0, records: 0, locks: count })
  is_command_right = agrees("a command", per_command, command_bytes)
  is_record_right = agrees("a record", per_record, record_bytes)
  is_lock_right = agrees("a lock", per_lock, lock_bytes)
  if is_command_right and is_record_right and is_lock_right { 0 } else { 1 }
}
