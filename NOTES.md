# Notes

## Rules that must always hold
1. A command is admitted only when records are reserved for it and all of its declared children, so
   a child that was declared always gets a record.
2. A parent resumes exactly once, after its last child ends, even if that's to run its cleanup.
3. Every admitted command completes exactly once, and gives back all of its records, buffers and
   locks. No use of locks, buffers, children and aborts leaves one waiting forever, as long as steps
   come to an end and the hardware answers.
4. A busy buffer is left to its transfers, even after an abort. It's never given to another task, no
   step or cleanup sees or changes it, and a read never shares it with another transfer.
5. A page gets only the bytes that a buffer had when a program of that page was asked for with it,
   even across restarts of the simulated flash.
6. A channel carries one transfer at a time, and an aborted command starts no more of them.
7. While a task holds a lock in either mode, no other holds it exclusive. So an exclusive lock has
   one holder, and what a task read before an upgrade is still true afterwards.
8. A task never loses its lock before it gives it up or ends, even after an abort or while it waits
   for an upgrade. When it ends, it gives the lock up after any cleanup.
9. A task has at most one lock of its own, with a higher number than all that its ancestors hold,
   and never asks for one, or for an upgrade, while it has a buffer.
10. Each lock serves its requests in the order that they came, except that an upgrade goes first. An
    abort takes all of its command's tasks out of the locks' lines before any task moves up. A
    dispatch is never idle while the first in a line could have its lock.
11. A step is told that it could upgrade exactly when that request would be accepted.
12. The dispatch in which a step faults says so, once for each faulted command, and cancels nothing.
    A cleanup sees that its task's step faulted exactly when it did.
13. A cleanup sees that its task was canceled exactly when the task waited for a buffer, a lock or an
    upgrade that it never got, or a transfer that never started. An abort leaves `has_failed` alone.
14. A kernel runs a routine only if it's from the table that the kernel was given, as far as their
    fingerprints can tell. An importer doesn't have to grant a port or name its tables.
15. A dispatch takes constant time and allocates nothing, however many commands are in flight or
    tasks wait for a lock, and even when its step faults.
16. The report's records and bytes are the real ones.

## Other rules that a user would notice
- The report gives the bytes per blocked command both as the mean right now, and as the most that one
  command ever held while none of its tasks could run.
- Tuning may change the report's bytes, so a caller should use `record_bytes` and `command_bytes`, and
  not their values.
- Ready tasks, tasks that wait for a buffer and each channel's requests are served in the order that
  they came. There are no priorities.
- A refused command isn't queued, so a caller that lets small commands pass a large one can starve it.
- A routine that's added to a table after its kernel was made is refused, as another table's is.
- A command's reservation is held until it completes, even if its children have all ended.
- A child's failure doesn't stop its siblings.
- A buffer isn't cleared between its holders.
- If a task's end makes several tasks ready, the buffer's waiter goes first, then the lock's first
  waiter, and then the parent.
- Giving up a lock lets in the first in its line at once, if that can have it. Those behind it, and
  those behind a canceled task, get in at the start of later dispatches, and the locks take turns at
  that. Until then they're still in line, for the report and for an abort, and an upgrade passes them.
- An upgrade keeps another from waiting only while it's in line itself. Once an abort has canceled
  it, another holder may ask, and waits for the canceled task to end.
- An abort undoes nothing, so a program or an erase that has started still happens.
- An id names whatever command has it now, so don't abort an id after its completion was returned.
- In the simulated flash, a transfer that fails changes nothing, and every 20 dispatches take 1 us
  unless its options say otherwise.
- The simulated flash takes two transfers to be the same if their operations, channels, pages,
  buffers and commands are. It doesn't know one kernel from another, so running an old one after a
  restart panics only if a transfer comes due that the old kernel doesn't have.
