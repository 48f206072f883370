# Reviews

## 2027-01-08, at 0b7a8f4
**No bug found.** I read the kernel and the simulated flash, and tried them from a program that
imports the package:
- 4.5 million commands that read, add to and move counters on flash, under shared, exclusive and
  upgraded locks, with random aborts, failed transfers and 5 to 65,535 records. Every read saw the
  latest count, every command completed once, and everything was given back.
- With every limit at 65,535: a chain of 65,535 tasks that each take and upgrade a lock of their own,
  run to its end and also aborted, and 65,535 commands on one lock, from a full step table. They
  completed rightly, and the last took 8 ms.
- Buffers of 0 and 1 bytes, an empty routine, transfers that take no time, the last page and the one
  past it, a short last block, and a clock that's run to its limit.
- An importer's own test with 13,000 commands and 16 MB of buffers, and slow/importer.sh. Both pass.

### Gaps for the owner to decide
README.md or NOTES.md names each of these. I saw each happen, and the worst come first.
1. **Two upgrades of one lock.** Two moves take lock 0 shared, copy a page and upgrade. The second
   faults as `:out_of_order` at 660 us, after it has programmed its copy, and with the same fault
   that a mistake in the firmware gets. That's the open question in NOTES.md. It's worse than NOTES.md
   says if the two are children of one command. Then the fault stops both, the first upgrade is
   canceled and doesn't go ahead, and submitting the command again faulted in the same way each
   time. So a garbage collection that moves two pages under one lock, side by side, never finishes.
2. **Children that share a buffer can program each other's bytes.** A parent takes a buffer and spawns
   two children. They write 11 and 22 in it, and each programs a page in its next step. The command
   succeeds, and both pages hold 22.
3. **A fault cancels nothing until the caller aborts.** With hardware driven by hand, three children
   erase on one channel and a fourth faults. With no `abort`, both erases that were in line start.
4. **A late abort stops the wrong command.** Command 0 completes and its id is used again. An
   `abort(0)` that was meant for the old command returns true, and the new one completes as aborted.
5. **Unnamed tables can be mixed up.** Two tables have the same step, stored with `:go_on` in one and
   `:erase(0, 0)` in the other. The second's kernel accepts the first's routine, erases a block and
   succeeds. And if a step swaps the `Task`s of two kernels whose steps have the same names, nothing
   panics, and one kernel completes the other's command.
6. **A buffer shows what its last holder left.** One command writes 77. The next reads 77 from its
   buffer after a failed read, or with no read at all.
7. **An aborted write may have happened.** A command that's aborted 100 us into its program completes
   as aborted, and the page has the new bytes. Only its cleanup can tell.
8. **A large command can starve.** One that needs all four records was refused 10,000 times in a row,
   while two small ones were submitted again as they completed.

### What's called proved
In a copy, I made five slips, and `stet prove` passed with all of them: `task.release_lock()` mostly
did nothing, a step's `:read` was dropped, a cleanup never saw that it was canceled, `submit` said
`:no_room` for `:too_large`, and a fault had the wrong reason. The tests caught each one. README.md
now lists these as only tested.
