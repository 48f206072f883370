# Reviews

## 2027-01-08, at 0b7a8f4
**No bug found.** I read the kernel and the simulated flash, and tried them from a program that
imports the package:
- 4.5 million commands that read, add to and move counters on flash, under shared, exclusive and
  upgraded locks, with random aborts, failed transfers and 5 to 65,535 records. Every read saw the
  latest count, every command completed once, and everything was given back.
- With every limit at 65,535: a chain of 65,535 tasks that each take and upgrade a lock of their own,
  run to its end and also aborted, and 65,535 commands on one lock, from a full step table. They
  completed rightly, and the last took 8 ms.
- Buffers of 0 and 1 bytes, an empty routine, transfers that take no time, the last page and the one
  past it, a short last block, and a clock that's run to its limit.
- An importer's own test with 13,000 commands and 16 MB of buffers, and slow/importer.sh. Both pass.

### Gaps for the owner to decide
README.md or NOTES.md names each of these. I saw each happen, and the worst come first.
1. **Two upgrades of one lock.** Two moves take lock 0 shared, copy a page and upgrade. The second
   faults as `:out_of_order` at 660 us, after it has programmed its copy, and with the same fault
   that a mistake in the firmware gets. That's the open question in NOTES.md. It's worse than NOTES.md
   says if the two are children of one command. Then the fault stops both, the first upgrade is
   canceled and doesn't go ahead, and submitting the command again faulted in the same way each
   time. So a garbage collection that moves two pages under one lock, side by side, never finishes.
2. **Children that share a buffer can program each other's bytes.** A parent takes a buffer and spawns
   two children. They write 11 and 22 in it, and each programs a page in its next step. The command
   succeeds, and both pages hold 22.
3. **A fault cancels nothing until the caller aborts.** With hardware driven by hand, three children
   erase on one channel and a fourth faults. With no `abort`, both erases that were in line start.
4. **A late abort stops the wrong command.** Command 0 completes and its id is used again. An
   `abort(0)` that was meant for the old command returns true, and the new one completes as aborted.
5. **Unnamed tables can be mixed up.** Two tables have the same step, stored with `:go_on` in one and
   `:erase(0, 0)` in the other. The second's kernel accepts the first's routine, erases a block and
   succeeds. And if a step swaps the `Task`s of two kernels whose steps have the same names, nothing
   panics, and one kernel completes the other's command.
6. **A buffer shows what its last holder left.** One command writes 77. The next reads 77 from its
   buffer after a failed read, or with no read at all.
7. **An aborted write may have happened.** A command that's aborted 100 us into its program completes
   as aborted, and the page has the new bytes. Only its cleanup can tell.
8. **A large command can starve.** One that needs all four records was refused 10,000 times in a row,
   while two small ones were submitted again as they completed.

### What's called proved
In a copy, I made five slips, and `stet prove` passed with all of them: `task.release_lock()` mostly
did nothing, a step's `:read` was dropped, a cleanup never saw that it was canceled, `submit` said
`:no_room` for `:too_large`, and a fault had the wrong reason. The tests caught each one. README.md
now lists these as only tested.

## 2027-01-08, again, at 25fe62d
**No bug found.** I read the kernel and the simulated flash, and tried what the first review didn't:
- 6.2 million random calls by hand, against a model of my own, which I wrote after reading the code.
  They had steps that catch a failure and go on, faults with no abort, several aborts in a row,
  interrupts on idle channels, limits of 0, and ids, locks and channels from -2^63 to 2^63 - 1. Every
  event, reason, saved value, cleanup and report agreed, in an optimized build and in a release. So
  did 283,000 calls built for JavaScript, and with `--min`.
- 4 million pages of simulated flash, written, read, erased and written again, at about a second for
  each pass. 4,000 commands gave the same answers and times in one run as in slices of 1, 7 or 60 us.
- Tables that differ only in their 65,535th step, methods as steps, 64 KB stored with a step, and a
  table that's a `const`.
- `stet prove deps`, and an importer's own claims that submits, dispatches with upgrades, interrupts
  and aborts never allocate. Each was proved in about three minutes.
- The demo from a clean checkout, and README.md's 5 bytes for a buffer, which is right.

### More gaps for the owner to decide
I saw each of these happen, and the worst come first. The numbers go on from the list above.

9. **A `Flash` that's given a second kernel can write to the wrong page.** That's the obvious way to
   simulate a restart. One kernel starts to program 11 to page 1. At 100 us a new kernel takes over
   the same flash, and programs 22 to page 2 on that channel. It succeeds at 600 us, but page 1 then
   holds 22 and page 2 is still erased. The next `run` panics with "a read or a program has a
   buffer". I don't count it as a bug, since the comment on `Flash.run` says to use just one kernel.
   But README.md and NOTES.md don't say so, and nothing refuses the second.
10. **Submitting a faulted upgrade again, as README.md suggests, takes quadratic work.** Each move
    takes lock 0 shared, copies a page to a fresh one and upgrades, and is submitted again if it
    faults. 16 moves programmed 136 pages, and a block's 256 programmed 32,896, with 32,640 faults.
    They all finished. This bears on the open question in NOTES.md.
11. **A cleanup can't tell a step that faulted from one that never ran.** A first step changes the
    firmware's state and then asks for channel 99. Its cleanup sees position 0, not failed and not
    canceled. It sees just the same if the command is aborted before that step, so it can't tell
    whether to undo the change unless the step left a mark of its own.
12. **An upgrade passes readers that were about to get in.** A writer holds a lock until 3,000 us.
    In line, all shared, are a task that will upgrade and erase, and then four reads. The first read
    succeeds at 3,060 us, and the other three at 6,120. NOTES.md names this.
13. **Bytes per blocked command leave out what's reserved.** A command that reserves all 1,000
    records and then erases is reported as 44 bytes, while another is refused with `:no_room`.
    NOTES.md names this. The figure to size a kernel by is `peak_reserved_records`, which README.md
    doesn't mention.
14. **A library that makes a kernel can't be built with `--freestanding`,** which is how Stet builds
    for firmware that has no C library. The build refuses it because it allocates. README.md does
    say that a kernel allocates when it's made.
