# stackless

This Stet package is a kernel for the firmware of a solid-state drive. A drive's controller has far
more commands in flight than it has room for stacks, so the kernel runs each one as a *task*: a
36-byte record that holds its next step and three saved values. You write the steps. Tasks can split
into children, and wait for locks, buffers and flash channels. The package also has simulated flash
to run your firmware on.

**It needs an allocator,** so a `--freestanding` build is refused. A step table and a kernel allocate
as they're made, and the simulated flash does as it runs. A kernel allocates nothing after that.

## A first program
Add the package to your project with `stet add DIR firmware/stackless`, where DIR is this folder.
Save this program as src/main.stet, and run it with `stet run src/main.stet`. It builds a table of
steps, makes a kernel, and submits one command, whose children read four pages side by side.

```stet
import firmware/stackless { Kernel, Limits, Next, Routine, StepTable, Task }
import firmware/stackless/flash { Flash }

data Drive { bytes_read: Int = 0 }  // Your own state, which all steps share.

fn split(edit _drive: Drive, edit task: Task, child: Routine) -> Next {
  for page in 0..task.saved[0] { task.spawn(child, [page, 0, 0]) }
  :join
}

fn take_buffer(edit _drive: Drive, edit _task: Task) -> Next { :take_buffer }

fn read_page(edit _drive: Drive, edit task: Task) -> Next {
  page = task.saved[0]
  :read(page % 4, page / 4)  // A channel, and a page on it.
}

fn deliver(edit drive: Drive, edit task: Task) -> Next {
  if not task.has_failed { drive.bytes_read += task.buffer().size }
  :done
}

fn main() {
  var table = StepTable<Drive>.new()
  one_page = table.routine([take_buffer, read_page, deliver])
  read = table.routine([split(_, _, one_page)])

  var kernel = Kernel.new(table, Limits { commands: 64, records: 256, buffers: 8, channels: 4 })
  kernel.submit(0, read, saved: [4, 0, 0], children: 4)

  var flash = Flash.new(), drive = Drive {}
  while flash.run(edit kernel, edit drive) is some(completion) {
    Console.print("{completion.outcome}: {drive.bytes_read} bytes in {flash.now.micros()} us")
  }

  report = kernel.report()
  Console.print("{report.peak_reserved_records} records reserved")
  Console.print("{report.peak_bytes_per_blocked_command} bytes per blocked command")
}
```
```text
succeeded: 16384 bytes in 60 us
5 records reserved
188 bytes per blocked command
```

demo/ is a larger drive, with writes, retries, aborts and 3,276 commands in flight. Run it from this
folder with `stet build demo/main.stet -o tmp/demo && tmp/demo`.

## The kernel
`Kernel.new(table, limits)` allocates all the memory that the kernel will use. A kernel can have up
to 65,535 each of commands, records, buffers, channels and locks. A table holds 65,536 steps, less
one for each routine, and adding more panics.

`kernel.submit(id, routine, saved, children)` admits a command, under an id that you choose.
`children` declares the most descendants that it will have at one time, grandchildren included. The
kernel reserves `1 + children` records for it, so a declared child always gets one. If it can't admit
the command, the call fails with the first of these that applies:

| Refusal | Why |
|-|-|
| `:no_such_routine` | The routine isn't from this kernel's table. |
| `:no_such_id` | The id is negative, or isn't below `Limits.commands`. |
| `:id_in_use` | A command with that id is still in flight. |
| `:too_large` | The command needs more records than the kernel has. |
| `:no_room` | Too few records are unreserved just now. Try again when a command completes. |

`kernel.abort(id)` stops a command, and returns false if none with that id is in flight. The command
runs no more steps and starts no more transfers, but keeps its buffers and locks until the hardware
has finished the transfers that it had started. It then completes as `:aborted`, unless it had
faulted.

`kernel.report()` gives the current and peak numbers of records, both in use and reserved, and the
bytes per blocked command. It also counts the `held_locks`, and the `lock_waiters` that are in line.

`Flash.run` runs the kernel until a command completes. It makes these three calls for you:

| Call | What it does |
|-|-|
| `dispatch(edit firmware)` | It runs one step, and returns `:idle`, `:ran`, `:start(transfer)`, `:completed(completion)` or `:faulted(id, reason)`. |
| `transfer_bytes(channel)` | It gives the buffer that the hardware may use for a channel's transfer. |
| `finish_transfer(channel, is_ok)` | It reports an interrupt, and returns the channel's next transfer, which you have to start. |

**If you drive your own hardware, call `abort(id)` as soon as a dispatch returns
`:faulted(id, reason)`,** before you finish or start any other transfer. That event comes once for
each faulted command, and cancels nothing by itself. Without the abort, every read, program and erase
that the command has in line still happens. bench/busy_drive/ drives hardware of its own.

## Steps
A routine is a list of steps. A step returns what its task does next, and the task then resumes at
the following step. After its last step, it's done.

| A step returns | What happens |
|-|-|
| `:go_on` | The task lets the other ready tasks run. |
| `:take_lock(number, mode)` | It waits for a lock, `:shared` or `:exclusive`, or for an upgrade. See Locks, below. |
| `:take_buffer` | It waits for a buffer. It may have one, which its children share. |
| `:read(channel, page)`, `:program(…)`, `:erase(…)` | It waits for the channel, and then for the hardware. These are *transfers*. |
| `:join` | It waits for the children that this step spawned. |
| `:done`, `:failed` | It ends, and gives up its buffer and its lock. |

- `task.spawn(routine, saved, children)` starts a child. The child, and the descendants that it
  declares, count against what its parent declared.
- `task.go_to(position)` has the task resume elsewhere in its routine, for a loop or a retry.
- `task.release_buffer()` gives up a buffer early.
- A failed transfer or child sets `task.has_failed`. Unless a step clears it, the task ends as failed.
- A buffer is *busy* from when a read or a program is asked for with it, until that transfer is
  finished or an abort takes it out of line. An erase makes no buffer busy. No step or cleanup may
  see a busy buffer, and no other transfer may use it. But any number of programs may use a buffer
  together, so that children can mirror a page.
- **Between transfers, children that share a buffer have to take turns by themselves.** If one fills
  it and programs in a later step, or reads a page and then uses the bytes, a sibling can change them
  in between, with no fault. If they each have a page of their own, let each take its own buffer, as
  above, and not their parent.
- **If you have several tables, give each its own name,** as in `StepTable<Drive>.new("left")`, and
  don't make one by copying another. A kernel refuses another table's routine, but it tells tables
  apart by a 32-bit hash of their own names and their steps'. That leaves out a step's module, and
  the values that are stored with it.

## Faults
A step that breaks a rule *faults*. That stops its own command, which completes as
`:faulted(reason)`. `Flash.run` aborts it at once, so only the transfers that had started still
happen. If it's a call on the task that breaks the rule, that call fails with the reason, and a step
that catches the failure goes on, and hasn't faulted.

If several of these apply to one call or request, it gets the first.

| Reason | What the step did |
|-|-|
| `:not_joined` | It spawned children, and returned something other than `:join`. |
| `:no_such_step` | It called `go_to` with a position outside its routine. |
| `:no_such_routine` | It spawned a routine from another table. |
| `:too_many_children` | It spawned more than its task declared. |
| `:no_such_channel` | It named a channel outside the limits. |
| `:no_buffer` | It used or released a buffer when its task had none, or asked for one in a kernel that has none. |
| `:second_buffer` | It asked for a buffer when its task had one, even its parent's. |
| `:buffer_is_shared` | It released its parent's buffer, or its own after it had spawned. |
| `:buffer_is_busy` | It called `task.buffer()` on a busy buffer, or asked for a transfer that can't share it. |
| `:no_such_lock` | It named a lock outside the limits. |
| `:out_of_order` | It asked for a lock against the order that Locks describes, even if the lock was free. |
| `:second_upgrade` | It asked to upgrade a lock that another task was waiting to upgrade. |
| `:cannot_release_lock` | It released a lock when its task had none of its own, or after it had spawned. |

## Cleanups
If a command is aborted or faults, each of its tasks runs its routine's cleanup in place of its next
step. You give a routine one with `table.routine(steps, on_stop: clean_up)`. The task's children have
ended by then, and it still has any lock and buffer that it got.

- `task.is_canceled()` says that an abort took the task out of line, so it never got the lock, the
  upgrade or the buffer that it waited for, or its transfer never started. A task that was ready, on
  the hardware or joining isn't canceled, even if its children are. An abort leaves `has_failed`
  alone, so a program that failed can be told from one that was never tried.
- `task.has_faulted()` says that it was this task's step that stopped the command, by failing or by a
  request that was refused, even if it had spawned. So the step at `task.position` has run, at least
  in part, and may have left changes to undo. It doesn't pass to a parent, and an abort doesn't clear
  it.
- `task.buffer()` fails with `:buffer_is_busy` here too, if another task's transfer has the buffer.

## Locks
`Limits.locks` gives a kernel locks, numbered from 0. Any number of tasks may hold one shared, or
one task may hold it exclusive. In this program, three commands each add 1 to the same byte, and no
update is lost:

```stet
import firmware/stackless { Kernel, Limits, Next, StepTable, Task }
import firmware/stackless/flash { Flash }

data Drive { mapped: u32 = 0, newest: u32 = 0 }  // Where the data is, and the last page used.

fn lock(edit _drive: Drive, edit _task: Task) -> Next { :take_lock(0, :exclusive) }
fn take_buffer(edit _drive: Drive, edit _task: Task) -> Next { :take_buffer }
fn read_page(edit drive: Drive, edit _task: Task) -> Next { :read(0, drive.mapped) }

fn rewrite(edit drive: Drive, edit task: Task) -> Next {
  if task.has_failed { return :failed }
  byte = task.buffer()[0] +% 1
  task.buffer()[0] = byte
  drive.newest += 1
  task.saved = [drive.newest, byte, 0]
  :program(0, drive.newest)
}

fn remap(edit drive: Drive, edit task: Task) -> Next {
  if not task.has_failed { drive.mapped = task.saved[0] }
  :done  // This gives up the lock.
}

fn main() {
  var table = StepTable<Drive>.new()
  update = table.routine([lock, take_buffer, read_page, rewrite, remap])

  limits = Limits { commands: 3, records: 3, buffers: 2, channels: 1, locks: 1 }
  var kernel = Kernel.new(table, limits), flash = Flash.new(), drive = Drive {}
  for id in 0..3 { kernel.submit(id, update) }
  while flash.run(edit kernel, edit drive) is some(completion) {
    Console.print("wrote {completion.saved[1]} at {flash.now.micros()} us")
  }
}
```
```text
wrote 0 at 660 us
wrote 1 at 1320 us
wrote 2 at 1980 us
```

Locks are taken in order, so that tasks never wait for each other:
- A task has at most one lock of its own. It keeps that through its transfers and joins, so its
  children work under it. It may ask for no other, and for that one only to upgrade it (see below).
- That lock's number has to be higher than all that the task's ancestors hold, whatever the modes.
  So a parent can lock a block, and its children its pages.
- Locks come before buffers. A task that has a buffer, even its parent's, may not ask for one.

A request that breaks one of those faults as `:out_of_order`. The rest are served as follows:
- Each lock serves its requests in the order that they came, but for upgrades, so a shared one never
  passes an exclusive one. A task that gets its lock goes behind the ready tasks. Shared requests at
  the front of a line get in one at each dispatch, and all before a dispatch is idle.
- A task gives up its lock when it ends, however it ends, and after any cleanup.
  `task.release_lock()` gives it up early, and keeps any buffer. If that call fails, it changes
  nothing.
- An abort cancels all of its command's tasks that are in line, and those behind them move up in the
  dispatches that follow. A task that has been given its lock keeps it until it ends, so nobody gets
  at a page that an aborted command is still programming.

### Upgrades
A task whose own lock is shared may ask for that same lock exclusive, with the usual
`:take_lock(number, :exclusive)`. No other task holds it exclusive in between, so what the task read
is still true afterwards. Garbage collection can take a lock shared, copy a page while hosts go on
reading it, give up its buffer, upgrade, and point the map at the copy. tests/moves.tests does that.

- If the task is the only holder, it's upgraded at once. Otherwise it keeps the lock shared, and
  waits ahead of the lock's whole line until the last other holder gives it up. New requests line
  up behind it, and the report counts it in `lock_waiters`.
- Either way it then goes behind the ready tasks, and is like any other exclusive holder.
- **Only one task at a time can wait to upgrade a lock,** since two would wait for each other
  forever. A request that's refused only for that reason faults as `:second_upgrade`, which stops its
  whole command. So ask first.
- `task.can_upgrade()` is true exactly when the task's own lock is shared, it has no buffer, the step
  hasn't spawned, and no other task is waiting to upgrade that lock. Asking never fails, and changes
  nothing, so a yes is only good for the step that asked. A cleanup is told no.
- An abort cancels an upgrade that's waiting. The task keeps its shared lock until it ends, and
  those behind it move up.
- It's out of order to upgrade with a buffer, or to ask for an ancestor's lock, for one's own as
  shared, or for one that the task has exclusive.

A move that's told no can give up its lock, ask for it exclusive, and check the map again, since a
writer may have got in between. In this program, three moves share a lock, and each programs just
one page. A host trims the second one's sector while it's in line, so that move leaves the map alone:

```stet
import firmware/stackless { Kernel, Limits, Next, StepTable, Task }
import firmware/stackless/flash { Flash }

// Each sector's page, and the last page used.
data Drive { map: [u32; 3] = [1, 2, 3], newest: u32 = 3 }

const trimmed = 0

fn share(edit _drive: Drive, edit _task: Task) -> Next { :take_lock(0, :shared) }
fn exclude(edit _drive: Drive, edit _task: Task) -> Next { :take_lock(0, :exclusive) }
fn take_buffer(edit _drive: Drive, edit _task: Task) -> Next { :take_buffer }

// A move saves its sector, the page that it copies, and the copy.
fn read_page(edit drive: Drive, edit task: Task) -> Next {
  task.saved[1] = drive.map[task.saved[0]]
  if task.saved[1] == trimmed { :done } else { :read(0, task.saved[1]) }
}

fn program_copy(edit drive: Drive, edit task: Task) -> Next {
  if task.has_failed { return :failed }
  drive.newest += 1
  task.saved[2] = drive.newest
  :program(0, drive.newest)
}

fn upgrade(edit _drive: Drive, edit task: Task) -> Next {
  if task.has_failed { return :failed }
  task.release_buffer()
  if not task.can_upgrade() { task.release_lock() }
  :take_lock(0, :exclusive)
}

fn remap(edit drive: Drive, edit task: Task) -> Next {
  [sector, source, target] = task.saved
  if drive.map[sector] == source { drive.map[sector] = target }
  :done
}

fn trim(edit drive: Drive, edit task: Task) -> Next {
  drive.map[task.saved[0]] = trimmed
  :done
}

fn main() {
  var table = StepTable<Drive>.new()
  mover = table.routine([share, take_buffer, read_page, program_copy, upgrade, remap])
  trimmer = table.routine([exclude, trim])

  limits = Limits { commands: 4, records: 4, buffers: 3, channels: 1, locks: 1 }
  var kernel = Kernel.new(table, limits), flash = Flash.new(), drive = Drive {}
  for sector in u32(0)..3 { kernel.submit(sector, mover, saved: [sector, 0, 0]) }
  kernel.submit(3, trimmer, saved: [1, 0, 0])
  while flash.run(edit kernel, edit drive) is some(completion) {
    Console.print("{completion.command} {completion.outcome}: {drive.map}")
  }
}
```
```text
0 succeeded: [4, 2, 3]
3 succeeded: [4, 0, 3]
1 succeeded: [4, 0, 3]
2 succeeded: [4, 0, 6]
```

If the old page could be erased and used for the same sector while the move is in line, compare a
count of that sector's writes, and not its page.

## Restarts
To simulate a restart, run the flash `until` some time, and then go on running it with a new kernel.
Give that kernel the same `buffer_size`, which is the size of a page.

- When the flash is run with a kernel that has no transfer in progress, it first drops any that it
  hasn't finished, as a power cut would. They change no page, and use up none of the failures that
  `fail_next` planned. Its pages and its clock stay.
- **The old kernel can't be resumed,** since its tasks would wait for transfers that are gone. If a
  transfer comes due, and the kernel doesn't have the same one in progress on that channel, the run
  panics before that transfer changes a page or a buffer.

## Speed and size
A kernel takes 36 bytes for each record, 8 for each command, 9 for each lock and 5 for each buffer,
beside what the buffers hold. What the proofs keep takes no memory and no time.

**Size `Limits.records` by the report's `peak_reserved_records`,** since a command is admitted by what
it declares. `peak_records` counts only those in use, so a command that declares 999 children and
spawns none has a peak of 1, and needs 1,000.

The bytes per blocked command are just the records that its tasks are using, and its entry in the
table of commands. They leave out its buffers and locks, and the records that are only reserved, as
a child's is before it's spawned and after it has ended. So that same command is reported as 44
bytes, while it keeps 36,000 bytes of records from the others.

These times are from a shared machine, where they vary by up to a factor of two between runs. A
dispatch takes 19 to 38 ns with anything from 20 to 65,535 records in use, even with tens of thousands
of tasks in line for a lock. The call that aborts 65,535 tasks takes 0.2 to 0.4 ms. test/largest.sh
repeats those timings.

bench/busy_drive/ is the load that the kernel is tuned on. It has 5 million reads, writes and garbage
collections on 49,152 records, with retries and aborts. That takes 5 to 7 s, depending on the
hardware's pace, in 2 MB of memory. Its hardware never touches the further 2 MB of buffers.

`dispatch` is inlined where it's called, so call it from one loop if the size of your code matters.

## What's proved
These hold over a whole run, for any limits, any order of submits, dispatches, aborts and
interrupts, and any firmware whose steps don't swap their `Task` for another kernel's.

They're proved of the *scheduler*, the part of the kernel that keeps track of which task has which
record, lock, buffer and channel. `dispatch` and the calls on a `Task` hand your steps' requests to
it. That they hand on the right ones is mostly only tested, as the next section says.

- **A declared child always gets a record.** `submit` admits a command exactly when its id is free,
  its records fit beside those already reserved, and its routine has the hash of the kernel's own.
  `spawn` succeeds exactly when the hash matches and the child fits in what's left of the number that
  its parent declared. The new task is just as it was asked for, and a refusal changes nothing.
- **The hardware keeps its buffer.** No submit, abort or fault ends or changes a transfer, and nor
  does anything that a step calls or asks for. Until `finish_transfer` ends it, its buffer isn't
  free, and only the task that took it and that task's descendants have it.
- **A channel has one transfer at a time.** A transfer is accepted exactly when its channel exists
  and, unless it's an erase, its task has a buffer that it may use. It starts at once exactly when
  that channel is idle.
- **A busy buffer is left to its transfers.** The check that `task.buffer()` makes passes exactly when
  the task has a buffer with no read or program in line or on the hardware. No other call on a task
  changes a buffer's bytes. Transfers may use a buffer together exactly when all are programs, so a
  read never shares one.
- **A parent resumes once, after its last child ends.** That child's end puts the parent behind the
  ready tasks, and any other child's leaves it waiting. No task is queued twice, and none runs while
  it has children.
- **An exclusive lock has one holder.** While a task holds a lock exclusive, whether by an upgrade
  or not, no other holds it.
- **A task keeps its lock until it gives it up or ends,** even after an abort, and its end always
  gives it up. The mode changes only by an upgrade that the task asked for. It may give the lock up
  early exactly when that's its own and the step hasn't spawned, and a refusal changes nothing.
- **Locks are taken in order, and in turn.** A request from a task with no lock of its own is
  accepted exactly when the lock exists, the task has no buffer, and its ancestors' locks are all
  lower. It gets the lock at once if the line is empty and no holder is in its way, and otherwise
  goes to the back. Serving a line lets in only its first task. `dispatch` never returns `:idle`
  while the first in a line could have its lock, or its upgrade.
- **No writer gets in before an upgrade.** A request from a task that has its own lock is accepted
  exactly when it's for that lock exclusive, the task has it shared and has no buffer, and no other
  task is waiting to upgrade it. The only holder is upgraded at once. Any other keeps the lock
  shared, and is first in its line for as long as it waits.
- **A step is told that it could upgrade exactly when that request would be accepted,** if the step
  returned it with no more calls on its task. A task of a stopped command is told no.
- **An abort cancels just the tasks that are in line.** It cancels each of its command's tasks that
  waits for a lock, an upgrade, a buffer or a channel, wakes no other task, and stops no other
  command. It doesn't hide a fault. Nothing else cancels a task, or takes one out of line without
  what it waited for.
- **A faulted command has been stopped.** If `dispatch` returns `:faulted(id, reason)`, that command
  is marked as stopped with that same reason. Stopping it cancels nothing.
- **Only the task that faulted is marked as faulted.** A fault marks the running task, a new task
  starts unmarked, and nothing else in the scheduler sets or clears a mark, even an abort or a
  child's end. `task.has_faulted()` returns that mark.
- **Tasks never all wait for each other.** If `dispatch` returns `:idle`, then some transfer has yet
  to end, or else no command is in flight and every record, buffer and lock is free. A command has no
  tasks left once it's returned as completed.
- **The report's current counts are right:** commands, records, reserved records, free buffers, held
  locks, the tasks in line for one, and blocked commands. So are their bytes, if `record_bytes` and
  `command_bytes` are.
- **A simulated transfer only gives a page bytes that were to be programmed to it,** even across
  restarts. They're the `transfer_bytes` of a program that the kernel has in progress for that page.
  This one is about the flash, and is checked on every transfer: the run panics if the kernel
  doesn't have the one that's due.
- **The scheduler never panics.** Nor do `submit`, `abort`, `finish_transfer`, `report`, `spawn`,
  `go_to`, `can_upgrade`, `is_canceled`, `has_faulted`, `release_buffer` or `release_lock`. That
  isn't proved of `dispatch`, `task.buffer()` or `transfer_bytes`, whose run-time checks are at the
  end of this page.

`dispatch`, `submit`, `finish_transfer` and `abort` are also proved to come to an end, and never to
allocate or free memory. That's shown for a firmware that can make each call on its task,
return anything and fault. What your own steps do is up to you.

The rules rest on one invariant, in scheduler/soundness.stet, which every call keeps. The
scheduler's proofs hold for any type of firmware, and those of `Kernel`'s calls are for the types used
in this package. If you put a claim on a function that calls the kernel, your own `stet prove` proves
the invariant again, which takes a few minutes the first time. slow/importer.sh tries that, and runs
this page's examples.

## What's only tested
No proof covers these:
- that the scheduler is asked for just what a step returned, such as the same lock and mode or the
  same operation, channel and page, and that `task.release_lock()` and `task.release_buffer()` do
  call it
- that a refusal or a fault gives the right reason, such as `:too_large` and not `:no_room`
- that a task resumes at the right step with its saved values, that failures reach parents and an
  abort adds none, and that a command completes with the right outcome
- that a stopped task runs its cleanup, which sees whether it was canceled or faulted, and still has
  its lock
- that buffers and channels are served in order, that an end wakes the buffer's waiter, the lock's
  and the parent in that order, and that a canceled task leaves the rest of its line in order
- that a waiting upgrade is granted in the very dispatch in which the last other holder gives up
- that every command does complete in the end, and that an aborted one starts no more transfers
- that `dispatch` itself, which puts the proved calls together, ends no transfer, cancels no task,
  takes away no lock, and returns every start, completion and fault that they give it
- that a command faults at most once, and that `Flash.run` then aborts it at once
- that `task.buffer()` goes by its check, that it and `transfer_bytes` give the right bytes for a
  buffer, and so that a page gets those that its buffer had when the program was asked for
- that another table's routine has another hash. It doesn't if the tables have the same name, and
  their steps do too
- that a table keeps one copy of what's stored with each step and cleanup
- the rest of the simulated flash, such as what a restart drops and keeps, and that a run changes
  pages only by its transfers
- the report's peaks and its mean bytes per blocked command, and the sizes of a record, a command
  and a lock, which are measured in an optimized build

Random firmware, with several routines, up to six channels and four locks, and aborts and interrupts
at random times, is compared with a plain model after every call, and watched for harm. Other tests
try large numbers in each of a record's fields, and compare the simulated flash with a model, with
and without restarts. The busy drive has to give the digests of transfers, completions and reports
that it gave before the kernel was tuned.

Constant time is measured, and not proved. test/constant_time.sh counts the instructions of each
dispatch, submit, spawn and interrupt in a development build, under long queues, long lines for
locks, upgrades, wide joins and deep trees. The longest has to take exactly as many with 256 tasks
as with 16. It needs valgrind, and is skipped without it. test/largest.sh fails if an optimized
dispatch with every record in use takes ten times as long as one with 20.

The kernel checks three things at run time, and would panic: that a task's step and its cleanup are
in the table, that a buffer's bytes are in its memory, and that a step hasn't swapped its `Task` for
another kernel's. That last check goes by the routine's hash, so it's only as sure as that is.
