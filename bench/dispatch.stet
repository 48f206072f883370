// Times the kernel on hardware that answers at once, from a few commands up to its limit of
// records. It checks its own counts, so it's also the test of the largest sizes.

import stackless { Kernel, Limits, Next, Routine, StepTable, Task }

const max_records = 0xffff
const channels = 16
const pages_per_load = 2_000_000

data Tally { pages: Int = 0, joins: Int = 0 }

fn split(edit _tally: Tally, edit task: Task, child: Routine) -> Next {
  for page in 0..task.saved[0] { task.spawn(child, [page + task.command, 0, 0]) }
  :join
}

fn count_join(edit tally: Tally, edit _task: Task) -> Next {
  tally.joins += 1
  :done
}

// There's only one lock, and one page in a thousand needs it exclusive.
fn take_lock(edit _tally: Tally, edit task: Task) -> Next {
  :take_lock(0, if task.saved[0] % 1000 == 0 { :exclusive } else { :shared })
}

// The page after each of those is read under a lock that's upgraded.
fn upgrade(edit _tally: Tally, edit task: Task) -> Next {
  if task.saved[0] % 1000 == 1 { :take_lock(0, :exclusive) } else { :go_on }
}

fn take_buffer(edit _tally: Tally, edit _task: Task) -> Next { :take_buffer }

fn read_page(edit _tally: Tally, edit task: Task) -> Next {
  :read(task.saved[0] % channels, task.saved[0])
}

fn count_page(edit tally: Tally, edit _task: Task) -> Next {
  tally.pages += 1
  :done
}

data Load {
  commands: u16,
  children: u16,
  buffers: u16,
  has_lock: Bool = false,
  upgrades: Bool = false,
}

data Wrong { what: Text }

Wrong is Shown {
  fn text(self) -> Text { "wrong {@what}" }
}

fn new_kernel(load: Load) -> (Kernel<Tally>, Routine) {
  var table = StepTable<Tally>.new()
  child = if load.upgrades {
    table.routine([take_lock, upgrade, take_buffer, read_page, count_page])
  } else if load.has_lock {
    table.routine([take_lock, take_buffer, read_page, count_page])
  } else {
    table.routine([take_buffer, read_page, count_page])
  }

  parent = table.routine([split(_, _, child), count_join])
  limits = Limits {
    commands: load.commands,
    records: max_records,
    buffers: load.buffers,
    buffer_size: 16,
    channels,
    locks: u16(Int(load.has_lock)),
  }

  (Kernel.new(table, limits), parent)
}

// Keeps the load's commands in flight, by submitting another as each one completes. Returns the
// nanoseconds that a dispatch took.
fn time_dispatches(load: Load) -> F64 {
  var (kernel, routine) = new_kernel(load)
  var tally = Tally {}, is_busy = [false; channels], submitted = Int(load.commands), dispatches = 0
  total = pages_per_load / Int(load.children)
  saved = [u32(load.children), 0, 0]
  start = Clock.monotonic()
  for id in 0..load.commands { kernel.submit(id, routine, saved, load.children) }
  loop {
    match kernel.dispatch(edit tally) {
      :idle => {
        if not is_busy.has(true) { break }
        for channel, edit busy in is_busy {
          if busy { busy = kernel.finish_transfer(channel) is not none }
        }

        continue
      }
      :ran => {}
      :start(transfer) => is_busy[transfer.channel] = true
      :completed(completion) => if submitted < total {
        kernel.submit(completion.command, routine, saved, load.children)
        submitted += 1
      }
      :faulted(_, _) => fail Wrong { what: "step" }
    }

    dispatches += 1
  }

  nanoseconds = F64((Clock.monotonic() - start).micros()) * 1000.0 / F64(dispatches)
  report = kernel.report()
  if tally != Tally { pages: total * load.children, joins: total } { fail Wrong { what: "tally" } }
  if report.records != 0 or report.free_buffers != load.buffers { fail Wrong { what: "leftovers" } }
  if report.peak_records != Int(load.commands) * (1 + load.children) { fail Wrong { what: "peak" } }
  lock = if load.upgrades { " and upgrades" } else if load.has_lock { " and a lock" } else { "" }
  Console.print(
    "{load.commands} commands of {load.children} children, {load.buffers} buffers{lock}: {nanoseconds.to_fixed(1)} ns a dispatch"
  )

  nanoseconds
}

// Aborts one command that has every record, while each channel is busy with one of its children.
fn time_abort() {
  var (kernel, routine) = new_kernel(Load { commands: 1, children: max_records - 1, buffers: 1024 })
  var tally = Tally {}
  kernel.submit(0, routine, [max_records - 1, 0, 0], max_records - 1)
  while kernel.dispatch(edit tally) is not :idle {}

  start = Clock.monotonic()
  _ = kernel.abort(0)
  Console.print("aborting {max_records} tasks: {(Clock.monotonic() - start).micros()} us")

  while kernel.dispatch(edit tally) is not :idle {}
  if kernel.report().free_buffers != 1024 - channels { fail Wrong { what: "buffers kept" } }
  for channel in 0..channels {
    if kernel.finish_transfer(channel) is not none { fail Wrong { what: "transfer after abort" } }
  }

  while kernel.dispatch(edit tally) is not :idle {}
  if kernel.report().records != 0 or tally != Tally {} { fail Wrong { what: "end of abort" } }
}

fn main() {
  base = time_dispatches(Load { commands: 4, children: 4, buffers: 128 })
  for load in [
    Load { commands: 256, children: 4, buffers: 128 },
    Load { commands: 4096, children: 4, buffers: 128 },
    Load { commands: max_records / 5, children: 4, buffers: 128 },
    Load { commands: max_records / 2, children: 1, buffers: max_records },
    Load { commands: 1, children: max_records - 1, buffers: 1 },
    Load { commands: max_records / 2, children: 1, buffers: 128, has_lock: true },
    Load { commands: 1, children: max_records - 1, buffers: 128, has_lock: true },
    Load { commands: 1, children: max_records - 1, buffers: 128, has_lock: true, upgrades: true },
  ] {
    // This leaves room for a busy machine. A dispatch that searched would be hundreds of times
    // slower.
    if time_dispatches(load) > 10.0 * base { fail Wrong { what: "time for a dispatch" } }
  }

  time_abort()
}
