// An account of where each task is, which only proofs read. It says outright what a record packs or
// leaves out: whether it's a task's at all, which queue that task is in, and in what order.

// A record that's free, or whose task has ended, is `nowhere`. A task is `aside` while it waits in
// no queue, as a parent does for its children.
internal spec type Place = nowhere | running | aside | queued(Int)

// The numbers of the queues. A channel's is `first_channel_queue` plus its own, and the locks'
// lines come after those.
internal const ready_queue = 0
internal const buffer_queue = 1
internal const first_channel_queue = 2

internal spec fn Place.is_runnable(self) -> Bool {
  self is :running or self == :queued(ready_queue)
}

internal spec data Job { place: Place = :nowhere, command: Int = 0 }

// A command's tasks, and those of them that are ready or running.
internal spec data Tally { all: Int = 0, runnable: Int = 0 }

// There's a job for each record, and a tally for each command.
internal spec type Ledger {
  internal readonly jobs: List<Job>,
  internal readonly queues: List<List<u16>>,
  internal readonly tallies: List<Tally>,
  internal readonly totals: Totals,
}
  claim 1 <= @jobs.size <= 0x1_0000, @jobs[0].place is :nowhere
  claim every job in @jobs { job.place is :nowhere or 0 <= job.command < @tallies.size }
  // A task is in the one queue that its place names, once.
  claim every queue, tasks in @queues {
    every task in tasks { task < @jobs.size and @jobs[task].place == :queued(queue) }
  }
  claim every tasks in @queues {
    every j in 0..tasks.size {
      every i in 0..j { tasks[i] != tasks[j] }
    }
  }
  claim every task, job in @jobs {
    if job.place is :queued(queue) { 0 <= queue < @queues.size and @queues[queue].has(task) }
  }
  claim are_tallied(@jobs, @tallies), are_totaled(@jobs, @tallies, @totals)
  claim are_bounded(@jobs, @tallies, @totals)

spec fn are_tallied(jobs: [Job], tallies: [Tally]) -> Bool {
  opaque

  every command, tally in tallies {
    tally.all == jobs.count(job => job.command == command and job.place is not :nowhere)
      and tally.runnable == jobs.count(job => job.command == command and job.place.is_runnable())
  }
}

// What's added up over all of the commands. One is blocked if it has tasks and none can run.
internal spec data Totals {
  tasks: Int = 0,
  commands: Int = 0,
  blocked_tasks: Int = 0,
  blocked_commands: Int = 0,
}

spec fn Tally.is_blocked(self) -> Bool { @all > 0 and @runnable == 0 }

internal spec fn Totals.plus(self, times: Int, tally: Tally) -> Totals {
  Totals {
    tasks: @tasks + times * tally.all,
    commands: @commands + times * Int(tally.all > 0),
    blocked_tasks: @blocked_tasks + times * if tally.is_blocked() { tally.all } else { 0 },
    blocked_commands: @blocked_commands + times * Int(tally.is_blocked()),
  }
}

spec fn are_totaled(jobs: [Job], tallies: [Tally], totals: Totals) -> Bool {
  opaque

  totals.tasks == jobs.count(job => job.place is not :nowhere)
    and totals.tasks == tallies.sum(tally => tally.all)
    and totals.commands == tallies.count(tally => tally.all > 0)
    and totals.blocked_tasks == tallies.sum(tally => if tally.is_blocked() { tally.all } else { 0 })
    and totals.blocked_commands == tallies.count(tally => tally.is_blocked())
}

// These follow from the counts, and are what the scheduler needs to fit them into 16 bits.
spec fn are_bounded(jobs: [Job], tallies: [Tally], totals: Totals) -> Bool {
  0 <= totals.blocked_commands <= totals.blocked_tasks <= totals.tasks < jobs.size
    and 0 <= totals.commands <= totals.tasks
    and (every job in jobs {
      job.place is :nowhere
        or (tallies.get(job.command) is some(tally)
          and if job.place.is_runnable() { tally.runnable > 0 } else { tally.runnable < tally.all })
    })
    and every tally in tallies {
      0 <= tally.runnable <= tally.all
        and if tally.is_blocked() {
          tally.all <= totals.blocked_tasks and totals.blocked_commands > 0
        } else {
          tally.all + totals.blocked_tasks <= totals.tasks
        }
    }
}

proof fn counts_are_bounded(jobs: [Job], tallies: [Tally], totals: Totals) {
  require jobs.size > 0 and jobs[0].place is :nowhere
  require every job in jobs { job.place is :nowhere or 0 <= job.command < tallies.size }
  require are_tallied(jobs, tallies), are_totaled(jobs, tallies, totals)
  claim are_bounded(jobs, tallies, totals)

  unfold are_tallied(jobs, tallies)
  unfold are_totaled(jobs, tallies, totals)
  prove every tally in tallies { 0 <= tally.runnable <= tally.all }
  prove every command, tally in tallies {
    tally.all - tally.runnable == jobs.count(
      job => job.command == command and job.place is not :nowhere and not job.place.is_runnable()
    )
  }

  prove totals.tasks - totals.blocked_tasks
    == tallies.sum(tally => if tally.is_blocked() { 0 } else { tally.all })
}

internal proof fn has_tasks(ledger: Ledger, command: Int) {
  require 0 <= command < ledger.tallies.size
  claim (ledger.tallies[command].all == 0)
    == every job in ledger.jobs { job.command != command or job.place is :nowhere }
}

internal spec fn Ledger.new(records: Int, commands: Int, channels: Int, locks: Int) -> Ledger {
  require 1 <= records <= 0x1_0000
  claim result.jobs.size == records

  Ledger {
    jobs: range_list(0, records).map(_ => Job {}),
    queues: range_list(0, first_channel_queue + channels + locks).map(_ => []),
    tallies: range_list(0, commands).map(_ => Tally {}),
    totals: Totals {},
  }
}

spec fn Ledger.is_shaped_like(self, other: Ledger) -> Bool {
  @jobs.size == other.jobs.size
    and @queues.size == other.queues.size
    and @tallies.size == other.tallies.size
}

internal spec fn Tally.moved(self, from: Place, to: Place) -> Tally {
  Tally {
    all: @all + Int(from is :nowhere) - Int(to is :nowhere),
    runnable: @runnable - Int(from.is_runnable()) + Int(to.is_runnable()),
  }
}

// Moves a task that's in no queue. If `place` names one, it goes to the back.
internal spec fn Ledger.moved(self, task: u16, place: Place) -> Ledger {
  require task < @jobs.size and @jobs[task].place is :running | :aside
  require if place is :queued(queue) { 0 <= queue < @queues.size }
  claim result.is_shaped_like(self)

  job = @jobs[task]
  jobs = @jobs.with_item_at(task, Job { ..job, place })
  queues = if place is :queued(queue) {
    @queues.with_item_at(queue, @queues[queue] + [task])
  } else {
    @queues
  }

  tally = @tallies[job.command].moved(job.place, place)
  tallies = @tallies.with_item_at(job.command, tally)
  totals = @totals.plus(-1, @tallies[job.command]).plus(1, tally)
  proof counts_are_bounded(jobs, tallies, totals)
  Ledger { jobs, queues, tallies, totals }
}

// Puts a task that's aside at the front of a queue that it waits in.
internal spec fn Ledger.put_first(self, task: u16, queue: Int) -> Ledger {
  require task < @jobs.size and @jobs[task].place is :aside, ready_queue < queue < @queues.size
  claim result.is_shaped_like(self)

  Ledger {
    ..self,
    jobs: @jobs.with_item_at(task, Job { ..@jobs[task], place: :queued(queue) }),
    queues: @queues.with_item_at(queue, [task] + @queues[queue]),
  }
}

// Takes a task out of a queue. If it was ready then it's running, and otherwise it's aside.
internal spec fn Ledger.taken(self, queue: Int, at: Int) -> Ledger {
  require 0 <= queue < @queues.size and 0 <= at < @queues[queue].size
  claim result.is_shaped_like(self)

  task = @queues[queue][at]
  place: Place = if queue == ready_queue { :running } else { :aside }
  Ledger {
    ..self,
    jobs: @jobs.with_item_at(task, Job { ..@jobs[task], place }),
    queues: @queues.with_item_at(queue, @queues[queue].without(at)),
  }
}

// Gives a record to a new task, which is about to be made ready.
internal spec fn Ledger.added(self, task: u16, command: u16) -> Ledger {
  require 0 < task < @jobs.size and @jobs[task].place is :nowhere, command < @tallies.size
  claim result.is_shaped_like(self)

  jobs = @jobs.with_item_at(task, Job { place: :running, command })
  tally = @tallies[command].moved(:nowhere, :running)
  tallies = @tallies.with_item_at(command, tally)
  totals = @totals.plus(-1, @tallies[command]).plus(1, tally)
  proof counts_are_bounded(jobs, tallies, totals)
  Ledger { ..self, jobs, tallies, totals }
}

// Takes a task out of its queue, wherever it is in that.
internal spec fn Ledger.withdrawn(self, task: u16) -> Ledger {
  require task < @jobs.size and @jobs[task].place is :queued(_)
  claim result.is_shaped_like(self)

  :queued(queue) = @jobs[task].place else return self
  @taken(queue, at: @queues[queue].find(task) else 0)
}
