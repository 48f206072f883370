// Counts the commands that are blocked, and their records. That changes at nearly every dispatch,
// and whether it does is close to a coin toss, so each pair of 16-bit counts shares a word and is
// changed with no branch.

const high_one: u32 = 1 << 16

// A command's tasks. The low half counts them all, and the high half those that are ready or
// running.
internal type TaskCount { word: u32 }

// All of the tasks are runnable.
internal fn TaskCount.new(tasks: u16) -> TaskCount { TaskCount { word: tasks * (high_one + 1) } }

internal spec fn TaskCount.counts(self, all: Int, runnable: Int) -> Bool {
  @word == all + runnable * high_one
}

internal fn TaskCount.is_zero(self) -> Bool { @word == 0 }

internal fn TaskCount.add_runnable(edit self, tasks: u16) { @word += TaskCount.new(tasks).word }

// What the command adds to a Blocked while one of these runnable tasks waits. If there's only the
// one, then the word already reads as one command and its records.
fn TaskCount.share(self) -> u32 {
  if @word < 2 * high_one { @word } else { 0 }
}

// The high halves count commands, and the low halves their records, which can't carry since a
// kernel has under 65,536. `largest` is the largest share that any one command has had.
internal type Blocked { total: u32 = 0, largest: u32 = 0 }

internal spec fn Blocked.counts(self, commands: Int, records: Int) -> Bool {
  @total == records + commands * high_one
}

internal fn Blocked.new() -> Blocked { Blocked {} }
internal fn Blocked.commands(self) -> Int { @total / high_one }
internal fn Blocked.records(self) -> Int { @total % high_one }
internal fn Blocked.peak_records(self) -> Int { @largest % high_one }

internal fn Blocked.count_wait(edit self, edit tasks: TaskCount) {
  share = tasks.share()
  tasks.word -= high_one
  @total += share
  @largest = max(@largest, share)
}

// No task of a blocked command starts or ends, so its share is the same as when it blocked.
internal fn Blocked.count_wake(edit self, edit tasks: TaskCount) {
  tasks.word += high_one
  @total -= tasks.share()
}

// The task that ends has to be runnable, and not its command's last.
internal fn Blocked.count_end(edit self, edit tasks: TaskCount) {
  tasks.word -= 1
  @count_wait(edit tasks)
}
