// How commands are admitted, and how they complete.

part of scheduler

type Command {
  // The command is in flight while it has any.
  tasks: TaskCount = TaskCount(0),
  // The last record in the command's ring, which its first task follows.
  newest: u16 = no_task,
  // Once this is set, none of the command's steps run, and it's how the command will complete.
  stop: Outcome? = none,
}

// Limits.records, which leaves out no_task's.
fn Scheduler.capacity(self) -> Int { @records.size - 1 }

internal fn Scheduler.admit(edit self, id: Int, step: u16, saved: Saved, children: Size)
    fails Refusal {
  proved require @is_sound(), @running == no_task
  claim never panics
  claim @is_sound(), @running == no_task
  claim succeeds == (old self).can_admit(id, children)
  claim if succeeds {
    has_admitted(old self, self, id, step, saved, children)
  } else {
    identical(self, old self)
  }

  command = @commands.get(id) else fail :no_such_id
  proof {
    in_flight(@ledger, @tree, id)
    has_ring(@tree, id)
  }

  if not command.tasks.is_zero() { fail :id_in_use }
  if children >= @capacity() { fail :too_large }
  if children >= @capacity() - @reserved { fail :no_room }

  @reserved += u16(1 + children)
  @counts.peak_reserved = max(@counts.peak_reserved, @reserved)
  @counts.commands += 1
  @counts.peak_commands = max(@counts.peak_commands, @counts.commands)
  proof spare_is_free(@tree, no_task)
  prove @rings.seating.seats[no_task] == Seat { ring: no_task, at: 0 }
    and @rings.seating.sizes[no_task] > 1
  task = @rings.split_off(no_task)
  @tree = proof_only(@tree.admitted(task, id, children))
  @commands[id] = Command { tasks: TaskCount(1), newest: task }
  @counts.add_records(1)
  @create(task, Record { saved, step, command: u16(id), declared: u16(children) })
  proof sound_by_parts(self)
}

fn Scheduler.complete(edit self, task: u16, has_failed: Bool) -> Completion {
  proved require @is_sound(),
    @runs_alone(task),
    @records[task].parent == no_task,
    not @owns_buffer(task),
    @lock_of(task) is none
  claim never panics
  claim @is_sound(), @running == no_task
  claim result.command == (old @records)[task].command, not @is_in_flight(result.command)
  claim @records == old @records

  record = @records[task]
  proof ends_last(@tree, task, @rings.after(task))
  @running = no_task
  @ledger = proof_only(@ledger.moved(task, :nowhere))
  @tree = proof_only(@tree.completed(task))
  proof {
    in_flight(@ledger, @tree, record.command)
    has_ring(@tree, record.command)
  }

  @rings.move_run(task, task, target: no_task)
  @reserved -= 1 + record.declared
  @counts.commands -= 1
  @counts.records -= 1
  edit command = @commands[record.command]
  command.tasks = TaskCount(0)
  outcome: Outcome = command.stop else if has_failed { :failed } else { :succeeded }
  Completion { command: record.command, outcome, saved: record.saved }
}
