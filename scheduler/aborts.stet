// How an abort or a fault stops a command, and how an abort cancels its tasks' waits.

part of scheduler

internal fn Scheduler.is_stopped(self, command: u16) -> Bool {
  proved require @has_id(command)
  claim never panics

  @commands[command].stop is not none
}

// Stops the running task's command, and marks that task as the one that faulted.
internal fn Scheduler.fault(edit self, fault: Fault) {
  proved require @is_sound(), @running != no_task
  claim never panics
  claim @is_sound(), @running == old @running, @is_stopped(@records[@running].command)
  claim @has_faulted(@running), keeps_faults(old self, self, except: @running)

  @commands[@records[@running].command].stop = :faulted(fault)
  @records[@running].marks.set_faulted()
}

// Stops a command, and cancels those of its tasks that wait in a queue, so that they can end. It
// frees nothing itself: a buffer or a lock is released only when its owner ends.
internal fn Scheduler.abort(edit self, id: Int) -> Bool {
  proved require @is_sound(), @running == no_task
  claim never panics
  claim @is_sound(), @running == no_task
  claim leaves_hardware_alone(old self, self), result == (old self).is_in_flight(id)
  claim if result { has_stopped(old self, self, id) } else { identical(self, old self) }

  // No task loses a lock, and none moves up.
  claim @locks.holds == old @locks.holds

  proof if 0 <= id < @commands.size {
    in_flight(@ledger, @tree, id)
    has_ring(@tree, id)
  }

  edit command = @commands.get(id) else return false
  if command.tasks.is_zero() { return false }
  if command.stop is none { command.stop = :aborted }

  newest = command.newest
  var task = newest
  spec ring = @tree.seating.seats[newest].ring
  proof ring_of(@tree, id)

  // A ring has no more records than there are, and saying so shows that this ends.
  for visited in 0..@records.size {
    invariant @is_sound(), @running == no_task
    invariant @stop_of(id) == ((old self).stop_of(id) else :aborted)
    invariant visited < @tree.seating.sizes[ring]
    invariant @tree.seating.after(@tree.seating.seats[task]) == Seat { ring, at: visited }
    invariant every other, seat in @tree.seating.seats {
      if seat.ring == ring and seat.at < visited and (old self).awaits_turn(other) {
        @is_canceled(other)
      } else {
        @records[other].status == (old @records)[other].status
      }
    }

    invariant leaves_hardware_alone(old self, self), keeps_transfers(old self, self)
    invariant stops_no_other(old self, self, id), @locks.holds == old @locks.holds

    task = @rings.after(task)
    @cancel_wait(task)
    if task == newest { return true }
  }

  panic("a command's ring comes back to its newest record")
}

fn Scheduler.cancel_wait(edit self, task: u16) {
  proved require @is_sound(), @running == no_task, task < @records.size
  claim never panics
  claim @is_sound(), @running == no_task
  claim leaves_hardware_alone(old self, self), keeps_transfers(old self, self)
  claim @records[task].status
    == if (old self).awaits_turn(task) { :canceled } else { (old @records)[task].status }
  claim keeps_statuses(old self, self, except: task), @locks.holds == old @locks.holds
  claim every id, command in old @commands { @commands[id].stop == command.stop }

  match @records[task].status {
    :awaiting_shared | :awaiting_exclusive | :awaiting_upgrade => return @cancel_lock_wait(task)
    :awaiting_buffer => @leave_buffer_queue(task)
    :awaiting_read | :awaiting_program => {
      @busy.remove(task, @records[task].buffer)
      @leave_channel_queue(task)
    }
    :awaiting_erase => @leave_channel_queue(task)
    // The hardware can't be interrupted, and a parent has to outlast its children.
    :on_flash | :joining => return
    :not_waiting | :canceled => return
  }

  @wake_canceled(task)
  proof canceling_keeps_matches(old self, self, task)
}

fn Scheduler.wake_canceled(edit self, task: u16) {
  proved require @is_linked_and_counted(), task < @records.size
  proved require @running == no_task, @spawned.children == 0
  proved require @is_placed(task, :aside)
  claim never panics
  claim @is_linked_and_counted(), @is_canceled(task)
  claim @ledger == (old @ledger).moved(task, :queued(ready_queue))
  claim only_relinks(old self, self, except: task)
  claim every id, command in old @commands { @commands[id].stop == command.stop }

  @wake(task)
  @records[task].status = :canceled
}
