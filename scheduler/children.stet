// How tasks spawn children, wait for them and resume after the last one.

part of scheduler

// The children of the step that's running. They're the free records up to `last`, and `records`
// counts them and the descendants that they've declared.
type Spawned { children: u16 = 0, records: u16 = 0, last: u16 = no_task }

// What the running step has left of its task's declaration.
fn Scheduler.spare_records(self, task: u16) -> Int {
  Int(@records[task].declared) - @spawned.records
}

internal fn Scheduler.spawn(edit self, parent: u16, step: u16, saved: Saved, children: Size)
    fails Fault {
  proved require @is_sound(), parent == @running
  claim never panics
  claim @is_sound(), @running == parent
  claim succeeds == (old self).can_spawn(children)
  claim if succeeds {
    has_spawned_child(old self, self, step, saved, children)
  } else {
    identical(self, old self)
  }

  if children >= @spare_records(parent) { fail :too_many_children }
  Record { command, buffer, .. } = @records[parent]
  @spawned.records += u16(1 + children)
  @spawned.children += 1
  @spawned.last = @rings.after(@spawned.last)
  proof spare_is_free(@tree, parent)
  @tree = proof_only(@tree.spawned(@spawned.last, parent, children))
  @create(@spawned.last, Record { saved, step, command, parent, declared: u16(children), buffer })
  proof sound_by_parts(self)
}

internal fn Scheduler.has_spawned(self) -> Bool { @spawned.children > 0 }

// Has the running task wait for the children that it has just spawned. None of them has run yet.
internal fn Scheduler.join(edit self, task: u16) {
  proved require @is_sound(), task != no_task, task == @running
  claim never panics
  claim @is_sound(), @running == no_task

  Spawned { children, last, .. } = replace(edit @spawned, Spawned {})
  if children == 0 { return @go_on(task) }
  edit command = @commands[@records[task].command]
  before = command.newest
  command.newest = last
  command.tasks.add_runnable(children)
  @rings.move_run(no_task, last, target: before)
  @tree = proof_only(@tree.joined(last))
  @counts.add_records(children)
  edit record = @records[task]
  record.awaited = children
  record.previous = before
  record.next = last
  @suspend(task, :joining)
  proof sound_by_parts(self)
}

fn Scheduler.end_child(edit self, task: u16, has_failed: Bool) {
  spec waiter = (old self).parent_of(task)

  proved require @is_sound(),
    @runs_alone(task),
    @records[task].parent != no_task,
    not @owns_buffer(task),
    @lock_of(task) is none
  claim never panics
  claim @is_sound(), @running == no_task
  claim keeps_transfers(old self, self), keeps_statuses(old self, self, except: waiter)
  claim (old self).is_joining(waiter), not @is_canceled(waiter)
  claim keeps_faults(old self, self, except: none)

  // The parent is made ready, once, if this was its last child, and otherwise it goes on waiting.
  claim not @is_live(task), @is_in_flight((old @records)[task].command)
  claim @is_joining(waiter) == @has_children(waiter)
  claim @ready_tasks()
    == (old self).ready_tasks() + if @has_children(waiter) { [] } else { [waiter] }

  Record { command, parent, .. } = @records[task]
  @leave_parent(task, has_failed)
  if @records[parent].awaited == 0 { @resume(parent) }

  // This comes after any parent has been woken, so the command isn't counted as blocked in between.
  @count_end(command)
  proof has_child(@tree, parent)
}

// Has the parent wait for one child fewer. The command's counts are left to `count_end`.
fn Scheduler.leave_parent(edit self, task: u16, has_failed: Bool) {
  proved require @is_sound(),
    @runs_alone(task),
    @records[task].parent != no_task,
    not @owns_buffer(task),
    @lock_of(task) is none
  claim never panics
  claim @is_consistent() and @still_counts_task((old @records)[task].command)
  claim @running == no_task, keeps_transfers(old self, self)
  claim keeps_statuses(old self, self, except: none)
  claim @ledger == (old @ledger).moved(task, :nowhere), @tree == (old @tree).child_ended(task)

  @running = no_task
  @ledger = proof_only(@ledger.moved(task, :nowhere))
  @tree = proof_only(@tree.child_ended(task))
  edit record = @records[@records[task].parent]
  if has_failed { record.marks.set_failed(true) }
  record.awaited -= 1
}

fn Scheduler.resume(edit self, parent: u16) {
  proved require @is_consistent() and @tree.is_joining(parent) and @records[parent].awaited == 0
  proved require @still_counts_task(@records[parent].command)
  claim never panics
  claim @is_consistent() and @still_counts_task((old @records)[parent].command)
  claim keeps_transfers(old self, self), keeps_statuses(old self, self, except: parent)
  claim not @is_canceled(parent)
  claim @ledger == (old @ledger).moved(parent, :queued(ready_queue))
  claim every task, node in @tree.nodes {
    if node.stage is :joining {
      task != parent
        and node.children == (old @tree).nodes[task].children
        and (old @tree).is_joining(task)
    }
  }

  Record { command, previous, next, .. } = @records[parent]
  @tree = proof_only(@tree.resumed(parent, following: @rings.after(next)))
  @free_children(command, before: previous, last: next)
  @wake(parent)
}

// The records go to the front of the free ones, since they're the likeliest to be in the cache.
fn Scheduler.free_children(edit self, id: u16, before: u16, last: u16) {
  proved require @rings.seating.can_move_run(before, last, target: no_task)

  edit command = @commands[id]
  if last == command.newest {
    command.newest = before
  } else {
    @records[@records[@rings.after(last)].parent].previous = before
  }

  @rings.move_run(before, last, target: no_task)
}
