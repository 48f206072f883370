// A firmware whose every step carries out a random plan, and tells the watchers what it does.
import stackless { Cleanup, Fault, Next, Routine, StepTable, Task }
import ./model { Child, Plan, Shape, Turn }
import ./random_plans { Planner, Situation }
import ./watchers { Tag, Watchers, nobody, stamp_offset, tag_of }

// A buffer has its owner's stamp, and then four random bytes.
pub const buffer_size = 8
const noise_offset = 4

pub data Firmware {
  planner: Planner,
  watchers: Watchers = Watchers {},
  // There's one for each of the planner's shapes.
  routines: List<Routine> = [],
  next_name: u32 = 1,
  // What the last dispatch saw and did, to compare with the model.
  turn: Turn? = none,
  plan: Plan = Plan {},
}

pub fn Firmware.build_table(edit self) -> StepTable<Firmware> {
  var own = StepTable<Firmware>.new(), other = StepTable<Firmware>.new("other")
  @planner.draw_routines()
  for Shape { number, steps, has_cleanup, is_foreign } in @planner.shapes {
    on_stop: Cleanup<Firmware>? = if has_cleanup { clean_up(_, _, number) } else { none }
    edit table = if is_foreign { other } else { own }
    @routines.push(
      table.routine(List.filled_by(Size(steps), at => improvise(_, _, number, at)), on_stop)
    )
  }

  own
}

fn improvise(edit firmware: Firmware, edit task: Task, routine: Int, position: Int) -> Next {
  expect task.position == position
  firmware.begin_turn(task, routine, is_cleanup: false)
  firmware.write_buffer(edit task)

  steps = firmware.planner.shapes[routine].steps
  plan = firmware.planner.draw_plan(firmware.situation_of(task, steps))
  firmware.carry_out(edit task, plan)
  is_last = (plan.jump is none and position == steps - 1) or plan.next is :done | :failed
  if is_last { firmware.watchers.on_last_turn(tag_of(task).name) }
  plan.next
}

fn clean_up(edit firmware: Firmware, task: Task, routine: Int) {
  firmware.begin_turn(task, routine, is_cleanup: true)
  firmware.watchers.on_cleanup(task)
}

fn Firmware.begin_turn(edit self, task: Task, routine: Int, is_cleanup: Bool) {
  @watchers.on_turn(task, @planner.shapes[routine].has_cleanup)
  @turn = Turn {
    name: tag_of(task).name,
    routine,
    position: task.position,
    has_failed: task.has_failed,
    is_canceled: task.is_canceled(),
    has_faulted: task.has_faulted(),
    is_cleanup,
    can_upgrade: task.can_upgrade(),
    buffer_fault: buffer_fault(task),
  }
}

fn buffer_fault(task: Task) -> Fault? {
  _ = task.buffer() catch fault { return fault }
  none
}

// Stamps a new buffer, and changes what follows the stamp if the kernel allows it.
fn Firmware.write_buffer(edit self, edit task: Task) {
  Tag { name, owner, is_buffer_new } = tag_of(task)
  if is_buffer_new { task.buffer().store_le32(stamp_offset, name) }
  task.saved = Tag { name, owner }.saved()

  edit bytes = task.buffer() catch _ { return }
  bytes.store_le32(noise_offset, u32.wrap(@planner.rng.next()))
  @watchers.transfers.on_write(owner, bytes.load_le64(0))
}

fn Firmware.situation_of(self, task: Task, steps: Int) -> Situation {
  Tag { name, owner, .. } = tag_of(task)
  Situation {
    steps,
    position: task.position,
    has_buffer: owner != nobody,
    owns_buffer: owner == name,
    is_buffer_busy: @watchers.transfers.is_busy(owner),
    own_lock: @watchers.locks.asked.get(name),
    ancestors_lock: @ancestors_lock(name),
  }
}

// The highest lock that a task's ancestors have asked for.
fn Firmware.ancestors_lock(self, name: u32) -> Int? {
  parent = try @watchers.joins.parent_of(name)
  @watchers.locks.asked.get(parent)?.lock else @ancestors_lock(parent)
}

// Does all of a plan but return its `next`.
fn Firmware.carry_out(edit self, edit task: Task, plan: Plan) {
  name = tag_of(task).name
  @plan = plan
  if plan.recovers { task.has_failed = false }
  if plan.release is :before_spawning { release(edit task) }
  if plan.unlock is :before_spawning { @unlock(edit task) }
  @spawn_children(edit task, plan.spawns)
  if plan.release is :after_spawning { release(edit task) }
  if plan.unlock is :after_spawning { @unlock(edit task) }
  @watchers.on_request(task, plan.next)
  if plan.next is :take_buffer and tag_of(task).owner == nobody {
    task.saved = Tag { name, owner: name, is_buffer_new: true }.saved()
  }

  if plan.jump is some(target) { task.go_to(target) }
}

// A step may make do with the children that fit, so this cuts the plan down to those that it tried.
fn Firmware.spawn_children(edit self, edit task: Task, children: [Child]) {
  Tag { name, owner, .. } = tag_of(task)
  for at, Child { shape, declared } in children {
    child = Tag { name: @next_name, owner }
    task.spawn(@routines[shape.number], child.saved(), declared) catch fault {
      @plan.spawns.truncate(at + 1)
      if @planner.rng.chance(0.05) { fail fault }
      @plan.spawns.truncate(at)
      return
    }

    @next_name += 1
    is_sure_of_turn = shape.steps > 0 and shape.has_cleanup
    @watchers.joins.on_spawn(name, child.name, is_sure_of_turn)
  }
}

fn release(edit task: Task) {
  task.release_buffer()
  task.saved = Tag { ..tag_of(task), owner: nobody }.saved()
}

fn Firmware.unlock(edit self, edit task: Task) {
  task.release_lock()
  @watchers.locks.on_release(tag_of(task).name)
}
