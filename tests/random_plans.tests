// Draws the random firmware's routines, and what each of its steps will do. It checks nothing.
import random
import stackless { LockMode, Next }
import ./model { Child, Hold, Plan, Release, Shape }

// All that a plan may depend on, of the task that it's drawn for.
pub data Situation {
  steps: Int,
  position: Int,
  has_buffer: Bool,
  owns_buffer: Bool,
  is_buffer_busy: Bool,
  own_lock: Hold?,
  // The highest that any ancestor has.
  ancestors_lock: Int?,
}

pub data Planner {
  rng: random.Rng,
  // A child declares fewer descendants than this.
  spread: Int,
  // The channels that steps use, and the first number that the kernel has no channel for.
  channels: List<Int>,
  channel_limit: Int,
  // The same for the locks.
  locks: List<Int>,
  lock_limit: Int,
  // These are by a routine's number.
  shapes: List<Shape> = [],
  is_winding_down: Bool = false,
}

// Draws a few routines, which may be empty or long, and may have no cleanup. The last is foreign.
pub fn Planner.draw_routines(edit self) {
  for number in 0..@rng.between(1, 6) {
    steps = @pick([0, 1, 1, 2, 2, 3, 3, 4, 5, 300])
    @shapes.push(Shape { number, steps, has_cleanup: @rng.chance(0.7), is_foreign: false })
  }

  @shapes.push(Shape { number: @shapes.size, steps: 1, has_cleanup: false, is_foreign: true })
}

fn Planner.pick<T: Copy>(edit self, choices: [T]) -> T {
  @rng.choice(choices) else panic("there's always a choice")
}

pub fn Planner.draw_shape(edit self) -> Shape {
  own = @shapes.size - 1
  @shapes[if @rng.chance(0.01) { own } else { @rng.below(own) }]
}

fn Planner.draw_children(edit self, count: Int, spread: Int) -> List<Child> {
  List.filled_by(Size(count), _ => Child {
    shape: @draw_shape(),
    declared: Size(@rng.below(spread)),
  })
}

pub fn Planner.draw_plan(edit self, situation: Situation) -> Plan {
  var plan = @draw_work(situation)
  @suit_to_buffer(edit plan, situation)
  if not @locks.is_empty() { @add_locking(edit plan, situation) }
  if @is_winding_down { Plan { ..plan, spawns: [], next: :done } } else { plan }
}

// Most plans keep the kernel's rules, so that commands live long enough to get in each other's way.
fn Planner.draw_work(edit self, situation: Situation) -> Plan {
  Situation { steps, position, has_buffer, .. } = situation
  channel = @pick(@channels)
  page = u32.wrap(@rng.next())
  var plan = Plan { recovers: @rng.chance(0.3) }
  if @rng.chance(if position == steps - 1 { 0.9 } else { 0.3 }) { plan.jump = @rng.below(steps) }

  if @rng.chance(0.03) {
    plan.release = @pick(Release.all)
    plan.spawns = @draw_children(@rng.below(3), 3)
    if @rng.chance(0.2) { plan.jump = @pick([-1, steps]) }
    plan.next =
      @pick([Next.join, :go_on, :take_buffer, :read(channel, page), :erase(@channel_limit, page)])
    return plan
  }

  match @rng.below(12) {
    0..=3 => plan.spawns = @draw_children(@rng.below(4), @spread)
    4..=6 => plan.next = if has_buffer { :read(channel, page) } else { :take_buffer }
    7 => plan.next = if has_buffer { :program(channel, page) } else { :go_on }
    8 => plan.next = :erase(channel, page)
    9 => plan.next = :failed
    else => plan.next = :done
  }

  plan
}

// Has some owners give up a buffer that they don't need. Most reads of a busy buffer become
// programs, which have a chance of being accepted.
fn Planner.suit_to_buffer(edit self, edit plan: Plan, situation: Situation) {
  if situation.owns_buffer and @rng.chance(0.2) and plan.next is :join | :erase(_, _) {
    plan.release = :before_spawning
  }

  if plan.next is :read(channel, page) and situation.is_buffer_busy and @rng.chance(0.7) {
    plan.next = :program(channel, page)
  }
}

// Has some plans take a lock, upgrade it or give it up, nearly always by the rules. Low locks are
// the likeliest, so that lines form and children have some left.
fn Planner.add_locking(edit self, edit plan: Plan, situation: Situation) {
  Situation { has_buffer, own_lock, ancestors_lock, .. } = situation
  mode = @pick([LockMode.shared, :shared, :exclusive])
  allowed = @locks.filter(lock => ancestors_lock is not some(held) or lock > held)
  if @rng.chance(0.03) {
    plan.unlock = @pick(Release.all)
  } else if @rng.chance(0.03) {
    plan.next = :take_lock(@pick(@locks + [-1, @lock_limit]), mode)
  } else if own_lock is some(hold) {
    if @rng.chance(0.2) {
      plan.unlock = :before_spawning
    } else if hold.mode is :shared and @rng.chance(if has_buffer { 0.03 } else { 0.3 }) {
      plan.spawns = []
      plan.next = :take_lock(hold.lock, :exclusive)
    }
  } else if not has_buffer and not allowed.is_empty() and @rng.chance(0.7) {
    plan.spawns = []
    plan.next = :take_lock(if @rng.chance(0.7) { allowed[0] } else { @pick(allowed) }, mode)
  }
}
