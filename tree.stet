// An account of which task is whose child, which only proofs read. It says how a command's reserved
// records are shared out among its tasks, where the rings keep each task's children, and which task
// owns each buffer.

import ./records { no_buffer, no_task }
import ./rings { Seat, Seating }

internal spec type Stage = gone | active | joining

internal spec data Node {
  stage: Stage = :gone,
  command: Int = 0,
  parent: Int = no_task,
  declared: Int = 0,
  // How many children the task's latest step has spawned, and how many of those haven't ended. The
  // join sets both back to 0.
  brood: Int = 0,
  children: Int = 0,
  // What's left of the declaration. A child takes a record from it until the join, and its own
  // declaration until it ends.
  spare: Int = 0,
  // A joining task's children follow `before` in its command's ring, and end with `last`.
  before: Int = no_task,
  last: Int = no_task,
  buffer: Int = no_buffer,
}

internal spec fn Node.is_live(self) -> Bool { @stage is not :gone }

// There's a node for each record.
internal spec type Tree {
  internal readonly nodes: List<Node>,
  internal readonly seating: Seating,
  // For each command, the last record in its ring, or no_task if it isn't in flight.
  internal readonly newest: List<Int>,
  // The task that has spawned children and has yet to wait for them, if any.
  internal readonly spawner: Int,
  internal readonly unreserved: Int,
  // For each buffer, the task that took it, or no_task if it's free.
  internal readonly owners: List<Int>,
}
  claim 0 <= @spawner < @nodes.size, @nodes.size == @seating.seats.size
  claim @nodes[no_task] == Node {}, @seating.seats[no_task] == Seat { ring: no_task, at: 0 }
  claim are_in_range(@nodes)
  claim every task, node in @nodes {
    (node.brood > 0) == (node.stage is :joining or (task == @spawner and task != no_task))
      and 0 <= node.children <= node.brood
      and node.spare >= 0
      and node.declared >= 0
      and (node.is_live() or node.spare == 0)
      and (node.stage is :gone or node.brood > 0 or node.spare == node.declared)
  }
  claim @spawner == no_task or @nodes[@spawner].stage is :active
  claim @nodes[@spawner].children == @nodes[@spawner].brood
  claim count_children(@nodes)
  claim share_declarations(@nodes)
  claim @owners.size <= no_buffer, are_buffers_owned(@nodes, @owners)
  // There's a free record for all that the tasks have left of their declarations.
  claim @unreserved >= 0,
    @seating.sizes[no_task] - 1 - @nodes[@spawner].brood == @unreserved + all_spare(@nodes)
  claim @unreserved < @nodes.size, reserves_declarations(@nodes, @nodes.size - 1 - @unreserved)
  claim is_seated(@nodes, @seating, @newest, @spawner)

spec fn are_in_range(nodes: [Node]) -> Bool {
  every node in nodes {
    0 <= node.parent < nodes.size and 0 <= node.before < nodes.size and 0 <= node.last < nodes.size
  }
}

spec fn all_spare(nodes: [Node]) -> Int { nodes.sum(node => node.spare) }

// What's reserved is a record for each command's first task, and those that it declared.
internal spec fn reserves_declarations(nodes: [Node], reserved: Int) -> Bool {
  opaque

  reserved == nodes.sum(node => if node.is_live() and node.parent == no_task {
    1 + node.declared
  } else {
    0
  })
}

spec fn count_children(nodes: [Node]) -> Bool {
  opaque

  every task in 1..nodes.size {
    nodes[task].children == nodes.count(child => child.is_live() and child.parent == task)
  }
}

spec fn lent_by(nodes: [Node], task: Int) -> Int {
  nodes.sum(child => if child.is_live() and child.parent == task { child.declared } else { 0 })
}

spec fn share_declarations(nodes: [Node]) -> Bool {
  opaque

  every task, node in nodes {
    if node.is_live() {
      node.spare + node.brood + lent_by(nodes, task) == node.declared
    }
  }
}

// A task has its parent's buffer if that has one, and otherwise it owns any that it has.
spec fn are_buffers_owned(nodes: [Node], owners: [Int]) -> Bool {
  opaque

  (every task, node in nodes {
    if node.is_live() {
      if nodes.get(node.parent) is some(parent) and parent.buffer != no_buffer {
        node.buffer == parent.buffer
      } else {
        node.buffer == no_buffer or owners.get(node.buffer) == task
      }
    }
  })
    and every buffer, owner in owners {
      owner == no_task
        or (nodes.get(owner) is some(node)
          and node.is_live()
          and node.buffer == buffer
          and nodes.get(node.parent)?.buffer == no_buffer)
    }
}

// This is kept from the scheduler's proofs, which it would slow down. What they need of it is in
// the claims of the changes below.
spec fn is_seated(nodes: [Node], seating: Seating, newest: [Int], spawner: Int) -> Bool {
  opaque

  seating.seats.size == nodes.size
    and 0 <= spawner < nodes.size
    and are_in_range(nodes)
    and is_free_ring_right(nodes, seating.seats, spawner)
    and are_rings_commands(nodes, seating, newest)
    and are_runs_whole(nodes, seating.seats)
    and are_children_in_runs(nodes, seating.seats)
    and are_runs_only_children(nodes, seating.seats)
}

proof fn seating_rules(tree: Tree) {
  claim is_free_ring_right(tree.nodes, tree.seating.seats, tree.spawner)
  claim are_rings_commands(tree.nodes, tree.seating, tree.newest)
  claim are_runs_whole(tree.nodes, tree.seating.seats)
  claim are_children_in_runs(tree.nodes, tree.seating.seats)
  claim are_runs_only_children(tree.nodes, tree.seating.seats)
}

// The free ring starts with the spawner's children, and has no other tasks.
spec fn is_free_ring_right(nodes: [Node], seats: [Seat], spawner: Int) -> Bool {
  require seats.size == nodes.size, 0 <= spawner < nodes.size

  (spawner == no_task or seats[spawner].ring != no_task) and every task, node in nodes {
    if seats[task].ring == no_task {
      if 1 <= seats[task].at <= nodes[spawner].brood {
        node.stage is :active and node.parent == spawner and node.command == nodes[spawner].command
      } else {
        node.stage is :gone
      }
    }
  }
}

// Any other ring is one command's. It starts with its first task, and ends with its newest record.
spec fn are_rings_commands(nodes: [Node], seating: Seating, newest: [Int]) -> Bool {
  require seating.seats.size == nodes.size

  (every command, task in newest {
    task == no_task
      or (0 < task < nodes.size
        and seating.seats[task].ring != no_task
        and nodes[task].command == command)
  })
    and every task, node in nodes {
      ring = seating.seats[task].ring
      if ring != no_task {
        0 <= node.command < newest.size
          and seating.seats[newest[node.command]] == Seat { ring, at: seating.sizes[ring] - 1 }
          and (node.parent == no_task) == (task == ring)
          and (task != ring or node.is_live())
          and node.command == nodes[ring].command
      }
    }
}

// Whether a record is in the run of a joining task.
spec fn is_in_run(seats: [Seat], record: Int, node: Node) -> Bool {
  require 0 <= record < seats.size and 0 <= node.before < seats.size and 0 <= node.last < seats.size

  seats[record].ring == seats[node.last].ring
    and seats[node.before].at < seats[record].at <= seats[node.last].at
}

// A joining task's run comes after it in its ring, and has a record for each of its brood.
spec fn are_runs_whole(nodes: [Node], seats: [Seat]) -> Bool {
  require seats.size == nodes.size and are_in_range(nodes)

  every task, node in nodes {
    if node.stage is :joining {
      seats[node.before].ring == seats[task].ring == seats[node.last].ring
        and seats[task].at <= seats[node.before].at
        and seats[node.last].at == seats[node.before].at + node.brood
    }
  }
}

// A child keeps its place in its parent's run even once it has ended.
spec fn are_children_in_runs(nodes: [Node], seats: [Seat]) -> Bool {
  require seats.size == nodes.size and are_in_range(nodes)

  every task, node in nodes {
    if seats[task].ring != no_task and node.parent != no_task {
      nodes[node.parent].stage is :joining and is_in_run(seats, task, nodes[node.parent])
    }
  }
}

spec fn are_runs_only_children(nodes: [Node], seats: [Seat]) -> Bool {
  require seats.size == nodes.size and are_in_range(nodes)

  every task, node in nodes {
    every other, child in nodes {
      if node.stage is :joining and is_in_run(seats, other, node) { child.parent == task }
    }
  }
}

internal spec fn Tree.new(records: Int, commands: Int, buffers: u16) -> Tree {
  require records > 0
  claim result.nodes.size == records

  Tree {
    nodes: range_list(0, records).map(_ => Node {}),
    seating: Seating.new(records),
    newest: range_list(0, commands).map(_ => no_task),
    spawner: no_task,
    unreserved: records - 1,
    owners: range_list(0, buffers).map(_ => no_task),
  }
}

spec fn Tree.is_shaped_like(self, other: Tree) -> Bool {
  @nodes.size == other.nodes.size and @newest.size == other.newest.size
}

internal spec fn Tree.is_free(self, task: Int, at: Int) -> Bool {
  0 <= task < @nodes.size and @seating.seats[task] == Seat { ring: no_task, at }
}

// The task has no children, and no other task is spawning any.
internal spec fn Tree.is_alone(self, task: Int) -> Bool {
  0 <= task < @nodes.size and @nodes[task].stage is :active and @spawner == no_task
}

internal spec fn Tree.owns_buffer(self, task: Int) -> Bool {
  @nodes.get(task) is some(node) and @nodes.get(node.parent)?.buffer != node.buffer
}

internal spec fn Tree.given_buffer(self, task: Int, buffer: Int) -> Tree {
  require @is_alone(task) and @nodes[task].buffer == no_buffer, @owners.get(buffer) == no_task
  claim result.is_shaped_like(self)

  proof seating_rules(self)
  proof childless(self, task)

  Tree {
    ..self,
    nodes: @nodes.with_item_at(task, Node { ..@nodes[task], buffer }),
    owners: @owners.with_item_at(buffer, task),
  }
}

internal spec fn Tree.released_buffer(self, task: Int) -> Tree {
  require @is_alone(task), @owns_buffer(task)
  claim result.is_shaped_like(self)
  claim @owners.get(@nodes[task].buffer) == task, not result.owns_buffer(task)

  proof seating_rules(self)
  proof childless(self, task)

  Tree {
    ..self,
    nodes: @nodes.with_item_at(task, Node { ..@nodes[task], buffer: no_buffer }),
    owners: @owners.with_item_at(@nodes[task].buffer, no_task),
  }
}

internal spec fn Tree.admitted(self, task: Int, command: Int, declared: Int) -> Tree {
  require @spawner == no_task, @is_free(task, at: 1), @newest.get(command) == no_task
  require 0 <= declared < @unreserved
  claim result.is_shaped_like(self)
  claim task != no_task and @nodes[task].stage is :gone

  proof seating_rules(self)

  Tree {
    ..self,
    nodes: @nodes.with_item_at(task, Node { stage: :active, command, declared, spare: declared }),
    seating: @seating.moved(@seating.seats[task], 1, Seat { ring: task, at: 0 }),
    newest: @newest.with_item_at(command, task),
    unreserved: @unreserved - 1 - declared,
  }
}

internal spec fn Tree.spawned(self, task: Int, parent: Int, declared: Int) -> Tree {
  require @is_alone(parent) or (parent == @spawner and parent != no_task)
  require @nodes.get(parent) is some(own)
    and @is_free(task, at: own.brood + 1)
    and 0 <= declared < own.spare
  claim result.is_shaped_like(self)
  claim task != no_task and @nodes[task].stage is :gone

  proof seating_rules(self)

  node = @nodes[parent]
  Node { command, brood, children, spare, buffer, .. } = node
  Tree {
    ..self,
    nodes: @nodes
      .with_item_at(parent, Node {
        ..node,
        brood: brood + 1,
        children: children + 1,
        spare: spare - 1 - declared,
      })
      .with_item_at(task, Node {
        stage: :active,
        command,
        parent,
        declared,
        spare: declared,
        buffer,
      }),
    spawner: parent,
  }
}

// The spawner starts to wait, and its children move to the end of their command's ring.
internal spec fn Tree.joined(self, last: Int) -> Tree {
  require @nodes.get(@spawner) is some(own) and own.brood > 0 and @is_free(last, at: own.brood)
  claim result.is_shaped_like(self)
  claim @newest.get(@nodes[@spawner].command) is some(before)
    and @seating.can_move_run(no_task, last, before)
  claim every node in @nodes { node.stage is :gone or @newest.get(node.command) != no_task }

  proof seating_rules(self)

  node = @nodes[@spawner]
  before = @newest[node.command]
  seating = @seating.with_run_moved(no_task, last, target: before)
  proof unfold @seating.with_run_moved(no_task, last, target: before)
  end = @seating.seats[before]
  prove every other, seat in @seating.seats {
    if seat.ring != no_task {
      seating.seats[other] == seat and (seat.ring != end.ring or seat.at <= end.at)
    } else if 1 <= seat.at <= node.brood {
      seating.seats[other] == Seat { ..end, at: end.at + seat.at }
    } else {
      seating.seats[other].ring == no_task
    }
  }

  Tree {
    ..self,
    nodes: @nodes.with_item_at(@spawner, Node { ..node, stage: :joining, before, last }),
    seating,
    newest: @newest.with_item_at(node.command, last),
    spawner: no_task,
  }
}

internal spec fn Tree.child_ended(self, task: Int) -> Tree {
  require @is_alone(task) and @nodes[task].parent != no_task, not @owns_buffer(task)
  claim result.is_shaped_like(self)
  claim @is_joining(@nodes[task].parent),
    @nodes[@nodes[task].parent].command == @nodes[task].command

  proof seating_rules(self)

  node = @nodes[task]

  // The search can do without these, but then it may fail in a program that imports the package.
  proof {
    childless(self, task)
    has_child(self, node.parent)
  }

  parent = @nodes[node.parent]
  Tree {
    ..self,
    nodes: @nodes
      .with_item_at(task, Node { ..node, stage: :gone, spare: 0 })
      .with_item_at(node.parent, Node {
        ..parent,
        children: parent.children - 1,
        spare: parent.spare + node.declared,
      }),
  }
}

internal spec fn Tree.follows(self, task: Int, earlier: Int) -> Bool {
  0 <= task < @nodes.size
    and 0 <= earlier < @nodes.size
    and @seating.seats[task] == @seating.after(@seating.seats[earlier])
}

internal spec fn Tree.is_joining(self, task: Int) -> Bool {
  0 <= task < @nodes.size and @nodes[task].stage is :joining
}

// A task's last child has ended, so its run goes back to the free ring. If there's another run
// after that, which starts with `following`, then it closes the gap.
internal spec fn Tree.resumed(self, task: Int, following: Int) -> Tree {
  require @is_joining(task)
    and @nodes[task].children == 0
    and @follows(following, @nodes[task].last)
  require @spawner == no_task
  claim result.is_shaped_like(self)
  claim @seating.can_move_run(@nodes[task].before, @nodes[task].last, no_task)
  claim @newest.get(@nodes[task].command) is some(newest)
    and newest != no_task
    and (newest == @nodes[task].last
      or (@is_joining(@nodes[following].parent) and @nodes[following].parent != task))

  proof seating_rules(self)
  proof childless(self, task)
  proof runs_are_apart(self, task, following)

  node = @nodes[task]
  var nodes =
    @nodes.with_item_at(task, Node { ..node, stage: :active, brood: 0, spare: node.declared })
  var newest = @newest
  if node.last == @newest[node.command] {
    newest = newest.with_item_at(node.command, node.before)
  } else {
    neighbor = @nodes[following].parent
    nodes = nodes.with_item_at(neighbor, Node { ..nodes[neighbor], before: node.before })
  }

  seats = @seating.seats
  seating = @seating.with_run_moved(node.before, node.last, target: no_task)
  end = seats[node.last]
  prove every other, seat in seats {
    if seat.ring == no_task {
      seating.seats[other]
        == Seat { ..seat, at: if seat.at == 0 { 0 } else { seat.at + node.brood } }
    } else if is_in_run(seats, other, node) {
      seating.seats[other].ring == no_task
    } else {
      seating.seats[other] == Seat {
        ..seat,
        at: if seat.ring == end.ring and seat.at > end.at { seat.at - node.brood } else { seat.at },
      }
    }
  } by {
    unfold @seating.with_run_moved(node.before, node.last, target: no_task)
  }

  // Every other run keeps the records that it had.
  prove every owner, run in @nodes {
    if owner != task and run.stage is :joining {
      every other in 0..nodes.size {
        is_in_run(seating.seats, other, nodes[owner]) == is_in_run(seats, other, run)
      }
    }
  } by {
    prove seats[run.before].ring == seats[run.last].ring == seats[owner].ring
    prove seats[owner].ring != no_task
    prove nodes[owner].last == run.last
    prove nodes[owner].before == if run.before == node.last { node.before } else { run.before }
    cases seats[owner].ring == seats[task].ring,
      seats[run.last].at < seats[node.last].at,
      run.before == node.last
  }

  prove is_free_ring_right(nodes, seating.seats, @spawner)
  prove are_rings_commands(nodes, seating, newest)
  prove are_runs_whole(nodes, seating.seats)
  prove are_children_in_runs(nodes, seating.seats)
  prove are_runs_only_children(nodes, seating.seats)
  Tree { ..self, nodes, seating, newest }
}

internal spec fn Tree.completed(self, task: Int) -> Tree {
  require @is_alone(task), @seating.sizes.get(task) == 1, not @owns_buffer(task)
  claim result.is_shaped_like(self)
  claim @seating.can_move_run(task, task, no_task)

  proof seating_rules(self)

  node = @nodes[task]
  seating = @seating.with_run_moved(task, task, target: no_task)
  proof unfold @seating.with_run_moved(task, task, target: no_task)
  prove every other, seat in @seating.seats {
    if seat.ring == no_task or other == task {
      seating.seats[other].ring == no_task
    } else {
      seating.seats[other] == seat
    }
  }

  Tree {
    ..self,
    nodes: @nodes.with_item_at(task, Node { ..node, stage: :gone, spare: 0 }),
    seating,
    newest: @newest.with_item_at(node.command, no_task),
    unreserved: @unreserved + 1 + node.declared,
  }
}

internal proof fn childless(tree: Tree, task: Int) {
  require 0 < task < tree.nodes.size, tree.nodes[task].children == 0
  claim every child in tree.nodes { not child.is_live() or child.parent != task }
  claim lent_by(tree.nodes, task) == 0
}

// A command's first task is the last one in its ring to end.
internal proof fn ends_last(tree: Tree, task: Int, following: Int) {
  require tree.is_alone(task), tree.nodes[task].parent == no_task, tree.follows(following, task)
  claim tree.seating.sizes[task] == 1, tree.seating.seats[task] == Seat { ring: task, at: 0 }

  // A second record in the ring would be this task's child, since a parent comes before its run.
  seating_rules(tree)
}

internal proof fn spare_is_free(tree: Tree, task: Int) {
  require 0 <= task < tree.nodes.size
  claim tree.unreserved + tree.nodes[task].spare
    < tree.seating.sizes[no_task] - tree.nodes[tree.spawner].brood
}

// Any other run in a ring is wholly before or after this task's, and only one can be next to it.
proof fn runs_are_apart(tree: Tree, task: Int, following: Int) {
  spec seats = tree.seating.seats
  spec node = tree.nodes[task]

  require tree.is_joining(task) and tree.follows(following, node.last)

  claim every other, run in tree.nodes {
    if other != task and run.stage is :joining and seats[other].ring == seats[task].ring {
      seats[run.last].at <= seats[node.before].at
        or seats[run.before].at > seats[node.last].at
        or (run.before == node.last and other == tree.nodes[following].parent)
    }
  }

  claim if node.last != tree.newest[node.command] {
    neighbor = tree.nodes[tree.nodes[following].parent]
    neighbor.stage is :joining and neighbor.before == node.last
  }

  seating_rules(tree)
}

internal proof fn has_child(tree: Tree, task: Int) {
  require 0 < task < tree.nodes.size
  claim (tree.nodes[task].children > 0)
    == any child in tree.nodes { child.is_live() and child.parent == task }
}

internal proof fn has_ring(tree: Tree, command: Int) {
  require 0 <= command < tree.newest.size
  claim 0 <= tree.newest[command] < tree.nodes.size
  claim (tree.newest[command] != no_task)
    == any node in tree.nodes { node.is_live() and node.command == command }
}

// A number that's smaller for a parent than for its live children.
internal spec fn Tree.rank(self, task: Int) -> Int {
  seat = @seating.seats.get(task) else return 0
  if seat.ring == no_task { @nodes.size } else { seat.at }
}

internal proof fn parent_is_older(tree: Tree, task: Int) {
  spec parent = tree.nodes[task].parent

  require 0 <= task < tree.nodes.size and tree.nodes[task].is_live() and parent != no_task

  claim 0 <= tree.rank(parent) < tree.rank(task) <= tree.nodes.size
  claim tree.nodes[parent].is_live() and tree.nodes[parent].command == tree.nodes[task].command

  seating_rules(tree)
}

// Whether a task is this ancestor, or its child, or its child's child, and so on.
internal spec fn Tree.descends_from(self, task: Int, ancestor: Int) -> Bool {
  decreases max(0, @rank(task))

  parent = @nodes.get(task)?.parent else return false
  task == ancestor or (0 <= @rank(parent) < @rank(task) and @descends_from(parent, ancestor))
}

// Whoever has a buffer has it from the one task that took it.
internal proof fn owner_of(tree: Tree, task: Int) {
  spec node = tree.nodes[task]

  require 0 <= task < tree.nodes.size and node.is_live() and node.buffer != no_buffer
  decreases tree.rank(task)

  claim tree.owners.get(node.buffer) is some(owner)
    and tree.descends_from(task, owner)
    and tree.nodes.get(owner) is some(holder)
    and holder.is_live()
    and holder.command == node.command
    and (owner == task or holder.children > 0)

  if not tree.owns_buffer(task) {
    parent_is_older(tree, task)
    owner_of(tree, node.parent)
  }
}

// Nobody shares the buffer of an owner that has no children.
internal proof fn sole_holder(tree: Tree, owner: Int) {
  require tree.is_alone(owner) and tree.owns_buffer(owner)
  claim tree.nodes[owner].buffer != no_buffer
  claim every task, node in tree.nodes {
    if node.is_live() and node.buffer == tree.nodes[owner].buffer { task == owner }
  } by {
    owner_of(tree, task)
  }
}

// A command's ring has all of its tasks, and no others.
internal proof fn ring_of(tree: Tree, command: Int) {
  spec end = tree.seating.seats[tree.newest[command]]

  require tree.spawner == no_task
    and 0 <= command < tree.newest.size
    and 0 < tree.newest[command] < tree.nodes.size

  claim end.at + 1 == tree.seating.sizes[end.ring] <= tree.nodes.size
  claim every task, node in tree.nodes {
    if tree.seating.seats[task].ring == end.ring {
      node.command == command
    } else {
      not node.is_live() or node.command != command
    }
  }
}

// Below any task there's one that isn't joining, and it shares any buffer that the first has.
proof fn has_leaf(tree: Tree, task: Int) {
  spec buffer = tree.nodes[task].buffer

  require 0 <= task < tree.nodes.size and tree.nodes[task].is_live()
  require every node in tree.nodes { node.stage is not :joining or node.children > 0 }
  decreases tree.nodes.size - tree.rank(task)

  claim any leaf in tree.nodes {
    leaf.stage is :active and (buffer == no_buffer or leaf.buffer == buffer)
  }

  if tree.nodes[task].stage is :joining {
    // A joining task has a child that hasn't ended, so the search can go down a level.
    has_child(tree, task)
    if tree.nodes.find_where(child => child.is_live() and child.parent == task) is some(child) {
      parent_is_older(tree, child)
      has_leaf(tree, child)
    }
  }
}

// With no tasks, nothing is reserved and no buffer is owned. Otherwise some task isn't joining, and
// if any buffer is owned, then such a task has one.
internal proof fn has_holder(tree: Tree) {
  require every node in tree.nodes { node.stage is not :joining or node.children > 0 }
  claim (every node in tree.nodes { not node.is_live() })
    or any leaf in tree.nodes { leaf.stage is :active }
  claim (every owner in tree.owners { owner == no_task })
    or any leaf in tree.nodes { leaf.stage is :active and leaf.buffer != no_buffer }
  claim if (every node in tree.nodes { not node.is_live() }) {
    tree.unreserved == tree.nodes.size - 1
  }

  if tree.nodes.find_where(node => node.is_live()) is some(task) { has_leaf(tree, task) }
  if tree.owners.first_where(owner => owner != no_task) is some(owner) { has_leaf(tree, owner) }
}
