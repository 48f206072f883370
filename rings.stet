// Circular lists of record numbers. Each number is in exactly one ring, and a run of neighbors
// moves to another in constant time, however long it is.

// Where a number is. A ring is known by the number that it has at 0.
internal spec data Seat { ring: Int, at: Int }

// Each number's seat, and the size of the ring that's known by it, which is 0 if there's none.
internal spec type Seating {
  internal readonly seats: List<Seat>,
  internal readonly sizes: List<Int>,
}
  claim @sizes.size == @seats.size, @sizes.sum() == @seats.size
  claim every ring, size in @sizes {
    size == 0 or (size > 0 and @seats[ring] == Seat { ring, at: 0 })
  }
  claim every seat in @seats {
    0 <= seat.ring < @seats.size and 0 <= seat.at < @sizes[seat.ring]
  }
  claim every a, seat_a in @seats {
    every b, seat_b in @seats { a == b or seat_a != seat_b }
  }

internal type Rings { successors: List<u16>, internal readonly seating: ProofOnly<Seating> }
  claim @seating.seats.size == @successors.size
  claim every number, successor in @successors {
    successor < @successors.size
      and @seating.seats[successor] == @seating.after(@seating.seats[number])
  }

internal spec fn Seating.after(self, seat: Seat) -> Seat {
  require 0 <= seat.ring < @sizes.size

  Seat { ..seat, at: if seat.at + 1 == @sizes[seat.ring] { 0 } else { seat.at + 1 } }
}

// Where this seat's number is once the `count` from `first` on have moved, and start at `target`.
internal spec fn Seat.moved(self, first: Seat, count: Int, target: Seat) -> Seat {
  if @ring == target.ring and @at >= target.at { return Seat { ..self, at: @at + count } }
  if @ring != first.ring or @at < first.at { return self }
  if @at >= first.at + count { return Seat { ..self, at: @at - count } }
  Seat { ..target, at: target.at + @at - first.at }
}

internal spec fn Seating.moved(self, first: Seat, count: Int, target: Seat) -> Seating {
  require 0 <= first.ring < @sizes.size, 0 <= target.ring < @sizes.size, first.ring != target.ring
  require count > 0, 0 <= first.at <= @sizes[first.ring] - count

  // A ring keeps its first number for as long as it has any.
  require first.at > 0 or count == @sizes[first.ring]
  require 0 < target.at <= @sizes[target.ring] or (target.at == 0 and @seats[target.ring] == first)
  claim result.seats.size == @seats.size

  sizes = @sizes.with_item_at(first.ring, @sizes[first.ring] - count)
  Seating {
    seats: @seats.map(seat => seat.moved(first, count, target)),
    sizes: sizes.with_item_at(target.ring, sizes[target.ring] + count),
  }
}

internal spec fn Seating.new(size: Int) -> Seating {
  require size > 0
  claim result.seats.size == size

  Seating {
    seats: range_list(0, size).map(at => Seat { ring: 0, at }),
    sizes: range_list(0, size).map(_ => 0).with_item_at(0, size),
  }
}

// Starts with one ring, of the numbers from 0 to `last` in order.
internal fn Rings.new(last: u16) -> Rings {
  var successors = List.filled(Int(last) + 1, u16(0))
  for number in 0..last { successors[number] = number + 1 }
  Rings { successors, seating: proof_only(Seating.new(last + 1)) }
}

internal fn Rings.after(self, number: u16) -> u16 { @successors[number] }

// Puts the number that follows `before` in a ring of its own, and returns it.
internal fn Rings.split_off(edit self, before: u16) -> u16 {
  proved require before < @seating.seats.size, @seating.after(@seating.seats[before]).at > 0

  number = @successors[before]
  @successors[before] = @successors[number]
  @successors[number] = number
  @seating = proof_only(@seating.moved(@seating.seats[number], 1, Seat { ring: number, at: 0 }))
  number
}

// A run can't go past the end of its ring, or move within it.
internal spec fn Seating.can_move_run(self, before: Int, last: Int, target: Int) -> Bool {
  0 <= before < @seats.size
    and 0 <= last < @seats.size
    and 0 <= target < @seats.size
    and @seats[before].ring == @seats[last].ring
    and @seats[target].ring != @seats[last].ring
    and if before == last {
      @sizes.get(@seats[last].ring) == @seats[last].at + 1
    } else {
      @seats[before].at < @seats[last].at
    }
}

internal spec fn Seating.with_run_moved(self, before: Int, last: Int, target: Int) -> Seating {
  opaque

  require @can_move_run(before, last, target)

  first = @after(@seats[before])
  @moved(first, @seats[last].at + 1 - first.at, Seat {
    ..@seats[target],
    at: @seats[target].at + 1,
  })
}

// Moves the run that follows `before` and ends with `last`, so that it follows `target`, which has
// to be in another ring. If `before` is `last`, the run is the whole of its ring.
internal fn Rings.move_run(edit self, before: u16, last: u16, target: u16) {
  proved require @seating.can_move_run(before, last, target)
  claim @seating == (old @seating).with_run_moved(before, last, target)

  first = @successors[before]
  @successors[before] = @successors[last]
  @successors[last] = @successors[target]
  @successors[target] = first
  @seating = proof_only(@seating.with_run_moved(before, last, target))
}
