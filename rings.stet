// Circular lists of record numbers. Each number is in exactly one ring, and a run of neighbors
// moves to another in constant time, however long it is.

internal type Rings { successors: List<u16> }

// Starts with one ring, of the numbers from 0 to `last` in order.
internal fn Rings.new(last: u16) -> Rings {
  var successors = List.filled(Int(last) + 1, u16(0))
  for number in 0..last { successors[number] = number + 1 }
  Rings { successors }
}

internal fn Rings.after(self, number: u16) -> u16 { @successors[number] }

// Puts the number that follows `before` in a ring of its own, and returns it.
internal fn Rings.split_off(edit self, before: u16) -> u16 {
  number = @successors[before]
  @successors[before] = @successors[number]
  @successors[number] = number
  number
}

// Moves the run that follows `before` and ends with `last`, so that it follows `target`, which has
// to be in another ring. If `before` is `last`, the run is the whole of its ring.
internal fn Rings.move_run(edit self, before: u16, last: u16, target: u16) {
  first = @successors[before]
  @successors[before] = @successors[last]
  @successors[last] = @successors[target]
  @successors[target] = first
}
