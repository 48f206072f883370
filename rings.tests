// Lists a ring from the number after `last`.
fn members(rings: Rings, last: u16) -> List<u16> {
  var numbers: List<u16> = [rings.after(last)]
  while numbers.last() is some(number) and number != last { numbers.push(rings.after(number)) }
  numbers
}

test "a run keeps its order in another ring, and a whole ring can move back" {
  var rings = Rings.new(5)
  expect rings.split_off(0) == 1 and members(rings, 1) == [1]

  last = each(u16(3), 4, 5)
  run = [u16(3), 4, 5].filter(number => number <= last)
  rest = [u16(2), 3, 4, 5, 0].filter(number => not run.has(number))
  rings.move_run(before: 2, last: last, target: 1)
  expect members(rings, 1) == run + [1] and members(rings, 0) == rest

  rings.move_run(before: 1, last: 1, target: 0)
  expect members(rings, 0) == run + [1] + rest
}

expect Rings.new(0).after(0) == 0
expect Rings.new(0xffff).after(0xfffe) == 0xffff and Rings.new(0xffff).after(0xffff) == 0
