test "a search passes over what's too small or too early" {
  var space = FreeSpace.new()
  expect space.find(0, 1) is none

  for position, bytes in [9, 2, 0, 5, 7] { space.set(position, bytes) }
  expect space.find(0, 5) == 0 and space.find(1, 5) == 3 and space.find(1, 6) == 4
  expect space.find(1, 8) is none and space.find(5, 1) is none and space.find(99, 1) is none
}

type Position = Int where 0 <= it < 40
type Amount = Int where 0 <= it <= 5

test "it finds what a search from the left does" (changes: List<(Position, Amount)>) {
  var space = FreeSpace.new(), model = List.filled(40, 0)
  for (position, bytes) in changes {
    space.set(position, bytes)
    model[position] = bytes
  }

  for start in 0..=40 {
    for bytes in 1..=6 {
      expected = model[start..].find_where(left => left >= bytes).map(offset => start + offset)
      expect space.find(start, bytes) == expected
    }
  }
}
