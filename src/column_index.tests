import random

test "it finds what a plain search does, across several words" {
  var rng = random.new(each(0..10)), index = ColumnIndex.new(), added = List<List<Text>>()
  for position in 0..300 {
    // Some columns are rare, so that their words stop early.
    drawn = ["a", "b", "c", "d", "e", "f", "g"].filter(_ => rng.below(2) == 0)
      + ["x", "y"].filter(_ => rng.below(50) == 0)
      + ["id"]

    names = drawn.map(name => copy name)

    expect index.last_with(names)
      == added.find_last_where(others => names.all(name => others.has(name)))

    index.add(position, names)
    added.push(names)
  }
}
