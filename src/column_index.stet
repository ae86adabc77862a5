// Finds the last of a series of records that gives all of some columns. It looks at 64 records at a
// time, since a row's records may all give different columns, and each is compared with the rest.

// Each column has a bit for each position in the series, which is set if that record gives it. Its
// words stop after the last one that has a bit set.
pub type ColumnIndex { givers: Map<Text, List<u64>> = Map() }

pub fn ColumnIndex.new() -> ColumnIndex { ColumnIndex {} }

pub fn ColumnIndex.add(edit self, position: Size, names: [Text]) {
  for name in names {
    edit words = @givers.get_or_insert(name, [])
    words.grow_to(position / 64 + 1, 0)
    words[position / 64] |= u64(1) << (position % 64)
  }
}

// Returns the last position that has all of `names`, or none if there are no names.
pub fn ColumnIndex.last_with(self, names: [Text]) -> Size? {
  var columns = List<Size>()
  for name in names { columns.push(try @givers.position(name)) }

  for word in reverse 0..@givers.value_at(try columns.first()).size {
    var bits = u64.max_value()
    for column in columns {
      bits &= @givers.value_at(column).get(word) else 0
      if bits == 0 { break }
    }

    if bits != 0 { return word * 64 + 63 - bits.leading_zeros() }
  }

  none
}
