// Finds the last of a series of records that gives all of some columns. It looks at 64 records at a
// time, since a row's records may all give different columns, and each is compared with the rest.

// Each column has a bit for each position in the series, which is set if that record gives it. Its
// words stop after the last one that has a bit set.
pub type ColumnIndex { givers: Map<Text, List<u64>> = Map() }

pub fn ColumnIndex.new() -> ColumnIndex {
  claim every position: Size {
    every name: Text { not result.has(position, name) }
  }

  ColumnIndex {}
}

pub fn ColumnIndex.add(edit self, position: Size, names: [Text]) {
  claim every other: Size {
    every name: Text {
      if @has(other, name) {
        (old self).has(other, name) or (other == position and names.has(name))
      }
    }
  }

  for name in names {
    invariant every other: Size {
      every known: Text {
        if @has(other, known) {
          (old self).has(other, known) or (other == position and names.has(known))
        }
      }
    }

    edit words = @givers.get_or_insert(name, [])
    words.grow_to(position / 64 + 1, 0)
    words[position / 64] |= u64(1) << (position % 64)
  }
}

// Returns the last position that has all of `names`, or none if there are no names.
pub fn ColumnIndex.last_with(self, names: [Text]) -> Size? {
  claim if result is some(position) {
    names.size > 0 and every name in names { @has(position, name) }
  }

  var columns = List<Size>()
  for at, name in names {
    invariant columns.size == at
    invariant every n, column in columns {
      column < @givers.size and @givers.key_at(column) == names[n]
    }

    columns.push(try @givers.position(name))
  }

  for word in reverse 0..@givers.value_at(try columns.first()).size {
    var bits = u64.max_value()
    for at, column in columns {
      invariant every done in columns[..at] {
        every bit in 0..64 {
          if has_bit(bits, bit) { has_bit(@givers.value_at(done).get(word) else 0, bit) }
        }
      }

      bits &= @givers.value_at(column).get(word) else 0
      if bits == 0 { break }
    }

    if bits != 0 { return word * 64 + 63 - bits.leading_zeros() }
  }

  none
}

pub spec fn ColumnIndex.has(self, position: Size, name: Str) -> Bool {
  @givers.get(name) is some(words) and has_bit(words.get(position / 64) else 0, position % 64)
}
