// Keeps different kinds of value for one column out of each other's statements.
//
// Postgres reads all of a column of an update's `values` list as one type, which it picks from the
// table's and from those that the driver sends. So beside a time, a text would be read as a time.
import sql { Value }
import ./input { Record }
import ./specs/promises

// A float and a decimal are both sent as a numeric.
pub type Kind = text | bytes | bool | int | real | time | interval

// Returns a number for each record, which is the same for those of a group that can share a
// statement. `groups` says which records have the same columns, and is none for any that isn't
// sent.
pub fn subgroups(records: [Record], groups: [Size?]) -> List<Size> {
  proved require groups.size == records.size
  claim result.size == records.size
  claim every i, first in records {
    every j, second in records {
      if result[i] == result[j] { promises.are_alike(first.values, second.values) }
    }
  }

  // A plain null can go with any kind, so it goes with the first that its column has.
  var usual = Map<(Size?, Int), Kind>()
  for row, record in records {
    for at, value in record.values {
      if kind_of(value) is some(kind) { _ = usual.get_or_insert((groups[row], at), kind) }
    }
  }

  var numbers = List<Size>(), seen = Map<List<Kind?>, ()>()
  for row, record in records {
    invariant numbers.size == row
    invariant every n, number in numbers {
      number < seen.size and has_kinds(records[n].values, seen.key_at(number))
    }

    kinds = List<Kind?>.filled_by(
      record.values.size,
      at => kind_of(record.values[at]) else usual.get((groups[row], at)),
    )

    numbers.push(seen.position_or_insert(kinds, ()))
  }

  numbers
}

pub fn kind_of(value: Value) -> Kind? {
  match value {
    :null => none
    :text(_) => :text
    :bytes(_) => :bytes
    :bool(_) | :null_of(:bool) => :bool
    :int(_) | :null_of(:int) => :int
    :float(_) | :decimal(_) | :null_of(:real) => :real
    :time(_) | :null_of(:time) => :time
    :interval(_) | :null_of(:interval) => :interval
  }
}

spec fn has_kinds(values: [Value], kinds: [Kind?]) -> Bool {
  values.size == kinds.size
    and every at, value in values { value is :null or kind_of(value) == kinds[at] }
}
