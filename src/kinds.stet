// Keeps different kinds of value for one column out of each other's statements.
//
// Postgres reads all of a column of an update's `values` list as one type, which it picks from the
// table's and from those that the driver sends. So beside a time, a text would be read as a time.
import sql { Value }
import ./input { Record }
import ./jobs { Job }
import ./specs/promises

// A float and a decimal are both sent as a numeric.
pub type Kind = text | bytes | bool | int | real | time | interval

pub fn must_be_apart(job: Job) -> Bool { job.action == :update and job.dialect == :postgres }

// Returns a group for each record. Records are in one group if they have the same shape, which
// stands for their columns, and the same kinds of value.
pub fn split_shapes(records: [Record], shapes: [Size], are_sent: [Bool]) -> List<Size> {
  proved require shapes.size == records.size and are_sent.size == records.size
  claim result.size == records.size
  claim every i, first in records {
    every j, second in records {
      if result[i] == result[j] {
        shapes[i] == shapes[j] and promises.are_alike(first.values, second.values)
      }
    }
  }

  // A plain null can go with any kind, so it goes with the first that's sent for its column.
  var usual = Map<(Size, Int), Kind>()
  for row, record in records {
    if not are_sent[row] { continue }
    for at, value in record.values {
      if kind_of(value) is some(kind) { _ = usual.get_or_insert((shapes[row], at), kind) }
    }
  }

  var groups = List<Size>(), seen = Map<(Size, List<Kind?>), ()>()
  for row, record in records {
    invariant groups.size == row
    invariant every n, group in groups {
      group < seen.size
        and seen.key_at(group).0 == shapes[n]
        and has_kinds(records[n].values, seen.key_at(group).1)
    }

    kinds = List<Kind?>.filled_by(
      record.values.size,
      at => kind_of(record.values[at]) else usual.get((shapes[row], at)),
    )

    groups.push(seen.position_or_insert((shapes[row], kinds), ()))
  }

  groups
}

pub fn kind_of(value: Value) -> Kind? {
  match value {
    :null => none
    :text(_) => :text
    :bytes(_) => :bytes
    :bool(_) | :null_of(:bool) => :bool
    :int(_) | :null_of(:int) => :int
    :float(_) | :decimal(_) | :null_of(:real) => :real
    :time(_) | :null_of(:time) => :time
    :interval(_) | :null_of(:interval) => :interval
  }
}

spec fn has_kinds(values: [Value], kinds: [Kind?]) -> Bool {
  values.size == kinds.size
    and every at, value in values { value is :null or kind_of(value) == kinds[at] }
}
