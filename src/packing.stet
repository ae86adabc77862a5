// Decides which rows share a statement, and in what order the statements run. It sees only sizes,
// groups and keys.
import ./free_space { FreeSpace }

// The most that one statement may have.
pub data Limits { max_parameters: Size, max_bytes: Size }

// What a row takes in a statement. `base_bytes` is what that statement takes apart from its rows.
pub data Cost { parameters: Size, base_bytes: Size, bytes: Size } where bytes > 0

pub data Row {
  group: Size,  // Only rows of one group can share a statement. Their costs only differ in `bytes`.
  key: Text?,   // With none, the database may make one.
  cost: Cost,
  is_replaced: Bool = false,  // If so, it goes in no batch.
}

// The rows of one statement, by their numbers, with the statement's totals.
pub data Batch { group: Size, rows: List<Size>, parameters: Size, bytes: Size }

pub data Packing { batches: List<Batch>, too_large: List<Size> }

// No batch gets more than `max_rows` rows.
//
// Rows with no key come last. SQLite makes an id from the largest one so far, so a row that ran
// any earlier could get an id that another row gives, and be overwritten by it.
pub fn pack(rows: [Row], limits: Limits, max_rows: Size? = none) -> Packing {
  claim every number in 0..rows.size {
    times_packed(result.batches, number) + result.too_large.count_of(number)
      == Int(not rows[number].is_replaced or is_too_large(rows[number], limits))
  }

  claim every number in result.too_large {
    number < rows.size and is_too_large(rows[number], limits)
  }

  claim every batch in result.batches { is_sound(batch, rows, limits) }
  claim keeps_key_order(result.batches, rows)
  claim has_keyless_last(result.batches, rows)

  var too_large = List<Size>()
  for number, row in rows {
    invariant every n in 0..rows.size {
      too_large.count_of(n) == Int(n < number and is_too_large(rows[n], limits))
    }

    if not row.cost.fits_alone(limits) { too_large.push(number) }
  }

  keyed = first_fit(rows, limits, max_rows, has_key: true)
  keyless = first_fit(rows, limits, max_rows, has_key: false)
  Packing { batches: keyed + keyless, too_large }
}

// Packs either the rows that have a key or those that don't, apart from any that are replaced or
// too large. Each goes in the first batch of its group that has room for it, and that comes after
// the last write to its key. If there is none, the row starts a batch at the end.
fn first_fit(rows: [Row], limits: Limits, max_rows: Size?, has_key: Bool) -> List<Batch> {
  claim every n in 0..rows.size {
    times_packed(result, n) == Int(is_due(rows[n], limits, has_key))
  }

  claim every batch in result { is_sound(batch, rows, limits) }
  claim every batch in result {
    every n in batch.rows { n < rows.size and (rows[n].key is not none) == has_key }
  }

  claim keeps_key_order(result, rows)

  var batches = List<Batch>(), latest = Map<Text, Size>(), groups = Map<Size, Group>()
  for number, row in rows {
    invariant every n in 0..rows.size {
      times_packed(batches, n) == Int(n < number and is_due(rows[n], limits, has_key))
    }

    invariant every batch in batches { is_sound(batch, rows, limits) }
    invariant keeps_key_order(batches, rows)
    invariant every position, batch in batches {
      every n in batch.rows {
        n < number
          and (rows[n].key is not none) == has_key
          and if rows[n].key is some(key) { latest.has(key) and position <= latest[key] }
      }
    }

    invariant every _, last in latest { last < batches.size }
    invariant every _, known in groups {
      every position in known.batches { position < batches.size }
    }

    if (row.key is not none) != has_key or not row.is_sent(limits) { continue }

    earliest = if row.key is some(key) and latest.get(key) is some(last) { last + 1 } else { 0 }
    edit group = groups.get_or_insert_by(row.group, () => Group {})

    // The index only proposes a batch, so a mistake in it could cost statements, but break no
    // claim.
    var chosen: Size? = none
    if group.first_with_room(row, earliest) is some(proposed)
        and proposed >= earliest
        and batches[proposed].can_take(row, limits, max_rows) {
      chosen = proposed
    }

    at = place(edit batches, number, row, chosen)
    group.update(at, batches[at].space_for(row, limits, max_rows))
    if row.key is some(key) { latest[key] = at }
  }

  batches
}

// Adds the row to the chosen batch, or else to a new one, and returns that batch's position.
fn place(edit batches: List<Batch>, number: Size, row: Row, chosen: Size?) -> Size {
  proved require if chosen is some(at) {
    at < batches.size
      and batches[at].parameters + row.cost.parameters <= 1 << 56
      and batches[at].bytes + row.cost.bytes <= 1 << 56
  } else {
    row.cost.base_bytes + row.cost.bytes <= 1 << 56
  }

  if chosen is some(at) {
    edit batch = batches[at]
    batch.rows.push(number)
    batch.parameters += row.cost.parameters
    batch.bytes += row.cost.bytes
    return at
  }

  bytes = row.cost.base_bytes + row.cost.bytes
  batches.push(Batch { group: row.group, rows: [number], parameters: row.cost.parameters, bytes })

  batches.size - 1
}

pub fn Cost.fits_alone(self, limits: Limits) -> Bool {
  @parameters <= limits.max_parameters and @base_bytes + @bytes <= limits.max_bytes
}

fn Row.is_sent(self, limits: Limits) -> Bool { not @is_replaced and @cost.fits_alone(limits) }

fn Batch.can_take(self, row: Row, limits: Limits, max_rows: Size?) -> Bool {
  proved require @bytes <= limits.max_bytes

  @group == row.group and row.cost.bytes <= @space_for(row, limits, max_rows)
}

// Returns the bytes that are left for another row with as many parameters as this one.
fn Batch.space_for(self, row: Row, limits: Limits, max_rows: Size?) -> Size {
  proved require @bytes <= limits.max_bytes

  // SQL can't list rows that have no values, so each of those needs its own statement.
  if row.cost.parameters == 0 { return 0 }
  if max_rows is some(most) and @rows.size >= most { return 0 }
  if @parameters + row.cost.parameters <= limits.max_parameters {
    limits.max_bytes - @bytes
  } else {
    0
  }
}

// An index of one group's batches: their positions in ascending order, and the space in each.
type Group { batches: List<Size> = [], space: FreeSpace = FreeSpace.new() }
  claim every position: Size { position < @batches.size or @space.left_at(position) == 0 }

fn Group.first_with_room(self, row: Row, earliest: Size) -> Size? {
  start = @batches.partition_point(batch => batch < earliest)
  @batches[try @space.find(start, row.cost.bytes)]
}

// Records the space in one of the group's batches, or in a new one that comes after them all.
fn Group.update(edit self, at: Size, space: Size) {
  position = @batches.partition_point(batch => batch < at)
  if position == @batches.size { @batches.push(at) }
  @space.set(position, space)
}

// The claims above are written in these terms.

pub spec fn times_packed(batches: [Batch], number: Int) -> Int {
  batches.sum(batch => batch.rows.count_of(number))
}

pub spec fn is_too_large(row: Row, limits: Limits) -> Bool {
  row.cost.parameters > limits.max_parameters
    or row.cost.base_bytes + row.cost.bytes > limits.max_bytes
}

spec fn is_due(row: Row, limits: Limits, has_key: Bool) -> Bool {
  (row.key is not none) == has_key and not row.is_replaced and not is_too_large(row, limits)
}

// The batch has some rows, all of its group, and its totals are right and within the limits. A row
// with no parameters never joins another.
pub spec fn is_sound(batch: Batch, rows: [Row], limits: Limits) -> Bool {
  batch.rows.size > 0
    and (every n in batch.rows { n < rows.size and rows[n].group == batch.group })
    and (batch.rows.size == 1 or batch.parameters > 0)
    and batch.parameters == batch.rows.sum(n => rows[n].cost.parameters)
    and batch.bytes == rows[batch.rows[0]].cost.base_bytes + batch.rows.sum(n => rows[n].cost.bytes)
    and batch.parameters <= limits.max_parameters
    and batch.bytes <= limits.max_bytes
}

pub spec fn keeps_key_order(batches: [Batch], rows: [Row]) -> Bool {
  every a, first in batches {
    every b, second in batches {
      every i in first.rows {
        every j in second.rows {
          if i < j < rows.size and rows[i].key is not none and rows[i].key == rows[j].key { a < b }
        }
      }
    }
  }
}

pub spec fn has_keyless_last(batches: [Batch], rows: [Row]) -> Bool {
  every a, first in batches {
    every b, second in batches {
      every i in first.rows {
        every j in second.rows {
          if i < rows.size and j < rows.size and rows[i].key is not none and rows[j].key is none {
            a < b
          }
        }
      }
    }
  }
}
