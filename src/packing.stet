// Decides which rows share a statement, and in what order the statements run. It sees only sizes,
// groups and keys.
import ./free_space { FreeSpace }

// The most that one statement may have.
pub data Limits { max_parameters: Size, max_bytes: Size }

pub data Row {
  group: Size,       // Only rows of one group can share a statement.
  key: Text?,        // A row with no key needn't keep its order with any other.
  parameters: Size,  // This is the same for the whole group.
  base_bytes: Size,  // So is this, which is what a statement takes apart from its rows.
  bytes: Size,
}

// The rows of one statement, by their numbers, with the statement's totals.
pub data Batch { group: Size, rows: List<Size>, parameters: Size, bytes: Size }

pub data Packing { batches: List<Batch>, too_large: List<Size> }

// Puts each row in the first batch of its group that has room for it, and that comes after the last
// write to its key. If there is none, the row starts a batch at the end.
pub fn pack(rows: [Row], limits: Limits) -> Packing {
  var batches = List<Batch>(), too_large = List<Size>()
  var latest = Map<Text, Size>(), groups = Map<Size, Group>()
  for number, row in rows {
    if not row.fits_alone(limits) {
      too_large.push(number)
      continue
    }

    earliest = if row.key is some(key) and latest.get(key) is some(last) { last + 1 } else { 0 }
    edit group = groups.get_or_insert_by(row.group, () => Group {})
    at = place(edit batches, number, row, group.first_with_room(row, earliest))
    group.update(at, batches[at].space_for(row, limits))
    if row.key is some(key) { latest[key] = at }
  }

  Packing { batches, too_large }
}

// Adds the row to the proposed batch, or else to a new one, and returns that batch's position.
fn place(edit batches: List<Batch>, number: Size, row: Row, proposed: Size?) -> Size {
  if proposed is some(at) {
    edit batch = batches[at]
    batch.rows.push(number)
    batch.parameters += row.parameters
    batch.bytes += row.bytes
    return at
  }

  bytes = row.base_bytes + row.bytes
  batches.push(Batch { group: row.group, rows: [number], parameters: row.parameters, bytes })
  batches.size - 1
}

fn Row.fits_alone(self, limits: Limits) -> Bool {
  @parameters <= limits.max_parameters and @base_bytes + @bytes <= limits.max_bytes
}

// Returns the bytes that are left for another row with as many parameters as this one.
fn Batch.space_for(self, row: Row, limits: Limits) -> Size {
  // SQL can't list rows that have no values, so each of those needs its own statement.
  if row.parameters == 0 { return 0 }
  if @parameters + row.parameters <= limits.max_parameters { limits.max_bytes - @bytes } else { 0 }
}

// An index of one group's batches: their positions in ascending order, and the space in each.
type Group { batches: List<Size> = [], space: FreeSpace = FreeSpace.new() }

fn Group.first_with_room(self, row: Row, earliest: Size) -> Size? {
  start = @batches.partition_point(batch => batch < earliest)
  @batches[try @space.find(start, row.bytes)]
}

// Records the space in one of the group's batches, or in a new one that comes after them all.
fn Group.update(edit self, at: Size, space: Size) {
  position = @batches.partition_point(batch => batch < at)
  if position == @batches.size { @batches.push(at) }
  @space.set(position, space)
}
