// Finds the records that needn't be sent, since a later one overwrites every column that they give.
//
// Leaving out a record by mistake loses a write, so wherever there's doubt the record is sent.
import sql { Value }
import ./column_index { ColumnIndex }
import ./input { Record }
import ./row_rules { Rules }
import ./template { Action, Table }

// Returns, for each record, the number of the one that replaces it, if any does. `fits` says which
// records fit in a statement. The others are never sent, so they play no part.
pub fn replacers(
  action: Action,
  target: Table,
  existing: Rules,
  records: [Record],
  fits: [Bool],
) -> List<Size?> {
  proved require fits.size == records.size
  claim result.size == records.size

  var found = List<Size?>.filled(records.size, none)

  // A later record may be skipped, or not be newer, and only the database can tell.
  if existing.skip or existing.version is not none { return found }

  for _, history in histories(target, existing, records, fits) {
    if history.rows.size == 1 { continue }

    var sent = List<Size>(), index = ColumnIndex.new()
    for row in reverse history.rows {
      record = records[row]
      may_go = not has_rule(existing, record) and (action == :update or row != history.adder)
      if may_go and index.last_with(record.names) is some(position) {
        found[row] = sent[position]
      } else {
        index.add(sent.size, record.names)
        sent.push(row)
      }
    }
  }

  found
}

// Returns, for each record, the numbers of those that it replaces.
pub fn replaced_by_each(replacers: [Size?]) -> List<List<Size>> {
  var replaced = List<List<Size>>.filled(replacers.size, [])
  for row, replacer in replacers {
    if replacer is some(later) { replaced[later].push(row) }
  }

  replaced
}

// The numbers of the records that have one exact key, in order.
//
// An upsert's first record may add the row, which then keeps that spelling of its key, and has the
// defaults that later rules start from. Those that follow would add it just as well, until one
// spells the key another way or gives a column that has a rule. `adder` is the last before that,
// and is always sent.
data History { rows: List<Size>, adder: Size }

fn histories(
  target: Table,
  existing: Rules,
  records: [Record],
  fits: [Bool],
) -> Map<ExactKey, History> {
  proved require fits.size == records.size

  var found = Map<ExactKey, History>(), latest = Map<Text, Size>()
  for row, record in records {
    if not fits[row] { continue }

    // This is the last record that may be for the same row, however it spells the key.
    previous = latest.put(record.key else continue, row)
    key = exact_key(target, record) else continue
    edit history = found.get_or_insert(key, History { rows: [], adder: row })
    if previous == history.adder
        and not has_rule(existing, records[history.adder])
        and not has_rule(existing, record) {
      history.adder = row
    }

    history.rows.push(row)
  }

  found
}

// A column that has a rule is never simply overwritten.
fn has_rule(existing: Rules, record: Record) -> Bool {
  existing.columns.any(column => record.names.has(column.0))
}

// `Record.key` won't do to say that two records are for one row. It's the same for "a" and "A", or
// for 7 and "07", which a text column keeps apart.
type ExactKey = List<ExactValue>

type ExactValue =
  | bool(Bool)
  | int(Int)
  | float_bits(u64)
  | text(Text)
  | bytes(List<u8>)
  | decimal(Text)
  | time(Moment)
  | interval(Duration)

// Returns none if even the same key might be for another row.
fn exact_key(target: Table, record: Record) -> ExactKey? {
  var key = ExactKey()
  for name in target.key {
    key.push(try exact_value(record.values[try record.names.find(name)]))
  }

  key
}

// Each null adds a row of its own, unless an index says otherwise. SQLite takes a NaN for a null.
fn exact_value(value: Value) -> ExactValue? {
  match value {
    :null | :null_of(_) => none
    :float(number) if number.is_nan() => none
    :float(number) => :float_bits(number.bits())
    :bool(flag) => :bool(flag)
    :int(number) => :int(number)
    :text(text) => :text(text)
    :bytes(bytes) => :bytes(bytes)
    :decimal(digits) => :decimal(digits)
    :time(moment) => :time(moment)
    :interval(span) => :interval(span)
  }
}
