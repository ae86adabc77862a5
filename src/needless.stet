// Finds the records that needn't be sent, since a later one overwrites every column that they give.
//
// Leaving out a record by mistake loses a write, so wherever there's doubt the record is sent.
import sql { Value }
import ./column_index { ColumnIndex }
import ./input { Column, Record }
import ./jobs { Job }
import ./packing { Batch }
import ./request { Rules, Table }
import ./specs/promises

// Returns, for each record, the number of the one that replaces it, if any does. `fits` says which
// records fit in a statement. The others are never sent, so they play no part.
pub fn replacers(job: Job, records: [Record], fits: [Bool]) -> List<Size?> {
  proved require fits.size == records.size
  claim result.size == records.size
  claim every row, replacer in result {
    if replacer is some(later) {
      row < later < records.size
        and result[later] is none
        and fits[row]
        and fits[later]
        and overwrites(job, records[later], records[row])
    }
  }

  var found = List<Size?>.filled(records.size, none)

  // A later record may be skipped, or not be newer, and only the database can tell.
  if job.skip or job.version is not none { return found }

  all = histories(job, records, fits)
  for at in 0..all.size {
    invariant found.size == records.size
    invariant every next in at..all.size {
      every row in all.value_at(next).rows { found[row] is none }
    }

    invariant every row, replacer in found {
      if replacer is some(later) {
        row < later < records.size
          and found[later] is none
          and fits[row]
          and fits[later]
          and overwrites(job, records[later], records[row])
          and every next in at..all.size { not all.value_at(next).rows.has(later) }
      }
    }

    replace_within(edit found, job, records, all.value_at(at))
  }

  found
}

// Goes back through one row's records, so that it's known which of the later ones are sent.
fn replace_within(edit found: [Size?], job: Job, records: [Record], history: History) {
  proved require found.size == records.size and is_ascending(history.rows)
  proved require every row in history.rows { row < found.size and found[row] is none }
  claim every row, replacer in found {
    replacer == (old found)[row]
      or (history.rows.has(row)
        and replacer is some(later)
        and history.rows.has(later)
        and row < later
        and found[later] is none
        and sets_all(job, records[later], records[row]))
  }

  if history.rows.size == 1 { return }

  var sent = List<Size>(), index = ColumnIndex.new()
  for at, row in reverse history.rows {
    invariant every later in sent {
      later < found.size and found[later] is none and history.rows[at..].has(later)
    }

    invariant every position: Size {
      every name: Text {
        if index.has(position, name) {
          position < sent.size and records[sent[position]].names.has(name)
        }
      }
    }

    invariant every n, replacer in found {
      replacer == (old found)[n]
        or (history.rows[at..].has(n)
          and replacer is some(later)
          and history.rows[at..].has(later)
          and n < later
          and found[later] is none
          and sets_all(job, records[later], records[n]))
    }

    record = records[row]
    may_go = not has_rule(job, record) and (job.action == :update or row != history.adder)
    if may_go and index.last_with(record.names) is some(position) {
      found[row] = sent[position]
    } else {
      index.add(sent.size, record.names)
      sent.push(row)
    }
  }
}

// Returns, for each batch, the numbers of the records that its own replace, in order.
pub fn replaced_by_batches(batches: [Batch], replacers: [Size?]) -> List<List<Size>> {
  proved require every batch in batches {
    every row in batch.rows { row < replacers.size }
  }

  proved require every replacer in replacers {
    if replacer is some(later) { later < replacers.size }
  }

  claim result.size == batches.size
  claim every at, listed in result {
    listed.is_sorted() and are_replaced_by(listed, batches[at].rows, replacers)
  }

  replaced = replaced_by_each(replacers)
  var found = List<List<Size>>()
  for at, batch in batches {
    invariant found.size == at

    listed = batch.rows.flat_map(row => replaced[row]).sorted()
    prove are_replaced_by(listed, batch.rows, replacers) by {
      lists_just_those(batch.rows, replaced, replacers)
    }

    found.push(listed)
  }

  found
}

// Returns, for each record, the numbers of those that it replaces.
fn replaced_by_each(replacers: [Size?]) -> List<List<Size>> {
  proved require every replacer in replacers {
    if replacer is some(later) { later < replacers.size }
  }

  claim is_inverse(result, replacers)

  var replaced = List<List<Size>>.filled(replacers.size, [])
  for row, replacer in replacers {
    invariant every later, rows in replaced {
      every n: Size { rows.count_of(n) == Int(n < row and replacers[n] == later) }
    }

    if replacer is some(later) { replaced[later].push(row) }
  }

  replaced
}

// The numbers of the records that have one exact key, in order.
//
// An upsert's first record may add the row, which then keeps that spelling of its key, and has the
// defaults that later rules start from. Those that follow would add it just as well, until one
// spells the key another way or gives a column that has a rule. `adder` is the last before that,
// and is always sent.
data History { rows: List<Size>, adder: Size }

fn histories(job: Job, records: [Record], fits: [Bool]) -> Map<ExactKey, History> {
  proved require fits.size == records.size
  claim are_histories(result, job, records, fits, records.size)

  var found = Map<ExactKey, History>(), latest = Map<Text, Size>()
  for row, record in records {
    invariant are_histories(found, job, records, fits, row)
    invariant every _, history in found { history.adder < row }

    if not fits[row] { continue }

    // This is the last record that may be for the same row, however it spells the key.
    previous = latest.put(record.key else continue, row)
    key = exact_key(job, record) else continue
    edit history = found.get_or_insert(key, History { rows: [], adder: row })
    if previous == history.adder
        and not has_rule(job, records[history.adder])
        and not has_rule(job, record) {
      history.adder = row
    }

    history.rows.push(row)
  }

  found
}

// A column that has a rule is never simply overwritten.
fn has_rule(job: Job, record: Record) -> Bool {
  job.column_rules.any(column => record.names.has(column.0))
}

// `Record.key` won't do to say that two records are for one row. It's the same for "a" and "A", or
// for 7 and "07", which a text column keeps apart.
type ExactKey = List<ExactValue>

type ExactValue =
  | bool(Bool)
  | int(Int)
  | float_bits(u64)
  | text(Text)
  | bytes(List<u8>)
  | decimal(Text)
  | time(Moment)
  | interval(Duration)

// Returns none if even the same key might be for another row.
fn exact_key(job: Job, record: Record) -> ExactKey? {
  claim if result is some(key) { has_key(job, record, key) }

  var key = ExactKey()
  for name in job.key {
    key.push(try exact_value(record.values[try record.names.find(name)]))
  }

  key
}

// Each null adds a row of its own, unless an index says otherwise. SQLite takes a NaN for a null.
fn exact_value(value: Value) -> ExactValue? {
  match value {
    :null | :null_of(_) => none
    :float(number) if number.is_nan() => none
    :float(number) => :float_bits(number.bits())
    :bool(flag) => :bool(flag)
    :int(number) => :int(number)
    :text(text) => :text(text)
    :bytes(bytes) => :bytes(bytes)
    :decimal(digits) => :decimal(digits)
    :time(moment) => :time(moment)
    :interval(span) => :interval(span)
  }
}

// The claims above are written in these terms.

pub spec fn overwrites(job: Job, later: Record, earlier: Record) -> Bool {
  not job.skip and job.version is none and sets_all(job, later, earlier) and every name in job.key {
    later.names.find(name) is some(i)
      and earlier.names.find(name) is some(j)
      and identical(later.values[i], earlier.values[j])
      and promises.equals_itself(later.values[i])
  }
}

// `replaced` lists each record once under its replacer, and lists nothing else.
spec fn is_inverse(replaced: [List<Size>], replacers: [Size?]) -> Bool {
  replaced.size == replacers.size and every later, rows in replaced {
    every n: Size {
      rows.count_of(n) == Int(n < replacers.size and replacers[n] == later)
    }
  }
}

// `listed` has just the records whose replacers are among `rows`, and has them as often.
pub spec fn are_replaced_by(listed: [Size], rows: [Size], replacers: [Size?]) -> Bool {
  every n: Size {
    listed.count_of(n)
      == if replacers.get(n) is some(some(later)) { rows.count_of(later) } else { 0 }
  }
}

spec fn sets_all(job: Job, later: Record, earlier: Record) -> Bool {
  every name in earlier.names {
    later.names.has(name) and every column in job.column_rules { column.0 != name }
  }
}

spec fn is_ascending(rows: [Size]) -> Bool {
  every i, a in rows {
    every j, b in rows {
      if i < j { a < b }
    }
  }
}

// They hold records before `end` that fit, each under its own key.
spec fn are_histories(
  found: Map<ExactKey, History>,
  job: Job,
  records: [Record],
  fits: [Bool],
  end: Int,
) -> Bool {
  (every key, history in found {
    is_ascending(history.rows) and every row in history.rows {
      row < end
        and row < records.size
        and row < fits.size
        and fits[row]
        and has_key(job, records[row], key)
    }
  })
    and every a, first in found {
      every b, second in found {
        every row in first.rows {
          if second.rows.has(row) { a == b }
        }
      }
    }
}

spec fn has_key(job: Job, record: Record, key: [ExactValue]) -> Bool {
  key.size == job.key.size and every n, part in key { has_part(record, job.key[n], part) }
}

spec fn has_part(record: Record, name: Str, part: ExactValue) -> Bool {
  record.names.find(name) is some(at) and exact_value(record.values[at]) == part
}

// What holds of two records that were read holds of the columns that they were read from.
pub proof fn given_is_overwritten(
  job: Job,
  target: Table,
  existing: Rules,
  later_given: [Column],
  later: Record,
  earlier_given: [Column],
  earlier: Record,
) {
  require promises.has_table(job, target), promises.has_rules(job, existing)
  require promises.is_just(target.dialect, later_given, later.names, later.values)
  require promises.is_just(target.dialect, earlier_given, earlier.names, earlier.values)
  claim if target.key.size > 0 and overwrites(job, later, earlier) {
    promises.overwrites(target, existing, later_given, earlier_given)
  }
}

proof fn lists_just_those(rows: [Size], replaced: [List<Size>], replacers: [Size?]) {
  require is_inverse(replaced, replacers), every row in rows { row < replaced.size }
  claim every n: Size {
    rows.flat_map(row => replaced[row]).count_of(n)
      == if replacers.get(n) is some(some(later)) { rows.count_of(later) } else { 0 }
  }

  if rows.size > 0 { lists_just_those(rows[..rows.size - 1], replaced, replacers) }
}
