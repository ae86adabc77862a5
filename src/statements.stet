// Groups checked records by their columns, and turns each batch of them into a statement.
import sql { Value }
import ./input { Record }
import ./jobs { Job }
import ./kinds
import ./measures { Measures }
import ./needless
import ./packing { Batch, Cost, Limits, Row }
import ./sizes
import ./specs/grammar
import ./specs/promises
import ./writer/placeholders
import ./writer/template { Template }

// `values` has one value for each placeholder in `text`. They go row by row, in the order of
// `columns`. `rows` has the indexes of the records that they came from, and `bytes` is the size
// that was counted against the limit. `replaces` has the indexes of the records that were left out
// because these overwrite them, in ascending order.
pub data Statement {
  text: Text,
  values: List<Value>,
  rows: List<Size>,
  columns: List<Text>,
  bytes: Size,
  replaces: List<Size> = [],
}

// Returns the text before, between and after the placeholders, which is one more piece than there
// are values. It's for a driver that writes its own placeholders, as server/db does.
pub fn Statement.pieces(self) -> List<Text> { placeholders.pieces(@text) }

// A record that's in no statement, with what it would need in one by itself.
pub data TooLarge { row: Size, parameters: Size, bytes: Size }

TooLarge is Shown {
  fn text(self) -> Text {
    parameters = @parameters.with_noun("parameter", "parameters")
    "row {@row} is too large: it needs {parameters} and {@bytes} bytes"
  }
}

// `statements_that_fit` holds or replaces every record that isn't in `too_large`.
pub data Plan { statements_that_fit: List<Statement>, too_large: List<TooLarge> }

// Returns the statements, which have to be run in this order. Fails with the first record that's
// too large, if there is one, so that it can't be dropped unnoticed.
pub fn Plan.statements(self) -> [Statement] fails TooLarge {
  claim succeeds == @too_large.is_empty()
  claim if succeeds { identical(result, @statements_that_fit) }

  if @too_large.first() is some(first) { fail first }
  @statements_that_fit
}

pub fn plan(job: Job, records: [Record], limits: Limits, leave_out_needless: Bool) -> Plan {
  // Each record is listed once, and is only reported if it doesn't fit alone.
  claim every row in 0..records.size { result.times_listed(row) == 1 }
  claim every large in result.too_large {
    large.row < records.size
      and promises.is_rightly_reported(large, job, records[large.row], limits)
  }

  claim every made in result.statements_that_fit {
    made.replaces.is_sorted() and every row in made.replaces {
      leave_out_needless
        and row < records.size
        and promises.fits_alone(job, records[row], limits)
        and any later in made.rows {
          row < later < records.size and needless.overwrites(job, records[later], records[row])
        }
    }
  }

  claim every made in result.statements_that_fit { made.is_within(limits) }
  claim every made in result.statements_that_fit { promises.is_rightly_counted(made, job) }

  claim every made in result.statements_that_fit { made.has_just_its_records(records) }
  claim every made in result.statements_that_fit { promises.has_right_text(made, job) }

  claim if promises.forbids_mixed_kinds(job.action, job.dialect) {
    every made in result.statements_that_fit { promises.mixes_no_kinds(made) }
  }

  claim keeps_key_order(result.statements_that_fit, records)
  claim has_keyless_last(result.statements_that_fit, records)

  measured = Measures.new(job, records)
  fits = measured.costs.map(cost => cost.fits_alone(limits))
  replacers = if leave_out_needless {
    needless.replacers(job, records, fits)
  } else {
    List<Size?>.filled(records.size, none)
  }

  rows = rows_to_pack(job, records, measured, fits, replacers)

  prove every row, replacer in replacers {
    if replacer is some(later) {
      leave_out_needless
        and row < later < records.size
        and replacers[later] is none
        and promises.fits_alone(job, records[row], limits)
        and needless.overwrites(job, records[later], records[row])
    }
  }

  packed = packing.pack(rows, limits, template.max_rows(job))
  prove every batch in packed.batches { has_totals(batch, job, records) } by {
    totals_agree(batch, rows, job, records, limits)
  }

  replaced = needless.replaced_by_batches(packed.batches, replacers)
  statements_that_fit = List.filled_by(packed.batches.size, at => {
    batch = packed.batches[at]
    form = measured.templates.value_at(measured.shapes[batch.rows[0]])
    statement(job, form, records, batch, replaced[at])
  })

  prove every at, made in statements_that_fit { made.rows == packed.batches[at].rows }
  prove every made in statements_that_fit { made.has_just_its_records(records) }
  prove every made in statements_that_fit { made.is_within(limits) }
  prove every made in statements_that_fit { promises.is_rightly_counted(made, job) }

  prove every made in statements_that_fit { promises.has_right_text(made, job) }

  prove keeps_key_order(statements_that_fit, records)
  prove has_keyless_last(statements_that_fit, records)

  reported = packed.too_large.map(row => too_large(row, rows[row].cost))

  // The statements list each row as often as the batches did.
  prove every row in 0..records.size {
    statements_that_fit.sum(made => made.rows.count_of(row))
      == packing.times_packed(packed.batches, row)
  }

  // They list a row as replaced as often as the batches held its replacer.
  prove every at, made in statements_that_fit {
    made.rows == packed.batches[at].rows
      and made.replaces.is_sorted()
      and needless.are_replaced_by(made.replaces, made.rows, replacers)
  }

  prove every row in 0..records.size {
    statements_that_fit.sum(made => made.replaces.count_of(row))
      == if replacers[row] is some(later) { packing.times_packed(packed.batches, later) } else { 0 }
  } by {
    listed_with_replacer(statements_that_fit, packed.batches, replacers, row)
  }

  prove every made in statements_that_fit {
    every row in made.replaces {
      row < records.size and replacers[row] is some(later) and made.rows.has(later)
    }
  } by {
    needless.replacer_is_held(made.replaces, made.rows, replacers)
  }

  // Likewise for the rows that are reported.
  prove every row in 0..records.size {
    reported.count(large => large.row == row) == packed.too_large.count_of(row)
  }

  Plan { statements_that_fit, too_large: reported }
}

fn rows_to_pack(
  job: Job,
  records: [Record],
  measured: Measures,
  fits: [Bool],
  replacers: [Size?],
) -> List<Row> {
  proved require measured.are_of(job, records)
  proved require fits.size == records.size and replacers.size == records.size
  claim are_rows_of(result, job, records)
  claim every n, row in result { row.is_replaced == (replacers[n] is not none) }

  groups = if kinds.must_be_apart(job) {
    are_sent = List.filled_by(records.size, n => fits[n] and replacers[n] is none)
    kinds.split_shapes(records, measured.shapes, are_sent)
  } else {
    measured.shapes
  }

  List.filled_by(records.size, n => Row {
    group: groups[n],
    key: records[n].key,
    cost: measured.costs[n],
    is_replaced: replacers[n] is not none,
  })
}

fn statement(
  job: Job,
  form: Template,
  records: [Record],
  batch: Batch,
  replaces: [Size],
) -> Statement {
  proved require batch.rows.size > 0 and every row in batch.rows { row < records.size }
  claim result.text
    == form.head + grammar.row_list(job.dialect, batch.rows.size, result.columns.size) + form.tail
  claim if every row in batch.rows { records[row].names == result.columns } {
    result.has_just_its_records(records)
  } by {
    rows_line_up(batch.rows, records, result.columns.size)
  }

  columns = records[batch.rows[0]].names
  Statement {
    text: form.text(job.dialect, batch.rows.size, columns.size),
    values: batch.rows.flat_map(row => records[row].values),
    rows: batch.rows,
    columns,
    bytes: batch.bytes,
    replaces,
  }
}

fn too_large(row: Size, cost: Cost) -> TooLarge {
  TooLarge { row, parameters: cost.parameters, bytes: sizes.add(cost.base_bytes, cost.bytes) }
}

// The claims above are written in these terms.

pub spec fn Plan.times_listed(self, row: Int) -> Int {
  @statements_that_fit.sum(made => made.rows.count_of(row))
    + @statements_that_fit.sum(made => made.replaces.count_of(row))
    + @too_large.count(large => large.row == row)
}

// This goes by the text and the values themselves, so it doesn't depend on how rows were counted.
pub spec fn Statement.is_within(self, limits: Limits) -> Bool {
  @values.size <= limits.max_parameters
    and @text.size + @values.sum(value => promises.value_bytes(value)) <= @bytes <= limits.max_bytes
}

// No record gains or loses a column, and its values are passed on untouched.
spec fn Statement.has_just_its_records(self, records: [Record]) -> Bool {
  @rows.size > 0
    and (every row in @rows { row < records.size and records[row].names == @columns })
    and identical(@values, @rows.flat_map(row => records[row].values))
    and @values.size == @rows.size * @columns.size
    and every place, row in @rows {
      identical(promises.values_at(self, place), records[row].values)
    }
}

spec fn keeps_key_order(made: [Statement], records: [Record]) -> Bool {
  every a, first in made {
    every b, second in made {
      every i in first.rows {
        every j in second.rows {
          if i < j < records.size
              and records[i].key is not none
              and records[i].key == records[j].key {
            a < b
          }
        }
      }
    }
  }
}

spec fn has_keyless_last(made: [Statement], records: [Record]) -> Bool {
  every a, first in made {
    every b, second in made {
      every i in first.rows {
        every j in second.rows {
          if i < records.size
              and j < records.size
              and records[i].key is not none
              and records[j].key is none {
            a < b
          }
        }
      }
    }
  }
}

spec fn are_rows_of(rows: [Row], job: Job, records: [Record]) -> Bool {
  rows.size == records.size
    and (every n, row in rows {
      row.key == records[n].key and measures.is_cost_of(row.cost, job, records[n])
    })
    and every i, first in rows {
      every j, second in rows {
        if first.group == second.group { can_share(job, records[i], records[j]) }
      }
    }
}

spec fn can_share(job: Job, first: Record, second: Record) -> Bool {
  first.names == second.names
    and if promises.forbids_mixed_kinds(job.action, job.dialect) {
      promises.are_alike(first.values, second.values)
    }
}

// A batch's totals, in terms of the statement that's made from it.
spec fn has_totals(batch: Batch, job: Job, records: [Record]) -> Bool {
  values = batch.rows.flat_map(row => records[row].values)
  width = records[batch.rows[0]].names.size
  batch.parameters == values.size
    and batch.bytes
      == promises.base_bytes(job, records[batch.rows[0]].names)
        + batch.rows.size * (2 + 24 * width)
        + values.sum(value => promises.value_bytes(value))
}

proof fn totals_agree(batch: Batch, rows: [Row], job: Job, records: [Record], limits: Limits) {
  require packing.is_sound(batch, rows, limits), are_rows_of(rows, job, records)
  claim has_totals(batch, job, records)

  rows_add_up(batch.rows, rows, records, records[batch.rows[0]].names.size)
}

proof fn rows_add_up(numbers: [Size], rows: [Row], records: [Record], width: Int) {
  require rows.size == records.size
  require every n in numbers {
    n < rows.size
      and records[n].values.size == width
      and rows[n].cost.parameters == width
      and rows[n].cost.bytes == promises.row_bytes(records[n].values)
  }

  spec values = numbers.flat_map(row => records[row].values)
  claim numbers.sum(n => rows[n].cost.parameters) == values.size
  claim numbers.sum(n => rows[n].cost.bytes)
    == numbers.size * (2 + 24 * width) + values.sum(value => promises.value_bytes(value))

  if numbers.size > 0 {
    rows_add_up(numbers[..numbers.size - 1], rows, records, width)
  }
}

// When rows of one width are joined, each is found at its place times that width.
proof fn rows_line_up(numbers: [Size], records: [Record], width: Int) {
  require every n in numbers { n < records.size and records[n].values.size == width }

  spec values = numbers.flat_map(row => records[row].values)
  claim values.size == numbers.size * width
  claim every place, n in numbers {
    0 <= place * width <= place * width + width <= values.size
      and identical(values[place * width..place * width + width], records[n].values)
  }

  if numbers.size > 0 { rows_line_up(numbers[..numbers.size - 1], records, width) }
}

proof fn listed_with_replacer(made: [Statement], batches: [Batch], replacers: [Size?], row: Size) {
  require made.size == batches.size, row < replacers.size
  require every at, one in made {
    one.rows == batches[at].rows and needless.are_replaced_by(one.replaces, one.rows, replacers)
  }

  claim made.sum(one => one.replaces.count_of(row))
    == if replacers[row] is some(later) { packing.times_packed(batches, later) } else { 0 }

  if made.size > 0 {
    listed_with_replacer(made[..made.size - 1], batches[..made.size - 1], replacers, row)
  }
}
