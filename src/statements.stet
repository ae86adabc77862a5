// What the caller gets back, and how a batch of records becomes a statement.
import sql { Value }
import ./input { Record }
import ./jobs { Job }
import ./measures { Measures }
import ./needless
import ./packing { Batch, Cost, Limits }
import ./sizes
import ./specs/promises
import ./writer/placeholders
import ./writer/template { Template }

// `values` has one value for each placeholder in `text`. They go row by row, in the order of
// `columns`. `rows` has the indexes of the records that they came from, and `bytes` is the size
// that was counted against the limit. `replaces` has the indexes of the records that were left out
// because these overwrite them, in ascending order.
pub data Statement {
  text: Text,
  values: List<Value>,
  rows: List<Size>,
  columns: List<Text>,
  bytes: Size,
  replaces: List<Size> = [],
}

// Returns the text before, between and after the placeholders, which is one more piece than there
// are values. It's for a driver that writes its own placeholders, as server/db does.
pub fn Statement.pieces(self) -> List<Text> { placeholders.pieces(@text) }

// A record that's in no statement, with what it would need in one by itself.
pub data TooLarge { row: Size, parameters: Size, bytes: Size }

TooLarge is Shown {
  fn text(self) -> Text {
    parameters = @parameters.with_noun("parameter", "parameters")
    "row {@row} is too large: it needs {parameters} and {@bytes} bytes"
  }
}

// `statements_that_fit` holds or replaces every record that isn't in `too_large`.
pub data Plan { statements_that_fit: List<Statement>, too_large: List<TooLarge> }

// Returns the statements, which have to be run in this order. Fails with the first record that's
// too large, if there is one, so that it can't be dropped unnoticed.
pub fn Plan.statements(self) -> [Statement] fails TooLarge {
  claim succeeds == @too_large.is_empty()
  claim if succeeds { identical(result, @statements_that_fit) }

  if @too_large.first() is some(first) { fail first }
  @statements_that_fit
}

// Makes a statement from each batch. `replacers` has the record that replaces each one, if any
// does.
pub fn of_batches(
  job: Job,
  records: [Record],
  measured: Measures,
  batches: [Batch],
  replacers: [Size?],
) -> List<Statement> {
  proved require measured.are_of(job, records) and replacers.size == records.size
  proved require every batch in batches { is_batch_of(batch, job, records) }
  proved require every replacer in replacers {
    if replacer is some(later) { later < replacers.size }
  }

  claim stand_for(result, batches, replacers)
  claim every made in result { is_faithful(made, job, records) }

  replaced = needless.replaced_by_batches(batches, replacers)
  List.filled_by(batches.size, at => {
    batch = batches[at]
    form = measured.templates.value_at(measured.shapes[batch.rows[0]])
    of_batch(job, records, form, batch, replaced[at])
  })
}

fn of_batch(
  job: Job,
  records: [Record],
  form: Template,
  batch: Batch,
  replaces: [Size],
) -> Statement {
  proved require is_batch_of(batch, job, records)
  proved require measures.is_template_for(form, job, records[batch.rows[0]].names)
  claim result.rows == batch.rows and result.replaces == replaces
  claim result.values.size == batch.parameters and result.bytes == batch.bytes
  claim is_faithful(result, job, records) by {
    rows_line_up(batch.rows, records, result.columns.size)
  }

  columns = records[batch.rows[0]].names
  Statement {
    text: form.text(job.dialect, batch.rows.size, columns.size),
    values: batch.rows.flat_map(row => records[row].values),
    rows: batch.rows,
    columns,
    bytes: batch.bytes,
    replaces,
  }
}

pub fn too_large(row: Size, cost: Cost) -> TooLarge {
  TooLarge { row, parameters: cost.parameters, bytes: sizes.add(cost.base_bytes, cost.bytes) }
}

// The claims here and in planner.stet are written in these terms.

pub spec fn Plan.times_listed(self, row: Int) -> Int {
  @statements_that_fit.sum(made => made.rows.count_of(row))
    + @statements_that_fit.sum(made => made.replaces.count_of(row))
    + @too_large.count(large => large.row == row)
}

// This goes by the text and the values themselves, so it doesn't depend on how rows were counted.
pub spec fn Statement.is_within(self, limits: Limits) -> Bool {
  @values.size <= limits.max_parameters
    and @text.size + @values.sum(value => promises.value_bytes(value)) <= @bytes <= limits.max_bytes
}

// Each statement has its batch's rows and totals, and lists the records that those rows replace.
pub spec fn stand_for(statements: [Statement], batches: [Batch], replacers: [Size?]) -> Bool {
  statements.size == batches.size and every at, made in statements {
    made.rows == batches[at].rows
      and made.values.size == batches[at].parameters
      and made.bytes == batches[at].bytes
      and made.replaces.is_sorted()
      and needless.are_replaced_by(made.replaces, made.rows, replacers)
  }
}

// The statement writes its records as the job asks, and its count of bytes is right and covers it.
pub spec fn is_faithful(made: Statement, job: Job, records: [Record]) -> Bool {
  has_just_its_records(made, records)
    and promises.has_right_text(made, job)
    and promises.is_rightly_counted(made, job)
    and made.text.size + made.values.sum(value => promises.value_bytes(value)) <= made.bytes
    and if promises.forbids_mixed_kinds(job.action, job.dialect) { promises.mixes_no_kinds(made) }
}

// No record gains or loses a column, and its values are passed on untouched.
pub spec fn has_just_its_records(made: Statement, records: [Record]) -> Bool {
  made.rows.size > 0
    and (every row in made.rows { row < records.size and records[row].names == made.columns })
    and identical(made.values, made.rows.flat_map(row => records[row].values))
    and made.values.size == made.rows.size * made.columns.size
    and every place, row in made.rows {
      identical(promises.values_at(made, place), records[row].values)
    }
}

// The batch has records that can share a statement, and their totals.
pub spec fn is_batch_of(batch: Batch, job: Job, records: [Record]) -> Bool {
  batch.rows.size > 0
    and (batch.rows.size == 1 or batch.parameters > 0)
    and (every row in batch.rows { row < records.size })
    and (every i in batch.rows {
      every j in batch.rows { can_share(job, records[i], records[j]) }
    })
    and has_totals(batch, job, records)
}

pub spec fn can_share(job: Job, first: Record, second: Record) -> Bool {
  first.names == second.names
    and if promises.forbids_mixed_kinds(job.action, job.dialect) {
      promises.are_alike(first.values, second.values)
    }
}

// A batch's totals, in terms of the statement that's made from it.
spec fn has_totals(batch: Batch, job: Job, records: [Record]) -> Bool {
  values = batch.rows.flat_map(row => records[row].values)
  width = records[batch.rows[0]].names.size
  batch.parameters == values.size
    and batch.bytes
      == promises.base_bytes(job, records[batch.rows[0]].names)
        + batch.rows.size * (2 + 24 * width)
        + values.sum(value => promises.value_bytes(value))
}

// When rows of one width are joined, each is found at its place times that width.
proof fn rows_line_up(numbers: [Size], records: [Record], width: Int) {
  require every n in numbers { n < records.size and records[n].values.size == width }

  spec values = numbers.flat_map(row => records[row].values)
  claim values.size == numbers.size * width
  claim every place, n in numbers {
    0 <= place * width <= place * width + width <= values.size
      and identical(values[place * width..place * width + width], records[n].values)
  }

  if numbers.size > 0 { rows_line_up(numbers[..numbers.size - 1], records, width) }
}
