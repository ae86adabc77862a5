// Groups checked records by their columns, and turns each batch of them into a statement.
import sql { Value }
import ./input { Record }
import ./packing { Batch, Limits, Row }
import ./sizes
import ./template { Action, Table, Template }

// `values` has one value for each placeholder in `text`. They go row by row, in the order of
// `columns`. `rows` has the indexes of the records that they came from, and `bytes` is the size
// that was counted against the limit.
pub data Statement {
  text: Text,
  values: List<Value>,
  rows: List<Size>,
  columns: List<Text>,
  bytes: Size,
}

// Returns the text before, between and after the placeholders, which is one more piece than there
// are values. It's for a driver that writes its own placeholders, as server/db does.
pub fn Statement.pieces(self) -> List<Text> { template.pieces(@text) }

// A record that's in no statement, with what it would need in one by itself.
pub data TooLarge { row: Size, parameters: Size, bytes: Size }

TooLarge is Shown {
  fn text(self) -> Text {
    "row {@row} is too large: it needs {@parameters.with_noun("parameter", "parameters")} and {@bytes} bytes"
  }
}

// `statements_that_fit` has every record that isn't in `too_large`.
pub data Plan { statements_that_fit: List<Statement>, too_large: List<TooLarge> }

// Returns the statements, which have to be run in this order. Fails with the first record that's
// too large, if there is one, so that it can't be dropped unnoticed.
pub fn Plan.statements(self) -> [Statement] fails TooLarge {
  if @too_large.first() is some(first) { fail first }
  @statements_that_fit
}

pub fn plan(action: Action, target: Table, records: [Record], limits: Limits) -> Plan {
  (rows, templates) = measure(action, target, records)
  packed = packing.pack(rows, limits)
  Plan {
    statements_that_fit: packed.batches.map(
      batch => statement(target, templates[batch.group], records, batch)
    ),
    too_large: packed.too_large.map(row => too_large(row, rows[row])),
  }
}

// Returns a row for each record, and a template for each group.
fn measure(action: Action, target: Table, records: [Record]) -> (List<Row>, List<Template>) {
  var rows = List<Row>(), templates = Map<List<Text>, Template>()
  for record in records {
    group = templates.position(record.names)
      else templates.position_or_insert(record.names, Template.new(action, target, record.names))

    rows.push(Row {
      group,
      key: record.key,
      parameters: record.values.size,
      base_bytes: templates.value_at(group).bytes(),
      bytes: sizes.of_row(record.values),
    })
  }

  (rows, templates.values())
}

fn statement(target: Table, form: Template, records: [Record], batch: Batch) -> Statement {
  columns = records[batch.rows[0]].names
  Statement {
    text: form.text(target.dialect, batch.rows.size, columns.size),
    values: batch.rows.flat_map(row => records[row].values),
    rows: batch.rows,
    columns,
    bytes: batch.bytes,
  }
}

fn too_large(number: Size, row: Row) -> TooLarge {
  TooLarge { row: number, parameters: row.parameters, bytes: row.base_bytes + row.bytes }
}
