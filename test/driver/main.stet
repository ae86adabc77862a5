// Reads a load as JSON and prints its plan as JSON, so that a script can run it on a real database.
import bulkwrite { Action, Column, Limits, Options, Rule, Rules, Table, Value }
import io
import json { Json }

// JSON has no number for a NaN.
type Cell = null | nan | int(Int) | float(F64) | text(Text)

data Load is Json {
  action: Text,
  schema: Text = "main",
  name: Text,
  key: List<Text>,
  max_parameters: Size,
  max_bytes: Size,
  columns: Map<Text, Rule> = Map(),
  version: Text? = none,
  skip: Bool = false,
  leave_out: Bool = false,
  records: List<Map<Text, Cell>>,
}

data Printed { text: Text, values: List<Cell>, rows: List<Size>, replaces: List<Size> }
data Answer is Json { statements: List<Printed>, too_large: List<Size> }

fn columns_of(record: Map<Text, Cell>) -> List<Column> {
  record.map((name, cell) => (name, to_value(cell)))
}

fn to_value(cell: Cell) -> Value {
  match cell {
    :null => :null
    :nan => :float(F64.nan())
    :int(number) => :int(number)
    :float(number) => :float(number)
    :text(text) => :text(text)
  }
}

fn to_cell(value: Value) -> Cell {
  match value {
    :null => :null
    :int(number) => :int(number)
    :float(number) => if number.is_nan() { :nan } else { :float(number) }
    :text(text) => :text(text)
    else => panic("no record had a value of this kind")
  }
}

fn main() {
  load = json.decode<Load>(io.read_stdin())
  action = Action.from_name(load.action) else panic("the script names an action")
  target = Table { dialect: :sqlite, schema: load.schema, name: load.name, key: load.key }
  limits = Limits { max_parameters: load.max_parameters, max_bytes: load.max_bytes }
  existing = Rules {
    columns: load.columns.map((name, rule) => (name, rule)),
    version: load.version,
    skip: load.skip,
  }

  options = Options { existing, leave_out_needless: load.leave_out }
  plan = bulkwrite.plan_with_options(action, target, load.records, columns_of, limits, options)
  statements = plan.statements_that_fit.map(made => Printed {
    text: made.text,
    values: made.values.map(to_cell),
    rows: made.rows,
    replaces: made.replaces,
  })

  Console.print(json.encode(Answer {
    statements,
    too_large: plan.too_large.map(large => large.row),
  }))
}
