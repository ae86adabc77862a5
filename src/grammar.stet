// The SQL that a statement has to have. It's only for claims, and doesn't call the code that writes
// it. Whether a database takes this SQL to mean what we do is left to the tests.
import ./row_rules { Rules }
import ./template { Action, Dialect, Table }

// The text names `columns` and no others, and has a row of placeholders for each record. No value
// is a parameter of this function, so none can be in the text.
pub spec fn statement(
  action: Action,
  target: Table,
  existing: Rules,
  columns: [Text],
  rows: Int,
) -> [u8] {
  head(action, target, columns)
    + row_list(target.dialect, rows, columns.size)
    + tail(action, target, existing, columns)
}

pub spec fn head(action: Action, target: Table, columns: [Text]) -> [u8] {
  name = table_name(target)
  match action {
    :insert if columns.size == 0 => "insert into " + name + " default values"
    :insert => "insert into " + name + " (" + name_list(columns) + ") values "
    :upsert => "insert into " + name + " as target (" + name_list(columns) + ") values "
    :update => "update "
      + name
      + " as target set "
      + assignments(target, columns, columns.size).join(", ")
      + " from (values "
      + typed_row(target, columns)
  }
}

pub spec fn tail(action: Action, target: Table, existing: Rules, columns: [Text]) -> [u8] {
  match action {
    :insert => ""
    :upsert => " on conflict ("
      + name_list(target.key)
      + ") do "
      + conflict_action(target, existing, columns)
    :update => ") as source where " + conditions(target, columns, columns.size).join(" and ")
  }
}

// Every column that isn't in the key is set, from the new row's column of the same name.
spec fn conflict_action(target: Table, existing: Rules, columns: [Text]) -> [u8] {
  changed = columns.filter(name => not target.key.has(name))
  if existing.skip or changed.size == 0 { return "nothing" }
  "update set " + changed.map(name => quoted(name) + " = excluded." + quoted(name)).join(", ")
}

// Of an update's first `count` columns, those outside the key are set, and the rest are matched.
pub spec fn assignments(target: Table, columns: [Text], count: Int) -> [[u8]] {
  if not 0 < count <= columns.size { return [] }
  earlier = assignments(target, columns, count - 1)
  name = columns[count - 1]
  if target.key.has(name) { earlier } else { earlier + [paired(name, count)] }
}

pub spec fn conditions(target: Table, columns: [Text], count: Int) -> [[u8]] {
  if not 0 < count <= columns.size { return [] }
  earlier = conditions(target, columns, count - 1)
  name = columns[count - 1]
  if target.key.has(name) { earlier + ["target." + paired(name, count)] } else { earlier }
}

// A column goes with the value that has its own place in the row, counting from 1.
spec fn paired(name: [u8], place: Int) -> [u8] {
  quoted(name) + " = source.column" + signed_decimal(place)
}

pub spec fn typed_row(target: Table, columns: [Text]) -> [u8] {
  if target.dialect == :sqlite { return "" }
  nulls =
    columns.map(name => "(select " + quoted(name) + " from " + table_name(target) + " where false)")
  "(" + nulls.join(", ") + "), "
}

pub spec fn row_list(dialect: Dialect, rows: Int, width: Int) -> [u8] {
  if rows <= 0 { return "" }
  last = row(dialect, (rows - 1) * width, width)
  if rows == 1 { last } else { row_list(dialect, rows - 1, width) + ", " + last }
}

pub spec fn row(dialect: Dialect, earlier: Int, width: Int) -> [u8] {
  if width <= 0 { "" } else { "(" + placeholders(dialect, earlier, width) + ")" }
}

// The placeholders for the `count` values that follow `earlier` others.
pub spec fn placeholders(dialect: Dialect, earlier: Int, count: Int) -> [u8] {
  if count <= 0 { return "" }
  last: [u8] = if dialect == :sqlite { "?" } else { "$" + signed_decimal(earlier + count) }
  if count == 1 { last } else { placeholders(dialect, earlier, count - 1) + ", " + last }
}

pub spec fn table_name(target: Table) -> [u8] {
  if target.schema is some(schema) {
    quoted(schema) + "." + quoted(target.name)
  } else {
    quoted(target.name)
  }
}

pub spec fn name_list(names: [Text]) -> [u8] { names.map(name => quoted(name)).join(", ") }

pub spec fn quoted(name: [u8]) -> [u8] { `"` + name.replace(`"`, `""`) + `"` }
