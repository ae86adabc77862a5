// The SQL that a statement has to have. It's only for claims, and doesn't call the code that writes
// it. Whether a database takes this SQL to mean what we do is left to the tests.
import ./row_rules { Rules }
import ./rules
import ./template { Action, Dialect, Table }

// The text names `columns` and no others, and has a row of placeholders for each record. No value
// is a parameter of this function, so none can be in the text.
pub spec fn statement(
  action: Action,
  target: Table,
  existing: Rules,
  columns: [Text],
  rows: Int,
) -> [u8] {
  head(action, target, existing, columns)
    + row_list(target.dialect, rows, columns.size)
    + tail(action, target, existing, columns)
}

pub spec fn head(action: Action, target: Table, existing: Rules, columns: [Text]) -> [u8] {
  name = table_name(target)
  match action {
    :insert if columns.size == 0 => "insert into " + name + " default values"
    :insert => "insert into " + name + " (" + name_list(columns) + ") values "
    :upsert => "insert into " + name + " as target (" + name_list(columns) + ") values "
    :update => "update "
      + name
      + " as target set "
      + assignments(target, existing, columns, columns.size).join(", ")
      + " from (values "
      + typed_row(target, columns)
  }
}

pub spec fn tail(action: Action, target: Table, existing: Rules, columns: [Text]) -> [u8] {
  match action {
    :insert => ""
    :upsert => " on conflict ("
      + name_list(target.key)
      + ") do "
      + conflict_action(target, existing, columns)
    :update =>
      ") as source where " + conditions(target, existing, columns, columns.size).join(" and ")
  }
}

// A column is set from the new row's column of the same name.
spec fn conflict_action(target: Table, existing: Rules, columns: [Text]) -> [u8] {
  changed = columns.filter(name => rules.is_set(target.key, existing, name))
  if changed.size == 0 { return "nothing" }
  "update set "
    + changed.map(name => assignment(existing, name, "excluded." + quoted(name))).join(", ")
    + conflict_condition(existing)
}

spec fn conflict_condition(existing: Rules) -> [u8] {
  version = existing.version else return ""
  " where " + is_newer(version, "excluded." + quoted(version))
}

pub spec fn is_newer(version: [u8], given: [u8]) -> [u8] {
  is_null_or("target." + quoted(version), "<", given)
}

// `given` is the SQL for the record's value. A sum or a comparison with a null is null.
pub spec fn assignment(existing: Rules, name: [u8], given: [u8]) -> [u8] {
  stored = "target." + quoted(name)
  quoted(name) + " = " + match rules.rule_for(existing, name) {
    none => given
    some(:keep) => stored
    some(:fill) => "coalesce(" + stored + ", " + given + ")"
    some(:add) => "coalesce(" + stored + " + " + given + ", " + stored + ", " + given + ")"
    some(:greatest) =>
      "case when " + is_null_or(stored, "<", given) + " then " + given + " else " + stored + " end"
    some(:least) =>
      "case when " + is_null_or(stored, ">", given) + " then " + given + " else " + stored + " end"
  }
}

pub spec fn is_null_or(stored: [u8], operator: [u8], given: [u8]) -> [u8] {
  "(" + stored + " is null or " + stored + " " + operator + " " + given + ")"
}

// Of an update's first `count` columns, those in the key are matched, and the rest are set unless
// they're kept. The version is compared too.
pub spec fn assignments(target: Table, existing: Rules, columns: [Text], count: Int) -> [[u8]] {
  if not 0 < count <= columns.size { return [] }
  earlier = assignments(target, existing, columns, count - 1)
  name = columns[count - 1]
  if not rules.is_set(target.key, existing, name) { return earlier }
  earlier + [assignment(existing, name, source(count))]
}

pub spec fn conditions(target: Table, existing: Rules, columns: [Text], count: Int) -> [[u8]] {
  if not 0 < count <= columns.size { return [] }
  earlier = conditions(target, existing, columns, count - 1)
  name = columns[count - 1]
  if existing.version is some(version) and version == name {
    earlier + [is_newer(name, as_stored(target.dialect, name, source(count)))]
  } else if target.key.has(name) {
    earlier + ["target." + quoted(name) + " = " + source(count)]
  } else {
    earlier
  }
}

pub spec fn as_stored(dialect: Dialect, name: [u8], given: [u8]) -> [u8] {
  if dialect == :sqlite { return given }
  "(select (jsonb_populate_record(target.*, to_jsonb(given.*)))."
    + quoted(name)
    + " from (values ("
    + given
    + ")) as given ("
    + quoted(name)
    + "))"
}

// A column goes with the value that has its own place in the row, counting from 1.
pub spec fn source(place: Int) -> [u8] { "source.column" + signed_decimal(place) }

pub spec fn typed_row(target: Table, columns: [Text]) -> [u8] {
  if target.dialect == :sqlite { return "" }
  nulls =
    columns.map(name => "(select " + quoted(name) + " from " + table_name(target) + " where false)")
  "(" + nulls.join(", ") + "), "
}

pub spec fn row_list(dialect: Dialect, rows: Int, width: Int) -> [u8] {
  if rows <= 0 { return "" }
  last = row(dialect, (rows - 1) * width, width)
  if rows == 1 { last } else { row_list(dialect, rows - 1, width) + ", " + last }
}

pub spec fn row(dialect: Dialect, earlier: Int, width: Int) -> [u8] {
  if width <= 0 { "" } else { "(" + placeholders(dialect, earlier, width) + ")" }
}

// The placeholders for the `count` values that follow `earlier` others.
pub spec fn placeholders(dialect: Dialect, earlier: Int, count: Int) -> [u8] {
  if count <= 0 { return "" }
  last: [u8] = if dialect == :sqlite { "?" } else { "$" + signed_decimal(earlier + count) }
  if count == 1 { last } else { placeholders(dialect, earlier, count - 1) + ", " + last }
}

pub spec fn table_name(target: Table) -> [u8] {
  if target.schema is some(schema) {
    quoted(schema) + "." + quoted(target.name)
  } else {
    quoted(target.name)
  }
}

pub spec fn name_list(names: [Text]) -> [u8] { names.map(name => quoted(name)).join(", ") }

pub spec fn quoted(name: [u8]) -> [u8] { `"` + name.replace(`"`, `""`) + `"` }
