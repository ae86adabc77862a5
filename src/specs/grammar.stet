// The SQL that a statement has to have. It's only for claims, and doesn't call the code that writes
// it. Whether a database takes this SQL to mean what we do is left to the tests.
import ../request { Action, Dialect, Rules, Table }
import ./promises

// The text names `columns` and no others, and has a row of placeholders for each record. No value
// is a parameter of this function, so none can be in the text.
pub spec fn statement(
  action: Action,
  target: Table,
  existing: Rules,
  columns: [Text],
  rows: Int,
) -> [u8] {
  head(action, target, existing, columns)
    + row_list(target.dialect, rows, columns.size)
    + tail(action, target, existing, columns)
}

pub spec fn head(action: Action, target: Table, existing: Rules, columns: [Text]) -> [u8] {
  name = table_name(target)
  match action {
    :insert if columns.size == 0 => "insert into " + name + " default values"
    :insert => "insert into " + name + " (" + name_list(columns) + ") values "
    :upsert => "insert into " + name + " as target (" + name_list(columns) + ") values "
    :update if needs_lookup(target, existing, columns) => lookup_head(target, existing, columns)
    :update => update_head(target, existing, columns)
  }
}

pub spec fn tail(action: Action, target: Table, existing: Rules, columns: [Text]) -> [u8] {
  match action {
    :insert => ""
    :upsert => " on conflict ("
      + name_list(target.key)
      + ") do "
      + conflict_action(target, existing, columns)
    :update if needs_lookup(target, existing, columns) => lookup_tail(target, existing, columns)
    :update => update_tail(target, existing, columns)
  }
}

pub spec fn update_head(target: Table, existing: Rules, columns: [Text]) -> [u8] {
  match target.dialect {
    :postgres => "with source as not materialized (values " + typed_row(target, columns) + ", "
    :sqlite => update_and_set(target, existing, columns) + " from (values "
  }
}

pub spec fn update_tail(target: Table, existing: Rules, columns: [Text]) -> [u8] {
  matching = conditions(target, existing, columns, columns.size).join(" and ")
  match target.dialect {
    :postgres => ") " + update_and_set(target, existing, columns) + " from source where " + matching
    :sqlite => ") as source where " + matching
  }
}

spec fn update_and_set(target: Table, existing: Rules, columns: [Text]) -> [u8] {
  changes = assignments(target, existing, columns, columns.size)
  "update " + table_name(target) + " as target set " + changes.join(", ")
}

// On SQLite, an update that works from a stored value looks up each row's record as it writes it.
pub spec fn needs_lookup(target: Table, existing: Rules, columns: [Text]) -> Bool {
  target.dialect == :sqlite and any name in columns {
    promises.rule_for(existing, name) is some(:fill | :add | :greatest | :least)
  }
}

// The list of matches has each row's key and version, and then its record's values, in the order
// of `columns`.
pub spec fn lookup_head(target: Table, existing: Rules, columns: [Text]) -> [u8] {
  listed = if existing.version is some(name) { target.key + [name] } else { target.key }
  aliases = alias_list("stored_", listed) + ", " + alias_list("given_", columns)
  ("with recursive " + many(target))
    + (" as (select 1 union all select 1 from " + many(target) + " where false), ")
    + (matches(target) + " (" + aliases + ") as (select " + stored_list(listed) + ", source.*")
    + " from (select 1 as yes limit 1) as once cross join (values "
}

pub spec fn lookup_tail(target: Table, existing: Rules, columns: [Text]) -> [u8] {
  changed = columns.filter(name => promises.is_set(target.key, existing, name))
  (") as source, " + table_name(target) + " as target where likelihood(once.yes, 0.03) and ")
    + conditions(target, existing, columns, columns.size).join(" and ")
    + (") update " + table_name(target) + " as target set (" + name_list(changed) + ")")
    + (" = (" + lookup(target, existing, changed) + ")")
    + (" where (" + row_marks("", target, existing) + ")")
    + (" in (select " + row_marks("stored_", target, existing) + " from " + matches(target) + ")")
}

// The new values of the columns that change, or else their old ones.
pub spec fn lookup(target: Table, existing: Rules, changed: [Text]) -> [u8] {
  values = changed.map(name => new_value(existing, name, "source." + quoted("given_" + name)))
  same_key =
    target.key.map(name => "target." + quoted(name) + " = source." + quoted("stored_" + name))
  ("select " + values.join(", "))
    + (" from " + many(target) + " cross join " + matches(target) + " as source")
    + (" where " + same_key.join(" and "))
    + (" union all select " + stored_list(changed))
}

pub spec fn row_marks(prefix: [u8], target: Table, existing: Rules) -> [u8] {
  names = alias_list(prefix, target.key)
  key = if target.key.size > 1 {
    "+" + quoted(prefix + target.key[0]) + ", " + names
  } else {
    names
  }

  version = existing.version else return key
  key + ", quote(" + quoted(prefix + version) + ")"
}

spec fn many(target: Table) -> [u8] { quoted(target.name + "_many") }

spec fn matches(target: Table) -> [u8] { quoted(target.name + "_matches") }

pub spec fn alias_list(prefix: [u8], names: [Text]) -> [u8] {
  names.map(name => quoted(prefix + name)).join(", ")
}

pub spec fn stored_list(names: [Text]) -> [u8] {
  names.map(name => "target." + quoted(name)).join(", ")
}

// A column is set from the new row's column of the same name.
spec fn conflict_action(target: Table, existing: Rules, columns: [Text]) -> [u8] {
  changed = columns.filter(name => promises.is_set(target.key, existing, name))
  if changed.size == 0 { return "nothing" }
  "update set "
    + changed.map(name => assignment(existing, name, "excluded." + quoted(name))).join(", ")
    + conflict_condition(existing)
}

spec fn conflict_condition(existing: Rules) -> [u8] {
  version = existing.version else return ""
  " where " + is_newer(version, "excluded." + quoted(version))
}

pub spec fn is_newer(version: [u8], given: [u8]) -> [u8] {
  is_null_or("target." + quoted(version), "<", given)
}

pub spec fn assignment(existing: Rules, name: [u8], given: [u8]) -> [u8] {
  quoted(name) + " = " + new_value(existing, name, given)
}

// `given` is the SQL for the record's value. A sum or a comparison with a null is null.
pub spec fn new_value(existing: Rules, name: [u8], given: [u8]) -> [u8] {
  stored = "target." + quoted(name)
  match promises.rule_for(existing, name) {
    none => given
    some(:keep) => stored
    some(:fill) => "coalesce(" + stored + ", " + given + ")"
    some(:add) => "coalesce(" + stored + " + " + given + ", " + stored + ", " + given + ")"
    some(:greatest) =>
      "case when " + is_null_or(stored, "<", given) + " then " + given + " else " + stored + " end"
    some(:least) =>
      "case when " + is_null_or(stored, ">", given) + " then " + given + " else " + stored + " end"
  }
}

pub spec fn is_null_or(stored: [u8], operator: [u8], given: [u8]) -> [u8] {
  "(" + stored + " is null or " + stored + " " + operator + " " + given + ")"
}

// Of an update's first `count` columns, those in the key are matched, and the rest are set unless
// they're kept. The version is compared too. On Postgres, the first that's set looks for repeats.
pub spec fn assignments(target: Table, existing: Rules, columns: [Text], count: Int) -> [[u8]] {
  if not 0 < count <= columns.size { return [] }
  earlier = assignments(target, existing, columns, count - 1)
  name = columns[count - 1]
  if not promises.is_set(target.key, existing, name) { return earlier }
  given = source(count)
  if target.dialect == :sqlite or earlier.size > 0 {
    return earlier + [assignment(existing, name, given)]
  }

  [quoted(name) + " = " + unless_repeated(target, columns, given, new_value(existing, name, given))]
}

pub spec fn unless_repeated(target: Table, columns: [Text], given: [u8], value: [u8]) -> [u8] {
  key = given_key(target, columns, columns.size).join(", ")
  ("case when (" + key + ") in (select " + key + " from source group by " + key)
    + (" having count(*) > 1) then (select " + given + " union all select " + given + ")")
    + (" else " + value + " end")
}

// The values that a record has for the key, among its first `count` columns.
pub spec fn given_key(target: Table, columns: [Text], count: Int) -> [[u8]] {
  if not 0 < count <= columns.size { return [] }
  earlier = given_key(target, columns, count - 1)
  if target.key.has(columns[count - 1]) { earlier + [source(count)] } else { earlier }
}

pub spec fn conditions(target: Table, existing: Rules, columns: [Text], count: Int) -> [[u8]] {
  if not 0 < count <= columns.size { return [] }
  earlier = conditions(target, existing, columns, count - 1)
  name = columns[count - 1]
  if existing.version is some(version) and version == name {
    earlier + [is_newer(name, as_stored(target.dialect, name, source(count)))]
  } else if target.key.has(name) {
    earlier + ["target." + quoted(name) + " = " + source(count)]
  } else {
    earlier
  }
}

pub spec fn as_stored(dialect: Dialect, name: [u8], given: [u8]) -> [u8] {
  if dialect == :sqlite { return given }
  "(select (jsonb_populate_record(target.*, to_jsonb(given.*)))."
    + quoted(name)
    + " from (values ("
    + given
    + ")) as given ("
    + quoted(name)
    + "))"
}

// A column goes with the value that has its own place in the row, counting from 1.
pub spec fn source(place: Int) -> [u8] { "source.column" + signed_decimal(place) }

pub spec fn typed_row(target: Table, columns: [Text]) -> [u8] {
  nulls =
    columns.map(name => "(select " + quoted(name) + " from " + table_name(target) + " where false)")
  "(" + nulls.join(", ") + ")"
}

pub spec fn row_list(dialect: Dialect, rows: Int, width: Int) -> [u8] {
  if rows <= 0 { return "" }
  last = row(dialect, (rows - 1) * width, width)
  if rows == 1 { last } else { row_list(dialect, rows - 1, width) + ", " + last }
}

pub spec fn row(dialect: Dialect, earlier: Int, width: Int) -> [u8] {
  if width <= 0 { "" } else { "(" + placeholders(dialect, earlier, width) + ")" }
}

// The placeholders for the `count` values that follow `earlier` others.
pub spec fn placeholders(dialect: Dialect, earlier: Int, count: Int) -> [u8] {
  if count <= 0 { return "" }
  last: [u8] = if dialect == :sqlite { "?" } else { "$" + signed_decimal(earlier + count) }
  if count == 1 { last } else { placeholders(dialect, earlier, count - 1) + ", " + last }
}

pub spec fn table_name(target: Table) -> [u8] {
  if target.schema is some(schema) {
    quoted(schema) + "." + quoted(target.name)
  } else {
    quoted(target.name)
  }
}

pub spec fn name_list(names: [Text]) -> [u8] { names.map(name => quoted(name)).join(", ") }

pub spec fn quoted(name: [u8]) -> [u8] { `"` + name.replace(`"`, `""`) + `"` }
