// The SQL that a statement has to have. It's only for claims, and doesn't call the code that writes
// it. Whether a database takes this SQL to mean what we do is left to the tests.
import ../jobs { Job }
import ../request { Dialect }
import ./promises

// The text names `columns` and no others, and has a row of placeholders for each record. No value
// is a parameter of this function, so none can be in the text.
pub spec fn statement(job: Job, columns: [Text], rows: Int) -> [u8] {
  head(job, columns) + row_list(job.dialect, rows, columns.size) + tail(job, columns)
}

pub spec fn head(job: Job, columns: [Text]) -> [u8] {
  name = table_name(job)
  match job.action {
    :insert if columns.size == 0 => "insert into " + name + " default values"
    :insert => "insert into " + name + " (" + name_list(columns) + ") values "
    :upsert => "insert into " + name + " as target (" + name_list(columns) + ") values "
    :update if needs_lookup(job, columns) => lookup_head(job, columns)
    :update => update_head(job, columns)
  }
}

pub spec fn tail(job: Job, columns: [Text]) -> [u8] {
  match job.action {
    :insert => ""
    :upsert => " on conflict (" + name_list(job.key) + ") do " + conflict_action(job, columns)
    :update if needs_lookup(job, columns) => lookup_tail(job, columns)
    :update => update_tail(job, columns)
  }
}

pub spec fn update_head(job: Job, columns: [Text]) -> [u8] {
  match job.dialect {
    :postgres => "with source as not materialized (values " + typed_row(job, columns) + ", "
    :sqlite => update_and_set(job, columns) + " from (values "
  }
}

pub spec fn update_tail(job: Job, columns: [Text]) -> [u8] {
  matching = conditions(job, columns, columns.size).join(" and ")
  match job.dialect {
    :postgres => ") " + update_and_set(job, columns) + " from source where " + matching
    :sqlite => ") as source where " + matching
  }
}

spec fn update_and_set(job: Job, columns: [Text]) -> [u8] {
  changes = assignments(job, columns, columns.size)
  "update " + table_name(job) + " as target set " + changes.join(", ")
}

// On SQLite, an update that works from a stored value looks up each row's record as it writes it.
pub spec fn needs_lookup(job: Job, columns: [Text]) -> Bool {
  job.dialect == :sqlite and any name in columns {
    promises.rule_for(job, name) is some(:fill | :add | :greatest | :least)
  }
}

// The list of matches has each row's key and version, and then its record's values, in the order
// of `columns`.
pub spec fn lookup_head(job: Job, columns: [Text]) -> [u8] {
  listed = if job.version is some(name) { job.key + [name] } else { job.key }
  aliases = alias_list("stored_", listed) + ", " + alias_list("given_", columns)
  ("with recursive " + many(job))
    + (" as (select 1 union all select 1 from " + many(job) + " where false), ")
    + (matches(job) + " (" + aliases + ") as (select " + stored_list(listed) + ", source.*")
    + " from (select 1 as yes limit 1) as once cross join (values "
}

pub spec fn lookup_tail(job: Job, columns: [Text]) -> [u8] {
  changed = columns.filter(name => promises.is_set(job, name))
  (") as source, " + table_name(job) + " as target where likelihood(once.yes, 0.03) and ")
    + conditions(job, columns, columns.size).join(" and ")
    + (") update " + table_name(job) + " as target set (" + name_list(changed) + ")")
    + (" = (" + lookup(job, changed) + ")")
    + (" where (" + key_and_version("", job) + ")")
    + (" in (select " + key_and_version("stored_", job) + " from " + matches(job) + ")")
}

// The new values of the columns that change, or else their old ones.
pub spec fn lookup(job: Job, changed: [Text]) -> [u8] {
  values = changed.map(name => new_value(job, name, "source." + quoted("given_" + name)))
  same_key = job.key.map(name => "target." + quoted(name) + " = source." + quoted("stored_" + name))
  ("select " + values.join(", "))
    + (" from " + many(job) + " cross join " + matches(job) + " as source")
    + (" where " + same_key.join(" and "))
    + (" union all select " + stored_list(changed))
}

pub spec fn key_and_version(prefix: [u8], job: Job) -> [u8] {
  names = alias_list(prefix, job.key)
  key = if job.key.size > 1 { "+" + quoted(prefix + job.key[0]) + ", " + names } else { names }

  version = job.version else return key
  key + ", quote(" + quoted(prefix + version) + ")"
}

spec fn many(job: Job) -> [u8] { quoted(job.table_name + "_many") }

spec fn matches(job: Job) -> [u8] { quoted(job.table_name + "_matches") }

pub spec fn alias_list(prefix: [u8], names: [Text]) -> [u8] {
  names.map(name => quoted(prefix + name)).join(", ")
}

pub spec fn stored_list(names: [Text]) -> [u8] {
  names.map(name => "target." + quoted(name)).join(", ")
}

// A column is set from the new row's column of the same name.
spec fn conflict_action(job: Job, columns: [Text]) -> [u8] {
  changed = columns.filter(name => promises.is_set(job, name))
  if changed.size == 0 { return "nothing" }
  "update set "
    + changed.map(name => assignment(job, name, "excluded." + quoted(name))).join(", ")
    + conflict_condition(job)
}

spec fn conflict_condition(job: Job) -> [u8] {
  version = job.version else return ""
  " where " + is_newer(version, "excluded." + quoted(version))
}

pub spec fn is_newer(version: [u8], given: [u8]) -> [u8] {
  is_null_or("target." + quoted(version), "<", given)
}

pub spec fn assignment(job: Job, name: [u8], given: [u8]) -> [u8] {
  quoted(name) + " = " + new_value(job, name, given)
}

// `given` is the SQL for the record's value. A sum or a comparison with a null is null.
pub spec fn new_value(job: Job, name: [u8], given: [u8]) -> [u8] {
  stored = "target." + quoted(name)
  match promises.rule_for(job, name) {
    none => given
    some(:keep) => stored
    some(:fill) => "coalesce(" + stored + ", " + given + ")"
    some(:add) => "coalesce(" + stored + " + " + given + ", " + stored + ", " + given + ")"
    some(:greatest) =>
      "case when " + is_null_or(stored, "<", given) + " then " + given + " else " + stored + " end"
    some(:least) =>
      "case when " + is_null_or(stored, ">", given) + " then " + given + " else " + stored + " end"
  }
}

pub spec fn is_null_or(stored: [u8], operator: [u8], given: [u8]) -> [u8] {
  "(" + stored + " is null or " + stored + " " + operator + " " + given + ")"
}

// Of an update's first `count` columns, those in the key are matched, and the rest are set unless
// they're kept. The version is compared too. On Postgres, the first that's set looks for repeats.
pub spec fn assignments(job: Job, columns: [Text], count: Int) -> [[u8]] {
  if not 0 < count <= columns.size { return [] }
  earlier = assignments(job, columns, count - 1)
  name = columns[count - 1]
  if not promises.is_set(job, name) { return earlier }
  given = source(count)
  if job.dialect == :sqlite or earlier.size > 0 { return earlier + [assignment(job, name, given)] }

  [quoted(name) + " = " + unless_repeated(job, columns, given, new_value(job, name, given))]
}

pub spec fn unless_repeated(job: Job, columns: [Text], given: [u8], value: [u8]) -> [u8] {
  key = given_key(job, columns, columns.size).join(", ")
  ("case when (" + key + ") in (select " + key + " from source group by " + key)
    + (" having count(*) > 1) then (select " + given + " union all select " + given + ")")
    + (" else " + value + " end")
}

// The values that a record has for the key, among its first `count` columns.
pub spec fn given_key(job: Job, columns: [Text], count: Int) -> [[u8]] {
  if not 0 < count <= columns.size { return [] }
  earlier = given_key(job, columns, count - 1)
  if job.key.has(columns[count - 1]) { earlier + [source(count)] } else { earlier }
}

pub spec fn conditions(job: Job, columns: [Text], count: Int) -> [[u8]] {
  if not 0 < count <= columns.size { return [] }
  earlier = conditions(job, columns, count - 1)
  name = columns[count - 1]
  if job.version is some(version) and version == name {
    earlier + [is_newer(name, as_stored(job.dialect, name, source(count)))]
  } else if job.key.has(name) {
    earlier + ["target." + quoted(name) + " = " + source(count)]
  } else {
    earlier
  }
}

pub spec fn as_stored(dialect: Dialect, name: [u8], given: [u8]) -> [u8] {
  if dialect == :sqlite { return given }
  "(select (jsonb_populate_record(target.*, to_jsonb(given.*)))."
    + quoted(name)
    + " from (values ("
    + given
    + ")) as given ("
    + quoted(name)
    + "))"
}

// A column goes with the value that has its own place in the row, counting from 1.
pub spec fn source(place: Int) -> [u8] { "source.column" + signed_decimal(place) }

pub spec fn typed_row(job: Job, columns: [Text]) -> [u8] {
  nulls =
    columns.map(name => "(select " + quoted(name) + " from " + table_name(job) + " where false)")
  "(" + nulls.join(", ") + ")"
}

pub spec fn row_list(dialect: Dialect, rows: Int, width: Int) -> [u8] {
  if rows <= 0 { return "" }
  last = row(dialect, (rows - 1) * width, width)
  if rows == 1 { last } else { row_list(dialect, rows - 1, width) + ", " + last }
}

pub spec fn row(dialect: Dialect, earlier: Int, width: Int) -> [u8] {
  if width <= 0 { "" } else { "(" + placeholders(dialect, earlier, width) + ")" }
}

// The placeholders for the `count` values that follow `earlier` others.
pub spec fn placeholders(dialect: Dialect, earlier: Int, count: Int) -> [u8] {
  if count <= 0 { return "" }
  last: [u8] = if dialect == :sqlite { "?" } else { "$" + signed_decimal(earlier + count) }
  if count == 1 { last } else { placeholders(dialect, earlier, count - 1) + ", " + last }
}

pub spec fn table_name(job: Job) -> [u8] {
  if job.schema is some(schema) {
    quoted(schema) + "." + quoted(job.table_name)
  } else {
    quoted(job.table_name)
  }
}

pub spec fn name_list(names: [Text]) -> [u8] { names.map(name => quoted(name)).join(", ") }

pub spec fn quoted(name: [u8]) -> [u8] { `"` + name.replace(`"`, `""`) + `"` }
