// Checks what the caller gave, and puts it in one standard form.
import sql { Value }
import ./identity
import ./jobs { Job }
import ./request { Action, Dialect, Table }
import ./specs/promises

// Postgres silently cuts a longer name, which could make two columns one.
const max_postgres_name_bytes = 63

// A column's name, and the value that one record has for it.
pub type Column = (Text, Value)

// Why no statements could be made. `row` is the record's index, from 0.
pub type Problem =
  | bad_name(name: Text)
  | no_key
  | repeated_column(row: Size, name: Text)
  | missing_key(row: Size, name: Text)
  | null_key(row: Size, name: Text)
  | nothing_to_update(row: Size)

Problem is Shown {
  fn text(self) -> Text {
    match self {
      :bad_name(name) => "the name \"{name}\" is empty, has a NUL or is too long for the database"
      :no_key => "an upsert or an update needs a key"
      :repeated_column(row, name) => "row {row} has the column \"{name}\" twice"
      :missing_key(row, name) => "row {row} lacks the key column \"{name}\""
      :null_key(row, name) => "row {row} can't match a row, since its key column \"{name}\" is null"
      :nothing_to_update(row) => "row {row} has only its key, so there is nothing to update"
    }
  }
}

// Returns a job that has no rules yet.
pub fn read_table(action: Action, target: Table) -> Job {
  claim succeeds == promises.is_good_table(action, target)
  claim if succeeds {
    result.action == action and promises.has_table(result, target)
  }

  if action != :insert and target.key.is_empty() { fail Problem.no_key }

  dialect = target.dialect
  Job {
    action,
    dialect,
    schema: target.schema.map(name => read_name(dialect, name)),
    table_name: read_name(dialect, target.name),
    key: Set.of(target.key.map(name => read_name(dialect, name))).keys(),
  }
}

// One record's columns, sorted by name. It has no `key` if it doesn't say which row it's for.
pub data Record { names: List<Text>, values: List<Value>, key: Text? }
  where names.size == values.size

pub fn read_record(job: Job, row: Size, given: [Column]) -> Record {
  claim if job.key.all_distinct(name => name) { succeeds == promises.is_good_record(job, given) }

  // No column is added or lost, and each keeps its value.
  claim if succeeds {
    promises.is_just(job.dialect, given, result.names, result.values)
  }

  claim if succeeds { (result.key is not none) == has_key(job, given) }
  claim if succeeds and result.key is some(key) { key == identity.of_key(key_values(job, given)) }

  var columns = given.map(((name, value)) => (read_name(job.dialect, name), value))
  columns.sort_by(column => column.0[..])
  for at in 1..columns.size {
    invariant every i in 0..at {
      every j in i + 1..min(at, columns.size) { columns[i].0 < columns[j].0 }
    }

    if columns[at - 1].0 == columns[at].0 { fail Problem.repeated_column(row, columns[at].0) }
  }

  prove every name in job.key {
    identical(found_value(columns, name), promises.value_for(job.dialect, given, name))
  }

  key = read_key(job, row, columns)
  prove if job.action == :update and job.key.all_distinct(name => name) {
    (columns.size == job.key.size) == every column in columns { job.key.has(column.0) }
  } by {
    only_key_if_as_many(columns.map(column => column.0), job.key)
  }

  if job.action == :update and columns.size == job.key.size { fail Problem.nothing_to_update(row) }

  Record { names: columns.map(column => column.0), values: columns.map(column => column.1), key }
}

fn read_key(job: Job, row: Size, columns: [Column]) -> Text? {
  claim succeeds
    == (job.action == :insert or every name in job.key {
      found_value(columns, name) is some(value)
        and not (job.action == :update and promises.is_null(job.dialect, value))
    })

  claim if succeeds {
    (result is not none)
      == (job.key.size > 0
        and every name in job.key { promises.can_match(job.dialect, found_value(columns, name)) })
  }

  claim if succeeds and result is some(key) {
    key == identity.of_key(job.key.map(name => found_value(columns, name) else :null))
  }

  var values = List<Value>()
  for at, name in job.key {
    invariant identical(values, job.key[..at].map(done => found_value(columns, done) else :null))
    invariant every done in job.key[..at] {
      found_value(columns, done) is some(value)
        and not (job.action == :update and promises.is_null(job.dialect, value))
    }

    column = columns.first_where(column => column.0 == name) else {
      // The database makes an insert's key. For any other write, the column's default could pick an
      // existing row, and we couldn't tell which.
      if job.action == :insert { return none }
      fail Problem.missing_key(row, name)
    }

    if job.action == :update and is_null(job.dialect, column.1) { fail Problem.null_key(row, name) }
    values.push(column.1)
  }

  // In SQLite a null equals nothing, or is replaced by a new id. A Postgres index may say `nulls
  // not distinct`.
  if values.is_empty() { return none }
  if job.dialect == :sqlite and values.any(value => is_null(:sqlite, value)) { return none }
  identity.of_key(values)
}

// SQLite turns a NaN into a null as it's sent.
pub fn is_null(dialect: Dialect, value: Value) -> Bool {
  value is :null | :null_of(_)
    or (dialect == :sqlite and value is :float(number) and number.is_nan())
}

pub fn read_name(dialect: Dialect, name: Str) -> Text {
  is_too_long = dialect == :postgres and name.size > max_postgres_name_bytes
  if name.is_empty() or name.has('\0') or is_too_long { fail Problem.bad_name(name) }
  spelling(dialect, name)
}

// SQLite ignores the case of ASCII letters in a name, even in quotes.
fn spelling(dialect: Dialect, name: Str) -> Text {
  match dialect {
    :postgres => name
    :sqlite => name.lower_ascii()
  }
}

// The claims above are written in these terms.

spec fn found_value(columns: [Column], name: Str) -> Value? {
  at = columns.find_where(column => column.0 == name) else return none
  columns[at].1
}

pub spec fn has_key(job: Job, given: [Column]) -> Bool {
  job.key.size > 0 and every name in job.key {
    promises.can_match(job.dialect, promises.value_for(job.dialect, given, name))
  }
}

pub spec fn key_values(job: Job, given: [Column]) -> [Value] {
  job.key.map(name => promises.value_for(job.dialect, given, name) else :null)
}

// Identical keys give `identity.of_key` identical values, so they're found to be the same.
pub proof fn same_key_is_found(job: Job, target: Table, first: [Column], second: [Column]) {
  require promises.has_table(job, target)
  claim if promises.have_same_key(target, first, second) {
    has_key(job, first)
      and has_key(job, second)
      and identical(key_values(job, first), key_values(job, second))
  }
}

proof fn only_key_if_as_many(names: [Text], key: [Text]) {
  require names.all_distinct(name => name), key.all_distinct(name => name)
  require every name in key { names.has(name) }
  claim (names.size == key.size) == every name in names { key.has(name) }

  pigeonhole(key, name => name, names)
  if every name in names { key.has(name) } { pigeonhole(names, name => name, key) }
}
