// What SPEC.md and NOTES.md promise, in terms of what the caller gives and gets. These are only for
// claims, and don't call the code that they judge.
import sql { Value }
import ../input { Column, Record }
import ../jobs { Job }
import ../packing { Limits }
import ../request { Action, Dialect, Rule, Rules, Table }
import ../statements { Statement, TooLarge }
import ./grammar

// The name as the database takes it. SQLite ignores the case of ASCII letters.
pub spec fn spelled(dialect: Dialect, name: Str) -> [u8] {
  if dialect == :sqlite { name.lower_ascii() } else { name }
}

// `names` and `values` have each of the given columns with its own value, and nothing else.
pub spec fn is_just(dialect: Dialect, given: [Column], names: [Text], values: [Value]) -> Bool {
  names.size == given.size
    and values.size == given.size
    and (every i, a in names {
      every j, b in names { i == j or a != b }
    })
    and (every column in given {
      any at, name in names {
        name == spelled(dialect, column.0) and identical(values[at], column.1)
      }
    })
    and (every at, name in names {
      any column in given {
        name == spelled(dialect, column.0) and identical(values[at], column.1)
      }
    })
}

// The statement's values for the record that's at `place` among its rows.
pub spec fn values_at(made: Statement, place: Int) -> [Value] {
  from = place * made.columns.size
  to = from + made.columns.size
  if 0 <= from <= to <= made.values.size { made.values[from..to] } else { [] }
}

// Postgres picks one type for each column of an update, so no record's value may sway another's.
pub spec fn forbids_mixed_kinds(action: Action, dialect: Dialect) -> Bool {
  action == :update and dialect == :postgres
}

// A plain null goes with any kind of value, a typed null with its own, and a float with a decimal.
// That Postgres then reads each value as it would alone is left to the tests.
pub spec fn are_one_kind(first: Value, second: Value) -> Bool {
  second is :null or match first {
    :null => true
    :text(_) => second is :text(_)
    :bytes(_) => second is :bytes(_)
    :bool(_) | :null_of(:bool) => second is :bool(_) | :null_of(:bool)
    :int(_) | :null_of(:int) => second is :int(_) | :null_of(:int)
    :float(_) | :decimal(_) | :null_of(:real) => second is :float(_) | :decimal(_) | :null_of(:real)
    :time(_) | :null_of(:time) => second is :time(_) | :null_of(:time)
    :interval(_) | :null_of(:interval) => second is :interval(_) | :null_of(:interval)
  }
}

// Two rows have one kind of value in each column.
pub spec fn are_alike(first: [Value], second: [Value]) -> Bool {
  first.size == second.size and every at, value in first { are_one_kind(value, second[at]) }
}

pub spec fn mixes_no_kinds(made: Statement) -> Bool {
  every a in 0..made.rows.size {
    every b in 0..made.rows.size { are_alike(values_at(made, a), values_at(made, b)) }
  }
}

// SQL can only write `default values` for a single row.
pub spec fn has_right_text(made: Statement, job: Job) -> Bool {
  made.text == grammar.statement(job, made.columns, made.rows.size)
    and (made.columns.size > 0 or made.rows.size == 1)
}

// Sizes are counted as README.md says, under Limits.
pub spec fn value_bytes(value: Value) -> Int {
  match value {
    :text(text) | :decimal(text) => text.size
    :bytes(bytes) => bytes.size
    :null | :null_of(_) => 0
    else => 32
  }
}

pub spec fn base_bytes(job: Job, columns: [Text]) -> Int {
  grammar.head(job, columns).size + grammar.tail(job, columns).size
}

pub spec fn row_bytes(values: [Value]) -> Int {
  2 + 24 * values.size + values.sum(value => value_bytes(value))
}

pub spec fn is_rightly_counted(made: Statement, job: Job) -> Bool {
  made.bytes
    == base_bytes(job, made.columns)
      + made.rows.size * (2 + 24 * made.columns.size)
      + made.values.sum(value => value_bytes(value))
}

// The report has what the record would need in a statement by itself, and that's over a limit.
pub spec fn is_rightly_reported(large: TooLarge, job: Job, record: Record, limits: Limits) -> Bool {
  large.parameters == record.values.size
    and large.bytes == base_bytes(job, record.names) + row_bytes(record.values)
    and (large.parameters > limits.max_parameters or large.bytes > limits.max_bytes)
}

pub spec fn fits_alone(job: Job, record: Record, limits: Limits) -> Bool {
  record.values.size <= limits.max_parameters
    and base_bytes(job, record.names) + row_bytes(record.values) <= limits.max_bytes
}

// The value that a record gives a column, whose name is already spelled as the database takes it.
pub spec fn value_for(dialect: Dialect, given: [Column], name: [u8]) -> Value? {
  at = given.find_where(column => spelled(dialect, column.0) == name) else return none
  given[at].1
}

// Whether the database takes this value for a null. SQLite has no NaN.
pub spec fn is_null(dialect: Dialect, value: Value) -> Bool {
  match value {
    :null | :null_of(_) => true
    :float(number) => dialect == :sqlite and number.is_nan()
    else => false
  }
}

// Whether a value of a key can be the same as another. In SQLite a null equals nothing.
pub spec fn can_match(dialect: Dialect, value: Value?) -> Bool {
  value is some(present) and (dialect == :postgres or not is_null(dialect, present))
}

// The record says which row it's for, and leaves no part of that to the database.
pub spec fn gives_its_key(target: Table, given: [Column]) -> Bool {
  dialect = target.dialect
  target.key.size > 0 and every name in target.key {
    can_match(dialect, value_for(dialect, given, spelled(dialect, name)))
  }
}

// Both records have the table's whole key, with identical values.
pub spec fn have_same_key(target: Table, first: [Column], second: [Column]) -> Bool {
  dialect = target.dialect
  target.key.size > 0 and every name in target.key {
    can_match(dialect, value_for(dialect, first, spelled(dialect, name)))
      and identical(
        value_for(dialect, first, spelled(dialect, name)),
        value_for(dialect, second, spelled(dialect, name)),
      )
  }
}

// A null equals nothing, and SQLite takes a NaN for a null.
pub spec fn equals_itself(value: Value) -> Bool {
  value is not :null | :null_of(_) and not (value is :float(number) and number.is_nan())
}

// Both records are for one row, and the later one sets each column that the earlier one gives,
// whatever that row holds.
pub spec fn overwrites(target: Table, existing: Rules, later: [Column], earlier: [Column]) -> Bool {
  dialect = target.dialect
  has_sure_key = every name in target.key {
    value_for(dialect, later, spelled(dialect, name)) is some(value) and equals_itself(value)
  }

  sets_all = every column in earlier {
    (any other in later { spelled(dialect, other.0) == spelled(dialect, column.0) })
      and every ruled in existing.columns {
        spelled(dialect, ruled.0) != spelled(dialect, column.0)
      }
  }

  have_same_key(target, later, earlier)
    and has_sure_key
    and sets_all
    and not existing.skip
    and existing.version is none
}

// The job has the caller's table, with its names as the database takes them, and each key column
// once.
pub spec fn has_table(job: Job, target: Table) -> Bool {
  dialect = target.dialect
  job.dialect == dialect
    and job.table_name == spelled(dialect, target.name)
    and (if target.schema is some(schema) {
      job.schema is some(name) and name == spelled(dialect, schema)
    } else {
      job.schema is none
    })
    and (every name in target.key {
      any kept in job.key { kept == spelled(dialect, name) }
    })
    and (every kept in job.key {
      any name in target.key { kept == spelled(dialect, name) }
    })
    and job.key.all_distinct(name => name)
}

pub spec fn is_good_name(dialect: Dialect, name: Str) -> Bool {
  name.size > 0 and not name.has('\0') and (dialect == :sqlite or name.size <= 63)
}

pub spec fn is_good_table(action: Action, target: Table) -> Bool {
  is_good_name(target.dialect, target.name)
    and (if target.schema is some(schema) { is_good_name(target.dialect, schema) })
    and (every name in target.key { is_good_name(target.dialect, name) })
    and (action == :insert or target.key.size > 0)
}

pub spec fn is_good_record(job: Job, given: [Column]) -> Bool {
  dialect = job.dialect
  has_good_names = every column in given { is_good_name(dialect, column.0) }
  has_no_repeat = every i, a in given {
    every j, b in given { i == j or spelled(dialect, a.0) != spelled(dialect, b.0) }
  }

  has_its_key = every name in job.key { value_for(dialect, given, name) is not none }
  has_null_key = any name in job.key {
    value_for(dialect, given, name) is some(value) and is_null(dialect, value)
  }

  sets_something = any column in given {
    every name in job.key { spelled(dialect, column.0) != name }
  }

  has_good_names and has_no_repeat and match job.action {
    :insert => true
    :upsert => has_its_key
    :update => has_its_key and not has_null_key and sets_something
  }
}

pub spec fn are_good_rules(job: Job, existing: Rules) -> Bool {
  dialect = job.dialect
  has_good_columns = every column in existing.columns {
    is_good_name(dialect, column.0) and every name in job.key { spelled(dialect, column.0) != name }
  }

  has_no_repeat = every i, a in existing.columns {
    every j, b in existing.columns { i == j or spelled(dialect, a.0) != spelled(dialect, b.0) }
  }

  has_good_version = if existing.version is some(version) {
    is_good_name(dialect, version)
      and (every name in job.key { spelled(dialect, version) != name })
      and every column in existing.columns {
        spelled(dialect, version) != spelled(dialect, column.0)
      }
  } else {
    true
  }

  has_a_rule = existing.columns.size > 0 or existing.version is not none
  has_good_columns and has_good_version and has_no_repeat and match job.action {
    :insert => not existing.skip and not has_a_rule
    :upsert => not (existing.skip and has_a_rule)
    :update => not existing.skip
  }
}

// The job has the caller's rules, with their names as the database takes them.
pub spec fn has_rules(job: Job, existing: Rules) -> Bool {
  job.skip == existing.skip
    and (if existing.version is some(version) {
      job.version is some(name) and name == spelled(job.dialect, version)
    } else {
      job.version is none
    })
    and job.column_rules.size == existing.columns.size
    and every at, column in job.column_rules {
      column.0 == spelled(job.dialect, existing.columns[at].0)
        and column.1 == existing.columns[at].1
    }
}

pub spec fn rule_for(job: Job, name: [u8]) -> Rule? {
  at = job.column_rules.find_where(column => column.0 == name) else return none
  job.column_rules[at].1
}

// Whether a statement that has this column sets it in an existing row.
pub spec fn is_set(job: Job, name: [u8]) -> Bool {
  not job.skip
    and (every column in job.key { column != name })
    and rule_for(job, name) is not some(:keep)
}

// What the rules ask of a record that's otherwise good.
pub spec fn suits_rules(job: Job, given: [Column]) -> Bool {
  has_its_version = if job.version is some(name) {
    value_for(job.dialect, given, name) is some(value) and not is_null(job.dialect, value)
  } else {
    true
  }

  sets_something = any column in given { is_set(job, spelled(job.dialect, column.0)) }

  has_its_version and (job.action != :update or sets_something)
}
