// Writes the new values and the conditions that several forms of statement have. In each of those,
// `target` is the stored row.
import ../jobs { Job }
import ../request { Dialect }
import ../specs/grammar
import ./identifiers { quoted }

// Sets a column of an existing row by its rule. `given` is the SQL for the record's value.
pub fn assignment(job: Job, name: Str, given: Str) -> Text {
  claim result == grammar.assignment(job, name, given)

  "{quoted(name)} = {new_value(job, name, given)}"
}

pub fn new_value(job: Job, name: Str, given: Str) -> Text {
  claim result == grammar.new_value(job, name, given)

  stored = "target.{quoted(name)}"
  match job.rule_for(name) {
    none => given
    some(:keep) => stored
    some(:fill) => "coalesce({stored}, {given})"
    some(:add) => "coalesce({stored} + {given}, {stored}, {given})"
    some(:greatest) => "case when {is_null_or(stored, "<", given)} then {given} else {stored} end"
    some(:least) => "case when {is_null_or(stored, ">", given)} then {given} else {stored} end"
  }
}

pub fn is_newer(version: Str, given: Str) -> Text {
  claim result == grammar.is_newer(version, given)

  is_null_or("target.{quoted(version)}", "<", given)
}

// The stored value has to be on the left, for SQLite to use its column's collation. SQLite's `max`
// and `min` won't do, since they don't convert the given value to the column's type.
fn is_null_or(stored: Str, operator: Str, given: Str) -> Text {
  claim result == grammar.is_null_or(stored, operator, given)

  "({stored} is null or {stored} {operator} {given})"
}

// A record's value in an update's `values` list. Both databases call its columns column1, column2
// and so on.
pub fn source_column(index: Size) -> Text { "source.column{index + 1}" }

// What has to hold of a stored row and a row of the `values` list, for one to update the other.
pub fn conditions(job: Job, columns: [Text]) -> Text {
  claim result == grammar.conditions(job, columns, columns.size).join(" and ")

  var matches = List<Text>()
  for index, name in columns {
    invariant matches == grammar.conditions(job, columns, index)

    given = source_column(index)
    if job.version == name {
      matches.push(is_newer(name, as_stored(job.dialect, name, given)))
    } else if job.key.has(name) {
      matches.push("target.{quoted(name)} = {given}")
    }
  }

  matches.join(" and ")
}

// Converts an update's value to what its column would store. Postgres's `values` list has the
// column's type but not its precision, so a version that a timestamp(3) rounds down would be newer
// than itself on every run. A cast would need the type's name, and filling in a row doesn't.
fn as_stored(dialect: Dialect, name: Str, given: Str) -> Text {
  claim result == grammar.as_stored(dialect, name, given)

  if dialect == :sqlite { return given }
  row = "jsonb_populate_record(target.*, to_jsonb(given.*))"
  "(select ({row}).{quoted(name)} from (values ({given})) as given ({quoted(name)}))"
}
