// Writes an update for Postgres. With the key k, it's:
//
//     with source as not materialized (values
//       ((select "a" from "t" where false), (select "k" from "t" where false)),
//       ($1, $2), ($3, $4))
//     update "t" as target
//     set "a" = case
//       when (source.column2) in
//         (select source.column2 from source group by source.column2 having count(*) > 1)
//       then (select source.column1 union all select source.column1)
//       else source.column1 end
//     from source where target."k" = source.column2
import ../jobs { Job }
import ../specs/grammar
import ./expressions { assignment, conditions, new_value, source_column }
import ./identifiers { full_name, quoted }
import ./template { Template }

// The list has a name, so that it can be searched for repeats too. If it were materialized, the
// planner would expect few keys in it, and would index the table instead.
pub fn update(job: Job, columns: [Text]) -> Template {
  proved require job.dialect == :postgres
  claim result.head == grammar.update_head(job, columns)
  claim result.tail == grammar.update_tail(job, columns)

  Template {
    head: "with source as not materialized (values {typed_nulls(job, columns)}, ",
    tail: ") update {full_name(job)} as target set {assignments(job, columns)}"
      + " from source where {conditions(job, columns)}",
  }
}

// Postgres takes an untyped parameter in a `values` list for text, and won't store that in a date,
// a uuid or an enum. This row gives the list the table's own types. Its key is null, so it matches
// no row, and is never written.
fn typed_nulls(job: Job, columns: [Text]) -> Text {
  claim result == grammar.typed_row(job, columns)

  nulls = columns.map(name => "(select {quoted(name)} from {full_name(job)} where false)")
  "({nulls.join(", ")})"
}

// Checking for repeats once is enough to fail the statement, so only the first column that's set
// does it.
fn assignments(job: Job, columns: [Text]) -> Text {
  proved require job.dialect == :postgres
  claim result == grammar.assignments(job, columns, columns.size).join(", ")

  checks_for_repeats = columns.find_where(name => job.sets(name))
  var changes = List<Text>()
  for index, name in columns {
    invariant changes == grammar.assignments(job, columns, index)
    invariant (changes.size > 0) == (checks_for_repeats is some(first) and first < index)

    given = source_column(index)
    if index == checks_for_repeats {
      value = unless_repeated(job, columns, given, new_value(job, name, given))
      changes.push("{quoted(name)} = {value}")
    } else if job.sets(name) {
      changes.push(assignment(job, name, given))
    }
  }

  changes.join(", ")
}

// If two records match one row, Postgres writes either and drops the other. So this is `value`,
// unless the key's own type finds the record's key twice in the list. Then it's a subquery of two
// rows, which fails the statement. As part of a new value, it only runs for a row that's to change.
fn unless_repeated(job: Job, columns: [Text], given: Str, value: Str) -> Text {
  claim result == grammar.unless_repeated(job, columns, given, value)

  var parts = List<Text>()
  for index, name in columns {
    invariant parts == grammar.given_key(job, columns, index)

    if job.key.has(name) { parts.push(source_column(index)) }
  }

  key = parts.join(", ")
  "case when ({key}) in (select {key} from source group by {key} having count(*) > 1)"
    + " then (select {given} union all select {given}) else {value} end"
}
