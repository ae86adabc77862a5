// Writes an insert or an upsert, which are the same on both databases.
import ../jobs { Job }
import ../specs/grammar
import ./expressions { assignment, is_newer }
import ./identifiers { full_name, name_list, quoted }
import ./template { Template }

pub fn insert(job: Job, columns: [Text]) -> Template {
  proved require job.action == :insert
  claim result.head == grammar.head(job, columns)
  claim result.tail == grammar.tail(job, columns)

  values = if columns.is_empty() { "default values" } else { "({name_list(columns)}) values " }
  Template { head: "insert into {full_name(job)} {values}", tail: "" }
}

// Without the alias, a table that's named "excluded" would hide the new values.
pub fn upsert(job: Job, columns: [Text]) -> Template {
  proved require job.action == :upsert
  claim result.head == grammar.head(job, columns)
  claim result.tail == grammar.tail(job, columns)

  changes = columns
    .filter(name => job.sets(name))
    .map(name => assignment(job, name, "excluded.{quoted(name)}"))

  condition = if job.version is some(name) {
    " where {is_newer(name, "excluded.{quoted(name)}")}"
  } else {
    ""
  }

  outcome = if changes.is_empty() {
    "nothing"
  } else {
    "update set {changes.join(", ")}{condition}"
  }

  Template {
    head: "insert into {full_name(job)} as target ({name_list(columns)}) values ",
    tail: " on conflict ({name_list(job.key)}) do {outcome}",
  }
}
