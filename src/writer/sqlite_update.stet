// Writes an update for SQLite, in which no new value depends on a stored one.
import ../jobs { Job }
import ../specs/grammar
import ./expressions { assignment, conditions, source_column }
import ./identifiers { full_name }
import ./template { Template }

pub fn update(job: Job, columns: [Text]) -> Template {
  proved require job.dialect == :sqlite
  claim result.head == grammar.update_head(job, columns)
  claim result.tail == grammar.update_tail(job, columns)

  Template {
    head: "update {full_name(job)} as target set {assignments(job, columns)} from (values ",
    tail: ") as source where {conditions(job, columns)}",
  }
}

fn assignments(job: Job, columns: [Text]) -> Text {
  proved require job.dialect == :sqlite
  claim result == grammar.assignments(job, columns, columns.size).join(", ")

  var changes = List<Text>()
  for index, name in columns {
    invariant changes == grammar.assignments(job, columns, index)

    if job.sets(name) { changes.push(assignment(job, name, source_column(index))) }
  }

  changes.join(", ")
}
