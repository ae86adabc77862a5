// Writes the names of tables and columns, always in quotes.
import ../jobs { Job }
import ../specs/grammar

pub fn full_name(job: Job) -> Text {
  claim result == grammar.table_name(job)

  if job.schema is some(schema) {
    "{quoted(schema)}.{quoted(job.table_name)}"
  } else {
    quoted(job.table_name)
  }
}

pub fn name_list(names: [Text]) -> Text {
  claim result == grammar.name_list(names)

  names.map(name => quoted(name)).join(", ")
}

pub fn quoted(name: Str) -> Text { `"` + name.replace(`"`, `""`) + `"` }
