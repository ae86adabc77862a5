// Picks the form of statement for rows that have the same columns, and fills it with placeholders.
import ../jobs { Job }
import ../request { Dialect }
import ../specs/grammar
import ./inserts
import ./placeholders
import ./postgres_update
import ./sqlite_lookup
import ./sqlite_update

// The text that goes before and after a statement's rows.
pub data Template { head: Text, tail: Text }

// Unless it's for an insert, `columns` has to include the key and any version, and for an update
// something to set.
pub fn Template.new(job: Job, columns: [Text]) -> Template {
  claim result.head == grammar.head(job, columns)
  claim result.tail == grammar.tail(job, columns)

  match job.action {
    :insert => inserts.insert(job, columns)
    :upsert => inserts.upsert(job, columns)
    :update if job.dialect == :postgres => postgres_update.update(job, columns)
    :update if sqlite_lookup.is_needed(job, columns) => sqlite_lookup.update(job, columns)
    :update => sqlite_update.update(job, columns)
  }
}

// The most rows that a statement should have, whatever the caller's limits allow.
//
// SQLite 3.40 takes the number of rows in a `values` list for their logarithm, and adds to it in 16
// bits. From about 32,560 rows that overflows, and an update reads the whole table for each row.
pub fn max_rows(job: Job) -> Size? {
  if job.action == :update and job.dialect == :sqlite { 30_000 } else { none }
}

pub fn Template.bytes(self) -> Size { @head.size + @tail.size }

// Returns a statement for `rows` rows, of `width` parameters each.
pub fn Template.text(self, dialect: Dialect, rows: Size, width: Size) -> Text {
  claim result.size <= @bytes() + rows * (2 + 24 * width)
  claim result == @head + grammar.row_list(dialect, rows, width) + @tail

  var text = copy @head
  for row in 0..rows {
    // Each placeholder takes at least a byte, so their count fits in a Size.
    invariant row * width <= text.size

    if row > 0 { text.add(", ") }
    placeholders.add_row(edit text, dialect, row * width, width)
  }

  text.add(@tail)
  text
}
