// Writes the SQL for rows that have the same columns.
import ../jobs { Job }
import ../request { Action, Dialect }
import ../specs/grammar
import ./expressions { conditions, new_value }
import ./identifiers { full_name, name_list, quoted }
import ./inserts
import ./placeholders
import ./postgres_update
import ./sqlite_update

// The text that goes before and after a statement's rows.
pub data Template { head: Text, tail: Text }

// Unless it's for an insert, `columns` has to include the key and any version, and for an update
// something to set.
pub fn Template.new(job: Job, columns: [Text]) -> Template {
  claim result.head == grammar.head(job, columns)
  claim result.tail == grammar.tail(job, columns)

  match job.action {
    :insert => inserts.insert(job, columns)
    :upsert => inserts.upsert(job, columns)
    :update if job.dialect == :postgres => postgres_update.update(job, columns)
    :update if needs_lookup(job, columns) => for_lookup(job, columns)
    :update => sqlite_update.update(job, columns)
  }
}

// The most rows that a statement should have, whatever the caller's limits allow.
//
// SQLite 3.40 takes the number of rows in a `values` list for their logarithm, and adds to it in 16
// bits. From about 32,560 rows that overflows, and an update reads the whole table for each row.
pub fn max_rows(action: Action, dialect: Dialect) -> Size? {
  if action == :update and dialect == :sqlite { 30_000 } else { none }
}

pub fn Template.bytes(self) -> Size { @head.size + @tail.size }

// Returns a statement for `rows` rows, of `width` parameters each.
pub fn Template.text(self, dialect: Dialect, rows: Size, width: Size) -> Text {
  claim result.size <= @bytes() + rows * (2 + 24 * width)
  claim result == @head + grammar.row_list(dialect, rows, width) + @tail

  var text = copy @head
  for row in 0..rows {
    // Each placeholder takes at least a byte, so their count fits in a Size.
    invariant row * width <= text.size

    if row > 0 { text.add(", ") }
    placeholders.add_row(edit text, dialect, row * width, width)
  }

  text.add(@tail)
  text
}

// If an update has a `from`, SQLite works out all of its new values before it writes any. So a rule
// that reads the stored value would miss what a trigger did to it in the meantime.
fn needs_lookup(job: Job, columns: [Text]) -> Bool {
  claim result == grammar.needs_lookup(job, columns)

  job.dialect == :sqlite and columns.any(name => job.rule_for(name) is some(rule) and rule != :keep)
}

// An update with no `from`, in which each row looks up its record as it's written.
//
// `matches` first lists each row that's to change, by its stored key and version, beside its
// record. A stored key has its column's type, and without that SQLite can't index the list.
fn for_lookup(job: Job, columns: [Text]) -> Template {
  claim result.head == grammar.lookup_head(job, columns)
  claim result.tail == grammar.lookup_tail(job, columns)

  matches = matches_name(job)
  many = many_name(job)

  var listed = copy job.key
  if job.version is some(name) { listed.push(name) }
  aliases = "{alias_list("stored_", listed)}, {alias_list("given_", columns)}"

  // SQLite only indexes a list that it expects to search many times. `many` has one row, but it's
  // recursive, so SQLite expects billions. It also expects to make `matches` 28 times, and would
  // index a whole table to find one row, but for `once`.
  head = "with recursive {many} as (select 1 union all select 1 from {many} where false),"
    + " {matches} ({aliases}) as (select {stored_list(listed)}, source.*"
    + " from (select 1 as yes limit 1) as once cross join (values "

  changed = columns.filter(name => job.sets(name))

  // The last `where` can't use the alias, or SQLite refuses it for a view.
  tail = ") as source, {full_name(job)} as target"
    + " where likelihood(once.yes, 0.03) and {conditions(job, columns)})"
    + " update {full_name(job)} as target set ({name_list(changed)})"
    + " = ({lookup(job, changed)})"
    + " where ({row_marks("", job)})"
    + " in (select {row_marks("stored_", job)} from {matches})"

  Template { head, tail }
}

// Finds the new values of the `changed` columns. A row has no record if a trigger has changed its
// key, and then it keeps what it has.
fn lookup(job: Job, changed: [Text]) -> Text {
  claim result == grammar.lookup(job, changed)

  values = changed.map(name => new_value(job, name, "source.{quoted("given_{name}")}"))
  same_key = job.key.map(name => "target.{quoted(name)} = source.{quoted("stored_{name}")}")
  "select {values.join(", ")} from {many_name(job)} cross join {matches_name(job)} as source"
    + " where {same_key.join(" and ")} union all select {stored_list(changed)}"
}

// These names can't hide the table's own.
fn matches_name(job: Job) -> Text { quoted("{job.table_name}_matches") }

fn many_name(job: Job) -> Text { quoted("{job.table_name}_many") }

// What tells a row that's to change from one that isn't. Rows that share a key may differ in their
// versions, and `quote` lets a null version equal itself.
fn row_marks(prefix: Str, job: Job) -> Text {
  claim result == grammar.row_marks(prefix, job)

  // SQLite 3.40 only searches an index by those of a list's columns that have the type of its
  // first. With a plus sign, that has no type, and then any will do.
  names = alias_list(prefix, job.key)
  key = if job.key.size > 1 { "+{quoted("{prefix}{job.key[0]}")}, {names}" } else { names }
  if job.version is some(name) { "{key}, quote({quoted("{prefix}{name}")})" } else { key }
}

fn alias_list(prefix: Str, names: [Text]) -> Text {
  claim result == grammar.alias_list(prefix, names)

  names.map(name => quoted("{prefix}{name}")).join(", ")
}

fn stored_list(names: [Text]) -> Text {
  claim result == grammar.stored_list(names)

  names.map(name => "target.{quoted(name)}").join(", ")
}
