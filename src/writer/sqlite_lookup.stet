// Writes an update for SQLite whose new values depend on the stored ones, as with add.
//
// If an update has a `from`, SQLite works out all of its new values before it writes any, so a rule
// would miss what a trigger did to its row in the meantime. This one has no `from`. It first lists
// the rows that are to change, each beside its record. Then each row looks up its record in that
// list as it's written.
//
// With the key k and fill for n, this is the whole statement. The names on the right are the
// functions below that write each part.
//
//     with recursive
//       "t_many" as (select 1 union all select 1 from "t_many" where false),      many_definition
//       "t_matches" ("stored_k", "given_k", "given_n") as (                       matches_head
//         select target."k", source.*
//         from (select 1 as yes limit 1) as once
//           cross join (values (?, ?), (?, ?)) as source, "t" as target           matches_tail
//         where likelihood(once.yes, 0.03) and target."k" = source.column1)
//     update "t" as target set ("n") = (
//       select coalesce(target."n", source."given_n")                             lookup
//       from "t_many" cross join "t_matches" as source
//       where target."k" = source."stored_k"
//       union all select target."n")
//     where ("k") in (select "stored_k" from "t_matches")                         is_matched
//
// `many` and `once` each have one row, and change no result. They steer SQLite 3.40's planner,
// which would otherwise do far more work. test/sqlite_speed.py checks that.
// - `many` has it index `matches`, which it only does for a list that it expects to search many
//   times. The lookup searches it once for each row of `many`, and since that's recursive, SQLite
//   expects billions.
// - `once` stops it from indexing the whole table to find a few rows. SQLite expects to make
//   `matches` 28 times, and so thinks that such an index would pay. Telling it that `once.yes` is
//   true 0.03 of the time, which is a little under 1 in 28, cancels that out.
import ../jobs { Job }
import ../specs/grammar
import ./expressions { conditions, new_value }
import ./identifiers { full_name, name_list, quoted }
import ./template { Template }

// The columns of `matches` are named for the table's, with one of these in front. The first is for
// a value that the row held when the list was made, and the second is for its record's.
const stored = "stored_"
const given = "given_"

pub fn is_needed(job: Job, columns: [Text]) -> Bool {
  claim result == grammar.needs_lookup(job, columns)

  job.dialect == :sqlite and columns.any(name => job.rule_for(name) is some(rule) and rule != :keep)
}

pub fn update(job: Job, columns: [Text]) -> Template {
  claim result.head == grammar.lookup_head(job, columns)
  claim result.tail == grammar.lookup_tail(job, columns)

  changed = columns.filter(name => job.sets(name))
  Template {
    head: "with recursive {many_definition(job)}, {matches_head(job, columns)}",
    tail: "{matches_tail(job, columns)} update {full_name(job)} as target"
      + " set ({name_list(changed)}) = ({lookup(job, changed)}) where {is_matched(job)}",
  }
}

fn many_definition(job: Job) -> Text {
  many = many_name(job)
  "{many} as (select 1 union all select 1 from {many} where false)"
}

// Defines `matches`, up to the records' values. It has each row's stored key and version, and then
// its record. The stored key has its column's type, without which SQLite can't index the list.
fn matches_head(job: Job, columns: [Text]) -> Text {
  var listed = copy job.key
  if job.version is some(name) { listed.push(name) }

  "{matches_name(job)} ({alias_list(stored, listed)}, {alias_list(given, columns)})"
    + " as (select {stored_list(listed)}, source.*"
    + " from (select 1 as yes limit 1) as once cross join (values "
}

// The rest of that definition, which pairs each record with the rows that it's to change.
fn matches_tail(job: Job, columns: [Text]) -> Text {
  ") as source, {full_name(job)} as target"
    + " where likelihood(once.yes, 0.03) and {conditions(job, columns)})"
}

// Finds the new values of the `changed` columns. SQLite takes the first row that this gives. If a
// trigger has changed a row's key, it finds no record, and the `union all` keeps what it has.
fn lookup(job: Job, changed: [Text]) -> Text {
  claim result == grammar.lookup(job, changed)

  values = changed.map(name => new_value(job, name, "source.{alias(given, name)}"))
  same_key = job.key.map(name => "target.{quoted(name)} = source.{alias(stored, name)}")
  "select {values.join(", ")} from {many_name(job)} cross join {matches_name(job)} as source"
    + " where {same_key.join(" and ")} union all select {stored_list(changed)}"
}

// Whether a row of the table is in `matches`. This can't call it `target`, or SQLite refuses the
// statement for a view.
fn is_matched(job: Job) -> Text {
  "({key_and_version("", job)})"
    + " in (select {key_and_version(stored, job)} from {matches_name(job)})"
}

// Tells a row that's to change from one that isn't. Rows that share a key may differ in their
// versions, and `quote` lets a null version equal itself.
fn key_and_version(prefix: Str, job: Job) -> Text {
  claim result == grammar.key_and_version(prefix, job)

  // SQLite 3.40 only searches an index by those of a list's columns that have the type of its
  // first. With a plus sign, that has no type, and then any will do.
  names = alias_list(prefix, job.key)
  key = if job.key.size > 1 { "+{alias(prefix, job.key[0])}, {names}" } else { names }
  if job.version is some(name) { "{key}, quote({alias(prefix, name)})" } else { key }
}

// These two names start with the table's own, so they can't hide it.
fn matches_name(job: Job) -> Text { quoted("{job.table_name}_matches") }

fn many_name(job: Job) -> Text { quoted("{job.table_name}_many") }

fn alias(prefix: Str, name: Str) -> Text { quoted("{prefix}{name}") }

fn alias_list(prefix: Str, names: [Text]) -> Text {
  claim result == grammar.alias_list(prefix, names)

  names.map(name => alias(prefix, name)).join(", ")
}

fn stored_list(names: [Text]) -> Text {
  claim result == grammar.stored_list(names)

  names.map(name => "target.{quoted(name)}").join(", ")
}
