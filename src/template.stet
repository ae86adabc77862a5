// Writes the SQL for rows that have the same columns.
import ./request { Action, Dialect, Rules, Table }
import ./rule_checks
import ./specs/grammar

// The text that goes before and after a statement's rows.
pub data Template { head: Text, tail: Text }

// Unless it's for an insert, `columns` has to include the key and any version, and for an update
// something to set. `existing` has to come from `rule_checks.read`.
pub fn Template.new(
  action: Action,
  target: Table,
  columns: [Text],
  existing: Rules = Rules {},
) -> Template {
  claim result.head == grammar.head(action, target, existing, columns)
  claim result.tail == grammar.tail(action, target, existing, columns)

  match action {
    :insert => for_insert(target, columns)
    :upsert => for_upsert(target, existing, columns)
    :update if needs_lookup(target, existing, columns) => for_lookup(target, existing, columns)
    :update => for_update(target, existing, columns)
  }
}

// The most rows that a statement should have, whatever the caller's limits allow.
//
// SQLite 3.40 takes the number of rows in a `values` list for their logarithm, and adds to it in 16
// bits. From about 32,560 rows that overflows, and an update reads the whole table for each row.
pub fn max_rows(action: Action, dialect: Dialect) -> Size? {
  if action == :update and dialect == :sqlite { 30_000 } else { none }
}

pub fn Template.bytes(self) -> Size { @head.size + @tail.size }

// Returns a statement for `rows` rows, of `width` parameters each.
pub fn Template.text(self, dialect: Dialect, rows: Size, width: Size) -> Text {
  claim result.size <= @bytes() + rows * (2 + 24 * width)
  claim result == @head + grammar.row_list(dialect, rows, width) + @tail

  var text = copy @head
  for row in 0..rows {
    // Each placeholder takes at least a byte, so their count fits in a Size.
    invariant row * width <= text.size

    if row > 0 { text.add(", ") }
    add_placeholders(edit text, dialect, row * width, width)
  }

  text.add(@tail)
  text
}

// Adds one row, such as ($3, $4), which follows `earlier` parameters. An empty row has no text.
fn add_placeholders(edit text: Text, dialect: Dialect, earlier: Size, width: Size) {
  claim old text.size + width <= text.size <= old text.size + 24 * width
  claim text == old text + grammar.row(dialect, earlier, width)

  for column in 0..width {
    invariant text
      == old text
        + if column == width {
          grammar.row(dialect, earlier, width)
        } else if column == 0 {
          ""
        } else {
          "(" + grammar.placeholders(dialect, earlier, column)
        }

    text.add(if column == 0 { "(" } else { ", " })
    match dialect {
      :postgres => text.add("${earlier + column + 1}")
      :sqlite => text.add("?")
    }

    if column == width - 1 { text.add(")") }
  }
}

// Splits a statement from `Template.text` at its placeholders. A $ or a ? in a name isn't one.
pub fn pieces(text: Str) -> List<Text> {
  var found = List<Text>(), piece = "", is_quoted = false
  for character in text.chars {
    if character == '"' { is_quoted = not is_quoted }
    if character is '$' | '?' and not is_quoted {
      found.push(replace(edit piece, ""))
    } else if not (piece.is_empty() and character.is_digit()) {
      piece.push_char(character)
    }
  }

  found.push(piece)
  found
}

fn for_insert(target: Table, columns: [Text]) -> Template {
  claim result.head == grammar.head(:insert, target, Rules {}, columns)
  claim result.tail == grammar.tail(:insert, target, Rules {}, columns)

  values = if columns.is_empty() { "default values" } else { "({name_list(columns)}) values " }
  Template { head: "insert into {full_name(target)} {values}", tail: "" }
}

// Without the alias, a table that's named "excluded" would hide the new values.
fn for_upsert(target: Table, existing: Rules, columns: [Text]) -> Template {
  claim result.head == grammar.head(:upsert, target, existing, columns)
  claim result.tail == grammar.tail(:upsert, target, existing, columns)

  changes = columns
    .filter(name => rule_checks.is_set(target, existing, name))
    .map(name => assignment(existing, name, "excluded.{quoted(name)}"))

  condition = if existing.version is some(name) {
    " where {is_newer(name, "excluded.{quoted(name)}")}"
  } else {
    ""
  }

  outcome = if changes.is_empty() {
    "nothing"
  } else {
    "update set {changes.join(", ")}{condition}"
  }

  Template {
    head: "insert into {full_name(target)} as target ({name_list(columns)}) values ",
    tail: " on conflict ({name_list(target.key)}) do {outcome}",
  }
}

// Both databases call the columns of a `values` list column1, column2 and so on.
//
// On Postgres the list has a name, so that it can be searched for repeats too. If it were
// materialized, the planner would expect few keys in it, and would index the table instead.
fn for_update(target: Table, existing: Rules, columns: [Text]) -> Template {
  claim result.head == grammar.update_head(target, existing, columns)
  claim result.tail == grammar.update_tail(target, existing, columns)

  update = "update {full_name(target)} as target set {assignments(target, existing, columns)}"
  matching = conditions(target, existing, columns)
  match target.dialect {
    :postgres => Template {
      head: "with source as not materialized (values {typed_nulls(target, columns)}, ",
      tail: ") {update} from source where {matching}",
    }
    :sqlite => Template { head: "{update} from (values ", tail: ") as source where {matching}" }
  }
}

fn assignments(target: Table, existing: Rules, columns: [Text]) -> Text {
  claim result == grammar.assignments(target, existing, columns, columns.size).join(", ")

  var changes = List<Text>()
  for index, name in columns {
    invariant changes == grammar.assignments(target, existing, columns, index)

    if not rule_checks.is_set(target, existing, name) { continue }
    given = "source.column{index + 1}"
    if target.dialect == :postgres and changes.is_empty() {
      value = unless_repeated(target, columns, given, new_value(existing, name, given))
      changes.push("{quoted(name)} = {value}")
    } else {
      changes.push(assignment(existing, name, given))
    }
  }

  changes.join(", ")
}

// If two records match one row, Postgres writes either and drops the other. So this is `value`,
// unless the key's own type finds the record's key twice in the list. Then it's a subquery of two
// rows, which fails the statement. As part of a new value, it only runs for a row that's to change.
fn unless_repeated(target: Table, columns: [Text], given: Str, value: Str) -> Text {
  claim result == grammar.unless_repeated(target, columns, given, value)

  var parts = List<Text>()
  for index, name in columns {
    invariant parts == grammar.given_key(target, columns, index)

    if target.key.has(name) { parts.push("source.column{index + 1}") }
  }

  key = parts.join(", ")
  "case when ({key}) in (select {key} from source group by {key} having count(*) > 1)"
    + " then (select {given} union all select {given}) else {value} end"
}

// What has to hold of a stored row and a row of the `values` list, for one to update the other.
fn conditions(target: Table, existing: Rules, columns: [Text]) -> Text {
  claim result == grammar.conditions(target, existing, columns, columns.size).join(" and ")

  var matches = List<Text>()
  for index, name in columns {
    invariant matches == grammar.conditions(target, existing, columns, index)

    given = "source.column{index + 1}"
    if existing.version == name {
      matches.push(is_newer(name, as_stored(target.dialect, name, given)))
    } else if target.key.has(name) {
      matches.push("target.{quoted(name)} = {given}")
    }
  }

  matches.join(" and ")
}

// If an update has a `from`, SQLite works out all of its new values before it writes any. So a rule
// that reads the stored value would miss what a trigger did to it in the meantime.
fn needs_lookup(target: Table, existing: Rules, columns: [Text]) -> Bool {
  claim result == grammar.needs_lookup(target, existing, columns)

  target.dialect == :sqlite
    and columns.any(name => rule_checks.rule_for(existing, name) is some(rule) and rule != :keep)
}

// An update with no `from`, in which each row looks up its record as it's written.
//
// `matches` first lists each row that's to change, by its stored key and version, beside its
// record. A stored key has its column's type, and without that SQLite can't index the list.
fn for_lookup(target: Table, existing: Rules, columns: [Text]) -> Template {
  claim result.head == grammar.lookup_head(target, existing, columns)
  claim result.tail == grammar.lookup_tail(target, existing, columns)

  matches = matches_name(target)
  many = many_name(target)

  var listed = copy target.key
  if existing.version is some(name) { listed.push(name) }
  aliases = "{alias_list("stored_", listed)}, {alias_list("given_", columns)}"

  // SQLite only indexes a list that it expects to search many times. `many` has one row, but it's
  // recursive, so SQLite expects billions. It also expects to make `matches` 28 times, and would
  // index a whole table to find one row, but for `once`.
  head = "with recursive {many} as (select 1 union all select 1 from {many} where false),"
    + " {matches} ({aliases}) as (select {stored_list(listed)}, source.*"
    + " from (select 1 as yes limit 1) as once cross join (values "

  changed = columns.filter(name => rule_checks.is_set(target, existing, name))

  // The last `where` can't use the alias, or SQLite refuses it for a view.
  tail = ") as source, {full_name(target)} as target"
    + " where likelihood(once.yes, 0.03) and {conditions(target, existing, columns)})"
    + " update {full_name(target)} as target set ({name_list(changed)})"
    + " = ({lookup(target, existing, changed)})"
    + " where ({row_marks("", target, existing)})"
    + " in (select {row_marks("stored_", target, existing)} from {matches})"

  Template { head, tail }
}

// Finds the new values of the `changed` columns. A row has no record if a trigger has changed its
// key, and then it keeps what it has.
fn lookup(target: Table, existing: Rules, changed: [Text]) -> Text {
  claim result == grammar.lookup(target, existing, changed)

  values = changed.map(name => new_value(existing, name, "source.{quoted("given_{name}")}"))
  same_key = target.key.map(name => "target.{quoted(name)} = source.{quoted("stored_{name}")}")
  "select {values.join(", ")} from {many_name(target)} cross join {matches_name(target)} as source"
    + " where {same_key.join(" and ")} union all select {stored_list(changed)}"
}

// These names can't hide the table's own.
fn matches_name(target: Table) -> Text { quoted("{target.name}_matches") }

fn many_name(target: Table) -> Text { quoted("{target.name}_many") }

// What tells a row that's to change from one that isn't. Rows that share a key may differ in their
// versions, and `quote` lets a null version equal itself.
fn row_marks(prefix: Str, target: Table, existing: Rules) -> Text {
  claim result == grammar.row_marks(prefix, target, existing)

  // SQLite 3.40 only searches an index by those of a list's columns that have the type of its
  // first. With a plus sign, that has no type, and then any will do.
  names = alias_list(prefix, target.key)
  key = if target.key.size > 1 { "+{quoted("{prefix}{target.key[0]}")}, {names}" } else { names }
  if existing.version is some(name) { "{key}, quote({quoted("{prefix}{name}")})" } else { key }
}

fn alias_list(prefix: Str, names: [Text]) -> Text {
  claim result == grammar.alias_list(prefix, names)

  names.map(name => quoted("{prefix}{name}")).join(", ")
}

fn stored_list(names: [Text]) -> Text {
  claim result == grammar.stored_list(names)

  names.map(name => "target.{quoted(name)}").join(", ")
}

// Sets a column of an existing row by its rule. `given` is the SQL for the record's value.
fn assignment(existing: Rules, name: Str, given: Str) -> Text {
  claim result == grammar.assignment(existing, name, given)

  "{quoted(name)} = {new_value(existing, name, given)}"
}

fn new_value(existing: Rules, name: Str, given: Str) -> Text {
  claim result == grammar.new_value(existing, name, given)

  stored = "target.{quoted(name)}"
  match rule_checks.rule_for(existing, name) {
    none => given
    some(:keep) => stored
    some(:fill) => "coalesce({stored}, {given})"
    some(:add) => "coalesce({stored} + {given}, {stored}, {given})"
    some(:greatest) => "case when {is_null_or(stored, "<", given)} then {given} else {stored} end"
    some(:least) => "case when {is_null_or(stored, ">", given)} then {given} else {stored} end"
  }
}

fn is_newer(version: Str, given: Str) -> Text {
  claim result == grammar.is_newer(version, given)

  is_null_or("target.{quoted(version)}", "<", given)
}

// The stored value has to be on the left, for SQLite to use its column's collation. SQLite's `max`
// and `min` won't do, since they don't convert the given value to the column's type.
fn is_null_or(stored: Str, operator: Str, given: Str) -> Text {
  claim result == grammar.is_null_or(stored, operator, given)

  "({stored} is null or {stored} {operator} {given})"
}

// Converts an update's value to what its column would store. Postgres's `values` list has the
// column's type but not its precision, so a version that a timestamp(3) rounds down would be newer
// than itself on every run. A cast would need the type's name, and filling in a row doesn't.
fn as_stored(dialect: Dialect, name: Str, given: Str) -> Text {
  claim result == grammar.as_stored(dialect, name, given)

  if dialect == :sqlite { return given }
  row = "jsonb_populate_record(target.*, to_jsonb(given.*))"
  "(select ({row}).{quoted(name)} from (values ({given})) as given ({quoted(name)}))"
}

// Postgres takes an untyped parameter in a `values` list for text, and won't store that in a date,
// a uuid or an enum. This row gives the list the table's own types. Its key is null, so it matches
// no row, and is never written.
fn typed_nulls(target: Table, columns: [Text]) -> Text {
  claim result == grammar.typed_row(target, columns)

  nulls = columns.map(name => "(select {quoted(name)} from {full_name(target)} where false)")
  "({nulls.join(", ")})"
}

fn full_name(target: Table) -> Text {
  claim result == grammar.table_name(target)

  if target.schema is some(schema) {
    "{quoted(schema)}.{quoted(target.name)}"
  } else {
    quoted(target.name)
  }
}

fn name_list(names: [Text]) -> Text {
  claim result == grammar.name_list(names)

  names.map(name => quoted(name)).join(", ")
}

fn quoted(name: Str) -> Text { `"` + name.replace(`"`, `""`) + `"` }
