// Checks the caller's rules for rows that already exist, and each record against them.
import ./input { Column, Record }
import ./request { Action, Rule, Rules, Table }
import ./specs/promises

// Why the rules can't be followed. `name` is a column's, and `row` is a record's index, from 0.
// These aren't cases of `Problem`, since a program that gives no rules may match all of those.
pub type RuleProblem =
  | skip_without_upsert
  | skip_with_rule(name: Text)
  | rule_on_insert(name: Text)
  | rule_on_key(name: Text)
  | rule_on_version(name: Text)
  | repeated_rule(name: Text)
  | version_in_key(name: Text)
  | missing_version(row: Size, name: Text)
  | null_version(row: Size, name: Text)
  | only_kept(row: Size, name: Text)

RuleProblem is Shown {
  fn text(self) -> Text {
    match self {
      :skip_without_upsert => "only an upsert can skip existing rows"
      :skip_with_rule(name) => "existing rows are skipped, so \"{name}\" can't have a rule"
      :rule_on_insert(name) => "an insert changes no existing row, so \"{name}\" can't have a rule"
      :rule_on_key(name) => "the key column \"{name}\" can't have a rule"
      :rule_on_version(name) => "the version column \"{name}\" can't have another rule"
      :repeated_rule(name) => "the column \"{name}\" has two rules"
      :version_in_key(name) => "the key column \"{name}\" can't be the version"
      :missing_version(row, name) => "row {row} lacks the version column \"{name}\""
      :null_version(row, name) => "row {row} has a null in the version column \"{name}\""
      :only_kept(row, name) => "row {row} has nothing to update, since \"{name}\" is kept"
    }
  }
}

// Returns the rules with their names in their standard spelling. `target` has to come from
// `input.read_table`.
pub fn read(action: Action, target: Table, given: Rules) -> Rules {
  claim succeeds == promises.are_good_rules(action, target.dialect, target.key, given)
  claim if succeeds { promises.are_standard_rules(target.dialect, result, given) }

  if given.skip and action != :upsert { fail RuleProblem.skip_without_upsert }

  version = given.version.map(name => input.read_name(target.dialect, name))
  if version is some(name) {
    if action == :insert { fail RuleProblem.rule_on_insert(name) }
    if given.skip { fail RuleProblem.skip_with_rule(name) }
    if target.key.has(name) { fail RuleProblem.version_in_key(name) }
  }

  columns = given.columns.map(((name, rule)) => (input.read_name(target.dialect, name), rule))
  for at, (name, _) in columns {
    if action == :insert { fail RuleProblem.rule_on_insert(name) }
    if given.skip { fail RuleProblem.skip_with_rule(name) }
    if target.key.has(name) { fail RuleProblem.rule_on_key(name) }
    if version == name { fail RuleProblem.rule_on_version(name) }
    if columns[..at].any(earlier => earlier.0 == name) { fail RuleProblem.repeated_rule(name) }
  }

  Rules { columns, version, skip: given.skip }
}

// From here on, `existing` has to come from `read`, and names be in their standard spelling. These
// aren't methods, since those would be exported along with `Rules`.

pub fn check_record(action: Action, target: Table, existing: Rules, row: Size, record: Record) {
  claim succeeds == is_suitable(action, target, existing, record)

  if existing.version is some(name) {
    at = record.names.find(name) else fail RuleProblem.missing_version(row, name)
    if input.is_null(target.dialect, record.values[at]) { fail RuleProblem.null_version(row, name) }
  }

  if action == :update
      and not record.names.any(name => is_set(target, existing, name))
      and record.names.first_where(name => not target.key.has(name)) is some(kept) {
    fail RuleProblem.only_kept(row, kept)
  }
}

// Whether a write to an existing row may change this column, if its record gives it.
pub fn is_set(target: Table, existing: Rules, name: Str) -> Bool {
  claim result == promises.is_set(target.key, existing, name)

  not existing.skip and not target.key.has(name) and rule_for(existing, name) != :keep
}

pub fn rule_for(existing: Rules, name: Str) -> Rule? {
  claim result == promises.rule_for(existing, name)

  at = try existing.columns.find_where(column => column.0 == name)
  existing.columns[at].1
}

// The claims above are written in these terms.

// An update of nothing but its key is left to `input.read_record`.
spec fn is_suitable(action: Action, target: Table, existing: Rules, record: Record) -> Bool {
  has_its_version = if existing.version is some(name) {
    record.names.find(name) is some(at) and not promises.is_null(target.dialect, record.values[at])
  } else {
    true
  }

  sets_something = any name in record.names { promises.is_set(target.key, existing, name) }
  has_only_its_key = every name in record.names { target.key.has(name) }
  has_its_version and (action != :update or sets_something or has_only_its_key)
}

// Checking a record that was read is checking the columns that it was read from.
pub proof fn given_is_checked(
  action: Action,
  target: Table,
  existing: Rules,
  given: [Column],
  record: Record,
) {
  require promises.is_good_record(action, target.dialect, target.key, given)
  require promises.is_just(target.dialect, given, record.names, record.values)
  claim is_suitable(action, target, existing, record)
    == promises.suits_rules(action, target, existing, given)
}
