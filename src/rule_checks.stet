// Checks the caller's rules for rows that already exist, and each record against them.
import ./input { Column, Record }
import ./jobs { Job }
import ./request { Rules }
import ./specs/promises

// Why the rules can't be followed. `name` is a column's, and `row` is a record's index, from 0.
// These aren't cases of `Problem`, since a program that gives no rules may match all of those.
pub type RuleProblem =
  | skip_without_upsert
  | skip_with_rule(name: Text)
  | rule_on_insert(name: Text)
  | rule_on_key(name: Text)
  | rule_on_version(name: Text)
  | repeated_rule(name: Text)
  | version_in_key(name: Text)
  | missing_version(row: Size, name: Text)
  | null_version(row: Size, name: Text)
  | only_kept(row: Size, name: Text)

RuleProblem is Shown {
  fn text(self) -> Text {
    match self {
      :skip_without_upsert => "only an upsert can skip existing rows"
      :skip_with_rule(name) => "existing rows are skipped, so \"{name}\" can't have a rule"
      :rule_on_insert(name) => "an insert changes no existing row, so \"{name}\" can't have a rule"
      :rule_on_key(name) => "the key column \"{name}\" can't have a rule"
      :rule_on_version(name) => "the version column \"{name}\" can't have another rule"
      :repeated_rule(name) => "the column \"{name}\" has two rules"
      :version_in_key(name) => "the key column \"{name}\" can't be the version"
      :missing_version(row, name) => "row {row} lacks the version column \"{name}\""
      :null_version(row, name) => "row {row} has a null in the version column \"{name}\""
      :only_kept(row, name) => "row {row} has nothing to update, since \"{name}\" is kept"
    }
  }
}

pub fn add_rules(job: Job, existing: Rules) -> Job {
  claim succeeds == promises.are_good_rules(job, existing)
  claim if succeeds { promises.has_rules(result, existing) }

  if existing.skip and job.action != :upsert { fail RuleProblem.skip_without_upsert }

  version = existing.version.map(name => input.read_name(job.dialect, name))
  if version is some(name) {
    if job.action == :insert { fail RuleProblem.rule_on_insert(name) }
    if existing.skip { fail RuleProblem.skip_with_rule(name) }
    if job.key.has(name) { fail RuleProblem.version_in_key(name) }
  }

  columns = existing.columns.map(((name, rule)) => (input.read_name(job.dialect, name), rule))
  for at, (name, _) in columns {
    if job.action == :insert { fail RuleProblem.rule_on_insert(name) }
    if existing.skip { fail RuleProblem.skip_with_rule(name) }
    if job.key.has(name) { fail RuleProblem.rule_on_key(name) }
    if version == name { fail RuleProblem.rule_on_version(name) }
    if columns[..at].any(earlier => earlier.0 == name) { fail RuleProblem.repeated_rule(name) }
  }

  Job { ..job, column_rules: columns, version, skip: existing.skip }
}

pub fn check_record(job: Job, row: Size, record: Record) {
  claim succeeds == is_suitable(job, record)

  if job.version is some(name) {
    at = record.names.find(name) else fail RuleProblem.missing_version(row, name)
    if input.is_null(job.dialect, record.values[at]) { fail RuleProblem.null_version(row, name) }
  }

  if job.action == :update
      and not record.names.any(name => job.sets(name))
      and record.names.first_where(name => not job.key.has(name)) is some(kept) {
    fail RuleProblem.only_kept(row, kept)
  }
}

// The claims above are written in these terms.

// An update of nothing but its key is left to `input.read_record`.
spec fn is_suitable(job: Job, record: Record) -> Bool {
  has_its_version = if job.version is some(name) {
    record.names.find(name) is some(at) and not promises.is_null(job.dialect, record.values[at])
  } else {
    true
  }

  sets_something = any name in record.names { promises.is_set(job, name) }
  has_only_its_key = every name in record.names { job.key.has(name) }
  has_its_version and (job.action != :update or sets_something or has_only_its_key)
}

// Checking a record that was read is checking the columns that it was read from.
pub proof fn given_is_checked(job: Job, given: [Column], record: Record) {
  require promises.is_good_record(job, given)
  require promises.is_just(job.dialect, given, record.names, record.values)
  claim is_suitable(job, record) == promises.suits_rules(job, given)
}
