// The caller's request, once it has been checked.
import ./input
import ./request { Action, Dialect, Rule, Rules, Table }
import ./rule_checks
import ./specs/promises

// An action, a table and rules in their standard form, which has each name spelled as the database
// takes it, and each key column once. A `Table` or a `Rules` is always as the caller gave it.
pub data Job {
  action: Action,
  dialect: Dialect,
  schema: Text? = none,
  table_name: Text,
  key: List<Text>,
  column_rules: List<(Text, Rule)> = [],
  version: Text? = none,
  skip: Bool = false,
}

pub fn Job.new(action: Action, target: Table, existing: Rules) -> Job {
  claim succeeds
    == (promises.is_good_table(action, target)
      and promises.are_good_rules(input.read_table(action, target), existing))

  claim if existing == Rules {} { never fails rule_checks.RuleProblem }
  claim if succeeds {
    result.action == action
      and promises.has_table(result, target)
      and promises.has_rules(result, existing)
  }

  rule_checks.add_rules(input.read_table(action, target), existing)
}

// Whether a write to an existing row may change this column, if its record gives it.
pub fn Job.sets(self, name: Str) -> Bool {
  claim result == promises.is_set(self, name)

  not @skip and not @key.has(name) and @rule_for(name) != :keep
}

pub fn Job.rule_for(self, name: Str) -> Rule? {
  claim result == promises.rule_for(self, name)

  at = try @column_rules.find_where(column => column.0 == name)
  @column_rules[at].1
}
