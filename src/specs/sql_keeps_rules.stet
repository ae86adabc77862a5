// Proves that the SQL in grammar.stet can't lose a column's rule, a skip or a version that the
// caller gave. In each of these, `target` is in its standard form,
// `given` has the caller's rules, and `standard` is their standard form.
import ../request { Action, Rules, Table }
import ./grammar
import ./promises

// Each column gets the rule that it was given, and a kept one is never among those that are set.
pub proof fn rule_is_followed(
  action: Action,
  target: Table,
  given: Rules,
  standard: Rules,
  at: Size,
) {
  require promises.are_good_rules(action, target.dialect, target.key, given)
  require promises.are_standard_rules(target.dialect, standard, given)
  require at < given.columns.size

  spec name = promises.spelled(target.dialect, given.columns[at].0)
  claim promises.rule_for(standard, name) == given.columns[at].1
  claim promises.is_set(target.key, standard, name) == (given.columns[at].1 != :keep)
}

pub proof fn skip_does_nothing(target: Table, standard: Rules, columns: [Text]) {
  require standard.skip

  claim grammar.tail(:upsert, target, standard, columns)
    == " on conflict (" + grammar.name_list(target.key) + ") do " + "nothing"
}

// A statement that has the version column overwrites it, and only changes a row if it's newer.
pub proof fn version_is_tested(
  action: Action,
  target: Table,
  given: Rules,
  standard: Rules,
  columns: [Text],
  at: Size,
) {
  require promises.are_good_rules(action, target.dialect, target.key, given)
  require promises.are_standard_rules(target.dialect, standard, given)
  require at < columns.size and standard.version == columns[at]

  spec name = columns[at]
  claim promises.is_set(target.key, standard, name) and promises.rule_for(standard, name) is none
  claim grammar.tail(:upsert, target, standard, columns)
    .ends_with(" where " + grammar.is_newer(name, "excluded." + grammar.quoted(name)))
  claim grammar.conditions(target, standard, columns, columns.size)
    .has(update_test(target, name, at))

  stays_a_condition(target, standard, columns, at, columns.size)
}

spec fn update_test(target: Table, name: [u8], at: Int) -> [u8] {
  grammar.is_newer(name, grammar.as_stored(target.dialect, name, grammar.source(at + 1)))
}

proof fn stays_a_condition(target: Table, standard: Rules, columns: [Text], at: Size, count: Int) {
  require at < count <= columns.size and standard.version == columns[at]
  claim grammar.conditions(target, standard, columns, count)
    .has(update_test(target, columns[at], at))

  if count > at + 1 { stays_a_condition(target, standard, columns, at, count - 1) }
}
