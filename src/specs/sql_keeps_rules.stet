// Proves that the SQL in grammar.stet can't lose a column's rule, a skip or a version that the
// caller gave.
import ../jobs { Job }
import ../request { Rules }
import ./grammar
import ./promises

// Each column gets the rule that it was given, and a kept one is never among those that are set.
pub proof fn rule_is_followed(job: Job, existing: Rules, at: Size) {
  require promises.are_good_rules(job, existing), promises.has_rules(job, existing)
  require at < existing.columns.size

  spec name = promises.spelled(job.dialect, existing.columns[at].0)
  claim promises.rule_for(job, name) == existing.columns[at].1
  claim promises.is_set(job, name) == (existing.columns[at].1 != :keep)
}

pub proof fn skip_does_nothing(job: Job, columns: [Text]) {
  require job.action == :upsert and job.skip

  claim grammar.tail(job, columns)
    == " on conflict (" + grammar.name_list(job.key) + ") do " + "nothing"
}

// A statement that has the version column overwrites it, and only changes a row if it's newer.
pub proof fn version_is_tested(job: Job, existing: Rules, columns: [Text], at: Size) {
  require promises.are_good_rules(job, existing), promises.has_rules(job, existing)
  require at < columns.size and job.version == columns[at]

  spec name = columns[at]
  claim promises.is_set(job, name) and promises.rule_for(job, name) is none
  claim if job.action == :upsert {
    grammar.tail(job, columns)
      .ends_with(" where " + grammar.is_newer(name, "excluded." + grammar.quoted(name)))
  }

  claim grammar.conditions(job, columns, columns.size).has(update_test(job, name, at))
}

spec fn update_test(job: Job, name: [u8], at: Int) -> [u8] {
  grammar.is_newer(name, grammar.as_stored(job.dialect, name, grammar.source(at + 1)))
}
