// Turns many records into parameterized inserts, upserts and updates that stay within a database's
// parameter and size limits. It only makes the statements, and the caller runs them.

pub module

must only panic explicitly

import sql
import ./src/input
import ./src/jobs { Job }
import ./src/needless
import ./src/packing
import ./src/planner
import ./src/request
import ./src/rule_checks
import ./src/specs/promises
import ./src/statements

pub type Action = request.Action
pub type Dialect = request.Dialect
pub type Table = request.Table
pub type Limits = packing.Limits
pub type Value = sql.Value
pub type Column = input.Column
pub type Problem = input.Problem
pub type Rule = request.Rule
pub type Rules = request.Rules
pub type RuleProblem = rule_checks.RuleProblem
pub type Plan = statements.Plan
pub type Statement = statements.Statement
pub type TooLarge = statements.TooLarge

// `existing` has the rules for rows that already exist. With `leave_out_needless`, an upsert or an
// update doesn't send a record if one later record is sure to overwrite every column that it gives.
pub data Options { existing: Rules = Rules {}, leave_out_needless: Bool = false }

// This isn't a case of `Problem` or `RuleProblem`, since a program that gives no options may match
// all of those.
pub data NeedlessInsert {}

NeedlessInsert is Shown {
  fn text(self) -> Text {
    "an insert overwrites nothing, so none of its records is needless"
  }
}

// Makes the statements that write `records` to `target`.
//
// `columns_of` is called once for each record, in order. A column that it leaves out isn't written,
// so it gets its default in a new row, and keeps its value in an existing one. To clear a column,
// give it `:null`.
//
// Writes to one key keep their order, but writes to different keys may not. Records that leave
// their key to the database are written last.
pub fn plan<T, E>(
  action: Action,
  target: Table,
  records: [T],
  columns_of: fn(T) -> List<Column> fails E,
  limits: Limits,
) -> Plan fails Problem | E {
  claim terminates

  // So all that's claimed of `plan_with_rules` holds here too.
  claim succeeds
    == (plan_with_rules(action, target, records, columns_of, limits, Rules {}) returns _)
  claim if succeeds {
    identical(result, plan_with_rules(action, target, records, columns_of, limits, Rules {}))
  }

  plan_with_rules(action, target, records, columns_of, limits, Rules {}) catch RuleProblem(_) {
    panic("with no rules, there are none to refuse")
  }
}

// Does as `plan` does, but `existing` says what an upsert or an update does to a row that already
// exists. That includes a row that an earlier record added.
pub fn plan_with_rules<T, E>(
  action: Action,
  target: Table,
  records: [T],
  columns_of: fn(T) -> List<Column> fails E,
  limits: Limits,
  existing: Rules,
) -> Plan fails Problem | RuleProblem | E {
  claim terminates

  // So `plan` can't reach its panic.
  claim if existing == Rules {} { never fails RuleProblem }

  // So all that's claimed of `plan_with_options` holds here too.
  claim succeeds
    == (plan_with_options(action, target, records, columns_of, limits, Options {
      existing,
    }) returns _)

  claim if succeeds {
    identical(result, plan_with_options(action, target, records, columns_of, limits, Options {
      existing,
    }))
  }

  options = Options { existing }
  plan_with_options(action, target, records, columns_of, limits, options) catch NeedlessInsert(_) {
    panic("nothing was to be left out")
  }
}

// Does as `plan_with_rules` does, and can also leave out needless records. Each of those is listed
// in `replaces`, by the statement that holds the record that replaces it.
pub fn plan_with_options<T, E>(
  action: Action,
  target: Table,
  records: [T],
  columns_of: fn(T) -> List<Column> fails E,
  limits: Limits,
  options: Options,
) -> Plan fails Problem | RuleProblem | NeedlessInsert | E {
  spec existing = options.existing

  claim terminates

  // Nothing is refused without a reason, and nothing bad is let through.
  claim if every record in records { columns_of(record) returns _ } {
    succeeds
      == (promises.is_good_table(action, target)
        and promises.are_good_rules(input.read_table(action, target), existing)
        and not (action == :insert and options.leave_out_needless)
        and every record in records {
          job = Job.new(action, target, existing)
          promises.is_good_record(job, columns_of(record))
            and promises.suits_rules(job, columns_of(record))
        })
  }

  // So `plan` and `plan_with_rules` can't reach their panics.
  claim if existing == Rules {} { never fails RuleProblem }
  claim if not options.leave_out_needless { never fails NeedlessInsert }

  // The caller's own failure is never swallowed.
  claim if succeeds {
    every record in records { columns_of(record) returns _ }
  }

  claim if succeeds {
    every row in 0..records.size { result.times_listed(row) == 1 }
  }

  // Nothing is replaced unless the caller asks for that.
  claim if succeeds and not options.leave_out_needless {
    every made in result.statements_that_fit { made.replaces.size == 0 }
  }

  // No write is lost. A statement that replaces a record holds a later one that overwrites it.
  claim if succeeds {
    every made in result.statements_that_fit {
      made.replaces.is_sorted() and every row in made.replaces {
        any later in made.rows {
          row < later < records.size
            and promises.overwrites(
              target,
              existing,
              columns_of(records[later]),
              columns_of(records[row]),
            )
        }
      }
    }
  }

  // A record that's too large is never replaced, so it's still reported.
  claim if succeeds {
    job = Job.new(action, target, existing)
    every made in result.statements_that_fit {
      every row in made.replaces {
        row < records.size and {
          alone = input.read_record(job, row, columns_of(records[row]))
          promises.fits_alone(job, alone, limits)
        }
      }
    }
  }

  // A record is only reported if it would be over a limit in a statement by itself. `alone` has
  // its columns in the order that such a statement would list them.
  claim if succeeds {
    job = Job.new(action, target, existing)
    every large in result.too_large {
      large.row < records.size and {
        given = columns_of(records[large.row])
        alone = input.read_record(job, large.row, given)
        promises.is_just(target.dialect, given, alone.names, alone.values)
          and promises.is_rightly_reported(large, job, alone, limits)
      }
    }
  }

  claim if succeeds {
    job = Job.new(action, target, existing)
    every made in result.statements_that_fit {
      made.is_within(limits) and promises.is_rightly_counted(made, job)
    }
  }

  // A statement has exactly the columns of each of its records, and their values, row by row.
  claim if succeeds {
    every made in result.statements_that_fit {
      made.rows.size > 0
        and made.values.size == made.rows.size * made.columns.size
        and every place, row in made.rows {
          row < records.size
            and promises.is_just(
              target.dialect,
              columns_of(records[row]),
              made.columns,
              promises.values_at(made, place),
            )
        }
    }
  }

  // Postgres picks one type for each column of an update, so no record's value may sway another's.
  claim if succeeds and promises.forbids_mixed_kinds(action, target.dialect) {
    every made in result.statements_that_fit { promises.mixes_no_kinds(made) }
  }

  // Its text writes just those columns of the given table, with a placeholder for each value.
  claim if succeeds {
    job = Job.new(action, target, existing)
    job.action == action
      and promises.has_table(job, target)
      and promises.has_rules(job, existing)
      and every made in result.statements_that_fit { promises.has_right_text(made, job) }
  }

  // No statement lacks the version, which its text needs in order to test it.
  claim if succeeds and existing.version is some(version) {
    every made in result.statements_that_fit {
      any name in made.columns { name == promises.spelled(target.dialect, version) }
    }
  }

  // Of two writes to one key, the earlier is in an earlier statement.
  claim if succeeds {
    every a, first in result.statements_that_fit {
      every b, second in result.statements_that_fit {
        every i in first.rows {
          every j in second.rows {
            if i < j < records.size
                and promises.have_same_key(target, columns_of(records[i]), columns_of(records[j])) {
              a < b
            }
          }
        }
      }
    }
  }

  // The database never has to make a key while a record that gives one is still to be written, so
  // it can't hand out that record's key.
  claim if succeeds {
    every a, first in result.statements_that_fit {
      every b, second in result.statements_that_fit {
        every i in first.rows {
          every j in second.rows {
            if i < records.size
                and j < records.size
                and promises.gives_its_key(target, columns_of(records[i]))
                and not promises.gives_its_key(target, columns_of(records[j])) {
              a < b
            }
          }
        }
      }
    }
  }

  job = Job.new(action, target, options.existing)
  if action == :insert and options.leave_out_needless { fail NeedlessInsert {} }

  var checked = List<input.Record>()
  for row, record in records {
    invariant checked.size == row
    invariant every n, done in checked {
      input.read_record(job, n, columns_of(records[n])) returns again and identical(done, again)
    }

    // The invariant above calls `columns_of` again, so it only holds if that gives the same answer.
    // `stet add` proves the version's claim for any function, and needs this one to do so.
    invariant if job.version is some(version) {
      every done in checked { done.names.has(version) }
    }

    found = input.read_record(job, row, columns_of(record))

    // The claims are about the given columns, while `check_record` sees the record that was read.
    proof rule_checks.given_is_checked(job, columns_of(record), found)
    rule_checks.check_record(job, row, found)
    checked.push(found)
  }

  prove every i, first in checked {
    every j, second in checked {
      if promises.have_same_key(target, columns_of(records[i]), columns_of(records[j])) {
        first.key is not none and first.key == second.key
      }
    }
  } by {
    input.same_key_is_found(job, target, columns_of(records[i]), columns_of(records[j]))
  }

  prove every i, later in checked {
    every j, earlier in checked {
      if action != :insert and needless.overwrites(job, later, earlier) {
        promises.overwrites(target, existing, columns_of(records[i]), columns_of(records[j]))
      }
    }
  } by {
    needless.given_is_overwritten(
      job,
      target,
      existing,
      columns_of(records[i]),
      later,
      columns_of(records[j]),
      earlier,
    )
  }

  planner.plan(job, checked, limits, options.leave_out_needless)
}
