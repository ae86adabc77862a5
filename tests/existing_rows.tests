// What a plan with rules has and refuses. postgres/rules.tests and the scripts in test/ run such
// plans.
import bulkwrite { Action, Column, Dialect, Limits, Rule, Rules, Value }
import ./helpers { member, members, named, planned, roomy, rows_of }

test "with skip, writes to one key are still apart, and do nothing to a row that exists" {
  plan = planned(:upsert, each(Dialect.all), members(), Rules { skip: true })
  expect rows_of(plan) == [[0, 1], [2]]
  expect plan.statements().all(made => made.text.ends_with(` on conflict ("id") do nothing`))
}

test "only an upsert can skip" {
  action = each(Action.insert, Action.update)
  expect planned(action, each(Dialect.all), [], Rules { skip: true }) fails :skip_without_upsert
}

const keep_created = Rules { columns: [("created", :keep)] }

test "a kept column is still sent, but isn't set" {
  plan = planned(:upsert, :sqlite, members(), keep_created)
  expect rows_of(plan) == [[0, 1], [2]]
  expect plan.statements()[1].values == [:int(2028), :int(2), :text("Bob")]
  expect plan.statements()[1].text
    == `insert into "t" as target ("created", "id", "name") values (?, ?, ?)`
      + ` on conflict ("id") do update set "name" = excluded."name"`
}

test "with only key and kept columns, an upsert does nothing to a row, and an update is refused" {
  dialect = each(Dialect.all)
  records = [member(1, "Ann", 2020), [("id", :int(2)), ("created", :int(2027))]]
  upsert = planned(:upsert, dialect, records, keep_created)
  expect upsert.statements()[1].text.ends_with(" do nothing")
  expect planned(:update, dialect, records, keep_created) fails :only_kept(1, "created")
}

test "a rule for a column that no record gives changes no plan" {
  action = each(Action.upsert, Action.update)
  dialect = each(Dialect.all)
  unused = Rules { columns: [("city", each(Rule.all))] }
  expect planned(action, dialect, members(), unused)
    == planned(action, dialect, members(), Rules {})
}

test "a column rule is refused where it can't be followed" {
  dialect = each(Dialect.all)
  rule = each(Rule.all)
  on_name = Rules { columns: [("name", rule)] }
  expect planned(:insert, dialect, [], on_name) fails :rule_on_insert("name")
  expect planned(:upsert, dialect, [], Rules { ..on_name, skip: true }) fails :skip_with_rule(
    "name"
  )

  action = each(Action.upsert, Action.update)
  expect planned(action, dialect, [], Rules { columns: [("id", rule)] }) fails :rule_on_key("id")
  expect planned(action, dialect, [], Rules { columns: [("", rule)] }) fails :bad_name("")
  twice = Rules { columns: [("name", :keep), ("city", :fill), ("name", rule)] }
  expect planned(action, dialect, [], twice) fails :repeated_rule("name")
}

test "only SQLite ignores the case of a rule's name" {
  both = Rules { columns: [("Name", :keep), ("name", :fill)] }
  expect planned(:upsert, :sqlite, [], both) fails :repeated_rule("name")
  expect planned(:upsert, :postgres, members(), both)
    == planned(:upsert, :postgres, members(), Rules { columns: [("name", :fill)] })

  expect planned(:upsert, :sqlite, [], Rules { columns: [("ID", :add)] }) fails :rule_on_key("id")
  expect planned(:upsert, :sqlite, members(), Rules { columns: [("CREATED", :keep)] })
    == planned(:upsert, :sqlite, members(), keep_created)
}

const if_newer = Rules { version: "version" }

fn versioned(id: Int, version: Value) -> List<Column> { named(id, "Ann", [("version", version)]) }

test "a version is refused where it can't be followed" {
  dialect = each(Dialect.all)
  expect planned(:insert, dialect, [], if_newer) fails :rule_on_insert("version")
  expect planned(:upsert, dialect, [], Rules { ..if_newer, skip: true }) fails :skip_with_rule(
    "version"
  )

  action = each(Action.upsert, Action.update)
  expect planned(action, dialect, [], Rules { version: "id" }) fails :version_in_key("id")
  expect planned(action, dialect, [], Rules { version: "" }) fails :bad_name("")
  with_rule = Rules { ..if_newer, columns: [("version", each(Rule.all))] }
  expect planned(action, dialect, [], with_rule) fails :rule_on_version("version")
}

test "a record that has no version is named" {
  action = each(Action.upsert, Action.update)
  dialect = each(Dialect.all)
  good = [versioned(1, :int(1)), versioned(2, :int(1))]
  omitted = member(3, "Cy", 2027)
  expect planned(action, dialect, [good[0], good[1], omitted], if_newer) fails :missing_version(
    2,
    "version",
  )

  null = versioned(3, each(Value.null, Value.null_of(:int)))
  expect planned(action, dialect, [good[0], good[1], null], if_newer) fails :null_version(
    2,
    "version",
  )
}

test "every statement has the version, whatever other columns its records give" {
  records: List<List<Column>> = [
    [("id", :int(1)), ("name", :text("a")), ("version", :int(2))],
    [("id", :int(2)), ("version", :int(3))],
  ]

  plan = planned(:update, each(Dialect.all), records, if_newer)
  expect rows_of(plan) == [[0], [1]]
  expect plan.statements().map(made => made.columns)
    == [["id", "name", "version"], ["id", "version"]]
}

test "only SQLite ignores the case of the version's name" {
  records = [versioned(1, :int(1))]
  upper = Rules { version: "Version" }
  expect planned(:update, :sqlite, records, upper) == planned(:update, :sqlite, records, if_newer)
  expect planned(:update, :postgres, records, upper) fails :missing_version(0, "Version")
}

test "a version is something to update, though every other column is kept" {
  existing = Rules { ..if_newer, columns: [("name", :keep)] }
  expect planned(:update, :sqlite, [versioned(1, :int(1))], existing).statements()[0].text
    == `update "t" as target set "version" = source.column3 from (values (?, ?, ?)) as source`
      + ` where target."id" = source.column1`
      + ` and (target."version" is null or target."version" < source.column3)`
}

test "a rule's text counts toward the size limit" {
  dialect = each(Dialect.all)
  records = [versioned(1, :int(1))]
  plain = planned(:upsert, dialect, records, Rules {}).statements()[0].bytes
  tight = Limits { ..roomy, max_bytes: plain }
  expect planned(:upsert, dialect, records, Rules {}, tight).statements().size == 1

  refused = planned(:upsert, dialect, records, if_newer, tight)
  expect refused.statements_that_fit.is_empty() and refused.too_large.size == 1

  raised = Limits { ..roomy, max_bytes: refused.too_large[0].bytes }
  expect planned(:upsert, dialect, records, if_newer, raised).statements().size == 1
}

test "rules add no parameters, so 50,000 records of ten columns still take 8 statements" {
  set_time_limit(120s)
  others = List<Column>.filled_by(7, n => ("c{n}", :int(n)))
  records = List.filled_by(50_000, id => versioned(id, :int(1)) + others)
  every_rule = Rules { ..if_newer, columns: Rule.all.map(rule => ("c{Int(rule)}", rule)) }
  existing = each(Rules {}, every_rule, Rules { skip: true })
  expect planned(:upsert, each(Dialect.all), records, existing).statements().size == 8
}
