// What a plan with rules has and refuses. postgres.tests and test/sqlite.py run such plans.
import bulkwrite { Action, Column, Dialect, Limits, Plan, Rules, Table }

const roomy = Limits { max_parameters: 65_535, max_bytes: 10_000_000 }

fn planned(
  action: Action,
  dialect: Dialect,
  existing: Rules,
  records: [List<Column>] = [],
  limits: Limits = roomy,
) -> Plan {
  target = Table { dialect, name: "t", key: ["id"] }
  bulkwrite.plan_with_rules(action, target, records, record => record, limits, existing)
}

fn member(id: Int, name: Str, created: Int) -> List<Column> {
  [("id", :int(id)), ("name", :text(name)), ("created", :int(created))]
}

fn members() -> List<List<Column>> {
  [member(1, "Anna", 2027), member(2, "Bo", 2027), member(2, "Bob", 2028)]
}

test "with skip, writes to one key are still apart, and do nothing to a row that exists" {
  plan = planned(:upsert, each(Dialect.all), Rules { skip: true }, members())
  expect plan.statements().map(made => made.rows) == [[0, 1], [2]]
  expect plan.statements().all(made => made.text.ends_with(` on conflict ("id") do nothing`))
}

test "only an upsert can skip" {
  action = each(Action.insert, Action.update)
  expect planned(action, each(Dialect.all), Rules { skip: true }) fails :skip_without_upsert
}
