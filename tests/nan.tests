// SQLite takes a NaN for a null, while Postgres keeps it as a number.
import bulkwrite { Action, Dialect, Limits, Plan, Rules, Table, Value }

const roomy = Limits { max_parameters: 65_535, max_bytes: 4_000_000 }
const nan = Value.float(F64.nan())

fn planned(
  action: Action,
  dialect: Dialect,
  records: [(Value, Value)],
  existing: Rules = Rules {},
) -> Plan {
  target = Table { dialect, name: "t", key: ["k"] }
  bulkwrite.plan_with_rules(
    action,
    target,
    records,
    ((k, v)) => [("k", k), ("v", v)],
    roomy,
    existing,
  )
}

fn rows_of(plan: Plan) -> List<List<Size>> { plan.statements_that_fit.map(made => made.rows) }

test "on SQLite a NaN key is written last, repeats no other, and is still sent as a NaN" {
  action = each(Action.insert, Action.upsert)
  records: List<(Value, Value)> = [
    (nan, :text("x")),
    (:float(1.0), :text("one")),
    (nan, :text("y")),
  ]
  expect rows_of(planned(action, :sqlite, records[..2])) == [[1], [0]]
  expect rows_of(planned(action, :postgres, records)) == [[0, 1], [2]]

  plan = planned(action, :sqlite, records)
  expect rows_of(plan) == [[1], [0, 2]]
  expect plan.statements()[1].values[0] is :float(sent) and sent.is_nan()
}

test "on SQLite an update can't have a NaN key" {
  expect planned(:update, :sqlite, [(nan, :text("x"))]) fails :null_key(0, "k")
  expect rows_of(planned(:update, :postgres, [(nan, :text("x"))])) == [[0]]
}

test "on SQLite a version can't be a NaN, though any other column can" {
  action = each(Action.upsert, Action.update)
  if_newer = Rules { version: "v" }
  expect planned(action, :sqlite, [(:int(1), nan)], if_newer) fails :null_version(0, "v")
  expect rows_of(planned(action, :postgres, [(:int(1), nan)], if_newer)) == [[0]]
  expect rows_of(planned(action, :sqlite, [(:int(1), nan)])) == [[0]]
}
