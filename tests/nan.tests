// SQLite takes a NaN for a null, while Postgres keeps it as a number.
import bulkwrite { Action, Rules, Value }
import ./helpers { planned, rows_of, setting }

const nan = Value.float(F64.nan())

test "on SQLite a NaN key is written last, repeats no other, and is still sent as a NaN" {
  action = each(Action.insert, Action.upsert)
  records = [setting(nan, :text("x")), setting(:float(1.0), :text("one")), setting(nan, :text("y"))]
  expect rows_of(planned(action, :sqlite, records[..2])) == [[1], [0]]
  expect rows_of(planned(action, :postgres, records)) == [[0, 1], [2]]

  plan = planned(action, :sqlite, records)
  expect rows_of(plan) == [[1], [0, 2]]
  expect plan.statements()[1].values[1] is :float(sent) and sent.is_nan()
}

test "on SQLite an update can't have a NaN key" {
  expect planned(:update, :sqlite, [setting(nan, :text("x"))]) fails :null_key(0, "k")
  expect rows_of(planned(:update, :postgres, [setting(nan, :text("x"))])) == [[0]]
}

test "on SQLite a version can't be a NaN, though any other column can" {
  action = each(Action.upsert, Action.update)
  if_newer = Rules { version: "v" }
  expect planned(action, :sqlite, [setting(:int(1), nan, "v")], if_newer) fails :null_version(
    0,
    "v",
  )
  expect rows_of(planned(action, :postgres, [setting(:int(1), nan, "v")], if_newer)) == [[0]]
  expect rows_of(planned(action, :sqlite, [setting(:int(1), nan, "v")])) == [[0]]
}
