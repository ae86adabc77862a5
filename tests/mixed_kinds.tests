// Which kinds of value share a statement. postgres/kinds_of_value.tests runs such plans.
import bulkwrite { Action, Dialect, Limits, Value }
import ./helpers { planned, roomy, rows_of, setting }

// Returns the rows of each statement, for records that are each a key and a value. So that some
// aren't sent, needless ones are left out, and the limit is low.
fn rows_sent(
  pairs: [(Int, Value)],
  action: Action = :update,
  dialect: Dialect = :postgres,
) -> List<List<Size>> {
  records = pairs.map(((k, value)) => setting(:int(k), value))
  limits = Limits { ..roomy, max_bytes: 2000 }
  rows_of(planned(action, dialect, records, limits: limits, leave_out_needless: action != :insert))
}

test "only an update on Postgres keeps kinds apart" {
  action = each(Action.all)
  dialect = each(Dialect.all)
  records: List<(Int, Value)> = [
    (1, :text("a")),
    (2, :int(1)),
    (3, :text("b")),
    (4, :null_of(:int)),
  ]
  is_split = action == :update and dialect == :postgres
  expect rows_sent(records, action, dialect)
    == if is_split { [[0, 2], [1, 3]] } else { [[0, 1, 2, 3]] }
}

test "a null isn't a mix if it's plain, or of its column's own kind" {
  pairs: List<(Value, Value)> = [
    (:text("a"), :null),
    (:bytes([1]), :null),
    (:bool(true), :null_of(:bool)),
    (:int(1), :null_of(:int)),
    (:float(0.5), :null_of(:real)),
    (:decimal("0.5"), :null_of(:real)),
    (:time(Moment.epoch()), :null_of(:time)),
    (:interval(1h), :null_of(:interval)),
  ]

  for (value, null) in pairs {
    expect rows_sent([(1, :null), (2, null), (3, value), (4, :null)]) == [[0, 1, 2, 3]]
  }
}

test "a record that isn't sent doesn't make a mix" {
  expect rows_sent([(1, :text("replaced")), (1, :null), (2, :int(1))]) == [[1, 2]]
  expect rows_sent([(1, :text("large".repeat(1000))), (2, :null), (3, :int(1))]) == [[1, 2]]
}
