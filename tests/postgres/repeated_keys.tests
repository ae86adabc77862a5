// What becomes of two records that are for one row.
import bulkwrite { Action, Column, Rules, Statement, Table, Value }
import error
import fake_net
import sql
import time
import server/test_db
import ../helpers { planned, roomy, rows_of, setting }
import ./database { Postgres, Sender, as_argument, connect }

with fake_net.Network = test_db.network(),
  Net = fake_net.FakeNet {},
  test_db.TestDb = test_db.new([])

// A column's type, and two ways to give one of its values.
fn equal_keys() -> List<(Text, Value, Value)> {
  id = "123e4567-e89b-12d3-a456-426614174000"
  [
    ("timestamptz", :text("2027-01-07T09:00:00Z"), :text("2027-01-07T10:00:00+01:00")),
    ("timestamptz", :time(Moment.epoch() + 1500ms), :text("1970-01-01 00:00:01.5+00")),
    ("uuid", :text(id), :text(id.replace("-", ""))),
    ("boolean", :bool(true), :text("true")),
    ("boolean", :bool(false), :text("f")),
    ("interval", :interval(90m), :text(sql.interval_text(90m))),
    ("bytea", :bytes([0, 255]), :text(`\x00ff`)),
    ("float8", :float(F64.infinity()), :text("inf")),
  ]
}

// A key's type, and two keys that it finds equal, though the plan doesn't.
fn keys_for_one_row() -> List<(Text, Text, Text)> {
  [
    ("date", "2027-01-07T09:00:00Z", "2027-01-07T10:00:00Z"),
    ("date", "2027-01-07", "2027-01-07T00:00:00Z"),
    ("timestamptz", "2027-01-07T09:00:00.123456789Z", "2027-01-07T09:00:00.123457Z"),
    ("real", "0.1", "0.10000000001"),
  ]
}

// An update of two times on one day. The first is for the id 1.
fn same_day_update(second_id: Int) -> Statement {
  plan = bulkwrite.plan(
    :update,
    Table { dialect: :postgres, name: "t", key: ["id", "day"] },
    [(1, "2027-01-07T09:00:00Z", 1), (second_id, "2027-01-07T10:00:00Z", 2)],
    ((id, day, n)) => [("id", :int(id)), ("day", :text(day)), ("n", :int(n))],
    roomy,
  )

  expect plan.statements().size == 1
  plan.statements()[0]
}

// The last two records are for one row. The last has the columns of the first.
fn daily_records(earlier: Str, later: Str) -> List<List<Column>> {
  [
    setting(:text("2027-01-06"), :int(9)),
    setting(:text(earlier), :int(1)) + [("b", :int(1))],
    setting(:text(later), :int(2)),
  ]
}

fn create_days(pg: Postgres) {
  pg.create_example(
    "k date primary key, a int, b int",
    "('2027-01-06', 0, 0), ('2027-01-07', 0, 0)",
  )
}

test "a large float and the number that it's sent as are one key" {
  connect(pg => {
    pg.execute("create table post (id bigint primary key, n integer)")
    records: List<List<Column>> = [
      [("id", :float(106923238089316368.0)), ("n", :int(1))],
      [("id", :int(106923238089316370)), ("n", :int(2))],
    ]

    pg.send_all(:in_pieces, planned(:upsert, :postgres, records, table_name: "post"))
    expect pg.select("select post::text from post") == ["(106923238089316370,2)"]
  })
}

test "the later write to a key wins, however each gives it" {
  set_time_limit(120s)
  connect(pg => {
    for at, (kind, first, second) in equal_keys() {
      // Each case has its own table, since server/db keeps the types of a statement that it has
      // seen.
      target = Table { dialect: :postgres, name: "keyed_{at}", key: ["id"] }
      pg.execute("create table {target.name} (id {kind} primary key, n integer)")
      insert = bulkwrite.plan(:insert, target, [first], id => [("id", id)], roomy)
      pg.send_all(:in_pieces, insert)
      for action in [Action.update, Action.upsert] {
        writes = [(first, 1), (second, 2)]
        plan =
          bulkwrite.plan(action, target, writes, ((id, n)) => [("id", id), ("n", :int(n))], roomy)
        pg.send_all(:in_pieces, plan)
        expect (kind, pg.select("select n from {target.name}")) == (kind, ["2"])
      }
    }
  })
}

test "null keys are kept apart and in order, for an index that finds them equal" {
  sender = each(Sender.all)
  records: List<List<Column>> = [
    [("k", :null), ("n", :int(1))],
    [("k", :int(1)), ("n", :int(2))],
    [("k", :null), ("n", :int(3))],
  ]

  expect rows_of(planned(:upsert, :postgres, records)) == [[0, 1], [2]]
  connect(pg => {
    pg.execute("create table t (k int unique nulls not distinct, n int)")
    expect pg.written(sender, :upsert, Rules {}, records) == "(,3) (1,2)"
  })
}

// Postgres can't tell a value from the text that's sent for it, whatever kind it is.
test "a value never shares a statement with its own text" (value: Value) {
  text = as_argument(value) else return
  target = Table { dialect: :postgres, name: "keyed", key: ["id"] }
  plan = bulkwrite.plan(:upsert, target, [value, :text(text)], id => [("id", id)], roomy)
  expect plan.statements().map(statement => statement.rows) == [[0], [1]]
}

// Postgres has the same code for an upsert that would change a row twice.
test "an update is refused if two of a statement's records match one row" {
  sender = each(Sender.all)
  (kind, first, second) = each(keys_for_one_row())
  connect(pg => {
    pg.create_example("k {kind} primary key, a int", "('{first}', 0)")
    records = [setting(:text(first), :int(1)), setting(:text(second), :int(2))]
    existing = each(Rules {}, Rules { columns: [("a", :add)] })
    expect rows_of(planned(:update, :postgres, records)) == [[0, 1]]
    expect pg.written(sender, :update, existing, records) fails error.Error { code: "21000", .. }
    expect pg.select("select a from t") == ["0"]
  })
}

test "it's only refused if they match in every column of the key" {
  sender = each(Sender.all)
  connect(pg => {
    columns = "id int, day date, n int, primary key (id, day)"
    pg.create_example(columns, "(1, '2027-01-07', 0), (2, '2027-01-07', 0)")
    expect pg.send(sender, same_day_update(second_id: 1)) fails error.Error { code: "21000", .. }
    expect pg.select("select n from t order by id") == ["0", "0"]

    pg.send(sender, same_day_update(second_id: 2))
    expect pg.select("select n from t order by id") == ["1", "2"]
  })
}

test "it isn't refused if they match no row, or if one record matches two" {
  sender = each(Sender.all)
  connect(pg => {
    pg.create_example("k date, a int", "('2027-01-08', 0), ('2027-01-08', 0)")
    keys = ["2027-01-07T09:00:00Z", "2027-01-07T10:00:00Z", "2027-01-08"]
    expect pg.written(sender, :update, Rules {}, keys.map(key => setting(:text(key), :int(1))))
      == "(2027-01-08,1) (2027-01-08,1)"

    pg.execute("create table twice as select 'a' as k, 0 as a from generate_series(1, 2)")
    target = Table { dialect: :postgres, name: "twice", key: ["k"] }
    plan = bulkwrite.plan(:update, target, ["a"], key => setting(:text(key), :int(1)), roomy)
    pg.send(sender, plan.statements()[0])
    expect pg.select("select twice::text from twice") == ["(a,1)", "(a,1)"]
  })
}

test "50,000 times as keys still take two statements, and neither is refused" {
  set_time_limit(120s)
  connect(pg => {
    pg.execute("create table t (k timestamptz primary key, a int)")
    pg.execute("""
      insert into t
      select timestamptz '2027-01-07 00:00Z' + n * interval '1s', 0 from generate_series(0, 49999) n
      """)

    start = time.parse("2027-01-07T00:00:00Z") else panic("that's a time")
    records = List.filled_by(50_000, n => setting(:text(time.format(start + 1s * n)), :int(1)))
    plan = planned(:update, :postgres, records)
    expect plan.statements().size == 2
    pg.send_all(:in_pieces, plan)
    expect pg.select("select count(*) from t where a = 1") == ["50000"]
  })
}

test "if a key is given in one form, a write doesn't overtake an earlier one to its row" {
  sender = each(Sender.all)
  action = each(Action.update, Action.upsert)
  records = daily_records("2027-01-07", "2027-01-07")
  expect rows_of(planned(action, :postgres, records)) == [[0], [1], [2]]
  connect(pg => {
    create_days(pg)
    expect pg.written(sender, action, Rules {}, records) == "(2027-01-06,9,0) (2027-01-07,2,1)"
  })
}

// This is the limit that README.md gives.
test "if only the column finds two keys equal, the earlier write can win, but both are made" {
  sender = each(Sender.all)
  action = each(Action.update, Action.upsert)
  (existing, a) = each((Rules {}, 1), (Rules { columns: [("a", :add)] }, 3))
  records = daily_records("2027-01-07T09:00:00Z", "2027-01-07T10:00:00Z")
  expect rows_of(planned(action, :postgres, records)) == [[0, 2], [1]]
  connect(pg => {
    create_days(pg)
    expect pg.written(sender, action, existing, records) == "(2027-01-06,9,0) (2027-01-07,{a},1)"
  })
}
