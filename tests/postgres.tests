// Runs plans on a real Postgres, and compares each table with one written a record at a time.
import bulkwrite { Action, Column, Limits, Options, Rules, Statement, Table, Value }
import error
import fake_net
import random
import sql
import time
import server/test_db
import ./helpers { planned, roomy, rows_of, setting }
import ./postgres/database { Postgres, Sender, as_argument, connect }
import ./postgres/drawn_rules { as_columns, as_row, random_cells, random_rules }
import ./postgres/one_at_a_time { Cells }

with fake_net.Network = test_db.network(),
  Net = fake_net.FakeNet {},
  test_db.TestDb = test_db.new([])

test "a large float and the number that it's sent as are one key" {
  connect(pg => {
    pg.execute("create table post (id bigint primary key, n integer)")
    target = Table { dialect: :postgres, name: "post", key: ["id"] }
    records: List<List<Column>> = [
      [("id", :float(106923238089316368.0)), ("n", :int(1))],
      [("id", :int(106923238089316370)), ("n", :int(2))],
    ]

    plan = bulkwrite.plan(:upsert, target, records, record => record, roomy)
    pg.send_all(:in_pieces, plan)
    expect pg.select("select post::text from post") == ["(106923238089316370,2)"]
  })
}

// A column's type, and two ways to give one of its values.
fn equal_keys() -> List<(Text, Value, Value)> {
  id = "123e4567-e89b-12d3-a456-426614174000"
  [
    ("timestamptz", :text("2027-01-07T09:00:00Z"), :text("2027-01-07T10:00:00+01:00")),
    ("timestamptz", :time(Moment.epoch() + 1500ms), :text("1970-01-01 00:00:01.5+00")),
    ("uuid", :text(id), :text(id.replace("-", ""))),
    ("boolean", :bool(true), :text("true")),
    ("boolean", :bool(false), :text("f")),
    ("interval", :interval(90m), :text(sql.interval_text(90m))),
    ("bytea", :bytes([0, 255]), :text(`\x00ff`)),
    ("float8", :float(F64.infinity()), :text("inf")),
  ]
}

test "the later write to a key wins, however each gives it" {
  set_time_limit(120s)
  connect(pg => {
    for at, (kind, first, second) in equal_keys() {
      // Each case has its own table, since server/db keeps the types of a statement that it has
      // seen.
      target = Table { dialect: :postgres, name: "keyed_{at}", key: ["id"] }
      pg.execute("create table {target.name} (id {kind} primary key, n integer)")
      insert = bulkwrite.plan(:insert, target, [first], id => [("id", id)], roomy)
      pg.send_all(:in_pieces, insert)
      for action in [Action.update, Action.upsert] {
        writes = [(first, 1), (second, 2)]
        plan =
          bulkwrite.plan(action, target, writes, ((id, n)) => [("id", id), ("n", :int(n))], roomy)
        pg.send_all(:in_pieces, plan)
        expect (kind, pg.select("select n from {target.name}")) == (kind, ["2"])
      }
    }
  })
}

// Postgres can't tell a value from the text that's sent for it, whatever kind it is.
test "a value never shares a statement with its own text" (value: Value) {
  text = as_argument(value) else return
  target = Table { dialect: :postgres, name: "keyed", key: ["id"] }
  plan = bulkwrite.plan(:upsert, target, [value, :text(text)], id => [("id", id)], roomy)
  expect plan.statements().map(statement => statement.rows) == [[0], [1]]
}

// A key's type, and two keys that it finds equal, though the plan doesn't.
fn keys_for_one_row() -> List<(Text, Text, Text)> {
  [
    ("date", "2027-01-07T09:00:00Z", "2027-01-07T10:00:00Z"),
    ("date", "2027-01-07", "2027-01-07T00:00:00Z"),
    ("timestamptz", "2027-01-07T09:00:00.123456789Z", "2027-01-07T09:00:00.123457Z"),
    ("real", "0.1", "0.10000000001"),
  ]
}

// Postgres has the same code for an upsert that would change a row twice.
test "an update is refused if two of a statement's records match one row" {
  sender = each(Sender.all)
  (kind, first, second) = each(keys_for_one_row())
  connect(pg => {
    pg.create_example("k {kind} primary key, a int", "('{first}', 0)")
    records = [setting(:text(first), :int(1)), setting(:text(second), :int(2))]
    existing = each(Rules {}, Rules { columns: [("a", :add)] })
    expect rows_of(planned(:update, :postgres, records)) == [[0, 1]]
    expect pg.written(sender, :update, existing, records) fails error.Error { code: "21000", .. }
    expect pg.select("select a from t") == ["0"]
  })
}

// An update of two times on one day. The first is for the id 1.
fn same_day_update(second_id: Int) -> Statement {
  plan = bulkwrite.plan(
    :update,
    Table { dialect: :postgres, name: "t", key: ["id", "day"] },
    [(1, "2027-01-07T09:00:00Z", 1), (second_id, "2027-01-07T10:00:00Z", 2)],
    ((id, day, n)) => [("id", :int(id)), ("day", :text(day)), ("n", :int(n))],
    roomy,
  )

  expect plan.statements().size == 1
  plan.statements()[0]
}

test "it's only refused if they match in every column of the key" {
  sender = each(Sender.all)
  connect(pg => {
    columns = "id int, day date, n int, primary key (id, day)"
    pg.create_example(columns, "(1, '2027-01-07', 0), (2, '2027-01-07', 0)")
    expect pg.send(sender, same_day_update(second_id: 1)) fails error.Error { code: "21000", .. }
    expect pg.select("select n from t order by id") == ["0", "0"]

    pg.send(sender, same_day_update(second_id: 2))
    expect pg.select("select n from t order by id") == ["1", "2"]
  })
}

test "null keys are kept apart and in order, for an index that finds them equal" {
  sender = each(Sender.all)
  records: List<List<Column>> = [
    [("k", :null), ("n", :int(1))],
    [("k", :int(1)), ("n", :int(2))],
    [("k", :null), ("n", :int(3))],
  ]

  expect rows_of(planned(:upsert, :postgres, records)) == [[0, 1], [2]]
  connect(pg => {
    pg.execute("create table t (k int unique nulls not distinct, n int)")
    expect pg.written(sender, :upsert, Rules {}, records) == "(,3) (1,2)"
  })
}

test "it isn't refused if they match no row, or if one record matches two" {
  sender = each(Sender.all)
  connect(pg => {
    pg.create_example("k date, a int", "('2027-01-08', 0), ('2027-01-08', 0)")
    keys = ["2027-01-07T09:00:00Z", "2027-01-07T10:00:00Z", "2027-01-08"]
    expect pg.written(sender, :update, Rules {}, keys.map(key => setting(:text(key), :int(1))))
      == "(2027-01-08,1) (2027-01-08,1)"

    pg.execute("create table twice as select 'a' as k, 0 as a from generate_series(1, 2)")
    target = Table { dialect: :postgres, name: "twice", key: ["k"] }
    plan = bulkwrite.plan(:update, target, ["a"], key => setting(:text(key), :int(1)), roomy)
    pg.send(sender, plan.statements()[0])
    expect pg.select("select twice::text from twice") == ["(a,1)", "(a,1)"]
  })
}

test "50,000 times as keys still take two statements, and neither is refused" {
  set_time_limit(120s)
  connect(pg => {
    pg.execute("create table t (k timestamptz primary key, a int)")
    pg.execute("""
      insert into t
      select timestamptz '2027-01-07 00:00Z' + n * interval '1s', 0 from generate_series(0, 49999) n
      """)

    start = time.parse("2027-01-07T00:00:00Z") else panic("that's a time")
    records = List.filled_by(50_000, n => setting(:text(time.format(start + 1s * n)), :int(1)))
    target = Table { dialect: :postgres, name: "t", key: ["k"] }
    plan = bulkwrite.plan(:update, target, records, record => record, roomy)
    expect plan.statements().size == 2
    pg.send_all(:in_pieces, plan)
    expect pg.select("select count(*) from t where a = 1") == ["50000"]
  })
}

// The last two records are for one row. The last has the columns of the first.
fn daily_records(earlier: Str, later: Str) -> List<List<Column>> {
  [
    setting(:text("2027-01-06"), :int(9)),
    setting(:text(earlier), :int(1)) + [("b", :int(1))],
    setting(:text(later), :int(2)),
  ]
}

fn create_days(pg: Postgres) {
  pg.create_example(
    "k date primary key, a int, b int",
    "('2027-01-06', 0, 0), ('2027-01-07', 0, 0)",
  )
}

test "if a key is given in one form, a write doesn't overtake an earlier one to its row" {
  sender = each(Sender.all)
  action = each(Action.update, Action.upsert)
  records = daily_records("2027-01-07", "2027-01-07")
  expect rows_of(planned(action, :postgres, records)) == [[0], [1], [2]]
  connect(pg => {
    create_days(pg)
    expect pg.written(sender, action, Rules {}, records) == "(2027-01-06,9,0) (2027-01-07,2,1)"
  })
}

// This is the limit that README.md gives.
test "if only the column finds two keys equal, the earlier write can win, but both are made" {
  sender = each(Sender.all)
  action = each(Action.update, Action.upsert)
  (existing, a) = each((Rules {}, 1), (Rules { columns: [("a", :add)] }, 3))
  records = daily_records("2027-01-07T09:00:00Z", "2027-01-07T10:00:00Z")
  expect rows_of(planned(action, :postgres, records)) == [[0, 2], [1]]
  connect(pg => {
    create_days(pg)
    expect pg.written(sender, action, existing, records) == "(2027-01-06,9,0) (2027-01-07,{a},1)"
  })
}

// A key's type, and for each of some rows, keys that match it.
fn keys_by_row() -> List<(Text, List<List<Text>>)> {
  [
    (
      "date",
      [["2027-01-07", "2027-01-07T09:00:00Z", "Jan-07-2027", "J2461413"], ["epoch", "19700101"]],
    ),
    ("time", [["09:00", "9:00 am", "T0900", "2027-01-07 09:00"], ["allballs", "00:00"]]),
    ("interval", [["1 day", "24 hours", "P1D", "PT24H"], ["60", "1 minute"]]),
    ("real", [["16777216", "16777217"], ["1", "0.99999999999"], ["2"], ["3"]]),
    ("boolean", [["yes", "on", "1"], ["no", "off"]]),
    ("jsonb", [[`{"a": 1, "b": 2}`, `{"b":2,"a":1.0}`], ["[1]", "[ 1 ]"]]),
    ("macaddr", [["aa-bb-cc-dd-ee-01", "aabb.ccdd.ee01", "aa:bb:cc:dd:ee:1"], ["aabbccddee02"]]),
    ("name", [["k".repeat(63), "k".repeat(64)], ["k1"], ["k2"]]),
    (
      "text collate loose",
      [["resume", "résumé", "re-sume"], ["k7", "k007"], ["k70"], ["ann@example.org"]],
    ),
  ]
}

// Updates `t` by random spellings of its keys. Returns false if a statement was rightly refused.
fn check_spellings(pg: Postgres, edit rng: random.Rng, spellings: [List<Text>]) -> Bool {
  pg.execute("update t set column1 = 5, given = 5, target = 5")
  var rows = Map<Int, Cells>()
  for id in 0..spellings.size {
    one_at_a_time.write(edit rows, :upsert, Rules {}, id, Cells())
  }

  var in_order = copy rows
  existing = if rng.below(2) == 0 { Rules {} } else { random_rules(edit rng, :update) }
  shapes = List.filled_by(1 + rng.below(3), _ => random_cells(edit rng, existing))
  var records = List<List<Column>>(), ids = List<Int>(), changes = List<Cells>()
  for _ in 0..2 + rng.below(6) {
    id = rng.below(spellings.size)
    cells = Map.of(shapes[rng.below(shapes.size)].keys(), column => (column, some(rng.below(16))))
    if cells.all((column, _) => existing.columns.has((column, :keep))) { continue }

    key: List<Column> = [("k", :text(spellings[id][rng.below(spellings[id].size)]))]

    // For an odd id, the numbers are given as texts.
    records.push(key + as_columns(Int(rng.below(8) == 0), cells)[1..])
    ids.push(id)
    changes.push(cells)
    one_at_a_time.write(edit in_order, :update, existing, id, cells)
  }

  target = Table { dialect: :postgres, name: "t", key: ["k"] }
  limits = Limits { ..roomy, max_parameters: [4, 8, 65_535][rng.below(3)] }
  options = Options { existing, leave_out_needless: rng.below(4) == 0 }
  plan = bulkwrite.plan_with_options(:update, target, records, record => record, limits, options)
  var was_taken = true
  for statement in plan.statements() {
    has_clash = statement.rows.any(
      row => statement.rows.count(other => ids[other] == ids[row]) > 1
        and not one_at_a_time.is_too_old(existing, rows[ids[row]], changes[row])
    )

    if has_clash {
      expect pg.send(:in_pieces, statement) fails error.Error { code: "21000", .. }
      was_taken = false
      continue
    }

    pg.send(:in_pieces, statement)
    for row in statement.rows {
      one_at_a_time.write(edit rows, :update, existing, ids[row], changes[row])
    }
  }

  stored = pg.select("select (id, column1, given, target)::text from t order by id")
  expect stored == rows.map((id, cells) => as_row(id, cells))

  // Where each row's key is given in one form, the plan's order is as good as the records' own.
  if Set.of(records.map(record => as_argument(record[0].1))).size == Set.of(ids).size {
    expect was_taken and stored == in_order.map((id, cells) => as_row(id, cells))
  }

  was_taken
}

test "whatever the key's type, a statement makes all of its writes, or is refused for a repeat" {
  set_time_limit(120s)
  (kind, spellings) = each(keys_by_row())
  connect(pg => {
    // It ignores case, accents and punctuation, and reads digits as numbers.
    pg.execute("""
      create collation loose
        (provider = icu, locale = 'und-u-ks-level1-ka-shifted-kn-true', deterministic = false)
      """)
    pg.execute("create table t (k {kind} unique, id int, column1 int, given int, target int)")
    for id, keys in spellings { pg.execute("insert into t values ('{keys[0]}', {id})") }

    var rng = random.new(7)
    were_taken = List.filled_by(150, _ => check_spellings(pg, edit rng, spellings))
    expect were_taken.has(true) and were_taken.has(false)

    as_stored =
      pg.select("select format('%s', k) from t order by id").map(key => List.filled(1, key))
    for _ in 0..50 { expect check_spellings(pg, edit rng, as_stored) }
  })
}
