// What rules do to the rows that already exist.
import bulkwrite { Action, Column, Limits, Options, Rules, Table, Value }
import error
import fake_net
import random
import server/test_db
import ../helpers { member, members, roomy }
import ./database { Sender, connect }
import ./drawn_rules { check_rules, random_rules }

with fake_net.Network = test_db.network(),
  Net = fake_net.FakeNet {},
  test_db.TestDb = test_db.new([])

const member_columns = "id integer primary key, name text not null unique, created integer not null"

fn hit(id: Int, hits: Value) -> List<Column> { [("id", :int(id)), ("hits", hits)] }

fn reading(id: Int, low: Value, high: Value, city: Value) -> List<Column> {
  [("id", :int(id)), ("low", low), ("high", high), ("city", city)]
}

fn item(id: Int, price: Int, stock: Int, version: Value) -> List<Column> {
  [("id", :int(id)), ("price", :int(price)), ("stock", :int(stock)), ("version", version)]
}

// A column's type, a value that it holds, one that it stores as no greater, and one that's greater.
fn ordered_values() -> List<(Text, Text, Value, Value)> {
  [
    ("integer", "10", :text("9"), :text("11")),
    ("text", "9", :text("10"), :text("91")),
    ("real", "0.1", :float(0.1), :float(0.11)),
    ("float8", "0.3", :float(0.3), :float(0.1 + 0.2)),
    ("numeric(9, 2)", "1.00", :decimal("1.004"), :decimal("1.005")),
    ("timestamptz(3)", "epoch", :time(Moment.epoch() + 400us), :time(Moment.epoch() + 600us)),
    ("timestamp(0)", "2027-01-07", :text("2027-01-07 00:00:00.4"), :text("2027-01-07 00:00:01")),
    (
      "timestamptz",
      "2027-01-07 09:30Z",
      :text("2027-01-07 10:00+01"),
      :text("2027-01-07 09:00-01"),
    ),
    ("date", "2027-01-07", :text("2027-01-07 10:00"), :text("2027-01-08")),
    ("interval(0)", "1 hour", :interval(60m + 400ms), :interval(61m)),
    ("bytea", `\x0100`, :bytes([0, 255]), :bytes([2])),
    ("integer[]", "\{1,10}", :text("\{1,9}"), :text("\{2}")),
    ("grade", "middle", :text("poor"), :text("good")),
  ]
}

test "with skip the first write to a key wins, and another unique column can still clash" {
  sender = each(Sender.all)
  connect(pg => {
    pg.create_example(member_columns, "(1, 'Ann', 2020)")
    skip = Rules { skip: true }
    for _ in 0..2 {
      expect pg.written(sender, :upsert, skip, members()) == "(1,Ann,2020) (2,Bo,2027)"
    }

    expect pg.written(sender, :upsert, skip, [member(3, "Ann", 2027)]) fails error.Error {
      code: "23505",
      ..,
    }
  })
}

test "with skip, if the first write to a key is too large, the next one wins" {
  sender = each(Sender.all)
  connect(pg => {
    pg.execute("create table t (k int primary key, name text)")
    plan = bulkwrite.plan_with_rules(
      :upsert,
      Table { dialect: :postgres, name: "t", key: ["k"] },
      ["a".repeat(1000), "Ann", "Anna"],
      name => [("k", :int(1)), ("name", :text(name))],
      Limits { max_parameters: 32_766, max_bytes: 500 },
      Rules { skip: true },
    )

    expect plan.too_large.map(large => large.row) == [0]
    expect plan.statements_that_fit.map(made => made.rows) == [[1], [2]]
    for statement in plan.statements_that_fit { pg.send(sender, statement) }
    expect pg.select("select t::text from t") == ["(1,Ann)"]
  })
}

test "a kept column only gets the value of the record that adds its row" {
  sender = each(Sender.all)
  connect(pg => {
    pg.create_example(member_columns, "(1, 'Ann', 2020)")
    expect pg.written(sender, :upsert, Rules { columns: [("created", :keep)] }, members())
      == "(1,Anna,2020) (2,Bob,2027)"
  })
}

test "a counter is added to, whether it was stored, null or a default" {
  sender = each(Sender.all)
  connect(pg => {
    columns = "id integer primary key, hits integer default 100, note text"
    pg.create_example(columns, "(1, 5), (2, null), (3, 7)")
    records = [
      hit(1, :int(2)),
      hit(1, :int(-3)),
      hit(2, :int(4)),
      hit(3, :null),
      [("id", :int(4)), ("note", :text("new"))],
      hit(4, :int(1)),
      hit(5, :int(1)),
    ]

    expect pg.written(sender, :upsert, Rules { columns: [("hits", :add)] }, records)
      == "(1,4,) (2,4,) (3,7,) (4,101,new) (5,1,)"
  })
}

test "least, greatest and fill pass over nulls, and compare as the column does" {
  sender = each(Sender.all)
  action = each(Action.upsert, Action.update)
  connect(pg => {
    columns = "id integer primary key, low integer, high integer, city text"
    pg.create_example(columns, "(1, 5, 9, null), (2, null, null, 'Oslo')")
    existing = Rules { columns: [("low", :least), ("high", :greatest), ("city", :fill)] }
    records = [
      reading(1, :int(7), :text("10"), :text("Rome")),
      reading(1, :null, :null, :text("Bern")),
      reading(2, :int(3), :int(3), :null),
    ]

    expect pg.written(sender, action, existing, records) == "(1,5,10,Rome) (2,3,3,Oslo)"
  })
}

test "for least and greatest, a tie leaves the stored value" {
  sender = each(Sender.all)
  action = each(Action.upsert, Action.update)
  connect(pg => {
    pg.create_example("k int primary key, low numeric, high numeric", "(1, 1.0, 1.0)")
    existing = Rules { columns: [("low", :least), ("high", :greatest)] }
    record: List<Column> = [("k", :int(1)), ("low", :decimal("1.00")), ("high", :decimal("1.00"))]
    expect pg.written(sender, action, existing, [record]) == "(1,1.0,1.0)"
  })
}

test "only a newer record changes a row, so running the plan again changes nothing" {
  sender = each(Sender.all)
  action = each(Action.upsert, Action.update)
  connect(pg => {
    columns = "id integer primary key, price integer, stock integer, version integer"
    pg.create_example(columns, "(1, 10, 5, 9), (2, 20, 5, null)")
    existing = Rules { columns: [("stock", :add)], version: "version" }
    records = [
      item(1, 11, 1, :int(9)),
      item(1, 12, 2, :text("10")),
      [("id", :int(2)), ("stock", :int(3)), ("version", :int(1))],
      item(1, 13, 4, :int(8)),
      item(3, 30, 7, :int(1)),
    ]

    added = if action == :upsert { " (3,30,7,1)" } else { "" }
    for _ in 0..2 {
      expect pg.written(sender, action, existing, records) == "(1,12,7,10) (2,20,8,1){added}"
    }
  })
}

test "each row that an update matches is judged by its own version" {
  sender = each(Sender.all)
  connect(pg => {
    pg.create_example("team text, version integer, note text", "('a', 1, 'x'), ('a', 5, 'x')")
    record: List<Column> = [("team", :text("a")), ("version", :int(3)), ("note", :text("y"))]
    expect pg.written(sender, :update, Rules { version: "version" }, [record]) == "(a,3,y) (a,5,x)"
  })
}

test "a version is compared as its column would store it, even if that rounds it" {
  set_time_limit(120s)
  sender = each(Sender.all)
  action = each(Action.upsert, Action.update)
  connect(pg => {
    pg.execute("create type grade as enum ('poor', 'middle', 'good')")
    existing = Rules { columns: [("n", :add)], version: "target" }
    for at, (kind, stored, no_greater, greater) in ordered_values() {
      target = Table { dialect: :postgres, name: "ordered_{at}", key: ["id"] }
      pg.execute("create table {target.name} (id integer primary key, target {kind}, n integer)")
      pg.execute("insert into {target.name} values (1, '{stored}', 0)")
      writes = [(no_greater, 1), (greater, 10), (greater, 100)]
      plan = bulkwrite.plan_with_rules(
        action,
        target,
        writes,
        ((version, n)) => [("id", :int(1)), ("target", version), ("n", :int(n))],
        roomy,
        existing,
      )
      pg.send_all(sender, plan)
      expect (kind, pg.select("select n from {target.name}")) == (kind, ["10"])
    }
  })
}

test "under any rules, each row ends as if its records had been run one at a time" {
  set_time_limit(120s)
  sender = each(Sender.all)
  action = each(Action.upsert, Action.update)
  connect(pg => {
    var rng = random.new(3 + Int(sender))

    // The names are the ones that the statements use as aliases.
    for name in ["item", "excluded", "source", "target", "given"] {
      for _ in 0..8 {
        options = Options { existing: random_rules(edit rng, action) }
        check_rules(pg, edit rng, sender, action, name, options)
      }
    }
  })
}

test "Postgres takes all 65,535 parameters with rules too" {
  set_time_limit(120s)
  connect(pg => {
    pg.execute("create table wide (id integer primary key, n integer, v integer)")
    target = Table { dialect: :postgres, name: "wide", key: ["id"] }
    existing = Rules { columns: [("n", :add)], version: "v" }
    ids = List.filled_by(21_845, id => id)
    for round, action in [Action.upsert, Action.upsert, Action.update] {
      // Only odd ids have a new version in each round.
      plan = bulkwrite.plan_with_rules(
        action,
        target,
        ids,
        id => [("id", :int(id)), ("n", :int(1)), ("v", :int(id % 2 * round))],
        roomy,
        existing,
      )
      expect plan.statements().map(statement => statement.values.size) == [65_535]
      pg.send(:in_pieces, plan.statements()[0])
      expect pg.select("select count(*) from wide where n = 1 + id % 2 * {round}") == ["21845"]
    }
  })
}

// As with a required column, the database first checks the row that it would add.
test "an upsert can't add an amount that a new row couldn't hold, while an update can" {
  connect(pg => {
    pg.create_example("id integer primary key, hits integer check (hits >= 0)", "(1, 10)")
    existing = Rules { columns: [("hits", :add)] }
    expect pg.written(:in_pieces, :upsert, existing, [hit(1, :int(-3))]) fails error.Error {
      code: "23514",
      ..,
    }

    expect pg.select("select t::text from t") == ["(1,10)"]
    expect pg.written(:in_pieces, :update, existing, [hit(1, :int(-3))]) == "(1,7)"
  })
}
