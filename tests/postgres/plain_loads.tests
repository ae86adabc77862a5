// Runs plans that have no rules, and compares each table with one written a record at a time.
import bulkwrite { Action, Column, Limits, Table, Value }
import error
import fake_net
import random
import server/test_db
import ../helpers { roomy }
import ./database { Postgres, Sender, as_argument, connect }

with fake_net.Network = test_db.network(),
  Net = fake_net.FakeNet {},
  test_db.TestDb = test_db.new([])

// The table is in the schema `shop`. The one that an unqualified name finds has none of its
// columns, so a statement fails if it leaves the schema out anywhere.
fn create_tables(pg: Postgres, name: Str) {
  pg.execute("drop schema if exists shop, plain cascade")
  pg.execute("create table if not exists public.{quoted(name)} (decoy int)")
  for schema in ["shop", "plain"] {
    pg.execute("create schema {schema}")
    pg.execute("create type {schema}.mood as enum ('calm', 'cross', 'glad')")
    pg.execute("""
      create table {schema}.{quoted(name)} (
        shop text, id integer, primary key (shop, id),
        "order" text default 'default', "Order" varchar(9) default 'default',
        column1 date default '2000-01-01', target {schema}.mood default 'calm',
        source uuid default '00000000-0000-0000-0000-000000000000', excluded jsonb default '[]',
        is_paid boolean default false, price numeric(9, 2) default 0, weight float8 default 0,
        stock smallint default 0, photo bytea default '', seen timestamptz default 'epoch',
        wait interval default '0', tags text[] default '\{}', {quoted(odd_name)} text default 'default'
      )
      """)

    pg.execute("""
      insert into {schema}.{quoted(name)} (shop, id, "order", target, stock)
      select 'a', id, 'old', 'cross', 99 from generate_series(0, 2) as id
      """)
  }
}

const odd_name = `say "$1?"`

fn samples() -> List<Column> {
  [
    ("order", :text("'); -- é")),
    ("Order", :text("upper")),
    ("column1", :text("2027-02-28")),
    ("target", :text("glad")),
    ("source", :text("123e4567-e89b-12d3-a456-426614174000")),
    ("excluded", :text(`{"a": [1]}`)),
    ("is_paid", :bool(true)),
    ("price", :decimal("-12.50")),
    ("weight", :float(0.1)),
    ("stock", :int(7)),
    ("photo", :bytes([0, 255])),
    ("seen", :time(Moment.epoch() + 1us)),
    ("wait", :interval(90m)),
    ("tags", :text("\{a,b}")),
    (odd_name, :text("odd")),
  ]
}

fn quoted(name: Str) -> Text { `"` + name.replace(`"`, `""`) + `"` }

// Uses plain single-row SQL, with neither `on conflict` nor `update from`. A record starts with its
// shop and its id.
fn write_one(pg: Postgres, action: Action, name: Str, record: [Column]) {
  values = record.map(column => column.1)
  found = "{sql_table("plain", name)} where shop = '{as_argument(values[0]) else ""}'"
    + " and id = {as_argument(values[1]) else ""}"

  if action != :insert and not pg.select("select 'found' from {found}").is_empty() {
    changes = List.filled_by(record.size, at => "{quoted(record[at].0)} = ${at + 1}").join(", ")
    pg.run("update {sql_table("plain", name)} set {changes} where shop = $1 and id = $2", values)
  } else if action != :update {
    names = record.map(column => quoted(column.0)).join(", ")
    marks = List.filled_by(record.size, at => "${at + 1}").join(", ")
    pg.run("insert into {sql_table("plain", name)} ({names}) values ({marks})", values)
  }
}

fn sql_table(schema: Str, name: Str) -> Text { "{schema}.{quoted(name)}" }

fn contents(pg: Postgres, schema: Str, name: Str) -> List<Text> {
  pg.select("select found::text from {sql_table(schema, name)} as found order by shop, id")
}

fn check(
  pg: Postgres,
  sender: Sender,
  action: Action,
  name: Str,
  records: [List<Column>],
  limits: Limits,
) {
  create_tables(pg, name)
  target = Table { dialect: :postgres, schema: "shop", name, key: ["shop", "id"] }
  plan = bulkwrite.plan(action, target, records, record => record, limits)
  pg.send_all(sender, plan)
  for record in records { write_one(pg, action, name, record) }
  expect contents(pg, "shop", name) == contents(pg, "plain", name)
}

// Records have a few shapes, so that they share statements. Unless they're inserted, their keys
// repeat, in several spellings. Some have every column, and each has its own stock.
fn random_records(edit rng: random.Rng, action: Action, columns: [Column]) -> List<List<Column>> {
  var shapes: List<List<Column>> = [copy columns]
  for _ in 0..3 {
    shapes.push(columns.filter(column => column.0 == "stock" or rng.below(4) == 0))
  }

  if action != :update { shapes.push([]) }

  var records = List<List<Column>>()
  for row in 0..30 {
    id = if action == :insert { 10 + row } else { rng.below(5) }
    spellings: List<Value> = [:int(id), :text("{id}"), :text("0{id}")]
    var record: List<Column> = [
      ("shop", :text(["a", "b"][rng.below(2)])),
      ("id", spellings[rng.below(3)]),
    ]

    for (name, sample) in shapes[rng.below(shapes.size)] {
      value: Value = if name == "stock" { :int(row) } else { sample }
      record.push((name, if rng.below(5) == 0 { :null } else { value }))
    }

    records.push(record)
  }

  records
}

test "a plan leaves the table as writing one record at a time does" {
  set_time_limit(120s)
  action = each(Action.all)
  connect(pg => {
    var rng = random.new(1)

    // The names are the ones that the statements use as aliases, or that need quoting.
    for name in ["item", "excluded", "source", "target", odd_name] {
      for limits in [roomy, Limits { ..roomy, max_parameters: 17 }] {
        check(pg, :as_written, action, name, random_records(edit rng, action, samples()), limits)
      }
    }
  })
}

test "so does one that's sent through server/db, in pieces" {
  set_time_limit(120s)
  action = each(Action.all)
  connect(pg => {
    var rng = random.new(2)

    // That driver refuses the odd name.
    columns = samples().filter(column => column.0 != odd_name)
    for _ in 0..3 {
      check(pg, :in_pieces, action, "item", random_records(edit rng, action, columns), roomy)
    }
  })
}

test "Postgres takes a statement that has all 65,535 parameters" {
  set_time_limit(120s)
  connect(pg => {
    pg.execute("create table wide (id integer primary key, a integer, b integer)")
    target = Table { dialect: :postgres, name: "wide", key: ["id"] }
    ids = List.filled_by(21_846, id => id)
    for round, action in Action.all {
      plan = bulkwrite.plan(
        action,
        target,
        ids,
        id => [("id", :int(id)), ("a", :int(id + round)), ("b", :int(-id))],
        roomy,
      )

      expect plan.statements().map(statement => statement.values.size) == [65_535, 3]
      pg.send_all(:in_pieces, plan)
      expect pg.select("select count(*) from wide where a = id + {round} and b = -id") == ["21846"]
    }
  })
}

test "a record that has no columns gets every default" {
  connect(pg => {
    pg.execute("create table visit (id serial, place text default 'home')")
    target = Table { dialect: :postgres, name: "visit", key: [] }
    plan = bulkwrite.plan(:insert, target, [1, 2], _ => [], roomy)
    pg.send_all(:as_written, plan)
    expect pg.select("select visit::text from visit order by id") == ["(1,home)", "(2,home)"]
  })
}

// The database checks the row that it would add before it looks for one to update.
test "an upsert that omits a required column is refused, while an update isn't" {
  connect(pg => {
    pg.execute("create table member (id integer primary key, name text not null, city text)")
    pg.execute("insert into member values (1, 'Ann', 'Rome')")
    target = Table { dialect: :postgres, name: "member", key: ["id"] }
    records: List<List<Column>> = [[("id", :int(1)), ("city", :text("Oslo"))]]
    upsert = bulkwrite.plan(:upsert, target, records, record => record, roomy)
    expect pg.send(:in_pieces, upsert.statements()[0]) fails error.Error { code: "23502", .. }
    expect pg.select("select member::text from member") == ["(1,Ann,Rome)"]

    update = bulkwrite.plan(:update, target, records, record => record, roomy)
    pg.send(:in_pieces, update.statements()[0])
    expect pg.select("select member::text from member") == ["(1,Ann,Oslo)"]
  })
}

test "50,000 pages that each get one of two columns are updated by their URLs in two statements" {
  set_time_limit(120s)
  connect(pg => {
    pg.execute("create table t (k text primary key, a int, b int)")
    pg.execute("""
      insert into t select 'https://example.org/item/' || n, 0, 0 from generate_series(0, 49999) n
      """)

    target = Table { dialect: :postgres, name: "t", key: ["k"] }
    plan = bulkwrite.plan(
      :update,
      target,
      List.filled_by(50_000, n => n),
      n => [("k", :text("https://example.org/item/{n}")), (["a", "b"][n % 2], :int(1))],
      roomy,
    )

    expect plan.statements().size == 2
    pg.send_all(:in_pieces, plan)
    expect pg.select("select (sum(a), sum(b))::text from t") == ["(25000,25000)"]
    expect pg.select("select count(*) from t where b = right(k, 1)::int % 2 and a = 1 - b")
      == ["50000"]
  })
}
