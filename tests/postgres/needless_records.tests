// A table ends the same when needless records are left out.
import bulkwrite { Action, Column, Options, Rule, Rules, Value }
import fake_net
import random
import server/test_db
import ../helpers { named }
import ./database { Sender, connect }
import ./drawn_rules { check_rules, random_rules }

with fake_net.Network = test_db.network(),
  Net = fake_net.FakeNet {},
  test_db.TestDb = test_db.new([])

test "needless records are left out, so a constraint never sees them" {
  sender = each(Sender.all)
  connect(pg => {
    columns = "id integer primary key, name text check (length(name) > 1 or name > 'b'), city text"
    pg.create_example("{columns}, age integer", "(1, 'Al', 'Bern'), (2, 'Bo', 'Rome')")
    oslo: List<Column> = [("city", :text("Oslo"))]
    moves = [
      named(1, "Ann"),
      named(1, "Anna", [("city", :null)]),
      named(2, "Bob", oslo),
      named(2, "Bobby"),
    ]
    expect pg.written(sender, :update, Rules {}, moves, leave_out_needless: true)
      == "(1,Anna,,) (2,Bobby,Oslo,)"

    pg.execute("delete from t")
    names = [named(1, "Ann"), named(2, "Bo"), named(1, "Anna"), named(1, "Annie")]
    expect pg.written(sender, :upsert, Rules {}, names, leave_out_needless: true)
      == "(1,Annie,,) (2,Bo,,)"

    pg.execute("delete from t")
    shapes = [named(1, "a"), named(1, "b"), named(1, "c", oslo), named(1, "d", [("age", :int(30))])]
    expect pg.written(sender, :upsert, Rules {}, shapes, leave_out_needless: true)
      == "(1,d,Oslo,30)"
  })
}

test "leaving out records loses no row with a null key, nor a key's first spelling" {
  sender = each(Sender.all)
  connect(pg => {
    pg.create_example("id numeric unique, n integer", "(1, 0)")
    ids: List<Value> = [:null, :null, :decimal("7.0"), :decimal("7.00"), :decimal("7.0")]
    records = List<List<Column>>.filled_by(ids.size, n => [("id", ids[n]), ("n", :int(n))])
    expect pg.written(sender, :upsert, Rules {}, records, leave_out_needless: true)
      == "(,0) (,1) (1,0) (7.0,4)"
  })
}

test "each row ends the same when needless records are left out, under any rules" {
  set_time_limit(120s)
  action = each(Action.upsert, Action.update)
  connect(pg => {
    var rng = random.new(5)

    // With at most one rule, many records don't give its column, and so can be replaced.
    few = Rule.all.map(rule => Rules { columns: [("given", rule)] }) + [Rules {}]
    for _ in 0..6 {
      for existing in few + [random_rules(edit rng, action)] {
        options = Options { existing, leave_out_needless: true }
        check_rules(pg, edit rng, :as_written, action, "item", options)
      }
    }
  })
}
