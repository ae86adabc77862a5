// In an update, how Postgres reads one record's value doesn't depend on the others.
import bulkwrite { Rules, Table, Value }
import error
import fake_net
import sql { NullOf }
import server/test_db
import ../helpers { roomy, setting }
import ./database { Postgres, connect }

with fake_net.Network = test_db.network(),
  Net = fake_net.FakeNet {},
  test_db.TestDb = test_db.new([])

// Each kind of value, in forms that some types read differently from others.
fn values_of_every_kind() -> List<Value> {
  texts = ["0.1", "2", "3000000000", "2027-01-07T10:00:00+02:00", "10:00"]
  others: List<Value> = [
    :null,
    :bool(true),
    :int(2),
    :float(2.5),
    :float(F64.nan()),
    :decimal("2.5"),
    :bytes([0x32]),
    :time(Moment.epoch() + 90m),
    :interval(90m),
  ]

  texts.map(text => Value.text(text)) + others + NullOf.all.map(kind => Value.null_of(kind))
}

// Gives each value to a row of its own. Returns what each row then holds, or none for those whose
// statement was refused, and the rows of each statement.
fn outcomes(pg: Postgres, values: [Value]) -> (List<Text?>, List<List<Size>>) {
  pg.execute("update t set a = null")
  target = Table { dialect: :postgres, name: "t", key: ["k"] }
  ids = List.filled_by(values.size, id => id)
  plan = bulkwrite.plan(:update, target, ids, id => setting(:int(id), values[id]), roomy)
  var refused = List<Size>()
  for statement in plan.statements() {
    pg.send(:in_pieces, statement) catch error.Error(_) { refused.extend(statement.rows) }
  }

  stored = pg.select("select coalesce(a::text, 'null') from t order by k")
  (
    List<Text?>.filled_by(values.size, id => if refused.has(id) { none } else { stored[id] }),
    plan.statements().map(statement => statement.rows),
  )
}

test "a text's offset is ignored in a timestamp, even beside a time" {
  other = each(Value.time(Moment.epoch()), Value.null_of(:time))
  connect(pg => {
    pg.create_example("k int primary key, a timestamp", "(1, null), (2, null)")
    records = [setting(:int(1), :text("2027-01-07T10:00:00+02:00")), setting(:int(2), other)]
    second = if other is :time(_) { `"1970-01-01 00:00:00"` } else { "" }
    expect pg.written(:in_pieces, :update, Rules {}, records)
      == `(1,"2027-01-07 10:00:00") ` + "(2,{second})"
  })
}

test "a text that isn't an integer is refused, even beside a float" {
  connect(pg => {
    pg.create_example("k int primary key, a integer", "(1, null), (2, null)")
    records = [setting(:int(1), :text("0.1")), setting(:int(2), :float(2.0))]
    expect pg.written(:in_pieces, :update, Rules {}, records) fails error.Error {
      code: "22P02",
      ..,
    }

    expect pg.select("select t::text from t where k = 1") == ["(1,)"]
  })
}

test "a text matches a date key, even beside a time" {
  connect(pg => {
    pg.create_example("k date primary key, a int", "('2027-01-07', 0), ('1970-01-01', 0)")
    records = [
      setting(:text("2027-01-07T10:00:00Z"), :int(1)),
      setting(:time(Moment.epoch()), :int(2)),
    ]
    expect pg.written(:in_pieces, :update, Rules {}, records) == "(1970-01-01,2) (2027-01-07,1)"
  })
}

test "each value is stored or refused as it is alone, whatever is beside it" {
  set_time_limit(120s)
  kind = each("integer", "real", "text", "timestamp", "date", "time", "interval", "bytea")
  connect(pg => {
    pg.create_example("k int primary key, a {kind}", "(0), (1)")
    values = values_of_every_kind()
    alone = values.map(value => outcomes(pg, [value]).0[0])
    for i in 0..values.size {
      for j in i + 1..values.size {
        (found, statements) = outcomes(pg, [values[i], values[j]])
        var expected: List<Text?> = [alone[i], alone[j]]

        // A refusal takes its whole statement with it.
        if statements.size == 1 and expected.has(none) { expected = [none, none] }
        expect (i, j, found) == (i, j, expected)
      }
    }
  })
}
