// Draws updates whose keys spell one row in several ways, which only the key's type finds equal.
import bulkwrite { Column, Limits, Options, Rules, Table }
import error
import fake_net
import random
import server/test_db
import ../helpers { roomy }
import ./database { Postgres, as_argument, connect }
import ./drawn_rules { as_columns, as_row, random_cells, random_rules }
import ./one_at_a_time { Cells }

with fake_net.Network = test_db.network(),
  Net = fake_net.FakeNet {},
  test_db.TestDb = test_db.new([])

// A key's type, and for each of some rows, keys that match it.
fn keys_by_row() -> List<(Text, List<List<Text>>)> {
  [
    (
      "date",
      [["2027-01-07", "2027-01-07T09:00:00Z", "Jan-07-2027", "J2461413"], ["epoch", "19700101"]],
    ),
    ("time", [["09:00", "9:00 am", "T0900", "2027-01-07 09:00"], ["allballs", "00:00"]]),
    ("interval", [["1 day", "24 hours", "P1D", "PT24H"], ["60", "1 minute"]]),
    ("real", [["16777216", "16777217"], ["1", "0.99999999999"], ["2"], ["3"]]),
    ("boolean", [["yes", "on", "1"], ["no", "off"]]),
    ("jsonb", [[`{"a": 1, "b": 2}`, `{"b":2,"a":1.0}`], ["[1]", "[ 1 ]"]]),
    ("macaddr", [["aa-bb-cc-dd-ee-01", "aabb.ccdd.ee01", "aa:bb:cc:dd:ee:1"], ["aabbccddee02"]]),
    ("name", [["k".repeat(63), "k".repeat(64)], ["k1"], ["k2"]]),
    (
      "text collate loose",
      [["resume", "résumé", "re-sume"], ["k7", "k007"], ["k70"], ["ann@example.org"]],
    ),
  ]
}

// Updates `t` by random spellings of its keys. Returns false if a statement was rightly refused.
fn check_spellings(pg: Postgres, edit rng: random.Rng, spellings: [List<Text>]) -> Bool {
  pg.execute("update t set column1 = 5, given = 5, target = 5")
  var rows = Map<Int, Cells>()
  for id in 0..spellings.size {
    one_at_a_time.write(edit rows, :upsert, Rules {}, id, Cells())
  }

  var in_order = copy rows
  existing = if rng.below(2) == 0 { Rules {} } else { random_rules(edit rng, :update) }
  shapes = List.filled_by(1 + rng.below(3), _ => random_cells(edit rng, existing))
  var records = List<List<Column>>(), ids = List<Int>(), changes = List<Cells>()
  for _ in 0..2 + rng.below(6) {
    id = rng.below(spellings.size)
    cells = Map.of(shapes[rng.below(shapes.size)].keys(), column => (column, some(rng.below(16))))
    if cells.all((column, _) => existing.columns.has((column, :keep))) { continue }

    key: List<Column> = [("k", :text(spellings[id][rng.below(spellings[id].size)]))]

    // For an odd id, the numbers are given as texts.
    records.push(key + as_columns(Int(rng.below(8) == 0), cells)[1..])
    ids.push(id)
    changes.push(cells)
    one_at_a_time.write(edit in_order, :update, existing, id, cells)
  }

  target = Table { dialect: :postgres, name: "t", key: ["k"] }
  limits = Limits { ..roomy, max_parameters: [4, 8, 65_535][rng.below(3)] }
  options = Options { existing, leave_out_needless: rng.below(4) == 0 }
  plan = bulkwrite.plan_with_options(:update, target, records, record => record, limits, options)
  var was_taken = true
  for statement in plan.statements() {
    has_clash = statement.rows.any(
      row => statement.rows.count(other => ids[other] == ids[row]) > 1
        and not one_at_a_time.is_too_old(existing, rows[ids[row]], changes[row])
    )

    if has_clash {
      expect pg.send(:in_pieces, statement) fails error.Error { code: "21000", .. }
      was_taken = false
      continue
    }

    pg.send(:in_pieces, statement)
    for row in statement.rows {
      one_at_a_time.write(edit rows, :update, existing, ids[row], changes[row])
    }
  }

  stored = pg.select("select (id, column1, given, target)::text from t order by id")
  expect stored == rows.map((id, cells) => as_row(id, cells))

  // Where each row's key is given in one form, the plan's order is as good as the records' own.
  if Set.of(records.map(record => as_argument(record[0].1))).size == Set.of(ids).size {
    expect was_taken and stored == in_order.map((id, cells) => as_row(id, cells))
  }

  was_taken
}

test "whatever the key's type, a statement makes all of its writes, or is refused for a repeat" {
  set_time_limit(120s)
  (kind, spellings) = each(keys_by_row())
  connect(pg => {
    // It ignores case, accents and punctuation, and reads digits as numbers.
    pg.execute("""
      create collation loose
        (provider = icu, locale = 'und-u-ks-level1-ka-shifted-kn-true', deterministic = false)
      """)
    pg.execute("create table t (k {kind} unique, id int, column1 int, given int, target int)")
    for id, keys in spellings { pg.execute("insert into t values ('{keys[0]}', {id})") }

    var rng = random.new(7)
    were_taken = List.filled_by(150, _ => check_spellings(pg, edit rng, spellings))
    expect were_taken.has(true) and were_taken.has(false)

    as_stored =
      pg.select("select format('%s', k) from t order by id").map(key => List.filled(1, key))
    for _ in 0..50 { expect check_spellings(pg, edit rng, as_stored) }
  })
}
