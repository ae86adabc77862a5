// Draws updates whose keys spell one row in several ways, which only the key's type finds equal.
import bulkwrite { Limits, Plan, Rules }
import error
import fake_net
import random
import server/test_db
import ../helpers { planned, roomy }
import ./database { Postgres, connect }
import ./drawn_rules { as_printed, as_record, random_cells, random_rules, sets_nothing }
import ./one_at_a_time { Cells }

with fake_net.Network = test_db.network(),
  Net = fake_net.FakeNet {},
  test_db.TestDb = test_db.new([])

// A key's type, and for each of some rows, keys that match it.
fn keys_by_row() -> List<(Text, List<List<Text>>)> {
  [
    (
      "date",
      [["2027-01-07", "2027-01-07T09:00:00Z", "Jan-07-2027", "J2461413"], ["epoch", "19700101"]],
    ),
    ("time", [["09:00", "9:00 am", "T0900", "2027-01-07 09:00"], ["allballs", "00:00"]]),
    ("interval", [["1 day", "24 hours", "P1D", "PT24H"], ["60", "1 minute"]]),
    ("real", [["16777216", "16777217"], ["1", "0.99999999999"], ["2"], ["3"]]),
    ("boolean", [["yes", "on", "1"], ["no", "off"]]),
    ("jsonb", [[`{"a": 1, "b": 2}`, `{"b":2,"a":1.0}`], ["[1]", "[ 1 ]"]]),
    ("macaddr", [["aa-bb-cc-dd-ee-01", "aabb.ccdd.ee01", "aa:bb:cc:dd:ee:1"], ["aabbccddee02"]]),
    ("name", [["k".repeat(63), "k".repeat(64)], ["k1"], ["k2"]]),
    (
      "text collate loose",
      [["resume", "résumé", "re-sume"], ["k7", "k007"], ["k70"], ["ann@example.org"]],
    ),
  ]
}

// `id` is the row that the record is for, which the plan can't tell from its key.
data Write { id: Int, key: Text, cells: Cells, as_texts: Bool }

data Load { writes: List<Write>, existing: Rules, max_parameters: Size, leave_out_needless: Bool }

// `spellings` has the keys that match each row. The writes have a few shapes, so that they share
// statements.
fn random_load(edit rng: random.Rng, spellings: [List<Text>]) -> Load {
  existing = if rng.below(2) == 0 { Rules {} } else { random_rules(edit rng, :update) }
  shapes = List.filled_by(1 + rng.below(3), _ => random_cells(edit rng, existing))
  var writes = List<Write>()
  for _ in 0..2 + rng.below(6) {
    id = rng.below(spellings.size)
    cells = Map.of(shapes[rng.below(shapes.size)].keys(), column => (column, some(rng.below(16))))
    if sets_nothing(cells, existing) { continue }

    key = spellings[id][rng.below(spellings[id].size)]
    writes.push(Write { id, key, cells, as_texts: rng.below(8) == 0 })
  }

  Load {
    writes,
    existing,
    max_parameters: [4, 8, 65_535][rng.below(3)],
    leave_out_needless: rng.below(4) == 0,
  }
}

fn Load.plan(self) -> Plan {
  records = @writes.map(write => as_record(("k", :text(write.key)), write.cells, write.as_texts))
  limits = Limits { ..roomy, max_parameters: @max_parameters }
  planned(:update, :postgres, records, @existing, limits, @leave_out_needless)
}

fn Load.gives_each_key_in_one_form(self) -> Bool {
  Set.of(@writes.map(write => write.key)).size == Set.of(@writes.map(write => write.id)).size
}

// Returns the model's rows after the writes, which are made in order.
fn after(take rows: Map<Int, Cells>, writes: [Write], existing: Rules) -> Map<Int, Cells> {
  for write in writes {
    one_at_a_time.write(edit rows, :update, existing, write.id, write.cells)
  }

  rows
}

// Postgres should refuse a statement just if a write that would change its row shares the statement
// with another for that row.
fn has_clash(writes: [Write], rows: Map<Int, Cells>, existing: Rules) -> Bool {
  writes.any(
    write => writes.count(other => other.id == write.id) > 1
      and not one_at_a_time.is_too_old(existing, rows[write.id], write.cells)
  )
}

// Sets each row back to its defaults, and returns the model of that table.
fn reset(pg: Postgres, row_count: Int) -> Map<Int, Cells> {
  pg.execute("update t set column1 = 5, given = 5, target = 5")
  var rows = Map<Int, Cells>()
  for id in 0..row_count {
    one_at_a_time.write(edit rows, :upsert, Rules {}, id, Cells())
  }

  rows
}

// Each statement has to be refused for a clash, or else make all of its writes. Returns the rows
// that this should leave, and whether every statement was taken.
fn send_each(pg: Postgres, load: Load, take rows: Map<Int, Cells>) -> (Map<Int, Cells>, Bool) {
  var was_taken = true
  plan = load.plan()
  for statement in plan.statements() {
    writes = statement.rows.map(row => load.writes[row])
    if has_clash(writes, rows, load.existing) {
      expect pg.send(:in_pieces, statement) fails error.Error { code: "21000", .. }
      was_taken = false
    } else {
      pg.send(:in_pieces, statement)
      rows = after(rows, writes, load.existing)
    }
  }

  (rows, was_taken)
}

// Returns false if a statement was rightly refused.
fn check_random_load(pg: Postgres, edit rng: random.Rng, spellings: [List<Text>]) -> Bool {
  before = reset(pg, spellings.size)
  load = random_load(edit rng, spellings)
  (expected, was_taken) = send_each(pg, load, before)
  stored = pg.select("select (id, column1, given, target)::text from t order by id")
  expect stored == as_printed(expected)

  // With each key in one form, the plan's order is as good as the records' own.
  if load.gives_each_key_in_one_form() {
    expect was_taken and stored == as_printed(after(before, load.writes, load.existing))
  }

  was_taken
}

test "whatever the key's type, a statement makes all of its writes, or is refused for a repeat" {
  set_time_limit(120s)
  (kind, spellings) = each(keys_by_row())
  connect(pg => {
    // It ignores case, accents and punctuation, and reads digits as numbers.
    pg.execute("""
      create collation loose
        (provider = icu, locale = 'und-u-ks-level1-ka-shifted-kn-true', deterministic = false)
      """)
    pg.execute("create table t (k {kind} unique, id int, column1 int, given int, target int)")
    for id, keys in spellings { pg.execute("insert into t values ('{keys[0]}', {id})") }

    var rng = random.new(7)
    were_taken = List.filled_by(150, _ => check_random_load(pg, edit rng, spellings))
    expect were_taken.has(true) and were_taken.has(false)

    as_stored =
      pg.select("select format('%s', k) from t order by id").map(key => List.filled(1, key))
    for _ in 0..50 { expect check_random_load(pg, edit rng, as_stored) }
  })
}
