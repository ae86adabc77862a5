// Draws rules and records for the table in one_at_a_time.tests, and compares Postgres with that
// model.
import bulkwrite { Action, Column, Limits, Options, Rule, Rules, Table, Value }
import random
import ../helpers { roomy }
import ./database { Postgres, Sender }
import ./one_at_a_time { Cells }

pub fn random_rules(edit rng: random.Rng, action: Action) -> Rules {
  if action == :upsert and rng.below(8) == 0 { return Rules { skip: true } }

  var existing = Rules {}
  for name in one_at_a_time.names {
    if existing.version is none and rng.below(4) == 0 {
      existing.version = name
    } else if Rule.all.get(rng.below(Rule.all.size + 1)) is some(rule) {
      existing.columns.push((name, rule))
    }
  }

  existing
}

// The numbers lie on both sides of 10, where their texts are in another order.
pub fn random_cells(edit rng: random.Rng, existing: Rules) -> Cells {
  var cells = Cells()
  for name in one_at_a_time.names {
    if existing.version == name or rng.below(2) == 0 {
      cells[name] = rng.below(16) - 3
    } else if rng.below(2) == 0 {
      cells[name] = none
    }
  }

  cells
}

// A plan refuses an update that has nothing to set.
pub fn sets_nothing(cells: Cells, existing: Rules) -> Bool {
  cells.all((column, _) => existing.columns.has((column, :keep)))
}

pub fn as_record(key: Column, cells: Cells, as_texts: Bool) -> List<Column> {
  var record: List<Column> = [key]
  for name, cell in cells {
    value: Value = match cell {
      none => :null
      some(number) => if as_texts { :text("{number}") } else { :int(number) }
    }

    record.push((name, value))
  }

  record
}

// The model's rows in order of id, as Postgres prints them.
pub fn as_printed(rows: Map<Int, Cells>) -> List<Text> {
  rows.keys().sorted().map(id => {
    cells = one_at_a_time.names.map(name => rows[id][name].map(n => "{n}") else "")
    "({id},{cells.join(",")})"
  })
}

// A new table is filled with no rules, and then written to with some.
pub fn check_rules(
  pg: Postgres,
  edit rng: random.Rng,
  sender: Sender,
  action: Action,
  name: Str,
  given: Options,
) {
  pg.execute("drop table if exists {name}")
  columns = one_at_a_time.names.map(column => "{column} integer default 5")
  pg.execute("create table {name} (id integer primary key, {columns.join(", ")})")

  target = Table { dialect: :postgres, name, key: ["id"] }
  var rows = Map<Int, Cells>()
  for (step, existing, count) in [(Action.upsert, Rules {}, 6), (action, given.existing, 25)] {
    var records = List<List<Column>>()
    for _ in 0..count {
      id = rng.below(8)
      cells = random_cells(edit rng, existing)
      if step == :update and sets_nothing(cells, existing) { continue }

      records.push(as_record(("id", :int(id)), cells, as_texts: id % 2 == 1))
      one_at_a_time.write(edit rows, step, existing, id, cells)
    }

    limits = Limits { ..roomy, max_parameters: [8, 65_535][rng.below(2)] }
    options = Options { ..given, existing }
    plan = bulkwrite.plan_with_options(step, target, records, record => record, limits, options)
    pg.send_all(sender, plan)
    expect pg.select("select found::text from {name} as found order by id") == as_printed(rows)
  }
}
