// Draws rules and records for the table in one_at_a_time.tests, and compares Postgres with that
// model.
import bulkwrite { Action, Column, Limits, Options, Rule, Rules, Table }
import random
import ../helpers { roomy }
import ./database { Postgres, Sender }
import ./one_at_a_time { Cells }

pub fn random_rules(edit rng: random.Rng, action: Action) -> Rules {
  if action == :upsert and rng.below(8) == 0 { return Rules { skip: true } }

  var existing = Rules {}
  for name in one_at_a_time.names {
    if existing.version is none and rng.below(4) == 0 {
      existing.version = name
    } else if Rule.all.get(rng.below(Rule.all.size + 1)) is some(rule) {
      existing.columns.push((name, rule))
    }
  }

  existing
}

// The numbers lie on both sides of 10, where their texts are in another order.
pub fn random_cells(edit rng: random.Rng, existing: Rules) -> Cells {
  var cells = Cells()
  for name in one_at_a_time.names {
    if existing.version == name or rng.below(2) == 0 {
      cells[name] = rng.below(16) - 3
    } else if rng.below(2) == 0 {
      cells[name] = none
    }
  }

  cells
}

pub fn as_columns(id: Int, cells: Cells) -> List<Column> {
  var columns: List<Column> = [("id", :int(id))]
  for name, cell in cells {
    columns.push(
      (
        name,
        match cell {
          none => :null
          some(number) if id % 2 == 0 => :int(number)
          some(number) => :text("{number}")
        },
      )
    )
  }

  columns
}

pub fn as_row(id: Int, cells: Cells) -> Text {
  "({id},{one_at_a_time.names.map(name => cells[name].map(n => "{n}") else "").join(",")})"
}

// A new table is filled with no rules, and then written to with some.
pub fn check_rules(
  pg: Postgres,
  edit rng: random.Rng,
  sender: Sender,
  action: Action,
  name: Str,
  given: Options,
) {
  pg.execute("drop table if exists {name}")
  columns = one_at_a_time.names.map(column => "{column} integer default 5")
  pg.execute("create table {name} (id integer primary key, {columns.join(", ")})")

  target = Table { dialect: :postgres, name, key: ["id"] }
  var rows = Map<Int, Cells>()
  for (step, existing, count) in [(Action.upsert, Rules {}, 6), (action, given.existing, 25)] {
    var records = List<List<Column>>()
    for _ in 0..count {
      id = rng.below(8)
      cells = random_cells(edit rng, existing)
      if step == :update and cells.all((column, _) => existing.columns.has((column, :keep))) {
        continue
      }

      records.push(as_columns(id, cells))
      one_at_a_time.write(edit rows, step, existing, id, cells)
    }

    limits = Limits { ..roomy, max_parameters: [8, 65_535][rng.below(2)] }
    options = Options { ..given, existing }
    plan = bulkwrite.plan_with_options(step, target, records, record => record, limits, options)
    pg.send_all(sender, plan)
    expect pg.select("select found::text from {name} as found order by id")
      == rows.keys().sorted().map(id => as_row(id, rows[id]))
  }
}
