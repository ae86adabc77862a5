import ./tests/helpers { roomy, rows_of }

data Member { id: Int, name: Text? = none }

const members = Table { dialect: :postgres, name: "member", key: ["id"] }

fn columns_of(member: Member) -> List<Column> {
  var columns: List<Column> = [("id", :int(member.id))]
  if member.name is some(name) { columns.push(("name", :text(name))) }
  columns
}

expect plan(:upsert, members, List<Member>(), columns_of, roomy).statements().is_empty()

test "a record that omits a column is in a statement that doesn't name it" {
  records = [Member { id: 1, name: "Ann" }, Member { id: 2 }, Member { id: 3, name: "Cy" }]
  planned = plan(:insert, members, records, columns_of, roomy)
  expect rows_of(planned) == [[0, 2], [1]]

  made = planned.statements()
  expect made[0].text == `insert into "member" ("id", "name") values ($1, $2), ($3, $4)`
  expect made[0].values == [:int(1), :text("Ann"), :int(3), :text("Cy")]
  expect made[1].text == `insert into "member" ("id") values ($1)` and made[1].values == [:int(2)]
}

test "a record that's a byte too large is reported, and the rest are still planned" {
  records = [Member { id: 1, name: "Zoë" }, Member { id: 1, name: "Zoe" }]
  bytes = `insert into "member" ("id", "name") values `.size + 2 + (24 + 32) + (24 + 4)
  expect rows_of(plan(:insert, members, records, columns_of, Limits { ..roomy, max_bytes: bytes }))
    == [[0], [1]]

  planned = plan(:insert, members, records, columns_of, Limits { ..roomy, max_bytes: bytes - 1 })
  expect planned.too_large == [TooLarge { row: 0, parameters: 2, bytes }]
  expect rows_of(planned) == [[1]]
  expect planned.statements() fails TooLarge { row: 0, .. }
  expect "{planned.too_large[0]}" == "row 0 is too large: it needs 2 parameters and {bytes} bytes"
}

test "asking for the statements fails with the first record that's too large" {
  records = [Member { id: 1 }, Member { id: 2, name: "Bo" }, Member { id: 3, name: "Cy" }]
  planned = plan(:insert, members, records, columns_of, Limits { ..roomy, max_parameters: 1 })
  expect planned.too_large.map(large => large.row) == [1, 2]
  expect planned.statements() fails TooLarge { row: 1, .. }
}

test "each record that has no columns gets a statement" {
  planned = plan(:insert, members, [1, 2], _ => [], roomy)
  expect rows_of(planned) == [[0], [1]]
  expect planned.statements().all(made => made.text == `insert into "member" default values`)
}

test "a dot is part of a table's name, and only SQLite writes names in lower case" {
  (dialect, text) = each(
    (Dialect.postgres, `insert into "Shop.Item" ("ID") values ($1)`),
    (Dialect.sqlite, `insert into "shop.item" ("id") values (?)`),
  )

  target = Table { dialect, name: "Shop.Item", key: [] }
  planned = plan(:insert, target, [1], id => [("ID", :int(id))], roomy)
  expect planned.statements().map(made => made.text) == [text]
}

test "only an update on SQLite stops at 30,000 rows" {
  set_time_limit(120s)
  action = each(Action.all)
  dialect = each(Dialect.all)
  records = List.filled_by(30_001, id => Member { id, name: "Ann" })
  planned = plan(action, Table { ..members, dialect }, records, columns_of, roomy)
  expect rows_of(planned).map(rows => rows.size)
    == if action == :update and dialect == :sqlite { [30_000, 1] } else { [30_001] }
}

test "a bad record is named by its row" {
  records = [Member { id: 1, name: "Ann" }, Member { id: 2 }]
  expect plan(:update, members, records, columns_of, roomy) fails :nothing_to_update(1)
}

test "the table is checked first, then the rules, then the option, and then the records" {
  records: List<List<Column>> = [[("k", :int(1)), ("a", :int(2)), ("a", :int(3))]]
  target = Table { dialect: each(Dialect.all), name: "t", key: ["k"] }
  unnamed = Table { ..target, name: "" }
  leave_out = Options { leave_out_needless: true }
  both = Options { ..leave_out, existing: Rules { columns: [("a", :add)] } }

  expect plan_with_options(
    :insert,
    unnamed,
    records,
    record => record,
    roomy,
    both,
  ) fails :bad_name("")
  expect plan_with_options(
    :insert,
    target,
    records,
    record => record,
    roomy,
    both,
  ) fails :rule_on_insert("a")
  expect plan_with_options(
    :insert,
    target,
    records,
    record => record,
    roomy,
    leave_out,
  ) fails NeedlessInsert {}
  expect plan_with_options(
    :insert,
    target,
    records,
    record => record,
    roomy,
    Options {},
  ) fails :repeated_column(0, "a")
}

data NotANumber {}

fn parsed(line: Str) -> List<Column> { [("id", :int(line.to_int() else fail NotANumber {}))] }

test "the caller's own failure passes through" {
  expect plan(:insert, members, ["1", "x"], line => parsed(line), roomy) fails NotANumber {}
}

test "the caller's function is called once for each record, in order" {
  var seen = List<Int>()
  _ = plan(:insert, members, [3, 1, 2], id => {
    seen.push(id)
    [("id", :int(id))]
  }, roomy)

  expect seen == [3, 1, 2]
}

type Id = Int where 0 <= it <= 3
type MaxParameters = Int where 0 <= it <= 12

data Patch { id: Id, a: Value?, b: Value?, is_backward: Bool }

fn patch_columns(patch: Patch) -> List<Column> {
  var columns: List<Column> = [("id", :int(patch.id))]
  if patch.a is some(value) { columns.push(("a", value)) }
  if patch.b is some(value) { columns.push(("b", value)) }
  if patch.is_backward { columns.reverse() }
  columns
}

test "any plan keeps the promises" (
  action: Action,
  dialect: Dialect,
  patches: List<Patch>,
  max_parameters: MaxParameters,
) {
  // An update has to have something to set, so every record has a stamp.
  records = patches.map(patch => patch_columns(patch) + [("stamp", :int(0))])
  for max_bytes in [250, 500, 5000] {
    planned = plan(action, Table { ..members, dialect }, records, record => record, Limits {
      max_parameters,
      max_bytes,
    })

    written = rows_of(planned).flat_map(rows => rows)
    reported = planned.too_large.map(large => large.row)
    expect (written + reported).sorted() == List.filled_by(records.size, row => Size(row))
    expect planned.too_large.all(
      large => large.parameters > max_parameters or large.bytes > max_bytes
    )
    for id in 0..=3 {
      expect written.filter(row => patches[row].id == id).is_sorted()
    }

    for made in planned.statements_that_fit {
      expect made.values.size <= max_parameters and made.text.size <= made.bytes <= max_bytes
      expect made.text.count("$") + made.text.count("?") == made.values.size
      expect Set.of(made.rows.map(row => patches[row].id)).size == made.rows.size

      width = made.columns.size
      for at, row in made.rows {
        sent = List.filled_by(width, n => (made.columns[n], made.values[at * width + n]))
        expect width == records[row].size
        expect records[row].all(given => sent.any(column => is_same(column, given)))
      }
    }
  }
}

// A NaN isn't equal to itself, so floats are compared by their bits.
fn is_same(a: Column, b: Column) -> Bool {
  if a.1 is :float(x) and b.1 is :float(y) { a.0 == b.0 and x.bits() == y.bits() } else { a == b }
}

// This stops compiling if `plan` gains a way to fail, as a program that gives no rules would.
fn row_at_fault(records: [Member]) -> Size? fails nothing {
  _ = plan(:update, members, records, columns_of, roomy) catch problem {
    return match problem {
      :bad_name(_) | :no_key => none
      :repeated_column(row, _) | :missing_key(row, _) | :null_key(row, _) => row
      :nothing_to_update(row) => row
    }
  }

  none
}

expect row_at_fault([Member { id: 1 }]) == 0
