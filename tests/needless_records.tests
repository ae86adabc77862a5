// Which records a plan leaves out. postgres/needless_records.tests and the scripts in test/
// run such plans.
import bulkwrite {
  Action, Column, Dialect, Limits, NeedlessInsert, Plan, Rule, Rules, Statement, TooLarge, Value,
}
import ./helpers { named, planned, roomy }

// Plans with the option. The test that calls this is run for each database.
fn thinned(
  action: Action,
  records: [List<Column>],
  existing: Rules = Rules {},
  limits: Limits = roomy,
  key: List<Text> = ["id"],
) -> Plan {
  planned(action, each(Dialect.all), records, existing, limits, leave_out_needless: true, key: key)
}

// Each statement's rows, and those that it replaces.
fn listed(plan: Plan) -> Text {
  plan.statements_that_fit.map(made => "{made.rows} for {made.replaces}").join(", ")
}

fn keyed(id: Value, name: Str) -> List<Column> { [("id", id), ("name", :text(name))] }

fn resident(id: Int, name: Str, city: Value) -> List<Column> { named(id, name, [("city", city)]) }

test "only the last write to each row is sent, if that's asked for" {
  records = [named(1, "Ann"), named(2, "Bo"), named(1, "Anna"), named(1, "Annie")]
  plan = thinned(:upsert, records)
  expect listed(plan) == "[1, 3] for [0, 2]"
  expect plan.statements()[0].values == [:int(2), :text("Bo"), :int(1), :text("Annie")]
  expect listed(planned(:upsert, each(Dialect.all), records))
    == "[0, 1] for [], [2] for [], [3] for []"
}

test "a later record may give more columns, even as null, but not fewer" {
  records = [
    named(1, "Ann"),
    resident(1, "Anna", :null),
    resident(2, "Bob", :text("Oslo")),
    named(2, "Bobby"),
  ]
  expect listed(thinned(:update, records)) == "[1, 2] for [0], [3] for []"
}

test "a record is replaced by the first later one that overwrites it and is sent" {
  aged = named(1, "d") + [("age", :int(30))]
  records = [named(1, "a"), named(1, "b"), resident(1, "c", :text("Oslo")), aged]
  expect listed(thinned(:upsert, records)) == "[2] for [0, 1], [3] for []"
}

test "a record that only two later ones overwrite between them is sent" {
  moved: List<Column> = [("id", :int(1)), ("city", :text("Rome"))]
  records = [resident(1, "Ann", :text("Oslo")), named(1, "Anna"), moved]
  expect listed(thinned(:update, records)) == "[0] for [], [1] for [], [2] for []"
}

test "the whole key counts, and a replaced record takes no parameters" {
  records = [("a", "x"), ("b", "y"), ("a", "z")].map(
    ((team, note)) => keyed(:int(1), note) + [("team", :text(team))]
  )
  plan =
    thinned(:upsert, records, limits: Limits { ..roomy, max_parameters: 3 }, key: ["team", "id"])
  expect listed(plan) == "[1] for [], [2] for [0]"
}

test "a record that's too large is reported, and neither is replaced nor replaces" {
  small = Limits { ..roomy, max_bytes: 500 }
  long = named(1, "a".repeat(1000))
  first = thinned(:upsert, [long, named(1, "Ann")], limits: small)
  expect first.too_large.map(large => large.row) == [0] and listed(first) == "[1] for []"

  last = thinned(:upsert, [named(1, "Al"), long, named(1, "Ann"), long], limits: small)
  expect last.too_large.map(large => large.row) == [1, 3] and listed(last) == "[2] for [0]"
}

test "an insert can't leave out records, even if it has none" {
  expect thinned(:insert, []) fails NeedlessInsert {}
  expect "{NeedlessInsert {}}" == "an insert overwrites nothing, so none of its records is needless"
}

test "a bad record fails the plan, though a later one would replace it" {
  twice = named(1, "Al") + [("name", :text("Alf"))]
  expect thinned(:upsert, [twice, named(1, "Ann")]) fails :repeated_column(0, "name")
}

test "keys that only some columns find equal don't replace each other" {
  pairs: List<(Value, Value)> = [
    (:text("a"), :text("A")),
    (:text("a"), :text("a ")),
    (:int(7), :text("7")),
    (:text("7"), :decimal("7")),
    (:decimal("7.0"), :decimal("7.00")),
    (:float(0.0), :float(-0.0)),
    (:float(106923238089316368.0), :int(106923238089316370)),
  ]

  (first, second) = each(pairs)
  plan = thinned(each(Action.upsert, Action.update), [keyed(first, "x"), keyed(second, "y")])
  expect listed(plan) == "[0] for [], [1] for []"
}

test "a key of any kind is for one row, unless it's null or NaN" (id: Value) {
  is_unsure = id is :null | :null_of(_) or (id is :float(number) and number.is_nan())
  plan = thinned(:upsert, [keyed(id, "x"), keyed(id, "y")])
  expect plan.statements().flat_map(made => made.replaces) == if is_unsure { [] } else { [0] }
}

// In a column that ignores case, the row would otherwise be added as "A".
test "an upsert still adds its row with the first spelling of the key" {
  records = ["a", "a", "A", "a", "A", "a"].map(id => keyed(:text(id), "x"))
  expect listed(thinned(:upsert, records)) == "[1] for [0], [2] for [], [4] for [], [5] for [3]"
  expect listed(thinned(:update, records)) == "[4] for [2], [5] for [0, 1, 3]"
}

fn counted(id: Int, hits: Int) -> List<Column> { named(id, "x") + [("hits", :int(hits))] }

fn with_rule(rule: Rule) -> Rules { Rules { columns: [("hits", rule)] } }

test "nothing is replaced with skip or a version" {
  (action, existing) = each(
    (Action.upsert, Rules { skip: true }),
    (Action.upsert, Rules { version: "hits" }),
    (Action.update, Rules { version: "hits" }),
  )

  plan = thinned(action, [counted(1, 9), counted(1, 10)], existing)
  expect listed(plan) == "[0] for [], [1] for []"
}

test "a record that gives a column with a rule is sent, and others are still replaced" {
  records = [counted(1, 1), named(1, "a"), counted(1, 2), named(2, "b"), named(2, "c")]
  plan = thinned(each(Action.upsert, Action.update), records, with_rule(each(Rule.all)))
  expect listed(plan) == "[0] for [], [2] for [1], [4] for [3]"
}

// If hits defaults to 100 and is added to, the row would otherwise end with 1 and not 101.
test "an upsert still adds its row with the default that a rule starts from" {
  records = [named(1, "a"), named(1, "b"), counted(1, 1), named(1, "c"), named(1, "d")]
  existing = with_rule(each(Rule.all))
  expect listed(thinned(:upsert, records, existing)) == "[1] for [0], [2] for [], [4] for [3]"
  expect listed(thinned(:update, records, existing)) == "[2] for [0, 1], [4] for [3]"
}

type Few = Int where 0 <= it <= 3

// The first two ids may be one row. The last is null in an upsert.
data Write { id: Few, a: Bool, b: Bool, hits: Bool, is_large: Bool }

fn Write.columns(self, action: Action) -> List<Column> {
  ids: List<Value> = [
    :text("k"),
    :text("K"),
    :int(1),
    if action == :upsert { :null } else { :int(2) },
  ]
  given = [("a", @a), ("b", @b), ("hits", @hits)].filter(column => column.1)
  keyed(ids[@id], "x".repeat(if @is_large and @a { 2000 } else { 1 }))
    + given.map(column => (column.0, Value.null))
}

// The plain version follows README.md, and compares each record with every other.
fn plain_replacers(action: Action, writes: [Write], has_rule: Bool) -> List<Size?> {
  fitting =
    List.filled_by(writes.size, n => Size(n)).filter(n => not (writes[n].is_large and writes[n].a))
  var found = List<Size?>.filled(writes.size, none)
  for row in reverse fitting {
    write = writes[row]
    if (has_rule and write.hits) or (action == :upsert and write.id == 3) { continue }

    opening = fitting.filter(n => writes[n].id == write.id or max(writes[n].id, write.id) <= 1)
    from = opening.find_where(n => writes[n].id == write.id) else panic("it has the row itself")
    to = opening[from..].find_where(n => writes[n].id != write.id or (has_rule and writes[n].hits))
    if action == :upsert and to is some(count) and count > 0 and opening[from + count - 1] == row {
      continue
    }

    found[row] = fitting.first_where(n => {
      later = writes[n]
      n > row
        and found[n] is none
        and later.id == write.id
        and later.a >= write.a
        and later.b >= write.b
        and later.hits >= write.hits
    })
  }

  found
}

test "the plan is that of the records that the plain version sends" (
  writes: List<Write>,
  has_rule: Bool,
) {
  action = each(Action.upsert, Action.update)
  dialect = each(Dialect.all)
  limits = Limits { max_parameters: each(7, 100), max_bytes: 2000 }
  existing = if has_rule { with_rule(:add) } else { Rules {} }
  records = writes.map(write => write.columns(action))
  plan = planned(action, dialect, records, existing, limits, leave_out_needless: true)

  replacers = plain_replacers(action, writes, has_rule)
  all = List.filled_by(writes.size, n => Size(n))
  sent = all.filter(row => replacers[row] is none)
  alone = planned(action, dialect, sent.map(row => records[row]), existing, limits)
  expect plan.too_large == alone.too_large.map(large => TooLarge { ..large, row: sent[large.row] })
  expect plan.statements_that_fit == alone.statements_that_fit.map(made => {
    rows = made.rows.map(at => sent[at])
    Statement {
      ..made,
      rows,
      replaces: all.filter(row => replacers[row] is some(later) and rows.has(later)),
    }
  })
}

test "50,000 upserts of 500 rows, or of one, take one statement" {
  set_time_limit(120s)
  ids = each(500, 1)
  others = List<Column>.filled_by(8, n => ("c{n}", :int(n)))
  records = List.filled_by(50_000, n => named(n % ids, "Ann") + others)
  [made] = thinned(:upsert, records).statements() else panic("there isn't just one statement")
  expect made.rows == List.filled_by(ids, n => Size(50_000 - ids + n))
  expect made.replaces == List.filled_by(50_000 - ids, n => Size(n))
  if ids == 500 {
    expect planned(:upsert, each(Dialect.all), records).statements().size == 100
  }
}
