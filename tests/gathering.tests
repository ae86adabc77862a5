// Which records are gathered in one statement, above all in an update on Postgres.
// The tests in postgres/ run such plans.
import bulkwrite { Action, Column, Dialect, Limits, Value }
import time
import /src/kinds
import ./helpers { planned, roomy, rows_of, setting }

// Returns the rows of each statement. The key is all of a record's columns but the last.
fn gathered(
  records: [List<Column>],
  action: Action = :update,
  dialect: Dialect = :postgres,
  max_parameters: Size = roomy.max_parameters,
) -> List<List<Size>> {
  first = records.first() else return []
  key = first[..first.size - 1].map(column => column.0)
  plan = planned(action, dialect, records, limits: Limits { ..roomy, max_parameters }, key: key)
  expect plan.too_large.is_empty()
  rows_of(plan)
}

fn write(id: Str, day: Int, column: Str) -> List<Column> {
  [("id", :text(id)), ("day", :text("2027-01-{day.zero_pad(2)}")), (column, :int(1))]
}

type KeyStyle = url | name | code | product_number | ten_digits | time_text

fn KeyStyle.key(self, n: Int) -> Value {
  match self {
    :url => :text("https://example.org/item/{n}")
    :name => :text("Shop {n}")
    :code => :text("P-{n}")
    :product_number => :int(9_780_000_000_000 + n)
    :ten_digits => :int(1_000_000_000 + n)
    :time_text => {
      start = time.parse("2027-01-07T00:00:00Z") else panic("that's a time")
      :text(time.format(start + 1s * n))
    }
  }
}

fn expect_even_then_odd(records: [List<Column>]) {
  statements = gathered(records)
  expect statements.size == 2
  for first, rows in statements {
    expect rows == List.filled_by(records.size / 2, n => Size(first + 2 * n))
  }
}

test "50,000 records that each give one of two columns take two statements" {
  set_time_limit(120s)
  style = each(KeyStyle.all)
  expect_even_then_odd(
    List.filled_by(50_000, n => setting(style.key(n), :int(1), ["a", "b"][n % 2]))
  )
}

test "so do 50,000 that each give one of two kinds of value" {
  set_time_limit(120s)
  values: List<Value> = [:int(10), :float(10.5)]
  expect_even_then_odd(List.filled_by(50_000, n => setting(:text("Shop {n}"), values[n % 2], "a")))
}

test "records for one id on different days are gathered" {
  records = [write("1", 1, "a"), write("1", 2, "b"), write("1", 3, "a"), write("1", 4, "a")]
  expect gathered(records, each(Action.all), each(Dialect.all)) == [[0, 2, 3], [1]]
}

test "so are records for different ids on one day" {
  prefix = each("", "sku-")
  records = List.filled_by(8, n => write("{prefix}{n}", 1, ["a", "b"][n % 2]))
  expect gathered(records) == [[0, 2, 4, 6], [1, 3, 5, 7]]
}

test "a record only waits for a key that counts as the same" {
  records = [
    setting(:text("Shop 1"), :int(1), "a"),
    setting(:text("Shop 2"), :int(2), "b"),
    setting(:text("shop 2"), :int(3), "a"),
    setting(:text("Shop 3"), :int(4), "a"),
  ]

  expect gathered(records, each(Action.all), each(Dialect.all)) == [[0, 3], [1], [2]]
}

test "repeats need only a statement for each round" {
  records = [1, 1, 2, 2, 3, 3].map(day => write("1", day, "a"))
  expect gathered(records) == [[0, 2, 4], [1, 3, 5]]
}

type Few = Int where 0 <= it <= 2

// Two changes have keys that count as the same just if they have the same `style` and `number`.
data Change { style: KeyStyle, number: Few, is_respelled: Bool, is_a: Bool, is_float: Bool }

fn Change.key(self) -> Value {
  match @style.key(@number) {
    :text(text) if @is_respelled => :text(text.upper_ascii() + " ")
    :int(number) if @is_respelled => :text("{number}.0")
    key => key
  }
}

fn Change.record(self) -> List<Column> {
  setting(@key(), if @is_float { :float(0.5) } else { :int(1) }, if @is_a { "a" } else { "b" })
}

fn Change.has_columns_and_kinds_of(self, other: Change) -> Bool {
  @is_a == other.is_a
    and @is_float == other.is_float
    and (@key() is :int(_)) == (other.key() is :int(_))
}

// The plain version tries each statement in turn, from the one after the last write to the key.
fn plain_rows(changes: [Change], max_rows: Size) -> List<List<Size>> {
  var statements = List<List<Size>>()
  for row, change in changes {
    last_write = statements.find_last_where(
      rows => rows.any(n => changes[n].style == change.style and changes[n].number == change.number)
    )

    start = last_write.map(at => at + 1) else 0
    found = statements[start..].find_where(
      rows => rows.size < max_rows and change.has_columns_and_kinds_of(changes[rows[0]])
    )

    if found is some(at) { statements[start + at].push(row) } else { statements.push([row]) }
  }

  statements
}

test "a record goes in the first statement that has its columns and kinds, and can take it" (
  changes: List<Change>,
) {
  records = changes.map(change => change.record())
  for max_rows in [2, 3, 1000] {
    expect gathered(records, max_parameters: 2 * max_rows) == plain_rows(changes, max_rows)
  }
}

// An upsert doesn't keep kinds apart, so here each kind of key comes with columns of its own.
test "whatever its keys are, an update is gathered as an upsert is" (drawn: List<(Value, Few)>) {
  records = drawn
    .filter(((key, _)) => key is not :null | :null_of(_))
    .map(
      ((key, column)) => setting(
        key,
        :int(1),
        "{kinds.kind_of(key) else panic("it isn't null")} {column}",
      )
    )

  expect gathered(records, :update) == gathered(records, :upsert)
}
