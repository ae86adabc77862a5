// Which of an update's records change places on Postgres. postgres.tests runs such plans.
import bulkwrite { Action, Column, Dialect, Limits, Table }

// Returns the rows of each statement. The key is an id and a day.
fn rows_of(
  records: [List<Column>],
  action: Action = :update,
  dialect: Dialect = :postgres,
) -> List<List<Size>> {
  target = Table { dialect, name: "t", key: ["id", "day"] }
  limits = Limits { max_parameters: 65_535, max_bytes: 100_000_000 }
  bulkwrite
    .plan(action, target, records, record => record, limits)
    .statements()
    .map(made => made.rows)
}

fn write(id: Str, day: Int, column: Str) -> List<Column> {
  [("id", :text(id)), ("day", :text("2027-01-{day.zero_pad(2)}")), (column, :int(1))]
}

test "only an update on Postgres keeps doubtful keys in order" {
  action = each(Action.all)
  dialect = each(Dialect.all)
  records = [write("1", 1, "a"), write("1", 2, "b"), write("1", 3, "a"), write("1", 4, "a")]
  is_ordered = action == :update and dialect == :postgres
  expect rows_of(records, action, dialect)
    == if is_ordered { [[0], [1], [2, 3]] } else { [[0, 2, 3], [1]] }
}

test "records whose keys are plainly different are still gathered" {
  prefix = each("", "sku-")
  records = List.filled_by(8, n => write("{prefix}{n}", 1, ["a", "b"][n % 2]))
  expect rows_of(records) == [[0, 2, 4, 6], [1, 3, 5, 7]]
}

test "a doubtful key among plain ones neither passes them nor is passed" {
  plain = [write("1", 1, "a"), write("2", 1, "b")]
  expect rows_of(plain + [write("3.0", 1, "a")]) == [[0], [1], [2]]
  expect rows_of([write("1", 1, "a"), write("2.0", 1, "b"), write("3", 1, "a")]) == [[0], [1], [2]]
}

test "repeats of doubtful keys still need only a statement for each round" {
  records = [1, 1, 2, 2, 3, 3].map(day => write("1", day, "a"))
  expect rows_of(records) == [[0, 2, 4], [1, 3, 5]]
}

type Few = Int where 0 <= it <= 2

// Any two days may be one row, and so may the id "1.0" and any other.
test "a record only passes one that may be for its row if its statement would then be refused" (
  drawn: List<(Few, Few, Bool)>,
) {
  ids = ["1.0", "1", "2"]
  statements =
    rows_of(drawn.map(((id, day, is_a)) => write(ids[id], day, if is_a { "a" } else { "b" })))
  for at, rows in statements {
    for passed in statements[at + 1..].flat_map(later => later) {
      (id, day, _) = drawn[passed]
      is_passed =
        rows.any(row => row > passed and (id == 0 or drawn[row].0 == 0 or drawn[row].0 == id))
      if is_passed {
        expect rows.any(row => drawn[row].0 == id and drawn[row].1 == day)
      }
    }
  }
}
