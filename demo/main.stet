// Prints the statements that apply a feed of changes to a table of members.
import bulkwrite { Column, Limits, Table }

// A field that's none wasn't in the feed, so its column has to be left alone.
data Change { id: Int, name: Text? = none, city: Text? = none }

fn columns_of(change: Change) -> List<Column> {
  var columns: List<Column> = [("id", :int(change.id))]
  if change.name is some(name) { columns.push(("name", :text(name))) }
  if change.city is some(city) { columns.push(("city", :text(city))) }
  columns
}

fn main() {
  changes = [
    Change { id: 1, name: "Ann" },
    Change { id: 2, city: "Oslo" },
    Change { id: 1, name: "Anna" },
    Change { id: 3, name: "Cy" },
  ]

  members = Table { dialect: :postgres, name: "member", key: ["id"] }
  limits = Limits { max_parameters: 65_535, max_bytes: 4_000_000 }
  plan = bulkwrite.plan(:upsert, members, changes, columns_of, limits)
  for statement in plan.statements() {
    // This is where a real program sends statement.text and statement.values to its database.
    Console.print("rows {statement.rows}: {statement.text}")
  }
}
