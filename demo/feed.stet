// Prints the statements for a feed that gives the same rows over and over.
import bulkwrite { Column, Limits, Options, Table }

data Change { id: Int, name: Text }

fn columns_of(change: Change) -> List<Column> {
  [("id", :int(change.id)), ("name", :text(change.name))]
}

fn main() {
  feed = [
    Change { id: 1, name: "Ann" },
    Change { id: 2, name: "Bo" },
    Change { id: 1, name: "Anna" },
    Change { id: 1, name: "Annie" },
  ]

  members = Table { dialect: :postgres, name: "member", key: ["id"] }
  limits = Limits { max_parameters: 65_535, max_bytes: 4_000_000 }
  options = Options { leave_out_needless: true }
  plan = bulkwrite.plan_with_options(:upsert, members, feed, columns_of, limits, options)
  for statement in plan.statements() {
    // A real program sends the statement here, and only acknowledges both lists after the commit.
    Console.print("rows {statement.rows}, which replace {statement.replaces}")
  }
}
