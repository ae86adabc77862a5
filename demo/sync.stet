// Prints the statements that sync members from a feed that may be late, or be sent twice.
import bulkwrite { Column, Limits, Rules, Table }

data Member { id: Int, name: Text, created: Text, new_visits: Int, revision: Int }

fn columns_of(member: Member) -> List<Column> {
  [
    ("id", :int(member.id)),
    ("name", :text(member.name)),
    ("created", :text(member.created)),
    ("visits", :int(member.new_visits)),
    ("revision", :int(member.revision)),
  ]
}

fn main() {
  feed = [
    Member { id: 1, name: "Anna", created: "2027-01-07", new_visits: 2, revision: 8 },
    Member { id: 2, name: "Bo", created: "2027-01-07", new_visits: 1, revision: 1 },
  ]

  members = Table { dialect: :postgres, name: "member", key: ["id"] }
  limits = Limits { max_parameters: 65_535, max_bytes: 4_000_000 }
  existing = Rules { columns: [("created", :keep), ("visits", :add)], version: "revision" }
  plan = bulkwrite.plan_with_rules(:upsert, members, feed, columns_of, limits, existing)
  for statement in plan.statements() { Console.print(statement.text) }
}
