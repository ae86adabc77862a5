fn record(action: Action, columns: [Column], dialect: Dialect = :postgres) -> Record {
  read_record(read_table(action, Table { dialect, name: "t", key: ["id"] }), 7, columns)
}

test "columns are sorted, and keep their values" {
  expect record(:upsert, [("z", :null), ("id", :text("k")), ("a", :int(2))])
    == Record { names: ["a", "id", "z"], values: [:int(2), :text("k"), :null], key: "k" }
}

test "only SQLite ignores the case of a name" {
  columns: List<Column> = [("id", :int(1)), ("n", :null), ("ID", :int(2))]
  expect record(:insert, columns).names == ["ID", "id", "n"]
  expect record(:insert, columns, :sqlite) fails :repeated_column(7, "id")
  expect read_table(:update, Table { dialect: :sqlite, name: "t", key: ["ID", "id"] }).key == ["id"]
}

test "only an insert may do without a key" {
  keyless = Table { dialect: :postgres, name: "t", key: [] }
  expect read_record(read_table(:insert, keyless), 0, [("n", :int(1))]).key is none
  expect record(:insert, [("n", :int(1))]).key is none

  action = each(Action.upsert, Action.update)
  expect read_table(action, keyless) fails :no_key
  expect record(action, [("n", :int(1))]) fails :missing_key(7, "id")
}

test "a null key can only be a repeat on Postgres, and can't be updated" {
  columns: List<Column> = [("id", each(Value.null, Value.null_of(:int))), ("n", :int(1))]
  expect record(:upsert, columns).key is not none
  expect record(:upsert, columns, :sqlite).key is none
  expect record(:update, columns, each(Dialect.all)) fails :null_key(7, "id")
}

expect record(:update, [("id", :int(1))]) fails :nothing_to_update(7)

test "a name that the database would cut short is refused, wherever it is" {
  name: Text = each("", "a\0b", "é".repeat(32))
  good = Table { dialect: :postgres, name: "t", key: [] }
  expect read_table(:insert, Table { ..good, name }) fails :bad_name(_)
  expect read_table(:insert, Table { ..good, schema: name }) fails :bad_name(_)
  expect read_table(:insert, Table { ..good, key: [name] }) fails :bad_name(_)
  expect record(:insert, [(name, :null)]) fails :bad_name(_)
}

expect read_name(:postgres, "a".repeat(63)).size == 63
expect read_name(:sqlite, "a".repeat(64)).size == 64

test "a problem says what's wrong, and where" {
  messages: List<(Problem, Text)> = [
    (:bad_name("n"), `the name "n" is empty, has a NUL or is too long for the database`),
    (:no_key, "an upsert or an update needs a key"),
    (:repeated_column(7, "n"), `row 7 has the column "n" twice`),
    (:missing_key(7, "id"), `row 7 lacks the key column "id"`),
    (:null_key(7, "id"), `row 7 can't match a row, since its key column "id" is null`),
    (:nothing_to_update(7), "row 7 has only its key, so there is nothing to update"),
  ]

  for (problem, message) in messages { expect "{problem}" == message }
}
