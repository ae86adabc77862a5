import ../request { Action }

fn two_rows(action: Action, dialect: Dialect, columns: [Text], key: [Text] = ["id"]) -> Text {
  Template.new(Job { action, dialect, table_name: "t", key }, columns)
    .text(dialect, 2, columns.size)
}

test "an insert has a placeholder for each value" {
  expect two_rows(:insert, :postgres, ["a", "id"])
    == `insert into "t" ("a", "id") values ($1, $2), ($3, $4)`
  expect two_rows(:insert, :sqlite, ["id"]) == `insert into "t" ("id") values (?), (?)`
}

test "an upsert changes the columns that aren't in the key" {
  expect two_rows(:upsert, :sqlite, ["a", "b", "id"])
    == `insert into "t" as target ("a", "b", "id") values (?, ?, ?), (?, ?, ?)`
      + ` on conflict ("id") do update set "a" = excluded."a", "b" = excluded."b"`
}

test "an upsert of just the key leaves an existing row alone" {
  expect two_rows(:upsert, :postgres, ["id"])
    == `insert into "t" as target ("id") values ($1), ($2) on conflict ("id") do nothing`
}

test "an update matches on the whole key" {
  expect two_rows(:update, :sqlite, ["id", "n", "shop"], ["shop", "id"])
    == `update "t" as target set "n" = source.column2 from (values (?, ?, ?), (?, ?, ?)) as source`
      + ` where target."id" = source.column1 and target."shop" = source.column3`
}

test "an update on Postgres takes its types from the table, and looks for repeated keys" {
  expect two_rows(:update, :postgres, ["id", "n"])
    == `with source as not materialized (values`
      + ` ((select "id" from "t" where false), (select "n" from "t" where false)),`
      + ` ($1, $2), ($3, $4)) update "t" as target set "n" = case when (source.column1) in`
      + ` (select source.column1 from source group by source.column1 having count(*) > 1)`
      + ` then (select source.column2 union all select source.column2) else source.column2 end`
      + ` from source where target."id" = source.column1`
}

test "a name can't end its quotes" {
  job = Job { action: :insert, dialect: :sqlite, schema: "a.b", table_name: `t"; drop`, key: [] }
  expect Template.new(job, [`"`]).text(:sqlite, 1, 1)
    == `insert into "a.b"."t""; drop" ("""") values (?)`
}

test "a statement is split at its placeholders, and not inside a name" {
  expect placeholders.pieces(two_rows(:insert, each(Dialect.all), [`é"$1?`]))
    == [`insert into "t" ("é""$1?") values (`, "), (", ")"]
}

test "the pieces make up the statement" (action: Action, name: Text, rows: u8) {
  form = Template.new(Job { action, dialect: :sqlite, table_name: name, key: ["id"] }, ["id", name])
  split = placeholders.pieces(form.text(each(Dialect.all), rows, 2))
  expect split.size == 2 * Int(rows) + 1 and split.join("?") == form.text(:sqlite, rows, 2)
}

test "on SQLite, an update that reads a stored value looks up each row's record" {
  job = Job { action: :update, dialect: :sqlite, table_name: "t", key: ["id"] }
  form = Template.new(Job { ..job, column_rules: [("n", :fill)] }, ["id", "n"])
  expect form.text(:sqlite, 2, 2)
    == `with recursive "t_many" as (select 1 union all select 1 from "t_many" where false),`
      + ` "t_matches" ("stored_id", "given_id", "given_n") as (select target."id", source.*`
      + ` from (select 1 as yes limit 1) as once cross join (values (?, ?), (?, ?)) as source,`
      + ` "t" as target where likelihood(once.yes, 0.03) and target."id" = source.column1)`
      + ` update "t" as target set ("n") = (select coalesce(target."n", source."given_n")`
      + ` from "t_many" cross join "t_matches" as source where target."id" = source."stored_id"`
      + ` union all select target."n") where ("id") in (select "stored_id" from "t_matches")`
}
