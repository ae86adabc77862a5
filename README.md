# bulkwrite

Writing fifty thousand records one statement at a time is slow, and a database refuses one giant statement. This Stet package turns your records into a few parameterized inserts, upserts or updates that stay within the database's limits. It writes SQL for Postgres 12 or later, and for SQLite 3.33 or later. It only makes the statements, and you run them.

[Using it](#using-it) has what every user needs. After that come two optional features, [rules for existing rows](#rules-for-existing-rows) and [leaving out needless records](#leaving-out-needless-records). The page ends with the [rare limits](#rare-limits) of each database, [what's proved](#whats-proved) and [what's only tested](#whats-only-tested).

## Using it

Add the package to your program with `stet add PATH/TO/THIS/FOLDER local/bulkwrite`. It needs no grants. Then give `bulkwrite.plan` an action, a table, your records, a function that returns a record's columns, and your limits. This example is also in demo/main.stet.

```stet
import local/bulkwrite { Column, Limits, Table }

// A field that's none wasn't in the feed, so its column has to be left alone.
data Change { id: Int, name: Text? = none, city: Text? = none }

fn columns_of(change: Change) -> List<Column> {
  var columns: List<Column> = [("id", :int(change.id))]
  if change.name is some(name) { columns.push(("name", :text(name))) }
  if change.city is some(city) { columns.push(("city", :text(city))) }
  columns
}

fn main() {
  changes = [
    Change { id: 1, name: "Ann" },
    Change { id: 2, city: "Oslo" },
    Change { id: 1, name: "Anna" },
    Change { id: 3, name: "Cy" },
  ]

  members = Table { dialect: :postgres, name: "member", key: ["id"] }
  limits = Limits { max_parameters: 65_535, max_bytes: 4_000_000 }
  plan = bulkwrite.plan(:upsert, members, changes, columns_of, limits)
  for statement in plan.statements() {
    // This is where a real program sends statement.text and statement.values to its database.
    Console.print("rows {statement.rows}: {statement.text}")
  }
}
```
```text
rows [0, 3]: insert into "member" as target ("id", "name") values ($1, $2), ($3, $4) on conflict ("id") do update set "name" = excluded."name"
rows [1]: insert into "member" as target ("city", "id") values ($1, $2) on conflict ("id") do update set "city" = excluded."city"
rows [2]: insert into "member" as target ("id", "name") values ($1, $2) on conflict ("id") do update set "name" = excluded."name"
```

Records that have the same columns share a statement, which lists those columns in order of name. Two writes to one key never share a statement, and they keep their order. That's why Anna comes in a later statement than Ann.

| Action | What it does | The key |
|-|-|-|
| `:insert` | Adds rows | May be `[]`, or be left out of a record |
| `:upsert` | Adds rows, or updates those that exist | Has to be the primary key, or have a unique index |
| `:update` | Updates the rows that exist, and adds none | Any columns |

A column that you give is overwritten. One that you leave out gets its default in a new row, and keeps its value in an existing one. To clear a column, give it `:null`.

An upsert has to give each `not null` column that has no default, even for a row that exists. Both databases first check the row that they would add, and refuse the whole statement. To change part of such a row, use `:update`.

### Running the statements

Run the statements one after another, in order. A statement's `values` are std's `sql.Value`s, and its `rows` are the indexes of its records, from 0. Writes to different keys may change order, so if rows refer to each other, defer that constraint or make a plan for the parents first.

Stet's own driver, server/db, takes a `Sql`, which you can build from the text between a statement's placeholders. That needs two opt-outs, so the package leaves it to your program.

```stet
import sql { Sql }
import server/db

fn send(edit tx: db.Tx, statement: bulkwrite.Statement) {
  var query: Sql = ""
  for at, piece in statement.pieces() {
    query.add(sql.any_sql(piece))
    if statement.values.get(at) is some(value) { query.add("{value}") }
  }

  tx.execute(db.unchecked(query))
}
```

**This `send` only queues the statement.** If the database refuses it, the error may not come until the commit. So only acknowledge a statement's rows, or otherwise treat them as written, after the transaction has committed.

### Choosing limits

Postgres takes 65,535 parameters in a statement, and SQLite takes 32,766 by default. A statement's `bytes` are counted as its text apart from the rows, plus 2 for each row, plus 24 and the value's size for each value. A text, a decimal or bytes has its length as its size, a null has 0, and any other value has 32. If your driver escapes values or sends bytes as hex, allow for that in `max_bytes`.

The whole plan is kept in memory. Planning 50,000 records of ten columns takes about 0.15 s. A million take 2 s, or up to half as long again for an update on Postgres.

### When a record can't be written

If a record wouldn't fit in a statement by itself, `plan.statements()` fails, so that you can't lose it unnoticed. To carry on without it, use `plan.statements_that_fit`, and report `plan.too_large`.

If a record can't be written at all, `bulkwrite.plan` fails with a `Problem`. That happens for a column that's given twice, an upsert or an update that lacks its key, or an update with a null key or nothing to set. It also refuses a name that's empty, has a NUL, or is over 63 bytes on Postgres.

## Rules for existing rows

`bulkwrite.plan_with_rules` also takes `Rules`, which say what an upsert or an update does to a row that already exists. A new row is written as it would be without them, and a row that an earlier record added counts as existing. This sync keeps creation dates, adds to a counter and ignores older data, so it's safe to run twice. It's also in demo/sync.stet, and prints one statement, which is wrapped here.

```stet
import local/bulkwrite { Column, Limits, Rules, Table }

data Member { id: Int, name: Text, created: Text, new_visits: Int, revision: Int }

fn columns_of(member: Member) -> List<Column> {
  [
    ("id", :int(member.id)),
    ("name", :text(member.name)),
    ("created", :text(member.created)),
    ("visits", :int(member.new_visits)),
    ("revision", :int(member.revision)),
  ]
}

fn main() {
  feed = [
    Member { id: 1, name: "Anna", created: "2027-01-07", new_visits: 2, revision: 8 },
    Member { id: 2, name: "Bo", created: "2027-01-07", new_visits: 1, revision: 1 },
  ]

  members = Table { dialect: :postgres, name: "member", key: ["id"] }
  limits = Limits { max_parameters: 65_535, max_bytes: 4_000_000 }
  existing = Rules { columns: [("created", :keep), ("visits", :add)], version: "revision" }
  plan = bulkwrite.plan_with_rules(:upsert, members, feed, columns_of, limits, existing)
  for statement in plan.statements() { Console.print(statement.text) }
}
```
```text
insert into "member" as target ("created", "id", "name", "revision", "visits")
values ($1, $2, $3, $4, $5), ($6, $7, $8, $9, $10) on conflict ("id") do update
set "name" = excluded."name", "revision" = excluded."revision",
"visits" = coalesce(target."visits" + excluded."visits", target."visits", excluded."visits")
where (target."revision" is null or target."revision" < excluded."revision")
```

| In `columns` | The column becomes |
|-|-|
| `:keep` | The stored value, even if it's null |
| `:fill` | The stored value, or the given one if that's null |
| `:add` | The stored value plus the given one |
| `:greatest`, `:least` | The greater, or the lesser, of the two |

For add, greatest and least, if one value is null the other is the result. No rule touches a column that the record omits, and a rule for a column that no record gives is harmless. An upsert of only key and kept columns adds a missing row, and otherwise does nothing.

With a `version`, an existing row changes only if the record's version is greater than the stored one, or the stored one is null. It then takes the record's version. Otherwise none of its columns change. Where an update matches several rows, each is judged by itself. Without a version, running a plan again adds again.

Versions, greatest and least compare as the column does, by its type and collation. So the text "10" beats 9 in an integer column, and [times that are kept as text](#on-both-databases) need care.

With `skip: true`, an upsert leaves existing rows wholly alone. So the first write to a key wins, and you can resume a half-finished load. A clash on another unique column is still the database's error.

Add, fill, greatest and least work from the value that the row holds when it's written, so they see what a trigger did to it earlier in the statement. Rules add no parameters, but their text counts toward `max_bytes`, and a statement still carries its kept columns' values.

`plan_with_rules` fails with a `Problem` as `plan` does, and names in rules are checked and matched as column names are. It fails with a `RuleProblem`, which names any column and record concerned, for:
- a rule, a version or skip on an insert, or skip on an update or together with another rule
- a rule on a key column or the version column, or a version column in the key
- two rules for one column
- a record that omits the version, or gives it as null
- an update of only key and kept columns, which has nothing to update.

## Leaving out needless records

`bulkwrite.plan_with_options` takes `Options`, which hold any rules as `existing`. With `leave_out_needless: true`, an upsert or an update doesn't send a record if one later record for the same row overwrites every column that it gives. The later one may give more columns, and a null counts as given. Records are never merged. This example is also in demo/feed.stet.

```stet
import local/bulkwrite { Column, Limits, Options, Table }

data Change { id: Int, name: Text }

fn columns_of(change: Change) -> List<Column> {
  [("id", :int(change.id)), ("name", :text(change.name))]
}

fn main() {
  feed = [
    Change { id: 1, name: "Ann" },
    Change { id: 2, name: "Bo" },
    Change { id: 1, name: "Anna" },
    Change { id: 1, name: "Annie" },
  ]

  members = Table { dialect: :postgres, name: "member", key: ["id"] }
  limits = Limits { max_parameters: 65_535, max_bytes: 4_000_000 }
  options = Options { leave_out_needless: true }
  plan = bulkwrite.plan_with_options(:upsert, members, feed, columns_of, limits, options)
  for statement in plan.statements() {
    // A real program sends the statement here, and only acknowledges both lists after the commit.
    Console.print("rows {statement.rows}, which replace {statement.replaces}")
  }
}
```
```text
rows [1, 3], which replace [0, 2]
```

A record is replaced by the first later record that overwrites it and is sent. The statement that holds that record lists it in `replaces`, in ascending order. Without the option, that list is empty. The records that are sent make the statements that they would make by themselves, and keep their row numbers.

Triggers and constraints never see a replaced record. So an audit trigger misses it, and a value that the database would refuse goes unnoticed. They may also see a row that still has an older value, until the statement that replaces it has run, and that [can break a constraint](#on-both-databases).

The plan still checks every record, and a bad one fails it. One that's too large is reported, and neither is replaced nor replaces another. An insert with the option fails with `NeedlessInsert`, since it overwrites nothing.

Where it isn't sure that a record is needless, the plan sends it. That's when:
- **The keys aren't identical.** `7` and `"7"`, or `"a"` and `"A"`, may be two rows, so neither replaces the other.
- **The key has a null or a NaN,** since each such record may add a row of its own.
- **The rules have `skip` or a `version`.** The later record may change nothing, so nothing is replaced.
- **The record gives a column that has a rule,** even `:keep`. A rule for a column that it omits doesn't matter, apart from the next case.
- **It may add its row, and the next record would add that differently.** A key's first upserts can stand in for each other, up to the first record that gives a column with a rule, or spells the key another way. The last one before that is sent. So the row keeps the first spelling of its key, and an `:add` still starts from the column's default. That's at most one record for each spelling of a key, and none in an update.

## Rare limits

Most loads meet none of these. Read the part for both databases, and then the one for yours.

### On both databases

- **The plan has to guess which keys are for one row,** since it doesn't know your columns' types. Keys count as the same if they differ only in case, in spaces at either end, or in how a number is written, as `7` and `"7.0"` do. So do an RFC 3339 time in any zone, a UUID with or without its hyphens, and a value and the text that's sent for it, such as `true` and `"true"`. That only keeps them in separate statements, and changes no value.
- **If your column finds other keys equal, the earlier write may win, with no error.** Examples are dates in two formats, two times in a `date` column, `:bytes` and `:text` with the same contents, and numbers that the column rounds. If the two records are in different statements of an upsert or an update, both run, but the later record's may come first. With `:add`, both amounts are still added. If they're in one statement, Postgres [refuses it](#on-postgres), while an update on SQLite can drop one of the writes. So give each key in one form, as the column stores it.
- **Passing a unique value from one row to another can fail, or delete a row.** Writes to different keys may change order, so the second row may take the value before the first has given it up. Under SQLite's `on conflict replace`, that deletes the first row, with no error. Run one plan for the writes that give up values, and then another for those that take them. On Postgres, you can defer the constraint instead.
- **Records that leave their key to the database are written last,** so that SQLite can't give one of them an id that another record has. Those are inserts that lack a key column, and on SQLite, records that have a null in one. So name the key even for an insert, if only some records have it.
- **An upsert's record has to be fit to be a new row,** whatever its rules. So it has to give a required column even if that's kept, and not as null. Nor can it add -3 to a column that has `check (stock >= 0)`. Use an update for those.
- **Times that are kept as text compare as text,** as they usually are on SQLite. For a version, greatest or least, `10:00+02:00` then beats the later `09:00Z`, and `09:00:00Z` beats `09:00:00.5Z`. So write them all, stored and given, in one zone and one fixed-width format that starts with the year, such as `2027-01-07T09:00:00.000Z`.
- **Leaving out needless records can break a constraint,** since a column has its default or an older value until the replacing record is written. Say that a new row gets the upserts (v: a), (w: 5) and (v: b). The first is left out, so the second adds the row with the default for `v`, which may clash in a unique column. Likewise, with `check (v <= w)` and a row of (v: 0, w: 1), the writes (w: 10), (v: 5) and (w: 11) fail. For such a table, leave the option off, or give every column in each record.
- **Leaving out needless records takes quadratic time for one busy row,** if thousands of its records have to be sent. That happens when they all give different columns, and 50,000 of those add from half a second to a few seconds. It also happens with just two sets of columns, as when every other record gives an `:add` column. A million of those take 6 s and four million take 74 s, against 1.3 s and 5 s without the option. Plan such a load in smaller parts, or leave the option off. For other loads, it changes the time little.

### On Postgres

- **Postgres refuses a statement in which two records would change one row,** and that statement then changes nothing. The error has the code 21000, and for an update it says "more than one row returned by a subquery used as an expression". It means that two of the statement's `rows` have keys that only the column finds equal, such as 09:00 and 10:00 of one day in a `date`. Give each key as the column stores it, here as just the date. Then roll back and plan the whole load again, since the statements that have run may already have written such keys out of order. An update isn't refused for two records that match no row or are both too old, nor for one record that matches several rows.
- **Some tables can't take an update at all.** To find repeats, an update starts with `with` and groups its keys. So Postgres refuses one whose key has a geometric type, such as `box`, or whose table has a `create rule` that makes several statements of one. Write plain updates for such a table.
- **Each record with a null key takes a statement of its own,** since an index may say `nulls not distinct`. So 50,000 of them take 50,000 statements. Plan such records apart, as inserts with `key: []`.
- **An update keeps kinds of value apart,** so that Postgres reads each value as it would alone. Records that give one column different kinds, such as a `:text` and a `:time`, go in separate statements. A plain `:null` goes with any kind, a `:null_of` with its own, and a `:float` with a `:decimal`.
- **Many small updates of a table with hundreds of partitions are far slower than plain ones.** A busy row makes many small statements, since each of its writes needs one. With 365 partitions, 20,000 records in 5,000 statements took 88 s, against 2.6 s as plain single-row updates. Use upserts if they suit, which took 0.6 s. `leave_out_needless` also helps, unless there's a version or each record gives a column that has a rule.
- **A NaN version freezes its row, with no error.** It isn't refused as a null is, and Postgres finds it greater than any number, so no later record is newer. Refuse a NaN version before you plan. To free such a row, set its version to null.
- **An array version whose indexes start at 0 is newer than itself in an update.** So a repeated or older record can be written, and `:add` can add twice. Start the indexes at 1, or use an upsert.

server/db has some limits of its own. It refuses names with unusual punctuation. It also sends a type with each value but a text, bytes or `:null`, and in an update Postgres has to find one type for that and the column's. So an update through server/db refuses these:
- **A text or `money` column refuses a number or a `:null_of`.** Give it `:text` values, and clear it with a plain `:null`.
- **An integer version column refuses a `:float` or a `:decimal` that's written with a point.** Give it whole numbers.
- **A `time` column refuses an `:interval` or a `:time`.** It refuses a `:null_of(:interval)` too, and a `timetz` column refuses a `:time`. Give the value as a `:text`, and clear it with a plain `:null`.

### On SQLite

- **A `:float` NaN in a key or a version counts as a null,** since SQLite takes it for one. It's still sent as a NaN.
- **An update has at most 30,000 rows in a statement,** whatever your limits, since SQLite can run a larger one hundreds of times more slowly.
- **An update is slow if its key has no index,** so give it one if you can. Without one, a statement of up to about 85 rows reads the whole table for each. That can take ten times as long as a larger statement, for which SQLite makes an index of its own. It makes that again for each statement, so adding to a million rows takes about 18 s, against 3 s with an index.
- **In SQLite 3.40, an update can miss keys that are only equal by `collate rtrim`, with no error.** That happens when SQLite makes an index of its own, so give such a key an index.
- **An update with add, fill, greatest or least takes two or three times as long as one without.** It starts with `with`, and judges all of a statement's versions before it writes any row. In a view, it reads the stored values then too, so there a trigger's change can still be lost.
- **In SQLite 3.40, such an update is far slower still if its key's indexed columns differ in collation.** With add, 5,000 small statements took 12 s, against 0.3 s. Give the key's columns one collation, or use an upsert.
- **An update compares an integer over 2^53 before a `real` column rounds it.** So such a version can be newer than itself, and greatest and least can misjudge such a value. Use an integer column for it, or give it as a `:float`.

## What's proved

The proofs are about the plan. What a database does with it is only tested, and that includes how each row ends, with rules or with records left out.

These hold of `plan`, `plan_with_rules` and `plan_with_options`, for any table, limits, rules, options and columns.
- **Each record is listed exactly once:** in a statement's `rows`, in a statement's `replaces`, or as too large. It's too large just when it would be over a limit by itself. `plan.statements()` fails if any record is too large, and otherwise returns every statement.
- **No statement is over your limits,** with its bytes counted as under [Choosing limits](#choosing-limits). That count is at least its text's size plus its values' sizes.
- **Writes to one key keep their order, and never share a statement.** That's proved for keys with identical values, apart from those that have a null or a NaN on SQLite. For keys that only count as the same, such as `7` and `"7.0"`, it's only tested.
- **Records that leave their key to the database are written after all that give one.** That's proved for a record that lacks a key column, or has a null or a NaN in one on SQLite.
- **No statement of an update on Postgres has two kinds of value in a column,** apart from plain nulls. A `:null_of` counts as its own kind, and a `:float` as a `:decimal`. That Postgres then reads each value as it would alone is only tested.
- **No null is made up.** A statement's `columns` are exactly those of each record in its `rows`, and its `values` are those records' own, row by row.
- **A record is only replaced by a later one that gives all of its columns,** and that's in the statement that lists it. The two have identical keys, with no null or NaN, and the replaced one gives no column that has a rule. `replaces` is in ascending order, and is empty without the option, or with a skip or a version. Which of those records are left out is only tested.
- **A statement's text is exactly the SQL that src/specs/grammar.stet describes.** That SQL writes just the statement's `columns`, with a placeholder for each value, in order. No value is in the text, and no name can end its own quotes.
- **That SQL has your rules.** Each column has the rule that you gave it, a kept column isn't set in an existing row, and a skip is `do nothing`. If you name a version, every statement sets that column, and tests it in a `where`.
- **Planning fails just when your function does, or for a reason that this page gives for a `Problem`, a `RuleProblem` or a `NeedlessInsert`.**
- **Planning ends if your function does,** and none of the package's own indexes or sums can go out of range. How long it takes isn't proved.

The proofs assume that your function's answer depends only on the record. They're made for records that are lists of columns (proved.stet). That stands for any type of record, since the package does nothing with one but pass it to your function.

## What's checked at run time

Each call checks that a record's size adds up to no more than 64 PiB. The package's only other `panic`s are for a `RuleProblem` in `plan` and a `NeedlessInsert` in `plan_with_rules`, and it's proved that neither can happen.

## What's only tested

Only SQLite 3.40 and Postgres 15 have been tried. These tests run plans on a real database.
- **A table ends as if its records had been written one at a time.** test/sqlite_drawn.py compares the two for plans of up to 50,000 records. tests/postgres/plain_loads.tests does so for small plans with every kind of value, both as the statements are written and through server/db. It also sends statements that have all 65,535 parameters.
- **The same holds under your rules.** A record that's skipped or isn't newer changes nothing, and a kept column never changes. Tests on both databases draw random rules, and compare each table with a plain model's. On SQLite, triggers also show that no other column was set. On Postgres, versions are tried in columns of 13 types.
- **Leaving out needless records doesn't change how a table ends,** on either database.
- **Postgres refuses a statement in which two records would change one row,** and a row gets all of an update's writes in order if its key is given in one form. tests/postgres/drawn_keys.tests draws loads whose keys spell one row in several ways, for nine types of key.
- **Postgres stores or refuses each value as it would alone.** tests/postgres/kinds_of_value.tests sends every pair of 19 values through server/db, to columns of eight types.
- **A rule on SQLite works from the value that its row holds when it's written.** That's tried under a trigger that changes every other row.
- **No size of update makes SQLite far slower,** apart from the small ones under [On SQLite](#on-sqlite). test/sqlite_speed.py counts its steps for updates of 156 to over 100,000 rows, with and without an index.

These tests need no database.
- Each needless record is left out, apart from the cases that this page lists, and is replaced by the first record that can replace it. The one that may add its row is sent, and the rest make the statements that they would by themselves. tests/needless_records.tests compares random plans with a plain version's.
- Keys such as `7` and `"7.0"` count as the same without being identical, and other keys don't.
- Each record goes in the first statement that can take it, whatever its key looks like, which keeps the statements few. tests/gathering.tests compares random updates on Postgres with a plain version's, and with upserts. Only the search for free space is proved.
- The text of a Bool, a number, a time or an interval fits in 32 bytes.
- `pieces()` splits a statement at its placeholders.
- Your function is called once for each record, in order.
- A failure has the right `Problem`, `RuleProblem` or `TooLarge`, and the right message.
- A statement lists its columns in order of name.
- A new program can add the package with nothing reported as not proved, and the three examples then print what's shown here. test/new_program.py follows those steps. slow/nothing_cached.sh, which is run by hand, does so with nothing cached, and then runs `stet prove deps`.
