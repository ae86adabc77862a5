# Reviews

## 2027-01-07, at d6f2659

Tried, on SQLite 3.40.1 and Postgres 15:
- 6,000 random upserts and updates on SQLite, with and without `leave_out_needless`, against running one record at a time. They mixed column types, collations, spellings of keys, rules, versions, skips and records that are too large. Every table matched.
- On Postgres: keys in domains, `char(n)` and a collation that ignores case, a leap second, large numbers beside floats, and rules on `json` and `jsonb`. All were right.
- Random values of every kind as keys, with no panic. Planning times for up to four million records, and SQLite's time for updates of up to 65,000 rows.

### Bugs, worst first

1. **On SQLite, a record whose key is NaN can be lost with no error.**
   - Input: the empty table `t (k integer primary key, v)`, with the key `k`. Upsert (`:float` NaN, "new") and then (`:float(1.0)`, "one"). A data frame gives ids like these when some are missing.
   - Right: (1, one) and (2, new), as with `:null` in place of the NaN, or else a refusal. SQLite takes a NaN for a null and makes the id. By rule 6 in NOTES.md, such a record is written last, so that nothing overwrites it.
   - Seen: one statement, with rows [0, 1]. The table ends as just (1, one). As an insert, the statement fails with "UNIQUE constraint failed".
2. **On SQLite, an update of about 32,560 to 32,790 rows in one statement takes 500 times as long.**
   - Input: `t (k integer primary key, a)` has 50,000 rows. Update `a` in each, by `k`, with the limits of README.md's examples: 65,535 parameters and 4,000,000 bytes. Debian's SQLite takes 250,000 parameters, so those are allowed.
   - Right: well under a second. With a limit of 32,766 parameters it takes 0.13 s.
   - Seen: statements of 32,767 and 17,233 rows, which take 65 s. The table ends right. For the first, SQLite scans the whole table for each row, so a larger table takes longer still. Statements of 20,000 and 40,000 rows are fast, and so was every size tried under the default limit.
3. **Leaving out needless records takes quadratic time for a busy row that has just two sets of columns.**
   - Input: upserts to id 1 that alternate between (id, visits) and (id, name), with `:add` for `visits` and `leave_out_needless: true`.
   - Right: about the time without the option. README.md says that it changes little "unless thousands of one row's records all give different columns".
   - Seen: 6 s for a million records, 20 s for two million and 74 s for four million. Without the option they take 1.3 s, 3 s and 5 s. At 50,000 it doesn't show.

### Known gaps that could hurt, for the owner to decide

README.md warns of each kind, and each was seen. The first four give no error.
- **An update loses a write if the column finds two keys equal and the plan doesn't.** On Postgres, with a `date` key, adding 1 at `2027-01-07T09:00:00Z` and 2 at `2027-01-07T10:00:00Z` adds just 1. With a `timestamptz` key, a write to `…00.123456789Z` beats a later one to `…00.123457Z`, though both are RFC 3339.
- **Through server/db, one record changes how an update reads another's text.** Beside a `:time`, "2027-01-07T10:00:00+02:00" is stored in a `timestamp` as 08:00, and alone as 10:00. A `:null_of(:time)` does that too, which README.md doesn't say. In a `date` key, "2027-01-07T10:00:00Z" beside a `:time` matches no row, so that write is lost.
- **A version that's a time in a text column can keep the older record.** On SQLite, `10:00:00+02:00` beats the later `09:00:00Z`.
- **A version of 2^53 + 1 in a SQLite `real` column is always newer than itself,** so running an update twice adds twice.
- **The option can make a good load fail on a constraint.** With `v text unique default ''`, and '' in another row, upsert a new id with (v: a), then (w: 5), then (v: b). The first is left out, so the second adds the row with the default, and Postgres refuses it. README.md speaks of an older value, but not of a default. Likewise, with `check (v <= w)` and a row of (v: 0, w: 1), the writes (w: 10), (v: 5), (w: 11) fail.

## 2027-01-07, second review, at 49bbb91

The code hasn't changed, so the three bugs above are still open. This review varied the table more than the records. Tried, on SQLite 3.40.1 and Postgres 15:
- 1,116 updates on SQLite, with rules and a version, against running one record at a time. The keys had no index, a plain one or a primary key. The tables were ordinary, strict, `without rowid`, views, or had generated columns. Only bug 2 differed. FTS5 and R-tree tables were right too.
- On Postgres, through libpq: partitions, views, dropped and generated columns, versions of 21 types, and arrays, composites and `xml` as values. Two connections that wrote the same rows at once, with `:add`, `:greatest` and a version, lost nothing.
- Through server/db: pairs of kinds of value in one update, for 11 types of column, and names that have spaces, punctuation or other scripts.
- Times for small updates of large tables, and for planning with keys of a megabyte or 1,000 rules. Apart from bug 3, the worst was on Postgres: 500 updates that each gave a different 50 of 100 columns took 1.4 s, against 0.12 s one at a time.

### Bugs, worst first

1. **On SQLite, an update with `:add` loses what a trigger adds to another of its rows, with no error.**
   - Input: `t (k integer primary key, parent, n)` holds (1, 2, 0) and (2, null, 0). A trigger keeps each parent's total: `create trigger r after update of n on t begin update t set n = n + new.n - old.n where k = new.parent; end`. Update by `k`, with `:add` for `n`: (k: 1, n: 5) and (k: 2, n: 1).
   - Right: row 2 ends with 6. One record at a time gives that in either order, so it isn't that "writes to different keys may change order". The same records as an upsert give 6 too. See rule 8 in NOTES.md.
   - Seen: row 2 ends with 1.
2. **On SQLite 3.40, a larger update misses its rows, with no error, if the key is `collate rtrim` and has no index.**
   - Input: `t (k text collate rtrim, a)` has 400 rows, with the keys "k0" to "k399". Update `a` in the first 100, by `k`, with each key padded with spaces to ten characters, as in a fixed-width file.
   - Right: 100 rows change, as they do one record at a time. README.md says that an update's key may be any columns.
   - Seen: no row changes. With 80 records, all 80 do, and with 90, none does. With an index on `k`, it's right. This looks like a fault of SQLite's that the statement runs into, and I had no other version to try.
3. **On Postgres, an update of a partitioned table can take 30 times as long as sending each record by itself.**
   - Input: `t (k int primary key, a int, v int)` has 365,000 rows, in 365 partitions by range of `k`. Make 20,000 updates of `a`, where every fourth is for one busy row and the rest are for random rows, with no options.
   - Right: a few seconds at most. Plain single-row updates take 2.6 s. The same records take 0.6 s as upserts, and 1.1 s as updates if there are no partitions.
   - Seen: 5,000 statements, which take 88 s. The table ends right. With 36 partitions they take 5 s. `leave_out_needless` avoids it here, but that replaces nothing under a version, or where each record gives an `:add` column.
4. **Through server/db, an update can't write an `:interval` or a `:time` to a `time` column.**
   - Input: `c (k int primary key, a time)`, and the record (k: 1, a: `:interval(90m)`), sent by README.md's `send`.
   - Right: 01:30:00, which the plans for an insert and an upsert store, and so does a plain update. README.md's list of what to avoid in an update doesn't have this.
   - Seen: Postgres refuses the statement, with "VALUES types time without time zone and interval cannot be matched". A `:time` and a `:null_of(:interval)` are refused too, as is a `:time` for `timetz`. A `:text` works.
5. **On Postgres, a version that's an array whose indexes start at 0 is newer than itself in an update.** Few users will have one.
   - Input: the `int[]` version is `[0:0]={1}`, and `a` is 0. With `:add`, update `a` by 1, 10, 100 and 1,000, with the versions `[0:0]={1}`, `[0:0]={2}`, `[0:0]={2}` and `[0:0]={1}`.
   - Right: 10, as an upsert gives, since only the second is newer.
   - Seen: 111.

### Known gaps that could hurt, for the owner to decide

Each was seen.
- **Passing a unique value from one row to another can fail, or delete a row.** README.md says that writes to different keys may change order, but only warns about rows that refer to each other. On SQLite, `t (k integer primary key, e unique)` holds (1, a) and (2, b). Updating (2, c) and then (1, b) fails, though it works one record at a time. With `unique on conflict replace`, row 2 is deleted, with no error. On Postgres such a load failed when its records had different columns.
- **README.md's `send` returns before the statement has run.** `tx.execute` only queues it, so a statement that broke a check failed at the commit. A program that "sends the statement here, and then acknowledges both lists" acknowledges rows that are never written. README.md doesn't say to wait for the commit.
- **On Postgres, a NaN version freezes its row, with no error.** It isn't refused as a null is, and a `float8` column finds it greater than any number, so a later version 9 was ignored.
- **Through server/db, a float in one record lets another's bad text be rounded.** In an update of an integer column, "0.1" is stored as 0 beside a `:float`, a `:decimal` or a `:null_of(:real)`. Alone it's refused. README.md only warns of such mixing for times.
