# Reviews

## 2027-01-07, at d6f2659

Tried, on SQLite 3.40.1 and Postgres 15:
- 6,000 random upserts and updates on SQLite, with and without `leave_out_needless`, against running one record at a time. They mixed column types, collations, spellings of keys, rules, versions, skips and records that are too large. Every table matched.
- On Postgres: keys in domains, `char(n)` and a collation that ignores case, a leap second, large numbers beside floats, and rules on `json` and `jsonb`. All were right.
- Random values of every kind as keys, with no panic. Planning times for up to four million records, and SQLite's time for updates of up to 65,000 rows.

### Bugs, worst first

1. **On SQLite, a record whose key is NaN can be lost with no error.**
   - Input: the empty table `t (k integer primary key, v)`, with the key `k`. Upsert (`:float` NaN, "new") and then (`:float(1.0)`, "one"). A data frame gives ids like these when some are missing.
   - Right: (1, one) and (2, new), as with `:null` in place of the NaN, or else a refusal. SQLite takes a NaN for a null and makes the id. By rule 6 in NOTES.md, such a record is written last, so that nothing overwrites it.
   - Seen: one statement, with rows [0, 1]. The table ends as just (1, one). As an insert, the statement fails with "UNIQUE constraint failed".
2. **On SQLite, an update of about 32,560 to 32,790 rows in one statement takes 500 times as long.**
   - Input: `t (k integer primary key, a)` has 50,000 rows. Update `a` in each, by `k`, with the limits of README.md's examples: 65,535 parameters and 4,000,000 bytes. Debian's SQLite takes 250,000 parameters, so those are allowed.
   - Right: well under a second. With a limit of 32,766 parameters it takes 0.13 s.
   - Seen: statements of 32,767 and 17,233 rows, which take 65 s. The table ends right. For the first, SQLite scans the whole table for each row, so a larger table takes longer still. Statements of 20,000 and 40,000 rows are fast, and so was every size tried under the default limit.
3. **Leaving out needless records takes quadratic time for a busy row that has just two sets of columns.**
   - Input: upserts to id 1 that alternate between (id, visits) and (id, name), with `:add` for `visits` and `leave_out_needless: true`.
   - Right: about the time without the option. README.md says that it changes little "unless thousands of one row's records all give different columns".
   - Seen: 6 s for a million records, 20 s for two million and 74 s for four million. Without the option they take 1.3 s, 3 s and 5 s. At 50,000 it doesn't show.

### Known gaps that could hurt, for the owner to decide

README.md warns of each kind, and each was seen. The first four give no error.
- **An update loses a write if the column finds two keys equal and the plan doesn't.** On Postgres, with a `date` key, adding 1 at `2027-01-07T09:00:00Z` and 2 at `2027-01-07T10:00:00Z` adds just 1. With a `timestamptz` key, a write to `…00.123456789Z` beats a later one to `…00.123457Z`, though both are RFC 3339.
- **Through server/db, one record changes how an update reads another's text.** Beside a `:time`, "2027-01-07T10:00:00+02:00" is stored in a `timestamp` as 08:00, and alone as 10:00. A `:null_of(:time)` does that too, which README.md doesn't say. In a `date` key, "2027-01-07T10:00:00Z" beside a `:time` matches no row, so that write is lost.
- **A version that's a time in a text column can keep the older record.** On SQLite, `10:00:00+02:00` beats the later `09:00:00Z`.
- **A version of 2^53 + 1 in a SQLite `real` column is always newer than itself,** so running an update twice adds twice.
- **The option can make a good load fail on a constraint.** With `v text unique default ''`, and '' in another row, upsert a new id with (v: a), then (w: 5), then (v: b). The first is left out, so the second adds the row with the default, and Postgres refuses it. README.md speaks of an older value, but not of a default. Likewise, with `check (v <= w)` and a row of (v: 0, w: 1), the writes (w: 10), (v: 5), (w: 11) fail.
