# Notes

## Open questions
None.

## What must always hold
1. Each of my records is in exactly one statement, or is replaced, or I'm told that it's too large. I'm told that just when it wouldn't fit in a statement by itself.
2. No statement has more parameters or more bytes than I allowed.
3. Two writes to keys that count as the same are never in the same statement, and the earlier one's statement comes first.
4. A column that I left out of a record is never written for it, as a null or as anything else.
5. Each value goes to its own record's row and column, and never into the SQL's text.
6. If I leave a record's key to the database, it's written after all the records that give theirs, so none of them can overwrite it.
7. A record that's skipped or isn't newer changes nothing, and a kept column never changes in an existing row.
8. Each row ends as if its key's records had been run one at a time, in order, under my rules, whether or not some were replaced. If I give a row's key in forms that don't count as the same, an earlier write may win.
9. If I give no rules, my program needs no edit, and gets the plans that it would if there were no such thing.
10. A new program can add the package as README.md says, with no extra flag, grant or step, no failure, and nothing reported as not proved.
11. If I don't ask to leave out needless records, my program needs no edit, nothing is replaced, and I get the plans that I would if there were no such option.
12. A record is only replaced by one later record for the same row, which is sent, and overwrites every column that it gives. Records are never merged.
13. A replaced record is listed once, by the statement that holds the record that replaces it.
14. On SQLite, a NaN key is as safe as a null one.
15. How a record's values are read doesn't depend on which records share its statement.
16. Postgres refuses a statement in which two records would change one row.
17. Records that have the same columns and kinds of value share statements, whatever their keys look like.

## Other rules
- A record goes in the first statement that has its columns, has room, and comes after the last write to its key. Records with no key only share statements with each other. So the same input always gives the same plan.
- In an update on Postgres, a statement also has to have the record's kinds of value. A plain null counts as the first kind that its column has, among the records that are sent with the same columns.
- A statement lists its columns by name, whatever order the record gave them in.
- Names are always quoted. On Postgres their case counts. SQLite ignores the case of ASCII letters, so there they're written in lower case.
- A dot in a table's name is part of that name. The schema has a field of its own.
- An upsert of just the key adds the row if it's missing, and otherwise does nothing.
- An inserted record with no columns gets a `default values` statement to itself.
- On SQLite, a row whose key a trigger changes before an update with add, fill, greatest or least reaches it keeps its values.
- Keys that have a null are repeats of each other on Postgres, where an index may say `nulls not distinct`. On SQLite they never are.
- A whole float that fits in an Int counts as the same key as both its exact value and the rounded number that it's printed as, since a driver may send either.
- If a write is too large, later writes to its key go ahead. With skip, the first of those wins.
- Rules are checked before any record is, so bad ones are refused even if there are no records. The same rule twice for a column counts as two rules.
- For greatest and least, a tie leaves the stored value, as with "a" and "A" in a column that ignores case.
- A version counts as something to update, so an update of only the key, kept columns and the version is accepted.
- A version is compared as its column would store it, so one that a Postgres column rounds to the stored value isn't newer. For that, an update with a version reads the whole row, and needs the right to select all of its columns.
- An insert that asks to leave out needless records is refused after its table and rules are checked, and before any record is.
