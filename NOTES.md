# Notes

## Open questions
None.

## What must always hold
1. Each of my records is listed exactly once: by the statement that holds it, by the one that holds the record that replaces it, or as too large. It's too large just when it wouldn't fit in a statement by itself.
2. No statement has more parameters or more bytes than I allowed.
3. Two writes to keys that count as the same are never in the same statement, and the earlier one's statement comes first. If two other records of a statement would change one row, Postgres refuses it.
4. A column that I left out of a record is never written for it, as a null or as anything else.
5. Each value goes to its own record's row and column, and never into the SQL's text. How it's read doesn't depend on which records share its statement.
6. If I leave a record's key to the database, it's written after all the records that give theirs, so none of them can overwrite it. On SQLite, a NaN key is as safe as a null one.
7. Each row ends as if its key's records had been run one at a time, in order, under my rules, whether or not some were replaced. So a record that's skipped or isn't newer changes nothing, and a kept column never changes in an existing row. If I give a row's key in forms that don't count as the same, an earlier write may win.
8. A record is only replaced if I ask for that, and only by one later record for the same row, which is sent, and overwrites every column that it gives. Records are never merged.
9. Records that have the same columns and kinds of value share statements, whatever their keys look like.
10. A new program can add the package as README.md says, even with nothing cached. That takes no extra flag, grant or step, and nothing fails or is reported as not proved.

## Other rules
- A record goes in the first statement that has its columns, has room, and comes after the last write to its key. In an update on Postgres, it also has to have the record's kinds of value. Records with no key only share statements with each other. So the same input always gives the same plan.
- In an update on Postgres, a plain null counts as the first kind of value that its column has, among the records that are sent with the same columns.
- Names are always quoted, so a dot in a table's name is part of that name, and the schema has a field of its own. On Postgres a name's case counts. SQLite ignores the case of ASCII letters, so there they're written in lower case.
- An inserted record with no columns gets a `default values` statement to itself.
- On SQLite, a row whose key a trigger changes before an update with add, fill, greatest or least reaches it keeps its values.
- On SQLite, keys that have a null are never repeats of each other.
- A whole float that fits in an Int counts as the same key as both its exact value and the rounded number that it's printed as, since a driver may send either.
- If a write is too large, later writes to its key go ahead. With skip, the first of those wins.
- The table is checked first, then the rules, then whether an insert asks to leave out needless records, and then each record. So the first three are refused even if there are no records.
- The same rule twice for a column counts as two rules.
- For greatest and least, a tie leaves the stored value, as with "a" and "A" in a column that ignores case.
- A version counts as something to update, so an update of only the key, kept columns and the version is accepted.
- A version is compared as its column would store it, so one that a Postgres column rounds to the stored value isn't newer. For that, an update with a version reads the whole row, and needs the right to select all of its columns.
