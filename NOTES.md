# Notes

## Open questions
- **Which databases?** The spec names none. The package writes SQL for Postgres and SQLite.
- **May writes to different keys change order?** Grouping needs that, so they may. It matters if a row refers to another in the same load, or takes over its value in a second unique column.
- **If a write is too large, do later writes to its key go ahead?** They do, since the spec has every other record land. The caller learns of it before anything is sent.
- **Should an upsert be able to omit a `not null` column of a row that exists?** Today the database refuses the statement, and changes nothing. Allowing it would take an update and then an insert, which puts a record in two statements and isn't safe beside other writers.
- **Should the caller be able to say which keys are equal, or what the columns' types are?** The package goes by the values alone, so it misses keys that only the column finds equal, and on Postgres one record's type can change how another's is read in an update. README.md lists the cases. Nor can it tell that an omitted key column's default equals another record's key, or that a driver sends a NaN key to SQLite as a null. The alternative is a key function, or column types, in `Table`.
- **Should null keys share a statement on Postgres?** They don't, since an index may say `nulls not distinct`, so 50,000 records with a null key take 50,000 statements. The alternative is an option in `Table`.

## What must always hold
1. Each of my records is in exactly one statement, or I'm told that it's too large. I'm only told that if it wouldn't fit in a statement by itself.
2. No statement has more parameters or more bytes than I allowed.
3. Two writes to one key are never in the same statement, and the earlier one's statement comes first.
4. A column that I left out of a record is never written for it, as a null or as anything else.
5. Each value goes to its own record's row and column, and never into the SQL's text.
6. If I leave a record's key to the database, it's written after all the records that give theirs, so none of them can overwrite it.

## Other rules
- A record goes in the first statement that has its columns, has room, and comes after the last write to its key. Records with no key only share statements with each other. So the same input always gives the same plan.
- A statement lists its columns by name, whatever order the record gave them in.
- Names are always quoted. On Postgres their case counts. SQLite ignores the case of ASCII letters, so there they're written in lower case.
- A dot in a table's name is part of that name. The schema has a field of its own.
- An upsert of just the key adds the row if it's missing, and otherwise does nothing.
- An inserted record with no columns gets a `default values` statement to itself.
- Keys that have a null are repeats of each other on Postgres, where an index may say `nulls not distinct`. On SQLite they never are.
- A whole float that fits in an Int counts as the same key as both its exact value and the rounded number that it's printed as, since a driver may send either.
