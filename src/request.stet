// What the caller asks to have done, and to which table, just as it gave them.

pub type Dialect = postgres | sqlite
pub type Action = insert | upsert | update

// The table to write to. `key` names the columns that identify a row. For an upsert, they have to
// be its primary key or have a unique index. An insert may have no key, as when the database makes
// the ids, and its records then have no order to keep.
pub data Table { dialect: Dialect, schema: Text? = none, name: Text, key: List<Text> }

// What a column of an existing row becomes, if the record gives that column. For the last three, if
// either value is null, the other is the result.
pub type Rule =
  | keep      // The stored value, even if it's null.
  | fill      // The stored value, or the given one if that's null.
  | add       // Their sum.
  | greatest  // The greater, as the column compares them.
  | least     // The lesser.

// A new row is written in the same way whatever these say. A column that isn't in `columns` is
// overwritten. If `version` names a column, an existing row only changes if the record's value
// there is greater, or the row's is null. With `skip`, an upsert leaves existing rows alone.
pub data Rules { columns: List<(Text, Rule)> = [], version: Text? = none, skip: Bool = false }
