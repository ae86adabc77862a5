// The rules in SPEC.md and NOTES.md, in terms of what the caller gives and gets. They're only for
// claims, and don't call the code that they judge.
import sql { Value }
import ./input { Column }
import ./statements { Statement }
import ./template { Dialect, Table }

// The name as the database takes it. SQLite ignores the case of ASCII letters.
pub spec fn spelled(dialect: Dialect, name: Str) -> [u8] {
  if dialect == :sqlite { name.lower_ascii() } else { name }
}

// `names` and `values` have each of the given columns with its own value, and nothing else.
pub spec fn is_just(dialect: Dialect, given: [Column], names: [Text], values: [Value]) -> Bool {
  names.size == given.size
    and values.size == given.size
    and (every i, a in names {
      every j, b in names { i == j or a != b }
    })
    and (every column in given {
      any at, name in names {
        name == spelled(dialect, column.0) and identical(values[at], column.1)
      }
    })
    and (every at, name in names {
      any column in given {
        name == spelled(dialect, column.0) and identical(values[at], column.1)
      }
    })
}

// The statement's values for the record that's at `place` among its rows.
pub spec fn values_at(made: Statement, place: Int) -> [Value] {
  from = place * made.columns.size
  to = from + made.columns.size
  if 0 <= from <= to <= made.values.size { made.values[from..to] } else { [] }
}
