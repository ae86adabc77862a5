// The limits, plans and records that several files of tests use.
import bulkwrite { Action, Column, Dialect, Limits, Options, Plan, Rules, Table, Value }

// These are the limits in README.md's examples.
pub const roomy = Limits { max_parameters: 65_535, max_bytes: 4_000_000 }

// Plans records that are their own lists of columns. Unless `key` is given, it's the first column
// of the first record, or `id` if there are no records.
pub fn planned(
  action: Action,
  dialect: Dialect,
  records: [List<Column>],
  existing: Rules = Rules {},
  limits: Limits = roomy,
  leave_out_needless: Bool = false,
  table_name: Str = "t",
  key: List<Text>? = none,
) -> Plan {
  first_column: Text = if records.is_empty() { "id" } else { records[0][0].0 }
  target = Table { dialect, name: table_name, key: key else [first_column] }
  options = Options { existing, leave_out_needless }
  bulkwrite.plan_with_options(action, target, records, record => record, limits, options)
}

pub fn rows_of(plan: Plan) -> List<List<Size>> { plan.statements_that_fit.map(made => made.rows) }

// A record that sets one column, for a table whose key is `k`.
pub fn setting(k: Value, value: Value, column: Str = "a") -> List<Column> {
  [("k", k), (column, value)]
}

// The rest are for a table whose key is `id`.
pub fn named(id: Int, name: Str, others: List<Column> = []) -> List<Column> {
  given: List<Column> = [("id", :int(id)), ("name", :text(name))]
  given + others
}

pub fn member(id: Int, name: Str, created: Int) -> List<Column> {
  named(id, name, [("created", :int(created))])
}

pub fn members() -> List<List<Column>> {
  [member(1, "Anna", 2027), member(2, "Bo", 2027), member(2, "Bob", 2028)]
}
