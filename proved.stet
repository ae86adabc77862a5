// A generic function's claims are only proved for the types and closures that the package gives it.
// Here each record is its own list of columns, so `plan` is proved for whatever a caller's function
// may return.
import ./bulkwrite { Action, Column, Limits, Options, Plan, Rules, Table }

pub fn plan_any_columns(
  action: Action,
  target: Table,
  records: [List<Column>],
  limits: Limits,
) -> Plan {
  bulkwrite.plan(action, target, records, record => record, limits)
}

pub data Unreadable {}

// Here the caller's function fails for any record that's none.
pub fn plan_or_fail(
  action: Action,
  target: Table,
  records: [List<Column>?],
  limits: Limits,
) -> Plan {
  bulkwrite.plan(action, target, records, record => record else fail Unreadable {}, limits)
}

pub fn plan_any_rules(
  action: Action,
  target: Table,
  records: [List<Column>?],
  limits: Limits,
  existing: Rules,
) -> Plan {
  bulkwrite.plan_with_rules(
    action,
    target,
    records,
    record => record else fail Unreadable {},
    limits,
    existing,
  )
}

pub fn plan_any_options(
  action: Action,
  target: Table,
  records: [List<Column>?],
  limits: Limits,
  options: Options,
) -> Plan {
  bulkwrite.plan_with_options(
    action,
    target,
    records,
    record => record else fail Unreadable {},
    limits,
    options,
  )
}
