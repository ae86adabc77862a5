// A plain model of the rules for existing rows, which writes one record at a time. Its table has an
// id and three integer columns that default to 5.
import bulkwrite { Action, Rule, Rules }

pub const names: List<Text> = ["column1", "given", "target"]

// The columns of a row or a record, apart from its id.
pub type Cells = Map<Text, Int?>

pub fn write(edit rows: Map<Int, Cells>, action: Action, existing: Rules, id: Int, record: Cells) {
  edit row = rows.get(id) else {
    if action == :upsert {
      rows[id] = Map.of(names, name => (name, record.get(name) else some(5)))
    }

    return
  }

  if existing.skip or is_too_old(existing, row, record) { return }

  for name, given in record {
    rule = existing.columns.first_where(column => column.0 == name).map(column => column.1)
    row[name] = if rule is some(chosen) { merged(chosen, row[name], given) } else { given }
  }
}

pub fn is_too_old(existing: Rules, row: Cells, record: Cells) -> Bool {
  existing.version is some(name)
    and row[name] is some(stored)
    and record[name] is some(given)
    and given <= stored
}

fn merged(rule: Rule, stored: Int?, given: Int?) -> Int? {
  if rule == :keep { return stored }

  a = stored else return given
  b = given else return stored
  match rule {
    :keep | :fill => a
    :add => a + b
    :greatest => max(a, b)
    :least => min(a, b)
  }
}
