import /tests/helpers { roomy }

fn row(key: Str?, group: Size = 0, bytes: Size = 1) -> Row {
  Row { group, key, cost: Cost { parameters: group + 1, base_bytes: group + 2, bytes } }
}

fn batches(rows: [Row], limits: Limits = roomy) -> List<List<Size>> {
  pack(rows, limits).batches.map(batch => batch.rows)
}

expect batches([]) == []

test "rows of a group are gathered, wherever they are" {
  expect batches([row("a"), row("b", 1), row("c"), row("d", 1), row("e")]) == [[0, 2, 4], [1, 3]]
}

test "rows with no key are gathered too, after all the others" {
  expect batches([row("a"), row("b", 1), row("c"), row(none, 1), row(none)])
    == [[0, 2], [1], [3], [4]]
  expect batches([row(none), row("a"), row(none), row("a")]) == [[1], [3], [0, 2]]
}

test "a write doesn't go back past an earlier one to its key, to join its group" {
  expect batches([row("a"), row("b", 1), row("b"), row("c")]) == [[0, 3], [1], [2]]
}

test "repeats that are side by side need only a batch for each round" {
  expect batches(["a", "a", "b", "b", "c", "c"].map(key => row(key))) == [[0, 2, 4], [1, 3, 5]]
}

test "a batch may reach each limit exactly" {
  rows = [row("a"), row("b"), row("c")]
  expect batches(rows, Limits { ..roomy, max_parameters: 2 }) == [[0, 1], [2]]
  expect batches(rows, Limits { ..roomy, max_bytes: 4 }) == [[0, 1], [2]]
  expect batches(rows, Limits { max_parameters: 1, max_bytes: 3 }) == [[0], [1], [2]]
  expect pack(rows, Limits { max_parameters: 1, max_bytes: 2 }).too_large == [0, 1, 2]
  expect pack(rows, Limits { max_parameters: 0, max_bytes: 3 }).too_large == [0, 1, 2]
}

fn is_within(rows: [Row], numbers: [Size], limits: Limits) -> Bool {
  numbers.sum(n => rows[n].cost.parameters) <= limits.max_parameters
    and rows[numbers[0]].cost.base_bytes + numbers.sum(n => rows[n].cost.bytes) <= limits.max_bytes
}

// The plain version tries every batch for every row, and keeps no index or total.
fn plain_pack(rows: [Row], limits: Limits) -> (List<List<Size>>, List<Size>) {
  var packed = List<List<Size>>(), too_large = List<Size>()
  for number in List.filled_by(rows.size, n => Size(n)).sorted_by(n => rows[n].key is none) {
    next = rows[number]
    var chosen: Size? = none
    for at, batch in reverse packed {
      if next.key is none and rows[batch[0]].key is not none { break }
      if next.key is not none and batch.any(n => rows[n].key == next.key) { break }
      if rows[batch[0]].group == next.group and is_within(rows, batch + [number], limits) {
        chosen = at
      }
    }

    if chosen is some(at) {
      packed[at].push(number)
    } else if is_within(rows, [number], limits) {
      packed.push([number])
    } else {
      too_large.push(number)
    }
  }

  (packed, too_large.sorted())
}

type Few = Int where 0 <= it <= 2
type Amount = Int where 1 <= it <= 12

test "it packs as the plain version does" (drawn: List<(Few?, Few, Amount)>) {
  rows =
    drawn.map(((key, group, bytes)) => Row { ..row(none, group, bytes), key: key.map(n => "{n}") })
  for max_parameters in [2, 3, 7, 100] {
    for max_bytes in [9, 16, 40, 1000] {
      limits = Limits { max_parameters, max_bytes }
      expect (batches(rows, limits), pack(rows, limits).too_large) == plain_pack(rows, limits)
    }
  }
}
