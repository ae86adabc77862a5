test "keys that some type finds equal share a lane, and other plain keys don't" {
  id = "123e4567-e89b-12d3-a456-4266141740ff"
  lanes: List<List<Value>> = [
    [:int(7), :text("007"), :float(7.0), :decimal("7"), :bytes(['7'])],
    [:int(-7)],
    [:int(16_777_215)],
    [:int(16_777_216), :int(16_777_217)],
    [
      :text(id),
      :text(id.replace("-", "").upper_ascii()),
      :bytes(codec.from_hex(id.replace("-", "")) else []),
    ],
    [:text("00000000-0000-0000-0000-000000000001")],
    [:text("507f1f77bcf86cd799439011")],
    [:text("SKU-17"), :text("sku_017"), :bytes(copy "sku17".bytes)],
    [:text("SKU-18")],
    [:text("may@example.org")],
    [:text("Mayfair")],
  ]

  for i, first in lanes {
    for j, second in lanes {
      expect first.all(
        a => of_value(a) is not none and second.all(b => (of_value(a) == of_value(b)) == (i == j))
      )
    }
  }
}

test "a key that could be in one of many forms has no lane" {
  texts = [
    "",
    "2027-01-07",
    "Jan-07-2027",
    "P1D",
    "yes",
    "1.0",
    "1e3",
    "a b",
    "é",
    "[1]",
    "1".repeat(32),
  ]
  others: List<Value> = [:float(0.5), :bool(true), :time(Moment.epoch()), :interval(1h)]
  for value in texts.map(text => Value.text(text)) + others { expect of_value(value) is none }
}
