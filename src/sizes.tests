import sql

test "a value's size is in bytes, and a null has none" {
  values: List<Value> = [:null, :null_of(:int), :text("Zoë"), :decimal("-1.50"), :bytes([0, 255])]
  expect values.map(of_value) == [0, 0, 4, 5, 2]
}

test "any other value's size covers its text" (whole: Int, real: F64, at: Moment, span: Duration) {
  expect of_value(:bool(false)) >= "false".size
  expect of_value(:int(whole)) >= "{whole}".size and of_value(:float(real)) >= "{real}".size
  expect of_value(:interval(span)) >= sql.interval_text(span).size
  if sql.time_text(at) is some(text) { expect of_value(:time(at)) >= text.size }
}
