// Counts the bytes that rows add to a statement. Drivers differ, so it errs on the large side.
import sql { Value }
import ./specs/promises

// The comma and space between rows.
const separator_bytes = 2

// A placeholder and its punctuation, and the type, format and length that are sent with its value.
const parameter_bytes = 24

// A Bool, a number, a time or an interval, whether it's sent as text or in binary.
const scalar_bytes = 32

pub fn of_row(values: [Value]) -> Size {
  claim result == promises.row_bytes(values)

  var bytes: Size = separator_bytes
  for value in values { bytes = add(add(bytes, parameter_bytes), of_value(value)) }

  bytes
}

pub fn add(a: Size, b: Size) -> Size {
  Size.of(a + b) else panic("a record that's in memory has less than 64 PiB")
}

fn of_value(value: Value) -> Size {
  claim result == promises.value_bytes(value)

  match value {
    :null | :null_of(_) => 0
    :text(text) | :decimal(text) => text.size
    :bytes(bytes) => bytes.size
    :bool(_) | :int(_) | :float(_) | :time(_) | :interval(_) => scalar_bytes
  }
}
