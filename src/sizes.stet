// Counts the bytes that rows add to a statement. Drivers differ, so it errs on the large side.
import sql { Value }

const parentheses_bytes = 2

// A placeholder and its comma, and the type, format and length that are sent with its value.
const parameter_bytes = 20

// A Bool, a number, a time or an interval, whether it's sent as text or in binary.
const scalar_bytes = 32

pub fn of_row(values: [Value]) -> Size {
  parentheses_bytes + parameter_bytes * values.size + values.sum(value => of_value(value))
}

pub fn of_value(value: Value) -> Size {
  match value {
    :null | :null_of(_) => 0
    :text(text) | :decimal(text) => text.size
    :bytes(bytes) => bytes.size
    :bool(_) | :int(_) | :float(_) | :time(_) | :interval(_) => scalar_bytes
  }
}
