// Decides which keys count as the same.
//
// A database compares keys by its columns' types and collations, which aren't known here. Taking
// two keys for one only costs a statement, while taking one key for two could reorder its writes.
// So spellings that common column types find equal, such as 7 and "7.0", or one time in two zones,
// count as one key.
import codec
import sql { Value }
import time
import unicode
import uuid

// A float that has no more digits than this is printed exactly.
const exact_float_digits = 15

// Returns a text that's equal for keys that count as the same. It's never sent to the database.
pub fn of_key(values: [Value]) -> Text { values.map(value => of_value(value)).join("\0") }

fn of_value(value: Value) -> Text {
  match value {
    :null | :null_of(_) => "null"
    :bool(flag) => of_int(Int(flag))
    :int(number) => of_int(number)
    :float(number) => of_text("{number}")
    :text(text) | :decimal(text) => of_text(text)
    :bytes(bytes) => codec.hex(bytes)
    :time(moment) => of_text("{moment}")
    :interval(span) => sql.interval_text(span)
  }
}

fn of_int(number: Int) -> Text { of_text("{number}") }

fn of_text(text: Str) -> Text {
  folded = without_case(text)
  if folded.strip_prefix(`\x`) is some(hex) { return hex }
  if time.parse(folded) is some(moment) { return "{moment}" }

  // A UUID's digits may be a number too, so they go on to be read as one.
  plain = if uuid.parse_any_form(folded) is some(id) {
    codec.hex(id.bytes())
  } else {
    of_word(folded)
  }

  numeral = of_numeral(plain) else return plain
  as_printed_float(numeral) else numeral
}

// `name_key` keeps Turkish's ı apart from I, and folds İ to an i and a combining dot.
fn without_case(text: Str) -> Text {
  unicode.name_key(text).replace("ı", "i").replace("\u{307}", "")
}

fn of_word(word: Str) -> Text {
  match word {
    "true" | "t" => "1"
    "false" | "f" => "0"
    "inf" | "+inf" | "+infinity" => "infinity"
    "-inf" => "-infinity"
    else => word
  }
}

// A large whole float is printed with its last digits rounded, and a driver may send either that or
// its exact value. So the exact value counts as the printed one. Returns none for any other number.
fn as_printed_float(numeral: Str) -> Text? {
  if numeral.size <= exact_float_digits { return none }

  nearest = try numeral.to_float()
  if of_numeral("{try nearest.to_int()}") != numeral { return none }
  of_numeral("{nearest}")
}

// Writes a decimal number as its significant digits and a power of ten, so "-01.50" is "-15e-1".
// Returns none for any other text.
fn of_numeral(text: Str) -> Text? {
  sign = if text.starts_with("-") { "-" } else { "" }
  (mantissa, exponent) = (text.strip_prefix("-") else text.trim_prefix("+")).cut('e')
  (whole, fraction) = mantissa.cut('.')
  digits = whole + (fraction else "")
  if digits.is_empty() or not digits.bytes.all(byte => byte.is_digit()) { return none }

  power = try (exponent else "0").to_int()
  last = digits.bytes.find_last_where(byte => byte != '0') else return "0"
  "{sign}{digits.trim_chars("0")}e{i128(power) + whole.size - last - 1}"
}
