import uuid { Uuid }

test "the spellings of a key count as one, and other keys don't" {
  spellings: List<List<Value>> = [
    [:int(70), :float(70.0), :decimal("70.00"), :text("070"), :text(" +.7E2 "), :text("70.")],
    [:int(-70), :float(-70.0), :decimal("-70.0")],
    [:int(7), :text("700e-2")],
    [:float(0.07), :decimal("0.070")],
    [:int(0), :float(-0.0), :decimal("-0.00"), :bool(false), :text("False"), :text("f")],
    [:int(1), :bool(true), :text("TRUE"), :text("t")],
    [:int(1 << 60), :float(1152921504606846976.0)],
    [:int((1 << 60) + 1)],
    [:float(106923238089316368.0), :int(106923238089316368), :text("106923238089316370")],
    [:int(106923238089316369)],
    [:int(Int.min_value()), :text("-9223372036854775808")],
    [:text("10e9223372036854775807")],
    [:float(0.0 / 0.0), :decimal("NaN")],
    [:float(F64.infinity()), :text("inf"), :text("+Inf"), :text("+Infinity")],
    [:float(-F64.infinity()), :text("-inf")],
    [:text("Émile@Example.org"), :text("émile@example.org  ")],
    [:text("emile@example.org")],
    [:text("")],
    [:text("-")],
    [:bytes([0x41])],
    [:bytes([0x61])],
    [:bytes([0x00, 0x61])],
    [:null, :null_of(:int)],
    [:time(Moment.epoch())],
    [:time(Moment.epoch() + 1us)],
    [:interval(1h), :interval(60m)],
    [:interval(-1h)],
    [:interval(1h + 1us)],
  ]

  for i, first in spellings {
    for j, second in spellings {
      expect first.all(a => second.all(b => (of_key([a]) == of_key([b])) == (i == j)))
    }
  }
}

test "each part of a key counts, in its place" {
  expect of_key([:text("ab"), :text("c")]) != of_key([:text("a"), :text("bc")])
  expect of_key([:int(1), :int(2)]) != of_key([:int(2), :int(1)])
  expect of_key([:int(1), :text("A")]) == of_key([:text("1"), :text("a")])
}

fn is_float_printed_as(exact: Int, printed: Int) -> Bool {
  F64(exact).to_int() == exact and "{F64(exact)}" == "{printed}"
}

test "whole numbers are the same key only if they're equal, or are one float" (a: Int, b: Int) {
  is_one_float = is_float_printed_as(a, b) or is_float_printed_as(b, a)
  expect (of_key([:int(a)]) == of_key([:decimal("{b}.0")])) == (a == b or is_one_float)
  expect of_key([:int(a)]) == of_key([:text("{a}0e-1")])
}

test "times and intervals are the same key only if they're equal" (
  a: Moment,
  b: Moment,
  c: Duration,
  d: Duration,
) {
  expect (of_key([:time(a)]) == of_key([:time(b)])) == (a == b)
  expect (of_key([:interval(c)]) == of_key([:interval(d)])) == (c == d)
}

test "a microsecond makes another key" (at: Moment, span: Duration) {
  // At the end of its range a time is clamped, and so stays the same.
  expect (of_key([:time(at)]) == of_key([:time(at + 1us)])) == (at == at + 1us)
  expect (of_key([:interval(span)]) == of_key([:interval(span + 1us)])) == (span == span + 1us)
}

test "bytes and floats are the same key only if they're equal" (
  a: List<u8>,
  b: List<u8>,
  x: F64,
  y: F64,
) {
  expect (of_key([:bytes(a)]) == of_key([:bytes(b)])) == (a == b)
  expect (of_key([:float(x)]) == of_key([:float(y)])) == (x == y or (x.is_nan() and y.is_nan()))
}

// A driver may send any of these as its text, so the database can't tell the two apart.
test "a value is the same key as its own text" (whole: Int, real: F64, at: Moment) {
  expect of_key([:int(whole)]) == of_key([:text("{whole}")])
  expect of_key([:float(real)]) == of_key([:text("{real}")])
  expect of_key([:time(at)]) == of_key([:text("{at}")])
}

test "a whole float is the same key as its exact value" (near: Int) {
  exact = F64(near).to_int() else return
  expect of_key([:float(F64(near))]) == of_key([:int(exact)])
}

test "case and spaces at the ends never make another key" (text: Text) {
  expect of_key([:text(" {text.upper_ascii()} ")]) == of_key([:text(text)])
}

// Postgres lowers İ to i, so a citext column finds these equal.
expect of_key([:text("İPEK")]) == of_key([:text("ipek")])

test "every letter is the same key in either case" {
  for code in 0..=0x10ffff {
    letter = Char.of(u32(code)) else continue
    for other in [unicode.lower_char(letter), unicode.upper_char(letter)] {
      if other != letter {
        expect of_key([:text("a{letter}z")]) == of_key([:text("a{other}z")])
      }
    }
  }
}

type OffsetMinutes = Int where -900 <= it <= 900

test "a time is the same key in any zone" (at: Moment, minutes: OffsetMinutes) {
  // RFC 3339 only has the years 0 to 9999.
  if sql.time_text(at) is none { return }
  local = sql.time_text(at + 1m * minutes) else return
  sign = if minutes < 0 { "-" } else { "+" }
  offset = "{sign}{(minutes.abs() / 60).zero_pad(2)}:{(minutes.abs() % 60).zero_pad(2)}"
  written = time.format(at + 1m * minutes).replace("Z", offset)
  expect of_key([:text(written)]) == of_key([:time(at)])
  expect (of_key([:text(local)]) == of_key([:time(at)])) == (minutes == 0)
}

test "a UUID is the same key in any form" (id: Uuid) {
  digits = codec.hex(id.bytes())
  for written in [digits, digits.upper_ascii(), "\{{id}}"] {
    expect of_key([:text(written)]) == of_key([:text("{id}")])
  }

  // Digits such as 0e1 and 0e2 could also be one number.
  if of_numeral(digits) is not none { return }
  next = Uuid { ..id, low: id.low +% 1 }
  expect of_key([:text("{next}")]) != of_key([:text("{id}")])
}
