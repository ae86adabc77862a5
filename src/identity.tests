test "the spellings of a key count as one, and other keys don't" {
  spellings: List<List<Value>> = [
    [:int(70), :float(70.0), :decimal("70.00"), :text("070"), :text(" +.7E2 "), :text("70.")],
    [:int(-70), :float(-70.0), :decimal("-70.0")],
    [:int(7), :text("700e-2")],
    [:float(0.07), :decimal("0.070")],
    [:int(0), :float(-0.0), :decimal("-0.00"), :bool(false)],
    [:int(1), :bool(true)],
    [:int(1 << 60), :float(1152921504606846976.0)],
    [:int((1 << 60) + 1)],
    [:int(Int.min_value()), :text("-9223372036854775808")],
    [:text("10e9223372036854775807")],
    [:float(0.0 / 0.0), :decimal("NaN")],
    [:text("Émile@Example.org"), :text("émile@example.org  ")],
    [:text("emile@example.org")],
    [:text("")],
    [:text("-")],
    [:bytes([0x41])],
    [:bytes([0x61])],
    [:null, :null_of(:int)],
    [:time(Moment.epoch())],
    [:time(Moment.epoch() + 1us)],
    [:interval(1h), :interval(60m)],
  ]

  for i, first in spellings {
    for j, second in spellings {
      expect first.all(a => second.all(b => (of_key([a]) == of_key([b])) == (i == j)))
    }
  }
}

test "each part of a key counts, in its place" {
  expect of_key([:text("ab"), :text("c")]) != of_key([:text("a"), :text("bc")])
  expect of_key([:int(1), :int(2)]) != of_key([:int(2), :int(1)])
  expect of_key([:int(1), :text("A")]) == of_key([:text("1"), :text("a")])
}

test "whole numbers are the same key only if they're equal" (a: Int, b: Int) {
  expect (of_key([:int(a)]) == of_key([:decimal("{b}.0")])) == (a == b)
  expect of_key([:int(a)]) == of_key([:text("{a}0e-1")])
}
