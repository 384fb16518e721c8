fn exactly(text: Str) -> Fraction { read(text) else panic("it's a positive number: {text}") }

fn are_equal(a: Fraction, b: Fraction) -> Bool { a.is_at_most(b) and b.is_at_most(a) }

expect are_equal(exactly("0.1").add(exactly("0.2")), exactly("0.3"))
expect are_equal(exactly("0.1").scaled(3), exactly("0.3"))
expect not exactly("0.30000000000000000000000001").is_at_most(exactly("0.3"))

test "every spelling of a number has the same value" {
  zeros = "0".repeat(6000)
  text = each("+150", "150.", "0150.00", "1.5e2", ".15E+3", "+15.e1", "1500e-1", "15e{zeros}1")
  expect are_equal(exactly(text), exactly("150"))
  expect are_equal(exactly("0.{zeros}15e6003"), exactly("150"))
}

test "only a number that's within the usual limits is read" {
  expect read(each("", ".", "e1", "1e", " 1", "nan", "inf", "0", "-1", "9e-21", "1.1e20")) is none
  expect read(each("1e-99999999999999999999", "0e99999999999999999999")) is none
}

type Exponent = Int where -19 <= it <= 19

test "the nearest float is the one that the text gives" (high: u64, low: u64, exponent: Exponent) {
  text = "{high % 9 + 1}.{high}{low}e{exponent}"
  expect exactly(text).nearest_float() == text.to_float()
}

test "that holds at the limits, and halfway between two floats" {
  text =
    each("1e-20", "1e20", "9007199254740993", "9007199254740993.0000000001", "9007199254740995")
  expect exactly(text).nearest_float() == text.to_float()
}
