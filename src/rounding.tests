import ./fixtures { decimal }

type FourDigits = Int where 1000 <= it <= 9999
type Exponent = Int where -40 <= it <= 40

fn check_rounding(digits: FourDigits, exponent: Exponent) {
  (below, above) = (decimal("{digits}e{exponent}"), decimal("{digits + 1}e{exponent}"))
  for fraction in ["00000000001", "2", "4999"] {
    bound = decimal("{digits}.{fraction}e{exponent}")
    expect four_digits_covering(bound, [below, 0]) == four_digits(below)
    expect four_digits_covering(bound, [bound, 0]) == four_digits(above)
    expect four_digits_covering(bound, [0, bound]) == four_digits(above)
  }

  bound = decimal("{digits}.5001e{exponent}")
  expect four_digits_covering(bound, [0]) == four_digits(above)
    and four_digits_covering(bound, [bound]) == four_digits(above)
}

test "a bound is rounded to the nearest, unless a change would then be outside it" (
  digits: FourDigits,
  exponent: Exponent,
) {
  check_rounding(digits, exponent)
}

test "a bound that's next to a power of ten is rounded in its fourth digit" {
  check_rounding(each(1000, 9999), each(-40..=40))
}
