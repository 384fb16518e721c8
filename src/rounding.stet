// Writes numbers as text, rounded to a count of significant digits.
import printf
import ./fraction { Fraction }

// Keeps trailing zeros, as in 4.22000.
pub fn six_digits(number: F64) -> Text { with_digits(number, 6) }

// Drops trailing zeros, as in 4.22.
pub fn four_digits(number: F64) -> Text { printf.format_double(number, 'g', 4) }

// Writes `bound` as `four_digits` does, but rounds it up if rounding down would leave a change
// outside it.
pub fn four_digits_covering(bound: F64, changes: [F64]) -> Text {
  nearest = four_digits(bound).to_float() else panic("it's a number")
  if changes.all(change => change <= nearest) { return four_digits(bound) }
  last_digit = 10.0.pow(bound.log10().floor() - 3)
  four_digits(nearest + last_digit)
}

// Writes a frequency with six significant digits, or the fewest more that keep it from the decimal
// `from` to the decimal `to`.
pub fn rounded_between(frequency: F64, from: Str, to: Str) -> Text {
  for digits in 6..=17 {
    text = with_digits(frequency, digits)
    rounded = as_fraction(text)
    if as_fraction(from).is_at_most(rounded) and rounded.is_at_most(as_fraction(to)) { return text }
  }

  // Seventeen digits are enough for any float that's strictly between the two ends. So this one is
  // an end itself, and writing it the way that the ends were written gives just that end's text.
  "{frequency}"
}

fn with_digits(number: F64, digits: Int) -> Text {
  text = printf.format("%#.{digits}g", [:float(number)]) catch _ { panic("the format is valid") }
  text.trim_suffix(".")
}

fn as_fraction(frequency: Str) -> Fraction {
  fraction.read(frequency) else panic("it's a frequency")
}

expect six_digits(4.22) == "4.22000" and four_digits(4.22) == "4.22"
