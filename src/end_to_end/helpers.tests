// What the tests in this folder share, to run the command and to read what it wrote.

pub const gap_warning = "warning: R is over 1000 ohm, so this answer depends on the feed gap."

// Returns the ohms that a reason allows X, if it gives them apart from the tolerance.
pub fn read_allowance(reason: Str, tolerance: Str) -> Str? {
  rest = try reason.strip_prefix("  R stayed within {tolerance}, and X within ")
  rest.strip_suffix(" ohm, over the last 3 rounds.")
}

// Says that `word` is `number`, rounded to that many significant digits.
pub fn shows(word: Str, number: F64, digits: Int) -> Bool {
  word.to_float() is some(shown)
    and (shown - number).abs() <= number.abs() * 5.001 / 10.0.powi(digits)
}
