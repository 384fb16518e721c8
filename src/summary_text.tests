import printf
import ./complex { Complex }
import ./fixtures { decimal, load_from, rows_at }
import ./fraction
import ./summary { Answer }
import ./complex

fn is_in_order(decimals: [Str]) -> Bool {
  exact = decimals.map(text => fraction.read(text) else panic("it's a frequency: {text}"))
  exact[0].is_at_most(exact[1]) and exact[1].is_at_most(exact[2])
}

// X is zero at `share` of the way from one frequency to the other. This reads the finding as a user
// would, compares its decimals exactly, and returns its `near`.
fn checked_near(lower: Str, upper: Str, share: F64) -> Text {
  xs = if share == 0 { [0.0, -1.0] } else { [-share, 1 - share] }
  answers = xs.map(im => Answer.converged(load_from([Complex { re: 50, im }])))
  finding = finding_lines(rows_at("{lower} {upper}", answers), 2).lines()[1]
  [_, "between", from, "and", to, "MHz,", "near", near] = finding.words().list() else {
    panic("the finding has the wrong form: {finding}")
  }

  expect is_in_order([from, near, to])
  near
}

type Mantissa = Int where 10_000_000_000_000_000 <= it <= 90_000_000_000_000_000
type DigitCount = Int where 3 <= it <= 17
type Magnitude = Int where -19 <= it <= 19
type Percent = Int where 0 <= it <= 100

test "near is between its frequencies, and no fewer digits from six up would be" (
  mantissa: Mantissa,
  digits: DigitCount,
  magnitude: Magnitude,
  percent: Percent,
) {
  whole = mantissa / 10.pow(17 - digits)
  exponent = magnitude + 1 - digits
  (lower, upper) = ("{whole}e{exponent}", "{whole + 1}e{exponent}")
  (from, to) = (decimal(lower), decimal(upper))
  if from == to { return }  // They'd share a row.

  share = F64(percent) / 100
  near = checked_near(lower, upper, share)
  zero = from + (to - from) * share
  figures = near.cut('e').0.replace(".", "")
  count = figures.size - figures.skip(0, "0")
  expect count >= 6 and decimal(near) == decimal(printf.format_double(zero, 'g', count))
  for fewer in 6..count {
    expect not is_in_order(["{from}", printf.format_double(zero, 'g', fewer), "{to}"])
  }
}

test "near may be either end, and keeps six digits where they'll do" {
  expect checked_near("14.122", "14.1221", 0.1) == "14.1220"
  expect checked_near("14.122", "14.1221", 0.9) == "14.1221"
  expect checked_near("1295.515", "1295.525", 0.3) == "1295.52"
  expect checked_near("1295.5151", "1295.5159", 0.25) == "1295.5153"
  expect checked_near("999999.91", "999999.99", 0.75) == "999999.97"
}

// At a power of two, the decimal that's printed for a float isn't always a rounding of it.
test "near is between frequencies that are next to each other as floats" {
  power = 2.0.powi(each(-66..=66))
  (below, above) = (F64.from_bits(power.bits() - 1), F64.from_bits(power.bits() + 1))
  for share in [0.0, 0.4, 0.6, 1.0] {
    _ = checked_near("{below}", "{power}", share)
    _ = checked_near("{power}", "{above}", share)
  }
}

test "near can be at the lowest frequency that's allowed, and at the highest" {
  expect checked_near("1e-20", "1.0000001e-20", 0) == "1.00000e-20"
  expect checked_near("9.9999999e19", "1e20", 1) == "1.00000e+20"
}
