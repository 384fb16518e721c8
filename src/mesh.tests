import ./dipole { Dipole }
import ./fixtures { in_wavelengths }

test "a segment may be exactly as short as the limit, and no shorter" {
  expect limit(in_wavelengths(0.64, 0.005), 2, 64) is none
  expect limit(in_wavelengths(0.64, 0.005000001), 2, 64) == :too_short
  expect limit(in_wavelengths(0.64, 0.005), 2, 128) == :too_short
}

test "a thin wire starts with segments of at most two feed gaps" {
  expect first_count(in_wavelengths(each(1e-3, 0.5, 1.0), 1e-9), 2) == 32
  expect first_count(in_wavelengths(10, 1e-9), 2) == 256
}

test "a thick wire starts as finely as it may" {
  expect first_count(in_wavelengths(0.5, 0.02), 2) == 8
  expect first_count(in_wavelengths(0.5, 0.125), 2) == 2
}

test "a wire that can't be cut usefully gets a count that's refused" {
  (dipole, expected) = each(
    (in_wavelengths(0.5, 0.2), Limit.too_short),
    (in_wavelengths(10, 0.1), Limit.too_short),
    (in_wavelengths(1e15, 1e-15), Limit.too_many),
  )
  expect limit(dipole, 2, first_count(dipole, 2)) == expected
}

test "a first round that's allowed has segments of at most a quarter of a wavelength" (
  dipole: Dipole,
  min_radii: Positive,
) {
  segments = first_count(dipole, min_radii)
  if limit(dipole, min_radii, segments) is none {
    expect dipole.length / F64(segments) <= 75 / dipole.megahertz
  }
}

// Reads `digits` × 10^`power` as the command line would.
fn typed(digits: Int, power: Int) -> Positive {
  "{digits}e{power}".to_float() else panic("it's a number")
}

type Digits = Int where 1 <= it <= 9999
type Power = Int where -12 <= it <= 6
type Doublings = Int where 1 <= it <= 10

// In each of these, a number is exactly on a limit, or one off in its last digit. Whole numbers say
// which side that's on, however the decimals round.
test "the shortest segment is judged by the decimals that were typed" (
  radius: Digits,
  tenths_of_radii: Digits,
  power: Power,
  doublings: Doublings,
) {
  (segments, excess) = (1 << doublings, each(-1, 0, 1))
  dipole = Dipole {
    length: typed(radius * tenths_of_radii * segments * 100 + excess, power - 3),
    radius: typed(radius, power),
    megahertz: 1,
  }

  expect (limit(dipole, typed(tenths_of_radii, -1), segments) is none) == (excess >= 0)
}

test "a thin wire is judged by the decimals that were typed" (length: Digits, power: Power) {
  excess = each(-1, 0, 1)
  dipole = Dipole {
    length: typed(length, power),
    radius: typed(length * 2_000_000 + excess, power - 8),
    megahertz: 1e-9,
  }

  expect dipole.is_thin() == (excess <= 0)
}

test "shares of a wavelength are judged by the decimals that were typed" {
  // These all divide the speed of light into a frequency that can be typed exactly.
  wavelength = each(1, 7, 73, 511) * each(1, 2, 5, 8)
  (power, excess) = (each(-4..=2), each(-1, 0, 1))
  megahertz = typed(299_792_458_000 / wavelength, -9 - power)
  sizes = [2, 128, 200].map(percent => typed(wavelength * percent * 1_000_000 + excess, power - 8))
  (fiftieth, of_64_gaps, of_8_quarters) = (sizes[0], sizes[1], sizes[2])

  expect Dipole { length: 1e9, radius: fiftieth, megahertz }.is_thin() == (excess <= 0)

  thin = Dipole { length: of_64_gaps, radius: 1e-20, megahertz }
  expect first_count(thin, 2) == if excess <= 0 { 32 } else { 64 }

  too_thick_for_16 = Dipole { length: of_8_quarters, radius: of_8_quarters / 20, megahertz }
  expect first_count(too_thick_for_16, 2) == if excess <= 0 { 8 } else { 16 }
}
