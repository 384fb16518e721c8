import ./dipole { Dipole }

fn in_wavelengths(length: F64, radius: F64) -> Dipole {
  Dipole { length, radius, megahertz: 299.792458 }
}

test "a segment may be exactly as short as the limit, and no shorter" {
  expect limit(in_wavelengths(0.64, 0.005), 2, 64) is none
  expect limit(in_wavelengths(0.64, 0.005000001), 2, 64) == :too_short
  expect limit(in_wavelengths(0.64, 0.005), 2, 128) == :too_short
}

test "a thin wire starts with segments of at most two feed gaps" {
  expect first_count(in_wavelengths(each(1e-3, 0.5, 1.0), 1e-9), 2) == 32
  expect first_count(in_wavelengths(10, 1e-9), 2) == 256
}

test "a thick wire starts as finely as it may" {
  expect first_count(in_wavelengths(0.5, 0.02), 2) == 8
  expect first_count(in_wavelengths(0.5, 0.125), 2) == 2
}

test "a wire that can't be cut usefully gets a count that's refused" {
  (dipole, expected) = each(
    (in_wavelengths(0.5, 0.2), Limit.too_short),
    (in_wavelengths(10, 0.1), Limit.too_short),
    (in_wavelengths(1e15, 1e-15), Limit.too_many),
  )
  expect limit(dipole, 2, first_count(dipole, 2)) == expected
}

test "a first round that's allowed has segments of at most a quarter of a wavelength" (
  dipole: Dipole,
  min_radii: Positive,
) {
  segments = first_count(dipole, min_radii)
  if limit(dipole, min_radii, segments) is none {
    expect dipole.length / F64(segments) <= 75 / dipole.megahertz
  }
}
