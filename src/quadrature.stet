// Numerical integration of complex functions.
import ./complex { Complex }

// The 8-point Gauss-Legendre rule on -1..1, as (node, weight). Each node is used with both signs.
const gauss_points: [(F64, F64); 4] = [
  (0.1834346424956498, 0.362683783378362),
  (0.525532409916329, 0.31370664587788727),
  (0.7966664774136267, 0.22238103445337448),
  (0.9602898564975363, 0.10122853629037626),
]

// Integrates a function that's smooth from `low` to `high`.
pub fn smooth(low: F64, high: F64, f: fn(F64) -> Complex) -> Complex {
  middle = (low + high) / 2
  half_width = (high - low) / 2
  var total = Complex {}
  for (node, weight) in gauss_points {
    total += (f(middle - half_width * node) + f(middle + half_width * node)) * weight
  }

  total * half_width
}

// Integrates from 0 to 1 a function that peaks at 0, where it may have a logarithmic singularity.
// The panels halve toward 0, until they're far narrower than the peak.
pub fn peaked_at_zero(peak_width: F64, f: fn(F64) -> Complex) -> Complex {
  require peak_width > 0

  narrowest = min(peak_width, 1.0) * 1e-14
  var total = Complex {}, edge = 1.0
  while edge > narrowest {
    total += smooth(edge / 2, edge, f)
    edge /= 2
  }

  total + smooth(0, edge, f)
}

test "a polynomial of degree 15 is integrated exactly" {
  degree = each(0..=15)
  integral = smooth(0, 1, x => Complex { im: x.powi(degree) })
  expect integral.im.is_near(1 / F64(degree + 1), 1e-15)
}

test "a logarithmic singularity is integrated" {
  expect peaked_at_zero(1, x => Complex { re: x.ln() }).re.is_near(-1, 1e-13)
}

test "a peak of any width is integrated" {
  width = each(100.0, 1.0, 1e-3, 1e-30)
  integral = peaked_at_zero(width, x => Complex { re: 1 / x.hypot(width) })
  expect integral.re.is_near((1 / width).asinh(), 1e-10)
}
