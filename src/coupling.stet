// The mutual impedances of the current shapes on a thin tube that's cut into equal segments.
//
// This is Pocklington's integral equation, tested by Galerkin's method. Each current shape is 1 at
// a joint between segments, and falls sinusoidally to 0 at the joints on either side. Every length
// in this module is measured in segments.
import math { pi }
import ./complex { Complex }
import ./quadrature

pub const free_space_ohms = 376.730313412

// One segment of the wire. `phase` is its electrical length, in radians.
pub data Segment { phase: F64, radius: F64 }

// Returns the value of a current shape at a distance from its joint, between 0 and 1.
pub fn Segment.shape(self, distance: F64) -> F64 { (@phase * (1 - distance)).sin() / @phase.sin() }

// Returns the mutual impedance, in ohms, of two shapes that are 0, 1, 2 … joints apart.
pub fn Segment.mutual_impedances(self, count: Size) -> List<Complex> {
  claim result.size == count

  potentials = List.filled_by(count + 1, offset => @potential(offset))

  // What `kernel` adds to each potential. It cancels in a second difference, and nowhere else.
  added = Complex { im: 2 * (@phase / 2).tan() }

  // The field of a sinusoidal shape is that of three points, which gives
  // P(m - 1) + P(m + 1) - 2 cos(phase) P(m). It's regrouped so that a small phase isn't rounded
  // away.
  curvature = (2 * (@phase / 2).sin()).powi(2)
  scale = Complex { im: free_space_ohms / (4 * pi * @phase.sin()) }
  List.filled_by(count, offset => {
    here = potentials[offset]
    second_difference = (potentials[(offset - 1).abs()] - here) + (potentials[offset + 1] - here)
    scale * (second_difference + (here - added) * curvature)
  })
}

// Integrates the kernel over a shape whose joint is `offset` segments away. The kernel is even, so
// the two halves of the shape at offset 0 are alike.
fn Segment.potential(self, offset: Int) -> Complex {
  far_half = @integrate_kernel(offset, z => @shape(z))
  if offset == 0 { return far_half * 2 }
  far_half + @integrate_kernel(offset - 1, z => @shape(1 - z))
}

// Integrates the kernel over the segment that begins at `start`. `weight` takes a position in it.
fn Segment.integrate_kernel(self, start: Int, weight: fn(F64) -> F64) -> Complex {
  if start == 0 {
    return quadrature.peaked_at_zero(@radius, z => @kernel(z) * weight(z))
  }

  quadrature.smooth(0, 1, z => @kernel(F64(start) + z) * weight(z))
}

// Returns the mean of exp(-jkR) / R + jk between two rings of the tube that are `distance` apart.
//
// The singular part, 1 / R, is averaged exactly. The rest is smooth, and is taken at the root mean
// square of R, which assumes that the wire is much thinner than a wavelength. Without the constant
// jk, a short antenna's resistance would be lost in the rounding of far larger terms.
fn Segment.kernel(self, distance: F64) -> Complex {
  singular = 1 / arithmetic_geometric_mean(distance.hypot(2 * @radius), distance)
  typical = distance.hypot(2.0.sqrt() * @radius)
  angle = @phase * typical
  Complex {
    re: singular - 2 * (angle / 2).sin().powi(2) / typical,
    im: excess_over_sine(angle) / typical,
  }
}

fn arithmetic_geometric_mean(larger: F64, smaller: F64) -> F64 {
  var arithmetic = larger, geometric = smaller
  while arithmetic - geometric > 1e-8 * arithmetic {
    (arithmetic, geometric) = ((arithmetic + geometric) / 2, (arithmetic * geometric).sqrt())
  }

  // Each step doubles the digits that agree, so one more gives all sixteen.
  (arithmetic + geometric) / 2
}

// Returns x - sin(x), by its series where the subtraction would lose digits.
fn excess_over_sine(x: F64) -> F64 {
  if x > 1 { return x - x.sin() }
  var total = 0.0, term = -x
  for power in 3..=19 by 2 {
    term *= -x * x / F64(power * (power - 1))
    total += term
  }

  total
}
