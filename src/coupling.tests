import math { pi, tau }
import ./complex { Complex }
import ./hallen

expect arithmetic_geometric_mean(24, 6).is_near(13.458171481725615, 1e-14)
expect excess_over_sine(1).is_near(1 - 1.0.sin(), 1e-16)
expect excess_over_sine(6e-10).is_near(36e-30, 1e-43)

test "the kernel is the mean around the tube" {
  segment = Segment { phase: 0.05, radius: 0.1 }
  distance = each(0.01, 0.3, 5.0, 400.0)
  var mean = Complex { im: segment.phase }
  for step in 0..1000 {
    range = distance.hypot(2 * segment.radius * (pi * F64(step) / 1000).sin())
    angle = segment.phase * range
    mean += Complex { re: angle.cos(), im: -angle.sin() } / (1000 * range)
  }

  // The smooth part is about -phase² R / 2, and R's root mean square is within 0.15 radii of its
  // mean.
  expect (segment.kernel(distance) - mean).abs() < segment.phase.powi(2) / 2 * 0.15 * segment.radius
}

// An error in the nearest couplings fades as the segments shrink, so a comparison of fine solves
// misses it. Segments this small a part of a wavelength have straight shapes, like the other
// solver's.
test "stubby segments have the other solver's potentials" {
  (step, radii_each, offset) = (1e-5, each(0.5, 2.0, 4.0, 16.0, 60.0), each(0, 1, 2, 3, 10, 100))
  (peak, radius) = (F64(offset) * step, step / radii_each)
  expected = hallen.ramp_potentials(peak - step, peak, radius, 512).1
    + hallen.ramp_potentials(peak, peak + step, radius, 512).0
  potential = Segment { phase: tau * step, radius: 1 / radii_each }.potential(offset)
  expect (potential.re / expected.re).is_near(1, 1e-7)
}

// With quarter-wave segments, each shape is the current of an ideal half-wave dipole. The expected
// values are from the induced EMF method's closed forms.
test "half-wave shapes have the textbook's self and collinear impedances" {
  impedances = Segment { phase: pi / 2, radius: 1e-9 }.mutual_impedances(3)
  expect (impedances[0] - Complex { re: 73.079, im: 42.515 }).abs() < 0.001
  expect (impedances[2] - Complex { re: 26.4, im: 20.15 }).abs() < 0.02
}

test "a tiny shape has a short dipole's radiation resistance" {
  phase = each(1e-3, 1e-9, 1e-40)
  resistance = Segment { phase, radius: 1e-3 }.mutual_impedances(1)[0].re
  expect (resistance / (free_space_ohms * phase * phase / (6 * pi))).is_near(1, 1e-6)
}
