import math { pi, tau }
import ./complex { Complex }
import ./dipole { Dipole }
import ./fixtures { in_wavelengths }
import ./hallen

test "a half-wave dipole of two segments has the textbook's impedance" {
  impedance = feed_impedance(in_wavelengths(0.5, 1e-9), 2)
  expect (impedance - Complex { re: 73.08, im: 42.52 }).abs() < 0.02
}

// The formulas are the limits for a thin wire, which are approached as 1 / ln(length / radius).
test "a short dipole has the textbook's impedance, however short it is" {
  length = each(1e-2, 1e-5, 1e-9)
  radius = length * 1e-10
  impedance = feed_impedance(in_wavelengths(length, radius), 256)
  resistance = 20 * (pi * length).powi(2)
  reactance = -120 * ((length / (2 * radius)).ln() - 1) / (pi * length).tan()

  // They assume no gap. Ours rounds 1% off the peak of the triangular current.
  expect (0.99 * impedance.re / resistance).is_near(1, 0.02)
  expect (0.99 * impedance.im / reactance).is_near(1, 0.001)
}

test "the impedance agrees with Hallén's equation, from short wires to long ones" {
  length = each(0.05, 0.3, 0.48, 0.5, 0.75, 1.0, 1.5)
  radius = each(1e-7, 1e-4) * length
  expected = hallen.feed_impedance(length, radius, min(length, 1.0) / 50, 256)
  impedance = feed_impedance(in_wavelengths(length, radius), 256)
  expect (impedance.re - expected.re).abs() < 0.005 * expected.re
  expect (impedance.im - expected.im).abs() < 0.005 * expected.abs()
}

// The error at the tips halves with the segments, so two solves give the value that they approach.
test "tubing approaches the impedance of Hallén's equation with the exact kernel" {
  length = each(0.05, 0.3, 0.47, 0.5, 0.75, 1.0, 1.5)
  dipole = in_wavelengths(length, length / each(100.0, 400.0, 2000.0))
  expected = hallen.tube_impedance(length, dipole.radius, min(length, 1.0) / 50)
  expect is_within(0.1, feed_impedance(dipole, 2048) * 2 - feed_impedance(dipole, 1024), expected)
}

// These are the last rounds that the default limit allows. README.md quotes the errors.
test "tubing that's cut as finely as the limit allows is near its true impedance" {
  length = each(0.05, 0.3, 0.47, 0.5, 0.75, 1.0, 1.5)
  (radii, segments, percent) = each((100.0, 32, 6.5), (400.0, 128, 3.5), (2000.0, 512, 1.0))
  dipole = in_wavelengths(length, length / radii)
  expected = hallen.tube_impedance(length, dipole.radius, min(length, 1.0) / 50)
  expect is_within(percent, feed_impedance(dipole, segments), expected)
}

fn is_within(percent: F64, impedance: Complex, expected: Complex) -> Bool {
  (impedance.re - expected.re).abs() <= percent / 100 * expected.re
    and (impedance.im - expected.im).abs() <= percent / 100 * max(expected.im.abs(), expected.re)
}

test "only the wire's size in wavelengths matters" {
  scale = each(1e-15, 0.03, 1e15)
  scaled = Dipole { length: 0.7 * scale, radius: 1e-3 * scale, megahertz: 299.792458 / scale }
  expect (feed_impedance(scaled, 32) - feed_impedance(in_wavelengths(0.7, 1e-3), 32)).abs() < 1e-8
}

// Samples the current at the middle of each of `count` equal parts of a span around the center.
fn sample_current(
  dipole: Dipole,
  joints: [Complex],
  span: F64,
  count: Int,
) -> List<(F64, Complex)> {
  step = dipole.length / F64(joints.size + 1)
  List.filled_by(count, i => {
    z = span * ((F64(i) + 0.5) / F64(count) - 0.5)
    var current = Complex {}
    for joint, peak in joints {
      distance = (z + dipole.length / 2 - F64(joint + 1) * step).abs()
      if distance < step {
        current += peak * (tau * (step - distance)).sin() / (tau * step).sin()
      }
    }

    (z, current)
  })
}

// Returns the field of a ring of current, as a share of a filament's. `angle` is how far the phase
// at the ring's front is from that at its center. This is the Bessel function J0.
fn ring_factor(angle: F64) -> F64 {
  math.sum(List.filled_by(16, i => (angle * (pi * (F64(i) + 0.5) / 16).cos()).cos() / 16))
}

test "the power that goes in is the power in the far field" {
  length = each(1e-4, 0.2, 0.5, 1.0, 3.3)
  dipole = in_wavelengths(length, each(1e-6, length / 2000, length / 400, length / 100))
  joints = currents(dipole, 64)
  supplied = sample_current(dipole, joints, dipole.feed_gap(), 200).map(at => at.1.re / 200)

  along_wire = sample_current(dipole, joints, dipole.length, 1024)
  radiated = List.filled_by(200, i => {
    cosine = (F64(i) + 0.5) / 200
    var moment = Complex {}
    for (z, current) in along_wire {
      angle = tau * z * cosine
      moment += current * Complex { re: angle.cos(), im: angle.sin() } * dipole.length / 1024
    }

    moment *= ring_factor(tau * dipole.radius * (1 - cosine * cosine).sqrt())
    376.7303 * pi * moment.abs().powi(2) * (1 - cosine * cosine) / 200
  })

  expect (math.sum(radiated) / math.sum(supplied)).is_near(1, 1e-4)
}

test "a thin wire has a positive resistance at the ends of the accepted range" {
  (length, megahertz) =
    each((1e-18, 1e-20), (1e-18, 1e20), (1.0, 1e-20), (1e20, 1e-20), (1e20, 2e-17))
  dipole = Dipole { length, radius: each(1e-20, length / 64), megahertz }
  impedance = feed_impedance(dipole, 32)
  expect impedance.re > 0 and impedance.abs().is_finite()
}
