// Two more solvers, to check the program's against. They share none of its choices: they use
// Hallén's equation, linear currents, point matching and Gaussian elimination. The first has the
// reduced kernel, which only suits very thin wires, and the second has a tube's exact kernel.
import math { pi, tau }
import ./complex { Complex }

// Lengths are in wavelengths. At each joint z of one arm, and at its tip, the equation is
//   ∫ I(s) exp(-jkR) / R ds + C cos(kz) = -j (2π / η) × (the mean over the gap of sin(k |z - s|)).
// The unknowns are the currents at the joints, and then C.
pub fn feed_impedance(length: F64, radius: F64, gap: F64, segments: Int) -> Complex {
  step = length / F64(segments)
  arm = segments / 2
  potentials =
    List.filled_by(segments, apart => triangle_potential(F64(apart) * step, step, radius))
  equations = List.filled_by(arm + 1, point => {
    z = F64(point) * step
    var row: List<Complex> = [potentials[point]]
    for joint in 1..arm {
      row.push(potentials[(point - joint).abs()] + potentials[point + joint])
    }

    row.push(Complex { re: (tau * z).cos() })
    source = math.sum(List.filled_by(200, i => {
      (tau * (z - gap * ((F64(i) + 0.5) / 200 - 0.5)).abs()).sin() / 200
    }))

    row.push(Complex { im: -tau / 376.7303 * source })
    row
  })

  Complex { re: 1 } / eliminate(equations)[0]
}

// Substituting s = radius × sinh(t) turns ds / R into dt, which the midpoint rule can handle.
fn triangle_potential(peak: F64, step: F64, radius: F64) -> Complex {
  var total = Complex {}
  for start in [peak - step, peak] {
    (low, high) = ((start / radius).asinh(), ((start + step) / radius).asinh())
    width = (high - low) / 400
    for i in 0..400 {
      t = low + (F64(i) + 0.5) * width
      angle = tau * radius * t.cosh()
      height = 1 - (radius * t.sinh() - peak).abs() / step
      total += Complex { re: angle.cos(), im: -angle.sin() } * height * width
    }
  }

  total
}

// Solves the same equation for a tube. The current bends sharply at the tip and at the gap's edge,
// so the joints crowd toward those, and 64 on each arm do the work of thousands of equal segments.
pub fn tube_impedance(length: F64, radius: F64, gap: F64) -> Complex {
  (arm, in_gap) = (64, 8)
  joints = List.filled_by(arm + 1, i => if i < in_gap {
    gap / 2 * F64(i) / F64(in_gap)
  } else {
    even = F64(i - in_gap) / F64(arm - in_gap)
    crowded = even * even * (1 + (1 - even) * (2 + 3 * (1 - even)))
    gap / 2 + (length - gap) / 2 * crowded
  })

  equations = joints.map(z => {
    var row = List.filled(arm + 1, Complex {})
    for joint in 0..arm {
      // The other arm is this one's mirror image.
      for seen_from in [z, -z] {
        (falling, rising) =
          ramp_potentials(joints[joint] - seen_from, joints[joint + 1] - seen_from, radius)
        row[joint] += falling
        row[joint + 1] += rising
      }
    }

    // The tip has no current, so its column is C's.
    row[arm] = Complex { re: (tau * z).cos() }
    source = if z < gap / 2 {
      (1 - (tau * z).cos() * (pi * gap).cos()) / (pi * gap)
    } else {
      (tau * z).sin() * (pi * gap).sin() / (pi * gap)
    }

    row.push(Complex { im: -tau / 376.7303 * source })
    row
  })

  Complex { re: 1 } / eliminate(equations)[0]
}

// Returns the potentials, on the tube's surface at 0, of two currents on the part from `low` to
// `high`: one that falls from 1 to 0, and one that rises. Each is a mean over filaments around the
// tube, which crowd toward the nearest one.
pub fn ramp_potentials(
  low: F64,
  high: F64,
  radius: F64,
  filaments: Int = 16,
) -> (Complex, Complex) {
  width = high - low
  var whole = Complex {}, rising = Complex {}
  for filament in 0..filaments {
    even = pi * (F64(filament) + 0.5) / F64(filaments)
    chord = 2 * radius * ((even - even.sin()) / 2).sin()
    share = (1 - even.cos()) / F64(filaments)

    // 1 / R has a closed form, and two Gauss points are enough for the rest.
    static_part = (high / chord).asinh() - (low / chord).asinh()
    whole.re += share * static_part
    rising.re += share * (high.hypot(chord) - low.hypot(chord) - low * static_part) / width
    for height in [0.5 - 0.5 / 3.0.sqrt(), 0.5 + 0.5 / 3.0.sqrt()] {
      range = (low + height * width).hypot(chord)
      rest = Complex { re: (tau * range).cos() - 1, im: -(tau * range).sin() } / range
      whole += rest * (share * width / 2)
      rising += rest * (share * width / 2 * height)
    }
  }

  (whole - rising, rising)
}

// Each row ends with its right side.
fn eliminate(take equations: List<List<Complex>>) -> List<Complex> {
  var rows = take equations
  size = rows.size
  for column in 0..size {
    largest = rows[column..].find_max_by(row => row[column].abs()) else panic("a row is left")
    rows.swap(column, column + largest)
    pivot_row = rows[column].map(entry => entry / rows[column][column])
    for edit row in rows {
      factor = row[column]
      for i in column..=size { row[i] -= factor * pivot_row[i] }
    }

    rows[column] = pivot_row
  }

  rows.map(row => row[size])
}
