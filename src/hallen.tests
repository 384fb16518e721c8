// A second solver, to check the first against. It shares none of its choices: it uses Hallén's
// equation, the reduced kernel, linear currents, point matching and Gaussian elimination.
import math { tau }
import ./complex { Complex }

// Lengths are in wavelengths. At each joint z of one arm, and at its tip, the equation is
//   ∫ I(s) exp(-jkR) / R ds + C cos(kz) = -j (2π / η) × (the mean over the gap of sin(k |z - s|)).
// The unknowns are the currents at the joints, and then C.
pub fn feed_impedance(length: F64, radius: F64, gap: F64, segments: Int) -> Complex {
  step = length / F64(segments)
  arm = segments / 2
  potentials =
    List.filled_by(segments, apart => triangle_potential(F64(apart) * step, step, radius))
  equations = List.filled_by(arm + 1, point => {
    z = F64(point) * step
    var row: List<Complex> = [potentials[point]]
    for joint in 1..arm {
      row.push(potentials[(point - joint).abs()] + potentials[point + joint])
    }

    row.push(Complex { re: (tau * z).cos() })
    source = math.sum(List.filled_by(200, i => {
      (tau * (z - gap * ((F64(i) + 0.5) / 200 - 0.5)).abs()).sin() / 200
    }))

    row.push(Complex { im: -tau / 376.7303 * source })
    row
  })

  Complex { re: 1 } / eliminate(equations)[0]
}

// Substituting s = radius × sinh(t) turns ds / R into dt, which the midpoint rule can handle.
fn triangle_potential(peak: F64, step: F64, radius: F64) -> Complex {
  var total = Complex {}
  for start in [peak - step, peak] {
    (low, high) = ((start / radius).asinh(), ((start + step) / radius).asinh())
    width = (high - low) / 400
    for i in 0..400 {
      t = low + (F64(i) + 0.5) * width
      angle = tau * radius * t.cosh()
      height = 1 - (radius * t.sinh() - peak).abs() / step
      total += Complex { re: angle.cos(), im: -angle.sin() } * height * width
    }
  }

  total
}

// Each row ends with its right side.
fn eliminate(take equations: List<List<Complex>>) -> List<Complex> {
  var rows = take equations
  size = rows.size
  for column in 0..size {
    largest = rows[column..].find_max_by(row => row[column].abs()) else panic("a row is left")
    rows.swap(column, column + largest)
    pivot_row = rows[column].map(entry => entry / rows[column][column])
    for edit row in rows {
      factor = row[column]
      for i in column..=size { row[i] -= factor * pivot_row[i] }
    }

    rows[column] = pivot_row
  }

  rows.map(row => row[size])
}
