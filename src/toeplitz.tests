import ./complex { Complex }

fn from_parts(parts: (i8, i8)) -> Complex { Complex { re: F64(parts.0), im: F64(parts.1) } }

expect solve([Complex { im: 2 }], [Complex { re: 4 }]) == [Complex { im: -2 }]

test "the solution satisfies every equation" (rows: List<((i8, i8), (i8, i8))>) {
  if rows.is_empty() { return }
  var first_row = rows.map(row => from_parts(row.0))
  right_side = rows.map(row => from_parts(row.1))

  // A dominant diagonal makes every leading block invertible.
  first_row[0].re = 1
  for entry in copy first_row[1..] { first_row[0].re += 2 * entry.abs() }

  solution = solve(first_row, right_side)
  for i, expected in right_side {
    var total = Complex {}
    for j, value in solution { total += first_row[(i - j).abs()] * value }
    expect (total - expected).abs() < 1e-9
  }
}
