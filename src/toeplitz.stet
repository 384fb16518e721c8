// Solves linear systems whose matrix is symmetric and constant along each diagonal.
import ./complex { Complex }

// Returns the x for which the sum over j of `first_row[|i - j|] * x[j]` is `right_side[i]`.
//
// This is Levinson's recursion, which takes quadratic time and linear memory. It doesn't pivot, so
// each leading block of the matrix has to be invertible. For a wire, such a block is the matrix of
// a shorter wire, which is invertible because any current on that wire radiates.
pub fn solve(first_row: [Complex], right_side: [Complex]) -> List<Complex> {
  require first_row.size == right_side.size, first_row.size > 0
  claim result.size == right_side.size

  // The leading block that's been solved maps `predictor` to (pivot, 0, …, 0). By symmetry, it maps
  // the reverse of `predictor` to (0, …, 0, pivot), which can mend the last row alone.
  var predictor: List<Complex> = [Complex { re: 1 }], pivot = first_row[0]
  var solution: List<Complex> = [right_side[0] / pivot]
  for row in 1..first_row.size {
    reflection = next_row_times(first_row, predictor) / pivot
    predictor.push(Complex {})
    subtract_own_reverse(edit predictor, reflection)
    pivot -= pivot * reflection * reflection

    correction = (right_side[row] - next_row_times(first_row, solution)) / pivot
    solution.push(Complex {})
    for i in 0..=row { solution[i] += correction * predictor[row - i] }
  }

  solution
}

// Multiplies `values`, padded with zeros, by the first row that's below their block.
fn next_row_times(first_row: [Complex], values: [Complex]) -> Complex {
  require values.size < first_row.size

  var total = Complex {}
  for i, value in values { total += first_row[values.size - i] * value }
  total
}

fn subtract_own_reverse(edit values: [Complex], factor: Complex) {
  for front in 0..(values.size + 1) / 2 {
    back = values.size - 1 - front
    (first, last) = (values[front], values[back])
    values[front] = first - factor * last
    values[back] = last - factor * first
  }
}
