// A sweep as a one-port Touchstone file, which Smith chart tools and network analyzers read.
import ./complex { Complex }
import ./dipole { Positive }
import ./summary { Load, Row }

// Returns the whole file. A float is written with the fewest digits that read back exactly.
pub fn text(length: Positive, radius: Positive, line: Positive, rows: [Row]) -> Text {
  "! dipole: {length} m long, with a radius of {radius} m\n# MHZ S RI R {line}\n"
    + rows.filter_map(row => data_line(row, line)).join("")
}

// The file is read without the summary, so an unconverged result takes its label along.
fn data_line(row: Row, line: Positive) -> Text? {
  claim (result is none) == (row.answer is :unconverged(none))
  claim if row.answer is :unconverged(_) and result is some(written) {
    written.ends_with(" ! unconverged\n")
  }

  match row.answer {
    :converged(load) => "{numbers(row, load, line)}\n"
    :unconverged(some(load)) => "{numbers(row, load, line)} ! unconverged\n"
    :unconverged(none) => none
  }
}

fn numbers(row: Row, load: Load, line: Positive) -> Text {
  s = reflection(load.impedance, line)
  "{row.frequency.megahertz} {s.re} {s.im}"
}

// Returns S = (load - line) / (load + line).
//
// A general division would find the imaginary part as X (R + line) - X (R - line), which loses its
// digits when R is far above the line's impedance.
fn reflection(load: Complex, line: Positive) -> Complex {
  (sum, x) = (load.re + line, load.im)
  Complex { re: (load.re - line) * sum + x * x, im: 2 * x * line } / (sum * sum + x * x)
}
