// A sweep as a one-port Touchstone file, which Smith chart tools and network analyzers read.
import ./complex { Complex }
import ./dipole { Positive }
import ./summary { Load, Row }

// Above this SWR, S is so near the edge of the chart that its digits may not hold R.
const max_precise_swr = 1e9

// Returns the whole file. A float is written with the fewest digits that read back exactly.
pub fn text(length: Positive, radius: Positive, line: Positive, rows: [Row]) -> Text {
  "! dipole: {length} m long, with a radius of {radius} m\n# MHZ S RI R {line}\n"
    + rows.filter_map(row => data_line(row, line)).join("")
}

// The file is read without the summary, so each result takes its labels along.
fn data_line(row: Row, line: Positive) -> Text? {
  claim (result is none) == (row.answer is :unconverged(none))
  claim if row.answer is :unconverged(_) and result is some(written) {
    written.ends_with(" ! unconverged\n")
  }

  claim if row.load() is some(load) and result is some(written) {
    every warning in load.warnings { written.contains(" ! {warning.label}") }
      and if load.swr > 1e9 { written.contains(" ! R imprecise") }
  }

  load = try row.load()
  var written = numbers(row, load, line)
  for warning in load.warnings { written.add(" ! {warning.label}") }
  if load.swr > max_precise_swr { written.add(" ! R imprecise") }
  if row.answer is :unconverged(_) { written.add(" ! unconverged") }
  written + "\n"
}

fn numbers(row: Row, load: Load, line: Positive) -> Text {
  s = reflection(load.impedance(), line)
  "{row.frequency.megahertz} {s.re} {s.im}"
}

// Returns S = (load - line) / (load + line).
//
// A general division would find the imaginary part as X (R + line) - X (R - line), which loses its
// digits when R is far above the line's impedance.
fn reflection(load: Complex, line: Positive) -> Complex {
  (sum, x) = (load.re + line, load.im)
  Complex { re: (load.re - line) * sum + x * x, im: 2 * x * line } / (sum * sum + x * x)
}
