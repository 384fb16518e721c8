// A sweep as a one-port Touchstone file, which Smith chart tools and network analyzers read.
import ./complex { Complex }
import ./dipole { Positive }

// Returns S = (load - line) / (load + line).
//
// A general division would find the imaginary part as X (R + line) - X (R - line), which loses its
// digits when R is far above the line's impedance.
fn reflection(load: Complex, line: Positive) -> Complex {
  (sum, x) = (load.re + line, load.im)
  Complex { re: (load.re - line) * sum + x * x, im: 2 * x * line } / (sum * sum + x * x)
}
