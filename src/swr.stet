// The standing wave ratio on a line that feeds a load.
import ./complex { Complex }
import ./dipole { Positive }

// Returns (1 + G) / (1 - G), where G = |load - line| / |load + line|.
//
// For a bad match, G is so near 1 that 1 - G loses its digits. So this uses the equal
// (|load + line| + |load - line|)^2 / (4 R line), where nothing cancels. Both of its factors below
// are 1 or more, so neither overflows unless the answer does.
pub fn of(load: Complex, line: Positive) -> F64 {
  require load.re > 0

  mean = ((load + Complex { re: line }).abs() + (load - Complex { re: line }).abs()) / 2
  (mean / load.re) * (mean / line)
}
