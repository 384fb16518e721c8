// The method of moments: one solve of a dipole, with a given number of equal segments.
import math { tau }
import ./complex { Complex }
import ./coupling { Segment }
import ./dipole { Dipole }
import ./quadrature
import ./toeplitz

// Returns the voltage divided by the current at the center, in ohms. The count has to be even, so
// that a joint is at the center.
pub fn feed_impedance(dipole: Dipole, segments: Int) -> Complex {
  require segments >= 2, segments % 2 == 0

  // The wire is cut into just that many segments, and there's an unknown for each joint.
  claim before Segment.mutual_impedances(segment, joints) {
    joints + 1 == segments and is_cut_from(segment, dipole, segments)
  }

  claim before toeplitz.solve(first_row, _) {
    last Segment.mutual_impedances returned couplings and identical(first_row, couplings)
  }

  Complex { re: 1 } / currents(dipole, segments)[segments / 2 - 1]
}

// Says that `segment` is one of `count` equal parts of the wire. A Segment's radius is measured in
// segments, and its phase in radians.
pub spec fn is_cut_from(segment: Segment, dipole: Dipole, count: Int) -> Bool {
  meters = dipole.length / F64(count)
  identical(segment.radius, dipole.radius / meters)
    and identical(segment.phase, tau * meters / (299.792458 / dipole.megahertz))
}

// Returns the current that one volt drives through each joint between segments, from end to end.
fn currents(dipole: Dipole, segments: Int) -> List<Complex> {
  segment_length = dipole.segment_length(segments)
  segment = Segment {
    phase: tau * segment_length / dipole.wavelength(),
    radius: dipole.radius / segment_length,
  }

  joints = segments - 1
  gap = dipole.feed_gap() / segment_length
  voltages = List.filled_by(joints, joint => voltage(segment, gap, F64(joint - joints / 2)))
  toeplitz.solve(segment.mutual_impedances(joints), voltages)
}

// Returns the share of the source's volt that drives the shape at `joint`, which is the mean of
// that shape over the gap. Both are measured in segments, and `joint` from the center.
fn voltage(segment: Segment, gap: F64, joint: F64) -> Complex {
  var total = Complex {}
  for start in [joint - 1, joint] {
    (low, high) = (max(start, -gap / 2), min(start + 1, gap / 2))
    if low < high {
      total += quadrature.smooth(low, high, z => Complex { re: segment.shape((z - joint).abs()) })
    }
  }

  total / gap
}
