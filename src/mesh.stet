// Decides how finely a wire may be cut, and where refining starts.
import ./dipole { Dipole, Positive }

// A round of this size would take about a week. Stopping here keeps an absurd input from exhausting
// the memory.
pub const max_segments = 1 << 24

// Why a count of segments can't be used.
pub type Limit = too_short | too_many

// `min_radii` is the shortest segment that's allowed, as a multiple of the radius.
pub fn limit(dipole: Dipole, min_radii: Positive, segments: Int) -> Limit? {
  // The solver works with the radius in segments, and rounding doesn't let that get past the limit.
  claim if result is none and segments >= 2 {
    dipole.radius / (dipole.length / F64(segments)) * min_radii <= 1 + 1e-12
  }

  if not (dipole.segment_length(segments) >= min_radii * dipole.radius) { return :too_short }
  if segments > max_segments { return :too_many }
  none
}

// Returns the count for the first round, which is a power of two.
//
// Segments much longer than the feed gap can't see it, and their results can rest on a false
// plateau. So the first round's are at most two gaps long, and the third's, which is the first that
// can converge, half a gap. A wire that's too thick for that gets the finest cut that it allows.
//
// Segments longer than a quarter of a wavelength can't follow the current at all. If the wire
// allows no others, this returns a count that `limit` refuses.
pub fn first_count(dipole: Dipole, min_radii: Positive) -> Int {
  claim result >= 2 and result % 2 == 0

  var segments = 2
  while limit(dipole, min_radii, segments) is none {
    length = dipole.segment_length(segments)
    must_refine = length > dipole.wavelength() / 4
    should_refine =
      length > 2 * dipole.feed_gap() and limit(dipole, min_radii, 2 * segments) is none
    if not must_refine and not should_refine { break }
    segments *= 2
  }

  segments
}
