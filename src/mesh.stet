// Decides how finely a wire may be cut, and where refining starts.
import ./dipole { Dipole, Positive, is_at_most }

// A round of this size would take about a week. Stopping here keeps an absurd input from exhausting
// the memory.
pub const max_segments = 1 << 24

// Why a count of segments can't be used.
pub type Limit = too_short | too_many

// The rules in a user's terms, for claims. Each is about cutting the wire into `count` segments,
// and leaves a part in 1e15 for the rounding of decimals.
pub spec fn is_too_short(dipole: Dipole, min_radii: Positive, count: Int) -> Bool {
  not (dipole.length / F64(count) * (1 + 1e-15) >= min_radii * dipole.radius)
}

pub spec fn is_allowed(dipole: Dipole, min_radii: Positive, count: Int) -> Bool {
  count <= 16_777_216 and not is_too_short(dipole, min_radii, count)
}

// Each segment is at most a quarter of a wavelength.
pub spec fn follows_current(dipole: Dipole, count: Int) -> Bool {
  dipole.length / F64(count) <= 299.792458 / dipole.megahertz / 4 * (1 + 1e-15)
}

// Each segment is at most two feed gaps.
pub spec fn sees_gap(dipole: Dipole, count: Int) -> Bool {
  dipole.length / F64(count)
    <= 2 * (min(dipole.length, 299.792458 / dipole.megahertz) / 50) * (1 + 1e-15)
}

// Some power of two would do for a first round.
pub spec fn can_be_solved(dipole: Dipole, min_radii: Positive) -> Bool {
  any power in 1..=24 {
    is_allowed(dipole, min_radii, 1 << power) and follows_current(dipole, 1 << power)
  }
}

// `min_radii` is the shortest segment that's allowed, as a multiple of the radius.
pub fn limit(dipole: Dipole, min_radii: Positive, segments: Int) -> Limit? {
  claim (result is none) == is_allowed(dipole, min_radii, segments)
  claim (result == :too_short) == is_too_short(dipole, min_radii, segments)

  // The solver works with the radius in segments, and rounding doesn't let that get past the limit.
  claim if result is none and segments >= 2 {
    dipole.radius / (dipole.length / F64(segments)) * min_radii <= 1 + 1e-12
  }

  if not is_at_most(min_radii * dipole.radius, dipole.segment_length(segments)) {
    return :too_short
  }

  if segments > max_segments { return :too_many }
  none
}

// Returns the count for the first round, which is a power of two.
//
// Segments much longer than the feed gap can't see it, and their results can rest on a false
// plateau. So the first round's are at most two gaps long, and the third's, which is the first that
// can converge, half a gap. A wire that's too thick for that gets the finest cut that it allows.
//
// Segments longer than a quarter of a wavelength can't follow the current at all. If the wire
// allows no others, this returns a count that `limit` refuses.
pub fn first_count(dipole: Dipole, min_radii: Positive) -> Int {
  claim terminates
  claim result >= 2 and result % 2 == 0
  claim any power in 1..=25 { result == 1 << power }

  // It's only refused if no other count would have done.
  claim is_allowed(dipole, min_radii, result) == can_be_solved(dipole, min_radii)

  // It's fine enough, unless no second round can follow, and it's no finer than it has to be.
  claim if is_allowed(dipole, min_radii, result) {
    follows_current(dipole, result)
      and (sees_gap(dipole, result) or not is_allowed(dipole, min_radii, 2 * result))
  }

  claim result == 2 or not sees_gap(dipole, result / 2)

  var segments = 2
  spec var power = 1
  while limit(dipole, min_radii, segments) is none {
    invariant 1 <= power <= 25 and segments == 1 << power
    invariant segments == 2 or not sees_gap(dipole, segments / 2)
    invariant is_allowed(dipole, min_radii, segments)
      or every coarser in 1..power { not follows_current(dipole, 1 << coarser) }
    decreases 25 - power

    length = dipole.segment_length(segments)
    must_refine = not is_at_most(length, dipole.wavelength() / 4)
    should_refine = not is_at_most(length, 2 * dipole.feed_gap())
      and limit(dipole, min_radii, 2 * segments) is none
    if not must_refine and not should_refine { break }

    // These two steps save the prover minutes of search.
    prove must_refine == not follows_current(dipole, 1 << power)
    prove if must_refine {
      every coarser in 1..=power { not follows_current(dipole, 1 << coarser) }
    }

    segments *= 2
    spec power += 1
  }

  segments
}
