// Doubles the segment count until the impedance settles, or a limit stops it.
import ./complex { Complex }
import ./dipole { Dipole, Positive }
import ./mesh
import ./moments
import ./tolerance { Tolerance, last_three_agree }

// What the user asks of an answer. `min_radii` is the shortest segment, as a multiple of the
// radius.
pub data Criteria { tolerance: Tolerance, min_radii: Positive }

pub type Verdict =
  | converged
  | stopped(limit: mesh.Limit, refused_segments: Int)
  | unphysical  // The last round's resistance isn't positive, or a part of it isn't a number.

// Round i has `segments[i]` segments, and gave `impedances[i]`.
pub data Rounds { segments: List<Int> = [], impedances: List<Complex> = [] }

pub data Outcome { rounds: Rounds, verdict: Verdict }

// Calls `on_round` with the rounds so far, as soon as each is solved.
pub fn refine<E>(dipole: Dipole, criteria: Criteria, on_round: fn(Rounds) fails E) -> Outcome {
  // No solve has segments that are too short.
  claim before moments.feed_impedance(solved, count) {
    identical(solved, dipole) and dipole.length / F64(count) >= criteria.min_radii * dipole.radius
  } except [on_round]

  // Converged means that the last three rounds agree.
  claim if succeeds and result.verdict is not :unphysical {
    (result.verdict is :converged) == last_three_agree(criteria.tolerance, result.rounds.impedances)
  }

  // It only blames the segments' length when twice as many really would be too short.
  claim if succeeds and result.verdict is :stopped(:too_short, refused) {
    not (dipole.length / F64(refused) >= criteria.min_radii * dipole.radius)
      and if result.rounds.segments.last() is some(last) { refused == 2 * last }
  }

  // Each round has twice the segments of the one before.
  claim if succeeds { doubles(result.rounds.segments) }

  var rounds = Rounds {}, segments = mesh.first_count(dipole, criteria.min_radii)
  loop {
    invariant doubles(rounds.segments)
    invariant if rounds.segments.last() is some(last) { segments == 2 * last }
    invariant not last_three_agree(criteria.tolerance, rounds.impedances)

    if mesh.limit(dipole, criteria.min_radii, segments) is some(limit) {
      return Outcome { rounds, verdict: :stopped(limit, segments) }
    }

    impedance = moments.feed_impedance(dipole, segments)
    rounds.segments.push(segments)
    rounds.impedances.push(impedance)
    on_round(rounds)
    if not is_physical(impedance) { return Outcome { rounds, verdict: :unphysical } }
    if criteria.tolerance.has_settled(rounds.impedances) {
      return Outcome { rounds, verdict: :converged }
    }

    segments *= 2
  }
}

spec fn doubles(counts: [Int]) -> Bool {
  every i in 1..counts.size { counts[i] == 2 * counts[i - 1] }
}

// An antenna with no source of its own can only absorb power.
fn is_physical(impedance: Complex) -> Bool {
  impedance.re > 0 and impedance.re.is_finite() and impedance.im.is_finite()
}
