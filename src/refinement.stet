// Doubles the segment count until the impedance settles, or a limit stops it.
import ./complex { Complex }
import ./dipole { Dipole, Positive }
import ./mesh
import ./moments
import ./tolerance { Tolerance, last_three_agree }

// What the user asks of an answer. `min_radii` is the shortest segment, as a multiple of the
// radius.
pub data Criteria { tolerance: Tolerance, min_radii: Positive }

pub type Verdict =
  | converged
  | stopped(limit: mesh.Limit, refused_segments: Int)
  | unphysical  // The last round's resistance isn't positive, or a part of it isn't a number.

// One solve: how many segments the wire was cut into, and the impedance that they gave.
pub data Round { segments: Int, impedance: Complex }

fn impedances_of(rounds: [Round]) -> List<Complex> {
  // The claims below use this as the code does, so they couldn't show a slip in it.
  claim result.size == rounds.size
    and every i, round in rounds { identical(result[i], round.impedance) }

  rounds.map(round => round.impedance)
}

pub data Outcome { dipole: Dipole, rounds: List<Round>, verdict: Verdict }

// The last round's impedance, unless there's none or no antenna could have it.
pub fn Outcome.impedance(self) -> Complex? {
  if @verdict is :unphysical { none } else { @rounds.last()?.impedance }
}

// Calls `on_round` with the rounds so far, as soon as each is solved.
pub fn refine<E>(dipole: Dipole, criteria: Criteria, on_round: fn([Round]) fails E) -> Outcome {
  // No solve has segments that are too short.
  claim before moments.feed_impedance(solved, count) {
    identical(solved, dipole) and not mesh.is_too_short(dipole, criteria.min_radii, count)
  } except [on_round]

  // The rounds are the solver's own, in order, and no solve is left out.
  claim if succeeds {
    identical(result.dipole, dipole)
      and are_solves(dipole, result.rounds)
      and moments.feed_impedance.calls.size == result.rounds.size
  } except [on_round]

  // Converged means that the last three rounds agree.
  claim if succeeds and result.verdict is not :unphysical {
    (result.verdict is :converged)
      == last_three_agree(criteria.tolerance, impedances_of(result.rounds))
  }

  // It only blames the segments' length when twice as many really would be too short.
  claim if succeeds and result.verdict is :stopped(:too_short, refused) {
    mesh.is_too_short(dipole, criteria.min_radii, refused)
      and if result.rounds.last() is some(last) { refused == 2 * last.segments }
  }

  // Each round has twice the segments of the one before.
  claim if succeeds { doubles(result.rounds) }

  // It only says "too many" past 2^24 segments, and when their length isn't the reason.
  claim if succeeds and result.verdict is :stopped(:too_many, refused) {
    refused > 16_777_216
      and not mesh.is_too_short(dipole, criteria.min_radii, refused)
      and if result.rounds.last() is some(last) { refused == 2 * last.segments }
  }

  // It says "unphysical" exactly when the last round is, and no round follows such a one.
  claim if succeeds {
    (result.verdict is :unphysical)
      == (result.rounds.last() is some(last) and not could_be_real(last.impedance))
  }

  // It stops as soon as there's a reason to.
  claim if succeeds {
    every i in 0..result.rounds.size - 1 {
      goes_on_after(criteria.tolerance, impedances_of(result.rounds), i)
    }
  }

  // There's no result only if there was no count to start from.
  claim if succeeds {
    result.rounds.is_empty() == not mesh.can_be_solved(dipole, criteria.min_radii)
  }

  // The first count that's solved, or else the one that's refused, is the mesh's.
  claim if succeeds {
    start = mesh.first_count(dipole, criteria.min_radii)
    if result.rounds.first() is some(first) {
      first.segments == start
    } else {
      result.verdict is :stopped(_, refused) and refused == start
    }
  }

  // Segments that are too long to see the feed gap can agree on a wrong answer, so they get no say.
  claim if succeeds and result.verdict is :converged {
    mesh.sees_gap(dipole, result.rounds[0].segments)
  }

  var rounds = List<Round>(), segments = mesh.first_count(dipole, criteria.min_radii)
  loop {
    invariant doubles(rounds)
    invariant if rounds.last() is some(last) { segments == 2 * last.segments }
    invariant not last_three_agree(criteria.tolerance, impedances_of(rounds))
    invariant are_solves(dipole, rounds)
    invariant if rounds.size >= 2 { mesh.sees_gap(dipole, rounds[0].segments) }
    invariant moments.feed_impedance.calls.size == rounds.size
    invariant (rounds.first()?.segments else segments)
      == mesh.first_count(dipole, criteria.min_radii)
    invariant every i in 0..rounds.size {
      goes_on_after(criteria.tolerance, impedances_of(rounds), i)
    }

    if mesh.limit(dipole, criteria.min_radii, segments) is some(limit) {
      return Outcome { dipole, rounds, verdict: :stopped(limit, segments) }
    }

    impedance = moments.feed_impedance(dipole, segments)
    rounds.push(Round { segments, impedance })
    on_round(rounds)
    if not is_physical(impedance) { return Outcome { dipole, rounds, verdict: :unphysical } }
    if criteria.tolerance.has_settled(impedances_of(rounds)) {
      return Outcome { dipole, rounds, verdict: :converged }
    }

    segments *= 2
  }
}

// Each round's impedance is what the solver gives for this wire and that round's count.
pub spec fn are_solves(dipole: Dipole, rounds: [Round]) -> Bool {
  every round in rounds {
    round.segments >= 2
      and round.segments % 2 == 0
      and identical(round.impedance, moments.feed_impedance(dipole, round.segments))
  }
}

spec fn doubles(rounds: [Round]) -> Bool {
  every i in 1..rounds.size { rounds[i].segments == 2 * rounds[i - 1].segments }
}

spec fn could_be_real(impedance: Complex) -> Bool {
  0 < impedance.re <= F64.max_value() and impedance.im.abs() <= F64.max_value()
}

spec fn goes_on_after(tolerance: Tolerance, impedances: [Complex], round: Int) -> Bool {
  0 <= round < impedances.size
    and could_be_real(impedances[round])
    and not last_three_agree(tolerance, impedances[..round + 1])
}

// An antenna with no source of its own can only absorb power.
fn is_physical(impedance: Complex) -> Bool {
  impedance.re > 0 and impedance.re.is_finite() and impedance.im.is_finite()
}
