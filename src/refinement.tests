import ./complex { Complex }
import ./dipole { Dipole }
import ./fixtures { in_wavelengths }
import ./hallen
import ./moments

const usual = Criteria { tolerance: :percent(2), min_radii: 2 }

fn refine_quietly(dipole: Dipole, criteria: Criteria) -> Outcome {
  refine(dipole, criteria, _ => {})
}

fn counts_of(rounds: [Round]) -> List<Int> { rounds.map(round => round.segments) }

test "each round is passed on as it's solved" {
  dipole = in_wavelengths(0.5, 1e-5)
  var seen = List<List<Round>>()
  outcome = refine(dipole, usual, rounds => seen.push(rounds))
  expect outcome.verdict == :converged
  expect seen.map(counts_of) == [[32], [32, 64], [32, 64, 128]]
  expect impedances_of(outcome.rounds)
    == [32, 64, 128].map(count => moments.feed_impedance(dipole, count))
}

test "the limit stops refining before the round that would break it" {
  outcome = refine_quietly(in_wavelengths(0.5, 1e-3), Criteria { ..usual, tolerance: :ohms(0.01) })
  expect counts_of(outcome.rounds) == [32, 64, 128]
  expect outcome.verdict == :stopped(:too_short, 256)
}

test "settling in the last round that's allowed is converged" {
  outcome = refine_quietly(in_wavelengths(0.5, 1e-5), Criteria { ..usual, min_radii: 390 })
  expect outcome.verdict == :converged
}

test "nothing is solved if the first round would break the limit" {
  dipole = in_wavelengths(0.5, 0.2)
  expect refine_quietly(dipole, usual)
    == Outcome { dipole, rounds: [], verdict: :stopped(:too_short, 2) }
}

test "a resonant dipole converges, though its reactance changes sign" {
  outcome = refine_quietly(in_wavelengths(0.4878, 1e-5), usual)
  expect outcome.verdict == :converged
  expect outcome.rounds[0].impedance.im < 0 < outcome.rounds[2].impedance.im
}

test "a result that no antenna could have isn't converged" {
  outcome =
    refine_quietly(in_wavelengths(0.5, 0.5), Criteria { tolerance: :ohms(1e9), min_radii: 1e-3 })
  expect outcome.verdict == :unphysical
}

// What a percentage of X is a percentage of.
fn reactance_scale(impedance: Complex) -> F64 {
  floor = if impedance.re > 1000 { impedance.re / 10 } else { min(impedance.re, 100.0) }
  max(impedance.im.abs(), floor)
}

fn converged_answer(dipole: Dipole, percent: Positive) -> Complex {
  outcome = refine_quietly(dipole, Criteria { tolerance: :percent(percent), min_radii: 0.1 })
  expect outcome.verdict == :converged
  outcome.rounds.last()?.impedance else panic("a converged answer has rounds")
}

fn check_against_finest(length: F64, thickness: F64, percents: [F64]) {
  dipole = in_wavelengths(length, length * thickness)
  finest = moments.feed_impedance(dipole, 4096)
  for percent in percents {
    answer = converged_answer(dipole, percent)
    expect (answer.re - finest.re).abs() <= percent / 100 * finest.re
    expect (answer.im - finest.im).abs() <= percent / 100 * reactance_scale(finest)
  }
}

// A converged answer that's far off is the harm that the rule for settling is meant to prevent.
test "these wires converge to within their tolerance of a solve with far more segments" {
  check_against_finest(each(0.01, 0.3, 0.48, 0.5, 1.0, 1.5), each(1e-3, 1e-4, 1e-6), [5, 2, 1])
}

test "near antiresonance, thin wires are within their tolerance down to 1%, and tubing to 2%" {
  check_against_finest(0.9, 1e-6, [5, 2, 1])
  check_against_finest(0.9, 1e-4, [5, 2, 1])
  check_against_finest(0.9, 1e-3, [5, 2])
}

// The tolerance bounds the change and not the error. This X turns around at 512 segments, so three
// rounds agree within the 2.03 ohms that it's allowed, while it has further to go.
test "an X that turns around can converge with an error that's over its allowance" {
  dipole = in_wavelengths(0.9, 0.9 * 1e-3)
  (answer, finest) = (converged_answer(dipole, 1), moments.feed_impedance(dipole, 4096))
  expect (answer.re - finest.re).abs() <= 0.01 * finest.re
  expect 2.37 < answer.im - finest.im < 2.38
}

test "a converged answer for tubing is within its tolerance of another solver's" {
  length = each(0.05, 0.3, 0.47, 0.5, 0.75, 1.0)
  (radii, percent) = each((300.0, 10.0), (600.0, 5.0), (2000.0, 2.0))
  dipole = in_wavelengths(length, length / radii)
  outcome = refine_quietly(dipole, Criteria { ..usual, tolerance: :percent(percent) })
  expect outcome.verdict == :converged
  answer = outcome.rounds.last()?.impedance else panic("a converged answer has rounds")
  expected = hallen.tube_impedance(length, dipole.radius, length / 50)
  expect (answer.re - expected.re).abs() <= percent / 100 * expected.re
  expect (answer.im - expected.im).abs() <= percent / 100 * reactance_scale(expected)
}

// Any numbers that the command line accepts may come, however absurd. The limit is raised where it
// would allow more than 128 segments, only to keep the test quick.
test "refining ends without a crash, and never converges on nonsense" (
  dipole: Dipole,
  criteria: Criteria,
) {
  min_radii = Positive.of(max(criteria.min_radii, dipole.length / dipole.radius / 128)) else return
  outcome = refine_quietly(dipole, Criteria { ..criteria, min_radii })
  if outcome.verdict is :converged {
    expect impedances_of(outcome.rounds).all(z => z.re > 0 and z.abs().is_finite())
  }
}
