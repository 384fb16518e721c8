// These rows are made up, to reach the ties and zeros that a solver seldom gives.
import ./fixtures { load_from, rows_at }
import ./summary { Answer, Load }

fn load(reactance: F64, swr: F64) -> Load { Load { ..refined(32, [reactance]), swr } }

// Its rounds start at `first` segments, and give these reactances.
fn refined(first: Int, reactances: [F64]) -> Load {
  load_from(reactances.map(im => Complex { re: 50, im }), first)
}

fn with_x(reactance: F64) -> Answer { :converged(load(reactance, 1)) }

fn with_rounds(first: Int, reactances: [F64]) -> Answer { :converged(refined(first, reactances)) }

fn with_swr(swr: F64) -> Answer { :converged(load(0, swr)) }

test "a tie for the lowest SWR goes to the lower frequency, but only if it's exact" {
  expect lowest_swr(rows_at("1 2 3", [3.0, 1.5, 1.5].map(with_swr))) == Lowest { at: 1, swr: 1.5 }
  expect lowest_swr(rows_at("1 2", [1.50001, 1.5].map(with_swr))) == Lowest { at: 1, swr: 1.5 }
}

test "an unconverged row never has the lowest SWR" {
  answer: Answer = each(:unconverged(load(0, 1)), :unconverged(none))
  expect lowest_swr(rows_at("1", [answer])) is none
  expect lowest_swr(rows_at("1 2", [answer, with_swr(9)])) == Lowest { at: 1, swr: 9 }
}

test "a resonance is only given a frequency if its rows are close" {
  expect resonances(rows_at("100 102 104.05", [-1.0, 3.0, -1.0].map(with_x))) == [
    Resonance { lower: 0, is_rising: true, near: 100.5 },
    Resonance { lower: 1, is_rising: false, near: none },
  ]
}

test "a reactance of zero isn't negative" {
  zero = each(0.0, -0.0)
  expect resonances(rows_at("100 101 102", [1.0, zero, 1.0].map(with_x))) == []
  expect resonances(rows_at("100 101 102", [-1.0, zero, -1.0].map(with_x))) == [
    Resonance { lower: 0, is_rising: true, near: 101 },
    Resonance { lower: 1, is_rising: false, near: 101 },
  ]
}

test "a resonance never rests on an unconverged row, or reaches across one" {
  answer: Answer = each(:unconverged(load(-1, 1)), :unconverged(load(1, 1)), :unconverged(none))
  expect resonances(rows_at("100 100.5 101", [with_x(-1), answer, with_x(1)])) == []
}

test "a sign change between close rows counts just if X moves that way at their last shared count" {
  // They share 64 and 128 segments, and X moves the other way at 64.
  (sign, change) = (each(1.0, -1.0), each(0.5, 0.0, -0.5))
  below = with_rounds(32, [-3, -2, -1.0].map(x => sign * x))
  above = with_rounds(64, [-2 - change, -1 + change, 1].map(x => sign * x))
  found = Resonance { lower: 0, is_rising: sign > 0, near: 101 }
  expect resonances(rows_at("100 102", [below, above])) == if change > 0 { [found] } else { [] }
  expect resonances(rows_at("100 102.01", [below, above])) == [Resonance { ..found, near: none }]
}

// X crosses zero after the first row, and steps back at the third, which stopped a round sooner.
fn stepping_back(sign: F64) -> List<Answer> {
  [
    with_rounds(32, [-4 * sign, -sign]),
    with_rounds(32, [-2 * sign, sign]),
    with_rounds(32, [-sign]),
  ]
}

fn found_at(megahertz: Str, answers: [Answer]) -> List<Int> {
  resonances(rows_at(megahertz, answers)).map(resonance => resonance.lower)
}

test "a second finding of a kind is only left out if it's close to the upper row of the first" {
  sign = each(1.0, -1.0)
  answers = stepping_back(sign) + [with_x(-sign), with_x(sign)]
  expect found_at("99 100 101 102 103", answers) == [0]
  expect found_at("99 100 101 102.01 103", answers) == [0, 3]
}

test "a repeat is measured from the last finding that was given, and not from one left out" {
  answers = stepping_back(1) + [with_rounds(32, [-0.5, 1]), with_x(-0.25), with_x(1)]
  expect found_at("99 100 100.5 101 102 103", answers) == [0]
  expect found_at("99 100 100.5 101 102.01 103", answers) == [0, 4]
}

test "a second finding of a kind stays if an unconverged row or the other kind lies between" {
  answer: Answer = each(:unconverged(load(-1, 1)), :unconverged(none))
  expect found_at("100:101:0.1", stepping_back(1) + [answer, with_x(-1), with_x(1)]) == [0, 4]
  expect found_at("100:101:0.1", [-1.0, 1.0, -1.0, 1.0].map(with_x)) == [0, 1, 2]
}

// A row's first round has 32 or 64 segments, and it stops after three to five.
type FirstRound = Int where 0 <= it <= 1
type RoundCount = Int where 3 <= it <= 5
type Stops = List<(FirstRound, RoundCount)> where 2 <= it.size <= 12
type ErrorInOhms = Int where -6 <= it <= 6

// This knows nothing of the rule. The antenna's X crosses zero once, by an ohm for each row, and
// each segment count has its own error.
test "an X that crosses zero once has one finding, wherever each row stopped refining" (
  stops: Stops,
  errors: [ErrorInOhms; 6],
  is_rising: Bool,
) {
  loads = List.filled_by(stops.size, row => {
    (first, count) = stops[row]
    x = F64(row - stops.size / 2) * if is_rising { 1.0 } else { -1.0 }
    refined(32 << first, errors[first..first + count].map(error => x + F64(error)))
  })

  found = resonances(rows_at("100:102:0.1", loads.map(each_load => Answer.converged(each_load))))
  is_negative = loads.map(each_load => each_load.impedance().im < 0)
  is_seen = is_negative.find(is_rising) is some(start) and is_negative[start..].has(not is_rising)
  expect found.map(resonance => resonance.is_rising) == if is_seen { [is_rising] } else { [] }
}

test "a band takes in an SWR that's exactly the limit, but not one that rounds to it" {
  expect bands(rows_at("100 101 102 103", [2.0, 2.0, 2.00001, 1.0].map(with_swr)), 2)
    == [Band { first: 0, last: 1 }, Band { first: 3, last: 3 }]
}

test "a band ends where the next row isn't close, however wide it is by then" {
  expect bands(rows_at("100 102 104.04 106.13", [1.0, 1.0, 1.0, 1.0].map(with_swr)), 2)
    == [Band { first: 0, last: 2 }, Band { first: 3, last: 3 }]
}

test "a band never holds an unconverged row, or reaches across one" {
  answer: Answer = each(:unconverged(load(0, 1)), :unconverged(none))
  expect bands(rows_at("100 100.5 101", [with_swr(1), answer, with_swr(1)]), 2)
    == [Band { first: 0, last: 0 }, Band { first: 2, last: 2 }]
}
