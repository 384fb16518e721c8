// These rows are made up, to reach the ties and zeros that a solver seldom gives.
import ./frequency
import ./summary { Answer, Load }

fn load(reactance: F64, swr: F64) -> Load { Load { ..refined(32, [reactance]), swr } }

// Its rounds start at `first` segments, and give these reactances.
fn refined(first: Int, reactances: [F64]) -> Load {
  impedances = reactances.map(im => Complex { re: 50, im })
  segments = List.filled_by(reactances.size, round => first << round)
  Load {
    impedance: impedances[impedances.size - 1],
    swr: 1,
    rounds: Rounds { segments, impedances },
  }
}

fn with_x(reactance: F64) -> Answer { :converged(load(reactance, 1)) }

fn with_swr(swr: F64) -> Answer { :converged(load(0, swr)) }

fn rows_at(megahertz: Str, answers: [Answer]) -> List<Row> {
  frequencies = frequency.read_all(megahertz.words().map(word => "{word}")) catch _ {
    panic("they're frequencies")
  }

  List.filled_by(answers.size, i => Row { frequency: frequencies[i], answer: answers[i] })
}

test "a tie for the lowest SWR goes to the lower frequency, but only if it's exact" {
  expect lowest_swr(rows_at("1 2 3", [3.0, 1.5, 1.5].map(with_swr))) == Lowest { at: 1, swr: 1.5 }
  expect lowest_swr(rows_at("1 2", [1.50001, 1.5].map(with_swr))) == Lowest { at: 1, swr: 1.5 }
}

test "an unconverged row never has the lowest SWR" {
  answer: Answer = each(:unconverged(load(0, 1)), :unconverged(none))
  expect lowest_swr(rows_at("1", [answer])) is none
  expect lowest_swr(rows_at("1 2", [answer, with_swr(9)])) == Lowest { at: 1, swr: 9 }
}

test "a resonance is only given a frequency if its rows are close" {
  expect resonances(rows_at("100 102 104.05", [-1.0, 3.0, -1.0].map(with_x))) == [
    Resonance { lower: 0, is_rising: true, near: 100.5 },
    Resonance { lower: 1, is_rising: false, near: none },
  ]
}

test "a reactance of zero isn't negative" {
  zero = each(0.0, -0.0)
  expect resonances(rows_at("100 101 102", [1.0, zero, 1.0].map(with_x))) == []
  expect resonances(rows_at("100 101 102", [-1.0, zero, -1.0].map(with_x))) == [
    Resonance { lower: 0, is_rising: true, near: 101 },
    Resonance { lower: 1, is_rising: false, near: 101 },
  ]
}

test "a resonance never rests on an unconverged row, or reaches across one" {
  answer: Answer = each(:unconverged(load(-1, 1)), :unconverged(load(1, 1)), :unconverged(none))
  expect resonances(rows_at("100 100.5 101", [with_x(-1), answer, with_x(1)])) == []
}

// A row's first round has 32 or 64 segments, and it stops after three to five.
type FirstRound = Int where 0 <= it <= 1
type RoundCount = Int where 3 <= it <= 5
type Stops = List<(FirstRound, RoundCount)> where 2 <= it.size <= 12
type ErrorInOhms = Int where -6 <= it <= 6

// This knows nothing of the rule. The antenna's X crosses zero once, by an ohm for each row, and
// each segment count has its own error.
test "an X that crosses zero once has one finding, wherever each row stopped refining" (
  stops: Stops,
  errors: [ErrorInOhms; 6],
  is_rising: Bool,
) {
  loads = List.filled_by(stops.size, row => {
    (first, count) = stops[row]
    x = F64(row - stops.size / 2) * if is_rising { 1.0 } else { -1.0 }
    refined(32 << first, errors[first..first + count].map(error => x + F64(error)))
  })

  found = resonances(rows_at("100:102:0.1", loads.map(each_load => Answer.converged(each_load))))
  is_negative = loads.map(each_load => each_load.impedance.im < 0)
  is_seen = is_negative.find(is_rising) is some(start) and is_negative[start..].has(not is_rising)
  expect found.map(resonance => resonance.is_rising) == if is_seen { [is_rising] } else { [] }
}

test "a band takes in an SWR that's exactly the limit, but not one that rounds to it" {
  expect bands(rows_at("100 101 102 103", [2.0, 2.0, 2.00001, 1.0].map(with_swr)), 2)
    == [Band { first: 0, last: 1 }, Band { first: 3, last: 3 }]
}

test "a band ends where the next row isn't close, however wide it is by then" {
  expect bands(rows_at("100 102 104.04 106.13", [1.0, 1.0, 1.0, 1.0].map(with_swr)), 2)
    == [Band { first: 0, last: 2 }, Band { first: 3, last: 3 }]
}

test "a band never holds an unconverged row, or reaches across one" {
  answer: Answer = each(:unconverged(load(0, 1)), :unconverged(none))
  expect bands(rows_at("100 100.5 101", [with_swr(1), answer, with_swr(1)]), 2)
    == [Band { first: 0, last: 0 }, Band { first: 2, last: 2 }]
}
