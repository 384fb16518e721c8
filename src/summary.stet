// How the dipole loads a feed line, across the frequencies that were solved.
import ./complex { Complex }
import ./dipole { Positive }
import ./frequency { Frequency }
import ./refinement { Outcome }
import ./swr

// A result that an antenna could have, and the SWR that it gives on the user's line.
pub data Load { impedance: Complex, swr: F64 } where swr > 0

pub type Answer = converged(Load) | unconverged(Load?)

pub data Row { frequency: Frequency, answer: Answer }

// Returns a row for each distinct frequency, in rising order. Frequency i gave `outcomes[i]`.
pub fn rows(frequencies: [Frequency], outcomes: [Outcome], line: Positive) -> List<Row> {
  require outcomes.size == frequencies.size

  var sorted = List.filled_by(frequencies.size, i => {
    Row { frequency: frequencies[i], answer: answer_for(outcomes[i], line) }
  })

  sorted.sort_by(row => F64(row.frequency.megahertz))
  sorted.dedup_by(row => F64(row.frequency.megahertz))
  sorted
}

fn answer_for(outcome: Outcome, line: Positive) -> Answer {
  if outcome.verdict is :unphysical { return :unconverged(none) }
  impedance = outcome.rounds.impedances.last() else return :unconverged(none)
  load = Load { impedance, swr: swr.of(impedance, line) }
  if outcome.verdict is :converged { :converged(load) } else { :unconverged(load) }
}
