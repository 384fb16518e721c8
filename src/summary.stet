// How the dipole loads a feed line, across the frequencies that were solved.
import ./complex { Complex }
import ./dipole { Positive }
import ./frequency { Frequency }
import ./refinement { Outcome, Round }
import ./swr
import ./warnings { Warning }

// Rounds that end in a result that an antenna could have, the SWR that it gives on the user's line,
// and its answer's warnings.
pub data Load { rounds: List<Round>, swr: F64, warnings: List<Warning> }
  where rounds.size > 0, swr > 0

pub fn Load.impedance(self) -> Complex { @rounds[@rounds.size - 1].impedance }

pub type Answer = converged(Load) | unconverged(Load?)

pub data Row { frequency: Frequency, answer: Answer }

// Returns none for a row of dashes.
pub fn Row.load(self) -> read Load? {
  match @answer {
    :converged(load) | :unconverged(some(load)) => load
    :unconverged(none) => none
  }
}

// Returns a row for each distinct frequency, in rising order. Frequency i gave `outcomes[i]`.
pub fn rows(frequencies: [Frequency], outcomes: [Outcome], line: Positive) -> List<Row> {
  require outcomes.size == frequencies.size
  claim every i in 1..result.size {
    result[i - 1].frequency.megahertz < result[i].frequency.megahertz
  }

  // Each row has its own frequency's answer, and no frequency is left out.
  claim every row in result {
    any i in 0..frequencies.size {
      row.frequency == frequencies[i] and stands_for(row.answer, outcomes[i])
    }
  }

  claim every frequency in frequencies {
    result.any(row => row.frequency.megahertz == frequency.megahertz)
  }

  var sorted = List.filled_by(frequencies.size, i => {
    Row { frequency: frequencies[i], answer: answer_for(outcomes[i], line) }
  })

  sorted.sort_by(row => F64(row.frequency.megahertz))
  sorted.dedup_by(row => F64(row.frequency.megahertz))
  sorted
}

// An answer only counts as converged if refining converged.
spec fn stands_for(answer: Answer, outcome: Outcome) -> Bool {
  match answer {
    :converged(load) => outcome.verdict is :converged and is_result_of(load, outcome)
    :unconverged(some(load)) => outcome.verdict is :stopped(_, _) and is_result_of(load, outcome)
    :unconverged(none) => outcome.verdict is :unphysical or outcome.rounds.is_empty()
  }
}

// It has the outcome's rounds and warnings, and its impedance is the last round's.
spec fn is_result_of(load: Load, outcome: Outcome) -> Bool {
  identical(load.rounds, outcome.rounds)
    and identical(outcome.rounds.last()?.impedance, some(load.impedance()))
    and load.warnings.has(:not_thin) == not outcome.dipole.is_thin()
    and load.warnings.has(:gap_sensitive) == (load.impedance().re > 1000)
}

fn answer_for(outcome: Outcome, line: Positive) -> Answer {
  claim stands_for(result, outcome)

  impedance = outcome.impedance() else return :unconverged(none)
  load = Load {
    rounds: outcome.rounds,
    swr: swr.of(impedance, line),
    warnings: warnings.of(outcome),
  }

  if outcome.verdict is :converged { :converged(load) } else { :unconverged(load) }
}
