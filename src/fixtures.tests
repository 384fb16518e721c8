// Made-up values that the tests of several modules share.
import ./complex { Complex }
import ./dipole { Dipole }
import ./frequency
import ./refinement { Round }
import ./summary { Answer, Load, Row }
import ./swr

pub fn decimal(text: Str) -> F64 { text.to_float() else panic("it's a number: {text}") }

// At this frequency, a meter is a wavelength.
pub fn in_wavelengths(length: F64, radius: F64) -> Dipole {
  Dipole { length, radius, megahertz: 299.792458 }
}

// A load on a 50 ohm line. Its rounds start at `first_count` segments, and give these impedances.
pub fn load_from(impedances: [Complex], first_count: Int = 32) -> Load {
  impedance = impedances.last() else panic("a load has rounds")
  rounds = List.filled_by(impedances.size, i => {
    Round { segments: first_count << i, impedance: impedances[i] }
  })

  Load { rounds, swr: swr.of(impedance, 50), warnings: [] }
}

// Gives each answer the next frequency in `megahertz`, which is written as on the command line.
pub fn rows_at(megahertz: Str, answers: [Answer]) -> List<Row> {
  frequencies = frequency.read_all(megahertz.words().map(word => "{word}")) catch _ {
    panic("they're frequencies")
  }

  List.filled_by(answers.size, i => Row { frequency: frequencies[i], answer: answers[i] })
}
