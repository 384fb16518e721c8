// What an answer can be warned of. The answer, the summary and the saved file all take their
// warnings from here, so one that's added here reaches all three.
import ./dipole { Dipole }
import ./refinement { Outcome }

// Above this many ohms, the admittance is so small that the gap's own capacitance, which is across
// the feed, can outweigh it.
const gap_sensitive_resistance = 1000.0

// An answer prints the message. The summary and the file give the label.
pub table Warning | label: Str      | message: Str {
  not_thin        | "not thin"      | "the radius is over 2% of the length or the wavelength, so this isn't a thin wire."
  gap_sensitive   | "gap-sensitive" | "R is over 1000 ohm, so this answer depends on the feed gap."
}

// All of an answer's warnings, in the order that it prints them.
pub fn of(outcome: Outcome) -> List<Warning> { about_wire(outcome.dipole) + about_result(outcome) }

// These are known before anything is solved, so they go in the heading.
pub fn about_wire(dipole: Dipole) -> List<Warning> {
  if dipole.is_thin() { [] } else { [:not_thin] }
}

// These are only known once refining has stopped, so they end the answer.
pub fn about_result(outcome: Outcome) -> List<Warning> {
  impedance = outcome.impedance() else return []
  if impedance.re > gap_sensitive_resistance { [:gap_sensitive] } else { [] }
}
