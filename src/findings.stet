// What a summary's rows show. They're in rising order, and each finding gives their positions.
import ./summary { Row }

// X changes sign between the row at `lower` and the next. `near` is in megahertz.
pub data Resonance { lower: Int, is_rising: Bool, near: F64? }

// The first of the converged rows that have the lowest SWR.
pub data Lowest { at: Int, swr: F64 }

pub fn lowest_swr(rows: [Row]) -> Lowest? {
  var lowest: Lowest? = none
  for at, row in rows {
    :converged(load) = row.answer else continue
    if lowest is some(best) and best.swr <= load.swr { continue }
    lowest = Lowest { at, swr: load.swr }
  }

  lowest
}

pub fn resonances(rows: [Row]) -> List<Resonance> {
  var found = List<Resonance>()
  for lower in 0..rows.size - 1 {
    if resonance_above(rows, lower) is some(resonance) { found.push(resonance) }
  }

  found
}

fn resonance_above(rows: [Row], lower: Int) -> Resonance? {
  :converged(below) = rows[lower].answer else return none
  :converged(above) = rows[lower + 1].answer else return none
  (x_below, x_above) = (below.impedance.im, above.impedance.im)
  if (x_below < 0) == (x_above < 0) { return none }

  (from, to) = (rows[lower].frequency, rows[lower + 1].frequency)
  zero = from.megahertz + (to.megahertz - from.megahertz) * (x_below / (x_below - x_above))
  Resonance { lower, is_rising: x_below < 0, near: if from.is_close_to(to) { zero } else { none } }
}

pub fn unconverged_count(rows: [Row]) -> Int { rows.count(row => row.answer is :unconverged(_)) }
