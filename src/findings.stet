// What a summary's rows show. They're in rising order, and each finding gives their positions.
import ./summary { Row }

// X changes sign between the row at `lower` and the next. `near` is in megahertz.
pub data Resonance { lower: Int, is_rising: Bool, near: F64? }

// The first of the converged rows that have the lowest SWR.
pub data Lowest { at: Int, swr: F64 }

// The rows from `first` to `last`, which may be the same.
pub data Band { first: Int, last: Int }

pub fn lowest_swr(rows: [Row]) -> Lowest? {
  var lowest: Lowest? = none
  for at, row in rows {
    :converged(load) = row.answer else continue
    if lowest is some(best) and best.swr <= load.swr { continue }
    lowest = Lowest { at, swr: load.swr }
  }

  lowest
}

pub fn resonances(rows: [Row]) -> List<Resonance> {
  var found = List<Resonance>()
  for lower in 0..rows.size - 1 {
    if resonance_above(rows, lower) is some(resonance) { found.push(resonance) }
  }

  found
}

fn resonance_above(rows: [Row], lower: Int) -> Resonance? {
  :converged(below) = rows[lower].answer else return none
  :converged(above) = rows[lower + 1].answer else return none
  (x_below, x_above) = (below.impedance.im, above.impedance.im)
  if (x_below < 0) == (x_above < 0) { return none }

  (from, to) = (rows[lower].frequency, rows[lower + 1].frequency)
  zero = from.megahertz + (to.megahertz - from.megahertz) * (x_below / (x_below - x_above))
  Resonance { lower, is_rising: x_below < 0, near: if from.is_close_to(to) { zero } else { none } }
}

pub fn bands(rows: [Row], max_swr: F64) -> List<Band> {
  var found = List<Band>(), first = 0
  for at, row in rows {
    if not is_matched(row, max_swr) {
      first = at + 1
    } else if not continues_band(rows, at + 1, max_swr) {
      found.push(Band { first, last: at })
      first = at + 1
    }
  }

  found
}

fn is_matched(row: Row, max_swr: F64) -> Bool {
  row.answer is :converged(load) and load.swr <= max_swr
}

// Says that there's a row at `next`, and that it extends a band that has reached the row before.
fn continues_band(rows: [Row], next: Int, max_swr: F64) -> Bool {
  next < rows.size
    and is_matched(rows[next], max_swr)
    and rows[next - 1].frequency.is_close_to(rows[next].frequency)
}

pub fn unconverged_count(rows: [Row]) -> Int { rows.count(row => row.answer is :unconverged(_)) }
