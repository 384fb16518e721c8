// What a summary's rows show. They're in rising order, and each finding gives their positions.
import ./complex { Complex }
import ./frequency { are_close }
import ./refinement { Round }
import ./summary { Row }
import ./warnings { Warning }

// X changes sign between the row at `lower` and the next. `near` is in megahertz.
pub data Resonance { lower: Int, is_rising: Bool, near: F64? }

// The first of the converged rows that have the lowest SWR.
pub data Lowest { at: Int, swr: F64 }

// The rows from `first` to `last`, which may be the same.
pub data Band { first: Int, last: Int }

pub fn lowest_swr(rows: [Row]) -> Lowest? {
  // It's a converged row's own SWR, and there's one if any row converged.
  claim if result is some(lowest) { has_swr(rows, lowest.at, lowest.swr) }
  claim every i, row in rows {
    if row.answer is :converged(load) { result is some(lowest) and beats(lowest, i, load.swr) }
  }

  var lowest: Lowest? = none
  for at, row in rows {
    invariant if lowest is some(best) { best.at < at and has_swr(rows, best.at, best.swr) }

    :converged(load) = row.answer else continue
    if lowest is some(best) and best.swr <= load.swr { continue }
    lowest = Lowest { at, swr: load.swr }
  }

  lowest
}

spec fn has_swr(rows: [Row], at: Int, swr: F64) -> Bool {
  0 <= at < rows.size and rows[at].answer is :converged(load) and load.swr == swr
}

spec fn beats(lowest: Lowest, at: Int, swr: F64) -> Bool {
  lowest.swr < swr or (lowest.swr == swr and lowest.at <= at)
}

pub fn resonances(rows: [Row]) -> List<Resonance> {
  // Each is a sign change that counts, and none repeats the one before it.
  claim every resonance in result { is_resonance(rows, resonance) }
  claim every i in 1..result.size {
    result[i - 1].lower < result[i].lower and not repeats(rows, result[i - 1], result[i].lower)
  }

  // One that counts is only left out if it repeats the last that was given.
  claim every i in 0..(result.first()?.lower else rows.size - 1) { not counts(rows, i) }
  claim every i in 1..result.size { has_only_repeats(rows, result[i - 1], result[i].lower) }
  claim if result.last() is some(given) { has_only_repeats(rows, given, rows.size - 1) }

  var found = List<Resonance>()
  for lower in 0..rows.size - 1 {
    invariant every resonance in found { resonance.lower < lower and is_resonance(rows, resonance) }
    invariant every i in 0..(found.first()?.lower else lower) { not counts(rows, i) }
    invariant if found.last() is some(given) { has_only_repeats(rows, given, lower) }

    resonance = resonance_above(rows, lower) else continue
    if found.last() is some(given) and is_repeat(rows, given, resonance) { continue }
    found.push(resonance)
  }

  found
}

fn resonance_above(rows: [Row], lower: Int) -> Resonance? {
  claim (result is not none) == counts(rows, lower)
  claim if result is some(resonance) { resonance.lower == lower and is_resonance(rows, resonance) }

  :converged(below) = rows[lower].answer else return none
  :converged(above) = rows[lower + 1].answer else return none
  (x_below, x_above) = (below.impedance().im, above.impedance().im)
  if (x_below < 0) == (x_above < 0) { return none }

  is_rising = x_below < 0
  (from, to) = (rows[lower].frequency, rows[lower + 1].frequency)
  if not from.is_close_to(to) { return Resonance { lower, is_rising, near: none } }

  // If the rows stopped at different segment counts, that alone can take X across zero.
  (alike_below, alike_above) = try reactances_cut_alike(below.rounds, above.rounds)
  moves_that_way = if is_rising { alike_below < alike_above } else { alike_below > alike_above }
  if not moves_that_way { return none }

  zero = from.megahertz + (to.megahertz - from.megahertz) * (x_below / (x_below - x_above))
  Resonance { lower, is_rising, near: zero }
}

// Returns the X of each at the highest segment count that both solved.
fn reactances_cut_alike(a: [Round], b: [Round]) -> (F64, F64)? {
  count =
    try a.map(round => round.segments).filter(solved => reactance_at(b, solved) is not none).max()
  (try reactance_at(a, count), try reactance_at(b, count))
}

fn reactance_at(rounds: [Round], count: Int) -> F64? {
  rounds.first_where(round => round.segments == count)?.impedance.im
}

// After X has stepped back across zero, it crosses again at what's really the same resonance.
fn is_repeat(rows: [Row], given: Resonance, next: Resonance) -> Bool {
  upper = given.lower + 1
  given.is_rising == next.is_rising
    and rows[upper].frequency.is_close_to(rows[next.lower].frequency)
    and rows[upper..next.lower].all(row => row.answer is :converged(_))
}

spec fn changes_sign(rows: [Row], lower: Int) -> Bool {
  0 <= lower < rows.size - 1
    and rows[lower].answer is :converged(below)
    and rows[lower + 1].answer is :converged(above)
    and (below.impedance().im < 0) != (above.impedance().im < 0)
}

spec fn is_negative(row: Row) -> Bool { row.answer is :converged(load) and load.impedance().im < 0 }

spec fn counts(rows: [Row], lower: Int) -> Bool {
  changes_sign(rows, lower)
    and if are_close(rows[lower].frequency, rows[lower + 1].frequency) {
      moves(rows, lower, is_negative(rows[lower]))
    }
}

spec fn is_resonance(rows: [Row], resonance: Resonance) -> Bool {
  lower = resonance.lower
  counts(rows, lower)
    and resonance.is_rising == is_negative(rows[lower])
    and (resonance.near is not none) == are_close(rows[lower].frequency, rows[lower + 1].frequency)
}

// Says that the sign change above the row at `lower` is of the same kind as `given` and close to
// it, with no unconverged row between them.
spec fn repeats(rows: [Row], given: Resonance, lower: Int) -> Bool {
  0 <= given.lower < lower < rows.size
    and given.is_rising == is_negative(rows[lower])
    and are_close(rows[given.lower + 1].frequency, rows[lower].frequency)
    and every i in given.lower + 1..lower { rows[i].answer is :converged(_) }
}

// Says that every sign change that counts, after `given` and before the row at `end`, repeats it.
spec fn has_only_repeats(rows: [Row], given: Resonance, end: Int) -> Bool {
  every i in given.lower + 1..end {
    if counts(rows, i) { repeats(rows, given, i) }
  }
}

// Says that X rises from the row at `lower` to the next, or falls, at the highest segment count
// that both solved.
spec fn moves(rows: [Row], lower: Int, is_rising: Bool) -> Bool {
  0 <= lower < rows.size - 1
    and rows[lower].answer is :converged(below)
    and rows[lower + 1].answer is :converged(above)
    and any round in below.rounds {
      is_highest_shared(below.rounds, above.rounds, round.segments)
        and solved_with(below.rounds, round.segments) is some(from)
        and solved_with(above.rounds, round.segments) is some(to)
        and if is_rising { from.im < to.im } else { from.im > to.im }
    }
}

spec fn is_highest_shared(a: [Round], b: [Round], count: Int) -> Bool {
  has_count(a, count)
    and has_count(b, count)
    and every other in a { other.segments <= count or not has_count(b, other.segments) }
}

spec fn has_count(rounds: [Round], count: Int) -> Bool {
  any round in rounds { round.segments == count }
}

spec fn solved_with(rounds: [Round], count: Int) -> Complex? {
  rounds.first_where(round => round.segments == count)?.impedance
}

pub fn bands(rows: [Row], max_swr: F64) -> List<Band> {
  // Each is a run that can't be extended, no row that qualifies is left out, and none overlap.
  claim every band in result { is_band(rows, max_swr, band) }
  claim every i in 0..rows.size {
    if qualifies(rows, max_swr, i) { result.any(band => band.first <= i <= band.last) }
  }

  claim every i in 1..result.size { result[i - 1].last < result[i].first }

  var found = List<Band>(), first = 0
  for at, row in rows {
    invariant 0 <= first <= at and not are_joined(rows, max_swr, first - 1)
    invariant every i in first..at { are_joined(rows, max_swr, i) }
    invariant every band in found { band.last < first and is_band(rows, max_swr, band) }
    invariant every i in 0..first {
      if qualifies(rows, max_swr, i) { found.any(band => band.first <= i <= band.last) }
    }

    if not is_matched(row, max_swr) {
      first = at + 1
    } else if not continues_band(rows, at + 1, max_swr) {
      found.push(Band { first, last: at })
      first = at + 1
    }
  }

  found
}

fn is_matched(row: Row, max_swr: F64) -> Bool {
  row.answer is :converged(load) and load.swr <= max_swr
}

// Says that there's a row at `next`, and that it extends a band that has reached the row before.
fn continues_band(rows: [Row], next: Int, max_swr: F64) -> Bool {
  next < rows.size
    and is_matched(rows[next], max_swr)
    and rows[next - 1].frequency.is_close_to(rows[next].frequency)
}

spec fn qualifies(rows: [Row], max_swr: F64, at: Int) -> Bool {
  0 <= at < rows.size and rows[at].answer is :converged(load) and load.swr <= max_swr
}

spec fn are_joined(rows: [Row], max_swr: F64, lower: Int) -> Bool {
  qualifies(rows, max_swr, lower)
    and qualifies(rows, max_swr, lower + 1)
    and are_close(rows[lower].frequency, rows[lower + 1].frequency)
}

spec fn is_band(rows: [Row], max_swr: F64, band: Band) -> Bool {
  band.first <= band.last
    and qualifies(rows, max_swr, band.last)
    and not are_joined(rows, max_swr, band.first - 1)
    and not are_joined(rows, max_swr, band.last)
    and every i in band.first..band.last { are_joined(rows, max_swr, i) }
}

pub fn unconverged_count(rows: [Row]) -> Int { rows.count(row => row.answer is :unconverged(_)) }

pub fn warned_count(rows: [Row], warning: Warning) -> Int {
  rows.count(row => row.load() is some(load) and load.warnings.has(warning))
}

// Whatever the rules above are, no finding rests on an unconverged row or reaches across one.
pub proof fn unconverged_row_is_in_no_finding(rows: [Row], max_swr: F64, at: Int) {
  require 0 <= at < rows.size, rows[at].answer is :unconverged(_)
  claim if lowest_swr(rows) is some(lowest) { lowest.at != at }
  claim every resonance in resonances(rows) { not (resonance.lower <= at <= resonance.lower + 1) }
  claim every band in bands(rows, max_swr) { not (band.first <= at <= band.last) }
}

// Nor does a finding between close rows go against the way X moves when both are cut alike.
pub proof fn no_finding_goes_against_x(rows: [Row]) {
  claim every resonance in resonances(rows) {
    if are_close(rows[resonance.lower].frequency, rows[resonance.lower + 1].frequency) {
      moves(rows, resonance.lower, resonance.is_rising)
    }
  }
}
