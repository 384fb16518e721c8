// The text of the summary. Each public function returns whole lines.
import ./columns
import ./dipole { Positive }
import ./findings { Band, Resonance }
import ./rounding { four_digits, rounded_between, six_digits }
import ./summary { Load, Row }
import ./warnings { Warning }

pub fn table_lines(rows: [Row], line: Positive) -> Text {
  "summary for a line of {line} ohm\n"
    + columns.line(["MHz", "R (ohm)", "X (ohm)", "SWR", "answer"])
    + rows.map(row_line).join("")
}

fn row_line(row: Row) -> Text {
  match row.answer {
    :converged(load) => columns.line([megahertz(row)] + load_cells(load) + ["converged"])
    :unconverged(load) => columns.line([megahertz(row)] + load_cells(load) + ["unconverged"])
  }
}

fn load_cells(load: Load?) -> List<Text> {
  shown = load else return ["-", "-", "-"]
  [six_digits(shown.impedance().re), six_digits(shown.impedance().im), four_digits(shown.swr)]
}

pub fn finding_lines(rows: [Row], max_swr: F64) -> Text {
  resonances = findings.resonances(rows).map(resonance => resonance_line(rows, resonance))
  bands = findings.bands(rows, max_swr).map(band => band_line(rows, band, max_swr))
  left_out = findings.unconverged_count(rows)
  lowest_line(rows)
    + (if resonances.is_empty() { "resonance: none found\n" } else { resonances.join("") })
    + (if bands.is_empty() { "SWR at most {max_swr}: none found\n" } else { bands.join("") })
    + (if left_out == 0 { "" } else { "left out: {left_out} unconverged\n" })
    + Warning.all.map(warning => warned_count_line(rows, warning)).join("")
}

fn warned_count_line(rows: [Row], warning: Warning) -> Text {
  count = findings.warned_count(rows, warning)
  if count == 0 { "" } else { "warning: {count} {warning.label}\n" }
}

fn lowest_line(rows: [Row]) -> Text {
  lowest = findings.lowest_swr(rows) else return "lowest SWR: none found\n"
  "lowest SWR: {four_digits(lowest.swr)} at {megahertz(rows[lowest.at])} MHz\n"
}

fn resonance_line(rows: [Row], resonance: Resonance) -> Text {
  kind = if resonance.is_rising { "resonance" } else { "antiresonance" }
  (from, to) = (megahertz(rows[resonance.lower]), megahertz(rows[resonance.lower + 1]))
  near = if resonance.near is some(zero) { ", near {rounded_between(zero, from, to)}" } else { "" }
  "{kind}: between {from} and {to} MHz{near}\n"
}

fn band_line(rows: [Row], band: Band, max_swr: F64) -> Text {
  (from, to) = (megahertz(rows[band.first]), megahertz(rows[band.last]))
  span = if band.first == band.last { "at {from}" } else { "from {from} to {to}" }
  "SWR at most {max_swr}: {span} MHz\n"
}

fn megahertz(row: Row) -> Text { "{row.frequency.megahertz}" }
