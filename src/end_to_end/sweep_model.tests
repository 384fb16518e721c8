// Compares a sweep's summary and its saved file with a plain model of them, on generated sweeps.
import printf
import server/scenarios { read_file, run_command }
import ../complex { Complex }
import ../dipole { Dipole, Positive }
import ../main { with_tool }
import ../refinement { Criteria, Round }
import ./helpers { read_labels, read_point }

// A sweep of a wire that's one meter long. These reach its first resonance and antiresonance, and
// frequencies that don't converge. A step of 3 or 4 MHz is close for only some of them.
type Start = Int where 125 <= it <= 275
type Step = Int where 1 <= it <= 4
type Steps = Int where 0 <= it <= 6
type LineOhms = Int where 30 <= it <= 600
type LimitInTenths = Int where 11 <= it <= 99

data Sweep { ranges: [(Start, Step, Steps); 3], line: LineOhms, limit: LimitInTenths }

fn Sweep.arguments(self, percent: Positive) -> Text {
  ranges = @ranges.map(((from, step, steps)) => "{from}:{from + step * steps}:{step}")
  "-l 1 -r 0.001 -t {percent}% -m 4 -z {@line} {ranges.join(" ")}"
}

data ModelRow {
  megahertz: Int,
  impedance: Complex,
  swr: F64,
  has_converged: Bool,
  rounds: List<Round>,
}

fn Sweep.expected_rows(self, percent: Positive) -> List<ModelRow> {
  var rows = List<ModelRow>()
  criteria = Criteria { tolerance: :percent(percent), min_radii: 4 }
  line = Complex { re: F64(@line) }
  for megahertz in 125..300 {
    is_typed = @ranges.any(((from, step, steps)) => {
      from <= megahertz <= from + step * steps and (megahertz - from) % step == 0
    })

    if not is_typed { continue }
    dipole = Dipole { length: 1, radius: 0.001, megahertz: F64(megahertz) }
    outcome = refinement.refine(dipole, criteria, _ => {})
    impedance = outcome.rounds.last()?.impedance else panic("it has rounds")
    g = (impedance - line).abs() / (impedance + line).abs()
    has_converged = outcome.verdict is :converged
    rows.push(ModelRow {
      megahertz,
      impedance,
      swr: (1 + g) / (1 - g),
      has_converged,
      rounds: outcome.rounds,
    })
  }

  rows
}

fn formatted(number: F64, format: Str) -> Text {
  printf.format(format, [:float(number)]) catch _ { panic("the format is valid") }
}

fn are_close(rows: [ModelRow], lower: Int) -> Bool {
  rows[lower + 1].megahertz * 100 <= rows[lower].megahertz * 102
}

fn is_run(rows: [ModelRow], first: Int, last: Int, limit: F64) -> Bool {
  if first < 0 or last >= rows.size { return false }
  for lower in first..last {
    if not are_close(rows, lower) { return false }
  }

  rows[first..last + 1].all(row => row.has_converged and row.swr <= limit)
}

// How far X moves from one row to another, at the highest segment count that both solved.
fn shared_change(from: [Round], to: [Round]) -> F64 {
  for round in reverse from {
    alike = to.first_where(other => other.segments == round.segments) else continue
    return alike.impedance.im - round.impedance.im
  }

  panic("close rows that converged share a count")
}

// The lines below the table, by the rules in README.md and NOTES.md.
fn expected_findings(rows: [ModelRow], limit: F64) -> List<Text> {
  var lines = List<Text>()
  lowest = rows.filter(row => row.has_converged).min_by(row => (row.swr, row.megahertz))
  lines.push(match lowest {
    some(row) => "lowest SWR: {formatted(row.swr, "%.4g")} at {row.megahertz} MHz"
    none => "lowest SWR: none found"
  })

  var given: (Bool, Int)? = none  // Whether the last finding rose, and its upper row's frequency.
  for lower in 0..rows.size - 1 {
    (a, b) = (rows[lower], rows[lower + 1])
    if not (a.has_converged and b.has_converged) {
      given = none
      continue
    }

    if [a, b].count(row => row.impedance.im < 0) != 1 { continue }
    slope = (b.impedance.im - a.impedance.im) / F64(b.megahertz - a.megahertz)
    if are_close(rows, lower) and shared_change(a.rounds, b.rounds) * slope <= 0 { continue }
    if given is some((rose, upper)) and rose == (slope > 0) and a.megahertz * 100 <= upper * 102 {
      continue
    }

    given = (slope > 0, b.megahertz)
    zero = formatted(F64(a.megahertz) - a.impedance.im / slope, "%#.6g")
    near = if are_close(rows, lower) { ", near {zero}" } else { "" }
    anti = if slope < 0 { "anti" } else { "" }
    lines.push("{anti}resonance: between {a.megahertz} and {b.megahertz} MHz{near}")
  }

  if lines.size == 1 { lines.push("resonance: none found") }
  before_bands = lines.size
  for first, from in rows {
    for last, to in rows {
      if last < first or not is_run(rows, first, last, limit) { continue }
      if is_run(rows, first - 1, last, limit) or is_run(rows, first, last + 1, limit) { continue }
      start = if first == last { "at" } else { "from {from.megahertz} to" }
      lines.push("SWR at most {limit}: {start} {to.megahertz} MHz")
    }
  }

  if lines.size == before_bands { lines.push("SWR at most {limit}: none found") }
  left_out = rows.count(row => not row.has_converged)
  if left_out > 0 { lines.push("left out: {left_out} unconverged") }
  gap_sensitive = rows.count(row => row.impedance.re > 1000)
  if gap_sensitive > 0 { lines.push("warning: {gap_sensitive} gap-sensitive") }
  lines
}

fn check_sweep(sweep: Sweep, percent: Positive) {
  limit = F64(sweep.limit) / 10
  result = run_command("-s {limit} {sweep.arguments(percent)}")
  (_, some(printed)) = result.stdout.cut_text("\n\nsummary for a line of {sweep.line} ohm\n") else {
    panic("there's no summary: {result.stdout}")
  }

  (rows, lines) = (sweep.expected_rows(percent), printed.lines())
  expect result.exit_code == if rows.all(row => row.has_converged) { 0 } else { 1 }
  for index, row in rows {
    expect lines[index + 1].words().list().join(" ")
      == [
        "{row.megahertz}",
        formatted(row.impedance.re, "%#.6g"),
        formatted(row.impedance.im, "%#.6g"),
        formatted(row.swr, "%.4g"),
        if row.has_converged { "converged" } else { "unconverged" },
      ].join(" ")
  }

  expect lines[rows.size + 1..].join("\n") == expected_findings(rows, limit).join("\n")
}

test "the summary agrees with a plain model" (sweep: Sweep, is_strict: Bool) with scenarios {
  with_tool(() => check_sweep(sweep, if is_strict { 1.7 } else { 10 }))
}

test "the model agrees across both resonances, where 150 and 153 MHz are just close"
    with scenarios {
  ranges: [(Start, Step, Steps); 3] = [(264, 2, 6), (150, 3, 2), (138, 2, 6)]
  with_tool(() => check_sweep(Sweep { ranges, line: 75, limit: 30 }, each(1.7, 50.0)))
}

// Each of the model's rows has to have a line, which gives back its impedance and has its labels.
fn check_file(sweep: Sweep, percent: Positive) {
  arguments = sweep.arguments(percent)
  expect run_command("-o a.s1p {arguments}") == run_command(arguments)

  saved = read_file("a.s1p") else panic("it was saved")
  (rows, lines) = (sweep.expected_rows(percent), saved.lines())
  expect lines.size == rows.size + 2 and lines[1] == "# MHZ S RI R {sweep.line}"
  for index, row in rows {
    (megahertz, found) = read_point(lines[index + 2], F64(sweep.line))
    expect megahertz == "{row.megahertz}"
    expect (found - row.impedance).abs() <= 1e-12 * row.impedance.abs()
    expect read_labels("a.s1p")[index]
      == (if row.impedance.re > 1000 { " ! gap-sensitive" } else { "" })
        + (if row.has_converged { "" } else { " ! unconverged" })
  }
}

test "the file agrees with a plain model" (sweep: Sweep, is_strict: Bool) with scenarios {
  with_tool(() => check_file(sweep, if is_strict { 1.7 } else { 10 }))
}
