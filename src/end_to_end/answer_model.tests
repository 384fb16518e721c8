// Compares a whole answer with a plain model of it, on generated wires.
import printf
import server/scenarios { run_command }
import ../complex { Complex }
import ../dipole { Dipole }
import ../main { with_tool }
import ../moments
import ./helpers { gap_warning, read_allowance, shows }

// These ranges reach every ending but "too many" and "unphysical", with at most 1,024 segments.
type Hundredths = Int where 1 <= it <= 300
type LengthInRadii = Int where 50 <= it <= 1024
type MinRadii = Int where 1 <= it <= 30
type Tenths = Int where 1 <= it <= 200

// A wire that's one meter long, and what the user asks of it.
data Request {
  wavelengths: Hundredths,
  radii: LengthInRadii,
  min_radii: MinRadii,
  tolerance: Tenths,
  is_in_ohms: Bool,
}

fn Request.dipole(self) -> Dipole {
  Dipole { length: 1, radius: 1 / F64(@radii), megahertz: 2.99792458 * F64(@wavelengths) }
}

fn expected_floor(resistance: F64) -> F64 {
  if resistance <= 100 { return resistance }
  if resistance <= 1000 { 100 } else { resistance / 10 }
}

fn Request.accepts(self, earlier: Complex, latest: Complex) -> Bool {
  amount = F64(@tolerance) / 10
  (ohms_in_r, ohms_in_x) = if @is_in_ohms {
    (amount, amount)
  } else {
    (amount / 100 * latest.re, amount / 100 * max(latest.im.abs(), expected_floor(latest.re)))
  }

  (latest.re - earlier.re).abs() <= ohms_in_r and (latest.im - earlier.im).abs() <= ohms_in_x
}

// Refines by the rules in README.md and NOTES.md. Returns the rounds, and whether they converged.
fn Request.expected_rounds(self) -> (List<(Int, Complex)>, Bool) {
  counts = List
    .filled_by(10, power => 2 << power)
    .filter(count => count * @min_radii <= @radii and count * 25 >= @wavelengths)
  seeing_gap = counts.filter(count => count * 4 >= max(@wavelengths, 100))
  var rounds = List<(Int, Complex)>()
  for count in if seeing_gap.is_empty() { counts.last_items(1) } else { seeing_gap[..] } {
    latest = moments.feed_impedance(@dipole(), count)
    rounds.push((count, latest))
    if rounds.size >= 3 and rounds.last_items(3).all(round => @accepts(round.1, latest)) {
      return (rounds, true)
    }
  }

  (rounds, false)
}

fn check_against_model(request: Request) {
  dipole = request.dipole()
  unit = if request.is_in_ohms { "ohm" } else { "%" }
  tolerance = "{F64(request.tolerance) / 10}{unit}"
  result =
    run_command("-l 1 -r {dipole.radius} -m {request.min_radii} -t {tolerance} {dipole.megahertz}")
  (rounds, has_converged) = request.expected_rounds()
  expect result.exit_code == if has_converged { 0 } else { 1 }

  lines = result.stdout.lines().filter(line => not line.starts_with("warning: the radius "))
  is_gap_sensitive = rounds.last() is some(round) and round.1.re > 1000
  expect lines.size == rounds.size + if is_gap_sensitive { 5 } else { 4 }
  expect (lines.last() == gap_warning) == is_gap_sensitive
  for index, (count, impedance) in rounds {
    cells = lines[index + 2].words().list()
    expect cells.size == if index == 0 { 4 } else { 6 }
    expect cells[0] == "{count}" and shows(cells[1], F64(request.radii) / F64(count), 4)
    expect shows(cells[2], impedance.re, 6) and shows(cells[3], impedance.im, 6)
    if index > 0 {
      change = impedance - rounds[index - 1].1
      expect shows(cells[4], change.re, 4) and shows(cells[5], change.im, 4)
    }
  }

  (answer_line, reason) = (lines[rounds.size + 2], lines[rounds.size + 3])
  expect has_converged or reason.ends_with("the limit of {request.min_radii} radii.")
  some((last_count, last)) = rounds.last() else {
    expect answer_line == "unconverged: no result"
    return
  }

  [label, "Z", "=", resistance, sign, reactance, "ohm"] = answer_line.words().list() else {
    panic("the answer has the wrong form: {answer_line}")
  }

  expect label == if has_converged { "converged:" } else { "unconverged:" }
  expect shows(resistance, last.re, 6) and shows("{sign}{reactance.trim_prefix("j")}", last.im, 6)
  floor = expected_floor(last.re)
  if not has_converged {
    expect reason.contains(" {2 * last_count} segments")
  } else if request.is_in_ohms or last.im.abs() >= floor {
    expect reason == "  R and X both stayed within {tolerance} over the last 3 rounds."
  } else {
    allowance = read_allowance(reason, tolerance) else panic("it gives no allowance: {reason}")
    allowed = F64(request.tolerance) / 1000 * floor
    stated = allowance.to_float() else panic("it's a number: {reason}")
    moved = rounds.last_items(3).map(round => (last.im - round.1.im).abs()).max()
      else panic("it has rounds")
    expect moved <= stated

    // It's the nearest four digits, or the next four if those are less than X moved.
    nearest = printf.format_double(allowed, 'g', 4)
    if nearest.to_float() is some(ohms) and ohms < moved {
      expect allowed < stated <= allowed * 1.001
    } else {
      expect allowance == nearest
    }
  }
}

test "the printed numbers and the exit code agree with a plain model" (request: Request)
    with scenarios {
  with_tool(() => check_against_model(request))
}

test "the model agrees at a segment that's exactly on a limit, and just past it" with scenarios {
  request = Request {
    wavelengths: each(48, 50, 51, 100, 128, 129, 200, 201, 256, 257),
    radii: each(59, 60, 119, 120, 511, 512, 1024),
    min_radii: each(4, 30),
    tolerance: 50,
    is_in_ohms: each(false, true),
  }

  with_tool(() => check_against_model(request))
}
