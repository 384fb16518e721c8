// The text of one frequency's heading, rounds and answer. Each public function returns whole lines.
import ./columns
import ./complex { Complex }
import ./dipole { Dipole }
import ./refinement { Criteria, Outcome, Round, Verdict }
import ./rounding { four_digits, four_digits_covering, six_digits }
import ./tolerance { Tolerance, floor_for, is_reactance_under_floor, rounds_to_agree }
import ./warnings { Warning }

pub fn heading(dipole: Dipole) -> Text {
  wavelengths = four_digits(dipole.length / dipole.wavelength())
  gap = four_digits(dipole.feed_gap())
  "{dipole.megahertz} MHz: {wavelengths} wavelengths long, with a {gap} m feed gap\n"
    + warning_lines(warnings.about_wire(dipole))
    + columns.line(["segments", "radii each", "R (ohm)", "X (ohm)", "change in R", "change in X"])
}

pub fn latest_round_line(dipole: Dipole, rounds: [Round]) -> Text {
  latest = rounds[rounds.size - 1]
  round_line(dipole, latest.segments, latest.impedance, rounds.get(rounds.size - 2)?.impedance)
}

fn round_line(dipole: Dipole, segments: Int, impedance: Complex, previous: Complex?) -> Text {
  var cells: List<Text> = [
    "{segments}",
    four_digits(dipole.segment_length(segments) / dipole.radius),
    six_digits(impedance.re),
    six_digits(impedance.im),
  ]
  if previous is some(earlier) {
    change = impedance - earlier
    cells += [four_digits(change.re), four_digits(change.im)]
  }

  columns.line(cells)
}

// Gives the last result with its label, then why refining stopped, and then any warning.
pub fn conclusion(criteria: Criteria, outcome: Outcome) -> Text {
  claim result.starts_with("converged: ") == (outcome.verdict is :converged)
  claim result.starts_with("unconverged: ") == (outcome.verdict is not :converged)

  // The label is followed by the last round's impedance, if there is one, and then by the reason.
  // A warning follows just if an antenna could have that impedance, and its R is over 1,000 ohms.
  claim if outcome.rounds.last() is some(last) {
    result
      == "{label(outcome.verdict)}: Z = {ohms(last.impedance)}\n  {reason(criteria, outcome)}\n"
        + if last.impedance.re > 1000 and outcome.verdict is not :unphysical {
          "warning: R is over 1000 ohm, so this answer depends on the feed gap.\n"
        } else {
          ""
        }
  } else {
    result == "{label(outcome.verdict)}: no result\n  {reason(criteria, outcome)}\n"
  }

  answer = if outcome.rounds.last() is some(last) {
    "Z = {ohms(last.impedance)}"
  } else {
    "no result"
  }

  "{label(outcome.verdict)}: {answer}\n  {reason(criteria, outcome)}\n"
    + warning_lines(warnings.about_result(outcome))
}

fn warning_lines(due: [Warning]) -> Text {
  claim if due is [warning] { result == "warning: {warning.message}\n" }

  due.map(warning => "warning: {warning.message}\n").join("")
}

fn label(verdict: Verdict) -> Str {
  if verdict is :converged { "converged" } else { "unconverged" }
}

fn reason(criteria: Criteria, outcome: Outcome) -> Text {
  // If the limit on a segment's length came first, it says so.
  claim if outcome.verdict is :stopped(:too_short, _) {
    result.contains("which would be shorter than the limit of ")
  }

  // It only says that X met the tolerance itself if X wasn't measured against its floor.
  claim if outcome.verdict is :converged and outcome.rounds.last() is some(last) {
    if criteria.tolerance is :percent(_)
        and last.impedance.im.abs() < floor_for(last.impedance.re) {
      result.starts_with("R stayed within ")
    } else {
      result.starts_with("R and X both stayed within ")
    }
  }

  match outcome.verdict {
    :converged => agreement(criteria.tolerance, outcome.rounds)
    :stopped(limit, refused) => {
      needs = if outcome.rounds.is_empty() {
        "The first round needs at least {refused} segments"
      } else {
        "The next round needs {refused} segments"
      }

      match limit {
        :too_short =>
          "{needs}, which would be shorter than the limit of {criteria.min_radii} radii."
        :too_many => "{needs}, which is too many to solve."
      }
    }
    :unphysical => "No antenna has that impedance, so the thin-wire model has failed for this wire."
  }
}

fn agreement(tolerance: Tolerance, rounds: [Round]) -> Text {
  latest = rounds.last()?.impedance else panic("it has rounds")
  span = "over the last {rounds_to_agree} rounds"
  if tolerance is :percent(_) and is_reactance_under_floor(latest) {
    changes =
      rounds.last_items(rounds_to_agree).map(earlier => (latest.im - earlier.impedance.im).abs())
    allowance = four_digits_covering(tolerance.allowance(latest).im, changes)
    "R stayed within {tolerance}, and X within {allowance} ohm, {span}."
  } else {
    "R and X both stayed within {tolerance} {span}."
  }
}

fn ohms(impedance: Complex) -> Text {
  sign = if impedance.im < 0 { "-" } else { "+" }
  "{six_digits(impedance.re)} {sign} j{six_digits(impedance.im.abs())} ohm"
}

expect ohms(Complex { re: 73, im: 42.5 }) == "73.0000 + j42.5000 ohm"
expect ohms(Complex { re: 1.5e-7, im: -127970 }) == "1.50000e-07 - j127970 ohm"
