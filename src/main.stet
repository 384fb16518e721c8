// dipole --length METERS --radius METERS [--tolerance AMOUNT] [--min-segment RADII]
//   [--line OHMS [--max-swr RATIO] [--touchstone FILE]] MHZ...
//
// Prints each frequency's rounds as they're solved, and then its answer. A summary may follow,
// and be saved as a Touchstone file.
import cli
import io
import system
import ./answer_text
import ./coupling { Segment }
import ./dipole { Dipole, Positive }
import ./frequency { Frequency, Refusal }
import ./moments
import ./refinement { Criteria, Outcome }
import ./summary { Row }
import ./summary_text
import ./toeplitz
import ./tolerance { Tolerance }
import ./touchstone

type Frequencies = List<Text> where it.size > 0
type MaxSwr = F64 where 1 < it <= 1e20, "has to be over 1, and at most 1e20"

// The Touchstone file couldn't be written. The cause names it.
type NotSaved { cause: io.Error }

const default_max_swr = 2.0

// Computes the feed impedance of a center-fed wire dipole, by the method of moments.
// Exits with 0 if every frequency converged, and with 1 if any didn't.
// To sweep a band and see how it loads a 50 ohm line: dipole -l 10.3 -r 0.001 -z 50 14:14.35:0.01
data Options {
  frequencies: Frequencies,  // frequencies in megahertz, or ranges as FROM:TO:STEP
  length: Positive,  // the wire's whole length, from tip to tip
  radius: Positive,  // the wire's radius, which is half its diameter
  tolerance: Tolerance = :percent(2),  // how closely R and X must settle, such as 1% or 0.5ohm
  min_segment: Positive = 2,  // the shortest segment, as a multiple of the radius
  line: Positive?,  // the feed line's impedance, for a summary of SWR and resonance
  max_swr: MaxSwr?,  // the highest SWR in the summary's matched bands (2 by default)
  touchstone: cli.File?,  // save the summary's rows as a Touchstone file (needs --line)
}
  where max_swr is none or line is not none, "--max-swr needs --line",
    touchstone is none or line is not none, "--touchstone needs --line"

Options is cli.Cli {
  frequencies as "MHZ",
  length as "-l --length METERS",
  radius as "-r --radius METERS",
  tolerance as "-t --tolerance AMOUNT",
  min_segment as "-m --min-segment RADII",
  line as "-z --line OHMS",
  max_swr as "-s --max-swr RATIO",
  touchstone as "-o --touchstone FILE"
}

// Whatever calls the solver, its segments respect the length, radius and limit on the command line.
// A part in 1e15 is left for the rounding of decimals.
claim before moments.feed_impedance(solved, count) {
  any cli.read<Options>(_, _, _, _, _) returned options {
    solved.length == options.length
      and options.length / F64(count) * (1 + 1e-15) >= options.min_segment * options.radius
  }
}

// So do the segments that the solver then cuts.
claim before Segment.mutual_impedances(segment, joints) {
  any cli.read<Options>(_, _, _, _, _) returned options {
    meters = options.length / F64(joints + 1)
    identical(segment.radius, options.radius / meters)
      and meters * (1 + 1e-15) >= options.min_segment * options.radius
  }
}

// However the limit is worked out, no segment is stubbier than it allows, apart from rounding.
claim before Segment.mutual_impedances(segment, _) {
  any cli.read<Options>(_, _, _, _, _) returned options {
    segment.radius * options.min_segment <= 1 + 1e-12
  }
}

// There's no other way to solve a system.
claim never uses toeplitz.solve except [moments.feed_impedance]

// The wire that's solved is the command line's, at the frequency whose turn it is.
claim before moments.feed_impedance(solved, _) {
  any cli.read<Options>(_, _, _, _, _) returned options {
    is_asked_for(options, refinement.refine.calls.size, solved)
  }
}

// Each frequency is refined in its turn, with the command line's tolerance and limit.
claim before refinement.refine(dipole, criteria, _) {
  any cli.read<Options>(_, _, _, _, _) returned options {
    is_asked_for(options, refinement.refine.calls.size, dipole)
      and identical(criteria.tolerance, options.tolerance)
      and criteria.min_radii == options.min_segment
  }
}

// A summary comes after every answer. It's of just those, with the command line's line and limit.
claim before summarize(frequencies, outcomes, line, max_swr) {
  any cli.read<Options>(_, _, _, _, _) returned options {
    options.line == line
      and max_swr == (options.max_swr else 2)
      and last frequency.read_all returned typed
      and identical(frequencies, typed[..])
      and outcomes.size == frequencies.size
      and are_refined(outcomes)
  }
}

// The file is of the summary's own rows, with the command line's wire and line.
claim before touchstone.text(length, radius, line, rows) {
  any cli.read<Options>(_, _, _, _, _) returned options {
    length == options.length
      and radius == options.radius
      and options.line == line
      and summary.rows.calls.size == 1
      and last summary.rows returned shown
      and identical(rows, shown[..])
  }
}

// That text is all that's saved, and only once the summary has been printed, with no output lost.
claim before io.save(_, contents, _) {
  summarize returned _
    and io.write_stdout never failed
    and last touchstone.text returned text
    and contents == text.bytes
}

// No file is touched but by a save, which replaces all of it or nothing.
claim never uses files except [io.save]

// Nothing else is printed but the help, blank lines and the summary, and nothing is solved without
// being shown.
claim never uses Stdout except [refine_and_print, print_blank_line, summarize, cli.read, cli.report]
claim never uses moments.feed_impedance except [refine_and_print]

spec fn is_asked_for(options: Options, index: Int, dipole: Dipole) -> Bool {
  dipole.length == options.length
    and dipole.radius == options.radius
    and last frequency.read_all(arguments) returned frequencies
    and arguments == options.frequencies
    and frequencies.get(index)?.megahertz == dipole.megahertz
}

// Says that these are the outcomes of all the refining so far, in order.
spec fn are_refined(outcomes: [Outcome]) -> Bool {
  refinement.refine.calls.size == outcomes.size
    and every i, outcome in outcomes { identical(refinement.refine.calls[i].result, some(outcome)) }
}

// Says that `text` is the row for the count and the impedance of the solve that just ended.
spec fn shows_latest_solve(dipole: Dipole, text: [u8]) -> Bool {
  last moments.feed_impedance(_, count) returned solved
    and last answer_text.round_line(dipole, count, solved, _) returned line
    and text == line.bytes
}

// Prints one frequency's rounds and its answer.
fn refine_and_print(dipole: Dipole, criteria: Criteria) -> Outcome {
  claim before refinement.refine(refined, applied, _) {
    identical(refined, dipole) and identical(applied, criteria)
  }

  // It prints the heading, then a row for each solve, and then the conclusion.
  claim before io.write_stdout(text) {
    written = io.write_stdout.calls.size
    if written == 0 {
      text == answer_text.heading(dipole).bytes
    } else if written == moments.feed_impedance.calls.size {
      shows_latest_solve(dipole, text)
    } else {
      last refinement.refine returned outcome
        and text == answer_text.conclusion(criteria, outcome).bytes
    }
  }

  // Each round is printed before the next is solved, and nothing is left out at the end.
  claim before moments.feed_impedance(_, _) {
    io.write_stdout.calls.size == 1 + moments.feed_impedance.calls.size
  }

  claim never uses Stdout except [io.write_stdout]
  claim if succeeds {
    io.write_stdout.calls.size == 2 + moments.feed_impedance.calls.size
      and io.write_stdout never failed
  }

  claim if succeeds {
    refinement.refine.calls.size == 1
      and last refinement.refine returned outcome
      and identical(result, outcome)
  }

  io.write_stdout(answer_text.heading(dipole))
  outcome = refinement.refine(dipole, criteria, rounds => {
    io.write_stdout(answer_text.latest_round_line(dipole, rounds))
  })

  io.write_stdout(answer_text.conclusion(criteria, outcome))
  outcome
}

fn print_blank_line() {
  claim if succeeds { io.printed() == "\n".bytes }

  io.write_stdout("\n")
}

// Prints the summary, and returns its rows.
fn summarize(
  frequencies: [Frequency],
  outcomes: [Outcome],
  line: Positive,
  max_swr: F64,
) -> List<Row> {
  claim before summary.rows(solved, results, ohms) {
    identical(solved, frequencies) and identical(results, outcomes) and ohms == line
  }

  // The table and the findings are of those rows, and they're all that it prints.
  claim before summary_text.table_lines(shown, ohms) {
    last summary.rows returned rows and identical(shown, rows[..]) and ohms == line
  }

  claim before summary_text.finding_lines(searched, limit) {
    last summary.rows returned rows and identical(searched, rows[..]) and identical(limit, max_swr)
  }

  claim before io.write_stdout(text) {
    last summary_text.table_lines returned top
      and last summary_text.finding_lines returned bottom
      and text == top.bytes + bottom.bytes
  }

  claim never uses Stdout except [io.write_stdout]
  claim if succeeds { io.write_stdout.calls.size == 1 }

  rows = summary.rows(frequencies, outcomes, line)
  io.write_stdout(summary_text.table_lines(rows, line) + summary_text.finding_lines(rows, max_swr))
  rows
}

fn save(file: cli.File, text: Str) {
  io.save(file.path(), text) catch cause { fail NotSaved { cause } }
}

spec fn have_all_converged() -> Bool {
  every refinement.refine(_, _, _) returned outcome { outcome.verdict is :converged }
}

// Returns true if every frequency converged.
fn run(options: Options, frequencies: [Frequency]) -> Bool {
  claim if succeeds {
    summarize.calls.size == if options.line is none { 0 } else { 1 }
  }

  claim if options.touchstone is none { io.save never called }
  claim if succeeds and options.touchstone is not none { io.save returned _ }

  criteria = Criteria { tolerance: options.tolerance, min_radii: options.min_segment }
  var all_converged = true, outcomes = List<Outcome>()
  for index, Frequency { megahertz, .. } in frequencies {
    invariant refinement.refine.calls.size == index and refine_and_print.calls.size == index
    invariant all_converged == have_all_converged()
    invariant io.write_stdout never failed
    invariant are_refined(outcomes)

    if index > 0 { print_blank_line() }
    dipole = Dipole { length: options.length, radius: options.radius, megahertz }
    outcome = refine_and_print(dipole, criteria)
    if outcome.verdict is not :converged { all_converged = false }
    outcomes.push(outcome)
  }

  if options.line is some(line) {
    print_blank_line()
    rows = summarize(frequencies, outcomes, line, options.max_swr else default_max_swr)
    if options.touchstone is some(file) {
      save(file, touchstone.text(options.length, options.radius, line, rows))
    }
  }

  all_converged
}

// Says what's wrong with a frequency, in the form of the other messages about the command line.
fn complaint(refusal: Refusal) -> Text {
  match refusal {
    :not_a_number => "MHZ has to be a number, such as 0.5 or 1e-8"
    :out_of_limits => "MHZ: has to be positive, from 1e-20 to 1e20"
    :bad_range(text, problem) => "MHZ: the range \"{text}\" {problem.message}"
  }
}

fn main() -> u8 {
  // Without this, a main that did nothing would meet the next claim.
  claim cli.read<Options>.calls.size == 1

  claim after cli.read<Options>(_, _, _, _, _) returned _ { frequency.read_all called }
  claim before frequency.read_all(arguments) {
    any cli.read<Options>(_, _, _, _, _) returned options { arguments == options.frequencies }
  }

  // A bad frequency or range is refused before anything is solved.
  claim if frequency.read_all failed _ { result == 2 and refine_and_print.calls.size == 0 }

  // Unless output was lost, every frequency is answered. The code then says whether all converged,
  // unless the file couldn't be written.
  claim every frequency.read_all(_) returned frequencies {
    if io.write_stdout never failed {
      refine_and_print.calls.size == frequencies.size
        and refinement.refine.calls.size == frequencies.size
        and result == if io.save failed _ { 3 } else if have_all_converged() { 0 } else { 1 }
    } else {
      result == 3 or result == 141
    }
  }

  options = cli.read<Options>("dipole") catch e { return cli.report(e) }
  frequencies = frequency.read_all(options.frequencies) catch refusal {
    return io.report(2, "dipole: {system.unquoted_line(complaint(refusal))} (see --help)")
  }

  all_converged = run(options, frequencies) catch e {
    return match e {
      io.Error(lost) => if lost.reason is :closed {
        141
      } else {
        io.report(3, "dipole: output was lost: {lost}")
      }
      NotSaved(unsaved) => io.report(3, "dipole: couldn't write {unsaved.cause}")
    }
  }

  if all_converged { 0 } else { 1 }
}
