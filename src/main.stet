// dipole --length METERS --radius METERS MHZ...
//
// Prints each frequency's rounds as they're solved, and then its answer.
import cli
import io
import ./coupling { Segment }
import ./dipole { Dipole, Positive }
import ./moments
import ./refinement { Criteria }
import ./report
import ./toeplitz
import ./tolerance { Tolerance }

type Frequencies = List<Positive> where it.size > 0

// Computes the feed impedance of a center-fed wire dipole, by the method of moments.
// Exits with 0 if every frequency converged, and with 1 if any didn't.
data Options {
  frequencies: Frequencies,            // one or more frequencies, in megahertz
  length: Positive,                    // the wire's whole length, from tip to tip
  radius: Positive,                    // the wire's radius, which is half its diameter
  tolerance: Tolerance = :percent(2),  // how closely R and X must settle, such as 1% or 0.5ohm
  min_segment: Positive = 2,           // the shortest segment, as a multiple of the radius
}

Options is cli.Cli {
  frequencies as "MHZ",
  length as "-l --length METERS",
  radius as "-r --radius METERS",
  tolerance as "-t --tolerance AMOUNT",
  min_segment as "-m --min-segment RADII"
}

// Whatever calls the solver, its segments respect the length, radius and limit on the command line.
claim before moments.feed_impedance(solved, count) {
  any cli.read<Options>(_, _, _, _, _) returned options {
    solved.length == options.length
      and options.length / F64(count) >= options.min_segment * options.radius
  }
}

// So do the segments that the solver then cuts, which is the only way to set up or solve a system.
claim before Segment.mutual_impedances(segment, joints) {
  any cli.read<Options>(_, _, _, _, _) returned options {
    meters = options.length / F64(joints + 1)
    identical(segment.radius, options.radius / meters)
      and meters >= options.min_segment * options.radius
  }
}

// However the limit is worked out, no segment is stubbier than it allows, apart from rounding.
claim before Segment.mutual_impedances(segment, _) {
  any cli.read<Options>(_, _, _, _, _) returned options {
    segment.radius * options.min_segment <= 1 + 1e-12
  }
}

claim never uses toeplitz.solve except [moments.feed_impedance]

// The wire that's solved is the command line's, at the frequency whose turn it is.
claim before moments.feed_impedance(solved, _) {
  any cli.read<Options>(_, _, _, _, _) returned options {
    is_asked_for(options, refinement.refine.calls.size, solved)
  }
}

// Each frequency is refined in its turn, with the command line's tolerance and limit.
claim before refinement.refine(dipole, criteria, _) {
  any cli.read<Options>(_, _, _, _, _) returned options {
    is_asked_for(options, refinement.refine.calls.size, dipole)
      and identical(criteria.tolerance, options.tolerance)
      and criteria.min_radii == options.min_segment
  }
}

spec fn is_asked_for(options: Options, index: Int, dipole: Dipole) -> Bool {
  dipole.length == options.length
    and dipole.radius == options.radius
    and options.frequencies.get(index) == dipole.megahertz
}

// Returns true if every frequency converged.
fn run(options: Options) -> Bool {
  criteria = Criteria { tolerance: options.tolerance, min_radii: options.min_segment }
  var all_converged = true
  for index, megahertz in options.frequencies {
    invariant refinement.refine.calls.size == index

    if index > 0 { io.write_stdout("\n") }
    dipole = Dipole { length: options.length, radius: options.radius, megahertz }
    io.write_stdout(report.heading(dipole))
    outcome = refinement.refine(dipole, criteria, rounds => {
      io.write_stdout(report.latest_round(dipole, rounds))
    })

    io.write_stdout(report.conclusion(criteria, outcome))
    if outcome.verdict is not :converged { all_converged = false }
  }

  all_converged
}

fn main() -> u8 {
  options = cli.read<Options>("dipole") catch e { return cli.report(e) }
  all_converged = run(options) catch e {
    return if e.reason is :closed { 141 } else { io.report(3, "dipole: output was lost: {e}") }
  }

  if all_converged { 0 } else { 1 }
}
