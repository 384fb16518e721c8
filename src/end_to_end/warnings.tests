// Which answers get a warning, and that each reaches the summary and the saved file.
import server/scenarios { CommandResult, run_command }
import ../main { with_tool }
import ./helpers { check_summary, gap_warning, read_labels }

test "a wire that isn't thin gets a warning, even if a low limit lets it converge" with scenarios {
  (arguments, is_warned) =
    each(("-l 1 -r 0.019 144", false), ("-l 1 -r 0.021 144", true), ("-l 2 -r 0.021 300", true))
  with_tool(() => {
    result = run_command("-m 0.01 -t 10% {arguments}")
    expect result.exit_code == 0
    expect result.stdout.contains("\nwarning: the radius is over 2%") == is_warned
  })
}

test "a full-wave answer warns that it depends on the feed gap" with scenarios {
  with_tool(() => {
    result = run_command("-l 40 -r 0.001 7.1")
    expect result.exit_code == 0
      and result.stdout.lines().last_items(3) == [
        "converged: Z = 5497.05 + j1111.99 ohm",
        "  R and X both stayed within 2% over the last 3 rounds.",
        gap_warning,
      ]
  })
}

test "it's the last round's R that decides the warning about the gap" with scenarios {
  stdout = """
    12.33 MHz: 0.8226 wavelengths long, with a 0.4 m feed gap
        segments   radii each      R (ohm)      X (ohm)  change in R  change in X
              32          625      1013.52      1714.66
              64        312.5      1009.14      1712.07       -4.388       -2.595
             128        156.2      997.843      1706.01       -11.29       -6.057
    converged: Z = 997.843 + j1706.01 ohm
      R and X both stayed within 2% over the last 3 rounds.

    12.34 MHz: 0.8232 wavelengths long, with a 0.4 m feed gap
        segments   radii each      R (ohm)      X (ohm)  change in R  change in X
              32          625      1021.71      1721.05
              64        312.5      1017.26      1718.44       -4.449        -2.61
             128        156.2      1005.82      1712.36       -11.44       -6.081
    converged: Z = 1005.82 + j1712.36 ohm
      R and X both stayed within 2% over the last 3 rounds.
    warning: R is over 1000 ohm, so this answer depends on the feed gap.

    """
  with_tool(() => {
    expect run_command("-l 20 -r 0.001 12.33 12.34") == CommandResult { stdout }
  })
}

test "a wire that isn't thin is marked in the summary and in the file" with scenarios {
  printed = """
    summary for a line of 50 ohm
             MHz      R (ohm)      X (ohm)          SWR       answer
             128      58.0705     -24.4206        1.605    converged
             130      61.8748     -19.6769        1.507    converged
             132      65.9292     -15.0363        1.461    converged
             134      70.2484     -10.5121        1.466    converged
             136      74.8475     -6.12019        1.515    converged
    lowest SWR: 1.461 at 132 MHz
    resonance: none found
    SWR at most 2: from 128 to 136 MHz
    warning: 5 not thin

    """
  with_tool(() => {
    check_summary("-l 1 -r 0.03 -m 0.01 128:136:2", "-z 50", 0, printed, saving: "-o w.s1p")
    expect read_labels("w.s1p") == List.filled(5, " ! not thin")
  })
}

test "a gap-sensitive row is marked once, and still takes part in the findings" with scenarios {
  printed = """
    summary for a line of 50 ohm
             MHz      R (ohm)      X (ohm)          SWR       answer
             3.6      69.0103     -25.4085        1.705    converged
             7.1      5497.05      1111.99        114.4    converged
    lowest SWR: 1.705 at 3.6 MHz
    resonance: between 3.6 and 7.1 MHz
    SWR at most 2: at 3.6 MHz
    warning: 1 gap-sensitive

    """
  with_tool(() => {
    check_summary("-l 40 -r 0.001 3.6 7.1 7.10", "-z 50", 0, printed, saving: "-o 80m.s1p")
    expect read_labels("80m.s1p") == ["", " ! gap-sensitive"]
  })
}

test "an unconverged row's warnings are counted too, but not those of a row of dashes"
    with scenarios {
  expected = """
    summary for a line of 50 ohm
             MHz      R (ohm)      X (ohm)          SWR       answer
            0.01  2.05196e-07 -5.93651e+06    3.435e+18    converged
             273      2038.01     -202.750        41.16  unconverged
            6100      98.3623     -84.7611        3.663  unconverged
         2000000            -            -            -  unconverged
    lowest SWR: 3.435e+18 at 0.01 MHz
    resonance: none found
    SWR at most 2: none found
    left out: 3 unconverged
    warning: 1 not thin
    warning: 1 gap-sensitive

    """
  with_tool(() => {
    check_summary("-l 1 -r 0.001 0.01 273 6100 2000000", "-z 50", 1, expected, saving: "-o lf.s1p")
  })
}

test "a result that no antenna could have keeps its heading's warning, which isn't counted"
    with scenarios {
  stdout = """
    300 MHz: 0.5003 wavelengths long, with a 0.01 m feed gap
    warning: the radius is over 2% of the length or the wavelength, so this isn't a thin wire.
        segments   radii each      R (ohm)      X (ohm)  change in R  change in X
              32      0.03125     -1.83570     -8.31295
    unconverged: Z = -1.83570 - j8.31295 ohm
      No antenna has that impedance, so the thin-wire model has failed for this wire.

    summary for a line of 50 ohm
             MHz      R (ohm)      X (ohm)          SWR       answer
             300            -            -            -  unconverged
    lowest SWR: none found
    resonance: none found
    SWR at most 2: none found
    left out: 1 unconverged

    """
  with_tool(() => {
    expect run_command("-l 0.5 -r 0.5 -m 0.001 -z 50 300") == CommandResult { exit_code: 1, stdout }
  })
}

// A wire that's one meter long. These reach thick and thin ones, at frequencies that give each sort
// of answer, with at most 128 segments.
type FewRadii = Int where 2 <= it <= 400
type MostSegments = Int where 2 <= it <= 200
type Tens = Int where 1 <= it <= 100

data Survey { radii: FewRadii, most_segments: MostSegments, tens_of_megahertz: [Tens; 8] }

// A warning that isn't known here has no way to reach the summary or the file, so it's a failure.
fn label_for(warning: Str) -> Text {
  if warning.ends_with("this isn't a thin wire.") { return "not thin" }
  if warning == gap_warning { "gap-sensitive" } else { panic("it has no label: {warning}") }
}

// This knows nothing of when a warning is due. It reads them from the answers, as a user would.
fn check_warnings_are_kept(survey: Survey) {
  radii = F64(survey.radii)
  wire = "-l 1 -r {1 / radii} -m {radii / F64(survey.most_segments)} -t 10%"
  frequencies = survey.tens_of_megahertz.sorted().map(tens => "{tens}0")
  printed = run_command("{wire} -z 50 -o a.s1p {frequencies.join(" ")}").stdout
  var answers = printed.split_text("\n\n").map(part => "{part}")
  ending = answers.pop() else panic("there's a summary")
  answers.dedup()
  answers.retain(text => not text.contains(": no result\n") and not text.contains("No antenna has"))

  labels = read_labels("a.s1p")
  warnings =
    answers.map(text => text.lines().filter(line => line.starts_with("warning: ")).map(label_for))
  expect labels.size == answers.size
  var counts = ""
  for label in ["not thin", "gap-sensitive"] {
    expect labels.map(text => text.contains(" ! {label}"))
      == warnings.map(given => given.has(label))
    count = warnings.count(given => given.has(label))
    if count > 0 { counts.add("warning: {count} {label}\n") }
  }

  expect ending[ending.find_bytes("warning: ") else ending.size..] == counts
}

test "every warning on an answer with an R and X reaches the summary and the file" (survey: Survey)
    with scenarios {
  with_tool(() => check_warnings_are_kept(survey))
}

test "warnings are kept for a wire that's only thin at some frequencies, or has rows of dashes"
    with scenarios {
  survey = Survey {
    radii: each(2, 49, 50, 100, 400),
    most_segments: each(4, 16, 128),
    tens_of_megahertz: [14, 26, 26, 28, 29, 30, 60, 100],
  }

  with_tool(() => check_warnings_are_kept(survey))
}
