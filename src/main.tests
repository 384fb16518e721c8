// These tests run the real main on a simulated machine.
import server/scenarios {
  CommandResult, check_all_or_nothing, check_concurrent, main_host, read_file, run_command,
  start_command, write_file,
}
import ./end_to_end/helpers { check_summary, gap_warning, read_labels, read_point, shows }

pub fn with_tool(scene: fn()) { scenarios.run(main, autostart: false, scene) }

test "each frequency is refined alone, and one that's unconverged sets the exit code"
    with scenarios {
  with_tool(() => {
    alone = ["7", "1e6", "14"].map(megahertz => run_command("-l 10 -r 0.001 {megahertz}"))
    expect alone.map(result => result.exit_code) == [0, 1, 0]
    expect run_command("-l 10 -r 0.001 7 1e6 14")
      == CommandResult { exit_code: 1, stdout: alone.map(result => result.stdout).join("\n") }
  })
}

test "a range prints just what its decimals do" with scenarios {
  (ranges, decimals) = each(
    ("0.1:0.3:0.1 0.25 0.31:0.335:0.02", "0.1 0.2 0.3 0.25 0.31 0.33"),
    ("0.3 3e-1:.3:1 1e6:2e6:1e6", "0.3 0.3 1e6 2e6"),
  )
  with_tool(() => {
    result = run_command("-l 477 -r 0.01 {ranges}")
    expect result.stdout.count(" MHz: ") == decimals.words().count()
    expect result == run_command("-l 477 -r 0.01 {decimals}")
  })
}

test "a wire that isn't thin gets a warning, even if a low limit lets it converge" with scenarios {
  (arguments, is_warned) =
    each(("-l 1 -r 0.019 144", false), ("-l 1 -r 0.021 144", true), ("-l 2 -r 0.021 300", true))
  with_tool(() => {
    result = run_command("-m 0.01 -t 10% {arguments}")
    expect result.exit_code == 0
    expect result.stdout.contains("\nwarning: the radius is over 2%") == is_warned
  })
}

test "a full-wave answer warns that it depends on the feed gap" with scenarios {
  with_tool(() => {
    result = run_command("-l 40 -r 0.001 7.1")
    expect result.exit_code == 0
      and result.stdout.lines().last_items(3) == [
        "converged: Z = 5497.05 + j1111.99 ohm",
        "  R and X both stayed within 2% over the last 3 rounds.",
        gap_warning,
      ]
  })
}

test "it's the last round's R that decides the warning about the gap" with scenarios {
  stdout = """
    12.33 MHz: 0.8226 wavelengths long, with a 0.4 m feed gap
        segments   radii each      R (ohm)      X (ohm)  change in R  change in X
              32          625      1013.52      1714.66
              64        312.5      1009.14      1712.07       -4.388       -2.595
             128        156.2      997.843      1706.01       -11.29       -6.057
    converged: Z = 997.843 + j1706.01 ohm
      R and X both stayed within 2% over the last 3 rounds.

    12.34 MHz: 0.8232 wavelengths long, with a 0.4 m feed gap
        segments   radii each      R (ohm)      X (ohm)  change in R  change in X
              32          625      1021.71      1721.05
              64        312.5      1017.26      1718.44       -4.449        -2.61
             128        156.2      1005.82      1712.36       -11.44       -6.081
    converged: Z = 1005.82 + j1712.36 ohm
      R and X both stayed within 2% over the last 3 rounds.
    warning: R is over 1000 ohm, so this answer depends on the feed gap.

    """
  with_tool(() => {
    expect run_command("-l 20 -r 0.001 12.33 12.34") == CommandResult { stdout }
  })
}

test "a bad command line is refused before anything is solved" with scenarios {
  (arguments, message) = each(
    ("-l 0 -r 0.001 14", "--length: has to be positive"),
    ("-l nan -r 0.001 14", "--length has to be a number"),
    ("-l 10 -r 1e-30 14", "--radius: has to be positive"),
    ("-l 10 14", "--radius is needed"),
    ("-l 10 -r 0.001", "too few arguments for MHZ"),
    ("-l 10 -r 0.001 14 -7", "MHZ: has to be positive"),
    ("-l 10 -r 0.001 14 x", "dipole: MHZ has to be a number, such as 0.5 or 1e-8 (see --help)\n"),
    ("-l 10.3 -r 0.001 14.1 10:20:0.001", "the range \"10:20:0.001\" gives more than 10,000"),
    ("-l 10 -r 0.001 14 15:14:1", "the range \"15:14:1\" has a FROM that's above its TO"),
    ("-l 10 -r 0.001 14 -1:+2:1", "the range \"-1:+2:1\" has to be FROM:TO:STEP"),
    ("-l 10 -r 0.001 -z 0 14", "--line: has to be positive"),
    ("-l 10.3 -r 0.001 -s 1.5 14:14.2:0.1", "--max-swr needs --line"),
    ("-l 10 -r 0.001 -s 2 14", "--max-swr needs --line"),
    ("-l 10 -r 0.001 -z 50 -s 1 14", "--max-swr: has to be over 1"),
    ("-l 10 -r 0.001 -z 50 -s -3 14", "--max-swr: has to be over 1"),
    ("-l 10 -r 0.001 -z 50 -s 2e20 14", "--max-swr: has to be over 1, and at most 1e20"),
    ("-l 10 -r 0.001 -z 50 -s nan 14", "--max-swr has to be a number"),
    ("-l 10.3 -r 0.001 -o 20m.s1p 14.1", "--touchstone needs --line"),
    ("-l 10 -r 0.001 -z 50 -o - 14", "--touchstone: - isn't accepted"),
    ("-l 10 -r 0.001 -m 0 14", "--min-segment: has to be positive"),
    ("-l 10 -r 0.001 -t 0.01 14", "--tolerance has to be a positive number and its unit"),
  )
  with_tool(() => {
    result = run_command(arguments)
    expect result.exit_code == 2 and result.stdout == ""
    expect result.stderr.contains(message)
  })
}

test "a reader that goes away ends the tool with 141" with scenarios {
  with_tool(() => {
    process = start_command("-l 10 -r 0.001 14")
    process.close_output()
    expect process.wait_for_exit(1m) == 141
  })
}

const earlier_sweep = "! an earlier sweep\n# MHZ S RI R 50\n7 0.5 0.5\n"

test "a sweep is saved as a Touchstone file" with scenarios {
  printed = """
    summary for a line of 50 ohm
             MHz      R (ohm)      X (ohm)          SWR       answer
            14.1      71.7243     -2.30915        1.437    converged
            14.3      74.9391      18.6419        1.654    converged
    lowest SWR: 1.437 at 14.1 MHz
    resonance: between 14.1 and 14.3 MHz, near 14.1220
    SWR at most 2: from 14.1 to 14.3 MHz

    """
  saved = """
    ! dipole: 10.3 m long, with a radius of 0.001 m
    # MHZ S RI R 50
    14.1 0.1787666926103326 -0.015579060725135555
    14.3 0.21704111533168052 0.1168237387798252

    """
  with_tool(() => {
    check_summary(
      "-l 10.3 -r 0.001 14.1:14.3:0.2",
      "-z 50",
      0,
      printed,
      saving: "--touchstone 20m.s1p",
    )
    expect read_file("20m.s1p") == saved
  })
}

test "the file has the summary's rows in its order, and replaces an old one" with scenarios {
  printed = """
    summary for a line of 75 ohm
             MHz      R (ohm)      X (ohm)          SWR       answer
               7      68.6612     -25.7393        1.444    converged
             7.1      71.6973     -3.10514        1.064    converged
            21.7      106.203      2.15739        1.417    converged
    lowest SWR: 1.064 at 7.1 MHz
    resonance: between 7.1 and 21.7 MHz
    SWR at most 1.5: from 7 to 7.1 MHz
    SWR at most 1.5: at 21.7 MHz

    """
  saved = """
    ! dipole: 20.5 m long, with a radius of 0.001 m
    # MHZ S RI R 75
    7 -0.011648689787593206 -0.18125398517165434
    7.1 -0.022056116706592466 -0.021633841263519582
    21.7 0.1723171332533298 0.00985434143973249

    """
  with_tool(() => {
    write_file("40m.s1p", earlier_sweep.repeat(each(1, 20)))
    check_summary(
      "-l 20.5 -r 0.001 21.7 7:7.1:0.1 7.0",
      "-z 75 -s 1.5",
      0,
      printed,
      saving: "-o 40m.s1p",
    )
    expect read_file("40m.s1p") == saved
  })
}

test "a short dipole's resistance can be had from the last digits of S" with scenarios {
  printed = """
    summary for a line of 50 ohm
             MHz      R (ohm)      X (ohm)          SWR       answer
             1.8    0.0269898     -18767.2     2.61e+08    converged
    lowest SWR: 2.61e+08 at 1.8 MHz
    resonance: none found
    SWR at most 2: none found

    """
  with_tool(() => {
    write_file("runs/notes.txt", "160 m\n")
    check_summary("-l 2 -r 0.001 1.8", "-z 50", 0, printed, saving: "-o runs/short.s1p")
    saved = read_file("runs/short.s1p") else panic("it was saved")
    (megahertz, found) = read_point(saved.lines()[2], 50)
    expect megahertz == "1.8" and shows("0.0269898", found.re, 6) and shows("-18767.2", found.im, 6)
    expect read_file("runs/notes.txt") == "160 m\n"
  })
}

test "a row of dashes gets no line, and the file is saved all the same" with scenarios {
  arguments = each("-l 0.5 -r 0.5 -m 1e-3 300", "-l 5e-1 -r .50 144")
  with_tool(() => {
    expect run_command("-z 5.050e1 -o a.s1p {arguments}").exit_code == 1
    expect read_file("a.s1p") == "! dipole: 0.5 m long, with a radius of 0.5 m\n# MHZ S RI R 50.5\n"
  })
}

test "a file that can't be written is named, after all the output" with scenarios {
  (arguments, code) = each(("-l 10.3 -r 0.001 -z 50 14.1", 0), ("-l 1 -r 0.005 -z 50 144", 1))
  with_tool(() => {
    plain = run_command(arguments)
    expect plain.exit_code == code
    expect run_command("-o nowhere/20m.s1p {arguments}") == CommandResult {
      exit_code: 3,
      stdout: plain.stdout,
      stderr: "dipole: couldn't write \"nowhere/20m.s1p\": no such file or folder\n",
    }
  })
}

test "a bad command line leaves the file alone" with scenarios {
  with_tool(() => {
    write_file("20m.s1p", earlier_sweep)
    result = run_command("-l 10.3 -r 0.001 -z 50 -o 20m.s1p 14.3:14.1:0.1")
    expect result.exit_code == 2 and result.stdout == "" and result.stderr.contains("14.3:14.1:0.1")
    expect read_file("20m.s1p") == earlier_sweep
  })
}

test "a run whose reader goes away leaves the file alone" with scenarios {
  with_tool(() => {
    write_file("20m.s1p", earlier_sweep)
    process = start_command("-l 10.3 -r 0.001 -z 50 -o 20m.s1p 14.1")
    process.close_output()
    expect process.wait_for_exit(1m) == 141
    expect read_file("20m.s1p") == earlier_sweep
  })
}

test "a result that's unconverged is labeled in the file too" with scenarios {
  with_tool(() => {
    expect run_command("-l 1 -r 0.001 -t 1.7% -m 4 -z 50 -o a.s1p 130 142 153").exit_code == 1
    saved = read_file("a.s1p") else panic("it was saved")
    expect saved.lines()[2..].map(line => line.ends_with(" ! unconverged")) == [false, true, false]
  })
}

test "a wire that isn't thin is marked in the summary and in the file" with scenarios {
  printed = """
    summary for a line of 50 ohm
             MHz      R (ohm)      X (ohm)          SWR       answer
             128      58.0705     -24.4206        1.605    converged
             130      61.8748     -19.6769        1.507    converged
             132      65.9292     -15.0363        1.461    converged
             134      70.2484     -10.5121        1.466    converged
             136      74.8475     -6.12019        1.515    converged
    lowest SWR: 1.461 at 132 MHz
    resonance: none found
    SWR at most 2: from 128 to 136 MHz
    warning: 5 not thin

    """
  with_tool(() => {
    check_summary("-l 1 -r 0.03 -m 0.01 128:136:2", "-z 50", 0, printed, saving: "-o w.s1p")
    expect read_labels("w.s1p") == List.filled(5, " ! not thin")
  })
}

test "a gap-sensitive row is marked once, and still takes part in the findings" with scenarios {
  printed = """
    summary for a line of 50 ohm
             MHz      R (ohm)      X (ohm)          SWR       answer
             3.6      69.0103     -25.4085        1.705    converged
             7.1      5497.05      1111.99        114.4    converged
    lowest SWR: 1.705 at 3.6 MHz
    resonance: between 3.6 and 7.1 MHz
    SWR at most 2: at 3.6 MHz
    warning: 1 gap-sensitive

    """
  with_tool(() => {
    check_summary("-l 40 -r 0.001 3.6 7.1 7.10", "-z 50", 0, printed, saving: "-o 80m.s1p")
    expect read_labels("80m.s1p") == ["", " ! gap-sensitive"]
  })
}

test "an unconverged row's warnings are counted too, but not those of a row of dashes"
    with scenarios {
  expected = """
    summary for a line of 50 ohm
             MHz      R (ohm)      X (ohm)          SWR       answer
            0.01  2.05196e-07 -5.93651e+06    3.435e+18    converged
             273      2038.01     -202.750        41.16  unconverged
            6100      98.3623     -84.7611        3.663  unconverged
         2000000            -            -            -  unconverged
    lowest SWR: 3.435e+18 at 0.01 MHz
    resonance: none found
    SWR at most 2: none found
    left out: 3 unconverged
    warning: 1 not thin
    warning: 1 gap-sensitive

    """
  with_tool(() => {
    check_summary("-l 1 -r 0.001 0.01 273 6100 2000000", "-z 50", 1, expected, saving: "-o lf.s1p")
  })
}

test "a line that can't give back its row's R says so" with scenarios {
  with_tool(() => {
    expect run_command("-l 1 -r 0.001 -z 50 -o lf.s1p 0.01 273 6100 2000000").exit_code == 1
    expect read_labels("lf.s1p")
      == [" ! R imprecise", " ! gap-sensitive ! unconverged", " ! not thin ! unconverged"]
  })
}

// A wire that's one meter long. These reach thick and thin ones, at frequencies that give each sort
// of answer, with at most 128 segments.
type FewRadii = Int where 2 <= it <= 400
type MostSegments = Int where 2 <= it <= 200
type Tens = Int where 1 <= it <= 100

data Survey { radii: FewRadii, most_segments: MostSegments, tens_of_megahertz: [Tens; 8] }

// A warning that isn't known here has no way to reach the summary or the file, so it's a failure.
fn label_for(warning: Str) -> Text {
  if warning.ends_with("this isn't a thin wire.") { return "not thin" }
  if warning == gap_warning { "gap-sensitive" } else { panic("it has no label: {warning}") }
}

// This knows nothing of when a warning is due. It reads them from the answers, as a user would.
fn check_warnings_are_kept(survey: Survey) {
  radii = F64(survey.radii)
  wire = "-l 1 -r {1 / radii} -m {radii / F64(survey.most_segments)} -t 10%"
  frequencies = survey.tens_of_megahertz.sorted().map(tens => "{tens}0")
  printed = run_command("{wire} -z 50 -o a.s1p {frequencies.join(" ")}").stdout
  var answers = printed.split_text("\n\n").map(part => "{part}")
  ending = answers.pop() else panic("there's a summary")
  answers.dedup()
  answers.retain(text => not text.contains(": no result\n") and not text.contains("No antenna has"))

  labels = read_labels("a.s1p")
  warnings =
    answers.map(text => text.lines().filter(line => line.starts_with("warning: ")).map(label_for))
  expect labels.size == answers.size
  var counts = ""
  for label in ["not thin", "gap-sensitive"] {
    expect labels.map(text => text.contains(" ! {label}"))
      == warnings.map(given => given.has(label))
    count = warnings.count(given => given.has(label))
    if count > 0 { counts.add("warning: {count} {label}\n") }
  }

  expect ending[ending.find_bytes("warning: ") else ending.size..] == counts
}

test "every warning on an answer with an R and X reaches the summary and the file" (survey: Survey)
    with scenarios {
  with_tool(() => check_warnings_are_kept(survey))
}

test "warnings are kept for a wire that's only thin at some frequencies, or has rows of dashes"
    with scenarios {
  survey = Survey {
    radii: each(2, 49, 50, 100, 400),
    most_segments: each(4, 16, 128),
    tens_of_megahertz: [14, 26, 26, 28, 29, 30, 60, 100],
  }

  with_tool(() => check_warnings_are_kept(survey))
}

test "a kill, a power loss or a failing disk leaves the old file or the whole new one"
    with scenarios {
  with_tool(() => {
    if each(false, true) { write_file("20m.s1p", earlier_sweep) }
    check_all_or_nothing("-l 10.3 -r 0.001 -z 50 -o 20m.s1p 14.1:14.3:0.2")
  })
}

test "a disk that fills up spoils nothing, and leaves nothing behind" with scenarios {
  free_bytes = each(0, 1, 100)
  with_tool(() => {
    write_file("20m.s1p", earlier_sweep)
    before = main_host().edit_disk(disk => {
      disk.free_bytes = free_bytes
      disk.files
    })

    result = run_command("-l 10.3 -r 0.001 -z 50 -o 20m.s1p 14.1:14.3:0.2")
    expect result.exit_code == 3 and result.stderr.starts_with("dipole: couldn't write \"20m.s1p\"")
    expect main_host().edit_disk(disk => disk.files) == before
  })
}

test "two runs that save to one file leave all of one's sweep" with scenarios {
  with_tool(() => {
    check_concurrent(
      "-l 10.3 -r 0.001 -z 50 -o a.s1p 14.1 14.3",
      "-l 2 -r 0.001 -z 75 -o a.s1p 1.8",
    )
  })
}
