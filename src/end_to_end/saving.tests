// The Touchstone file: what it holds, and what's left if a run or its save fails.
import server/scenarios {
  CommandResult, check_all_or_nothing, check_concurrent, main_host, read_file, run_command,
  start_command, write_file,
}
import ../main { with_tool }
import ./helpers { check_summary, read_labels, read_point, shows }

const earlier_sweep = "! an earlier sweep\n# MHZ S RI R 50\n7 0.5 0.5\n"

test "a sweep is saved as a Touchstone file" with scenarios {
  printed = """
    summary for a line of 50 ohm
             MHz      R (ohm)      X (ohm)          SWR       answer
            14.1      71.7243     -2.30915        1.437    converged
            14.3      74.9391      18.6419        1.654    converged
    lowest SWR: 1.437 at 14.1 MHz
    resonance: between 14.1 and 14.3 MHz, near 14.1220
    SWR at most 2: from 14.1 to 14.3 MHz

    """
  saved = """
    ! dipole: 10.3 m long, with a radius of 0.001 m
    # MHZ S RI R 50
    14.1 0.1787666926103326 -0.015579060725135555
    14.3 0.21704111533168052 0.1168237387798252

    """
  with_tool(() => {
    check_summary(
      "-l 10.3 -r 0.001 14.1:14.3:0.2",
      "-z 50",
      0,
      printed,
      saving: "--touchstone 20m.s1p",
    )
    expect read_file("20m.s1p") == saved
  })
}

test "the file has the summary's rows in its order, and replaces an old one" with scenarios {
  printed = """
    summary for a line of 75 ohm
             MHz      R (ohm)      X (ohm)          SWR       answer
               7      68.6612     -25.7393        1.444    converged
             7.1      71.6973     -3.10514        1.064    converged
            21.7      106.203      2.15739        1.417    converged
    lowest SWR: 1.064 at 7.1 MHz
    resonance: between 7.1 and 21.7 MHz
    SWR at most 1.5: from 7 to 7.1 MHz
    SWR at most 1.5: at 21.7 MHz

    """
  saved = """
    ! dipole: 20.5 m long, with a radius of 0.001 m
    # MHZ S RI R 75
    7 -0.011648689787593206 -0.18125398517165434
    7.1 -0.022056116706592466 -0.021633841263519582
    21.7 0.1723171332533298 0.00985434143973249

    """
  with_tool(() => {
    write_file("40m.s1p", earlier_sweep.repeat(each(1, 20)))
    check_summary(
      "-l 20.5 -r 0.001 21.7 7:7.1:0.1 7.0",
      "-z 75 -s 1.5",
      0,
      printed,
      saving: "-o 40m.s1p",
    )
    expect read_file("40m.s1p") == saved
  })
}

test "a short dipole's resistance can be had from the last digits of S" with scenarios {
  printed = """
    summary for a line of 50 ohm
             MHz      R (ohm)      X (ohm)          SWR       answer
             1.8    0.0269898     -18767.2     2.61e+08    converged
    lowest SWR: 2.61e+08 at 1.8 MHz
    resonance: none found
    SWR at most 2: none found

    """
  with_tool(() => {
    write_file("runs/notes.txt", "160 m\n")
    check_summary("-l 2 -r 0.001 1.8", "-z 50", 0, printed, saving: "-o runs/short.s1p")
    saved = read_file("runs/short.s1p") else panic("it was saved")
    (megahertz, found) = read_point(saved.lines()[2], 50)
    expect megahertz == "1.8" and shows("0.0269898", found.re, 6) and shows("-18767.2", found.im, 6)
    expect read_file("runs/notes.txt") == "160 m\n"
  })
}

test "a row of dashes gets no line, and the file is saved all the same" with scenarios {
  arguments = each("-l 0.5 -r 0.5 -m 1e-3 300", "-l 5e-1 -r .50 144")
  with_tool(() => {
    expect run_command("-z 5.050e1 -o a.s1p {arguments}").exit_code == 1
    expect read_file("a.s1p") == "! dipole: 0.5 m long, with a radius of 0.5 m\n# MHZ S RI R 50.5\n"
  })
}

test "a result that's unconverged is labeled in the file too" with scenarios {
  with_tool(() => {
    expect run_command("-l 1 -r 0.001 -t 1.7% -m 4 -z 50 -o a.s1p 130 142 153").exit_code == 1
    saved = read_file("a.s1p") else panic("it was saved")
    expect saved.lines()[2..].map(line => line.ends_with(" ! unconverged")) == [false, true, false]
  })
}

test "a line that can't give back its row's R says so" with scenarios {
  with_tool(() => {
    expect run_command("-l 1 -r 0.001 -z 50 -o lf.s1p 0.01 273 6100 2000000").exit_code == 1
    expect read_labels("lf.s1p")
      == [" ! R imprecise", " ! gap-sensitive ! unconverged", " ! not thin ! unconverged"]
  })
}

test "a file that can't be written is named, after all the output" with scenarios {
  (arguments, code) = each(("-l 10.3 -r 0.001 -z 50 14.1", 0), ("-l 1 -r 0.005 -z 50 144", 1))
  with_tool(() => {
    plain = run_command(arguments)
    expect plain.exit_code == code
    expect run_command("-o nowhere/20m.s1p {arguments}") == CommandResult {
      exit_code: 3,
      stdout: plain.stdout,
      stderr: "dipole: couldn't write \"nowhere/20m.s1p\": no such file or folder\n",
    }
  })
}

test "a file that can't be written gets no folder, and its exit code outranks unconverged"
    with scenarios {
  stdout = """
    144 MHz: 0.4803 wavelengths long, with a 0.02 m feed gap
        segments   radii each      R (ohm)      X (ohm)  change in R  change in X
              16         62.5      72.1869      1.75193
    unconverged: Z = 72.1869 + j1.75193 ohm
      The next round needs 32 segments, which would be shorter than the limit of 50 radii.

    273 MHz: 0.9106 wavelengths long, with a 0.02 m feed gap
        segments   radii each      R (ohm)      X (ohm)  change in R  change in X
              16         62.5      2045.99     -202.551
    unconverged: Z = 2045.99 - j202.551 ohm
      The next round needs 32 segments, which would be shorter than the limit of 50 radii.
    warning: R is over 1000 ohm, so this answer depends on the feed gap.

    summary for a line of 50 ohm
             MHz      R (ohm)      X (ohm)          SWR       answer
             144      72.1869      1.75193        1.445  unconverged
             273      2045.99     -202.551        41.32  unconverged
    lowest SWR: none found
    resonance: none found
    SWR at most 2: none found
    left out: 2 unconverged
    warning: 1 gap-sensitive

    """
  stderr = "dipole: couldn't write \"nowhere/2m.s1p\": no such file or folder\n"
  with_tool(() => {
    before = main_host().edit_disk(disk => (disk.files, disk.folders))
    expect run_command("-l 1 -r 0.001 -m 50 -z 50 -o nowhere/2m.s1p 144 273")
      == CommandResult { exit_code: 3, stdout, stderr }
    expect main_host().edit_disk(disk => (disk.files, disk.folders)) == before
  })
}

test "a bad command line leaves the file alone" with scenarios {
  with_tool(() => {
    write_file("20m.s1p", earlier_sweep)
    result = run_command("-l 10.3 -r 0.001 -z 50 -o 20m.s1p 14.3:14.1:0.1")
    expect result.exit_code == 2 and result.stdout == "" and result.stderr.contains("14.3:14.1:0.1")
    expect read_file("20m.s1p") == earlier_sweep
  })
}

test "a run whose reader goes away leaves the file alone" with scenarios {
  with_tool(() => {
    write_file("20m.s1p", earlier_sweep)
    process = start_command("-l 10.3 -r 0.001 -z 50 -o 20m.s1p 14.1")
    process.close_output()
    expect process.wait_for_exit(1m) == 141
    expect read_file("20m.s1p") == earlier_sweep
  })
}

test "a kill, a power loss or a failing disk leaves the old file or the whole new one"
    with scenarios {
  with_tool(() => {
    if each(false, true) { write_file("20m.s1p", earlier_sweep) }
    check_all_or_nothing("-l 10.3 -r 0.001 -z 50 -o 20m.s1p 14.1:14.3:0.2")
  })
}

test "a disk that fills up spoils nothing, and leaves nothing behind" with scenarios {
  free_bytes = each(0, 1, 100)
  with_tool(() => {
    write_file("20m.s1p", earlier_sweep)
    before = main_host().edit_disk(disk => {
      disk.free_bytes = free_bytes
      disk.files
    })

    result = run_command("-l 10.3 -r 0.001 -z 50 -o 20m.s1p 14.1:14.3:0.2")
    expect result.exit_code == 3 and result.stderr.starts_with("dipole: couldn't write \"20m.s1p\"")
    expect main_host().edit_disk(disk => disk.files) == before
  })
}

test "two runs that save to one file leave all of one's sweep" with scenarios {
  with_tool(() => {
    check_concurrent(
      "-l 10.3 -r 0.001 -z 50 -o a.s1p 14.1 14.3",
      "-l 2 -r 0.001 -z 75 -o a.s1p 1.8",
    )
  })
}
