// These tests run the real main on a simulated machine.
import server/scenarios { CommandResult, run_command, start_command }

fn with_tool(scene: fn()) { scenarios.run(main, autostart: false, scene) }

test "a thin wire prints each round, and converges" with scenarios {
  stdout = """
    14.2 MHz: 0.4879 wavelengths long, with a 0.206 m feed gap
        segments   radii each      R (ohm)      X (ohm)  change in R  change in X
              32        321.9      73.1967      7.51690
              64        160.9      73.2734      7.90033      0.07667       0.3834
             128        80.47      73.3143      8.16561      0.04085       0.2653
    converged: Z = 73.3143 + j8.16561 ohm
      R and X both stayed within 2% over the last 3 rounds.

    """
  with_tool(() => {
    expect run_command("--length 10.3 --radius 0.001 14.2") == CommandResult { stdout }
  })
}

test "a thick wire reaches the limit, and its last result is unconverged" with scenarios {
  stdout = """
    144 MHz: 0.4803 wavelengths long, with a 0.02 m feed gap
        segments   radii each      R (ohm)      X (ohm)  change in R  change in X
              32         6.25      77.4714      14.5967
              64        3.125      78.0654      15.8523       0.5939        1.256
    unconverged: Z = 78.0654 + j15.8523 ohm
      The next round needs 128 segments, which would be shorter than the limit of 2 radii.

    """
  with_tool(() => {
    expect run_command("-l 1 -r 0.005 144") == CommandResult { exit_code: 1, stdout }
  })
}

test "the user's tolerance and limit decide where refining stops" with scenarios {
  (options, exit_code, last_count, ending) = each(
    ("-t 0.3ohm", 0, "512", "within 0.3ohm over the last 3 rounds.\n"),
    ("-t 0.3ohm -m 20", 0, "512", "within 0.3ohm over the last 3 rounds.\n"),
    ("-t 0.3ohm -m 21", 1, "256", "shorter than the limit of 21 radii.\n"),
    ("-t 0.25%", 0, "2048", "within 0.25% over the last 3 rounds.\n"),
  )
  with_tool(() => {
    result = run_command("-l 10.3 -r 0.001 14.2 {options}")
    lines = result.stdout.lines()
    expect result.exit_code == exit_code
    expect lines[lines.size - 3].words().first() == last_count
    expect result.stdout.ends_with(ending)
  })
}

test "a wire that can't be solved says why, and claims no answer" with scenarios {
  (arguments, ending) = each(
    (
      "-l 1 -r 0.5 144",
      "unconverged: no result\n  The first round needs at least 2 segments, which would be shorter than the limit of 2 radii.\n",
    ),
    (
      "-l 1e15 -r 1e-15 300",
      "unconverged: no result\n  The first round needs at least 33554432 segments, which is too many to solve.\n",
    ),
    (
      "-l 0.5 -r 0.5 -m 1e-3 300",
      "unconverged: Z = -1.83570 - j8.31295 ohm\n  No antenna has that impedance, so the thin-wire model has failed for this wire.\n",
    ),
  )
  with_tool(() => {
    result = run_command(arguments)
    expect result.exit_code == 1
    expect result.stdout.ends_with(ending)
  })
}

test "each frequency is refined alone, and one that's unconverged sets the exit code"
    with scenarios {
  with_tool(() => {
    alone = ["7", "1e6", "14"].map(megahertz => run_command("-l 10 -r 0.001 {megahertz}"))
    expect alone.map(result => result.exit_code) == [0, 1, 0]
    expect run_command("-l 10 -r 0.001 7 1e6 14")
      == CommandResult { exit_code: 1, stdout: alone.map(result => result.stdout).join("\n") }
  })
}

test "a wire that isn't thin gets a warning, even if a low limit lets it converge" with scenarios {
  (arguments, is_warned) =
    each(("-l 1 -r 0.019 144", false), ("-l 1 -r 0.021 144", true), ("-l 2 -r 0.021 300", true))
  with_tool(() => {
    result = run_command("-m 0.01 -t 10% {arguments}")
    expect result.exit_code == 0
    expect result.stdout.contains("\nwarning: the radius is over 2%") == is_warned
  })
}

test "a bad command line is refused before anything is solved" with scenarios {
  (arguments, message) = each(
    ("-l 0 -r 0.001 14", "--length: has to be positive"),
    ("-l nan -r 0.001 14", "--length has to be a number"),
    ("-l 10 -r 1e-30 14", "--radius: has to be positive"),
    ("-l 10 14", "--radius is needed"),
    ("-l 10 -r 0.001", "too few arguments for MHZ"),
    ("-l 10 -r 0.001 14 -7", "MHZ: has to be positive"),
    ("-l 10 -r 0.001 -m 0 14", "--min-segment: has to be positive"),
    ("-l 10 -r 0.001 -t 0.01 14", "--tolerance has to be a positive number and its unit"),
  )
  with_tool(() => {
    result = run_command(arguments)
    expect result.exit_code == 2 and result.stdout == ""
    expect result.stderr.contains(message)
  })
}

test "a reader that goes away ends the tool with 141" with scenarios {
  with_tool(() => {
    process = start_command("-l 10 -r 0.001 14")
    process.close_output()
    expect process.wait_for_exit(1m) == 141
  })
}
