// The rounds that an answer prints, and the limits that stop them.
import server/scenarios { CommandResult, run_command }
import ../main { with_tool }

test "a thin wire prints each round, and converges" with scenarios {
  stdout = """
    14.2 MHz: 0.4879 wavelengths long, with a 0.206 m feed gap
        segments   radii each      R (ohm)      X (ohm)  change in R  change in X
              32        321.9      73.1967      7.51690
              64        160.9      73.2734      7.90033      0.07667       0.3834
             128        80.47      73.3143      8.16561      0.04085       0.2653
    converged: Z = 73.3143 + j8.16561 ohm
      R stayed within 2%, and X within 1.466 ohm, over the last 3 rounds.

    """
  with_tool(() => {
    expect run_command("--length 10.3 --radius 0.001 14.2") == CommandResult { stdout }
  })
}

test "a thick wire reaches the limit, and its last result is unconverged" with scenarios {
  stdout = """
    144 MHz: 0.4803 wavelengths long, with a 0.02 m feed gap
        segments   radii each      R (ohm)      X (ohm)  change in R  change in X
              32         6.25      77.4714      14.5967
              64        3.125      78.0654      15.8523       0.5939        1.256
    unconverged: Z = 78.0654 + j15.8523 ohm
      The next round needs 128 segments, which would be shorter than the limit of 2 radii.

    """
  with_tool(() => {
    expect run_command("-l 1 -r 0.005 144") == CommandResult { exit_code: 1, stdout }
  })
}

test "the user's tolerance and limit decide where refining stops" with scenarios {
  (options, exit_code, last_count, ending) = each(
    ("-t 0.3ohm", 0, "512", "within 0.3ohm over the last 3 rounds.\n"),
    ("-t 0.3ohm -m 20", 0, "512", "within 0.3ohm over the last 3 rounds.\n"),
    ("-t 0.3ohm -m 21", 1, "256", "shorter than the limit of 21 radii.\n"),
    ("-t 0.25%", 0, "2048", "within 0.25%, and X within 0.1835 ohm, over the last 3 rounds.\n"),
    ("-t 0.1%", 1, "4096", "shorter than the limit of 2 radii.\n"),
    ("-t 5%", 0, "128", "within 5%, and X within 3.666 ohm, over the last 3 rounds.\n"),
  )
  with_tool(() => {
    result = run_command("-l 10.3 -r 0.001 14.2 {options}")
    lines = result.stdout.lines()
    expect result.exit_code == exit_code
    expect lines[lines.size - 3].words().first() == last_count
    expect result.stdout.ends_with(ending)
  })
}

test "at the default limit, a wire under 256 radii long has too few rounds to converge"
    with scenarios {
  stdout = """
    435 MHz: 0.4716 wavelengths long, with a 0.0065 m feed gap
        segments   radii each      R (ohm)      X (ohm)  change in R  change in X
              32        6.771      72.2545     0.394767
              64        3.385      72.7343      1.61162       0.4799        1.217
    unconverged: Z = 72.7343 + j1.61162 ohm
      The next round needs 128 segments, which would be shorter than the limit of 2 radii.

    """
  with_tool(() => {
    expect run_command("-l 0.325 -r 0.0015 -t 50% 435") == CommandResult { exit_code: 1, stdout }
  })
}

test "a lower limit lets a wire under 256 radii long converge" with scenarios {
  stdout = """
    435 MHz: 0.4716 wavelengths long, with a 0.0065 m feed gap
        segments   radii each      R (ohm)      X (ohm)  change in R  change in X
              32        6.771      72.2545     0.394767
              64        3.385      72.7343      1.61162       0.4799        1.217
             128        1.693      73.0541      2.69107       0.3198        1.079
             256       0.8464      73.2494      3.31471       0.1953       0.6236
             512       0.4232      73.3563      3.63648       0.1069       0.3218
    converged: Z = 73.3563 + j3.63648 ohm
      R stayed within 2%, and X within 1.467 ohm, over the last 3 rounds.

    """
  with_tool(() => {
    expect run_command("-l 0.325 -r 0.0015 -m 0.1 435") == CommandResult { stdout }
  })
}

test "a wire of exactly 256 radii can converge at the default limit" with scenarios {
  stdout = """
    365 MHz: 0.4675 wavelengths long, with a 0.00768 m feed gap
        segments   radii each      R (ohm)      X (ohm)  change in R  change in X
              32            8      69.5467     -7.90414
              64            4      69.9449     -6.74197       0.3982        1.162
             128            2      70.2532     -5.73302       0.3083        1.009
    converged: Z = 70.2532 - j5.73302 ohm
      R stayed within 5%, and X within 3.513 ohm, over the last 3 rounds.

    """
  with_tool(() => {
    expect run_command("-l 0.384 -r 0.0015 -t 5% 365") == CommandResult { stdout }
  })
}

test "a wire that can't be solved says why, and claims no answer" with scenarios {
  (arguments, ending) = each(
    (
      "-l 1 -r 0.5 144",
      "unconverged: no result\n  The first round needs at least 2 segments, which would be shorter than the limit of 2 radii.\n",
    ),
    (
      "-l 1e15 -r 1e-15 300",
      "unconverged: no result\n  The first round needs at least 33554432 segments, which is too many to solve.\n",
    ),
    (
      "-l 0.5 -r 0.5 -m 1e-3 300",
      "unconverged: Z = -1.83570 - j8.31295 ohm\n  No antenna has that impedance, so the thin-wire model has failed for this wire.\n",
    ),
  )
  with_tool(() => {
    result = run_command(arguments)
    expect result.exit_code == 1
    expect result.stdout.ends_with(ending)
  })
}

test "a wire that needs too many segments still gets its heading" with scenarios {
  stdout = """
    300 MHz: 1.001e+15 wavelengths long, with a 0.01999 m feed gap
        segments   radii each      R (ohm)      X (ohm)  change in R  change in X
    unconverged: no result
      The first round needs at least 33554432 segments, which is too many to solve.

    """
  with_tool(() => {
    expect run_command("-l 1e15 -r 1e-15 300") == CommandResult { exit_code: 1, stdout }
  })
}

test "a decimal that's exactly on a limit is within it" with scenarios {
  with_tool(() => {
    // 9.6 / 128 is 6 × 0.0125, and 0.6 / 2 is 3 × 0.1.
    expect run_command("-l 9.6 -r 0.0125 -m 6 10").stdout.contains("\nconverged: ")
    expect not run_command("-l 0.6 -r 0.1 -m 3 14").stdout.contains("no result")

    // 0.014 is 2% of 0.7, and the wavelength at this frequency is 0.7 m.
    expect not run_command("-l 0.7 -r 0.014 14").stdout.contains("warning")
    expect not run_command("-l 1 -r 0.014 428.27494").stdout.contains("warning")
  })
}
