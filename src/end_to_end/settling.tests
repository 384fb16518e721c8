// When an answer converges, and what it then says that R and X were allowed.
import server/scenarios { CommandResult, run_command }
import ../complex { Complex }
import ../main { with_tool }
import ./helpers { gap_warning, read_allowance }

test "the answer says when a percentage for X was of its floor" with scenarios {
  (tolerance, reason) = each(
    ("0.25%", "within 0.25%, and X within 0.1795 ohm, over the last 3 rounds.\n"),
    ("0.3ohm", "within 0.3ohm over the last 3 rounds.\n"),
  )
  with_tool(() => {
    result = run_command("-l 10.3 -r 0.001 -t {tolerance} 14.1")
    expect result.exit_code == 0 and result.stdout.ends_with(reason)
  })
}

test "the stated allowance is never less than X moved" with scenarios {
  // From 32 segments to 128, X moves by 1.3873 ohms. These allow it 1.38735 and 1.38818.
  tolerance = each("1.8209%", "1.822%")
  with_tool(() => {
    result = run_command("-l 1 -r 0.001 -t {tolerance} 146")
    expect result.stdout.ends_with(
      "converged: Z = 76.1901 + j18.5344 ohm\n  R stayed within {tolerance}, and X within 1.388 ohm, over the last 3 rounds.\n"
    )
  })
}

test "an allowance that's rounded up changes neither the rounds nor the verdict" with scenarios {
  stdout = """
    146 MHz: 0.487 wavelengths long, with a 0.02 m feed gap
        segments   radii each      R (ohm)      X (ohm)  change in R  change in X
              32        31.25      75.8619      17.1471
              64        15.62      76.0706      17.9116       0.2087       0.7645
             128        7.812      76.1901      18.5344       0.1195       0.6228
    converged: Z = 76.1901 + j18.5344 ohm
      R stayed within 1.8209%, and X within 1.388 ohm, over the last 3 rounds.

    """
  with_tool(() => {
    expect run_command("-l 1 -r 0.001 -t 1.8209% 146") == CommandResult { stdout }
  })
}

test "a large resistance doesn't excuse a reactance that's still moving" with scenarios {
  // At 128 segments, R has moved by 1.4% of its 2162 ohms, and X by 4.8% of its 801.
  with_tool(() => {
    result = run_command("-l 1 -r 0.0005 -m 10 265")
    expect result.stdout.contains("\nunconverged: Z = 2162.14 + j800.950 ohm\n")
    expect result.exit_code == 1
  })
}

test "a sweep through resonance converges, and each answer gives X's allowance in ohms"
    with scenarios {
  stdout = """
    144 MHz: 0.4803 wavelengths long, with a 0.02 m feed gap
        segments   radii each      R (ohm)      X (ohm)  change in R  change in X
              32        31.25      72.5112      2.72983
              64        15.62      72.7082      3.48189        0.197       0.7521
             128        7.812      72.8391      4.09279       0.1309       0.6109
    converged: Z = 72.8391 + j4.09279 ohm
      R stayed within 2%, and X within 1.457 ohm, over the last 3 rounds.

    146 MHz: 0.487 wavelengths long, with a 0.02 m feed gap
        segments   radii each      R (ohm)      X (ohm)  change in R  change in X
              32        31.25      75.8619      17.1471
              64        15.62      76.0706      17.9116       0.2087       0.7645
             128        7.812      76.1901      18.5344       0.1195       0.6228
    converged: Z = 76.1901 + j18.5344 ohm
      R stayed within 2%, and X within 1.524 ohm, over the last 3 rounds.

    151 MHz: 0.5037 wavelengths long, with a 0.02 m feed gap
        segments   radii each      R (ohm)      X (ohm)  change in R  change in X
              32        31.25      84.9479      53.3066
              64        15.62      85.1892      54.1043       0.2413       0.7976
             128        7.812      85.2718      54.7446      0.08262       0.6403
    converged: Z = 85.2718 + j54.7446 ohm
      R stayed within 2%, and X within 1.705 ohm, over the last 3 rounds.

    """
  with_tool(() => {
    expect run_command("-l 1 -r 0.001 144 146 151") == CommandResult { stdout }
  })
}

test "a small reactance that's still moving under a large resistance is unconverged"
    with scenarios {
  stdout = """
    273 MHz: 0.9106 wavelengths long, with a 0.02 m feed gap
        segments   radii each      R (ohm)      X (ohm)  change in R  change in X
              32         62.5      2549.70      161.274
              64        31.25      2548.41      162.611       -1.296        1.337
             128        15.62      2539.94      223.945       -8.466        61.33
             256        7.812      2537.17      243.610       -2.772        19.67
             512        3.906      2537.60      245.422         0.43        1.812
    unconverged: Z = 2537.60 + j245.422 ohm
      The next round needs 1024 segments, which would be shorter than the limit of 2 radii.
    warning: R is over 1000 ohm, so this answer depends on the feed gap.

    """
  with_tool(() => {
    expect run_command("-l 1 -r 0.0005 273") == CommandResult { exit_code: 1, stdout }
  })
}

test "a reactance that's over its floor but under R is held to a share of itself" with scenarios {
  stdout = """
    265 MHz: 0.8839 wavelengths long, with a 0.02 m feed gap
        segments   radii each      R (ohm)      X (ohm)  change in R  change in X
              32         62.5      2193.63      762.231
              64        31.25      2192.67      762.461      -0.9657         0.23
             128        15.62      2162.14      800.950       -30.53        38.49
             256        7.812      2152.59      813.214       -9.552        12.26
             512        3.906      2152.34      814.588      -0.2439        1.374
    converged: Z = 2152.34 + j814.588 ohm
      R and X both stayed within 2% over the last 3 rounds.
    warning: R is over 1000 ohm, so this answer depends on the feed gap.

    """
  with_tool(() => {
    expect run_command("-l 1 -r 0.0005 265") == CommandResult { stdout }
  })
}

test "the floor is 100 ohms for a resistance from 100 to 1,000" with scenarios {
  stdout = """
    14.1 MHz: 1.477 wavelengths long, with a 0.4252 m feed gap
        segments   radii each      R (ohm)      X (ohm)  change in R  change in X
              64        490.6      103.036     -23.7836
             128        245.3      103.153     -23.2349       0.1164       0.5487
             256        122.7      103.219     -22.8664      0.06622       0.3685
    converged: Z = 103.219 - j22.8664 ohm
      R stayed within 2%, and X within 2 ohm, over the last 3 rounds.

    """
  with_tool(() => {
    expect run_command("-l 31.4 -r 0.001 14.1") == CommandResult { stdout }
  })
}

test "the floor is a tenth of a resistance that's over 1,000 ohms" with scenarios {
  stdout = """
    14.25 MHz: 0.9507 wavelengths long, with a 0.4 m feed gap
        segments   radii each      R (ohm)      X (ohm)  change in R  change in X
              32          625      4932.70      58.5023
              64        312.5      4928.92      98.9101       -3.778        40.41
             128        156.2      4923.80      192.984       -5.126        94.07
             256        78.12      4921.30      225.901       -2.499        32.92
             512        39.06      4920.92      233.464        -0.38        7.563
            1024        19.53      4921.13      233.982       0.2129       0.5181
    converged: Z = 4921.13 + j233.982 ohm
      R stayed within 2%, and X within 9.842 ohm, over the last 3 rounds.
    warning: R is over 1000 ohm, so this answer depends on the feed gap.

    """
  with_tool(() => {
    expect run_command("-l 20 -r 0.001 14.25") == CommandResult { stdout }
  })
}

test "a tighter percentage gives a small reactance less room" with scenarios {
  stdout = """
    144 MHz: 0.4803 wavelengths long, with a 0.02 m feed gap
        segments   radii each      R (ohm)      X (ohm)  change in R  change in X
              32        31.25      72.5112      2.72983
              64        15.62      72.7082      3.48189        0.197       0.7521
             128        7.812      72.8391      4.09279       0.1309       0.6109
             256        3.906      72.9362      4.53811       0.0971       0.4453
    unconverged: Z = 72.9362 + j4.53811 ohm
      The next round needs 512 segments, which would be shorter than the limit of 2 radii.

    """
  with_tool(() => {
    expect run_command("-l 1 -r 0.001 -t 1% 144") == CommandResult { exit_code: 1, stdout }
  })
}

test "a tolerance in ohms has no floor" with scenarios {
  stdout = """
    146 MHz: 0.487 wavelengths long, with a 0.02 m feed gap
        segments   radii each      R (ohm)      X (ohm)  change in R  change in X
              32        31.25      75.8619      17.1471
              64        15.62      76.0706      17.9116       0.2087       0.7645
             128        7.812      76.1901      18.5344       0.1195       0.6228
             256        3.906      76.2861      18.9878      0.09595       0.4534
    converged: Z = 76.2861 + j18.9878 ohm
      R and X both stayed within 1.2ohm over the last 3 rounds.

    """
  with_tool(() => {
    expect run_command("-l 1 -r 0.001 -t 1.2ohm 146") == CommandResult { stdout }
  })
}

test "a negative reactance that's beyond its floor is held to a share of itself" with scenarios {
  stdout = """
    13.9 MHz: 0.4637 wavelengths long, with a 0.2 m feed gap
        segments   radii each      R (ohm)      X (ohm)  change in R  change in X
              32        312.5      62.6852     -65.9542
              64        156.2      62.7591     -65.5937      0.07389       0.3605
             128        78.12      62.8176     -65.3548      0.05853        0.239
    converged: Z = 62.8176 - j65.3548 ohm
      R and X both stayed within 2% over the last 3 rounds.

    7.1 MHz: 0.2368 wavelengths long, with a 0.2 m feed gap
        segments   radii each      R (ohm)      X (ohm)  change in R  change in X
              32        312.5      11.7869     -970.033
              64        156.2      11.8088     -970.266      0.02186      -0.2328
             128        78.12      11.8452     -971.316      0.03643        -1.05
    converged: Z = 11.8452 - j971.316 ohm
      R and X both stayed within 2% over the last 3 rounds.

    """
  with_tool(() => {
    expect run_command("-l 10 -r 0.001 13.9 7.1") == CommandResult { stdout }
  })
}

fn read_row(line: Str) -> Complex {
  cells = line.words().map(word => word.to_float() else panic("a row has only numbers: {line}"))
  Complex { re: cells[2], im: cells[3] }
}

// This knows nothing of the rule for settling. It reads the output as a user would.
test "what a converged answer says of its rounds is true of the rows above it" with scenarios {
  (radius, percent) = each(("0.001", 5.0), ("0.0005", 2.0), ("0.0005", 10.0))
  with_tool(() => {
    var converged = 0
    for megahertz in 20..=460 by 5 {
      result = run_command("-l 1 -r {radius} -t {percent}% {megahertz}")
      if result.exit_code != 0 { continue }
      converged += 1
      lines = result.stdout.lines().filter(line => line != gap_warning)
      (rows, reason) = (lines[..lines.size - 2].last_items(3).map(read_row), lines[lines.size - 1])

      // The rows are rounded to six digits, which is worth 0.001%.
      ohms_in_x = if read_allowance(reason, "{percent}%") is some(word) {
        (word.to_float() else panic("it's a number: {reason}")) + 0.001 / 100 * rows[2].im.abs()
      } else {
        expect reason == "  R and X both stayed within {percent}% over the last 3 rounds."
        (percent + 0.001) / 100 * rows[2].im.abs()
      }

      for row in rows {
        expect (row.re - rows[2].re).abs() <= (percent + 0.001) / 100 * rows[2].re
        expect (row.im - rows[2].im).abs() <= ohms_in_x
      }
    }

    expect converged >= 70
  })
}
