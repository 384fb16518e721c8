// The summary that --line adds: its rows and its findings.
import server/scenarios
import ../main { with_tool }
import ./helpers { check_summary }

test "a sweep through resonance is summarized" with scenarios {
  expected = """
    summary for a line of 50 ohm
             MHz      R (ohm)      X (ohm)          SWR       answer
            13.7      65.6949     -44.2425        2.221    converged
            13.9      68.6452     -23.2640        1.655    converged
            14.1      71.7243     -2.30915        1.437    converged
            14.3      74.9391      18.6419        1.654    converged
            14.5      78.2972      39.6091        2.137    converged
    lowest SWR: 1.437 at 14.1 MHz
    resonance: between 14.1 and 14.3 MHz, near 14.1220
    SWR at most 2: from 13.9 to 14.3 MHz

    """
  with_tool(() => {
    check_summary("-l 10.3 -r 0.001 13.7:14.5:0.2", "--line 50", 0, expected)
  })
}

test "a summary sorts its rows, and has one for a frequency that was typed twice" with scenarios {
  expected = """
    summary for a line of 75 ohm
             MHz      R (ohm)      X (ohm)          SWR       answer
               7      68.6612     -25.7393        1.444    converged
            7.14      72.9481      5.94579        1.089    converged
           7.283      77.5991      38.3162        1.646    converged
            21.6      103.575     -18.2338        1.466    converged
            21.7      106.203      2.15739        1.417    converged
            21.8      109.064      22.5799        1.565    converged
    lowest SWR: 1.089 at 7.14 MHz
    resonance: between 7 and 7.14 MHz, near 7.11373
    antiresonance: between 7.283 and 21.6 MHz
    resonance: between 21.6 and 21.7 MHz, near 21.6894
    SWR at most 1.9: from 7 to 7.14 MHz
    SWR at most 1.9: at 7.283 MHz
    SWR at most 1.9: from 21.6 to 21.8 MHz

    """
  with_tool(() => {
    check_summary(
      "-l 20.5 -r 0.001 21.6:21.8:0.1 7 7.14 7.283 7.0",
      "-z 75 --max-swr 1.9",
      0,
      expected,
    )
  })
}

test "a summary of a full-wave dipole, whose reactance falls" with scenarios {
  expected = """
    summary for a line of 4500 ohm
             MHz      R (ohm)      X (ohm)          SWR       answer
            14.2      4865.10      475.378        1.137    converged
            14.4      4937.86     -518.762        1.155    converged
    lowest SWR: 1.137 at 14.2 MHz
    antiresonance: between 14.2 and 14.4 MHz, near 14.2956
    SWR at most 1.1: none found
    warning: 2 gap-sensitive

    """
  with_tool(() => {
    check_summary("-l 20 -r 0.001 14.2:14.4:0.2", "-z 4500 -s 1.1", 0, expected)
  })
}

test "a summary shows an unconverged row, and finds nothing from it" with scenarios {
  expected = """
    summary for a line of 50 ohm
             MHz      R (ohm)      X (ohm)          SWR       answer
             128      50.7537     -112.334        6.826    converged
             130      53.1158     -97.5685        5.403    converged
             142      69.6359     -10.3433        1.453  unconverged
             153      89.2112      69.3035        3.099    converged
             155      93.3417      83.9238        3.637    converged
             157      97.6749      98.6175         4.22    converged
    lowest SWR: 3.099 at 153 MHz
    resonance: none found
    SWR at most 6: at 130 MHz
    SWR at most 6: from 153 to 157 MHz
    left out: 1 unconverged

    """
  with_tool(() => {
    check_summary("-l 1 -r 0.001 -t 1.7% -m 4 128:130:2 142 153:157:2", "-z 50 -s 6", 1, expected)
  })
}

test "a summary has the digits of a huge SWR, and dashes where there's no result" with scenarios {
  expected = """
    summary for a line of 50 ohm
             MHz      R (ohm)      X (ohm)          SWR       answer
            0.06  1.80644e-08 -1.70142e+07    3.205e+20    converged
               1  5.01789e-06 -1.02085e+06    4.154e+15    converged
         2000000            -            -            -  unconverged
    lowest SWR: 4.154e+15 at 1 MHz
    resonance: none found
    SWR at most 2: none found
    left out: 1 unconverged

    """
  with_tool(() => {
    check_summary("-l 0.05 -r 0.0001 0.06 1 2000000", "-z 50", 1, expected)
  })
}

test "a summary has dashes for a result that no antenna could have" with scenarios {
  expected = """
    summary for a line of 50.5 ohm
             MHz      R (ohm)      X (ohm)          SWR       answer
             300            -            -            -  unconverged
    lowest SWR: none found
    resonance: none found
    SWR at most 2: none found
    left out: 1 unconverged

    """
  with_tool(() => {
    check_summary("-l 0.5 -r 0.5 -m 1e-3 300 300.00000000000000001", "-z 5.050e1", 1, expected)
  })
}

// This wire takes 256 segments up to 133.71 MHz and 128 from 133.72, so X steps back there.
const stepping_wire = "-l 1.071 -r 0.00125"

test "a fine sweep through one resonance finds just that one" with scenarios {
  expected = """
    summary for a line of 50 ohm
             MHz      R (ohm)      X (ohm)          SWR       answer
          133.67      71.9025   -0.0387653        1.438    converged
          133.68      71.9198    0.0364786        1.438    converged
          133.69      71.9372     0.111723        1.439    converged
           133.7      71.9546     0.186967        1.439    converged
          133.71      71.9721     0.262211        1.439    converged
          133.72      71.8828    -0.133104        1.438    converged
          133.73      71.9002   -0.0579100        1.438    converged
          133.74      71.9176    0.0172839        1.438    converged
    lowest SWR: 1.438 at 133.72 MHz
    resonance: between 133.67 and 133.68 MHz, near 133.675
    SWR at most 2: from 133.67 to 133.74 MHz

    """
  with_tool(() => {
    check_summary("{stepping_wire} 133.67:133.74:0.01", "-z 50", 0, expected)
  })
}

test "a sign change that only comes from a change of segment count is no finding" with scenarios {
  expected = """
    summary for a line of 50 ohm
             MHz      R (ohm)      X (ohm)          SWR       answer
          133.71      71.9721     0.262211        1.439    converged
          133.72      71.8828    -0.133104        1.438    converged
    lowest SWR: 1.438 at 133.72 MHz
    resonance: none found
    SWR at most 2: from 133.71 to 133.72 MHz

    """
  with_tool(() => {
    check_summary("{stepping_wire} 133.71 133.72", "-z 50", 0, expected)
  })
}

test "a resonance isn't given twice, even if neither has close rows" with scenarios {
  expected = """
    summary for a line of 50 ohm
             MHz      R (ohm)      X (ohm)          SWR       answer
             130      65.7941     -27.6671        1.731    converged
          133.71      71.9721     0.262211        1.439    converged
          133.72      71.8828    -0.133104        1.438    converged
             140      83.7077      47.1769        2.384    converged
    lowest SWR: 1.438 at 133.72 MHz
    resonance: between 130 and 133.71 MHz
    SWR at most 2: at 130 MHz
    SWR at most 2: from 133.71 to 133.72 MHz

    """
  with_tool(() => {
    check_summary("{stepping_wire} 130 133.71 133.72 140", "-z 50", 0, expected)
  })
}

test "near takes a seventh digit to stay between its two frequencies" with scenarios {
  expected = """
    summary for a line of 50 ohm
             MHz      R (ohm)      X (ohm)          SWR       answer
        1295.515      71.9192 -9.74956e-05        1.438    converged
        1295.516      71.9193  0.000613033        1.438    converged
    lowest SWR: 1.438 at 1295.515 MHz
    resonance: between 1295.515 and 1295.516 MHz, near 1295.515
    SWR at most 2: from 1295.515 to 1295.516 MHz

    """
  with_tool(() => {
    check_summary("-l 0.11 -r 0.0002 1295.515:1295.516:0.001", "-z 50", 0, expected)
  })
}
