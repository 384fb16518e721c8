# dipole

This command predicts how a dipole antenna will load a transmitter. A dipole is a straight wire that's
driven at its center. Given its length, its radius and some frequencies, the command computes the feed
impedance Z at each one, as a resistance R and a reactance X. It can also sweep a band, to find where the
wire is resonant and where it matches your feed line. It treats the wire as a perfect conductor in free
space.

## A first answer
Build the program with `stet release -o out/dipole`. Lengths are in meters, and frequencies are in
megahertz. This is a wire for the 20 m band:

    $ out/dipole --length 10.3 --radius 0.001 14.1
    14.1 MHz: 0.4844 wavelengths long, with a 0.206 m feed gap
        segments   radii each      R (ohm)      X (ohm)  change in R  change in X
              32        321.9      71.6041     -2.95222
              64        160.9      71.6804     -2.57188      0.07631       0.3803
             128        80.47      71.7243     -2.30915      0.04385       0.2627
    converged: Z = 71.7243 - j2.30915 ohm
      R stayed within 2%, and X within 1.434 ohm, over the last 3 rounds.

Each row is a *round*, which cuts the wire into that many segments and solves for their currents. The
program doubles the count until R and X settle, and then calls the answer *converged*. If the segments
would get too short first, it says so, and calls the last result *unconverged*.

The exit code is 0 if every frequency converged, 1 if any didn't, 2 for a bad command line, and 3 if
results couldn't be written. A closed pipe gives 141.

## Sweeping a band
A frequency may be a range, `FROM:TO:STEP`, of up to 10,000 frequencies. It stands for FROM, FROM + STEP
and so on, never beyond TO, exactly as if you'd typed those decimals. Ranges and single frequencies may
be mixed. Give your feed line's impedance with `--line`, and a summary follows the answers:

    $ out/dipole --length 10.3 --radius 0.001 --line 50 13.7:14.5:0.2
    …
    summary for a line of 50 ohm
             MHz      R (ohm)      X (ohm)          SWR       answer
            13.7      65.6949     -44.2425        2.221    converged
            13.9      68.6452     -23.2640        1.655    converged
            14.1      71.7243     -2.30915        1.437    converged
            14.3      74.9391      18.6419        1.654    converged
            14.5      78.2972      39.6091        2.137    converged
    lowest SWR: 1.437 at 14.1 MHz
    resonance: between 14.1 and 14.3 MHz, near 14.1220
    SWR at most 2: from 13.9 to 14.3 MHz

Each distinct frequency has a row, with its standing wave ratio (SWR). A row has dashes if there's no
result, or one that no antenna could have. Two rows are *close* if the higher frequency is at most 2%
above the lower.

- **The lowest SWR** is that of the converged rows. A tie goes to the lower frequency.
- **A resonance** is where X changes sign between adjacent rows that both converged. It's an
  antiresonance if X falls. If the rows are close, `near` says where a straight line between them is zero.
  It has six significant digits, or the fewest more that keep it between their two frequencies. Rows can
  converge at different segment counts, which puts a small step in X. So for both kinds:
  - A sign change between close rows only counts if X also moves that way at the highest segment count
    that both rows solved.
  - One that counts is still left out if the last finding given is of the same kind, that finding's upper
    row is close to this one's lower row, and no unconverged row lies between them.
- **A matched band** is a run of converged rows, each close to the next, whose SWR is at most `--max-swr`
  (2 by default).
- **Unconverged rows** are left out of those findings, and counted after them.
- **Warnings** come last, as in `warning: 5 not thin` and `warning: 1 gap-sensitive`. They count the rows
  that have an R and X and whose answers had that warning. A wire is *not thin* if its radius is over 2% of
  the length or the wavelength. These rows still take part in the findings.

**The findings know only the frequencies that were solved.** Between two rows, the SWR may be lower than
the lowest or higher than the limit, and X may cross zero and come back. A band may go on past its first
or last row. "None found" doesn't mean that there's none, so use a finer step where it matters.

**A resonance is only placed as well as X is known,** so `near` has more digits than are sure.
`-l 1 -r 0.001 -z 50 143.1:143.5:0.01` says "near 143.433", and with `-t 0.1% -m 0.01` it says "near
143.272". A very narrow sweep can miss a resonance altogether, so leave some room on each side. With
steps so small that the frequencies need some 15 digits, the solver's own rounding can take X back and
forth across zero, and each crossing is reported.

A sweep of the 10.3 m wire at 10,000 frequencies takes about 6 s and 9 MB.

## Saving a Touchstone file
With `--line`, `-o FILE` or `--touchstone FILE` saves the sweep for a Smith chart tool or a network
analyzer:

    $ out/dipole --length 10.3 --radius 0.001 --line 50 --touchstone 20m.s1p 14.1:14.3:0.2
    …
    $ cat 20m.s1p
    ! dipole: 10.3 m long, with a radius of 0.001 m
    # MHZ S RI R 50
    14.1 0.1787666926103326 -0.015579060725135555
    14.3 0.21704111533168052 0.1168237387798252

Each row of the summary that has an R and X gets a line: its frequency, and the real and imaginary parts
of S = (Z - line) / (Z + line). Up to an SWR of 1e9, S gives back the unrounded R and X, each within five
parts in 1e7. Above that, R loses digits, and by about 1e16 it has none left. Such a row keeps its line,
and is *R imprecise*.

**A line ends with every label that's true of its row,** in this order:

    ! not thin ! gap-sensitive ! R imprecise ! unconverged

Those are comments, so your tools will plot the point like any other. To leave out the unconverged ones,
use `grep -v unconverged`.

FILE is written after the summary is printed, and replaces any file of that name, all at once. A run that
stops before then leaves it alone. If it can't be written, the message names it and the exit code is 3.

**Don't send standard output to FILE too.** The save then replaces what was printed, with no error.

## Choosing when to stop
`--tolerance` is a percentage (2% by default) or a number of ohms, such as `0.5ohm`. An answer has
converged when the two rounds before it are both within the tolerance of it, in R and in X.

For R, a percentage is of R itself. For X, it's of the larger of |X| and a *floor*, since nothing could
meet a share of X at resonance. If |X| is under the floor, the answer gives X's allowance in ohms. X and R
here are the latest round's.

| R | The floor |
|-|-|
| up to 100 ohms | R |
| from 100 to 1,000 ohms | 100 ohms |
| over 1,000 ohms | a tenth of R |

`--min-segment` is the *limit*: the shortest segment that may be solved, as a multiple of the radius (2 by
default). Here the limit comes first:

    $ out/dipole --length 1 --radius 0.001 --tolerance 0.5ohm --min-segment 8 144
    …
    unconverged: Z = 72.7082 + j3.48189 ohm
      The next round needs 128 segments, which would be shorter than the limit of 8 radii.

**At the default limit, a wire under 256 radii long never converges,** whatever the tolerance, because
three rounds need 128 segments. A lower `--min-segment` is the way out:

    $ out/dipole -l 0.325 -r 0.0015 -m 0.1 435
    …
    converged: Z = 73.3563 + j3.63648 ohm
      R stayed within 2%, and X within 1.467 ohm, over the last 3 rounds.

Each round takes four times as long as the one before. A round of 8,192 segments takes about 0.2 s, and
one of 131,072 takes about 40 s and 10 MB.

## The feed gap
The source is spread over a gap of 2% of the length or of the wavelength, whichever is shorter, and you
can't set it. A high impedance depends on that gap. So an answer whose R is over 1,000 ohms is
*gap-sensitive*, converged or not, and says so. This is an 80 m dipole used on 40 m:

    $ out/dipole --length 40 --radius 0.001 7.1
    7.1 MHz: 0.9473 wavelengths long, with a 0.8 m feed gap
    …
    converged: Z = 5497.05 + j1111.99 ohm
      R and X both stayed within 2% over the last 3 rounds.
    warning: R is over 1000 ohm, so this answer depends on the feed gap.

With a 5 cm center insulator it's about 5700 - j340 ohms, so you'd tune out the wrong sign.

**Impedances without the warning can still move by about a tenth,** and R alone by more. At 8.244 MHz,
that insulator takes the same wire from about 780 - j2090 ohms to 640 - j1920.

## The method and its accuracy
It solves Pocklington's equation by Galerkin's method, with sinusoidal currents on equal segments. The
kernel is that of a tube, and is integrated by Gauss-Legendre rules. The source is a uniform field
across the feed gap.

The tolerance bounds the change between rounds, and not the error. slow/trial.py tries 2,000 dipoles, from
0.02 to 12 wavelengths and from 200 to 100,000 radii long, at the default limit. It compares each
converged answer with the value that the rounds approach, as estimated from 8,192 and 16,384 segments.

| Tolerance | Converged | Off by more than the allowance | Worst error, in allowances |
|-|-:|-:|-:|
| 10% | 1,557 | 0 | 0.56 |
| 5% | 1,548 | 0 | 0.63 |
| 2% | 1,462 | 2 | 1.05 |
| 1% | 1,261 | 5 | 1.7 |
| 0.5% | 1,059 | 10 | 2.0 |
| 0.1% | 797 | 75 | 2.6 |

**A tolerance in ohms can be missed by more than this table shows.** `-l 40 -r 0.00095 -t 0.5ohm 7.557`
converges with R = 3619.58, though 16,384 segments give 3617.74.

Tubing meets the limit early, so its last result can be well off. At the default limit, on seven dipoles
from 0.05 to 1.5 wavelengths, the tests find it within 6.5% of an independent solver's for a length of
100 radii, 3.5% for 400 and 1% for 2,000. For X, those are shares of the larger of |X| and R.

## What's proved, and what's tested
These rules are proved, in the program's floating-point arithmetic, of the values that were read from the
command line:
- **What's solved.** Each frequency is refined once, in order, with your length, radius, tolerance and
  limit.
- **The limit.** The solver is never given segments shorter than your multiple of the radius, apart
  from a part in 1e15 that's left for the rounding of decimals. The segments that it then cuts are just
  those, and no other code solves a system.
- **The rounds.** Those that are judged are the solver's own results, all of them and in order. Each has
  twice the segments of the one before, and its row is printed before the next is solved.
- **Converged** means that R and X both met the tolerance over the last three rounds, that every round was
  finite with a positive resistance, and that none had segments over two feed gaps long. Refining stops
  at the first round for which that's so.
- **Unconverged** has one of three reasons, and each is only given when it's true: the next round's
  segments would be too short, there would be more than 2^24 of them, or the last result is one that no
  antenna could have. There's no result only if no power of two up to 2^24 gives segments that are
  within your limit and at most a quarter of a wavelength.
- **The answer.** Its label is "converged" exactly when refining converged, and its impedance is the last
  round's. If segments would have been too short, it says so. If X was measured against its floor, the
  answer never says "R and X both stayed within" your percentage. It warns about the feed gap exactly
  when its R is over 1,000 ohms and an antenna could have it.
- **The exit code** is 0 if every frequency converged, 1 if any didn't, 3 or 141 if output was lost, and
  3 if the Touchstone file couldn't be saved.
- **Neither part hides the other.** With a tolerance of up to 10%, an answer can't converge if R just
  changed by a fifth, or if X changed by a fifth of the larger of |X| and its floor.
- **A reactance near zero can settle.** With a tolerance of 0.01% or more, an X that changed by at most
  0.009% of its floor never holds up a steady R. This rule and the last are for R from 1e-30 to 1e30 ohms,
  and |X| up to 1e30.
- **X's allowance.** With the same R and tolerance, a reactance that's farther from zero is never allowed
  less change than one that's nearer.
- **Ranges.** Given its three numbers as exact fractions, a range is exactly FROM, FROM + STEP and so on,
  up to the last that isn't beyond TO. It's refused just if FROM is above TO, or there'd be over 10,000.
- **The summary's rows.** With `--line`, one summary follows the last answer. Each distinct frequency has
  one row, in rising order. A row's rounds are that frequency's, its impedance is the last of them, and
  it only counts as converged if refining converged. One with an R and X is held as not thin exactly when
  it fails the heading's check of the radius, and as gap-sensitive exactly when R is over 1,000 ohms.
- **The findings.** None rests on an unconverged row, or reaches across one. Given each row's SWR, the
  lowest SWR, the resonances and the matched bands are at just the rows that the rules above say, and a
  resonance has a `near` exactly when its rows are close. Between close rows, no finding goes against
  the way X moves at their highest shared segment count. That's all proved of the rows, and not of the
  antenna.
- **The Touchstone file** is made from the summary's own rows, with your length, radius and line. Each row
  that has an R and X gives a line, no other row does, and an unconverged row's line ends with its label.
  A line has the label of each of its row's warnings, and `R imprecise` if its row's SWR is over 1e9.
- **Saving.** The file is only saved if you ask for it, after the summary has been printed with no output
  lost. Files are only touched by the library's all-or-nothing save. That save has a gap: on a FAT or exFAT
  disk, as many memory sticks are, a power cut can lose both the old file and the new.

The proofs don't say that the solver's numbers are right, or that a run ends without a crash. They stop
where a result is turned into text, so it's only tested that the printed numbers, the printed findings
and the whole file show the values that were proved.

The rest is only tested:
- **The impedances** are compared with the textbook's half-wave and short dipoles, and with far finer
  solves. For very thin wires and for tubing of 100 to 2,000 radii, they're also compared with the power
  in the far field, and with solvers that use Hallén's equation. For tubing, the value that the rounds
  approach agrees within 0.1%. Those solvers were written for this project and have the same feed gap,
  and no outside program or measurement was used. Extreme inputs are tried too, and don't crash the solver.
- **The command line** is tested with good arguments and with bad ones, which have to be refused. A decimal
  that's exactly on a limit has to count as within it.
- **Decimals** are read as exact fractions and rounded to floats, and neither step is proved. So it's only
  tested that a frequency's rounds and answer are the same in a range as alone, and with a summary as
  without.
- **An answer's text** is tested for its heading and the warning there, each row's digits and columns, and
  the rest of each reason. The rows and the answer are read back, and compared with a plain model of
  refining on generated wires. What a converged answer says of its rounds is checked against the rows
  above it. That includes X's allowance in ohms, whose rounding must never leave X's change outside it.
- **The summary's text** and its count of unconverged rows are compared with a plain model on generated
  sweeps. Tests check the value of each SWR, up to 1e220, and of each `near`. They also check that a
  printed `near` is between its two frequencies, and has no more digits than that takes.
- **The warnings** that are printed with the answers are compared, on generated wires, with those that the
  summary counts and the file labels. The order of a line's labels is tested too.
- **The Touchstone file's text** is compared with a plain model on generated sweeps. S has to read back
  exactly. Up to an SWR of 1e9, it has to give R and X, and its line mustn't be called `R imprecise`. No
  Smith chart tool or analyzer was tried.
- **A save that's cut short** is tried on a simulated disk. A kill, a power loss, or a full or failing disk
  has to leave the old file or the whole new one.

On every run, the program checks the ranges of its inputs, and that each round's result is finite and has
a positive resistance.

To check all of that, run `stet prove --thorough` and then `stet test --thorough --scripts`. Each module in
src/ has its claims in it and its tests beside it. The tests of the whole command are in src/main.tests and
src/end_to_end/, which has a file for each topic, and test/run.sh tries the built program.
