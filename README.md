# dipole

Computes the feed impedance of a straight wire that's driven at its center, as a perfect conductor in
free space. It doubles the segment count until the answer settles, or until the segments would be too
short, and prints every round.

Build it with `stet release -o out/dipole`. Lengths are in meters, and frequencies in megahertz.

    $ out/dipole --length 10.3 --radius 0.001 14.2
    14.2 MHz: 0.4879 wavelengths long, with a 0.206 m feed gap
        segments   radii each      R (ohm)      X (ohm)  change in R  change in X
              32        321.9      73.1967      7.51690
              64        160.9      73.2734      7.90033      0.07667       0.3834
             128        80.47      73.3143      8.16561      0.04085       0.2653
    converged: Z = 73.3143 + j8.16561 ohm
      R and X both stayed within 2% over the last 3 rounds.

    $ out/dipole --length 1 --radius 0.001 --tolerance 0.5ohm --min-segment 8 144 146 148 | grep -A1 converged
    unconverged: Z = 72.7082 + j3.48189 ohm
      The next round needs 128 segments, which would be shorter than the limit of 8 radii.
    …

- `--tolerance` is a percentage (2% by default) or a number of ohms. An answer has converged when the
  two rounds before it are both within the tolerance of it, in resistance R and in reactance X. A
  percentage is of R for R, and of the larger of |X| and R for X, so it still works at resonance.
- `--min-segment` is the shortest segment that may be solved, as a multiple of the radius (2 by default).
- The exit code is 0 if every frequency converged, 1 if any didn't, 2 for a bad command line, and 3 if
  output was lost.

Each round takes four times as long as the one before. 8,192 segments take about 0.2 s, and 131,072
about 40 s and 10 MB.

## The method
It solves Pocklington's equation by Galerkin's method, with sinusoidal currents on equal segments. The
kernel is that of a tube, and is integrated by Gauss-Legendre rules. The source is a uniform field
across a gap of 2% of the length or of the wavelength, whichever is shorter. Where the impedance is
high, as on a full-wave dipole, it depends on that gap, and a real feed's may differ.

The tolerance bounds the change between rounds, and not the error. In a trial of 2,288 converged
answers, with tolerances from 10% to 0.1%, all but 13 were within their tolerance of a solve with 16,384
segments. The worst was off by 1.9 times its tolerance of 0.1%.

## What's proved, and what's tested
Proved, in the program's floating-point arithmetic:
- The solver is never given segments shorter than the command line's multiple of the radius.
- Refining ends as converged only if R and X both meet the tolerance over the last three rounds. If it
  ends at a limit, they don't.
- With a tolerance of up to 10%, no reactance lets a resistance pass that just changed by a fifth (for
  R from 1e-30 to 1e30 ohms).
- Each recorded round has twice the segments of the one before. If refining stops because of their
  length, the count that it refused really was too short, and was twice the last round's.

Only tested:
- The impedances. They're compared with the textbook's half-wave and short dipoles, with a second
  solver that uses Hallén's equation, with the power in the far field, and with far finer solves.
- That the rounds which are recorded and printed are the solver's, and the labels and exit codes.

Checked on every run: the ranges of the inputs, and that each round's result is finite and has a positive
resistance.
