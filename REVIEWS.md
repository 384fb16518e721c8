# Reviews

## 2027-01-06, at 78924f8

### Bugs
**1. A fine sweep can report an antiresonance and a second resonance that the antenna doesn't have.**

    dipole -l 1.071 -r 0.00125 -z 50 130:137:0.01

The right answer is one resonance and no antiresonance. This wire is 0.48 wavelengths long, with an R of
72 ohms, and its X rises all through the sweep. It has no antiresonance until it's nearly a wavelength
long. The program agrees if you add `-t 1.9%` and sweep `133.6:133.8:0.01`. But with the default settings
it prints this, with no warning:

    resonance: between 133.67 and 133.68 MHz, near 133.675
    antiresonance: between 133.71 and 133.72 MHz, near 133.717
    resonance: between 133.73 and 133.74 MHz, near 133.738

The rows have X = 0.262211 at 133.71 MHz, after 256 segments, and -0.133104 at 133.72, after 128. Each is
within its allowance, and the findings follow the rule in NOTES.md to the letter. But they're false of
the antenna, and README.md's advice to use a finer step is what brings them out.

It's rare. It showed in 5 of 725 sweeps whose wires were chosen to provoke it, and in none of a broad
search. Two others are `-l 10.71 -r 0.0125 -z 50 13.357:13.387:0.001` and
`-l 6.77 -r 0.001 -t 1% -z 50 21.43:21.46:0.001`.

### Gaps for the owner to decide
- **A Touchstone file's unconverged points look like any others in your tools,** which skip the comment.
  `-l 1 -r 0.005 -z 50 -o u.s1p 138:146:2`, a 2 m band dipole of 10 mm tubing, gives a file with nothing
  else. Its summary finds nothing, though X changes sign. See the open question in NOTES.md.
- **Above an SWR of 1e9, a line may give a wrong R, and isn't marked.** For
  `-l 1 -r 0.001 -z 50 -o lf.s1p 0.01 0.06 0.137`, R comes back 20 times too high, 7% low and 0.2% low.
- **"Converged" doesn't bound the error.** `-l 10.3 -r 0.001 -t 0.1% 28.5` converges with X = -1671.99, and
  finer rounds approach -1674.7, which is 1.6 allowances away. README.md says so, but the output doesn't.
- **On a FAT or exFAT disk, a power cut during the save can lose both the old file and the new,** according
  to `stet doc io.save`. An analyzer's memory stick or card is often one. This wasn't tried.

### What was tried, with nothing else found
- Odd and bad numbers, ranges and tolerances, the ends of their limits, and a repeated option.
- Very short, very thin and very thick wires, small `--min-segment`s, and rounds of up to 65,536 segments.
  Half-wave and short dipoles were compared with textbook values, but no outside solver was used.
- 300 random sweeps with overlapping ranges, against a separate model of the rows, resonances, bands and
  exit code. Their Touchstone lines, 2,918 in all, were turned back in exact arithmetic.
- 260 fine sweeps in search of a matched band that's wrongly split, and a sweep of 10,000 frequencies (16 s).
- As FILE: odd and long names, a folder, pipes, hard, dangling and looping links, and standard output.
  Also a closed output, a kill during the write, and six runs that saved the same file at once.

## 2027-01-06, a second review, at 91922da

### Bugs
No new one was found. Bug 1 above is still there.

### Gaps for the owner to decide
- **On a full-wave wire, the fixed feed gap can decide the sign of X.** `-l 40 -r 0.001 7.1`, an 80 m dipole
  used on 40 m, converges at 5497 + j1112 ohms with its 0.8 m gap. A separate solver agrees for that gap,
  but gives 5701 - j336 for one of 5 cm, the size of a real center insulator. README.md says that a real
  feed "may differ", but not by how much, and the output has no warning. At the half-wave resonance, the
  two gaps differ by about 0.1 ohm.
- **A tolerance in ohms can be missed by more than README.md's table shows,** which has only percentages,
  and 2.6 allowances at worst. `-l 40 -r 0.00095 -t 0.5ohm 7.557` converges with R = 3619.58, and finer rounds
  reach 3617.09, which is 5 allowances away. Of 1,143 wires from 0.3 to 6 wavelengths that converged at
  0.5 ohm, 253 were off by more than that. At the default 2%, just one of 1,638 was outside its allowance.
- **At the default limit, a wire under 256 radii long never converges, whatever the tolerance,** since three
  rounds need 128 segments. `-l 0.325 -r 0.0015 -t 50% 435`, a 70 cm band dipole of 3 mm rod, is unconverged
  though R moved by 0.7%, and a sweep of it has no findings. `-m 0.1` makes it converge at 2%. README.md says
  that tubing meets the limit early, but gives neither that length nor that way out.
- **The warning that a wire isn't thin reaches neither the summary nor the Touchstone file.**
  `-l 1 -r 0.03 -m 0.01 -z 50 -o w.s1p 128:136:2` warns in each heading. But every row is "converged", the exit
  code is 0, and no line of the file is marked. It takes a `--min-segment` well under the default.
- **`near` can lie outside its own two frequencies,** since it has the six digits that the ticket asked for.
  `-l 0.11 -r 0.0002 -z 50 1294:1297:0.001` says "between 1295.515 and 1295.516 MHz, near 1295.52". Those digits
  also look surer than they are. `-l 1 -r 0.001 -z 50 143.1:143.5:0.01` says "near 143.433", and with
  `-t 0.1% -m 0.01` it says "near 143.272", which is 16 steps away.
- **If standard output is sent to FILE too, the save replaces it.** With `-o a.s1p >> a.s1p`, the rounds and
  the summary are lost, and the exit code is 0.

### What was tried, with nothing else found
- 180 random wires against a solver written for this review, which shares no code with the program. It
  has triangular currents, the exact tube kernel and dense elimination. With the same segments and gap,
  short wires and thin ones of up to 6 wavelengths agree within 0.02%. Thick ones, and those of 12 to 40
  wavelengths, agree within 1%. Still no outside program or measurement was used.
- 3,375 random wires, from 0.002 to 40 wavelengths and from 50 to a million radii long, in search of rounds
  that agree on a wrong answer, at nine tolerances. At 2%, the worst was 1.07 allowances off.
- Rounds of up to 131,072 segments, which showed no rounding noise. Wide sweeps of three multiband wires,
  with up to 16 resonances and antiresonances, which alternate as they should.
- SIGINT, SIGTERM and SIGHUP during a round and during a sweep. A limit on file size that cuts FILE or the
  summary short. The old file survived each. Also a slow reader on a nonblocking pipe.
- FILE or its folder replaced during the run, a folder made during it, a path through a linked folder and
  `..`, each way to spell `-o`, and frequencies with commas, signs and long exponents.
