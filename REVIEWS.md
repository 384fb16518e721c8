# Reviews

## 2027-01-06, at 78924f8

### Bugs
**1. A fine sweep can report an antiresonance and a second resonance that the antenna doesn't have.**

    dipole -l 1.071 -r 0.00125 -z 50 130:137:0.01

The right answer is one resonance and no antiresonance. This wire is 0.48 wavelengths long, with an R of
72 ohms, and its X rises all through the sweep. It has no antiresonance until it's nearly a wavelength
long. The program agrees if you add `-t 1.9%` and sweep `133.6:133.8:0.01`. But with the default settings
it prints this, with no warning:

    resonance: between 133.67 and 133.68 MHz, near 133.675
    antiresonance: between 133.71 and 133.72 MHz, near 133.717
    resonance: between 133.73 and 133.74 MHz, near 133.738

The rows have X = 0.262211 at 133.71 MHz, after 256 segments, and -0.133104 at 133.72, after 128. Each is
within its allowance, and the findings follow the rule in NOTES.md to the letter. But they're false of
the antenna, and README.md's advice to use a finer step is what brings them out.

It's rare. It showed in 5 of 725 sweeps whose wires were chosen to provoke it, and in none of a broad
search. Two others are `-l 10.71 -r 0.0125 -z 50 13.357:13.387:0.001` and
`-l 6.77 -r 0.001 -t 1% -z 50 21.43:21.46:0.001`.

### Gaps for the owner to decide
- **A Touchstone file's unconverged points look like any others in your tools,** which skip the comment.
  `-l 1 -r 0.005 -z 50 -o u.s1p 138:146:2`, a 2 m band dipole of 10 mm tubing, gives a file with nothing
  else. Its summary finds nothing, though X changes sign. See the open question in NOTES.md.
- **Above an SWR of 1e9, a line may give a wrong R, and isn't marked.** For
  `-l 1 -r 0.001 -z 50 -o lf.s1p 0.01 0.06 0.137`, R comes back 20 times too high, 7% low and 0.2% low.
- **"Converged" doesn't bound the error.** `-l 10.3 -r 0.001 -t 0.1% 28.5` converges with X = -1671.99, and
  finer rounds approach -1674.7, which is 1.6 allowances away. README.md says so, but the output doesn't.
- **On a FAT or exFAT disk, a power cut during the save can lose both the old file and the new,** according
  to `stet doc io.save`. An analyzer's memory stick or card is often one. This wasn't tried.

### What was tried, with nothing else found
- Odd and bad numbers, ranges and tolerances, the ends of their limits, and a repeated option.
- Very short, very thin and very thick wires, small `--min-segment`s, and rounds of up to 65,536 segments.
  Half-wave and short dipoles were compared with textbook values, but no outside solver was used.
- 300 random sweeps with overlapping ranges, against a separate model of the rows, resonances, bands and
  exit code. Their Touchstone lines, 2,918 in all, were turned back in exact arithmetic.
- 260 fine sweeps in search of a matched band that's wrongly split, and a sweep of 10,000 frequencies (16 s).
- As FILE: odd and long names, a folder, pipes, hard, dangling and looping links, and standard output.
  Also a closed output, a kill during the write, and six runs that saved the same file at once.
