# Notes

## What must always hold
1. The impedance is that of the antenna I described: it agrees with theory, and the power that goes in is the power that's radiated.
2. Nothing is called converged unless resistance and reactance each stayed within the allowance that its answer states. A large one never hides a change in the other.
3. A reactance near zero neither passes for free nor keeps a settled answer from converging. Only one that's under its floor is measured against that floor, and then I'm told its allowance in ohms. With the same resistance and tolerance, one that's farther from zero is never allowed less change than one that's nearer.
4. Nothing is ever solved with segments shorter than my multiple of the radius. If that limit comes first, I'm told so, and the last result is labeled unconverged.
5. Each round has twice the segments of the one before, and I see every round.
6. A frequency's rounds and answer are the same whether it's typed alone or in a range, with a summary or without.
7. No finding about SWR or resonance rests on an unconverged answer, or reaches across one.
8. Between close rows, no finding goes against the way X moves at their highest shared segment count.
9. A printed `near` is never outside its two frequencies as they're printed. It may equal either.
10. A warning on an answer that has an R and X always reaches my summary and my saved file.
11. Turned back into an impedance, each line of a Touchstone file gives its row's R and X, up to an SWR of 1e9.
12. A failed write never leaves me half a file, or spoils the old one.

## Other rules
These are the ones that neither SPEC.md nor README.md gives.

### The command line
- Each number has to be from 1e-20 to 1e20, so that the arithmetic can't overflow.
- A frequency with a colon is a range, and needs three such numbers, which may have any number of digits. The message about a bad range quotes it. The limit of 10,000 frequencies is for each range, and not for the whole command.
- `--max-swr` has to be over 1, and to come with `--line`. One that's so near 1 that it would be written as 1 is refused.
- The Touchstone file's name can't be empty or `-`.

### Answers
- Segment counts are powers of two. The first round has the fewest whose segments are at most two feed gaps long, which is 32 up to one wavelength. A wire that's too thick for that gets one round, as fine as the limit allows, and is unconverged. If not even that can be solved, the answer is "unconverged: no result", with its reason.
- A length that's exactly on a limit, in the decimals that were typed, is within it. That goes for the shortest segment, the first round's longest, and a thin wire's radius. To allow for rounding, lengths that agree to a part in 1e15 count as equal.
- A result that no antenna could have is one whose resistance isn't positive, or that isn't finite. It's that frequency's last round.
- A frequency that's unconverged doesn't stop the rest.
- X's allowance is written to four significant digits, with no trailing zeros. It's rounded to the nearest, or up if the nearest is less than X moved, and that never changes the verdict. If |X| is at its floor or above it, or the tolerance is in ohms, the reason gives just the tolerance.
- The warning about the radius is in the heading. The one about the feed gap follows the reason, and goes by the unrounded R. A warning changes neither the verdict nor the exit code.

### The summary
- A blank line comes before it.
- Decimals so nearly equal that their headings write them alike, which takes 16 digits or more, share a row. The first that was typed decides which rows it's close to.
- Whether two rows are close is decided exactly, in the decimals that were typed.
- SWR is written to four significant digits, which are right however large it is. The findings use unrounded values.
- X changes sign where just one of two adjacent rows has a negative X, and zero isn't negative. An X that's the same at their highest shared segment count doesn't move.
- "resonance: none found" means that there's no antiresonance either.
- A count of unconverged rows or of warnings has no line if it's zero.

### The Touchstone file
- If no row has an R and X, the file has just its first two lines.
- Each part of S has the fewest digits that read back exactly.
- `R imprecise` goes by the unrounded SWR, and only the file says it.
- No folder is made for the file. If it can't be written, the exit code is 3 even if a frequency was unconverged. Otherwise saving changes neither the output nor the exit code.
