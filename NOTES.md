# Notes

## Open questions
- Should the solver's own rounding count as X moving? It does, since the ticket keeps every finding that its two rules don't remove. So `-l 1.071 -r 0.00125 -z 50 133.67515194839:133.67515194842:3e-14` still reports antiresonances that the antenna doesn't have. So do steps of 1e-12 MHz, but not of 1e-11.

## What must always hold
1. The impedance is that of the antenna I described: it agrees with theory, and the power that goes in is the power that's radiated.
2. Nothing is called converged unless resistance and reactance each stayed within the allowance that its answer states. A large one never hides a change in the other. Only a reactance that's under its floor is measured against that floor, and then I'm told its allowance in ohms.
3. A reactance near zero neither passes for free nor keeps a settled answer from converging.
4. Nothing is ever solved with segments shorter than my multiple of the radius.
5. If that limit comes first, I'm told so, and the last result is labeled unconverged.
6. Each round has twice the segments of the one before, and I see every round.
7. With the same resistance and tolerance, a reactance that's farther from zero is never allowed less change than one that's nearer.
8. No finding about SWR or resonance rests on an unconverged answer, or reaches across one.
9. A frequency's rounds and answer are the same whether it's typed alone or in a range, with a summary or without.
10. Turned back into an impedance, each line of a Touchstone file gives its row's R and X, up to an SWR of 1e9.
11. A failed write never leaves me half a file, or spoils the old one.
12. Between close rows, no finding goes against the way X moves at their highest shared segment count.
13. A warning on an answer that has an R and X always reaches my summary and my saved file.
14. A printed `near` is never outside its two frequencies.

## Other rules
- A tolerance is a percentage or ohms, and three rounds have to agree.
- A percentage for X is of the larger of |X| and a floor, by the latest round's X and R. The floor is R up to 100 ohms, 100 ohms from there to 1,000, and a tenth of R above that.
- If an answer converged on a percentage and |X| is less than the floor, its reason gives X's allowance in ohms, to four significant digits with no trailing zeros. It's rounded to the nearest, or up if the nearest is less than X moved, and that never changes the verdict. At the floor or above it, or with a tolerance in ohms, the reason gives just the tolerance.
- If not even a first round can be solved, the answer is "unconverged: no result", with its reason.
- The feed gap is fixed, and the user can't set it.
- Segment counts are powers of two. The first round's segments are at most two feed gaps long, which means 32 of them up to one wavelength. Coarser rounds can agree on a wrong answer.
- A wire that's too thick for that first round gets one round, as fine as the limit allows, and is unconverged. If those segments would be over a quarter of a wavelength, there's no result.
- A length that's exactly on a limit, in the decimals that were typed, is within it. That goes for the shortest segment, the first round's longest, and the warning below. To allow for rounding, lengths that agree to a part in 1e15 count as equal.
- Frequencies are solved one at a time, in the order given. One that's unconverged doesn't stop the rest.
- A radius over 2% of the length or of the wavelength gets a warning, and is still solved.
- An answer whose unrounded R is over 1,000 ohms is gap-sensitive, converged or not, unless no antenna could have it. A warning follows its reason, and changes neither the verdict nor the exit code.
- A round whose resistance isn't positive, or that isn't finite, ends that frequency as unconverged.
- Two limits are the machine's and not the spec's. Each number has to be from 1e-20 to 1e20, so that the arithmetic can't overflow. Refining stops as unconverged after 2^24 segments, a round that would take about a week.
- A frequency with a colon is a range, `FROM:TO:STEP`. It stands for FROM, FROM + STEP and so on, never beyond TO, worked out in the decimals that were typed, however many digits they have.
- A range is a bad command line, and the message quotes it, unless it has three numbers from 1e-20 to 1e20, FROM is at most TO, and it gives at most 10,000 frequencies. That count is for each range, and not for the whole command.
- With `--line`, a blank line and a summary follow the last answer. It has one row for each distinct frequency, in rising order. R, X and SWR are `-` if there's no result, or one that no antenna could have.
- Decimals so nearly equal that their headings write them alike, which takes 16 digits or more, share a row. The first that was typed decides which rows it's close to.
- SWR is written to four significant digits, which are right however large it is. The findings use unrounded values.
- Two rows are close if the higher frequency is at most 2% above the lower, exactly, in the decimals typed.
- The findings are, in order: the lowest SWR of the converged rows, with a tie going to the lower frequency; the resonances; the matched bands; and the count of unconverged rows, if there are any.
- A row that has an R and X is not thin if its heading has the warning about the radius. The summary ends by counting those rows, and then the gap-sensitive ones, converged or not. A count of zero has no line, and these rows still take part in the findings.
- X changes sign wherever two adjacent rows both converged and just one has a negative X. Zero isn't negative. Between close rows, that only counts if X also moves that way at the highest segment count that both solved. An X that's the same there doesn't move.
- A sign change that counts, between close rows or not, is left out if the last finding given is of the same kind, that finding's upper row is close to this one's lower row, and no unconverged row lies between them.
- Each other one that counts is a resonance, or an antiresonance if X falls. It's only given a frequency if the rows are close. "resonance: none found" means that there's neither kind.
- `near` is rounded to six significant digits, or the fewest more that put it between its two frequencies as printed, ends included.
- A matched band is a run of adjacent rows that can't be extended, all converged with an SWR at most the limit, and each close to the next.
- `--max-swr` is 2 by default. It has to be over 1 and at most 1e20, and to come with `--line`. One that's so near 1 that it would be written as 1 is refused.
- `--touchstone FILE` has to come with `--line`. FILE can't be empty or `-`.
- FILE starts with a comment that gives the length and radius, and then `# MHZ S RI R` and the line's impedance. Each row of the summary that has an R and X follows, in order, as its frequency and the two parts of S = (Z - line) / (Z + line). If no row has them, the file has just its first two lines.
- A line ends with each label that's true of its row, in this order: ` ! not thin`, ` ! gap-sensitive`, ` ! R imprecise` and ` ! unconverged`. An unconverged row keeps its line, whichever limit stopped it.
- S comes from the unrounded Z, and each part has the fewest digits that read back exactly. A row whose unrounded SWR is over 1e9 still gets its line, and is R imprecise. Only the file says so.
- FILE is written after the summary is printed, and replaces any file of that name. A run that stops before then, or whose output was lost, leaves it alone.
- If FILE can't be written, the message names it and the exit code is 3, even if a frequency was unconverged. No folder is made for it. Otherwise the option changes neither the output nor the exit code.
