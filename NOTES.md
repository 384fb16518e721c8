# Notes

## Open questions
- The ticket on the reactance's floor rounds X's allowance to four digits, and also says that X stayed within what's stated. Those clash if X moved by within 0.05% of its allowance: `-l 1 -r 0.001 -t 1.8209% 146` allows 1.38735 ohms, and X moves by 1.3873. We keep the verdict and round up, to 1.388, in just those cases. Should such an answer go on refining instead?

## What must always hold
1. The impedance is that of the antenna I described: it agrees with theory, and the power that goes in is the power that's radiated.
2. Nothing is called converged unless resistance and reactance each stayed within the allowance that its answer states. A large one never hides a change in the other. Only a reactance that's under its floor is measured against that floor, and then I'm told its allowance in ohms.
3. A reactance near zero neither passes for free nor keeps a settled answer from converging.
4. Nothing is ever solved with segments shorter than my multiple of the radius.
5. If that limit comes first, I'm told so, and the last result is labeled unconverged.
6. Each round has twice the segments of the one before, and I see every round.
7. With the same resistance and tolerance, a reactance that's farther from zero is never allowed less change than one that's nearer.

## Other rules
- A tolerance is a percentage or ohms, and three rounds have to agree.
- A percentage for X is of the larger of |X| and a floor, by the latest round's X and R. The floor is R up to 100 ohms, 100 ohms from there to 1,000, and a tenth of R above that.
- If an answer converged on a percentage and |X| is less than the floor, its reason gives X's allowance in ohms, to four significant digits with no trailing zeros. It's rounded to the nearest, or up if the nearest is less than X moved. At the floor or above it, or with a tolerance in ohms, the reason gives just the tolerance.
- If not even a first round can be solved, the answer is "unconverged: no result", with its reason.
- The feed gap is fixed, and the user can't set it.
- Segment counts are powers of two. The first round's segments are at most two feed gaps long, which means 32 of them up to one wavelength. Coarser rounds can agree on a wrong answer.
- A wire that's too thick for that first round gets one round, as fine as the limit allows, and is unconverged. If those segments would be over a quarter of a wavelength, there's no result.
- A length that's exactly on a limit, in the decimals that were typed, is within it. That goes for the shortest segment, the first round's longest, and the warning below. To allow for rounding, lengths that agree to a part in 1e15 count as equal.
- Frequencies are solved one at a time, in the order given. One that's unconverged doesn't stop the rest.
- A radius over 2% of the length or of the wavelength gets a warning, and is still solved.
- A round whose resistance isn't positive, or that isn't finite, ends that frequency as unconverged.
- Two limits are the machine's and not the spec's. Each number has to be from 1e-20 to 1e20, so that the arithmetic can't overflow. Refining stops as unconverged after 2^24 segments, a round that would take about a week.
