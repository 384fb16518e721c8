# Notes

## Open questions
- When is a reactance near zero, and how closely must it then settle? SPEC.md doesn't say. We take up to a tenth of R, and hold it to the percentage of R. That makes a step: at 2%, `-l 1 -r 0.001` converges at 144 MHz, where X is 4 ohms, but not from 145 to 151, where X is 12 to 55 and still moves by over 2% of itself. And under a large R, "near zero" is wide: `-l 1 -r 0.0005 273` converges with X = 245 of R = 2538, after X moved by 21 ohms. Holding X to a percentage of the larger of |X| and R / 10 would remove the step and hold that X to 5 ohms, but about a third fewer wires near resonance would converge at 2%. A tolerance in ohms isn't affected.
- SPEC.md doesn't say what the tolerance is a share of, or how many rounds have to agree. We take a percentage or ohms, and ask for three rounds, since two can agree by chance. README.md has the rule.
- SPEC.md doesn't say what to print when even the first round's segments would be too short. We solve nothing, and print "unconverged: no result" with the reason.
- Should the user be able to set the feed gap? SPEC.md leaves the feed model to us, so it's fixed, but high impedances depend on it.

## What must always hold
1. The impedance is that of the antenna I described: it agrees with theory, and the power that goes in is the power that's radiated.
2. Nothing is called converged unless resistance and reactance have each settled within my tolerance. A large one never hides a change in the other. Only a reactance near zero is measured against the resistance, and then I'm told so.
3. A reactance near zero neither passes for free nor keeps a settled answer from converging.
4. Nothing is ever solved with segments shorter than my multiple of the radius.
5. If that limit comes first, I'm told so, and the last result is labeled unconverged.
6. Each round has twice the segments of the one before, and I see every round.

## Other rules
- Segment counts are powers of two. The first round's segments are at most two feed gaps long, which means 32 of them up to one wavelength. Coarser rounds can agree on a wrong answer.
- A wire that's too thick for that first round gets one round, as fine as the limit allows, and is unconverged. If those segments would be over a quarter of a wavelength, there's no result.
- A length that's exactly on a limit, in the decimals that were typed, is within it. That goes for the shortest segment, the first round's longest, and the warning below. To allow for rounding, lengths that agree to a part in 1e15 count as equal.
- Frequencies are solved one at a time, in the order given. One that's unconverged doesn't stop the rest.
- A radius over 2% of the length or of the wavelength gets a warning, and is still solved.
- A round whose resistance isn't positive, or that isn't finite, ends that frequency as unconverged.
- Two limits are the machine's and not the spec's. Each number has to be from 1e-20 to 1e20, so that the arithmetic can't overflow. Refining stops as unconverged after 2^24 segments, a round that would take about a week.
