# Notes

## Open questions
- SPEC.md doesn't say what the tolerance is a share of, or how many rounds have to agree.
- SPEC.md doesn't say what to print when even the first round's segments would be too short.

## What must always hold
1. The impedance is that of the antenna I described: it agrees with theory, and the power that goes in is the power that's radiated.
2. Nothing is called converged unless resistance and reactance have each settled within my tolerance. A large one never hides a change in the other.
3. A reactance near zero neither passes for free nor keeps a settled answer from converging.
4. Nothing is ever solved with segments shorter than my multiple of the radius.
5. If that limit comes first, I'm told so, and the last result is labeled unconverged.
6. Each round has twice the segments of the one before, and I see every round.
