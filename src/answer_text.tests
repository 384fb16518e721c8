test "only an R that's over 1,000 ohms, and that an antenna could have, is warned of" {
  (re, im, verdict, is_warned) = each(
    (1000.0, 1e6, Verdict.converged, false),
    (1000.0000001, 0.0, Verdict.converged, true),
    (1000.0000001, 0.0, Verdict.stopped(:too_short, 64), true),
    (1000.0000001, 0.0, Verdict.stopped(:too_many, 64), true),
    (2000.0, F64.infinity(), Verdict.unphysical, false),
    (F64.infinity(), 0.0, Verdict.unphysical, false),
  )
  rounds: List<Round> = [Round { segments: 32, impedance: Complex { re, im } }]
  outcome = Outcome { dipole: Dipole { length: 1, radius: 0.001, megahertz: 273 }, rounds, verdict }
  text = conclusion(Criteria { tolerance: :ohms(1), min_radii: 2 }, outcome)
  expect text.contains("\nwarning: R is over 1000 ohm") == is_warned
}
