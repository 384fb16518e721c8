type FourDigits = Int where 1000 <= it <= 9999
type Exponent = Int where -40 <= it <= 40

fn decimal(text: Str) -> F64 { text.to_float() else panic("it's a number: {text}") }

fn check_rounding(digits: FourDigits, exponent: Exponent) {
  (below, above) = (decimal("{digits}e{exponent}"), decimal("{digits + 1}e{exponent}"))
  for fraction in ["00000000001", "2", "4999"] {
    bound = decimal("{digits}.{fraction}e{exponent}")
    expect rough_bound(bound, [below, 0]) == rough(below)
    expect rough_bound(bound, [bound, 0]) == rough(above)
    expect rough_bound(bound, [0, bound]) == rough(above)
  }

  bound = decimal("{digits}.5001e{exponent}")
  expect rough_bound(bound, [0]) == rough(above) and rough_bound(bound, [bound]) == rough(above)
}

test "a bound is rounded to the nearest, unless a change would then be outside it" (
  digits: FourDigits,
  exponent: Exponent,
) {
  check_rounding(digits, exponent)
}

test "a bound that's next to a power of ten is rounded in its fourth digit" {
  check_rounding(each(1000, 9999), each(-40..=40))
}

test "only an R that's over 1,000 ohms, and that an antenna could have, is warned of" {
  (re, im, verdict, is_warned) = each(
    (1000.0, 1e6, Verdict.converged, false),
    (1000.0000001, 0.0, Verdict.converged, true),
    (1000.0000001, 0.0, Verdict.stopped(:too_short, 64), true),
    (1000.0000001, 0.0, Verdict.stopped(:too_many, 64), true),
    (2000.0, F64.infinity(), Verdict.unphysical, false),
    (F64.infinity(), 0.0, Verdict.unphysical, false),
  )
  rounds = Rounds { segments: [32], impedances: [Complex { re, im }] }
  outcome = Outcome { dipole: Dipole { length: 1, radius: 0.001, megahertz: 273 }, rounds, verdict }
  text = conclusion(Criteria { tolerance: :ohms(1), min_radii: 2 }, outcome)
  expect text.contains("\nwarning: R is over 1000 ohm") == is_warned
}
