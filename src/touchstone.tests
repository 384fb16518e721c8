import ./fixtures { load_from, rows_at }
import ./summary { Answer }
import ./swr

expect reflection(Complex { re: 50 }, 50) == Complex {}
expect reflection(Complex { re: 150 }, 50) == Complex { re: 0.5 }
expect reflection(Complex { re: 50, im: -100 }, 50) == Complex { re: 0.5, im: -0.5 }

// Returns line (1 + S) / (1 - S), as a tool that reads the file would.
fn impedance_from(s: Complex, line: F64) -> Complex {
  (Complex { re: 1 } + s) / (Complex { re: 1 } - s) * line
}

// R and X each have to come back within half a unit of their own sixth digit, whatever it is.
fn check_round_trip(load: Complex, line: Positive) {
  found = impedance_from(reflection(load, line), line)
  expect (found.re - load.re).abs() <= 5e-7 * load.re
  expect (found.im - load.im).abs() <= 5e-7 * load.im.abs()
}

// The loads that have this SWR lie on a circle. `ratio` is R over the line's impedance.
fn load_with_swr(target: F64, ratio: F64, line: F64) -> Complex {
  Complex { re: ratio, im: ((target - ratio) * (ratio - 1 / target)).sqrt() } * line
}

type Thousandths = Int where -999 <= it <= 999
type Decades = Int where 1 <= it <= 9

test "S gives back R and X, up to an SWR of 1e9" (decades: Decades, place: Thousandths) {
  (target, line) = (10.0.powi(decades), each(1e-20, 50.0, 4500.7, 1e20))
  load = load_with_swr(target, target.pow(F64(place) / 1000), line)
  check_round_trip(each(load, load.conjugate()), line)
}

test "S gives back R and X all the way around the chart, at an SWR of 1e9" {
  line = each(1e-20, 50.0, 75.3, 1e20)
  for place in -9999..=9999 {
    load = load_with_swr(1e9, 1e9.pow(F64(place) / 10_000), line)
    expect swr.of(load, line).is_near(1e9, 1)
    check_round_trip(load, line)
  }
}

test "S gives back a tiny X, beside an R that's far from the line's" {
  load = Complex { re: each(5.1e-8, 50.0, 4.9e10), im: each(0.0, 1.3e-12, -7.7e-6) }
  check_round_trip(load, 50)
}

test "S is finite and on the chart, however bad the match is" {
  load = Complex { re: 1.7 * 10.0.powi(10 * each(-10..=10)), im: each(0.0, -1e-30, 30.0, -3e100) }
  expect reflection(load, each(1e-20, 50.0, 1e20)).abs() <= 1 + 1e-15
}

test "each row with an R and X has a line, which says if it's unconverged" {
  rows = rows_at("7.0 14.10 21 2e6", [
    :converged(load_from([Complex { re: 150 }])),
    :unconverged(load_from([Complex { re: 50, im: -100 }])),
    :unconverged(none),
    :converged(load_from([Complex { re: 50 }])),
  ])
  expected = """
    ! dipole: 10.3 m long, with a radius of 0.001 m
    # MHZ S RI R 50
    7 0.5 0
    14.1 0.5 -0.5 ! unconverged
    2000000 0 0

    """
  expect text(10.3, 0.001, 50, rows) == expected
}

test "with no result at all, the file has just its first two lines" {
  expect text(1, 0.5, 50.5, rows_at("144", [:unconverged(none)]))
    == "! dipole: 1 m long, with a radius of 0.5 m\n# MHZ S RI R 50.5\n"
}

type Exponent = Int where -30 <= it <= 30

test "both parts of S read back exactly" (r: Exponent, x: Exponent, digits: Thousandths) {
  load = load_from([Complex { re: 1.7 * 10.0.powi(r), im: F64(digits) / 7 * 10.0.powi(x) }])
  s = reflection(load.impedance(), 50)
  lines = text(1, 0.001, 50, rows_at("14.1", [:converged(load)])).lines()
  (written, label) = lines[2].cut_text(" ! ")
  expect written.split(' ').map(word => word.to_float()) == [some(14.1), some(s.re), some(s.im)]
  expect label == if load.swr > 1e9 { "R imprecise" } else { none }
}

fn line_for(answer: Answer) -> Text { text(1, 0.001, 50, rows_at("7", [answer])).lines()[2] }

type ManyDecades = Int where 1 <= it <= 30

// This reads the line as a tool would, and knows nothing of where the label starts.
test "a line gives back its row's R, or says that it doesn't" (
  decades: ManyDecades,
  place: Thousandths,
) {
  target = each(1.0, 3.0) * 10.0.powi(decades)
  impedance = load_with_swr(target, target.pow(F64(place) / 1000), 50)
  written = line_for(:converged(load_from([impedance])))
  [_, some(re), some(im), ..] = written.words().map(word => word.to_float()) else {
    panic("it has an S: {written}")
  }

  found = impedance_from(Complex { re, im }, 50)
  expect (found.re - impedance.re).abs() <= 5e-7 * impedance.re
    or written.ends_with(" ! R imprecise")
}

test "a line's labels are in order, and R is only imprecise over an SWR of 1e9" {
  load = Load { ..load_from([Complex { re: 150 }]), warnings: [:not_thin, :gap_sensitive] }
  expect line_for(:unconverged(Load { ..load, swr: 1e9 }))
    == "7 0.5 0 ! not thin ! gap-sensitive ! unconverged"
  expect line_for(:unconverged(Load { ..load, swr: each(1_000_000_000.001, F64.infinity()) }))
    == "7 0.5 0 ! not thin ! gap-sensitive ! R imprecise ! unconverged"
}
