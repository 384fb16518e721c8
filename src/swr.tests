expect of(Complex { re: 50 }, 50) == 1
expect of(Complex { re: 100 }, 50) == 2 and of(Complex { re: 25 }, 50) == 2

fn is_near(found: F64, expected: F64) -> Bool { (found - expected).abs() <= 1e-8 * expected }

type Ohms = Int where 1 <= it <= 1000

test "it's (1 + G) / (1 - G)" (resistance: Ohms, reactance: Ohms, line: Ohms) {
  load = Complex { re: F64(resistance), im: F64(each(-reactance, reactance)) }
  g = (load - Complex { re: F64(line) }).abs() / (load + Complex { re: F64(line) }).abs()
  expect is_near(of(load, F64(line)), (1 + g) / (1 - g))
}

// SWR + 1 / SWR = (R^2 + X^2 + line^2) / (R line), which needs no subtraction.
test "it keeps its digits however bad the match is" {
  load = Complex { re: 1.7 * 10.0.powi(10 * each(-10..=4)), im: each(0.0, -1e-30, 30.0, -3e50) }
  line: Positive = each(1e-20, 50.0, 1e20)
  ratio = of(load, line)
  squares = load.re * load.re + load.im * load.im + line * line
  expect ratio > 1 and is_near(ratio + 1 / ratio, squares / (load.re * line))
}
