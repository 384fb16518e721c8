// Complex numbers, for impedances, currents and fields.

pub data Complex { re: F64 = 0, im: F64 = 0 }

pub Complex is vector

pub fn Complex.times(self, other: Complex) -> Complex {
  Complex { re: @re * other.re - @im * other.im, im: @re * other.im + @im * other.re }
}

pub fn Complex.over(self, other: Complex) -> Complex {
  self * other.conjugate() / (other.re * other.re + other.im * other.im)
}

pub fn Complex.conjugate(self) -> Complex { Complex { re: @re, im: -@im } }

pub fn Complex.abs(self) -> F64 { @re.hypot(@im) }

expect Complex { re: 1, im: 2 } * Complex { re: 3, im: 4 } == Complex { re: -5, im: 10 }
expect Complex { re: -5, im: 10 } / Complex { re: 3, im: 4 } == Complex { re: 1, im: 2 }
expect Complex { re: 3, im: -4 }.abs() == 5
