// Exact numbers, for the rules that are about the decimals that were typed. In floating point,
// 0.1 + 0.1 + 0.1 is beyond 0.3.
import big { Integer }
import system
import ./dipole { Positive }

// It isn't kept in lowest terms, so compare two with `is_at_most` and not with `==`.
pub data Fraction { numerator: Integer, denominator: Integer } where denominator.sign() > 0

// Reads a decimal such as 14.1 or 2e-3. Returns none unless it's a number that a Positive can hold.
pub fn read(text: Str) -> Fraction? {
  // This checks the syntax, and it keeps the power of ten below from being huge.
  _ = try Positive.of(try text.to_float())

  lowered = text.lower_ascii()
  (mantissa, exponent_text) = lowered.cut('e')
  (whole, after_point) = mantissa.cut('.')
  decimals = after_point else ""
  digits = Integer.parse_decimal("{whole}{decimals}", system.no_limit) else panic("it has digits")
  exponent = (exponent_text else "0").to_int() else panic("its exponent is small")
  places = decimals.size - exponent
  ten = Integer.from_int(10)
  Fraction { numerator: digits.mul(ten.pow(max(-places, 0))), denominator: ten.pow(max(places, 0)) }
}

// Rounds just once, so it's the float that typing this number would give.
pub fn Fraction.nearest_float(self) -> F64 {
  @numerator.divide_to_float(@denominator) else panic("it isn't too large")
}

pub fn Fraction.is_at_most(self, other: Fraction) -> Bool {
  @numerator.mul(other.denominator).compare(other.numerator.mul(@denominator)) <= 0
}

pub fn Fraction.add(self, other: Fraction) -> Fraction {
  Fraction {
    numerator: @numerator.mul(other.denominator).add(other.numerator.mul(@denominator)),
    denominator: @denominator.mul(other.denominator),
  }
}

pub fn Fraction.scaled(self, factor: Int) -> Fraction {
  Fraction { numerator: @numerator.mul_int(factor), denominator: @denominator }
}
