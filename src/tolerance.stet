// Decides whether the impedance has stopped changing.
import ./complex { Complex }
import ./dipole { Positive }

// How many of the latest rounds have to agree. Two can agree by chance, where the values turn
// around.
pub const rounds_to_agree = 3

pub type Tolerance = percent(Positive) | ohms(Positive)

Tolerance is Shown {
  fn text(self) -> Text {
    match self {
      :percent(amount) => "{amount}%"
      :ohms(amount) => "{amount}ohm"
    }
  }
}

pub Tolerance is FromText {
  misfit = "has to be a positive number and its unit, such as 2% or 0.5ohm"

  fn read(text: Str) -> Tolerance? {
    if text.strip_suffix("%") is some(number) { return :percent(try read_positive(number)) }
    :ohms(try read_positive(try text.strip_suffix("ohm")))
  }
}

fn read_positive(text: Str) -> Positive? { Positive.of(try text.to_float()) }

// A percentage for the reactance is never taken of less than this. It's 100 ohms, but no more than
// the resistance and no less than a tenth of it.
fn reactance_floor(resistance: F64) -> F64 { min(resistance, max(100.0, resistance / 10)) }

pub fn is_reactance_under_floor(impedance: Complex) -> Bool {
  impedance.im.abs() < reactance_floor(impedance.re)
}

// Returns how far each part may be from `latest`, in ohms.
//
// A share of a reactance near zero is a bound that nothing could meet, so there it's a share of the
// floor. That doesn't go both ways: a short dipole's huge reactance says nothing about its
// tiny resistance.
pub fn Tolerance.allowance(self, latest: Complex) -> Complex {
  // It's exactly what an earlier round is held to.
  claim every earlier: Complex {
    is_within(self, earlier, latest)
      == ((latest.re - earlier.re).abs() <= result.re
        and (latest.im - earlier.im).abs() <= result.im)
  }

  match self {
    :ohms(amount) => Complex { re: amount, im: amount }
    :percent(amount) => Complex {
      re: amount / 100 * latest.re,
      im: amount / 100 * max(latest.im.abs(), reactance_floor(latest.re)),
    }
  }
}

// The rule in a user's terms, for claims.
pub spec fn floor_for(resistance: F64) -> F64 {
  if resistance <= 100 { resistance } else if resistance <= 1000 { 100 } else { resistance / 10 }
}

pub spec fn is_within(tolerance: Tolerance, earlier: Complex, latest: Complex) -> Bool {
  resistance_change = (latest.re - earlier.re).abs()
  reactance_change = (latest.im - earlier.im).abs()
  match tolerance {
    :ohms(ohms) => resistance_change <= ohms and reactance_change <= ohms
    :percent(percent) => resistance_change <= percent / 100 * latest.re
      and if latest.im.abs() < floor_for(latest.re) {
        reactance_change <= percent / 100 * floor_for(latest.re)
      } else {
        reactance_change <= percent / 100 * latest.im.abs()
      }
  }
}

pub spec fn last_three_agree(tolerance: Tolerance, impedances: [Complex]) -> Bool {
  count = impedances.size
  count >= 3
    and is_within(tolerance, impedances[count - 2], impedances[count - 1])
    and is_within(tolerance, impedances[count - 3], impedances[count - 1])
}

// `impedances` has each round's result, in order.
pub fn Tolerance.has_settled(self, impedances: [Complex]) -> Bool {
  claim result == last_three_agree(self, impedances)

  if impedances.size < rounds_to_agree { return false }
  latest = impedances[impedances.size - 1]
  allowed = @allowance(latest)
  for index in impedances.size - rounds_to_agree..impedances.size - 1 {
    change = latest - impedances[index]
    if not (change.re.abs() <= allowed.re and change.im.abs() <= allowed.im) { return false }
  }

  true
}

// However large the reactance is, it never excuses a resistance that's still moving.
pub proof fn reactance_hides_nothing(
  percent: Positive,
  first: Complex,
  second: Complex,
  latest: Complex,
) {
  require percent <= 10, 1e-30 <= latest.re <= 1e30
  require second.re >= 1.2 * latest.re or second.re <= 0.8 * latest.re
  claim not Tolerance.percent(percent).has_settled([first, second, latest])

  // This step saves the prover a long search.
  prove (latest.re - second.re).abs() > percent / 100 * latest.re
}

// Nor does a large resistance excuse a reactance that's still moving, unless that's under its
// floor.
pub proof fn resistance_hides_nothing(
  percent: Positive,
  first: Complex,
  second: Complex,
  latest: Complex,
) {
  require percent <= 10, 1e-30 <= latest.re <= 1e30, floor_for(latest.re) <= latest.im.abs() <= 1e30
  require (latest.im - first.im).abs() >= latest.im.abs() / 5
    or (latest.im - second.im).abs() >= latest.im.abs() / 5
  claim not Tolerance.percent(percent).has_settled([first, second, latest])
}

// A reactance that's within its floor doesn't pass for free. It fails if it moved by a fifth of
// that floor, in either of the last two rounds.
pub proof fn small_reactance_has_to_settle(
  percent: Positive,
  first: Complex,
  second: Complex,
  latest: Complex,
) {
  require percent <= 10, 1e-30 <= latest.re <= 1e30, latest.im.abs() <= floor_for(latest.re)
  require (latest.im - first.im).abs() >= floor_for(latest.re) / 5
    or (latest.im - second.im).abs() >= floor_for(latest.re) / 5
  claim not Tolerance.percent(percent).has_settled([first, second, latest])

  prove percent / 100 * floor_for(latest.re) < floor_for(latest.re) / 5
}

// Nor does it hold up an answer whose resistance is steady, even if it's zero or changes sign.
pub proof fn small_reactance_can_settle(percent: Positive, resistance: F64, reactances: [F64; 3]) {
  require percent >= 0.01, 1e-30 <= resistance <= 1e30
  require every reactance in reactances {
    (reactances[2] - reactance).abs() <= floor_for(resistance) * 9e-5
  }

  claim Tolerance.percent(percent).has_settled([
    Complex { re: resistance, im: reactances[0] },
    Complex { re: resistance, im: reactances[1] },
    Complex { re: resistance, im: reactances[2] },
  ])
}

// There's no step. With the same resistance and tolerance, a reactance that's farther from zero is
// never allowed less change than one that's nearer.
pub proof fn farther_reactance_is_allowed_as_much(
  tolerance: Tolerance,
  resistance: F64,
  nearer: F64,
  farther: F64,
) {
  require 0 < resistance <= F64.max_value(), nearer.abs() <= farther.abs() <= F64.max_value()
  claim tolerance.allowance(Complex { re: resistance, im: nearer }).im
    <= tolerance.allowance(Complex { re: resistance, im: farther }).im

  // These steps save the prover a long search.
  spec near = max(nearer.abs(), reactance_floor(resistance))
  spec far = max(farther.abs(), reactance_floor(resistance))
  prove 0 < near <= far <= F64.max_value()
  prove if tolerance is :percent(percent) { percent / 100 * near <= percent / 100 * far }
}
