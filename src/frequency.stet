// The frequencies on the command line, each alone or in a range.
import ./dipole { Positive }
import ./fraction { Fraction }

const max_in_range = 10_000

// `typed` is the user's decimal, and `megahertz` is the nearest float to it, which is what's
// solved.
pub data Frequency { typed: Fraction, megahertz: Positive }

pub table RangeProblem | message: Str {
  not_three_numbers    | "has to be FROM:TO:STEP, with three numbers from 1e-20 to 1e20"
  backward             | "has a FROM that's above its TO"
  too_many             | "gives more than 10,000 frequencies"
}

pub type Refusal = not_a_number | out_of_limits | bad_range(text: Text, problem: RangeProblem)

// Returns the frequencies that the arguments stand for, in the order given.
pub fn read_all(arguments: [Text]) -> List<Frequency> { arguments.flat_map(read) }

fn read(text: Str) -> List<Frequency> {
  decimals = if text.has(':') {
    read_range(text) catch problem { fail Refusal.bad_range(text, problem) }
  } else {
    if text.to_float() is none { fail Refusal.not_a_number }
    [fraction.read(text) else fail Refusal.out_of_limits]
  }

  decimals.map(typed => Frequency { typed, megahertz: typed.nearest_float() })
}

fn read_range(text: Str) -> List<Fraction> {
  [some(from), some(to), some(step)] =
    text.split(':').map(fraction.read) else fail RangeProblem.not_three_numbers

  steps(from, to, step)
}

fn steps(from: Fraction, to: Fraction, step: Fraction) -> List<Fraction> {
  // It gives FROM, FROM + STEP and so on, exactly, and all of them up to the first that's beyond
  // TO.
  claim if succeeds {
    result.size <= 10_000
      and is_beyond(from, step, result.size, to)
      and every i, decimal in result {
        is_step(from, step, i, decimal) and not is_beyond(from, step, i, to)
      }
  }

  // It's only refused if FROM is beyond TO, or a 10,001st frequency wouldn't be.
  spec is_backward = from.numerator.value() * to.denominator.value()
    > to.numerator.value() * from.denominator.value()
  claim if is_backward { fails }
  claim if fails { is_backward or not is_beyond(from, step, 10_000, to) }

  if not from.is_at_most(to) { fail RangeProblem.backward }
  var decimals = List<Fraction>()
  loop {
    invariant every i, decimal in decimals {
      is_step(from, step, i, decimal) and not is_beyond(from, step, i, to)
    }

    next = from.add(step.scaled(decimals.size))
    prove is_step(from, step, decimals.size, next)
    if not next.is_at_most(to) { return decimals }
    if decimals.size == max_in_range { fail RangeProblem.too_many }
    decimals.push(next)
  }
}

// FROM + `count` × STEP is this, over the product of their denominators.
spec fn step_numerator(from: Fraction, step: Fraction, count: Int) -> Int {
  from.numerator.value() * step.denominator.value()
    + count * step.numerator.value() * from.denominator.value()
}

spec fn is_step(from: Fraction, step: Fraction, count: Int, decimal: Fraction) -> Bool {
  decimal.numerator.value() == step_numerator(from, step, count)
    and decimal.denominator.value() == from.denominator.value() * step.denominator.value()
}

spec fn is_beyond(from: Fraction, step: Fraction, count: Int, to: Fraction) -> Bool {
  step_numerator(from, step, count) * to.denominator.value()
    > to.numerator.value() * (from.denominator.value() * step.denominator.value())
}

// Says that `higher` is at most 2% above this frequency, in the decimals that were typed.
pub fn Frequency.is_close_to(self, higher: Frequency) -> Bool {
  claim result == are_close(self, higher)

  higher.typed.scaled(100).is_at_most(@typed.scaled(102))
}

// The rule in whole numbers, for claims.
pub spec fn are_close(lower: Frequency, higher: Frequency) -> Bool {
  100 * higher.typed.numerator.value() * lower.typed.denominator.value()
    <= 102 * lower.typed.numerator.value() * higher.typed.denominator.value()
}
