// What purchases are worth in the seller's currency. They're added up before they're rounded, since
// the roundings of many small lines can all go the same way.
import ./money { Rate, Thousandths }

// A thousandth has this many parts.
pub const parts = 1_000_000_000_000_000_000

type Fraction = Int where 0 <= it < parts

// This has two numbers because the largest amounts at the most extreme rates nearly fill an i128.
pub type Worth { whole: Thousandths, fraction: Fraction }

pub spec fn Worth.in_parts(self) -> Int { @whole * parts + @fraction }

pub fn Worth.of(amount: Thousandths) -> Worth {
  claim result.in_parts() == amount * parts

  Worth { whole: amount, fraction: 0 }
}

// Converts an amount from one currency to another, and loses less than a part.
pub fn Worth.at_rates(amount: Thousandths, from: Rate, to: Rate) -> Worth {
  claim 0 <= amount * from.units * parts - result.in_parts() * to.units < to.units
  claim if from == to or amount == 0 { result.in_parts() == amount * parts }

  if from == to or amount == 0 { return Worth.of(amount) }
  (scaled, divisor) = (amount * from.units, i128(to.units))
  whole = scaled.floor_div(divisor)
  Worth { whole, fraction: Int((scaled - whole * divisor) * parts / divisor) }
}

pub fn Worth.add(edit self, other: Worth) {
  claim @in_parts() == (old self).in_parts() + other.in_parts()

  sum = @fraction + other.fraction
  carry = if sum >= parts { 1 } else { 0 }
  @whole += other.whole + carry
  @fraction = sum - carry * parts
}

// A half is rounded away from zero.
pub fn Worth.rounded(self) -> Thousandths {
  claim is_nearest(result, @in_parts())

  is_up = 2 * @fraction > parts or (2 * @fraction == parts and @whole >= 0)
  if is_up { @whole + 1 } else { @whole }
}

pub spec fn is_nearest(amount: Int, in_parts: Int) -> Bool {
  -parts <= 2 * (amount * parts - in_parts) <= parts
}

// Lines that cancel may come to a few parts below zero. At any rates, a line is worth at least this
// many.
const least_line = 1_000_000

pub fn Worth.sign(self) -> Int {
  if @whole == -1 and parts - @fraction < least_line { return 0 }
  if @whole == 0 { @fraction.sign() } else { Int(@whole.sign()) }
}
