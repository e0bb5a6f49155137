// Converts amounts between currencies. The results are kept unrounded until they've been added up,
// since the roundings of many small lines can all go the same way.
import ./money { Rate, Thousandths }

// A thousandth of a currency has this many grains.
pub const grains = 1_000_000_000_000_000_000

type Fraction = Int where 0 <= it < grains

// An amount that's exact to a grain. This has two numbers because the largest amounts at the most
// extreme rates nearly fill an i128.
pub type Worth { whole: Thousandths, fraction: Fraction }

pub spec fn Worth.in_grains(self) -> Int { @whole * grains + @fraction }

pub fn Worth.of(amount: Thousandths) -> Worth {
  claim result.in_grains() == amount * grains

  Worth { whole: amount, fraction: 0 }
}

pub fn Worth.add(edit self, other: Worth) {
  claim @in_grains() == (old self).in_grains() + other.in_grains()

  sum = @fraction + other.fraction
  carry = if sum >= grains { 1 } else { 0 }
  @whole += other.whole + carry
  @fraction = sum - carry * grains
}

// A half is rounded away from zero.
pub fn Worth.rounded(self) -> Thousandths {
  claim is_nearest(result, @in_grains())

  is_up = 2 * @fraction > grains or (2 * @fraction == grains and @whole >= 0)
  if is_up { @whole + 1 } else { @whole }
}

pub spec fn is_nearest(amount: Int, in_grains: Int) -> Bool {
  -grains <= 2 * (amount * grains - in_grains) <= grains
}

// The least that a line can be worth. That's one thousandth, converted from the lowest rate to the
// highest, which is a trillion times as large.
const grains_in_least_line = grains / 1_000_000_000_000

// Each conversion drops less than a grain, and always downward. So lines that cancel can add up to
// a few grains below zero, and would pass for a credit note. Anything below zero by less than the
// least line therefore counts as zero.
pub fn Worth.sign(self) -> Int {
  is_just_below_zero = @whole == -1 and grains - @fraction < grains_in_least_line
  if is_just_below_zero { return 0 }
  if @whole == 0 { @fraction.sign() } else { Int(@whole.sign()) }
}

// The rates of any two currencies on one day. By default it changes nothing.
pub data Conversion { from: Rate = 1, to: Rate = 1 }

// For an amount that's going to be added to others. It loses less than a grain.
pub fn Conversion.exact(self, amount: Thousandths) -> Worth {
  claim 0 <= amount * @from.units * grains - result.in_grains() * @to.units < @to.units
  claim if @from == @to or amount == 0 { result.in_grains() == amount * grains }

  if @from == @to or amount == 0 { return Worth.of(amount) }
  (scaled, divisor) = (amount * @from.units, i128(@to.units))
  whole = scaled.floor_div(divisor)
  Worth { whole, fraction: Int((scaled - whole * divisor) * grains / divisor) }
}

// For an amount that stands alone. It's to the nearest thousandth.
pub fn Conversion.rounded(self, amount: Thousandths) -> Thousandths {
  claim -@to.units <= 2 * (result * @to.units - amount * @from.units) <= @to.units

  @exact(amount).rounded()
}
