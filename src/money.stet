// Currencies, and amounts of them.

// An ISO 4217 code, such as EUR.
pub type Currency = Text
  where it.size == 3 and it.bytes.all(letter => letter is 'A'..='Z'),
    "must be three capital letters"

// The most that two companies may leave unexplained, in the group's currency.
pub type Limit = Decimal(2) where 0 <= it <= 1_000_000_000_000

// How far a line may be from its bill at the controller's rates, as a percentage.
pub type Tolerance = Decimal(2) where 0 <= it <= 25

// How many decimal places a company's books have, such as 2 for euros or 0 for yen.
pub type Decimals = Int where 0 <= it <= 3

// In thousandths.
pub fn smallest_unit(decimals: Decimals) -> Size { [1000, 100, 10, 1][decimals] }

// A line's amount, in its company's currency. A credit note's is negative.
pub type Amount = Decimal(3) where -1_000_000_000_000 <= it <= 1_000_000_000_000

// What one unit of a currency is worth in the group's currency.
pub type Rate = Decimal(12) where 0.0000001 <= it <= 100_000

// A count of thousandths of a company's currency. The largest amounts at the most extreme rates
// don't fit in an Int, and nor do their sums.
pub type Thousandths = i128

// A count of hundredths of the group's currency. It's written as text, such as "-12.50", so that no
// reader of JSON rounds it.
pub type Money = distinct i128

pub Money is Shown, FromText {
  fn text(self) -> Text {
    cents = i128(self).abs()
    "{if self < 0 { "-" } else { "" }}{cents / 100}.{Int(cents % 100).zero_pad(2)}"
  }

  fn read(text: Str) -> Money? {
    (whole, cents) = text.cut('.')
    if (try cents).size != 2 { return none }
    Money(i128.parse("{whole}{try cents}") catch _ { return none })
  }
}

pub fn Money.abs(self) -> Money {
  if self < 0 { -self } else { self }
}

pub fn Money.of_limit(limit: Limit) -> Money { Money(i128(limit.units)) }

// An amount has 3 places and a rate has 12, and 2 of those are kept.
const dropped_places: i128 = 10_000_000_000_000

// Translates an amount to the group's currency, to the nearest hundredth.
pub fn in_group_currency(amount: Thousandths, rate: Rate) -> Money {
  claim -dropped_places
    <= 2 * (i128(result) * dropped_places - amount * rate.units)
    <= dropped_places

  Money(amount.mul_div(rate.units, dropped_places, :half_up) else panic("a total is too large"))
}
