// Currencies, and amounts of them.

// An ISO 4217 code, such as EUR.
pub type Currency = Text
  where it.size == 3 and it.bytes.all(letter => letter is 'A'..='Z'),
    "must be three capital letters"

// The most that two companies may leave unexplained, in the group's currency.
pub type Limit = Decimal(2) where 0 <= it <= 1_000_000_000_000
