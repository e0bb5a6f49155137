// Currencies, and amounts of them.

// An ISO 4217 code, such as EUR.
pub type Currency = Text
  where it.size == 3 and it.bytes.all(letter => letter is 'A'..='Z'),
    "must be three capital letters"

// The most that two companies may leave unexplained, in the group's currency.
pub type Limit = Decimal(2) where 0 <= it <= 1_000_000_000_000

// How many decimal places a company's books have, such as 2 for euros or 0 for yen.
pub type Decimals = Int where 0 <= it <= 3
