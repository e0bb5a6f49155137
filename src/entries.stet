// Lines as pairing and explaining see them, for one direction of trade in one month.
import json { Json }
import sql { Row }
import time { Date }
import ./money { Currency, Rate, Thousandths }
import ./worth { Conversion, Worth }

pub type Side = sale | purchase
pub Side is Json
pub Side is Row

pub fn Side.opposite(self) -> Side {
  if self == :sale { :purchase } else { :sale }
}

// When a line was booked, as seen from the month that's being reconciled.
pub type Period = earlier | this_month | next_month

// A line without bill figures is billed in its company's currency, at its amount.
pub data Bill {
  currency: Currency,
  amount: Thousandths,
  is_foreign: Bool = false,  // if that isn't its company's currency
  is_off_rate: Bool = false,
}

pub data Entry {
  id: Int,
  side: Side,
  reference: Text,
  pair_with: Text? = none,  // one of the sister's references, if an accountant has chosen it
  date: Date,
  period: Period,
  amount: Thousandths,     // in its own company's currency
  worth: Worth,            // in the seller's currency, at the rates of its date
  conversion: Conversion,  // those rates, which change nothing for a sale
  bill: Bill,
} where amount != 0 or worth == Worth.of(0)

pub fn Entry.is_booked(self) -> Bool { @period != :next_month }

// What one company's booked lines add up to, in its own currency.
pub fn in_books(lines: [Entry], side: Side) -> Thousandths {
  lines.sum(line => if line.side == side and line.is_booked() { line.amount } else { 0 })
}

pub data Terms {
  seller_currency: Currency,

  // The rates at the end of the month.
  seller_rate: Rate,
  buyer_rate: Rate,
  bill_rates: Map<Currency, Rate> = Map(),  // for each currency that a booked line is billed in

  // The larger of the two currencies' smallest units, in the seller's currency. It's 0 if they're
  // the same currency, since nobody has had to round.
  rounding_unit: Size,
}

// Without a cap, a heap of tiny lines could hide a real difference.
const max_rounded_lines = 100

// How far apart the two sides of this many lines can be, just from rounding a conversion.
pub fn Terms.slack(self, lines: Size) -> Thousandths {
  claim 0 <= result <= @most_slack()

  i128(@rounding_unit) * min(lines, max_rounded_lines) / 2
}

// Rounding is allowed half a unit for each line, and counts at most 100 lines.
pub spec fn Terms.most_slack(self) -> Int { 100 / 2 * @rounding_unit }
