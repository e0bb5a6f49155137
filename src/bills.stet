// What a line's bill says, and when that can be relied on.
import ./entries { Entry, Side }
import ./money { Currency, Thousandths, Tolerance }
import ./worth { Conversion }

// A tolerance is counted in hundredths of a percent.
const whole = 10_000

// Whether a booked amount is too far from its bill's for a bank's rate to explain it. `to_books`
// takes the bill to the company's currency, whose smallest unit is `unit`.
pub fn is_off_rate(
  amount: Thousandths,
  billed: Thousandths,
  to_books: Conversion,
  unit: Size,
  tolerance: Tolerance,
) -> Bool {
  // The amounts that pass are those from the bill's less the allowance to the bill's plus it.
  spec figure = to_books.rounded(billed)
  spec allowance = max(figure, -figure) * tolerance.units + unit * 10_000
  claim result
    == not (figure * 10_000 - allowance <= amount * 10_000 <= figure * 10_000 + allowance)

  expected = to_books.rounded(billed)
  ((amount - expected).abs() - unit) * whole > expected.abs() * tolerance.units
}

// Returns the currency of a difference's bills, if it goes by those. Booked lines that agree as
// they stand do, whatever next month's say.
pub fn currency_to_go_by(lines: [Entry]) -> Currency? {
  claim if lines.any(line => line.period != :next_month) {
    (result is not none) == goes_by_bills(lines)
  }

  claim if result is some(found) {
    every line in lines { line.period == :next_month or line.bill.currency == found }
  }

  booked = lines.filter(line => line.is_booked())
  currency = (try booked.first()).bill.currency
  if has_unbooked_bills(lines) { return none }

  is_agreed = are_comparable(booked, currency) and total(lines, :sale) == total(lines, :purchase)
  if is_agreed or are_comparable(lines, currency) { currency } else { none }
}

fn are_comparable(lines: [Entry], currency: Currency) -> Bool {
  lines.any(line => line.side == :sale)
    and lines.any(line => line.side == :purchase)
    and lines.all(line => line.bill.currency == currency and not line.bill.is_off_rate)
}

// Whether the booked purchases come to nothing, though their bills don't.
fn has_unbooked_bills(lines: [Entry]) -> Bool {
  entries.in_books(lines, :purchase) == 0 and total(lines, :purchase) != 0
}

// What the bills of one company's booked lines add up to.
pub fn total(lines: [Entry], side: Side) -> Thousandths {
  claim result == billed_by(lines, side)

  lines.sum(line => if line.side == side and line.is_booked() { line.bill.amount } else { 0 })
}

// ## For the claims

// README.md's test, in its own words.
pub spec fn goes_by_bills(lines: [Entry]) -> Bool {
  passes(lines, with_next_month: true)
    or (passes(lines, with_next_month: false) and bill_gap(lines) == 0)
}

spec fn passes(lines: [Entry], with_next_month: Bool) -> Bool {
  tested = if with_next_month { lines } else { lines.filter(line => line.period != :next_month) }
  bought = lines.sum(line => if line.side == :purchase and line.period != :next_month {
    line.amount
  } else {
    0
  })

  tested.any(line => line.side == :sale)
    and tested.any(line => line.side == :purchase)
    and tested.all(one => tested.all(other => one.bill.currency == other.bill.currency))
    and tested.all(line => not line.bill.is_off_rate)
    and (bought != 0 or billed_by(lines, :purchase) == 0)
}

pub spec fn bill_gap(lines: [Entry]) -> Int {
  billed_by(lines, :sale) - billed_by(lines, :purchase)
}

spec fn billed_by(lines: [Entry], side: Side) -> Int {
  lines.sum(line => if line.side == side and line.period != :next_month {
    line.bill.amount
  } else {
    0
  })
}
