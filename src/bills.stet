// What a line's bill says, and when that can be relied on.
import ./entries { Conversion, Entry, Side }
import ./money { Currency, Thousandths, Tolerance }

// A tolerance is counted in hundredths of a percent.
const whole = 10_000

// Whether a booked amount is too far from its bill's for a bank's rate to explain it. `to_books`
// takes the bill to the company's currency, whose smallest unit is `unit`.
pub fn is_off_rate(
  amount: Thousandths,
  billed: Thousandths,
  to_books: Conversion,
  unit: Size,
  tolerance: Tolerance,
) -> Bool {
  expected = to_books.apply(billed)
  ((amount - expected).abs() - unit) * whole > expected.abs() * tolerance.units
}

// Returns the currency of a difference's bills, if it goes by those. Booked lines that agree as
// they stand do, whatever next month's say.
pub fn currency_to_go_by(lines: [Entry]) -> Currency? {
  booked = lines.filter(line => line.is_booked())
  currency = (try booked.first()).bill.currency
  if has_unbooked_bills(lines) { return none }

  is_agreed = are_comparable(booked, currency) and total(lines, :sale) == total(lines, :purchase)
  if is_agreed or are_comparable(lines, currency) { currency } else { none }
}

fn are_comparable(lines: [Entry], currency: Currency) -> Bool {
  lines.any(line => line.side == :sale)
    and lines.any(line => line.side == :purchase)
    and lines.all(line => line.bill.currency == currency and not line.bill.is_off_rate)
}

// Whether the booked purchases come to nothing, though their bills don't.
fn has_unbooked_bills(lines: [Entry]) -> Bool {
  bought =
    lines.sum(line => if line.side == :purchase and line.is_booked() { line.amount } else { 0 })
  bought == 0 and total(lines, :purchase) != 0
}

// What the bills of one company's booked lines add up to.
pub fn total(lines: [Entry], side: Side) -> Thousandths {
  lines.sum(line => if line.side == side and line.is_booked() { line.bill.amount } else { 0 })
}
