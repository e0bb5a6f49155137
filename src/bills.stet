// What a line's bill says, and when that can be relied on.
import ./entries { Conversion }
import ./money { Thousandths, Tolerance }

// A tolerance is counted in hundredths of a percent.
const whole = 10_000

// Whether a booked amount is too far from its bill's for a bank's rate to explain it. `to_books`
// takes the bill to the company's currency, whose smallest unit is `unit`.
pub fn is_off_rate(
  amount: Thousandths,
  billed: Thousandths,
  to_books: Conversion,
  unit: Size,
  tolerance: Tolerance,
) -> Bool {
  expected = to_books.apply(billed)
  ((amount - expected).abs() - unit) * whole > expected.abs() * tolerance.units
}
