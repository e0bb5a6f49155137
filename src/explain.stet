// Splits the difference between some sales and the purchases that they were paired with.
import ./bills { bill_gap, goes_by_bills }
import ./entries { Entry, Terms, in_books }
import ./money { Money, Rate, Thousandths, in_group_currency }
import ./reversals { has_one_sign, is_one_currency, rounded_worth_by }

// A difference is what was sold less what was bought, both at the month's closing rates.
pub type Split {
  pub readonly difference: Money,
  pub readonly timing: Money,
  pub readonly exchange: Money,
  pub readonly unexplained: Money,
}
  claim @timing + @exchange + @unexplained == @difference

pub fn Split.is_agreed(self) -> Bool { @timing == 0 and @unexplained == 0 }

pub fn split(lines: [Entry], terms: Terms) -> Split {
  spec has_foreign_bill = lines.any(line => line.bill.is_foreign)

  // These hold whatever it goes by.
  claim is_between_the_books(result, lines, terms)
  claim is_unexplained_if_one_sided(result, lines)
  claim needs_both_months_for_timing(result, lines)

  // A gap between the booked bills is never exchange, beyond a cent. No more than that gap is
  // unexplained, and nothing is if they agree.
  claim if has_foreign_bill and goes_by_bills(lines) {
    every line in lines {
      if line.period != :next_month {
        terms.bill_rates.get(line.bill.currency) is some(rate)
          and shows_gap(result, bill_gap(lines), rate)
      }
    }
  }

  // Any other difference is split by the books, as is one with a booked line that's off rate.
  claim if not has_foreign_bill or not goes_by_bills(lines) {
    result == split_by_books(lines, terms)
  }

  claim if lines.any(line => line.period != :next_month and line.bill.is_off_rate) {
    result == split_by_books(lines, terms)
  }

  // Purchases that come to nothing leave no exchange, if the sales have one sign and are billed as
  // they're booked.
  claim if booked(lines, :purchase) == 0
      and has_one_sign(lines, :sale)
      and is_billed_as_booked(lines, :sale, terms.seller_rate, terms) {
    has_no_exchange_but_rounding(result, lines, terms)
  }

  // Bills in a company's own currency say nothing that its books don't.
  if lines.any(line => line.bill.is_foreign) and bills.currency_to_go_by(lines) is some(currency) {
    return split_by_bills(lines, terms, terms.bill_rates[currency])
  }

  split_by_books(lines, terms)
}

// ## For either way

fn difference_in_books(lines: [Entry], terms: Terms) -> Money {
  in_group_currency(in_books(lines, :sale), terms.seller_rate)
    - in_group_currency(in_books(lines, :purchase), terms.buyer_rate)
}

// Splits a difference, given what was sold and bought in one currency, that currency's closing
// rate, and how much of the gap between those is late. The rest of that gap is unexplained, and the
// rest of the difference is exchange.
fn Split.new(
  difference: Money,
  sold: Thousandths,
  bought: Thousandths,
  late: Thousandths,
  rate: Rate,
) -> Split {
  claim size_of(i128(result.unexplained) * cent - (sold - bought - late) * rate.units) <= cent

  // The totals are rounded, and not the gaps between them, just as for the difference.
  after_next_month = in_group_currency(bought + late, rate)
  timing = after_next_month - in_group_currency(bought, rate)
  unexplained = in_group_currency(sold, rate) - after_next_month
  Split { difference, timing, exchange: difference - timing - unexplained, unexplained }
}

// Returns as much of `a` as `b` also has: the smaller of the two, or 0 if their signs differ.
fn overlap(a: Thousandths, b: Thousandths) -> Thousandths {
  if a > 0 { max(min(a, b), 0) } else { min(max(a, b), 0) }
}

// Returns the part of a gap that opened this month, and that next month's lines close again, given
// what each of those months adds to it. An older gap doesn't count, so the same one is never timing
// twice. But a buyer can still put a bill off for good, by opening a new gap under another
// reference each month (README.md, "Known limits").
fn late_part(gap: Thousandths, this_month: Thousandths, next_month: Thousandths) -> Thousandths {
  overlap(overlap(gap, this_month), -next_month)
}

// ## By the bills

fn bill_gap_in(lines: [Entry], period: entries.Period) -> Thousandths {
  lines.sum(line => {
    if line.period != period {
      0
    } else if line.side == :sale {
      line.bill.amount
    } else {
      -line.bill.amount
    }
  })
}

// `rate` is the closing rate of the bills' currency.
fn split_by_bills(lines: [Entry], terms: Terms, rate: Rate) -> Split {
  claim shows_gap(result, bill_gap(lines), rate)

  (sold, bought) = (bills.total(lines, :sale), bills.total(lines, :purchase))
  late = late_part(sold - bought, bill_gap_in(lines, :this_month), bill_gap_in(lines, :next_month))
  Split(difference_in_books(lines, terms), sold, bought, late, rate)
}

// ## By the books

// What a period's lines add to the seller's lead over the buyer, in the seller's currency.
fn gap_in(lines: [Entry], terms: Terms, period: entries.Period) -> Thousandths {
  if lines.all(line => line.period != period) { return 0 }

  sold =
    lines.sum(line => if line.side == :sale and line.period == period { line.amount } else { 0 })
  bought_before = match period {
    :earlier => 0
    :this_month => rounded_worth_by(:earlier, lines, terms)
    :next_month => rounded_worth_by(:this_month, lines, terms)
  }

  sold - (rounded_worth_by(period, lines, terms) - bought_before)
}

// Returns the late part of a gap, or all of it if rounding covers the rest.
fn timing_part(gap: Thousandths, lines: [Entry], terms: Terms, slack: Thousandths) -> Thousandths {
  claim if lines.all(line => line.period != :next_month) { result == 0 }
  claim if lines.all(line => line.period != :this_month) { result == 0 }
  claim 0 <= result <= gap or gap <= result <= 0
  claim if slack >= 0 {
    size_of(result) <= size_of(gap_in(lines, terms, :next_month)) + slack
  }

  late = late_part(gap, gap_in(lines, terms, :this_month), gap_in(lines, terms, :next_month))
  if late != 0 and (gap - late).abs() <= slack { gap } else { late }
}

fn split_by_books(lines: [Entry], terms: Terms) -> Split {
  claim is_between_the_books(result, lines, terms)
  claim is_unexplained_if_one_sided(result, lines)
  claim needs_both_months_for_timing(result, lines)
  claim has_no_exchange_in_one_currency(result, lines, terms)
  claim has_no_exchange_without_purchases(result, lines, terms)
  claim has_no_more_exchange_than_rates_made(result, lines, terms)
  claim leaves_whole_gap_unless_late(result, lines, terms)
  claim leaves_at_least_the_gap(result, lines, terms)
  claim leaves_at_most_the_gap(result, lines, terms)
  claim is_agreed_if_exact(result, lines)

  difference = difference_in_books(lines, terms)
  if lines.all(line => line.side == :sale) or lines.all(line => line.side == :purchase) {
    return Split { difference, timing: 0, exchange: 0, unexplained: difference }
  }

  // Purchases that come to within rounding of the sales are taken to equal them.
  (sold, slack) = (in_books(lines, :sale), terms.slack(lines.size))
  converted = rounded_worth_by(:this_month, lines, terms)
  bought = if (sold - converted).abs() <= slack { sold } else { converted }

  late = timing_part(sold - bought, lines, terms, slack)
  proof keeps_bounds(lines, terms, bought, late)
  Split(difference, sold, bought, late, terms.seller_rate)
}

// ## The claims about any split

spec fn is_between_the_books(found: Split, lines: [Entry], terms: Terms) -> Bool {
  found.difference
    == in_group_currency(booked(lines, :sale), terms.seller_rate)
      - in_group_currency(booked(lines, :purchase), terms.buyer_rate)
}

// What the sister has no line for is never explained away.
spec fn is_unexplained_if_one_sided(found: Split, lines: [Entry]) -> Bool {
  if lines.all(line => line.side == :sale) or lines.all(line => line.side == :purchase) {
    found.unexplained == found.difference and found.timing == 0 and found.exchange == 0
  }
}

// Timing takes a line in this month, and one in the next.
spec fn needs_both_months_for_timing(found: Split, lines: [Entry]) -> Bool {
  if lines.all(line => line.period != :next_month)
      or lines.all(line => line.period != :this_month) {
    found.timing == 0
  }
}

// ## The claims about a split by the books

// Exchange rates explain nothing between books that are kept in one currency.
spec fn has_no_exchange_in_one_currency(found: Split, lines: [Entry], terms: Terms) -> Bool {
  if terms.seller_rate == terms.buyer_rate and terms.rounding_unit == 0 and is_one_currency(lines) {
    found.exchange == 0
  }
}

// Purchases that come to nothing leave no exchange, unless the seller has credited some of a bill.
spec fn has_no_exchange_without_purchases(found: Split, lines: [Entry], terms: Terms) -> Bool {
  if booked(lines, :purchase) == 0 and has_one_sign(lines, :sale) {
    has_no_exchange_but_rounding(found, lines, terms)
  }
}

// Exchange is never more than the rates' movement did to the purchases, apart from rounding.
spec fn has_no_more_exchange_than_rates_made(found: Split, lines: [Entry], terms: Terms) -> Bool {
  size_of(i128(found.exchange)) * cent
    <= size_of(movement(lines, terms)) + rounding(lines, terms) + cent
}

// With nothing booked next month, all that the rates and rounding don't cover is unexplained.
spec fn leaves_whole_gap_unless_late(found: Split, lines: [Entry], terms: Terms) -> Bool {
  if lines.all(line => line.period != :next_month)
      and has_both_sides(lines)
      and size_of(own_rates_gap(lines, terms)) > terms.most_slack() {
    found.unexplained
      == in_group_currency(booked(lines, :sale), terms.seller_rate)
        - in_group_currency(at_own_rates(lines, terms), terms.seller_rate)
  }
}

// Whatever the rates did, a gap at the lines' own rates stays unexplained, but for rounding and
// what's booked next month.
spec fn leaves_at_least_the_gap(found: Split, lines: [Entry], terms: Terms) -> Bool {
  if has_both_sides(lines) {
    bought_next_month = rounded_worth_by(:next_month, lines, terms) - at_own_rates(lines, terms)
    least =
      size_of(own_rates_gap(lines, terms)) - size_of(sold_next_month(lines) - bought_next_month)
    size_of(i128(found.unexplained)) * cent
      >= least * terms.seller_rate.units - rounding(lines, terms) - cent
  }
}

// Nor do the rates keep anyone from closing: no more than that gap is ever unexplained, and none of
// it if rounding covers it.
spec fn leaves_at_most_the_gap(found: Split, lines: [Entry], terms: Terms) -> Bool {
  if has_both_sides(lines) {
    most = size_of(own_rates_gap(lines, terms)) * terms.seller_rate.units
    size_of(i128(found.unexplained)) * cent <= most + cent
      and (most > rounding(lines, terms) or found.is_agreed())
  }
}

// However many lines there are, books that agree exactly leave nothing open.
spec fn is_agreed_if_exact(found: Split, lines: [Entry]) -> Bool {
  if has_both_sides(lines)
      and has_one_sign(lines, :purchase)
      and reversals.are_worth_exactly(lines, booked(lines, :sale)) {
    found.is_agreed()
  }
}

// ## The terms that those use

// What the booked purchases come to at their own rates, in the seller's currency.
spec fn at_own_rates(lines: [Entry], terms: Terms) -> Int {
  rounded_worth_by(:this_month, lines, terms)
}

spec fn own_rates_gap(lines: [Entry], terms: Terms) -> Int {
  booked(lines, :sale) - at_own_rates(lines, terms)
}

spec fn booked(lines: [Entry], side: entries.Side) -> Int {
  lines.sum(line => if line.side == side and line.period != :next_month { line.amount } else { 0 })
}

spec fn size_of(amount: Int) -> Int { max(amount, -amount) }

spec fn has_both_sides(lines: [Entry]) -> Bool {
  lines.any(line => line.side == :sale) and lines.any(line => line.side == :purchase)
}

// Whether one company's lines are all billed in its own currency, whose closing rate is `rate`.
spec fn is_billed_as_booked(lines: [Entry], side: entries.Side, rate: Rate, terms: Terms) -> Bool {
  every line in lines {
    if line.side == side {
      line.bill.amount == line.amount
        and (terms.bill_rates.get(line.bill.currency) else rate) == rate
    }
  }
}

spec fn sold_next_month(lines: [Entry]) -> Int {
  lines.sum(line => if line.side == :sale and line.period == :next_month { line.amount } else { 0 })
}

// The rest are in the group's currency, with all the places of an amount times a rate.
const cent = 10_000_000_000_000

spec fn shows_gap(found: Split, gap: Int, rate: Rate) -> Bool {
  size_of((i128(found.timing) + i128(found.unexplained)) * cent - gap * rate.units) <= cent
    and size_of(i128(found.unexplained)) * cent <= size_of(gap) * rate.units + cent
    and (gap != 0 or (found.timing == 0 and found.unexplained == 0))
}

// What the purchases were worth when they were booked, less what they're worth at the month's end.
spec fn movement(lines: [Entry], terms: Terms) -> Int {
  at_own_rates(lines, terms) * terms.seller_rate.units
    - booked(lines, :purchase) * terms.buyer_rate.units
}

spec fn has_no_exchange_but_rounding(found: Split, lines: [Entry], terms: Terms) -> Bool {
  size_of(i128(found.exchange)) * cent <= rounding(lines, terms) + cent / 2
}

// Half of a smallest unit for each line, up to 100 lines.
spec fn rounding(lines: [Entry], terms: Terms) -> Int {
  terms.rounding_unit * min(lines.size, 100) / 2 * terms.seller_rate.units
}

// The bounds on what `split_by_books` finds in the seller's currency still hold at its closing
// rate.
proof fn keeps_bounds(lines: [Entry], terms: Terms, bought: Int, late: Int) {
  spec rate = terms.seller_rate.units
  spec slack = terms.slack(lines.size)
  spec left = booked(lines, :sale) - bought - late
  spec most = size_of(own_rates_gap(lines, terms))
  spec next_month = size_of(gap_in(lines, terms, :next_month))

  require size_of(bought - at_own_rates(lines, terms)) <= slack
  require most - next_month - slack <= size_of(left) <= most

  claim size_of(bought * rate - at_own_rates(lines, terms) * rate) <= rounding(lines, terms)
  claim (most - next_month) * rate - rounding(lines, terms) <= size_of(left * rate) <= most * rate
}
