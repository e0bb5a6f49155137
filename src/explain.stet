// Splits the difference between some sales and the purchases that they were paired with.
import ./bills { bill_gap, goes_by_bills }
import ./entries { Entry, Terms }
import ./money { Money, Rate, Thousandths, in_group_currency }
import ./reversals { has_one_sign, is_one_currency, rounded_worth_by }

// A difference is what was sold less what was bought, both at the month's closing rates.
pub type Split {
  pub readonly difference: Money,
  pub readonly timing: Money,
  pub readonly exchange: Money,
  pub readonly unexplained: Money,
}
  claim @timing + @exchange + @unexplained == @difference

pub fn Split.is_agreed(self) -> Bool { @timing == 0 and @unexplained == 0 }

pub fn split(lines: [Entry], terms: Terms) -> Split {
  spec has_foreign_bill = lines.any(line => line.bill.is_foreign)

  // Whatever it goes by, the difference is the one between the books, what the sister has no line
  // for is never explained away, and timing takes a line in this month and one in the next.
  claim result.difference
    == in_group_currency(booked(lines, :sale), terms.seller_rate)
      - in_group_currency(booked(lines, :purchase), terms.buyer_rate)
  claim if lines.all(line => line.side == :sale) or lines.all(line => line.side == :purchase) {
    result.unexplained == result.difference and result.timing == 0 and result.exchange == 0
  }

  claim if lines.all(line => line.period != :next_month) { result.timing == 0 }
  claim if lines.all(line => line.period != :this_month) { result.timing == 0 }

  // A gap between the booked bills is never exchange, beyond a cent. No more than that gap is
  // unexplained, and nothing is if they agree.
  claim if has_foreign_bill and goes_by_bills(lines) {
    every line in lines {
      if line.period != :next_month {
        terms.bill_rates.get(line.bill.currency) is some(rate)
          and shows_gap(result, bill_gap(lines), rate)
      }
    }
  }

  // Any other difference is split by the books, as is one with a booked line that's off rate.
  claim if not has_foreign_bill or not goes_by_bills(lines) {
    result == split_by_books(lines, terms)
  }

  claim if lines.any(line => line.period != :next_month and line.bill.is_off_rate) {
    result == split_by_books(lines, terms)
  }

  // Purchases that come to nothing leave no exchange, if the sales have one sign and are billed as
  // they're booked.
  claim if booked(lines, :purchase) == 0
      and has_one_sign(lines, :sale)
      and is_billed_as_booked(lines, :sale, terms.seller_rate, terms) {
    size_of(i128(result.exchange)) * cent <= rounding(lines, terms) + cent / 2
  }

  // Bills in a company's own currency say nothing that its books don't.
  if lines.any(line => line.bill.is_foreign) and bills.currency_to_go_by(lines) is some(currency) {
    return split_by_bills(lines, terms, terms.bill_rates[currency])
  }

  split_by_books(lines, terms)
}

// One company's booked lines, at its currency's closing rate.
fn in_books(lines: [Entry], side: entries.Side, rate: Rate) -> Money {
  in_group_currency(
    lines.sum(line => if line.side == side and line.is_booked() { line.amount } else { 0 }),
    rate,
  )
}

// Returns as much of `a` as `b` also has: the smaller of the two, or 0 if their signs differ.
fn overlap(a: Thousandths, b: Thousandths) -> Thousandths {
  if a > 0 { max(min(a, b), 0) } else { min(max(a, b), 0) }
}

// Returns the part of a gap that opened this month, and that next month's lines close again, given
// what each of those months adds to it. An older gap doesn't count, so that nobody can put a
// difference off month after month.
fn late_part(gap: Thousandths, this_month: Thousandths, next_month: Thousandths) -> Thousandths {
  overlap(overlap(gap, this_month), -next_month)
}

// ## By the bills

fn bill_gap_in(lines: [Entry], period: entries.Period) -> Thousandths {
  lines.sum(line => {
    if line.period != period {
      0
    } else if line.side == :sale {
      line.bill.amount
    } else {
      -line.bill.amount
    }
  })
}

// `rate` is the closing rate of the bills' currency.
fn split_by_bills(lines: [Entry], terms: Terms, rate: Rate) -> Split {
  claim shows_gap(result, bill_gap(lines), rate)

  difference =
    in_books(lines, :sale, terms.seller_rate) - in_books(lines, :purchase, terms.buyer_rate)
  (sold, bought) = (bills.total(lines, :sale), bills.total(lines, :purchase))
  late = late_part(sold - bought, bill_gap_in(lines, :this_month), bill_gap_in(lines, :next_month))

  // The totals are rounded, and not the gap between them, just as for the difference.
  after_next_month = in_group_currency(bought + late, rate)
  timing = after_next_month - in_group_currency(bought, rate)
  unexplained = in_group_currency(sold, rate) - after_next_month
  Split { difference, timing, exchange: difference - timing - unexplained, unexplained }
}

// ## By the books

// What a period's lines add to the seller's lead over the buyer, in the seller's currency.
fn gap_in(lines: [Entry], terms: Terms, period: entries.Period) -> Thousandths {
  if lines.all(line => line.period != period) { return 0 }

  sold =
    lines.sum(line => if line.side == :sale and line.period == period { line.amount } else { 0 })
  bought_before = match period {
    :earlier => 0
    :this_month => rounded_worth_by(:earlier, lines, terms)
    :next_month => rounded_worth_by(:this_month, lines, terms)
  }

  sold - (rounded_worth_by(period, lines, terms) - bought_before)
}

// Returns the late part of a gap, or all of it if rounding covers the rest.
fn timing_part(gap: Thousandths, lines: [Entry], terms: Terms, slack: Thousandths) -> Thousandths {
  claim if lines.all(line => line.period != :next_month) { result == 0 }
  claim if lines.all(line => line.period != :this_month) { result == 0 }
  claim 0 <= result <= gap or gap <= result <= 0
  claim if slack >= 0 {
    size_of(result) <= size_of(gap_in(lines, terms, :next_month)) + slack
  }

  late = late_part(gap, gap_in(lines, terms, :this_month), gap_in(lines, terms, :next_month))
  if late != 0 and (gap - late).abs() <= slack { gap } else { late }
}

fn split_by_books(lines: [Entry], terms: Terms) -> Split {
  // What the purchases are worth at their own rates, and the seller's lead over that.
  spec at_own_rates = rounded_worth_by(:this_month, lines, terms)
  spec own_rates_gap = booked(lines, :sale) - at_own_rates

  // The difference is the one between the two companies' books.
  claim result.difference
    == in_group_currency(booked(lines, :sale), terms.seller_rate)
      - in_group_currency(booked(lines, :purchase), terms.buyer_rate)

  // What the sister has no line for is never explained away.
  claim if lines.all(line => line.side == :sale) or lines.all(line => line.side == :purchase) {
    result.unexplained == result.difference and result.timing == 0 and result.exchange == 0
  }

  // Timing takes a line in this month, and one in the next.
  claim if lines.all(line => line.period != :next_month) { result.timing == 0 }
  claim if lines.all(line => line.period != :this_month) { result.timing == 0 }

  // With nothing booked next month, all that the rates and rounding don't cover is unexplained.
  claim if lines.all(line => line.period != :next_month)
      and lines.any(line => line.side == :sale)
      and lines.any(line => line.side == :purchase)
      and own_rates_gap.abs() > 50 * terms.rounding_unit {
    result.unexplained
      == in_group_currency(booked(lines, :sale), terms.seller_rate)
        - in_group_currency(at_own_rates, terms.seller_rate)
  }

  // Exchange rates explain nothing between books that are kept in one currency.
  claim if terms.seller_rate == terms.buyer_rate
      and terms.rounding_unit == 0
      and is_one_currency(lines) {
    result.exchange == 0
  }

  // Exchange is never more than the rates' movement did to the purchases, apart from rounding.
  claim size_of(i128(result.exchange)) * cent
    <= size_of(movement(at_own_rates, lines, terms)) + rounding(lines, terms) + cent

  // Purchases that come to nothing leave no exchange, unless the seller has credited some of a
  // bill.
  claim if booked(lines, :purchase) == 0 and has_one_sign(lines, :sale) {
    size_of(i128(result.exchange)) * cent <= rounding(lines, terms) + cent / 2
  }

  // Whatever the rates did, a gap at the lines' own rates stays unexplained, but for rounding and
  // what's booked next month.
  claim if has_both_sides(lines) {
    bought_next_month = rounded_worth_by(:next_month, lines, terms) - at_own_rates
    least = size_of(own_rates_gap) - size_of(sold_next_month(lines) - bought_next_month)
    size_of(i128(result.unexplained)) * cent
      >= least * terms.seller_rate.units - rounding(lines, terms) - cent
  }

  // Nor do the rates keep anyone from closing: no more than that gap is ever unexplained, and none
  // of it if rounding covers it.
  claim if has_both_sides(lines) {
    most = size_of(own_rates_gap) * terms.seller_rate.units
    size_of(i128(result.unexplained)) * cent <= most + cent
      and (most > rounding(lines, terms) or result.is_agreed())
  }

  // However many lines there are, books that agree exactly leave nothing open.
  claim if has_both_sides(lines)
      and has_one_sign(lines, :purchase)
      and reversals.are_worth_exactly(lines, booked(lines, :sale)) {
    result.is_agreed()
  }

  sold = lines.sum(line => if line.side == :sale and line.is_booked() { line.amount } else { 0 })
  bought =
    lines.sum(line => if line.side == :purchase and line.is_booked() { line.amount } else { 0 })
  in_sellers_books = in_group_currency(sold, terms.seller_rate)
  in_buyers_books = in_group_currency(bought, terms.buyer_rate)
  difference = in_sellers_books - in_buyers_books
  if lines.all(line => line.side == :sale) or lines.all(line => line.side == :purchase) {
    return Split { difference, timing: 0, exchange: 0, unexplained: difference }
  }

  slack = terms.slack(lines.size)
  converted = rounded_worth_by(:this_month, lines, terms)
  accepted = if (sold - converted).abs() <= slack { sold } else { converted }
  late = timing_part(sold - accepted, lines, terms, slack)

  // These are the stops on the way from the buyer's figure to the seller's. Each part is the step
  // from one stop to the next, so however those are rounded, the parts add up.
  at_sellers_rate = in_group_currency(accepted, terms.seller_rate)
  after_next_month = in_group_currency(accepted + late, terms.seller_rate)

  // For the bounds on the unexplained part.
  spec rate = terms.seller_rate.units
  spec most = size_of(own_rates_gap)
  spec least = most - size_of(gap_in(lines, terms, :next_month)) - slack
  proof keeps_bounds(
    sold,
    accepted + late,
    i128(in_sellers_books),
    i128(after_next_month),
    rate,
    least,
    most,
  )

  // For the bound on exchange.
  prove converted == at_own_rates and bought == booked(lines, :purchase)
  prove rounding(lines, terms) == slack * rate

  Split {
    difference,
    exchange: at_sellers_rate - in_buyers_books,
    timing: after_next_month - at_sellers_rate,
    unexplained: in_sellers_books - after_next_month,
  }
}

// ## For the claims

spec fn booked(lines: [Entry], side: entries.Side) -> Int {
  lines.sum(line => if line.side == side and line.period != :next_month { line.amount } else { 0 })
}

spec fn size_of(amount: Int) -> Int { max(amount, -amount) }

spec fn has_both_sides(lines: [Entry]) -> Bool {
  lines.any(line => line.side == :sale) and lines.any(line => line.side == :purchase)
}

// Whether one company's lines are all billed in its own currency, whose closing rate is `rate`.
spec fn is_billed_as_booked(lines: [Entry], side: entries.Side, rate: Rate, terms: Terms) -> Bool {
  every line in lines {
    if line.side == side {
      line.bill.amount == line.amount
        and (terms.bill_rates.get(line.bill.currency) else rate) == rate
    }
  }
}

spec fn sold_next_month(lines: [Entry]) -> Int {
  lines.sum(line => if line.side == :sale and line.period == :next_month { line.amount } else { 0 })
}

// The rest are in the group's currency, with all the places of an amount times a rate.
const cent = 10_000_000_000_000

spec fn shows_gap(found: Split, gap: Int, rate: Rate) -> Bool {
  size_of((i128(found.timing) + i128(found.unexplained)) * cent - gap * rate.units) <= cent
    and size_of(i128(found.unexplained)) * cent <= size_of(gap) * rate.units + cent
    and (gap != 0 or (found.timing == 0 and found.unexplained == 0))
}

// What the purchases were worth when they were booked, less what they're worth at the month's end.
spec fn movement(at_own_rates: Int, lines: [Entry], terms: Terms) -> Int {
  at_own_rates * terms.seller_rate.units - booked(lines, :purchase) * terms.buyer_rate.units
}

// Half of a smallest unit for each line, up to 100 lines.
spec fn rounding(lines: [Entry], terms: Terms) -> Int {
  terms.rounding_unit * min(lines.size, 100) / 2 * terms.seller_rate.units
}

// Bounds on the distance between two amounts still hold, to a cent, once both are translated.
proof fn keeps_bounds(
  a: Int,
  b: Int,
  a_cents: Int,
  b_cents: Int,
  rate: Int,
  least: Int,
  most: Int,
) {
  require rate > 0, least <= size_of(a - b) <= most
  require 2 * size_of(a_cents * cent - a * rate) <= cent,
    2 * size_of(b_cents * cent - b * rate) <= cent
  claim least * rate - cent <= size_of(a_cents - b_cents) * cent <= most * rate + cent
}
