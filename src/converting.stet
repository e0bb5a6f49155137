// Converts stored lines to the entries that pairing and explaining work on, at the controller's
// rates.
import time { Date }
import ./bills
import ./companies { Company }
import ./entries { Bill, Entry, Terms }
import ./lines { Line }
import ./money { Currency, Rate }
import ./months { Month }
import ./worth { Conversion }

pub fn entry(month: Month, line: Line, seller: Company, buyer: Company) -> Entry {
  claim result.amount == line.amount.units and result.side == line.side
  claim if line.side == :sale { result.worth.in_grains() == result.amount * worth.grains }
  claim result.bill == bill(month, line, if line.side == :sale { seller } else { buyer })

  // A purchase is converted to within a grain, at the controller's rates for its own
  // date.
  claim if line.side == :purchase {
    month.rates.on(buyer.currency, line.date) is some(from)
      and month.rates.on(seller.currency, line.date) is some(to)
      and result.conversion == Conversion { from, to }
      and 0
        <= result.amount * from.units * worth.grains - result.worth.in_grains() * to.units
        < to.units
  }

  claim if seller.currency == buyer.currency {
    result.worth.in_grains() == result.amount * worth.grains
      and result.conversion.from == result.conversion.to
  }

  amount = line.amount.units
  conversion = match line.side {
    :sale => Conversion {}
    :purchase => to_sellers_currency(month, line.date, seller, buyer)
  }

  Entry {
    id: line.id,
    side: line.side,
    reference: line.reference,
    pair_with: line.pair_with,
    date: line.date,
    period: month.period_of(line.date),
    amount,
    worth: conversion.exact(amount),
    conversion,
    bill: bill(month, line, if line.side == :sale { seller } else { buyer }),
  }
}

fn bill(month: Month, line: Line, owner: Company) -> Bill {
  claim if line.bill_currency is some(given) and line.bill_amount is some(billed) {
    result.currency == given and result.amount == billed.units
  }

  claim if line.bill_currency is none and line.bill_amount is none {
    result.currency == owner.currency
      and result.amount == line.amount.units
      and not result.is_off_rate
  }

  claim result.is_foreign == (result.currency != owner.currency)
  claim result.is_foreign or not result.is_off_rate

  // A foreign bill is judged at the rates of its line's date, by the group's tolerance.
  claim if result.is_foreign {
    month.rates.on(result.currency, line.date) is some(from)
      and month.rates.on(owner.currency, line.date) is some(to)
      and result.is_off_rate == bills.is_off_rate(
        line.amount.units,
        result.amount,
        Conversion { from, to },
        money.smallest_unit(owner.decimals),
        month.policy.rate_tolerance,
      )
  }

  currency = line.bill_currency else owner.currency
  amount = (line.bill_amount else line.amount).units
  if currency == owner.currency { return Bill { currency, amount } }

  to_books = Conversion {
    from: rate(month, currency, line.date),
    to: rate(month, owner.currency, line.date),
  }

  (unit, tolerance) = (money.smallest_unit(owner.decimals), month.policy.rate_tolerance)
  is_off_rate = bills.is_off_rate(line.amount.units, amount, to_books, unit, tolerance)
  Bill { currency, amount, is_foreign: true, is_off_rate }
}

pub fn terms(month: Month, billed: [Entry], seller: Company, buyer: Company) -> Terms {
  claim month.rates.on(seller.currency, month.name.last_day()) == result.seller_rate
  claim month.rates.on(buyer.currency, month.name.last_day()) == result.buyer_rate
  claim if seller.currency == buyer.currency { result.rounding_unit == 0 }
  claim every currency, closing in result.bill_rates {
    month.rates.on(currency, month.name.last_day()) == closing
  }

  end = month.name.last_day()
  buyers_unit =
    to_sellers_currency(month, end, seller, buyer).rounded(money.smallest_unit(buyer.decimals))
  larger_unit = max(money.smallest_unit(seller.decimals), Int(buyers_unit))
  Terms {
    seller_currency: seller.currency,
    seller_rate: rate(month, seller.currency, end),
    buyer_rate: rate(month, buyer.currency, end),
    bill_rates: closing_bill_rates(month, billed),
    rounding_unit: if seller.currency == buyer.currency { 0 } else { larger_unit },
  }
}

fn closing_bill_rates(month: Month, billed: [Entry]) -> Map<Currency, Rate> {
  claim every line in billed { line.period == :next_month or result.has(line.bill.currency) }
  claim every currency, closing in result {
    month.rates.on(currency, month.name.last_day()) == closing
  }

  var found = Map<Currency, Rate>()
  for line in billed {
    currency = line.bill.currency
    if line.is_booked() and not found.has(currency) {
      found[currency] = rate(month, currency, month.name.last_day())
    }
  }

  found
}

fn rate(month: Month, currency: Currency, date: Date) -> Rate {
  month.rates.on(currency, date) else panic("a line is only accepted once it has rates")
}

fn to_sellers_currency(month: Month, date: Date, seller: Company, buyer: Company) -> Conversion {
  Conversion { from: rate(month, buyer.currency, date), to: rate(month, seller.currency, date) }
}
