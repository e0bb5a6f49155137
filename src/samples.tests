// Entries for tests of the pure code, which reconcile January 2027.
import time { Date }
import ./entries { Bill, Entry, Period, Side, Terms }
import ./money { Currency, Rate }
import ./worth { Conversion, Worth }

pub const one_currency = Terms {
  seller_currency: "EUR",
  seller_rate: 1,
  buyer_rate: 1,
  rounding_unit: 0,
}

// The buyer's currency closes at 0.80, and both have cents.
pub const two_currencies = Terms {
  seller_currency: "EUR",
  seller_rate: 1,
  buyer_rate: 0.8,
  rounding_unit: 10,
}

pub type Books = Decimal(3)

// `day` counts from the first of January, so 32 is in February, and 0 is in December.
pub fn entry(
  side: Side,
  reference: Str,
  amount: Books,
  day: Int = 15,
  worth: Books? = none,
) -> Entry {
  date = Date { year: 2027, month: 1, day: 1 }.plus_days(day - 1) else panic("it's a date")
  period: Period = if day < 1 { :earlier } else if day <= 31 { :this_month } else { :next_month }
  Entry {
    id: 0,
    side,
    reference,
    date,
    period,
    amount: amount.units,
    worth: Worth.of((worth else amount).units),
    conversion: Conversion {
      from: if worth is some(given) { rate_between(amount, given) } else { 1 },
    },
    bill: Bill { currency: if worth is none { "EUR" } else { "USD" }, amount: amount.units },
  }
}

fn rate_between(amount: Books, worth: Books) -> Rate {
  Rate.units(worth.units.mul_div(10.pow(12), amount.units, :half_up) else panic("it's a rate"))
}

pub fn sale(reference: Str, amount: Books, day: Int = 15) -> Entry {
  entry(:sale, reference, amount, day)
}

pub fn purchase(reference: Str, amount: Books, day: Int = 15, worth: Books? = none) -> Entry {
  entry(:purchase, reference, amount, day, worth)
}

// Gives a line a foreign bill.
pub fn billed(line: Entry, currency: Currency, amount: Books, is_off_rate: Bool = false) -> Entry {
  Entry {
    ..copy line,
    bill: Bill { currency, amount: amount.units, is_foreign: true, is_off_rate },
  }
}

// Puts a purchase in another currency than the seller's.
pub fn converted(line: Entry, conversion: Conversion) -> Entry {
  Entry { ..copy line, worth: conversion.exact(line.amount), conversion }
}
