// Several months in two currencies, against a plain model of the rules for explaining. The
// model shares no code with the server, and does its own rounding.
import keys
import random
import server/scenarios { Reply, TestClient }
import ./scenes {
  close_month, controller, figures, is_refused, new_company, publish_rate, send, set_limit,
  submit_all, with_group,
}

with scenarios
with Keys, keys.KeyChecks = scenes.server_keys()

// `unit` is the smallest, in thousandths, and `usual_rate` is in millionths of a euro.
table Books | currency: Str | decimals: Int | unit: Int | usual_rate: Int {
  euros     | "EUR"         | 2             | 10        | 1_000_000
  dollars   | "USD"         | 2             | 10        | 900_000
  yen       | "JPY"         | 0             | 1000      | 6_000
  dinars    | "KWD"         | 3             | 1         | 3_000_000
}

// The model has three days in each month of 2026: the 10th, the 20th and the last.
const days_in_month = 3
const model_months = 3
const model_days = days_in_month * (model_months + 1)
const model_bills = 4

fn month_of(day: Int) -> Int { day / days_in_month }
fn last_day_of(month: Int) -> Int { (month + 1) * days_in_month - 1 }
fn month_name(month: Int) -> Text { "2026-0{month + 1}" }

fn date_of(day: Int) -> Text {
  "{month_name(month_of(day))}-{[10, 20, [31, 28, 31, 30][month_of(day)]][day % days_in_month]}"
}

fn decimal(units: Int, places: Int) -> Text {
  one = 10.pow(places)
  "{if units < 0 { "-" } else { "" }}{units.abs() / one}.{(units.abs() % one).zero_pad(places)}"
}

// To the nearest, and away from zero in a tie.
fn nearest(top: i128, bottom: Int) -> Int {
  size = Int((2 * top.abs() + bottom) / (2 * bottom))
  if top < 0 { -size } else { size }
}

// A company's books, with its currency's rate on each day.
data Sister { code: Text, books: Books, rates: List<Int> }

// In thousandths of its own company's currency. Each company sells every other bill.
data Booking { bill: Int, day: Int, is_sale: Bool, amount: Int, billed: Billed? = none }

// A bill's amount, in the currency of the sister at that position.
data Billed { sister: Int, amount: Int }

fn Booking.owner(self) -> Int {
  (@bill + if @is_sale { 0 } else { 1 }) % 2
}

fn Booking.says(self) -> Billed { @billed else Billed { sister: @owner(), amount: @amount } }

fn converted(amount: Int, day: Int, from: Sister, to: Sister) -> Int {
  nearest(i128(amount) * from.rates[day], to.rates[day])
}

const trillion = 1_000_000_000_000

// In trillionths of a thousandth.
fn unrounded(amount: Int, day: Int, from: Sister, to: Sister) -> i128 {
  i128(amount) * from.rates[day] * trillion / to.rates[day]
}

// In cents.
data Parts { difference: Int, timing: Int, exchange: Int, unexplained: Int }

fn Parts.figures(self) -> Text {
  "{decimal(@difference, 2)} = {decimal(@timing, 2)} late + {decimal(@exchange, 2)} rates + {decimal(@unexplained, 2)}"
}

fn in_cents(amount: Int, owner: Sister, month: Int) -> Int {
  nearest(i128(amount) * owner.rates[last_day_of(month)], 10_000_000)
}

fn has_both_signs(lines: [Booking]) -> Bool {
  lines.any(line => line.amount > 0) and lines.any(line => line.amount < 0)
}

// What the purchases up to a month's end are worth to the seller. `near` is two lines' rounding.
fn rounded_worth_by(month: Int, bill: [Booking], seller: Sister, buyer: Sister, near: Int) -> Int {
  var sales = bill.filter(line => line.is_sale)
  purchases = bill.filter(line => not line.is_sale).sorted_by(line => line.day)
  if not has_both_signs(sales) { sales.clear() }

  var worth = i128(0), balances = List.filled(last_day_of(month) + 1, 0)
  for line in purchases.filter(each => month_of(each.day) <= month) {
    own = converted(line.amount, line.day, buyer, seller)
    if not has_both_signs(purchases) {
      worth += unrounded(line.amount, line.day, buyer, seller)
    } else if line.amount < 0
        and sales.find_min_by(sale => ((sale.amount - own).abs(), sale.amount)) is some(at)
        and (sales[at].amount - own).abs() <= near {
      _ = sales.remove(at)
      worth += unrounded(line.amount, line.day, buyer, seller)
    } else {
      for day in line.day..balances.size { balances[day] += line.amount }
    }
  }

  // As much as the balance never again falls below dates from that day, or from before it.
  var older = 0
  for day, balance in balances {
    least = balances[day..].map(later => later * balance.sign()).min() else panic("it has this day")
    lasting = max(least, 0) * balance.sign()
    worth += unrounded(lasting - older, day, buyer, seller)
    older = lasting
  }

  nearest(worth, trillion)
}

// The seller's lead at a month's end.
fn lead(month: Int, bill: [Booking], seller: Sister, buyer: Sister, near: Int) -> Int {
  bill.filter(line => line.is_sale and month_of(line.day) <= month).sum(line => line.amount)
    - rounded_worth_by(month, bill, seller, buyer, near)
}

fn expected_parts(bill: [Booking], seller: Sister, buyer: Sister, month: Int) -> Parts {
  booked = bill.filter(line => month_of(line.day) <= month)
  sold = booked.filter(line => line.is_sale).sum(line => line.amount)
  bought = booked.filter(line => not line.is_sale).sum(line => line.amount)
  difference = in_cents(sold, seller, month) - in_cents(bought, buyer, month)
  if bill.all(line => line.is_sale == bill[0].is_sale) {
    return Parts { difference, timing: 0, exchange: 0, unexplained: difference }
  }

  unit = max(seller.books.unit, converted(buyer.books.unit, last_day_of(month), buyer, seller))
  near = if seller.books == buyer.books { 0 } else { unit }
  rounding = near * bill.size / 2
  now = lead(month, bill, seller, buyer, near)
  gap = if now.abs() <= rounding { 0 } else { now }

  opened = now - lead(month - 1, bill, seller, buyer, near)
  made_up = now - lead(month + 1, bill, seller, buyer, near)
  var left = gap
  if gap.sign() == opened.sign() and gap.sign() == made_up.sign() {
    left -= gap.sign() * min(gap.abs(), min(opened.abs(), made_up.abs()))
    if left.abs() <= rounding { left = 0 }
  }

  unexplained = in_cents(sold, seller, month) - in_cents(sold - left, seller, month)
  timing = in_cents(sold - left, seller, month) - in_cents(sold - gap, seller, month)
  Parts { difference, timing, exchange: difference - timing - unexplained, unexplained }
}

// At the first tolerance, of 5%.
fn is_off_rate(line: Booking, sisters: [Sister]) -> Bool {
  owner = sisters[line.owner()]
  figure = converted(line.says().amount, line.day, sisters[line.says().sister], owner)
  20 * (line.amount - figure).abs() > figure.abs() + 20 * owner.books.unit
}

fn billed_lead(month: Int, lines: [Booking]) -> Int {
  lines
    .filter(line => month_of(line.day) <= month)
    .sum(line => if line.is_sale { line.says().amount } else { -line.says().amount })
}

fn passes_bill_test(lines: [Booking], sisters: [Sister], month: Int) -> Bool {
  bought = lines.filter(line => not line.is_sale and month_of(line.day) <= month)
  Set.of(lines.map(line => line.owner())).size == 2
    and Set.of(lines.map(line => sisters[line.says().sister].books)).size == 1
    and not lines.any(line => is_off_rate(line, sisters))
    and (bought.sum(line => line.amount) != 0 or billed_lead(month, bought) == 0)
}

// Returns none unless these lines go by their bills.
fn parts_by_bills(lines: [Booking], sisters: [Sister], month: Int, difference: Int) -> Parts? {
  (booked, gap) = (lines.filter(line => month_of(line.day) <= month), billed_lead(month, lines))
  tested = if gap == 0 and passes_bill_test(booked, sisters, month) { booked[..] } else { lines }
  if not passes_bill_test(tested, sisters, month) { return none }

  (opened, made_up) = (gap - billed_lead(month - 1, lines), gap - billed_lead(month + 1, lines))
  var left = gap
  if gap.sign() == opened.sign() and gap.sign() == made_up.sign() {
    left -= gap.sign() * min(gap.abs(), min(opened.abs(), made_up.abs()))
  }

  (sold, billed_in) =
    (billed_lead(month, lines.filter(line => line.is_sale)), booked[0].says().sister)
  stops = [sold, sold - left, sold - gap].map(amount => in_cents(amount, sisters[billed_in], month))
  (unexplained, timing) = (stops[0] - stops[1], stops[1] - stops[2])
  Parts { difference, timing, exchange: difference - timing - unexplained, unexplained }
}

// Publishes rates within a tenth of the usual one. A day without one keeps the day before's.
fn drawn_rates(edit rng: random.Rng, books: Books) -> List<Int> {
  if books == :euros { return List.filled(model_days, books.usual_rate) }
  var rates = List<Int>()
  for day in 0..model_days {
    if day > 0 and day != last_day_of(month_of(day)) and rng.below(3) == 0 {
      rates.push(rates[day - 1])
    } else {
      rates.push(books.usual_rate * 9 / 10 + rng.below(books.usual_rate / 5))
      expect publish_rate(books.currency, date_of(day), decimal(rates[day], 6)).status() == 204
    }
  }

  rates
}

// A bill or a credit note in a few parts. The buyer books each a little early or late, and either
// exactly, a unit or two out, a long way out, or never. Each bill's amounts are of their own size,
// so its lines can only be paired with each other.
fn drawn_bill(edit rng: random.Rng, bill: Int, seller: Sister, buyer: Sister) -> List<Booking> {
  (size, sign) = (500_000 * 30.pow(bill), if rng.below(4) == 0 { -1 } else { 1 })
  var lines = List<Booking>()
  for _ in 0..=rng.below(3) {
    day = rng.below(days_in_month * model_months)
    amount = sign * nearest(size + rng.below(size), seller.books.unit) * seller.books.unit
    lines.push(Booking { bill, day, is_sale: true, amount })
    if rng.below(10) == 0 { continue }

    booked_on = (day + [0, 0, 1, 2, -1, 4][rng.below(6)]).clamp(0, model_days - 1)
    units = nearest(converted(amount, booked_on, seller, buyer), buyer.books.unit)
    mistake = [0, 0, 0, 1, -1, 2, -2, units / 3][rng.below(8)]
    lines.push(Booking {
      bill,
      day: booked_on,
      is_sale: false,
      amount: (units + mistake) * buyer.books.unit,
    })
  }

  lines
}

// Some purchases are booked again, or reversed wholly, in part or twice over. Some sales are partly
// credited, and the buyer books that once, twice or never, and may be a unit or two out.
fn drawn_corrections(
  edit rng: random.Rng,
  bill: [Booking],
  seller: Sister,
  buyer: Sister,
) -> List<Booking> {
  var lines = List<Booking>()
  for line in bill {
    if not line.is_sale {
      units = line.amount / buyer.books.unit
      for _ in 0..rng.below(3) {
        amount = [units, -units, -units, -units / 3, -2 * units][rng.below(5)] * buyer.books.unit
        lines.push(Booking { ..line, day: drawn_day_from(edit rng, line.day), amount })
      }
    } else if rng.below(3) == 0 {
      credited = -line.amount / seller.books.unit / 4 * seller.books.unit
      lines.push(Booking { ..line, day: drawn_day_from(edit rng, line.day), amount: credited })
      for _ in 0..rng.below(3) {
        day = drawn_day_from(edit rng, line.day)
        units = nearest(converted(credited, day, seller, buyer), buyer.books.unit)
        amount = (units + [0, 0, 1, -2][rng.below(4)]) * buyer.books.unit
        lines.push(Booking { bill: line.bill, day, is_sale: false, amount })
      }
    }
  }

  lines
}

// A bill in any sister's currency. A company whose currency is another books each line at a rate of
// its own, which may be off, and may forget the bill's figures or book none of it.
fn drawn_foreign_bill(edit rng: random.Rng, bill: Int, sisters: [Sister]) -> List<Booking> {
  sister = rng.below(sisters.size)
  billed_in = sisters[sister]
  var lines = drawn_bill(edit rng, bill, billed_in, billed_in)
  if rng.below(3) == 0 {
    lines += drawn_corrections(edit rng, lines, billed_in, billed_in)
  }

  for edit line in lines {
    owner = sisters[line.owner()]
    if owner.books == billed_in.books { continue }
    if rng.below(15) > 0 { line.billed = Billed { sister, amount: line.amount } }

    percent = if rng.below(8) == 0 {
      [0, 94, 95, 105, 106][rng.below(5)]
    } else {
      96 + rng.below(9)
    }

    figure = converted(line.amount, line.day, billed_in, owner)
    line.amount = nearest(i128(figure) * percent, 100 * owner.books.unit) * owner.books.unit
  }

  lines
}

fn drawn_day_from(edit rng: random.Rng, day: Int) -> Int { min(day + rng.below(4), model_days - 1) }

fn upload_bookings(accountants: [TestClient], sisters: [Sister], all: [Booking]) {
  for own in 0..2 {
    var rows = List<Text>()
    for number, line in all {
      if line.owner() != own { continue }
      trade = "{sisters[1 - own].code},{if line.is_sale { "sale" } else { "purchase" }}"
      cells =
        line.billed.map(each => "{sisters[each.sister].books.currency},{decimal(each.amount, 3)}")
      amounts = "{decimal(line.amount, 3)},{cells else ","}"
      rows.push("{number},{trade},B{line.bill},{date_of(line.day)},{amounts}")
    }

    expect send(accountants[own], rows).int_at("added") == rows.size
  }
}

fn figures_by_reference(report: Reply) -> Map<Text, Text> {
  var found = Map<Text, Text>()
  for at in 0..report.int_at("count") {
    found[report.text_at("differences.{at}.lines.0.reference")] =
      figures(report, "differences.{at}.")
  }

  found
}

// Returns what the model expects of each bill, and takes those that are settled out of `open`.
fn expected_month(edit open: List<Booking>, sisters: [Sister], month: Int) -> Map<Text, Parts> {
  var expected = Map<Text, Parts>()
  for bill in 0..model_bills {
    lines = open.filter(line => line.bill == bill and month_of(line.day) <= month + 1)
    if lines.all(line => month_of(line.day) > month) { continue }
    by_books = expected_parts(lines, sisters[bill % 2], sisters[1 - bill % 2], month)
    parts = parts_by_bills(lines, sisters, month, by_books.difference) else by_books
    expected["B{bill}"] = parts
    is_waiting = lines.any(line => {
      lines.all(other => other.is_sale != line.is_sale or month_of(other.day) > month)
    })

    if parts.timing == 0 and parts.unexplained == 0 and not is_waiting {
      open.retain(line => line.bill != bill or month_of(line.day) > month)
    }
  }

  expected
}

fn expect_months_to_agree(
  one: Books,
  other: Books,
  seed: Int,
  has_corrections: Bool = false,
  has_bills: Bool = false,
) {
  var rng = random.new(seed)
  with_group(() => {
    rates = drawn_rates(edit rng, one)
    var sisters: List<Sister> = [
      Sister { code: "A", books: one, rates },
      Sister {
        code: "B",
        books: other,
        rates: if other == one { rates } else { drawn_rates(edit rng, other) },
      },
    ]
    accountants = sisters.map(
      each => new_company(each.code, each.books.currency, "2026-01", each.books.decimals)
    )

    // This one only lends its currency to some of the bills.
    if has_bills {
      third =
        Books.all.first_where(each => each != one and each != other) else panic("there are four")
      sisters.push(Sister { code: "C", books: third, rates: drawn_rates(edit rng, third) })
    }

    var open = List<Booking>()
    for bill in 0..model_bills {
      (seller, buyer) = (sisters[bill % 2], sisters[1 - bill % 2])
      lines = if has_bills {
        drawn_foreign_bill(edit rng, bill, sisters)
      } else {
        drawn_bill(edit rng, bill, seller, buyer)
      }

      open += lines
      if has_corrections { open += drawn_corrections(edit rng, lines, seller, buyer) }
    }

    upload_bookings(accountants, sisters, open)
    submit_all(accountants, month_name(model_months))

    for month in 0..model_months {
      (name, expected) = (month_name(month), expected_month(edit open, sisters, month))
      expect figures_by_reference(controller().get("/months/{name}/pairs/A/B"))
        == Map.of_pairs(expected.map((reference, parts) => (copy reference, parts.figures())))

      gross = expected.values().sum(parts => parts.unexplained.abs())
      if gross > 0 {
        set_limit(decimal(gross - 1, 2))
        for each in accountants {
          expect is_refused(close_month(each, name), 409, "over_limit")
        }
      }

      set_limit(decimal(gross, 2))
      for each in accountants { expect close_month(each, name).status() == 204 }
    }
  })
}

test "in any two currencies, each difference's parts and the limit agree with a plain model" (
  one: Books,
  other: Books,
  seed: Int,
) {
  expect_months_to_agree(one, other, seed)
}

test "they agree with it when purchases are reversed and sales are credited, too" (
  one: Books,
  other: Books,
  seed: Int,
) {
  expect_months_to_agree(one, other, seed, has_corrections: true)
}

test "they agree with it when bills are in any currency, and are booked at any rate" (
  one: Books,
  other: Books,
  seed: Int,
) {
  expect_months_to_agree(one, other, seed, has_bills: true)
}
