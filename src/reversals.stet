// What a difference's purchases are worth in the seller's currency. A reversal undoes earlier
// purchases at their rates, so the rates' movement in between explains nothing.
import sorted { SortedMap }
import time { Date }
import ./entries { Entry, Period, Side, Terms }
import ./money { Thousandths }
import ./worth { Conversion, Worth, grains, is_nearest }

// Returns the worth of the purchases that are booked by the end of a period, to the nearest
// thousandth.
pub fn rounded_worth_by(end: Period, lines: [Entry], terms: Terms) -> Thousandths {
  // With nothing to undo, each purchase keeps the rates of its own date. Only their total is
  // rounded.
  claim if has_one_sign(lines, :purchase) { is_nearest(result, grains_by(end, lines)) }

  // Purchases that come to nothing are worth nothing, unless one may be a real credit note.
  claim if has_one_sign(lines, :sale) and amount_by(end, lines) == 0 { result == 0 }

  claim if is_one_currency(lines) { result == amount_by(end, lines) }

  if not has_both_signs(lines, :purchase) { return at_own_rates(end, lines).rounded() }

  var purchases = lines.filter(line => is_bought_by(end, line))
  prove purchases.sum(each => each.amount) == amount_by(end, lines)
  purchases.sort_by(line => line.date)
  prove purchases.sum(each => each.amount) == amount_by(end, lines)
  has_credit_notes = has_both_signs(lines, :sale)
  var sales = UnusedSales(lines), credited = Worth.of(0), days = List<Day>()
  for done, line in purchases {
    invariant has_credit_notes or credited.in_grains() == 0
    invariant if is_one_currency(lines) { are_unconverted(days) }
    invariant if is_one_currency(lines) or not has_credit_notes {
      credited.in_grains() == (purchases[..done].sum(each => each.amount) - total(days)) * grains
    }

    if has_credit_notes
        and line.amount < 0
        and sales.use_nearest(line.worth.rounded(), terms.slack(2)) {
      credited.add(line.worth)
    } else if days.last()?.date == line.date {
      days[days.size - 1].amount += line.amount
    } else {
      days.push(Day { date: line.date, amount: line.amount, conversion: line.conversion })
    }
  }

  credited.add(worth_of(left_of(days)))
  credited.rounded()
}

fn at_own_rates(end: Period, lines: [Entry]) -> Worth {
  claim result.in_grains() == grains_by(end, lines)
  claim if is_one_currency(lines) { result.in_grains() == amount_by(end, lines) * grains }

  var sum = Worth.of(0)
  for line in lines {
    if is_bought_by(end, line) { sum.add(line.worth) }
  }

  sum
}

fn is_bought_by(end: Period, line: Entry) -> Bool {
  claim if end == :this_month {
    result == (line.side == :purchase and line.period != :next_month)
  }

  claim if end == :next_month { result == (line.side == :purchase) }

  line.side == :purchase and Int(line.period) <= Int(end)
}

fn has_both_signs(lines: [Entry], side: Side) -> Bool {
  lines.any(line => line.side == side and line.amount > 0)
    and lines.any(line => line.side == side and line.amount < 0)
}

// One day's purchases, added up in the buyer's currency.
data Day { date: Date, amount: Thousandths, conversion: Conversion }

// Returns what's left of these days once each has undone the latest ones of the opposite sign.
fn left_of(days: [Day]) -> List<Day> {
  claim total(result) == total(days) and are_alike(result)
  claim if are_unconverted(days) { are_unconverted(result) }

  var left = List<Day>()
  for done, day in days {
    invariant total(left) == total(days[..done]) and are_alike(left)

    var rest = day
    while left.last() is some(last) and last.amount.sign() == -rest.amount.sign() {
      invariant total(left) + rest.amount == total(days[..done]) + day.amount and are_alike(left)
      invariant if are_unconverted(days) { are_unconverted(left) and are_unconverted([rest]) }

      // The larger of the two outlasts the other, and keeps its rates.
      larger = if last.amount.abs() > rest.amount.abs() { last } else { rest }
      rest = Day { ..larger, amount: last.amount + rest.amount }
      _ = left.pop()
    }

    if rest.amount != 0 { left.push(rest) }
  }

  left
}

fn worth_of(days: [Day]) -> Worth {
  claim if days.is_empty() { result.in_grains() == 0 }
  claim if are_unconverted(days) { result.in_grains() == total(days) * grains }

  var sum = Worth.of(0)
  for day in days { sum.add(day.conversion.exact(day.amount)) }

  sum
}

// How many of the seller's lines of each amount have yet to vouch for a credit note.
type UnusedSales { counts: SortedMap<Thousandths, Int> }

fn UnusedSales.new(lines: [Entry]) -> UnusedSales {
  var counts = SortedMap<Thousandths, Int>()
  for line in lines {
    if line.side == :sale { counts.get_or_insert(line.amount, 0) += 1 }
  }

  UnusedSales { counts }
}

// Uses up the line that's nearest to `value`, or returns false if none is within `slack` of it.
fn UnusedSales.use_nearest(edit self, value: Thousandths, slack: Thousandths) -> Bool {
  var below = @counts.iter().at_most(value).descending(), above = @counts.iter().at_least(value)
  neighbors = [below.next()?.key, above.next()?.key].filter_map(amount => amount)
  nearest = neighbors.min_by(amount => (amount - value).abs()) else return false
  if (nearest - value).abs() > slack { return false }

  count = @counts.remove(nearest) else panic("it was just found")
  if count > 1 { _ = @counts.put(nearest, count - 1) }
  true
}

// ## For the claims

pub spec fn has_one_sign(lines: [Entry], side: Side) -> Bool {
  lines.all(line => line.side != side or line.amount >= 0)
    or lines.all(line => line.side != side or line.amount <= 0)
}

pub spec fn is_one_currency(lines: [Entry]) -> Bool {
  lines.all(
    line => line.worth.in_grains() == line.amount * grains
      and line.conversion.from == line.conversion.to
  )
}

spec fn amount_by(end: Period, lines: [Entry]) -> Int {
  lines.sum(line => if is_bought_by(end, line) { line.amount } else { 0 })
}

// Whether the booked purchases come to this amount, but for the grain that each conversion may
// lose.
pub spec fn are_worth_exactly(lines: [Entry], amount: Int) -> Bool {
  0 <= amount * grains - grains_by(:this_month, lines) <= lines.size
}

spec fn grains_by(end: Period, lines: [Entry]) -> Int {
  lines.sum(line => if is_bought_by(end, line) { line.worth.in_grains() } else { 0 })
}

spec fn total(days: [Day]) -> Int { days.sum(day => day.amount) }

spec fn are_alike(days: [Day]) -> Bool {
  days.all(day => day.amount > 0) or days.all(day => day.amount < 0)
}

spec fn are_unconverted(days: [Day]) -> Bool {
  days.all(day => day.conversion.from == day.conversion.to)
}
