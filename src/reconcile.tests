import random
import ./money { Rate }
import ./samples { Books, converted, one_currency, purchase, sale }
import ./worth { Conversion }

test "opposite differences cancel in the net figure, but not in the gross one" {
  lines = [sale("A", 100), purchase("A", 70), sale("B", 100), purchase("B", 130)]
  totals = Totals(differences(lines, one_currency))
  expect totals.difference == 0 and totals.unexplained == 0
  expect "{totals.gross_unexplained}" == "60.00"
}

test "a line that lists a bill and a credit note is compared with their net amount" {
  lines = [sale("INV-2", 7000), sale("CN-3", -7000), purchase("INV-2,CN-3", 0)]
  expect Totals(differences(lines, one_currency)).gross_unexplained == 0
}

test "lines that are all in next month aren't this month's business" {
  expect differences([sale("A", 100, 40), purchase("B", 7, 40)], one_currency).is_empty()
}

test "the largest amounts at the most extreme rates don't overflow" {
  (low, high): (money.Rate, money.Rate) = (0.0000001, 100_000)
  largest = purchase("A", each(1_000_000_000_000, -1_000_000_000_000))
  lines =
    List.filled(100_000, converted(largest, Conversion { from: high, to: low })) + [sale("A", 1)]
  terms = Terms { ..one_currency, seller_rate: high, buyer_rate: high }
  expect "{Totals(differences(lines, terms)).gross_unexplained}".size >= 37
}

// ## Books that agree exactly

// How the buyer has booked a sale in many small lines.
type Habit = under_one_reference | each_with_its_own | with_a_reversal | with_credit_notes

test "books that agree exactly at the controller's rates have nothing unexplained" (seed: Int) {
  habit = each(Habit.all)
  var rng = random.new(seed)

  // Rates are in millionths. With only two, the purchases tend to be rounded the same way.
  (unit, to) = ([1, 10, 1000][rng.below(3)], [1_000_000, 900_000, 3_260_001][rng.below(3)])
  rates = [0, 1].map(_ => 1 + rng.below([30, 10_000, 1_000_000][rng.below(3)]))
  days = [1, 28, if habit == :each_with_its_own { 31 } else { 1500 }][rng.below(3)]
  (size, count) = (1 + rng.below(100), 1 + rng.below(3000))

  var bought = List<(Int, Int, Int)>(), lines = List<Entry>()
  for n in 0..count {
    (day, from) = (31 - n % days, rates[n % days % 2])
    bought.push((size, day, from))
    if habit == :with_a_reversal and n == 0 { bought += [(7, day, from), (-7, day, from)] }
    if habit == :with_credit_notes {
      bought.push((-3 * size, day, from))

      // The seller's is to the nearest unit, so that's the one which serves for this purchase.
      thousandths = (6000 * size * from + to) / (2 * to)
      lines.push(sale("A", Books.units(-max((thousandths + unit / 2) / unit, 1) * unit), day))
    }
  }

  // With these, no shorter span is within rounding of the sale, which would pair it first.
  if habit == :each_with_its_own { bought += [(1000, 31, to), (1000, 32 - days, to)] }

  // One more purchase makes the total a whole number of the seller's units.
  total = bought.sum(((amount, _, from)) => amount * from)
  last_rate = to - total.floor_mod(to)
  bought.push((1, if habit == :each_with_its_own { 31 } else { 31 - days }, last_rate))
  lines.push(
    sale(
      "A",
      Books((total + last_rate) / to) - Books.units(Int(lines.sum(line => line.amount))),
      31,
    )
  )

  for n, (amount, day, from) in bought {
    reference = if habit == :each_with_its_own { "T-{n}" } else { "A" }
    conversion = Conversion { from: Rate.units(from * 1_000_000), to: Rate.units(to * 1_000_000) }
    lines.push(converted(purchase(reference, Books(amount), day), conversion))
  }

  terms = Terms { ..one_currency, seller_rate: 100, rounding_unit: unit }
  expect differences(lines, terms).map(found => found.split.is_agreed()) == [true]
}
