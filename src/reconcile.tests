import ./samples { one_currency, purchase, sale }

test "opposite differences cancel in the net figure, but not in the gross one" {
  lines = [sale("A", 100), purchase("A", 70), sale("B", 100), purchase("B", 130)]
  totals = Totals(differences(lines, one_currency))
  expect totals.difference == 0 and totals.unexplained == 0
  expect "{totals.gross_unexplained}" == "60.00"
}

test "a line that lists a bill and a credit note is compared with their net amount" {
  lines = [sale("INV-2", 7000), sale("CN-3", -7000), purchase("INV-2,CN-3", 0)]
  expect Totals(differences(lines, one_currency)).gross_unexplained == 0
}

test "lines that are all in next month aren't this month's business" {
  expect differences([sale("A", 100, 40), purchase("B", 7, 40)], one_currency).is_empty()
}

test "the largest amounts at the most extreme rates don't overflow" {
  (low, high): (money.Rate, money.Rate) = (0.0000001, 100_000)
  largest = purchase("A", each(1_000_000_000_000, -1_000_000_000_000))
  converted = Entry { ..copy largest, worth: money.convert(largest.amount, high, low) }
  lines = List.filled(100_000, converted) + [sale("A", 1)]
  terms = Terms { seller_rate: high, buyer_rate: high, rounding_unit: 0 }
  expect "{Totals(differences(lines, terms)).gross_unexplained}".size >= 37
}
