test "one line is rounded as any conversion is" (amount: money.Amount, from: Rate, to: Rate) {
  found = Worth.at_rates(amount.units, from, to)
  expect found.rounded() == money.convert(amount.units, from, to)
  expect found.sign() == amount.units.sign()
}

test "lines that cancel at the same rates have no sign" (a: i32, b: i32, from: Rate, to: Rate) {
  var total = Worth.of(0)
  for amount in [Int(a), Int(b), -Int(a) - b] { total.add(Worth.at_rates(amount, from, to)) }
  expect total.sign() == 0 and total.rounded() == 0
}

test "a half is rounded away from zero, and the least line has a sign" {
  sign = each(1, -1)
  expect Worth.at_rates(sign, 0.5, 1).rounded() == sign
  expect Worth.at_rates(sign, 0.0000001, 100_000).sign() == sign
}
