test "one line is rounded as any conversion is" (amount: money.Amount, from: Rate, to: Rate) {
  conversion = Conversion { from, to }
  expect conversion.rounded(amount.units)
    == i128(amount.units).mul_div(from.units, to.units, :half_up)
  expect conversion.exact(amount.units).sign() == amount.units.sign()
}

expect Conversion { from: 0.9, to: 1.2 }.rounded(1_100_000) == 825_000

test "lines that cancel at the same rates have no sign" (a: i32, b: i32, conversion: Conversion) {
  var total = Worth.of(0)
  for amount in [Int(a), Int(b), -Int(a) - b] { total.add(conversion.exact(amount)) }
  expect total.sign() == 0 and total.rounded() == 0
}

test "a half is rounded away from zero, and the least line has a sign" {
  sign = each(1, -1)
  expect Conversion { from: 0.5 }.rounded(sign) == sign
  expect Conversion { from: 0.0000001, to: 100_000 }.exact(sign).sign() == sign
}
