expect "{Money(-5)} {Money(0)} {Money(123_450)}" == "-0.05 0.00 1234.50"
expect Money.read("1.5") is none and Money.read("15") is none and Money.read("a.00") is none

test "money reads back as it's written" (cents: Int, scale: u32) {
  written = Money(i128(cents) * scale)
  expect Money.read("{written}") == written
}

test "a half is rounded away from zero, so a credit note undoes its bill" {
  expect in_group_currency(10_010, 0.5) == 501 and in_group_currency(-10_010, 0.5) == -501
}
