import ./samples { one_currency, purchase, sale, two_currencies }

fn parts(lines: [Entry], terms: Terms = one_currency) -> Text {
  found = split(lines, terms)
  "{found.difference} = {found.timing} late + {found.exchange} rates + {found.unexplained}"
}

test "books that agree have no difference, and books that don't have an unexplained one" {
  expect parts([sale("A", 100), purchase("A", 100)]) == "0.00 = 0.00 late + 0.00 rates + 0.00"
  expect parts([sale("A", 100), purchase("A", 99.99)]) == "0.01 = 0.00 late + 0.00 rates + 0.01"
}

test "what either side books next month is timing" {
  expect parts([sale("A", 100), purchase("A", 100, 33)])
    == "100.00 = 100.00 late + 0.00 rates + 0.00"
  expect parts([sale("A", 100, 33), purchase("A", 100)])
    == "-100.00 = -100.00 late + 0.00 rates + 0.00"
  expect parts([sale("A", -20), purchase("A", -20, 33)])
    == "-20.00 = -20.00 late + 0.00 rates + 0.00"
}

test "timing is no more than the gap, and no more than next month makes up" {
  expect parts([sale("A", 100), purchase("A", 90, 33)])
    == "100.00 = 90.00 late + 0.00 rates + 10.00"
  expect parts([sale("A", 100), purchase("A", 120, 33)])
    == "100.00 = 100.00 late + 0.00 rates + 0.00"
  expect parts([sale("A", 100), purchase("A", -5, 33)])
    == "100.00 = 0.00 late + 0.00 rates + 100.00"
}

test "next month's rent doesn't explain this month's" {
  rent = [sale("RENT", 100), sale("RENT", 100, 45), purchase("RENT", 100, 45)]
  expect parts(rent) == "100.00 = 0.00 late + 0.00 rates + 100.00"
}

test "rent that's always booked a month behind, under one reference, is unexplained" {
  last_month = [sale("RENT", 100, 0), purchase("RENT", 100, 2)]
  this_month = [sale("RENT", 100, 31), purchase("RENT", 100, 33)]
  expect parts(last_month[..] + this_month) == "100.00 = 0.00 late + 0.00 rates + 100.00"
}

test "a gap from an earlier month isn't timing again" {
  expect parts([sale("A", 100, -3), purchase("A", 100, 33)])
    == "100.00 = 0.00 late + 0.00 rates + 100.00"
}

test "a rate that moved explains its own part, and no more" {
  expect parts([sale("A", 900), purchase("A", 1000, worth: 900)], two_currencies)
    == "100.00 = 0.00 late + 100.00 rates + 0.00"
  expect parts([sale("A", 900), purchase("A", 500, worth: 450)], two_currencies)
    == "500.00 = 0.00 late + 50.00 rates + 450.00"
}

test "a purchase that's reversed at another rate leaves none of that rate's movement behind" {
  first = purchase("A", 1000, each(-5, 10), worth: 900)
  expect parts([purchase("A", -1000, 31, worth: -800), first, sale("A", 100)], two_currencies)
    == "100.00 = 0.00 late + 0.00 rates + 100.00"
}

test "what a reversal has left over goes at its own rate" {
  lines = [
    sale("A", 900),
    purchase("A", 1000, 10, worth: 900),
    purchase("A", -1200, 20, worth: -1020),
  ]
  expect parts(lines, two_currencies) == "1060.00 = 0.00 late + -10.00 rates + 1070.00"
}

test "a correction that's worked out at the day's rate leaves that rate's movement unexplained" {
  booked = [sale("A", 720), purchase("A", 1000, 10, worth: 900)]
  expect split(booked + [purchase("A", -200, 20, worth: -160)], two_currencies).is_agreed()
  expect parts(booked + [purchase("A", -225, 20, worth: -180)], two_currencies)
    == "100.00 = 0.00 late + 77.50 rates + 22.50"
}

test "a credit note is real within two lines' rounding, however many lines there are" {
  others = [sale("A", 900), sale("A", -80), purchase("A", 1000, 10, worth: 900)]
  off = each(-11, -10, 10, 11)
  credit = purchase("A", -100, 20, worth: samples.Books.units(-80_000 + off))
  expect split(others + [credit], two_currencies).is_agreed() == (off.abs() <= 10)
}

test "the seller's credit note serves for the earliest purchase that equals it" {
  lines = [
    sale("A", 900),
    sale("A", -80),
    purchase("A", 1000, 10, worth: 900),
    purchase("A", -160, 21, worth: -80),
    purchase("A", -100, 20, worth: -80),
  ]
  expect "{split(lines, two_currencies).unexplained}" == "144.00"
  expect split(lines + [sale("A", -80)], two_currencies).is_agreed()
}

test "credit notes that are a cent apart each find their own" {
  lines = [
    sale("A", 900),
    sale("A", -80),
    sale("A", -80.01),
    purchase("A", 1000, 10, worth: 900),
    purchase("A", -100.01, each(19, 21), worth: -80.008),
    purchase("A", -99.99, 20, worth: -79.992),
  ]
  expect split(lines, two_currencies).is_agreed()
}

test "a credit note whose own was nearer to an earlier purchase is taken for a reversal" {
  lines = [
    sale("A", 899.98),
    sale("A", -80.01),
    sale("A", -80.02),
    purchase("A", 1000, 10, worth: 899.999),
    purchase("A", -100, 20, worth: -80.019),
    purchase("A", -100, 21, worth: -80.03),
  ]
  expect "{split(lines, two_currencies).unexplained}" == "9.97"
}

test "a credit note that the seller only books next month is timing" {
  bought = [purchase("A", 1000, 10, worth: 900), purchase("A", -100, 20, worth: -80)]
  expect parts(bought[..] + [sale("A", 900), sale("A", -80, 33)], two_currencies)
    == "180.00 = 80.00 late + 100.00 rates + 0.00"
}

test "one difference can have all three parts" {
  lines = [sale("A", 900), purchase("A", 500, worth: 450), purchase("A", 500, 40, worth: 400)]
  expect parts(lines, two_currencies) == "500.00 = 400.00 late + 50.00 rates + 50.00"
}

test "a purchase with no sale is unexplained, whatever the rates did" {
  expect parts([purchase("A", 1000, worth: 900)], two_currencies)
    == "-800.00 = 0.00 late + 0.00 rates + -800.00"
}

test "rounding a conversion explains half a cent for each line, up to a hundred lines" {
  expect split([sale("A", 9), purchase("A", 10, worth: 8.99)], two_currencies).unexplained == 0
  expect split([sale("A", 9), purchase("A", 10, 33, worth: 8.99)], two_currencies).unexplained == 0
  expect split([sale("A", 9), purchase("A", 10, worth: 8.98)], two_currencies).unexplained == 2

  padding = List.filled(1000, purchase("A", 0))
  expect split(padding + [sale("A", 0.5)], two_currencies).unexplained == 0
  expect split(padding + [sale("A", 0.51)], two_currencies).unexplained == 51
}
