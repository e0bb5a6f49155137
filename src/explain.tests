import ./samples { one_currency, purchase, sale, two_currencies }

fn parts(lines: [Entry], terms: Terms = one_currency) -> Text {
  found = split(lines, terms)
  "{found.difference} = {found.timing} late + {found.exchange} rates + {found.unexplained}"
}

test "books that agree have no difference, and books that don't have an unexplained one" {
  expect parts([sale("A", 100), purchase("A", 100)]) == "0.00 = 0.00 late + 0.00 rates + 0.00"
  expect parts([sale("A", 100), purchase("A", 99.99)]) == "0.01 = 0.00 late + 0.00 rates + 0.01"
}

test "what either side books next month is timing" {
  expect parts([sale("A", 100), purchase("A", 100, 33)])
    == "100.00 = 100.00 late + 0.00 rates + 0.00"
  expect parts([sale("A", 100, 33), purchase("A", 100)])
    == "-100.00 = -100.00 late + 0.00 rates + 0.00"
  expect parts([sale("A", -20), purchase("A", -20, 33)])
    == "-20.00 = -20.00 late + 0.00 rates + 0.00"
}

test "timing is no more than the gap, and no more than next month makes up" {
  expect parts([sale("A", 100), purchase("A", 90, 33)])
    == "100.00 = 90.00 late + 0.00 rates + 10.00"
  expect parts([sale("A", 100), purchase("A", 120, 33)])
    == "100.00 = 100.00 late + 0.00 rates + 0.00"
  expect parts([sale("A", 100), purchase("A", -5, 33)])
    == "100.00 = 0.00 late + 0.00 rates + 100.00"
}

test "next month's rent doesn't explain this month's" {
  rent = [sale("RENT", 100), sale("RENT", 100, 45), purchase("RENT", 100, 45)]
  expect parts(rent) == "100.00 = 0.00 late + 0.00 rates + 100.00"
}

test "rent that's always booked a month behind, under one reference, is unexplained" {
  last_month = [sale("RENT", 100, 0), purchase("RENT", 100, 2)]
  this_month = [sale("RENT", 100, 31), purchase("RENT", 100, 33)]
  expect parts(last_month[..] + this_month) == "100.00 = 0.00 late + 0.00 rates + 100.00"
}

test "a gap from an earlier month isn't timing again" {
  expect parts([sale("A", 100, -3), purchase("A", 100, 33)])
    == "100.00 = 0.00 late + 0.00 rates + 100.00"
}

test "a rate that moved explains its own part, and no more" {
  expect parts([sale("A", 900), purchase("A", 1000, worth: 900)], two_currencies)
    == "100.00 = 0.00 late + 100.00 rates + 0.00"
  expect parts([sale("A", 900), purchase("A", 500, worth: 450)], two_currencies)
    == "500.00 = 0.00 late + 50.00 rates + 450.00"
}

// NOTES.md, question 11.
test "a purchase that's reversed at another rate leaves that rate's movement behind" {
  reversed = [purchase("A", 1000, 10, worth: 900), purchase("A", -1000, 31, worth: -800)]
  expect parts(reversed + [sale("A", 100)], two_currencies)
    == "100.00 = 0.00 late + 100.00 rates + 0.00"
}

test "one difference can have all three parts" {
  lines = [sale("A", 900), purchase("A", 500, worth: 450), purchase("A", 500, 40, worth: 400)]
  expect parts(lines, two_currencies) == "500.00 = 400.00 late + 50.00 rates + 50.00"
}

test "a purchase with no sale is unexplained, whatever the rates did" {
  expect parts([purchase("A", 1000, worth: 900)], two_currencies)
    == "-800.00 = 0.00 late + 0.00 rates + -800.00"
}

test "rounding a conversion explains half a cent for each line, up to a hundred lines" {
  expect split([sale("A", 9), purchase("A", 10, worth: 8.99)], two_currencies).unexplained == 0
  expect split([sale("A", 9), purchase("A", 10, 33, worth: 8.99)], two_currencies).unexplained == 0
  expect split([sale("A", 9), purchase("A", 10, worth: 8.98)], two_currencies).unexplained == 2

  padding = List.filled(1000, purchase("A", 0))
  expect split(padding + [sale("A", 0.5)], two_currencies).unexplained == 0
  expect split(padding + [sale("A", 0.51)], two_currencies).unexplained == 51
}
