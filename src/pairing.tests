import ./samples { one_currency, purchase, sale, two_currencies }

// Describes each match by its rule and its lines' references.
fn paired(lines: [Entry], terms: Terms = one_currency) -> List<Text> {
  pair(lines, terms)
    .map(found => "{found.rule.name}: {found.lines.map(line => copy line.reference).join(" ")}")
}

test "lines with one reference are paired, however they're grouped and whatever their amounts" {
  lines = [sale("INV-1", 60), sale("INV-2", 5), sale("INV-1", 40), purchase("inv001", 90)]
  expect paired(lines) == ["reference: INV-1 INV-1 inv001", "unpaired: INV-2"]
}

test "either company can list several of the other's references on one line" {
  expect paired([sale("A", 1), sale("B", 2), sale("C", 7), purchase("A+B", 4)])
    == ["unpaired: C", "listed_references: A B A+B"]
  expect paired([sale("A;B", 4), purchase("B", 1), purchase("A", 2)])
    == ["listed_references: A;B B A"]
}

test "a line that lists two bills can't make their differences cancel" {
  lines = [
    sale("A", 100),
    purchase("A", 90),
    sale("B", 100),
    purchase("B", 110),
    purchase("A,B", 0),
  ]
  expect paired(lines) == ["reference: A A", "reference: B B", "unpaired: A,B"]
}

test "a reference counts for more than an amount" {
  expect paired([sale("A", 100), purchase("X", 100), purchase("A", 90)])
    == ["reference: A A", "unpaired: X"]
}

test "equal amounts are paired, nearest dates first, and up to 31 days apart" {
  expect paired([sale("A", 100, 2), sale("B", 100, 20), purchase("X", 100, 18)])
    == ["unpaired: A", "amount: B X"]
  expect paired([sale("A", 100, 1), purchase("X", 100, 32)]) == ["amount: A X"]
  expect paired([sale("A", 100, 1), purchase("X", 100, 33)]) == ["unpaired: A", "unpaired: X"]
  expect paired([sale("A", 100), purchase("X", each(100.01, -100))])
    == ["unpaired: A", "unpaired: X"]
}

test "amounts in two currencies are compared at their own dates' rates, allowing for rounding" {
  expect paired([sale("A", 90), purchase("X", 100, worth: 89.995)], two_currencies)
    == ["amount: A X"]
  expect paired([sale("A", 90), purchase("X", 90, worth: 81)], two_currencies).size == 2
}

test "a monthly fee is paired within its month, though next month's is nearer" {
  lines = [sale("JAN", 100, 1), purchase("X", 100, 31), sale("FEB", 100, 32)]
  expect paired(lines) == ["amount: JAN X", "unpaired: FEB"]
}

test "next month's purchase goes with next month's sale, and doesn't hide a missing one" {
  lines = [sale("JAN", 100, 20), sale("FEB", 100, 48), purchase("X", 100, 49)]
  expect paired(lines) == ["unpaired: JAN", "amount: FEB X"]
}

expect pair([], one_currency).is_empty()
