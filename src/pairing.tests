import ./samples { purchase, sale }

// Describes each match by its rule and its lines' references.
fn paired(lines: [Entry]) -> List<Text> {
  pair(lines)
    .map(found => "{found.rule.name}: {found.lines.map(line => copy line.reference).join(" ")}")
}

test "lines with one reference are paired, however they're grouped and whatever their amounts" {
  lines = [sale("INV-1", 60), sale("INV-2", 5), sale("INV-1", 40), purchase("inv001", 90)]
  expect paired(lines) == ["reference: INV-1 INV-1 inv001", "unpaired: INV-2"]
}

test "either company can list several of the other's references on one line" {
  expect paired([sale("A", 1), sale("B", 2), sale("C", 7), purchase("A+B", 4)])
    == ["unpaired: C", "listed_references: A B A+B"]
  expect paired([sale("A;B", 4), purchase("B", 1), purchase("A", 2)])
    == ["listed_references: A;B B A"]
}

test "a line that lists two bills can't make their differences cancel" {
  lines = [
    sale("A", 100),
    purchase("A", 90),
    sale("B", 100),
    purchase("B", 110),
    purchase("A,B", 0),
  ]
  expect paired(lines) == ["reference: A A", "reference: B B", "unpaired: A,B"]
}

expect pair([]).is_empty()
