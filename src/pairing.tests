import random
import ./pairing_samples { books_per_seed, choosing, drawn_books, paired }
import ./samples { one_currency, purchase, sale }

test "lines with one reference are paired, however they're grouped and whatever their amounts" {
  lines = [sale("INV-1", 60), sale("INV-2", 5), sale("INV-1", 40), purchase("inv001", 90)]
  expect paired(lines) == ["reference: INV-1 INV-1 inv001", "unpaired: INV-2"]
}

test "either company can list several of the other's references on one line" {
  expect paired([sale("A", 1), sale("B", 2), sale("C", 7), purchase("A+B", 4)])
    == ["unpaired: C", "listed_references: A B A+B"]
  expect paired([sale("A;B", 4), purchase("B", 1), purchase("A", 2)])
    == ["listed_references: A;B B A"]
}

test "a line that lists two bills can't make their differences cancel" {
  lines = [
    sale("A", 100),
    purchase("A", 90),
    sale("B", 100),
    purchase("B", 110),
    purchase("A,B", 0),
  ]
  expect paired(lines) == ["reference: A A", "reference: B B", "unpaired: A,B"]
}

test "next month's line only takes a bill away from a list if it's paired with it by hand" {
  (bill, credit) = (sale("A", 100), purchase("A", -10, 34))
  others = [sale("B", 200), purchase("A;B", 300)]
  expect paired(others[..] + [bill, credit]) == ["listed_references: B A;B A", "unpaired: A"]

  by_hand = each([choosing(bill, "A"), credit], [bill, choosing(credit, "A")])
  expect paired(others[..] + by_hand) == ["listed_references: B A;B", "reference: A A"]
}

test "what's left is paired with next month's references and lists, before any amounts" {
  expect paired([sale("A", 100), purchase("X", 100), purchase("A", 90, 34)])
    == ["reference: A A", "unpaired: X"]
  expect paired([sale("A", 1), sale("B", 2), purchase("A;B", 9, 34), purchase("A", 5, 35)])
    == ["reference: A A", "listed_references: B A;B"]
  expect paired([purchase("A;B", 9), sale("A", 1, 34), sale("B", 2, 34)])
    == ["listed_references: A;B A B"]
}

test "a list that has found a bill in this month also takes those that it names in the next" {
  expect paired([sale("A", 100), purchase("A;B", 300), sale("B", 200, 34)])
    == ["listed_references: A A;B B"]

  by_hand = [sale("A", 100), sale("B", 200, 34)].map(line => choosing(line, "A;B"))
  expect paired(by_hand + [purchase("A;B", 300)]) == ["reference: A B A;B"]
}

test "next month's bill goes to its own reference, or else to the list that has found a bill" {
  lines = [sale("A", 100), purchase("A;B", 300), sale("B", 200, 34)]
  expect paired(lines + [purchase("B", 200, 34)]) == ["listed_references: A A;B", "reference: B B"]

  rival: List<Entry> = [purchase("B;C", 200, each(10, 34))]
  expect paired(rival + lines) == ["unpaired: B;C", "listed_references: A A;B B"]
}

test "a reference counts for more than an amount" {
  expect paired([sale("A", 100), purchase("X", 100), purchase("A", 90)])
    == ["reference: A A", "unpaired: X"]
}

// With so few values, generated lines often share a reference or an amount.
data Sketch { side: entries.Side, name: u8, amount: i8, day: u8 }

test "only like references or like amounts are paired, and never several with several" (
  sketches: List<Sketch>,
) {
  names = ["A", "B", "C", "D", "E", "F", "G", "A,B", "B,C"]
  lines = sketches.map(line => {
    samples.entry(line.side, names[line.name % 9], samples.Books(line.amount % 6), line.day % 60)
  })

  for found in pair(lines, one_currency) {
    (sales, purchases) = (
      found.lines.filter(line => line.side == :sale),
      found.lines.filter(line => line.side == :purchase),
    )
    sold = Set.of(sales.map(line => copy line.reference))
    bought = Set.of(purchases.map(line => copy line.reference))
    gap = sales.sum(line => line.amount) - purchases.sum(line => line.amount)
    late_gap = sales.sum(line => if line.is_booked() { 0 } else { line.amount })
      - purchases.sum(line => if line.is_booked() { 0 } else { line.amount })

    expect min(sold.size, bought.size) == if found.rule == :unpaired { 0 } else { 1 }
    expect match found.rule {
      :unpaired => sold.size + bought.size == 1
      :reference => sold == bought
      :listed_references => sold.any(a => bought.all(b => a.contains(b)))
        or bought.any(b => sold.all(a => b.contains(a)))
      :amount | :sum => gap == 0 or gap == late_gap
    }
  }
}

expect pair([], one_currency).is_empty()

test "next month's lines never change what references have paired in this month's books" (
  seed: Int,
) {
  var rng = random.new(seed)
  for _ in 0..books_per_seed {
    lines = drawn_books(edit rng)
      .map(line => Entry { ..copy line, pair_with: none })
      .sorted_by(line => line.date)
    later = pair(lines, one_currency).map(found => found.lines.filter(line => line.is_booked()))
    for found in pair(lines.filter(line => line.is_booked()), one_currency) {
      if found.rule is :reference | :listed_references { expect later.has(found.lines) }
    }
  }
}
