import random
import ./entries { Entry }
import ./pairing
import ./pairing_samples { books_per_seed, paired }
import ./samples { billed, one_currency, purchase, sale, two_currencies }

test "equal amounts are paired, nearest dates first, and up to 31 days apart" {
  expect paired([sale("A", 100, 2), sale("B", 100, 20), purchase("X", 100, 18)])
    == ["unpaired: A", "amount: B X"]
  expect paired([sale("A", 100, 1), purchase("X", 100, 32)]) == ["amount: A X"]
  expect paired([sale("A", 100, 1), purchase("X", 100, 33)]) == ["unpaired: A", "unpaired: X"]
  expect paired([sale("A", 100), purchase("X", each(100.01, -100))])
    == ["unpaired: A", "unpaired: X"]
}

test "amounts in two currencies are compared at their own dates' rates, allowing for rounding" {
  expect paired([sale("A", 90), purchase("X", 100, worth: 89.995)], two_currencies)
    == ["amount: A X"]
  expect paired([sale("A", 90), purchase("X", 90, worth: 81)], two_currencies).size == 2
}

test "a monthly fee is paired within its month, though next month's is nearer" {
  lines = [sale("JAN", 100, 1), purchase("X", 100, 31), sale("FEB", 100, 32)]
  expect paired(lines) == ["amount: JAN X", "unpaired: FEB"]
}

test "next month's purchase goes with next month's sale, and doesn't hide a missing one" {
  lines = [sale("JAN", 100, 20), sale("FEB", 100, 48), purchase("X", 100, 49)]
  expect paired(lines) == ["unpaired: JAN", "amount: FEB X"]
}

test "one line is paired with all that the other company has for a day, a week or a month" {
  // There are too many to search for a combination, and the 4th is a Monday.
  (days, other_day) = each((1, 5), (7, 11), (28, 0))
  var lines = List.filled_by(20, n => sale("S{n}", 10, 4 + n % days))
  lines.push(sale("OTHER", 7, other_day))
  lines.push(purchase("X", 200, 12))
  expect pairing.pair(lines, one_currency).map(found => (found.rule, found.lines.size))
    == [(:unpaired, 1), (:sum, 21)]
}

test "one line is paired with the only combination that adds up to it" {
  expect paired([sale("A", 10), sale("B", 77), sale("C", 20), purchase("X", 30)])
    == ["unpaired: B", "sum: A C X"]
  expect paired([sale("A", 30), purchase("X", 10), purchase("Y", 77), purchase("Z", 20)])
    == ["sum: A X Z", "unpaired: Y"]

  ambiguous = [sale("A", 10), sale("B", 20), sale("C", 5), sale("D", 25), purchase("X", 30)]
  expect paired(ambiguous).size == 5
}

// Tries every combination of two or more documents, each of which is its lines' amounts.
fn plain_combination(whole: Int, documents: [List<Int>], unit: Int) -> List<Int>? {
  var fitting = List<List<Int>>()
  for chosen in 0..1 << documents.size {
    among = List.filled_by(documents.size, at => at).filter(at => (chosen >> at) & 1 == 1)
    (total, lines) = (among.sum(at => documents[at].sum()), 1 + among.sum(at => documents[at].size))
    if among.size > 1 and 2 * (total - whole).abs() <= unit * min(lines, 100) {
      fitting.push(among)
    }
  }

  if fitting.size == 1 { fitting[0] } else { none }
}

test "a combination is paired just when a plain search finds no other" (seed: Int) {
  var rng = random.new(seed)
  for _ in 0..10 {
    (unit, sign) = ([0, 1, 10][rng.below(3)], [1, -1][rng.below(2)])
    spread = [5, 300, 100_000][rng.below(3)]
    documents = List.filled_by(rng.below(13), _ => {
      List.filled([1, 1, 2, 60][rng.below(4)] - 1, 0) + [sign * (1000 + rng.below(spread))]
    })

    // It's near a sum, and too large to be paired with one document.
    near = documents.sum(amounts => if rng.below(2) == 0 { amounts.sum().abs() } else { 0 })
    whole = sign * max(near + [0, 0, 1, -3, 20, -400][rng.below(6)], 1501 + spread)
    var lines: List<Entry> = [Entry { ..sale("WHOLE", samples.Books.units(whole), 31), id: -1 }]
    for id, amounts in documents {
      for amount in amounts {
        lines.push(Entry { ..purchase("P{id}", samples.Books.units(amount), 31), id })
      }
    }

    // This spoils the day's, the week's and the month's sums, and is too large to be a candidate.
    lines.push(purchase("LARGE", samples.Books.units(10 * whole), 31))
    found = pairing.pair(lines, Terms { ..one_currency, rounding_unit: unit })
      .first_where(each => each.rule == :sum)
      .map(each => Set.of(each.lines[1..].map(line => line.id)).keys())
    expect found == plain_combination(whole, documents, unit)
  }
}

test "opposite mistakes aren't swept into a sum" {
  expect paired([sale("A", 10), sale("B", 20), sale("C", 500), sale("D", -500), purchase("X", 30)])
    == ["unpaired: C", "unpaired: D", "sum: A B X"]
  expect paired([sale("A", 100), sale("B", 100), purchase("X", 90), purchase("Y", 110)]).size == 4
}

// ## Bill amounts

fn in_pounds(line: Entry, amount: samples.Books) -> Entry { billed(line, "GBP", amount) }

test "equal bills go before equal booked amounts, off rate or not" {
  (bill, booked) = (in_pounds(sale("A", 120), 100), purchase("X", 120))
  expect paired([bill, booked, billed(purchase("Y", 500, 25), "GBP", 100, each(false, true))])
    == ["amount: A Y", "unpaired: X"]
  expect paired([bill, booked]) == ["amount: A X"]
  expect paired([bill, booked, sale("B", 120, 1)]) == ["unpaired: A", "amount: X B"]
}

test "bills only agree exactly, and in one currency" {
  bill = in_pounds(sale("A", 120), 100)
  other = each(in_pounds(purchase("X", 121), 100.001), billed(purchase("X", 121), "CHF", 100))
  expect paired([bill, other], two_currencies).size == 2
  expect paired([bill, other, in_pounds(purchase("Y", 122), 100)]) == ["amount: A Y", "unpaired: X"]
}

test "only the lines that are being added have to be billed in one currency" {
  lines = [in_pounds(sale("A", 120), 100), in_pounds(purchase("X", 125), 100)]
  expect paired(lines + [billed(sale("A", 1), "CHF", 0)]).size == 2
  expect paired(lines + [billed(sale("A", 1, 40), "CHF", 1)]) == ["amount: A X A"]
}

test "each currency's bills have their own sums, for a day, a week, a month or a combination" {
  (count, days) = each((20, 1), (20, 7), (20, 28), (2, 1))
  var lines = List.filled_by(count, n => in_pounds(sale("S{n}", 12, 4 + n % days), 10))
  if count == 2 { lines.push(in_pounds(sale("LARGER", 90, 4), 75)) }
  lines.push(billed(sale("FRANCS", 11, 4), "CHF", 10))
  lines.push(in_pounds(purchase("X", 1, 12), samples.Books(10 * count)))
  expect pairing.pair(lines, one_currency)
      .filter(found => found.rule == :sum)
      .map(found => found.lines.size)
    == [count + 1]
}

test "a rule is tried on bills and then on booked amounts, before the next one" {
  lines = [
    in_pounds(sale("A", 12), 10),
    in_pounds(sale("B", 24), 20),
    in_pounds(purchase("X", 37), 30),
  ]
  expect paired(lines + [sale("C", 37)]) == ["unpaired: A", "unpaired: B", "amount: X C"]
  expect paired(lines + [sale("C", 1)]) == ["sum: A B X", "unpaired: C"]
}

test "a rule isn't tried twice where no foreign bill is left" {
  // X has two combinations until Y has taken one of its candidates. Next month's Z is tried before
  // X is again.
  sales = [
    sale("A", 10, 1),
    sale("B", 20, 5),
    sale("C", 5, 12),
    sale("D", 25, 19),
    sale("E", 100, 26),
  ]
  lines = sales[..] + [purchase("X", 30), purchase("Y", 105), purchase("Z", 10, 32)]
  expected: List<Text> = ["amount: A Z", "unpaired: B", "unpaired: D", "unpaired: X", "sum: C E Y"]
  expect paired(lines) == expected
  expect paired(lines + [in_pounds(sale("P", 6), 5), purchase("P", 6)])
    == expected + ["reference: P P"]
}

// ## Drawn books

// Each document has at most one booked line and one in next month, and a reference of its own.
fn drawn_documents(edit rng: random.Rng) -> List<Entry> {
  var lines = List<Entry>()
  for name in 0..rng.below(8) {
    side = Side.all[rng.below(2)]
    for day in [[-5, 15, 16][rng.below(3)], 40] {
      amount = rng.below(9) - 4
      if amount != 0 {
        lines.push(samples.entry(side, "D{name}", samples.Books(amount), day))
      }
    }
  }

  lines
}

test "amounts never set a bill against a credit note in the month's books" (seed: Int) {
  var rng = random.new(seed)
  for _ in 0..books_per_seed {
    for found in pairing.pair(drawn_documents(edit rng), one_currency) {
      for side in Side.all {
        booked = found.lines.filter(line => line.side == side and line.is_booked())
        expect booked.all(line => line.amount > 0) or booked.all(line => line.amount < 0)
      }
    }
  }
}

test "nor do bill amounts, in the books or in the bills" (seed: Int) {
  var rng = random.new(seed)
  for _ in 0..books_per_seed {
    // A document may have several booked lines, each at a rate of its own. Sales are booked in
    // millions, so that only bills can agree.
    lines = (drawn_documents(edit rng) + drawn_documents(edit rng)).map(line => {
      worth = line.amount * (1 + rng.below(4)) * if line.side == :sale { 1_000_000 } else { 1 }
      bill = entries.Bill { currency: "GBP", amount: line.amount, is_foreign: true }
      Entry {
        ..copy line,
        reference: "{line.side.name} {line.reference}",
        amount: worth,
        worth: Worth.of(worth),
        bill,
      }
    })

    for found in pairing.pair(lines, one_currency) {
      for side in Side.all {
        booked = found.lines.filter(line => line.side == side and line.is_booked())
        own = booked.group_by(line => copy line.reference).values()
        for totals in [
          own.map(each => each.sum(line => line.amount)),
          own.map(each => each.sum(line => line.bill.amount)),
        ] {
          expect totals.all(total => total >= 0) or totals.all(total => total <= 0)
        }
      }
    }
  }
}
