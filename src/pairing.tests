import random
import ./entries { Side }
import ./samples { billed, one_currency, purchase, sale, two_currencies }
import ./worth { Worth }

// Describes each match by its rule and its lines' references.
fn paired(lines: [Entry], terms: Terms = one_currency) -> List<Text> {
  pair(lines, terms)
    .map(found => "{found.rule.name}: {found.lines.map(line => copy line.reference).join(" ")}")
}

test "lines with one reference are paired, however they're grouped and whatever their amounts" {
  lines = [sale("INV-1", 60), sale("INV-2", 5), sale("INV-1", 40), purchase("inv001", 90)]
  expect paired(lines) == ["reference: INV-1 INV-1 inv001", "unpaired: INV-2"]
}

test "either company can list several of the other's references on one line" {
  expect paired([sale("A", 1), sale("B", 2), sale("C", 7), purchase("A+B", 4)])
    == ["unpaired: C", "listed_references: A B A+B"]
  expect paired([sale("A;B", 4), purchase("B", 1), purchase("A", 2)])
    == ["listed_references: A;B B A"]
}

test "a line that lists two bills can't make their differences cancel" {
  lines = [
    sale("A", 100),
    purchase("A", 90),
    sale("B", 100),
    purchase("B", 110),
    purchase("A,B", 0),
  ]
  expect paired(lines) == ["reference: A A", "reference: B B", "unpaired: A,B"]
}

test "next month's line only takes a bill away from a list if it's paired with it by hand" {
  (bill, credit) = (sale("A", 100), purchase("A", -10, 34))
  others = [sale("B", 200), purchase("A;B", 300)]
  expect paired(others[..] + [bill, credit]) == ["listed_references: B A;B A", "unpaired: A"]

  by_hand = each([choosing(bill, "A"), credit], [bill, choosing(credit, "A")])
  expect paired(others[..] + by_hand) == ["listed_references: B A;B", "reference: A A"]
}

test "what's left is paired with next month's references and lists, before any amounts" {
  expect paired([sale("A", 100), purchase("X", 100), purchase("A", 90, 34)])
    == ["reference: A A", "unpaired: X"]
  expect paired([sale("A", 1), sale("B", 2), purchase("A;B", 9, 34), purchase("A", 5, 35)])
    == ["reference: A A", "listed_references: B A;B"]
  expect paired([purchase("A;B", 9), sale("A", 1, 34), sale("B", 2, 34)])
    == ["listed_references: A;B A B"]
}

test "a list that has found a bill in this month also takes those that it names in the next" {
  expect paired([sale("A", 100), purchase("A;B", 300), sale("B", 200, 34)])
    == ["listed_references: A A;B B"]

  by_hand = [sale("A", 100), sale("B", 200, 34)].map(line => choosing(line, "A;B"))
  expect paired(by_hand + [purchase("A;B", 300)]) == ["reference: A B A;B"]
}

test "next month's bill goes to its own reference, or else to the list that has found a bill" {
  lines = [sale("A", 100), purchase("A;B", 300), sale("B", 200, 34)]
  expect paired(lines + [purchase("B", 200, 34)]) == ["listed_references: A A;B", "reference: B B"]

  rival: List<Entry> = [purchase("B;C", 200, each(10, 34))]
  expect paired(rival + lines) == ["unpaired: B;C", "listed_references: A A;B B"]
}

test "a reference counts for more than an amount" {
  expect paired([sale("A", 100), purchase("X", 100), purchase("A", 90)])
    == ["reference: A A", "unpaired: X"]
}

test "equal amounts are paired, nearest dates first, and up to 31 days apart" {
  expect paired([sale("A", 100, 2), sale("B", 100, 20), purchase("X", 100, 18)])
    == ["unpaired: A", "amount: B X"]
  expect paired([sale("A", 100, 1), purchase("X", 100, 32)]) == ["amount: A X"]
  expect paired([sale("A", 100, 1), purchase("X", 100, 33)]) == ["unpaired: A", "unpaired: X"]
  expect paired([sale("A", 100), purchase("X", each(100.01, -100))])
    == ["unpaired: A", "unpaired: X"]
}

test "amounts in two currencies are compared at their own dates' rates, allowing for rounding" {
  expect paired([sale("A", 90), purchase("X", 100, worth: 89.995)], two_currencies)
    == ["amount: A X"]
  expect paired([sale("A", 90), purchase("X", 90, worth: 81)], two_currencies).size == 2
}

test "a monthly fee is paired within its month, though next month's is nearer" {
  lines = [sale("JAN", 100, 1), purchase("X", 100, 31), sale("FEB", 100, 32)]
  expect paired(lines) == ["amount: JAN X", "unpaired: FEB"]
}

test "next month's purchase goes with next month's sale, and doesn't hide a missing one" {
  lines = [sale("JAN", 100, 20), sale("FEB", 100, 48), purchase("X", 100, 49)]
  expect paired(lines) == ["unpaired: JAN", "amount: FEB X"]
}

test "one line is paired with all that the other company has for a day, a week or a month" {
  // There are too many to search for a combination, and the 4th is a Monday.
  (days, other_day) = each((1, 5), (7, 11), (28, 0))
  var lines = List.filled_by(20, n => sale("S{n}", 10, 4 + n % days))
  lines.push(sale("OTHER", 7, other_day))
  lines.push(purchase("X", 200, 12))
  expect pair(lines, one_currency).map(found => (found.rule, found.lines.size))
    == [(:unpaired, 1), (:sum, 21)]
}

test "one line is paired with the only combination that adds up to it" {
  expect paired([sale("A", 10), sale("B", 77), sale("C", 20), purchase("X", 30)])
    == ["unpaired: B", "sum: A C X"]
  expect paired([sale("A", 30), purchase("X", 10), purchase("Y", 77), purchase("Z", 20)])
    == ["sum: A X Z", "unpaired: Y"]

  ambiguous = [sale("A", 10), sale("B", 20), sale("C", 5), sale("D", 25), purchase("X", 30)]
  expect paired(ambiguous).size == 5
}

// Tries every combination of two or more documents, each of which is its lines' amounts.
fn plain_combination(whole: Int, documents: [List<Int>], unit: Int) -> List<Int>? {
  var fitting = List<List<Int>>()
  for chosen in 0..1 << documents.size {
    among = List.filled_by(documents.size, at => at).filter(at => (chosen >> at) & 1 == 1)
    (total, lines) = (among.sum(at => documents[at].sum()), 1 + among.sum(at => documents[at].size))
    if among.size > 1 and 2 * (total - whole).abs() <= unit * min(lines, 100) {
      fitting.push(among)
    }
  }

  if fitting.size == 1 { fitting[0] } else { none }
}

test "a combination is paired just when a plain search finds no other" (seed: Int) {
  var rng = random.new(seed)
  for _ in 0..10 {
    (unit, sign) = ([0, 1, 10][rng.below(3)], [1, -1][rng.below(2)])
    spread = [5, 300, 100_000][rng.below(3)]
    documents = List.filled_by(rng.below(13), _ => {
      List.filled([1, 1, 2, 60][rng.below(4)] - 1, 0) + [sign * (1000 + rng.below(spread))]
    })

    // It's near a sum, and too large to be paired with one document.
    near = documents.sum(amounts => if rng.below(2) == 0 { amounts.sum().abs() } else { 0 })
    whole = sign * max(near + [0, 0, 1, -3, 20, -400][rng.below(6)], 1501 + spread)
    var lines: List<Entry> = [Entry { ..sale("WHOLE", samples.Books.units(whole), 31), id: -1 }]
    for id, amounts in documents {
      for amount in amounts {
        lines.push(Entry { ..purchase("P{id}", samples.Books.units(amount), 31), id })
      }
    }

    // This spoils the day's, the week's and the month's sums, and is too large to be a part.
    lines.push(purchase("LARGE", samples.Books.units(10 * whole), 31))
    found = pair(lines, Terms { ..one_currency, rounding_unit: unit })
      .first_where(each => each.rule == :sum)
      .map(each => Set.of(each.lines[1..].map(line => line.id)).keys())
    expect found == plain_combination(whole, documents, unit)
  }
}

test "opposite mistakes aren't swept into a sum" {
  expect paired([sale("A", 10), sale("B", 20), sale("C", 500), sale("D", -500), purchase("X", 30)])
    == ["unpaired: C", "unpaired: D", "sum: A B X"]
  expect paired([sale("A", 100), sale("B", 100), purchase("X", 90), purchase("Y", 110)]).size == 4
}

// ## Bill amounts

fn in_pounds(line: Entry, amount: samples.Books) -> Entry { billed(line, "GBP", amount) }

test "equal bills go before equal booked amounts, off rate or not" {
  (bill, booked) = (in_pounds(sale("A", 120), 100), purchase("X", 120))
  expect paired([bill, booked, billed(purchase("Y", 500, 25), "GBP", 100, each(false, true))])
    == ["amount: A Y", "unpaired: X"]
  expect paired([bill, booked]) == ["amount: A X"]
  expect paired([bill, booked, sale("B", 120, 1)]) == ["unpaired: A", "amount: X B"]
}

test "bills only agree exactly, and in one currency" {
  bill = in_pounds(sale("A", 120), 100)
  other = each(in_pounds(purchase("X", 121), 100.001), billed(purchase("X", 121), "CHF", 100))
  expect paired([bill, other], two_currencies).size == 2
  expect paired([bill, other, in_pounds(purchase("Y", 122), 100)]) == ["amount: A Y", "unpaired: X"]
}

test "only the lines that are being added have to be billed in one currency" {
  lines = [in_pounds(sale("A", 120), 100), in_pounds(purchase("X", 125), 100)]
  expect paired(lines + [billed(sale("A", 1), "CHF", 0)]).size == 2
  expect paired(lines + [billed(sale("A", 1, 40), "CHF", 1)]) == ["amount: A X A"]
}

test "each currency's bills have their own sums, for a day, a week, a month or a combination" {
  (count, days) = each((20, 1), (20, 7), (20, 28), (2, 1))
  var lines = List.filled_by(count, n => in_pounds(sale("S{n}", 12, 4 + n % days), 10))
  if count == 2 { lines.push(in_pounds(sale("LARGER", 90, 4), 75)) }
  lines.push(billed(sale("FRANCS", 11, 4), "CHF", 10))
  lines.push(in_pounds(purchase("X", 1, 12), samples.Books(10 * count)))
  expect pair(lines, one_currency)
      .filter(found => found.rule == :sum)
      .map(found => found.lines.size)
    == [count + 1]
}

test "a rule is tried on bills and then on booked amounts, before the next one" {
  lines = [
    in_pounds(sale("A", 12), 10),
    in_pounds(sale("B", 24), 20),
    in_pounds(purchase("X", 37), 30),
  ]
  expect paired(lines + [sale("C", 37)]) == ["unpaired: A", "unpaired: B", "amount: X C"]
  expect paired(lines + [sale("C", 1)]) == ["sum: A B X", "unpaired: C"]
}

test "a rule isn't tried twice where no foreign bill is left" {
  // X has two combinations until Y has taken one of its parts. Next month's Z is tried before X is
  // again.
  sales = [
    sale("A", 10, 1),
    sale("B", 20, 5),
    sale("C", 5, 12),
    sale("D", 25, 19),
    sale("E", 100, 26),
  ]
  lines = sales[..] + [purchase("X", 30), purchase("Y", 105), purchase("Z", 10, 32)]
  expected: List<Text> = ["amount: A Z", "unpaired: B", "unpaired: D", "unpaired: X", "sum: C E Y"]
  expect paired(lines) == expected
  expect paired(lines + [in_pounds(sale("P", 6), 5), purchase("P", 6)])
    == expected + ["reference: P P"]
}

// ## Choices

fn choosing(line: Entry, reference: Str) -> Entry {
  Entry { ..copy line, pair_with: Text(reference) }
}

test "either accountant, or both, can say which document a line goes with" {
  (bill, booked) = (sale("A", 100), purchase("X", 90))
  expect paired([choosing(bill, "x"), booked]) == ["reference: A X"]
  expect paired([bill, choosing(booked, "a")]) == ["reference: A X"]
  expect paired([choosing(bill, "X"), choosing(sale("B", 5), "X"), choosing(booked, "A")])
    == ["reference: A B X"]
}

test "a choice of the sister's document can't net off two differences" {
  reference = each("A,B", "ANYTHING")
  bought = [purchase("A", 90), purchase("B", 110)].map(line => choosing(line, reference))
  expect paired([sale("A", 100), sale("B", 100)] + bought) == ["reference: A A", "reference: B B"]
}

test "a choice doesn't count if a list or a sum would then pair several with several" {
  // The chosen sale has gone elsewhere, so X and Y mustn't be paired as one document.
  name = each("C", "A,B")
  lines = [
    choosing(sale(name, 7), "Z"),
    purchase("Z", 7),
    sale("A", 100),
    sale("B", 100),
    choosing(purchase("X", 150), name),
    choosing(purchase("Y", 50), name),
  ]
  expect paired(lines)
    == ["reference: {name} Z", "unpaired: A", "unpaired: B", "unpaired: X", "unpaired: Y"]
}

test "a purchase that chooses a sale that's paired elsewhere is paired as if it hadn't" {
  moved = [choosing(sale("C", 10), "Z"), purchase("Z", 10), choosing(purchase("X", 7000), "C")]
  expect paired(moved + [purchase("C", -7000)]) == ["reference: C Z", "unpaired: X", "unpaired: C"]
  expect paired(moved + [sale("X", 5)]) == ["reference: C Z", "reference: X X"]
  expect paired(moved + [sale("D", 7000)]) == ["reference: C Z", "amount: X D"]
}

test "a purchase's choice counts while any sale is under the reference that it names" {
  moved = [choosing(sale("C", 10), "Z"), purchase("Z", 10), choosing(purchase("X", 7), "C")]
  expect paired(moved + [sale("C", 5)]) == ["reference: C Z", "reference: X C"]
  expect paired(moved + [choosing(sale("D", 5), "C"), purchase("C", 1)])
    == ["reference: C Z", "reference: X D C"]
}

test "a sale's choice follows purchases that have all gone to one reference, but not to several" {
  books = [
    sale("A", 100),
    sale("B", 200),
    choosing(sale("C", 7), "X"),
    choosing(purchase("X", 90), "A"),
  ]
  expect paired(books + [choosing(purchase("X", 9), "A")]) == ["reference: A C X X", "unpaired: B"]
  expect paired(books + [choosing(purchase("X", 9), "B")])
    == ["reference: A X", "reference: B X", "unpaired: C"]
}

test "a sale's choice only goes by next month's purchases if none with that reference is booked" {
  books = [sale("A", 100), sale("B", 200), choosing(sale("C", 7), "X")]
  late = choosing(purchase("X", 9, 40), "B")
  expect paired(books[..] + [late]) == ["unpaired: A", "reference: B C X"]
  expect paired(books[..] + [late, choosing(purchase("X", 90, each(-5, 15)), "A")])
    == ["reference: A C X", "reference: B X"]
}

test "a sale joins a purchase whose own choice doesn't count, unless another has chosen that sale" {
  books = [
    choosing(sale("A", 100), "Z"),
    purchase("Z", 100),
    sale("B", 200),
    choosing(sale("C", 7), "X"),
    choosing(purchase("X", 90), "A"),
  ]
  expect paired(books + [choosing(purchase("X", 9), "B")])
    == ["reference: A Z", "reference: B X", "reference: C X"]
  expect paired(books + [choosing(purchase("X", 9), "C")])
    == ["reference: A Z", "unpaired: B", "reference: C X", "unpaired: X"]
}

test "lines that go back to their own references can stop other choices from counting" {
  lines = [
    sale("A", 1),
    purchase("A", 2),
    choosing(sale("B", 10), "A"),
    purchase("B", 20),
    choosing(sale("C", 100), "B"),
    choosing(purchase("Y", 200), "B"),
  ]
  expect paired(lines) == ["reference: A A B", "reference: B C Y"]
  expect paired(lines + [choosing(purchase("X", 5000), "A")])
    == ["reference: A A", "reference: B B", "unpaired: C", "unpaired: Y", "unpaired: X"]
}

test "a choice of a sale that's paired elsewhere doesn't count again when that sale comes back" {
  lines = [
    choosing(sale("C", 7), "Z"),
    choosing(sale("D", -3), "Z"),
    purchase("Z", 1),
    sale("A", 100),
    sale("B", 100),
    choosing(purchase("X", 150), "C"),
    choosing(purchase("Y", 50), "C"),
  ]
  expect paired(lines) == lines.map(line => "unpaired: {line.reference}")
  expect paired(lines[..6]) == lines[..6].map(line => "unpaired: {line.reference}")
}

// Each link's choices are barred once those of the link before it have been set aside. That leaves
// two matches for each link, and one more.
fn chain(links: Int) -> List<Entry> {
  var lines: List<Entry> = [sale("B0", 1)]
  for n in 0..links {
    lines.push(choosing(sale("B{n + 1}", 1), "B{n}"))
    lines.push(purchase("B{n}", 1))
    lines.push(choosing(purchase("X{n}", 5), "B{n}"))
  }

  lines
}

test "a long chain of choices, each barred by the one before, is followed to its end in time" {
  expect pair(chain(10_000), one_currency).size == 20_001
}

test "a choice of a sale that's paired elsewhere doesn't hold up a long chain" {
  others = [choosing(sale("C", 7), "Z"), purchase("Z", 7), choosing(purchase("Y", 9), "C")]
  expect pair(chain(10_000) + others, one_currency).size == 20_003
}

test "a choice of a reference that the sister doesn't have is no obstacle to the others" {
  lines = [choosing(sale("A", 10), "GONE"), choosing(sale("B", -2), "A"), purchase("A", 7)]
  expect paired(lines) == ["reference: A B A"]
}

test "a document's sign is that of its total in its own currency, and a total of 0 has none" {
  bought = [
    purchase("X", 100, worth: 90),
    purchase("Y", 50, worth: 40),
    purchase("Y", -50, worth: -45),
  ]
  lines = [sale("A", 90)] + bought.map(line => choosing(line, "A"))
  expect paired(lines, two_currencies) == ["reference: A X Y Y"]
}

// With so few values, generated lines often share a reference or an amount.
data Sketch { side: entries.Side, name: u8, amount: i8, day: u8 }

test "only like references or like amounts are paired, and never several with several" (
  sketches: List<Sketch>,
) {
  names = ["A", "B", "C", "D", "E", "F", "G", "A,B", "B,C"]
  lines = sketches.map(line => {
    samples.entry(line.side, names[line.name % 9], samples.Books(line.amount % 6), line.day % 60)
  })

  for found in pair(lines, one_currency) {
    (sales, purchases) = (
      found.lines.filter(line => line.side == :sale),
      found.lines.filter(line => line.side == :purchase),
    )
    sold = Set.of(sales.map(line => copy line.reference))
    bought = Set.of(purchases.map(line => copy line.reference))
    gap = sales.sum(line => line.amount) - purchases.sum(line => line.amount)
    late_gap = sales.sum(line => if line.is_booked() { 0 } else { line.amount })
      - purchases.sum(line => if line.is_booked() { 0 } else { line.amount })

    expect min(sold.size, bought.size) == if found.rule == :unpaired { 0 } else { 1 }
    expect match found.rule {
      :unpaired => sold.size + bought.size == 1
      :reference => sold == bought
      :listed_references => sold.any(a => bought.all(b => a.contains(b)))
        or bought.any(b => sold.all(a => b.contains(a)))
      :amount | :sum => gap == 0 or gap == late_gap
    }
  }
}

expect pair([], one_currency).is_empty()

// ## Drawn choices
// Books in which about half of the lines have a choice. There are few references and amounts, so
// choices often meet, name a line that has moved itself, or leave lines to be paired by amount.
fn drawn_books(edit rng: random.Rng) -> List<Entry> {
  var lines = List<Entry>()
  for id in 0..rng.below(16) {
    side = Side.all[rng.below(2)]
    amount = samples.Books(rng.below(7) - 2)
    line = Entry { ..samples.entry(side, drawn_name(edit rng), amount, drawn_day(edit rng)), id }
    lines.push(if rng.below(2) == 0 { choosing(line, drawn_name(edit rng)) } else { line })
  }

  lines
}

fn drawn_name(edit rng: random.Rng) -> Str {
  names = ["A", "a", "B", "C", "D", "E", "A,B", "C;D"]
  names[rng.below(names.size)]
}

// One that's carried forward, in this month, or in the next.
fn drawn_day(edit rng: random.Rng) -> Int { [-5, 15, 15, 16, 40][rng.below(5)] }

const books_per_seed = 200

fn references_of(found: Match, side: Side) -> Set<Text> {
  Set.of(found.lines.filter(line => line.side == side).map(line => references.key(line.reference)))
}

fn share_a_match(matches: [Match], one: Str, other: Str) -> Bool {
  matches.any(found => {
    [one, other].all(name => found.lines.any(line => line.reference == name))
  })
}

test "a bill and a credit note that I pair by hand never cancel, whatever else is in the books" (
  seed: Int,
) {
  var rng = random.new(seed)
  for _ in 0..books_per_seed {
    (side, chosen) = (Side.all[rng.below(2)], drawn_name(edit rng))
    (billed, credited) = (samples.Books(1 + rng.below(4)), samples.Books(1 + rng.below(4)))
    var mine: List<Entry> = [samples.entry(side, "BILL", billed, drawn_day(edit rng))]
    if rng.below(2) == 0 {
      mine.push(samples.entry(side, "CREDIT", -credited, drawn_day(edit rng)))
    } else {
      // Taking it back next month does nothing for this month's books.
      mine = [
        samples.entry(side, "BILL", billed),
        samples.entry(side, "CREDIT", -credited),
        samples.entry(side, "CREDIT", credited, 40),
      ]
    }

    var lines = drawn_books(edit rng) + mine.map(line => choosing(line, chosen))
    rng.shuffle(edit lines)
    expect not share_a_match(pair(lines, one_currency), "BILL", "CREDIT")
  }
}

test "no choices put several of my documents together with several of my sister's" (seed: Int) {
  var rng = random.new(seed)
  for _ in 0..books_per_seed {
    for found in pair(drawn_books(edit rng), one_currency) {
      expect Side.all.any(side => references_of(found, side).size <= 1)
    }
  }
}

test "no choices put several of my documents together where my sister has no line" (seed: Int) {
  var rng = random.new(seed)
  for _ in 0..books_per_seed {
    for found in pair(drawn_books(edit rng), one_currency) {
      (sold, bought) = (references_of(found, :sale).size, references_of(found, :purchase).size)
      expect min(sold, bought) > 0 or sold + bought == 1
    }
  }
}

// The ids in each match that has a line whose choice counts.
fn paired_by_hand(lines: [Entry]) -> List<List<Int>> {
  var choices = Choices(lines)
  choices.follow_chains(lines)
  var chosen = List<Int>()
  for at, line in lines {
    if choices.is_counted(at) { chosen.push(line.id) }
  }

  ids_in(pair(lines, one_currency))
    .filter(ids => ids.any(id => chosen.has(id)))
    .map(ids => ids.sorted())
    .sorted()
}

test "where a choice goes never depends on the order of the lines" (seed: Int) {
  var rng = random.new(seed)
  for _ in 0..books_per_seed {
    var lines = drawn_books(edit rng)
    expected = paired_by_hand(lines)
    rng.shuffle(edit lines)
    expect paired_by_hand(lines) == expected
  }
}

test "I can pair any number of bills, or of credit notes, with one document" (
  side: Side,
  amounts: List<u16>,
  is_credited: Bool,
  theirs: i16,
) {
  var mine = List<Entry>()
  for at, amount in amounts {
    signed = if is_credited { -Int(amount) } else { Int(amount) }
    mine.push(choosing(samples.entry(side, "B{at}", samples.Books(signed), at % 60), "X"))
  }

  lines = mine + [samples.entry(side.opposite(), "X", samples.Books(theirs))]
  expect pair(lines, one_currency).size == 1
}

test "a long chain is followed to its end in time, whatever other choices there are" (seed: Int) {
  var rng = random.new(seed)
  var lines = chain(8_000)
  for book in 1..=50 {
    for line in drawn_books(edit rng) {
      pair_with = line.pair_with.map(chosen => "{book} {chosen}")
      lines.push(Entry { ..copy line, id: book, reference: "{book} {line.reference}", pair_with })
    }
  }

  // Once all of its choices are set aside, each of its bills has the purchase of that name.
  matches = pair(lines, one_currency)
  expect matches.count(found => found.rule == :reference and found.lines[0].id == 0) == 8_000
}

test "next month's lines never change what references have paired in this month's books" (
  seed: Int,
) {
  var rng = random.new(seed)
  for _ in 0..books_per_seed {
    lines = drawn_books(edit rng)
      .map(line => Entry { ..copy line, pair_with: none })
      .sorted_by(line => line.date)
    later = pair(lines, one_currency).map(found => found.lines.filter(line => line.is_booked()))
    for found in pair(lines.filter(line => line.is_booked()), one_currency) {
      if found.rule is :reference | :listed_references { expect later.has(found.lines) }
    }
  }
}

// Each document has at most one booked line and one in next month, and a reference of its own.
fn drawn_documents(edit rng: random.Rng) -> List<Entry> {
  var lines = List<Entry>()
  for name in 0..rng.below(8) {
    side = Side.all[rng.below(2)]
    for day in [[-5, 15, 16][rng.below(3)], 40] {
      amount = rng.below(9) - 4
      if amount != 0 {
        lines.push(samples.entry(side, "D{name}", samples.Books(amount), day))
      }
    }
  }

  lines
}

test "amounts never set a bill against a credit note in the month's books" (seed: Int) {
  var rng = random.new(seed)
  for _ in 0..books_per_seed {
    for found in pair(drawn_documents(edit rng), one_currency) {
      for side in Side.all {
        booked = found.lines.filter(line => line.side == side and line.is_booked())
        expect booked.all(line => line.amount > 0) or booked.all(line => line.amount < 0)
      }
    }
  }
}

test "nor do bill amounts, in the books or in the bills" (seed: Int) {
  var rng = random.new(seed)
  for _ in 0..books_per_seed {
    // A document may have several booked lines, each at a rate of its own. Sales are booked in
    // millions, so that only bills can agree.
    lines = (drawn_documents(edit rng) + drawn_documents(edit rng)).map(line => {
      worth = line.amount * (1 + rng.below(4)) * if line.side == :sale { 1_000_000 } else { 1 }
      bill = entries.Bill { currency: "GBP", amount: line.amount, is_foreign: true }
      Entry {
        ..copy line,
        reference: "{line.side.name} {line.reference}",
        amount: worth,
        worth: Worth.of(worth),
        bill,
      }
    })

    for found in pair(lines, one_currency) {
      for side in Side.all {
        booked = found.lines.filter(line => line.side == side and line.is_booked())
        own = booked.group_by(line => copy line.reference).values()
        for totals in [
          own.map(each => each.sum(line => line.amount)),
          own.map(each => each.sum(line => line.bill.amount)),
        ] {
          expect totals.all(total => total >= 0) or totals.all(total => total <= 0)
        }
      }
    }
  }
}

// ## A plain model of which choices count
// It writes each choice in place of the line's reference, puts the lines under each chosen one
// together, and pairs the rest with no choices. Each line's id is its position.

// Returns the reference that a line's choice puts it under, if any.
fn destination(lines: [Entry], line: Entry) -> Text? {
  chosen = references.key(try line.pair_with)
  var named =
    lines.filter(other => other.side != line.side and references.key(other.reference) == chosen)
  if named.is_empty() { return none }
  if line.side == :purchase { return chosen }

  if named.any(other => other.period != :next_month) {
    named.retain(other => other.period != :next_month)
  }

  places = named.map(other => destination(lines, other) else copy chosen)
  if places.has(chosen) { return chosen }
  if places.all(place => place == places[0]) { places[0] } else { none }
}

fn with_choice_as_reference(lines: [Entry], line: Entry) -> Entry {
  Entry { ..copy line, reference: destination(lines, line) else line.reference, pair_with: none }
}

// Drops the choice of each purchase that would have no sale under the reference that it names.
fn without_strays(lines: [Entry]) -> List<Entry> {
  sold = lines
    .filter(line => line.side == :sale)
    .map(line => references.key(with_choice_as_reference(lines, line).reference))
  lines.map(line => {
    is_stray = line.side == :purchase
      and line.pair_with is some(chosen)
      and not sold.has(references.key(chosen))
    if is_stray { Entry { ..copy line, pair_with: none } } else { copy line }
  })
}

// Also drops the choice of each sale that has nowhere to go. A stray that has come back gives it
// somewhere, unless that would take it away from a purchase that has chosen it.
fn before_barring(lines: [Entry]) -> List<Entry> {
  kept = without_strays(lines)
  chosen = kept.filter(line => line.side == :purchase).filter_map(line => destination(kept, line))
  kept.map(line => {
    is_held = destination(lines, line) is none and chosen.has(references.key(line.reference))
    if is_held or destination(kept, line) is none {
      Entry { ..copy line, pair_with: none }
    } else {
      copy line
    }
  })
}

fn breaks_the_rule(lines: [Entry], ids: [Int]) -> Bool {
  var sides_with_several = 0
  for side in Side.all {
    own = ids.map(id => copy lines[id]).filter(line => line.side == side)
    names = Set.of(own.map(line => references.key(line.reference))).keys()
    if names.size >= 2 { sides_with_several += 1 }

    for counts_next_month in [true, false] {
      by_hand = own.filter(line => {
        destination(lines, line) is not none and (counts_next_month or line.period != :next_month)
      })

      totals = names.map(name => {
        by_hand.filter(line => references.key(line.reference) == name).sum(line => line.amount)
      })

      if totals.any(total => total > 0) and totals.any(total => total < 0) { return true }
    }
  }

  sides_with_several == 2
}

fn ids_in(matches: [Match]) -> List<List<Int>> {
  matches.map(found => found.lines.map(line => line.id))
}

fn with_every_choice(lines: [Entry]) -> List<List<Int>> {
  moved = lines.map(line => with_choice_as_reference(lines, line))
  var by_hand = List<List<Int>>(), rest = List<Entry>()
  for line in moved {
    together = moved
      .filter(other => references.key(other.reference) == references.key(line.reference))
      .map(other => other.id)
    if together.any(id => destination(lines, lines[id]) is not none) {
      _ = by_hand.push_unique(together)
    } else {
      rest.push(line)
    }
  }

  (by_hand + ids_in(pair(rest, one_currency))).sorted()
}

fn plainly_paired(take lines: List<Entry>) -> List<List<Int>> {
  matches = with_every_choice(lines)
  barred = matches.filter(ids => breaks_the_rule(lines, ids))
  if barred.is_empty() { return matches }
  for ids in barred {
    for id in ids { lines[id].pair_with = none }
  }

  plainly_paired(lines)
}

test "the choices that count are those that a plain model keeps" (seed: Int) {
  var rng = random.new(seed)
  for _ in 0..books_per_seed {
    lines = drawn_books(edit rng)
    expect ids_in(pair(lines, one_currency)).sorted() == plainly_paired(before_barring(lines))
  }
}
