// choices_model.tests compares these rules with a plain model, and choices_scenes.tests tries them
// on the server.
import random
import ./pairing { Match, pair }
import ./pairing_samples {
  books_per_seed, choosing, drawn_books, drawn_day, drawn_name, ids_in, paired,
}
import ./samples { one_currency, purchase, sale, two_currencies }

test "either accountant, or both, can say which document a line goes with" {
  (bill, booked) = (sale("A", 100), purchase("X", 90))
  expect paired([choosing(bill, "x"), booked]) == ["reference: A X"]
  expect paired([bill, choosing(booked, "a")]) == ["reference: A X"]
  expect paired([choosing(bill, "X"), choosing(sale("B", 5), "X"), choosing(booked, "A")])
    == ["reference: A B X"]
}

test "a choice of the sister's document can't net off two differences" {
  reference = each("A,B", "ANYTHING")
  bought = [purchase("A", 90), purchase("B", 110)].map(line => choosing(line, reference))
  expect paired([sale("A", 100), sale("B", 100)] + bought) == ["reference: A A", "reference: B B"]
}

test "a choice doesn't count if a list or a sum would then pair several with several" {
  // The chosen sale has gone elsewhere, so X and Y mustn't be paired as one document.
  name = each("C", "A,B")
  lines = [
    choosing(sale(name, 7), "Z"),
    purchase("Z", 7),
    sale("A", 100),
    sale("B", 100),
    choosing(purchase("X", 150), name),
    choosing(purchase("Y", 50), name),
  ]
  expect paired(lines)
    == ["reference: {name} Z", "unpaired: A", "unpaired: B", "unpaired: X", "unpaired: Y"]
}

test "a purchase that chooses a sale that's paired elsewhere is paired as if it hadn't" {
  moved = [choosing(sale("C", 10), "Z"), purchase("Z", 10), choosing(purchase("X", 7000), "C")]
  expect paired(moved + [purchase("C", -7000)]) == ["reference: C Z", "unpaired: X", "unpaired: C"]
  expect paired(moved + [sale("X", 5)]) == ["reference: C Z", "reference: X X"]
  expect paired(moved + [sale("D", 7000)]) == ["reference: C Z", "amount: X D"]
}

test "a purchase's choice counts while any sale is under the reference that it names" {
  moved = [choosing(sale("C", 10), "Z"), purchase("Z", 10), choosing(purchase("X", 7), "C")]
  expect paired(moved + [sale("C", 5)]) == ["reference: C Z", "reference: X C"]
  expect paired(moved + [choosing(sale("D", 5), "C"), purchase("C", 1)])
    == ["reference: C Z", "reference: X D C"]
}

test "a sale's choice follows purchases that have all gone to one reference, but not to several" {
  books = [
    sale("A", 100),
    sale("B", 200),
    choosing(sale("C", 7), "X"),
    choosing(purchase("X", 90), "A"),
  ]
  expect paired(books + [choosing(purchase("X", 9), "A")]) == ["reference: A C X X", "unpaired: B"]
  expect paired(books + [choosing(purchase("X", 9), "B")])
    == ["reference: A X", "reference: B X", "unpaired: C"]
}

test "a sale's choice only goes by next month's purchases if none with that reference is booked" {
  books = [sale("A", 100), sale("B", 200), choosing(sale("C", 7), "X")]
  late = choosing(purchase("X", 9, 40), "B")
  expect paired(books[..] + [late]) == ["unpaired: A", "reference: B C X"]
  expect paired(books[..] + [late, choosing(purchase("X", 90, each(-5, 15)), "A")])
    == ["reference: A C X", "reference: B X"]
}

test "a sale joins a purchase whose own choice doesn't count, unless another has chosen that sale" {
  books = [
    choosing(sale("A", 100), "Z"),
    purchase("Z", 100),
    sale("B", 200),
    choosing(sale("C", 7), "X"),
    choosing(purchase("X", 90), "A"),
  ]
  expect paired(books + [choosing(purchase("X", 9), "B")])
    == ["reference: A Z", "reference: B X", "reference: C X"]
  expect paired(books + [choosing(purchase("X", 9), "C")])
    == ["reference: A Z", "unpaired: B", "reference: C X", "unpaired: X"]
}

test "lines that go back to their own references can stop other choices from counting" {
  lines = [
    sale("A", 1),
    purchase("A", 2),
    choosing(sale("B", 10), "A"),
    purchase("B", 20),
    choosing(sale("C", 100), "B"),
    choosing(purchase("Y", 200), "B"),
  ]
  expect paired(lines) == ["reference: A A B", "reference: B C Y"]
  expect paired(lines + [choosing(purchase("X", 5000), "A")])
    == ["reference: A A", "reference: B B", "unpaired: C", "unpaired: Y", "unpaired: X"]
}

test "a choice of a sale that's paired elsewhere doesn't count again when that sale comes back" {
  lines = [
    choosing(sale("C", 7), "Z"),
    choosing(sale("D", -3), "Z"),
    purchase("Z", 1),
    sale("A", 100),
    sale("B", 100),
    choosing(purchase("X", 150), "C"),
    choosing(purchase("Y", 50), "C"),
  ]
  expect paired(lines) == lines.map(line => "unpaired: {line.reference}")
  expect paired(lines[..6]) == lines[..6].map(line => "unpaired: {line.reference}")
}

// Each link's choices are barred once those of the link before it have been set aside. That leaves
// two matches for each link, and one more.
fn chain(links: Int) -> List<Entry> {
  var lines: List<Entry> = [sale("B0", 1)]
  for n in 0..links {
    lines.push(choosing(sale("B{n + 1}", 1), "B{n}"))
    lines.push(purchase("B{n}", 1))
    lines.push(choosing(purchase("X{n}", 5), "B{n}"))
  }

  lines
}

test "a long chain of choices, each barred by the one before, is followed to its end in time" {
  expect pair(chain(10_000), one_currency).size == 20_001
}

test "a choice of a sale that's paired elsewhere doesn't hold up a long chain" {
  others = [choosing(sale("C", 7), "Z"), purchase("Z", 7), choosing(purchase("Y", 9), "C")]
  expect pair(chain(10_000) + others, one_currency).size == 20_003
}

test "a choice of a reference that the sister doesn't have is no obstacle to the others" {
  lines = [choosing(sale("A", 10), "GONE"), choosing(sale("B", -2), "A"), purchase("A", 7)]
  expect paired(lines) == ["reference: A B A"]
}

test "a document's sign is that of its total in its own currency, and a total of 0 has none" {
  bought = [
    purchase("X", 100, worth: 90),
    purchase("Y", 50, worth: 40),
    purchase("Y", -50, worth: -45),
  ]
  lines = [sale("A", 90)] + bought.map(line => choosing(line, "A"))
  expect paired(lines, two_currencies) == ["reference: A X Y Y"]
}

// ## Drawn choices

fn references_of(found: Match, side: Side) -> Set<Text> {
  Set.of(found.lines.filter(line => line.side == side).map(line => references.key(line.reference)))
}

fn share_a_match(matches: [Match], one: Str, other: Str) -> Bool {
  matches.any(found => {
    [one, other].all(name => found.lines.any(line => line.reference == name))
  })
}

test "a bill and a credit note that I pair by hand never cancel, whatever else is in the books" (
  seed: Int,
) {
  var rng = random.new(seed)
  for _ in 0..books_per_seed {
    (side, chosen) = (Side.all[rng.below(2)], drawn_name(edit rng))
    (billed, credited) = (samples.Books(1 + rng.below(4)), samples.Books(1 + rng.below(4)))
    var mine: List<Entry> = [samples.entry(side, "BILL", billed, drawn_day(edit rng))]
    if rng.below(2) == 0 {
      mine.push(samples.entry(side, "CREDIT", -credited, drawn_day(edit rng)))
    } else {
      // Taking it back next month does nothing for this month's books.
      mine = [
        samples.entry(side, "BILL", billed),
        samples.entry(side, "CREDIT", -credited),
        samples.entry(side, "CREDIT", credited, 40),
      ]
    }

    var lines = drawn_books(edit rng) + mine.map(line => choosing(line, chosen))
    rng.shuffle(edit lines)
    expect not share_a_match(pair(lines, one_currency), "BILL", "CREDIT")
  }
}

test "no choices put several of my documents together with several of my sister's" (seed: Int) {
  var rng = random.new(seed)
  for _ in 0..books_per_seed {
    for found in pair(drawn_books(edit rng), one_currency) {
      expect Side.all.any(side => references_of(found, side).size <= 1)
    }
  }
}

test "no choices put several of my documents together where my sister has no line" (seed: Int) {
  var rng = random.new(seed)
  for _ in 0..books_per_seed {
    for found in pair(drawn_books(edit rng), one_currency) {
      (sold, bought) = (references_of(found, :sale).size, references_of(found, :purchase).size)
      expect min(sold, bought) > 0 or sold + bought == 1
    }
  }
}

// The ids in each match that has a line whose choice counts.
fn paired_by_hand(lines: [Entry]) -> List<List<Int>> {
  var choices = Choices(lines)
  choices.follow_chains(lines)
  var chosen = List<Int>()
  for at, line in lines {
    if choices.is_counted(at) { chosen.push(line.id) }
  }

  ids_in(pair(lines, one_currency))
    .filter(ids => ids.any(id => chosen.has(id)))
    .map(ids => ids.sorted())
    .sorted()
}

test "where a choice goes never depends on the order of the lines" (seed: Int) {
  var rng = random.new(seed)
  for _ in 0..books_per_seed {
    var lines = drawn_books(edit rng)
    expected = paired_by_hand(lines)
    rng.shuffle(edit lines)
    expect paired_by_hand(lines) == expected
  }
}

test "I can pair any number of bills, or of credit notes, with one document" (
  side: Side,
  amounts: List<u16>,
  is_credited: Bool,
  theirs: i16,
) {
  var mine = List<Entry>()
  for at, amount in amounts {
    signed = if is_credited { -Int(amount) } else { Int(amount) }
    mine.push(choosing(samples.entry(side, "B{at}", samples.Books(signed), at % 60), "X"))
  }

  lines = mine + [samples.entry(side.opposite(), "X", samples.Books(theirs))]
  expect pair(lines, one_currency).size == 1
}

test "a long chain is followed to its end in time, whatever other choices there are" (seed: Int) {
  var rng = random.new(seed)
  var lines = chain(8_000)
  for book in 1..=50 {
    for line in drawn_books(edit rng) {
      pair_with = line.pair_with.map(chosen => "{book} {chosen}")
      lines.push(Entry { ..copy line, id: book, reference: "{book} {line.reference}", pair_with })
    }
  }

  // Once all of its choices are set aside, each of its bills has the purchase of that name.
  matches = pair(lines, one_currency)
  expect matches.count(found => found.rule == :reference and found.lines[0].id == 0) == 8_000
}
