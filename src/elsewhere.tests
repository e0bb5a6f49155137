import random
import time { YearMonth }

fn company(code: Code, currency: Currency) -> Company {
  Company {
    code,
    name: Text(code),
    currency,
    decimals: 2,
    first_month: YearMonth { year: 2026, month: 11 },
    submitted_through: none,
    closed_through: none,
  }
}

// ## A plain model

// Each reference, and which of them are the same.
const spellings: List<(Text, Int)> = [
  ("INV-1", 1),
  ("inv001", 1),
  ("INV-2", 2),
  ("INV-1,INV-2", 3),
  ("inv2; inv1", 3),
]

fn meaning(reference: Str) -> Int? { spellings.first_where(each => each.0 == reference)?.1 }

// DE and FR keep euros, and US keeps dollars.
fn billed(line: Line) -> Text {
  if line.bill_currency is some(currency) and line.bill_amount is some(amount) {
    return "{currency} {amount}"
  }

  "{if line.company == "US" { "USD" } else { "EUR" }} {line.amount}"
}

fn expected_mark(line: Line, books: [Line]) -> Mark? {
  fitting = books.filter(other => {
    other.company == line.counterparty
      and other.side != line.side
      and other.counterparty != line.company
      and meaning(other.reference) == meaning(line.reference)
      and billed(other) == billed(line)
  })

  for distance in 0..=31 {
    for code in ["A-1", "FR", "IT"] {
      found = fitting.filter(other => {
        other.counterparty == code and time.days_between(line.date, other.date).abs() == distance
      })

      first = found.min_by(other => other.id) else continue
      return Mark { counterparty: first.counterparty, number: first.number }
    }
  }

  none
}

fn pick<T: Copy>(edit rng: random.Rng, items: [T]) -> T { items[rng.below(items.size)] }

fn draw_line(edit rng: random.Rng, id: Int, company: Code, counterparty: Code) -> Line {
  day = pick(edit rng, [-32, -31, -1, 0, 1, 31, 32, 63])
  has_bill = rng.below(3) > 0
  Line {
    id,
    company,
    number: "n{id}",
    counterparty,
    side: pick(edit rng, Side.all),
    reference: pick(edit rng, spellings).0,
    date: Date { year: 2026, month: 11, day: 3 }.plus_days(day) else panic("it's a date"),
    amount: pick<Amount>(edit rng, [900, 1000]),
    bill_currency: if has_bill { pick<Currency>(edit rng, ["EUR", "USD"]) } else { none },
    bill_amount: if has_bill { pick<Amount>(edit rng, [900, 899.999]) } else { none },
    added_by: 2,
    pair_with: pick<Text?>(edit rng, [none, "INV-1"]),
    reason: none,
  }
}

test "a search agrees with a plain model, in whatever order it's given the books" {
  var rng = random.new(each(0..20))
  mine = List.filled_by(60, id => draw_line(edit rng, id, "DE", "US"))
  var books = List<Line>()
  for id in 0..each(40, 600) {
    (owner, counterparty) = pick<(Code, Code)>(edit rng, [
      ("US", "DE"),
      ("US", "IT"),
      ("US", "FR"),
      ("US", "A-1"),
      ("FR", "IT"),
    ])
    books.push(draw_line(edit rng, id, owner, counterparty))
  }

  rng.shuffle(edit books)
  var search = Search(mine, company("DE", "EUR"), company("US", "USD"))
  for other in books { search.consider(other) }
  for line in mine { expect search.mark(line) == expected_mark(line, books) }
  expect mine.any(line => search.mark(line) is not none)
}
