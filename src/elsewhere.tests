import keys
import random
import time { Date, YearMonth }
import server/scenarios { Reply }
import ./november { close, de, fr, report, us, with_november }
import ./scenes {
  adjust, choose, controller, figures, new_company, set_limit, upload_all, withdraw,
}

with scenarios
with Keys, keys.KeyChecks = scenes.server_keys()

// ## A plain model

// Each reference, and which of them are the same.
const spellings: List<(Text, Int)> = [
  ("INV-1", 1),
  ("inv001", 1),
  ("INV-2", 2),
  ("INV-1,INV-2", 3),
  ("inv2; inv1", 3),
]

fn meaning(reference: Str) -> Int? { spellings.first_where(each => each.0 == reference)?.1 }

// DE and FR keep euros, and US keeps dollars.
fn billed(line: Line) -> Text {
  if line.bill_currency is some(currency) and line.bill_amount is some(amount) {
    return "{currency} {amount}"
  }

  "{if line.company == "US" { "USD" } else { "EUR" }} {line.amount}"
}

fn expected_mark(line: Line, books: [Line]) -> Mark? {
  fitting = books.filter(other => {
    other.company == line.counterparty
      and other.side != line.side
      and other.counterparty != line.company
      and meaning(other.reference) == meaning(line.reference)
      and billed(other) == billed(line)
  })

  for distance in 0..=31 {
    for code in ["A-1", "FR", "IT"] {
      found = fitting.filter(other => {
        other.counterparty == code and time.days_between(line.date, other.date).abs() == distance
      })

      first = found.min_by(other => other.id) else continue
      return Mark { counterparty: first.counterparty, number: first.number }
    }
  }

  none
}

fn company(code: Code, currency: Currency) -> Company {
  Company {
    code,
    name: Text(code),
    currency,
    decimals: 2,
    first_month: YearMonth { year: 2026, month: 11 },
    submitted_through: none,
    closed_through: none,
  }
}

fn pick<T: Copy>(edit rng: random.Rng, items: [T]) -> T { items[rng.below(items.size)] }

fn draw_line(edit rng: random.Rng, id: Int, company: Code, counterparty: Code) -> Line {
  day = pick(edit rng, [-32, -31, -1, 0, 1, 31, 32, 63])
  has_bill = rng.below(3) > 0
  Line {
    id,
    company,
    number: "n{id}",
    counterparty,
    side: pick(edit rng, Side.all),
    reference: pick(edit rng, spellings).0,
    date: Date { year: 2026, month: 11, day: 3 }.plus_days(day) else panic("it's a date"),
    amount: pick<Amount>(edit rng, [900, 1000]),
    bill_currency: if has_bill { pick<Currency>(edit rng, ["EUR", "USD"]) } else { none },
    bill_amount: if has_bill { pick<Amount>(edit rng, [900, 899.999]) } else { none },
    added_by: 2,
    pair_with: pick<Text?>(edit rng, [none, "INV-1"]),
    reason: none,
  }
}

test "a search agrees with a plain model, in whatever order it's given the books" {
  var rng = random.new(each(0..20))
  mine = List.filled_by(60, id => draw_line(edit rng, id, "DE", "US"))
  var books = List<Line>()
  for id in 0..each(40, 600) {
    (owner, counterparty) = pick<(Code, Code)>(edit rng, [
      ("US", "DE"),
      ("US", "IT"),
      ("US", "FR"),
      ("US", "A-1"),
      ("FR", "IT"),
    ])
    books.push(draw_line(edit rng, id, owner, counterparty))
  }

  rng.shuffle(edit books)
  var search = Search(mine, company("DE", "EUR"), company("US", "USD"))
  for other in books { search.consider(other) }
  for line in mine { expect search.mark(line) == expected_mark(line, books) }
  expect mine.any(line => search.mark(line) is not none)
}

// ## Reports

const steady_dollar = ["USD 11-01 0.9", "USD 11-30 0.9"]

const s1: Str = "s1,US,sale,INV-1,2026-11-03,900"
const p1: Str = "p1,FR,purchase,inv001,2026-11-05,1000,EUR,900"

// DE bills US, and US books that as FR's.
fn with_slip(scene: fn()) {
  with_november(steady_dollar, () => {
    upload_all(de, [s1])
    upload_all(us, [p1])
    scene()
  })
}

// Describes a report's marks, as in "s1: FR p1".
fn marks_in(shown: Reply) -> Text {
  var all = List<Text>()
  for at in 0..shown.int_at("differences.size") {
    for index in 0..shown.int_at("differences.{at}.lines.size") {
      line = "differences.{at}.lines.{index}"
      if not shown.json_at(line).contains("booked_elsewhere") { continue }
      named =
        ["counterparty", "number"].map(field => shown.text_at("{line}.booked_elsewhere.{field}"))
      all.push("{shown.text_at("{line}.number")}: {named.join(" ")}")
    }
  }

  all.join(", ")
}

test "a bill that's booked with the wrong sister is marked, until that's put right" {
  with_slip(() => {
    shown = report("DE/US")
    expect shown.json_at("differences.0.lines.0.booked_elsewhere")
      == `{"counterparty":"FR","number":"p1"}`
    expect report("DE/US", reader: us).body == shown.body
    expect shown.text_at("unexplained") == "900.00" and shown.text_at("next.party") == "US"
    expect marks_in(report("FR/US")) == ""
    for path in ["/months/2026-11", "/lines"] {
      expect not controller().get(path).contains("booked_elsewhere")
    }

    // Nothing but the mark depends on that line.
    expect withdraw(us, ["p1"]).status() == 204
    expect report("DE/US").body
      == shown.body.replace(`,"booked_elsewhere":{"counterparty":"FR","number":"p1"}`, "")
    expect marks_in(report("DE/US")) == ""

    upload_all(us, [p1.replace("FR", "DE")])
    expect report("DE/US").text_at("gross_unexplained") == "0.00"
  })
}

test "a purchase is marked if the seller booked its sale to a third company" {
  with_november(steady_dollar, () => {
    upload_all(fr, ["f1,DE,purchase,INV-2,2026-11-03,400"])
    upload_all(de, ["s2,IT,sale,INV-2,2026-11-03,400"])
    expect marks_in(report("DE/FR", reader: de)) == "f1: IT s2"
  })
}

test "a mark doesn't need the reference's punctuation" {
  with_november(steady_dollar, () => {
    upload_all(de, ["s3,FR,sale,DE-INV-3,2026-11-03,400"])
    upload_all(fr, ["p1,IT,purchase,DEINV3,2026-11-03,400"])
    expect marks_in(report("DE/FR")) == "s3: IT p1"
  })
}

test "a mark needs the same bill and reference, the opposite side, and a date within 31 days" {
  (from, to, expected): (Str, Str, Str) = each(
    ("EUR,900", "EUR,899.99", ""),
    ("EUR,900", ",", ""),
    ("1000,EUR,900", "900,,", ""),
    ("inv001", "INV-2", ""),
    ("purchase", "sale", ""),
    ("11-05", "12-05", ""),
    ("11-05", "12-04", "s1: FR p1"),
  )

  with_november(steady_dollar, () => {
    upload_all(de, [s1])
    upload_all(us, [p1.replace(from, to)])
    expect marks_in(report("DE/US")) == expected
  })
}

test "of several lines, a mark names the nearest, then the first code, then the first uploaded" {
  (other, expected): (Str, Str) = each(
    ("p2,IT,purchase,inv001,2026-11-02", "s1: IT p2"),
    ("p2,IT,purchase,inv001,2026-11-01", "s1: FR p1"),
    ("p0,FR,purchase,inv001,2026-11-01", "s1: FR p1"),
  )

  with_slip(() => {
    upload_all(us, ["{other},1000,EUR,900"])
    expect marks_in(report("DE/US")) == expected
  })
}

test "a line that's paired has no mark, even if some of it is unexplained" {
  with_slip(() => {
    upload_all(us, ["p2,DE,purchase,INV-1,2026-11-05,500,EUR,450"])
    shown = report("DE/US")
    expect shown.text_at("differences.0.paired_by") == "reference"
    expect shown.text_at("unexplained") == "450.00" and marks_in(shown) == ""
  })
}

test "a bill that's canceled by a credit note has no mark" {
  with_slip(() => {
    upload_all(de, ["s2,US,sale,INV-1,2026-11-03,-900"])
    expect report("DE/US").int_at("count") == 1 and marks_in(report("DE/US")) == ""
  })
}

test "a frozen month has no marks, but a line that's carried from it has one" {
  with_slip(() => {
    set_limit("1000")
    before = report("DE/US")
    expect close(us).status() == 204
    expect figures(report("DE/US")) == figures(before) and marks_in(report("DE/US")) == ""
    expect marks_in(report("DE/US", "2026-12")) == "s1: FR p1"

    expect controller().post("/months/2026-11/reopen/US", "").status() == 204
    expect marks_in(report("DE/US")) == "s1: FR p1"
  })
}

test "a company gets no mark on its own line, since that would show it another pair's" {
  with_slip(() => {
    upload_all(us, ["s2,DE,sale,INV-2,2026-11-03,400"])
    upload_all(de, ["p2,IT,purchase,INV-2,2026-11-03,360,USD,400"])
    expect marks_in(report("DE/US")) == "s1: FR p1, s2: IT p2"
    expect marks_in(report("DE/US", reader: us)) == "s1: FR p1"
    expect marks_in(report("DE/US", reader: de)) == "s2: IT p2"
    expect marks_in(controller().get("/months/2026-11/pairs/US/DE?offset=1")) == "s2: IT p2"
  })
}

test "adjustments are marked and named, and one line can be named twice" {
  with_november(steady_dollar, () => {
    upload_all(de, [s1])
    expect adjust(de, "J1,US,sale,INV-1,2026-11-04,900,EUR,900").status() == 201
    expect adjust(us, "J2,IT,purchase,INV-1,2026-11-04,1000,EUR,900").status() == 201
    expect marks_in(report("DE/US")) == "s1: IT J2, J1: IT J2"
  })
}

test "a mark goes by the lines' own references, even if the one it names is paired by hand" {
  with_slip(() => {
    upload_all(fr, ["f1,US,sale,F-7,2026-11-05,900"])
    choose(us, ["p1"], "F-7")
    upload_all(us, ["p2,IT,purchase,PO-2,2026-11-03,1000,EUR,900"])
    choose(us, ["p2"], "INV-1")
    choose(de, ["s1"], "PO-2")
    expect report("FR/US").text_at("differences.0.paired_by") == "reference"
    expect marks_in(report("DE/US")) == "s1: FR p1"
  })
}

test "next month's line is marked too, by a later one with a company that joins later" {
  with_slip(() => {
    _ = new_company("PT", first_month: "2027-01")
    upload_all(de, ["s2,US,sale,INV-1,2026-12-31,12.5,USD,13.889"])
    upload_all(us, ["p2,PT,purchase,INV-1,2027-01-31,13.89"])
    expect marks_in(report("DE/US")) == "s1: FR p1"

    upload_all(de, ["s3,US,sale,INV-1,2026-12-31,12.5,USD,13.89"])
    expect marks_in(report("DE/US")) == "s1: FR p1, s3: PT p2"
  })
}

test "a mark can name a line that was settled in a closed month, up to 31 days before" {
  with_november(steady_dollar, () => {
    upload_all(us, [p1])
    upload_all(fr, ["f1,US,sale,INV-1,2026-11-05,900"])
    expect close(us).status() == 204
    (day, expected) = each(("06", "s1: FR p1"), ("07", ""))
    upload_all(de, [s1.replace("11-03", "12-{day}")])
    expect marks_in(report("DE/US", "2026-12")) == Str(expected)
  })
}

test "lines on the first and the last days of the calendar are marked" {
  date = Str(each("0001-01-01", "9999-12-31"))
  with_november(steady_dollar, () => {
    [a, b, _] = ["A", "B", "C"].map(code => new_company(code, first_month: "0001-01"))
      else panic("there are three")
    upload_all(a, ["s1,B,sale,INV-1,{date},900"])
    upload_all(b, ["p1,C,purchase,INV-1,{date},900"])
    expect marks_in(report("A/B", month: date.first_bytes(7))) == "s1: C p1"
  })
}
