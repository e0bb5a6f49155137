// Helpers for scenes in November 2026. The group reports in euros, with a limit of 50, and everyone
// has submitted the month. US keeps dollars, JP keeps whole yen, and the rest keep euros.
import sql
import server/scenarios { Reply, TestClient }
import ./scenes {
  accountant_of, close_month, controller, is_refused, publish_rate, upload_all, with_rows,
}

pub const de = accountant_of("DE")
pub const fr = accountant_of("FR")
pub const us = accountant_of("US")
pub const jp = accountant_of("JP")

// Their ordinals aren't in order of code, so nor are their lines' ids.
const group: Sql = """
  insert into policy (currency, unexplained_limit) values ('EUR', 50);
  insert into company (code, name, currency, decimals, first_month, submitted_through, ordinal)
    select code, code, currency, decimals, '2026-11', '2026-11', ordinal
    from (values ('IT', 'EUR', 2, 1), ('US', 'USD', 2, 2), ('DE', 'EUR', 2, 3), ('FR', 'EUR', 2, 4),
      ('JP', 'JPY', 0, 5)) sister (code, currency, decimals, ordinal);
  insert into account (name, role, company, token_hash)
    select code, 'accountant', code, sha256(code::bytea) from company order by code
  """

const falling_dollar = ["USD 11-01 0.9", "USD 11-20 0.8", "USD 11-30 0.8"]

pub fn with_november(rates: [Str] = falling_dollar, scene: fn()) {
  with_rows(group, () => {
    for each in rates {
      [currency, day, rate] = each.words().list() else panic("it's a currency, a day and a rate")
      expect publish_rate(currency, "2026-{day}", rate).status() == 204
    }

    scene()
  })
}

// Each line is a reference and an amount, as in "INV-1 1000", and is dated 11-03. It may go on with
// another day, and then with a bill, as in "INV-1 1000 11-25 EUR 900". That text is also its
// number.
pub fn sell(seller: TestClient, buyer: TestClient, lines: [Str]) {
  rows = lines.map(line => row(line, "{buyer.name},sale"))
  upload_all(seller, rows)
}

pub fn buy(buyer: TestClient, seller: TestClient, lines: [Str]) {
  rows = lines.map(line => row(line, "{seller.name},purchase"))
  upload_all(buyer, rows)
}

fn row(line: Str, trade: Str) -> Text {
  start = "{line},{trade}"
  match line.words().list() {
    [reference, amount] => "{start},{reference},2026-11-03,{amount},,"
    [reference, amount, day] => "{start},{reference},2026-{day},{amount},,"
    [reference, amount, day, currency, billed] =>
      "{start},{reference},2026-{day},{amount},{currency},{billed}"
    else => panic("{line} isn't a line")
  }
}

// `pair` is two codes, as in "DE/FR". The controller reads it, unless another reader is given.
pub fn report(pair: Str, month: Str = "2026-11", reader: TestClient = controller()) -> Reply {
  reader.get("/months/{month}/pairs/{pair}")
}

// What counts against the limit for DE and FR, on which their report and the table have to agree.
pub fn gross(month: Str = "2026-11") -> Text {
  amount = report("DE/FR", month).text_at("gross_unexplained")
  expect controller().get("/months/{month}").text_at("pairs.0.gross_unexplained") == amount
  amount
}

// Describes each difference by its rule, its lines' numbers and what's unexplained.
pub fn differences(pair: Str) -> List<Text> {
  shown = report(pair)
  var all = List<Text>()
  for at in 0..shown.int_at("count") {
    path = "differences.{at}"
    numbers = List.filled_by(
      shown.int_at("{path}.lines.size"),
      line => shown.text_at("{path}.lines.{line}.number"),
    )
    (rule, unexplained) = (shown.text_at("{path}.paired_by"), shown.text_at("{path}.unexplained"))
    all.push("{rule}: {numbers.sorted().join(", ")}: {unexplained}")
  }

  all.sorted()
}

pub fn close(accountant: TestClient) -> Reply { close_month(accountant, "2026-11") }

pub fn both_close(one: TestClient, other: TestClient) -> Bool {
  [one, other].all(each => close(each).status() == 204)
}

pub fn both_are_over_limit(one: TestClient, other: TestClient) -> Bool {
  [one, other].all(each => is_refused(close(each), 409, "over_limit"))
}
