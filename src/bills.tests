import keys
import sql
import server/db { Schema }
import server/scenarios { Reply, TestClient }
import server/test_db
import ./database
import ./main as server
import ./scenes {
  close_month, controller, figures, is_refused, new_company, next_up, publish_rate, send,
  set_tolerance, submit_all, with_group,
}

with scenarios
with Keys, keys.KeyChecks = scenes.server_keys()

test "a line may be off by the tolerance and one smallest unit, either way, and no more" {
  (sign, way, unit) = (each(1, -1), each(1, -1), each(1, 10, 1000))
  (tolerance, allowed): (Tolerance, Int) = each((0, 0), (0.01, 100), (5, 50_000), (25, 250_000))
  for beyond in [0, 1] {
    amount = sign * (1_000_000 + way * (allowed + unit + beyond))
    expect is_off_rate(amount, sign * 900_000, Conversion { to: 0.9 }, unit, tolerance)
      == (beyond == 1)
  }
}

test "the largest bill at the most extreme rates doesn't overflow" {
  largest = 10.pow(15)
  to_books =
    each(Conversion { from: 100_000, to: 0.0000001 }, Conversion { from: 0.0000001, to: 100_000 })
  expect is_off_rate(largest, largest, to_books, 1000, 25)
}

// ## Whole months

const november: Str = "2026-11"

// Runs a scene with DE, FR and US, who have all submitted November. The pound has no closing rate.
fn with_november(scene: fn(TestClient, TestClient, TestClient)) {
  with_group(() => {
    (de, fr) = (new_company("DE", "EUR", november), new_company("FR", "EUR", november))
    us = new_company("US", "USD", november)
    for (currency, day, rate) in [
      ("USD", "01", "0.9"),
      ("USD", "10", "0.88"),
      ("USD", "30", "0.85"),
      ("GBP", "01", "1.2"),
    ] {
      expect publish_rate(currency, "{november}-{day}", rate).status() == 204
    }

    submit_all([de, fr, us], november)
    scene(de, fr, us)
  })
}

// Each line is a day of 2026, an amount and the bill's cells, as in "11-03,1000,EUR,900".
fn book(accountant: TestClient, trade: Str, line: Str, reference: Str) {
  number = accountant.get("/lines").int_at("items.size")
  expect send(accountant, ["{number},{trade},{reference},2026-{line}"]).int_at("added") == 1
}

fn sell(de: TestClient, buyer: TestClient, line: Str, reference: Str = "INV-1") {
  book(de, "{buyer.name},sale", line, reference)
}

fn buy(buyer: TestClient, line: Str, reference: Str = "INV-1") {
  book(buyer, "DE,purchase", line, reference)
}

fn report(buyer: TestClient, month: Str = november) -> Reply {
  buyer.get("/months/{month}/pairs/DE/{buyer.name}")
}

fn next_party(buyer: TestClient) -> Text { report(buyer).text_at("next.party") }

// The company of each line that's marked, in the first difference.
fn off_rate(buyer: TestClient) -> List<Text> {
  shown = report(buyer)
  var companies = List<Text>()
  for at in 0..shown.int_at("differences.0.lines.size") {
    line = "differences.0.lines.{at}"
    if not shown.json_at(line).contains("off_rate") { continue }
    expect shown.json_at("{line}.off_rate") == "true"
    companies.push(shown.text_at("{line}.company"))
  }

  companies
}

test "a line that's off rate is marked, and an open month follows the tolerance at once" {
  with_november((de, _, us) => {
    sell(de, us, "11-03,900,,")
    buy(us, "11-03,1050.02,EUR,900")
    expect off_rate(us) == ["US"] and not us.get("/lines").contains("off_rate")
    expect figures(report(us)) == "7.48 = 0.00 late + 52.50 rates + -45.02"
    expect set_tolerance("5.01").status() == 204 and off_rate(us).is_empty()

    expect set_tolerance("5").status() == 204 and close_month(us, november).status() == 204
    expect set_tolerance("25").status() == 204 and off_rate(us) == ["US"]
    expect not report(us, "2026-12").contains("off_rate")
  })
}

test "the seller acts first if it alone has a line that's off rate, until someone answers" {
  with_november((de, _, us) => {
    sell(de, us, "11-03,89500,USD,10000")
    expect next_party(us) == "DE"
    buy(us, "11-12,10000,,")
    expect figures(report(us)) == "81000.00 = 0.00 late + 300.00 rates + 80700.00"
    expect off_rate(us) == ["DE"] and next_party(us) == "DE"

    path = "/months/{november}/pairs/DE/US/answers/{report(us).text_at("differences.0.id")}"
    expect de.put(path, `{"must_adjust":"US","note":"It was for 100,000"}`).status() == 204
    expect next_party(us) == "US"

    sell(de, us, "11-03,1,,")
    expect next_party(us) == "DE"
    buy(us, "{each("11-20", "12-05")},10,EUR,1")
    expect off_rate(us) == ["DE", "US"] and next_party(us) == "US"
  })
}

test "a close needs the closing rate of a booked line's bill, and then fixes that currency's rates" {
  with_november((de, fr, _) => {
    sell(de, fr, "11-03,1200,GBP,1000")
    buy(fr, "11-03,1210,GBP,1000")
    expect figures(report(fr)) == "-10.00 = 0.00 late + -10.00 rates + 0.00"
    expect next_up(november) == "controller publish_rates"
    for each in [de, fr] {
      expect is_refused(close_month(each, november), 409, "rate_missing")
    }

    expect publish_rate("GBP", "2026-11-30", "1.25").status() == 204
    for each in [de, fr] { expect close_month(each, november).status() == 204 }
    for date in ["2026-11-01", "2026-11-30"] {
      expect is_refused(publish_rate("GBP", date, "1.3"), 409, "month_closed")
    }

    expect publish_rate("GBP", "2026-12-01", "1.3").status() == 204
    for code in ["DE", "FR"] {
      _ = controller().post("/months/{november}/reopen/{code}", "")
    }

    expect publish_rate("GBP", "2026-11-30", "1.3").status() == 204
  })
}

test "a carried line's bill needs each month's closing rate, and next month's line needs none" {
  with_november((de, fr, _) => {
    _ = publish_rate("CHF", "2026-12-01", "1.1")
    sell(de, fr, "11-03,12,,")
    buy(fr, "12-02,11,CHF,10")
    expect figures(report(fr)) == "12.00 = 11.00 late + 0.00 rates + 1.00"
    expect close_month(de, november).status() == 204
    expect publish_rate("CHF", "2026-11-30", "1.2").status() == 204

    submit_all([de, fr], "2027-01")
    expect publish_rate("CHF", "2026-12-31", "1.1").status() == 204
    expect next_up("2026-12") == "DE close" and next_up("2027-01") == "controller publish_rates"
  })
}

// ## Explaining

const all_exchange: Str = "500.00 = 0.00 late + 500.00 rates + 0.00"
const by_the_books: Str = "500.00 = 0.00 late + 300.00 rates + 200.00"

test "bills that agree leave only exchange, whatever comes next month, unless one is off rate" {
  with_november((de, _, us) => {
    sell(de, us, "11-03,9000,,")
    buy(us, "11-12,10000,EUR,9000")
    expect figures(report(us)) == all_exchange
    _ = set_tolerance("2")
    expect figures(report(us)) == by_the_books and off_rate(us) == ["US"]

    _ = set_tolerance("5")
    buy(us, each("12-05,-100,,", "12-05,-100,EUR,-1"))
    expect figures(report(us)) == all_exchange
  })
}

test "a purchase without bill figures goes by the controller's rates" {
  with_november((de, _, us) => {
    sell(de, us, "11-03,9000,,")
    buy(us, each("11-12,10000,,", "11-12,10000,USD,10000"))
    expect figures(report(us)) == by_the_books
  })
}

test "a lower tolerance doesn't change a frozen month" {
  with_november((de, _, us) => {
    sell(de, us, "11-03,9000,,")
    buy(us, "11-12,10000,EUR,9000")
    expect close_month(de, november).status() == 204 and set_tolerance("2").status() == 204
    expect figures(report(us)) == all_exchange and off_rate(us).is_empty()
    expect close_month(us, november).status() == 204
  })
}

test "a gap between the bills is unexplained, though the booked amounts agree" {
  with_november((de, _, us) => {
    sell(de, us, "11-03,9000,,")
    buy(us, "11-03,10000,EUR,8910")
    expect figures(report(us)) == "500.00 = 0.00 late + 410.00 rates + 90.00"
    expect next_party(us) == "US"
    for each in [de, us] {
      expect is_refused(close_month(each, november), 409, "over_limit")
    }
  })
}

test "a booking that's just within the tolerance passes as exchange" {
  with_november((de, _, us) => {
    sell(de, us, "11-03,900,,")
    buy(us, "11-03,1050.01,EUR,900")
    expect figures(report(us)) == "7.49 = 0.00 late + 7.49 rates + 0.00"
  })
}

test "a sale may be billed in the buyer's currency, and is late at that one's closing rate" {
  (day, expected) = each(
    ("11-12", "450.00 = 0.00 late + 450.00 rates + 0.00"),
    ("12-02", "8950.00 = 8500.00 late + 450.00 rates + 0.00"),
  )
  with_november((de, _, us) => {
    sell(de, us, "11-03,8950,USD,10000")
    buy(us, "{day},10000,,")
    expect figures(report(us)) == expected
  })
}

test "a gap between bills in a third currency is valued at its closing rate" {
  with_november((de, fr, _) => {
    sell(de, fr, "11-03,1200,GBP,1000")
    buy(fr, "11-03,1089,GBP,900")
    _ = publish_rate("GBP", "2026-11-30", "1.25")
    expect figures(report(fr)) == "111.00 = 0.00 late + -14.00 rates + 125.00"
  })
}

test "a reversal counts at its bill amount, if it has one" {
  (bill, expected) = each(
    (`"bill_currency":"EUR","bill_amount":-9000,`, "474.50 = 0.00 late + 474.50 rates + 0.00"),
    ("", "474.50 = 0.00 late + 501.50 rates + -27.00"),
  )
  with_november((de, _, us) => {
    sell(de, us, "11-03,9000,,")
    for _ in 0..2 { buy(us, "11-03,10030,EUR,9000") }
    line =
      `"number":"J1","counterparty":"DE","side":"purchase","reference":"INV-1","date":"2026-11-12"`
    body = "\{{line},{bill}\"amount\":-10030,\"reason\":\"Booked twice\"}"
    expect us.post("/adjustments", body).status() == 201
    expect figures(report(us)) == expected
  })
}

test "purchases that total zero explain nothing, whatever is left of their bills" {
  with_november((de, _, us) => {
    sell(de, us, "11-03,200,,")
    for line in ["11-03,10000,EUR,9000", "11-12,-10000,EUR,-8800"] { buy(us, line) }
    expect figures(report(us)) == "200.00 = 0.00 late + 0.00 rates + 200.00"
  })
}

// ## Pairing

test "a buyer's own references are paired by their bills, if those agree exactly" {
  billed = each("900", "899.99")
  with_november((de, _, us) => {
    sell(de, us, "11-03,900,,")
    sell(de, us, "11-05,450,,", "INV-2")
    sell(de, us, "11-05,270,,", "INV-3")
    buy(us, "11-12,1003,EUR,{billed}", "PO-7")
    buy(us, "11-12,802,EUR,720", "PO-8")

    shown = report(us)
    rules = List.filled_by(shown.int_at("count"), at => shown.text_at("differences.{at}.paired_by"))
    if billed == "900" {
      expect rules == ["amount", "sum"]
      expect figures(shown) == "85.75 = 0.00 late + 85.75 rates + 0.00"
    } else {
      expect rules == ["unpaired", "unpaired", "sum"]
      expect shown.text_at("gross_unexplained") == "1752.55"
    }
  })
}

// ## Older data

const without_bills: Sql = """
  insert into policy (currency, unexplained_limit) values ('EUR', 50);
  insert into company (code, name, currency, decimals, first_month, ordinal)
    values ('DE', 'DE', 'EUR', 2, '2026-10', 1), ('US', 'US', 'USD', 2, '2026-10', 2);
  insert into account (name, role, company, token_hash)
    select code, 'accountant', code, sha256(code::bytea) from company order by code;
  insert into rate values ('USD', '2026-10-31', 0.88), ('USD', '2026-11-30', 0.85);
  insert into frozen_statement values ('DE', 'US', '2026-10', 0, 0, 0, 0, 0, 50.00, 0, 1);
  insert into line (company, number, counterparty, side, reference, date, amount, added_by)
    values ('DE', 'old', 'US', 'sale', 'INV-1', '2026-11-03', 9000, 2)
  """

// How many migrations there were before lines had bill figures.
const steps_before_bills = 29

test "an old line is billed at its amount, and an old group keeps its frozen rates" {
  steps = database.Migrations.steps[..steps_before_bills]
  test_db.run(server.main, steps, inserts: [without_bills], () => {
    us = scenes.accountant_of("US")
    expect us.get("/group").json_at("rate_tolerance") == "5.00"
    buy(us, "11-12,10000,EUR,9000")
    expect figures(report(us)) == all_exchange
    expect is_refused(publish_rate("USD", "2026-10-31", "1"), 409, "month_closed")
  })
}
