import keys
import sql
import server/db { Schema }
import server/scenarios
import server/test_db
import ./database
import ./main as server
import ./november {
  both_are_over_limit, both_close, buy, close, de, fr, report, sell, us, with_november,
}
import ./scenes {
  adjust, answer, controller, figures, is_refused, next_up, publish_rate, set_tolerance, submit_all,
  upload_all,
}

with scenarios
with Keys, keys.KeyChecks = scenes.server_keys()

test "a line may be off by the tolerance and one smallest unit, either way, and no more" {
  (sign, way, unit) = (each(1, -1), each(1, -1), each(1, 10, 1000))
  (tolerance, allowed): (Tolerance, Int) = each((0, 0), (0.01, 100), (5, 50_000), (25, 250_000))
  for beyond in [0, 1] {
    amount = sign * (1_000_000 + way * (allowed + unit + beyond))
    expect is_off_rate(amount, sign * 900_000, Conversion { to: 0.9 }, unit, tolerance)
      == (beyond == 1)
  }
}

test "the largest bill at the most extreme rates doesn't overflow" {
  largest = 10.pow(15)
  to_books =
    each(Conversion { from: 100_000, to: 0.0000001 }, Conversion { from: 0.0000001, to: 100_000 })
  expect is_off_rate(largest, largest, to_books, 1000, 25)
}

// ## Whole months

// The pound has no closing rate.
const rates = ["USD 11-01 0.9", "USD 11-10 0.88", "USD 11-30 0.85", "GBP 11-01 1.2"]

fn next_party() -> Text { report("DE/US").text_at("next.party") }

// The company of each line that's marked, in the first difference.
fn off_rate() -> List<Text> {
  shown = report("DE/US", reader: us)
  var companies = List<Text>()
  for at in 0..shown.int_at("differences.0.lines.size") {
    line = "differences.0.lines.{at}"
    if not shown.json_at(line).contains("off_rate") { continue }
    expect shown.json_at("{line}.off_rate") == "true"
    companies.push(shown.text_at("{line}.company"))
  }

  companies
}

test "a line that's off rate is marked, and an open month follows the tolerance at once" {
  with_november(rates, () => {
    sell(de, us, ["INV-1 900"])
    buy(us, de, ["INV-1 1050.02 11-03 EUR 900"])
    expect off_rate() == ["US"] and not us.get("/lines").contains("off_rate")
    expect figures(report("DE/US")) == "7.48 = 0.00 late + 52.50 rates + -45.02"
    expect set_tolerance("5.01").status() == 204 and off_rate().is_empty()

    expect set_tolerance("5").status() == 204 and close(us).status() == 204
    expect set_tolerance("25").status() == 204 and off_rate() == ["US"]
    expect not report("DE/US", "2026-12").contains("off_rate")
  })
}

test "the seller acts first if it alone has a line that's off rate, until someone answers" {
  with_november(rates, () => {
    sell(de, us, ["INV-1 89500 11-03 USD 10000"])
    expect next_party() == "DE"
    buy(us, de, ["INV-1 10000 11-12"])
    expect figures(report("DE/US")) == "81000.00 = 0.00 late + 300.00 rates + 80700.00"
    expect off_rate() == ["DE"] and next_party() == "DE"

    id = report("DE/US").text_at("differences.0.id")
    expect answer(de, "/months/2026-11/pairs/DE/US", id, "US").status() == 204
    expect next_party() == "US"

    sell(de, us, ["INV-1 1"])
    expect next_party() == "DE"
    buy(us, de, ["INV-1 10 {each("11-20", "12-05")} EUR 1"])
    expect off_rate() == ["DE", "US"] and next_party() == "US"
  })
}

test "a close needs the closing rate of a booked line's bill, and then fixes that currency's rates" {
  with_november(rates, () => {
    sell(de, fr, ["INV-1 1200 11-03 GBP 1000"])
    buy(fr, de, ["INV-1 1210 11-03 GBP 1000"])
    expect figures(report("DE/FR")) == "-10.00 = 0.00 late + -10.00 rates + 0.00"
    expect next_up("2026-11") == "controller publish_rates"
    for each in [de, fr] { expect is_refused(close(each), 409, "rate_missing") }

    expect publish_rate("GBP", "2026-11-30", "1.25").status() == 204
    expect both_close(de, fr)
    for date in ["2026-11-01", "2026-11-30"] {
      expect is_refused(publish_rate("GBP", date, "1.3"), 409, "month_closed")
    }

    expect publish_rate("GBP", "2026-12-01", "1.3").status() == 204
    for code in ["DE", "FR"] { _ = controller().post("/months/2026-11/reopen/{code}", "") }

    expect publish_rate("GBP", "2026-11-30", "1.3").status() == 204
  })
}

test "a carried line's bill needs each month's closing rate, and next month's line needs none" {
  with_november(rates, () => {
    _ = publish_rate("CHF", "2026-12-01", "1.1")
    sell(de, fr, ["INV-1 12"])
    buy(fr, de, ["INV-1 11 12-02 CHF 10"])
    expect figures(report("DE/FR")) == "12.00 = 11.00 late + 0.00 rates + 1.00"
    expect close(de).status() == 204
    expect publish_rate("CHF", "2026-11-30", "1.2").status() == 204

    submit_all([de, fr], "2027-01")
    expect publish_rate("CHF", "2026-12-31", "1.1").status() == 204
    expect next_up("2026-12") == "DE close" and next_up("2027-01") == "controller publish_rates"
  })
}

// ## Explaining

const all_exchange: Str = "500.00 = 0.00 late + 500.00 rates + 0.00"
const by_the_books: Str = "500.00 = 0.00 late + 300.00 rates + 200.00"

test "bills that agree leave only exchange, whatever comes next month, unless one is off rate" {
  with_november(rates, () => {
    sell(de, us, ["INV-1 9000"])
    buy(us, de, ["INV-1 10000 11-12 EUR 9000"])
    expect figures(report("DE/US")) == all_exchange
    _ = set_tolerance("2")
    expect figures(report("DE/US")) == by_the_books and off_rate() == ["US"]

    _ = set_tolerance("5")
    buy(us, de, [each("INV-1 -100 12-05", "INV-1 -100 12-05 EUR -1")])
    expect figures(report("DE/US")) == all_exchange
  })
}

test "a purchase without bill figures goes by the controller's rates" {
  with_november(rates, () => {
    sell(de, us, ["INV-1 9000"])
    buy(us, de, [each("INV-1 10000 11-12", "INV-1 10000 11-12 USD 10000")])
    expect figures(report("DE/US")) == by_the_books
  })
}

test "a lower tolerance doesn't change a frozen month" {
  with_november(rates, () => {
    sell(de, us, ["INV-1 9000"])
    buy(us, de, ["INV-1 10000 11-12 EUR 9000"])
    expect close(de).status() == 204 and set_tolerance("2").status() == 204
    expect figures(report("DE/US")) == all_exchange and off_rate().is_empty()
    expect close(us).status() == 204
  })
}

test "a gap between the bills is unexplained, though the booked amounts agree" {
  with_november(rates, () => {
    sell(de, us, ["INV-1 9000"])
    buy(us, de, ["INV-1 10000 11-03 EUR 8910"])
    expect figures(report("DE/US")) == "500.00 = 0.00 late + 410.00 rates + 90.00"
    expect next_party() == "US"
    expect both_are_over_limit(de, us)
  })
}

test "a booking that's just within the tolerance passes as exchange" {
  with_november(rates, () => {
    sell(de, us, ["INV-1 900"])
    buy(us, de, ["INV-1 1050.01 11-03 EUR 900"])
    expect figures(report("DE/US")) == "7.49 = 0.00 late + 7.49 rates + 0.00"
  })
}

test "a sale may be billed in the buyer's currency, and is late at that one's closing rate" {
  (day, expected) = each(
    ("11-12", "450.00 = 0.00 late + 450.00 rates + 0.00"),
    ("12-02", "8950.00 = 8500.00 late + 450.00 rates + 0.00"),
  )
  with_november(rates, () => {
    sell(de, us, ["INV-1 8950 11-03 USD 10000"])
    buy(us, de, ["INV-1 10000 {day}"])
    expect figures(report("DE/US")) == expected
  })
}

test "a gap between bills in a third currency is valued at its closing rate" {
  with_november(rates, () => {
    sell(de, fr, ["INV-1 1200 11-03 GBP 1000"])
    buy(fr, de, ["INV-1 1089 11-03 GBP 900"])
    _ = publish_rate("GBP", "2026-11-30", "1.25")
    expect figures(report("DE/FR")) == "111.00 = 0.00 late + -14.00 rates + 125.00"
  })
}

test "a reversal counts at its bill amount, if it has one" {
  (bill, expected) = each(
    ("EUR,-9000", "474.50 = 0.00 late + 474.50 rates + 0.00"),
    (",", "474.50 = 0.00 late + 501.50 rates + -27.00"),
  )
  with_november(rates, () => {
    sell(de, us, ["INV-1 9000"])
    for number in 1..=2 {
      upload_all(us, ["{number},DE,purchase,INV-1,2026-11-03,10030,EUR,9000"])
    }

    expect adjust(us, "J1,DE,purchase,INV-1,2026-11-12,-10030,{bill}").status() == 201
    expect figures(report("DE/US")) == expected
  })
}

test "purchases that total zero explain nothing, whatever is left of their bills" {
  with_november(rates, () => {
    sell(de, us, ["INV-1 200"])
    buy(us, de, ["INV-1 10000 11-03 EUR 9000", "INV-1 -10000 11-12 EUR -8800"])
    expect figures(report("DE/US")) == "200.00 = 0.00 late + 0.00 rates + 200.00"
  })
}

test "books that agree can close, though a line is off rate and the bills differ tenfold" {
  with_november(() => {
    sell(de, us, ["INV-1 900"])
    buy(us, de, ["INV-1 1000 11-03 EUR 9000"])
    expect off_rate() == ["US"]
    expect figures(report("DE/US")) == "100.00 = 0.00 late + 100.00 rates + 0.00"
    expect both_close(de, us)
  })
}

// ## Pairing

test "a buyer's own references are paired by their bills, if those agree exactly" {
  billed = each("900", "899.99")
  with_november(rates, () => {
    sell(de, us, ["INV-1 900", "INV-2 450 11-05", "INV-3 270 11-05"])
    buy(us, de, ["PO-7 1003 11-12 EUR {billed}", "PO-8 802 11-12 EUR 720"])

    shown = report("DE/US")
    rules = List.filled_by(shown.int_at("count"), at => shown.text_at("differences.{at}.paired_by"))
    if billed == "900" {
      expect rules == ["amount", "sum"]
      expect figures(shown) == "85.75 = 0.00 late + 85.75 rates + 0.00"
    } else {
      expect rules == ["unpaired", "unpaired", "sum"]
      expect shown.text_at("gross_unexplained") == "1752.55"
    }
  })
}

// ## Older data

const without_bills: Sql = """
  insert into policy (currency, unexplained_limit) values ('EUR', 50);
  insert into company (code, name, currency, decimals, first_month, ordinal)
    values ('DE', 'DE', 'EUR', 2, '2026-10', 1), ('US', 'US', 'USD', 2, '2026-10', 2);
  insert into account (name, role, company, token_hash)
    select code, 'accountant', code, sha256(code::bytea) from company order by code;
  insert into rate values ('USD', '2026-10-31', 0.88), ('USD', '2026-11-30', 0.85);
  insert into frozen_statement values ('DE', 'US', '2026-10', 0, 0, 0, 0, 0, 50.00, 0, 1);
  insert into line (company, number, counterparty, side, reference, date, amount, added_by)
    values ('DE', 'old', 'US', 'sale', 'INV-1', '2026-11-03', 9000, 2)
  """

// How many migrations there were before lines had bill figures.
const steps_before_bills = 29

test "an old line is billed at its amount, and an old group keeps its frozen rates" {
  steps = database.Migrations.steps[..steps_before_bills]
  test_db.run(server.main, steps, inserts: [without_bills], () => {
    expect us.get("/group").json_at("rate_tolerance") == "5.00"
    buy(us, de, ["INV-1 10000 11-12 EUR 9000"])
    expect figures(report("DE/US")) == all_exchange
    expect is_refused(publish_rate("USD", "2026-10-31", "1"), 409, "month_closed")
  })
}
