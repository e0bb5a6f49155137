// Tests of the whole server: who can reach what, and whole months against a plain model.
import json
import keys
import random
import server/access_test { Customer }
import server/scenarios
import server/test_db
import ./scenes {
  choice_json, close_month, controller, is_refused, lines_json, new_accountant, new_company,
  publish_rate, send, set_limit, submit_all, upload_all, with_group, withdraw,
}

with scenarios
with Keys, keys.KeyChecks = scenes.server_keys()

// Every company knows its sisters' codes, so those leave out the name that marks private text.
fn codes_for(name: Str) -> (Text, Text) {
  initial = name.first_bytes(1).upper_ascii()
  ("{initial}A", "{initial}B")
}

// A table has a row for each sister, so they're all there from the start.
fn with_every_company(scene: fn()) {
  with_group(() => {
    for name in access_test.names {
      (a, b) = codes_for(name)
      for code in [a, b] { _ = new_company(code) }
    }

    scene()
  })
}

// A customer is a pair of companies that only trade with each other.
fn set_up_pair(name: Str) -> Customer {
  (a, b) = codes_for(name)
  (seller, buyer) = (new_accountant("{name} seller", a), new_accountant("{name} buyer", b))
  upload_all(seller, [
    "{name}1,{b},sale,{name} bill,2027-01-10,30",
    "{name}2,{b},sale,{name} more,2027-01-10,1",
  ])
  line = json.object()
    .put("counterparty", a)
    .put("side", "purchase")
    .put("reference", "{name} order")
    .put("date", "2027-01-11")
    .put("amount", "20")
    .put("bill_currency", "EUR")
    .put("bill_amount", "20")
  expect buyer.post("/lines", lines_json((copy line).put("number", "{name}3"))).status() == 200
  expect buyer.post(
    "/adjustments",
    line.put("number", "{name}4").put("reason", "{name} reason").finish(),
  ).status() == 201
  expect withdraw(seller, ["{name}2"]).status() == 204

  id = seller.get("/lines").int_at("items.0.id")
  _ = seller.get("/lines?after={seller.get("/lines?limit=1").text_at("next")}")
  expect seller.put("/lines/{id}/pairing", choice_json("{name} order")).status() == 204
  pair = "/months/2027-01/pairs/{a}/{b}"
  answer = json.object().put("must_adjust", a).put("note", "{name} note").finish()
  expect buyer.put("{pair}/answers/{buyer.get(pair).text_at("differences.0.id")}", answer).status()
    == 204
  submit_all([seller, buyer])
  _ = seller.get("/months/2027-01")
  for date in ["2027-01-01", "2027-01-02"] { _ = publish_rate("USD", date, "0.9") }
  _ = seller.get("/rates/USD?after={seller.get("/rates/USD?limit=1").text_at("next")}")
  _ = controller().post("/accounts", `{"name":"deputy","role":"controller"}`)

  Customer {
    people: [seller, buyer],
    staff: [controller()],
    staff_only: [
      "/accounts/*", "PUT /group", "PUT /rates", "POST /companies", "/months/:month/reopen/*",
    ],
    never_changes: [
      ([seller], "select * from line where company <> {a} order by id"),
      ([buyer], "select * from line where company <> {b} order by id"),
      ([controller()], "select * from line order by id"),
    ],
  }
}

// This finds each route by itself, including any that's added later.
test "no route shows a pair's lines to an outsider, or changes another company's side" {
  set_time_limit(10m)
  access_test.run(
    with_every_company,
    set_up_pair,
    [
      :shared("/companies"),
      :shared("/group"),
      :shared("/rates/*"),

      // Any company may bill any sister, which then sees that line.
      :shared_input("POST /lines", "counterparty"),
      :shared_input("POST /adjustments", "counterparty"),
    ],
    read_rows: test_db.rows,
  )
}

// ## A plain model of several months
// Each bill's amounts are of their own size, so its lines can only be paired with each other.

data Booking { bill: Int, month: Int, is_sale: Bool, amount: Int }

data Expected { difference: Int = 0, timing: Int = 0, gross: Int = 0 }

fn lead(bookings: [Booking], bill: Int, from: Int, to: Int) -> Int {
  bookings
    .filter(each => each.bill == bill and from <= each.month <= to)
    .sum(each => if each.is_sale { each.amount } else { -each.amount })
}

fn expected(bookings: [Booking], month: Int) -> Expected {
  var all = Expected {}
  for bill in 0..4 {
    gap = lead(bookings, bill, 1, month)
    opened = lead(bookings, bill, month, month)
    made_up = -lead(bookings, bill, month + 1, month + 1)
    is_late = gap.sign() == opened.sign() and gap.sign() == made_up.sign()
    timing = if is_late {
      gap.sign() * min(gap.abs(), min(opened.abs(), made_up.abs()))
    } else {
      0
    }

    all.difference += gap
    all.timing += timing
    all.gross += (gap - timing).abs()
  }

  all
}

test "month after month, the figures and the limit agree with a plain model" {
  var rng = random.new(each(1, 2, 3, 4, 5, 6))
  var bookings = List<Booking>()
  for _ in 0..30 {
    bill = rng.below(4)
    amount = (1 + rng.below(2)) * 100.pow(bill)
    bookings.push(Booking { bill, month: 1 + rng.below(5), is_sale: rng.below(2) == 0, amount })
  }

  with_group(() => {
    codes = ["DE", "FR"]
    accountants = codes.map(code => new_company(code, first_month: "2026-01"))
    for number, each in bookings {
      // Each company sells two of the bills.
      own = (each.bill + if each.is_sale { 0 } else { 1 }) % 2
      side = if each.is_sale { "sale" } else { "purchase" }
      row = "{number},{codes[1 - own]},{side},B{each.bill},2026-0{each.month}-15,{each.amount}"
      upload_all(accountants[own], [row])
    }

    submit_all(accountants, "2026-05")
    for month in 1..=5 {
      (name, model) = ("2026-0{month}", expected(bookings, month))
      if model.gross > 0 {
        set_limit("{model.gross - 1}.99")
        for each in accountants {
          expect is_refused(close_month(each, name), 409, "over_limit")
        }
      }

      set_limit("{model.gross}")
      for each in accountants { expect close_month(each, name).status() == 204 }
      report = controller().get("/months/{name}")
      expect report.text_at("pairs.0.difference") == "{model.difference}.00"
      expect report.text_at("pairs.0.timing") == "{model.timing}.00"
      expect report.text_at("pairs.0.gross_unexplained") == "{model.gross}.00"
    }
  })
}

test "dates and text that the database can't hold are the caller's mistake" {
  with_group(() => {
    (de, _) = (new_company("DE"), new_company("FR"))
    expect de.get("/lines?month=0000-01").status() == 400
    expect de.get("/months/0000-01").status() == 404
    expect publish_rate("USD", "0000-01-01", "1").status() == 400
    expect send(de, ["1,FR,sale,A\u{0},2027-01-01,1"]).status() == 400
  })
}
