// Tests of the whole server: who can reach what, and whole months against a plain model.
import json
import keys
import server/access_test { Customer }
import server/scenarios
import server/test_db
import ./scenes {
  close_month, controller, new_accountant, new_company, publish_rate, submit_all, upload_all,
  with_group,
}

with scenarios
with Keys, keys.KeyChecks = scenes.server_keys()

// Every company knows its sisters' codes, so those leave out the name that marks private text.
fn codes_for(name: Str) -> (Text, Text) {
  initial = name.first_bytes(1).upper_ascii()
  ("{initial}A", "{initial}B")
}

// A table has a row for each sister, so they're all there from the start.
fn with_every_company(scene: fn()) {
  with_group(() => {
    for name in access_test.names {
      (a, b) = codes_for(name)
      for code in [a, b] { _ = new_company(code) }
    }

    scene()
  })
}

// A customer is a pair of companies that only trade with each other.
fn set_up_pair(name: Str) -> Customer {
  (a, b) = codes_for(name)
  (seller, buyer) = (new_accountant("{name} seller", a), new_accountant("{name} buyer", b))
  upload_all(seller, [
    "{name}1,{b},sale,{name} bill,2027-01-10,30",
    "{name}2,{b},sale,{name} more,2027-01-10,1",
  ])
  line = json.object()
    .put("counterparty", a)
    .put("side", "purchase")
    .put("reference", "{name} order")
    .put("date", "2027-01-11")
    .put("amount", "20")
  expect buyer.post("/lines", "\{\"lines\":[{(copy line).put("number", "{name}3").finish()}]}")
      .status()
    == 200
  expect buyer.post(
    "/adjustments",
    line.put("number", "{name}4").put("reason", "{name} reason").finish(),
  ).status() == 201
  expect seller.post("/withdrawals", json.object().put("numbers", ["{name}2"]).finish()).status()
    == 204

  id = seller.get("/lines").int_at("items.0.id")
  _ = seller.get("/lines?after={seller.get("/lines?limit=1").text_at("next")}")
  expect seller.put("/lines/{id}/pairing", json.object().put("pair_with", "{name} order").finish())
      .status()
    == 204
  pair = "/months/2027-01/pairs/{a}/{b}"
  answer = json.object().put("must_adjust", a).put("note", "{name} note").finish()
  expect buyer.put("{pair}/answers/{buyer.get(pair).text_at("differences.0.id")}", answer).status()
    == 204
  submit_all([seller, buyer])
  _ = seller.get("/months/2027-01")
  for date in ["2027-01-01", "2027-01-02"] { _ = publish_rate("USD", date, "0.9") }
  _ = seller.get("/rates/USD?after={seller.get("/rates/USD?limit=1").text_at("next")}")
  _ = controller().post("/accounts", `{"name":"deputy","role":"controller"}`)

  Customer {
    people: [seller, buyer],
    staff: [controller()],
    staff_only: [
      "/accounts/*", "PUT /group", "PUT /rates", "POST /companies", "/months/:month/reopen/*",
    ],
    never_changes: [
      ([seller], "select * from line where company <> {a} order by id"),
      ([buyer], "select * from line where company <> {b} order by id"),
      ([controller()], "select * from line order by id"),
    ],
  }
}

// This finds each route by itself, including any that's added later.
test "no route shows a pair's lines to an outsider, or changes another company's side" {
  set_time_limit(10m)
  access_test.run(
    with_every_company,
    set_up_pair,
    [
      :shared("/companies"),
      :shared("/group"),
      :shared("/rates/*"),

      // Any company may bill any sister, which then sees that line.
      :shared_input("POST /lines", "counterparty"),
      :shared_input("POST /adjustments", "counterparty"),
    ],
    read_rows: test_db.rows,
  )
}
