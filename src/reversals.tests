import keys
import server/scenarios { TestClient }
import ./scenes {
  close_month, controller, figures, is_refused, line_id, new_company, publish_rate, submit_all,
  upload_all, with_group,
}

with scenarios
with Keys, keys.KeyChecks = scenes.server_keys()

const november: Str = "2026-11"

// Runs a scene in which DE sells, US buys, and both have submitted November. A dollar is 0.90 until
// the 20th, and 0.80 from then on.
fn with_falling_dollar(scene: fn(TestClient, TestClient)) {
  with_group(() => {
    (de, us) = (new_company("DE", "EUR", november), new_company("US", "USD", november))
    for (day, rate) in [("01", "0.9"), ("20", "0.8"), ("30", "0.8")] {
      expect publish_rate("USD", "{november}-{day}", rate).status() == 204
    }

    submit_all([de, us], november)
    scene(de, us)
  })
}

// Each line is a day of 2026 and an amount, as in "11-03,900", and has the reference INV-1.
fn book(accountant: TestClient, lines: [Str]) {
  trade = if accountant.name == "DE" { "US,sale" } else { "DE,purchase" }
  rows = lines.map(line => "{line.replace(",", " ")},{trade},INV-1,2026-{line}")
  upload_all(accountant, rows)
}

fn in_november() -> Text { figures(controller().get("/months/{november}/pairs/DE/US")) }

test "a bill that's booked twice agrees once one is reversed, though the rate has moved" {
  (reversal, expected) = each(
    ("11-25,-100000", "10000.00 = 0.00 late + 10000.00 rates + 0.00"),
    ("12-02,-100000", "-70000.00 = -90000.00 late + 20000.00 rates + 0.00"),
  )
  with_falling_dollar((de, us) => {
    book(de, ["11-03,90000"])
    book(us, ["11-03,100000", "11-04,100000", reversal])
    expect in_november() == expected
    for each in [de, us] { expect close_month(each, november).status() == 204 }
    expect de.get("/months/2026-12/pairs/DE/US").text_at("gross_unexplained") == "0.00"
  })
}

test "a purchase that's wholly reversed explains none of the bill, however that's booked" {
  (sign, way) = (each(1, -1), each("upload", "adjustment", "choice"))
  with_falling_dollar((de, us) => {
    book(de, ["11-03,{900 * sign}"])
    book(us, ["11-03,{9000 * sign}"])
    reversal = -9000 * sign
    match way {
      "upload" => book(us, ["11-25,{reversal}"])
      "adjustment" => {
        line = `"number":"J1","counterparty":"DE","side":"purchase","reference":"INV-1","date":"2026-11-25"`
        body = "\{{line},\"amount\":{reversal},\"reason\":\"Not ours\"}"
        expect us.post("/adjustments", body).status() == 201
      }
      else => {
        upload_all(us, ["9,DE,purchase,CN-9,2026-11-25,{reversal}"])
        expect us.put("/lines/{line_id("US", "9")}/pairing", `{"pair_with":"INV-1"}`).status()
          == 204
      }
    }

    expect in_november() == "{900 * sign}.00 = 0.00 late + 0.00 rates + {900 * sign}.00"
    for each in [de, us] {
      expect is_refused(close_month(each, november), 409, "over_limit")
    }
  })
}

test "a reversal undoes the latest purchases first" {
  with_falling_dollar((de, us) => {
    book(de, ["11-03,900"])
    book(us, ["11-03,1000", "11-21,500", "11-25,-700"])
    expect in_november() == "260.00 = 0.00 late + 80.00 rates + 180.00"
  })
}

test "a purchase that's reversed and booked again on one day keeps its first rate" {
  sign = each(1, -1)
  with_falling_dollar((de, us) => {
    book(de, ["11-03,900"])
    book(us, ["11-03,1000", "11-25,{1000 * sign}", "11-25,{-1000 * sign}"])
    expect in_november() == "100.00 = 0.00 late + 100.00 rates + 0.00"
  })
}

test "a credit note that the seller has too keeps its own rate, but only once" {
  with_falling_dollar((de, us) => {
    book(de, ["11-03,900", "11-25,-80"])
    book(us, ["11-03,1000", "11-25,-100"])
    expect in_november() == "100.00 = 0.00 late + 100.00 rates + 0.00"
    book(us, ["11-26,-100"])
    expect in_november() == "180.00 = 0.00 late + 90.00 rates + 90.00"
  })
}
