import keys
import random
import server/scenarios
import ./scenes {
  close_month, controller, new_company, publish_rate, submit_all, upload_all, with_group,
}

with scenarios
with Keys, keys.KeyChecks = scenes.server_keys()

fn january(day: Int) -> Date { Date.of(2027, 1, day) else panic("it's a date") }

test "a rate holds from its date until the next one" {
  history = [
    DatedRate { currency: "USD", date: january(5), rate: 0.9 },
    DatedRate { currency: "USD", date: january(20), rate: 0.8 },
  ]
  known = Rates { group_currency: "EUR", by_currency: Map.of_pairs([("USD", copy history[..])]) }
  expect known.on("USD", january(4)) is none and known.on("GBP", january(9)) is none
  expect known.on("USD", january(each(5, 19))) == 0.9
  expect known.on("USD", january(each(20, 31))) == 0.8
  expect known.on("EUR", january(1)) == 1
}

test "only a controller publishes or corrects a rate, and anyone signed in can read it" {
  with_group(() => {
    us = new_company("US", "USD")
    expect us.put("/rates", `{"rates":[]}`).status() == 403
    expect publish_rate("USD", "2027-01-01", "9").status() == 204
    expect publish_rate("USD", "2027-01-01", "0.9").status() == 204
    expect us.get("/rates/USD").json_at("items")
      == `[{"currency":"USD","date":"2027-01-01","rate":0.900000000000}]`
  })
}

test "a rate is refused if it's zero, for the group's own currency, or listed twice" {
  with_group(() => {
    expect publish_rate("USD", "2027-01-01", "0").status() == 400
    expect publish_rate("EUR", "2027-01-01", "2").status() == 400
    rate = `{"currency":"USD","date":"2027-01-01","rate":1}`
    expect controller().put("/rates", "\{\"rates\":[{rate},{rate}]}").text_at("field")
      == "rates[1].date"
  })
}

test "a rate is refused just when it would change one for a day up to a frozen month's end" (
  seed: Int,
) {
  var rng = random.new(seed)
  with_group(() => {
    (de, us) = (new_company("DE"), new_company("US", "USD"))
    for (date, rate) in [("2027-01-10", "1"), ("2027-01-20", "2"), ("2027-01-31", "1")] {
      _ = publish_rate("USD", date, rate)
    }

    upload_all(de, ["1,US,sale,A,2027-01-10,1"])
    submit_all([de, us])
    expect close_month(de).status() == 204

    for _ in 0..20 {
      (day, rate) = (1 + rng.below(35), 1 + rng.below(2))
      frozen_on = if day < 10 { 0 } else if 20 <= day < 31 { 2 } else { 1 }
      date = january(1).plus_days(day - 1) else panic("it's a date")
      expect publish_rate("USD", "{date}", "{rate}").status()
        == if day > 31 or rate == frozen_on { 204 } else { 409 }
    }
  })
}
