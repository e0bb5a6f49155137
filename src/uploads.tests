import keys
import random
import tasks
import server/scenarios { Reply, TestClient }
import ./november { us, with_november }
import ./scenes {
  close_month, controller, figures, is_broken, is_refused, line_json, lines_json, new_company,
  publish_rate, send, submit_all, upload_all, with_group,
}

with scenarios
with Keys, keys.KeyChecks = scenes.server_keys()

const bill: Str = "1,FR,sale,INV-1,2027-01-15,100.50"

test "lines go on the caller's own side, and only the pair and the controller see them" {
  with_group(() => {
    (de, fr, it) = (new_company("DE"), new_company("FR"), new_company("IT"))
    line = `{"number":"1","counterparty":"FR","side":"sale","reference":"A","date":"2027-01-15","amount":9.5}`
    body = "\{\"lines\":[{line}]}"
    expect controller().post("/lines", body).status() == 403
    expect it.post("/lines", body.replace(`"number"`, `"company":"DE","number"`)).status() == 400
    expect de.post("/lines", body).int_at("added") == 1

    for client in [de, fr, controller()] {
      expect client.get("/lines?month=2027-01&counterparty=FR").text_at("items.0.company") == "DE"
    }

    expect de.get("/lines?month=2027-02").int_at("items.size") == 0
    expect it.get("/lines?company=DE").int_at("items.size") == 0
  })
}

test "a file can be sent again, but a number can't be used for a different line" {
  with_group(() => {
    (de, _) = (new_company("DE"), new_company("FR"))
    _ = send(de, [bill])
    expect send(de, [bill, "2,FR,sale,B,2027-01-15,1"]).body == `{"added":1,"unchanged":1}`
    expect is_refused(send(de, ["1,FR,sale,INV-1,2027-01-15,200"]), 409, "number_taken")
  })
}

test "a file that's sent twice at once is saved once" {
  head_start = 1ms * each(0..8)
  with_group(() => {
    (de, _) = (new_company("DE"), new_company("FR"))
    added = simulate(only: [], () => tasks.map_index(2, i => {
      if i == 1 { _ = tasks.sleep(head_start) }
      send(de, [bill]).int_at("added")
    }))

    expect added.sum() == 1
  })
}

test "one bad line stops the whole upload, and the reply says which" {
  with_group(() => {
    (de, _, _) = (new_company("DE"), new_company("FR"), new_company("US", "USD"))
    _ = publish_rate("USD", "2027-01-10", "0.9")
    for (line, status, field) in [
      ("1,FR,sale,B,2027-01-15,1", 400, "lines[1].number"),
      ("2,DE,sale,B,2027-01-15,1", 400, "lines[1].counterparty"),
      ("2,XX,sale,B,2027-01-15,1", 400, "lines[1].counterparty"),
      ("2,FR,sale,B,2027-01-15,1.005", 400, "lines[1].amount"),
      ("2,FR,sale,B,2026-12-31,1", 409, "lines[1].date"),
      ("2,US,sale,B,2027-01-09,1", 409, "lines[1].date"),
    ] {
      reply = send(de, [bill, line])
      expect reply.status() == status and reply.text_at("field") == field
    }

    for line in [
      "2,FR,gift,B,2027-01-15,1",
      "2,FR,sale,-,2027-01-15,1",
      "2,FR,sale,B,2027-02-30,1",
      "2,FR,sale,B,2027-01-15,1000000000001",
      "2,FR,sale",
    ] {
      reply = send(de, [bill, line])
      expect reply.status() == 400 and reply.text_at("error").contains("line 3")
    }

    expect de.get("/lines").int_at("items.size") == 0
  })
}

const accrual: Str = "J1,DE,purchase,inv 1,2027-01-31,100.5"

test "an adjustment changes only the caller's side, once, and stays on record" {
  with_group(() => {
    (de, fr) = (new_company("DE"), new_company("FR"))
    upload_all(de, [bill])
    expect scenes.adjust(controller(), accrual).status() == 403
    expect scenes.adjust(de, accrual).text_at("field") == "counterparty"
    expect scenes.adjust(fr, accrual, reason: " ").status() == 400

    _ = simulate(only: [:lost_reply], () => scenes.adjust(fr, accrual))
    expect scenes.adjust(fr, accrual).status() == 201
    expect is_refused(scenes.adjust(fr, accrual, reason: "On transit"), 409, "number_taken")
    expect is_refused(scenes.withdraw(fr, ["J1"]), 409, "is_adjustment")

    report = de.get("/months/2027-01/pairs/DE/FR")
    expect figures(report) == "0.00 = 0.00 late + 0.00 rates + 0.00"
    expect report.text_at("differences.0.lines.1.company") == "FR"
    expect report.text_at("differences.0.lines.1.reason") == "In transit"
  })
}

test "an accountant withdraws only their own lines, and only from an open month" {
  with_group(() => {
    (de, fr) = (new_company("DE"), new_company("FR"))
    upload_all(de, ["1,FR,sale,A,2027-01-15,1", "2,FR,sale,B,2027-01-15,2"])
    upload_all(fr, ["1,DE,purchase,A,2027-01-15,1"])
    expect scenes.withdraw(fr, ["1", "2"]).text_at("field") == "numbers[1]"
    expect de.get("/lines").int_at("items.size") == 3
    expect scenes.withdraw(fr, ["1"]).status() == 204
    expect de.get("/lines").int_at("items.size") == 2
      and de.get("/lines?company=DE").int_at("items.size") == 2

    submit_all([de, fr])
    expect close_month(fr).status() == 204
    expect is_refused(scenes.withdraw(de, ["2"]), 409, "month_closed")
    expect is_refused(scenes.adjust(fr, accrual), 409, "month_closed")
    expect is_broken("line_leaves_only_open_month", "delete from line")
  })
}

test "moving a late line on by a month doesn't put its difference off again" {
  with_group(() => {
    (de, fr) = (new_company("DE"), new_company("FR"))
    upload_all(de, [bill])
    upload_all(fr, ["1,DE,purchase,INV-1,2027-02-01,100.50"])
    submit_all([de, fr], "2027-02")
    expect close_month(fr).status() == 204

    expect scenes.withdraw(fr, ["1"]).status() == 204
    upload_all(fr, ["1,DE,purchase,INV-1,2027-03-01,100.50"])
    expect is_refused(close_month(fr, "2027-02"), 409, "over_limit")
  })
}

// ## Rows that name a company or a currency

// Sends a sale to FR for each item of `cells`, which go under `headings`.
fn send_with_columns(accountant: TestClient, headings: Str, cells: [Text]) -> Reply {
  var file = "{headings},number,counterparty,side,reference,date,amount\n"
  for at, extra in cells { file += "{extra},{at},FR,sale,INV-{at},2027-01-15,100\n" }
  accountant.post("/lines/csv", file, :text)
}

test "a file with another currency or company in it is refused whole" {
  with_group(() => {
    (de, _, _) = (new_company("DE"), new_company("FR"), new_company("US", "USD"))
    for (heading, own, other) in [("currency", "EUR", "USD"), ("Company", "DE", "US")] {
      reply = send_with_columns(de, heading, [own, other])
      expect reply.status() == 400 and reply.text_at("field") == "lines[1].{heading.lower_ascii()}"
      expect reply.text_at("error").contains("line 3")
    }

    expect de.get("/lines").int_at("items.size") == 0
    expect send_with_columns(de, "currency,company,memo", [" eur ,de,x", ",,y"]).int_at("added")
      == 2
  })
}

fn drawn_spelling(edit rng: random.Rng, word: Str) -> Text {
  spaces = ["", "", " ", "\t ", "\u{a0}"]
  capitals = rng.below(word.size + 1)
  cased = word[..capitals].upper_ascii() + word[capitals..]
  padded = "{spaces[rng.below(5)]}{cased}{spaces[rng.below(5)]}"
  if rng.below(4) == 0 { "\"{padded}\"" } else { padded }
}

test "a file is accepted just if every company and currency is empty or mine, however it's spelled" (
  seed: Int,
) {
  var rng = random.new(seed)
  scenes.with_three_sisters(() => {
    de = scenes.accountant_of("DE")
    var stored = 0
    for _ in 0..10 {
      columns = List.filled_by(2, _ => Text(["currency", "company", "company name"][rng.below(3)]))
      headings = columns.map(column => drawn_spelling(edit rng, column))

      // CSV itself refuses two headings that are spelled alike.
      if Set.of(headings.map(each => Text(each.replace("\"", "").trim()))).size == 1 { continue }

      var rows = List<Text>(), wrong = List<Text>()
      for at in 0..=rng.below(3) {
        var cells = List<Text>()
        for column in columns {
          own = if column == "currency" { "eur" } else { "de" }
          named = [own, own, own, "", "", "", "eur", "de", "usd", "fr", "d e", "e"][rng.below(12)]
          cells.push(drawn_spelling(edit rng, named))
          if column != "company name" and named != "" and named != own {
            wrong.push("lines[{at}].{column}")
          }
        }

        rows.push(cells.join(","))
      }

      reply = send_with_columns(de, headings.join(","), rows)
      if wrong.first() is some(field) {
        expect reply.status() == 400 and reply.text_at("field") == field
      } else {
        expect reply.status() == 200
        stored = max(stored, rows.size)
      }

      expect de.get("/lines").int_at("items.size") == stored
    }
  })
}

test "no route books a line that names another company or currency" {
  (name, named) = each(("currency", "USD"), ("company", "IT"))
  scenes.with_three_sisters(() => {
    fr = scenes.accountant_of("FR")
    line = line_json(accrual).put(name, named)
    expect fr.post("/adjustments", (copy line).put("reason", "In transit").finish()).status() == 400
    expect fr.post("/lines", lines_json(line)).status() == 400

    // A spreadsheet may save a byte-order named and blank rows.
    header = "\u{feff}{name},number,counterparty,side,reference,date,amount"
    file = "{header}\r\n,,,,,,\r\n\r\n{named},1,DE,sale,A,2027-01-15,1\r\n"
    reply = fr.post("/lines/csv", file, :text)
    expect reply.status() == 400 and reply.text_at("field") == "lines[0].{name}"
    expect reply.text_at("error").contains("line 4")
    expect fr.get("/lines").int_at("items.size") == 0
  })
}

// ## Bill figures

// The first purchase has no bill figures. `cells` are the second's amount and those.
fn send_purchases(cells: Str) -> Reply {
  trade = "DE,purchase,INV-1,2026-11-03"
  send(us, ["1,{trade},1000,,", "2,{trade},{cells}"])
}

test "bill figures are listed with their line, are part of what's sent again, and never change" {
  with_november(() => {
    expect send_purchases("1000,EUR,900").int_at("added") == 2
    listed = us.get("/lines")
    expect not listed.json_at("items.0").contains("bill_")
    expect listed.json_at("items.1").contains(`"bill_currency":"EUR","bill_amount":900.000`)

    expect send_purchases("1000,EUR,900").body == `{"added":0,"unchanged":2}`
    for other in ["1000,EUR,901", "1000,GBP,900", "1000,,"] {
      expect is_refused(send_purchases(other), 409, "number_taken")
    }

    expect is_broken("bill_is_never_rewritten", "update line set bill_amount = bill_amount + 1")
    expect is_broken("bill_is_never_rewritten", "update line set bill_currency = 'EUR'")
  })
}

test "bill figures that can't be right, or that have no rate, stop the whole upload" {
  with_november(() => {
    _ = publish_rate("GBP", "2026-11-04", "1.2")
    for (bad, field) in [
      ("1000,EUR,", "bill_amount"),
      ("1000,,900", "bill_currency"),
      ("1000,EUR,-900", "bill_amount"),
      ("-1000,EUR,900", "bill_amount"),
      ("1000,USD,999", "bill_amount"),
    ] {
      reply = send_purchases(bad)
      expect reply.status() == 400 and reply.text_at("field") == "lines[1].{field}"
    }

    for (bad, column) in [
      ("1000,eur,900", "bill_currency"),
      ("1000,EUR,900.0001", "bill_amount"),
      ("1000,EUR,1000000000001", "bill_amount"),
    ] {
      reply = send_purchases(bad)
      expect reply.status() == 400 and reply.contains(column) and reply.contains("line 3")
    }

    for bad in ["1000,CHF,900", "1000,GBP,750"] {
      reply = send_purchases(bad)
      expect is_refused(reply, 409, "rate_missing")
      expect reply.text_at("field") == "lines[1].bill_currency"
    }

    expect us.get("/lines").int_at("items.size") == 0
  })
}

test "a bill may be in my own currency, have three places, or be zero or booked as zero" {
  good = each("1000,USD,1000", "-1000,EUR,-900.001", "1000,EUR,0", "0,EUR,-1000000000000")
  with_november(() => { expect send_purchases(good).int_at("added") == 2 })
}

test "JSON lines and adjustments take bill figures too, and a pair's report shows them" {
  with_november(() => {
    // An amount may be sent as text.
    line = line_json("1,DE,purchase,inv 1,2027-01-31,100.5,EUR").put("bill_amount", "90")
    expect us.post("/lines", lines_json(line)).int_at("added") == 1
    expect scenes.adjust(us, "{accrual},EUR,-90").text_at("field") == "bill_amount"
    for _ in 0..2 { expect scenes.adjust(us, "{accrual},EUR,90").status() == 201 }
    expect is_refused(scenes.adjust(us, accrual), 409, "number_taken")

    report = us.get("/months/2027-01/pairs/DE/US")
    for at in 0..2 {
      expect report.json_at("differences.0.lines.{at}.bill_amount") == "90.000"
    }
  })
}
