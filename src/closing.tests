import keys
import tasks
import server/scenarios
import ./scenes {
  choose, close_month, controller, figures, is_broken, is_refused, new_company, next_up,
  publish_rate, send, set_limit, submit_all, upload_all, with_group, withdraw,
}

with scenarios
with Keys, keys.KeyChecks = scenes.server_keys()

test "a month is submitted once it's over, and that covers the earlier ones" {
  with_group(() => {
    de = new_company("DE")
    expect is_refused(de.post("/months/2027-03/submit", ""), 409, "month_not_over")
    expect de.post("/months/2026-12/submit", "").status() == 404
    expect controller().post("/months/2027-01/submit", "").status() == 403
    expect de.post("/months/2027-02/submit", "").status() == 204
    expect de.post("/months/2027-01/submit", "").status() == 204
    expect de.get("/companies").text_at("items.0.submitted_through") == "2027-02"
  })
}

test "neither company closes over the limit, even if its differences cancel" {
  with_group(() => {
    (de, fr, it) = (new_company("DE"), new_company("FR"), new_company("IT"))
    upload_all(de, ["1,IT,sale,A,2027-01-10,100", "2,IT,sale,B,2027-01-10,100"])
    upload_all(it, ["1,DE,purchase,A,2027-01-10,75", "2,DE,purchase,B,2027-01-10,125.01"])
    submit_all([de, fr, it])
    for (accountant, sister) in [(de, "IT"), (it, "DE")] {
      reply = close_month(accountant)
      expect is_refused(reply, 409, "over_limit") and reply.text_at("counterparty") == sister
    }

    // The refused close froze nothing, and it doesn't hold up a company outside the pair.
    upload_all(de, ["3,FR,sale,C,2027-01-10,1"])
    expect close_month(fr).status() == 204

    upload_all(it, ["3,DE,purchase,B,2027-01-10,-0.01"])
    expect close_month(de).status() == 204
    expect controller().get("/months/2027-01").json_at("can_group_report") == "false"
    expect close_month(it).status() == 204 and close_month(it).status() == 204
    expect controller().get("/months/2027-01").json_at("can_group_report") == "true"
  })
}

test "a close waits for earlier months, both companies' lines and the closing rates" {
  with_group(() => {
    (de, us) = (new_company("DE"), new_company("US", "USD"))
    _ = publish_rate("USD", "2027-01-01", "1")
    upload_all(de, ["1,US,sale,A,2027-01-10,1"])
    expect is_refused(close_month(de), 409, "not_submitted")
    submit_all([de], "2027-02")
    expect is_refused(close_month(de, "2027-02"), 409, "earlier_month_open")
    expect is_refused(close_month(de), 409, "sister_not_submitted")
    submit_all([us])
    expect is_refused(close_month(de), 409, "rate_missing")
    _ = publish_rate("USD", "2027-01-31", "1")
    expect close_month(controller()).status() == 403 and close_month(de).status() == 204
    expect next_up() == "US close"
  })
}

test "once one company closes, the pair's month stays as it was" {
  with_group(() => {
    (de, fr) = (new_company("DE"), new_company("FR"))
    upload_all(de, ["1,FR,sale,A,2027-01-10,40", "2,FR,sale,B,2027-01-31,900"])
    upload_all(fr, ["1,DE,purchase,B,2027-02-01,900"])
    submit_all([de, fr])
    before = fr.get("/months/2027-01/pairs/DE/FR")
    expect close_month(de).status() == 204

    expect is_refused(send(de, ["3,FR,sale,C,2027-01-31,1"]), 409, "month_closed")
    expect is_refused(send(fr, ["3,DE,sale,C,2027-01-31,1"]), 409, "month_closed")
    expect send(de, ["1,FR,sale,A,2027-01-10,40"]).int_at("unchanged") == 1
    upload_all(fr, ["2,DE,purchase,B,2027-02-02,-900"])
    set_limit("0")

    after = fr.get("/months/2027-01/pairs/DE/FR")
    for field in [
      "differences", "count", "timing", "gross_unexplained", "limit", "open_differences",
    ] {
      expect after.json_at(field) == before.json_at(field)
    }

    expect after.json_at("closed_by") == `["DE"]`
    expect fr.get("/months/2027-01/pairs/DE/FR?offset=1").json_at("differences")
      == "[{before.json_at("differences.1")}]"
    expect close_month(fr).status() == 204
    expect is_broken("frozen_difference_is_final", "update frozen_difference set shown = '[]'")
  })
}

test "a close and an upload that would break the limit never both succeed" {
  // Each choice gets orders of its own.
  (late, delay) = (each(0..3), each(0ms, 2ms, 8ms))
  with_group(() => {
    accountants = [new_company("DE"), new_company("FR")]
    submit_all(accountants)
    replies = simulate(only: [], () => tasks.map_index(3, i => {
      if i == late { _ = tasks.sleep(delay) }
      if i < 2 {
        close_month(accountants[i])
      } else {
        send(accountants[1], ["1,DE,sale,A,2027-01-10,51"])
      }
    }))

    statuses = replies.map(reply => reply.status())
    expect statuses == [204, 204, 409] or statuses == [409, 409, 200]
  })
}

test "the database refuses a close with no statement, one over its limit, and a late line" {
  with_group(() => {
    (de, fr) = (new_company("DE"), new_company("FR"))
    submit_all([de, fr])
    _ = close_month(de)
    expect is_broken("close_has_every_statement", "update company set closed_through = '2027-02'")
    expect is_broken(
      "frozen_statement_is_final",
      "update frozen_statement set gross_unexplained = 1",
    )
    expect is_broken(
      "within_limit",
      "insert into frozen_statement values ('DE', 'FR', '2027-02', 0, 0, 0, 0, 51, 50, 2, 2)",
    )
    expect is_broken(
      "parts_add_up",
      "insert into frozen_statement values ('DE', 'FR', '2027-02', 1, 0, 0, 0, 0, 50, 2, 2)",
    )
    expect is_broken(
      "line_is_added_to_open_month",
      """
        insert into line (company, number, counterparty, side, reference, date, amount, added_by)
        values ('FR', '1', 'DE', 'sale', 'A', '2027-01-31', 1, (select id from account where company = 'FR'))
        """,
    )
  })
}

test "next month takes over the late and the unexplained, and leaves what was settled" {
  with_group(() => {
    (de, fr) = (new_company("DE"), new_company("FR"))
    upload_all(de, [
      "1,FR,sale,AGREED,2027-01-10,7",
      "2,FR,sale,LATE,2027-01-31,900",
      "3,FR,sale,MISSING,2027-01-20,30",
      "4,FR,sale,NEW,2027-02-20,25",
    ])
    upload_all(fr, ["1,DE,purchase,AGREED,2027-01-10,7", "2,DE,purchase,LATE,2027-02-01,900"])
    submit_all([de, fr], "2027-02")
    expect close_month(de).status() == 204

    february = de.get("/months/2027-02/pairs/DE/FR")
    expect figures(february) == "55.00 = 0.00 late + 0.00 rates + 55.00"
    expect february.contains("LATE") and not february.contains("AGREED")
    expect is_refused(close_month(de, "2027-02"), 409, "over_limit")

    upload_all(fr, ["3,DE,purchase,MISSING,2027-02-25,30"])
    expect close_month(de, "2027-02").status() == 204
    march = de.get("/months/2027-03/pairs/DE/FR")
    expect march.int_at("count") == 1 and march.text_at("differences.0.lines.0.reference") == "NEW"
  })
}

test "a pair's month can change again once the controller has reopened it for both" {
  with_group(() => {
    (de, fr) = (new_company("DE"), new_company("FR"))
    submit_all([de, fr], "2027-02")
    for (accountant, month) in [(de, "2027-01"), (de, "2027-02"), (fr, "2027-01")] {
      expect close_month(accountant, month).status() == 204
    }

    late = ["1,FR,sale,A,2027-01-10,60"]
    expect de.post("/months/2027-02/reopen/DE", "").status() == 403
    expect is_refused(controller().post("/months/2027-01/reopen/DE", ""), 409, "later_month_closed")
    for month in ["2027-02", "2027-01", "2027-01"] {
      expect controller().post("/months/{month}/reopen/DE", "").status() == 204
    }

    expect is_refused(send(de, late), 409, "month_closed")
    expect is_broken("closed_month_keeps_statement", "delete from frozen_statement")
    expect controller().post("/months/2027-01/reopen/FR", "").status() == 204
    upload_all(de, late)
    expect next_up() == "DE submit"
    submit_all([de, fr])
    expect is_refused(close_month(fr), 409, "over_limit")
  })
}

test "the rates that a month was closed on can't be changed" {
  with_group(() => {
    (de, us) = (new_company("DE"), new_company("US", "USD"))
    _ = publish_rate("USD", "2027-01-31", "0.9")
    upload_all(de, ["1,US,sale,A,2027-01-31,1"])
    submit_all([de, us])
    expect close_month(us).status() == 204

    expect is_refused(
      publish_rate("USD", each("2027-01-31", "2027-01-05"), "0.8"),
      409,
      "month_closed",
    )
    expect publish_rate("USD", "2027-01-31", "0.9").status() == 204
    expect publish_rate("USD", "2027-02-01", "0.8").status() == 204
    expect publish_rate("GBP", "2027-01-31", "1.2").status() == 204
  })
}

test "bills that are numbered in another script are different bills, and don't cancel" {
  (one, other) = each(("請求１", "請求２"), ("INV-١", "INV-٢"), ("INV-Ⅰ", "INV-Ⅱ"), ("ดี", "ดู"))
  with_group(() => {
    (de, fr) = (new_company("DE"), new_company("FR"))
    upload_all(de, ["1,FR,sale,{one},2027-01-10,1000", "2,FR,sale,{other},2027-01-10,1000"])
    upload_all(fr, ["1,DE,purchase,{one},2027-01-10,1500", "2,DE,purchase,{other},2027-01-10,500"])
    submit_all([de, fr])
    expect de.get("/months/2027-01/pairs/DE/FR").text_at("gross_unexplained") == "1000.00"
    expect is_refused(close_month(de), 409, "over_limit")
  })
}

test "a bill and a credit note aren't summed together because next month's lines turn one around" {
  with_group(() => {
    (de, fr) = (new_company("DE"), new_company("FR"))
    upload_all(fr, ["1,DE,purchase,PO-9,2027-01-10,20"])
    upload_all(de, [
      "1,FR,sale,INV-2,2027-01-10,7000",
      "2,FR,sale,CN-3,2027-01-10,-6980",
      "3,FR,sale,INV-2,2027-02-01,-6990",
      "4,FR,sale,CN-3,2027-02-01,6990",
    ])
    submit_all([de, fr])
    expect de.get("/months/2027-01/pairs/DE/FR").text_at("gross_unexplained") == "14000.00"
    expect is_refused(close_month(de), 409, "over_limit")
  })
}

test "a bill and a credit note that the sister only books next month aren't settled yet" {
  with_group(() => {
    (de, fr) = (new_company("DE"), new_company("FR"))
    upload_all(de, ["1,FR,sale,INV-2,2027-01-10,7000", "2,FR,sale,CN-3,2027-01-10,-7000"])
    upload_all(fr, ["1,DE,purchase,INV-2+CN-3,2027-02-03,0"])
    submit_all([de, fr], "2027-02")
    expect close_month(fr).status() == 204
    expect de.get("/months/2027-02/pairs/DE/FR").int_at("open_differences") == 0

    expect withdraw(fr, ["1"]).status() == 204
    expect de.get("/months/2027-02/pairs/DE/FR").text_at("gross_unexplained") == "14000.00"
    expect is_refused(close_month(fr, "2027-02"), 409, "over_limit")
  })
}

test "what the sister books next month finds its bill, even if that was credited in full" {
  with_group(() => {
    (de, fr) = (new_company("DE"), new_company("FR"))
    upload_all(de, ["1,FR,sale,INV-1,2027-01-30,1000", "2,FR,sale,CN-2,2027-01-31,-1000"])
    upload_all(fr, ["1,DE,purchase,INV-1,2027-02-02,1000"])
    choose(de, ["2"], "INV-1")
    submit_all([de, fr])
    expect close_month(de).status() == 204

    upload_all(fr, ["2,DE,purchase,INV-1,2027-03-01,-1000"])
    expect figures(de.get("/months/2027-02/pairs/DE/FR"))
      == "-1000.00 = -1000.00 late + 0.00 rates + 0.00"
  })
}

test "a closing rate that the table asks for can be given after another pair has closed a later month" {
  with_group(() => {
    (de, fr, us) = (new_company("DE"), new_company("FR"), new_company("US", "USD"))

    // The 31st of January is a Sunday.
    for date in ["2027-01-29", "2027-02-28"] { _ = publish_rate("USD", date, "0.9") }
    upload_all(fr, ["1,US,sale,A,2027-01-29,1"])
    upload_all(de, ["1,US,sale,A,2027-02-10,1"])
    submit_all([de, fr, us], "2027-02")
    expect close_month(de).status() == 204 and close_month(de, "2027-02").status() == 204

    expect fr.get("/months/2027-01/pairs/FR/US").text_at("next.action") == "publish_rates"
    expect publish_rate("USD", "2027-01-31", "0.9").status() == 204
    expect close_month(fr).status() == 204
  })
}

test "a list's bill that's booked next month is timing, unless it has a line of its own there" {
  (lister, has_own_line, expected) = each(
    ("FR", false, "-200.00 = -200.00 late + 0.00 rates + 0.00"),
    ("FR", true, "-200.00 = 0.00 late + 0.00 rates + -200.00"),
    ("DE", false, "200.00 = 200.00 late + 0.00 rates + 0.00"),
  )
  with_group(() => {
    both = ["DE", "FR"].map(code => new_company(code, first_month: "2026-11"))
    for at, trade in ["FR,sale", "DE,purchase"] {
      late = "2,{trade},B,2026-12-02,200"
      if both[at].name == lister {
        upload_all(both[at], ["1,{trade},A;B,2026-11-03,300"])
        if has_own_line { upload_all(both[at], [late]) }
      } else {
        upload_all(both[at], ["1,{trade},A,2026-11-03,100", late])
      }
    }

    submit_all(both, "2026-11")
    expect figures(controller().get("/months/2026-11/pairs/DE/FR")) == expected
    for each in both {
      expect close_month(each, "2026-11").status() == if has_own_line { 409 } else { 204 }
    }

    expect controller().get("/months/2026-12/pairs/DE/FR").text_at("gross_unexplained")
      == if has_own_line { "200.00" } else { "0.00" }
  })
}
