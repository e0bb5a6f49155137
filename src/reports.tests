import keys
import server/scenarios
import ./november { sell, with_november }
import ./scenes {
  controller, figures, new_company, next_up, publish_rate, submit_all, upload_all, with_group,
}

with scenarios
with Keys, keys.KeyChecks = scenes.server_keys()

test "a pair's difference is split into timing, exchange and unexplained" {
  with_group(() => {
    (de, us) = (new_company("DE"), new_company("US", "USD"))
    for (date, rate) in [("2027-01-01", "0.8"), ("2027-01-31", "0.9")] {
      _ = publish_rate("USD", date, rate)
    }

    upload_all(de, [
      "1,US,sale,INV-1,2027-01-10,800",
      "2,US,sale,INV-2,2027-01-30,450",
      "3,US,sale,INV-3,2027-01-12,160",
      "4,US,purchase,P-77,2027-01-20,40",
    ])
    upload_all(us, [
      "1,DE,purchase,inv001,2027-01-11,1000",
      "2,DE,purchase,inv002,2027-02-02,500",
      "3,DE,purchase,inv003,2027-01-12,100",
      "4,DE,sale,9001,2027-01-19,50",
    ])

    report = us.get("/months/2027-01/pairs/US/DE")
    expect figures(report, "differences.0.") == "70.00 = 0.00 late + -10.00 rates + 80.00"
    expect figures(report, "differences.1.") == "450.00 = 450.00 late + 0.00 rates + 0.00"
    expect figures(report, "differences.2.") == "-100.00 = 0.00 late + -100.00 rates + 0.00"
    expect figures(report, "differences.3.") == "5.00 = 0.00 late + 5.00 rates + 0.00"
    expect figures(report) == "425.00 = 450.00 late + -105.00 rates + 80.00"
    expect report.text_at("differences.0.lines.1.reference") == "inv003"
    expect report.text_at("differences.3.seller") == "US"
    expect report.text_at("differences.3.paired_by") == "amount"

    page = controller().get("/months/2027-01/pairs/DE/US?offset=1&limit=1")
    expect page.json_at("differences") == "[{report.json_at("differences.1")}]"
    expect page.int_at("count") == 4
    expect de.get("/months/2027-01/pairs/DE/US?offset=9").int_at("differences.size") == 0
  })
}

test "rounding to whole yen isn't a disagreement, but two yen more is" {
  with_group(() => {
    (de, jp) = (new_company("DE"), new_company("JP", "JPY", decimals: 0))
    _ = publish_rate("JPY", "2027-01-01", "0.031")
    upload_all(de, ["1,JP,sale,A,2027-01-10,100", "2,JP,sale,B,2027-01-10,100"])
    upload_all(jp, ["1,DE,purchase,A,2027-01-10,3226", "2,DE,purchase,B,2027-01-10,3228"])

    report = de.get("/months/2027-01/pairs/DE/JP")
    expect figures(report, "differences.0.") == "-0.07 = 0.00 late + 0.00 rates + -0.07"
    expect figures(report, "differences.1.") == "-0.01 = 0.00 late + -0.01 rates + 0.00"
  })
}

test "a line that's two months late, or far in the future, explains nothing" {
  with_group(() => {
    (de, fr) = (new_company("DE"), new_company("FR"))
    upload_all(de, ["1,FR,sale,A,2027-01-31,100", "2,FR,sale,B,2027-01-31,10"])
    upload_all(fr, ["1,DE,purchase,A,2027-03-01,100", "2,DE,purchase,B,9999-12-31,10"])
    expect de.get("/months/2027-01/pairs/DE/FR").text_at("unexplained") == "110.00"
    expect de.get("/months/9999-12/pairs/DE/FR").text_at("unexplained") == "0.00"
  })
}

test "a pair's differences are hidden from other companies" {
  with_group(() => {
    (de, _, it) = (new_company("DE"), new_company("FR"), new_company("IT"))
    expect it.get("/months/2027-01/pairs/DE/FR").status() == 404
    for path in ["2027-01/pairs/DE/DE", "2027-01/pairs/DE/XX", "2026-12/pairs/DE/FR"] {
      expect de.get("/months/{path}").status() == 404
    }
  })
}

test "the table has every pair for the controller, and their own for an accountant" {
  with_group(() => {
    (de, fr, it) = (new_company("DE"), new_company("FR"), new_company("IT"))
    _ = new_company("PT", first_month: "2027-02")
    upload_all(it, ["1,FR,sale,A,2027-01-10,70"])
    upload_all(fr, ["1,IT,sale,B,2027-01-10,-70"])

    all = controller().get("/months/2027-01")
    expect all.int_at("pairs.size") == 3 and all.json_at("pairs.2.companies") == `["FR","IT"]`
    expect all.text_at("pairs.2.unexplained") == "0.00"
    expect all.text_at("pairs.2.gross_unexplained") == "140.00"
    expect all.json_at("pairs.2.is_over_limit") == "true"
    expect all.int_at("pairs.2.open_differences") == 2
      and all.int_at("pairs.0.open_differences") == 0
    expect it.get("/months/2027-01").json_at("pairs.1") == all.json_at("pairs.2")
    expect de.get("/months/2027-01").json_at("pairs")
      == "[{all.json_at("pairs.0")},{all.json_at("pairs.1")}]"
  })
}

test "the table says who has to act next" {
  with_group(() => {
    (de, us) = (new_company("DE"), new_company("US", "USD"))
    _ = publish_rate("USD", "2027-01-01", "1")
    upload_all(de, ["1,US,sale,A,2027-01-10,100"])
    expect next_up() == "DE submit"
    submit_all([de])
    expect next_up() == "US submit"
    submit_all([us])
    expect next_up() == "controller publish_rates"
    _ = publish_rate("USD", "2027-01-31", "1")
    expect next_up() == "US resolve"
    upload_all(us, ["1,DE,purchase,A,2027-01-10,90", "2,DE,purchase,B,2027-01-10,60"])
    expect next_up() == "DE resolve"
    upload_all(de, ["2,US,sale,B,2027-01-10,60"])
    expect next_up() == "DE close"
    expect de.get("/months/2027-01/pairs/DE/US").text_at("differences.0.next_party") == "US"
  })
}

test "whoever has the most waiting for them is next, and in a tie the first by code" {
  (amount, expected) = each(("100", "DE"), ("100.01", "FR"))
  with_november(() => {
    sell(november.de, november.fr, ["INV-1 {amount}"])
    sell(november.fr, november.de, ["INV-1 100"])
    shown = november.report("DE/FR")
    expect shown.int_at("count") == 2
    for at in 0..2 {
      expect shown.text_at("differences.{at}.next_party") == shown.text_at("differences.{at}.buyer")
    }

    expect shown.text_at("next.party") == expected and shown.text_at("next.action") == "resolve"
  })
}
