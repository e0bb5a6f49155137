import keys
import server/scenarios
import ./november {
  both_are_over_limit, both_close, buy, close, de, differences, fr, gross, report, sell,
  with_november,
}
import ./scenes {
  adjust, choice_json, choose, is_broken, is_refused, pairing_path, remove_choice, upload_all,
  withdraw,
}

with scenarios
with Keys, keys.KeyChecks = scenes.server_keys()

test "an accountant pairs their own line by hand, and can undo that" {
  with_november(() => {
    sell(de, fr, ["A 100"])
    buy(fr, de, ["X 90"])
    path = pairing_path("FR", "X 90")
    expect de.put(path, choice_json("A")).status() == 404
    expect fr.put(path, choice_json("A")).status() == 204
    expect de.delete(path).status() == 404
    expect gross() == "10.00"
    expect fr.delete(path).status() == 204
    expect gross() == "190.00"
    expect is_broken("line_is_never_rewritten", "update line set amount = 0")
  })
}

test "after a close, a carried line can be paired, and a settled one can't" {
  with_november(() => {
    sell(de, fr, ["A 20", "B 5"])
    buy(fr, de, ["X 19", "B 5"])
    expect close(de).status() == 204

    expect is_refused(fr.put(pairing_path("FR", "B 5"), choice_json("A")), 409, "month_closed")
    choose(fr, ["X 19"], "A")
    expect gross() == "39.00" and gross("2026-12") == "1.00"
  })
}

// ## Which choices count

test "a bill and a credit note that are paired by hand don't cancel" {
  with_november(() => {
    sell(de, fr, ["INV-1 1000", "INV-2 7000", "CN-3 -7000"])
    buy(fr, de, ["INV-1 1000"])
    choose(de, ["INV-2 7000", "CN-3 -7000"], "INV-1")
    expect gross() == "14000.00"
    expect both_are_over_limit(de, fr)
  })
}

test "choices that were made before the sister's line came are held to the same rule" {
  with_november(() => {
    sell(de, fr, ["INV-1 1000", "INV-2 7000", "CN-3 -7000"])
    choose(de, ["INV-2 7000", "CN-3 -7000"], "INV-1")
    buy(fr, de, ["INV-1 1000"])
    expect gross() == "14000.00"
  })
}

test "the buyer's choices are held to the same rule" {
  with_november(() => {
    sell(de, fr, ["INV-1 1000"])
    buy(fr, de, ["INV-1 1000", "PO-8 300", "PO-9 -300"])
    choose(fr, ["PO-8 300", "PO-9 -300"], "INV-1")
    expect gross() == "600.00"
  })
}

test "a choice that doesn't count is saved and shown, and counts once the obstacle is withdrawn" {
  with_november(() => {
    sell(de, fr, ["INV-1 1000", "INV-2 500", "CN-3 -70"])
    buy(fr, de, ["INV-1 1490"])
    choose(de, ["INV-2 500", "CN-3 -70"], "INV-1")
    expect gross() == "1060.00"
    expect de.get("/lines").text_at("items.1.pair_with") == "INV-1"
    expect report("DE/FR").text_at("differences.0.paired_by") == "unpaired"
    expect report("DE/FR").text_at("differences.0.lines.0.pair_with") == "INV-1"

    expect withdraw(de, ["CN-3 -70"]).status() == 204
    expect gross() == "10.00"
  })
}

test "carried lines don't cancel, and their frozen month keeps its figures" {
  with_november(() => {
    sell(de, fr, ["INV-2 20", "CN-3 -20"])
    expect both_close(de, fr)
    sell(de, fr, ["INV-1 1000 12-03"])
    buy(fr, de, ["INV-1 1000 12-03"])
    choose(de, ["INV-2 20", "CN-3 -20"], "INV-1")
    expect gross("2026-12") == "40.00" and gross() == "40.00"
  })
}

test "a credit note that's dated next month doesn't turn a missing bill into timing" {
  with_november(() => {
    sell(de, fr, ["INV-1 1000", "INV-2 7000"])
    sell(de, fr, ["CN-3 -7000 12-03"])
    buy(fr, de, ["INV-1 1000"])
    choose(de, ["INV-2 7000", "CN-3 -7000 12-03"], "INV-1")
    expect gross() == "7000.00"
  })
}

test "a credit note that's reversed next month doesn't cancel a bill in this one" {
  with_november(() => {
    sell(de, fr, ["INV-1 1000", "INV-2 7000", "CN-3 -7000"])
    sell(de, fr, ["CN-3 7000 12-03"])
    buy(fr, de, ["INV-1 1000"])
    choose(de, ["INV-2 7000", "CN-3 -7000", "CN-3 7000 12-03"], "INV-1")
    expect gross() == "14000.00"
  })
}

test "a bill or a credit note can join a document that's paired by its reference" {
  (second, purchase, left) =
    each(("INV-2 500", "INV-1 1490", "10.00"), ("CN-2 -200", "INV-1 800", "0.00"))
  with_november(() => {
    sell(de, fr, ["INV-1 1000", second])
    buy(fr, de, [purchase])
    choose(de, [second], "INV-1")
    expect gross() == left
    expect both_close(de, fr)
  })
}

test "lines with one reference are one document, whatever their signs" {
  credit = each("INV-1 -100", "inv001 -100")
  with_november(() => {
    sell(de, fr, ["INV-1 1000", credit])
    buy(fr, de, ["PO-7 880"])
    choose(de, ["INV-1 1000", credit], "PO-7")
    expect gross() == "20.00"
    expect both_close(de, fr)
  })
}

test "a bill and its credit note go with one net purchase once the buyer has chosen the bill" {
  with_november(() => {
    sell(de, fr, ["INV-1 1000", "CN-2 -200"])
    buy(fr, de, ["PO-7 800"])
    choose(de, ["INV-1 1000", "CN-2 -200"], "PO-7")
    expect gross() == "2000.00"

    remove_choice(de, "INV-1 1000")
    choose(fr, ["PO-7 800"], "INV-1")
    expect gross() == "0.00"
    expect both_close(de, fr)
  })
}

test "an adjustment with the same reference and choice as the line it corrects joins that line" {
  with_november(() => {
    sell(de, fr, ["INV-1 1000", "CN-2 -200"])
    buy(fr, de, ["PO-7 700"])
    choose(de, ["CN-2 -200"], "PO-7")
    choose(fr, ["PO-7 700"], "INV-1")
    expect gross() == "100.00"

    expect adjust(fr, "J1,DE,purchase,PO-7,2026-11-03,100").status() == 201
    choose(fr, ["J1"], "INV-1")
    expect gross() == "0.00"
    expect both_close(de, fr)
  })
}

test "two companies can't pair several documents with several between them" {
  is_seller_first = each(true, false)
  with_november(() => {
    sell(de, fr, ["INV-1 1000", "INV-2 1000"])
    buy(fr, de, ["INV-1 1500", "INV-2 500"])
    if is_seller_first { choose(de, ["INV-2 1000"], "INV-1") }
    choose(fr, ["INV-2 500"], "INV-1")
    if not is_seller_first { choose(de, ["INV-2 1000"], "INV-1") }

    found = report("DE/FR")
    expect gross() == "1000.00" and found.int_at("count") == 2
    expect [0, 1].map(at => found.text_at("differences.{at}.unexplained")) == ["-500.00", "500.00"]
    expect both_are_over_limit(de, fr)

    remove_choice(de, "INV-2 1000")
    expect gross() == "2000.00"
  })
}

test "a choice of a sale that's paired elsewhere doesn't net off two purchases" {
  with_november(() => {
    sell(de, fr, ["INV-1 1000"])
    buy(fr, de, ["PO-7 1000", "INV-1 7000", "CN-3 -7000"])
    choose(de, ["INV-1 1000"], "PO-7")
    choose(fr, ["CN-3 -7000"], "INV-1")
    expect gross() == "14000.00"
    expect both_are_over_limit(de, fr)

    remove_choice(de, "INV-1 1000")
    expect gross() == "2000.00"
  })
}

test "a sale's choice goes with the purchase that's still under that reference, in any order" {
  (purchases, is_second_paired) =
    (each(["PO-7 990", "PO-7 490"], ["PO-7 490", "PO-7 990"]), each(false, true))
  with_november(() => {
    sell(de, fr, ["INV-1 1000", "INV-2 500"])
    buy(fr, de, purchases)
    choose(fr, ["PO-7 990"], "INV-1")
    choose(de, ["INV-2 500"], "PO-7")
    if is_second_paired { choose(fr, ["PO-7 490"], "INV-2") }
    expect differences("DE/FR")
      == ["reference: INV-1 1000, PO-7 990: 10.00", "reference: INV-2 500, PO-7 490: 10.00"]
    expect both_close(de, fr)
  })
}

test "next month's purchase doesn't keep a sale's choice from following the booked one" {
  is_late_first = each(false, true)
  with_november(() => {
    sell(de, fr, ["INV-1 1000", "CN-2 -200"])
    if is_late_first { buy(fr, de, ["PO-7 300 12-03"]) }
    buy(fr, de, ["PO-7 800"])
    if not is_late_first { buy(fr, de, ["PO-7 300 12-03"]) }
    choose(de, ["CN-2 -200"], "PO-7")
    choose(fr, ["PO-7 800"], "INV-1")
    expect differences("DE/FR") == ["reference: CN-2 -200, INV-1 1000, PO-7 800: 0.00"]
  })
}

// ## Lists and next month's lines

test "next month's credit note doesn't take a bill away from the purchase that lists it" {
  has_seller_credited = each(false, true)
  with_november(() => {
    sell(de, fr, ["INV-1 1000", "INV-2 500"])
    buy(fr, de, ["INV-1;INV-2 1500"])
    buy(fr, de, ["INV-1 -100 12-05"])
    if has_seller_credited { sell(de, fr, ["INV-1 -100 12-05"]) }
    expect gross() == "0.00"
    expect both_close(de, fr)
    expect gross("2026-12") == if has_seller_credited { "0.00" } else { "100.00" }
  })
}

test "nor does it take a purchase away from the sale that lists it" {
  with_november(() => {
    sell(de, fr, ["INV-1;INV-2 1500"])
    sell(de, fr, ["INV-1 -100 12-05"])
    buy(fr, de, ["INV-1 1000", "INV-2 500"])
    expect gross() == "0.00"
    expect both_close(de, fr)
  })
}

// ## Spelling

test "punctuation between letters doesn't keep a bill from its purchase" {
  (billed, booked) = each(("DE-INV-42", "DEINV42"), ("R.E. 42", "re042"))
  with_november(() => {
    upload_all(de, ["bill,FR,sale,{billed},2026-11-03,1000"])
    upload_all(fr, ["purchase,DE,purchase,{booked},2026-11-03,990"])
    expect differences("DE/FR") == ["reference: bill, purchase: 10.00"]
    expect both_close(de, fr)
  })
}

test "punctuation between digits keeps two numbers apart" {
  (billed, booked) = each(("1-23", "12-3"), ("2026-0043", "20260043"))
  with_november(() => {
    sell(de, fr, ["{billed} 1000"])
    buy(fr, de, ["{booked} 990"])
    expect differences("DE/FR")
      == ["unpaired: {billed} 1000: 1000.00", "unpaired: {booked} 990: -990.00"]
    expect gross() == "1990.00"
  })
}

test "a list or a choice needn't have the punctuation of the bills that it names" {
  with_november(() => {
    sell(de, fr, ["DE-INV-1 600", "DE-INV-2 400", "DE-INV-3 75"])
    buy(fr, de, ["DEINV1;DEINV2 990", "PO-7 70"])
    choose(fr, ["PO-7 70"], "DEINV3")
    expect differences("DE/FR") == [
      "listed_references: DE-INV-1 600, DE-INV-2 400, DEINV1;DEINV2 990: 10.00",
      "reference: DE-INV-3 75, PO-7 70: 5.00",
    ]
  })
}
