// Which choices by hand count, as accountants see it on the real server.
import keys
import server/scenarios
import ./november {
  both_are_over_limit, both_close, buy, de, differences, fr, gross, report, sell, with_november,
}
import ./scenes { adjust, choose, remove_choice, withdraw }

with scenarios
with Keys, keys.KeyChecks = scenes.server_keys()

test "a bill and a credit note that are paired by hand don't cancel" {
  with_november(() => {
    sell(de, fr, ["INV-1 1000", "INV-2 7000", "CN-3 -7000"])
    buy(fr, de, ["INV-1 1000"])
    choose(de, ["INV-2 7000", "CN-3 -7000"], "INV-1")
    expect gross() == "14000.00"
    expect both_are_over_limit(de, fr)
  })
}

test "choices that were made before the sister's line came are held to the same rule" {
  with_november(() => {
    sell(de, fr, ["INV-1 1000", "INV-2 7000", "CN-3 -7000"])
    choose(de, ["INV-2 7000", "CN-3 -7000"], "INV-1")
    buy(fr, de, ["INV-1 1000"])
    expect gross() == "14000.00"
  })
}

test "the buyer's choices are held to the same rule" {
  with_november(() => {
    sell(de, fr, ["INV-1 1000"])
    buy(fr, de, ["INV-1 1000", "PO-8 300", "PO-9 -300"])
    choose(fr, ["PO-8 300", "PO-9 -300"], "INV-1")
    expect gross() == "600.00"
  })
}

test "a choice that doesn't count is saved and shown, and counts once the obstacle is withdrawn" {
  with_november(() => {
    sell(de, fr, ["INV-1 1000", "INV-2 500", "CN-3 -70"])
    buy(fr, de, ["INV-1 1490"])
    choose(de, ["INV-2 500", "CN-3 -70"], "INV-1")
    expect gross() == "1060.00"
    expect de.get("/lines").text_at("items.1.pair_with") == "INV-1"
    expect report("DE/FR").text_at("differences.0.paired_by") == "unpaired"
    expect report("DE/FR").text_at("differences.0.lines.0.pair_with") == "INV-1"

    expect withdraw(de, ["CN-3 -70"]).status() == 204
    expect gross() == "10.00"
  })
}

test "carried lines don't cancel, and their frozen month keeps its figures" {
  with_november(() => {
    sell(de, fr, ["INV-2 20", "CN-3 -20"])
    expect both_close(de, fr)
    sell(de, fr, ["INV-1 1000 12-03"])
    buy(fr, de, ["INV-1 1000 12-03"])
    choose(de, ["INV-2 20", "CN-3 -20"], "INV-1")
    expect gross("2026-12") == "40.00" and gross() == "40.00"
  })
}

test "a credit note that's dated next month doesn't turn a missing bill into timing" {
  with_november(() => {
    sell(de, fr, ["INV-1 1000", "INV-2 7000"])
    sell(de, fr, ["CN-3 -7000 12-03"])
    buy(fr, de, ["INV-1 1000"])
    choose(de, ["INV-2 7000", "CN-3 -7000 12-03"], "INV-1")
    expect gross() == "7000.00"
  })
}

test "a credit note that's reversed next month doesn't cancel a bill in this one" {
  with_november(() => {
    sell(de, fr, ["INV-1 1000", "INV-2 7000", "CN-3 -7000"])
    sell(de, fr, ["CN-3 7000 12-03"])
    buy(fr, de, ["INV-1 1000"])
    choose(de, ["INV-2 7000", "CN-3 -7000", "CN-3 7000 12-03"], "INV-1")
    expect gross() == "14000.00"
  })
}

test "a bill or a credit note can join a document that's paired by its reference" {
  (second, purchase, left) =
    each(("INV-2 500", "INV-1 1490", "10.00"), ("CN-2 -200", "INV-1 800", "0.00"))
  with_november(() => {
    sell(de, fr, ["INV-1 1000", second])
    buy(fr, de, [purchase])
    choose(de, [second], "INV-1")
    expect gross() == left
    expect both_close(de, fr)
  })
}

test "lines with one reference are one document, whatever their signs" {
  credit = each("INV-1 -100", "inv001 -100")
  with_november(() => {
    sell(de, fr, ["INV-1 1000", credit])
    buy(fr, de, ["PO-7 880"])
    choose(de, ["INV-1 1000", credit], "PO-7")
    expect gross() == "20.00"
    expect both_close(de, fr)
  })
}

test "a bill and its credit note go with one net purchase once the buyer has chosen the bill" {
  with_november(() => {
    sell(de, fr, ["INV-1 1000", "CN-2 -200"])
    buy(fr, de, ["PO-7 800"])
    choose(de, ["INV-1 1000", "CN-2 -200"], "PO-7")
    expect gross() == "2000.00"

    remove_choice(de, "INV-1 1000")
    choose(fr, ["PO-7 800"], "INV-1")
    expect gross() == "0.00"
    expect both_close(de, fr)
  })
}

test "an adjustment with the same reference and choice as the line it corrects joins that line" {
  with_november(() => {
    sell(de, fr, ["INV-1 1000", "CN-2 -200"])
    buy(fr, de, ["PO-7 700"])
    choose(de, ["CN-2 -200"], "PO-7")
    choose(fr, ["PO-7 700"], "INV-1")
    expect gross() == "100.00"

    expect adjust(fr, "J1,DE,purchase,PO-7,2026-11-03,100").status() == 201
    choose(fr, ["J1"], "INV-1")
    expect gross() == "0.00"
    expect both_close(de, fr)
  })
}

test "two companies can't pair several documents with several between them" {
  is_seller_first = each(true, false)
  with_november(() => {
    sell(de, fr, ["INV-1 1000", "INV-2 1000"])
    buy(fr, de, ["INV-1 1500", "INV-2 500"])
    if is_seller_first { choose(de, ["INV-2 1000"], "INV-1") }
    choose(fr, ["INV-2 500"], "INV-1")
    if not is_seller_first { choose(de, ["INV-2 1000"], "INV-1") }

    found = report("DE/FR")
    expect gross() == "1000.00" and found.int_at("count") == 2
    expect [0, 1].map(at => found.text_at("differences.{at}.unexplained")) == ["-500.00", "500.00"]
    expect both_are_over_limit(de, fr)

    remove_choice(de, "INV-2 1000")
    expect gross() == "2000.00"
  })
}

test "a choice of a sale that's paired elsewhere doesn't net off two purchases" {
  with_november(() => {
    sell(de, fr, ["INV-1 1000"])
    buy(fr, de, ["PO-7 1000", "INV-1 7000", "CN-3 -7000"])
    choose(de, ["INV-1 1000"], "PO-7")
    choose(fr, ["CN-3 -7000"], "INV-1")
    expect gross() == "14000.00"
    expect both_are_over_limit(de, fr)

    remove_choice(de, "INV-1 1000")
    expect gross() == "2000.00"
  })
}

test "a sale's choice goes with the purchase that's still under that reference, in any order" {
  (purchases, is_second_paired) =
    (each(["PO-7 990", "PO-7 490"], ["PO-7 490", "PO-7 990"]), each(false, true))
  with_november(() => {
    sell(de, fr, ["INV-1 1000", "INV-2 500"])
    buy(fr, de, purchases)
    choose(fr, ["PO-7 990"], "INV-1")
    choose(de, ["INV-2 500"], "PO-7")
    if is_second_paired { choose(fr, ["PO-7 490"], "INV-2") }
    expect differences("DE/FR")
      == ["reference: INV-1 1000, PO-7 990: 10.00", "reference: INV-2 500, PO-7 490: 10.00"]
    expect both_close(de, fr)
  })
}

test "next month's purchase doesn't keep a sale's choice from following the booked one" {
  is_late_first = each(false, true)
  with_november(() => {
    sell(de, fr, ["INV-1 1000", "CN-2 -200"])
    if is_late_first { buy(fr, de, ["PO-7 300 12-03"]) }
    buy(fr, de, ["PO-7 800"])
    if not is_late_first { buy(fr, de, ["PO-7 300 12-03"]) }
    choose(de, ["CN-2 -200"], "PO-7")
    choose(fr, ["PO-7 800"], "INV-1")
    expect differences("DE/FR") == ["reference: CN-2 -200, INV-1 1000, PO-7 800: 0.00"]
  })
}

test "a barred choice doesn't give a sale somewhere to go, until the buyer removes it" {
  with_november(() => {
    sell(de, fr, ["INV-1 1000", "INV-2 500", "INV-3 70"])
    buy(fr, de, ["PO-7 60", "PO-7 490", "CN-9 -25"])
    choose(de, ["INV-3 70"], "PO-7")
    choose(fr, ["PO-7 490"], "INV-2")
    choose(fr, ["PO-7 60", "CN-9 -25"], "INV-1")
    expect gross() == "1165.00"
    expect differences("DE/FR") == [
      "reference: INV-2 500, PO-7 490: 10.00",
      "unpaired: CN-9 -25: 25.00",
      "unpaired: INV-1 1000: 1000.00",
      "unpaired: INV-3 70: 70.00",
      "unpaired: PO-7 60: -60.00",
    ]

    remove_choice(fr, "PO-7 60")
    expect gross() == "1045.00"
    expect differences("DE/FR") == [
      "reference: CN-9 -25, INV-1 1000: 1025.00",
      "reference: INV-2 500, PO-7 490: 10.00",
      "reference: INV-3 70, PO-7 60: 10.00",
    ]
  })
}
