// The automatic rules for pairing, as accountants see them on the real server.
import keys
import server/scenarios
import ./november { both_close, buy, de, differences, fr, gross, sell, with_november }
import ./scenes { choose, upload_all }

with scenarios
with Keys, keys.KeyChecks = scenes.server_keys()

// ## Lists and next month's lines

test "next month's credit note doesn't take a bill away from the purchase that lists it" {
  has_seller_credited = each(false, true)
  with_november(() => {
    sell(de, fr, ["INV-1 1000", "INV-2 500"])
    buy(fr, de, ["INV-1;INV-2 1500"])
    buy(fr, de, ["INV-1 -100 12-05"])
    if has_seller_credited { sell(de, fr, ["INV-1 -100 12-05"]) }
    expect gross() == "0.00"
    expect both_close(de, fr)
    expect gross("2026-12") == if has_seller_credited { "0.00" } else { "100.00" }
  })
}

test "nor does it take a purchase away from the sale that lists it" {
  with_november(() => {
    sell(de, fr, ["INV-1;INV-2 1500"])
    sell(de, fr, ["INV-1 -100 12-05"])
    buy(fr, de, ["INV-1 1000", "INV-2 500"])
    expect gross() == "0.00"
    expect both_close(de, fr)
  })
}

// ## Spelling

test "punctuation between letters doesn't keep a bill from its purchase" {
  (billed, booked) = each(("DE-INV-42", "DEINV42"), ("R.E. 42", "re042"))
  with_november(() => {
    upload_all(de, ["bill,FR,sale,{billed},2026-11-03,1000"])
    upload_all(fr, ["purchase,DE,purchase,{booked},2026-11-03,990"])
    expect differences("DE/FR") == ["reference: bill, purchase: 10.00"]
    expect both_close(de, fr)
  })
}

test "punctuation between digits keeps two numbers apart" {
  (billed, booked) = each(("1-23", "12-3"), ("2026-0043", "20260043"))
  with_november(() => {
    sell(de, fr, ["{billed} 1000"])
    buy(fr, de, ["{booked} 990"])
    expect differences("DE/FR")
      == ["unpaired: {billed} 1000: 1000.00", "unpaired: {booked} 990: -990.00"]
    expect gross() == "1990.00"
  })
}

test "a list or a choice needn't have the punctuation of the bills that it names" {
  with_november(() => {
    sell(de, fr, ["DE-INV-1 600", "DE-INV-2 400", "DE-INV-3 75"])
    buy(fr, de, ["DEINV1;DEINV2 990", "PO-7 70"])
    choose(fr, ["PO-7 70"], "DEINV3")
    expect differences("DE/FR") == [
      "listed_references: DE-INV-1 600, DE-INV-2 400, DEINV1;DEINV2 990: 10.00",
      "reference: DE-INV-3 75, PO-7 70: 5.00",
    ]
  })
}
