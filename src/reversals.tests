import keys
import server/scenarios
import ./november { both_are_over_limit, both_close, buy, de, report, sell, us, with_november }
import ./scenes { adjust, choose, figures }

with scenarios
with Keys, keys.KeyChecks = scenes.server_keys()

test "a bill that's booked twice agrees once one is reversed, though the rate has moved" {
  (reversal, expected) = each(
    ("INV-1 -100000 11-25", "10000.00 = 0.00 late + 10000.00 rates + 0.00"),
    ("INV-1 -100000 12-02", "-70000.00 = -90000.00 late + 20000.00 rates + 0.00"),
  )
  with_november(() => {
    sell(de, us, ["INV-1 90000"])
    buy(us, de, ["INV-1 100000", "INV-1 100000 11-04", reversal])
    expect figures(report("DE/US")) == expected
    expect both_close(de, us)
    expect report("DE/US", "2026-12", reader: de).text_at("gross_unexplained") == "0.00"
  })
}

test "a purchase that's wholly reversed explains none of the bill, however that's booked" {
  (sign, way) = (each(1, -1), each("upload", "adjustment", "choice"))
  with_november(() => {
    sell(de, us, ["INV-1 {900 * sign}"])
    buy(us, de, ["INV-1 {9000 * sign}"])
    reversal = -9000 * sign
    match way {
      "upload" => buy(us, de, ["INV-1 {reversal} 11-25"])
      "adjustment" =>
        expect adjust(us, "J1,DE,purchase,INV-1,2026-11-25,{reversal}").status() == 201
      else => {
        buy(us, de, ["CN-9 {reversal} 11-25"])
        choose(us, ["CN-9 {reversal} 11-25"], "INV-1")
      }
    }

    expect figures(report("DE/US")) == "{900 * sign}.00 = 0.00 late + 0.00 rates + {900 * sign}.00"
    expect both_are_over_limit(de, us)
  })
}

test "a reversal undoes the latest purchases first" {
  with_november(() => {
    sell(de, us, ["INV-1 900"])
    buy(us, de, ["INV-1 1000", "INV-1 500 11-21", "INV-1 -700 11-25"])
    expect figures(report("DE/US")) == "260.00 = 0.00 late + 80.00 rates + 180.00"
  })
}

test "a purchase that's reversed and booked again on one day keeps its first rate" {
  sign = each(1, -1)
  with_november(() => {
    sell(de, us, ["INV-1 900"])
    buy(us, de, ["INV-1 1000", "INV-1 {1000 * sign} 11-25", "INV-1 {-1000 * sign} 11-25"])
    expect figures(report("DE/US")) == "100.00 = 0.00 late + 100.00 rates + 0.00"
  })
}

test "a credit note that the seller has too keeps its own rate, but only once" {
  with_november(() => {
    sell(de, us, ["INV-1 900", "INV-1 -80 11-25"])
    buy(us, de, ["INV-1 1000", "INV-1 -100 11-25"])
    expect figures(report("DE/US")) == "100.00 = 0.00 late + 100.00 rates + 0.00"
    buy(us, de, ["INV-1 -100 11-26"])
    expect figures(report("DE/US")) == "180.00 = 0.00 late + 90.00 rates + 90.00"
  })
}

test "a credit note that the buyer books in two lines is taken for a reversal" {
  (credited, expected): (List<Str>, Str) = each(
    (["INV-1 -60 11-25", "INV-1 -40 11-25"], "100.00 = 0.00 late + 90.00 rates + 10.00"),
    (["INV-1 -100 11-25"], "100.00 = 0.00 late + 100.00 rates + 0.00"),
  )
  with_november(() => {
    sell(de, us, ["INV-1 900", "INV-1 -80 11-25"])
    buy(us, de, ["INV-1 1000"])
    buy(us, de, credited)
    expect figures(report("DE/US")) == expected
  })
}
