// Many small foreign lines, whose conversions each fall between two thousandths.
import keys
import server/scenarios
import ./november { both_close, de, jp, report, sell, with_november }
import ./scenes { figures, upload_all }

with scenarios
with Keys, keys.KeyChecks = scenes.server_keys()

const steady_yen = ["JPY 11-01 0.006135", "JPY 11-30 0.006135"]

// JP has 2,000 purchases of 100 yen, which are worth exactly 1,227 euros.
fn buy_in_yen(reference: fn(Int) -> Text) {
  rows = List.filled_by(2000, n => "{n},DE,purchase,{reference(n)},2026-11-30,100")
  upload_all(jp, rows)
}

test "many small foreign lines are paired with their exact total" {
  with_november(steady_yen, () => {
    sell(de, jp, ["FEE 1227 11-30"])
    buy_in_yen(n => "T-{n}")
    shown = report("DE/JP")
    expect shown.int_at("count") == 1 and shown.text_at("differences.0.paired_by") == "sum"
    expect figures(shown) == "0.00 = 0.00 late + 0.00 rates + 0.00"
    expect both_close(de, jp)
  })
}

test "under one reference, only their real gap from a sale is unexplained" {
  gap = each(0, 10)
  with_november(steady_yen, () => {
    sell(de, jp, ["FEE {1227 + gap} 11-30"])
    buy_in_yen(_ => "FEE")
    expect figures(report("DE/JP")) == "{gap}.00 = 0.00 late + 0.00 rates + {gap}.00"
  })
}
