// Many small foreign lines, whose conversions each fall between two thousandths.
import keys
import server/scenarios { Reply, TestClient }
import ./scenes {
  close_month, controller, figures, new_company, publish_rate, submit_all, upload_all, with_group,
}

with scenarios
with Keys, keys.KeyChecks = scenes.server_keys()

const november: Str = "2026-11"

// Runs a scene in which DE has one sale, FEE, and JP has 2,000 purchases of 100 yen, which are
// worth exactly 1,227 euros.
fn with_fee(amount: Int, reference: fn(Int) -> Text, scene: fn([TestClient], Reply)) {
  with_group(() => {
    (de, jp) = (new_company("DE", "EUR", november), new_company("JP", "JPY", november, decimals: 0))
    for day in ["01", "30"] {
      expect publish_rate("JPY", "{november}-{day}", "0.006135").status() == 204
    }

    upload_all(de, ["1,JP,sale,FEE,2026-11-30,{amount}"])
    rows = List.filled_by(2000, n => "{n},DE,purchase,{reference(n)},2026-11-30,100")
    upload_all(jp, rows)
    submit_all([de, jp], november)
    scene([de, jp], controller().get("/months/{november}/pairs/DE/JP"))
  })
}

test "many small foreign lines are paired with their exact total" {
  with_fee(
    1227,
    n => "T-{n}",
    (both, report) => {
      expect report.int_at("count") == 1 and report.text_at("differences.0.paired_by") == "sum"
      expect figures(report) == "0.00 = 0.00 late + 0.00 rates + 0.00"
      for each in both { expect close_month(each, november).status() == 204 }
    },
  )
}

test "under one reference, only their real gap from a sale is unexplained" {
  gap = each(0, 10)
  with_fee(
    1227 + gap,
    _ => "FEE",
    (_, report) => {
      expect figures(report) == "{gap}.00 = 0.00 late + 0.00 rates + {gap}.00"
    },
  )
}
