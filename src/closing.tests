import keys
import server/scenarios
import ./scenes { controller, is_refused, new_company, with_group }

with scenarios
with Keys, keys.KeyChecks = scenes.server_keys()

test "a month is submitted once it's over, and that covers the earlier ones" {
  with_group(() => {
    de = new_company("DE")
    expect is_refused(de.post("/months/2027-03/submit", ""), 409, "month_not_over")
    expect de.post("/months/2026-12/submit", "").status() == 404
    expect controller().post("/months/2027-01/submit", "").status() == 403
    expect de.post("/months/2027-02/submit", "").status() == 204
    expect de.post("/months/2027-01/submit", "").status() == 204
    expect de.get("/companies").text_at("items.0.submitted_through") == "2027-02"
  })
}
