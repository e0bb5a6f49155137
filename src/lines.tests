import keys
import server/scenarios
import ./november { buy, close, de, fr, gross, sell, with_november }
import ./scenes { choice_json, choose, is_broken, is_refused, pairing_path }

with scenarios
with Keys, keys.KeyChecks = scenes.server_keys()

test "an accountant pairs their own line by hand, and can undo that" {
  with_november(() => {
    sell(de, fr, ["A 100"])
    buy(fr, de, ["X 90"])
    path = pairing_path("FR", "X 90")
    expect de.put(path, choice_json("A")).status() == 404
    expect fr.put(path, choice_json("A")).status() == 204
    expect de.delete(path).status() == 404
    expect gross() == "10.00"
    expect fr.delete(path).status() == 204
    expect gross() == "190.00"
    expect is_broken("line_is_never_rewritten", "update line set amount = 0")
  })
}

test "after a close, a carried line can be paired, and a settled one can't" {
  with_november(() => {
    sell(de, fr, ["A 20", "B 5"])
    buy(fr, de, ["X 19", "B 5"])
    expect close(de).status() == 204

    expect is_refused(fr.put(pairing_path("FR", "B 5"), choice_json("A")), 409, "month_closed")
    choose(fr, ["X 19"], "A")
    expect gross() == "39.00" and gross("2026-12") == "1.00"
  })
}
