import keys
import server/scenarios
import ./november { report, sell, with_november }
import ./scenes {
  answer, close_month, controller, is_refused, new_company, next_up, submit_all, upload_all,
  with_group, withdraw,
}

with scenarios
with Keys, keys.KeyChecks = scenes.server_keys()

const january: Str = "/months/2027-01/pairs/DE/FR"

fn first_id() -> Text { controller().get(january).text_at("differences.0.id") }

test "a dispute goes from the buyer to the seller, and then to the controller, who decides" {
  with_group(() => {
    (de, fr) = (new_company("DE"), new_company("FR"))
    upload_all(de, ["1,FR,sale,A,2027-01-15,200"])
    upload_all(fr, ["1,DE,purchase,A,2027-01-15,100"])
    submit_all([de, fr])
    id = first_id()
    expect next_up() == "FR resolve"
    expect answer(fr, january, id, "DE").status() == 204 and next_up() == "DE resolve"
    expect answer(de, january, id, "FR").status() == 204 and next_up() == "controller resolve"
    expect answer(controller(), january, id, "FR").status() == 204 and next_up() == "FR resolve"
    expect answer(controller(), january, id, "DE").status() == 204 and next_up() == "DE resolve"
    expect fr.get(january).int_at("differences.0.answers.size") == 3
    expect is_refused(close_month(de), 409, "over_limit")

    // Once its lines change, it's a new difference.
    upload_all(de, ["2,FR,sale,A,2027-01-15,-10"])
    expect next_up() == "FR resolve" and answer(fr, january, id, "DE").status() == 404
  })
}

test "only the pair and the controller answer, and an answer is carried with its difference" {
  with_group(() => {
    (de, fr, it) = (new_company("DE"), new_company("FR"), new_company("IT"))
    upload_all(de, ["1,FR,sale,A,2027-01-15,20"])
    id = first_id()
    expect answer(it, january, id, "DE").status() == 404
      and answer(fr, january, id, "IT").status() == 400
    expect answer(fr, january, id, "DE").status() == 204

    submit_all([de, fr, it])
    expect close_month(de).status() == 204
    expect is_refused(answer(de, january, id, "FR"), 409, "month_closed")
    expect de.get("/months/2027-02/pairs/DE/FR").text_at("differences.0.next_party") == "DE"
  })
}

test "an answer lapses when its line is withdrawn, even if the same one is uploaded again" {
  with_november(() => {
    sell(november.de, november.fr, ["INV-1 200"])
    (path, id) = ("/months/2026-11/pairs/FR/DE", report("DE/FR").text_at("differences.0.id"))
    expect answer(controller(), path, id, "DE").status() == 204
    expect next_up("2026-11") == "DE resolve"

    expect withdraw(november.de, ["INV-1 200"]).status() == 204
    sell(november.de, november.fr, ["INV-1 200"])
    shown = report("DE/FR")
    expect shown.text_at("differences.0.id") != id
      and shown.int_at("differences.0.answers.size") == 0
    expect next_up("2026-11") == "FR resolve"
    expect answer(controller(), path, id, "DE").status() == 404
  })
}
