import keys
import server/scenarios { Reply, TestClient }
import ./scenes {
  close_month, controller, is_refused, new_company, next_up, submit_all, upload_all, with_group,
}

with scenarios
with Keys, keys.KeyChecks = scenes.server_keys()

const january: Str = "/months/2027-01/pairs/DE/FR"

fn first_id() -> Text { controller().get(january).text_at("differences.0.id") }

fn blame(client: TestClient, id: Str, company: Str) -> Reply {
  body = json.object().put("must_adjust", company).put("note", "See the delivery note").finish()
  client.put("{january}/answers/{id}", body)
}

test "a dispute goes from the buyer to the seller, and then to the controller, who decides" {
  with_group(() => {
    (de, fr) = (new_company("DE"), new_company("FR"))
    upload_all(de, ["1,FR,sale,A,2027-01-15,200"])
    upload_all(fr, ["1,DE,purchase,A,2027-01-15,100"])
    submit_all([de, fr])
    id = first_id()
    expect next_up() == "FR resolve"
    expect blame(fr, id, "DE").status() == 204 and next_up() == "DE resolve"
    expect blame(de, id, "FR").status() == 204 and next_up() == "controller resolve"
    expect blame(controller(), id, "FR").status() == 204 and next_up() == "FR resolve"
    expect blame(controller(), id, "DE").status() == 204 and next_up() == "DE resolve"
    expect fr.get(january).int_at("differences.0.answers.size") == 3
    expect is_refused(close_month(de), 409, "over_limit")

    // Once its lines change, it's a new difference.
    upload_all(de, ["2,FR,sale,A,2027-01-15,-10"])
    expect next_up() == "FR resolve" and blame(fr, id, "DE").status() == 404
  })
}

test "only the pair and the controller answer, and an answer is carried with its difference" {
  with_group(() => {
    (de, fr, it) = (new_company("DE"), new_company("FR"), new_company("IT"))
    upload_all(de, ["1,FR,sale,A,2027-01-15,20"])
    id = first_id()
    expect blame(it, id, "DE").status() == 404 and blame(fr, id, "IT").status() == 400
    expect blame(fr, id, "DE").status() == 204

    submit_all([de, fr, it])
    expect close_month(de).status() == 204
    expect is_refused(blame(de, id, "FR"), 409, "month_closed")
    expect de.get("/months/2027-02/pairs/DE/FR").text_at("differences.0.next_party") == "DE"
  })
}
