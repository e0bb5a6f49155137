import keys
import server/scenarios
import ./scenes { new_company, controller, is_refused, with_group, with_server }

with scenarios
with Keys, keys.KeyChecks = scenes.server_keys()

const france: Str = `{"code":"FR","name":"Paris SA","currency":"EUR","first_month":"2027-01"}`

test "only a controller adds a company, and its code is its own" {
  with_group(() => {
    de = new_company("DE")
    expect de.post("/companies", france).status() == 403
    expect controller().post("/companies", france).status() == 201
    expect is_refused(controller().post("/companies", france), 409, "code_taken")
    expect controller().post("/companies", france.replace("FR", "controller")).status() == 400
    expect de.get("/companies").text_at("items.1.name") == "Paris SA"
  })
}

test "the group's currency is set before any company is added" {
  with_server(() => {
    expect is_refused(controller().post("/companies", france), 409, "group_not_set_up")
  })
}
