import keys
import server/scenarios { anonymous }
import ./scenes { controller, set_limit, set_tolerance, with_server }

with scenarios
with Keys, keys.KeyChecks = scenes.server_keys()

test "the controller sets the limit, and sets the group's currency only once" {
  with_server(() => {
    policy = `{"currency":"EUR","unexplained_limit":50}`
    expect anonymous().put("/group", policy).status() == 401
    expect controller().put("/group", policy).status() == 204
    expect controller().put("/group", `{"currency":"EUR","unexplained_limit":"7.5"}`).status()
      == 204
    expect controller().put("/group", `{"currency":"USD","unexplained_limit":1}`).status() == 409
    expect controller().put("/group", `{"currency":"EUR","unexplained_limit":-1}`).status() == 400
    expect controller().get("/group").body
      == `{"currency":"EUR","unexplained_limit":7.50,"rate_tolerance":5.00}`
  })
}

test "the tolerance is from 0 to 25, with two places, and is kept when it's left out" {
  with_server(() => {
    for good in ["25.00", "0.00", "0.01", "2.00"] {
      expect set_tolerance(good).status() == 204
      expect controller().get("/group").json_at("rate_tolerance") == good
    }

    for bad in ["25.01", "-0.01", "2.001"] { expect set_tolerance(bad).status() == 400 }
    set_limit("7")
    expect controller().get("/group").json_at("rate_tolerance") == "2.00"
  })
}

test "a tolerance of null is as if it were left out" {
  with_server(() => {
    expect set_tolerance("2").status() == 204
    policy = `{"currency":"EUR","unexplained_limit":50,"rate_tolerance":null}`
    expect controller().put("/group", policy).status() == 204
    expect controller().get("/group").json_at("rate_tolerance") == "2.00"
  })
}
