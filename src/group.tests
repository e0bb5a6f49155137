import keys
import server/scenarios { anonymous }
import ./scenes { controller, with_server }

with scenarios
with Keys, keys.KeyChecks = scenes.server_keys()

test "the controller sets the limit, and sets the group's currency only once" {
  with_server(() => {
    policy = `{"currency":"EUR","unexplained_limit":50}`
    expect anonymous().put("/group", policy).status() == 401
    expect controller().put("/group", policy).status() == 204
    expect controller().put("/group", `{"currency":"EUR","unexplained_limit":"7.5"}`).status()
      == 204
    expect controller().put("/group", `{"currency":"USD","unexplained_limit":1}`).status() == 409
    expect controller().put("/group", `{"currency":"EUR","unexplained_limit":-1}`).status() == 400
    expect controller().get("/group").body == `{"currency":"EUR","unexplained_limit":7.50}`
  })
}
