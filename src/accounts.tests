import keys
import server/scenarios { anonymous }
import ./scenes { is_refused, new_accountant, new_company, controller, new_controller, with_group }

with scenarios
with Keys, keys.KeyChecks = scenes.server_keys()

test "only a controller hands out tokens, and one that's replaced or revoked stops working" {
  with_group(() => {
    (ann, bo) = (new_company("DE"), new_accountant("bo", "DE"))
    expect ann.get("/group").status() == 200 and anonymous().get("/group").status() == 401
    expect ann.post("/accounts/3/token", "").status() == 403
    expect controller().get("/accounts").text_at("items.2.name") == "bo"

    expect controller().post("/accounts/2/token", "").status() == 201
    expect ann.get("/group").status() == 401 and bo.get("/group").status() == 200
    expect controller().delete("/accounts/3/token").status() == 204
    expect bo.get("/group").status() == 401
  })
}

test "an accountant belongs to a company, and a controller to none" {
  with_group(() => {
    _ = new_company("DE")
    for account in [
      `{"name":"a","role":"accountant"}`,
      `{"name":"a","role":"accountant","company":"FR"}`,
      `{"name":"a","role":"controller","company":"DE"}`,
    ] {
      expect controller().post("/accounts", account).status() == 400
    }

    expect controller().post("/accounts", `{"name":"a","role":"controller"}`).status() == 201
  })
}

test "the first controller isn't told that ADMIN_TOKEN was replaced or revoked" {
  with_group(() => {
    for reply in [
      controller().delete("/accounts/1/token"),
      controller().post("/accounts/1/token", ""),
    ] {
      expect is_refused(reply, 409, "token_is_a_setting")
    }
  })
}

test "whoever's token it is, it stops working just when the reply says that it does" {
  (id, method) = (each(1..=3), each("POST", "DELETE"))
  with_group(() => {
    holders = [controller(), new_company("DE"), new_controller("deputy")]
    reply = controller().call(method, "/accounts/{id}/token", "")
    for at, holder in holders {
      has_lost_it = at + 1 == id and reply.status() < 300
      expect holder.get("/group").status() == if has_lost_it { 401 } else { 200 }
    }
  })
}

test "an account that's sent twice with one idempotency key is added once" {
  with_group(() => {
    client = controller().with_header("idempotency-key", "add the deputy")
    replies = [1, 2].map(_ => client.post("/accounts", `{"name":"deputy","role":"controller"}`))
    expect replies.all(reply => reply.status() == 201)
    expect replies[0].int_at("id") == replies[1].int_at("id")

    listed = controller().get("/accounts")
    expect listed.int_at("items.size") == 2 and listed.text_at("items.1.name") == "deputy"
  })
}
