// These tests run the real server beside an empty database, on a simulated network and clock.
import keys { FakeKeys }
import server/db { Schema }
import server/scenarios { TestClient, anonymous, as_user }
import server/test_db

with scenarios

const admin_token: Str = "the admin's token for tests"

// The test database accepts any client, so its password is empty.
with Keys, KeyChecks =
  FakeKeys.with_keys([("DATABASE_URL", "".bytes), ("ADMIN_TOKEN", admin_token.bytes)])

fn with_server(scene: fn()) { test_db.run(main, database.Migrations.steps, scene) }

fn with_token(name: Str, token: Str) -> TestClient {
  as_user(name).with_header("authorization", "Bearer {token}")
}

fn controller() -> TestClient { with_token("controller", admin_token) }

test "the controller sets the limit, and sets the group's currency only once" {
  with_server(() => {
    policy = `{"currency":"EUR","unexplained_limit":50}`
    expect anonymous().put("/group", policy).status() == 401
    expect controller().put("/group", policy).status() == 204
    expect controller().put("/group", `{"currency":"EUR","unexplained_limit":"7.5"}`).status()
      == 204
    expect controller().put("/group", `{"currency":"USD","unexplained_limit":1}`).status() == 409
    expect controller().put("/group", `{"currency":"EUR","unexplained_limit":-1}`).status() == 400
    expect test_db.rows("select unexplained_limit from policy") == [["7.50"]]
  })
}
