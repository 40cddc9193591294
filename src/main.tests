// These tests run the real server beside an empty database, on a simulated network and clock.
import json
import keys { FakeKeys }
import server/db { Schema }
import server/scenarios { Reply, TestClient, anonymous, as_user }
import server/test_db

with scenarios

const admin_token: Str = "the admin's token for tests"

// The test database accepts any client, so its password is empty.
with Keys, KeyChecks =
  FakeKeys.with_keys([("DATABASE_URL", "".bytes), ("ADMIN_TOKEN", admin_token.bytes)])

fn with_server(scene: fn()) { test_db.run(main, database.Migrations.steps, scene) }

// ## Accounts

fn with_token(name: Str, token: Str) -> TestClient {
  as_user(name).with_header("authorization", "Bearer {token}")
}

fn admin() -> TestClient { with_token("admin", admin_token) }

fn add_account(name: Str, role: Str) -> TestClient {
  id = admin()
    .post("/accounts", json.object().put("name", name).put("role", role).finish())
    .int_at("id")
  with_token(name, admin().post("/accounts/{id}/token", "").text_at("token"))
}

test "only an admin hands out tokens, and a new token ends the last one" {
  with_server(() => {
    gia = add_account("gia", "geographer")
    expect register(gia, ["A"]).status() == 201 and register(anonymous(), ["B"]).status() == 401
    expect gia.post("/accounts/2/token", "").status() == 403
    expect admin().post("/accounts/2/token", "").status() == 201
    expect register(gia, ["B"]).status() == 401
  })
}

// ## Districts

fn register(
  client: TestClient,
  codes: [Str],
  is_on_first_map: Bool = true,
  region: Str = "north",
) -> Reply {
  entries = codes.map(code => {
    json.object()
      .put("code", code)
      .put("name", "District {code}")
      .put("region", region)
      .put("is_on_first_map", is_on_first_map)
      .finish()
  })

  client.post("/districts", "\{\"districts\":[{entries.join(",")}]}")
}

test "a geographer registers districts, all or none" {
  with_server(() => {
    gia = add_account("gia", "geographer")
    expect register(gia, ["A", "B"]).int_at("added") == 2
    expect register(gia, ["C", "A"]).status() == 409
    expect register(gia, ["C", "C"]).status() == 409
    expect register(gia, ["C", "no spaces"]).status() == 400
    expect register(add_account("ana", "analyst"), ["C"]).status() == 403
    expect register(admin(), ["C"]).status() == 403
    expect test_db.rows("select code from district").size == 2
  })
}
