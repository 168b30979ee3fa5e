// Helpers for tests that run the real server beside an empty database, on a simulated network and
// clock. A scene begins on 2027-03-01.
import json
import keys { FakeKeys }
import server/db { Schema }
import server/scenarios { Reply, TestClient, as_user }
import server/test_db
import ./access { Role }
import ./database
import ./main

const admin_token: Str = "the admin's token for tests"

// The test database accepts any client, so its password is empty.
pub fn secrets() -> FakeKeys {
  FakeKeys.with_keys([("DATABASE_URL", "".bytes), ("ADMIN_TOKEN", admin_token.bytes)])
}

pub fn with_server(scene: fn()) { test_db.run(main.main, database.Migrations.steps, scene) }

fn with_token(name: Str, token: Str) -> TestClient {
  as_user(name).with_header("authorization", "Bearer {token}")
}

pub fn admin() -> TestClient { with_token("admin", admin_token) }

// Returns the id of what a request has added, and fails the test if it was refused.
pub fn added(reply: Reply) -> Int {
  expect reply.status() == 201
  reply.int_at("id")
}

pub fn hire(role: Role) -> TestClient {
  body = json.object().put("name", role.name).put("role", role).finish()
  id = added(admin().post("/accounts", body))
  with_token(role.name, admin().post("/accounts/{id}/token", "").text_at("token"))
}
