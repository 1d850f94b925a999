// Helpers for scenes, which run the real server beside an empty database.
import json
import keys { FakeKeys }
import server/db { Schema }
import server/scenarios { TestClient, as_user }
import server/test_db
import ./access { Role }
import ./database
import ./main

const admin_token: Str = "the chief's token for tests"

// The test database accepts any client, so its password is empty.
pub fn fake_keys() -> FakeKeys {
  FakeKeys.with_keys([("DATABASE_URL", "".bytes), ("ADMIN_TOKEN", admin_token.bytes)])
}

pub fn with_server(scene: fn()) { test_db.run(main.main, database.Migrations.steps, scene) }

fn with_token(name: Str, token: Str) -> TestClient {
  as_user(name).with_header("authorization", "Bearer {token}")
}

pub fn chief() -> TestClient { with_token("chief", admin_token) }

pub fn hire(name: Str, role: Role) -> TestClient {
  body = json.object().put("name", name).put("role", role).finish()
  id = chief().post("/accounts", body).int_at("id")
  with_token(name, chief().post("/accounts/{id}/token", "").text_at("token"))
}

pub const capital: [Str] = ["Paris", "Lyon", "Nice"]

pub fn question_body(choices: [Str], key: Int) -> Text {
  json.object().put("stem", "Which?").put("choices", choices).put("key", key).finish()
}
