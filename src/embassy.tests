// Helpers for the tests that run the real server beside an empty database, on a simulated network
// and clock.
import json
import keys { FakeKeys }
import server/db { Schema }
import server/scenarios { Reply, TestClient, anonymous, as_user }
import server/test_db
import ./database
import ./main

// The test database accepts any client, so its password is empty.
pub fn server_keys() -> FakeKeys { FakeKeys.with_keys([("DATABASE_URL", "".bytes)]) }

pub fn with_server(scene: fn()) {
  settings: [Text] = ["ADMIN_NAME=admin", "ADMIN_PASSWORD={password_of("admin")}"]
  test_db.run(main.main, database.Migrations.steps, settings: settings, scene)
}

pub fn password_of(name: Str) -> Text { "the long password of {name}" }

pub fn try_log_in(name: Str, password: Str) -> Reply {
  anonymous().post("/login", json.object().put("name", name).put("password", password).finish())
}

pub fn log_in(name: Str) -> TestClient {
  as_user(name).with_login(try_log_in(name, password_of(name)))
}
