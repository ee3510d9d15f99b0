// These tests run the real server beside an empty database, on a simulated network and clock.
import keys { FakeKeys }
import server/db { Schema }
import server/scenarios { TestClient, anonymous, as_user }
import server/test_db

with scenarios

const admin_token: Str = "the admin's token for tests"

// The test database accepts any client, so its password is empty.
with Keys, KeyChecks =
  FakeKeys.with_keys([("DATABASE_URL", "".bytes), ("ADMIN_TOKEN", admin_token.bytes)])

fn with_server(scene: fn()) { test_db.run(main, database.Migrations.steps, scene) }

fn with_token(name: Str, token: Str) -> TestClient {
  as_user(name).with_header("authorization", "Bearer {token}")
}

fn admin() -> TestClient { with_token("admin", admin_token) }

// ## Labs and accounts

test "the admin adds a lab, whose ratio has to be a fraction" {
  with_server(() => {
    expect admin().post("/labs", `{"name":"QC","skim_ratio":0.25}`).status() == 201
    expect anonymous().post("/labs", `{"name":"QC"}`).status() == 401
    for ratio in ["-0.1", "1.0001", "0.12345", "null"] {
      expect admin().post("/labs", "\{\"name\":\"QC\",\"skim_ratio\":{ratio}}").status() == 400
    }
  })
}
