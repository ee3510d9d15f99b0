// These tests run the real server beside an empty database, on a simulated network and clock.
import json
import keys { FakeKeys }
import server/db { Schema }
import server/scenarios { TestClient, anonymous, as_user }
import server/test_db

with scenarios

const admin_token: Str = "the admin's token for tests"

// The test database accepts any client, so its password is empty.
with Keys, KeyChecks =
  FakeKeys.with_keys([("DATABASE_URL", "".bytes), ("ADMIN_TOKEN", admin_token.bytes)])

fn with_server(scene: fn()) { test_db.run(main, database.Migrations.steps, scene) }

fn with_token(name: Str, token: Str) -> TestClient {
  as_user(name).with_header("authorization", "Bearer {token}")
}

fn admin() -> TestClient { with_token("admin", admin_token) }

fn add_account(lab_id: Int, name: Str, role: Str) -> TestClient {
  body = json.object().put("name", name).put("role", role).finish()
  id = admin().post("/labs/{lab_id}/accounts", body).int_at("id")
  with_token(name, admin().post("/accounts/{id}/token", "").text_at("token"))
}

data TestLab { id: Int, instrument: TestClient, analyst: TestClient, manager: TestClient }

fn add_lab(name: Str = "qc") -> TestLab {
  id = admin().post("/labs", json.object().put("name", name).finish()).int_at("id")
  TestLab {
    id,
    instrument: add_account(id, "{name} instrument", "instrument"),
    analyst: add_account(id, "{name} analyst", "analyst"),
    manager: add_account(id, "{name} manager", "manager"),
  }
}

// ## Labs and accounts

test "the admin adds a lab, whose ratio has to be a fraction" {
  with_server(() => {
    expect admin().post("/labs", `{"name":"QC","skim_ratio":0.25}`).status() == 201
    expect anonymous().post("/labs", `{"name":"QC"}`).status() == 401
    for ratio in ["-0.1", "1.0001", "0.12345", "null"] {
      expect admin().post("/labs", "\{\"name\":\"QC\",\"skim_ratio\":{ratio}}").status() == 400
    }
  })
}

test "only the admin hands out tokens, and a new token ends the last one" {
  with_server(() => {
    lab = add_lab()
    expect lab.instrument.get("/lab").status() == 200 and anonymous().get("/lab").status() == 401
    expect admin().get("/lab").status() == 403
    expect admin().post("/labs/99/accounts", `{"name":"x","role":"analyst"}`).status() == 404
    expect lab.manager.post("/accounts/1/token", "").status() == 403
    expect admin().post("/accounts/1/token", "").status() == 201
    expect lab.instrument.get("/lab").status() == 401
  })
}

test "only a manager changes the ratio, and only for their own lab" {
  with_server(() => {
    (lab, other) = (add_lab(), add_lab("other"))
    expect lab.analyst.put("/lab", `{"skim_ratio":0.5}`).status() == 403
    expect lab.instrument.put("/lab", `{"skim_ratio":0.5}`).status() == 403
    expect lab.manager.put("/lab", `{"skim_ratio":0.25}`).status() == 200
    expect lab.analyst.get("/lab").json_at("skim_ratio") == "0.2500"
    expect other.analyst.get("/lab").json_at("skim_ratio") == "0.1000"
  })
}
