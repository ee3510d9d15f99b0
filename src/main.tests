// These tests run the real server beside an empty database, on a simulated network and clock.
import json
import keys { FakeKeys }
import server/db { Schema }
import server/scenarios { Reply, TestClient, anonymous, as_user }
import server/test_db

with scenarios

const admin_token: Str = "the admin's token for tests"

// The test database accepts any client, so its password is empty.
with Keys, KeyChecks =
  FakeKeys.with_keys([("DATABASE_URL", "".bytes), ("ADMIN_TOKEN", admin_token.bytes)])

fn with_server(scene: fn()) { test_db.run(main, database.Migrations.steps, scene) }

fn with_token(name: Str, token: Str) -> TestClient {
  as_user(name).with_header("authorization", "Bearer {token}")
}

fn admin() -> TestClient { with_token("admin", admin_token) }

fn add_account(lab_id: Int, name: Str, role: Str) -> TestClient {
  body = json.object().put("name", name).put("role", role).finish()
  id = admin().post("/labs/{lab_id}/accounts", body).int_at("id")
  with_token(name, admin().post("/accounts/{id}/token", "").text_at("token"))
}

data TestLab { id: Int, instrument: TestClient, analyst: TestClient, manager: TestClient }

fn add_lab(name: Str = "qc") -> TestLab {
  id = admin().post("/labs", json.object().put("name", name).finish()).int_at("id")
  TestLab {
    id,
    instrument: add_account(id, "{name} instrument", "instrument"),
    analyst: add_account(id, "{name} analyst", "analyst"),
    manager: add_account(id, "{name} manager", "manager"),
  }
}

// ## Labs and accounts

test "the admin adds a lab, whose ratio has to be a fraction" {
  with_server(() => {
    expect admin().post("/labs", `{"name":"QC","skim_ratio":0.25}`).status() == 201
    expect anonymous().post("/labs", `{"name":"QC"}`).status() == 401
    for ratio in ["-0.1", "1.0001", "0.12345", "null"] {
      expect admin().post("/labs", "\{\"name\":\"QC\",\"skim_ratio\":{ratio}}").status() == 400
    }
  })
}

test "only the admin hands out tokens, and a new token ends the last one" {
  with_server(() => {
    lab = add_lab()
    expect lab.instrument.get("/lab").status() == 200 and anonymous().get("/lab").status() == 401
    expect admin().get("/lab").status() == 403
    expect admin().post("/labs/99/accounts", `{"name":"x","role":"analyst"}`).status() == 404
    expect lab.manager.post("/accounts/1/token", "").status() == 403
    expect admin().post("/accounts/1/token", "").status() == 201
    expect lab.instrument.get("/lab").status() == 401
  })
}

test "only a manager changes the ratio, and only for their own lab" {
  with_server(() => {
    (lab, other) = (add_lab(), add_lab("other"))
    expect lab.analyst.put("/lab", `{"skim_ratio":0.5}`).status() == 403
    expect lab.instrument.put("/lab", `{"skim_ratio":0.5}`).status() == 403
    expect lab.manager.put("/lab", `{"skim_ratio":0.25}`).status() == 200
    expect lab.analyst.get("/lab").json_at("skim_ratio") == "0.2500"
    expect other.analyst.get("/lab").json_at("skim_ratio") == "0.1000"
  })
}

// ## Runs

const two_standards: Str = `[{"index":800,"time":1},{"index":900,"time":3}]`

// A large peak, with one of 99 counts on its tail.
const rider_trace: List<Int> = [0, 500, 1000, 300, 60, 99, 20, 10, 5, 0]

fn run_body(samples: [Int], column: Str = "C18-B", name: Str? = none) -> Text {
  named = if name is some(text) { json.quote(text) } else { "null" }
  """
    \{"name":{named},"column":{json.quote(column)},"interval":0.5,
    "samples":{samples},"standards":{two_standards}}
    """
}

fn TestLab.upload(self, samples: [Int], column: Str = "C18-B", name: Str? = none) -> Reply {
  @instrument.post("/runs", run_body(samples, column, name))
}

test "an instrument uploads a run, which only its lab sees" {
  with_server(() => {
    (lab, other) = (add_lab(), add_lab("other"))
    expect lab.analyst.post("/runs", run_body(rider_trace)).status() == 403
    uploaded = lab.upload(rider_trace)
    expect uploaded.status() == 202 and uploaded.text_at("status") == "pending"

    path = "/runs/{uploaded.int_at("id")}"
    expect lab.analyst.get(path).text_at("column") == "C18-B"
    expect lab.analyst.get("/runs").int_at("items.0.sample_count") == 10
    expect other.analyst.get(path).status() == 404
    expect other.analyst.get("/runs").int_at("items.size") == 0
  })
}

test "an upload that can't be integrated is refused, and the error names its field" {
  with_server(() => {
    lab = add_lab()
    for (field, valid, invalid) in [
      ("samples", "[0, 7, 0]", "[0, 7]"),
      ("samples[1]", "[0, 7, 0]", "[0, 7.5, 0]"),
      ("samples[1]", "[0, 7, 0]", "[0, 1000000000001, 0]"),
      ("interval", "0.5", "0"),
      ("column", "C18-B", ""),
      ("standards", two_standards, "[]"),
      ("standards", "900", "700"),
      ("standards[0].time", `"time":1`, `"time":-1`),
    ] {
      refused = lab.instrument.post("/runs", run_body([0, 7, 0]).replace(valid, invalid))
      expect refused.status() == 400 and refused.text_at("field") == field
    }

    expect lab.analyst.get("/runs").int_at("items.size") == 0
  })
}

test "a retried upload is stored once, even if a reply is lost" {
  with_server(() => {
    instrument = add_lab().instrument.with_header("idempotency-key", "k")
    _ = simulate(only: [:lost_reply], () => instrument.post("/runs", run_body(rider_trace)))
    expect instrument.post("/runs", run_body(rider_trace)).status() == 202
    expect instrument.get("/runs").int_at("items.size") == 1
  })
}
