// Labs, their accounts and their ratios.
import server/scenarios { anonymous }
import /src/main { admin, with_server }
import ./helpers/test_lab { add_lab }

with main

test "the admin adds a lab, whose ratio has to be a fraction" {
  with_server(() => {
    expect admin().post("/labs", `{"name":"QC","skim_ratio":0.25}`).status() == 201
    expect anonymous().post("/labs", `{"name":"QC"}`).status() == 401
    for ratio in ["-0.1", "1.0001", "0.12345", "null"] {
      expect admin().post("/labs", "\{\"name\":\"QC\",\"skim_ratio\":{ratio}}").status() == 400
    }
  })
}

test "only the admin hands out tokens, and a new token ends the last one" {
  with_server(() => {
    lab = add_lab()
    expect lab.instrument.get("/lab").status() == 200 and anonymous().get("/lab").status() == 401
    expect admin().get("/lab").status() == 403
    expect admin().post("/labs/99/accounts", `{"name":"x","role":"analyst"}`).status() == 404
    expect lab.manager.post("/accounts/1/token", "").status() == 403
    expect lab.manager.post("/labs", `{"name":"x"}`).status() == 403
    expect lab.manager.post("/labs/1/accounts", `{"name":"x","role":"analyst"}`).status() == 403
    expect admin().post("/accounts/1/token", "").status() == 201
    expect lab.instrument.get("/lab").status() == 401
  })
}

test "only a manager changes the ratio, and only for their own lab" {
  with_server(() => {
    (lab, other) = (add_lab(), add_lab("other"))
    expect lab.analyst.put("/lab", `{"skim_ratio":0.5}`).status() == 403
    expect lab.instrument.put("/lab", `{"skim_ratio":0.5}`).status() == 403
    expect lab.manager.put("/lab", `{"skim_ratio":0.25}`).status() == 200
    expect lab.analyst.get("/lab").json_at("skim_ratio") == "0.2500"
    expect other.analyst.get("/lab").json_at("skim_ratio") == "0.1000"
  })
}
