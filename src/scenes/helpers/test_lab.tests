// A lab with an account of each role, and the calls that they make.
import json
import server/scenarios { Reply, TestClient }
import /src/main { admin, sign_in }
import ./examples { Upload, rider_run, tailing_run }
import ./replies { areas_in, cells_in, pages_from, peaks_in, wait_for }

pub data TestLab { id: Int, instrument: TestClient, analyst: TestClient, manager: TestClient }

pub fn add_lab(name: Str = "qc") -> TestLab {
  id = admin().post("/labs", json.object().put("name", name).finish()).int_at("id")
  TestLab {
    id,
    instrument: add_account(id, "{name} instrument", "instrument"),
    analyst: add_account(id, "{name} analyst", "analyst"),
    manager: add_account(id, "{name} manager", "manager"),
  }
}

fn add_account(lab_id: Int, name: Str, role: Str) -> TestClient {
  body = json.object().put("name", name).put("role", role).finish()
  sign_in(admin().post("/labs/{lab_id}/accounts", body).int_at("id"), name)
}

pub fn TestLab.upload(self, run: Upload) -> Reply { @instrument.post("/runs", json.encode(run)) }

// Uploads a run, and returns its id once it's integrated.
pub fn TestLab.add_run(self, run: Upload) -> Int {
  run_id = @upload(run).int_at("id")
  expect wait_for(@analyst, "/runs/{run_id}").text_at("status") == "integrated"
  run_id
}

// Returns the runs' ids. They have nulls, every kind of split, and texts that SQL treats specially.
pub fn TestLab.add_varied_runs(self) -> List<Int> {
  [
    @add_run(Upload { ..rider_run, column: "C18-B", name: "Batch 1" }),
    @add_run(Upload { samples: [0, 100, 60, 40, 50, 80, 0], column: "c18-b" }),
    @add_run(Upload { ..tailing_run(13), column: "50%_É\\", name: "é'" }),
  ]
}

pub fn TestLab.show(self, run_id: Int) -> Reply { @analyst.get("/runs/{run_id}") }

pub fn TestLab.remove(self, run_id: Int) {
  expect @manager.delete("/runs/{run_id}").status() == 204
}

// The reply of every route that names a run.
pub fn TestLab.ask_about(self, run_id: Int) -> List<Reply> {
  views = [
    "", "/peaks", "/trace", "/integrations", "/integrations/1", "/integrations/1/peaks",
    "/integrations/2/peaks",
  ]

  views.map(view => @analyst.get("/runs/{run_id}{view}")) + [
    @analyst.get("/filters/1/runs/{run_id}"),
    @ask(run_id),
    @choose(run_id, 1),
    @manager.delete("/runs/{run_id}"),
  ]
}

// `settings` are the body's fields, apart from its reason.
pub fn TestLab.ask(self, run_id: Int, settings: Str = "") -> Reply {
  rest = if settings.is_empty() { "" } else { ",{settings}" }
  @analyst.post("/runs/{run_id}/integrations", "\{\"reason\":\"Disputed\"{rest}}")
}

pub fn TestLab.integrate_again(self, run_id: Int, settings: Str = "") -> Reply {
  number = @ask(run_id, settings).int_at("number")
  wait_for(@analyst, "/runs/{run_id}/integrations/{number}")
}

pub fn TestLab.peaks_of(self, run_id: Int, number: Int) -> Reply {
  @analyst.get("/runs/{run_id}/integrations/{number}/peaks")
}

pub fn choice(number: Int) -> Text { json.object().put("integration", number).finish() }

pub fn TestLab.choose(self, run_id: Int, number: Int) -> Reply {
  @manager.put("/runs/{run_id}/current", choice(number))
}

pub fn filter_body(name: Str, expression: Str) -> Text {
  json.object().put("name", name).put("expression", expression).finish()
}

pub fn TestLab.save(self, expression: Str, name: Str = "mine") -> Reply {
  @analyst.post("/filters", filter_body(name, expression))
}

// Returns the peaks that the database finds, which have to be those that match in memory. Returns
// none if the filter can't be saved.
pub fn TestLab.agreed_matches(
  self,
  filter_id: Int,
  run_ids: [Int],
  expression: Str,
) -> List<Text>? {
  saved = @analyst.put("/filters/{filter_id}", filter_body("mine", expression))
  if saved.status() == 400 { return none }
  expect saved.status() == 200

  var in_memory = List<Text>()
  for run_id in run_ids {
    checked = @analyst.get("/filters/{filter_id}/runs/{run_id}")
    for i in 0..checked.int_at("items.size") {
      if checked.json_at("items.{i}.matches") == "true" { in_memory.push("{run_id}.{i + 1}") }
    }
  }

  expect peaks_in(@analyst.get("/filters/{filter_id}/peaks")) == in_memory
  in_memory
}

// The first filter's matches, as run.number. Pages of one and the spreadsheet have to agree.
pub fn TestLab.agreed_order(self, sort: Str) -> List<Text> {
  path = "/filters/1/peaks?sort={sort}&limit=1"
  paged = pages_from(@analyst, path, @analyst.get(path)).flat_map(page => peaks_in(page))
  sheet = cells_in(@analyst.get("/filters/1/peaks.csv?sort={sort}"))
  expect sheet[1..].map(cells => "{cells[2]}.{cells[3]}") == paged
  paged
}

// The areas that the first filter finds in the first run once it says this. A page, memory and the
// spreadsheet have to agree.
pub fn TestLab.agreed_areas(self, expression: Str) -> List<Int> {
  expect @agreed_matches(1, [1], expression) is not none
  areas = areas_in(@analyst.get("/filters/1/peaks"))
  sheet = cells_in(@analyst.get("/filters/1/peaks.csv"))
  expect sheet[1..].map(cells => copy cells[11]) == areas.map(area => "{area}")
  current = @show(1).json_at("integration")
  expect sheet[1..].all(cells => cells[cells.size - 1] == current)
  areas
}
