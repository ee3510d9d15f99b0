// Reads the server's replies.
import csv
import json
import server/db
import server/scenarios { Reply, TestClient, becomes_true }
import /src/measure { Measured }

// Returns the run or the integration at `path`, once it's no longer pending.
pub fn wait_for(client: TestClient, path: Str) -> Reply {
  expect becomes_true(30m, () => client.get(path).text_at("status") != "pending")
  client.get(path)
}

// The JSON of these fields, with spaces between them.
pub fn fields(reply: Reply, names: Str) -> Text {
  names.words().map(name => reply.json_at(name)).join(" ")
}

// The fields that a run has from its current integration.
pub const outcome: Str = "integration status peak_count failure skim_ratio noise blank"

// Each peak on a page, as run.number.
pub fn peaks_in(page: Reply) -> List<Text> {
  List.filled_by(page.int_at("items.size"), i => {
    "{page.int_at("items.{i}.run_id")}.{page.int_at("items.{i}.number")}"
  })
}

pub fn areas_in(page: Reply) -> List<Int> {
  List.filled_by(page.int_at("items.size"), i => page.int_at("items.{i}.area"))
}

pub fn measured_in(page: Reply) -> List<Measured> {
  json.decode<db.Page<Measured>>(page.body).items
}

// Each peak on a page, as its split, start, apex, end and area.
pub fn outlines_in(page: Reply) -> List<Text> {
  measured_in(page).map(peak => {
    "{peak.split.name} {peak.start} {peak.apex} {peak.end} {peak.area}"
  })
}

pub fn cells_in(sheet: Reply) -> List<List<Text>> {
  csv.rows(sheet.body.trim_prefix("\u{feff}"), ',')
}

// Follows each page's `next`, from `first` on. `path` ends in a query.
pub fn pages_from(client: TestClient, path: Str, first: Reply) -> List<Reply> {
  if not first.body.contains(`"next":"`) { return [first] }
  [first] + pages_from(client, path, client.get("{path}&after={first.text_at("next")}"))
}

// Within 1%.
pub fn expect_areas_near(page: Reply, areas: [F64]) {
  peaks = measured_in(page)
  expect peaks.size == areas.size
  for index, peak in peaks { expect (peak.area / areas[index] - 1.0).abs() < 0.01 }
}

pub fn expect_just_the_uploads_integration(client: TestClient, run_id: Int) {
  (run, first) = (client.get("/runs/{run_id}"), client.get("/runs/{run_id}/integrations/1"))
  expect client.get("/runs/{run_id}/integrations").json_at("items") == "[{first.body}]"
  expect fields(first, "number current blank from to reason requested_by")
    == "1 true null null null null null"

  alike = "status peak_count failure skim_ratio noise"
  expect fields(first, "{alike} requested_at") == fields(run, "{alike} uploaded_at")
}
