import json
import random
import sim
import sql
import tasks
import server/scenarios { anonymous, wait }
import ./scenes/helpers/examples {
  Standard, Upload, rider_run, rising_run, spec_filter, standards_at, tailing_run,
}
import ./scenes/helpers/replies { areas_in, cells_in, fields, peaks_in, wait_for }
import ./scenes/helpers/test_lab { add_lab, filter_body }

with main

// ## Labs and accounts

test "the admin adds a lab, whose ratio has to be a fraction" {
  with_server(() => {
    expect admin().post("/labs", `{"name":"QC","skim_ratio":0.25}`).status() == 201
    expect anonymous().post("/labs", `{"name":"QC"}`).status() == 401
    for ratio in ["-0.1", "1.0001", "0.12345", "null"] {
      expect admin().post("/labs", "\{\"name\":\"QC\",\"skim_ratio\":{ratio}}").status() == 400
    }
  })
}

test "only the admin hands out tokens, and a new token ends the last one" {
  with_server(() => {
    lab = add_lab()
    expect lab.instrument.get("/lab").status() == 200 and anonymous().get("/lab").status() == 401
    expect admin().get("/lab").status() == 403
    expect admin().post("/labs/99/accounts", `{"name":"x","role":"analyst"}`).status() == 404
    expect lab.manager.post("/accounts/1/token", "").status() == 403
    expect lab.manager.post("/labs", `{"name":"x"}`).status() == 403
    expect lab.manager.post("/labs/1/accounts", `{"name":"x","role":"analyst"}`).status() == 403
    expect admin().post("/accounts/1/token", "").status() == 201
    expect lab.instrument.get("/lab").status() == 401
  })
}

test "only a manager changes the ratio, and only for their own lab" {
  with_server(() => {
    (lab, other) = (add_lab(), add_lab("other"))
    expect lab.analyst.put("/lab", `{"skim_ratio":0.5}`).status() == 403
    expect lab.instrument.put("/lab", `{"skim_ratio":0.5}`).status() == 403
    expect lab.manager.put("/lab", `{"skim_ratio":0.25}`).status() == 200
    expect lab.analyst.get("/lab").json_at("skim_ratio") == "0.2500"
    expect other.analyst.get("/lab").json_at("skim_ratio") == "0.1000"
  })
}

// ## Runs

test "an instrument uploads a run, which only its lab sees" {
  with_server(() => {
    (lab, other) = (add_lab(), add_lab("other"))
    expect lab.analyst.post("/runs", json.encode(rider_run)).status() == 403
    uploaded = lab.upload(rider_run)
    expect uploaded.status() == 202 and uploaded.text_at("status") == "pending"

    path = "/runs/{uploaded.int_at("id")}"
    expect lab.analyst.get(path).text_at("column") == "C18-B"
    expect lab.analyst.get("/runs").int_at("items.0.sample_count") == 10
    expect other.analyst.get(path).status() == 404
    expect other.analyst.get("/runs").int_at("items.size") == 0
  })
}

test "an upload that can't be integrated is refused, and the error names its field" {
  with_server(() => {
    lab = add_lab()
    falling = [Standard { index: 800.0, time: 1.0 }, Standard { index: 700.0, time: 3.0 }]
    fractional = """
      \{"column":"C18-B","interval":0.5,"samples":[0, 7.5, 0],
      "standards":{json.encode(rider_run.standards)}}
      """

    for (field, body) in [
      ("samples", json.encode(Upload { samples: [0, 7] })),
      ("samples[1]", fractional),
      ("samples[1]", json.encode(Upload { samples: [0, 1_000_000_000_001, 0] })),
      ("interval", json.encode(Upload { ..rider_run, interval: 0.0 })),
      ("column", json.encode(Upload { ..rider_run, column: "" })),
      ("standards", json.encode(Upload { ..rider_run, standards: [] })),
      ("standards", json.encode(Upload { ..rider_run, standards: falling })),
      (
        "standards[0].time",
        json.encode(Upload { ..rider_run, standards: standards_at(-1.0, 3.0) }),
      ),
    ] {
      refused = lab.instrument.post("/runs", body)
      expect refused.status() == 400 and refused.text_at("field") == field
    }

    expect lab.analyst.get("/runs").int_at("items.size") == 0
  })
}

test "an upload's name and noise may be null" {
  with_server(() => {
    body = """
      \{"name":null,"noise":null,"column":"C18-B","interval":0.5,"samples":[0, 7, 0],
      "standards":{json.encode(rider_run.standards)}}
      """
    expect fields(add_lab().instrument.post("/runs", body), "name noise") == "null 0"
  })
}

test "a retried upload is stored once, even if a reply is lost" {
  with_server(() => {
    instrument = add_lab().instrument.with_header("idempotency-key", "k")
    _ = simulate(only: [:lost_reply], () => instrument.post("/runs", json.encode(rider_run)))
    expect instrument.post("/runs", json.encode(rider_run)).status() == 202
    expect instrument.get("/runs").int_at("items.size") == 1
  })
}

// ## Integration

test "a run's peaks are found in the background, and stored" {
  with_server(() => {
    lab = add_lab()
    run_id = lab.add_run(rider_run)
    expect lab.show(run_id).int_at("peak_count") == 2
    expect lab.analyst.get("/runs/{run_id}/peaks").json_at("items.1")
      == `{"number":2,"parent":1,"split":"skim","start":4,"apex":5,"end":6,"retention_time":2.5,`
        + `"retention_index":875,"area":29.5,"height":59,"tailing":1}`

    expect lab.show(lab.add_run(Upload { samples: [5, 5, 5] })).int_at("peak_count") == 0
    expect lab.analyst.get("/runs/99/peaks").status() == 404
  })
}

test "a run is split by the ratio that its lab had when it was uploaded" {
  with_server(() => {
    lab = add_lab()
    before = lab.upload(rider_run).int_at("id")
    expect lab.manager.put("/lab", `{"skim_ratio":0.099}`).status() == 200
    after = lab.add_run(rider_run)
    _ = wait_for(lab.analyst, "/runs/{before}")
    expect lab.analyst.get("/runs/{before}/peaks").text_at("items.1.split") == "skim"
    expect lab.analyst.get("/runs/{after}/peaks").text_at("items.1.split") == "drop"
  })
}

test "an upload may say what its noise is" {
  with_server(() => {
    lab = add_lab()
    expect lab.show(lab.add_run(Upload { ..rider_run, noise: 39 })).int_at("peak_count") == 1
  })
}

test "an upload's noise is estimated for its own interval" {
  with_server(() => {
    lab = add_lab()
    minute: List<Int> = List.filled(25, 0) + [1000, 6000, 9000, 6000, 1000]
    samples = List.filled_by(295, at => minute[at % 30])
    run = lab.show(lab.add_run(Upload { samples, interval: 2.0 }))
    expect run.int_at("noise") == 4 and run.int_at("peak_count") == 9
  })
}

test "runs that are uploaded at once, while the ratio changes, each follow their own" {
  with_server(() => {
    lab = add_lab()
    replies = tasks.map_index(5, i => {
      if i == 2 { lab.manager.put("/lab", `{"skim_ratio":0}`) } else { lab.upload(rider_run) }
    })

    expect replies.map(reply => Int(reply.status())) == [202, 202, 200, 202, 202]
    for reply in replies {
      if reply.status() != 202 { continue }
      run = wait_for(lab.analyst, "/runs/{reply.int_at("id")}")
      peaks = lab.analyst.get("/runs/{run.int_at("id")}/peaks")
      expect peaks.int_at("items.size") == 2
      expect (peaks.text_at("items.1.split") == "drop") == (run.json_at("skim_ratio") == "0.0000")
    }
  })
}

test "whatever fails, an accepted run gets its peaks exactly once" {
  set_time_limit(5m)
  with_server(() => {
    lab = add_lab()
    uploaded = simulate(() => {
      reply = lab.upload(rider_run)
      wait(2s)
      reply
    })

    runs = lab.analyst.get("/runs")
    if uploaded.end is :status(202) { expect runs.int_at("items.size") == 1 }
    if runs.int_at("items.size") == 0 { return }

    run_id = runs.int_at("items.0.id")
    run = wait_for(lab.analyst, "/runs/{run_id}")
    expect run.text_at("status") == "integrated" and run.int_at("peak_count") == 2
    expect lab.analyst.get("/runs/{run_id}/peaks").int_at("items.size") == 2
  })
}

const damage_first_trace: Sql = """
  create function damage() returns trigger language plpgsql as
    $$ begin new.standards = '[]'; return new; end $$;
  create trigger damage before insert on trace for each row when (new.run_id = 1)
    execute function damage()
  """

test "a run that can never be integrated ends as failed, and holds up no other" {
  sim.allow_panics(10)  // Each try panics at the damaged standards.
  with_database([damage_first_trace], () => {
    lab = add_lab()
    damaged = lab.upload(rider_run).int_at("id")
    _ = lab.add_run(rider_run)
    skip_ten_tries()
    run = wait_for(lab.analyst, "/runs/{damaged}")
    expect run.text_at("status") == "failed" and run.text_at("failure") == "gave_up"
    expect lab.analyst.get("/runs/{damaged}/peaks").int_at("items.size") == 0
  })
}

test "a run whose peaks the database refuses ends as failed, with none of them" {
  with_refused_peaks("new.run_id = 1", () => {
    lab = add_lab()
    refused = lab.upload(rider_run).int_at("id")
    _ = lab.add_run(rider_run)
    skip_ten_tries()
    expect wait_for(lab.analyst, "/runs/{refused}").text_at("failure") == "gave_up"
    expect lab.analyst.get("/runs/{refused}/peaks").int_at("items.size") == 0
  })
}

// ## Saved filters

test "an analyst saves, changes and deletes filters, which nobody else sees" {
  with_server(() => {
    lab = add_lab()
    path = "/filters/{lab.save(spec_filter, "tailers").int_at("id")}"
    expect lab.analyst.get(path).text_at("expression") == spec_filter
    expect lab.manager.get(path).status() == 404 and lab.manager.delete(path).status() == 404
    expect lab.manager.put(path, filter_body("taken", "true")).status() == 404
    expect lab.instrument.post("/filters", filter_body("tailers", "true")).status() == 403

    expect lab.save("true", "all").status() == 201
    expect lab.save("true", "tailers").text_at("code") == "name_taken"
    expect lab.analyst.put(path, filter_body("all", "true")).text_at("code") == "name_taken"
    expect lab.manager.post("/filters", filter_body("tailers", "true")).status() == 201

    expect lab.analyst.put(path, filter_body("tailers", "tailing > 2")).status() == 200
    expect lab.analyst.get("/filters").text_at("items.1.expression") == "tailing > 2"
    expect lab.analyst.delete(path).status() == 204 and lab.analyst.get(path).status() == 404
  })
}

test "a name that isn't a stored column is refused, with its position" {
  with_server(() => {
    lab = add_lab()
    path = "/filters/{lab.save("true", "kept").int_at("id")}"
    for (expression, name, position) in [
      ("width > 3", "width", 0),
      ("area >= 5000 and tail > 1.8 and width > 3", "tail", 17),
      (`run.column = "colum" or run.colum = "x"`, "run.colum", 24),
      (`run.name = "é" and Area > 1`, "Area", 20),
      ("true or area > lab_id", "lab_id", 15),
      ("run.lab_id = 1", "run.lab_id", 0),
      ("column_name = 1", "column_name", 0),
      ("column = 1", "column", 0),
      ("not run = null", "run", 4),
      ("area.x = 1", "area.x", 0),
      ("run.id.any()", "run.id", 0),
      ("`run.column` = 1", "`run.column`", 0),
      ("area > 1 and run.any(area > 1)", "area", 21),
      ("area > ^height", "^height", 7),
      ("area > $height", "$height", 7),
    ] {
      for refused in [
        lab.save(expression),
        lab.analyst.put(path, filter_body("kept", expression)),
      ] {
        expect refused.status() == 400 and refused.text_at("code") == "unknown_column"
        expect refused.text_at("name") == name and refused.int_at("position") == position
      }
    }

    expect lab.analyst.get("/filters").int_at("items.size") == 1
    expect lab.analyst.get(path).text_at("expression") == "true"
  })
}

test "a filter that can't be run is refused" {
  with_server(() => {
    lab = add_lab()
    expect lab.save("area >= and").status() == 400
    expect lab.save("run.any(" + "^run.any(".repeat(900) + ")".repeat(901)).status() == 400
    expect lab.save("a.any(".repeat(1600)).int_at("position") == 0
    expect lab.save("area >= 5 5").text_at("error").ends_with("at byte 10")
    for expression in [
      "",
      "area < 1e400",
      `area = "large"`,
      "area",
      "run.column > 5",
      "split = \"\u{0}\"",
    ] {
      expect lab.save(expression).status() == 400
    }
  })
}

test "of two filters that are saved at once under one name, one is refused" {
  with_server(() => {
    lab = add_lab()
    statuses = tasks.map_index(2, i => lab.save("area > {i}").status())
    expect statuses.has(201) and statuses.has(409)
  })
}

test "an analyst may keep a thousand filters" {
  nearly_full: Sql = """
    insert into lab values (100, 'old', 0.1);
    insert into account values (100, 100, 'ann', 'analyst');
    insert into saved_filter (lab_id, owner_id, name, expression)
      select 100, 100, n::text, 'true' from generate_series(1, 999) n
    """
  with_database([nearly_full], () => {
    ann = sign_in(100, "ann")
    statuses =
      tasks.map_index(2, i => ann.post("/filters", filter_body("new {i}", "true")).status())
    expect statuses.has(201) and statuses.has(409)
  })
}

// ## Running a filter

const wrong_order: Str =
  `{"error":"after has to be the value of next from an earlier page in this order"}`

test "a saved filter finds its own lab's peaks, and more of them as runs arrive" {
  with_server(() => {
    (lab, other) = (add_lab(), add_lab("other"))
    path = "/filters/{lab.save(spec_filter).int_at("id")}/peaks"
    expect peaks_in(lab.analyst.get(path)).is_empty()

    _ = lab.add_run(tailing_run(13))
    _ = lab.add_run(tailing_run(12))  // Too small.
    _ = lab.add_run(Upload { ..tailing_run(13), column: "C8" })
    _ = lab.add_run(Upload { samples: [0, 9000, 18000, 9000, 0] })  // It doesn't tail.
    _ = other.add_run(tailing_run(13))
    expect peaks_in(lab.analyst.get(path)) == ["1.1"]

    _ = lab.add_run(tailing_run(20))
    expect peaks_in(lab.analyst.get(path)) == ["1.1", "6.1"]
    expect lab.analyst.get(path).int_at("items.1.area") == 8000
    expect lab.manager.get(path).status() == 404
  })
}

test "a symmetric rider on a steep tail isn't found as a tailing peak" {
  samples = List.filled_by(6000, at => {
    time = F64(at) / 10.0
    past = time - 100.0
    fall = if past <= 0.0 { 0.5 * (past / 2.0).powi(2) } else { past / 10.0 }
    level = 1e6 * (-fall).exp() + 20_000.0 * (-0.5 * ((time - 130.0) / 2.0).powi(2)).exp()
    1000 + (level.round().to_int() else panic("it's finite"))
  })

  with_server(() => {
    lab = add_lab()
    _ = lab.add_run(Upload { samples, interval: 0.1, noise: 4 })
    peaks = lab.analyst.get("/runs/1/peaks")
    rider = ["start", "apex", "end", "area", "height", "tailing"].map(
      name => peaks.json_at("items.1.{name}")
    )
    expect rider == ["1280", "1283", "1340", "29376.85", "9281.05", "1.185326"]

    path = "/filters/{lab.save("area >= 5000 and tailing > 1.8").int_at("id")}/peaks"
    expect peaks_in(lab.analyst.get(path)) == ["1.1"]
  })
}

test "sorted pages have each match once, with ties and with a run that arrives meanwhile" {
  with_server(() => {
    lab = add_lab()
    for column in ["b", "a", "c"] { _ = lab.add_run(Upload { ..rider_run, column }) }
    path = "/filters/{lab.save("true").int_at("id")}/peaks"
    expect peaks_in(lab.analyst.get("{path}?sort=run.column,-number&limit=3"))
      == ["2.2", "2.1", "1.2"]

    first = lab.analyst.get("{path}?sort=-area&limit=2")
    _ = lab.add_run(tailing_run(20))
    rest = lab.analyst.get("{path}?sort=-area&after={first.text_at("next")}")
    expect peaks_in(first) + peaks_in(rest) == ["3.1", "2.1", "1.1", "3.2", "2.2", "1.2"]

    for bad in [
      "sort=width", "sort=lab_id", "sort=run", "sort=run.short_name", "sort=,", "after=x",
      "limit=0",
    ] {
      expect lab.analyst.get("{path}?{bad}").status() == 400
    }
  })
}

test "a page's next is refused once a key's direction has changed" {
  with_server(() => {
    lab = add_lab()
    _ = lab.add_run(Upload { ..rising_run, interval: 1.0 })
    path = "/filters/{lab.save("true").int_at("id")}/peaks"
    for (given, reversed) in [("area", "-area"), ("split,area", "-split,area")] {
      first = lab.analyst.get("{path}?sort={given}&limit=2")
      after = "{path}?after={first.text_at("next")}"
      expect areas_in(first) == [100, 200]
      expect areas_in(lab.analyst.get("{after}&sort={given}")) == [300, 400]
      for changed in ["height", reversed] {
        refused = lab.analyst.get("{after}&sort={changed}")
        expect refused.status() == 400 and refused.body == wrong_order
      }
    }
  })
}

// Every order of up to two of these keys, and a few that repeat a key or spell out the ties.
fn some_sorts() -> List<Text> {
  var sorts: List<Text> = [
    "", "run_id,number", "run_id,-number", "area,-split,area", "area,-split,area,run_id",
    "area,area,-split,-split", "area,split,-run_id,-number",
  ]

  keys = ["area", "-area", "split", "-split", "run_id", "-run_id"]
  for first in keys {
    sorts.push(first)
    for second in keys {
      if second.trim_prefix("-") != first.trim_prefix("-") { sorts.push("{first},{second}") }
    }
  }

  sorts
}

test "under any order, a page's next gives just the rest of its matches, or is refused" {
  set_time_limit(2m)
  with_server(() => {
    lab = add_lab()
    _ = lab.add_varied_runs()
    _ = lab.add_run(rider_run)  // So that every key has ties.
    path = "/filters/{lab.save("true").int_at("id")}/peaks?sort="
    for given in some_sorts() {
      (whole, first) = (lab.analyst.get(path + given), lab.analyst.get("{path}{given}&limit=2"))
      for asked in some_sorts() {
        rest = lab.analyst.get("{path}{asked}&after={first.text_at("next")}")
        if asked != given and rest.status() == 400 {
          expect rest.body == wrong_order
        } else {
          expect peaks_in(first) + peaks_in(rest) == peaks_in(whole)
          expect asked == given or asked.replace("-", "") != given.replace("-", "")
        }
      }
    }
  })
}

test "a page's next is accepted under the same order with its ties spelled out" {
  with_server(() => {
    lab = add_lab()
    _ = lab.add_run(rider_run)
    path = "/filters/{lab.save("true").int_at("id")}/peaks?sort="
    for (given, asked) in [("", "run_id,number"), ("-area", "-area,-run_id")] {
      next = lab.analyst.get("{path}{given}&limit=1").text_at("next")
      expect peaks_in(lab.analyst.get("{path}{asked}&after={next}")) == ["1.2"]
    }
  })
}

// ## The database and memory agree

test "the database and memory agree on nulls, ties, odd texts and extreme numbers" {
  set_time_limit(2m)
  with_server(() => {
    lab = add_lab()
    (run_ids, filter_id) = (lab.add_varied_runs(), lab.save("true").int_at("id"))
    for (expression, wanted) in [
      (spec_filter, 0),
      ("parent = null", 4),
      ("parent != 1", 4),
      ("not parent < 5", 4),
      ("run.name = null", 2),
      (`run.name != "Batch 1"`, 3),
      (`not run.name = "Batch 1"`, 3),
      ("tailing = 1.157895", 1),
      ("tailing > 1.157895 and tailing < 1.1578950000000001", 0),
      ("area in (29.5, 65, 5200)", 3),
      ("area < 1e308 and area > -1e308 and area > 1e-320", 5),
      ("number < 99999999999999999999 and number > 1.5", 2),
      ("run.skim_ratio = 0.1 and run.skim_ratio < run.interval", 5),
      (`run.column = "C18-B"`, 2),
      (`run.column contains "c18"`, 4),
      (`run.column contains "%_"`, 1),
      (`run.column like "50__É\\"`, 1),
      (`run.column contains "é"`, 0),
      (`run.column < "a"`, 3),
      (`run.name = "é'"`, 1),
      ("run.uploaded_at > 2027-03-01 and run.uploaded_at < 2027-03-02T00:00:00+01:00", 5),
      ("run.any(peak_count = ^number and ^run.id = id)", 3),
      ("run.sample_count > end and run.any()", 5),
    ] {
      expect lab.agreed_matches(filter_id, run_ids, expression)?.size == wanted
    }
  })
}

// A column that's read from the wrong field in memory would differ from its stored value.
test "every column has the same value in the database and in memory" {
  set_time_limit(2m)
  with_server(() => {
    lab = add_lab()
    (run_ids, filter_id) = (lab.add_varied_runs(), lab.save("true").int_at("id"))
    (run, peaks) = (lab.show(1), lab.analyst.get("/filters/{filter_id}/peaks"))
    for name in query.peak_column_names() + query.run_column_names().map(column => "run.{column}") {
      value = match name.strip_prefix("run.") {
        some("uploaded_at") => run.text_at("uploaded_at")
        some(of_run) => run.json_at(of_run)
        none => peaks.json_at("items.1.{name}")
      }

      expect lab.agreed_matches(filter_id, run_ids, "{name} = {value}")?.has("1.2") == true
    }
  })
}

fn pick(edit rng: random.Rng, choices: [Text]) -> Text {
  copy (rng.choice(choices) else panic("there are choices"))
}

const numbers: List<Text> = [
  "number", "parent", "apex", "area", "height", "tailing", "retention_index", "run.id",
  "run.interval", "run.skim_ratio", "run.peak_count", "1", "2", "0.1", "0.5", "29.5", "875",
  "-1e30",
]

const texts: List<Text> = [
  "split",
  "run.name",
  "run.column",
  "run.failure",
  `"skim"`,
  `"C18-B"`,
  `"b"`,
  `"%"`,
  `"_18%"`,
  `""`,
]

fn random_filter(edit rng: random.Rng, depth: Int) -> Text {
  orders: List<Text> = ["=", "!=", "<", "<=", ">", ">="]
  searches: List<Text> = ["contains", "starts_with", "like", "not like"]
  match rng.below(if depth == 0 { 4 } else { 8 }) {
    0 => "{pick(edit rng, numbers)} {pick(edit rng, orders)} {pick(edit rng, numbers)}"
    1 => "{pick(edit rng, texts)} {pick(edit rng, orders + searches)} {pick(edit rng, texts)}"
    2 => "{pick(edit rng, numbers + texts)} {pick(edit rng, orders[..2])} null"
    3 => "{pick(edit rng, numbers)} {pick(edit rng, ["in", "not in"])} (1, 0.5, 59)"
    4 => "not ({random_filter(edit rng, depth - 1)})"
    5 => "({random_filter(edit rng, depth - 1)}) and ({random_filter(edit rng, depth - 1)})"
    else => "({random_filter(edit rng, depth - 1)}) or ({random_filter(edit rng, depth - 1)})"
  }
}

test "the database and memory agree on random filters" {
  set_time_limit(2m)
  with_server(() => {
    lab = add_lab()
    (run_ids, filter_id) = (lab.add_varied_runs(), lab.save("true").int_at("id"))
    var rng = random.new(1)
    for _ in 0..200 {
      expect lab.agreed_matches(filter_id, run_ids, random_filter(edit rng, 2)) is not none
    }
  })
}

// These step in and out of the run, so a name's place decides whose column it is.
const nested: List<Text> = [
  "run.any()",
  "run.any(peak_count = ^number or name = null)",
  "run.any(not ^run.any(id = ^^number and ^noise = 0))",
  "run.any(^run.id > ^parent)",
  "run.id = run.peak_count",
]

test "the database and memory agree on random filters that say `run.` many times" {
  set_time_limit(2m)
  with_server(() => {
    lab = add_lab()
    (run_ids, filter_id) = (lab.add_varied_runs(), lab.save("true").int_at("id"))
    _ = add_lab("other").add_run(rider_run)
    _ = lab.choose(1, lab.integrate_again(1, `"skim_ratio":0.05`).int_at("number"))
    var rng = random.new(2)
    for _ in 0..150 {
      var expression = random_filter(edit rng, 2)
      for _ in 0..rng.below(3) {
        expression =
          "({expression}) {pick(edit rng, ["and", "or", "and not"])} {pick(edit rng, nested)}"
      }

      padded = "({expression})" + " and run.id != 99".repeat(rng.between(4, 20))
      expect lab.agreed_matches(filter_id, run_ids, padded) is not none
    }
  })
}

test "saying `run.` up to 50 times changes neither a filter's pages nor its spreadsheet" {
  set_time_limit(2m)
  with_server(() => {
    lab = add_lab()
    _ = lab.add_varied_runs()
    for count in [48, 0, 50] {
      expect lab.save("true" + " and run.id > 0".repeat(count), "{count}").status() == 201
    }

    for sort in ["", "-area", "run.name,-split", "-run.column,run.blank"] {
      expect lab.agreed_order(sort) == peaks_in(lab.analyst.get("/filters/2/peaks?sort={sort}"))
      for form in ["peaks?limit=2&sort={sort}", "peaks.csv?sort={sort}"] {
        expect lab.analyst.get("/filters/1/{form}").body
          == lab.analyst.get("/filters/2/{form}").body
      }
    }

    expect lab.analyst.get("/filters/3/peaks").status() == 200
    expect lab.analyst.get("/filters/3/peaks?sort=run.id").status() == 400
    expect lab.save("true" + " and run.id > 0".repeat(51)).status() == 400
  })
}

// A test's database orders texts by their bytes, as memory does. Most real ones put "a" before "B".
const order_texts_as_people_do: Sql = """
  alter table run alter name type text collate "en-x-icu", alter column_name type text collate "en-x-icu"
  """

test "the database and memory agree on texts, whatever the database's collation" {
  // A column can't be altered once a rule reads it, so the server runs the last steps.
  with_database([order_texts_as_people_do], migrations: 14, () => {
    lab = add_lab()
    (run_ids, filter_id) = (lab.add_varied_runs(), lab.save("true").int_at("id"))
    for (expression, wanted) in [
      (`run.column < "a"`, 3),
      (`run.name > "z"`, 1),
      (`run.column contains "é"`, 0),
      (`run.name starts_with "É"`, 0),
      (`run.column like "C18%"`, 4),
    ] {
      expect lab.agreed_matches(filter_id, run_ids, expression)?.size == wanted
    }
  })
}

// ## Spreadsheets

test "a spreadsheet has the matches in order, with their runs' names and columns" {
  with_server(() => {
    lab = add_lab()
    _ = lab.add_run(Upload { ..rider_run, column: "C18, \"B\"", name: "=cmd()" })
    _ = lab.add_run(tailing_run(13))
    path = "/filters/{lab.save("height != 1000").int_at("id")}/peaks.csv"
    sheet = lab.analyst.get("{path}?sort=-area")
    expect sheet.status() == 200 and sheet.header("content-type") == "text/csv; charset=utf-8"
    expect sheet.body.starts_with("\u{feff}")
    expect sheet.header("content-disposition").contains("peaks-1.csv")
    expect cells_in(sheet).map(cells => cells.join("|")) == [
      "run.name|run.column|run_id|number|parent|split|start|apex|end|retention_time|retention_index|area|height|tailing|run.integration",
      "|C18-B|2|1||baseline|0|2|8|1|800|5200|2600|2.001548|1",
      "'=cmd()|C18, \"B\"|1|2|1|skim|4|5|6|2.5|875|29.5|59|1|1",
    ]

    expect lab.analyst.get("{path}?sort=width").status() == 400
    expect lab.manager.get(path).status() == 404 and lab.instrument.get(path).status() == 403
  })
}

test "a spreadsheet of no matches has just its header" {
  with_server(() => {
    lab = add_lab()
    expect cells_in(lab.analyst.get("/filters/{lab.save("true").int_at("id")}/peaks.csv")).size == 1
  })
}

test "long names are sorted by their whole texts, beside long columns" {
  with_server(() => {
    lab = add_lab()
    for last in ["C", "A", "D", "B"] {
      (name, column) = ("試".repeat(150) + last, "柱".repeat(150))
      _ = lab.add_run(Upload { samples: [0, 0, 100, 0, 0], name, column })
    }

    _ = lab.save("true")
    expect lab.agreed_order("run.name,run.column") == ["2.1", "4.1", "1.1", "3.1"]
  })
}

test "long and short names and columns are sorted together, either way round" {
  with_server(() => {
    (lab, wide) = (add_lab(), "\u{1d11e}".repeat(199))
    labels: List<(Text, Text)> = [
      (wide + "b", wide + "b"),
      (wide + "b", wide + "a"),
      (wide + "a", wide + "c"),
      (wide + "b", "z"),
      ("\u{1d11e}".repeat(95), "z"),
      (wide + "b", wide + "a"),
      ("z", wide + "b"),
    ]

    added = labels.map(((name, column)) => {
      (name, column, lab.add_run(Upload { samples: [0, 1, 0], name, column }))
    })

    _ = lab.save("true")
    by_name = added.sorted().map(run => "{run.2}.1")
    by_column = added.sorted_by(run => (run.1[..], run.0[..])).map(run => "{run.2}.1")
    expect lab.agreed_order("run.name,run.column") == by_name
    expect lab.agreed_order("-run.name,-run.column") == by_name.reversed()
    expect lab.agreed_order("run.column,run.name") == by_column
    expect lab.agreed_order("-run.column,-run.name") == by_column.reversed()
  })
}
