import json
import random
import sim
import sql
import tasks
import server/scenarios { TestClient, anonymous, becomes_true, wait }
import server/test_db
import ./scenes/helpers/examples {
  Standard, Upload, blank_run, contaminated_run, disputed_run, dropped, is_too_long_to_go_on,
  longest_sorts, rider_run, rising_run, skimmed, spec_filter, standards_at, tailing_run, try_a_drop,
}
import ./scenes/helpers/replies {
  areas_in, cells_in, expect_areas_near, expect_just_the_uploads_integration, fields, measured_in,
  outcome, outlines_in, peaks_in, wait_for,
}
import ./scenes/helpers/test_lab { add_lab, choice, filter_body }

with main

// ## Labs and accounts

test "the admin adds a lab, whose ratio has to be a fraction" {
  with_server(() => {
    expect admin().post("/labs", `{"name":"QC","skim_ratio":0.25}`).status() == 201
    expect anonymous().post("/labs", `{"name":"QC"}`).status() == 401
    for ratio in ["-0.1", "1.0001", "0.12345", "null"] {
      expect admin().post("/labs", "\{\"name\":\"QC\",\"skim_ratio\":{ratio}}").status() == 400
    }
  })
}

test "only the admin hands out tokens, and a new token ends the last one" {
  with_server(() => {
    lab = add_lab()
    expect lab.instrument.get("/lab").status() == 200 and anonymous().get("/lab").status() == 401
    expect admin().get("/lab").status() == 403
    expect admin().post("/labs/99/accounts", `{"name":"x","role":"analyst"}`).status() == 404
    expect lab.manager.post("/accounts/1/token", "").status() == 403
    expect lab.manager.post("/labs", `{"name":"x"}`).status() == 403
    expect lab.manager.post("/labs/1/accounts", `{"name":"x","role":"analyst"}`).status() == 403
    expect admin().post("/accounts/1/token", "").status() == 201
    expect lab.instrument.get("/lab").status() == 401
  })
}

test "only a manager changes the ratio, and only for their own lab" {
  with_server(() => {
    (lab, other) = (add_lab(), add_lab("other"))
    expect lab.analyst.put("/lab", `{"skim_ratio":0.5}`).status() == 403
    expect lab.instrument.put("/lab", `{"skim_ratio":0.5}`).status() == 403
    expect lab.manager.put("/lab", `{"skim_ratio":0.25}`).status() == 200
    expect lab.analyst.get("/lab").json_at("skim_ratio") == "0.2500"
    expect other.analyst.get("/lab").json_at("skim_ratio") == "0.1000"
  })
}

// ## Runs

test "an instrument uploads a run, which only its lab sees" {
  with_server(() => {
    (lab, other) = (add_lab(), add_lab("other"))
    expect lab.analyst.post("/runs", json.encode(rider_run)).status() == 403
    uploaded = lab.upload(rider_run)
    expect uploaded.status() == 202 and uploaded.text_at("status") == "pending"

    path = "/runs/{uploaded.int_at("id")}"
    expect lab.analyst.get(path).text_at("column") == "C18-B"
    expect lab.analyst.get("/runs").int_at("items.0.sample_count") == 10
    expect other.analyst.get(path).status() == 404
    expect other.analyst.get("/runs").int_at("items.size") == 0
  })
}

test "an upload that can't be integrated is refused, and the error names its field" {
  with_server(() => {
    lab = add_lab()
    falling = [Standard { index: 800.0, time: 1.0 }, Standard { index: 700.0, time: 3.0 }]
    fractional = """
      \{"column":"C18-B","interval":0.5,"samples":[0, 7.5, 0],
      "standards":{json.encode(rider_run.standards)}}
      """

    for (field, body) in [
      ("samples", json.encode(Upload { samples: [0, 7] })),
      ("samples[1]", fractional),
      ("samples[1]", json.encode(Upload { samples: [0, 1_000_000_000_001, 0] })),
      ("interval", json.encode(Upload { ..rider_run, interval: 0.0 })),
      ("column", json.encode(Upload { ..rider_run, column: "" })),
      ("standards", json.encode(Upload { ..rider_run, standards: [] })),
      ("standards", json.encode(Upload { ..rider_run, standards: falling })),
      (
        "standards[0].time",
        json.encode(Upload { ..rider_run, standards: standards_at(-1.0, 3.0) }),
      ),
    ] {
      refused = lab.instrument.post("/runs", body)
      expect refused.status() == 400 and refused.text_at("field") == field
    }

    expect lab.analyst.get("/runs").int_at("items.size") == 0
  })
}

test "an upload's name and noise may be null" {
  with_server(() => {
    body = """
      \{"name":null,"noise":null,"column":"C18-B","interval":0.5,"samples":[0, 7, 0],
      "standards":{json.encode(rider_run.standards)}}
      """
    expect fields(add_lab().instrument.post("/runs", body), "name noise") == "null 0"
  })
}

test "a retried upload is stored once, even if a reply is lost" {
  with_server(() => {
    instrument = add_lab().instrument.with_header("idempotency-key", "k")
    _ = simulate(only: [:lost_reply], () => instrument.post("/runs", json.encode(rider_run)))
    expect instrument.post("/runs", json.encode(rider_run)).status() == 202
    expect instrument.get("/runs").int_at("items.size") == 1
  })
}

// ## Integration

test "a run's peaks are found in the background, and stored" {
  with_server(() => {
    lab = add_lab()
    run_id = lab.add_run(rider_run)
    expect lab.show(run_id).int_at("peak_count") == 2
    expect lab.analyst.get("/runs/{run_id}/peaks").json_at("items.1")
      == `{"number":2,"parent":1,"split":"skim","start":4,"apex":5,"end":6,"retention_time":2.5,`
        + `"retention_index":875,"area":29.5,"height":59,"tailing":1}`

    expect lab.show(lab.add_run(Upload { samples: [5, 5, 5] })).int_at("peak_count") == 0
    expect lab.analyst.get("/runs/99/peaks").status() == 404
  })
}

test "a run is split by the ratio that its lab had when it was uploaded" {
  with_server(() => {
    lab = add_lab()
    before = lab.upload(rider_run).int_at("id")
    expect lab.manager.put("/lab", `{"skim_ratio":0.099}`).status() == 200
    after = lab.add_run(rider_run)
    _ = wait_for(lab.analyst, "/runs/{before}")
    expect lab.analyst.get("/runs/{before}/peaks").text_at("items.1.split") == "skim"
    expect lab.analyst.get("/runs/{after}/peaks").text_at("items.1.split") == "drop"
  })
}

test "an upload may say what its noise is" {
  with_server(() => {
    lab = add_lab()
    expect lab.show(lab.add_run(Upload { ..rider_run, noise: 39 })).int_at("peak_count") == 1
  })
}

test "an upload's noise is estimated for its own interval" {
  with_server(() => {
    lab = add_lab()
    minute: List<Int> = List.filled(25, 0) + [1000, 6000, 9000, 6000, 1000]
    samples = List.filled_by(295, at => minute[at % 30])
    run = lab.show(lab.add_run(Upload { samples, interval: 2.0 }))
    expect run.int_at("noise") == 4 and run.int_at("peak_count") == 9
  })
}

test "runs that are uploaded at once, while the ratio changes, each follow their own" {
  with_server(() => {
    lab = add_lab()
    replies = tasks.map_index(5, i => {
      if i == 2 { lab.manager.put("/lab", `{"skim_ratio":0}`) } else { lab.upload(rider_run) }
    })

    expect replies.map(reply => Int(reply.status())) == [202, 202, 200, 202, 202]
    for reply in replies {
      if reply.status() != 202 { continue }
      run = wait_for(lab.analyst, "/runs/{reply.int_at("id")}")
      peaks = lab.analyst.get("/runs/{run.int_at("id")}/peaks")
      expect peaks.int_at("items.size") == 2
      expect (peaks.text_at("items.1.split") == "drop") == (run.json_at("skim_ratio") == "0.0000")
    }
  })
}

test "whatever fails, an accepted run gets its peaks exactly once" {
  set_time_limit(5m)
  with_server(() => {
    lab = add_lab()
    uploaded = simulate(() => {
      reply = lab.upload(rider_run)
      wait(2s)
      reply
    })

    runs = lab.analyst.get("/runs")
    if uploaded.end is :status(202) { expect runs.int_at("items.size") == 1 }
    if runs.int_at("items.size") == 0 { return }

    run_id = runs.int_at("items.0.id")
    run = wait_for(lab.analyst, "/runs/{run_id}")
    expect run.text_at("status") == "integrated" and run.int_at("peak_count") == 2
    expect lab.analyst.get("/runs/{run_id}/peaks").int_at("items.size") == 2
  })
}

const damage_first_trace: Sql = """
  create function damage() returns trigger language plpgsql as
    $$ begin new.standards = '[]'; return new; end $$;
  create trigger damage before insert on trace for each row when (new.run_id = 1)
    execute function damage()
  """

test "a run that can never be integrated ends as failed, and holds up no other" {
  sim.allow_panics(10)  // Each try panics at the damaged standards.
  with_database([damage_first_trace], () => {
    lab = add_lab()
    damaged = lab.upload(rider_run).int_at("id")
    _ = lab.add_run(rider_run)
    skip_ten_tries()
    run = wait_for(lab.analyst, "/runs/{damaged}")
    expect run.text_at("status") == "failed" and run.text_at("failure") == "gave_up"
    expect lab.analyst.get("/runs/{damaged}/peaks").int_at("items.size") == 0
  })
}

test "a run whose peaks the database refuses ends as failed, with none of them" {
  with_refused_peaks("new.run_id = 1", () => {
    lab = add_lab()
    refused = lab.upload(rider_run).int_at("id")
    _ = lab.add_run(rider_run)
    skip_ten_tries()
    expect wait_for(lab.analyst, "/runs/{refused}").text_at("failure") == "gave_up"
    expect lab.analyst.get("/runs/{refused}/peaks").int_at("items.size") == 0
  })
}

test "a database from before the rules on stored peaks gets them, and keeps its rows" {
  old_rows: Sql = """
    insert into lab values (100, 'old', 0.1);
    insert into run (id, lab_id, column_name, interval_seconds, sample_count, noise, skim_ratio,
        status, peak_count, failure)
      values (100, 100, 'C18', 0.5, 10, 0, 0.1, 'integrated', 2, null),
        (101, 100, 'C18', 0.5, 10, 0, 0.1, 'integrated', 0, null),
        (102, 100, 'C18', 0.5, 10, 0, 0.1, 'failed', null, 'gave_up');
    insert into peak values (100, 100, 1, null, 'baseline', 0, 2, 9, 1, 800, 967.5, 1000, 1.2),
      (100, 100, 2, 1, 'skim', 4, 5, 6, 2.5, 875, 29.5, 59, 1)
    """
  with_database([old_rows], migrations: 8, () => {
    _ = add_lab().add_run(rider_run)
    expect test_db.rows("select number from peak").size == 4
  })
}

test "a stored run keeps its noise, and a rider that was measured at its apex" {
  old_rows: Sql = """
    insert into lab values (100, 'old', 0.1);
    insert into account values (100, 100, 'ann', 'analyst');
    insert into run (id, lab_id, column_name, interval_seconds, sample_count, noise, skim_ratio,
        status, peak_count)
      values (100, 100, 'C18', 1, 9, 8, 0.1, 'integrated', 2);
    insert into peak values (100, 100, 1, null, 'baseline', 0, 1, 8, 1, 800, 16500, 10000, 2.605263),
      (100, 100, 2, 1, 'skim', 3, 4, 7, 4, 950, 910, 210, 2.060526)
    """
  with_database([old_rows], migrations: 8, () => {
    _ = add_lab().add_run(rider_run)
    ann = sign_in(100, "ann")
    expect ann.get("/runs/100").int_at("noise") == 8
    peaks = ann.get("/runs/100/peaks")
    expect peaks.int_at("items.1.height") == 210 and peaks.json_at("items.1.tailing") == "2.060526"
  })
}

// As the program stored them before runs had integrations: run 100 has two peaks, run 101 has nine
// bells under too high a noise, and run 102 has failed.
const rows_before_integrations: Sql = """
  insert into lab values (100, 'old', 0.2);
  insert into account values (100, 100, 'ann', 'analyst');
  insert into saved_filter values (100, 100, 100, 'small', 'area < 1000 and run.noise = 0');
  with runs as (insert into run (id, lab_id, column_name, interval_seconds, sample_count, noise,
      skim_ratio, status, peak_count, failure)
    values (100, 100, 'C18', 0.5, 11, 0, 0.1, 'integrated', 2, null),
      (101, 100, 'C18', 2, 300, 32724, 0.1, 'integrated', 0, null),
      (102, 100, 'C18', 1, 3, 5, 0.3, 'failed', null, 'gave_up'))
  insert into peak values (100, 100, 1, null, 'baseline', 1, 2, 10, 1, 812.5, 9325, 9000, 2.7),
    (100, 100, 2, 1, 'skim', 6, 7, 8, 3.5, 875, 225, 450, 1);
  insert into trace
    select 100, 101, array_agg(level order by t), '[\{"index":800,"time":0.5},\{"index":900,"time":4.5}]'
    from (select t, round(1000 + sum(10000 * exp(-0.5 * ((t - c) / 4.0) ^ 2)))::bigint as level
      from generate_series(0, 598, 2) t, generate_series(60, 540, 60) c group by t) levels
  """

fn with_old_database(scene: fn(TestClient)) {
  with_database([rows_before_integrations], migrations: 14, () => { scene(sign_in(100, "ann")) })
}

test "a run that was stored before there were integrations keeps its outcome, as its first" {
  with_old_database(ann => {
    expect fields(ann.get("/runs/100"), outcome) == `1 "integrated" 2 null 0.1000 0 null`
    expect fields(ann.get("/runs/101"), outcome) == `1 "integrated" 0 null 0.1000 32724 null`
    expect fields(ann.get("/runs/102"), outcome) == `1 "failed" null "gave_up" 0.3000 5 null`
    expect areas_in(ann.get("/runs/100/peaks")) == [9325, 225]
    expect peaks_in(ann.get("/filters/100/peaks")) == ["100.2"]
    expect areas_in(ann.get("/runs/100/integrations/1/peaks")) == [9325, 225]
    for run_id in 100..=102 { expect_just_the_uploads_integration(ann, run_id) }
  })
}

// ## Saved filters

test "an analyst saves, changes and deletes filters, which nobody else sees" {
  with_server(() => {
    lab = add_lab()
    path = "/filters/{lab.save(spec_filter, "tailers").int_at("id")}"
    expect lab.analyst.get(path).text_at("expression") == spec_filter
    expect lab.manager.get(path).status() == 404 and lab.manager.delete(path).status() == 404
    expect lab.manager.put(path, filter_body("taken", "true")).status() == 404
    expect lab.instrument.post("/filters", filter_body("tailers", "true")).status() == 403

    expect lab.save("true", "all").status() == 201
    expect lab.save("true", "tailers").text_at("code") == "name_taken"
    expect lab.analyst.put(path, filter_body("all", "true")).text_at("code") == "name_taken"
    expect lab.manager.post("/filters", filter_body("tailers", "true")).status() == 201

    expect lab.analyst.put(path, filter_body("tailers", "tailing > 2")).status() == 200
    expect lab.analyst.get("/filters").text_at("items.1.expression") == "tailing > 2"
    expect lab.analyst.delete(path).status() == 204 and lab.analyst.get(path).status() == 404
  })
}

test "a name that isn't a stored column is refused, with its position" {
  with_server(() => {
    lab = add_lab()
    path = "/filters/{lab.save("true", "kept").int_at("id")}"
    for (expression, name, position) in [
      ("width > 3", "width", 0),
      ("area >= 5000 and tail > 1.8 and width > 3", "tail", 17),
      (`run.column = "colum" or run.colum = "x"`, "run.colum", 24),
      (`run.name = "é" and Area > 1`, "Area", 20),
      ("true or area > lab_id", "lab_id", 15),
      ("run.lab_id = 1", "run.lab_id", 0),
      ("column_name = 1", "column_name", 0),
      ("column = 1", "column", 0),
      ("not run = null", "run", 4),
      ("area.x = 1", "area.x", 0),
      ("run.id.any()", "run.id", 0),
      ("`run.column` = 1", "`run.column`", 0),
      ("area > 1 and run.any(area > 1)", "area", 21),
      ("area > ^height", "^height", 7),
      ("area > $height", "$height", 7),
    ] {
      for refused in [
        lab.save(expression),
        lab.analyst.put(path, filter_body("kept", expression)),
      ] {
        expect refused.status() == 400 and refused.text_at("code") == "unknown_column"
        expect refused.text_at("name") == name and refused.int_at("position") == position
      }
    }

    expect lab.analyst.get("/filters").int_at("items.size") == 1
    expect lab.analyst.get(path).text_at("expression") == "true"
  })
}

test "a filter that can't be run is refused" {
  with_server(() => {
    lab = add_lab()
    expect lab.save("area >= and").status() == 400
    expect lab.save("run.any(" + "^run.any(".repeat(900) + ")".repeat(901)).status() == 400
    expect lab.save("a.any(".repeat(1600)).int_at("position") == 0
    expect lab.save("area >= 5 5").text_at("error").ends_with("at byte 10")
    for expression in [
      "",
      "area < 1e400",
      `area = "large"`,
      "area",
      "run.column > 5",
      "split = \"\u{0}\"",
    ] {
      expect lab.save(expression).status() == 400
    }
  })
}

test "of two filters that are saved at once under one name, one is refused" {
  with_server(() => {
    lab = add_lab()
    statuses = tasks.map_index(2, i => lab.save("area > {i}").status())
    expect statuses.has(201) and statuses.has(409)
  })
}

test "an analyst may keep a thousand filters" {
  nearly_full: Sql = """
    insert into lab values (100, 'old', 0.1);
    insert into account values (100, 100, 'ann', 'analyst');
    insert into saved_filter (lab_id, owner_id, name, expression)
      select 100, 100, n::text, 'true' from generate_series(1, 999) n
    """
  with_database([nearly_full], () => {
    ann = sign_in(100, "ann")
    statuses =
      tasks.map_index(2, i => ann.post("/filters", filter_body("new {i}", "true")).status())
    expect statuses.has(201) and statuses.has(409)
  })
}

// ## Running a filter

const wrong_order: Str =
  `{"error":"after has to be the value of next from an earlier page in this order"}`

test "a saved filter finds its own lab's peaks, and more of them as runs arrive" {
  with_server(() => {
    (lab, other) = (add_lab(), add_lab("other"))
    path = "/filters/{lab.save(spec_filter).int_at("id")}/peaks"
    expect peaks_in(lab.analyst.get(path)).is_empty()

    _ = lab.add_run(tailing_run(13))
    _ = lab.add_run(tailing_run(12))  // Too small.
    _ = lab.add_run(Upload { ..tailing_run(13), column: "C8" })
    _ = lab.add_run(Upload { samples: [0, 9000, 18000, 9000, 0] })  // It doesn't tail.
    _ = other.add_run(tailing_run(13))
    expect peaks_in(lab.analyst.get(path)) == ["1.1"]

    _ = lab.add_run(tailing_run(20))
    expect peaks_in(lab.analyst.get(path)) == ["1.1", "6.1"]
    expect lab.analyst.get(path).int_at("items.1.area") == 8000
    expect lab.manager.get(path).status() == 404
  })
}

test "a symmetric rider on a steep tail isn't found as a tailing peak" {
  samples = List.filled_by(6000, at => {
    time = F64(at) / 10.0
    past = time - 100.0
    fall = if past <= 0.0 { 0.5 * (past / 2.0).powi(2) } else { past / 10.0 }
    level = 1e6 * (-fall).exp() + 20_000.0 * (-0.5 * ((time - 130.0) / 2.0).powi(2)).exp()
    1000 + (level.round().to_int() else panic("it's finite"))
  })

  with_server(() => {
    lab = add_lab()
    _ = lab.add_run(Upload { samples, interval: 0.1, noise: 4 })
    peaks = lab.analyst.get("/runs/1/peaks")
    rider = ["start", "apex", "end", "area", "height", "tailing"].map(
      name => peaks.json_at("items.1.{name}")
    )
    expect rider == ["1280", "1283", "1340", "29376.85", "9281.05", "1.185326"]

    path = "/filters/{lab.save("area >= 5000 and tailing > 1.8").int_at("id")}/peaks"
    expect peaks_in(lab.analyst.get(path)) == ["1.1"]
  })
}

test "sorted pages have each match once, with ties and with a run that arrives meanwhile" {
  with_server(() => {
    lab = add_lab()
    for column in ["b", "a", "c"] { _ = lab.add_run(Upload { ..rider_run, column }) }
    path = "/filters/{lab.save("true").int_at("id")}/peaks"
    expect peaks_in(lab.analyst.get("{path}?sort=run.column,-number&limit=3"))
      == ["2.2", "2.1", "1.2"]

    first = lab.analyst.get("{path}?sort=-area&limit=2")
    _ = lab.add_run(tailing_run(20))
    rest = lab.analyst.get("{path}?sort=-area&after={first.text_at("next")}")
    expect peaks_in(first) + peaks_in(rest) == ["3.1", "2.1", "1.1", "3.2", "2.2", "1.2"]

    for bad in [
      "sort=width", "sort=lab_id", "sort=run", "sort=run.short_name", "sort=,", "after=x",
      "limit=0",
    ] {
      expect lab.analyst.get("{path}?{bad}").status() == 400
    }
  })
}

test "a page's next is refused once a key's direction has changed" {
  with_server(() => {
    lab = add_lab()
    _ = lab.add_run(Upload { ..rising_run, interval: 1.0 })
    path = "/filters/{lab.save("true").int_at("id")}/peaks"
    for (given, reversed) in [("area", "-area"), ("split,area", "-split,area")] {
      first = lab.analyst.get("{path}?sort={given}&limit=2")
      after = "{path}?after={first.text_at("next")}"
      expect areas_in(first) == [100, 200]
      expect areas_in(lab.analyst.get("{after}&sort={given}")) == [300, 400]
      for changed in ["height", reversed] {
        refused = lab.analyst.get("{after}&sort={changed}")
        expect refused.status() == 400 and refused.body == wrong_order
      }
    }
  })
}

// Every order of up to two of these keys, and a few that repeat a key or spell out the ties.
fn some_sorts() -> List<Text> {
  var sorts: List<Text> = [
    "", "run_id,number", "run_id,-number", "area,-split,area", "area,-split,area,run_id",
    "area,area,-split,-split", "area,split,-run_id,-number",
  ]

  keys = ["area", "-area", "split", "-split", "run_id", "-run_id"]
  for first in keys {
    sorts.push(first)
    for second in keys {
      if second.trim_prefix("-") != first.trim_prefix("-") { sorts.push("{first},{second}") }
    }
  }

  sorts
}

test "under any order, a page's next gives just the rest of its matches, or is refused" {
  set_time_limit(2m)
  with_server(() => {
    lab = add_lab()
    _ = lab.add_varied_runs()
    _ = lab.add_run(rider_run)  // So that every key has ties.
    path = "/filters/{lab.save("true").int_at("id")}/peaks?sort="
    for given in some_sorts() {
      (whole, first) = (lab.analyst.get(path + given), lab.analyst.get("{path}{given}&limit=2"))
      for asked in some_sorts() {
        rest = lab.analyst.get("{path}{asked}&after={first.text_at("next")}")
        if asked != given and rest.status() == 400 {
          expect rest.body == wrong_order
        } else {
          expect peaks_in(first) + peaks_in(rest) == peaks_in(whole)
          expect asked == given or asked.replace("-", "") != given.replace("-", "")
        }
      }
    }
  })
}

test "a page's next is accepted under the same order with its ties spelled out" {
  with_server(() => {
    lab = add_lab()
    _ = lab.add_run(rider_run)
    path = "/filters/{lab.save("true").int_at("id")}/peaks?sort="
    for (given, asked) in [("", "run_id,number"), ("-area", "-area,-run_id")] {
      next = lab.analyst.get("{path}{given}&limit=1").text_at("next")
      expect peaks_in(lab.analyst.get("{path}{asked}&after={next}")) == ["1.2"]
    }
  })
}

// ## The database and memory agree

test "the database and memory agree on nulls, ties, odd texts and extreme numbers" {
  set_time_limit(2m)
  with_server(() => {
    lab = add_lab()
    (run_ids, filter_id) = (lab.add_varied_runs(), lab.save("true").int_at("id"))
    for (expression, wanted) in [
      (spec_filter, 0),
      ("parent = null", 4),
      ("parent != 1", 4),
      ("not parent < 5", 4),
      ("run.name = null", 2),
      (`run.name != "Batch 1"`, 3),
      (`not run.name = "Batch 1"`, 3),
      ("tailing = 1.157895", 1),
      ("tailing > 1.157895 and tailing < 1.1578950000000001", 0),
      ("area in (29.5, 65, 5200)", 3),
      ("area < 1e308 and area > -1e308 and area > 1e-320", 5),
      ("number < 99999999999999999999 and number > 1.5", 2),
      ("run.skim_ratio = 0.1 and run.skim_ratio < run.interval", 5),
      (`run.column = "C18-B"`, 2),
      (`run.column contains "c18"`, 4),
      (`run.column contains "%_"`, 1),
      (`run.column like "50__É\\"`, 1),
      (`run.column contains "é"`, 0),
      (`run.column < "a"`, 3),
      (`run.name = "é'"`, 1),
      ("run.uploaded_at > 2027-03-01 and run.uploaded_at < 2027-03-02T00:00:00+01:00", 5),
      ("run.any(peak_count = ^number and ^run.id = id)", 3),
      ("run.sample_count > end and run.any()", 5),
    ] {
      expect lab.agreed_matches(filter_id, run_ids, expression)?.size == wanted
    }
  })
}

// A column that's read from the wrong field in memory would differ from its stored value.
test "every column has the same value in the database and in memory" {
  set_time_limit(2m)
  with_server(() => {
    lab = add_lab()
    (run_ids, filter_id) = (lab.add_varied_runs(), lab.save("true").int_at("id"))
    (run, peaks) = (lab.show(1), lab.analyst.get("/filters/{filter_id}/peaks"))
    for name in query.peak_column_names() + query.run_column_names().map(column => "run.{column}") {
      value = match name.strip_prefix("run.") {
        some("uploaded_at") => run.text_at("uploaded_at")
        some(of_run) => run.json_at(of_run)
        none => peaks.json_at("items.1.{name}")
      }

      expect lab.agreed_matches(filter_id, run_ids, "{name} = {value}")?.has("1.2") == true
    }
  })
}

fn pick(edit rng: random.Rng, choices: [Text]) -> Text {
  copy (rng.choice(choices) else panic("there are choices"))
}

const numbers: List<Text> = [
  "number", "parent", "apex", "area", "height", "tailing", "retention_index", "run.id",
  "run.interval", "run.skim_ratio", "run.peak_count", "1", "2", "0.1", "0.5", "29.5", "875",
  "-1e30",
]

const texts: List<Text> = [
  "split",
  "run.name",
  "run.column",
  "run.failure",
  `"skim"`,
  `"C18-B"`,
  `"b"`,
  `"%"`,
  `"_18%"`,
  `""`,
]

fn random_filter(edit rng: random.Rng, depth: Int) -> Text {
  orders: List<Text> = ["=", "!=", "<", "<=", ">", ">="]
  searches: List<Text> = ["contains", "starts_with", "like", "not like"]
  match rng.below(if depth == 0 { 4 } else { 8 }) {
    0 => "{pick(edit rng, numbers)} {pick(edit rng, orders)} {pick(edit rng, numbers)}"
    1 => "{pick(edit rng, texts)} {pick(edit rng, orders + searches)} {pick(edit rng, texts)}"
    2 => "{pick(edit rng, numbers + texts)} {pick(edit rng, orders[..2])} null"
    3 => "{pick(edit rng, numbers)} {pick(edit rng, ["in", "not in"])} (1, 0.5, 59)"
    4 => "not ({random_filter(edit rng, depth - 1)})"
    5 => "({random_filter(edit rng, depth - 1)}) and ({random_filter(edit rng, depth - 1)})"
    else => "({random_filter(edit rng, depth - 1)}) or ({random_filter(edit rng, depth - 1)})"
  }
}

test "the database and memory agree on random filters" {
  set_time_limit(2m)
  with_server(() => {
    lab = add_lab()
    (run_ids, filter_id) = (lab.add_varied_runs(), lab.save("true").int_at("id"))
    var rng = random.new(1)
    for _ in 0..200 {
      expect lab.agreed_matches(filter_id, run_ids, random_filter(edit rng, 2)) is not none
    }
  })
}

// These step in and out of the run, so a name's place decides whose column it is.
const nested: List<Text> = [
  "run.any()",
  "run.any(peak_count = ^number or name = null)",
  "run.any(not ^run.any(id = ^^number and ^noise = 0))",
  "run.any(^run.id > ^parent)",
  "run.id = run.peak_count",
]

test "the database and memory agree on random filters that say `run.` many times" {
  set_time_limit(2m)
  with_server(() => {
    lab = add_lab()
    (run_ids, filter_id) = (lab.add_varied_runs(), lab.save("true").int_at("id"))
    _ = add_lab("other").add_run(rider_run)
    _ = lab.choose(1, lab.integrate_again(1, `"skim_ratio":0.05`).int_at("number"))
    var rng = random.new(2)
    for _ in 0..150 {
      var expression = random_filter(edit rng, 2)
      for _ in 0..rng.below(3) {
        expression =
          "({expression}) {pick(edit rng, ["and", "or", "and not"])} {pick(edit rng, nested)}"
      }

      padded = "({expression})" + " and run.id != 99".repeat(rng.between(4, 20))
      expect lab.agreed_matches(filter_id, run_ids, padded) is not none
    }
  })
}

test "saying `run.` up to 50 times changes neither a filter's pages nor its spreadsheet" {
  set_time_limit(2m)
  with_server(() => {
    lab = add_lab()
    _ = lab.add_varied_runs()
    for count in [48, 0, 50] {
      expect lab.save("true" + " and run.id > 0".repeat(count), "{count}").status() == 201
    }

    for sort in ["", "-area", "run.name,-split", "-run.column,run.blank"] {
      expect lab.agreed_order(sort) == peaks_in(lab.analyst.get("/filters/2/peaks?sort={sort}"))
      for form in ["peaks?limit=2&sort={sort}", "peaks.csv?sort={sort}"] {
        expect lab.analyst.get("/filters/1/{form}").body
          == lab.analyst.get("/filters/2/{form}").body
      }
    }

    expect lab.analyst.get("/filters/3/peaks").status() == 200
    expect lab.analyst.get("/filters/3/peaks?sort=run.id").status() == 400
    expect lab.save("true" + " and run.id > 0".repeat(51)).status() == 400
  })
}

// A test's database orders texts by their bytes, as memory does. Most real ones put "a" before "B".
const order_texts_as_people_do: Sql = """
  alter table run alter name type text collate "en-x-icu", alter column_name type text collate "en-x-icu"
  """

test "the database and memory agree on texts, whatever the database's collation" {
  // A column can't be altered once a rule reads it, so the server runs the last steps.
  with_database([order_texts_as_people_do], migrations: 14, () => {
    lab = add_lab()
    (run_ids, filter_id) = (lab.add_varied_runs(), lab.save("true").int_at("id"))
    for (expression, wanted) in [
      (`run.column < "a"`, 3),
      (`run.name > "z"`, 1),
      (`run.column contains "é"`, 0),
      (`run.name starts_with "É"`, 0),
      (`run.column like "C18%"`, 4),
    ] {
      expect lab.agreed_matches(filter_id, run_ids, expression)?.size == wanted
    }
  })
}

// ## Spreadsheets

test "a spreadsheet has the matches in order, with their runs' names and columns" {
  with_server(() => {
    lab = add_lab()
    _ = lab.add_run(Upload { ..rider_run, column: "C18, \"B\"", name: "=cmd()" })
    _ = lab.add_run(tailing_run(13))
    path = "/filters/{lab.save("height != 1000").int_at("id")}/peaks.csv"
    sheet = lab.analyst.get("{path}?sort=-area")
    expect sheet.status() == 200 and sheet.header("content-type") == "text/csv; charset=utf-8"
    expect sheet.body.starts_with("\u{feff}")
    expect sheet.header("content-disposition").contains("peaks-1.csv")
    expect cells_in(sheet).map(cells => cells.join("|")) == [
      "run.name|run.column|run_id|number|parent|split|start|apex|end|retention_time|retention_index|area|height|tailing|run.integration",
      "|C18-B|2|1||baseline|0|2|8|1|800|5200|2600|2.001548|1",
      "'=cmd()|C18, \"B\"|1|2|1|skim|4|5|6|2.5|875|29.5|59|1|1",
    ]

    expect lab.analyst.get("{path}?sort=width").status() == 400
    expect lab.manager.get(path).status() == 404 and lab.instrument.get(path).status() == 403
  })
}

test "a spreadsheet of no matches has just its header" {
  with_server(() => {
    lab = add_lab()
    expect cells_in(lab.analyst.get("/filters/{lab.save("true").int_at("id")}/peaks.csv")).size == 1
  })
}

test "long names are sorted by their whole texts, beside long columns" {
  with_server(() => {
    lab = add_lab()
    for last in ["C", "A", "D", "B"] {
      (name, column) = ("試".repeat(150) + last, "柱".repeat(150))
      _ = lab.add_run(Upload { samples: [0, 0, 100, 0, 0], name, column })
    }

    _ = lab.save("true")
    expect lab.agreed_order("run.name,run.column") == ["2.1", "4.1", "1.1", "3.1"]
  })
}

test "long and short names and columns are sorted together, either way round" {
  with_server(() => {
    (lab, wide) = (add_lab(), "\u{1d11e}".repeat(199))
    labels: List<(Text, Text)> = [
      (wide + "b", wide + "b"),
      (wide + "b", wide + "a"),
      (wide + "a", wide + "c"),
      (wide + "b", "z"),
      ("\u{1d11e}".repeat(95), "z"),
      (wide + "b", wide + "a"),
      ("z", wide + "b"),
    ]

    added = labels.map(((name, column)) => {
      (name, column, lab.add_run(Upload { samples: [0, 1, 0], name, column }))
    })

    _ = lab.save("true")
    by_name = added.sorted().map(run => "{run.2}.1")
    by_column = added.sorted_by(run => (run.1[..], run.0[..])).map(run => "{run.2}.1")
    expect lab.agreed_order("run.name,run.column") == by_name
    expect lab.agreed_order("-run.name,-run.column") == by_name.reversed()
    expect lab.agreed_order("run.column,run.name") == by_column
    expect lab.agreed_order("-run.column,-run.name") == by_column.reversed()
  })
}

// ## Reading a run's integrations and its trace

test "an upload's integration is number 1, and anyone in its lab reads it and the trace" {
  with_server(() => {
    (lab, other) = (add_lab(), add_lab("other"))
    run_id = lab.add_run(disputed_run)
    for client in [lab.instrument, lab.analyst] {
      expect_just_the_uploads_integration(client, run_id)
      expect outlines_in(client.get("/runs/1/integrations/1/peaks")) == skimmed
      expect fields(client.get("/runs/1/trace"), "interval samples standards")
        == "0.5 {json.encode(disputed_run.samples)} "
          + `[{"index":900,"time":4.5},{"index":800,"time":0.5}]`
    }

    for path in ["integrations/0", "integrations/2", "integrations/2/peaks"] {
      expect lab.analyst.get("/runs/1/{path}").status() == 404
    }

    for path in ["integrations", "integrations/1", "integrations/1/peaks", "trace"] {
      refused = other.analyst.get("/runs/1/{path}")
      expect refused.status() == 404 and refused.body == other.analyst.get("/runs/9/{path}").body
    }
  })
}

// ## Integrating again

test "an analyst tries another ratio, which changes neither the run nor the lab" {
  with_server(() => {
    (lab, other) = (add_lab(), add_lab("other"))
    path = "/runs/{lab.add_run(disputed_run)}/integrations"
    before = lab.show(1)
    expect lab.instrument.post(path, try_a_drop).status() == 403
    expect other.analyst.post(path, try_a_drop).status() == 404

    asked = lab.analyst.post(path, try_a_drop)
    expect asked.status() == 202 and asked.text_at("status") == "pending"
    done = wait_for(lab.analyst, "/runs/1/integrations/2")
    for reply in [asked, done] {
      expect fields(reply, "number current skim_ratio noise blank from to reason requested_by")
        == `2 false 0.0500 0 null null null "Try a drop" 2`
    }

    expect fields(done, "status peak_count failure") == `"integrated" 2 null`
    expect outlines_in(lab.peaks_of(1, 2)) == dropped
    expect lab.show(1).body == before.body and before.int_at("integration") == 1
    expect outlines_in(lab.analyst.get("/runs/1/peaks")) == skimmed
    expect lab.analyst.get("/lab").json_at("skim_ratio") == "0.1000"
    expect lab.agreed_matches(lab.save("true").int_at("id"), [1], `split = "drop"`)?.size == 0
  })
}

test "the ratio defaults to the lab's at that moment, and the noise to the first integration's" {
  with_server(() => {
    lab = add_lab()
    run_id = lab.add_run(Upload { ..disputed_run, noise: 3 })
    expect fields(lab.integrate_again(run_id, `"noise":300`), "noise peak_count") == "300 1"
    expect lab.ask(run_id, `"noise":"estimate"`).int_at("noise") == 0

    _ = lab.manager.put("/lab", `{"skim_ratio":0.05}`)
    number = lab.ask(run_id).int_at("number")
    _ = lab.manager.put("/lab", `{"skim_ratio":0.5}`)
    expect fields(wait_for(lab.analyst, "/runs/{run_id}/integrations/{number}"), "skim_ratio noise")
      == "0.0500 3"
    expect outlines_in(lab.peaks_of(run_id, number)) == dropped
  })
}

test "a request with a bad value is refused, names its field and adds nothing" {
  with_server(() => {
    lab = add_lab()
    path = "/runs/{lab.add_run(disputed_run)}/integrations"
    for body in [
      `{}`,
      `{"reason":""}`,
      `{"reason":"\u0000"}`,
      json.object().put("reason", "é".repeat(201)).finish(),
    ] {
      refused = lab.analyst.post(path, body)
      expect refused.status() == 400 and refused.text_at("field") == "reason"
    }

    for (field, value) in [
      ("skim_ratio", "1.1"),
      ("skim_ratio", "0.12345"),
      ("from", "-0.1"),
      ("from", "4.000001"),
      ("from", "1e300"),
      ("to", "-1"),
      ("to", "0.999999"),
      ("to", "1e999"),
      ("noise", "-1"),
      ("noise", "1.5"),
      ("noise", "true"),
      ("noise", `"guess"`),
    ] {
      refused = lab.ask(1, "\"{field}\":{value}")
      expect refused.status() == 400 and refused.text_at("field") == field
    }

    longest = json.object().put("reason", "é".repeat(200)).finish()
    expect lab.manager.post(path, longest).int_at("number") == 2
  })
}

test "requests that come at once are numbered without gaps, and the 101st is refused" {
  set_time_limit(2m)
  with_server(() => {
    lab = add_lab()
    run_id = lab.add_run(Upload { samples: [0, 1, 0] })
    expect tasks.map_index(4, _ => lab.ask(run_id).int_at("number")).sorted() == [2, 3, 4, 5]
    for number in 6..100 { expect lab.ask(run_id).int_at("number") == number }

    expect tasks.map_index(3, _ => Int(lab.ask(run_id).status())).sorted() == [202, 409, 409]
    first = lab.analyst.get("/runs/1/integrations?limit=60")
    rest = lab.analyst.get("/runs/1/integrations?after={first.text_at("next")}")
    expect rest.int_at("items.size") == 40
      and fields(rest, "items.0.number items.39.number") == "61 100"
  })
}

test "whatever fails, a retried request adds one integration, which gets its peaks once" {
  set_time_limit(5m)
  with_server(() => {
    lab = add_lab()
    path = "/runs/{lab.add_run(disputed_run)}/integrations"
    analyst = lab.analyst.with_header("idempotency-key", "k")
    simulate(() => {
      _ = analyst.post(path, try_a_drop)
      wait(2s)
    })

    expect becomes_true(1m, () => analyst.post(path, try_a_drop).status() == 202)
    _ = wait_for(lab.analyst, "/runs/1/integrations/2")
    expect lab.analyst.get(path).int_at("items.size") == 2
    expect outlines_in(lab.peaks_of(1, 1)) == skimmed and outlines_in(lab.peaks_of(1, 2)) == dropped
  })
}

test "an integration that's given up on leaves its run as it was" {
  with_refused_peaks("new.integration_number = 2", () => {
    lab = add_lab()
    _ = lab.ask(lab.add_run(disputed_run))
    skip_ten_tries()
    expect wait_for(lab.analyst, "/runs/1/integrations/2").text_at("failure") == "gave_up"
    expect outlines_in(lab.peaks_of(1, 2)).is_empty()
    expect fields(lab.show(1), outcome) == `1 "integrated" 2 null 0.1000 0 null`
  })
}

test "an old run whose noise was too high gets its peaks under today's estimate" {
  with_old_database(ann => {
    _ = ann.post("/runs/101/integrations", `{"reason":"No peaks","noise":"estimate"}`)
    expect fields(wait_for(ann, "/runs/101/integrations/2"), "noise peak_count") == "4 9"
    expect_areas_near(ann.get("/runs/101/integrations/2/peaks"), List.filled(9, 100_265.0))
  })
}

test "only the samples from `from` to `to` are integrated, and keep their positions and times" {
  with_server(() => {
    lab = add_lab()
    run_id = lab.add_run(Upload { ..rising_run, interval: 0.1, standards: disputed_run.standards })
    expect fields(lab.integrate_again(run_id, `"from":0.4,"to":0.9`), "from to") == "0.4 0.9"
    expect fields(lab.choose(run_id, 2), "peak_count sample_count") == "2 14"
    peaks = lab.analyst.get("/runs/1/peaks")
    expect outlines_in(peaks) == ["baseline 4 5 6 20", "baseline 7 8 9 30"]
    expect measured_in(peaks).map(peak => (peak.number, peak.retention_time, peak.retention_index))
      == [(1, 0.5, 800.0), (2, 0.8, 807.5)]

    _ = lab.integrate_again(run_id, `"from":0.4,"to":0.6`)
    expect outlines_in(lab.peaks_of(run_id, 3)) == ["baseline 4 5 6 20"]
    for too_few in [`"from":0.4,"to":0.5`, `"from":0.9,"to":0.4`] {
      refused = lab.ask(run_id, too_few)
      expect refused.status() == 400 and refused.text_at("field") == "to"
    }

    _ = lab.integrate_again(run_id, `"from":0.65,"to":99`)
    expect areas_in(lab.peaks_of(run_id, 4)) == [30, 40]
    expect lab.integrate_again(run_id, `"from":0,"to":1e300`).int_at("peak_count") == 4
    expect lab.analyst.get("/runs/1/trace").json_at("samples") == json.encode(rising_run.samples)
  })
}

test "the noise is estimated from just the samples that are integrated" {
  with_server(() => {
    lab = add_lab()
    rough = List.filled_by(300, at => at * at % 7 * 10)
    run_id = lab.add_run(Upload { samples: List.filled(300, 0) + rough })
    alone = lab.show(lab.add_run(Upload { samples: rough })).int_at("noise")
    expect lab.ask(run_id, `"from":150`).int_at("noise") == 4
    expect lab.ask(run_id, `"from":150,"noise":"estimate"`).int_at("noise") == alone and alone > 4
  })
}

// ## Choosing an integration

test "a manager chooses which integration the run and its filters show, and may go back" {
  with_server(() => {
    (lab, other) = (add_lab(), add_lab("other"))
    _ = lab.integrate_again(lab.add_run(disputed_run), `"skim_ratio":0.05`)
    _ = lab.save("true")
    for client in [lab.analyst, lab.instrument] {
      expect client.put("/runs/1/current", choice(2)).status() == 403
    }

    expect other.choose(1, 2).status() == 404 and other.choose(1, 2).body == other.choose(9, 2).body
    expect lab.choose(1, 3).status() == 404 and lab.choose(1, 0).status() == 404

    chosen = lab.choose(1, 2)
    expect chosen.status() == 200 and chosen.body == lab.show(1).body
    expect fields(chosen, outcome) == `2 "integrated" 2 null 0.0500 0 null`
    expect fields(lab.analyst.get("/runs/1/integrations"), "items.0.current items.1.current")
      == "false true"
    expect outlines_in(lab.analyst.get("/runs/1/peaks")) == dropped
    expect outlines_in(lab.peaks_of(1, 1)) == skimmed

    second = "run.integration = 2 and run.skim_ratio < 0.1 and run.blank = null"
    expect lab.agreed_areas("true") == [8750, 800] and lab.agreed_areas(second) == [8750, 800]
    expect fields(lab.choose(1, 1), outcome) == `1 "integrated" 2 null 0.1000 0 null`
    expect lab.agreed_areas("true") == [9325, 225] and lab.agreed_areas(second).is_empty()
    expect lab.choose(1, 1).status() == 200
  })
}

test "a failed run stays failed until an integration that worked is chosen" {
  set_time_limit(2m)
  with_server(() => {
    lab = add_lab()
    samples = List.filled_by(180_000, at => if at % 3 == 2 { 5 } else { 0 }) + [0, 0, 1000, 0, 0]
    run_id = lab.upload(Upload { samples, interval: 1.0, noise: 0 }).int_at("id")
    expect wait_for(lab.analyst, "/runs/{run_id}").text_at("failure") == "too_many_peaks"
    expect lab.integrate_again(run_id).text_at("failure") == "too_many_peaks"
    expect lab.choose(run_id, 2).status() == 409

    _ = lab.integrate_again(run_id, `"noise":10`)
    expect outlines_in(lab.peaks_of(run_id, 3)) == ["baseline 180001 180002 180003 1000"]
    expect fields(lab.show(1), outcome) == `1 "failed" null "too_many_peaks" 0.1000 0 null`
    expect fields(lab.choose(run_id, 3), outcome) == `3 "integrated" 1 null 0.1000 10 null`
    expect lab.choose(run_id, 1).status() == 409
  })
}

test "a pending integration can't be chosen, and doesn't undo a choice when it ends" {
  with_refused_peaks("new.integration_number = 1", () => {
    lab = add_lab()
    _ = lab.integrate_again(lab.upload(disputed_run).int_at("id"))
    expect lab.show(1).text_at("status") == "pending"
    expect lab.choose(1, 2).status() == 200 and lab.choose(1, 1).status() == 409

    skip_ten_tries()
    expect wait_for(lab.analyst, "/runs/1/integrations/1").text_at("failure") == "gave_up"
    expect fields(lab.show(1), outcome) == `2 "integrated" 2 null 0.1000 0 null`
  })
}

test "pages that are read during several choices each show one integration" {
  with_server(() => {
    lab = add_lab()
    _ = lab.integrate_again(lab.add_run(disputed_run), `"skim_ratio":0.05`)
    _ = lab.save(
      `split = "drop" and run.skim_ratio < 0.1 or split != "drop" and run.integration = 1`
    )
    _ = tasks.map_index(8, i => {
      if i % 2 == 0 { expect lab.choose(1, 2 - i / 2 % 2).status() == 200 }
      areas = areas_in(lab.analyst.get("/filters/1/peaks"))
      expect areas == [9325, 225] or areas == [8750, 800]
    })
  })
}

test "a page's next stays usable after a choice, and then shows what's current" {
  with_server(() => {
    lab = add_lab()
    _ = lab.integrate_again(lab.add_run(disputed_run), `"skim_ratio":0.05`)
    _ = lab.save("true")
    cases: List<(Text, List<Int>)> = [
      ("/runs/1/peaks?", [9325, 800]),
      ("/filters/1/peaks?", [9325, 800]),
      ("/filters/1/peaks?sort=area&", [225, 800, 8750]),
      ("/filters/1/peaks?sort=run.integration,run.blank&", [9325, 8750, 800]),
      ("/filters/1/peaks?sort=run.skim_ratio&", [9325]),
    ]

    for (path, areas) in cases {
      _ = lab.choose(1, 1)
      first = lab.analyst.get("{path}limit=1")
      _ = lab.choose(1, 2)
      rest = lab.analyst.get("{path}after={first.text_at("next")}")
      expect areas_in(first) + areas_in(rest) == areas
    }
  })
}

test "a page's next outlives its peak, unless it's sorted by over 800 bytes of name and column" {
  wide = "\u{1d11e}".repeat(each(100, 200))
  with_server(() => {
    lab = add_lab()
    _ = lab.integrate_again(
      lab.add_run(Upload { ..disputed_run, name: wide, column: wide }),
      `"skim_ratio":0.05`,
    )
    _ = lab.save("true")
    for sort in longest_sorts() {
      path = "/filters/1/peaks?sort={sort}"
      _ = lab.choose(1, 1)
      first = lab.analyst.get("{path}&limit=1")
      _ = lab.choose(1, 2)
      rest = lab.analyst.get("{path}&after={first.text_at("next")}")
      if is_too_long_to_go_on(sort, wide) {
        expect rest.status() == 400
      } else {
        expect areas_in(first) + areas_in(rest) == [225, 800, 8750]
      }
    }
  })
}

// ## Blanks

test "a blank is subtracted first, and has to be another of the lab's runs that fits" {
  with_server(() => {
    (lab, other) = (add_lab(), add_lab("other"))
    longer_blank = Upload { samples: blank_run.samples + [7] }
    (run_id, blank) = (lab.add_run(contaminated_run), lab.add_run(longer_blank))
    views = ["", "/peaks", "/trace", "/integrations"].map(view => "/runs/{blank}{view}")
    before = views.map(path => copy lab.analyst.get(path).body)
    expect outlines_in(lab.peaks_of(run_id, 1)) == ["drop 1 2 5 8800", "drop 6 7 10 1550"]

    expect lab.integrate_again(run_id, "\"blank\":{blank}").int_at("blank") == blank
    expect outlines_in(lab.peaks_of(run_id, 2)) == skimmed
    expect lab.choose(run_id, 2).int_at("blank") == blank
    _ = lab.save("true")
    expect lab.agreed_areas("run.blank = {blank}") == [9325, 225]
    expect lab.choose(run_id, 1).json_at("blank") == "null"
    expect views.map(path => copy lab.analyst.get(path).body) == before

    foreign = other.add_run(longer_blank)
    for (asked, unfit) in [
      (blank, run_id),  // It's too short.
      (run_id, run_id),
      (run_id, lab.add_run(Upload { ..longer_blank, interval: 1.0 })),
      (run_id, lab.add_run(Upload { samples: List.filled(11, -1_000_000_000_000) })),
      (run_id, foreign),
      (run_id, 99),
    ] {
      refused = lab.ask(asked, "\"blank\":{unfit}")
      expect refused.status() == 400 and refused.text_at("field") == "blank"
    }

    expect lab.ask(run_id, "\"blank\":{foreign}").body == lab.ask(run_id, `"blank":99`).body
    expect lab.ask(run_id).int_at("number") == 3
  })
}

fn whole(value: F64) -> Int { value.round().to_int() else panic("it's finite") }

fn gradient_at(time: F64) -> F64 {
  1000.0 + min(5.0 * (time - 60.0), 150.0 * (800.0 - time)).clamp(0.0, 3000.0)
}

test "a fused group on a gradient gets its true areas once the blank is subtracted" {
  bells = [(400.0, 20_000.0), (445.0, 40_000.0), (490.0, 40_000.0), (535.0, 20_000.0)]
  background = List.filled_by(9000, at => whole(gradient_at(F64(at) / 10.0)))
  samples = List.filled_by(9000, at => {
    time = F64(at) / 10.0
    eluted =
      bells.sum(((center, height)) => height * (-0.5 * ((time - center) / 12.0).powi(2)).exp())
    whole(gradient_at(time) + eluted)
  })

  with_server(() => {
    lab = add_lab()
    run_id = lab.add_run(Upload { samples, interval: 0.1 })
    blank = lab.add_run(Upload { samples: background, interval: 0.1 })
    expect whole(measured_in(lab.peaks_of(run_id, 1)).sum(peak => peak.area) / 1000.0) == 4899

    _ = lab.integrate_again(run_id, "\"blank\":{blank}")
    expect measured_in(lab.peaks_of(run_id, 2)).all(peak => peak.split == :drop)
    expect_areas_near(lab.peaks_of(run_id, 2), [589_988.0, 1_215_474.0, 1_215_047.0, 589_036.0])
  })
}

test "with a blank, the noise is estimated from the difference unless it's given" {
  with_server(() => {
    lab = add_lab()
    rough = List.filled_by(300, at => at * at % 7 * 10)
    run_id = lab.add_run(Upload { samples: rough, noise: 77 })
    blank = lab.add_run(Upload { samples: rough })
    expect lab.ask(run_id, "\"blank\":{blank}").int_at("noise") == 4
    expect lab.ask(run_id, "\"blank\":{blank},\"noise\":9").int_at("noise") == 9
  })
}
