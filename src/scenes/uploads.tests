// Uploading a run, and its first integration.
import json
import sim
import sql
import tasks
import server/scenarios { wait }
import /src/main { skip_ten_tries, with_database, with_refused_peaks, with_server }
import ./helpers/examples { Standard, Upload, rider_run, standards_at }
import ./helpers/replies { fields, measured_in, outlines_in, wait_for }
import ./helpers/test_lab { add_lab }

with main

test "an instrument uploads a run, which only its lab sees" {
  with_server(() => {
    (lab, other) = (add_lab(), add_lab("other"))
    expect lab.analyst.post("/runs", json.encode(rider_run)).status() == 403
    uploaded = lab.upload(rider_run)
    expect uploaded.status() == 202 and uploaded.text_at("status") == "pending"

    path = "/runs/{uploaded.int_at("id")}"
    expect lab.analyst.get(path).text_at("column") == "C18-B"
    expect lab.analyst.get("/runs").int_at("items.0.sample_count") == 10
    expect other.analyst.get(path).status() == 404
    expect other.analyst.get("/runs").int_at("items.size") == 0
  })
}

test "an upload that can't be integrated is refused, and the error names its field" {
  with_server(() => {
    lab = add_lab()
    falling = [Standard { index: 800.0, time: 1.0 }, Standard { index: 700.0, time: 3.0 }]
    fractional = """
      \{"column":"C18-B","interval":0.5,"samples":[0, 7.5, 0],
      "standards":{json.encode(rider_run.standards)}}
      """

    for (field, body) in [
      ("samples", json.encode(Upload { samples: [0, 7] })),
      ("samples[1]", fractional),
      ("samples[1]", json.encode(Upload { samples: [0, 1_000_000_000_001, 0] })),
      ("interval", json.encode(Upload { ..rider_run, interval: 0.0 })),
      ("column", json.encode(Upload { ..rider_run, column: "" })),
      ("standards", json.encode(Upload { ..rider_run, standards: [] })),
      ("standards", json.encode(Upload { ..rider_run, standards: falling })),
      (
        "standards[0].time",
        json.encode(Upload { ..rider_run, standards: standards_at(-1.0, 3.0) }),
      ),
    ] {
      refused = lab.instrument.post("/runs", body)
      expect refused.status() == 400 and refused.text_at("field") == field
    }

    expect lab.analyst.get("/runs").int_at("items.size") == 0
  })
}

test "an upload's name and noise may be null" {
  with_server(() => {
    body = """
      \{"name":null,"noise":null,"column":"C18-B","interval":0.5,"samples":[0, 7, 0],
      "standards":{json.encode(rider_run.standards)}}
      """
    expect fields(add_lab().instrument.post("/runs", body), "name noise") == "null 0"
  })
}

test "a retried upload is stored once, even if a reply is lost" {
  with_server(() => {
    instrument = add_lab().instrument.with_header("idempotency-key", "k")
    _ = simulate(only: [:lost_reply], () => instrument.post("/runs", json.encode(rider_run)))
    expect instrument.post("/runs", json.encode(rider_run)).status() == 202
    expect instrument.get("/runs").int_at("items.size") == 1
  })
}

test "a run's peaks are found in the background, and stored" {
  with_server(() => {
    lab = add_lab()
    run_id = lab.add_run(rider_run)
    expect lab.show(run_id).int_at("peak_count") == 2
    expect lab.analyst.get("/runs/{run_id}/peaks").json_at("items.1")
      == `{"number":2,"parent":1,"split":"skim","start":4,"apex":5,"end":6,"retention_time":2.5,`
        + `"retention_index":875,"area":29.5,"height":59,"tailing":1}`

    expect lab.show(lab.add_run(Upload { samples: [5, 5, 5] })).int_at("peak_count") == 0
    expect lab.analyst.get("/runs/99/peaks").status() == 404
  })
}

test "a rider on a rider is stored with its own parent, which a filter finds it by" {
  with_server(() => {
    lab = add_lab()
    samples: List<Int> = [0, 9000, 100, 400, 800, 300, 70, 90, 10, 0]
    _ = lab.add_run(Upload { samples, interval: 1.0, standards: standards_at(0.5, 4.5) })
    peaks = lab.analyst.get("/runs/1/peaks")
    expect outlines_in(peaks) == ["baseline 0 1 9 9385", "skim 2 4 8 1335", "skim 6 7 8 50"]
    expect measured_in(peaks).map(peak => (peak.number, peak.parent, peak.height))
      == [(1, none, 9000.0), (2, some(1), 730.0), (3, some(2), 50.0)]
    expect lab.agreed_matches(lab.save("true").int_at("id"), [1], "parent = 2") == some(["1.3"])
  })
}

test "a peak on a steep gradient is only found if it has a top" {
  with_server(() => {
    lab = add_lab()
    for height in [200, 400] {
      samples = List.filled_by(21, at => 150 * at + max(0, height - height / 2 * (at - 10).abs()))
      _ = lab.add_run(Upload { samples, interval: 1.0, standards: standards_at(0.5, 4.5) })
    }

    expect outlines_in(lab.analyst.get("/runs/1/peaks")).is_empty()
    peaks = lab.analyst.get("/runs/2/peaks")
    expect outlines_in(peaks) == ["baseline 8 10 12 800"] and peaks.int_at("items.0.height") == 400
  })
}

test "a run is split by the ratio that its lab had when it was uploaded" {
  with_server(() => {
    lab = add_lab()
    before = lab.upload(rider_run).int_at("id")
    expect lab.manager.put("/lab", `{"skim_ratio":0.099}`).status() == 200
    after = lab.add_run(rider_run)
    _ = wait_for(lab.analyst, "/runs/{before}")
    expect lab.analyst.get("/runs/{before}/peaks").text_at("items.1.split") == "skim"
    expect lab.analyst.get("/runs/{after}/peaks").text_at("items.1.split") == "drop"
  })
}

test "an upload may say what its noise is" {
  with_server(() => {
    lab = add_lab()
    expect lab.show(lab.add_run(Upload { ..rider_run, noise: 39 })).int_at("peak_count") == 1
  })
}

test "an upload's noise is estimated for its own interval" {
  with_server(() => {
    lab = add_lab()
    minute: List<Int> = List.filled(25, 0) + [1000, 6000, 9000, 6000, 1000]
    samples = List.filled_by(295, at => minute[at % 30])
    run = lab.show(lab.add_run(Upload { samples, interval: 2.0 }))
    expect run.int_at("noise") == 4 and run.int_at("peak_count") == 9
  })
}

test "runs that are uploaded at once, while the ratio changes, each follow their own" {
  with_server(() => {
    lab = add_lab()
    replies = tasks.map_index(5, i => {
      if i == 2 { lab.manager.put("/lab", `{"skim_ratio":0}`) } else { lab.upload(rider_run) }
    })

    expect replies.map(reply => Int(reply.status())) == [202, 202, 200, 202, 202]
    for reply in replies {
      if reply.status() != 202 { continue }
      run = wait_for(lab.analyst, "/runs/{reply.int_at("id")}")
      peaks = lab.analyst.get("/runs/{run.int_at("id")}/peaks")
      expect peaks.int_at("items.size") == 2
      expect (peaks.text_at("items.1.split") == "drop") == (run.json_at("skim_ratio") == "0.0000")
    }
  })
}

test "whatever fails, an accepted run gets its peaks exactly once" {
  set_time_limit(5m)
  with_server(() => {
    lab = add_lab()
    uploaded = simulate(() => {
      reply = lab.upload(rider_run)
      wait(2s)
      reply
    })

    runs = lab.analyst.get("/runs")
    if uploaded.end is :status(202) { expect runs.int_at("items.size") == 1 }
    if runs.int_at("items.size") == 0 { return }

    run_id = runs.int_at("items.0.id")
    run = wait_for(lab.analyst, "/runs/{run_id}")
    expect run.text_at("status") == "integrated" and run.int_at("peak_count") == 2
    expect lab.analyst.get("/runs/{run_id}/peaks").int_at("items.size") == 2
  })
}

const damage_first_trace: Sql = """
  create function damage() returns trigger language plpgsql as
    $$ begin new.standards = '[]'; return new; end $$;
  create trigger damage before insert on trace for each row when (new.run_id = 1)
    execute function damage()
  """

test "a run that can never be integrated ends as failed, and holds up no other" {
  sim.allow_panics(10)  // Each try panics at the damaged standards.
  with_database([damage_first_trace], () => {
    lab = add_lab()
    damaged = lab.upload(rider_run).int_at("id")
    _ = lab.add_run(rider_run)
    skip_ten_tries()
    run = wait_for(lab.analyst, "/runs/{damaged}")
    expect run.text_at("status") == "failed" and run.text_at("failure") == "gave_up"
    expect lab.analyst.get("/runs/{damaged}/peaks").int_at("items.size") == 0
  })
}

test "a run whose peaks the database refuses ends as failed, with none of them" {
  with_refused_peaks("new.run_id = 1", () => {
    lab = add_lab()
    refused = lab.upload(rider_run).int_at("id")
    _ = lab.add_run(rider_run)
    skip_ten_tries()
    expect wait_for(lab.analyst, "/runs/{refused}").text_at("failure") == "gave_up"
    expect lab.analyst.get("/runs/{refused}/peaks").int_at("items.size") == 0
  })
}
