// Reading a run's integrations, and asking for another.
import json
import tasks
import server/scenarios { becomes_true, wait }
import /src/main { skip_ten_tries, with_refused_peaks, with_server }
import ./helpers/examples { Upload, disputed_run, dropped, rising_run, skimmed, try_a_drop }
import ./helpers/replies {
  areas_in, expect_just_the_uploads_integration, fields, measured_in, outcome, outlines_in,
  wait_for,
}
import ./helpers/test_lab { add_lab }

with main

test "an upload's integration is number 1, and anyone in its lab reads it and the trace" {
  with_server(() => {
    (lab, other) = (add_lab(), add_lab("other"))
    run_id = lab.add_run(disputed_run)
    for client in [lab.instrument, lab.analyst] {
      expect_just_the_uploads_integration(client, run_id)
      expect outlines_in(client.get("/runs/1/integrations/1/peaks")) == skimmed
      expect fields(client.get("/runs/1/trace"), "interval samples standards")
        == "0.5 {json.encode(disputed_run.samples)} "
          + `[{"index":900,"time":4.5},{"index":800,"time":0.5}]`
    }

    for path in ["integrations/0", "integrations/2", "integrations/2/peaks"] {
      expect lab.analyst.get("/runs/1/{path}").status() == 404
    }

    for path in ["integrations", "integrations/1", "integrations/1/peaks", "trace"] {
      refused = other.analyst.get("/runs/1/{path}")
      expect refused.status() == 404 and refused.body == other.analyst.get("/runs/9/{path}").body
    }
  })
}

test "an analyst tries another ratio, which changes neither the run nor the lab" {
  with_server(() => {
    (lab, other) = (add_lab(), add_lab("other"))
    path = "/runs/{lab.add_run(disputed_run)}/integrations"
    before = lab.show(1)
    expect lab.instrument.post(path, try_a_drop).status() == 403
    expect other.analyst.post(path, try_a_drop).status() == 404

    asked = lab.analyst.post(path, try_a_drop)
    expect asked.status() == 202 and asked.text_at("status") == "pending"
    done = wait_for(lab.analyst, "/runs/1/integrations/2")
    for reply in [asked, done] {
      expect fields(reply, "number current skim_ratio noise blank from to reason requested_by")
        == `2 false 0.0500 0 null null null "Try a drop" 2`
    }

    expect fields(done, "status peak_count failure") == `"integrated" 2 null`
    expect outlines_in(lab.peaks_of(1, 2)) == dropped
    expect lab.show(1).body == before.body and before.int_at("integration") == 1
    expect outlines_in(lab.analyst.get("/runs/1/peaks")) == skimmed
    expect lab.analyst.get("/lab").json_at("skim_ratio") == "0.1000"
    expect lab.agreed_matches(lab.save("true").int_at("id"), [1], `split = "drop"`)?.size == 0
  })
}

test "the ratio defaults to the lab's at that moment, and the noise to the first integration's" {
  with_server(() => {
    lab = add_lab()
    run_id = lab.add_run(Upload { ..disputed_run, noise: 3 })
    expect fields(lab.integrate_again(run_id, `"noise":300`), "noise peak_count") == "300 1"
    expect lab.ask(run_id, `"noise":"estimate"`).int_at("noise") == 0

    _ = lab.manager.put("/lab", `{"skim_ratio":0.05}`)
    number = lab.ask(run_id).int_at("number")
    _ = lab.manager.put("/lab", `{"skim_ratio":0.5}`)
    expect fields(wait_for(lab.analyst, "/runs/{run_id}/integrations/{number}"), "skim_ratio noise")
      == "0.0500 3"
    expect outlines_in(lab.peaks_of(run_id, number)) == dropped
  })
}

test "a null in a request is a field left out" {
  with_server(() => {
    lab = add_lab()
    run_id = lab.add_run(Upload { ..disputed_run, noise: 3 })
    _ = lab.manager.put("/lab", `{"skim_ratio":0.05}`)
    nulls = `"skim_ratio":null,"noise":null,"blank":null,"from":null,"to":null`
    expect fields(lab.integrate_again(run_id, nulls), "number skim_ratio noise blank from to")
      == "2 0.0500 3 null null null"
    expect outlines_in(lab.peaks_of(run_id, 2)) == dropped
  })
}

test "a request with a bad value is refused, names its field and adds nothing" {
  with_server(() => {
    lab = add_lab()
    path = "/runs/{lab.add_run(disputed_run)}/integrations"
    for body in [
      `{}`,
      `{"reason":""}`,
      `{"reason":"\u0000"}`,
      json.object().put("reason", "é".repeat(201)).finish(),
    ] {
      refused = lab.analyst.post(path, body)
      expect refused.status() == 400 and refused.text_at("field") == "reason"
    }

    for (field, value) in [
      ("skim_ratio", "1.1"),
      ("skim_ratio", "0.12345"),
      ("from", "-0.1"),
      ("from", "4.000001"),
      ("from", "1e300"),
      ("to", "-1"),
      ("to", "0.999999"),
      ("to", "1e999"),
      ("noise", "-1"),
      ("noise", "1.5"),
      ("noise", "true"),
      ("noise", `"guess"`),
    ] {
      refused = lab.ask(1, "\"{field}\":{value}")
      expect refused.status() == 400 and refused.text_at("field") == field
    }

    longest = json.object().put("reason", "é".repeat(200)).finish()
    expect lab.manager.post(path, longest).int_at("number") == 2
  })
}

test "requests that come at once are numbered without gaps, and the 101st is refused" {
  set_time_limit(2m)
  with_server(() => {
    lab = add_lab()
    run_id = lab.add_run(Upload { samples: [0, 1, 0] })
    expect tasks.map_index(4, _ => lab.ask(run_id).int_at("number")).sorted() == [2, 3, 4, 5]
    for number in 6..100 { expect lab.ask(run_id).int_at("number") == number }

    expect tasks.map_index(3, _ => Int(lab.ask(run_id).status())).sorted() == [202, 409, 409]
    first = lab.analyst.get("/runs/1/integrations?limit=60")
    rest = lab.analyst.get("/runs/1/integrations?after={first.text_at("next")}")
    expect rest.int_at("items.size") == 40
      and fields(rest, "items.0.number items.39.number") == "61 100"
  })
}

test "whatever fails, a retried request adds one integration, which gets its peaks once" {
  set_time_limit(5m)
  with_server(() => {
    lab = add_lab()
    path = "/runs/{lab.add_run(disputed_run)}/integrations"
    analyst = lab.analyst.with_header("idempotency-key", "k")
    simulate(() => {
      _ = analyst.post(path, try_a_drop)
      wait(2s)
    })

    expect becomes_true(1m, () => analyst.post(path, try_a_drop).status() == 202)
    _ = wait_for(lab.analyst, "/runs/1/integrations/2")
    expect lab.analyst.get(path).int_at("items.size") == 2
    expect outlines_in(lab.peaks_of(1, 1)) == skimmed and outlines_in(lab.peaks_of(1, 2)) == dropped
  })
}

test "an integration that's given up on leaves its run as it was" {
  with_refused_peaks("new.integration_number = 2", () => {
    lab = add_lab()
    _ = lab.ask(lab.add_run(disputed_run))
    skip_ten_tries()
    expect wait_for(lab.analyst, "/runs/1/integrations/2").text_at("failure") == "gave_up"
    expect outlines_in(lab.peaks_of(1, 2)).is_empty()
    expect fields(lab.show(1), outcome) == `1 "integrated" 2 null 0.1000 0 null`
  })
}

test "only the samples from `from` to `to` are integrated, and keep their positions and times" {
  with_server(() => {
    lab = add_lab()
    run_id = lab.add_run(Upload { ..rising_run, interval: 0.1, standards: disputed_run.standards })
    expect fields(lab.integrate_again(run_id, `"from":0.4,"to":0.9`), "from to") == "0.4 0.9"
    expect fields(lab.choose(run_id, 2), "peak_count sample_count") == "2 14"
    peaks = lab.analyst.get("/runs/1/peaks")
    expect outlines_in(peaks) == ["baseline 4 5 6 20", "baseline 7 8 9 30"]
    expect measured_in(peaks).map(peak => (peak.number, peak.retention_time, peak.retention_index))
      == [(1, 0.5, 800.0), (2, 0.8, 807.5)]

    _ = lab.integrate_again(run_id, `"from":0.4,"to":0.6`)
    expect outlines_in(lab.peaks_of(run_id, 3)) == ["baseline 4 5 6 20"]
    for too_few in [`"from":0.4,"to":0.5`, `"from":0.9,"to":0.4`] {
      refused = lab.ask(run_id, too_few)
      expect refused.status() == 400 and refused.text_at("field") == "to"
    }

    _ = lab.integrate_again(run_id, `"from":0.65,"to":99`)
    expect areas_in(lab.peaks_of(run_id, 4)) == [30, 40]
    expect lab.integrate_again(run_id, `"from":0,"to":1e300`).int_at("peak_count") == 4
    expect lab.analyst.get("/runs/1/trace").json_at("samples") == json.encode(rising_run.samples)
  })
}

test "the noise is estimated from just the samples that are integrated" {
  with_server(() => {
    lab = add_lab()
    rough = List.filled_by(300, at => at * at % 7 * 10)
    run_id = lab.add_run(Upload { samples: List.filled(300, 0) + rough })
    alone = lab.show(lab.add_run(Upload { samples: rough })).int_at("noise")
    expect lab.ask(run_id, `"from":150`).int_at("noise") == 4
    expect lab.ask(run_id, `"from":150,"noise":"estimate"`).int_at("noise") == alone and alone > 4
  })
}
