// Removing a run.
import json
import tasks
import server/scenarios { Reply, becomes_true, kill, start, wait }
import /src/main { admin, has_jobs, stored_rows, with_refused_peaks, with_server }
import ./helpers/examples {
  Upload, blank_run, contaminated_run, disputed_run, is_too_long_to_go_on, longest_sorts, rider_run,
  skimmed,
}
import ./helpers/replies { areas_in, fields, outcome, outlines_in, pages_from, peaks_in, wait_for }
import ./helpers/test_lab { TestLab, add_lab, choice }

with main

// Run 2 is a copy of run 1, and filter 1 is `true`.
fn add_lab_with_a_copy() -> TestLab {
  lab = add_lab()
  for run in [disputed_run, disputed_run, contaminated_run] { _ = lab.add_run(run) }
  _ = lab.save("true")
  lab
}

fn ids_in(page: Reply) -> List<Int> {
  List.filled_by(page.int_at("items.size"), i => page.int_at("items.{i}.id"))
}

test "only its lab's manager removes a run, which no list, page or spreadsheet then has" {
  with_server(() => {
    (lab, other) = (add_lab_with_a_copy(), add_lab("other"))
    naming = lab.save("run_id = 2", "the copy")
    for client in [lab.analyst, lab.instrument, admin()] {
      expect client.delete("/runs/2").status() == 403
    }

    refused = other.manager.delete("/runs/2")
    expect refused.status() == 404 and refused.body == other.manager.delete("/runs/9").body
    expect areas_in(lab.analyst.get("/filters/1/peaks")) == [9325, 225, 9325, 225, 8800, 1550]

    lab.remove(2)
    expect lab.manager.delete("/runs/2").status() == 404
    expect areas_in(lab.analyst.get("/filters/1/peaks")) == [9325, 225, 8800, 1550]
    expect lab.agreed_order("") == ["1.1", "1.2", "3.1", "3.2"]
    expect ids_in(lab.analyst.get("/runs")) == [3, 1]
    expect lab.analyst.get("/filters/2").body == naming.body
    expect peaks_in(lab.analyst.get("/filters/2/peaks")).is_empty()
  })
}

test "a run is deleted with all its integrations, and answered like one that never existed" {
  with_server(() => {
    lab = add_lab_with_a_copy()
    _ = lab.choose(2, lab.integrate_again(2, `"skim_ratio":0.05`).int_at("number"))
    _ = lab.save(`split = "drop"`, "drops")
    expect areas_in(lab.analyst.get("/filters/2/peaks")) == [8750, 800, 8800, 1550]
    expect [1, 2, 3].map(stored_rows) == [5, 8, 5]

    lab.remove(2)
    expect areas_in(lab.analyst.get("/filters/2/peaks")) == [8800, 1550]
    never_existed = lab.ask_about(99)
    for index, reply in lab.ask_about(2) {
      expect reply.status() == 404 and reply.body == never_existed[index].body
    }

    as_blank = lab.ask(1, `"blank":2`)
    expect as_blank.status() == 400 and as_blank.body == lab.ask(1, `"blank":99`).body
    expect [1, 2, 3].map(stored_rows) == [5, 0, 5]
  })
}

test "a failed run is removed too" {
  set_time_limit(2m)
  with_server(() => {
    lab = add_lab()
    samples = List.filled_by(180_001, at => if at % 3 == 2 { 5 } else { 0 })
    run_id = lab.upload(Upload { samples, interval: 1.0, noise: 0 }).int_at("id")
    expect wait_for(lab.analyst, "/runs/{run_id}").text_at("failure") == "too_many_peaks"
    lab.remove(run_id)
    expect ids_in(lab.analyst.get("/runs")).is_empty() and stored_rows(run_id) == 0
  })
}

test "a page's next stays usable after its last row's run is removed" {
  with_server(() => {
    (lab, path) = (add_lab_with_a_copy(), "/filters/1/peaks?sort=-area&limit=1")
    (peaks, runs) = (lab.analyst.get(path), lab.analyst.get("/runs?limit=2"))
    expect peaks_in(peaks) == ["2.1"] and ids_in(runs) == [3, 2]

    lab.remove(2)
    pages = pages_from(lab.analyst, path, peaks)
    expect pages[1..].flat_map(page => areas_in(page)) == [9325, 8800, 1550, 225]
    expect pages[1..].flat_map(page => peaks_in(page)) == ["1.1", "3.1", "3.2", "1.2"]
    expect ids_in(lab.analyst.get("/runs?after={runs.text_at("next")}")) == [1]
  })
}

test "a page's next outlives its run, unless it's sorted by over 800 bytes of name and column" {
  wide = "\u{1d11e}".repeat(each(100, 200))
  with_server(() => {
    lab = add_lab()
    for _ in 0..2 {
      _ = lab.add_run(Upload { ..disputed_run, name: wide, column: wide })
    }

    path = "/filters/{lab.save("true").int_at("id")}/peaks?sort="
    firsts = longest_sorts().map(sort => (sort, lab.analyst.get("{path}{sort}&limit=1")))
    lab.remove(1)
    for (sort, first) in firsts {
      rest = lab.analyst.get("{path}{sort}&after={first.text_at("next")}")
      if is_too_long_to_go_on(sort, wide) {
        expect rest.status() == 400
      } else {
        expect peaks_in(first) + peaks_in(rest) == ["1.2", "2.2", "2.1"]
      }
    }
  })
}

test "a pending run is removed, and its waiting jobs end" {
  with_refused_peaks("new.run_id = 1", () => {
    lab = add_lab()
    _ = lab.ask(lab.upload(rider_run).int_at("id"))
    wait(2s)
    expect lab.show(1).text_at("status") == "pending" and has_jobs()

    lab.remove(1)
    expect becomes_true(10s, () => not has_jobs()) and stored_rows(1) == 0
  })
}

test "whatever fails, a run that's being integrated again is removed whole or not at all" {
  set_time_limit(5m)
  with_server(() => {
    lab = add_lab()
    _ = lab.add_run(disputed_run)
    removal = simulate(() => {
      _ = lab.ask(1)
      reply = lab.manager.delete("/runs/1")
      wait(2s)
      reply
    })

    expect becomes_true(30m, () => not has_jobs())
    integrations = lab.analyst.get("/runs/1/integrations")
    if removal.end is :status(204) or integrations.status() == 404 {
      expect stored_rows(1) == 0
    } else {
      expect stored_rows(1) == 2 + 3 * integrations.int_at("items.size")
    }
  })
}

test "of two removals at once one works, and others see all of the run or none meanwhile" {
  set_time_limit(5m)
  with_server(() => {
    lab = add_lab_with_a_copy()
    statuses = simulate(only: [], () => tasks.map_index(8, i => {
      reply = match i % 4 {
        0 => lab.ask(2)
        1 => lab.choose(2, 1)
        2 => lab.manager.delete("/runs/2")
        else => lab.analyst.get("/runs/2/trace")
      }

      peaks = peaks_in(lab.analyst.get("/filters/1/peaks"))
      is_gone = reply.status() is 204 | 404
      expect peaks == ["1.1", "1.2", "3.1", "3.2"] or (peaks.size == 6 and not is_gone)
      expect reply.status() is 200 | 202 | 204 | 404 or reply.text_at("code") == "being_removed"
      reply.status()
    }))

    expect [statuses[2], statuses[6]].sorted() is [204, 404 | 409]
    expect becomes_true(10s, () => not has_jobs()) and stored_rows(2) == 0
  })
}

// Run 2 is the blank for run 1.
fn add_lab_with_a_blank() -> TestLab {
  lab = add_lab()
  for run in [contaminated_run, blank_run] { _ = lab.add_run(run) }
  lab
}

test "removing a blank changes nothing about a run that it was subtracted from" {
  with_server(() => {
    lab = add_lab_with_a_blank()
    _ = lab.choose(1, lab.integrate_again(1, `"blank":2`).int_at("number"))
    views = ["", "/peaks", "/trace", "/integrations"].map(view => "/runs/1{view}")
    before = views.map(path => copy lab.analyst.get(path).body)

    lab.remove(2)
    expect views.map(path => copy lab.analyst.get(path).body) == before and stored_rows(2) == 0
    expect lab.choose(1, 1).status() == 200 and lab.choose(1, 2).int_at("blank") == 2
    _ = lab.save("true")
    expect lab.agreed_areas("run.blank = 2") == [9325, 225]
  })
}

test "an integration fails if its blank is removed while it waits" {
  with_refused_peaks("new.integration_number = 2", () => {
    lab = add_lab_with_a_blank()
    _ = lab.ask(1, `"blank":2`)
    lab.remove(2)
    expect fields(wait_for(lab.analyst, "/runs/1/integrations/2"), "status failure blank")
      == `"failed" "blank_removed" 2`
    expect fields(lab.show(1), outcome) == `1 "integrated" 2 null 0.1000 0 null`
  })
}

test "requests that race their blank's removal are never integrated without it" {
  with_server(() => {
    lab = add_lab_with_a_blank()
    (remover, gap) = (each(0, 3), each(0ms, 1ms, 100ms))
    replies = tasks.map_index(7, i => {
      wait(gap * i)
      if i == remover { lab.manager.delete("/runs/2") } else { lab.ask(1, `"blank":2`) }
    })

    for i, reply in replies {
      if i == remover {
        expect reply.status() == 204
      } else if reply.status() == 400 {
        expect reply.text_at("field") == "blank"
      } else {
        number = reply.int_at("number")
        expect wait_for(lab.analyst, "/runs/1/integrations/{number}").json_at("failure")
            == `"blank_removed"`
          or outlines_in(lab.peaks_of(1, number)) == skimmed
      }
    }
  })
}

test "a retried upload doesn't bring a removed run back, and its id isn't used again" {
  with_server(() => {
    lab = add_lab()
    for _ in 0..2 { _ = lab.add_run(disputed_run) }
    instrument = lab.instrument.with_header("idempotency-key", "k")
    body = json.encode(contaminated_run)
    _ = wait_for(lab.analyst, "/runs/{instrument.post("/runs", body).int_at("id")}")
    lab.remove(3)
    kill()
    start([])
    expect instrument.post("/runs", body).status() == 409
    expect ids_in(lab.analyst.get("/runs")) == [2, 1]

    again = lab.instrument.with_header("idempotency-key", "new").post("/runs", body)
    expect wait_for(lab.analyst, "/runs/{again.int_at("id")}").int_at("id") == 4
    expect areas_in(lab.analyst.get("/runs/4/peaks")) == [8800, 1550]
  })
}

// Integrates run 1 against run 2 and chooses that, under the same keys each time.
fn TestLab.subtract_once(self) -> List<Reply> {
  manager = @manager.with_header("idempotency-key", "choose")
  asked = @analyst.with_header("idempotency-key", "ask")
    .post("/runs/1/integrations", `{"reason":"Disputed","blank":2}`)
  wait(2s)
  [asked, manager.put("/runs/1/current", choice(2))]
}

test "a retried request or choice gets its first reply until its own run is removed" {
  with_server(() => {
    lab = add_lab_with_a_blank()
    firsts = lab.subtract_once()
    expect firsts.map(reply => reply.status()) == [202, 200]

    lab.remove(2)
    for index, reply in lab.subtract_once() { expect reply.body == firsts[index].body }

    lab.remove(1)
    for reply in lab.subtract_once() {
      expect reply.status() == 409 and reply.text_at("code") == "already_done"
    }
  })
}
