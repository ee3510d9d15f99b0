// Choosing which integration is current.
import tasks
import /src/main { skip_ten_tries, with_refused_peaks, with_server }
import ./helpers/examples {
  Upload, disputed_run, dropped, is_too_long_to_go_on, longest_sorts, skimmed,
}
import ./helpers/replies { areas_in, fields, outcome, outlines_in, wait_for }
import ./helpers/test_lab { add_lab, choice }

with main

test "a manager chooses which integration the run and its filters show, and may go back" {
  with_server(() => {
    (lab, other) = (add_lab(), add_lab("other"))
    _ = lab.integrate_again(lab.add_run(disputed_run), `"skim_ratio":0.05`)
    _ = lab.save("true")
    for client in [lab.analyst, lab.instrument] {
      expect client.put("/runs/1/current", choice(2)).status() == 403
    }

    expect other.choose(1, 2).status() == 404 and other.choose(1, 2).body == other.choose(9, 2).body
    expect lab.choose(1, 3).status() == 404 and lab.choose(1, 0).status() == 404

    chosen = lab.choose(1, 2)
    expect chosen.status() == 200 and chosen.body == lab.show(1).body
    expect fields(chosen, outcome) == `2 "integrated" 2 null 0.0500 0 null`
    expect fields(lab.analyst.get("/runs/1/integrations"), "items.0.current items.1.current")
      == "false true"
    expect outlines_in(lab.analyst.get("/runs/1/peaks")) == dropped
    expect outlines_in(lab.peaks_of(1, 1)) == skimmed

    second = "run.integration = 2 and run.skim_ratio < 0.1 and run.blank = null"
    expect lab.agreed_areas("true") == [8750, 800] and lab.agreed_areas(second) == [8750, 800]
    expect fields(lab.choose(1, 1), outcome) == `1 "integrated" 2 null 0.1000 0 null`
    expect lab.agreed_areas("true") == [9325, 225] and lab.agreed_areas(second).is_empty()
    expect lab.choose(1, 1).status() == 200
  })
}

test "a failed run stays failed until an integration that worked is chosen" {
  set_time_limit(2m)
  with_server(() => {
    lab = add_lab()
    samples = List.filled_by(180_000, at => if at % 3 == 2 { 5 } else { 0 }) + [0, 0, 1000, 0, 0]
    run_id = lab.upload(Upload { samples, interval: 1.0, noise: 0 }).int_at("id")
    expect wait_for(lab.analyst, "/runs/{run_id}").text_at("failure") == "too_many_peaks"
    expect lab.integrate_again(run_id).text_at("failure") == "too_many_peaks"
    expect lab.choose(run_id, 2).status() == 409

    _ = lab.integrate_again(run_id, `"noise":10`)
    expect outlines_in(lab.peaks_of(run_id, 3)) == ["baseline 180001 180002 180003 1000"]
    expect fields(lab.show(1), outcome) == `1 "failed" null "too_many_peaks" 0.1000 0 null`
    expect fields(lab.choose(run_id, 3), outcome) == `3 "integrated" 1 null 0.1000 10 null`
    expect lab.choose(run_id, 1).status() == 409
  })
}

test "a pending integration can't be chosen, and doesn't undo a choice when it ends" {
  with_refused_peaks("new.integration_number = 1", () => {
    lab = add_lab()
    _ = lab.integrate_again(lab.upload(disputed_run).int_at("id"))
    expect lab.show(1).text_at("status") == "pending"
    expect lab.choose(1, 2).status() == 200 and lab.choose(1, 1).status() == 409

    skip_ten_tries()
    expect wait_for(lab.analyst, "/runs/1/integrations/1").text_at("failure") == "gave_up"
    expect fields(lab.show(1), outcome) == `2 "integrated" 2 null 0.1000 0 null`
  })
}

test "pages that are read during several choices each show one integration" {
  with_server(() => {
    lab = add_lab()
    _ = lab.integrate_again(lab.add_run(disputed_run), `"skim_ratio":0.05`)
    _ = lab.save(
      `split = "drop" and run.skim_ratio < 0.1 or split != "drop" and run.integration = 1`
    )
    _ = tasks.map_index(8, i => {
      if i % 2 == 0 { expect lab.choose(1, 2 - i / 2 % 2).status() == 200 }
      areas = areas_in(lab.analyst.get("/filters/1/peaks"))
      expect areas == [9325, 225] or areas == [8750, 800]
    })
  })
}

test "a page's next stays usable after a choice, and then shows what's current" {
  with_server(() => {
    lab = add_lab()
    _ = lab.integrate_again(lab.add_run(disputed_run), `"skim_ratio":0.05`)
    _ = lab.save("true")
    cases: List<(Text, List<Int>)> = [
      ("/runs/1/peaks?", [9325, 800]),
      ("/filters/1/peaks?", [9325, 800]),
      ("/filters/1/peaks?sort=area&", [225, 800, 8750]),
      ("/filters/1/peaks?sort=run.integration,run.blank&", [9325, 8750, 800]),
      ("/filters/1/peaks?sort=run.skim_ratio&", [9325]),
    ]

    for (path, areas) in cases {
      _ = lab.choose(1, 1)
      first = lab.analyst.get("{path}limit=1")
      _ = lab.choose(1, 2)
      rest = lab.analyst.get("{path}after={first.text_at("next")}")
      expect areas_in(first) + areas_in(rest) == areas
    }
  })
}

test "a page's next outlives its peak, unless it's sorted by over 800 bytes of name and column" {
  wide = "\u{1d11e}".repeat(each(100, 200))
  with_server(() => {
    lab = add_lab()
    _ = lab.integrate_again(
      lab.add_run(Upload { ..disputed_run, name: wide, column: wide }),
      `"skim_ratio":0.05`,
    )
    _ = lab.save("true")
    for sort in longest_sorts() {
      path = "/filters/1/peaks?sort={sort}"
      _ = lab.choose(1, 1)
      first = lab.analyst.get("{path}&limit=1")
      _ = lab.choose(1, 2)
      rest = lab.analyst.get("{path}&after={first.text_at("next")}")
      if is_too_long_to_go_on(sort, wide) {
        expect rest.status() == 400
      } else {
        expect areas_in(first) + areas_in(rest) == [225, 800, 8750]
      }
    }
  })
}
