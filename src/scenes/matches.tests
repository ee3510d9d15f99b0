// A filter's matches, with their pages and their order.
import /src/main { with_server }
import ./helpers/examples { Upload, rider_run, rising_run, spec_filter, tailing_run }
import ./helpers/replies { areas_in, peaks_in }
import ./helpers/test_lab { add_lab }

with main

const wrong_order: Str =
  `{"error":"after has to be the value of next from an earlier page in this order"}`

test "a saved filter finds its own lab's peaks, and more of them as runs arrive" {
  with_server(() => {
    (lab, other) = (add_lab(), add_lab("other"))
    path = "/filters/{lab.save(spec_filter).int_at("id")}/peaks"
    expect peaks_in(lab.analyst.get(path)).is_empty()

    _ = lab.add_run(tailing_run(13))
    _ = lab.add_run(tailing_run(12))  // Too small.
    _ = lab.add_run(Upload { ..tailing_run(13), column: "C8" })
    _ = lab.add_run(Upload { samples: [0, 9000, 18000, 9000, 0] })  // It doesn't tail.
    _ = other.add_run(tailing_run(13))
    expect peaks_in(lab.analyst.get(path)) == ["1.1"]

    _ = lab.add_run(tailing_run(20))
    expect peaks_in(lab.analyst.get(path)) == ["1.1", "6.1"]
    expect lab.analyst.get(path).int_at("items.1.area") == 8000
    expect lab.manager.get(path).status() == 404
  })
}

test "a symmetric rider on a steep tail isn't found as a tailing peak" {
  samples = List.filled_by(6000, at => {
    time = F64(at) / 10.0
    past = time - 100.0
    fall = if past <= 0.0 { 0.5 * (past / 2.0).powi(2) } else { past / 10.0 }
    level = 1e6 * (-fall).exp() + 20_000.0 * (-0.5 * ((time - 130.0) / 2.0).powi(2)).exp()
    1000 + (level.round().to_int() else panic("it's finite"))
  })

  with_server(() => {
    lab = add_lab()
    _ = lab.add_run(Upload { samples, interval: 0.1, noise: 4 })
    peaks = lab.analyst.get("/runs/1/peaks")
    rider = ["start", "apex", "end", "area", "height", "tailing"].map(
      name => peaks.json_at("items.1.{name}")
    )
    expect rider == ["1280", "1283", "1340", "29376.85", "9281.05", "1.185326"]

    path = "/filters/{lab.save("area >= 5000 and tailing > 1.8").int_at("id")}/peaks"
    expect peaks_in(lab.analyst.get(path)) == ["1.1"]
  })
}

test "sorted pages have each match once, with ties and with a run that arrives meanwhile" {
  with_server(() => {
    lab = add_lab()
    for column in ["b", "a", "c"] { _ = lab.add_run(Upload { ..rider_run, column }) }
    path = "/filters/{lab.save("true").int_at("id")}/peaks"
    expect peaks_in(lab.analyst.get("{path}?sort=run.column,-number&limit=3"))
      == ["2.2", "2.1", "1.2"]

    first = lab.analyst.get("{path}?sort=-area&limit=2")
    _ = lab.add_run(tailing_run(20))
    rest = lab.analyst.get("{path}?sort=-area&after={first.text_at("next")}")
    expect peaks_in(first) + peaks_in(rest) == ["3.1", "2.1", "1.1", "3.2", "2.2", "1.2"]

    for bad in [
      "sort=width", "sort=lab_id", "sort=run", "sort=run.short_name", "sort=,", "after=x",
      "limit=0",
    ] {
      expect lab.analyst.get("{path}?{bad}").status() == 400
    }
  })
}

test "a page's next is refused once a key's direction has changed" {
  with_server(() => {
    lab = add_lab()
    _ = lab.add_run(Upload { ..rising_run, interval: 1.0 })
    path = "/filters/{lab.save("true").int_at("id")}/peaks"
    for (given, reversed) in [("area", "-area"), ("split,area", "-split,area")] {
      first = lab.analyst.get("{path}?sort={given}&limit=2")
      after = "{path}?after={first.text_at("next")}"
      expect areas_in(first) == [100, 200]
      expect areas_in(lab.analyst.get("{after}&sort={given}")) == [300, 400]
      for changed in ["height", reversed] {
        refused = lab.analyst.get("{after}&sort={changed}")
        expect refused.status() == 400 and refused.body == wrong_order
      }
    }
  })
}

// Every order of up to two of these keys, and a few that repeat a key or spell out the ties.
fn some_sorts() -> List<Text> {
  var sorts: List<Text> = [
    "", "run_id,number", "run_id,-number", "area,-split,area", "area,-split,area,run_id",
    "area,area,-split,-split", "area,split,-run_id,-number",
  ]

  keys = ["area", "-area", "split", "-split", "run_id", "-run_id"]
  for first in keys {
    sorts.push(first)
    for second in keys {
      if second.trim_prefix("-") != first.trim_prefix("-") { sorts.push("{first},{second}") }
    }
  }

  sorts
}

test "under any order, a page's next gives just the rest of its matches, or is refused" {
  set_time_limit(2m)
  with_server(() => {
    lab = add_lab()
    _ = lab.add_varied_runs()
    _ = lab.add_run(rider_run)  // So that every key has ties.
    path = "/filters/{lab.save("true").int_at("id")}/peaks?sort="
    for given in some_sorts() {
      (whole, first) = (lab.analyst.get(path + given), lab.analyst.get("{path}{given}&limit=2"))
      for asked in some_sorts() {
        rest = lab.analyst.get("{path}{asked}&after={first.text_at("next")}")
        if asked != given and rest.status() == 400 {
          expect rest.body == wrong_order
        } else {
          expect peaks_in(first) + peaks_in(rest) == peaks_in(whole)
          expect asked == given or asked.replace("-", "") != given.replace("-", "")
        }
      }
    }
  })
}

test "a page's next is accepted under the same order with its ties spelled out" {
  with_server(() => {
    lab = add_lab()
    _ = lab.add_run(rider_run)
    path = "/filters/{lab.save("true").int_at("id")}/peaks?sort="
    for (given, asked) in [("", "run_id,number"), ("-area", "-area,-run_id")] {
      next = lab.analyst.get("{path}{given}&limit=1").text_at("next")
      expect peaks_in(lab.analyst.get("{path}{asked}&after={next}")) == ["1.2"]
    }
  })
}

test "long names are sorted by their whole texts, beside long columns" {
  with_server(() => {
    lab = add_lab()
    for last in ["C", "A", "D", "B"] {
      (name, column) = ("試".repeat(150) + last, "柱".repeat(150))
      _ = lab.add_run(Upload { samples: [0, 0, 100, 0, 0], name, column })
    }

    _ = lab.save("true")
    expect lab.agreed_order("run.name,run.column") == ["2.1", "4.1", "1.1", "3.1"]
  })
}

test "long and short names and columns are sorted together, either way round" {
  with_server(() => {
    (lab, wide) = (add_lab(), "\u{1d11e}".repeat(199))
    labels: List<(Text, Text)> = [
      (wide + "b", wide + "b"),
      (wide + "b", wide + "a"),
      (wide + "a", wide + "c"),
      (wide + "b", "z"),
      ("\u{1d11e}".repeat(95), "z"),
      (wide + "b", wide + "a"),
      ("z", wide + "b"),
    ]

    added = labels.map(((name, column)) => {
      (name, column, lab.add_run(Upload { samples: [0, 1, 0], name, column }))
    })

    _ = lab.save("true")
    by_name = added.sorted().map(run => "{run.2}.1")
    by_column = added.sorted_by(run => (run.1[..], run.0[..])).map(run => "{run.2}.1")
    expect lab.agreed_order("run.name,run.column") == by_name
    expect lab.agreed_order("-run.name,-run.column") == by_name.reversed()
    expect lab.agreed_order("run.column,run.name") == by_column
    expect lab.agreed_order("-run.column,-run.name") == by_column.reversed()
  })
}
