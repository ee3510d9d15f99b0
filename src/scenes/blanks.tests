// Subtracting a blank.
import /src/main { with_server }
import ./helpers/examples { Upload, blank_run, contaminated_run, skimmed }
import ./helpers/replies { expect_areas_near, measured_in, outlines_in }
import ./helpers/test_lab { add_lab }

with main

test "a blank is subtracted first, and has to be another of the lab's runs that fits" {
  with_server(() => {
    (lab, other) = (add_lab(), add_lab("other"))
    longer_blank = Upload { samples: blank_run.samples + [7] }
    (run_id, blank) = (lab.add_run(contaminated_run), lab.add_run(longer_blank))
    views = ["", "/peaks", "/trace", "/integrations"].map(view => "/runs/{blank}{view}")
    before = views.map(path => copy lab.analyst.get(path).body)
    expect outlines_in(lab.peaks_of(run_id, 1)) == ["drop 1 2 5 8800", "drop 6 7 10 1550"]

    expect lab.integrate_again(run_id, "\"blank\":{blank}").int_at("blank") == blank
    expect outlines_in(lab.peaks_of(run_id, 2)) == skimmed
    expect lab.choose(run_id, 2).int_at("blank") == blank
    _ = lab.save("true")
    expect lab.agreed_areas("run.blank = {blank}") == [9325, 225]
    expect lab.choose(run_id, 1).json_at("blank") == "null"
    expect views.map(path => copy lab.analyst.get(path).body) == before

    foreign = other.add_run(longer_blank)
    for (asked, unfit) in [
      (blank, run_id),  // It's too short.
      (run_id, run_id),
      (run_id, lab.add_run(Upload { ..longer_blank, interval: 1.0 })),
      (run_id, lab.add_run(Upload { samples: List.filled(11, -1_000_000_000_000) })),
      (run_id, foreign),
      (run_id, 99),
    ] {
      refused = lab.ask(asked, "\"blank\":{unfit}")
      expect refused.status() == 400 and refused.text_at("field") == "blank"
    }

    expect lab.ask(run_id, "\"blank\":{foreign}").body == lab.ask(run_id, `"blank":99`).body
    expect lab.ask(run_id).int_at("number") == 3
  })
}

fn whole(value: F64) -> Int { value.round().to_int() else panic("it's finite") }

fn gradient_at(time: F64) -> F64 {
  1000.0 + min(5.0 * (time - 60.0), 150.0 * (800.0 - time)).clamp(0.0, 3000.0)
}

test "a fused group on a gradient gets its true areas once the blank is subtracted" {
  bells = [(400.0, 20_000.0), (445.0, 40_000.0), (490.0, 40_000.0), (535.0, 20_000.0)]
  background = List.filled_by(9000, at => whole(gradient_at(F64(at) / 10.0)))
  samples = List.filled_by(9000, at => {
    time = F64(at) / 10.0
    eluted =
      bells.sum(((center, height)) => height * (-0.5 * ((time - center) / 12.0).powi(2)).exp())
    whole(gradient_at(time) + eluted)
  })

  with_server(() => {
    lab = add_lab()
    run_id = lab.add_run(Upload { samples, interval: 0.1 })
    blank = lab.add_run(Upload { samples: background, interval: 0.1 })
    expect whole(measured_in(lab.peaks_of(run_id, 1)).sum(peak => peak.area) / 1000.0) == 4899

    _ = lab.integrate_again(run_id, "\"blank\":{blank}")
    expect measured_in(lab.peaks_of(run_id, 2)).all(peak => peak.split == :drop)
    expect_areas_near(lab.peaks_of(run_id, 2), [589_988.0, 1_215_474.0, 1_215_047.0, 589_036.0])
  })
}

test "with a blank, the noise is estimated from the difference unless it's given" {
  with_server(() => {
    lab = add_lab()
    rough = List.filled_by(300, at => at * at % 7 * 10)
    run_id = lab.add_run(Upload { samples: rough, noise: 77 })
    blank = lab.add_run(Upload { samples: rough })
    expect lab.ask(run_id, "\"blank\":{blank}").int_at("noise") == 4
    expect lab.ask(run_id, "\"blank\":{blank},\"noise\":9").int_at("noise") == 9
  })
}
