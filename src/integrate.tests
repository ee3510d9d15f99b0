// Each peak as start-apex-end, with its riders in brackets and a ! if it has a drop.
fn outline(peaks: [Peak]) -> Text {
  peaks
    .map(peak => {
      drop = if peak.has_drop { "!" } else { "" }
      riders = if peak.riders.is_empty() { "" } else { "[{outline(peak.riders)}]" }
      "{peak.start}-{peak.apex}-{peak.end}{drop}{riders}"
    })
    .join(" ")
}

fn split(samples: [Count], skim_ratio: SkimRatio = 0.1) -> Text {
  outline(find_peaks(samples, Method { criteria: Criteria(0, 0.1), skim_ratio }))
}

expect split([3, 3, 3]) == ""
expect split([0, 1, 0]) == "0-1-2"

test "a rider is skimmed from the valley to where the tangent meets the tail" {
  expect split([0, 500, 1000, 300, 60, 99, 20, 10, 5, 0]) == "0-2-9[4-5-6]"
  expect split([0, 5, 10, 20, 99, 60, 300, 1000, 500, 0]) == "0-7-9[3-4-5]"
}

test "at exactly the fraction the pair is dropped, whatever the baseline's level or slope" {
  (level, slope) = (each(0, -7000), each(0, 2))
  for (height, wanted) in [(100, "0-2-4! 5-6-8!"), (99, "0-2-8[4-6-7]")] {
    shape = [0, 500, 1000, 300, 50, 70, height, 10, 0]
    expect split(List.filled_by(shape.size, at => shape[at] + level + slope * at)) == wanted
  }
}

test "a peak whose apex comes right after the valley starts on the valley" {
  expect split([0, 90, 70, 50, 80, 0]) == "0-1-2! 3-4-5!"
}

test "fused riders share a tangent, and are split by the same ratio" {
  expect split([0, 9000, 100, 300, 500, 300, 400, 500, 40, 0]) == "0-1-9[2-4-5! 6-7-9!]"
  expect split([0, 9000, 100, 400, 800, 300, 70, 90, 10, 0]) == "0-1-9[2-4-8[6-7-8]]"
}

fn apexes_in(peaks: [Peak]) -> List<Int> {
  peaks.flat_map(peak => [peak.apex] + apexes_in(peak.riders)).sorted()
}

test "every apex becomes exactly one peak" (samples: List<Count>, noise: u8, ratio: SkimRatio) {
  peaks = find_peaks(samples, Method { criteria: Criteria(noise, 0.1), skim_ratio: ratio })
  expect apexes_in(peaks) == signal.find_apexes(samples, noise)
}
