// At one sample a second, a straight stretch has 16, and a dip may be 30 away from one.
fn bridged(take samples: List<Count>, noise: Noise = 0) -> List<Count> {
  bridge(edit samples, noise, 1.0)
  samples
}

fn held(level: Count, count: Size = 24) -> List<Count> { List.filled(count, level) }

test "a dip is raised to the baseline, whatever its slope" {
  slope = each(0, 3, -3)
  straight: List<Count> = List.filled_by(60, at => 100 + slope * at)
  var dipped = copy straight
  for at in 28..32 { dipped[at] -= 500 }
  expect bridged(dipped) == straight
}

test "a valley, a step and a bend aren't dips" {
  for samples in [
    held(0) + [900, 400, 10, 400, 900] + held(0),
    held(900) + [400, 0, 0, 2000, 0] + held(0),
    held(0) + List.filled_by(24, at => Count(10 * at)),
  ] {
    expect bridged(samples) == samples
  }
}

test "a trace with no straight stretch is left alone" {
  expect bridged([5, 9, 0, 9, 5]) == [5, 9, 0, 9, 5]
}

test "a trough is a dip only within 30 seconds of a straight stretch" {
  for (pairs, wanted) in [(10, 0), (20, -500)] {
    crowd: List<Count> = List.filled_by(2 * pairs, at => 900 * (1 - at % 2))
    samples = held(0) + crowd + [-500] + crowd + held(0)
    expect bridged(samples)[24 + crowd.size] == wanted
  }
}

test "a bridge lowers no sample, and isn't above the highest" (
  holds: List<(Count, u8)>,
  noise: Noise,
) {
  samples = holds.flat_map(((level, count)) => held(level, Int(count) % 32))
  raised = bridged(samples, noise)
  expect raised.max() == samples.max()
  for at, sample in samples { expect raised[at] >= sample }
}
