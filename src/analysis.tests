import random
import ./traces/helpers/detectors { clean_and_noisy, samples_on }
import ./traces/helpers/draws { between, log_between }
import ./traces/helpers/results { input_of, peaks_of }
import ./traces/helpers/shapes { Bell, straight }

// ## Any upload

type Piece = hold(Count, u8) | ramp(Count, u8)

// Straight pieces make dips, bends and swells, which lists of any counts seldom do. The proofs only
// cover an integration that finishes, and a run whose integration panics is given up on.
test "any upload is integrated, and its measurements can be stored" (
  pieces: List<Piece>,
  noise: u8,
  skim_ratio: SkimRatio,
  interval_seconds: Interval,
  is_coarse: Bool,
) {
  var samples: List<Count> = [0, 0, 0]
  for piece in pieces {
    from = samples[samples.size - 1]
    match piece {
      :hold(to, count) => samples.grow_by(Int(count) % 32, to)
      :ramp(to, count) => for step in 1..=Int(count) {
        samples.push(from + (to - from) * step / Int(count))
      }
    }
  }

  // The steepest ladder that's allowed.
  standards: List<Standard> = [
    Standard { index: 0.0, time: 0.0 },
    Standard { index: 1e6, time: 1e-6 },
  ]
  peaks = peaks_of(Input {
    samples,
    standards: json.AsText(standards),
    interval_seconds: if is_coarse { 12.0 } else { interval_seconds },
    noise,
    skim_ratio,
  })

  for peak in peaks {
    expect [peak.retention_index, peak.area, peak.height, peak.tailing].all(it => it.is_finite())
    expect peak.area >= 0.0 and peak.height > 0.0 and peak.tailing >= 0.5
  }
}

// ## Integrating again

// Peaks, riders and dips on a noisy slope.
fn busy_samples(edit rng: random.Rng) -> List<Count> {
  var bells = List<Bell>()
  for _ in 0..8 {
    height = log_between(edit rng, 100.0, 100_000.0) * if rng.chance(0.2) { -0.1 } else { 1.0 }
    bells.push(Bell(between(edit rng, 0.0, 200.0), between(edit rng, 0.5, 4.0), height))
  }

  samples_on(straight(200.0, 0.0, 600.0), bells, clean_and_noisy(2)[rng.below(3)])
}

test "integrating again finds what an upload of those samples does, apart from the shift" (
  seed: u64,
  noise: u8,
  skim_ratio: SkimRatio,
) {
  var rng = random.new(seed)
  samples = busy_samples(edit rng)
  first = rng.below(samples.size - 2)
  last = first + 2 + rng.below(samples.size - first - 2)
  var run = input_of(samples, noise, skim_ratio: skim_ratio)
  if rng.chance(0.5) {
    blank = busy_samples(edit rng) + List.filled(rng.below(2), 7)
    for at in 0..samples.size { run.samples[at] += blank[at] }
    run.blank = blank
  }

  run.window = Window { from: F64(first) / 10.0, to: F64(last) / 10.0 }
  uploaded = peaks_of(input_of(copy samples[first..last + 1], noise, skim_ratio: skim_ratio))
  expect peaks_of(run) == uploaded.map(peak => Measured {
    ..peak,
    start: first + peak.start,
    apex: first + peak.apex,
    end: first + peak.end,
    retention_time: F64(first + peak.apex) / 10.0,
    retention_index: F64(first + peak.apex) / 5.0,
  })
}
