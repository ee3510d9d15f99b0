import math { tau }
import random
import ./integrate { Method }
import ./retention { Standard }
import ./signal { Criteria, Line }
import ./skim { SkimRatio }

fn measured(samples: [Count], method: Method, interval: Interval = 1.0) -> List<Measured> {
  standards = [Standard { index: 800.0, time: 0.0 }, Standard { index: 900.0, time: 10.0 }]
  ladder = Ladder.of(standards) else panic("it's valid")
  trace = Trace { samples: copy samples, interval, ladder }
  measure_all(trace, integrate.find_peaks(samples, method))
}

const clean = Method { criteria: Criteria(0, 0.1), skim_ratio: 0.1 }

test "a triangle on a raised baseline has the area and the tailing of its geometry" {
  peaks = measured([7, 7, 67, 127, 107, 87, 67, 47, 27, 7, 7], clean, 0.1)
  expect peaks == [
    Measured {
      number: 1,
      parent: none,
      split: :baseline,
      start: 1,
      apex: 3,
      end: 9,
      retention_time: 0.3,
      retention_index: 803.0,
      area: 48.0,
      height: 120.0,
      tailing: 2.0,
    },
  ]
}

test "a rider is measured from its tangent, and its parent keeps what's under that" {
  [parent, rider] = measured([0, 500, 1000, 300, 60, 99, 20, 10, 5, 0], clean) else panic("two")
  expect rider.parent == 1 and rider.split == :skim and rider.height == 59.0 and rider.area == 59.0
  expect parent.split == :baseline and parent.area == 1935.0

  // It falls to 50 halfway along the tangent's first step, and not past the rider.
  expect parent.tailing == rounded((1.9 + 2.5) / (2.0 * 1.9))
}

test "a rider on a steep tail is measured where it's highest above its tangent" {
  [parent, rider] = measured([0, 10_000, 4000, 900, 910, 900, 600, 100, 0], clean) else panic("two")
  expect (rider.start, rider.apex, rider.end) == (3, 4, 7) and rider.retention_time == 4.0
  expect (rider.area, rider.height, rider.tailing) == (910.0, 400.0, 1.0075)
  expect (parent.area, parent.height, parent.tailing) == (16_500.0, 10_000.0, 2.605263)
}

test "a rider that's as high at two samples is measured at the one nearer its apex" {
  samples: List<Count> = [0, 10_000, 4000, 900, 910, 900, 700, 100, 0]
  [_, on_tail] = measured(samples, clean) else panic("two")
  expect (on_tail.height, on_tail.tailing) == (400.0, 1.011875)

  [on_front, _] = measured(samples.reversed(), clean) else panic("two")
  expect (on_front.start, on_front.apex, on_front.end) == (1, 4, 5)
  expect (on_front.height, on_front.tailing) == (400.0, 0.9884)
}

test "a drop gives each side its own samples, and ends the width there" {
  [left, right] = measured([0, 100, 60, 40, 50, 80, 0], clean) else panic("two")
  expect left.split == :drop and right.split == :drop and left.area == 200.0 and right.area == 130.0
  expect left.tailing == rounded((0.95 + 2.0) / (2.0 * 0.95))
}

test "peaks are numbered by apex, so a rider on a front comes before its parent" {
  peaks = measured([0, 5, 10, 20, 99, 60, 300, 1000, 300, 60, 99, 20, 0], clean)
  expect peaks.map(peak => (peak.number, peak.parent else 0)) == [(1, 2), (2, 0), (3, 2)]
}

test "noisy Gaussians on a curved baseline come out near their true areas" {
  var rng = random.new(u64(each(0..10)))
  (centers, height, width) = ([1000.0, 2000.0, 2045.0, 4000.0], 50_000.0, 12.0)
  var samples = List<Count>()
  for at in 0..6000 {
    x = F64(at)
    peaks = centers.sum(center => height * (-0.5 * ((x - center) / width).powi(2)).exp())
    drift = 20_000.0 * (1.0 - (-x / 2500.0).exp())
    level = (peaks + drift).round().to_int() else panic("it's finite")
    samples.push(level + rng.below(60) + rng.below(60) + rng.below(60))
  }

  criteria = Criteria(signal.estimate_noise(samples, 0.1), 0.1)
  found = measured(samples, Method { criteria, skim_ratio: 0.1 })

  expect found.map(peak => peak.split) == [:baseline, :drop, :drop, :baseline]
  for peak in found {
    expect (peak.area / (height * width * tau.sqrt()) - 1.0).abs() < 0.02
  }

  expect (found[0].tailing - 1.0).abs() < 0.05
}

test "peaks on a long tail don't cut it short" {
  (height, decay, width) = (340_000.0, 120.0, 8.0)
  var samples = List<Count>()
  for at in 0..3000 {
    x = F64(at - 500)
    tail = height * (if x < 0.0 { (x / 4.0).exp() } else { (-x / decay).exp() })
    riders = [280.0, 430.0].sum(center => 20_000.0 * (-0.5 * ((x - center) / width).powi(2)).exp())
    samples.push((tail + riders).round().to_int() else panic("it's finite"))
  }

  true_area = height * (decay + 4.0) + 2.0 * 20_000.0 * width * tau.sqrt()
  expect (measured(samples, clean).sum(peak => peak.area) / true_area - 1.0).abs() < 0.01
}

// For a trace that's too short to have a swell.
fn expect_sound(samples: [Count], method: Method) {
  peaks = measured(samples, method)
  expect peaks.map(peak => peak.apex) == signal.find_apexes(samples, method.criteria.noise)
  expect_sound_rows(samples, peaks)
}

// The spec's rules, on the rows as they're stored.
fn expect_sound_rows(samples: [Count], peaks: [Measured]) {
  for index, peak in peaks {
    expect peak.number == index + 1 and 0 <= peak.start < peak.apex < peak.end < samples.size
    expect peak.area > 0.0
      and peak.height > 0.0
      and peak.tailing >= 0.5
      and peak.tailing.is_finite()
    if peak.parent is some(number) {
      expect peaks[number - 1].start <= peak.start and peak.end <= peaks[number - 1].end
    }

    for later in peaks[index + 1..] { expect later.parent != peak.parent or peak.end < later.start }
  }
}

test "any trace gives sound rows" (samples: List<Count>, noise: u8, skim_ratio: SkimRatio) {
  expect_sound(samples, Method { criteria: Criteria(noise, 0.1), skim_ratio })
}

// Few levels make ties and flat tops, and a walk makes riders on riders.
test "rough traces give sound rows" (seed: u64, skim_ratio: SkimRatio) {
  var rng = random.new(seed), samples = List<Count>(), level = 0
  (stride, is_walk) = (2 + rng.below(20), rng.below(2) == 0)
  for _ in 0..200 {
    level = if is_walk { level + rng.below(2 * stride + 1) - stride } else { rng.below(stride) }
    samples.push(level)
  }

  method = Method { criteria: Criteria(rng.below(2 * stride), 0.1), skim_ratio }
  expect_sound(samples, method)

  // Under a narrow limit, some of its tops are swells.
  criteria = Criteria { ..method.criteria, max_width: 16 }
  expect_sound_rows(samples, measured(samples, Method { ..method, criteria }))
}

test "skimming only moves area between peaks" (
  levels: List<u16>,
  noise: u8,
  skim_ratio: SkimRatio,
) {
  samples: List<Count> = levels.map(level => Int(level))
  skimmed =
    measured(samples, Method { criteria: Criteria(noise, 0.1), skim_ratio }).sum(peak => peak.area)
  dropped = measured(samples, Method { criteria: Criteria(noise, 0.1), skim_ratio: 0 })
    .sum(peak => peak.area)
  expect (skimmed - dropped).abs() < 0.001
}

// ## Where a peak is measured

fn level_of(line: Line, at: Int) -> i128 {
  i128(line.from_level) * (line.to - at) + i128(line.to_level) * (at - line.from)
}

// A numerator and a denominator. Under one of its own riders, a peak ends at the tangent.
fn model_height(samples: [Count], peak: Peak, at: Int) -> (i128, i128) {
  (level, per) = match peak.riders.first_where(rider => rider.start <= at <= rider.end) {
    some(rider) => (level_of(rider.baseline, at), i128(rider.baseline.length()))
    none => (i128(samples[at]), i128(1))
  }

  (level * peak.baseline.length() - level_of(peak.baseline, at) * per, per * peak.baseline.length())
}

fn model_top(samples: [Count], rider: Peak) -> Int {
  inside = List.filled_by(rider.end - rider.start - 1, index => rider.start + 1 + index)
  highest = inside.filter(at => {
    (height, per) = model_height(samples, rider, at)
    inside.all(other => {
      (other_height, other_per) = model_height(samples, rider, other)
      other_height * per <= height * other_per
    })
  })

  highest.min_by(at => ((at - rider.apex).abs(), at)) else panic("one is highest")
}

fn expect_tops(samples: [Count], peaks: [Peak], rows: [Measured]) {
  for peak in peaks {
    row = rows.first_where(row => row.apex == peak.apex) else panic("each peak has a row")
    top = if row.split == :skim { model_top(samples, peak) } else { peak.apex }
    (height, per) = model_height(samples, peak, top)
    expect (row.height - F64(height) / F64(per)).abs() <= 1e-6 + row.height * 1e-12
    expect row.tailing == rounded(tailing_factor(profile(samples, peak), top - peak.start))
    expect_tops(samples, peak.riders, rows)
  }
}

// Few levels make ties, and a walk makes riders on riders. A slope moves them off their apexes.
test "a rider is measured where it's highest, and any other peak at its apex" (seed: u64) {
  var rng = random.new(seed), samples = List<Count>(), level = 0
  (stride, scale) = (1 + rng.below(8), if rng.chance(0.8) { 1 } else { 999_999_937 })
  slope = rng.between(-stride, stride)
  for _ in 0..60 {
    level += slope + rng.between(-2 * stride, 2 * stride) - level / 50
    samples.push(level * scale)
  }

  method = Method { criteria: Criteria(0, 0.1), skim_ratio: if rng.chance(0.5) { 1 } else { 0.5 } }
  expect_tops(samples, integrate.find_peaks(samples, method), measured(samples, method))
}
