import random
import ./traces/helpers/detectors { Detector, samples_on }
import ./traces/helpers/draws { between, log_between }
import ./traces/helpers/shapes { Bell, straight }

// Each cluster's start, apexes and end.
fn outline(samples: [Count], noise: Noise = 0) -> List<(Int, List<Int>, Int)> {
  apexes = signal.find_apexes(samples, noise)
  if apexes.is_empty() { return [] }
  whole = Region(0, samples.size - 1, apexes)
  clusters(samples, whole, touches_of_trace(samples, whole, Criteria(noise, 0.1)))
    .map(cluster => (cluster.region.start, copy cluster.region.apexes, cluster.region.end))
}

test "peaks are fused unless the signal comes down between them" {
  expect outline([0, 0, 5, 9, 5, 0, 0, 4, 8, 4, 0, 0]) == [(1, [3], 5), (6, [8], 10)]
  expect outline([0, 0, 5, 9, 5, 1, 1, 4, 8, 4, 0, 0]) == [(1, [3, 8], 10)]
}

test "a valley within a quarter of the noise is on the baseline" {
  expect outline([0, 50, 90, 50, 2, 40, 80, 40, 0], 8).size == 2
  expect outline([0, 50, 90, 50, 3, 40, 80, 40, 0], 8).size == 1
}

test "clusters that meet at one sample don't share it" {
  expect outline([0, 5, 9, 5, 0, 4, 8, 4, 0]) == [(0, [2], 4), (5, [6], 8)]
  expect outline([0, 9, 5, 0, 8, 0]) == [(0, [1], 2), (3, [4], 5)]
}

test "a steady drift doesn't fuse peaks" {
  level: List<Count> = [0, 0, 50, 90, 50, 0, 0, 40, 80, 40, 0, 0]
  slope = each(-3, 3)
  drifting: List<Count> = List.filled_by(level.size, at => level[at] + slope * at - 500)
  expect outline(drifting) == outline(level)
}

test "a baseline that rises and levels off doesn't fuse distant peaks" {
  var samples: List<Count> = List.filled_by(300, at => min(at, 150))
  for apex in [100, 200] { samples[apex] += 1000 }
  expect outline(samples) == [(99, [100], 101), (199, [200], 201)]
}

// ## Shoulders

// A row of peaks and shoulders, with dips among them.
fn row_with_dips(edit rng: random.Rng) -> List<Bell> {
  var bells = List<Bell>(), center = 400.0
  for _ in 0..rng.between(1, 4) {
    (width, height) = (log_between(edit rng, 5.0, 20.0), log_between(edit rng, 3000.0, 50_000.0))
    center += width * log_between(edit rng, 2.0, 6.0)
    bells.push(Bell.by_half_height(center, width, height))
    if rng.chance(0.5) {
      shoulder = center + width * between(edit rng, -2.0, 2.0)
      share = log_between(edit rng, 0.02, 0.2)
      bells.push(Bell.by_half_height(shoulder, 2.0 * width, height * share))
    }

    if rng.chance(0.7) {
      dip = center + width * between(edit rng, -4.0, 4.0)
      (dip_width, depth) = (log_between(edit rng, 0.5, 5.0), log_between(edit rng, 10.0, 20_000.0))
      bells.push(Bell.by_half_height(dip, dip_width, -depth))
    }
  }

  bells
}

// The dips are never bridged here. Whatever they do to the first feet that are found, going on past
// those has to take in only what eluted.
fn expect_no_baseline_in_shoulders(seed: u64) {
  var rng = random.new(seed)
  bells = row_with_dips(edit rng)
  slope = F64(rng.between(-1, 1)) * log_between(edit rng, 0.2, 10.0)
  samples = samples_on(straight(1200.0, 0.0, 1200.0 * slope), bells, Detector { interval: 0.5 })

  criteria = Criteria(rng.between(4, 140), 0.5)
  whole = Region(0, samples.size - 1, signal.find_apexes(samples, criteria.noise))
  before = in_peaks(samples, whole, touches_of_groups(samples, whole.apexes, criteria))
  after = in_peaks(samples, whole, touches_of_trace(samples, whole, criteria))

  // Baseline is straight if it goes on for 12 seconds.
  var in_a_row = 0
  for at in 0..samples.size {
    is_taken = after[at] and not before[at]
    is_quiet = bells.sum(bell => bell.at(F64(at) / 2.0).abs()) < 0.5
    in_a_row = if is_taken and is_quiet { in_a_row + 1 } else { 0 }
    expect in_a_row < 24
  }
}

// Whether each sample is part of some peak.
fn in_peaks(samples: [Count], whole: Region, touches: [Bool]) -> List<Bool> {
  var inside = List.filled(samples.size, false)
  for cluster in clusters(samples, whole, touches) {
    for at in cluster.region.start..=cluster.region.end { inside[at] = true }
  }

  inside
}

test "straight baseline is never taken for a shoulder, wherever a dip falls" (seed: u64) {
  expect_no_baseline_in_shoulders(seed)
}

test "three hundred rows of peaks and dips take no straight baseline for a shoulder" {
  expect_no_baseline_in_shoulders(u64(each(0..300)))
}
