import random
import ./measure

expect find_apexes([0, 5, 9, 5, 0, 3, 0], 0) == [2, 5]
expect find_apexes([0, 5, 9, 5, 0, 3, 0], 3) == [2]

test "a trace with no rise and fall has no apex" {
  expect find_apexes([], 0).is_empty() and find_apexes([4, 4, 4], 0).is_empty()
  expect find_apexes([9, 5, 0, 5, 9], 0).is_empty()
}

test "a flat top or a flat valley counts at its middle" {
  expect find_apexes([0, 7, 7, 7, 7, 7, 0], 0) == [3]
  expect valley([9, 1, 1, 1, 5, 9], 0, 5) == 2
}

test "of two tops that are too close to split, the taller is the apex" {
  expect find_apexes([0, 8, 5, 9, 0], 0) == [3]
  expect find_apexes([0, 9, 5, 8, 0], 0) == [1]
  expect find_apexes([0, 9, 5, 5, 8, 0], 0) == [1, 4]
}

test "an apex is never below its neighbors" (samples: List<Count>, noise: u8) {
  for apex in find_apexes(samples, noise) {
    expect samples[apex] >= max(samples[apex - 1], samples[apex + 1])
  }
}

test "the estimated noise hides a drifting baseline's wobble, and not a small peak" {
  var rng = random.new(7)
  var samples: List<Count> = []
  for at in 0..20_000 {
    samples.push(3 * at + rng.below(50) + rng.below(50) + rng.below(50))
  }

  for at in 9_990..=10_010 { samples[at] += 100 * (10 - (at - 10_000).abs()) }

  apexes = find_apexes(samples, estimate_noise(samples, 0.1))
  expect apexes.size == 1 and (apexes[0] - 10_000).abs() <= 1
}

expect estimate_noise([0, 0, 10, 50, 10, 0, 0], 0.1) == 0
expect estimate_noise(List.filled(256, Count(7)), 0.1) == 4

test "any trace has an estimate, at any interval" (
  levels: List<Count>,
  hold: u8,
  interval: measure.Interval,
) {
  samples = levels.flat_map(level => List.filled(Int(hold), level))
  expect (estimate_noise(samples, interval) == 0) == (samples.size < 256)
}

test "the string is never above a sample" (first: Count, rest: List<Count>) {
  samples = [first] + rest
  corners = lower_hull(samples, 0, rest.size)
  expect corners.first() == 0 and corners.last() == rest.size
  for index in 1..corners.size {
    edge = Line.through(samples, corners[index - 1], corners[index])
    for at in 0..samples.size { expect edge.scaled_height(samples, at) >= 0 }
  }
}

test "widening a hull gives the hull of the wider range" (
  before: List<Count>,
  first: Count,
  inner: List<Count>,
  after: List<Count>,
) {
  samples = before + [first] + inner + after
  known = lower_hull(samples, before.size, before.size + inner.size)
  expect widen_hull(samples, known, 0, samples.size - 1) == lower_hull(samples, 0, samples.size - 1)
}
