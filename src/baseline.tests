// Each cluster's start, apexes and end.
fn outline(samples: [Count], noise: Noise = 0) -> List<(Int, List<Int>, Int)> {
  apexes = signal.find_apexes(samples, noise)
  if apexes.is_empty() { return [] }
  whole = Stretch(0, samples.size - 1, apexes)
  clusters(samples, whole, touches_of_trace(samples, whole, noise, feet.max_width(0.1)))
    .map(cluster => (cluster.stretch.start, copy cluster.stretch.apexes, cluster.stretch.end))
}

test "peaks are fused unless the signal comes down between them" {
  expect outline([0, 0, 5, 9, 5, 0, 0, 4, 8, 4, 0, 0]) == [(1, [3], 5), (6, [8], 10)]
  expect outline([0, 0, 5, 9, 5, 1, 1, 4, 8, 4, 0, 0]) == [(1, [3, 8], 10)]
}

test "a valley within a quarter of the noise is on the baseline" {
  expect outline([0, 50, 90, 50, 2, 40, 80, 40, 0], 8).size == 2
  expect outline([0, 50, 90, 50, 3, 40, 80, 40, 0], 8).size == 1
}

test "clusters that meet at one sample don't share it" {
  expect outline([0, 5, 9, 5, 0, 4, 8, 4, 0]) == [(0, [2], 4), (5, [6], 8)]
  expect outline([0, 9, 5, 0, 8, 0]) == [(0, [1], 2), (3, [4], 5)]
}

test "a steady drift doesn't fuse peaks" {
  level: List<Count> = [0, 0, 50, 90, 50, 0, 0, 40, 80, 40, 0, 0]
  slope = each(-3, 3)
  drifting: List<Count> = List.filled_by(level.size, at => level[at] + slope * at - 500)
  expect outline(drifting) == outline(level)
}

test "a baseline that rises and levels off doesn't fuse distant peaks" {
  var samples: List<Count> = List.filled_by(300, at => min(at, 150))
  for apex in [100, 200] { samples[apex] += 1000 }
  expect outline(samples) == [(99, [100], 101), (199, [200], 201)]
}
