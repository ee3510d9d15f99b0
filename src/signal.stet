// Reads a detector's samples: how noisy they are, and where their apexes and valleys lie.

// These limits keep a level times a distance within an Int, so that comparisons are exact.
pub const max_samples = 1_000_000
pub type Count = Int where -1_000_000_000_000 <= it <= 1_000_000_000_000

// A rise or a fall of up to this many counts is noise.
pub type Noise = Int where 0 <= it <= 100_000_000_000_000

// A straight line through two samples.
pub data Line { from: Int, to: Int, from_level: Count, to_level: Count } where from < to

pub fn Line.through(samples: [Count], from: Int, to: Int) -> Line {
  Line { from, to, from_level: samples[from], to_level: samples[to] }
}

// Its ends are samples of this trace.
pub spec fn Line.joins(self, samples: [Count]) -> Bool {
  samples.get(@from) == some(@from_level) and samples.get(@to) == some(@to_level)
}

pub fn Line.length(self) -> Int { @to - @from }

// How far a sample is above the line, times the line's length, which makes it a whole number.
pub fn Line.scaled_height(self, samples: [Count], at: Int) -> Int {
  claim result == height_above(self, samples, at)

  (samples[at] - @from_level) * @length() - (@to_level - @from_level) * (at - @from)
}

// The same for claims, with the line's level written as a weighted mean of its ends.
pub spec fn height_above(line: Line, samples: [Count], at: Int) -> Int {
  level = samples.get(at) else return 0
  level * (line.to - line.from)
    - line.from_level * (line.to - at)
    - line.to_level * (at - line.from)
}

// How far a sample is above the line, in counts.
pub fn Line.height(self, samples: [Count], at: Int) -> F64 {
  F64(@scaled_height(samples, at)) / F64(@length())
}

// The corners of the lower convex hull, from `start` to `end`.
pub fn lower_hull(samples: [Count], start: Int, end: Int) -> List<Int> {
  widen_hull(samples, [start], start, end)
}

// The same, given the hull of some of those samples. Only its corners have to be looked at again.
pub fn widen_hull(samples: [Count], inner: [Int], start: Int, end: Int) -> List<Int> {
  var corners = List<Int>()
  for at in start..inner[0] { add_corner(edit corners, samples, at) }
  for at in inner { add_corner(edit corners, samples, at) }
  for at in inner[inner.size - 1] + 1..=end { add_corner(edit corners, samples, at) }
  corners
}

fn add_corner(edit corners: List<Int>, samples: [Count], at: Int) {
  while corners.last_items(2) is [before, last]
      and Line.through(samples, before, at).scaled_height(samples, last) >= 0 {
    _ = corners.pop()
  }

  corners.push(at)
}

// How many samples a limit in seconds comes to. Too few would show no shape, so it's 16 at least.
pub fn samples_in(seconds: F64, interval: F64) -> Int {
  max((seconds / interval).round().to_int() else panic("an interval is a microsecond at least"), 16)
}

const noise_window = 32
const min_noise_windows = 8

// Estimates the peak-to-peak noise from the quietest tenth of the trace. A short trace may have no
// quiet part to tell noise from peaks by, so it's taken to be clean.
pub fn estimate_noise(samples: [Count]) -> Noise {
  windows = samples.size / noise_window
  if windows < min_noise_windows { return 0 }

  // A saturated detector shows no noise, but a trace that begins at its highest is just clean.
  highest = samples.max() else panic("it has windows")
  var spreads = List<Int>()
  for from in 0..windows * noise_window by noise_window {
    is_at_highest = samples[from..from + noise_window].all(sample => sample == highest)
    if is_at_highest and samples[0] < highest { continue }
    spreads.push(spread(samples, from, from + noise_window - 1))
  }

  spreads.sort()

  // A quiet window spans about 3.3 standard deviations, and a million samples about 10. The extra
  // count covers the detector's rounding.
  4 * (spreads[spreads.size / 10] + 1)
}

// No sample from `from` to `to` is off the line that joins those two by more than the noise, in
// whole counts.
pub spec fn is_straight(samples: [Count], from: Int, to: Int, noise: Int) -> Bool {
  0 <= from < to < samples.size and every at in from..to {
    off = samples[at] * (to - from) - samples[from] * (to - at) - samples[to] * (at - from)
    off.abs() < (noise + 1) * (to - from)
  }
}

// The range of the samples from `from` to `to`, apart from any steady drift.
pub fn spread(samples: [Count], from: Int, to: Int) -> Int {
  claim every noise: Noise {
    if result <= noise { is_straight(samples, from, to, noise) }
  }

  chord = Line.through(samples, from, to)
  var lowest = 0, highest = 0
  for at in chord.from..chord.to {
    invariant every done in from..at { lowest <= height_above(chord, samples, done) <= highest }

    height = chord.scaled_height(samples, at)
    lowest = min(lowest, height)
    highest = max(highest, height)
  }

  (highest - lowest) / chord.length()
}

// Two peaks each need a sample of their own between their apexes, one to end on and one to start
// on.
pub const min_apex_gap = 3

pub spec fn are_spaced(apexes: [Int]) -> Bool {
  every i in 0..apexes.size {
    every j in i + 1..apexes.size { apexes[i] + min_apex_gap <= apexes[j] }
  }
}

// The signal rises from `left` to `top`, and then falls to `right`, by more than the noise each
// way.
pub spec fn is_hill(samples: [Count], left: Int, top: Int, right: Int, noise: Noise) -> Bool {
  0 <= left < top < right < samples.size
    and samples[left] < samples[top] - noise
    and samples[right] < samples[top] - noise
    and every at in left..right { samples[at] <= samples[top] }
}

pub spec fn is_top(samples: [Count], top: Int, noise: Noise) -> Bool {
  any left in 0..top {
    any right in top + 1..samples.size { is_hill(samples, left, top, right, noise) }
  }
}

// Finds each top that the signal rises to, and then falls from, by more than the noise. Of two that
// are too close to be split, only the taller counts.
pub fn find_apexes(samples: [Count], noise: Noise) -> List<Int> {
  claim are_spaced(result)
  claim every apex in result { 0 < apex < samples.size - 1 and is_top(samples, apex, noise) }

  // No top is lost.
  claim every top in find_tops(samples, noise) {
    result.has(top) or is_crowded_out(samples, top, find_tops(samples, noise))
  }

  tops = find_tops(samples, noise)
  var apexes = List<Int>()
  for index, top in tops {
    invariant every apex in apexes { tops[..index].has(apex) }
    invariant every done in tops[..index] {
      apexes.has(done) or is_crowded_out(samples, done, tops)
    }

    add_apex(edit apexes, samples, top)
  }

  apexes
}

// Another top that's at least as tall is too close to be split from this one.
spec fn is_crowded_out(samples: [Count], top: Int, tops: [Int]) -> Bool {
  0 <= top < samples.size and any other in tops {
    0 <= other < samples.size
      and 0 < (other - top).abs() < min_apex_gap
      and samples[other] >= samples[top]
  }
}

fn add_apex(edit apexes: List<Int>, samples: [Count], apex: Int) {
  last = apexes.last() else return apexes.push(apex)
  if apex - last >= min_apex_gap {
    apexes.push(apex)
  } else if samples[apex] > samples[last] {
    apexes[apexes.size - 1] = apex
  }
}

// The hills' tops, in order.
fn find_tops(samples: [Count], noise: Noise) -> List<Int> {
  claim every i in 0..result.size {
    every j in i + 1..result.size { result[i] < result[j] }
  }

  claim every top in result { 0 < top < samples.size - 1 and is_top(samples, top, noise) }

  // No hill is missed.
  claim every left in 0..samples.size {
    every top in 0..samples.size {
      every right in 0..samples.size {
        if is_hill(samples, left, top, right, noise) {
          any found in result { left < found < right }
        }
      }
    }
  }

  if samples.is_empty() { return [] }

  var tops = List<Int>(), is_rising = false
  var extreme = 0    // The highest sample of this rise, or the lowest of this fall.
  spec var turn = 0  // Where this rise or fall began.
  for at in 1..samples.size {
    invariant 0 <= turn <= extreme < at

    invariant if is_rising {
      samples[turn] < samples[extreme] - noise
        and (every i in turn..at { samples[i] <= samples[extreme] })
        and every i in extreme..at { samples[i] >= samples[extreme] - noise }
    } else {
      (turn == 0 or samples[extreme] < samples[turn] - noise)
        and (every i in turn..at { samples[i] >= samples[extreme] })
        and every i in extreme..at { samples[i] <= samples[extreme] + noise }
    }

    // A hill that hasn't ended yet has its top already, or is this rise.
    invariant every left in 0..at {
      every top in left + 1..at {
        if samples[left] < samples[top] - noise
            and (every i in left..at { samples[i] <= samples[top] }) {
          (any found in tops { left < found })
            or (is_rising and left < extreme and samples[extreme] == samples[top])
        }
      }
    }

    // Every hill that has ended has its top.
    invariant every left in 0..at {
      every top in 0..at {
        every right in 0..at {
          if is_hill(samples, left, top, right, noise) {
            any found in tops { left < found < right }
          }
        }
      }
    }

    climb = samples[at] - samples[extreme]
    onward = if is_rising { climb } else { -climb }
    if onward > 0 { extreme = at }
    if onward >= -noise { continue }

    if is_rising {
      top = middle_of_level(samples, extreme, at)
      tops.push(top)
    }

    is_rising = not is_rising
    spec turn = extreme
    extreme = at
  }

  tops
}

// The lowest sample between two apexes.
pub fn valley(samples: [Count], left: Int, right: Int) -> Int {
  require left + 1 < right
  claim left < result < right

  var lowest = left + 1
  for at in left + 2..right {
    if samples[at] < samples[lowest] { lowest = at }
  }

  middle_of_level(samples, lowest, right)
}

// The middle of the equal samples that begin at `first`, as on a saturated detector's flat top.
fn middle_of_level(samples: [Count], first: Int, limit: Int) -> Int {
  require first < limit
  claim first <= result < limit
  claim if 0 <= first and limit <= samples.size { samples[result] == samples[first] }

  var last = first
  while last + 1 < limit and samples[last + 1] == samples[first] { last += 1 }
  first + (last - first) / 2
}
