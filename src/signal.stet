// Reads a detector's samples: how noisy they are, and where their apexes and valleys lie.

// These limits keep a level times a distance within an Int, so that comparisons are exact.
pub const max_samples = 1_000_000
pub type Count = Int where -1_000_000_000_000 <= it <= 1_000_000_000_000

// A rise or a fall of up to this many counts is noise.
pub type Noise = Int where 0 <= it <= 100_000_000_000_000

// A straight line through two samples.
pub data Line { from: Int, to: Int, from_level: Count, to_level: Count } where from < to

pub fn Line.through(samples: [Count], from: Int, to: Int) -> Line {
  Line { from, to, from_level: samples[from], to_level: samples[to] }
}

// Its ends are samples of this trace.
pub spec fn Line.joins(self, samples: [Count]) -> Bool {
  samples.get(@from) == some(@from_level) and samples.get(@to) == some(@to_level)
}

pub fn Line.length(self) -> Int { @to - @from }

// How far a sample is above the line, times the line's length, which makes it a whole number.
pub fn Line.scaled_height(self, samples: [Count], at: Int) -> Int {
  claim result == height_above(self, samples, at)

  (samples[at] - @from_level) * @length() - (@to_level - @from_level) * (at - @from)
}

// The same for claims, with the line's level written as a weighted mean of its ends.
pub spec fn height_above(line: Line, samples: [Count], at: Int) -> Int {
  level = samples.get(at) else return 0
  level * (line.to - line.from)
    - line.from_level * (line.to - at)
    - line.to_level * (at - line.from)
}

// How far a sample is above the line, in counts.
pub fn Line.height(self, samples: [Count], at: Int) -> F64 {
  F64(@scaled_height(samples, at)) / F64(@length())
}

// The corners of the lower convex hull, from `start` to `end`.
pub fn lower_hull(samples: [Count], start: Int, end: Int) -> List<Int> {
  widen_hull(samples, [start], start, end)
}

// The same, given the hull of some of those samples. Only its corners have to be looked at again.
pub fn widen_hull(samples: [Count], inner: [Int], start: Int, end: Int) -> List<Int> {
  var corners = List<Int>()
  for at in start..inner[0] { add_corner(edit corners, samples, at) }
  for at in inner { add_corner(edit corners, samples, at) }
  for at in inner[inner.size - 1] + 1..=end { add_corner(edit corners, samples, at) }
  corners
}

fn add_corner(edit corners: List<Int>, samples: [Count], at: Int) {
  while corners.last_items(2) is [before, last]
      and Line.through(samples, before, at).scaled_height(samples, last) >= 0 {
    _ = corners.pop()
  }

  corners.push(at)
}

// How many samples a limit in seconds comes to. Too few would show no shape, so it's 16 at least.
pub fn samples_in(seconds: F64, interval: F64) -> Int {
  max((seconds / interval).round().to_int() else panic("an interval is a microsecond at least"), 16)
}

// How wide a peak may be at half its height, in samples that are `interval` seconds apart.
pub fn max_width(interval: F64) -> Int { samples_in(180.0, interval) }

// What tells a trace's peaks from its baseline. A peak rises and falls by more than the `noise`,
// and is no more than `max_width` samples wide at half its height.
pub data Criteria { noise: Noise, max_width: Int }

pub fn Criteria.new(noise: Noise, interval: F64) -> Criteria {
  Criteria { noise, max_width: max_width(interval) }
}

// A shorter trace may have no quiet part to tell noise from peaks by, so it's taken to be clean.
const min_noisy_samples = 256

// A window this long fits in a quiet stretch of 30 seconds, with room to spare.
const window_seconds = 15.0

// In a longer window than this, a second of smoothing can't explain a leap in the spread.
const leap_seconds = 4.0

// Estimates the peak-to-peak noise from the quietest tenth of the trace. Smoothed noise only shows
// its size in a long window, but in a crowded run only a short one fits between the peaks. So the
// window starts short, and doubles for as long as it finds more noise.
pub fn estimate_noise(samples: [Count], interval: F64) -> Noise {
  if samples.size < min_noisy_samples { return 0 }

  fitting = (window_seconds / interval).to_int_clamped(8, samples.size / 4)
  var size = min(fitting, 32)
  shortest = Quiet(samples, size)
  var quiet = shortest
  while 2 * size <= max(fitting, 32) {
    size *= 2
    longer = Quiet(samples, size)

    // Rounding holds a small spread at about a count, and may add a count to a leap.
    if quiet.spread >= 2.0 and longer.spread < 1.25 * quiet.spread { break }

    is_leap = longer.spread > 2.0 * quiet.spread + 1.0
    if is_leap and (longer.is_lopsided or F64(size) * interval > leap_seconds) {
      return shortest.noise()
    }

    quiet = longer
  }

  quiet.noise()
}

// The quietest tenth of a trace's windows of one size. `spread` is the widest of theirs.
data Quiet { spread: F64, is_lopsided: Bool }

fn Quiet.new(samples: [Count], size: Int) -> Quiet {
  // A saturated detector shows no noise, but a trace that begins at its highest is just clean.
  highest = samples.max() else panic("it has windows")
  var windows = List<(F64, Int)>()
  for from in 0..=samples.size - size by size / 4 {
    is_at_highest = samples[from..from + size].all(sample => sample == highest)
    if is_at_highest and samples[0] < highest { continue }
    windows.push((F64(scaled_spread(samples, from, from + size - 1)) / F64(size - 1), from))
  }

  windows.sort_by(((width, _)) => width)
  windows.truncate(windows.size / 10 + 1)
  Quiet {
    spread: windows[windows.size - 1].0,
    is_lopsided: are_lopsided(windows.map(((_, from)) => samples[from..from + size])),
  }
}

// A quiet window spans about 3.3 standard deviations, and a million samples about 10. The extra
// count covers the detector's rounding.
fn Quiet.noise(self) -> Noise {
  4 * ((@spread.floor().to_int() else panic("it's within the samples' range")) + 1)
}

// Noise goes as far below its mean as above it, within a tenth of its range, and peaks don't.
fn are_lopsided(windows: [[Count]]) -> Bool {
  var above = 0.0, below = 0.0
  for window in windows {
    mean = F64(window.sum()) / F64(window.size)
    above += F64(window.max() else panic("it has samples")) - mean
    below += mean - F64(window.min() else panic("it has samples"))
  }

  (above - below).abs() > 0.1 * (above + below)
}

// No sample from `from` to `to` is off the line that joins those two by more than the noise, in
// whole counts.
pub spec fn is_straight(samples: [Count], from: Int, to: Int, noise: Int) -> Bool {
  0 <= from < to < samples.size and every at in from..to {
    off = samples[at] * (to - from) - samples[from] * (to - at) - samples[to] * (at - from)
    off.abs() < (noise + 1) * (to - from)
  }
}

// The range of the samples from `from` to `to`, apart from any steady drift.
pub fn spread(samples: [Count], from: Int, to: Int) -> Int {
  claim every noise: Noise {
    if result <= noise { is_straight(samples, from, to, noise) }
  }

  scaled_spread(samples, from, to) / (to - from)
}

// The same, times the distance from `from` to `to`, so that it isn't rounded.
fn scaled_spread(samples: [Count], from: Int, to: Int) -> Int {
  chord = Line.through(samples, from, to)
  var lowest = 0, highest = 0
  for at in chord.from..chord.to {
    invariant every done in from..at { lowest <= height_above(chord, samples, done) <= highest }

    height = chord.scaled_height(samples, at)
    lowest = min(lowest, height)
    highest = max(highest, height)
  }

  highest - lowest
}

// Two peaks each need a sample of their own between their apexes, one to end on and one to start
// on.
pub const min_apex_gap = 3

pub spec fn are_spaced(apexes: [Int]) -> Bool {
  every i in 0..apexes.size {
    every j in i + 1..apexes.size { apexes[i] + min_apex_gap <= apexes[j] }
  }
}

// The signal rises from `left` to `top`, and then falls to `right`, by more than the noise each
// way.
pub spec fn is_hill(samples: [Count], left: Int, top: Int, right: Int, noise: Noise) -> Bool {
  0 <= left < top < right < samples.size
    and samples[left] < samples[top] - noise
    and samples[right] < samples[top] - noise
    and every at in left..right { samples[at] <= samples[top] }
}

pub spec fn is_top(samples: [Count], top: Int, noise: Noise) -> Bool {
  any left in 0..top {
    any right in top + 1..samples.size { is_hill(samples, left, top, right, noise) }
  }
}

// Finds each top that the signal rises to, and then falls from, by more than the noise. Of two that
// are too close to be split, only the taller counts.
pub fn find_apexes(samples: [Count], noise: Noise) -> List<Int> {
  claim are_spaced(result)
  claim every apex in result { 0 < apex < samples.size - 1 and is_top(samples, apex, noise) }

  // No top is lost.
  claim every top in find_tops(samples, noise) {
    result.has(top) or is_crowded_out(samples, top, find_tops(samples, noise))
  }

  tops = find_tops(samples, noise)
  var apexes = List<Int>()
  for index, top in tops {
    invariant every apex in apexes { tops[..index].has(apex) }
    invariant every done in tops[..index] {
      apexes.has(done) or is_crowded_out(samples, done, tops)
    }

    add_apex(edit apexes, samples, top)
  }

  apexes
}

// Another top that's at least as tall is too close to be split from this one.
spec fn is_crowded_out(samples: [Count], top: Int, tops: [Int]) -> Bool {
  0 <= top < samples.size and any other in tops {
    0 <= other < samples.size
      and 0 < (other - top).abs() < min_apex_gap
      and samples[other] >= samples[top]
  }
}

fn add_apex(edit apexes: List<Int>, samples: [Count], apex: Int) {
  last = apexes.last() else return apexes.push(apex)
  if apex - last >= min_apex_gap {
    apexes.push(apex)
  } else if samples[apex] > samples[last] {
    apexes[apexes.size - 1] = apex
  }
}

// The hills' tops, in order.
fn find_tops(samples: [Count], noise: Noise) -> List<Int> {
  claim every i in 0..result.size {
    every j in i + 1..result.size { result[i] < result[j] }
  }

  claim every top in result { 0 < top < samples.size - 1 and is_top(samples, top, noise) }

  // No hill is missed.
  claim every left in 0..samples.size {
    every top in 0..samples.size {
      every right in 0..samples.size {
        if is_hill(samples, left, top, right, noise) {
          any found in result { left < found < right }
        }
      }
    }
  }

  if samples.is_empty() { return [] }

  var tops = List<Int>(), is_rising = false
  var extreme = 0    // The highest sample of this rise, or the lowest of this fall.
  spec var turn = 0  // Where this rise or fall began.
  for at in 1..samples.size {
    invariant 0 <= turn <= extreme < at

    invariant if is_rising {
      samples[turn] < samples[extreme] - noise
        and (every i in turn..at { samples[i] <= samples[extreme] })
        and every i in extreme..at { samples[i] >= samples[extreme] - noise }
    } else {
      (turn == 0 or samples[extreme] < samples[turn] - noise)
        and (every i in turn..at { samples[i] >= samples[extreme] })
        and every i in extreme..at { samples[i] <= samples[extreme] + noise }
    }

    // A hill that hasn't ended yet has its top already, or is this rise.
    invariant every left in 0..at {
      every top in left + 1..at {
        if samples[left] < samples[top] - noise
            and (every i in left..at { samples[i] <= samples[top] }) {
          (any found in tops { left < found })
            or (is_rising and left < extreme and samples[extreme] == samples[top])
        }
      }
    }

    // Every hill that has ended has its top.
    invariant every left in 0..at {
      every top in 0..at {
        every right in 0..at {
          if is_hill(samples, left, top, right, noise) {
            any found in tops { left < found < right }
          }
        }
      }
    }

    climb = samples[at] - samples[extreme]
    onward = if is_rising { climb } else { -climb }
    if onward > 0 { extreme = at }
    if onward >= -noise { continue }

    if is_rising {
      top = middle_of_level(samples, extreme, at)
      tops.push(top)
    }

    is_rising = not is_rising
    spec turn = extreme
    extreme = at
  }

  tops
}

// The lowest sample between two apexes.
pub fn valley(samples: [Count], left: Int, right: Int) -> Int {
  require left + 1 < right
  claim left < result < right

  var lowest = left + 1
  for at in left + 2..right {
    if samples[at] < samples[lowest] { lowest = at }
  }

  middle_of_level(samples, lowest, right)
}

// The middle of the equal samples that begin at `first`, as on a saturated detector's flat top.
fn middle_of_level(samples: [Count], first: Int, limit: Int) -> Int {
  require first < limit
  claim first <= result < limit
  claim if 0 <= first and limit <= samples.size { samples[result] == samples[first] }

  var last = first
  while last + 1 < limit and samples[last + 1] == samples[first] { last += 1 }
  first + (last - first) / 2
}
