// Reads a detector's samples: how noisy they are, and where their apexes and valleys lie.

// These limits keep a level times a distance within an Int, so that comparisons are exact.
pub const max_samples = 1_000_000
pub type Count = Int where -1_000_000_000_000 <= it <= 1_000_000_000_000

// A rise or a fall of up to this many counts is noise.
pub type Noise = Int where 0 <= it <= 100_000_000_000_000

// A straight line through two samples.
pub data Line { from: Int, to: Int, from_level: Count, to_level: Count } where from < to

pub fn Line.through(samples: [Count], from: Int, to: Int) -> Line {
  Line { from, to, from_level: samples[from], to_level: samples[to] }
}

pub fn Line.length(self) -> Int { @to - @from }

// How far a sample is above the line, times the line's length, which makes it a whole number.
pub fn Line.scaled_height(self, samples: [Count], at: Int) -> Int {
  claim result == height_above(self, samples, at)

  (samples[at] - @from_level) * @length() - (@to_level - @from_level) * (at - @from)
}

// The same for claims, with the line's level written as a weighted mean of its ends.
pub spec fn height_above(line: Line, samples: [Count], at: Int) -> Int {
  level = samples.get(at) else return 0
  level * (line.to - line.from)
    - line.from_level * (line.to - at)
    - line.to_level * (at - line.from)
}

// How far a sample is above the line, in counts.
pub fn Line.height(self, samples: [Count], at: Int) -> F64 {
  F64(@scaled_height(samples, at)) / F64(@length())
}

// The corners of the lower convex hull, from `start` to `end`.
pub fn lower_hull(samples: [Count], start: Int, end: Int) -> List<Int> {
  widen_hull(samples, [start], start, end)
}

// The same, given the hull of some of those samples. Only its corners have to be looked at again.
pub fn widen_hull(samples: [Count], inner: [Int], start: Int, end: Int) -> List<Int> {
  var corners = List<Int>()
  for at in start..inner[0] { add_corner(edit corners, samples, at) }
  for at in inner { add_corner(edit corners, samples, at) }
  for at in inner[inner.size - 1] + 1..=end { add_corner(edit corners, samples, at) }
  corners
}

fn add_corner(edit corners: List<Int>, samples: [Count], at: Int) {
  while corners.last_items(2) is [before, last]
      and Line.through(samples, before, at).scaled_height(samples, last) >= 0 {
    _ = corners.pop()
  }

  corners.push(at)
}

// How many samples a limit in seconds comes to. Too few would show no shape, so it's 16 at least.
pub fn samples_in(seconds: F64, interval: F64) -> Int {
  max((seconds / interval).round().to_int() else panic("an interval is a microsecond at least"), 16)
}

const noise_window = 32
const min_noise_windows = 8

// Estimates the peak-to-peak noise from the quietest tenth of the trace. A short trace may have no
// quiet part to tell noise from peaks by, so it's taken to be clean.
pub fn estimate_noise(samples: [Count]) -> Noise {
  windows = samples.size / noise_window
  if windows < min_noise_windows { return 0 }

  spreads = List
    .filled_by(
      windows,
      window => spread(samples, window * noise_window, (window + 1) * noise_window - 1),
    )
    .sorted()

  // A quiet window spans about 3.3 standard deviations, and a million samples about 10. The extra
  // count covers the detector's rounding.
  4 * (spreads[windows / 10] + 1)
}

// The range of the samples from `from` to `to`, apart from any steady drift.
pub fn spread(samples: [Count], from: Int, to: Int) -> Int {
  chord = Line.through(samples, from, to)
  var lowest = 0, highest = 0
  for at in chord.from..chord.to {
    height = chord.scaled_height(samples, at)
    lowest = min(lowest, height)
    highest = max(highest, height)
  }

  (highest - lowest) / chord.length()
}

// Two peaks each need a sample of their own between their apexes, one to end on and one to start
// on.
pub const min_apex_gap = 3

pub spec fn are_spaced(apexes: [Int]) -> Bool {
  every i in 0..apexes.size {
    every j in i + 1..apexes.size { apexes[i] + min_apex_gap <= apexes[j] }
  }
}

// Finds each top that the signal rises to, and then falls from, by more than the noise. Of two that
// are too close to be split, only the taller counts.
pub fn find_apexes(samples: [Count], noise: Noise) -> List<Int> {
  claim are_spaced(result)
  claim every apex in result { 0 < apex < samples.size - 1 }

  var apexes = List<Int>(), is_rising = false
  var extreme = 0  // The highest sample of this rise, or the lowest of this fall.
  for at in 1..samples.size {
    invariant 0 <= extreme < at and (extreme > 0 or not is_rising)
    invariant every apex in apexes { 0 < apex < extreme }

    climb = samples[at] - samples[extreme]
    onward = if is_rising { climb } else { -climb }
    if onward > 0 { extreme = at }
    if onward >= -noise { continue }

    if is_rising {
      add_apex(edit apexes, samples, middle_of_level(samples, extreme, at))
    }

    is_rising = not is_rising
    extreme = at
  }

  apexes
}

fn add_apex(edit apexes: List<Int>, samples: [Count], apex: Int) {
  last = apexes.last() else return apexes.push(apex)
  if apex - last >= min_apex_gap {
    apexes.push(apex)
  } else if samples[apex] > samples[last] {
    apexes[apexes.size - 1] = apex
  }
}

// The lowest sample between two apexes.
pub fn valley(samples: [Count], left: Int, right: Int) -> Int {
  require left + 1 < right
  claim left < result < right

  var lowest = left + 1
  for at in left + 2..right {
    if samples[at] < samples[lowest] { lowest = at }
  }

  middle_of_level(samples, lowest, right)
}

// The middle of the equal samples that begin at `first`, as on a saturated detector's flat top.
fn middle_of_level(samples: [Count], first: Int, limit: Int) -> Int {
  require first < limit
  claim first <= result < limit

  var last = first
  while last + 1 < limit and samples[last + 1] == samples[first] { last += 1 }
  first + (last - first) / 2
}
