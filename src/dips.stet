// Bridges the dips that pull a signal below its baseline. The rest of the integration takes the
// lowest samples for baseline, so this comes first.
import ./signal { Count, Noise }

// A valley between peaks isn't a dip, and only straight baseline on both sides tells them apart.
const straight_seconds = 12.0

// A straight stretch says little about the baseline further away than this.
const near_seconds = 30.0

// Raises each dip to the baseline. The samples are `interval` seconds apart.
pub fn bridge(edit samples: List<Count>, noise: Noise, interval: F64) {
  // A position in the bridged trace is one in the trace that was uploaded.
  claim samples.size == (old samples).size

  half = signal.samples_in(straight_seconds, interval) / 2
  var trends = List<Trend>()
  for middle in half..=samples.size - half by half / 2 {
    if signal.spread(samples, middle - half, middle + half - 1) <= noise {
      // Its ends are left out, since a dip or a peak may have begun there.
      trends.push(Trend.around(samples, middle, 2 * half / 3, noise))
    }
  }

  if trends.is_empty() { return }

  // The injection's dip may come before the first straight stretch.
  trends.insert(0, Trend.level_at(samples, 0))
  trends.push(Trend.level_at(samples, samples.size - 1))

  near = half + signal.samples_in(near_seconds, interval)
  for index in 1..trends.size {
    (left, right) = (trends[index - 1], trends[index])
    for (at, level) in bridge_between(samples, left, right, noise, near, 3 * half) {
      samples[at] = level
    }
  }
}

// The line that a straight stretch follows. `doubt` is how far the noise may have thrown its slope.
data Trend { middle: Int, level: F64, slope: F64, doubt: F64 }

fn Trend.around(samples: [Count], middle: Int, half: Int, noise: Noise) -> Trend {
  before = F64(samples[middle - half..middle].sum()) / F64(half)
  after = F64(samples[middle..middle + half].sum()) / F64(half)
  slope = (after - before) / F64(half)

  // The two halves meet half a sample before `middle`.
  Trend { middle, level: (before + after + slope) / 2.0, slope, doubt: F64(noise) / F64(12 * half) }
}

fn Trend.level_at(samples: [Count], at: Int) -> Trend {
  Trend { middle: at, level: F64(samples[at]), slope: 0.0, doubt: 0.0 }
}

fn Trend.at(self, at: Int) -> F64 { @level + @slope * F64(at - @middle) }
fn Trend.at_most(self, at: Int) -> F64 { @at(at) + @doubt * F64((at - @middle).abs()) }

// Whether the samples from `from` to `to` keep to the line, as far as the trace has them.
fn Trend.holds(self, samples: [Count], from: Int, to: Int, noise: Noise) -> Bool {
  for at in max(from, 0)..=min(to, samples.size - 1) {
    if (F64(samples[at]) - @at(at)).abs() > F64(noise) { return false }
  }

  true
}

// The position and the new level of each sample that has sunk between two straight stretches. There
// are none unless that's a dip. A stretch is long if it goes on `outward` from its middle.
fn bridge_between(
  samples: [Count],
  left: Trend,
  right: Trend,
  noise: Noise,
  near: Int,
  outward: Int,
) -> List<(Int, Count)> {
  // In the noise, a low peak's flank or top is straight too. But it doesn't line up with the other
  // stretch, and it's either short or steep.
  mismatch =
    max((left.at(right.middle) - right.level).abs(), (right.at(left.middle) - left.level).abs())
  is_left_long = left.holds(samples, left.middle - outward, left.middle, noise)
  is_right_long = right.holds(samples, right.middle, right.middle + outward, noise)

  var raised = List<(Int, Count)>(), is_dip = false
  for at in left.middle + 1..right.middle {
    // The bridge runs under the noise, as a string does, so that a peak's foot isn't raised.
    level = (baseline_between(left, right, at) - F64(noise) / 4.0).round()
    sample = F64(samples[at])
    if sample >= level { continue }

    (nearer, is_long) = if at - left.middle < right.middle - at {
      (left, is_left_long)
    } else {
      (right, is_right_long)
    }

    if (at - nearer.middle).abs() > near { return [] }

    raised.push((at, level.to_int() else panic("it's between two samples")))
    depth = level - sample
    climb = (nearer.at(at) - nearer.level).abs()
    is_on_baseline = depth > mismatch or (is_long and depth > 2.0 * climb)
    if is_on_baseline and sample + F64(noise) < min(level, nearer.level) { is_dip = true }
  }

  if is_dip { raised } else { [] }
}

// The two trends go on until they meet, if that's under the line that joins them. Otherwise one may
// be on a peak, so this takes the lowest of the three.
fn baseline_between(left: Trend, right: Trend, at: Int) -> F64 {
  along = F64(at - left.middle) / F64(right.middle - left.middle)
  joined = left.level + (right.level - left.level) * along
  higher = max(left.at(at), right.at(at))
  if higher <= joined { higher } else { min(joined, min(left.at_most(at), right.at_most(at))) }
}
