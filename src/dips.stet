// Bridges the dips that pull a signal below its baseline. The rest of the integration takes the
// lowest samples for baseline, so this comes first.
import ./signal { Count, Noise }

// A valley between peaks isn't a dip, and only straight baseline on both sides tells them apart.
const straight_seconds = 12.0

// A straight stretch says little about the baseline further away than this.
const near_seconds = 30.0

// Raises each dip to the baseline. The samples are `interval` seconds apart.
pub fn bridge(edit samples: List<Count>, noise: Noise, interval: F64) {
  // A position in the bridged trace is one in the trace that was uploaded.
  claim samples.size == (old samples).size
  claim is_bridged(old samples, samples, max(noise, 1), interval)

  // Even a clean slope is up to a count off its line, since the samples are whole.
  leeway = max(noise, 1)
  var trends = straight_stretches(samples, leeway, interval)

  // A row of saturated tops looks like a baseline with dips in it. Only the row's two ends tell
  // them apart, and those are read with any real dips out of the way.
  var trial = copy samples
  bridge_along(edit trial, trends, leeway, interval)
  if saturation(trial, trends, leeway, interval) is some(level) {
    trends.retain(trend => trend.level < F64(level))
  }

  bridge_along(edit samples, trends, leeway, interval)
}

// How many samples a straight stretch has on each side of its middle.
fn half_stretch(interval: F64) -> Int { signal.samples_in(straight_seconds, interval) / 2 }

fn straight_stretches(samples: [Count], noise: Noise, interval: F64) -> List<Trend> {
  claim every trend in result { trend.is_from(samples, noise, half_stretch(interval)) }

  half = half_stretch(interval)
  var trends = List<Trend>()
  for middle in half..=samples.size - half by half / 2 {
    invariant every trend in trends { trend.is_from(samples, noise, half) }

    if signal.spread(samples, middle - half, middle + half - 1) <= noise {
      // Its ends are left out, since a dip or a peak may have begun there.
      trends.push(Trend.around(samples, middle, 2 * half / 3, noise))
    }
  }

  trends
}

// Bridges each dip that lies between two of these stretches.
fn bridge_along(edit samples: List<Count>, stretches: [Trend], noise: Noise, interval: F64) {
  proved require every trend in stretches { trend.is_from(samples, noise, half_stretch(interval)) }
  claim is_bridged(old samples, samples, noise, interval)

  if stretches.is_empty() { return }

  // The injection's dip may come before the first straight stretch.
  var trends = copy stretches
  trends.insert(0, stretches[0].for_end(samples, 0, noise))
  trends.push(stretches[stretches.size - 1].for_end(samples, samples.size - 1, noise))

  spec uploaded = samples
  half = half_stretch(interval)
  near = half + signal.samples_in(near_seconds, interval)
  for index in 1..trends.size {
    invariant is_raised(uploaded, samples, noise, half, near)

    (left, right) = (trends[index - 1], trends[index])
    raised = bridge_between(samples, left, right, noise, near, 3 * half, signal.max_width(interval))
    prove left.is_from(uploaded, noise, half) and right.is_from(uploaded, noise, half)
    prove every item in raised { may_raise(uploaded, item.0, item.1, noise, half, near) }
    for (at, level) in raised { samples[at] = level }
  }
}

// The level from which a stretch is the flat top of a saturated peak. That's the trace's highest,
// within the noise, unless the baseline itself is up there, as at the top of a gradient.
fn saturation(samples: [Count], trends: [Trend], noise: Noise, interval: F64) -> Int? {
  level = (try samples.max()) - noise
  first = try trends.first_where(trend => trend.level >= F64(level))
  last = try trends.last_where(trend => trend.level >= F64(level))
  reach = signal.max_width(interval) / 2
  is_peak = falls_like_peak(samples[..first.middle].reversed(), level, noise, reach)
    and falls_like_peak(samples[last.middle..], level, noise, reach)
  if is_peak { level } else { none }
}

// `outward` goes from a flat top to an end of the trace. Within `reach` samples of leaving `level`,
// a peak is halfway down, or has come to the valley before its neighbor.
fn falls_like_peak(outward: [Count], level: Int, noise: Noise, reach: Int) -> Bool {
  // Under a lower top than this, the noise hides how soon the signal is halfway down.
  end = outward[outward.size - 1]
  if level - end <= 8 * noise { return false }

  edge = outward.find_where(sample => sample < level) else panic("its end is lower")
  var lowest = level
  for sample in outward[edge..].first_items(reach) {
    if 2 * sample < level + end or sample > lowest + noise { return true }
    lowest = min(lowest, sample)
  }

  false
}

// All that a bridge may do to a trace.
pub spec fn is_bridged(uploaded: [Count], bridged: [Count], noise: Noise, interval: F64) -> Bool {
  half = signal.samples_in(straight_seconds, interval) / 2
  is_raised(uploaded, bridged, noise, half, half + signal.samples_in(near_seconds, interval))
}

spec fn is_raised(before: [Count], after: [Count], noise: Noise, half: Int, near: Int) -> Bool {
  after.size == before.size and every at in 0..after.size {
    after[at] == before[at] or may_raise(before, at, after[at], noise, half, near)
  }
}

// A sample only goes up, only near a straight stretch, and no higher than some sample of one.
spec fn may_raise(
  samples: [Count],
  at: Int,
  level: Int,
  noise: Noise,
  half: Int,
  near: Int,
) -> Bool {
  0 <= at < samples.size
    and samples[at] < level
    and is_under_straight(samples, level, noise, half)
    and any other in 0..samples.size {
      is_on_straight(samples, other, noise, half) and (other - at).abs() <= near
    }
}

spec fn is_under_straight(samples: [Count], level: Int, noise: Noise, half: Int) -> Bool {
  any at in 0..samples.size {
    is_on_straight(samples, at, noise, half) and level <= samples[at]
  }
}

// The trace's first and last samples count as straight stretches.
spec fn is_on_straight(samples: [Count], at: Int, noise: Noise, half: Int) -> Bool {
  at == 0 or at == samples.size - 1 or any middle in at - half + 1..at + half + 1 {
    signal.is_straight(samples, middle - half, middle + half - 1, noise)
  }
}

// A count, with room for rounding.
type Level = F64 where -2e12 <= it <= 2e12

// The line that a straight stretch follows. `doubt` is how far the noise may have thrown its slope.
// `highest` is the stretch's highest sample.
type Trend { middle: Int, level: Level, slope: F64, doubt: F64, highest: ProofOnly<Count> }
  claim @level <= F64(@highest) + 0.1

spec fn Trend.is_from(self, samples: [Count], noise: Noise, half: Int) -> Bool {
  0 <= @middle < samples.size
    and is_on_straight(samples, @middle, noise, half)
    and is_under_straight(samples, @highest, noise, half)
}

fn mean(samples: [Count]) -> Level {
  require samples.size > 0
  claim result <= F64(samples.max() else 0) + 0.01

  spec highest = samples.max() else 0
  prove every sample in samples { sample <= highest }
  total = samples.sum()
  prove total <= highest * samples.size
  F64(total) / F64(samples.size)
}

fn Trend.around(samples: [Count], middle: Int, half: Int, noise: Noise) -> Trend {
  claim result.middle == middle
  claim any at in middle - half..middle + half { samples.get(at) == some(result.highest) }

  (front, back) = (samples[middle - half..middle], samples[middle..middle + half])
  spec highest: Count = max(front.max() else 0, back.max() else 0)
  (before, after) = (mean(front), mean(back))
  prove before <= F64(highest) + 0.02 and after <= F64(highest) + 0.02
  slope = (after - before) / F64(half)
  prove if after <= before { slope <= 0.001 }
  prove if after > before { slope <= after - before + 0.001 }
  prove (before + after + slope) / 2.0 <= max(before, after) + 0.01

  // The two halves meet half a sample before `middle`.
  Trend {
    middle,
    level: (before + after + slope) / 2.0,
    slope,
    doubt: F64(noise) / F64(12 * half),
    highest: proof_only(highest),
  }
}

// The trace's first or last sample as a stretch. It's level, unless it's on this stretch's line.
fn Trend.for_end(self, samples: [Count], at: Int, noise: Noise) -> Trend {
  is_on_line = (F64(samples[at]) - @at(at)).abs() <= 2.0 * F64(noise)  // The noise moves both.
  Trend {
    middle: at,
    level: F64(samples[at]),
    slope: if is_on_line { @slope } else { 0.0 },
    doubt: if is_on_line { @doubt } else { 0.0 },
    highest: proof_only(samples[at]),
  }
}

fn Trend.at(self, at: Int) -> F64 { @level + @slope * F64(at - @middle) }
fn Trend.at_most(self, at: Int) -> F64 { @at(at) + @doubt * F64((at - @middle).abs()) }

// The line has the benefit of the doubt, since the noise moves it far in 3 minutes.
fn Trend.stays_above(self, level: Int, from: Int, to: Int) -> Bool {
  F64(level) < min(@at_most(from), @at_most(to))
}

// Whether the samples from `from` to `to` keep to the line, as far as the trace has them.
fn Trend.holds(self, samples: [Count], from: Int, to: Int, noise: Noise) -> Bool {
  for at in max(from, 0)..=min(to, samples.size - 1) {
    if (F64(samples[at]) - @at(at)).abs() > F64(noise) { return false }
  }

  true
}

// The position and the new level of each sample that has sunk between two straight stretches. There
// are none unless that's a dip. A stretch is long if it goes on `outward` from its middle.
fn bridge_between(
  samples: [Count],
  left: Trend,
  right: Trend,
  noise: Noise,
  near: Int,
  outward: Int,
  max_width: Int,
) -> List<(Int, Count)> {
  claim every item in result { is_filled(samples, left, right, near, item.0, item.1) }

  // In the noise, a low peak's flank or top is straight too. But it doesn't line up with the other
  // stretch, and it's either short or steep.
  left_miss = (left.at(right.middle) - right.level).abs()
  right_miss = (right.at(left.middle) - left.level).abs()
  is_left_long = left.holds(samples, left.middle - outward, left.middle, noise)
  is_right_long = right.holds(samples, right.middle, right.middle + outward, noise)

  var raised = List<(Int, Count)>(), is_dip = false
  for at in left.middle + 1..right.middle {
    (sample, level) = (samples[at], bridge_at(left, right, at, noise))
    if sample >= level { continue }

    (nearer, is_long, miss) = if at - left.middle < right.middle - at {
      (left, is_left_long, left_miss)
    } else {
      (right, is_right_long, right_miss)
    }

    if (at - nearer.middle).abs() > near { return [] }

    raised.push((at, level))
    depth = baseline_between(left, right, at) - F64(sample)
    climb = nearer.slope.abs() * F64(max_width)
    is_on_baseline = depth > if is_long { min(miss, climb) } else { max(left_miss, right_miss) }
    is_deep = min(depth, nearer.at(at) - F64(sample)) > F64(noise)

    // The line of a peak's straight flank goes below the valley, either there or within the peak's
    // width on its other side.
    is_under_line = left.stays_above(sample + noise, at, at - max_width)
      or right.stays_above(sample + noise, at, at + max_width)
    if is_on_baseline and is_deep and is_under_line { is_dip = true }
  }

  if is_dip { raised } else { [] }
}

spec fn is_filled(
  samples: [Count],
  left: Trend,
  right: Trend,
  near: Int,
  at: Int,
  level: Count,
) -> Bool {
  0 <= at < samples.size
    and samples[at] < level
    and level <= max(left.highest, right.highest)
    and ((at - left.middle).abs() <= near or (at - right.middle).abs() <= near)
}

// The bridge runs under the noise, as a string does, so that a peak's foot isn't raised.
fn bridge_at(left: Trend, right: Trend, at: Int, noise: Noise) -> Int {
  claim result <= max(left.highest, right.highest)

  level = baseline_between(left, right, at) - F64(noise) / 4.0
  level.round().to_int() else panic("no trace is long enough for a trend to go that far")
}

// The two trends go on until they meet, if that's under the line that joins them. Otherwise one may
// be on a peak, so this takes the lowest of the three.
fn baseline_between(left: Trend, right: Trend, at: Int) -> F64 {
  require left.middle < at < right.middle
  claim not (result > max(left.level, right.level) + 0.05)

  joined = interpolate(left.level, right.level, at - left.middle, right.middle - left.middle)
  higher = max(left.at(at), right.at(at))
  if higher <= joined { higher } else { min(joined, min(left.at_most(at), right.at_most(at))) }
}

fn interpolate(from: Level, to: Level, part: Int, whole: Int) -> F64 {
  require 0 < part < whole
  claim result <= max(from, to) + 0.05

  along = F64(part) / F64(whole)
  prove 0.0 <= along <= 1.0 + 1e-15
  prove if from <= to { from + (to - from) * along <= to + 0.04 }
  prove if from > to { from + (to - from) * along <= from + 0.04 }
  from + (to - from) * along
}
