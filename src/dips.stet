// Bridges the dips that pull a signal below its baseline. The rest of the integration takes the
// lowest samples for baseline, so this comes first.
import ./signal { Count, Noise }

// A valley between peaks isn't a dip, and only straight baseline on both sides tells them apart.
const straight_seconds = 12.0

// A straight stretch says little about the baseline further away than this.
const near_seconds = 30.0

// What one trace's dips are judged by. The lengths are in samples.
data Gauge {
  noise: Noise,
  half: Int,       // What a straight stretch has on each side of its middle.
  near: Int,       // How far from that middle a dip may be.
  max_width: Int,  // How wide a peak may be at half its height.
}

fn Gauge.new(noise: Noise, interval: F64) -> Gauge {
  half = signal.samples_in(straight_seconds, interval) / 2
  near = half + signal.samples_in(near_seconds, interval)
  Gauge { noise, half, near, max_width: signal.max_width(interval) }
}

// Raises each dip to the baseline. The samples are `interval` seconds apart.
pub fn bridge(edit samples: List<Count>, noise: Noise, interval: F64) {
  // A position in the bridged trace is one in the trace that was uploaded.
  claim samples.size == (old samples).size
  claim is_bridged(old samples, samples, max(noise, 1), interval)

  // Even a clean slope is up to a count off its line, since the samples are whole.
  gauge = Gauge(max(noise, 1), interval)
  var stretches = straight_stretches(samples, gauge)

  // A row of saturated tops looks like a baseline with dips in it. Only the row's two ends tell
  // them apart, and those are read with any real dips out of the way.
  var trial = copy samples
  bridge_along(edit trial, stretches, gauge)
  if saturation(trial, stretches, gauge) is some(level) {
    stretches.retain(stretch => stretch.level < F64(level))
  }

  bridge_along(edit samples, stretches, gauge)
}

// Bridges each dip that lies between two of these stretches.
fn bridge_along(edit samples: List<Count>, stretches: [Stretch], gauge: Gauge) {
  proved require every stretch in stretches { stretch.is_from(samples, gauge) }
  claim is_raised(old samples, samples, gauge)

  if stretches.is_empty() { return }

  // The injection's dip may come before the first straight stretch.
  var with_ends = copy stretches
  with_ends.insert(0, stretches[0].for_end(samples, 0, gauge.noise))
  with_ends.push(stretches[stretches.size - 1].for_end(samples, samples.size - 1, gauge.noise))

  spec uploaded = samples
  for index in 1..with_ends.size {
    invariant is_raised(uploaded, samples, gauge)

    (left, right) = (with_ends[index - 1], with_ends[index])
    raised = bridge_between(samples, left, right, gauge)
    prove left.is_from(uploaded, gauge) and right.is_from(uploaded, gauge)
    prove every item in raised { may_raise(uploaded, item.0, item.1, gauge) }
    for (at, level) in raised { samples[at] = level }
  }
}

// ## What a bridge may do

// This works out its own lengths, so that a slip in `Gauge.new` can't change the claim too.
pub spec fn is_bridged(uploaded: [Count], bridged: [Count], noise: Noise, interval: F64) -> Bool {
  half = signal.samples_in(straight_seconds, interval) / 2
  near = half + signal.samples_in(near_seconds, interval)
  is_raised(uploaded, bridged, Gauge { noise, half, near, max_width: signal.max_width(interval) })
}

spec fn is_raised(before: [Count], after: [Count], gauge: Gauge) -> Bool {
  after.size == before.size and every at in 0..after.size {
    after[at] == before[at] or may_raise(before, at, after[at], gauge)
  }
}

// A sample only goes up, only near a straight stretch, and no higher than some sample of one.
spec fn may_raise(samples: [Count], at: Int, level: Int, gauge: Gauge) -> Bool {
  0 <= at < samples.size
    and samples[at] < level
    and is_under_straight(samples, level, gauge)
    and any other in 0..samples.size {
      is_on_straight(samples, other, gauge) and (other - at).abs() <= gauge.near
    }
}

spec fn is_under_straight(samples: [Count], level: Int, gauge: Gauge) -> Bool {
  any at in 0..samples.size { is_on_straight(samples, at, gauge) and level <= samples[at] }
}

// The trace's first and last samples count as straight stretches.
spec fn is_on_straight(samples: [Count], at: Int, gauge: Gauge) -> Bool {
  at == 0 or at == samples.size - 1 or any middle in at - gauge.half + 1..at + gauge.half + 1 {
    signal.is_straight(samples, middle - gauge.half, middle + gauge.half - 1, gauge.noise)
  }
}

// ## Straight stretches

// A count, with room for rounding.
type Level = F64 where -2e12 <= it <= 2e12

// A part of the trace that runs straight, and the line that it follows. `doubt` is how far the
// noise may have thrown its slope, and `highest` is its highest sample.
type Stretch { middle: Int, level: Level, slope: F64, doubt: F64, highest: ProofOnly<Count> }
  claim @level <= F64(@highest) + 0.1

spec fn Stretch.is_from(self, samples: [Count], gauge: Gauge) -> Bool {
  0 <= @middle < samples.size
    and is_on_straight(samples, @middle, gauge)
    and is_under_straight(samples, @highest, gauge)
}

fn straight_stretches(samples: [Count], gauge: Gauge) -> List<Stretch> {
  claim every stretch in result { stretch.is_from(samples, gauge) }

  half = gauge.half
  var stretches = List<Stretch>()
  for middle in half..=samples.size - half by half / 2 {
    invariant every stretch in stretches { stretch.is_from(samples, gauge) }

    if signal.spread(samples, middle - half, middle + half - 1) <= gauge.noise {
      // Its ends are left out, since a dip or a peak may have begun there.
      stretches.push(Stretch.around(samples, middle, 2 * half / 3, gauge.noise))
    }
  }

  stretches
}

fn mean(samples: [Count]) -> Level {
  require samples.size > 0
  claim result <= F64(samples.max() else 0) + 0.01

  spec highest = samples.max() else 0
  prove every sample in samples { sample <= highest }
  total = samples.sum()
  prove total <= highest * samples.size
  F64(total) / F64(samples.size)
}

fn Stretch.around(samples: [Count], middle: Int, half: Int, noise: Noise) -> Stretch {
  claim result.middle == middle
  claim any at in middle - half..middle + half { samples.get(at) == some(result.highest) }

  (front, back) = (samples[middle - half..middle], samples[middle..middle + half])
  spec highest: Count = max(front.max() else 0, back.max() else 0)
  (before, after) = (mean(front), mean(back))
  prove before <= F64(highest) + 0.02 and after <= F64(highest) + 0.02
  slope = (after - before) / F64(half)
  prove if after <= before { slope <= 0.001 }
  prove if after > before { slope <= after - before + 0.001 }
  prove (before + after + slope) / 2.0 <= max(before, after) + 0.01

  // The two halves meet half a sample before `middle`.
  Stretch {
    middle,
    level: (before + after + slope) / 2.0,
    slope,
    doubt: F64(noise) / F64(12 * half),  // A twelfth of the noise is about one deviation.
    highest: proof_only(highest),
  }
}

// The trace's first or last sample as a stretch. It's level, unless it's on this stretch's line.
fn Stretch.for_end(self, samples: [Count], at: Int, noise: Noise) -> Stretch {
  is_on_line = (F64(samples[at]) - @at(at)).abs() <= 2.0 * F64(noise)  // The noise moves both.
  Stretch {
    middle: at,
    level: F64(samples[at]),
    slope: if is_on_line { @slope } else { 0.0 },
    doubt: if is_on_line { @doubt } else { 0.0 },
    highest: proof_only(samples[at]),
  }
}

fn Stretch.at(self, at: Int) -> F64 { @level + @slope * F64(at - @middle) }
fn Stretch.at_most(self, at: Int) -> F64 { @at(at) + @doubt * F64((at - @middle).abs()) }

// The line has the benefit of the doubt, since the noise moves it far in 3 minutes.
fn Stretch.stays_above(self, level: Int, from: Int, to: Int) -> Bool {
  F64(level) < min(@at_most(from), @at_most(to))
}

// Whether the signal keeps to the line for twice a stretch's usual length, as far as the trace
// goes. One half is on the side of `other`, which leaves three to look at on the far side.
fn Stretch.is_long(self, samples: [Count], other: Stretch, gauge: Gauge) -> Bool {
  end = @middle + (@middle - other.middle).sign() * 3 * gauge.half
  for at in max(min(@middle, end), 0)..=min(max(@middle, end), samples.size - 1) {
    if (F64(samples[at]) - @at(at)).abs() > F64(gauge.noise) { return false }
  }

  true
}

// How far this stretch's line is from the other's middle.
fn Stretch.miss(self, other: Stretch) -> F64 { (@at(other.middle) - other.level).abs() }

// How far above the true baseline this stretch may be, if `other` is the next. In the noise, a low
// peak's flank or top is straight too. But it doesn't line up with the other stretch, and it's
// either short, or climbs by the peak's height within a peak's width.
fn Stretch.uncertainty(self, samples: [Count], other: Stretch, gauge: Gauge) -> F64 {
  if not @is_long(samples, other, gauge) { return max(@miss(other), other.miss(self)) }

  climb = @slope.abs() * F64(gauge.max_width)
  min(@miss(other), climb)
}

// ## Saturated tops

// The level from which a stretch is the flat top of a saturated peak. That's the trace's highest,
// within the noise, unless the baseline itself is up there, as at the top of a gradient.
fn saturation(samples: [Count], stretches: [Stretch], gauge: Gauge) -> Int? {
  level = (try samples.max()) - gauge.noise
  first = try stretches.first_where(stretch => stretch.level >= F64(level))
  last = try stretches.last_where(stretch => stretch.level >= F64(level))
  is_peak = falls_like_peak(samples[..first.middle].reversed(), level, gauge)
    and falls_like_peak(samples[last.middle..], level, gauge)
  if is_peak { level } else { none }
}

// `outward` goes from a flat top to an end of the trace. Within half of the greatest width after
// it leaves `level`, a peak is halfway down, or has come to the valley before its neighbor.
fn falls_like_peak(outward: [Count], level: Int, gauge: Gauge) -> Bool {
  // Under a lower top than this, the noise hides how soon the signal is halfway down.
  end = outward[outward.size - 1]
  if level - end <= 8 * gauge.noise { return false }

  edge = outward.find_where(sample => sample < level) else panic("its end is lower")
  var lowest = level
  for sample in outward[edge..].first_items(gauge.max_width / 2) {
    if 2 * sample < level + end or sample > lowest + gauge.noise { return true }
    lowest = min(lowest, sample)
  }

  false
}

// ## One bridge

// The position and the new level of each sample that has sunk between two straight stretches. There
// are none unless that's a dip.
fn bridge_between(
  samples: [Count],
  left: Stretch,
  right: Stretch,
  gauge: Gauge,
) -> List<(Int, Count)> {
  claim every item in result { is_filled(samples, left, right, gauge, item.0, item.1) }

  left_uncertainty = left.uncertainty(samples, right, gauge)
  right_uncertainty = right.uncertainty(samples, left, gauge)

  var raised = List<(Int, Count)>(), is_dip = false
  for at in left.middle + 1..right.middle {
    (sample, level) = (samples[at], bridge_at(left, right, at, gauge.noise))
    if sample >= level { continue }

    (nearer, uncertainty) = if at - left.middle < right.middle - at {
      (left, left_uncertainty)
    } else {
      (right, right_uncertainty)
    }

    if (at - nearer.middle).abs() > gauge.near { return [] }

    raised.push((at, level))
    depth = baseline_between(left, right, at) - F64(sample)
    clears_noise = min(depth, nearer.at(at) - F64(sample)) > F64(gauge.noise)
    if depth > uncertainty and clears_noise and is_under_a_line(left, right, at, sample, gauge) {
      is_dip = true
    }
  }

  if is_dip { raised } else { [] }
}

// Whether one stretch's line stays above a sample for a peak's width outward. The line of a peak's
// straight flank goes below the valley, either there or within that width on the peak's other side.
fn is_under_a_line(left: Stretch, right: Stretch, at: Int, sample: Count, gauge: Gauge) -> Bool {
  left.stays_above(sample + gauge.noise, at, at - gauge.max_width)
    or right.stays_above(sample + gauge.noise, at, at + gauge.max_width)
}

spec fn is_filled(
  samples: [Count],
  left: Stretch,
  right: Stretch,
  gauge: Gauge,
  at: Int,
  level: Count,
) -> Bool {
  0 <= at < samples.size
    and samples[at] < level
    and level <= max(left.highest, right.highest)
    and ((at - left.middle).abs() <= gauge.near or (at - right.middle).abs() <= gauge.near)
}

// The bridge runs under the noise, as a string does, so that a peak's foot isn't raised.
fn bridge_at(left: Stretch, right: Stretch, at: Int, noise: Noise) -> Int {
  claim result <= max(left.highest, right.highest)

  level = baseline_between(left, right, at) - F64(noise) / 4.0
  level.round().to_int() else panic("no trace is long enough for a line to go that far")
}

// The two stretches go on until they meet, if that's under the line that joins them. Otherwise one
// may be on a peak, so this takes the lowest of the three.
fn baseline_between(left: Stretch, right: Stretch, at: Int) -> F64 {
  require left.middle < at < right.middle
  claim not (result > max(left.level, right.level) + 0.05)

  joined = interpolate(left.level, right.level, at - left.middle, right.middle - left.middle)
  higher = max(left.at(at), right.at(at))
  if higher <= joined { higher } else { min(joined, min(left.at_most(at), right.at_most(at))) }
}

fn interpolate(from: Level, to: Level, part: Int, whole: Int) -> F64 {
  require 0 < part < whole
  claim result <= max(from, to) + 0.05

  along = F64(part) / F64(whole)
  prove 0.0 <= along <= 1.0 + 1e-15
  prove if from <= to { from + (to - from) * along <= to + 0.04 }
  prove if from > to { from + (to - from) * along <= from + 0.04 }
  from + (to - from) * along
}
