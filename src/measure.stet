// Measures each peak of a trace, and lists them as they're stored.
import json { Json }
import sql { Row }
import ./integrate { Peak, are_apart_within, has_apex }
import ./retention { Ladder }
import ./signal { Count, height_above }

part proofs/measure

// The seconds from one sample to the next. The first sample is at the injection.
pub type Interval = F64 where retention.resolution <= it <= 3600.0

// `offset` samples of the uploaded trace come before these. A Peak's positions count from the first
// of these, and a row's from the first that was uploaded.
pub data Trace { samples: List<Count>, offset: Int = 0, interval: Interval, ladder: Ladder }

// When the sample at this position of the uploaded trace was taken, to six places.
pub fn time_of(position: Int, interval: Interval) -> F64 { rounded(F64(position) * interval) }

// How a peak was set apart from its neighbors. A rider is `skim`, even if it has a drop too.
pub type Split = baseline | drop | skim
pub Split is Json, Row

pub data Measured {
  number: Int,   // From 1, in order of apex.
  parent: Int?,  // The number of the peak that it's skimmed off.
  split: Split,
  start: Int,
  apex: Int,
  end: Int,
  retention_time: F64,
  retention_index: F64,
  area: F64,  // In count-seconds.
  height: F64,
  tailing: F64,
}

pub Measured is Json { writes_null = true }

pub Measured is Row {
  start as "start_at"
  apex as "apex_at"
  end as "end_at"
}

// The rules on where peaks lie, for the rows of `sample_count` samples that begin at `offset`.
pub spec fn are_sound(rows: [Measured], offset: Int, sample_count: Int) -> Bool {
  (every index, row in rows {
    row.number == index + 1
      and offset <= row.start < row.apex < row.end < offset + sample_count
      and (row.split == :skim) == (row.parent is not none)
      and (if row.parent is some(number) {
        1 <= number <= rows.size and rides_on(row, rows[number - 1])
      })
  }) and are_in_order(rows)
}

// It's inside its parent's range, and on one side of its apex.
spec fn rides_on(rider: Measured, parent: Measured) -> Bool {
  parent.start <= rider.start
    and rider.end <= parent.end
    and (rider.end < parent.apex or parent.apex < rider.start)
}

// Two peaks with the same parent, or with none, never share a sample.
spec fn are_in_order(rows: [Measured]) -> Bool {
  every i in 0..rows.size {
    every j in i + 1..rows.size {
      rows[i].apex < rows[j].apex
        and (rows[i].parent != rows[j].parent or rows[i].end < rows[j].start)
    }
  }
}

// Each row is that of a peak or a rider, and each of those has a row.
pub spec fn are_rows_of(rows: [Measured], peaks: [Peak], offset: Int, are_riders: Bool) -> Bool {
  opaque
  (every row in rows { is_row_of(row, peaks, offset, are_riders) }) and every at: Int {
    has_apex(peaks, at) == any row in rows { row.apex - offset == at }
  }
}

spec fn is_row_of(row: Measured, peaks: [Peak], offset: Int, are_riders: Bool) -> Bool {
  any peak in peaks {
    describes(row, peak, offset, are_riders) or is_row_of(row, peak.riders, offset, true)
  }
}

spec fn describes(row: Measured, peak: Peak, offset: Int, is_rider: Bool) -> Bool {
  row.start == offset + peak.start
    and row.apex == offset + peak.apex
    and row.end == offset + peak.end
    and (row.split == :skim) == is_rider
    and (row.split == :drop) == (peak.has_drop and not is_rider)
}

// Lists the peaks and all of their riders, in order of apex.
pub fn measure_all(trace: Trace, peaks: [Peak]) -> List<Measured> {
  proved require are_apart_within(peaks, 0, trace.samples.size - 1)
  claim are_sound(result, trace.offset, trace.samples.size)
  claim are_rows_of(result, peaks, trace.offset, false)
  claim result.size == total(peaks)

  var listed = List<Measured>()
  add_all(edit listed, trace, peaks, parent: none)
  listed
}

fn add_all(edit listed: List<Measured>, trace: Trace, peaks: [Peak], parent: Int?) {
  proved require are_apart(peaks) and is_outside(parent, listed.size, total(peaks))
  claim extends(old listed, listed, peaks, trace.offset, parent)

  spec before = listed
  for index, peak in peaks {
    // Each family's rows come after those of the last, as its samples do.
    invariant extends(before, listed, peaks[..index], trace.offset, parent)

    spec so_far = listed
    add_family(edit listed, trace, peak, parent)
    proof join_families(before, so_far, listed, peaks, index, trace.offset, parent)
  }
}

fn add_family(edit listed: List<Measured>, trace: Trace, peak: Peak, parent: Int?) {
  proved require is_outside(parent, listed.size, total([peak]))
  claim extends(old listed, listed, [peak], trace.offset, parent)

  on_front = peak.riders.partition_point(rider => rider.apex < peak.apex)
  (front, tail) = (peak.riders[..on_front], peak.riders[on_front..])
  number = listed.size + count_all(front) + 1
  spec before = listed
  add_all(edit listed, trace, front, number)
  spec with_front = listed
  row = measure(trace, peak, number, parent)
  listed.push(row)
  add_all(edit listed, trace, tail, number)
  proof join_riders(before, with_front, row, listed, peak, trace.offset, on_front)
}

// How many peaks there are, with their riders.
pub fn count_all(peaks: [Peak]) -> Int {
  claim result == total(peaks)

  peaks.sum(peak => 1 + count_all(peak.riders))
}

pub spec fn total(peaks: [Peak]) -> Int {
  claim result >= 0

  peaks.sum(peak => 1 + total(peak.riders))
}

fn measure(trace: Trace, peak: Peak, number: Int, parent: Int?) -> Measured {
  claim result.start < result.apex < result.end
  claim describes(result, peak, trace.offset, parent is not none)
  claim result.number == number and result.parent == parent
  claim any at in peak.start + 1..peak.end {
    (if parent is none { at == peak.apex } else { is_highest(trace.samples, peak, at) })
      and identical(result.height, rounded(profile(trace.samples, peak)[at - peak.start]))
  }

  heights = profile(trace.samples, peak)
  top = (if parent is none { peak.apex } else { highest_sample(trace.samples, peak) }) - peak.start
  apex = trace.offset + peak.apex
  Measured {
    number,
    parent,
    split: if parent is not none { :skim } else if peak.has_drop { :drop } else { :baseline },
    start: trace.offset + peak.start,
    apex,
    end: trace.offset + peak.end,
    retention_time: time_of(apex, trace.interval),
    retention_index: rounded(trace.ladder.index_at(F64(apex) * trace.interval)),
    // Each sample stands for one interval, so no area is lost between the two sides of a drop.
    area: rounded(heights.sum() * trace.interval),
    height: rounded(heights[top]),
    tailing: rounded(tailing_factor(heights, top)),
  }
}

// On a steep flank, a rider's apex isn't where it's furthest above its tangent.
fn highest_sample(samples: [Count], peak: Peak) -> Int {
  claim peak.start < result < peak.end and is_highest(samples, peak, result)

  var top = peak.apex, greatest = exact_height(samples, peak, top)
  for at in peak.start + 1..peak.end {
    invariant peak.start < top < peak.end and (top < at or top == peak.apex)
    invariant (greatest.scaled, greatest.per) == own_height(samples, peak, top)
    invariant every done in peak.start + 1..at { outranks(samples, peak, top, done) }

    height = exact_height(samples, peak, at)
    excess = height.scaled * greatest.per - greatest.scaled * height.per
    if excess > 0 or (excess == 0 and (at - peak.apex).abs() < (top - peak.apex).abs()) {
      (top, greatest) = (at, height)
    }
  }

  top
}

// A fraction, since floats would miss a tie under one of the peak's own riders.
data ExactHeight { scaled: i128, per: Int } where per > 0

fn exact_height(samples: [Count], peak: Peak, at: Int) -> ExactHeight {
  claim (result.scaled, result.per) == own_height(samples, peak, at)

  whole = i128(peak.baseline.scaled_height(samples, at))
  next = peak.riders.partition_point(rider => rider.end < at)
  if peak.riders.get(next) is some(rider) and rider.start <= at {
    per = rider.baseline.length()
    skimmed = i128(rider.baseline.scaled_height(samples, at))
    return ExactHeight { scaled: whole * per - skimmed * peak.baseline.length(), per }
  }

  ExactHeight { scaled: whole, per: 1 }
}

spec fn is_highest(samples: [Count], peak: Peak, top: Int) -> Bool {
  every at in peak.start + 1..peak.end { outranks(samples, peak, top, at) }
}

// The peak is no higher at `at`. If it's as high, `top` is nearer its apex, or as near and no
// later.
spec fn outranks(samples: [Count], peak: Peak, top: Int, at: Int) -> Bool {
  (height, per) = own_height(samples, peak, at)
  (top_height, top_per) = own_height(samples, peak, top)
  (distance, top_distance) = ((at - peak.apex).abs(), (top - peak.apex).abs())
  height * top_per <= top_height * per
    and if height * top_per == top_height * per {
      top_distance < distance or (top_distance == distance and top <= at)
    }
}

// How far a sample is above the peak's baseline, leaving out its riders, and times that baseline's
// length. It's a numerator and a denominator.
spec fn own_height(samples: [Count], peak: Peak, at: Int) -> (Int, Int) {
  whole = height_above(peak.baseline, samples, at)
  rider = peak.riders.first_where(rider => rider.start <= at <= rider.end) else return (whole, 1)
  (length, per) = (peak.baseline.to - peak.baseline.from, rider.baseline.to - rider.baseline.from)
  (whole * per - height_above(rider.baseline, samples, at) * length, per)
}

// The peak's own height at each of its samples. Under a rider, it only reaches the tangent.
fn profile(samples: [Count], peak: Peak) -> List<F64> {
  var heights = List.filled_by(peak.end - peak.start + 1, offset => {
    peak.baseline.height(samples, peak.start + offset)
  })

  for rider in peak.riders {
    for at in rider.start..=rider.end {
      heights[at - peak.start] -= rider.baseline.height(samples, at)
    }
  }

  heights
}

// The USP tailing factor: the width at 5% of the height, over twice the front part of that width.
fn tailing_factor(heights: [F64], top: Int) -> F64 {
  front = distance_to_foot(heights, top, -1)
  back = distance_to_foot(heights, top, 1)
  (front + back) / (2.0 * front)
}

// How far it is from the top to 5% of its height, or to a drop if that comes first.
fn distance_to_foot(heights: [F64], top: Int, step: Int) -> F64 {
  foot = heights[top] / 20.0
  var at = top
  while heights.get(at + step) is some(next) {
    if next <= foot {
      return F64((at - top).abs()) + (heights[at] - foot) / (heights[at] - next)
    }

    at += step
  }

  F64((at - top).abs())
}

// To six places, so that `tailing > 1.8` doesn't find a peak for a float's last bit.
fn rounded(value: F64) -> F64 { (value * 1_000_000.0).round() / 1_000_000.0 }
