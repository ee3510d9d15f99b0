// Measures each peak of a trace, and lists them as they're stored.
import json { Json }
import sql { Row }
import ./integrate { Peak }
import ./retention { Ladder }
import ./signal { Count }

// The seconds from one sample to the next. The first sample is at the injection.
pub type Interval = F64 where retention.resolution <= it <= 3600.0

pub data Trace { samples: List<Count>, interval: Interval, ladder: Ladder }

// How a peak was set apart from its neighbors. A rider is `skim`, even if it has a drop too.
pub type Split = baseline | drop | skim
pub Split is Json, Row

pub data Measured {
  number: Int,   // From 1, in order of apex.
  parent: Int?,  // The number of the peak that it's skimmed off.
  split: Split,
  start: Int,
  apex: Int,
  end: Int,
  retention_time: F64,
  retention_index: F64,
  area: F64,  // In count-seconds.
  height: F64,
  tailing: F64,
}

pub Measured is Json { writes_null = true }

pub Measured is Row {
  start as "start_at"
  apex as "apex_at"
  end as "end_at"
}

// Lists the peaks and all of their riders, in order of apex.
pub fn measure_all(trace: Trace, peaks: [Peak]) -> List<Measured> {
  var listed = List<Measured>()
  for peak in peaks { add_family(edit listed, trace, peak, parent: none) }
  listed
}

fn add_family(edit listed: List<Measured>, trace: Trace, peak: Peak, parent: Int?) {
  on_front = peak.riders.partition_point(rider => rider.apex < peak.apex)
  number = listed.size + count_all(peak.riders[..on_front]) + 1
  for rider in peak.riders[..on_front] { add_family(edit listed, trace, rider, number) }
  listed.push(measure(trace, peak, number, parent))
  for rider in peak.riders[on_front..] { add_family(edit listed, trace, rider, number) }
}

// How many peaks there are, with their riders.
pub fn count_all(peaks: [Peak]) -> Int { peaks.sum(peak => 1 + count_all(peak.riders)) }

fn measure(trace: Trace, peak: Peak, number: Int, parent: Int?) -> Measured {
  claim result.start < result.apex < result.end
  claim result.start == peak.start and result.apex == peak.apex and result.end == peak.end

  heights = profile(trace.samples, peak)
  top = peak.apex - peak.start
  time = F64(peak.apex) * trace.interval
  Measured {
    number,
    parent,
    split: if parent is not none { :skim } else if peak.has_drop { :drop } else { :baseline },
    start: peak.start,
    apex: peak.apex,
    end: peak.end,
    retention_time: rounded(time),
    retention_index: rounded(trace.ladder.index_at(time)),
    // Each sample stands for one interval, so no area is lost between the two sides of a drop.
    area: rounded(heights.sum() * trace.interval),
    height: rounded(heights[top]),
    tailing: rounded(tailing_factor(heights, top)),
  }
}

// The peak's own height at each of its samples. Under a rider, it only reaches the tangent.
fn profile(samples: [Count], peak: Peak) -> List<F64> {
  var heights = List.filled_by(peak.end - peak.start + 1, offset => {
    peak.baseline.height(samples, peak.start + offset)
  })

  for rider in peak.riders {
    for at in rider.start..=rider.end {
      heights[at - peak.start] -= rider.baseline.height(samples, at)
    }
  }

  heights
}

// The USP tailing factor: the width at 5% of the height, over twice the front part of that width.
fn tailing_factor(heights: [F64], top: Int) -> F64 {
  front = distance_to_foot(heights, top, -1)
  back = distance_to_foot(heights, top, 1)
  (front + back) / (2.0 * front)
}

// How far it is from the top to 5% of its height, or to a drop if that comes first.
fn distance_to_foot(heights: [F64], top: Int, step: Int) -> F64 {
  foot = heights[top] / 20.0
  var at = top
  while heights.get(at + step) is some(next) {
    if next <= foot {
      return F64((at - top).abs()) + (heights[at] - foot) / (heights[at] - next)
    }

    at += step
  }

  F64((at - top).abs())
}

// To six places, so that `tailing > 1.8` doesn't find a peak for a float's last bit.
fn rounded(value: F64) -> F64 { (value * 1_000_000.0).round() / 1_000_000.0 }
