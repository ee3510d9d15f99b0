// Splits a trace into peaks. The riders on a peak's tail or front are split in the same way as the
// whole trace, with the tangent under them as their baseline. So they may be fused with each other.
import ./baseline { Cluster, Region }
import ./signal { Count, Criteria, Line, height_above }
import ./skim { SkimRatio, is_below }
import ./swells

part proofs/integrate

pub data Method { criteria: Criteria, skim_ratio: SkimRatio }

// A peak has the samples from `start` to `end`, both included. `riders` are skimmed off it.
pub type Peak {
  pub readonly start: Int,
  pub readonly apex: Int,
  pub readonly end: Int,
  pub readonly baseline: Line,
  pub readonly has_drop: Bool,
  pub readonly riders: List<Peak>,
}
  claim @start < @apex < @end
  claim @baseline.from <= @start and @end <= @baseline.to
  claim are_apart_within(@riders, @start, @end)
  // No skim cuts off its parent's top.
  claim every rider in @riders { rider.end < @apex or @apex < rider.start }

// The peaks are in order from `start` to `end`, and no two of them share a sample.
pub spec fn are_apart_within(peaks: [Peak], start: Int, end: Int) -> Bool {
  (every peak in peaks { start <= peak.start and peak.end <= end }) and every i in 0..peaks.size {
    every j in i + 1..peaks.size { peaks[i].end < peaks[j].start }
  }
}

// Returns the peaks that stand on the trace's own baseline. The rest are their riders.
pub fn find_peaks(samples: [Count], method: Method) -> List<Peak> {
  claim are_apart_within(result, 0, samples.size - 1)
  claim follow_ratio(result, samples, method)
  claim have_apexes(result, kept_apexes(samples, method))

  apexes = kept_apexes(samples, method)
  if apexes.is_empty() { return [] }

  whole = Region(0, samples.size - 1, apexes)
  touches = baseline.touches_of_trace(samples, whole, method.criteria)
  split_region(samples, whole, touches, method)
}

// The tops of the trace that become peaks.
pub fn kept_apexes(samples: [Count], method: Method) -> List<Int> {
  claim signal.are_spaced(result)
  claim every apex in result { signal.is_top(samples, apex, method.criteria.noise) }
  claim every apex in signal.find_apexes(samples, method.criteria.noise) {
    result.has(apex) or swells.is_broad(samples, apex, method.criteria)
  }

  tops = signal.find_apexes(samples, method.criteria.noise)
  swells.without_swells(samples, tops, method.criteria)
}

// One of these peaks, or of their riders at any depth, has its apex here. No two can share one.
pub spec fn has_apex(peaks: [Peak], at: Int) -> Bool {
  any peak in peaks { peak.apex == at or has_apex(peak.riders, at) }
}

// No apex is lost, and none is made up.
pub spec fn have_apexes(peaks: [Peak], apexes: [Int]) -> Bool {
  opaque
  every at: Int { has_apex(peaks, at) == apexes.has(at) }
}

fn split_region(samples: [Count], region: Region, touches: [Bool], method: Method) -> List<Peak> {
  claim are_apart_within(result, region.start, region.end)
  claim every peak in result { region.apexes.has(peak.apex) }
  claim follow_ratio(result, samples, method)
  claim have_apexes(result, region.apexes)
  claim stand_within(result, region.start, region.end)

  clusters = baseline.clusters(samples, region, touches)
  var peaks = List<Peak>()
  for index, cluster in clusters {
    invariant are_apart_within(
      peaks,
      region.start,
      if index == 0 { region.start } else { clusters[index - 1].region.end },
    )
    invariant every peak in peaks { region.apexes.has(peak.apex) }
    invariant follow_ratio(peaks, samples, method)
    invariant have_apexes(peaks, clusters[..index].flat_map(done => done.region.apexes))
    invariant stand_within(
      peaks,
      region.start,
      if index == 0 { region.start } else { clusters[index - 1].baseline.to },
    )

    // allow(may-not-terminate): each skim leaves out its parent's apex, so there are fewer each time.
    fused = split_cluster(samples, cluster, method)
    prove index == 0 or clusters[index - 1].region.end < cluster.region.start
    proof join_apart(peaks, fused, region.start, cluster.region.start, cluster.region.end)
    proof join_unfused(peaks, fused, samples, method)
    proof join_apexes(
      peaks,
      clusters[..index].flat_map(done => done.region.apexes),
      fused,
      cluster.region.apexes,
    )
    peaks.append(fused)
  }

  peaks
}

// Returns the peaks that drops split a cluster into. Every skim and every drop is made here.
fn split_cluster(samples: [Count], cluster: Cluster, method: Method) -> List<Peak> {
  proved require cluster.baseline.joins(samples)
  proved require cluster.baseline.from <= cluster.region.start
    and cluster.region.end <= cluster.baseline.to
  claim are_apart_within(result, cluster.region.start, cluster.region.end)
  claim every peak in result { cluster.region.apexes.has(peak.apex) }
  claim have_apexes(result, cluster.region.apexes)
  claim every peak in result { peak.baseline == cluster.baseline }
  claim follow_ratio(result, samples, method)

  apexes = cluster.region.apexes
  heights = apexes.map(apex => cluster.baseline.scaled_height(samples, apex))
  valleys = List.filled_by(
    apexes.size - 1,
    index => signal.valley(samples, apexes[index], apexes[index + 1]),
  )
  valley_heights = valleys.map(valley => cluster.baseline.scaled_height(samples, valley))
  families = skim.families(heights, valley_heights, method.skim_ratio)

  var peaks = List<Peak>(), start = cluster.region.start
  for index, family in families {
    invariant peaks.size == index
    invariant index == families.size
      or cluster.region.start <= start < apexes[families[index].first]
    invariant are_apart_within(peaks, cluster.region.start, start - 1)
      and start <= cluster.region.end + 1
    invariant every i in 0..index { peaks[i].apex == apexes[families[i].parent] }
    invariant every peak in peaks {
      peak.baseline == cluster.baseline
        and peak.has_drop == (families.size > 1)
        and skims_by_ratio(peak, samples, method)
    }

    invariant have_apexes(
      peaks,
      apexes[..if index == 0 { 0 } else { families[index - 1].last + 1 }],
    )
    invariant index == 0 or peaks[index - 1].end + 1 == start
    invariant every i in 1..index { is_drop(peaks[i - 1], peaks[i], samples, method) }

    // The valley's sample goes to the peak before the drop, unless the next needs it to start on.
    end = if apexes.get(family.last + 1) is some(next) {
      min(valleys[family.last], next - 2)
    } else {
      cluster.region.end
    }

    apex = apexes[family.parent]
    prove every i in family.first..family.last + 1 {
      i == family.parent or is_small(apexes[i], apex, samples, cluster.baseline, method)
    }

    var riders = List<Peak>()
    if family.first < family.parent {
      front = Region(start, valleys[family.parent - 1], apexes[family.first..family.parent])
      riders.append(skim_off(samples, front, method))
    }

    prove have_apexes(riders, apexes[family.first..family.parent])
    if family.parent < family.last {
      tail = Region(valleys[family.parent], end, apexes[family.parent + 1..family.last + 1])
      on_tail = skim_off(samples, tail, method)
      proof join_unfused(riders, on_tail, samples, method)
      proof join_apexes(riders, apexes[family.first..family.parent], on_tail, tail.apexes)
      riders.append(on_tail)
    }

    prove follow_ratio(riders, samples, method)

    prove every rider in riders {
      is_small(rider.apex, apex, samples, cluster.baseline, method)
    }

    prove index == 0 or are_alike(peaks[index - 1].apex, apex, samples, cluster.baseline, method)

    peak = Peak {
      start,
      apex,
      end,
      baseline: cluster.baseline,
      has_drop: families.size > 1,
      riders,
    }

    proof add_apexes(peaks, peak, apexes, family)
    peaks.push(peak)
    start = end + 1
  }

  peaks
}

// The rule for every fused pair, among these peaks and all of their riders. Neighbors are fused if
// they share a baseline. Otherwise the signal comes down to each one's baseline between them.
pub spec fn follow_ratio(peaks: [Peak], samples: [Count], method: Method) -> Bool {
  opaque
  (every peak in peaks { skims_by_ratio(peak, samples, method) })
    and (every i in 1..peaks.size {
      is_drop(peaks[i - 1], peaks[i], samples, method)
        or peaks[i - 1].baseline.to <= peaks[i].baseline.from
    })
    and every i in 0..peaks.size {
      peaks[i].has_drop == (are_fused(peaks, i - 1, i) or are_fused(peaks, i, i + 1))
    }
}

// Each rider's apex is below the fraction of its parent's.
spec fn skims_by_ratio(peak: Peak, samples: [Count], method: Method) -> Bool {
  peak.baseline.joins(samples)
    and (every rider in peak.riders {
      is_small(rider.apex, peak.apex, samples, peak.baseline, method)
    })
    and follow_ratio(peak.riders, samples, method)
}

// One peak begins where the other ends, and neither is below the fraction of the other.
spec fn is_drop(left: Peak, right: Peak, samples: [Count], method: Method) -> Bool {
  left.baseline == right.baseline
    and left.end + 1 == right.start
    and are_alike(left.apex, right.apex, samples, left.baseline, method)
}

spec fn are_fused(peaks: [Peak], left: Int, right: Int) -> Bool {
  0 <= left < right < peaks.size and peaks[left].baseline == peaks[right].baseline
}

spec fn stand_within(peaks: [Peak], start: Int, end: Int) -> Bool {
  every peak in peaks { start <= peak.baseline.from and peak.baseline.to <= end }
}

// Both apexes are measured from `line`, the baseline that they share.
spec fn is_small(apex: Int, other: Int, samples: [Count], line: Line, method: Method) -> Bool {
  is_below(height_above(line, samples, apex), method.skim_ratio, height_above(line, samples, other))
}

spec fn are_alike(left: Int, right: Int, samples: [Count], line: Line, method: Method) -> Bool {
  not is_small(left, right, samples, line, method)
    and not is_small(right, left, samples, line, method)
}

fn skim_off(samples: [Count], slope: Region, method: Method) -> List<Peak> {
  claim are_apart_within(result, slope.start, slope.end)
  claim every peak in result { slope.apexes.has(peak.apex) }
  claim follow_ratio(result, samples, method)
  claim have_apexes(result, slope.apexes)
  claim stand_within(result, slope.start, slope.end)

  touches =
    baseline.touches_of_string(samples, slope.start, slope.end, slope.apexes, method.criteria.noise)
  split_region(samples, slope, touches, method)
}
