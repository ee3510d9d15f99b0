// Tells peaks from swells of the baseline, such as a gradient, by their width at half height.
import ./feet { Fit, Top }
import ./signal { Count, Criteria, Line, Noise, are_spaced, height_above }

// The apexes that are those of peaks.
pub fn without_swells(samples: [Count], apexes: [Int], criteria: Criteria) -> List<Int> {
  proved require are_spaced(apexes)
  claim are_spaced(result)
  claim every apex in result { apexes.has(apex) }
  claim every apex in apexes { result.has(apex) or is_broad(samples, apex, criteria) }

  // A narrow peak on a level baseline is never lost.
  claim every apex in apexes {
    result.has(apex) or not is_narrow(samples, apex, criteria.max_width)
  }

  var kept = List<Int>()
  for index, apex in apexes {
    proof broad_is_not_narrow(samples, apex, criteria)
    if not is_swell(samples, apexes, index, criteria) { kept.push(apex) }
  }

  kept
}

// Measured from some line between two samples, the top is over `max_width` wide at half its height.
pub spec fn is_broad(samples: [Count], apex: Int, criteria: Criteria) -> Bool {
  any line: Line {
    any from in 0..apex + 1 {
      any to in apex..samples.size {
        to - from > criteria.max_width and stays_high(samples, line, apex, from, to, criteria.noise)
      }
    }
  }
}

spec fn stays_high(
  samples: [Count],
  line: Line,
  apex: Int,
  from: Int,
  to: Int,
  noise: Noise,
) -> Bool {
  line.joins(samples)
    and line.from <= from
    and to <= line.to
    and every at in from + 1..to { is_above_half(samples, line, apex, at, noise) }
}

// A sample is above the line, and by over half of the apex's height less a quarter of the noise.
spec fn is_above_half(samples: [Count], line: Line, apex: Int, at: Int, noise: Noise) -> Bool {
  height = height_above(line, samples, at)
  height > 0 and 4 * height > 2 * height_above(line, samples, apex) - noise * (line.to - line.from)
}

// The signal is at the trace's lowest level on both sides of the top, no more than `max_width`
// apart.
pub spec fn is_narrow(samples: [Count], apex: Int, max_width: Int) -> Bool {
  any left in 0..min(apex, samples.size) {
    any right in max(apex + 1, 0)..min(left + max_width + 1, samples.size) {
      every sample in samples { sample >= samples[left] and sample >= samples[right] }
    }
  }
}

// One of a narrow top's two lowest samples would lie where a broad one stays above its line.
proof fn broad_is_not_narrow(samples: [Count], apex: Int, criteria: Criteria) {
  claim not (is_broad(samples, apex, criteria) and is_narrow(samples, apex, criteria.max_width))
}

// Whether a top is too wide, even without the peaks that are fused with it or stand on it.
fn is_swell(samples: [Count], apexes: [Int], index: Int, criteria: Criteria) -> Bool {
  claim if result { is_broad(samples, apexes[index], criteria) }

  top = Top(samples, apexes, index)
  everything = Own { from: top.first, to: top.last, strings: [] }
  wide = too_wide_fit(top, samples, everything, criteria) else return false

  front = follow_flank(samples, apexes, index, -1, wide.height, criteria)
  back = follow_flank(samples, apexes, index, 1, wide.height, criteria)
  own = Own {
    from: front.valley else top.first,
    to: back.valley else top.last,
    strings: (front.strings + back.strings).sorted_by(string => string.from),
  }

  too_wide_fit(top, samples, own, criteria) is not none
}

// The part of the signal that counts toward a top's width: from `from` to `to`, and without what's
// above `strings`, which are in order.
data Own { from: Int, to: Int, strings: List<Line> }

// Whether that part is above `line` at this sample, by more than a scaled height.
fn Own.is_above(self, samples: [Count], line: Line, at: Int, scaled_height: Int) -> Bool {
  excess = line.scaled_height(samples, at) - scaled_height
  if excess <= 0 { return false }

  begun = @strings.partition_point(string => string.from <= at)
  string = @strings[..begun].last() else return true
  at > string.to or F64(excess) / F64(line.length()) > string.height(samples, at)
}

// The first of longer and longer strings over which the top is too wide, unless its feet are found
// before that.
fn too_wide_fit(top: Top, samples: [Count], own: Own, criteria: Criteria) -> Fit? {
  claim if result is not none { is_broad(samples, top.apex, criteria) }

  if own.to - own.from <= criteria.max_width { return none }

  var fit = top.first_fit(samples, criteria.noise), had_feet = false
  loop {
    if is_too_wide(top, samples, own, fit, criteria) { return fit }

    // A narrow peak on a sharp bend only has rough feet, but a broad top needs better evidence.
    allowed = if fit.reach <= criteria.max_width / 5 { 0.25 } else { 0.125 }
    has_feet = fit.slack(criteria.noise) <= allowed

    // One string may come close by chance, where it ends on a neighbor, so it takes two.
    if fit.is_snug(criteria.noise) or (has_feet and had_feet) { return none }
    had_feet = has_feet
    fit = top.next_fit(samples, fit)
  }
}

fn is_too_wide(top: Top, samples: [Count], own: Own, fit: Fit, criteria: Criteria) -> Bool {
  proved require fit.string.joins(samples) and fit.string.from <= top.apex < fit.string.to
  claim if result { is_broad(samples, top.apex, criteria) }

  // A quarter of the noise is taken off, so that the noise doesn't cross it early.
  line = fit.string
  height = line.scaled_height(samples, top.apex)
  half = Int(max(2 * i128(height) - i128(criteria.noise) * line.length(), 0) / 4)
  var from = top.apex, to = top.apex
  while from > own.from and own.is_above(samples, line, from, half) { from -= 1 }

  while to < own.to and own.is_above(samples, line, to, half) { to += 1 }

  prove stays_high(samples, line, top.apex, from, to, criteria.noise)

  // A small peak in a crowd of taller ones isn't to blame for their width.
  var taller = 0
  for at in from..to {
    if line.scaled_height(samples, at) > height { taller += 1 }
  }

  to - from > criteria.max_width and 5 * taller < 3 * (to - from)
}

// One side of a top. It ends at the `valley` before the nearest peak that's fused with it, if any.
// It goes on past peaks that only stand on it, as on a gradient, and `strings` are under those.
data Flank { valley: Int?, strings: List<Line> }

// The flank of a top of this height, on the side that `step` leads to.
fn follow_flank(
  samples: [Count],
  apexes: [Int],
  index: Int,
  step: Int,
  height: F64,
  criteria: Criteria,
) -> Flank {
  apex = apexes[index]
  var strings = List<Line>()
  var next = index, passed = 0  // How far from the apex the flank has been followed.
  while passed <= criteria.max_width {
    next += step
    other = apexes.get(next) else break
    if (other - apex).abs() < passed { continue }

    string = string_on_flank(samples, apexes, next, apex, height, criteria) else {
      valley = signal.valley(samples, min(apex, other), max(apex, other))
      return Flank { valley, strings }
    }

    strings.push(string)
    passed = max(apex - string.from, string.to - apex)
  }

  Flank { valley: none, strings }
}

// The string under a peak, or under the group that it begins, if that stands on the flank of the
// top at `host`. The signal then lies along the string for much of the way on both sides. In a
// fused group it only touches, at the valleys.
fn string_on_flank(
  samples: [Count],
  apexes: [Int],
  index: Int,
  host: Int,
  host_height: F64,
  criteria: Criteria,
) -> Line? {
  top = Top(samples, apexes, index)
  step = (host - top.apex).sign()
  inner = apexes[index + step]
  valley = signal.valley(samples, min(top.apex, inner), max(top.apex, inner))
  fall = samples[top.apex] - samples[valley]
  var half_width = 1
  while 2 * (samples[top.apex] - samples[top.apex + step * half_width]) < fall { half_width += 1 }

  // A clear peak has three widths to itself, and a shorter piece of any flank looks straight.
  distance = (host - top.apex).abs()
  room = min(6 * half_width, distance)

  // It allows for the noise, with a bridged dip just under that, or for the curve of a swell.
  tolerance =
    max(min(F64(criteria.noise) / 2.0, F64(fall) / 16.0), min(F64(fall), host_height) / 40.0)

  var corners: List<Int> = [top.apex], reach = half_width
  while reach < 2 * criteria.max_width {
    // A group needs a long string on its far side. On this side, one may run into the host's bend.
    toward = min(max(min(reach, room), reach / 3), distance)
    (before, after) = if step > 0 { (reach, toward) } else { (toward, reach) }
    (start, end) = (max(top.apex - before, top.first), min(top.apex + after, top.last))
    corners = signal.widen_hull(samples, corners, start, end)
    string = feet.edge_under(samples, corners, top.apex)
    front = share_along(samples, string, start, top.apex, room, tolerance)
    back = share_along(samples, string, top.apex, end, room, tolerance)
    (near, far) = if step > 0 { (back, front) } else { (front, back) }
    if near >= 0.3 and far >= 0.25 { return string }

    reach = feet.longer(reach)
  }

  none
}

// What share of the samples from `from` to `to` lie along a line, out of `room` at least.
fn share_along(samples: [Count], line: Line, from: Int, to: Int, room: Int, tolerance: F64) -> F64 {
  var count = -2  // Two may in any valley.
  for at in from..=to {
    if line.height(samples, at) <= tolerance { count += 1 }
  }

  F64(count) / F64(max(to - from, room))
}
