// Looks for each top's feet, by pulling longer and longer strings tight under it. A string that's
// long enough lies along the signal on both sides, whatever the baseline's slope.
import ./signal { Count, Line, Noise, are_spaced }

// How wide a peak may be at half its height, in samples that are `interval` seconds apart.
pub fn max_width(interval: F64) -> Int { signal.samples_in(180.0, interval) }

// An apex, and the first and last samples that a string under it may reach. A group of peaks can be
// taken as one top, which goes on to `last_apex`.
pub data Top { apex: Int, last_apex: Int, first: Int, last: Int }

// A string may go three times as far as this many other apexes, which keeps the search linear.
const look_past = 16

pub fn Top.new(samples: [Count], apexes: [Int], index: Int) -> Top {
  apex = apexes[index]
  before = apexes.get(index - look_past) else 0
  after = apexes.get(index + look_past) else samples.size - 1
  Top {
    apex,
    last_apex: apex,
    first: max(apex - 3 * (apex - before), 0),
    last: min(apex + 3 * (after - apex), samples.size - 1),
  }
}

pub fn Top.through(self, later: Top) -> Top {
  Top { ..self, last_apex: later.last_apex, last: later.last }
}

// The apexes that are those of peaks, and not of swells in the baseline such as a gradient.
pub fn without_swells(samples: [Count], apexes: [Int], noise: Noise, max_width: Int) -> List<Int> {
  proved require are_spaced(apexes)
  claim are_spaced(result)
  claim every apex in result { apexes.has(apex) }

  var kept = List<Int>()
  for index, apex in apexes {
    if not is_swell(samples, apexes, index, noise, max_width) { kept.push(apex) }
  }

  kept
}

// Whether a top is too wide, even without the peaks that are fused with it.
fn is_swell(samples: [Count], apexes: [Int], index: Int, noise: Noise, max_width: Int) -> Bool {
  top = Top(samples, apexes, index)
  wide = top.too_wide_fit(samples, top.first, top.last, noise, max_width) else return false
  from = own_end(samples, apexes, index, -1, wide.height, noise, max_width) else top.first
  to = own_end(samples, apexes, index, 1, wide.height, noise, max_width) else top.last
  top.too_wide_fit(samples, from, to, noise, max_width) is not none
}

// The first of longer and longer strings over which the top is too wide, unless its feet are found
// before that. Only the samples from `from` to `to` count toward its width.
fn Top.too_wide_fit(
  self,
  samples: [Count],
  from: Int,
  to: Int,
  noise: Noise,
  max_width: Int,
) -> Fit? {
  if to - from <= max_width { return none }

  var fit = @first_fit(samples, noise), had_feet = false
  loop {
    (left, right) = @half_height_span(samples, fit, noise)
    if fit.is_too_wide(samples, max(left, from), min(right, to), max_width) { return fit }

    // A narrow peak on a sharp bend only has rough feet, but a broad top needs better evidence.
    has_feet = fit.slack(noise) <= if fit.reach <= max_width / 5 { 0.25 } else { 0.125 }

    // One string may come close by chance, where it ends on a neighbor, so it takes two.
    if fit.is_snug(noise) or (has_feet and had_feet) { return none }
    had_feet = has_feet
    fit = @next_fit(samples, fit)
  }
}

fn Top.half_height_span(self, samples: [Count], fit: Fit, noise: Noise) -> (Int, Int) {
  half = fit.height / 2.0 - F64(noise) / 4.0  // So that the noise doesn't cross it early.
  var from = @apex, to = @apex
  while fit.string.height(samples, from) > half { from -= 1 }
  while fit.string.height(samples, to) > half { to += 1 }
  (from, to)
}

fn Fit.is_too_wide(self, samples: [Count], from: Int, to: Int, max_width: Int) -> Bool {
  // A small peak in a crowd of taller ones isn't to blame for their width.
  var taller = 0
  for at in from..to {
    if @string.height(samples, at) > @height { taller += 1 }
  }

  to - from > max_width and 5 * taller < 3 * (to - from)
}

// The valley between a top of this height and the nearest peak that's fused with it, on the side
// that `step` leads to. Peaks that only stand on its flank, as on a gradient, are passed over.
fn own_end(
  samples: [Count],
  apexes: [Int],
  index: Int,
  step: Int,
  height: F64,
  noise: Noise,
  max_width: Int,
) -> Int? {
  apex = apexes[index]
  var next = index, passed = 0  // How far from the apex the flank has been followed.
  while passed <= max_width {
    next += step
    other = try apexes.get(next)
    if (other - apex).abs() < passed { continue }

    string = string_on_flank(samples, apexes, next, apex, height, noise, max_width)
      else return signal.valley(samples, min(apex, other), max(apex, other))
    passed = max(apex - string.from, string.to - apex)
  }

  none
}

// The string under a peak, or under the group that it begins, if that stands on the flank of the
// top at `host`. The signal then lies along the string for a quarter of the way on both sides. In a
// fused group it only touches, at the valleys.
fn string_on_flank(
  samples: [Count],
  apexes: [Int],
  index: Int,
  host: Int,
  host_height: F64,
  noise: Noise,
  max_width: Int,
) -> Line? {
  top = Top(samples, apexes, index)
  step = (host - top.apex).sign()
  inner = apexes[index + step]
  valley = signal.valley(samples, min(top.apex, inner), max(top.apex, inner))
  fall = samples[top.apex] - samples[valley]
  var half_width = 1
  while 2 * (samples[top.apex] - samples[top.apex + step * half_width]) < fall { half_width += 1 }

  // A clear peak has three widths to itself, and a shorter piece of any flank looks straight.
  distance = (host - top.apex).abs()
  room = min(6 * half_width, distance)
  tolerance =
    max(min(F64(noise) / 3.0 + 1.0, F64(fall) / 16.0), min(F64(fall), host_height) / 50.0)

  var corners: List<Int> = [top.apex], reach = half_width
  while reach < 2 * max_width {
    // A group needs a long string on its far side. On this side, one may run into the host's bend.
    toward = min(max(min(reach, room), reach / 3), distance)
    (before, after) = if step > 0 { (reach, toward) } else { (toward, reach) }
    (start, end) = (max(top.apex - before, top.first), min(top.apex + after, top.last))
    corners = signal.widen_hull(samples, corners, start, end)
    string = edge_under(samples, corners, top.apex)
    if 4 * count_along(samples, string, start, top.apex, tolerance) >= max(top.apex - start, room)
        and 4 * count_along(samples, string, top.apex, end, tolerance) >= max(end - top.apex, room) {
      return string
    }

    reach = longer(reach)
  }

  none
}

// How many of the samples from `from` to `to` lie along a line, besides the two that may in any
// valley.
fn count_along(samples: [Count], line: Line, from: Int, to: Int, tolerance: F64) -> Int {
  var count = -2
  for at in from..=to {
    if line.height(samples, at) <= tolerance { count += 1 }
  }

  count
}

// How many samples a peak may extend to either side. That's to the first string that fits, or on a
// baseline that bends, the one that comes closest.
pub fn Top.reach(self, samples: [Count], noise: Noise, max_width: Int) -> Int {
  var fit = @first_fit(samples, noise), best_reach = fit.reach, best_slack = fit.slack(noise)
  var has_landed = false
  while not fit.is_snug(noise) {
    // Beside a taller neighbor no string comes close, but a peak always reaches its valleys.
    if not has_landed and fit.inner_gap <= fit.height / 64.0 {
      has_landed = true
      best_reach = fit.reach
    }

    // Past the horizon, only a tail that keeps dying away is followed, or a peak on a bend would
    // take the whole gradient for its shoulder. It's further off until some string has come close,
    // since broad peaks that are fused need a long one.
    horizon = if best_slack <= 0.0625 { max_width } else { 2 * max_width }
    if longer(fit.reach) > max(horizon, 2 * best_reach) { return best_reach }

    fit = @next_fit(samples, fit)
    if fit.slack(noise) < 0.8 * best_slack {
      best_reach = fit.reach
      best_slack = fit.slack(noise)
    }
  }

  fit.reach
}

// How far the signal is above the straight part of a string that's under the apex, in counts. Each
// gap is the closest that the signal comes, on the side where that's further.
data Fit {
  reach: Int,
  corners: List<Int>,
  string: Line,
  height: F64,     // At the apex, or at the taller of a group's two ends.
  inner_gap: F64,  // Within three quarters of the reach. A shoulder or a tail keeps this open.
  outer_gap: F64,  // Just past the reach. A neighbor keeps this open, if the string is in a valley.
}

// The signal falls by more than the noise on both sides within this first reach, so the apex is
// above every string.
fn Top.first_fit(self, samples: [Count], noise: Noise) -> Fit {
  (below, last_below) = (samples[@apex] - noise, samples[@last_apex] - noise)
  left = samples[..@apex].find_last_where(sample => sample < below) else panic("an apex rises")
  right = samples[@last_apex..].find_where(sample => sample < last_below) else panic("an apex falls")
  @fit(samples, max(@apex - left, right), [@apex])
}

fn Top.next_fit(self, samples: [Count], shorter: Fit) -> Fit {
  @fit(samples, longer(shorter.reach), shorter.corners)
}

fn longer(reach: Int) -> Int { reach + max(reach / 4, 1) }

fn Top.fit(self, samples: [Count], reach: Int, known_corners: [Int]) -> Fit {
  (start, end) = (max(@apex - longer(reach), @first), min(@last_apex + longer(reach), @last))
  corners = signal.widen_hull(samples, known_corners, start, end)
  string = edge_under(samples, corners, @apex)
  last_string = edge_under(samples, corners, @last_apex)

  inner = 3 * reach / 4
  Fit {
    reach,
    corners,
    string,
    height: max(string.height(samples, @apex), last_string.height(samples, @last_apex)),
    inner_gap: max(
      gap(samples, string, max(@apex - inner, start), @apex),
      gap(samples, last_string, @last_apex, min(@last_apex + inner, end)),
    ),
    outer_gap: max(
      gap(samples, string, start, @apex - reach),
      gap(samples, last_string, @last_apex + reach, end),
    ),
  }
}

fn edge_under(samples: [Count], corners: [Int], apex: Int) -> Line {
  next = corners.partition_point(corner => corner <= apex)
  Line.through(samples, corners[next - 1], corners[next])
}

// The closest that the samples from `from` to `to` come to a line. Past the trace's end there are
// none, and so there's no gap.
fn gap(samples: [Count], line: Line, from: Int, to: Int) -> F64 {
  if from > to { return 0.0 }

  var least = line.scaled_height(samples, from)
  for at in from + 1..=to { least = min(least, line.scaled_height(samples, at)) }
  F64(least) / F64(line.length())
}

// The string lies along the signal, as nearly as the noise can show or the area could matter. Near
// a broad top, all of the signal is within the noise, so there the gaps have to be small as well.
fn Fit.is_snug(self, noise: Noise) -> Bool {
  tolerance = max(min(F64(noise) / 4.0, @height / 16.0), @height / 1000.0)
  max(@inner_gap, @outer_gap) <= tolerance
}

// The wider gap, with what the noise may hide, as a fraction of the height.
fn Fit.slack(self, noise: Noise) -> F64 {
  (max(@inner_gap, @outer_gap) + F64(noise) / 4.0) / @height
}
