// Looks for each top's feet, by pulling longer and longer strings tight under it. A string that's
// long enough lies along the signal on both sides, whatever the baseline's slope.
import ./signal { Count, Criteria, Line, Noise }

// An apex, and the first and last samples that a string under it may reach. A group of peaks can be
// taken as one top, which goes on to `last_apex`.
pub data Top { apex: Int, last_apex: Int, first: Int, last: Int }

// A string may go three times as far as this many other apexes, which keeps the search linear.
const look_past = 16

pub fn Top.new(samples: [Count], apexes: [Int], index: Int) -> Top {
  apex = apexes[index]
  before = apexes.get(index - look_past) else 0
  after = apexes.get(index + look_past) else samples.size - 1
  Top {
    apex,
    last_apex: apex,
    first: max(apex - 3 * (apex - before), 0),
    last: min(apex + 3 * (after - apex), samples.size - 1),
  }
}

pub fn Top.through(self, later: Top) -> Top {
  Top { ..self, last_apex: later.last_apex, last: later.last }
}

// How many samples a peak may extend to either side. That's to the first string that fits, or on a
// baseline that bends, the one that comes closest.
pub fn Top.reach(self, samples: [Count], criteria: Criteria) -> Int {
  var fit = @first_fit(samples, criteria.noise)
  var best_reach = fit.reach
  var best_slack = fit.slack(criteria.noise)
  var has_landed = false
  while not fit.is_snug(criteria.noise) {
    // Beside a taller neighbor no string comes close, but a peak always reaches its valleys.
    if not has_landed and fit.inner_gap <= fit.height / 64.0 {
      has_landed = true
      best_reach = fit.reach
    }

    // Past the horizon, only a tail that keeps dying away is followed, or a peak on a bend would
    // take the whole gradient for its shoulder. It's further off until some string has come close,
    // since broad peaks that are fused need a long one.
    horizon = if best_slack <= 0.0625 { criteria.max_width } else { 2 * criteria.max_width }
    if longer(fit.reach) > max(horizon, 2 * best_reach) { return best_reach }

    fit = @next_fit(samples, fit)
    if fit.slack(criteria.noise) < 0.8 * best_slack {
      best_reach = fit.reach
      best_slack = fit.slack(criteria.noise)
    }
  }

  fit.reach
}

// How far the signal is above the straight part of a string that's under the apex, in counts. Each
// gap is the closest that the signal comes, on the side where that's further.
pub data Fit {
  reach: Int,
  corners: List<Int>,
  string: Line,
  height: F64,     // At the apex, or at the taller of a group's two ends.
  inner_gap: F64,  // Within three quarters of the reach. A shoulder or a tail keeps this open.
  outer_gap: F64,  // Just past the reach. A neighbor keeps this open, if the string is in a valley.
}

// The signal falls by more than the noise on both sides within this first reach, so the apex is
// above every string.
pub fn Top.first_fit(self, samples: [Count], noise: Noise) -> Fit {
  // Rounding makes a slow top a flight of steps. A string would lie along the second of them, so a
  // fall of one count only does for a top that has no more.
  reach = @reach_of_fall(samples, max(noise, 1))
    else @reach_of_fall(samples, noise)
    else panic("an apex rises and falls")
  @fit(samples, reach, [@apex])
}

// How far out the signal has fallen by more than `depth` on both sides, unless it climbs past the
// top before that.
fn Top.reach_of_fall(self, samples: [Count], depth: Int) -> Int? {
  (level, last_level) = (samples[@apex], samples[@last_apex])
  (before, after) = (samples[@first..@apex], samples[@last_apex..@last + 1])
  left = try before.find_last_where(sample => not (level - depth <= sample <= level))
  right = try after.find_where(sample => not (last_level - depth <= sample <= last_level))
  if before[left] > level or after[right] > last_level { return none }
  max(before.size - left, right)
}

pub fn Top.next_fit(self, samples: [Count], shorter: Fit) -> Fit {
  @fit(samples, longer(shorter.reach), shorter.corners)
}

// The reach of the next string to try.
pub fn longer(reach: Int) -> Int { reach + max(reach / 4, 1) }

fn Top.fit(self, samples: [Count], reach: Int, known_corners: [Int]) -> Fit {
  claim result.string.joins(samples) and result.string.from <= @apex < result.string.to

  (start, end) = (max(@apex - longer(reach), @first), min(@last_apex + longer(reach), @last))
  corners = signal.widen_hull(samples, known_corners, start, end)
  string = edge_under(samples, corners, @apex)
  last_string = edge_under(samples, corners, @last_apex)

  inner = 3 * reach / 4
  Fit {
    reach,
    corners,
    string,
    height: max(string.height(samples, @apex), last_string.height(samples, @last_apex)),
    inner_gap: max(
      gap(samples, string, max(@apex - inner, start), @apex),
      gap(samples, last_string, @last_apex, min(@last_apex + inner, end)),
    ),
    outer_gap: max(
      gap(samples, string, start, @apex - reach),
      gap(samples, last_string, @last_apex + reach, end),
    ),
  }
}

// The straight part of a string that goes under `apex`.
pub fn edge_under(samples: [Count], corners: [Int], apex: Int) -> Line {
  next = corners.partition_point(corner => corner <= apex)
  Line.through(samples, corners[next - 1], corners[next])
}

// The closest that the samples from `from` to `to` come to a line. Past the trace's end there are
// none, and so there's no gap.
fn gap(samples: [Count], line: Line, from: Int, to: Int) -> F64 {
  if from > to { return 0.0 }

  var least = line.scaled_height(samples, from)
  for at in from + 1..=to { least = min(least, line.scaled_height(samples, at)) }
  F64(least) / F64(line.length())
}

// The string lies along the signal, as nearly as the noise can show or the area could matter. Near
// a broad top, all of the signal is within the noise, so there the gaps have to be small as well.
pub fn Fit.is_snug(self, noise: Noise) -> Bool {
  tolerance = max(min(F64(noise) / 4.0, @height / 16.0), @height / 1000.0)
  max(@inner_gap, @outer_gap) <= tolerance
}

// The wider gap, with what the noise may hide, as a fraction of the height.
pub fn Fit.slack(self, noise: Noise) -> F64 {
  (max(@inner_gap, @outer_gap) + F64(noise) / 4.0) / @height
}
