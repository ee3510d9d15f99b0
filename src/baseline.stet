// Finds where the signal comes down to its baseline, and so which peaks are fused.
//
// Picture a string that's pulled tight under the samples. A peak's feet are where the signal leaves
// it and where it touches it again. The hard part is how long a string to use:
// 1. feet.stet says how far each top's string has to reach, and tops whose strings overlap share
//    one.
// 2. shoulders.stet looks past the feet that this gives, in case one stands on a shoulder.
// 3. `clusters` splits the trace wherever the signal touches all of its strings.
//
// Before that, dips.stet has bridged the dips, which would drag a string down, and swells.stet has
// left out the tops that are only baseline.
import ./feet { Top }
import ./shoulders { Ground }
import ./signal { Count, Criteria, Line, Noise, are_spaced }

// The samples from `start` to `end`, both included, and the apexes among them.
pub type Region { pub readonly start: Int, pub readonly end: Int, pub readonly apexes: List<Int> }
  claim @apexes.size > 0 and are_spaced(@apexes)
  claim every apex in @apexes { @start < apex < @end }

pub fn Region.new(start: Int, end: Int, apexes: [Int]) -> Region {
  proved require apexes.size > 0 and are_spaced(apexes)
  proved require every apex in apexes { start < apex < end }

  Region { start, end, apexes: copy apexes }
}

// Peaks that are fused, since the signal stays above the baseline between them. It may be just one.
pub data Cluster { region: Region, baseline: Line }

// Splits a region wherever the signal touches the baseline between two apexes. `touches` has an
// item for each of the region's samples.
pub fn clusters(samples: [Count], region: Region, touches: [Bool]) -> List<Cluster> {
  claim are_apart_within(result, region.start, region.end)
  claim result.flat_map(cluster => cluster.region.apexes) == region.apexes
  claim every cluster in result {
    every apex in cluster.region.apexes { region.apexes.has(apex) }
  }

  claim have_own_baselines(result, samples, region.start, region.end)

  apexes = region.apexes
  var found = List<Cluster>(), first = 0
  var foot = last_touch(region, touches, region.start, apexes[0]) else region.start
  var start = foot
  for index, apex in apexes {
    invariant 0 <= first <= index and region.start <= start < apexes[first]
    invariant found.flat_map(cluster => cluster.region.apexes) == apexes[..first]
    invariant region.start <= foot <= start
      and have_own_baselines(found, samples, region.start, foot)

    next = apexes.get(index + 1) else break
    right_foot = first_touch(region, touches, apex + 1, next) else continue

    // Two clusters may have just one touch between them, and only one of them gets that sample.
    end = min(right_foot, next - 2)
    found.push(Cluster {
      region: Region(start, end, apexes[first..index + 1]),
      baseline: Line.through(samples, foot, right_foot),
    })

    first = index + 1
    foot = last_touch(region, touches, apex + 1, next) else right_foot
    start = max(foot, end + 1)
  }

  last_apex = apexes[apexes.size - 1]
  end = first_touch(region, touches, last_apex + 1, region.end) else region.end
  found.push(Cluster {
    region: Region(start, end, apexes[first..]),
    baseline: Line.through(samples, foot, end),
  })

  found
}

pub spec fn are_apart_within(found: [Cluster], start: Int, end: Int) -> Bool {
  (every cluster in found { start <= cluster.region.start and cluster.region.end <= end })
    and every i in 0..found.size {
      every j in i + 1..found.size { found[i].region.end < found[j].region.start }
    }
}

// Each cluster's baseline joins two samples, goes under all of it, and ends before the next begins.
pub spec fn have_own_baselines(found: [Cluster], samples: [Count], start: Int, end: Int) -> Bool {
  (every cluster in found {
    cluster.baseline.joins(samples)
      and start <= cluster.baseline.from <= cluster.region.start
      and cluster.region.end <= cluster.baseline.to <= end
  }) and every i in 1..found.size { found[i - 1].baseline.to <= found[i].baseline.from }
}

fn first_touch(region: Region, touches: [Bool], from: Int, before: Int) -> Int? {
  from + try touches[from - region.start..before - region.start].find(true)
}

fn last_touch(region: Region, touches: [Bool], from: Int, before: Int) -> Int? {
  from + try touches[from - region.start..before - region.start].find_last_where(it => it)
}

// ## Where the signal touches the baseline

// For a whole trace, which is `whole`. A shoulder doesn't touch, even if its peak's string does.
pub fn touches_of_trace(samples: [Count], whole: Region, criteria: Criteria) -> List<Bool> {
  apexes = whole.apexes
  var touches = touches_of_groups(samples, apexes, criteria)
  found = clusters(samples, whole, touches)
  ground = Ground(samples, found.map(cluster => cluster.baseline))
  var past = 0
  for cluster in found {
    first = past
    past += cluster.region.apexes.size
    top = Top(samples, apexes, first).through(Top(samples, apexes, past - 1))
    (start, end) =
      ground.span_of_shoulders(samples, touches, top, cluster.baseline, criteria) else continue
    for offset, is_touch in touches_of_string(samples, start, end, apexes, criteria.noise) {
      if not is_touch { touches[start + offset] = false }
    }
  }

  touches
}

// Each group of nearby peaks gets a string of its own, as one string under the whole trace would
// hang far below a baseline that rises and levels off.
fn touches_of_groups(samples: [Count], apexes: [Int], criteria: Criteria) -> List<Bool> {
  var by_peak = List<Group>()
  for index, apex in apexes {
    reach = Top(samples, apexes, index).reach(samples, criteria)
    lone = Group { start: apex, end: apex, first_apex: index, last_apex: index }
    add_group(edit by_peak, lone.reaching(samples, apexes, reach))
  }

  // No member's string may be long enough to find the feet of a whole group, so it gets its own.
  var groups = List<Group>()
  for group in by_peak {
    whole = Top(samples, apexes, group.first_apex).through(Top(samples, apexes, group.last_apex))
    reach = if whole.apex == whole.last_apex { 0 } else { whole.reach(samples, criteria) }
    add_group(edit groups, group.reaching(samples, apexes, reach))
  }

  var touches = List<Bool>()
  for group in groups {
    inside = apexes[group.first_apex..group.last_apex + 1]
    touches.grow_to(group.start, true)
    touches.append(touches_of_string(samples, group.start, group.end, inside, criteria.noise))
  }

  touches.grow_to(samples.size, true)
  touches
}

// Peaks whose reaches overlap. `start` and `end` are samples, and the others index the apexes.
data Group { start: Int, end: Int, first_apex: Int, last_apex: Int }

// The group, with at least `reach` samples outside its first and last apexes.
fn Group.reaching(self, samples: [Count], apexes: [Int], reach: Int) -> Group {
  Group {
    ..self,
    start: min(@start, max(apexes[@first_apex] - reach, 0)),
    end: max(@end, min(apexes[@last_apex] + reach, samples.size - 1)),
  }
}

// Joins the group to any earlier ones that it overlaps.
fn add_group(edit groups: List<Group>, group: Group) {
  var joined = group
  while groups.last() is some(earlier) and earlier.end >= joined.start {
    joined.start = min(joined.start, earlier.start)
    joined.end = max(joined.end, earlier.end)
    joined.first_apex = earlier.first_apex
    _ = groups.pop()
  }

  groups.push(joined)
}

// Pulls a string tight under the samples from `start` to `end`, and says which of them touch it.
// Under a larger peak's tail, that string is the tangent.
pub fn touches_of_string(
  samples: [Count],
  start: Int,
  end: Int,
  apexes: [Int],
  noise: Noise,
) -> List<Bool> {
  corners = signal.lower_hull(samples, start, end)
  var touches: List<Bool> = [true]
  for index in 1..corners.size {
    edge = Line.through(samples, corners[index - 1], corners[index])
    first = apexes.partition_point(apex => apex < edge.from)
    past = apexes.partition_point(apex => apex < edge.to)

    // The string runs under the noise, whose middle is about a quarter of its range higher, and
    // anything under a count is just rounding. But no apex may count as a touch, or it could end up
    // below its own baseline.
    var tolerance = max(noise / 4 * edge.length(), edge.length() - 1)
    for apex in apexes[first..past] {
      tolerance = min(tolerance, edge.scaled_height(samples, apex) / 2)
    }

    for at in edge.from + 1..=edge.to { touches.push(edge.scaled_height(samples, at) <= tolerance) }
  }

  touches
}
