// A string may lie along a low shoulder as if that were the baseline. So this looks further out
// from a peak's feet, for one straight line that the signal comes down to on both sides.
import ./feet { Top }
import ./signal { Count, Criteria, Line, Noise }

// The signal with its peaks cut off at their feet, so that a neighbor doesn't hide the baseline.
// `sums` has the total of its levels before each sample.
pub type Ground { sums: List<Int> }

pub fn Ground.new(take levels: List<Count>, baselines: [Line]) -> Ground {
  for line in baselines {
    for at in line.from..line.to { levels[at] -= line.scaled_height(levels, at) / line.length() }
  }

  var sums: List<Int> = [0]
  for at, level in levels { sums.push(sums[at] + level) }
  Ground { sums }
}

// The ground from `from` to `to`, both included. Its mean `level` has little of the noise.
data Patch { from: Int, to: Int, level: F64 }

fn Ground.patch(self, from: Int, to: Int) -> Patch {
  Patch { from, to, level: F64(@total(from, to)) / F64(to + 1 - from) }
}

fn Ground.total(self, from: Int, to: Int) -> Int { @sums[to + 1] - @sums[from] }

fn Patch.middle(self) -> F64 { F64(@from + @to) / 2.0 }

// Longer and longer patches, from a peak's foot outward, that are within `room` of its apex. If the
// trace ends before the peak has died away, there's just the last, which the baseline has to reach.
fn Ground.patches(self, apex: Int, foot: Int, room: Int) -> List<Patch> {
  (step, nearest) = ((foot - apex).sign(), (foot - apex).abs())
  var found = List<Patch>(), far = max(room, nearest)
  while far >= nearest {
    near = max(far - max(far / 9, 3), nearest)
    (one, other) = (apex + step * near, apex + step * far)
    found.push(@patch(min(one, other), max(one, other)))
    far = near - 1
  }

  if 4 * room < 7 * nearest { found.truncate(1) }
  found.reversed()
}

// The straight line through two patches.
data Chord { front: Patch, back: Patch, slope: F64 }

fn Chord.new(front: Patch, back: Patch) -> Chord {
  Chord { front, back, slope: (back.level - front.level) / (back.middle() - front.middle()) }
}

fn Chord.height(self, patch: Patch) -> F64 {
  patch.level - @front.level - @slope * (patch.middle() - @front.middle())
}

// How far a sample is below this line.
fn Chord.depth(self, samples: [Count], at: Int) -> F64 {
  -@height(Patch { from: at, to: at, level: F64(samples[at]) })
}

// How far a string may go from a peak's foot toward `end`. A dip would pull it under the straight
// baseline all around, so it stops short of a sample that's deeper than `leeway`. It has to stop at
// one of `touches`, or the peak would go on into the dip.
fn Chord.follow(self, samples: [Count], touches: [Bool], foot: Int, end: Int, leeway: F64) -> Int {
  var at = foot, last_touch = foot
  while at != end {
    at += (end - foot).sign()
    depth = @depth(samples, at)
    if depth > leeway { return last_touch }
    if touches[at] and depth <= 0.0 { last_touch = at }
  }

  end
}

// How many patches have to be in line on each side. Two may be by chance, across a bend.
const in_line = 3

// How far from this line the ground would be at `at`, if it went on as over the last of these
// patches. Under a bend or a curve of the baseline, that's as far as the peak's feet are, or more.
fn Chord.miss(self, patches: [Patch], at: Int) -> F64 {
  var widest = 0.0
  for index in max(patches.size - in_line, 0) + 1..patches.size {
    slant = Chord(patches[index - 1], patches[index]).slope - @slope
    widest = max(widest, (slant * (patches[index].middle() - F64(at))).abs())
  }

  widest
}

// The first and last samples of a string that goes under the shoulders of `top`, and under no dip.
// It's none unless `baseline`, which that stands on, has left out a hundredth of their area.
pub fn Ground.span_of_shoulders(
  self,
  samples: [Count],
  touches: [Bool],
  top: Top,
  baseline: Line,
  criteria: Criteria,
) -> (Int, Int)? {
  (from, to) = (baseline.from, baseline.to)
  fronts = @patches(top.apex, from, min(top.apex - top.first, 2 * criteria.max_width))
  backs = @patches(top.last_apex, to, min(top.last - top.last_apex, 2 * criteria.max_width))

  // On one side, the trace may end too soon to show more than where the line has to go.
  (least_front, least_back) = (min(fronts.size, in_line), min(backs.size, in_line))
  if max(least_front, least_back) < in_line { return none }

  own_area = F64(samples[from..to + 1].sum() - @total(from, to))

  // Within a quarter of the noise, or a count, the signal is on the baseline already.
  tolerance = max(F64(criteria.noise) / 4.0, 1.0)

  // The nearest patches come first, since a shoulder may stand on a lower one.
  var best = Chord(@patch(from, from), @patch(to, to)), best_miss = 0.0
  for count in least_front + least_back..=fronts.size + backs.size {
    for in_front in max(count - backs.size, least_front)..=min(count - least_back, fronts.size) {
      (front, back) = (fronts[..in_front], backs[..count - in_front])
      chord = Chord(front[front.size - 1], back[back.size - 1])
      if chord.front.from > best.front.from or chord.back.to < best.back.to { continue }

      lift = max(chord.height(best.front), chord.height(best.back)) - tolerance
      miss = max(chord.miss(front, best.back.to), chord.miss(back, best.front.from))
      is_lower = miss < lift / 3.0 and @area(chord) - @area(best) > own_area / 100.0
      if (is_lower or miss < best_miss / 2.0)
          and not @is_swell(chord, front + back, top, baseline, criteria.max_width) {
        best = chord
        best_miss = miss
      }
    }
  }

  if best.back.to - best.front.from <= to - from { return none }

  // The true baseline may be below a line that misses. A foot that's deeper than that is in a dip,
  // and a longer line to it would only add more area.
  leeway = tolerance + 2.0 * best_miss
  if max(best.depth(samples, from), best.depth(samples, to)) > leeway { return none }

  start = best.follow(samples, touches, from, best.front.from, leeway)
  (start, best.follow(samples, touches, to, best.back.to, leeway))
}

// How much of the ground is above this line.
fn Ground.area(self, chord: Chord) -> F64 {
  whole = @patch(chord.front.from, chord.back.to)
  chord.height(whole) * F64(whole.to + 1 - whole.from)
}

// Whether these patches keep over a quarter of their height, two minutes from the apex. That's
// taken as 27%, to allow for the noise. A bell that's three minutes wide keeps 29%.
fn Ground.is_swell(
  self,
  chord: Chord,
  patches: [Patch],
  top: Top,
  baseline: Line,
  max_width: Int,
) -> Bool {
  highest = patches.map(patch => chord.height(patch)).max() else panic("the chord joins two")
  [(top.apex, baseline.from), (top.last_apex, baseline.to)].any(((apex, foot)) => {
    // The peak hides a bell's top as far as its foot, so the rest takes longer to lose as much.
    distance = ((2 * max_width / 3).pow(2) + (foot - apex).pow(2)).isqrt()
    (at, half) = (apex + (foot - apex).sign() * distance, distance / 20)
    chord.front.from <= at - half
      and at + half <= chord.back.to
      and chord.height(@patch(at - half, at + half)) > highest * 0.27
  })
}
