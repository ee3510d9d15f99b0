// A string may lie along a low shoulder as if that were the baseline. So this looks further out
// from a peak's feet, for one straight line that the signal comes down to on both sides.
import ./feet { Top }
import ./signal { Count, Criteria, Line, Noise }

// The signal with its peaks cut off at their feet, so that a neighbor doesn't hide the baseline.
// `sums` has the total of its levels before each sample.
pub type Ground { sums: List<Int> }

pub fn Ground.new(take levels: List<Count>, baselines: [Line]) -> Ground {
  for line in baselines {
    for at in line.from..line.to { levels[at] -= line.scaled_height(levels, at) / line.length() }
  }

  var sums: List<Int> = [0]
  for at, level in levels { sums.push(sums[at] + level) }
  Ground { sums }
}

// The first and last samples of a string that goes under the shoulders of `top`, and under no dip.
// It's none unless `baseline`, which that stands on, has left out a hundredth of their area.
pub fn Ground.span_of_shoulders(
  self,
  samples: [Count],
  touches: [Bool],
  top: Top,
  baseline: Line,
  criteria: Criteria,
) -> (Int, Int)? {
  floor = try @find_floor(samples, top, baseline, criteria)
  floor.span_short_of_dips(samples, touches, baseline, criteria.noise)
}

// ## Patches of ground, and the lines through them

// The ground from `from` to `to`, both included. Its mean `level` has little of the noise.
data Patch { from: Int, to: Int, level: F64 }

fn Ground.patch(self, from: Int, to: Int) -> Patch {
  Patch { from, to, level: F64(@total(from, to)) / F64(to + 1 - from) }
}

fn Ground.total(self, from: Int, to: Int) -> Int { @sums[to + 1] - @sums[from] }

fn Patch.middle(self) -> F64 { F64(@from + @to) / 2.0 }

// Longer and longer patches, from a peak's foot outward, that are within `room` of its apex. If the
// trace ends before the peak has died away, there's just the last, which the baseline has to reach.
fn Ground.patches(self, apex: Int, foot: Int, room: Int) -> List<Patch> {
  (step, nearest) = ((foot - apex).sign(), (foot - apex).abs())
  var found = List<Patch>(), far = max(room, nearest)
  while far >= nearest {
    near = max(far - max(far / 9, 3), nearest)
    (one, other) = (apex + step * near, apex + step * far)
    found.push(@patch(min(one, other), max(one, other)))
    far = near - 1
  }

  if 4 * room < 7 * nearest { found.truncate(1) }
  found.reversed()
}

// The straight line through two patches.
data Chord { front: Patch, back: Patch, slope: F64 }

fn Chord.new(front: Patch, back: Patch) -> Chord {
  Chord { front, back, slope: (back.level - front.level) / (back.middle() - front.middle()) }
}

fn Chord.height(self, patch: Patch) -> F64 {
  patch.level - @front.level - @slope * (patch.middle() - @front.middle())
}

// How many patches have to be in line on each side. Two may be by chance, across a bend.
const in_line = 3

// How far from this line the ground would be at `at`, if it went on as over the last of these
// patches. Under a bend or a curve of the baseline, that's as far as the peak's feet are, or more.
fn Chord.miss(self, patches: [Patch], at: Int) -> F64 {
  var widest = 0.0
  for index in max(patches.size - in_line, 0) + 1..patches.size {
    slant = Chord(patches[index - 1], patches[index]).slope - @slope
    widest = max(widest, (slant * (patches[index].middle() - F64(at))).abs())
  }

  widest
}

// How much of the ground is above this line.
fn Ground.area(self, chord: Chord) -> F64 {
  whole = @patch(chord.front.from, chord.back.to)
  chord.height(whole) * F64(whole.to + 1 - whole.from)
}

// ## Finding the floor

// A line that the ground comes down to on both sides of a peak. The true baseline may be as far as
// `miss` from it.
data Floor { chord: Chord, miss: F64 }

// The best line through a patch on each side of `top`. It's none if that's `baseline` itself.
fn Ground.find_floor(
  self,
  samples: [Count],
  top: Top,
  baseline: Line,
  criteria: Criteria,
) -> Floor? {
  (from, to) = (baseline.from, baseline.to)

  // This far from its middle, even the broadest bell that could be a peak has died away.
  horizon = 2 * criteria.max_width
  fronts = @patches(top.apex, from, min(top.apex - top.first, horizon))
  backs = @patches(top.last_apex, to, min(top.last - top.last_apex, horizon))

  // On one side, the trace may end too soon to show more than where the line has to go.
  (least_front, least_back) = (min(fronts.size, in_line), min(backs.size, in_line))
  if max(least_front, least_back) < in_line { return none }

  peak_area = F64(samples[from..to + 1].sum() - @total(from, to))

  // The nearest patches come first, since a shoulder may stand on a lower one.
  var best = Floor { chord: Chord(@patch(from, from), @patch(to, to)), miss: 0.0 }
  for count in least_front + least_back..=fronts.size + backs.size {
    for in_front in max(count - backs.size, least_front)..=min(count - least_back, fronts.size) {
      (front, back) = (fronts[..in_front], backs[..count - in_front])
      chord = Chord(front[front.size - 1], back[back.size - 1])
      (start, end) = (best.chord.front.from, best.chord.back.to)
      if chord.front.from > start or chord.back.to < end { continue }

      floor = Floor { chord, miss: max(chord.miss(front, end), chord.miss(back, start)) }
      if @is_better(floor, best, peak_area, criteria.noise)
          and not @lingers(chord, front + back, top, baseline, criteria) {
        best = floor
      }
    }
  }

  if best.chord.back.to - best.chord.front.from > to - from { best } else { none }
}

// Within a quarter of the noise, or a count, the signal is on the baseline already.
fn tolerance(noise: Noise) -> F64 { max(F64(noise) / 4.0, 1.0) }

// Whether a longer floor should take the place of the best so far.
fn Ground.is_better(self, longer: Floor, best: Floor, peak_area: F64, noise: Noise) -> Bool {
  // A line with under half the miss is plainly the straighter, so it needn't be lower too.
  if longer.miss < best.miss / 2.0 { return true }

  // A bend lifts the shorter line's ends too, but by no more than the longer one misses. So it
  // takes several times that to show a shoulder.
  chord = longer.chord
  lift = max(chord.height(best.chord.front), chord.height(best.chord.back)) - tolerance(noise)
  is_on_shoulder = longer.miss < lift / 3.0

  // Areas are only good to a few percent, so a peak keeps its feet unless it would gain 1%.
  is_on_shoulder and @area(chord) - @area(best.chord) > peak_area / 100.0
}

// Whether these patches keep over a quarter of their height two minutes from the apex, which makes
// them baseline. That's taken as 27%, to allow for the noise. A bell that's three minutes wide
// keeps 29%.
fn Ground.lingers(
  self,
  chord: Chord,
  patches: [Patch],
  top: Top,
  baseline: Line,
  criteria: Criteria,
) -> Bool {
  two_minutes = 2 * criteria.max_width / 3
  highest = patches.map(patch => chord.height(patch)).max() else panic("the chord joins two")
  [(top.apex, baseline.from), (top.last_apex, baseline.to)].any(((apex, foot)) => {
    // The peak hides a bell's top as far as its foot, so the rest takes longer to lose as much.
    distance = (two_minutes.pow(2) + (foot - apex).pow(2)).isqrt()
    at = apex + (foot - apex).sign() * distance

    // Like the other patches, this one is about a tenth as long as it's far from the apex.
    (from, to) = (at - distance / 20, at + distance / 20)
    chord.front.from <= from
      and to <= chord.back.to
      and chord.height(@patch(from, to)) > highest * 0.27
  })
}

// ## Stopping short of a dip

// How far a string may follow this floor, out from the two feet that `baseline` joins.
fn Floor.span_short_of_dips(
  self,
  samples: [Count],
  touches: [Bool],
  baseline: Line,
  noise: Noise,
) -> (Int, Int)? {
  (from, to) = (baseline.from, baseline.to)

  // The true baseline may be below a line that misses, and the miss is only an estimate, so this
  // allows for twice that. Anything deeper is a dip.
  leeway = tolerance(noise) + 2.0 * @miss

  // If a foot is in a dip already, a longer line to it would only add more area.
  if max(@chord.depth(samples, from), @chord.depth(samples, to)) > leeway { return none }

  start = @chord.follow(samples, touches, from, @chord.front.from, leeway)
  (start, @chord.follow(samples, touches, to, @chord.back.to, leeway))
}

// How far a sample is below this line.
fn Chord.depth(self, samples: [Count], at: Int) -> F64 {
  -@height(Patch { from: at, to: at, level: F64(samples[at]) })
}

// How far a string may go from a peak's foot toward `end`. A dip would pull it under the straight
// baseline all around, so it stops short of a sample that's deeper than `leeway`. It has to stop at
// one of `touches`, or the peak would go on into the dip.
fn Chord.follow(self, samples: [Count], touches: [Bool], foot: Int, end: Int, leeway: F64) -> Int {
  var at = foot, last_touch = foot
  while at != end {
    at += (end - foot).sign()
    depth = @depth(samples, at)
    if depth > leeway { return last_touch }
    if touches[at] and depth <= 0.0 { last_touch = at }
  }

  end
}
