// Draws the parts of a trace at random. Some tests name a seed, so keep the draws in their order.
import random
import ./detectors { Detector, clean, noisy }
import ./shapes { Baseline, Bell, straight }

pub fn between(edit rng: random.Rng, low: F64, high: F64) -> F64 {
  low + (high - low) * rng.float()
}

pub fn log_between(edit rng: random.Rng, low: F64, high: F64) -> F64 {
  between(edit rng, low.ln(), high.ln()).exp()
}

// Half of the draws are at one end or the other.
pub fn edgy_between(edit rng: random.Rng, low: F64, high: F64) -> F64 {
  match rng.below(4) {
    0 => low
    1 => high
    else => log_between(edit rng, low, high)
  }
}

// About half are clean.
pub fn any_detector(edit rng: random.Rng) -> Detector {
  draw = rng.below(2) * rng.below(1000)
  if draw == 0 { clean } else { noisy(u64(draw)) }
}

// It rises or falls by up to `steepest` counts a second, or is level.
pub fn any_slope(edit rng: random.Rng, seconds: F64, steepest: F64) -> Baseline {
  slope = log_between(edit rng, steepest / 100.0, steepest) * F64(rng.between(-2, 2).sign())
  straight(seconds, 1000.0, 1000.0 + slope * seconds)
}

// It climbs or falls for six to ten minutes, may hold there, and then returns.
pub fn any_gradient(edit rng: random.Rng) -> Baseline {
  start = between(edit rng, 30.0, 100.0)
  top = start + between(edit rng, 360.0, 600.0)
  turn = top + between(edit rng, 0.0, 150.0) * F64(rng.below(2))
  end = turn + between(edit rng, 10.0, 60.0)
  held = 1000.0 + between(edit rng, -4000.0, 8000.0)
  Baseline {
    corners: [
      (0.0, 1000.0),
      (start, 1000.0),
      (top, held),
      (turn, held),
      (end, 1000.0),
      (1000.0, 1000.0),
    ],
  }
}

// Up to a dozen peaks, in order, that stand clear of each other and of the baseline's bends.
pub fn clear_bells(edit rng: random.Rng, baseline: Baseline) -> List<Bell> {
  var bells = List<Bell>()
  for _ in 0..rng.between(0, 12) {
    bell = Bell(
      between(edit rng, 0.0, baseline.seconds()),
      between(edit rng, 1.0, if rng.chance(0.8) { 4.0 } else { 20.0 }),
      between(edit rng, 8.5, 13.0).exp(),
    )

    if baseline.is_straight(bell.center, bell.room())
        and bells.all(other => (other.center - bell.center).abs() > other.room() + bell.room()) {
      bells.push(bell)
    }
  }

  bells.sorted_by(bell => bell.center)
}

// Whether the signal between each two bells falls well below both, by twice the noise.
pub fn have_own_tops(bells: [Bell], ceiling: F64 = F64.infinity()) -> Bool {
  for index in 1..bells.size {
    (from, to) = (bells[index - 1].center, bells[index].center)
    levels = List.filled_by(21, step => {
      bells.sum(bell => bell.at(from + (to - from) * F64(step) / 20.0))
    })

    if levels.all(it => it > min(min(levels[0], levels[20]), ceiling) - 300.0) { return false }
  }

  true
}

// NOTES.md's limits for a fused group. A deviation of 10 gives a noise of about 140.
pub const least_stored = 10.0 * 140.0
pub const least_measured = 15.0 * 140.0
