// Turns bells and a baseline into a detector's samples.
import math { tau }
import random
import /src/measure { Interval }
import /src/signal { Count }
import ./shapes { Baseline, Bell, level }

pub const usual_interval = 0.1

pub fn whole(value: F64) -> Int { value.round().to_int() else panic("it's finite") }

// How a detector smooths: by a moving average, by a time constant, or by a bell-shaped average.
pub type Filter = boxcar | decaying | rounded

// `deviation` is that of its noise, once that's been smoothed over `smoothing` seconds. `seed` only
// picks which noise it gets.
pub data Detector {
  interval: Interval = usual_interval,
  deviation: F64 = 0.0,
  seed: u64 = 0,
  smoothing: F64 = 0.0,
  filter: Filter = :boxcar,
  rounds_halves_to_even: Bool = false,
}

pub const clean = Detector {}

pub fn noisy(seed: u64) -> Detector { Detector { deviation: 10.0, seed } }

// The clean detector, and then this many noisy ones.
pub fn clean_and_noisy(count: Int) -> List<Detector> {
  [clean] + List.filled_by(count, index => noisy(u64(index + 1)))
}

// Smoothed Gaussian draws, with a deviation of 1.
fn Detector.noise(self, count: Int) -> List<F64> {
  width = max(whole(@smoothing / @interval), 1)
  var rng = random.new(@seed), draws = List<F64>()
  for _ in 0..count + width { draws.push(rng.normal()) }

  if @filter == :decaying {
    kept = (-@interval / @smoothing).exp()
    for at in 1..count {
      draws[at] = kept * draws[at - 1] + (1.0 - kept * kept).sqrt() * draws[at]
    }

    return copy draws[..count]
  }

  weights = List.filled_by(width, at => {
    if @filter == :boxcar { 1.0 } else { 1.0 - (tau * F64(at + 1) / F64(width + 1)).cos() }
  })

  norm = weights.sum(weight => weight * weight).sqrt()
  List.filled_by(count, at => {
    var sum = 0.0
    for offset, weight in weights { sum += weight * draws[at + offset] }
    sum / norm
  })
}

// What a detector reads, of these bells on this baseline.
pub fn samples_on(baseline: Baseline, bells: [Bell], detector: Detector) -> List<Count> {
  interval = detector.interval
  count = whole(baseline.seconds() / interval)
  var eluted = List.filled(count, 0.0)
  for bell in bells {
    // A long run has hundreds of bells, and past 12 widths one is too small to change any sum.
    (middle, reach) = (whole(bell.center / interval), whole(12.0 * bell.width / interval))
    past = if bell.form is :decaying(_) { count } else { min(middle + reach + 1, count) }
    for at in max(middle - reach, 0)..past { eluted[at] += bell.at(F64(at) * interval) }
  }

  noise = detector.noise(count)
  List.filled_by(count, at => {
    exact = baseline.at(F64(at) * interval) + eluted[at] + detector.deviation * noise[at]
    whole(if detector.rounds_halves_to_even { exact.round_half_even() } else { exact })
  })
}

// The samples of a detector that reads no more than `ceiling` above a level baseline.
pub fn saturated(seconds: F64, bells: [Bell], ceiling: F64, detector: Detector) -> List<Count> {
  samples_on(level(seconds), bells, detector).map(sample => min(sample, whole(1000.0 + ceiling)))
}
