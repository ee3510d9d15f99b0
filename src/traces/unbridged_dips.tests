// A dip between two close peaks isn't bridged, and has to leave the other peaks alone.
import random
import /src/measure { Measured }
import /src/signal { Count }
import ./helpers/detectors { Detector, clean, noisy, samples_on }
import ./helpers/draws { any_slope, between, edgy_between, log_between }
import ./helpers/results { expect_areas, input_of, peaks_of, peaks_on }
import ./helpers/shapes { Bell, straight }

const clear_bell = Bell.by_half_height(300.0, 5.0, 5000.0)

// Peaks that leave no straight baseline near the dip between them, so that it isn't bridged.
data DippedPair { slope: F64, bells: List<Bell>, dip: Bell }

fn DippedPair.new(slope: F64, bells: [(F64, F64, F64)], dip_at: F64, dip_width: F64) -> DippedPair {
  DippedPair {
    slope,
    bells: bells.map(((center, width, height)) => Bell.by_half_height(center, width, height)),
    dip: Bell.by_half_height(dip_at, dip_width, -5000.0),
  }
}

fn plain_pair(slope: F64 = 1.0, dip_at: F64 = 473.0) -> DippedPair {
  DippedPair(slope, [(450.0, 15.0, 5000.0), (498.0, 15.0, 5000.0)], dip_at, 3.0)
}

fn shouldered_pair() -> DippedPair {
  bells = [(450.0, 8.0, 20_000.0), (482.0, 8.0, 20_000.0), (490.0, 16.0, 4000.0)]
  DippedPair(1.0, bells, 466.0, 3.0)
}

fn steep_pair() -> DippedPair {
  DippedPair(5.0, [(450.0, 12.0, 20_000.0), (491.0, 12.0, 20_000.0)], 473.0, 2.0)
}

// A run with the clear peak too, at two samples a second. On these slopes, every other sample of
// the baseline is exactly a half. The cases were reported with halves rounded to even, and one
// needs that: rounded up, a dip at 480 s on a slope of 5 cuts off a foot, which is one of
// README.md's limits.
fn DippedPair.samples(self, detector: Detector = clean) -> List<Count> {
  samples_on(
    straight(900.0, 500.0, 500.0 + 900.0 * @slope),
    [clear_bell] + @bells + [@dip],
    Detector { ..detector, interval: 0.5, rounds_halves_to_even: true },
  )
}

// The clear peak is first. The other two may lose what the dip cuts off.
fn DippedPair.expect_peaks(self, peaks: [Measured]) {
  expect peaks.size == 3
  expect_areas(peaks[..1], :baseline, [26_612.0])
  expect 0.75 <= (peaks[1].area + peaks[2].area) / @bells.sum(bell => bell.area()) <= 1.03
}

test "a dip between two close peaks adds no area to them, or to a clear peak before or after them" {
  pair = each(plain_pair(), shouldered_pair(), steep_pair())
  pair.expect_peaks(peaks_of(input_of(pair.samples(), interval_seconds: 0.5)))
  pair.expect_peaks(peaks_of(input_of(pair.samples().reversed(), interval_seconds: 0.5)).reversed())
}

test "a dip between two close peaks adds no area in noise" {
  pair = each(plain_pair(), shouldered_pair())
  samples = pair.samples(noisy(u64(each(1..=30))))
  pair.expect_peaks(peaks_of(input_of(samples, interval_seconds: 0.5)))
}

test "a dip between two close peaks adds no area wherever it falls, on any slope" {
  pair = plain_pair(each(0.0, 1.0, 5.0), F64(each(468..=480)))
  pair.expect_peaks(peaks_of(input_of(pair.samples(), interval_seconds: 0.5)))
}

// The clear peak may have a shoulder, which it has to keep. One that's nearer or broader, or a pair
// that tails, may meet README.md's limit on a dip that isn't bridged.
fn expect_clear_peak_to_ignore_dip(seed: u64) {
  var rng = random.new(seed)
  detector = Detector {
    interval: edgy_between(edit rng, 0.2, 0.5),
    deviation: 10.0 * F64(rng.below(2)),
    seed,
  }

  (width, height) = (between(edit rng, 5.0, 20.0), log_between(edit rng, 3000.0, 30_000.0))
  apart = width * between(edit rng, 2.5, 4.5)
  dip = Bell.by_half_height(
    600.0 + apart * between(edit rng, 0.35, 0.65),
    between(edit rng, 1.0, 4.0),
    -log_between(edit rng, 1000.0, 10_000.0),
  )

  pair = [600.0, 600.0 + apart].map(center => Bell.by_half_height(center, width, height))
  has_shoulder = rng.chance(0.5)
  away = between(edit rng, if has_shoulder { 240.0 } else { 150.0 }, 300.0)
  center = if rng.chance(0.5) { 600.0 - away } else { 600.0 + apart + away }
  clear = Bell(center, between(edit rng, 1.5, 3.0), log_between(edit rng, 5000.0, 50_000.0))
  var own: List<Bell> = [clear]
  if has_shoulder {
    side = if rng.chance(0.5) { -1.0 } else { 1.0 }
    own.push(Bell(center + 3.5 * side * clear.width, 2.0 * clear.width, clear.height / 16.0))
  }

  peaks = peaks_on(any_slope(edit rng, 1300.0, 10.0), own + pair + [dip], detector)
  rows = peaks.filter(peak => (peak.retention_time - center).abs() < 60.0)
  expect_areas(rows, :baseline, [own.sum(bell => bell.area())])
  for foot in [rows[0].start, rows[0].end] {
    expect (F64(foot) * detector.interval - center).abs() < 15.0 * clear.width + 15.0
  }
}

test "a clear peak keeps its feet and its area, on either side of a dip among others" (seed: u64) {
  expect_clear_peak_to_ignore_dip(seed)
}

test "three hundred clear peaks keep their feet and their areas, despite a dip among others" {
  expect_clear_peak_to_ignore_dip(u64(each(0..300)))
}
