// A peak keeps its shoulders and its tail.
import random
import /src/signal
import ./helpers/detectors {
  Detector, clean, clean_and_noisy, noisy, samples_on, usual_interval, whole,
}
import ./helpers/draws { any_detector, any_slope, between, edgy_between, log_between }
import ./helpers/results { expect_areas, input_of, is_near, peaks_of, peaks_on }
import ./helpers/shapes { Bell, level }

test "a shoulder on the tail or the front belongs to its peak" {
  bells = [Bell(100.0, 2.0, 100_000.0), Bell(each(107.0, 93.0), 4.0, 20_000.0)]
  expect_areas(peaks_on(level(200.0), bells, each(clean_and_noisy(3))), :baseline, [701_856.0])
}

// Some of these have tops of their own, so the area may be shared among several rows.
test "whatever is on a peak's flanks, no area is lost and it ends at the baseline" (seed: u64) {
  var rng = random.new(seed)
  main = Bell(200.0, between(edit rng, 1.0, 4.0), between(edit rng, 50_000.0, 500_000.0))
  var bells: List<Bell> = [main]
  for _ in 0..rng.between(1, 3) {
    width = main.width * between(edit rng, 1.0, 5.0)
    center = main.center + (main.width + width) * between(edit rng, -1.5, 1.5)
    bells.push(Bell(center, width, main.height * between(edit rng, 0.02, 0.4)))
  }

  peaks = peaks_on(level(400.0), bells, any_detector(edit rng))
  expect is_near(peaks.sum(peak => peak.area), bells.sum(bell => bell.area()))
  for foot in [peaks.map(peak => peak.start).min(), peaks.map(peak => peak.end).max()] {
    time = F64(foot else panic("there's a peak")) * usual_interval
    expect bells.sum(bell => bell.at(time)) < main.height / 200.0
  }
}

test "a peak isn't cut off at a low, broad shoulder" {
  bells = [
    Bell.by_half_height(300.0, 30.0, 10_000.0),
    Bell.by_half_height(each(360.0, 240.0), 60.0, 600.0),
  ]

  samples = samples_on(level(600.0, at: 500.0), bells, Detector { interval: 0.5 })
  expect is_near(peaks_of(input_of(samples, 100, 0.5)).sum(peak => peak.area), 357_661.0)
}

test "a noisy peak isn't cut off at a low, broad shoulder" {
  (seconds, width, shoulder, area) = each(
    (0.5, 40.0, Bell.by_half_height(368.0, 66.0, 1100.0), 503_067.0),
    (0.1, 5.0, Bell.by_half_height(311.0, 10.0, 300.0), 56_417.0),
  )

  detector = Detector { interval: seconds, deviation: 10.0, seed: u64(each(0..30)) }
  bells = [Bell.by_half_height(300.0, width, 10_000.0), shoulder]
  peaks = peaks_on(level(600.0, at: 500.0), bells, detector)
  expect is_near(peaks.sum(peak => peak.area), area)
}

// A shoulder that's broader than its peak, on either side, and as low as the noise. By README.md's
// limit, it's down to a quarter of its height two minutes from the apex.
fn any_shoulder(edit rng: random.Rng, peak: Bell) -> Bell {
  loop {
    width = log_between(edit rng, peak.width, 72.0)
    center = peak.center + (3.0 * peak.width + width) * between(edit rng, -1.2, 1.2)
    shoulder = Bell(center, width, log_between(edit rng, 140.0, peak.height / 5.0))
    kept = max(shoulder.at(peak.center - 120.0), shoulder.at(peak.center + 120.0))
    if kept <= shoulder.height / 4.0 { return shoulder }
  }
}

fn expect_shoulders_to_be_kept(seed: u64) {
  var rng = random.new(seed)
  noiseless = Detector { interval: edgy_between(edit rng, 0.1, 0.5) }
  detector = Detector { ..noiseless, deviation: 10.0 * F64(rng.below(2)), seed }
  baseline = if rng.chance(0.5) { level(800.0) } else { any_slope(edit rng, 800.0, 20.0) }
  loop {
    peak = Bell(400.0, log_between(edit rng, 1.0, 25.0), log_between(edit rng, 5000.0, 500_000.0))
    var bells: List<Bell> = [peak]
    for _ in 0..rng.between(1, 2) { bells.push(any_shoulder(edit rng, peak)) }

    // One with a top of its own, or near enough that the noise may give it one, is a fused peak.
    least_rise = whole(5.0 * detector.deviation) + 2
    if signal.find_apexes(samples_on(baseline, bells, noiseless), least_rise).size > 1 { continue }

    // The baseline joins two samples, so under a long shoulder their own noise counts too.
    peaks = peaks_on(baseline, bells, detector)
    true_area = bells.sum(bell => bell.area())
    doubt = 2.0 * detector.deviation * detector.interval * F64(peaks[0].end - peaks[0].start)
    expect (peaks.sum(row => row.area) - true_area).abs() < 0.03 * true_area + doubt
    return
  }
}

test "a shoulder's area is kept, however low or broad it is and wherever it falls" (seed: u64) {
  expect_shoulders_to_be_kept(seed)
}

test "three hundred peaks keep their shoulders" { expect_shoulders_to_be_kept(u64(each(0..300))) }

test "small peaks on a solvent's long tail are skimmed off it" {
  decay = each(30.0, 60.0, 120.0)
  dip = Bell(40.0, 1.5, each(0.0, -5000.0))
  solvent = Bell(50.0, 1.0, 500_000.0, :decaying(decay))
  riders = [Bell(50.0 + 3.0 * decay, 1.5, 20_000.0), Bell(50.0 + 4.5 * decay, 1.5, 10_000.0)]
  peaks = peaks_on(level(1200.0), [dip, solvent] + riders, each(clean, noisy(1)))
  expect peaks.map(peak => peak.split) == [:baseline, :skim, :skim]
  expect is_near(peaks[0].area, solvent.area())
}

test "a low tail on a tall peak is followed, if it loses three quarters in two minutes" {
  decay = each(20.0, 85.0)
  (main, tail) = (Bell(100.0, 2.0, 1_000_000.0), Bell(100.0, 0.0, 50_000.0, :decaying(decay)))
  rider = Bell(100.0 + 3.0 * decay, 1.5, 10_000.0)
  peaks = peaks_on(level(900.0), [main, tail, rider], each(clean, noisy(1)))
  expect peaks.map(peak => peak.split) == [:baseline, :skim]
  expect is_near(peaks[0].area, main.area() + tail.area())
}
