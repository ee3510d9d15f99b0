// Clean traces, and noisy ones whose noise has to be estimated.
import random
import ./helpers/detectors { Detector, Filter }
import ./helpers/draws { between, edgy_between, log_between }
import ./helpers/results { clean_peaks_on, expect_areas, is_near, peaks_on }
import ./helpers/shapes { Bell, level, straight }

// ## Clean traces

test "a broad peak keeps its area at a noise of 0, though its top is a step of one count" {
  bell = Bell(300.0, 20.0, 1000.6)
  expect_areas(clean_peaks_on(level(600.0), [bell], 0), :baseline, [bell.area()])
}

test "a low peak on a drift gains no area from the rounding, at a noise of 0" {
  (drift, bell) = (straight(600.0, 1000.0, 1007.0), Bell(300.0, 1.2, 130.0))
  expect_areas(clean_peaks_on(drift, [bell], 0), :baseline, [bell.area()])
}

test "a clean peak has its true area however little noise the upload gives" (seed: u64) {
  var rng = random.new(seed)
  bell = Bell(
    between(edit rng, 295.0, 305.0),
    log_between(edit rng, 1.0, 38.2),
    log_between(edit rng, 120.0, if rng.chance(0.5) { 300.0 } else { 100_000.0 }),
  )

  drift = bell.height * between(edit rng, -0.2, 0.2) * F64(rng.below(2))
  slope = straight(600.0, 1000.0, 1000.0 + drift)
  expect_areas(clean_peaks_on(slope, [bell], rng.below(2) * rng.below(4)), :baseline, [bell.area()])
}

// ## The estimated noise

test "nine clear peaks are stored though they're sampled every two seconds" {
  detector = Detector { interval: 2.0, deviation: each(0.0, 10.0), seed: u64(each(0..20)) }
  bells = List.filled_by(9, index => Bell(60.0 * F64(index + 1), 4.0, 10_000.0))
  peaks = peaks_on(level(600.0), bells, detector)
  expect_areas(peaks, :baseline, List.filled(9, 100_265.0))
}

test "a detector's smoothing doesn't turn its noise into peaks" {
  (rate, averaged) = each((80.0, 40.0), (20.0, 20.0))
  seed = u64(each(0..10))
  detector = Detector { interval: 1.0 / rate, deviation: 20.0, seed, smoothing: averaged / rate }
  peaks = peaks_on(level(600.0), [Bell(300.0, 3.0, 10_000.0)], detector)
  expect_areas(peaks, :baseline, [75_199.0])
}

test "thirty fast peaks aren't taken for noise" {
  detector = Detector { interval: 1.0 / 80.0, deviation: 10.0, seed: u64(each(0..10)) }
  bells = List.filled_by(30, index => Bell(2.0 + 4.0 * F64(index), 0.2, 500.0))
  expect peaks_on(level(120.0), bells, detector).size == 30
}

test "the shortest blank runs have no peaks under a second of smoothing" {
  (interval, seed) = (each(1.0 / 80.0, 0.125, 2.0), u64(each(0..20)))
  detector = Detector { interval, deviation: 20.0, seed, smoothing: 1.0 }
  blank = level(max(256.0 * detector.interval, 30.0))
  expect peaks_on(blank, [], detector).is_empty()
}

// Rows of bells, with quiet stretches of 30 seconds or more that make up a quarter of the run at
// least. Each is from `lowest` to twice that high.
fn rows_of_bells(edit rng: random.Rng, seconds: F64, width: F64, lowest: F64) -> List<Bell> {
  quiet = edgy_between(edit rng, 30.0, 120.0)
  busy = quiet * edgy_between(edit rng, 0.3, 3.0)
  var bells = List<Bell>(), start = quiet
  while start < seconds {
    var center = start + 5.0 * width
    while center + 5.0 * width <= min(start + busy, seconds) {
      bells.push(Bell(center, width, lowest * between(edit rng, 1.0, 2.0)))
      center += 7.0 * width
    }

    start += busy + quiet
  }

  bells
}

fn expect_just_what_eluted(seed: u64) {
  var rng = random.new(seed)
  detector = Detector {
    interval: edgy_between(edit rng, 1.0 / 80.0, 2.0),
    deviation: log_between(edit rng, 1.0, 300.0),
    seed,
    smoothing: edgy_between(edit rng, 0.001, 1.0),
    filter: rng.choice(Filter.all) else panic("it has three"),
  }

  // README.md lists a run that's short beside its smoothing as a limit.
  long_enough = detector.smoothing * if detector.filter == :rounded { 600.0 } else { 120.0 }
  shortest = max(max(256.0 * detector.interval, 30.0), long_enough)
  seconds = edgy_between(edit rng, shortest, max(4.0 * shortest, 900.0))
  drift = seconds * detector.deviation * between(edit rng, -0.2, 0.2) * F64(rng.below(2))
  baseline = straight(seconds, 1000.0, 1000.0 + drift)

  width = log_between(edit rng, max(1.5 * detector.interval, 0.5), 8.0)
  clearance = edgy_between(edit rng, 50.0, 5000.0)
  bells = rows_of_bells(edit rng, seconds, width, clearance * detector.deviation)
  peaks = peaks_on(baseline, bells, detector)
  expect peaks.size == bells.size
  for index, peak in peaks {
    expect (peak.retention_time - bells[index].center).abs() < width
    if clearance >= 500.0 { expect is_near(peak.area, bells[index].area()) }
  }

  // README.md's limit for a group is 15 times the noise, which is about 25 deviations at most.
  if clearance >= 15.0 * 25.0 and not bells.is_empty() {
    expect is_near(peaks.sum(peak => peak.area), bells.sum(bell => bell.area()))
  }
}

test "at any rate and smoothing, the peaks are just those that eluted" (seed: u64) {
  expect_just_what_eluted(seed)
}

// So slow a test only gets a few seeds of its own.
test "the peaks are just those that eluted, for a hundred detectors" {
  expect_just_what_eluted(u64(each(0..100)))
}

// Its only baseline is between the peaks, where a tenth of it is quiet, 32 samples at a time.
fn expect_crowd_to_be_kept(seed: u64) {
  var rng = random.new(seed)
  detector = Detector {
    interval: edgy_between(edit rng, 1.0 / 80.0, 0.1),
    deviation: log_between(edit rng, 1.0, 100.0),
    seed,
  }

  width = detector.interval * log_between(edit rng, 2.0, 100.0)
  least_apart = (8.0 * width + 32.0 * detector.interval) / 0.9
  apart = least_apart * edgy_between(edit rng, 1.0, 4.0)
  (lowest, range) = (detector.deviation * edgy_between(edit rng, 50.0, 2000.0), rng.below(2) * 4)
  var bells = List<Bell>()
  for index in 0..30 {
    height = lowest * between(edit rng, 1.0, 1.0 + F64(range))
    bells.push(Bell((F64(index) + 0.5) * apart, width, height))
  }

  expect peaks_on(level(30.0 * apart), bells, detector).size == 30
}

test "a fast, crowded run keeps every peak" (seed: u64) { expect_crowd_to_be_kept(seed) }
