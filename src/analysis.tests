// Runs of the kinds that labs upload, from their samples to the rows that are stored.
import math { tau }
import random
import ./measure { Split }

// An overloaded column makes triangles, which tail or front. These are as wide at half their height
// as the Gaussian. A solvent rises as that does, and then decays with a time constant.
type Form = gaussian | tailing | fronting | decaying(seconds: F64)

// A peak, with its center and its standard deviation in seconds. A dip has a negative height.
data Bell { center: F64, width: F64, height: F64, form: Form }

fn Bell.new(center: F64, width: F64, height: F64, form: Form = :gaussian) -> Bell {
  Bell { center, width, height, form }
}

// A Gaussian that's this many seconds wide at half its height.
fn Bell.by_half_height(center: F64, width: F64, height: F64) -> Bell {
  Bell(center, width / (8.0 * 2.0.ln()).sqrt(), height)
}

fn Bell.area(self) -> F64 {
  @height * match @form {
    :gaussian => @width * tau.sqrt()
    :tailing | :fronting => @width * 2.35
    :decaying(seconds) => @width * tau.sqrt() / 2.0 + seconds
  }
}

fn Bell.at(self, time: F64) -> F64 {
  past = (time - @center) / @width
  @height * match @form {
    :decaying(seconds) if time >= @center => ((@center - time) / seconds).exp()
    :gaussian | :decaying(_) => (-0.5 * past.powi(2)).exp()
    :tailing => max(1.0 - max(past / 4.0, -past / 0.7), 0.0)
    :fronting => max(1.0 - max(past / 0.7, -past / 4.0), 0.0)
  }
}

// README.md's limit is three widths at half height, which is just over seven standard deviations.
fn Bell.room(self) -> F64 { 3.0 * 2.355 * @width }

// Straight lines that join each (time, level) to the next. The run ends at the last.
data Baseline { corners: List<(F64, F64)> }

fn straight(seconds: F64, from: F64, to: F64) -> Baseline {
  Baseline { corners: [(0.0, from), (seconds, to)] }
}

fn level(seconds: F64, at: F64 = 1000.0) -> Baseline { straight(seconds, at, at) }

fn Baseline.at(self, time: F64) -> F64 {
  next = @corners.partition_point(corner => corner.0 <= time)
  ((from, from_level), (to, to_level)) = (@corners[next - 1], @corners[next])
  from_level + (to_level - from_level) * (time - from) / (to - from)
}

fn Baseline.is_straight(self, time: F64, within_seconds: F64) -> Bool {
  @corners.all(corner => (corner.0 - time).abs() > within_seconds)
}

fn Baseline.seconds(self) -> F64 { @corners[@corners.size - 1].0 }

const usual_interval = 0.1

fn whole(value: F64) -> Int { value.round().to_int() else panic("it's finite") }

// How a detector smooths: by a moving average, by a time constant, or by a bell-shaped average.
type Filter = boxcar | decaying | rounded

// `deviation` is that of its noise, once that's been smoothed over `smoothing` seconds. `seed` only
// picks which noise it gets.
data Detector {
  interval: Interval = usual_interval,
  deviation: F64 = 0.0,
  seed: u64 = 0,
  smoothing: F64 = 0.0,
  filter: Filter = :boxcar,
  rounds_halves_to_even: Bool = false,
}

const clean = Detector {}

fn noisy(seed: u64) -> Detector { Detector { deviation: 10.0, seed } }

// The clean detector, and then this many noisy ones.
fn clean_and_noisy(count: Int) -> List<Detector> {
  [clean] + List.filled_by(count, index => noisy(u64(index + 1)))
}

// About half are clean.
fn any_detector(edit rng: random.Rng) -> Detector {
  draw = rng.below(2) * rng.below(1000)
  if draw == 0 { clean } else { noisy(u64(draw)) }
}

// Smoothed Gaussian draws, with a deviation of 1.
fn Detector.noise(self, count: Int) -> List<F64> {
  width = max(whole(@smoothing / @interval), 1)
  var rng = random.new(@seed), draws = List<F64>()
  for _ in 0..count + width { draws.push(rng.normal()) }

  if @filter == :decaying {
    kept = (-@interval / @smoothing).exp()
    for at in 1..count {
      draws[at] = kept * draws[at - 1] + (1.0 - kept * kept).sqrt() * draws[at]
    }

    return copy draws[..count]
  }

  weights = List.filled_by(width, at => {
    if @filter == :boxcar { 1.0 } else { 1.0 - (tau * F64(at + 1) / F64(width + 1)).cos() }
  })

  norm = weights.sum(weight => weight * weight).sqrt()
  List.filled_by(count, at => {
    var sum = 0.0
    for offset, weight in weights { sum += weight * draws[at + offset] }
    sum / norm
  })
}

// What a detector reads, of these bells on this baseline.
fn samples_on(baseline: Baseline, bells: [Bell], detector: Detector) -> List<Count> {
  interval = detector.interval
  count = whole(baseline.seconds() / interval)
  var eluted = List.filled(count, 0.0)
  for bell in bells {
    // A long run has hundreds of bells, and past 12 widths one is too small to change any sum.
    (middle, reach) = (whole(bell.center / interval), whole(12.0 * bell.width / interval))
    past = if bell.form is :decaying(_) { count } else { min(middle + reach + 1, count) }
    for at in max(middle - reach, 0)..past { eluted[at] += bell.at(F64(at) * interval) }
  }

  noise = detector.noise(count)
  List.filled_by(count, at => {
    exact = baseline.at(F64(at) * interval) + eluted[at] + detector.deviation * noise[at]
    whole(if detector.rounds_halves_to_even { exact.round_half_even() } else { exact })
  })
}

const two_standards: List<Standard> = [
  Standard { index: 0.0, time: 0.0 },
  Standard { index: 2.0, time: 1.0 },
]

// An upload, as its job loads it. A peak's index is twice its time.
fn input_of(
  take samples: List<Count>,
  given_noise: Noise? = none,
  interval_seconds: Interval = usual_interval,
  skim_ratio: SkimRatio = 0.1,
) -> Input {
  noise = given_noise else signal.estimate_noise(samples, interval_seconds)
  Input { samples, standards: json.AsText(two_standards), interval_seconds, noise, skim_ratio }
}

fn peaks_of(input: Input) -> List<Measured> {
  :peaks(peaks) = find(input) else panic("too many peaks")
  peaks
}

// The peaks of an upload that gives no noise.
fn peaks_on(baseline: Baseline, bells: [Bell], detector: Detector) -> List<Measured> {
  peaks_of(input_of(samples_on(baseline, bells, detector), interval_seconds: detector.interval))
}

// A clean trace that's uploaded with a noise of 0 or more. At 0, a bump of one count is a peak, so
// this leaves out those that are under README.md's 8 counts.
fn clean_peaks_on(baseline: Baseline, bells: [Bell], noise: Noise) -> List<Measured> {
  peaks_of(input_of(samples_on(baseline, bells, clean), noise)).filter(peak => peak.height >= 8.0)
}

fn expect_nothing_bridged(samples: [Count]) {
  var bridged = copy samples
  dips.bridge(edit bridged, signal.estimate_noise(samples, usual_interval), usual_interval)
  expect bridged.sum() == samples.sum()  // A bridge only raises samples.
}

fn is_near(area: F64, true_area: F64) -> Bool { (area / true_area - 1.0).abs() < 0.03 }

// These are all of the run's peaks.
fn expect_areas(peaks: [Measured], split: Split, areas: [F64]) {
  expect peaks.map(peak => peak.split) == List.filled(areas.size, split)
  for index, peak in peaks { expect is_near(peak.area, areas[index]) }
}

// ## Any upload

type Piece = hold(Count, u8) | ramp(Count, u8)

// Straight pieces make dips, bends and swells, which lists of any counts seldom do. The proofs only
// cover an integration that finishes, and a run whose integration panics is given up on.
test "any upload is integrated, and its measurements can be stored" (
  pieces: List<Piece>,
  noise: u8,
  skim_ratio: SkimRatio,
  interval_seconds: Interval,
  is_coarse: Bool,
) {
  var samples: List<Count> = [0, 0, 0]
  for piece in pieces {
    from = samples[samples.size - 1]
    match piece {
      :hold(to, count) => samples.grow_by(Int(count) % 32, to)
      :ramp(to, count) => for step in 1..=Int(count) {
        samples.push(from + (to - from) * step / Int(count))
      }
    }
  }

  // The steepest ladder that's allowed.
  standards: List<Standard> = [
    Standard { index: 0.0, time: 0.0 },
    Standard { index: 1e6, time: 1e-6 },
  ]
  peaks = peaks_of(Input {
    samples,
    standards: json.AsText(standards),
    interval_seconds: if is_coarse { 12.0 } else { interval_seconds },
    noise,
    skim_ratio,
  })

  for peak in peaks {
    expect [peak.retention_index, peak.area, peak.height, peak.tailing].all(it => it.is_finite())
    expect peak.area >= 0.0 and peak.height > 0.0 and peak.tailing >= 0.5
  }
}

// ## Integrating again

// Peaks, riders and dips on a noisy slope.
fn busy_samples(edit rng: random.Rng) -> List<Count> {
  var bells = List<Bell>()
  for _ in 0..8 {
    height = log_between(edit rng, 100.0, 100_000.0) * if rng.chance(0.2) { -0.1 } else { 1.0 }
    bells.push(Bell(between(edit rng, 0.0, 200.0), between(edit rng, 0.5, 4.0), height))
  }

  samples_on(straight(200.0, 0.0, 600.0), bells, clean_and_noisy(2)[rng.below(3)])
}

test "integrating again finds what an upload of those samples does, apart from the shift" (
  seed: u64,
  noise: u8,
  skim_ratio: SkimRatio,
) {
  var rng = random.new(seed)
  samples = busy_samples(edit rng)
  first = rng.below(samples.size - 2)
  last = first + 2 + rng.below(samples.size - first - 2)
  var run = input_of(samples, noise, skim_ratio: skim_ratio)
  if rng.chance(0.5) {
    blank = busy_samples(edit rng) + List.filled(rng.below(2), 7)
    for at in 0..samples.size { run.samples[at] += blank[at] }
    run.blank = blank
  }

  run.window = Window { from: F64(first) / 10.0, to: F64(last) / 10.0 }
  uploaded = peaks_of(input_of(copy samples[first..last + 1], noise, skim_ratio: skim_ratio))
  expect peaks_of(run) == uploaded.map(peak => Measured {
    ..peak,
    start: first + peak.start,
    apex: first + peak.apex,
    end: first + peak.end,
    retention_time: F64(first + peak.apex) / 10.0,
    retention_index: F64(first + peak.apex) / 5.0,
  })
}

// ## Clean traces

test "a broad peak keeps its area at a noise of 0, though its top is a step of one count" {
  bell = Bell(300.0, 20.0, 1000.6)
  expect_areas(clean_peaks_on(level(600.0), [bell], 0), :baseline, [bell.area()])
}

test "a low peak on a drift gains no area from the rounding, at a noise of 0" {
  (drift, bell) = (straight(600.0, 1000.0, 1007.0), Bell(300.0, 1.2, 130.0))
  expect_areas(clean_peaks_on(drift, [bell], 0), :baseline, [bell.area()])
}

test "a clean peak has its true area however little noise the upload gives" (seed: u64) {
  var rng = random.new(seed)
  bell = Bell(
    between(edit rng, 295.0, 305.0),
    log_between(edit rng, 1.0, 38.2),
    log_between(edit rng, 120.0, if rng.chance(0.5) { 300.0 } else { 100_000.0 }),
  )

  drift = bell.height * between(edit rng, -0.2, 0.2) * F64(rng.below(2))
  slope = straight(600.0, 1000.0, 1000.0 + drift)
  expect_areas(clean_peaks_on(slope, [bell], rng.below(2) * rng.below(4)), :baseline, [bell.area()])
}

// ## The estimated noise

test "nine clear peaks are stored though they're sampled every two seconds" {
  detector = Detector { interval: 2.0, deviation: each(0.0, 10.0), seed: u64(each(0..20)) }
  bells = List.filled_by(9, index => Bell(60.0 * F64(index + 1), 4.0, 10_000.0))
  peaks = peaks_on(level(600.0), bells, detector)
  expect_areas(peaks, :baseline, List.filled(9, 100_265.0))
}

test "a detector's smoothing doesn't turn its noise into peaks" {
  (rate, averaged) = each((80.0, 40.0), (20.0, 20.0))
  seed = u64(each(0..10))
  detector = Detector { interval: 1.0 / rate, deviation: 20.0, seed, smoothing: averaged / rate }
  peaks = peaks_on(level(600.0), [Bell(300.0, 3.0, 10_000.0)], detector)
  expect_areas(peaks, :baseline, [75_199.0])
}

test "thirty fast peaks aren't taken for noise" {
  detector = Detector { interval: 1.0 / 80.0, deviation: 10.0, seed: u64(each(0..10)) }
  bells = List.filled_by(30, index => Bell(2.0 + 4.0 * F64(index), 0.2, 500.0))
  expect peaks_on(level(120.0), bells, detector).size == 30
}

test "the shortest blank runs have no peaks under a second of smoothing" {
  (interval, seed) = (each(1.0 / 80.0, 0.125, 2.0), u64(each(0..20)))
  detector = Detector { interval, deviation: 20.0, seed, smoothing: 1.0 }
  blank = level(max(256.0 * detector.interval, 30.0))
  expect peaks_on(blank, [], detector).is_empty()
}

// Half of the draws are at one end or the other.
fn edgy_between(edit rng: random.Rng, low: F64, high: F64) -> F64 {
  match rng.below(4) {
    0 => low
    1 => high
    else => log_between(edit rng, low, high)
  }
}

// Rows of bells, with quiet stretches of 30 seconds or more that make up a quarter of the run at
// least. Each is from `lowest` to twice that high.
fn rows_of_bells(edit rng: random.Rng, seconds: F64, width: F64, lowest: F64) -> List<Bell> {
  quiet = edgy_between(edit rng, 30.0, 120.0)
  busy = quiet * edgy_between(edit rng, 0.3, 3.0)
  var bells = List<Bell>(), start = quiet
  while start < seconds {
    var center = start + 5.0 * width
    while center + 5.0 * width <= min(start + busy, seconds) {
      bells.push(Bell(center, width, lowest * between(edit rng, 1.0, 2.0)))
      center += 7.0 * width
    }

    start += busy + quiet
  }

  bells
}

fn expect_just_what_eluted(seed: u64) {
  var rng = random.new(seed)
  detector = Detector {
    interval: edgy_between(edit rng, 1.0 / 80.0, 2.0),
    deviation: log_between(edit rng, 1.0, 300.0),
    seed,
    smoothing: edgy_between(edit rng, 0.001, 1.0),
    filter: rng.choice(Filter.all) else panic("it has three"),
  }

  // README.md lists a run that's short beside its smoothing as a limit.
  long_enough = detector.smoothing * if detector.filter == :rounded { 600.0 } else { 120.0 }
  shortest = max(max(256.0 * detector.interval, 30.0), long_enough)
  seconds = edgy_between(edit rng, shortest, max(4.0 * shortest, 900.0))
  drift = seconds * detector.deviation * between(edit rng, -0.2, 0.2) * F64(rng.below(2))
  baseline = straight(seconds, 1000.0, 1000.0 + drift)

  width = log_between(edit rng, max(1.5 * detector.interval, 0.5), 8.0)
  clearance = edgy_between(edit rng, 50.0, 5000.0)
  bells = rows_of_bells(edit rng, seconds, width, clearance * detector.deviation)
  peaks = peaks_on(baseline, bells, detector)
  expect peaks.size == bells.size
  for index, peak in peaks {
    expect (peak.retention_time - bells[index].center).abs() < width
    if clearance >= 500.0 { expect is_near(peak.area, bells[index].area()) }
  }

  // README.md's limit for a group is 15 times the noise, which is about 25 deviations at most.
  if clearance >= 15.0 * 25.0 and not bells.is_empty() {
    expect is_near(peaks.sum(peak => peak.area), bells.sum(bell => bell.area()))
  }
}

test "at any rate and smoothing, the peaks are just those that eluted" (seed: u64) {
  expect_just_what_eluted(seed)
}

// So slow a test only gets a few seeds of its own.
test "the peaks are just those that eluted, for a hundred detectors" {
  expect_just_what_eluted(u64(each(0..100)))
}

// Its only baseline is between the peaks, where a tenth of it is quiet, 32 samples at a time.
fn expect_crowd_to_be_kept(seed: u64) {
  var rng = random.new(seed)
  detector = Detector {
    interval: edgy_between(edit rng, 1.0 / 80.0, 0.1),
    deviation: log_between(edit rng, 1.0, 100.0),
    seed,
  }

  width = detector.interval * log_between(edit rng, 2.0, 100.0)
  least_apart = (8.0 * width + 32.0 * detector.interval) / 0.9
  apart = least_apart * edgy_between(edit rng, 1.0, 4.0)
  (lowest, range) = (detector.deviation * edgy_between(edit rng, 50.0, 2000.0), rng.below(2) * 4)
  var bells = List<Bell>()
  for index in 0..30 {
    height = lowest * between(edit rng, 1.0, 1.0 + F64(range))
    bells.push(Bell((F64(index) + 0.5) * apart, width, height))
  }

  expect peaks_on(level(30.0 * apart), bells, detector).size == 30
}

test "a fast, crowded run keeps every peak" (seed: u64) { expect_crowd_to_be_kept(seed) }

// ## Shoulders

test "a shoulder on the tail or the front belongs to its peak" {
  bells = [Bell(100.0, 2.0, 100_000.0), Bell(each(107.0, 93.0), 4.0, 20_000.0)]
  expect_areas(peaks_on(level(200.0), bells, each(clean_and_noisy(3))), :baseline, [701_856.0])
}

fn between(edit rng: random.Rng, low: F64, high: F64) -> F64 { low + (high - low) * rng.float() }

// Some of these have tops of their own, so the area may be shared among several rows.
test "whatever is on a peak's flanks, no area is lost and it ends at the baseline" (seed: u64) {
  var rng = random.new(seed)
  main = Bell(200.0, between(edit rng, 1.0, 4.0), between(edit rng, 50_000.0, 500_000.0))
  var bells: List<Bell> = [main]
  for _ in 0..rng.between(1, 3) {
    width = main.width * between(edit rng, 1.0, 5.0)
    center = main.center + (main.width + width) * between(edit rng, -1.5, 1.5)
    bells.push(Bell(center, width, main.height * between(edit rng, 0.02, 0.4)))
  }

  peaks = peaks_on(level(400.0), bells, any_detector(edit rng))
  expect is_near(peaks.sum(peak => peak.area), bells.sum(bell => bell.area()))
  for foot in [peaks.map(peak => peak.start).min(), peaks.map(peak => peak.end).max()] {
    time = F64(foot else panic("there's a peak")) * usual_interval
    expect bells.sum(bell => bell.at(time)) < main.height / 200.0
  }
}

test "a peak isn't cut off at a low, broad shoulder" {
  bells = [
    Bell.by_half_height(300.0, 30.0, 10_000.0),
    Bell.by_half_height(each(360.0, 240.0), 60.0, 600.0),
  ]

  samples = samples_on(level(600.0, at: 500.0), bells, Detector { interval: 0.5 })
  expect is_near(peaks_of(input_of(samples, 100, 0.5)).sum(peak => peak.area), 357_661.0)
}

test "a noisy peak isn't cut off at a low, broad shoulder" {
  (seconds, width, shoulder, area) = each(
    (0.5, 40.0, Bell.by_half_height(368.0, 66.0, 1100.0), 503_067.0),
    (0.1, 5.0, Bell.by_half_height(311.0, 10.0, 300.0), 56_417.0),
  )

  detector = Detector { interval: seconds, deviation: 10.0, seed: u64(each(0..30)) }
  bells = [Bell.by_half_height(300.0, width, 10_000.0), shoulder]
  peaks = peaks_on(level(600.0, at: 500.0), bells, detector)
  expect is_near(peaks.sum(peak => peak.area), area)
}

// A shoulder that's broader than its peak, on either side, and as low as the noise. By README.md's
// limit, it's down to a quarter of its height two minutes from the apex.
fn any_shoulder(edit rng: random.Rng, peak: Bell) -> Bell {
  loop {
    width = log_between(edit rng, peak.width, 72.0)
    center = peak.center + (3.0 * peak.width + width) * between(edit rng, -1.2, 1.2)
    shoulder = Bell(center, width, log_between(edit rng, 140.0, peak.height / 5.0))
    kept = max(shoulder.at(peak.center - 120.0), shoulder.at(peak.center + 120.0))
    if kept <= shoulder.height / 4.0 { return shoulder }
  }
}

fn expect_shoulders_to_be_kept(seed: u64) {
  var rng = random.new(seed)
  noiseless = Detector { interval: edgy_between(edit rng, 0.1, 0.5) }
  detector = Detector { ..noiseless, deviation: 10.0 * F64(rng.below(2)), seed }
  baseline = if rng.chance(0.5) { level(800.0) } else { any_slope(edit rng, 800.0, 20.0) }
  loop {
    peak = Bell(400.0, log_between(edit rng, 1.0, 25.0), log_between(edit rng, 5000.0, 500_000.0))
    var bells: List<Bell> = [peak]
    for _ in 0..rng.between(1, 2) { bells.push(any_shoulder(edit rng, peak)) }

    // One with a top of its own, or near enough that the noise may give it one, is a fused peak.
    least_rise = whole(5.0 * detector.deviation) + 2
    if signal.find_apexes(samples_on(baseline, bells, noiseless), least_rise).size > 1 { continue }

    // The baseline joins two samples, so under a long shoulder their own noise counts too.
    peaks = peaks_on(baseline, bells, detector)
    true_area = bells.sum(bell => bell.area())
    doubt = 2.0 * detector.deviation * detector.interval * F64(peaks[0].end - peaks[0].start)
    expect (peaks.sum(row => row.area) - true_area).abs() < 0.03 * true_area + doubt
    return
  }
}

test "a shoulder's area is kept, however low or broad it is and wherever it falls" (seed: u64) {
  expect_shoulders_to_be_kept(seed)
}

test "three hundred peaks keep their shoulders" { expect_shoulders_to_be_kept(u64(each(0..300))) }

test "small peaks on a solvent's long tail are skimmed off it" {
  decay = each(30.0, 60.0, 120.0)
  dip = Bell(40.0, 1.5, each(0.0, -5000.0))
  solvent = Bell(50.0, 1.0, 500_000.0, :decaying(decay))
  riders = [Bell(50.0 + 3.0 * decay, 1.5, 20_000.0), Bell(50.0 + 4.5 * decay, 1.5, 10_000.0)]
  peaks = peaks_on(level(1200.0), [dip, solvent] + riders, each(clean, noisy(1)))
  expect peaks.map(peak => peak.split) == [:baseline, :skim, :skim]
  expect is_near(peaks[0].area, solvent.area())
}

test "a low tail on a tall peak is followed, if it loses three quarters in two minutes" {
  decay = each(20.0, 85.0)
  (main, tail) = (Bell(100.0, 2.0, 1_000_000.0), Bell(100.0, 0.0, 50_000.0, :decaying(decay)))
  rider = Bell(100.0 + 3.0 * decay, 1.5, 10_000.0)
  peaks = peaks_on(level(900.0), [main, tail, rider], each(clean, noisy(1)))
  expect peaks.map(peak => peak.split) == [:baseline, :skim]
  expect is_near(peaks[0].area, main.area() + tail.area())
}

// ## Gradients

const gradient = Baseline {
  corners: [
    (0.0, 1000.0),
    (60.0, 1000.0),
    (660.0, 4000.0),
    (780.0, 4000.0),
    (800.0, 1000.0),
    (900.0, 1000.0),
  ],
}

test "peaks on a gradient are measured from their own feet" {
  bells = [Bell(200.0, 2.0, 200_000.0), Bell(450.0, 3.0, 30_000.0), Bell(520.0, 3.0, 2000.0)]
  peaks = peaks_on(gradient, bells, each(clean_and_noisy(3)))
  expect_areas(peaks, :baseline, [1_002_651.0, 225_597.0, 15_040.0])
}

test "a blank gradient has no peaks" {
  expect peaks_on(gradient, [], each(clean_and_noisy(3))).is_empty()
}

test "a fused pair on a gradient is split by a drop" {
  bells = [Bell(300.0, 2.0, 20_000.0), Bell(307.0, 2.0, 20_000.0)]
  expect_areas(peaks_on(gradient, bells, each(clean_and_noisy(3))), :drop, [100_265.0, 100_265.0])
}

test "a shoulder on a gradient belongs to its peak" {
  bells = [Bell(300.0, 2.0, 100_000.0), Bell(each(307.0, 293.0), 4.0, 20_000.0)]
  expect_areas(peaks_on(gradient, bells, each(clean, noisy(1))), :baseline, [701_856.0])
}

test "a broad, late peak isn't taken for the baseline" {
  bells = [Bell(200.0, 2.0, 20_000.0), Bell(600.0, 20.0, 3000.0)]
  peaks = peaks_on(level(900.0), bells, each(clean_and_noisy(3)))
  expect_areas(peaks, :baseline, [100_265.0, 150_398.0])
}

// It climbs or falls for six to ten minutes, may hold there, and then returns.
fn any_gradient(edit rng: random.Rng) -> Baseline {
  start = between(edit rng, 30.0, 100.0)
  top = start + between(edit rng, 360.0, 600.0)
  turn = top + between(edit rng, 0.0, 150.0) * F64(rng.below(2))
  end = turn + between(edit rng, 10.0, 60.0)
  held = 1000.0 + between(edit rng, -4000.0, 8000.0)
  Baseline {
    corners: [
      (0.0, 1000.0),
      (start, 1000.0),
      (top, held),
      (turn, held),
      (end, 1000.0),
      (1000.0, 1000.0),
    ],
  }
}

// Up to a dozen peaks, in order, that stand clear of each other and of the baseline's bends.
fn clear_bells(edit rng: random.Rng, baseline: Baseline) -> List<Bell> {
  var bells = List<Bell>()
  for _ in 0..rng.between(0, 12) {
    bell = Bell(
      between(edit rng, 0.0, baseline.seconds()),
      between(edit rng, 1.0, if rng.chance(0.8) { 4.0 } else { 20.0 }),
      between(edit rng, 8.5, 13.0).exp(),
    )

    if baseline.is_straight(bell.center, bell.room())
        and bells.all(other => (other.center - bell.center).abs() > other.room() + bell.room()) {
      bells.push(bell)
    }
  }

  bells.sorted_by(bell => bell.center)
}

test "on any gradient, the peaks are just those that eluted, with their true areas" (seed: u64) {
  var rng = random.new(seed)
  baseline = any_gradient(edit rng)
  bells = clear_bells(edit rng, baseline)
  peaks = peaks_on(baseline, bells, any_detector(edit rng))
  expect_areas(peaks, :baseline, bells.map(bell => bell.area()))
}

test "a top is a peak if it's under three minutes wide at half its height, and baseline if it's over" {
  (under, over) = (Bell(600.0, 170.0 / 2.355, 5000.0), Bell(600.0, 190.0 / 2.355, 5000.0))
  detector = each(clean, noisy(1))
  expect_areas(peaks_on(level(1200.0), [under], detector), :baseline, [under.area()])
  expect peaks_on(level(1200.0), [over], detector).is_empty()
}

test "a tall peak on a bend doesn't take the gradient for its shoulder" {
  bell = Bell(each(60.0, 660.0, 780.0, 800.0), 2.0, 200_000.0)
  expect_areas(peaks_on(gradient, [bell], each(clean, noisy(1))), :baseline, [bell.area()])
}

test "a gradient that turns back just after a peak, or that barely clears the noise, isn't a peak" {
  cases = [(4600.0, clean), (4600.0, noisy(1)), (160.0, noisy(846)), (270.0, noisy(898))]
  for (rise, detector) in cases {
    sawtooth = Baseline {
      corners: [
        (0.0, 1000.0),
        (50.0, 1000.0),
        (576.0, 1000.0 + rise),
        (597.0, 1000.0),
        (900.0, 1000.0),
      ],
    }

    bell = Bell(540.0, 4.0, 380_000.0)
    expect_areas(peaks_on(sawtooth, [bell], detector), :baseline, [bell.area()])
  }
}

test "broad peaks that are fused keep all of their area" {
  bells = [Bell(300.0, 18.0, 5000.0), Bell(376.0, 20.0, 3500.0)]
  peaks = peaks_on(level(900.0), bells, each(clean, noisy(1)))
  expect_areas(peaks, :drop, bells.map(bell => bell.area()))
}

test "a gradient isn't a peak when a broad peak covers half of its top" {
  sawtooth = Baseline {
    corners: [(0.0, 1000.0), (51.0, 1000.0), (487.0, 4000.0), (507.0, 1000.0), (1000.0, 1000.0)],
  }

  bell = Bell(342.0, 19.0, 392_580.0)
  expect_areas(peaks_on(sawtooth, [bell], each(clean, noisy(1))), :baseline, [bell.area()])
}

test "a small peak between tall, broad ones isn't taken for the baseline" {
  bells = [Bell(320.0, 30.0, 200_000.0), Bell(450.0, 6.0, 1000.0), Bell(580.0, 30.0, 200_000.0)]
  expect peaks_on(level(900.0), bells, each(clean, noisy(1))).size == 3
}

// ## Fused groups

// Each area is within 1%, or within 5% if there's noise.
fn expect_drops(bells: [Bell], detector: Detector, areas: [F64]) {
  peaks = peaks_on(level(900.0), bells, detector)
  expect peaks.map(peak => peak.split) == List.filled(areas.size, Split.drop)
  for index, peak in peaks {
    expect (peak.area / areas[index] - 1.0).abs() < if detector == clean { 0.01 } else { 0.05 }
  }
}

// Bells of one width, from each one's center and height.
fn bells_of(width: F64, tops: [(F64, F64)]) -> List<Bell> {
  tops.map(((center, height)) => Bell(center, width, height))
}

test "five late peaks that are fused are all stored" {
  tops = [
    (400.0, 30_000.0),
    (450.0, 30_000.0),
    (500.0, 60_000.0),
    (550.0, 60_000.0),
    (600.0, 40_000.0),
  ]
  areas = [1_128_731.0, 1_078_739.0, 2_305_956.0, 2_290_518.0, 1_467_928.0]
  expect_drops(bells_of(15.0, tops), each(clean_and_noisy(3)), areas)
}

test "the smaller peaks of a fused group are stored" {
  tops = [(400.0, 10_000.0), (460.0, 60_000.0), (510.0, 10_000.0), (560.0, 30_000.0)]
  expect_drops(bells_of(15.0, tops), each(clean_and_noisy(3)), [
    355_856.0, 2_348_364.0, 272_268.0, 1_159_448.0,
  ])
}

test "repeat injections of a fused group agree" {
  tops = [
    (400.0, 20_000.0),
    (440.0, 20_000.0),
    (475.0, 10_000.0),
    (510.0, 15_000.0),
    (550.0, 30_000.0),
  ]
  areas = [501_596.0, 509_665.0, 238_327.0, 375_258.0, 756_451.0]
  expect_drops(bells_of(10.0, tops), each(clean_and_noisy(10)), areas)
}

test "a broad, fused pair keeps both of its peaks" {
  bells = bells_of(30.0, [(400.0, 40_000.0), (500.0, 22_000.0)])
  expect_drops(bells, each(clean_and_noisy(3)), [3_069_486.0, 1_592_843.0])
}

test "a lone top is a peak at 141 seconds wide, and baseline at 235" {
  detector = each(clean_and_noisy(3))
  [peak] = peaks_on(level(900.0), [Bell(450.0, 60.0, 20_000.0)], detector) else panic("one")
  expect peak.split == :baseline and (peak.area / 3_007_954.0 - 1.0).abs() < 0.01
  expect peaks_on(level(900.0), [Bell(450.0, 100.0, 20_000.0)], detector).is_empty()
}

test "a fused group near the top of a gradient doesn't make that a peak" {
  bells = bells_of(4.0, [(579.0, 90_000.0), (600.0, 130_000.0), (621.0, 300_000.0)])
  peaks = peaks_on(gradient, bells, each(clean, noisy(1)))
  expect_areas(peaks, :drop, bells.map(bell => bell.area()))
}

test "a swell is still baseline with narrow peaks on it, or fused with another swell" {
  (swell, detector) = (Bell(600.0, 110.0, 5000.0), each(clean, noisy(1)))
  narrow = bells_of(2.0, [(540.0, 50_000.0), (650.0, 50_000.0)])
  peaks = peaks_on(level(1500.0), narrow + [swell], detector)
  expect_areas(peaks, :baseline, narrow.map(bell => bell.area()))
  expect peaks_on(level(1500.0), [swell, Bell { ..swell, center: 900.0 }], detector).is_empty()
}

test "a broad peak is stored though a long row of narrow ones is fused with it" {
  row = List.filled_by(40, index => Bell(380.0 + 9.0 * F64(index), 3.0, 20_000.0))
  expect peaks_on(level(1000.0), [Bell(320.0, 35.0, 25_000.0)] + row, each(clean, noisy(1))).size
    == 41
}

test "a low, broad peak isn't given the width of a tall one beside it" {
  bells = [Bell(465.0, 27.8, 538.0), Bell(605.0, 38.2, 828.0), Bell(727.0, 29.0, 15_880.0)]
  expect peaks_on(level(1200.0), bells, each(clean_and_noisy(7))).size == 3
}

// With valleys high up, and with valleys that all but reach the baseline.
test "a long row of like peaks keeps all of its area" {
  (width, apart) = each((20.0, 55.0), (29.0, 179.4))
  bells = List.filled_by(12, index => Bell(400.0 + apart * F64(index), width, 50_000.0))
  peaks = peaks_on(level(800.0 + 12.0 * apart), bells, clean)
  expect peaks.size == 12 and is_near(peaks.sum(peak => peak.area), 12.0 * bells[0].area())
}

// Whether the signal between each two bells falls well below both, by twice the noise.
fn have_own_tops(bells: [Bell], ceiling: F64 = F64.infinity()) -> Bool {
  for index in 1..bells.size {
    (from, to) = (bells[index - 1].center, bells[index].center)
    levels = List.filled_by(21, step => {
      bells.sum(bell => bell.at(from + (to - from) * F64(step) / 20.0))
    })

    if levels.all(it => it > min(min(levels[0], levels[20]), ceiling) - 300.0) { return false }
  }

  true
}

fn log_between(edit rng: random.Rng, low: F64, high: F64) -> F64 {
  between(edit rng, low.ln(), high.ln()).exp()
}

// Up to 30 bells that are each under 90 seconds wide at half their height, from time 0 on. They
// may be all alike, or far apart in width and height, and may be barely or almost wholly resolved.
fn any_group(edit rng: random.Rng) -> List<Bell> {
  (widest, lowest) = (between(edit rng, 2.0, 38.2), log_between(edit rng, 2000.0, 100_000.0))
  narrowest = max(widest * (rng.choice([1.0, 0.7, 0.05]) else panic("it has three")), 1.0)
  tallest = lowest * (rng.choice([1.0, 5.0, 100.0]) else panic("it has three"))
  (closest, leeway) = (between(edit rng, 1.1, 3.0), F64(rng.below(2)))
  var bells = List<Bell>(), center = 0.0
  for _ in 0..rng.between(2, if rng.chance(0.8) { 8 } else { 30 }) {
    width = log_between(edit rng, narrowest, widest)
    if bells.last() is some(before) {
      center += (before.width + width) * between(edit rng, closest, closest + leeway)
    }

    bells.push(Bell(center, width, log_between(edit rng, lowest, tallest)))
    if not have_own_tops(bells) { _ = bells.pop() }
  }

  bells
}

// The run is long enough to have a quiet tenth, from which the noise is estimated.
fn peaks_of_group(edit rng: random.Rng, bells: [Bell]) -> List<Measured> {
  length = bells[bells.size - 1].center
  margin = length / 10.0 + between(edit rng, 200.0, 300.0)
  delayed = bells.map(bell => Bell { ..bell, center: margin + bell.center })
  peaks_on(level(length + 2.0 * margin), delayed, any_detector(edit rng))
}

test "a fused group keeps every top and all of its area, however long it goes on" (seed: u64) {
  var rng = random.new(seed)
  bells = any_group(edit rng)
  peaks = peaks_of_group(edit rng, bells)
  expect peaks.size == bells.size
  expect is_near(peaks.sum(peak => peak.area), bells.sum(bell => bell.area()))
}

// NOTES.md's limits for a fused group. A deviation of 10 gives a noise of about 140.
const least_stored = 10.0 * 140.0
const least_measured = 15.0 * 140.0

// The hardest kind: tops that are low and nearly 90 seconds wide, beside far taller ones.
fn low_group(edit rng: random.Rng, lowest: F64) -> List<Bell> {
  var bells = List<Bell>(), center = 0.0
  for _ in 0..rng.between(2, 6) {
    width = between(edit rng, if rng.chance(0.8) { 25.0 } else { 2.0 }, 38.2)
    if bells.last() is some(before) {
      center += (before.width + width) * between(edit rng, 1.1, 3.0)
    }

    bells.push(
      Bell(
        center,
        width,
        lowest * log_between(edit rng, 1.0, if rng.chance(0.6) { 1.2 } else { 60.0 }),
      )
    )
    if not have_own_tops(bells) { _ = bells.pop() }
  }

  bells
}

test "a group keeps every top that's ten times as high as the noise" (seed: u64) {
  var rng = random.new(seed)
  bells = low_group(edit rng, least_stored)
  expect peaks_of_group(edit rng, bells).size == bells.size
}

test "a group keeps its area if its tops are fifteen times as high as the noise" (seed: u64) {
  var rng = random.new(seed)
  bells = low_group(edit rng, least_measured)
  peaks = peaks_of_group(edit rng, bells)
  expect is_near(peaks.sum(peak => peak.area), bells.sum(bell => bell.area()))
}

// With no noise, it's the rounding of the samples that hides a low group's feet.
test "a clean group keeps its tops and its area down to 120 counts" (seed: u64) {
  var rng = random.new(seed)
  scale = 15.0 * 8.0 / least_measured
  bells = low_group(edit rng, least_measured)
    .map(bell => Bell(bell.center + 300.0, bell.width, bell.height * scale))
  peaks = peaks_on(level(bells[bells.size - 1].center + 300.0), bells, clean)
  expect peaks.size == bells.size
  expect is_near(peaks.sum(peak => peak.area), bells.sum(bell => bell.area()))
}

// ## Overloaded peaks

// The samples of a detector that reads no more than `ceiling` above a level baseline.
fn saturated(seconds: F64, bells: [Bell], ceiling: F64, detector: Detector) -> List<Count> {
  samples_on(level(seconds), bells, detector).map(sample => min(sample, whole(1000.0 + ceiling)))
}

test "a solvent that saturates the detector doesn't turn the noise into peaks" {
  (solvent, later) = (Bell(100.0, 15.0, 1e7), bells_of(2.0, [(250.0, 20_000.0), (300.0, 20_000.0)]))
  peaks =
    peaks_of(input_of(saturated(600.0, [solvent] + later, 500_000.0, each(clean_and_noisy(3)))))
  expect peaks.size == 3
  expect_areas(peaks[1..], :baseline, later.map(bell => bell.area()))
}

test "wherever the detector saturates, the peaks are just those that eluted" (seed: u64) {
  var rng = random.new(seed)
  (seconds, ceiling) = (between(edit rng, 500.0, 1000.0), log_between(edit rng, 5000.0, 1e7))
  bells = clear_bells(edit rng, level(seconds))
    .map(bell => Bell { ..bell, height: ceiling * log_between(edit rng, 0.5, 50.0) })
  samples = saturated(seconds, bells, ceiling, noisy(u64(rng.between(1, 1000))))
  expect peaks_of(input_of(samples)).size == bells.size
}

test "the valley between two saturated peaks isn't a dip" {
  samples =
    saturated(900.0, bells_of(8.0, [(300.0, 3e6), (370.0, 3e6)]), 499_000.0, each(clean, noisy(1)))
  peaks = peaks_of(input_of(samples))
  expect peaks.size == 2
  for peak in peaks { expect is_near(peak.area, 18_624_360.0) }
}

test "the valley between two triangles isn't a dip" {
  (first, second) = each(
    (Bell(300.0, 20.0, 200_000.0, :tailing), Bell(385.0, 20.0, 10_000.0, :tailing)),
    (Bell(300.0, 14.0, 50_000.0, :fronting), Bell(320.0, 14.0, 50_000.0, :tailing)),
  )

  peaks = peaks_on(level(900.0), [first, second], each(clean, noisy(1)))
  expect peaks.size == 2 and is_near(peaks.sum(peak => peak.area), first.area() + second.area())
}

test "a valley isn't a dip under the line of two flanks that overlap" {
  bells = [
    Bell(449.0, 22.6, 1_790_000.0, :tailing),
    Bell(554.0, 15.7, 582_000.0, :fronting),
    Bell(630.0, 21.7, 272_500.0, :fronting),
  ]

  expect_nothing_bridged(samples_on(level(1000.0), bells, each(clean, noisy(1))))
}

// Up to six bells of these forms, which are each under 90 seconds wide even once they're clipped.
fn overloaded_group(edit rng: random.Rng, forms: [Form], ceiling: F64) -> List<Bell> {
  (widest, lowest) =
    (between(edit rng, 2.0, 38.2), log_between(edit rng, least_measured, 100_000.0))
  var bells = List<Bell>(), center = 400.0, last_width = 0.0
  for _ in 0..rng.between(2, 6) {
    width = widest * between(edit rng, 0.6, 1.0)
    height = lowest * log_between(edit rng, 1.0, 100.0)
    center += (last_width + width) * between(edit rng, 0.5, 3.0)
    form = rng.choice(forms) else panic("it has some")

    // A clipped Gaussian's width is measured at half of the ceiling.
    widening = max((2.0 * height / ceiling).log2(), 1.0).sqrt()
    bells.push(Bell(center, width / widening, height, form))
    if have_own_tops(bells, ceiling) { last_width = width } else { _ = bells.pop() }
  }

  bells
}

// A sum of triangles may have more tops than it has members.
fn expect_group_to_be_kept(edit rng: random.Rng, bells: [Bell], ceiling: F64) {
  seconds = bells[bells.size - 1].center + 400.0
  samples = saturated(seconds, bells, ceiling, any_detector(edit rng))
  expect_nothing_bridged(samples)

  true_area =
    F64(saturated(seconds, bells, ceiling, clean).sum(sample => sample - 1000)) * usual_interval
  peaks = peaks_of(input_of(samples))
  expect peaks.size >= bells.size and is_near(peaks.sum(peak => peak.area), true_area)
}

test "a group that saturates the detector keeps its valleys, its tops and its area" (seed: u64) {
  var rng = random.new(seed)
  ceiling = log_between(edit rng, least_measured, 1e6)
  expect_group_to_be_kept(edit rng, overloaded_group(edit rng, [:gaussian], ceiling), ceiling)
}

test "a group with straight flanks keeps its valleys, its tops and its area" (seed: u64) {
  var rng = random.new(seed)
  out_of_reach = 1e9
  expect_group_to_be_kept(
    edit rng,
    overloaded_group(edit rng, [:gaussian, :tailing, :fronting], out_of_reach),
    out_of_reach,
  )
}

// ## Dips

test "a dip adds no area to the peak beside it" {
  bells = [Bell(each(90.0, 110.0), 1.5, -5000.0), Bell(100.0, 2.0, 10_000.0)]
  expect_areas(peaks_on(level(300.0), bells, each(clean_and_noisy(3))), :baseline, [50_133.0])
}

test "the level stretch between two dips isn't a peak" {
  bells = [Bell(30.0, 1.5, -5000.0), Bell(60.0, 2.0, -2000.0), Bell(200.0, 2.0, 20_000.0)]
  peaks = peaks_on(level(300.0), bells, each(clean_and_noisy(3)))
  expect_areas(peaks, :baseline, [100_265.0])
  expect (peaks[0].retention_time - 200.0).abs() < 0.25
}

test "a dip between two peaks, or two around one, changes no area" {
  (dip, peak) = (Bell(110.0, 1.5, -5000.0), Bell(100.0, 2.0, 10_000.0))
  detector = each(clean, noisy(1))
  two_peaks = [peak, dip, Bell { ..peak, center: 120.0 }]
  expect_areas(peaks_on(level(300.0), two_peaks, detector), :baseline, [peak.area(), peak.area()])
  two_dips = [Bell { ..dip, center: 90.0 }, peak, dip]
  expect_areas(peaks_on(level(300.0), two_dips, detector), :baseline, [peak.area()])
}

test "the injection's dip may come before any straight baseline" {
  bells = [Bell(6.0, 1.5, -5000.0), Bell(16.0, 2.0, 10_000.0)]
  expect_areas(peaks_on(level(300.0), bells, each(clean, noisy(1))), :baseline, [bells[1].area()])
}

test "the injection's dip is bridged though the next straight stretch is on a solvent's tail" {
  (dip, solvent) = (Bell(each(6.0, 20.0), 1.5, -5000.0), Bell(30.0, 1.0, 50_000.0, :decaying(40.0)))
  peaks = peaks_on(level(900.0), [dip, solvent], each(clean, noisy(1)))
  expect_areas(peaks, :baseline, [solvent.area()])
}

test "the bridge holds across a broad peak with a dip on each side" {
  bells = [Bell(125.0, 1.8, -22_788.0), Bell(176.0, 10.0, 129_592.0), Bell(227.0, 1.6, -58_395.0)]
  expect_areas(peaks_on(gradient, bells, each(clean, noisy(477))), :baseline, [bells[1].area()])
}

test "a shallow dip is bridged though the baseline was lower before its peak" {
  steep = straight(600.0, 1000.0, 8000.0)
  bells = [Bell(280.0, 14.0, 136_367.0), Bell(352.0, 1.6, -1249.0)]
  expect_areas(peaks_on(steep, bells, each(clean, noisy(1))), :baseline, [bells[0].area()])
}

test "a gradient isn't a peak when a tall one with a dip on each side stands near its top" {
  sawtooth = Baseline {
    corners: [(0.0, 1000.0), (81.0, 1000.0), (590.0, 1700.0), (629.0, 1000.0), (1000.0, 1000.0)],
  }

  bells = [Bell(386.0, 2.1, -17_421.0), Bell(455.9, 14.0, 232_229.0), Bell(525.7, 0.7, -25_385.0)]
  peaks = peaks_on(sawtooth, bells, each(clean, noisy(194), noisy(501), noisy(644)))
  expect_areas(peaks, :baseline, [bells[1].area()])
}

test "a dip on a gradient is bridged though the upload gives a noise of 0" {
  ramp = Baseline { corners: [(0.0, 1000.0), (60.0, 1000.0), (660.0, 6100.0), (900.0, 6100.0)] }
  bells = [Bell(200.0, 2.0, 5500.0), Bell(216.0, 2.4, -15_000.0)]
  expect_areas(clean_peaks_on(ramp, bells, 0), :baseline, [bells[0].area()])
}

test "on a clean slope, dips change no area however little noise the upload gives" (seed: u64) {
  var rng = random.new(seed)
  slope = straight(1000.0, 1000.0, between(edit rng, -20_000.0, 20_000.0))

  // README.md asks that a dip is off the peaks' flanks, with 15 seconds of straight baseline on
  // each side. That takes more room with so little noise.
  bells =
    clear_bells(edit rng, slope).filter(bell => slope.is_straight(bell.center, bell.room() + 15.0))
  drawn = any_dips(edit rng, slope, bells).filter(dip => {
    bells.count(bell => (bell.center - dip.center).abs() < bell.room() + dip.room() + 15.0) <= 1
      and bells.all(bell => (bell.center - dip.center).abs() > 5.0 * (bell.width + dip.width))
  })

  peaks = clean_peaks_on(slope, bells + drawn, rng.below(2) * rng.below(4))
  expect peaks.size == bells.size
  for index, peak in peaks { expect is_near(peak.area, bells[index].area()) }
}

test "one low sample on a slope makes no peak, and adds no area" {
  (slope, depth, first) = each((5, 250, 2000), (1, 50, 2000), (-5, 250, 2971))
  var samples: List<Count> =
    List.filled_by(5000, at => slope * at + max(0, 5000 - 125 * (at - 2500).abs()))
  samples[first + each(0..30)] -= depth
  peaks = peaks_of(input_of(samples))
  expect_areas(peaks, :baseline, [20_000.0])
  expect peaks[0].apex == 2500
}

test "a brief dip on a noisy slope makes no peak, and adds no area" {
  draw = each(0..30)
  bells = [
    Bell.by_half_height(250.0, 5.0, 3000.0),
    Bell.by_half_height(200.0 + 0.1 * F64(draw), 1.0, -250.0),
  ]

  peaks = peaks_on(straight(500.0, 0.0, 10_000.0), bells, noisy(u64(draw + 1)))
  expect_areas(peaks, :baseline, [15_967.0])
}

// It rises or falls by up to `steepest` counts a second, or is level.
fn any_slope(edit rng: random.Rng, seconds: F64, steepest: F64) -> Baseline {
  slope = log_between(edit rng, steepest / 100.0, steepest) * F64(rng.between(-2, 2).sign())
  straight(seconds, 1000.0, 1000.0 + slope * seconds)
}

// The dip may be one sample, and barely deeper than the noise. It's anywhere off the peak, even
// before the first straight stretch or after the last.
fn expect_brief_dip_to_change_nothing(seed: u64) {
  var rng = random.new(seed)
  detector = Detector {
    interval: edgy_between(edit rng, 0.05, 0.5),
    deviation: 10.0 * F64(rng.below(2)),
    seed,
  }

  bell = Bell(between(edit rng, 100.0, 400.0), between(edit rng, 1.0, 4.0), 20_000.0)
  var samples = samples_on(any_slope(edit rng, 500.0, 200.0), [bell], detector)
  estimate = signal.estimate_noise(samples, detector.interval)
  noise = if rng.chance(0.8) { estimate } else { estimate + rng.below(100) }

  // README.md asks that it's deeper than the noise, however that and the rounding fall. A wider dip
  // has to be deeper, or 12 seconds of it are straight.
  width = edgy_between(edit rng, 0.01, 1.0)
  least_depth = F64(noise) * (1.0 + width / 2.0) + 4.0 + 5.0 * detector.deviation
  margin = 5.0 * width + 2.0 * detector.interval
  (from, to) = if rng.chance(0.5) {
    (margin, bell.center - 5.0 * (bell.width + width))
  } else {
    (bell.center + 5.0 * (bell.width + width), 500.0 - margin - detector.interval)
  }

  inward = log_between(edit rng, 0.1, to - from)
  time = if rng.chance(0.5) { from + inward } else { to - inward }
  depth = least_depth * edgy_between(edit rng, 1.0, 30.0)
  dip = Bell((time / detector.interval).round() * detector.interval, width, -depth)
  for at in 0..samples.size { samples[at] += whole(dip.at(F64(at) * detector.interval)) }

  expect_areas(peaks_of(input_of(samples, noise, detector.interval)), :baseline, [bell.area()])
}

test "a brief dip makes no peak and changes no area, wherever it falls on any slope" (seed: u64) {
  expect_brief_dip_to_change_nothing(seed)
}

test "three hundred brief dips make no peak, and change no area" {
  expect_brief_dip_to_change_nothing(u64(each(0..300)))
}

test "a dip beside a saturated peak is bridged" {
  (solvent, dip) = (Bell(300.0, 8.0, 3e6), Bell(each(255.0, 345.0), 1.5, -50_000.0))
  peaks = peaks_of(input_of(saturated(900.0, [solvent, dip], 499_000.0, each(clean, noisy(1)))))
  expect_areas(peaks, :baseline, [18_624_360.0])
}

test "a dip is bridged though the nearest straight stretch before it is a triangle's flank" {
  (triangle, dip) = (Bell(300.0, 10.0, 200_000.0, :tailing), Bell(346.0, 1.5, -5000.0))
  peaks = peaks_on(level(900.0), [triangle, dip], each(clean, noisy(1)))
  expect_areas(peaks, :baseline, [triangle.area()])
}

test "the top of a blank gradient isn't taken for saturation, so its dips are bridged" {
  dipped = bells_of(1.5, [(620.0, -2500.0), (700.0, -2500.0), (745.0, -2500.0)])
  expect peaks_on(gradient, dipped, each(clean_and_noisy(3))).is_empty()
}

test "a dip that lands on a peak's flank cuts off its foot, and adds no area" {
  bells = [Bell(314.0, 0.8, -2678.0), Bell(364.0, 14.0, 315_343.0)]
  [foot, peak] = peaks_on(level(900.0), bells, clean) else panic("two")
  expect is_near(peak.area, bells[1].area()) and foot.area + peak.area < bells[1].area()
}

test "a valley isn't a dip, though the flanks around it look straight in the noise" {
  detector = each(clean_and_noisy(3))
  pair = bells_of(17.0, [(372.5, 16_541.0), (455.3, 7968.0)])
  expect_areas(peaks_on(level(800.0), pair, detector), :drop, pair.map(bell => bell.area()))
  mixed = [
    Bell(681.0, 34.5, 25_805.0),
    Bell(771.0, 11.2, 32_225.0),
    Bell(811.0, 12.5, 4317.0),
    Bell(884.0, 24.4, 43_557.0),
  ]

  expect peaks_on(level(1200.0), mixed, detector).size == 4
}

// Peaks this low and broad have flanks, tops or valleys that are straight within the noise.
test "nothing is bridged among noisy peaks on a level baseline" (seed: u64) {
  var rng = random.new(seed), bells = List<Bell>(), center = 200.0
  for _ in 0..16 {
    width = between(edit rng, 8.0, 25.0)
    if bells.last() is some(before) {
      center += (before.width + width) * between(edit rng, 1.6, 2.8)
    }

    bells.push(Bell(center, width, log_between(edit rng, 1000.0, 30_000.0)))
  }

  detector = noisy(u64(rng.between(1, 1000)))
  expect_nothing_bridged(samples_on(level(center + 200.0), bells, detector))
}

// The closest that a dip is beside a peak, and not on it.
fn Bell.dip_distance(self, dip_width: F64) -> F64 { max(3.5 * (@width + dip_width), 5.0 * @width) }

// Up to six dips, most of them just before or after a peak. As README.md asks, each has straight
// baseline on its other side, and no bend before the next straight stretch.
fn any_dips(edit rng: random.Rng, baseline: Baseline, bells: [Bell]) -> List<Bell> {
  var found = List<Bell>()
  for _ in 0..rng.between(1, 6) {
    width = between(edit rng, 0.3, 2.5)
    center = if rng.choice(bells) is some(bell) and rng.chance(0.7) {
      bell.center + bell.dip_distance(width) * if rng.chance(0.5) { -1.001 } else { 1.001 }
    } else {
      between(edit rng, 0.0, baseline.seconds())
    }

    beside = bells.filter(bell => (bell.center - center).abs() < bell.dip_distance(width) + 20.0)
    if beside.size <= 1
        and beside.all(bell => (bell.center - center).abs() > bell.dip_distance(width))
        and baseline.is_straight(center, 30.0)
        and beside.all(bell => baseline.is_straight(bell.center, bell.room() + 15.0))
        and found.all(other => (other.center - center).abs() > 45.0) {
      found.push(Bell(center, width, -between(edit rng, 7.0, 11.0).exp()))
    }
  }

  found
}

// ## README.md's limits on dips
// Under one draw in 1,000 meets one. Each is told from the true signal, so that a fault in the code
// can't pass for it.

// A dip that lands on a peak may cut off its foot. That's a row between the two, far out on the
// peak's flank, that would be a hill even if the dip were bridged exactly.
fn Bell.cuts_off(self, row: Measured, baseline: Baseline, bells: [Bell]) -> Bool {
  time = row.retention_time
  bells.any(bell => {
    levels = List.filled_by(21, step => {
      at = time + (F64(step) - 10.0) * 0.5
      baseline.at(at.clamp(0.0, baseline.seconds() - usual_interval))
        + max(bell.at(at) + @at(at), 0.0)
    })

    (time - bell.center) * (@center - time) > 0.0
      and (time - bell.center).abs() > 3.0 * bell.width
      and bell.at(time) > 1.0
      and (time - @center).abs() < 6.0 * @width
      and levels[..10].any(it => it < levels[10])
      and levels[11..].any(it => it < levels[10])
  })
}

// A dip may be missed if there's a bend between the nearest straight stretches on its two sides.
fn Bell.has_bend_between_stretches(self, baseline: Baseline, everything: [Bell]) -> Bool {
  for step in [-1.0, 1.0] {
    var time = @center, straight_seconds = 0
    while straight_seconds < 15 {
      if not baseline.is_straight(time, 0.5) { return 1.0 < time < baseline.seconds() - 1.0 }

      is_quiet = everything.all(bell => bell.at(time).abs() < 1.0)
      straight_seconds = if is_quiet { straight_seconds + 1 } else { 0 }
      time += step
    }
  }

  false
}

// A gradient may be a peak if taller peaks cover most of the time that it's in its upper half.
fn Baseline.is_covered_by(self, bells: [Bell]) -> Bool {
  levels = List.filled_by(whole(@seconds()), second => (F64(second), @at(F64(second))))
  (foot, top) = (@corners[0].1, @corners.map(corner => corner.1).max() else panic("it has corners"))
  upper = levels.filter(((_, height)) => height > (foot + top) / 2.0)
  2 * upper.count(((time, height)) => height + bells.sum(bell => bell.at(time)) > top) > upper.size
}

fn Baseline.bends_under(self, row: Measured) -> Bool {
  @corners.any(corner => F64(row.start) * usual_interval < corner.0 < F64(row.end) * usual_interval)
}

// The peaks are just the bells, with their true areas, unless one of those limits says why not.
fn expect_dips_to_change_nothing(
  baseline: Baseline,
  bells: [Bell],
  drawn: [Bell],
  detector: Detector,
) {
  peaks = peaks_on(baseline, bells + drawn, detector)

  // None of them lets a peak be lost.
  for bell in bells {
    expect peaks.any(peak => {
      (peak.retention_time - bell.center).abs() < bell.width and peak.area > 0.97 * bell.area()
    })
  }

  missed = drawn.filter(dip => dip.has_bend_between_stretches(baseline, bells + drawn))
  cutting = drawn.filter(dip => peaks.any(row => dip.cuts_off(row, baseline, bells)))

  // A foot is a peak on a curve, so it may be fused with a gradient, which then adds area.
  is_gradient_taken = peaks.any(row => baseline.bends_under(row))
    and (not cutting.is_empty() or baseline.is_covered_by(bells))
  if missed.is_empty() and not is_gradient_taken {
    but_feet = peaks.filter(row => {
      row.height > bells.sum(bell => bell.at(row.retention_time))
        or not cutting.any(dip => dip.cuts_off(row, baseline, bells))
    })

    expect_areas(but_feet, :baseline, bells.map(bell => bell.area()))
  }

  // The other dips still have to change nothing.
  others = drawn.filter(dip => not missed.has(dip) and not cutting.has(dip))
  if others.size < drawn.size {
    expect_dips_to_change_nothing(baseline, bells, others, detector)
  }
}

fn expect_drawn_dips_to_change_nothing(seed: u64) {
  var rng = random.new(seed)
  baseline = if rng.chance(0.5) { level(1000.0) } else { any_gradient(edit rng) }
  bells = clear_bells(edit rng, baseline)
  drawn = any_dips(edit rng, baseline, bells)
  expect_dips_to_change_nothing(baseline, bells, drawn, any_detector(edit rng))
}

test "dips make no peak and change no area, on a level baseline or a gradient" (seed: u64) {
  expect_drawn_dips_to_change_nothing(seed)
}

test "a draw that meets one of README.md's limits still keeps the rule" {
  (cuts_a_foot, fuses_a_foot, has_a_bend, is_covered) =
    (u64(96_722_570_728), u64(71_091), u64(145_329), u64(398_315))
  expect_drawn_dips_to_change_nothing(each(cuts_a_foot, fuses_a_foot, has_a_bend, is_covered))
}

test "a shallow dip on a steep gradient is bridged, though one stretch is on a broad peak's foot" {
  expect_drawn_dips_to_change_nothing(u64(each(75_437, 94_116)))
}

// ## A dip between two close peaks

const clear_bell = Bell.by_half_height(300.0, 5.0, 5000.0)

// Peaks that leave no straight baseline near the dip between them, so that it isn't bridged.
data DippedPair { slope: F64, bells: List<Bell>, dip: Bell }

fn DippedPair.new(slope: F64, bells: [(F64, F64, F64)], dip_at: F64, dip_width: F64) -> DippedPair {
  DippedPair {
    slope,
    bells: bells.map(((center, width, height)) => Bell.by_half_height(center, width, height)),
    dip: Bell.by_half_height(dip_at, dip_width, -5000.0),
  }
}

fn plain_pair(slope: F64 = 1.0, dip_at: F64 = 473.0) -> DippedPair {
  DippedPair(slope, [(450.0, 15.0, 5000.0), (498.0, 15.0, 5000.0)], dip_at, 3.0)
}

fn shouldered_pair() -> DippedPair {
  bells = [(450.0, 8.0, 20_000.0), (482.0, 8.0, 20_000.0), (490.0, 16.0, 4000.0)]
  DippedPair(1.0, bells, 466.0, 3.0)
}

fn steep_pair() -> DippedPair {
  DippedPair(5.0, [(450.0, 12.0, 20_000.0), (491.0, 12.0, 20_000.0)], 473.0, 2.0)
}

// A run with the clear peak too, at two samples a second. On these slopes, every other sample of
// the baseline is exactly a half. The cases were reported with halves rounded to even, and one
// needs that: rounded up, a dip at 480 s on a slope of 5 cuts off a foot, which is one of
// README.md's limits.
fn DippedPair.samples(self, detector: Detector = clean) -> List<Count> {
  samples_on(
    straight(900.0, 500.0, 500.0 + 900.0 * @slope),
    [clear_bell] + @bells + [@dip],
    Detector { ..detector, interval: 0.5, rounds_halves_to_even: true },
  )
}

// The clear peak is first. The other two may lose what the dip cuts off.
fn DippedPair.expect_peaks(self, peaks: [Measured]) {
  expect peaks.size == 3
  expect_areas(peaks[..1], :baseline, [26_612.0])
  expect 0.75 <= (peaks[1].area + peaks[2].area) / @bells.sum(bell => bell.area()) <= 1.03
}

test "a dip between two close peaks adds no area to them, or to a clear peak before or after them" {
  pair = each(plain_pair(), shouldered_pair(), steep_pair())
  pair.expect_peaks(peaks_of(input_of(pair.samples(), interval_seconds: 0.5)))
  pair.expect_peaks(peaks_of(input_of(pair.samples().reversed(), interval_seconds: 0.5)).reversed())
}

test "a dip between two close peaks adds no area in noise" {
  pair = each(plain_pair(), shouldered_pair())
  samples = pair.samples(noisy(u64(each(1..=30))))
  pair.expect_peaks(peaks_of(input_of(samples, interval_seconds: 0.5)))
}

test "a dip between two close peaks adds no area wherever it falls, on any slope" {
  pair = plain_pair(each(0.0, 1.0, 5.0), F64(each(468..=480)))
  pair.expect_peaks(peaks_of(input_of(pair.samples(), interval_seconds: 0.5)))
}

// The clear peak may have a shoulder, which it has to keep. One that's nearer or broader, or a pair
// that tails, may meet README.md's limit on a dip that isn't bridged.
fn expect_clear_peak_to_ignore_dip(seed: u64) {
  var rng = random.new(seed)
  detector = Detector {
    interval: edgy_between(edit rng, 0.2, 0.5),
    deviation: 10.0 * F64(rng.below(2)),
    seed,
  }

  (width, height) = (between(edit rng, 5.0, 20.0), log_between(edit rng, 3000.0, 30_000.0))
  apart = width * between(edit rng, 2.5, 4.5)
  dip = Bell.by_half_height(
    600.0 + apart * between(edit rng, 0.35, 0.65),
    between(edit rng, 1.0, 4.0),
    -log_between(edit rng, 1000.0, 10_000.0),
  )

  pair = [600.0, 600.0 + apart].map(center => Bell.by_half_height(center, width, height))
  has_shoulder = rng.chance(0.5)
  away = between(edit rng, if has_shoulder { 240.0 } else { 150.0 }, 300.0)
  center = if rng.chance(0.5) { 600.0 - away } else { 600.0 + apart + away }
  clear = Bell(center, between(edit rng, 1.5, 3.0), log_between(edit rng, 5000.0, 50_000.0))
  var own: List<Bell> = [clear]
  if has_shoulder {
    side = if rng.chance(0.5) { -1.0 } else { 1.0 }
    own.push(Bell(center + 3.5 * side * clear.width, 2.0 * clear.width, clear.height / 16.0))
  }

  peaks = peaks_on(any_slope(edit rng, 1300.0, 10.0), own + pair + [dip], detector)
  rows = peaks.filter(peak => (peak.retention_time - center).abs() < 60.0)
  expect_areas(rows, :baseline, [own.sum(bell => bell.area())])
  for foot in [rows[0].start, rows[0].end] {
    expect (F64(foot) * detector.interval - center).abs() < 15.0 * clear.width + 15.0
  }
}

test "a clear peak keeps its feet and its area, on either side of a dip among others" (seed: u64) {
  expect_clear_peak_to_ignore_dip(seed)
}

test "three hundred clear peaks keep their feet and their areas, despite a dip among others" {
  expect_clear_peak_to_ignore_dip(u64(each(0..300)))
}
