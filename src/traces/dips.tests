// A dip is bridged, so it makes no peak and adds no area.
import random
import /src/signal { Count }
import ./helpers/detectors { Detector, clean, clean_and_noisy, noisy, samples_on, saturated, whole }
import ./helpers/draws { any_slope, between, edgy_between, log_between }
import ./helpers/results {
  clean_peaks_on, expect_areas, expect_nothing_bridged, input_of, is_near, peaks_of, peaks_on,
}
import ./helpers/shapes { Baseline, Bell, bells_of, gradient, level, straight }

test "a dip adds no area to the peak beside it" {
  bells = [Bell(each(90.0, 110.0), 1.5, -5000.0), Bell(100.0, 2.0, 10_000.0)]
  expect_areas(peaks_on(level(300.0), bells, each(clean_and_noisy(3))), :baseline, [50_133.0])
}

test "the level stretch between two dips isn't a peak" {
  bells = [Bell(30.0, 1.5, -5000.0), Bell(60.0, 2.0, -2000.0), Bell(200.0, 2.0, 20_000.0)]
  peaks = peaks_on(level(300.0), bells, each(clean_and_noisy(3)))
  expect_areas(peaks, :baseline, [100_265.0])
  expect (peaks[0].retention_time - 200.0).abs() < 0.25
}

test "a dip between two peaks, or two around one, changes no area" {
  (dip, peak) = (Bell(110.0, 1.5, -5000.0), Bell(100.0, 2.0, 10_000.0))
  detector = each(clean, noisy(1))
  two_peaks = [peak, dip, Bell { ..peak, center: 120.0 }]
  expect_areas(peaks_on(level(300.0), two_peaks, detector), :baseline, [peak.area(), peak.area()])
  two_dips = [Bell { ..dip, center: 90.0 }, peak, dip]
  expect_areas(peaks_on(level(300.0), two_dips, detector), :baseline, [peak.area()])
}

test "the injection's dip may come before any straight baseline" {
  bells = [Bell(6.0, 1.5, -5000.0), Bell(16.0, 2.0, 10_000.0)]
  expect_areas(peaks_on(level(300.0), bells, each(clean, noisy(1))), :baseline, [bells[1].area()])
}

test "the injection's dip is bridged though the next straight stretch is on a solvent's tail" {
  (dip, solvent) = (Bell(each(6.0, 20.0), 1.5, -5000.0), Bell(30.0, 1.0, 50_000.0, :decaying(40.0)))
  peaks = peaks_on(level(900.0), [dip, solvent], each(clean, noisy(1)))
  expect_areas(peaks, :baseline, [solvent.area()])
}

test "the bridge holds across a broad peak with a dip on each side" {
  bells = [Bell(125.0, 1.8, -22_788.0), Bell(176.0, 10.0, 129_592.0), Bell(227.0, 1.6, -58_395.0)]
  expect_areas(peaks_on(gradient, bells, each(clean, noisy(477))), :baseline, [bells[1].area()])
}

test "a shallow dip is bridged though the baseline was lower before its peak" {
  steep = straight(600.0, 1000.0, 8000.0)
  bells = [Bell(280.0, 14.0, 136_367.0), Bell(352.0, 1.6, -1249.0)]
  expect_areas(peaks_on(steep, bells, each(clean, noisy(1))), :baseline, [bells[0].area()])
}

test "a gradient isn't a peak when a tall one with a dip on each side stands near its top" {
  sawtooth = Baseline {
    corners: [(0.0, 1000.0), (81.0, 1000.0), (590.0, 1700.0), (629.0, 1000.0), (1000.0, 1000.0)],
  }

  bells = [Bell(386.0, 2.1, -17_421.0), Bell(455.9, 14.0, 232_229.0), Bell(525.7, 0.7, -25_385.0)]
  peaks = peaks_on(sawtooth, bells, each(clean, noisy(194), noisy(501), noisy(644)))
  expect_areas(peaks, :baseline, [bells[1].area()])
}

test "a dip on a gradient is bridged though the upload gives a noise of 0" {
  ramp = Baseline { corners: [(0.0, 1000.0), (60.0, 1000.0), (660.0, 6100.0), (900.0, 6100.0)] }
  bells = [Bell(200.0, 2.0, 5500.0), Bell(216.0, 2.4, -15_000.0)]
  expect_areas(clean_peaks_on(ramp, bells, 0), :baseline, [bells[0].area()])
}

test "one low sample on a slope makes no peak, and adds no area" {
  (slope, depth, first) = each((5, 250, 2000), (1, 50, 2000), (-5, 250, 2971))
  var samples: List<Count> =
    List.filled_by(5000, at => slope * at + max(0, 5000 - 125 * (at - 2500).abs()))
  samples[first + each(0..30)] -= depth
  peaks = peaks_of(input_of(samples))
  expect_areas(peaks, :baseline, [20_000.0])
  expect peaks[0].apex == 2500
}

test "a brief dip on a noisy slope makes no peak, and adds no area" {
  draw = each(0..30)
  bells = [
    Bell.by_half_height(250.0, 5.0, 3000.0),
    Bell.by_half_height(200.0 + 0.1 * F64(draw), 1.0, -250.0),
  ]

  peaks = peaks_on(straight(500.0, 0.0, 10_000.0), bells, noisy(u64(draw + 1)))
  expect_areas(peaks, :baseline, [15_967.0])
}

// The dip may be one sample, and barely deeper than the noise. It's anywhere off the peak, even
// before the first straight stretch or after the last.
fn expect_brief_dip_to_change_nothing(seed: u64) {
  var rng = random.new(seed)
  detector = Detector {
    interval: edgy_between(edit rng, 0.05, 0.5),
    deviation: 10.0 * F64(rng.below(2)),
    seed,
  }

  bell = Bell(between(edit rng, 100.0, 400.0), between(edit rng, 1.0, 4.0), 20_000.0)
  var samples = samples_on(any_slope(edit rng, 500.0, 200.0), [bell], detector)
  estimate = signal.estimate_noise(samples, detector.interval)
  noise = if rng.chance(0.8) { estimate } else { estimate + rng.below(100) }

  // README.md asks that it's deeper than the noise, however that and the rounding fall. A wider dip
  // has to be deeper, or 12 seconds of it are straight.
  width = edgy_between(edit rng, 0.01, 1.0)
  least_depth = F64(noise) * (1.0 + width / 2.0) + 4.0 + 5.0 * detector.deviation
  margin = 5.0 * width + 2.0 * detector.interval
  (from, to) = if rng.chance(0.5) {
    (margin, bell.center - 5.0 * (bell.width + width))
  } else {
    (bell.center + 5.0 * (bell.width + width), 500.0 - margin - detector.interval)
  }

  inward = log_between(edit rng, 0.1, to - from)
  time = if rng.chance(0.5) { from + inward } else { to - inward }
  depth = least_depth * edgy_between(edit rng, 1.0, 30.0)
  dip = Bell((time / detector.interval).round() * detector.interval, width, -depth)
  for at in 0..samples.size { samples[at] += whole(dip.at(F64(at) * detector.interval)) }

  expect_areas(peaks_of(input_of(samples, noise, detector.interval)), :baseline, [bell.area()])
}

test "a brief dip makes no peak and changes no area, wherever it falls on any slope" (seed: u64) {
  expect_brief_dip_to_change_nothing(seed)
}

test "three hundred brief dips make no peak, and change no area" {
  expect_brief_dip_to_change_nothing(u64(each(0..300)))
}

test "a dip beside a saturated peak is bridged" {
  (solvent, dip) = (Bell(300.0, 8.0, 3e6), Bell(each(255.0, 345.0), 1.5, -50_000.0))
  peaks = peaks_of(input_of(saturated(900.0, [solvent, dip], 499_000.0, each(clean, noisy(1)))))
  expect_areas(peaks, :baseline, [18_624_360.0])
}

test "a dip is bridged though the nearest straight stretch before it is a triangle's flank" {
  (triangle, dip) = (Bell(300.0, 10.0, 200_000.0, :tailing), Bell(346.0, 1.5, -5000.0))
  peaks = peaks_on(level(900.0), [triangle, dip], each(clean, noisy(1)))
  expect_areas(peaks, :baseline, [triangle.area()])
}

test "the top of a blank gradient isn't taken for saturation, so its dips are bridged" {
  dipped = bells_of(1.5, [(620.0, -2500.0), (700.0, -2500.0), (745.0, -2500.0)])
  expect peaks_on(gradient, dipped, each(clean_and_noisy(3))).is_empty()
}

test "a dip that lands on a peak's flank cuts off its foot, and adds no area" {
  bells = [Bell(314.0, 0.8, -2678.0), Bell(364.0, 14.0, 315_343.0)]
  [foot, peak] = peaks_on(level(900.0), bells, clean) else panic("two")
  expect is_near(peak.area, bells[1].area()) and foot.area + peak.area < bells[1].area()
}

test "a valley isn't a dip, though the flanks around it look straight in the noise" {
  detector = each(clean_and_noisy(3))
  pair = bells_of(17.0, [(372.5, 16_541.0), (455.3, 7968.0)])
  expect_areas(peaks_on(level(800.0), pair, detector), :drop, pair.map(bell => bell.area()))
  mixed = [
    Bell(681.0, 34.5, 25_805.0),
    Bell(771.0, 11.2, 32_225.0),
    Bell(811.0, 12.5, 4317.0),
    Bell(884.0, 24.4, 43_557.0),
  ]

  expect peaks_on(level(1200.0), mixed, detector).size == 4
}

// Peaks this low and broad have flanks, tops or valleys that are straight within the noise.
test "nothing is bridged among noisy peaks on a level baseline" (seed: u64) {
  var rng = random.new(seed), bells = List<Bell>(), center = 200.0
  for _ in 0..16 {
    width = between(edit rng, 8.0, 25.0)
    if bells.last() is some(before) {
      center += (before.width + width) * between(edit rng, 1.6, 2.8)
    }

    bells.push(Bell(center, width, log_between(edit rng, 1000.0, 30_000.0)))
  }

  detector = noisy(u64(rng.between(1, 1000)))
  expect_nothing_bridged(samples_on(level(center + 200.0), bells, detector))
}
