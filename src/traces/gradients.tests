// A gradient or a swell isn't a peak, and changes no peak's area.
import random
import ./helpers/detectors { clean, clean_and_noisy, noisy }
import ./helpers/draws { any_detector, any_gradient, clear_bells }
import ./helpers/results { expect_areas, peaks_on }
import ./helpers/shapes { Baseline, Bell, gradient, level }

test "peaks on a gradient are measured from their own feet" {
  bells = [Bell(200.0, 2.0, 200_000.0), Bell(450.0, 3.0, 30_000.0), Bell(520.0, 3.0, 2000.0)]
  peaks = peaks_on(gradient, bells, each(clean_and_noisy(3)))
  expect_areas(peaks, :baseline, [1_002_651.0, 225_597.0, 15_040.0])
}

test "a blank gradient has no peaks" {
  expect peaks_on(gradient, [], each(clean_and_noisy(3))).is_empty()
}

test "a fused pair on a gradient is split by a drop" {
  bells = [Bell(300.0, 2.0, 20_000.0), Bell(307.0, 2.0, 20_000.0)]
  expect_areas(peaks_on(gradient, bells, each(clean_and_noisy(3))), :drop, [100_265.0, 100_265.0])
}

test "a shoulder on a gradient belongs to its peak" {
  bells = [Bell(300.0, 2.0, 100_000.0), Bell(each(307.0, 293.0), 4.0, 20_000.0)]
  expect_areas(peaks_on(gradient, bells, each(clean, noisy(1))), :baseline, [701_856.0])
}

test "a broad, late peak isn't taken for the baseline" {
  bells = [Bell(200.0, 2.0, 20_000.0), Bell(600.0, 20.0, 3000.0)]
  peaks = peaks_on(level(900.0), bells, each(clean_and_noisy(3)))
  expect_areas(peaks, :baseline, [100_265.0, 150_398.0])
}

test "on any gradient, the peaks are just those that eluted, with their true areas" (seed: u64) {
  var rng = random.new(seed)
  baseline = any_gradient(edit rng)
  bells = clear_bells(edit rng, baseline)
  peaks = peaks_on(baseline, bells, any_detector(edit rng))
  expect_areas(peaks, :baseline, bells.map(bell => bell.area()))
}

test "a top is a peak if it's under three minutes wide at half its height, and baseline if it's over" {
  (under, over) = (Bell(600.0, 170.0 / 2.355, 5000.0), Bell(600.0, 190.0 / 2.355, 5000.0))
  detector = each(clean, noisy(1))
  expect_areas(peaks_on(level(1200.0), [under], detector), :baseline, [under.area()])
  expect peaks_on(level(1200.0), [over], detector).is_empty()
}

test "a tall peak on a bend doesn't take the gradient for its shoulder" {
  bell = Bell(each(60.0, 660.0, 780.0, 800.0), 2.0, 200_000.0)
  expect_areas(peaks_on(gradient, [bell], each(clean, noisy(1))), :baseline, [bell.area()])
}

test "a gradient that turns back just after a peak, or that barely clears the noise, isn't a peak" {
  cases = [(4600.0, clean), (4600.0, noisy(1)), (160.0, noisy(846)), (270.0, noisy(898))]
  for (rise, detector) in cases {
    sawtooth = Baseline {
      corners: [
        (0.0, 1000.0),
        (50.0, 1000.0),
        (576.0, 1000.0 + rise),
        (597.0, 1000.0),
        (900.0, 1000.0),
      ],
    }

    bell = Bell(540.0, 4.0, 380_000.0)
    expect_areas(peaks_on(sawtooth, [bell], detector), :baseline, [bell.area()])
  }
}

test "broad peaks that are fused keep all of their area" {
  bells = [Bell(300.0, 18.0, 5000.0), Bell(376.0, 20.0, 3500.0)]
  peaks = peaks_on(level(900.0), bells, each(clean, noisy(1)))
  expect_areas(peaks, :drop, bells.map(bell => bell.area()))
}

test "a gradient isn't a peak when a broad peak covers half of its top" {
  sawtooth = Baseline {
    corners: [(0.0, 1000.0), (51.0, 1000.0), (487.0, 4000.0), (507.0, 1000.0), (1000.0, 1000.0)],
  }

  bell = Bell(342.0, 19.0, 392_580.0)
  expect_areas(peaks_on(sawtooth, [bell], each(clean, noisy(1))), :baseline, [bell.area()])
}

test "a small peak between tall, broad ones isn't taken for the baseline" {
  bells = [Bell(320.0, 30.0, 200_000.0), Bell(450.0, 6.0, 1000.0), Bell(580.0, 30.0, 200_000.0)]
  expect peaks_on(level(900.0), bells, each(clean, noisy(1))).size == 3
}
