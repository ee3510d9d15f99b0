// Peaks that saturate the detector, or that an overloaded column makes into triangles.
import random
import ./helpers/detectors { clean, clean_and_noisy, noisy, samples_on, saturated, usual_interval }
import ./helpers/draws {
  any_detector, between, clear_bells, have_own_tops, least_measured, log_between,
}
import ./helpers/results {
  expect_areas, expect_nothing_bridged, input_of, is_near, peaks_of, peaks_on,
}
import ./helpers/shapes { Bell, Form, bells_of, level }

test "a solvent that saturates the detector doesn't turn the noise into peaks" {
  (solvent, later) = (Bell(100.0, 15.0, 1e7), bells_of(2.0, [(250.0, 20_000.0), (300.0, 20_000.0)]))
  peaks =
    peaks_of(input_of(saturated(600.0, [solvent] + later, 500_000.0, each(clean_and_noisy(3)))))
  expect peaks.size == 3
  expect_areas(peaks[1..], :baseline, later.map(bell => bell.area()))
}

test "wherever the detector saturates, the peaks are just those that eluted" (seed: u64) {
  var rng = random.new(seed)
  (seconds, ceiling) = (between(edit rng, 500.0, 1000.0), log_between(edit rng, 5000.0, 1e7))
  bells = clear_bells(edit rng, level(seconds))
    .map(bell => Bell { ..bell, height: ceiling * log_between(edit rng, 0.5, 50.0) })
  samples = saturated(seconds, bells, ceiling, noisy(u64(rng.between(1, 1000))))
  expect peaks_of(input_of(samples)).size == bells.size
}

test "the valley between two saturated peaks isn't a dip" {
  samples =
    saturated(900.0, bells_of(8.0, [(300.0, 3e6), (370.0, 3e6)]), 499_000.0, each(clean, noisy(1)))
  peaks = peaks_of(input_of(samples))
  expect peaks.size == 2
  for peak in peaks { expect is_near(peak.area, 18_624_360.0) }
}

test "the valley between two triangles isn't a dip" {
  (first, second) = each(
    (Bell(300.0, 20.0, 200_000.0, :tailing), Bell(385.0, 20.0, 10_000.0, :tailing)),
    (Bell(300.0, 14.0, 50_000.0, :fronting), Bell(320.0, 14.0, 50_000.0, :tailing)),
  )

  peaks = peaks_on(level(900.0), [first, second], each(clean, noisy(1)))
  expect peaks.size == 2 and is_near(peaks.sum(peak => peak.area), first.area() + second.area())
}

test "a valley isn't a dip under the line of two flanks that overlap" {
  bells = [
    Bell(449.0, 22.6, 1_790_000.0, :tailing),
    Bell(554.0, 15.7, 582_000.0, :fronting),
    Bell(630.0, 21.7, 272_500.0, :fronting),
  ]

  expect_nothing_bridged(samples_on(level(1000.0), bells, each(clean, noisy(1))))
}

// Up to six bells of these forms, which are each under 90 seconds wide even once they're clipped.
fn overloaded_group(edit rng: random.Rng, forms: [Form], ceiling: F64) -> List<Bell> {
  (widest, lowest) =
    (between(edit rng, 2.0, 38.2), log_between(edit rng, least_measured, 100_000.0))
  var bells = List<Bell>(), center = 400.0, last_width = 0.0
  for _ in 0..rng.between(2, 6) {
    width = widest * between(edit rng, 0.6, 1.0)
    height = lowest * log_between(edit rng, 1.0, 100.0)
    center += (last_width + width) * between(edit rng, 0.5, 3.0)
    form = rng.choice(forms) else panic("it has some")

    // A clipped Gaussian's width is measured at half of the ceiling.
    widening = max((2.0 * height / ceiling).log2(), 1.0).sqrt()
    bells.push(Bell(center, width / widening, height, form))
    if have_own_tops(bells, ceiling) { last_width = width } else { _ = bells.pop() }
  }

  bells
}

// A sum of triangles may have more tops than it has members.
fn expect_group_to_be_kept(edit rng: random.Rng, bells: [Bell], ceiling: F64) {
  seconds = bells[bells.size - 1].center + 400.0
  samples = saturated(seconds, bells, ceiling, any_detector(edit rng))
  expect_nothing_bridged(samples)

  true_area =
    F64(saturated(seconds, bells, ceiling, clean).sum(sample => sample - 1000)) * usual_interval
  peaks = peaks_of(input_of(samples))
  expect peaks.size >= bells.size and is_near(peaks.sum(peak => peak.area), true_area)
}

test "a group that saturates the detector keeps its valleys, its tops and its area" (seed: u64) {
  var rng = random.new(seed)
  ceiling = log_between(edit rng, least_measured, 1e6)
  expect_group_to_be_kept(edit rng, overloaded_group(edit rng, [:gaussian], ceiling), ceiling)
}

test "a group with straight flanks keeps its valleys, its tops and its area" (seed: u64) {
  var rng = random.new(seed)
  out_of_reach = 1e9
  expect_group_to_be_kept(
    edit rng,
    overloaded_group(edit rng, [:gaussian, :tailing, :fronting], out_of_reach),
    out_of_reach,
  )
}
