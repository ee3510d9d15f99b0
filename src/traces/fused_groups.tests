// A group of fused peaks keeps its tops and its area.
import random
import /src/measure { Measured, Split }
import ./helpers/detectors { Detector, clean, clean_and_noisy, noisy }
import ./helpers/draws {
  any_detector, between, have_own_tops, least_measured, least_stored, log_between,
}
import ./helpers/results { expect_areas, is_near, peaks_on }
import ./helpers/shapes { Bell, bells_of, gradient, level }

// Each area is within 1%, or within 5% if there's noise.
fn expect_drops(bells: [Bell], detector: Detector, areas: [F64]) {
  peaks = peaks_on(level(900.0), bells, detector)
  expect peaks.map(peak => peak.split) == List.filled(areas.size, Split.drop)
  for index, peak in peaks {
    expect (peak.area / areas[index] - 1.0).abs() < if detector == clean { 0.01 } else { 0.05 }
  }
}

test "five late peaks that are fused are all stored" {
  tops = [
    (400.0, 30_000.0),
    (450.0, 30_000.0),
    (500.0, 60_000.0),
    (550.0, 60_000.0),
    (600.0, 40_000.0),
  ]
  areas = [1_128_731.0, 1_078_739.0, 2_305_956.0, 2_290_518.0, 1_467_928.0]
  expect_drops(bells_of(15.0, tops), each(clean_and_noisy(3)), areas)
}

test "the smaller peaks of a fused group are stored" {
  tops = [(400.0, 10_000.0), (460.0, 60_000.0), (510.0, 10_000.0), (560.0, 30_000.0)]
  expect_drops(bells_of(15.0, tops), each(clean_and_noisy(3)), [
    355_856.0, 2_348_364.0, 272_268.0, 1_159_448.0,
  ])
}

test "repeat injections of a fused group agree" {
  tops = [
    (400.0, 20_000.0),
    (440.0, 20_000.0),
    (475.0, 10_000.0),
    (510.0, 15_000.0),
    (550.0, 30_000.0),
  ]
  areas = [501_596.0, 509_665.0, 238_327.0, 375_258.0, 756_451.0]
  expect_drops(bells_of(10.0, tops), each(clean_and_noisy(10)), areas)
}

test "a broad, fused pair keeps both of its peaks" {
  bells = bells_of(30.0, [(400.0, 40_000.0), (500.0, 22_000.0)])
  expect_drops(bells, each(clean_and_noisy(3)), [3_069_486.0, 1_592_843.0])
}

test "a lone top is a peak at 141 seconds wide, and baseline at 235" {
  detector = each(clean_and_noisy(3))
  [peak] = peaks_on(level(900.0), [Bell(450.0, 60.0, 20_000.0)], detector) else panic("one")
  expect peak.split == :baseline and (peak.area / 3_007_954.0 - 1.0).abs() < 0.01
  expect peaks_on(level(900.0), [Bell(450.0, 100.0, 20_000.0)], detector).is_empty()
}

test "a fused group near the top of a gradient doesn't make that a peak" {
  bells = bells_of(4.0, [(579.0, 90_000.0), (600.0, 130_000.0), (621.0, 300_000.0)])
  peaks = peaks_on(gradient, bells, each(clean, noisy(1)))
  expect_areas(peaks, :drop, bells.map(bell => bell.area()))
}

test "a swell is still baseline with narrow peaks on it, or fused with another swell" {
  (swell, detector) = (Bell(600.0, 110.0, 5000.0), each(clean, noisy(1)))
  narrow = bells_of(2.0, [(540.0, 50_000.0), (650.0, 50_000.0)])
  peaks = peaks_on(level(1500.0), narrow + [swell], detector)
  expect_areas(peaks, :baseline, narrow.map(bell => bell.area()))
  expect peaks_on(level(1500.0), [swell, Bell { ..swell, center: 900.0 }], detector).is_empty()
}

test "a broad peak is stored though a long row of narrow ones is fused with it" {
  row = List.filled_by(40, index => Bell(380.0 + 9.0 * F64(index), 3.0, 20_000.0))
  expect peaks_on(level(1000.0), [Bell(320.0, 35.0, 25_000.0)] + row, each(clean, noisy(1))).size
    == 41
}

test "a low, broad peak isn't given the width of a tall one beside it" {
  bells = [Bell(465.0, 27.8, 538.0), Bell(605.0, 38.2, 828.0), Bell(727.0, 29.0, 15_880.0)]
  expect peaks_on(level(1200.0), bells, each(clean_and_noisy(7))).size == 3
}

// With valleys high up, and with valleys that all but reach the baseline.
test "a long row of like peaks keeps all of its area" {
  (width, apart) = each((20.0, 55.0), (29.0, 179.4))
  bells = List.filled_by(12, index => Bell(400.0 + apart * F64(index), width, 50_000.0))
  peaks = peaks_on(level(800.0 + 12.0 * apart), bells, clean)
  expect peaks.size == 12 and is_near(peaks.sum(peak => peak.area), 12.0 * bells[0].area())
}

// Up to 30 bells that are each under 90 seconds wide at half their height, from time 0 on. They
// may be all alike, or far apart in width and height, and may be barely or almost wholly resolved.
fn any_group(edit rng: random.Rng) -> List<Bell> {
  (widest, lowest) = (between(edit rng, 2.0, 38.2), log_between(edit rng, 2000.0, 100_000.0))
  narrowest = max(widest * (rng.choice([1.0, 0.7, 0.05]) else panic("it has three")), 1.0)
  tallest = lowest * (rng.choice([1.0, 5.0, 100.0]) else panic("it has three"))
  (closest, leeway) = (between(edit rng, 1.1, 3.0), F64(rng.below(2)))
  var bells = List<Bell>(), center = 0.0
  for _ in 0..rng.between(2, if rng.chance(0.8) { 8 } else { 30 }) {
    width = log_between(edit rng, narrowest, widest)
    if bells.last() is some(before) {
      center += (before.width + width) * between(edit rng, closest, closest + leeway)
    }

    bells.push(Bell(center, width, log_between(edit rng, lowest, tallest)))
    if not have_own_tops(bells) { _ = bells.pop() }
  }

  bells
}

// The run is long enough to have a quiet tenth, from which the noise is estimated.
fn peaks_of_group(edit rng: random.Rng, bells: [Bell]) -> List<Measured> {
  length = bells[bells.size - 1].center
  margin = length / 10.0 + between(edit rng, 200.0, 300.0)
  delayed = bells.map(bell => Bell { ..bell, center: margin + bell.center })
  peaks_on(level(length + 2.0 * margin), delayed, any_detector(edit rng))
}

test "a fused group keeps every top and all of its area, however long it goes on" (seed: u64) {
  var rng = random.new(seed)
  bells = any_group(edit rng)
  peaks = peaks_of_group(edit rng, bells)
  expect peaks.size == bells.size
  expect is_near(peaks.sum(peak => peak.area), bells.sum(bell => bell.area()))
}

// The hardest kind: tops that are low and nearly 90 seconds wide, beside far taller ones.
fn low_group(edit rng: random.Rng, lowest: F64) -> List<Bell> {
  var bells = List<Bell>(), center = 0.0
  for _ in 0..rng.between(2, 6) {
    width = between(edit rng, if rng.chance(0.8) { 25.0 } else { 2.0 }, 38.2)
    if bells.last() is some(before) {
      center += (before.width + width) * between(edit rng, 1.1, 3.0)
    }

    bells.push(
      Bell(
        center,
        width,
        lowest * log_between(edit rng, 1.0, if rng.chance(0.6) { 1.2 } else { 60.0 }),
      )
    )
    if not have_own_tops(bells) { _ = bells.pop() }
  }

  bells
}

test "a group keeps every top that's ten times as high as the noise" (seed: u64) {
  var rng = random.new(seed)
  bells = low_group(edit rng, least_stored)
  expect peaks_of_group(edit rng, bells).size == bells.size
}

test "a group keeps its area if its tops are fifteen times as high as the noise" (seed: u64) {
  var rng = random.new(seed)
  bells = low_group(edit rng, least_measured)
  peaks = peaks_of_group(edit rng, bells)
  expect is_near(peaks.sum(peak => peak.area), bells.sum(bell => bell.area()))
}

// With no noise, it's the rounding of the samples that hides a low group's feet.
test "a clean group keeps its tops and its area down to 120 counts" (seed: u64) {
  var rng = random.new(seed)
  scale = 15.0 * 8.0 / least_measured
  bells = low_group(edit rng, least_measured)
    .map(bell => Bell(bell.center + 300.0, bell.width, bell.height * scale))
  peaks = peaks_on(level(bells[bells.size - 1].center + 300.0), bells, clean)
  expect peaks.size == bells.size
  expect is_near(peaks.sum(peak => peak.area), bells.sum(bell => bell.area()))
}
