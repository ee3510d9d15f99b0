// Several dips at once, drawn among clear peaks.
import random
import /src/measure { Measured }
import ./helpers/detectors { Detector, usual_interval, whole }
import ./helpers/draws { any_detector, any_gradient, between, clear_bells }
import ./helpers/results { clean_peaks_on, expect_areas, is_near, peaks_on }
import ./helpers/shapes { Baseline, Bell, level, straight }

// The closest that a dip is beside a peak, and not on it.
fn Bell.dip_distance(self, dip_width: F64) -> F64 { max(3.5 * (@width + dip_width), 5.0 * @width) }

// Up to six dips, most of them just before or after a peak. As README.md asks, each has straight
// baseline on its other side, and no bend before the next straight stretch.
fn any_dips(edit rng: random.Rng, baseline: Baseline, bells: [Bell]) -> List<Bell> {
  var found = List<Bell>()
  for _ in 0..rng.between(1, 6) {
    width = between(edit rng, 0.3, 2.5)
    center = if rng.choice(bells) is some(bell) and rng.chance(0.7) {
      bell.center + bell.dip_distance(width) * if rng.chance(0.5) { -1.001 } else { 1.001 }
    } else {
      between(edit rng, 0.0, baseline.seconds())
    }

    beside = bells.filter(bell => (bell.center - center).abs() < bell.dip_distance(width) + 20.0)
    if beside.size <= 1
        and beside.all(bell => (bell.center - center).abs() > bell.dip_distance(width))
        and baseline.is_straight(center, 30.0)
        and beside.all(bell => baseline.is_straight(bell.center, bell.room() + 15.0))
        and found.all(other => (other.center - center).abs() > 45.0) {
      found.push(Bell(center, width, -between(edit rng, 7.0, 11.0).exp()))
    }
  }

  found
}

test "on a clean slope, dips change no area however little noise the upload gives" (seed: u64) {
  var rng = random.new(seed)
  slope = straight(1000.0, 1000.0, between(edit rng, -20_000.0, 20_000.0))

  // README.md asks that a dip is off the peaks' flanks, with 15 seconds of straight baseline on
  // each side. That takes more room with so little noise.
  bells =
    clear_bells(edit rng, slope).filter(bell => slope.is_straight(bell.center, bell.room() + 15.0))
  drawn = any_dips(edit rng, slope, bells).filter(dip => {
    bells.count(bell => (bell.center - dip.center).abs() < bell.room() + dip.room() + 15.0) <= 1
      and bells.all(bell => (bell.center - dip.center).abs() > 5.0 * (bell.width + dip.width))
  })

  peaks = clean_peaks_on(slope, bells + drawn, rng.below(2) * rng.below(4))
  expect peaks.size == bells.size
  for index, peak in peaks { expect is_near(peak.area, bells[index].area()) }
}

// ## README.md's limits on dips
// Under one draw in 1,000 meets one. Each is told from the true signal, so that a fault in the code
// can't pass for it.

// A dip that lands on a peak may cut off its foot. That's a row between the two, far out on the
// peak's flank, that would be a hill even if the dip were bridged exactly.
fn Bell.cuts_off(self, row: Measured, baseline: Baseline, bells: [Bell]) -> Bool {
  time = row.retention_time
  bells.any(bell => {
    levels = List.filled_by(21, step => {
      at = time + (F64(step) - 10.0) * 0.5
      baseline.at(at.clamp(0.0, baseline.seconds() - usual_interval))
        + max(bell.at(at) + @at(at), 0.0)
    })

    (time - bell.center) * (@center - time) > 0.0
      and (time - bell.center).abs() > 3.0 * bell.width
      and bell.at(time) > 1.0
      and (time - @center).abs() < 6.0 * @width
      and levels[..10].any(it => it < levels[10])
      and levels[11..].any(it => it < levels[10])
  })
}

// A dip may be missed if there's a bend between the nearest straight stretches on its two sides.
fn Bell.has_bend_between_stretches(self, baseline: Baseline, everything: [Bell]) -> Bool {
  for step in [-1.0, 1.0] {
    var time = @center, straight_seconds = 0
    while straight_seconds < 15 {
      if not baseline.is_straight(time, 0.5) { return 1.0 < time < baseline.seconds() - 1.0 }

      is_quiet = everything.all(bell => bell.at(time).abs() < 1.0)
      straight_seconds = if is_quiet { straight_seconds + 1 } else { 0 }
      time += step
    }
  }

  false
}

// A gradient may be a peak if taller peaks cover most of the time that it's in its upper half.
fn Baseline.is_covered_by(self, bells: [Bell]) -> Bool {
  levels = List.filled_by(whole(@seconds()), second => (F64(second), @at(F64(second))))
  (foot, top) = (@corners[0].1, @corners.map(corner => corner.1).max() else panic("it has corners"))
  upper = levels.filter(((_, height)) => height > (foot + top) / 2.0)
  2 * upper.count(((time, height)) => height + bells.sum(bell => bell.at(time)) > top) > upper.size
}

fn Baseline.bends_under(self, row: Measured) -> Bool {
  @corners.any(corner => F64(row.start) * usual_interval < corner.0 < F64(row.end) * usual_interval)
}

// The peaks are just the bells, with their true areas, unless one of those limits says why not.
fn expect_dips_to_change_nothing(
  baseline: Baseline,
  bells: [Bell],
  drawn: [Bell],
  detector: Detector,
) {
  peaks = peaks_on(baseline, bells + drawn, detector)

  // None of them lets a peak be lost.
  for bell in bells {
    expect peaks.any(peak => {
      (peak.retention_time - bell.center).abs() < bell.width and peak.area > 0.97 * bell.area()
    })
  }

  missed = drawn.filter(dip => dip.has_bend_between_stretches(baseline, bells + drawn))
  cutting = drawn.filter(dip => peaks.any(row => dip.cuts_off(row, baseline, bells)))

  // A foot is a peak on a curve, so it may be fused with a gradient, which then adds area.
  is_gradient_taken = peaks.any(row => baseline.bends_under(row))
    and (not cutting.is_empty() or baseline.is_covered_by(bells))
  if missed.is_empty() and not is_gradient_taken {
    but_feet = peaks.filter(row => {
      row.height > bells.sum(bell => bell.at(row.retention_time))
        or not cutting.any(dip => dip.cuts_off(row, baseline, bells))
    })

    expect_areas(but_feet, :baseline, bells.map(bell => bell.area()))
  }

  // The other dips still have to change nothing.
  others = drawn.filter(dip => not missed.has(dip) and not cutting.has(dip))
  if others.size < drawn.size {
    expect_dips_to_change_nothing(baseline, bells, others, detector)
  }
}

fn expect_drawn_dips_to_change_nothing(seed: u64) {
  var rng = random.new(seed)
  baseline = if rng.chance(0.5) { level(1000.0) } else { any_gradient(edit rng) }
  bells = clear_bells(edit rng, baseline)
  drawn = any_dips(edit rng, baseline, bells)
  expect_dips_to_change_nothing(baseline, bells, drawn, any_detector(edit rng))
}

test "dips make no peak and change no area, on a level baseline or a gradient" (seed: u64) {
  expect_drawn_dips_to_change_nothing(seed)
}

test "a draw that meets one of README.md's limits still keeps the rule" {
  (cuts_a_foot, fuses_a_foot, has_a_bend, is_covered) =
    (u64(96_722_570_728), u64(71_091), u64(145_329), u64(398_315))
  expect_drawn_dips_to_change_nothing(each(cuts_a_foot, fuses_a_foot, has_a_bend, is_covered))
}

test "a shallow dip on a steep gradient is bridged, though one stretch is on a broad peak's foot" {
  expect_drawn_dips_to_change_nothing(u64(each(75_437, 94_116)))
}
