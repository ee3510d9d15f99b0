// Why the rows of a tree of peaks are sound, however they're joined up.
part of measure

spec fn are_apart(peaks: [Peak]) -> Bool {
  every i in 0..peaks.size {
    every j in i + 1..peaks.size { peaks[i].end < peaks[j].start }
  }
}

// The parent isn't one of the `count` rows that follow the first `before`.
spec fn is_outside(parent: Int?, before: Int, count: Int) -> Bool {
  if parent is some(number) { number <= before or before + count < number }
}

// `after` is `before`, and then the rows of these peaks.
spec fn extends(before: [Measured], after: [Measured], peaks: [Peak], parent: Int?) -> Bool {
  after.size == before.size + total(peaks)
    and identical(after[..before.size], before)
    and are_nested(after[before.size..], before.size, parent)
    and lie_in(after[before.size..], peaks)
    and are_rows_of(after[before.size..], peaks, parent is not none)
}

// Like `are_sound`, for rows that follow `before` others. Each has `parent`, or rides on one of
// them.
spec fn are_nested(rows: [Measured], before: Int, parent: Int?) -> Bool {
  opaque
  (every index, row in rows {
    row.number == before + index + 1
      and row.start < row.apex < row.end
      and (row.split == :skim) == (row.parent is not none)
      and (row.parent == parent
        or (row.parent is some(number)
          and before < number <= before + rows.size
          and rides_on(row, rows[number - before - 1])))
  }) and are_in_order(rows)
}

spec fn lie_in(rows: [Measured], peaks: [Peak]) -> Bool {
  every row in rows {
    any peak in peaks { peak.start <= row.start and row.end <= peak.end }
  }
}

proof fn split_total(peaks: [Peak], index: Int) {
  require 0 <= index < peaks.size
  claim total(peaks[..index + 1]) == total(peaks[..index]) + total([peaks[index]])
  claim total(peaks[..index + 1]) <= total(peaks)

  prove total(peaks) == total(peaks[..index + 1]) + total(peaks[index + 1..])
}

proof fn join_families(
  before: [Measured],
  so_far: [Measured],
  after: [Measured],
  peaks: [Peak],
  index: Int,
  parent: Int?,
) {
  require 0 <= index < peaks.size, are_apart(peaks), is_outside(parent, before.size, total(peaks))
  require extends(before, so_far, peaks[..index], parent),
    extends(so_far, after, [peaks[index]], parent)
  claim extends(before, after, peaks[..index + 1], parent)

  split_total(peaks, index)
  (left, right) = (so_far[before.size..], after[so_far.size..])
  prove identical(after[before.size..], left + right)
  prove every row in left { row.end < peaks[index].start }
  prove every row in right { peaks[index].start <= row.start }
  join_nested(left, right, before.size, parent, peaks[index].start)
  join_rows(left, peaks[..index], right, [peaks[index]], parent is not none)
  prove identical(peaks[..index + 1], peaks[..index] + [peaks[index]])
  prove lie_in(left + right, peaks[..index + 1])
}

proof fn join_nested(left: [Measured], right: [Measured], before: Int, parent: Int?, border: Int) {
  require are_nested(left, before, parent), are_nested(right, before + left.size, parent)
  require every row in left { row.end < border }
  require every row in right { border <= row.start }
  claim are_nested(left + right, before, parent)
}

proof fn join_rows(
  left: [Measured],
  left_peaks: [Peak],
  right: [Measured],
  right_peaks: [Peak],
  are_riders: Bool,
) {
  require are_rows_of(left, left_peaks, are_riders), are_rows_of(right, right_peaks, are_riders)
  claim are_rows_of(left + right, left_peaks + right_peaks, are_riders)

  prove every at: Int {
    has_apex(left_peaks + right_peaks, at)
      == (has_apex(left_peaks, at) or has_apex(right_peaks, at))
  }
}

proof fn join_riders(
  before: [Measured],
  with_front: [Measured],
  row: Measured,
  after: [Measured],
  peak: Peak,
  on_front: Int,
) {
  require 0 <= on_front <= peak.riders.size
  require every index, rider in peak.riders { (index < on_front) == (rider.apex < peak.apex) }
  require describes(row, peak, row.parent is not none), row.number == with_front.size + 1
  require is_outside(row.parent, before.size, total([peak]))
  require extends(before, with_front, peak.riders[..on_front], row.number)
  require extends(with_front + [row], after, peak.riders[on_front..], row.number)
  claim extends(before, after, [peak], row.parent)

  (front, tail) = (with_front[before.size..], after[with_front.size + 1..])
  prove total([peak]) == 1 + total(peak.riders[..on_front]) + total(peak.riders[on_front..])
  prove identical(after[before.size..], front + [row] + tail)
  prove every rider in front { peak.start <= rider.start and rider.end < peak.apex }
  prove every rider in tail { peak.apex < rider.start and rider.end <= peak.end }
  nest_riders(front, row, tail, before.size)
  join_rows(front, peak.riders[..on_front], tail, peak.riders[on_front..], true)
  prove identical(peak.riders, peak.riders[..on_front] + peak.riders[on_front..])
  add_parents_row(front, row, tail, peak)
  prove lie_in(front + [row] + tail, [peak])
}

proof fn nest_riders(front: [Measured], row: Measured, tail: [Measured], before: Int) {
  require row.number == before + front.size + 1, row.start < row.apex < row.end
  require (row.split == :skim) == (row.parent is not none)
  require is_outside(row.parent, before, front.size + 1 + tail.size)
  require are_nested(front, before, row.number), are_nested(tail, row.number, row.number)
  require every rider in front { row.start <= rider.start and rider.end < row.apex }
  require every rider in tail { row.apex < rider.start and rider.end <= row.end }
  claim are_nested(front + [row] + tail, before, row.parent)
}

proof fn add_parents_row(front: [Measured], row: Measured, tail: [Measured], peak: Peak) {
  require describes(row, peak, row.parent is not none), are_rows_of(front + tail, peak.riders, true)
  claim are_rows_of(front + [row] + tail, [peak], row.parent is not none)
}
