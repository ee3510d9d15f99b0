// Why the rows of a tree of peaks are sound, however they're joined up.
part of measure

spec fn are_apart(peaks: [Peak]) -> Bool {
  every i in 0..peaks.size {
    every j in i + 1..peaks.size { peaks[i].end < peaks[j].start }
  }
}

// The parent isn't one of the `count` rows that follow the first `before`.
spec fn is_outside(parent: Int?, before: Int, count: Int) -> Bool {
  if parent is some(number) { number <= before or before + count < number }
}

// `after` is `before`, and then the rows of these peaks.
spec fn extends(
  before: [Measured],
  after: [Measured],
  peaks: [Peak],
  offset: Int,
  parent: Int?,
) -> Bool {
  after.size == before.size + total(peaks)
    and identical(after[..before.size], before)
    and are_nested(after[before.size..], before.size, parent)
    and lie_in(after[before.size..], peaks, offset)
    and are_rows_of(after[before.size..], peaks, offset, parent is not none)
}

// Like `are_sound`, for rows that follow `before` others. Each has `parent`, or rides on one of
// them.
spec fn are_nested(rows: [Measured], before: Int, parent: Int?) -> Bool {
  opaque
  (every index, row in rows {
    row.number == before + index + 1
      and row.start < row.apex < row.end
      and (row.split == :skim) == (row.parent is not none)
      and (row.parent == parent
        or (row.parent is some(number)
          and before < number <= before + rows.size
          and rides_on(row, rows[number - before - 1])))
  }) and are_in_order(rows)
}

spec fn lie_in(rows: [Measured], peaks: [Peak], offset: Int) -> Bool {
  every row in rows {
    any peak in peaks {
      offset + peak.start <= row.start and row.end <= offset + peak.end
    }
  }
}

proof fn join_families(
  before: [Measured],
  so_far: [Measured],
  after: [Measured],
  peaks: [Peak],
  index: Int,
  offset: Int,
  parent: Int?,
) {
  require 0 <= index < peaks.size, are_apart(peaks), is_outside(parent, before.size, total(peaks))
  require extends(before, so_far, peaks[..index], offset, parent),
    extends(so_far, after, [peaks[index]], offset, parent)
  claim extends(before, after, peaks[..index + 1], offset, parent)

  (left, right) = (so_far[before.size..], after[so_far.size..])
  prove every row in left { row.end < offset + peaks[index].start }
  join_rows(left, peaks[..index], right, [peaks[index]], offset, parent is not none)
}

proof fn join_rows(
  left: [Measured],
  left_peaks: [Peak],
  right: [Measured],
  right_peaks: [Peak],
  offset: Int,
  are_riders: Bool,
) {
  require are_rows_of(left, left_peaks, offset, are_riders),
    are_rows_of(right, right_peaks, offset, are_riders)
  claim are_rows_of(left + right, left_peaks + right_peaks, offset, are_riders)
}

proof fn join_riders(
  before: [Measured],
  with_front: [Measured],
  row: Measured,
  after: [Measured],
  peak: Peak,
  offset: Int,
  on_front: Int,
) {
  require 0 <= on_front <= peak.riders.size
  require every index, rider in peak.riders { (index < on_front) == (rider.apex < peak.apex) }
  require describes(row, peak, offset, row.parent is not none), row.number == with_front.size + 1
  require is_outside(row.parent, before.size, total([peak]))
  require extends(before, with_front, peak.riders[..on_front], offset, row.number)
  require extends(with_front + [row], after, peak.riders[on_front..], offset, row.number)
  claim extends(before, after, [peak], offset, row.parent)

  (front, tail) = (with_front[before.size..], after[with_front.size + 1..])
  prove every rider in front { row.start <= rider.start and rider.end < row.apex }
  prove every rider in tail { row.apex < rider.start and rider.end <= row.end }
  join_rows(front, peak.riders[..on_front], tail, peak.riders[on_front..], offset, true)
}
