// Whole microseconds say exactly which samples are inside, where 3 × 0.1 is over 0.3 in floats.
test "a window has just the samples whose times lie in it" (
  micros: u32,
  is_round: Bool,
  first: u8,
  last: u8,
  nudges: (u8, u8),
) {
  step = if is_round { 100_000 } else { 1 + Int(micros) % 3_600_000_000 }
  from = max(Int(first) % 24 * step + Int(nudges.0) % 3 - 1, 0)
  to = max(Int(last) % 24 * step + Int(nudges.1) % 3 - 1, 0)
  positions: List<Count> = List.filled_by(20, at => at)
  inside = positions.filter(at => from <= at * step <= to)

  window = Window { from: F64(from) / 1e6, to: F64(to) / 1e6 }
  found = cut(positions, none, F64(step) / 1e6, window) catch refusal {
    expect inside.size < 3 and (refusal == :starts_too_late) == (from > 17 * step)
    return
  }

  expect inside.size >= 3 and found == Excerpt { offset: inside[0], samples: inside }
}

test "a difference is refused just if it's beyond the limit, and among the integrated samples" {
  sign = each(1, -1)
  limit = sign * 1_000_000_000_000
  samples: List<Count> = [limit, 0, limit - sign, 0]
  blank: List<Count> = [-sign, 0, -sign, 0]
  expect cut(samples, blank, 1.0, Window {}) fails :out_of_range
  expect cut(samples, blank, 1.0, Window { from: 1.0 }).samples == [0, limit, 0]
}
