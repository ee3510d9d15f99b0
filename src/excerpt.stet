// Picks out the samples that an integration works on, and subtracts its blank.
import sql { Row }
import ./measure { Interval, time_of }
import ./signal { Count }

// In seconds. It may be past the trace's end.
pub type Bound = F64 where 0.0 <= it

// Both bounds are included. One that's left out is that end of the trace.
pub data Window { from: Bound? = none, to: Bound? = none }

pub Window is Row {
  from as "from_seconds"
  to as "to_seconds"
}

spec fn Window.begins_after(self, time: F64) -> Bool { @from is some(from) and time < from }
spec fn Window.ends_before(self, time: F64) -> Bool { @to is some(to) and time > to }

// `offset` is the first sample's position in the uploaded trace.
pub data Excerpt { offset: Int, samples: List<Count> }

pub table Refusal | field: Str | message: Literal {
  starts_too_late | "from"     | "must leave three samples at least"
  ends_too_soon   | "to"       | "must leave three samples at least"
  blank_too_short | "blank"    | "must have at least as many samples as the run"
  out_of_range    | "blank"    | "must leave every integrated sample within 10^12 counts of 0"
}

const min_samples = 3

pub fn cut(uploaded: [Count], blank: List<Count>?, interval: Interval, window: Window) -> Excerpt {
  claim if succeeds {
    result.samples.size >= 3 and result.is_part_of(uploaded, blank)
  }

  // It begins and ends inside the window, and only samples outside that are left out.
  claim if succeeds {
    not window.begins_after(time_of(result.offset, interval))
      and not window.ends_before(time_of(result.offset + result.samples.size - 1, interval))
      and (every at in 0..result.offset { window.begins_after(time_of(at, interval)) })
      and every at in result.offset + result.samples.size..uploaded.size {
        window.ends_before(time_of(at, interval))
      }
  }

  var start = 0, end = uploaded.size
  if window.from is some(from) {
    while start < end and time_of(start, interval) < from { start += 1 }
  }

  if end - start < min_samples { fail Refusal.starts_too_late }
  if window.to is some(to) {
    while start < end and time_of(end - 1, interval) > to { end -= 1 }
  }

  if end - start < min_samples { fail Refusal.ends_too_soon }
  var samples = copy uploaded[start..end]
  if blank is some(levels) {
    if levels.size < uploaded.size { fail Refusal.blank_too_short }
    for at in start..end {
      samples[at - start] = Count.of(uploaded[at] - levels[at]) else fail Refusal.out_of_range
    }
  }

  Excerpt { offset: start, samples }
}

// Each sample is the one that was uploaded at its position, less the blank's.
spec fn Excerpt.is_part_of(self, uploaded: [Count], blank: List<Count>?) -> Bool {
  0 <= @offset and @offset + @samples.size <= uploaded.size and every at, sample in @samples {
    match blank {
      some(levels) =>
        levels.size >= uploaded.size and sample == uploaded[@offset + at] - levels[@offset + at]
      none => sample == uploaded[@offset + at]
    }
  }
}
