// Works out one integration, from a run's samples to the peaks that are stored. It cuts out the
// samples that were asked for, bridges their dips, splits them into peaks and measures those.
import json
import sql { Row }
import ./dips
import ./excerpt { Excerpt, Window }
import ./integrate { Method }
import ./measure { Interval, Measured, Trace }
import ./retention { Ladder, Standard }
import ./signal { Count, Criteria, Noise }
import ./skim { SkimRatio }

// A real run has thousands at most. More means that its noise was taken for peaks.
pub const max_peaks = 50_000

// A run's trace, and the settings of one of its integrations.
pub data Input is Row {
  samples: List<Count>,
  standards: json.AsText<List<Standard>>,
  interval_seconds: Interval,
  noise: Noise,
  skim_ratio: SkimRatio,
  window: Window = Window {},
  blank: List<Count>? = none,
}

pub type Finding = peaks(List<Measured>) | too_many_peaks

pub fn find(input: Input) -> Finding {
  claim if result is :peaks(rows) { measure.are_sound(rows, 0, input.samples.size) }

  // The rows are those of its own part of the run's trace, under its own settings.
  claim any excerpt.cut(uploaded, blank, interval, window) returned part {
    uploaded == input.samples
      and blank == input.blank
      and identical(interval, input.interval_seconds)
      and identical(window, input.window)
      and any find_in(given, settings) returned found {
        given == part and identical(settings, input) and identical(found, result)
      }
  }

  part = excerpt.cut(input.samples, input.blank, input.interval_seconds, input.window) catch _ {
    panic("the request checked its settings")
  }

  find_in(part, input)
}

fn find_in(take part: Excerpt, input: Input) -> Finding {
  claim if result is :peaks(rows) {
    measure.are_sound(rows, part.offset, (old part).samples.size)
  }

  // The rows are the peaks of these samples alone, shifted by their offset, and none is left out.
  claim any integrate.find_peaks(bridged, used) returned found {
    dips.is_bridged((old part).samples, bridged, max(input.noise, 1), input.interval_seconds)
      and used.criteria.noise == input.noise
      and used.criteria.max_width == signal.max_width(input.interval_seconds)
      and used.skim_ratio == input.skim_ratio
      and match result {
        :peaks(rows) =>
          rows.size <= max_peaks and measure.are_rows_of(rows, found, part.offset, false)
        :too_many_peaks => measure.total(found) > max_peaks
      }
  }

  var samples = take part.samples
  dips.bridge(edit samples, input.noise, input.interval_seconds)
  criteria = Criteria(input.noise, input.interval_seconds)
  peaks = integrate.find_peaks(samples, Method { criteria, skim_ratio: input.skim_ratio })
  if measure.count_all(peaks) > max_peaks { return :too_many_peaks }

  ladder = Ladder.of(input.standards.value) else panic("the upload checked the standards")
  trace = Trace { samples, offset: part.offset, interval: input.interval_seconds, ladder }
  :peaks(measure.measure_all(trace, peaks))
}
