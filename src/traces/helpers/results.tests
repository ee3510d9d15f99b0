// Integrates synthetic traces as an upload would be, and checks their peaks.
import json
import /src/analysis { Input }
import /src/dips
import /src/measure { Interval, Measured, Split }
import /src/retention { Standard }
import /src/signal { Count, Noise }
import /src/skim { SkimRatio }
import ./detectors { Detector, clean, samples_on, usual_interval }
import ./shapes { Baseline, Bell }

const two_standards: List<Standard> = [
  Standard { index: 0.0, time: 0.0 },
  Standard { index: 2.0, time: 1.0 },
]

// An upload, as its job loads it. A peak's index is twice its time.
pub fn input_of(
  take samples: List<Count>,
  given_noise: Noise? = none,
  interval_seconds: Interval = usual_interval,
  skim_ratio: SkimRatio = 0.1,
) -> Input {
  noise = given_noise else signal.estimate_noise(samples, interval_seconds)
  Input { samples, standards: json.AsText(two_standards), interval_seconds, noise, skim_ratio }
}

pub fn peaks_of(input: Input) -> List<Measured> {
  :peaks(peaks) = analysis.find(input) else panic("too many peaks")
  peaks
}

// The peaks of an upload that gives no noise.
pub fn peaks_on(baseline: Baseline, bells: [Bell], detector: Detector) -> List<Measured> {
  peaks_of(input_of(samples_on(baseline, bells, detector), interval_seconds: detector.interval))
}

// A clean trace that's uploaded with a noise of 0 or more. At 0, a bump of one count is a peak, so
// this leaves out those that are under README.md's 8 counts.
pub fn clean_peaks_on(baseline: Baseline, bells: [Bell], noise: Noise) -> List<Measured> {
  peaks_of(input_of(samples_on(baseline, bells, clean), noise)).filter(peak => peak.height >= 8.0)
}

pub fn is_near(area: F64, true_area: F64) -> Bool { (area / true_area - 1.0).abs() < 0.03 }

// These are all of the run's peaks.
pub fn expect_areas(peaks: [Measured], split: Split, areas: [F64]) {
  expect peaks.map(peak => peak.split) == List.filled(areas.size, split)
  for index, peak in peaks { expect is_near(peak.area, areas[index]) }
}

pub fn expect_nothing_bridged(samples: [Count]) {
  var bridged = copy samples
  dips.bridge(edit bridged, signal.estimate_noise(samples, usual_interval), usual_interval)
  expect bridged.sum() == samples.sum()  // A bridge only raises samples.
}
