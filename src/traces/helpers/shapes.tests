// The peaks, dips and baselines that synthetic traces are made of.
import math { tau }

// An overloaded column makes triangles, which tail or front. These are as wide at half their height
// as the Gaussian. A solvent rises as that does, and then decays with a time constant.
pub type Form = gaussian | tailing | fronting | decaying(seconds: F64)

// A peak, with its center and its standard deviation in seconds. A dip has a negative height.
pub data Bell { center: F64, width: F64, height: F64, form: Form }

pub fn Bell.new(center: F64, width: F64, height: F64, form: Form = :gaussian) -> Bell {
  Bell { center, width, height, form }
}

// A Gaussian that's this many seconds wide at half its height.
pub fn Bell.by_half_height(center: F64, width: F64, height: F64) -> Bell {
  Bell(center, width / (8.0 * 2.0.ln()).sqrt(), height)
}

// Bells of one width, from each one's center and height.
pub fn bells_of(width: F64, tops: [(F64, F64)]) -> List<Bell> {
  tops.map(((center, height)) => Bell(center, width, height))
}

pub fn Bell.area(self) -> F64 {
  @height * match @form {
    :gaussian => @width * tau.sqrt()
    :tailing | :fronting => @width * 2.35
    :decaying(seconds) => @width * tau.sqrt() / 2.0 + seconds
  }
}

pub fn Bell.at(self, time: F64) -> F64 {
  past = (time - @center) / @width
  @height * match @form {
    :decaying(seconds) if time >= @center => ((@center - time) / seconds).exp()
    :gaussian | :decaying(_) => (-0.5 * past.powi(2)).exp()
    :tailing => max(1.0 - max(past / 4.0, -past / 0.7), 0.0)
    :fronting => max(1.0 - max(past / 0.7, -past / 4.0), 0.0)
  }
}

// README.md's limit is three widths at half height, which is just over seven standard deviations.
pub fn Bell.room(self) -> F64 { 3.0 * 2.355 * @width }

// Straight lines that join each (time, level) to the next. The run ends at the last.
pub data Baseline { corners: List<(F64, F64)> }

pub fn straight(seconds: F64, from: F64, to: F64) -> Baseline {
  Baseline { corners: [(0.0, from), (seconds, to)] }
}

pub fn level(seconds: F64, at: F64 = 1000.0) -> Baseline { straight(seconds, at, at) }

pub const gradient = Baseline {
  corners: [
    (0.0, 1000.0),
    (60.0, 1000.0),
    (660.0, 4000.0),
    (780.0, 4000.0),
    (800.0, 1000.0),
    (900.0, 1000.0),
  ],
}

pub fn Baseline.at(self, time: F64) -> F64 {
  next = @corners.partition_point(corner => corner.0 <= time)
  ((from, from_level), (to, to_level)) = (@corners[next - 1], @corners[next])
  from_level + (to_level - from_level) * (time - from) / (to - from)
}

pub fn Baseline.is_straight(self, time: F64, within_seconds: F64) -> Bool {
  @corners.all(corner => (corner.0 - time).abs() > within_seconds)
}

pub fn Baseline.seconds(self) -> F64 { @corners[@corners.size - 1].0 }
