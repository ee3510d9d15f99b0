// The runs, filters and orders that several scenes send.
import json { Json }
import /src/query/columns

pub data Standard is Json { index: F64, time: F64 }

// The body of `POST /runs`. It has none of the server's limits, so that a test can break them.
pub data Upload is Json {
  samples: List<Int>,
  name: Text? = none,
  column: Text = "C18-B",
  interval: F64 = 0.5,
  noise: Int? = none,
  standards: List<Standard> = standards_at(1.0, 3.0),
}

// The standards whose indexes are 800 and 900, at these times.
pub fn standards_at(first: F64, second: F64) -> List<Standard> {
  [Standard { index: 800.0, time: first }, Standard { index: 900.0, time: second }]
}

// A large peak, with one of 99 counts on its tail.
pub const rider_run = Upload { samples: [0, 500, 1000, 300, 60, 99, 20, 10, 5, 0] }

// One peak, whose area is 400 times `scale` and whose tailing factor is about 2.
pub fn tailing_run(scale: Int) -> Upload {
  Upload { samples: [0, 100, 200, 166, 134, 100, 66, 34, 0].map(level => level * scale) }
}

// Four peaks, each taller than the last.
pub const rising_run = Upload { samples: [0, 0, 100, 0, 0, 200, 0, 0, 300, 0, 0, 400, 0, 0] }

// A large peak with a rider, which a ratio of 0.05 splits off by a drop. Its standards are out of
// order, which is allowed.
pub const disputed_run = Upload {
  samples: [0, 0, 9000, 5000, 2500, 1000, 500, 800, 200, 100, 0],
  standards: standards_at(0.5, 4.5).reversed(),
}

// Its peaks under each of those splits, as `outlines_in` gives them.
pub const skimmed: List<Text> = ["baseline 1 2 10 9325", "skim 6 7 8 225"]
pub const dropped: List<Text> = ["drop 1 2 5 8750", "drop 6 7 10 800"]

pub const try_a_drop: Str = `{"reason":"Try a drop","skim_ratio":0.05}`

// A contaminant's peak by itself, and then added to the disputed run, where it's under the rider.
pub const blank_run = Upload { samples: [0, 0, 0, 0, 0, 100, 400, 600, 400, 100, 0] }

pub const contaminated_run = Upload {
  samples: [0, 0, 9000, 5000, 2500, 1100, 900, 1400, 600, 200, 0],
}

pub const spec_filter: Str = `area >= 5000 and tailing > 1.8 and run.column = "C18-B"`

// Orders by area and then by every other column, or all but the name or the column.
pub fn longest_sorts() -> List<Text> {
  all_keys = columns.peak_names() + columns.run_names().map(column => "run.{column}")
  ["", "run.name", "run.column"].map(left_out => {
    "area," + all_keys.filter(key => key != left_out).join(",")
  })
}

// README.md's limit, for a run that has `text` as both its name and its column.
pub fn is_too_long_to_go_on(sort: Str, text: Str) -> Bool {
  sort.contains("run.name,run.column") and 2 * text.size > 800
}
