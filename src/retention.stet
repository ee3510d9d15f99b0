// Turns a retention time into a retention index, by the run's reference standards.
import json { Json }

pub type Seconds = F64 where 0.0 <= it <= 10_000_000_000.0
pub type Index = F64 where 0.0 <= it <= 1_000_000.0

// For an n-alkane, the index is 100 times its number of carbons.
pub data Standard is Json { index: Index, time: Seconds }

// The shortest time that the service tells apart, in seconds.
pub const resolution = 0.000_001

// At least two standards, in order of both time and index.
pub type Ladder { standards: List<Standard> }

// The standards may come in any order.
pub fn Ladder.of(standards: [Standard]) -> Ladder? {
  if standards.size < 2 { return none }

  in_order = standards.sorted_by(standard => standard.time)
  for at in 1..in_order.size {
    (earlier, later) = (in_order[at - 1], in_order[at])
    if later.time - earlier.time < resolution or later.index <= earlier.index { return none }
  }

  Ladder { standards: in_order }
}

// The linear index of van den Dool and Kratz. Beyond the ladder, its nearest step is extended.
pub fn Ladder.index_at(self, time: F64) -> F64 {
  inner = @standards[1..@standards.size - 1]
  step = inner.partition_point(standard => standard.time <= time)
  (earlier, later) = (@standards[step], @standards[step + 1])
  earlier.index
    + (later.index - earlier.index) * ((time - earlier.time) / (later.time - earlier.time))
}
