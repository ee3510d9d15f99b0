fn ladder(steps: [(Index, Seconds)]) -> Ladder? {
  Ladder.of(steps.map(((index, time)) => Standard { index, time }))
}

test "an index is interpolated between standards, and extended beyond them" {
  alkanes = ladder([(1000.0, 40.0), (800.0, 10.0), (900.0, 20.0)]) else panic("it's valid")
  for (time, index) in [
    (10.0, 800.0),
    (15.0, 850.0),
    (20.0, 900.0),
    (25.0, 925.0),
    (40.0, 1000.0),
  ] {
    expect alkanes.index_at(time) == index
  }

  expect alkanes.index_at(5.0) == 750.0 and alkanes.index_at(60.0) == 1100.0
}

test "standards have to be two or more, and rise in both time and index" {
  expect ladder([]) is none and ladder([(800.0, 10.0)]) is none
  expect ladder([(800.0, 10.0), (900.0, 10.0)]) is none
  expect ladder([(800.0, 10.0), (800.0, 20.0)]) is none
  expect ladder([(900.0, 10.0), (800.0, 20.0)]) is none
}

test "every index is a finite number" (standards: List<Standard>, time: Seconds) {
  if Ladder.of(standards) is some(valid) { expect valid.index_at(time).is_finite() }
}
