fn grouped(heights: [Int], valleys: [Int], ratio: SkimRatio = 0.1) -> List<(Int, Int, Int)> {
  families(heights, valleys, ratio).map(family => (family.first, family.parent, family.last))
}

test "a pair is skimmed only below the fraction, on a tail or on a front" {
  expect grouped([1000, 99], [50]) == [(0, 0, 1)]
  expect grouped([99, 1000], [50]) == [(0, 1, 1)]
  expect grouped([1000, 100], [50]) == [(0, 0, 0), (1, 1, 1)]
  expect grouped([100, 1000], [50]) == [(0, 0, 0), (1, 1, 1)]
}

test "a ratio of 0 skims nothing, and a ratio of 1 all but a tie" {
  expect grouped([1000, 1], [1], 0).size == 2
  expect grouped([1000, 999], [1], 1).size == 1
  expect grouped([1000, 1000], [1], 1).size == 2
}

test "the largest heights are compared exactly" {
  expect grouped([4_000_000_000_000_000_000, 399_999_999_999_999_999], [1]).size == 1
  expect grouped([4_000_000_000_000_000_000, 400_000_000_000_000_000], [1]).size == 2
}

test "several small peaks ride on one tail, until one is too large" {
  expect grouped([1000, 80, 70, 110], [60, 50, 40]) == [(0, 0, 2), (3, 3, 3)]
}

test "a small peak between two large ones rides on the side of its higher valley" {
  expect grouped([1000, 50, 900], [40, 10]) == [(0, 0, 1), (2, 2, 2)]
  expect grouped([1000, 50, 900], [10, 40]) == [(0, 0, 0), (1, 2, 2)]
  expect grouped([1000, 50, 900], [10, 10]) == [(0, 0, 1), (2, 2, 2)]

  // It's too large for the second, whatever the valleys say.
  expect grouped([1000, 50, 400], [10, 40]) == [(0, 0, 1), (2, 2, 2)]
}
