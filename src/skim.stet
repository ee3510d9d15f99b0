// The choice between a tangent skim and a perpendicular drop.

pub type Fraction = Decimal(4)

// A lab's height-ratio setting. At 0 nothing is skimmed.
pub type SkimRatio = Fraction where 0 <= it <= 1

// The rule, for claims: height < ratio × other, with nothing rounded.
pub spec fn is_below(height: Int, ratio: SkimRatio, other: Int) -> Bool {
  height * 10_000 < ratio.units * other
}

// Whether a pair is split by a drop, since neither is small enough to skim.
pub spec fn are_comparable(left: Int, right: Int, ratio: SkimRatio) -> Bool {
  not is_below(left, ratio, right) and not is_below(right, ratio, left)
}

fn can_ride(height: Int, parent_height: Int, ratio: SkimRatio) -> Bool {
  claim result == is_below(height, ratio, parent_height)

  i128(height) * 10_000 < i128(ratio.units) * parent_height
}

// A cluster's peaks from `first` to `last`. All but `parent` are skimmed off it.
pub data Family { first: Int, parent: Int, last: Int }

// The families are in order, each of the first `count` peaks is in exactly one, and the rule holds
// both inside each family and between neighbors.
pub spec fn follow_rule(found: [Family], heights: [Int], count: Int, ratio: SkimRatio) -> Bool {
  (if found.is_empty() {
    count == 0
  } else {
    found[0].first == 0 and found[found.size - 1].last == count - 1
  })
    and (every family in found {
      0 <= family.first <= family.parent <= family.last < heights.size
        and every rider in family.first..family.last + 1 {
          rider == family.parent or is_below(heights[rider], ratio, heights[family.parent])
        }
    })
    and every i in 1..found.size {
      found[i].first == found[i - 1].last + 1
        and are_comparable(heights[found[i - 1].parent], heights[found[i].parent], ratio)
    }
}

// Decides which of a cluster's peaks are skimmed. A drop goes between each family and the next.
// `heights` are those of the apexes, and `valleys[i]` is the height of the valley after peak i.
pub fn families(heights: [Int], valleys: [Int], ratio: SkimRatio) -> List<Family> {
  require every height in heights { height > 0 }
  claim follow_rule(result, heights, heights.size, ratio)

  // The plain case of just two peaks.
  claim if heights is [left, right] {
    (result.size == 1) == is_below(min(left, right), ratio, max(left, right))
  }

  // A peak is never skimmed off one that's no taller.
  claim every family in result {
    every rider in family.first..family.last + 1 {
      rider == family.parent or heights[rider] < heights[family.parent]
    }
  }

  var found = List<Family>()
  for index, height in heights {
    // The peaks so far are split as if the cluster ended here.
    invariant follow_rule(found, heights, index, ratio)

    // Smaller peaks before this one ride on its front.
    var first = index
    while found.last() is some(before) and can_ride(heights[before.parent], height, ratio) {
      invariant 0 <= first <= index and follow_rule(found, heights, first, ratio)
      invariant every rider in first..index { is_below(heights[rider], ratio, height) }

      first = before.first
      _ = found.pop()
    }

    if found.last() is some(before) and can_ride(height, heights[before.parent], ratio) {
      found[found.size - 1].last = index
    } else {
      found.push(Family { first, parent: index, last: index })
    }
  }

  for index in 1..found.size {
    first = first_after_drop(found[index - 1], found[index], heights, valleys, ratio)
    found[index - 1].last = first - 1
    found[index].first = first
  }

  found
}

// A peak between two larger ones may be small enough to ride on either. The drop then goes at the
// lowest valley that the rule allows, so each rider stays on the slope that it sits on.
fn first_after_drop(
  left: Family,
  right: Family,
  heights: [Int],
  valleys: [Int],
  ratio: SkimRatio,
) -> Int {
  require left.parent < right.first
  claim left.parent < result <= right.first
  claim every rider in result..right.first {
    is_below(heights[rider], ratio, heights[right.parent])
  }

  var best = right.first, first = right.first
  while first - 1 > left.parent and can_ride(heights[first - 1], heights[right.parent], ratio) {
    invariant every rider in first..right.first {
      is_below(heights[rider], ratio, heights[right.parent])
    }

    first -= 1
    if valleys[first - 1] < valleys[best - 1] { best = first }
  }

  best
}
