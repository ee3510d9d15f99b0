// Why the rules still hold when two lists of peaks are joined.
part of integrate

proof fn join_apart(left: [Peak], right: [Peak], start: Int, border: Int, end: Int) {
  require start <= border <= end
  require are_apart_within(left, start, border - 1), are_apart_within(right, border, end)
  claim are_apart_within(left + right, start, end)
}

proof fn join_unfused(left: [Peak], right: [Peak], samples: [Count], method: Method) {
  require follow_ratio(left, samples, method), follow_ratio(right, samples, method)
  require left.is_empty()
    or right.is_empty()
    or left[left.size - 1].baseline.to <= right[0].baseline.from
  claim follow_ratio(left + right, samples, method)
}

proof fn join_apexes(left: [Peak], left_apexes: [Int], right: [Peak], right_apexes: [Int]) {
  require have_apexes(left, left_apexes), have_apexes(right, right_apexes)
  claim have_apexes(left + right, left_apexes + right_apexes)
}

proof fn add_apexes(before: [Peak], peak: Peak, apexes: [Int], family: skim.Family) {
  require 0 <= family.first <= family.parent <= family.last < apexes.size
  require have_apexes(before, apexes[..family.first]), peak.apex == apexes[family.parent]
  require have_apexes(
    peak.riders,
    apexes[family.first..family.parent] + apexes[family.parent + 1..family.last + 1],
  )
  claim have_apexes(before + [peak], apexes[..family.last + 1])
}
