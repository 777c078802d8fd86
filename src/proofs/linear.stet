part of linear

spec fn is_combined(
  sum: [Int],
  a: [Int],
  a_times: Int,
  b: [Int],
  b_times: Int,
  count: Int,
) -> Bool {
  every at in 0..count {
    item_or_zero(sum, at) == a_times * item_or_zero(a, at) + b_times * item_or_zero(b, at)
  }
}

proof fn dot_of_zeros(coefficients: [Int], point: Point, from: Int, to: Int) {
  require 0 <= from <= to, every at in from..to { item_or_zero(coefficients, at) == 0 }
  claim dot(coefficients, point, to) == dot(coefficients, point, from)

  if from < to { dot_of_zeros(coefficients, point, from, to - 1) }
}

proof fn dot_of_combined(
  sum: [Int],
  a: [Int],
  a_times: Int,
  b: [Int],
  b_times: Int,
  point: Point,
  count: Int,
) {
  require is_combined(sum, a, a_times, b, b_times, count)
  claim dot(sum, point, count) == a_times * dot(a, point, count) + b_times * dot(b, point, count)

  if count > 0 {
    dot_of_combined(sum, a, a_times, b, b_times, point, count - 1)
  }
}

proof fn dot_after_change(
  coefficients: [Int],
  before: Point,
  after: Point,
  changed: Int,
  count: Int,
) {
  require changed >= 0, every at in 0..count { at == changed or after.at(at) == before.at(at) }
  claim dot(coefficients, after, count)
    == dot(coefficients, before, count)
      + if changed < count {
        item_or_zero(coefficients, changed) * (after.at(changed) - before.at(changed))
      } else {
        0
      }

  if count > 0 {
    dot_after_change(coefficients, before, after, changed, count - 1)
  }
}
