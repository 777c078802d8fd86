// Sums of whole-number variables, such as `length - 2 * cut + 1`. A variable is known by its
// position. Arithmetic gives none if a number in the answer wouldn't fit in an Int.

part proofs/linear

// The last coefficient is never 0, so equal sums are equal values.
pub data Linear { coefficients: List<Int> = [], constant: Int = 0 }

// A value for each variable. As in Python, the values can be of any size.
pub spec data Point { values: [Int] }

pub spec fn Point.at(self, variable: Int) -> Int { item_or_zero(@values, variable) }

spec fn item_or_zero(items: [Int], at: Int) -> Int {
  if 0 <= at < items.size { items[at] } else { 0 }
}

spec fn dot(coefficients: [Int], point: Point, count: Int) -> Int {
  if count <= 0 { return 0 }
  dot(coefficients, point, count - 1) + item_or_zero(coefficients, count - 1) * point.at(count - 1)
}

pub spec fn value(sum: Linear, point: Point) -> Int {
  dot(sum.coefficients, point, sum.coefficients.size) + sum.constant
}

pub fn constant(number: Int) -> Linear {
  claim every point: Point { value(result, point) == number }

  Linear { constant: number }
}

pub fn variable(position: Size) -> Linear {
  claim every point: Point { value(result, point) == point.at(position) }

  var coefficients = List.filled(position, 0)
  coefficients.push(1)
  prove every point: Point { dot(coefficients, point, position) == 0 }

  Linear { coefficients }
}

pub fn Linear.coefficient(self, position: Size) -> Int {
  if position < @coefficients.size { @coefficients[position] } else { 0 }
}

pub fn Linear.as_constant(self) -> Int? {
  if @coefficients.is_empty() { @constant } else { none }
}

// The variables whose coefficients aren't 0.
pub fn Linear.variables(self) -> List<Size> {
  var found = List<Size>()
  for position, coefficient in @coefficients {
    if coefficient != 0 { found.push(position) }
  }

  found
}

fn weighted_sum(a: Int, a_times: Int, b: Int, b_times: Int) -> Int? {
  claim if result is some(sum) { sum == a_times * a + b_times * b }

  (try a.checked_mul(a_times)).checked_add(try b.checked_mul(b_times))
}

pub fn combine(a: Linear, a_times: Int, b: Linear, b_times: Int) -> Linear? {
  claim if result is some(sum) {
    every point: Point {
      value(sum, point) == a_times * value(a, point) + b_times * value(b, point)
    }
  }

  size = max(a.coefficients.size, b.coefficients.size)
  var coefficients = List<Int>()
  for at in 0..size {
    coefficients.push(try weighted_sum(a.coefficient(at), a_times, b.coefficient(at), b_times))
  }

  while coefficients.last() == 0 { _ = coefficients.pop() }

  sum = Linear {
    coefficients,
    constant: try weighted_sum(a.constant, a_times, b.constant, b_times),
  }

  prove every point: Point {
    value(sum, point) == a_times * value(a, point) + b_times * value(b, point)
  } by {
    dot_of_combined(sum.coefficients, a.coefficients, a_times, b.coefficients, b_times, point, size)
    dot_of_zeros(sum.coefficients, point, sum.coefficients.size, size)
    dot_of_zeros(a.coefficients, point, a.coefficients.size, size)
    dot_of_zeros(b.coefficients, point, b.coefficients.size, size)
  }

  sum
}

pub fn Linear.plus(self, other: Linear) -> Linear? { combine(self, 1, other, 1) }
pub fn Linear.minus(self, other: Linear) -> Linear? { combine(self, 1, other, -1) }
pub fn Linear.times(self, factor: Int) -> Linear? { combine(self, factor, Linear {}, 0) }
pub fn Linear.shifted(self, amount: Int) -> Linear? { @plus(constant(amount)) }

// The point whose first variables have the values of `sums`, and whose others are unchanged.
pub spec fn moved(point: Point, sums: [Linear]) -> Point {
  others = point.values[min(sums.size, point.values.size)..]
  Point { values: sums.map(sum => value(sum, point)) + others }
}

// Replaces the first variables with `sums`, all at once.
pub fn Linear.substituted(self, sums: [Linear]) -> Linear? {
  claim if result is some(sum) {
    every point: Point { value(sum, point) == value(self, moved(point, sums)) }
  }

  var total = copy self
  for at, sum in sums {
    invariant every point: Point { value(total, point) == value(self, moved(point, sums[..at])) }

    total = try combine(total, 1, try sum.minus(variable(at)), @coefficient(at))
    prove every point: Point {
      value(total, point) == value(self, moved(point, sums[..at + 1]))
    } by {
      dot_after_change(
        @coefficients,
        moved(point, sums[..at]),
        moved(point, sums[..at + 1]),
        at,
        @coefficients.size,
      )
    }
  }

  total
}

// Divides out the coefficients' common factor, and rounds the constant down. For whole numbers,
// `2 * n - 1 >= 0` says no more than `n - 1 >= 0`.
pub fn Linear.tightened(self) -> Linear {
  claim every point: Point { (value(result, point) >= 0) == (value(self, point) >= 0) }

  var factor = 0
  for coefficient in @coefficients {
    if coefficient == Int.min_value() { return self }  // Its size doesn't fit in an Int.
    factor = factor.gcd(coefficient)
  }

  if factor <= 1 or not @coefficients.all(each => each % factor == 0) { return self }
  coefficients = @coefficients.map(each => each / factor)
  prove every point: Point {
    dot(@coefficients, point, coefficients.size)
      == factor * dot(coefficients, point, coefficients.size)
  } by {
    dot_of_combined(@coefficients, coefficients, factor, [], 0, point, coefficients.size)
  }

  Linear { coefficients, constant: @constant.floor_div(factor) }
}
