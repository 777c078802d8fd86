// Statements about whole-number variables: comparisons of sums, joined by "and" and "or".
import ./linear { Linear, Point, moved, value }

pub type Formula =
  | at_least(Linear, Linear)
  | above(Linear, Linear)
  | all(List<Formula>)
  | any(List<Formula>)

pub spec fn holds(formula: Formula, point: Point) -> Bool {
  match formula {
    :at_least(left, right) => value(left, point) >= value(right, point)
    :above(left, right) => value(left, point) > value(right, point)
    :all(parts) => every part in parts { holds(part, point) }
    :any(parts) => any part in parts { holds(part, point) }
  }
}

pub const anything: Formula = :all([])

pub fn equal(left: Linear, right: Linear) -> Formula {
  :all([:at_least(left, right), :at_least(right, left)])
}

pub fn unequal(left: Linear, right: Linear) -> Formula {
  :any([:above(left, right), :above(right, left)])
}

pub fn Formula.negated(self) -> Formula {
  claim every point: Point { holds(result, point) == not holds(self, point) }

  match self {
    :at_least(left, right) => :above(right, left)
    :above(left, right) => :at_least(right, left)
    :all(parts) => :any(parts.map(part => part.negated()))
    :any(parts) => :all(parts.map(part => part.negated()))
  }
}

// Replaces the first variables with `sums`. It's none if a number wouldn't fit.
pub fn Formula.substituted(self, sums: [Linear]) -> Formula? {
  claim if result is some(formula) {
    every point: Point { holds(formula, point) == holds(self, moved(point, sums)) }
  }

  match self {
    :at_least(left, right) => :at_least(try left.substituted(sums), try right.substituted(sums))
    :above(left, right) => :above(try left.substituted(sums), try right.substituted(sums))
    :all(parts) => :all(try each_substituted(parts, sums))
    :any(parts) => :any(try each_substituted(parts, sums))
  }
}

fn each_substituted(parts: [Formula], sums: [Linear]) -> List<Formula>? {
  claim if result is some(done) {
    done.size == parts.size and every at in 0..parts.size {
      every point: Point {
        holds(done[at], point) == holds(parts[at], moved(point, sums))
      }
    }
  }

  var done = List<Formula>()
  for part in parts { done.push(try part.substituted(sums)) }
  done
}

// The variables that it mentions, perhaps more than once.
pub fn Formula.variables(self) -> List<Size> {
  match self {
    :at_least(left, right) | :above(left, right) => left.variables() + right.variables()
    :all(parts) | :any(parts) => parts.flat_map(part => part.variables())
  }
}

// The comparisons that it's made of.
pub fn Formula.comparisons(self) -> List<Formula> {
  match self {
    :at_least(_, _) | :above(_, _) => [self]
    :all(parts) | :any(parts) => parts.flat_map(part => part.comparisons())
  }
}

// For a comparison, a sum that's at least 0 just when the comparison holds.
pub fn Formula.as_fact(self) -> Linear? {
  claim if result is some(fact) {
    every point: Point { (value(fact, point) >= 0) == holds(self, point) }
  }

  match self {
    :at_least(left, right) => (try left.minus(right)).tightened()
    :above(left, right) => (try (try left.minus(right)).shifted(-1)).tightened()
    :all(_) | :any(_) => none
  }
}
