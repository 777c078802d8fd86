import ./linear { constant }

const x = linear.variable(0)
const y = linear.variable(1)

test "a bound follows through another variable" {
  given: Formula = :all([:above(x, y), :at_least(y, constant(3))])
  expect implies(given, :at_least(x, constant(4)))
  expect not implies(given, :at_least(x, constant(5)))
}

test "a number that's at least 0 and isn't 0 is at least 1" {
  given: Formula = :all([:at_least(x, constant(0)), formula.unequal(x, constant(0))])
  expect implies(given, :at_least(x, constant(1)))
}

test "no whole number is a half" {
  expect is_impossible(formula.equal(Linear { coefficients: [2] }, constant(1)))
}

test "numbers that are too large prove nothing" {
  huge = constant(Int.max_value())
  expect not is_impossible(:all([:above(x, huge), :above(constant(Int.min_value()), y)]))
}

test "projection leaves what's known of one variable" {
  facts = [Linear { coefficients: [1, -1] }, Linear { coefficients: [0, 1], constant: -3 }]
  expect projected(facts, each => each == 0) == [Linear { coefficients: [1], constant: -3 }]
}

// With differences of two variables the method misses nothing, so this checks both directions.
type Offset = Int where -3 <= it <= 3
type Side = first | second | zero

fn Side.sum(self) -> Linear {
  match self {
    :first => x
    :second => y
    :zero => constant(0)
  }
}

fn Side.number(self, first: Int, second: Int) -> Int {
  match self {
    :first => first
    :second => second
    :zero => 0
  }
}

test "the prover agrees with trying every small point" (rules: [(Side, Side, Offset); 4]) {
  parts = rules.map(((left, right, offset)) => {
    Formula.at_least(left.sum(), Linear { ..right.sum(), constant: offset })
  })

  var is_possible = false
  for a in -7..=7 {
    for b in -7..=7 {
      met = rules.map(((left, right, offset)) => left.number(a, b) >= right.number(a, b) + offset)
      if met[0] and met[1] and (met[2] or met[3]) { is_possible = true }
    }
  }

  expect is_impossible(:all([parts[0], parts[1], :any([parts[2], parts[3]])])) == not is_possible
}
