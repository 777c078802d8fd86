test "terms that cancel leave a constant" {
  expect variable(2).shifted(3)?.minus(variable(2)) == constant(3)
}

test "a sum that doesn't fit is none" {
  expect constant(Int.max_value()).shifted(1) is none
  expect variable(0).times(1 << 62)?.times(2) is none
}

test "variables are replaced all at once" {
  sum = Linear { coefficients: [1, 10, 100], constant: 7 }
  expect sum.substituted([variable(1), variable(0)])
    == Linear { coefficients: [10, 1, 100], constant: 7 }
}

test "tightening rounds the constant down" {
  expect Linear { coefficients: [2, -4], constant: -1 }.tightened()
    == Linear { coefficients: [1, -2], constant: -1 }
}
