import ./samples { function_in }

fn planned(source: Str) -> SafePlan { plan_for(function_in(source)) }

fn reason(source: Str) -> Text {
  _ = planned(source) catch Refusal(refusal) { return refusal.reason }
  "accepted"
}

const n = linear.variable(0)

test "nothing is assumed where nothing needs to be" {
  expect planned("def f(n): return n if n < 2 else f(n - 1) + f(n - 2)").plan.assumptions == []
}

test "a base case that's tested with == is assumed to lie ahead" {
  expect planned("def f(n): return 1 if n == 0 else n * f(n - 1)").plan.assumptions
    == [at_least(n, 0)]
  expect planned("def f(n): return 1 if n == 0 or n == 50 else f(n - 1)").plan.assumptions
    == [at_least(n, 0)]
  expect planned("def f(n): return 1 if n == 9 else f(n + 1)").plan.assumptions
    == [at_least(Linear { coefficients: [-1], constant: 9 }, 0)]
}

test "cuts are assumed to be whole and at least 1, and prices can be anything" {
  safe =
    planned("def f(n, p): return max([0] + [b + f(n - a, p) for a, b in p if a <= n and b > 0])")
  [:at_least(least, one)] = safe.plan.assumptions[..] else panic("there's one assumption")
  expect one == constant(1)
  :least(cuts) =
    safe.recursion.variables.role(least.variables()[0]) else panic("it's about the cuts")
  expect safe.recursion.variables.trusted() == [cuts] and cuts.steps.last() == :at("0")
}

test "a recursion that can step over its base case is refused" {
  expect reason("def f(n): return 0 if n == 0 else f(n - 2)").contains("how low `n` can go")
}

test "a recursion in which nothing changes is refused" {
  expect reason("def f(n): return f(n)").ends_with("no argument changes between calls")
}
