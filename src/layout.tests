import ./plan { SafePlan }
import ./samples { recursion_in }

// Every plan that's proposed here also has to pass the check.
fn proposed(source: Str) -> Plan {
  recursion = recursion_in(source)
  plan = propose(recursion, [])
  expect SafePlan.of(plan, recursion) is not none
  plan
}

fn reason(source: Str) -> Text {
  _ = propose(recursion_in(source), []) catch Refusal(refusal) { return refusal.reason }
  "accepted"
}

fn directions(plan: Plan) -> List<(Size, Bool)> {
  plan.loops.map(each => (each.argument, each.is_rising))
}

test "Fibonacci rises from 0, and reaches back two rows" {
  plan = proposed("def f(n): return n if n < 2 else f(n - 1) + f(n - 2)")
  start = linear.variable(1)
  expect plan.loops == [Loop { argument: 0, is_rising: true, lows: [start, zero], highs: [start] }]
  expect plan.reach == [constant(2)]
}

test "the outer loop is the one that keeps the fewest rows" {
  plan = proposed("def f(a, b): return 1 if a < 0 or b > 9 else f(a - 3, b) + f(a, b + 2)")
  expect directions(plan) == [(1, false), (0, true)] and plan.reach == [constant(2)]
}

test "a span's two ends move opposite ways, and every row is kept" {
  plan = proposed("def f(i, j): return sum(f(i, k) * f(k + 1, j) for k in range(i, j))")
  expect directions(plan) == [(0, false), (1, true)] and plan.reach is none
}

test "an inner argument may go both ways, in a widening band" {
  plan = proposed("def f(x, t): return x if t <= 0 else f(x - 1, t - 1) + f(x + 2, t - 1)")
  expect plan.loops[1].highs == [Linear { coefficients: [0, -2, 1, 2] }]
}

test "one argument's bound can come from another's" {
  plan = proposed("def f(i, last): return 0 if i > 8 else f(i + 1, i) + f(i + 1, last)")
  expect plan.loops[1].highs == [linear.variable(3), constant(8)]
}

test "a recursion with no order or no edge is refused" {
  expect reason("def f(n): return 1 if n < 2 else f(3 * n + 1) if n % 2 else f(n // 2)")
    == "no provable filling order: no argument is sure to keep moving one way in `f(3 * n + 1)`, `f(n // 2)`"
  expect reason("def f(n): return sum(f(n - k) for k in range(n))")
    == "no provable filling order: `f(n - k)` may ask for the cell that's being filled"
  expect reason("def f(n): return f(n + 1)")
    == "no provable filling order: nothing shows how high `n` can go, so the table has no edge"
}
