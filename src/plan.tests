import ./linear { constant }
import ./samples { recursion_in }

const fibonacci = "def f(n): return n if n < 2 else f(n - 1) + f(n - 2)"
const n = linear.variable(0)
const start = linear.variable(1)
const upward = Loop { argument: 0, is_rising: true, lows: [constant(0)], highs: [start] }

const good = Plan {
  assumptions: [:at_least(n, constant(0))],
  loops: [upward],
  reach: [constant(2)],
}

fn is_safe(plan: Plan, source: Str = fibonacci) -> Bool {
  SafePlan.of(plan, recursion_in(source)) is not none
}

test "a right plan is accepted" {
  expect is_safe(good) and is_safe(Plan { ..good, reach: none })
  expect is_safe(Plan {
    ..good,
    assumptions: [],
    loops: [Loop { ..upward, lows: [constant(0), start] }],
  })
}

test "discarding a row too early is caught" {
  expect not is_safe(Plan { ..good, reach: [constant(1)] })
}

test "filling in the wrong order is caught" {
  expect not is_safe(Plan { ..good, loops: [Loop { ..upward, is_rising: false }] })
  expect not is_safe(good, "def f(n): return n if n < 2 else f(n - n % 2)")
}

test "a table that's too small is caught" {
  expect not is_safe(Plan { ..good, assumptions: [:at_least(n, constant(1))] })
  expect not is_safe(Plan { ..good, assumptions: [] })
}

test "going past the answer's row is caught" {
  expect not is_safe(Plan { ..good, loops: [Loop { ..upward, highs: [start, constant(50)] }] })
}

test "loops that couldn't be run are caught" {
  expect not is_safe(Plan { ..good, loops: [Loop { ..upward, lows: [n] }] })
  expect not is_safe(Plan { ..good, reach: [n] }) and not is_safe(Plan { ..good, loops: [] })
}

test "an outer loop's bound can't use an inner argument, nor an assumption a temporary" {
  recursion = recursion_in("def f(n, k): return n < 1 or f(n - 1, k // 2)")
  (k, quotient) = (linear.variable(1), linear.variable(4))
  rows = Loop { argument: 0, is_rising: true, lows: [constant(0)], highs: [linear.variable(2)] }
  cells = Loop { argument: 1, is_rising: true, lows: [n], highs: [linear.variable(3)] }
  plan = Plan { assumptions: [:at_least(k, n)], loops: [rows, cells], reach: none }
  expect can_be_run(plan, recursion.variables)

  unrunnable = each(
    Plan { ..plan, loops: [Loop { ..rows, lows: [k] }, cells] },
    Plan { ..plan, assumptions: [:at_least(quotient, constant(0))] },
  )

  expect not can_be_run(unrunnable, recursion.variables)
}
