import ./samples { listed, plan_in }
import ./summary

fn reason(source: Str) -> Text {
  _ = plan_in(source) catch Refusal(refusal) { return refusal.reason }
  "accepted"
}

const n = linear.variable(0)

test "nothing is assumed where nothing needs to be" {
  expect plan_in("def f(n): return n if n < 2 else f(n - 1) + f(n - 2)").plan.assumptions == []
}

test "a base case that's tested with == is assumed to lie ahead" {
  expect plan_in("def f(n): return 1 if n == 0 else n * f(n - 1)").plan.assumptions
    == [at_least(n, 0)]
  expect plan_in("def f(n): return 1 if n == 0 or n == 50 else f(n - 1)").plan.assumptions
    == [at_least(n, 0)]
  expect plan_in("def f(n): return 1 if n == 9 else f(n + 1)").plan.assumptions
    == [at_least(Linear { coefficients: [-1], constant: 9 }, 0)]
}

test "cuts are assumed to be whole and at least 1, and prices can be anything" {
  safe =
    plan_in("def f(n, p): return max([0] + [b + f(n - a, p) for a, b in p if a <= n and b > 0])")
  [:at_least(least, one)] = safe.plan.assumptions[..] else panic("there's one assumption")
  expect one == constant(1)
  :least(cuts) =
    safe.recursion.variables.role(least.variables()[0]) else panic("it's about the cuts")
  expect safe.recursion.variables.trusted() == [cuts] and cuts.steps.last() == :at("0")
}

test "a recursion that can step over its base case is refused" {
  expect reason("def f(n): return 0 if n == 0 else f(n - 2)").contains("how low `n` can go")
}

test "a recursion in which nothing changes is refused" {
  expect reason("def f(n): return f(n)").ends_with("no argument changes between calls")
}

// The order, the rows kept and "used when".
fn described(source: Str) -> List<Text> {
  copy summary.report_on(plan_in(source), [summary.agreed])[..3]
}

// Each has a plan with no limit. `#` is a place to check one on `n`.
const functions = [
  "def f(n, p):| #| return max([0] + [b + f(n - a, p) for a, b in p.items() if a <= n])",
  "def f(n, p):| if n < 1: return 0| #| return max(f(n - a - KERF, p) for a in CUTS)",
  "def f(n, p):| #| return max([0] + [f(n - k, p) for k in range(1, n + 1)])",
  "def f(n, p):| #| if n >= len(p): return 0| return f(n + 1, p) + f(n + 2, p)",
  "def f(n, p):| if n == len(p): return 0| #| return f(n + 1, p)",
  "def f(n, p):| if n >= END: return 0| #| return sum(f(n + a, p) for a in CUTS)",
  "def f(n, i, p):| #| if i >= len(p) or n < 0: return 0| return f(n - p[i], i + 1, p) + f(n, i + 1, p)",
  "def f(n, t, p):| #| return n if t <= 0 else f(n - 1, t - 1, p) + f(n + 1, t - 1, p)",
]

// Ways to reject an `n` that's over `$`.
const checks = listed("""
  if n > $: raise ValueError;  if $ <= n: raise ValueError(n);  if not n < $: raise ValueError
  if n > $:|  why = f'\{n}'|  raise ValueError(why);  if n <= $: pass| else: raise ValueError
  if STRICT and n > $: raise ValueError;  if n > $:|  if STRICT: raise ValueError
  if n - $ > 0: raise ValueError;  m = n // 100| if m > $: raise ValueError;  if abs(n) > $: raise ValueError
  if n > $ or n > 2 * $: raise ValueError;  if n > $: raise ValueError| elif n > 99: raise KeyError
  if n not in range($): raise ValueError
  """)

const bounds = ["50", "10_000_000", "LIMIT", "LIMITS['n']", "1000 * KERF", "len(STOCK)"]

test "a limit makes no difference to a plan that can do without it" {
  function = each(functions)
  check = each(checks).replace("$", each(bounds))
  expect described(function.replace("#", check)) == described(function.replace("#", "pass"))
}

test "a limit makes no difference if the rest of the function is under it, or it's tested with ==" {
  rest = "return 0 if n >= len(p) else f(n + 1, p)"
  body = each(
    "if n <= 9999:|  {rest}| raise ValueError",
    "if n < 9999:|  {rest}| else:|  raise ValueError",
    "if n == 9999: raise ValueError| {rest}",
  )

  expect described("def f(n, p):| {body}") == described("def f(n, p): {rest}")
}

test "a limit that gives an answer, or that's needed for the edge, doesn't set the rows" {
  body = each(
    "if n > $: return None| return max([0] + [f(n - a, p) for a in p if a <= n])",
    "return max([0] + [f(n - a, p) for a in p if a <= n < $])",
    "if n < 0 or n > $: raise ValueError| return p[0] == n or any(f(n + a, p) for a in p if n + a <= $)",
  )

  expect described("def f(n, p):| {body.replace("$", each("9999", "LIMIT"))}")[1]
    == "rows kept: max(p) + 1"
}

test "a limit still sets the rows if nothing else does" {
  expect described("def f(n): return 1 if n < 1 else f(n - 1) + (f(0) if n < 9 else 0)")[1]
    == "rows kept: 9"

  // `p` only chooses among the steps, so it can hold anything.
  chosen = "def f(n, p): return 0 if n > 8 else sum(f(k, p) for k in range(n) if n - k in p)"
  expect described(chosen)[1..] == ["rows kept: 9", "used when: n is an int"]
}

test "a lower limit still counts, even beside an upper one" {
  function = "def f(n):| if #: raise ValueError| return 1 if n == 1 else n * f(n - 1)"
  expect described(function.replace("#", each("n < 0", "n < 0 or n > 99", "not 0 <= n <= 99")))[2]
    == "used when: n is an int"
  expect described(function.replace("#", "n == 0"))[2] == "used when: n is an int, n >= 0"
}

test "a limit that's needed is kept, and one beside it that isn't is not" {
  function = "def f(n, w, p):| if #: raise ValueError| if n >= len(p): return w| "
    + "return f(n + 1, w + p[n], p) + f(n + 1, w, p)"
  needed = described(function.replace("#", "w > 50"))
  expect needed[0].contains("max(p[*]) + 50")
  expect described(function.replace("#", each("n > 9999 or w > 50", "w > 50 or n > 9999")))
    == needed
}

test "if either of two limits would do, the data's is kept, or else the lower" {
  function = "def f(n, p):| if #: raise ValueError| return p[n] or f(n + 1, p)"
  (kept, other) =
    each(("n > 50", "n > 9999"), ("n >= len(p)", "n > 9999"), ("n >= len(p)", "n > LIMIT"))
  expect described(function.replace("#", each("{kept} or {other}", "{other} or {kept}")))
    == described(function.replace("#", kept))
}

// With no limit, `stock` is only known to stay in bounds if no sale is negative.
test "a limit is kept just when the numbers in the file need it" {
  (data, clause) = each(
    ("$", "x in [SALES]"),
    ("[2, $]", "x in [SALES[day % 2]]"),
    ("\{$: -5, 2: 1}", "x in SALES"),
    ("\{-7: 2, 1: $}", "x in SALES.values()"),
    ("\{'a': -5, 'b': $}", "x in [SALES['b']]"),
    ("[(2, -5), ($, 1)]", "x, _ in SALES"),
    ("[Cut(2, -5), Cut($, 1)]", "x in [each.length for each in SALES]"),
    ("[Cut(price=-5, length=$)]", "x in [each.length for each in SALES]"),
  )

  number = each(1, -1)
  source = """
    from collections import namedtuple
    Cut = namedtuple('Cut', 'length price')
    SALES = {data.replace("$", "{number}")}
    def f(day, stock):
      if stock > 50: raise ValueError
      if day < 1 or stock < 0: return stock
      return f(day - 1, stock) + sum(f(day - 1, stock - x) for {clause})
    """

  plan = plan_in(source).plan
  expect plan.loops.any(each => each.highs.any(high => high.constant == 50)) == (number < 0)
}
