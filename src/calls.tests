import ./positions { file_with }
import ./prover
import ./samples { function_in, listed, recursion_in }

// The values from -9 to 9 that the last call may ask for, when a cell's `n` has this value.
fn targets(n: Int, body: Str) -> List<Int> {
  site = recursion_in("def f(n, p):| {body}").sites.last() else return []
  var found = List<Int>()
  for target in -9..=9 {
    at = [
      formula.equal(linear.variable(0), constant(n)),
      formula.equal(site.target[0], constant(target)),
    ]
    if not prover.is_impossible(:all([site.condition] + at)) { found.push(target) }
  }

  found
}

fn is_refused(body: Str) -> Bool {
  _ = recursion_in("def f(n, p):| {body}") catch Refusal(refusal) {
    return refusal.reason.ends_with("isn't known to be a whole number")
  }

  false
}

test "arithmetic is followed as Python does it" {
  expect targets(7, "m = n - 1; m -= 2; return f(2 * m - n, p)") == [1]
  expect targets(-7, "return f(n // 2, p)") == [-4] and targets(-7, "return f(n >> 1, p)") == [-4]
  expect targets(-7, "return f(n % 3, p)") == [2]
  expect targets(-7, "return f(min(abs(n), 9, max(n, 8)), p)") == [7]
  expect targets(3, "a, b = n + 1, n - 1; a, b = b, a; return f(p=p, n=a)") == [2]
}

test "a product is at least its factors, unless one is below 1" {
  expect targets(3, "return f(n * n, p)") == [3, 4, 5, 6, 7, 8, 9]
  expect targets(0, "return f(n * n, p)") == [0] and targets(-1, "return f(n * n, p)").size == 19
  expect targets(3, "return [f(n - k * k, p) for k in range(1, n) if k * k <= n]") == [0, 1, 2]
}

test "a call is only made when the tests before it allow" {
  body = each(
    "if n < 2: return 1| return f(n - 1, p)",
    "if n in (0, 1): raise ValueError| return f(n - 1, p)",
    "return 1 if 0 <= n <= 1 else f(n - 1, p)",
    "return not n - 1 or f(n - 1, p)",
    "return n != 1 and f(n - 1, p)",
  )

  expect targets(1, body) == [] and targets(2, body) == [1]
}

test "each branch keeps its own values" {
  body = each(
    "if n % 2: a = 1| else: a = 3| return f(n - a, p)",
    "a, b = (1, 0) if n % 2 else (2, 1)| return f(n - a - b, p)",
  )

  expect targets(5, body) == [4] and targets(4, body) == [1]
  expect targets(5, "return f(n - (2, 4)[p], p)") == [1, 3]
}

test "nothing is learned from a test that isn't understood, or from an assert" {
  expect targets(1, each("if n / 2 < 1: return 0| return f(0, p)", "assert n > 1| return f(0, p)"))
    == [0]
}

test "a call inside another's arguments or a target is found" {
  expect recursion_in("def f(n):| a = [0]| a[f(n - 1)] = max(0, key=lambda x: f(n - 2))").sites.size
    == 2
}

test "a left-out argument has its default" {
  expect recursion_in("def f(n, k=-2): return f(n - 1)").sites[0].target[1] == constant(-2)
  expect is_refused("return f(n - 1)")
}

test "an argument that may not be a whole number is refused" {
  expect is_refused(
    each(
      "return f(n / 2, p)",
      "return f(n - 1, p[1:])",
      "return f(f(n - 1, p), p)",
      "return f(*p)",
      "for _ in p: n -= 1| return f(n, p)",
      "a = b = [1]; a.append(2); return f(n - b[n], p)",
      "a = [1]; a[0] = 0.5; return f(n - a[0], p)",
    )
  )
}

test "a loop gives any one of its items" {
  body = each(
    "for k in range(1, n): f(n - k, p)",
    "return [f(k, p) for k in range(n - 1, 0, -1)]",
    "return max(f(k, p) for k in reversed(range(9)) if 0 < k < n)",
    "for a, b in ((1, 0), (2, 0), (1, 2)): f(a + b, p)",
    "for k in range(9):|  if k >= n: break|  if not k: continue|  f(k, p)",
    "for k, _ in enumerate(p[:n - 1], start=1): f(k, p)",
    "for k in [j + 1 for j in range(n - 1)]: f(k, p)",
    "return max(range(1, n), key=lambda k: f(k, p))",
    "return [f(k, p) for _, k in zip(p, range(9)) if k in range(1, n)]",
  )

  expect targets(4, body) == [1, 2, 3]
}

test "nothing is known after a loop about what it set or tested" {
  expect targets(1, "for k in range(2, n): return 0| return f(0, p)") == [0]
  expect is_refused("k = 1| for k in range(n): pass| return f(n - k, p)")
  expect is_refused("for k in (n - j for j in range(3)):|  n = 9|  f(k, p)")
}

test "two reads of one item are equal, and reads of two items needn't be" {
  expect targets(4, "if p[n] == 1: f(n - p[n], p)") == [3]
  expect targets(4, "for size, price in p:|  if size == 1: f(n - size, p)") == [3]
  expect targets(4, "if p[n] == 1: f(n - p[n - 1], p)").size == 19
  expect targets(4, "if p[n ** 2] == 1: f(n - p[n ** 3], p)").size == 19
  expect targets(4, "return [f(n - b, p) for a in p for b in p if a == 1]").size == 19
  expect targets(4, "return [f(n - b, p) for a, b in p.items() if a == 1]").size == 19
}

test "a name that a later `for` sets has its old value only in a comprehension's first source" {
  expect targets(4, "k = 1| return [0 for x in [f(n - k, p)] for k in [5]]") == [3]
  expect is_refused(
    each(
      "k = 1| return [0 for x in p for y in [x and f(n - k, p)] for k in [5]]",
      "return [0 for k in [1] for x in p if f(n - k, p) for k in [5]]",
      "return [f(n - x, p) for k in [1] for x in (k for _ in p) for k in [5]]",
      "k = 1| a = \{}| return [0 for a[f(n - k, p)] in p for k in [5]]",
    )
  )
}

test "a call is found at every position, even inside another" {
  set_time_limit(300s)
  sites = recursion_in(file_with(positions.each_nested(), "f(n - 7, p)")).sites
  expect sites.any(site => site.target == [Linear { coefficients: [1], constant: -7 }])
}

test "Python's own walk finds a call at every position" {
  function = function_in(file_with(each(positions.all), "f(n - 7, p)"))
  call = function.recursive_calls().first_where(call => call.source == "f(n - 7, p)")
    else panic("it's in the tree")
  expect function.reachable_calls.has((call.line, call.column))
}

test "a call that the walk overlooks is refused, even beside one that's spelled the same" {
  both = function_in("def f(n):| f(n - 1); f(n - 1)")
  expect analyze(Function { ..both, body: copy both.body[..1] }, Variables.new([
    "n",
  ])) fails Refusal {
    line: 2,
    reason: "a recursive call was overlooked, which is a bug in tabulate",
  }
}

test "only a call that can't be reached is left out" {
  unreachable = each(
    "return 0| f(n / 2, p)",
    "if n: return 0| else: raise ValueError| f(n / 2, p)",
    "for k in p:|  continue|  f(n / 2, p)",
    "x: f(n / 2, p) = 0",
  )

  expect recursion_in("def f(n, p):| f(n - 1, p)| {unreachable}").sites.size == 1

  before = each("if n: return 0", "if n: pass| else: return 0", "for k in p: return 0", "assert n")
  expect function_in("def f(n, p):| {before}| f(n - 1, p)").reachable_calls.size == 1
}

test "nothing is known of a list that's changed, however that's done" {
  change = each(listed("""
    a[0] += 1;  a[:] = [2];  k, a[0] = p;  a *= 2;  a.reverse()
    for a[0] in p: pass;  [0 for a[0] in p];  max(p, key=lambda k: a.pop())
    """))

  expect is_refused("a = [1, 3]| {change}| return f(n - a[0], p)")
}

test "a bool, and what isn't followed, aren't taken for whole numbers" {
  expect is_refused(each(listed("""
    f(True, p);  f(~n, p);  f(n - (1, 2, 3)[-1], p);  f(\{0: n}[0], p)
    [f(k, p) for k in range(*p)];  [f(k, p) for _, k in zip(*p, (1, 2))]
    """)))

  expect is_refused("a = (1,) if n else (1, 2)| return f(a[0], p)")
}

test "a target's own call may see what the same statement sets" {
  expect is_refused("k = 1| a = \{}| k, a[f(n - k, p)] = p")
}

test "a branch that goes on keeps what it set" {
  body = each("if n: k = 2| else: return 0", "if not n: return 0| else: k = 2")
  expect targets(4, "k = 1| {body}| return f(n - k, p)") == [2]
}

test "a choice between equal values adds nothing to what's known of them" {
  expect targets(4, "k = n % 3| j = k if n else k| return f(j, p)") == [1]
}

test "a loop over a dict gives its keys, and a length may be 0" {
  expect targets(4, "for k in \{j: 7 for j in (1, 2)}: f(k, p)") == [1, 2]
  expect targets(4, "if len(p) < 2: f(len(p), p)") == [0, 1]
}

test "nothing is learned about a collection from a number that isn't in it" {
  expect targets(4, "if n not in range(n, 3): f(0, p)") == [0]
  expect targets(4, "if n not in [k for k in (4,) if p]: f(0, p)") == [0]
}
