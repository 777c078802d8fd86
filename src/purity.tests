import ./samples

// Checks a file whose function `f` starts with these statements.
fn verdict(statements: Str, rest_of_file: Str = "") -> Text {
  module = samples.parse("def f(n, p):| {statements}| return f(n - 1, p)|{rest_of_file}")
  needs = check(module, definitions.recursive_function(module, "f")) catch Refusal(refusal) {
    return "{refusal.line else 0}: {refusal.reason}"
  }

  "needs {needs.join(" ")}"
}

test "only what the function uses is checked, and is listed" {
  file = "import math|import os|A = [1]|B = A * 2|def g(x): return B[x] + math.inf|print(f(3, 4))"
  expect verdict("g(n)", file) == "needs A B math g f"
}

test "a call may change values that it made" {
  statements = each(
    "a = []; a.append(n); a += p; a[0] = 1; a.sort(key=lambda x: -x)",
    "a = f(n - 1, p); a += 1",
    "a = 0; a += p[0]; a *= p[1]",
    "a = n; a -= p[0]",
    "a = max(x for x, y in zip(p, reversed(p))); b = [*enumerate(p)]",
    "if p is None: raise ValueError(f'\{n} is wrong')",
  )

  expect verdict(statements) == "needs f"
}

test "input, output and chance are refused" {
  expect verdict("print(n)") == "2: `print` isn't known to be free of side effects"
  expect verdict("g()", "def g(): open('x')") == "4: `open` isn't known to be free of side effects"
  expect verdict("random.random()", "import random")
    == "2: `random` isn't known to be free of side effects"
  expect verdict("K", "K = int(input())") == "4: `input` isn't known to be free of side effects"
  expect verdict("sys.exit()", "import sys")
    == "2: `f` uses `.exit`, which isn't known to be free of side effects"
  expect verdict("p.write(n)")
    == "2: `f` uses `.write`, which isn't known to be free of side effects"
}

test "changing an argument or a global is refused" {
  expect verdict(
    each("p.append(n)", "p[n] = 1", "p[n] += 1", "a, p[0] = 1, 2", "p[:] = []", "[0 for p[0] in p]")
  ) == "2: `f` has a side effect: it changes `p`, which it didn't make"
  expect verdict("M[n] = 1", "M = \{}")
    == "2: `f` has a side effect: it changes `M`, which it didn't make"
  expect verdict("global k") == "2: `f` uses `global`, to change a variable outside it"
  expect verdict("p.x = 1") == "2: `f` has a side effect: it sets an attribute"
}

test "changing a value that may be shared is refused" {
  expect verdict(
    each("a = f(n - 1, p); a.append(n)", "a = p; a.pop()", "a = []; [a.pop() for a in p]")
  ) == "2: `f` has a side effect: it changes `a`, which it didn't make"
  expect verdict("a = [p]; a[0].append(1)").contains("changes a value that could be shared")
  expect verdict(each("p += [n]", "a = p; a *= 2", "a = [p]; a[0] += [1]", "a = p; a -= \{1}"))
    .contains("may change a shared value in place")
}

test "a function that can't be seen is refused" {
  expect verdict(each("p(n)", "max([1], key=p)", "p[0](n)", "K(n)", "f = p"), "K = abs")
    .contains("calls a function that's held in a value")
  expect verdict("len(p)", "def len(x): return 0") == "4: this definition hides Python's own `len`"
  expect verdict("pass", "from os import *") == "4: `import *` hides where names come from"
}

test "an iterator that may be kept is refused" {
  expect verdict(each("return (x for x in p)", "a = zip(p, p)", "return [reversed(p)]"))
    .contains("may keep an iterator")
}

test "recursion that a table wouldn't see is refused" {
  expect verdict("g(n)", "def g(n): return f(n, 1)").starts_with("4: `f` depends on itself")
  expect verdict("g(n)", "def g(n): return g(n)").starts_with("4: `g` depends on itself")
  expect verdict("max(p, key=f)").starts_with("2: `f` depends on itself")
}

test "code that could behave differently in a table is refused" {
  expect verdict("while n: pass").starts_with("2: `f` uses a `while` loop")
  expect verdict("p is f(n - 1, p)").starts_with("2: `f` uses `is`")
}
