import ./samples { function_in }

test "a parameter changes unless every call passes it along" {
  expect changing_parameters(function_in("def f(p, n, k): return f(p, n - 1, k=k)")) == ["n"]
  expect changing_parameters(function_in("def f(a, b): return f(b, a)")) == ["a", "b"]
  expect changing_parameters(function_in("def f(n, k=1): return f(n - 1)")) == ["n", "k"]
  expect changing_parameters(function_in("def f(n, *, k=1): return f(n - 1, k)")) == ["n", "k"]
}

test "a parameter that's set again changes, even in a comprehension" {
  expect changing_parameters(function_in("def f(n):| n -= 1| return f(n)")) == ["n"]
  expect changing_parameters(function_in("def f(n): return [f(n) for n in (1, 2)]")) == ["n"]
}

test "only a value that the call made is its own" {
  function = function_in("def f(n, p):| a = []| b = f(n - 1, p)| c = b[:]| d = []| d = p| p = []")
  expect ["a", "b", "c", "d", "p", "q"].filter(name => is_own(function, name)) == ["a", "c"]
}

test "numbers are followed through recursive calls" {
  counts = function_in("def f(n):| if n < 2: return 1| a = f(n - 1)| return max(a, f(n - 2))")
  expect numbers(counts, ["n"]) == Set.of(["n", "a", "f"])
  expect numbers(function_in("def f(n): return 1 if n < 2 else f(n - 1) % M"), ["n"]).has("f")
  lists = function_in("def f(n):| if n < 2: return [1]| a = f(n - 1)| return a * 2")
  expect numbers(lists, ["n"]) == Set.of(["n"])
}
