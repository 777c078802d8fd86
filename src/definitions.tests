import ./samples { function_in, parse }

const two = "def f(n): return f(n - 1)|def g(n): return g(n - 1)|def h(n): return f(n)|K = 1"

fn reason(source: Str, name: Str?) -> Text {
  _ = recursive_function(parse(source), name) catch Refusal(refusal) { return refusal.reason }
  "accepted"
}

test "the only recursive function is chosen" {
  expect function_in("def h(n): return f(n)|def f(n): return f(n - 1)").name == "f"
}

test "one of several can be named" {
  expect recursive_function(parse(two), "g").name == "g"
  expect reason(two, none) == "several functions call themselves, so choose with --function: f, g"
}

test "anything else is refused" {
  expect reason(two, "h") == "`h` doesn't call itself"
  expect reason(two, "K") == "`K` isn't a function that this file defines"
  expect reason(two, "z") == "there's no top-level function named `z`"
  expect reason("@cache|def f(n): return f(n - 1)", "f") == "`f` has a decorator"
  expect reason("def f(n): return f(n - 1)|f = 3", none) == "`f` is set more than once in the file"
  expect reason("", none).starts_with("no plain top-level function calls itself")
}
