import ./definitions
import ./samples

// The inputs for a function that only works on calls that contain `works`.
fn chosen(source: Str, works: Str = "", given: [Given] = []) -> List<Text> {
  module = samples.parse(source)
  function = definitions.recursive_function(module, none)
  choose(function, module.definitions, given, calls => calls.map(each => each.contains(works)))
    .map(input => input.source)
}

test "combinations start near the front, and stop at the limit" {
  expect combinations([[1, 2], [10, 20, 30]], 4) == [[1, 10], [2, 10], [1, 20], [2, 20]]
  expect combinations([[1, 2], [10, 20, 30]], 99).size == 6
}

test "small numbers are tried, with 0 and a negative one" {
  inputs = chosen("def f(a, *, b): return f(a - 1, b=b - 1)")
  expect ["f(0, b=0)", "f(-1, b=3)", "f(9, b=9)"].all(each => inputs.has(each))
}

test "numbers near those in the code are tried" {
  inputs = chosen("CUTS = [600, 1000000007]|def f(n): return f(n - CUTS[0])")
  expect ["f(599)", "f(600)", "f(1201)"].all(each => inputs.has(each))
  expect not inputs.has("f(1000000007)")
  expect chosen("P = {List.filled_by(60, at => at)}|def f(n): return f(n - 1)").has("f(119)")
}

test "the shape of data that works is found" {
  expect chosen("def f(n, a, b): return f(n - 1, a, b)", "'bacbcaab', \{1: 2")[0]
    == "f(0, 'bacbcaab', \{1: 2, 2: 5, 3: 8, 5: 11})"
}

test "a default is tried first, and then a number for what's used as one" {
  expect chosen("def f(n, k, p=K): return f(n - k, k, p)")[0] == "f(0, 4, K)"
}

test "given values replace the guesses" {
  given = [
    Given { name: "p", source: "[70]", value: :display(:list, [:whole(70)], "[70]") },
    Given { name: "n", source: "333", value: :whole(333) },
  ]

  inputs = chosen("def f(n, p): return f(n - 1, p)", given: given)
  expect inputs.all(each => each.ends_with(", [70])"))
  expect inputs.has("f(333, [70])") and inputs.has("f(141, [70])")
}

type Count = Int where 0 <= it <= 30

test "every given value is in some input, whichever data works best" (
  counts: [Count; 5],
  works: Count,
) {
  var given = List<Given>()
  for at, name in ["n", "k", "p", "q", "r"] {
    for _ in 0..counts[at] {
      // These are too large to be tried as numbers in the data.
      number = 7_000_000 + given.size
      given.push(Given { name, source: "{number}", value: :whole(number) })
    }
  }

  source = "def f(n, k, p, q, r): return f(n - 1, k - 1, p, q, r)"
  inputs = chosen(source, "{works}, ", given).join(" ")
  expect given.filter(each => not inputs.contains(each.source)) == []
}
