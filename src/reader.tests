test "a function arrives with its parameters, its lines and its calls" {
  module =
    Reader.parse("import math\n\ndef f(n: int, *, k=2):\n  'Doc'\n  return f(n - 1) + g(n)\n")
  expect module.definitions[0].meaning == :imported("math")
  :function(function) = module.definitions[1].meaning else panic("it's a function")
  expect function.header == "def f(n: int, *, k=2):" and function.docstring == "'Doc'"
  expect function.first_line == 3 and function.last_line == 5
  expect function.parameters[1].is_keyword_only and function.parameters[1].default == :whole(2)
  expect function.recursive_calls().map(call => call.source) == ["f(n - 1)"]
}

test "each top-level statement lists the names that it sets" {
  module = Reader.parse("a, b = 1, 2\nif a:\n  c = [d for d in 'xy']\ne[a] = 1\nfrom m import *\n")
  expect module.definitions.map(each => each.names.join(" ")) == ["a b", "c", "", "*"]
}

test "a name that's deleted counts as set" {
  expect Reader.parse("del a").definitions[0].names == ["a"]
}

test "a statement that also changes something isn't a constant, nor is a function with ** plain" {
  source = each("K = L[0] = 1", "K, math.pi = 1, 3", "def K(*a): pass", "def K(**a): pass")
  expect Reader.parse(source).definitions[0].meaning is :unsupported(_)
}

test "every name in the file is listed, so that new ones can keep clear of them" {
  expect Reader.parse("import a, z as b\ndef c(d): e = f").identifiers
    == ["a", "b", "c", "d", "e", "f", "z"]
}

test "a number that's too large for an Int is still a number" {
  expect Reader.parse("x = 9223372036854775808").definitions[0].meaning == :constant(:other_number)
}

test "code that Python rejects is unreadable" {
  expect Reader.parse("x = 1\ndef f(:\n") fails Unreadable { line: 2, .. }
  expect Reader.parse("def f(n, n): pass") fails Unreadable { line: 1, .. }
  expect Reader.parse("x = 1{" + 1".repeat(5_000)}") fails Unreadable { line: none, .. }
}

test "a definition is either read or set aside, however deep it is" {
  levels = each(100, 118, 119, 126, 130, 190)
  meaning = Reader.parse("x = {"abs(".repeat(levels)}1{")".repeat(levels)}").definitions[0].meaning
  expect (meaning is :constant(_)) == (levels <= 118)
}
