import ./samples { listed, parse, run_of, unfolded }
import ./syntax { Meaning }

test "a function arrives with its parameters, its lines and its calls" {
  module =
    Reader.parse("import math\n\ndef f(n: int, *, k=2):\n  'Doc'\n  return f(n - 1) + g(n)\n")
  expect module.definitions[0].meaning == :imported("math")
  :function(function) = module.definitions[1].meaning else panic("it's a function")
  expect function.header == "def f(n: int, *, k=2):" and function.docstring == "'Doc'"
  expect function.first_line == 3 and function.last_line == 5
  expect function.parameters[1].is_keyword_only and function.parameters[1].default == :whole(2)
  expect function.recursive_calls().map(call => call.source) == ["f(n - 1)"]
}

test "each top-level statement lists the names that it sets" {
  module = Reader.parse("a, b = 1, 2\nif a:\n  c = [d for d in 'xy']\ne[a] = 1\nfrom m import *\n")
  expect module.definitions.map(each => each.names.join(" ")) == ["a b", "c", "", "*"]
}

test "a name that's deleted counts as set" {
  expect Reader.parse("del a").definitions[0].names == ["a"]
}

test "a statement that also changes something isn't a constant, nor is a function with ** plain" {
  source = each("K = L[0] = 1", "K, math.pi = 1, 3", "def K(*a): pass", "def K(**a): pass")
  expect Reader.parse(source).definitions[0].meaning is :unsupported(_)
}

test "every name in the file is listed, so that new ones can keep clear of them" {
  expect Reader.parse("import a, z as b\ndef c(d): e = f").identifiers
    == ["a", "b", "c", "d", "e", "f", "z"]
}

test "a number that's too large for an Int is still a number" {
  expect Reader.parse("x = 9223372036854775808").definitions[0].meaning == :constant(:other_number)
}

test "code that Python rejects is unreadable" {
  expect Reader.parse("x = 1\ndef f(:\n") fails Unreadable { line: 2, .. }
  expect Reader.parse("def f(n, n): pass") fails Unreadable { line: 1, .. }
  expect Reader.parse("x = 1{" + 1".repeat(5_000)}") fails Unreadable { line: none, .. }
}

test "a definition is either read or set aside, however deep it is" {
  levels = each(100, 118, 119, 126, 130, 190)
  meaning = Reader.parse("x = {"abs(".repeat(levels)}1{")".repeat(levels)}").definitions[0].meaning
  expect (meaning is :constant(_)) == (levels <= 118)
}

// Statements that mention `z`. Some set it in the scope that they stand in, and some don't.
const mentions = listed("""
  z = 1;  z: int = 1;  z: int;  z = 0| z += 1;  a, *z = 1, 2;  z = 0| del z;  [0][0:0] = [z] = [1]
  for z in [1]: pass;  with memoryview(b'') as z: pass;  try: 1 // 0| except Exception as z: pass
  import math as z;  from math import pi as z;  def z(): pass;  async def z(): pass;  class z: pass
  match 1:|  case z: pass;  match 1:|  case int() as z: pass;  match []:|  case [*z]: pass
  match \{}:|  case \{**z}: pass;  match 1:|  case _ if (z := 1): pass;  match 1:|  case _: pass
  (z := 1);  [z := 1 for a in [1]];  [0 for a in [1] if (z := 1)];  [0 for z in [1]]
  lambda a=(z := 1): 0;  lambda z: 0;  lambda: (z := 1);  dict(z=1);  def g(z): z = 1
  def g(a=(z := 1)): pass;  def g(*, a=(z := 1)): pass;  @(z := id)| def g(): pass
  class C(z := int): pass;  class C(metaclass=(z := type)): pass;  class C: z = 1
  """)

test "a name counts as set just when running the file changes it" {
  scope =
    each("if True:| $", "def h():| global z| $|h()", "class H:| global z| $", "def h():| $|h()")
  source = scope.replace("$", each(mentions))

  // Python allows no annotation of a global, and no `:=` in a class's comprehension.
  if source.contains("global z| z:")
      or (source.starts_with("class H:| global z| [") and source.contains(":=")) {
    expect parse(source) fails Unreadable(_)
    return
  }

  run = run_of(unfolded("z = 'old'|{source}"), "globals().get('z') != 'old'")
  is_set = parse(source).definitions.any(each => each.names.has("z"))
  expect run.ending == :returned(if is_set { "True" } else { "False" })
}

fn first_meaning(source: Str) -> Meaning? {
  module = parse(source) catch Unreadable(_) { return none }
  module.definitions[0].meaning
}

// Both are new in Python 3.12, and unreadable before it. The writer would drop type parameters.
test "a type alias can be read, and a function with type parameters is set aside" {
  expected = first_meaning("type T = int").map(_ => Meaning.unsupported("has type parameters"))
  expect first_meaning("def f[T](n: int, items: list[T]): pass") == expected
}

test "a docstring arrives as it's written" {
  docstring = each("'£'", "'''£\n\u{c}\u{2028}\n  é'''", "('a'\n 'b')")
  module = Reader.parse("# \u{c}\ndef é(n): {docstring}; return 'é'\n")
  :function(function) = module.definitions[0].meaning else panic("it's a function")
  expect function.docstring == docstring
}
