import ./positions { file_with }
import ./samples

// Checks a file whose function `f` starts with these statements.
fn verdict(statements: Str, rest_of_file: Str = "") -> Text {
  verdict_on("def f(n, p):| {statements}| return f(n - 1, p)|{rest_of_file}")
}

fn verdict_on(file: Str) -> Text {
  module = samples.parse(file)
  needs = check(
    module,
    definitions.recursive_function(module, "f"),
    rows: [],
  ) catch Refusal(refusal) {
    return "{refusal.line else 0}: {refusal.reason}"
  }

  "needs {needs.join(" ")}"
}

test "only what the function uses is checked, and is listed" {
  file = "import math|import os|A = [1]|B = A * 2|def g(x): return B[x] + math.inf|print(f(3, 4))"
  expect verdict("g(n)", file) == "needs A B math g f"
}

test "a call may change values that it made" {
  statements = each(
    "a = []; a.append(n); a += p; a[0] = 1; a.sort(key=lambda x: -x)",
    "a = f(n - 1, p); a += 1",
    "a = 0; a += p[0]; a *= p[1]",
    "a = n; a -= p[0]",
    "a = max(x for x, y in zip(p, reversed(p))); b = [*enumerate(p)]",
    "if p is None: raise ValueError(f'\{n} is wrong')",
  )

  expect verdict(statements) == "needs f"
}

test "input, output and chance are refused" {
  expect verdict("print(n)") == "2: `print` isn't known to be free of side effects"
  expect verdict("g()", "def g(): open('x')") == "4: `open` isn't known to be free of side effects"
  expect verdict("random.random()", "import random")
    == "2: `random` isn't known to be free of side effects"
  expect verdict("K", "K = int(input())")
    == "4: `input` isn't known to be free of side effects, so give a stand-in by --with K=VALUE"
  expect verdict("sys.exit()", "import sys")
    == "2: `f` uses `.exit`, which isn't known to be free of side effects"
  expect verdict("p.write(n)")
    == "2: `f` uses `.write`, which isn't known to be free of side effects"
}

test "changing an argument or a global is refused" {
  expect verdict(
    each("p.append(n)", "p[n] = 1", "p[n] += 1", "a, p[0] = 1, 2", "p[:] = []", "[0 for p[0] in p]")
  ) == "2: `f` has a side effect: it changes `p`, which it didn't make"
  expect verdict("M[n] = 1", "M = \{}")
    == "2: `f` has a side effect: it changes `M`, which it didn't make"
  expect verdict("global k") == "2: `f` uses `global`, to change a variable outside it"
  expect verdict("p.x = 1") == "2: `f` has a side effect: it sets an attribute"
}

test "changing a value that may be shared is refused" {
  expect verdict(
    each("a = f(n - 1, p); a.append(n)", "a = p; a.pop()", "a = []; [a.pop() for a in p]")
  ) == "2: `f` has a side effect: it changes `a`, which it didn't make"
  expect verdict("a = [p]; a[0].append(1)").contains("changes a value that could be shared")
  expect verdict(each("p += [n]", "a = p; a *= 2", "a = [p]; a[0] += [1]", "a = p; a -= \{1}"))
    .contains("may change a shared value in place")
}

test "a function that can't be seen is refused" {
  expect verdict(each("p(n)", "max([1], key=p)", "p[0](n)", "K(n)", "f = p"), "K = abs")
    .contains("calls a function that's held in a value")
  expect verdict("len(p)", "def len(x): return 0") == "4: this definition hides Python's own `len`"
  expect verdict("pass", "from os import *") == "4: `import *` hides where names come from"
}

test "an iterator that may be kept is refused" {
  expect verdict(each("return (x for x in p)", "a = zip(p, p)", "return [reversed(p)]"))
    .contains("may keep an iterator")
  expect verdict(each("return max(zip(p, p), 0, key=bool)", "return sum([], zip(p, p))"))
    .contains("may keep an iterator")
  expect verdict(each("a = []; a.append(zip(p, p))", "return p.get(n, enumerate(p))"))
    .contains("may keep an iterator")
  expect verdict("return dict(key=lambda x: x)").contains("a lambda that isn't a simple key")
}

test "recursion that a table wouldn't see is refused" {
  expect verdict("g(n)", "def g(n): return f(n, 1)").starts_with("4: `f` depends on itself")
  expect verdict("g(n)", "def g(n): return g(n)").starts_with("4: `g` depends on itself")
  expect verdict("max(p, key=f)").starts_with("2: `f` depends on itself")
}

test "code that could behave differently in a table is refused" {
  expect verdict("while n: pass").starts_with("2: `f` uses a `while` loop")
  expect verdict("p is f(n - 1, p)").starts_with("2: `f` uses `is`")
}

test "a side effect is refused at every position, where harmless code is accepted" {
  position = each(positions.all)
  expect verdict_on(file_with(position, "abs(n)")).starts_with("needs")
  expect verdict_on(file_with(position, "print(n)"))
    .ends_with("`print` isn't known to be free of side effects")
  expect verdict_on(file_with(position, "p.pop()")).ends_with("changes `p`, which it didn't make")
}

test "a side effect is refused in every position that's inside another" {
  set_time_limit(300s)
  expect verdict_on(file_with(positions.each_nested(), "print(n)"))
    .ends_with("`print` isn't known to be free of side effects")
}

test "a statement that has a side effect is refused in every block" {
  block = each(positions.in_blocks)
  (harmless, harmful) = each(("a[0] = 1", "p[0] = 1"), ("a += [1]", "p += [1]"), ("n", "del p[0]"))
  expect verdict_on(file_with(block, harmless)) == "needs f"
  expect not verdict_on(file_with(block, harmful)).starts_with("needs")
}

test "a side effect is refused in every definition that the function leads to" {
  file = each(
    "def f(n, p=$): return f(n - 1, p)",
    "def f(n, *, p=$): return f(n - 1, p=p)",
    "K = $|def f(n, p=K): return f(n - 1, p)",
    "J, K = 1, $|def f(n): return f(n - J)",
    "J = $|K = [J]|def f(n): return f(n - K[0])",
    "def g(x=$): return 1|def f(n): return f(n - g(1))",
    "def h(): return $|def g(): return h()|K = g()|def f(n): return f(n - K)",
    "def g(x): return $|def f(n): return f(n - max(1, 2, key=g))",

    // A default is worked out where the parameters aren't in scope.
    "K = $|def f(n, K=K): return f(n - 1, K)",
    "K = $|def f(n): return [f(n - K) for K in K]",
    "K = $|def f(n): return [0 for K in 'a'] + f(n - K)",
    "K = $|def f(n): return max([1], key=lambda K: K, default=K) + f(n - 1)",
  )

  expect verdict_on(file.replace("$", "1")).starts_with("needs")
  constant = if file.starts_with("J") { "J" } else { "K" }
  first = if file.contains("K=K") { "rename the parameter `K` and " } else { "" }
  advice = if file.contains("K = ") {
    ", so {first}give a stand-in by --with {constant}=VALUE"
  } else {
    ""
  }

  expect verdict_on(file.replace("$", "input()"))
    .ends_with("`input` isn't known to be free of side effects{advice}")
}

test "a helper may not change what it's given, even if the caller's name for it is its own" {
  helper = each("a.pop()", "a[0] = 1", "a += [1]", "a *= 2", "b = a; b.clear()")
  expect verdict("a = []; g(p)", "def g(a): {helper}").starts_with("4: `g` ")
}

test "the builtins that reach outside or keep state are refused" {
  names = """
    __import__ breakpoint compile delattr eval exec exit filter getattr globals hash help id input
    iter locals map memoryview next open print quit setattr vars
    """

  name = each(names.words().list())
  expect verdict(each("{name}(p)", "max(p, key={name})"))
    == "2: `{name}` isn't known to be free of side effects"
}

test "only what's known to be harmless can be imported" {
  (file, path) = each(
    ("import os as m", "os"),
    ("import mathematics as m", "mathematics"),
    ("from sys import exit as m", "sys.exit"),
    ("from .math import sqrt as m", ".math.sqrt"),
  )

  advice = if file.starts_with("from") { ", so give a stand-in by --with m=VALUE" } else { "" }
  expect verdict("m", file) == "2: `{path}` isn't known to be free of side effects{advice}"
  expect verdict("m()", file) == "2: `{path}` isn't known to be free of side effects"
  expect verdict("math.__dict__", "import math").contains("uses `.__dict__`")
  expect verdict("math = p; math.pop()", "import math").contains("changes `math`")
}

test "every method that changes a list, a set or a dict is refused on an argument" {
  methods = """
    __delitem__ __iadd__ __setitem__ add append clear difference_update discard extend insert
    intersection_update pop popitem remove reverse setdefault sort symmetric_difference_update update
    """

  method = each(methods.words().list())
  expect verdict(each("p.{method}(n)", "max(p, key=p.{method})", "type(p).{method}(p)"))
    .contains("side effect")
}

test "whatever may be the argument itself can't be changed" {
  alias = each(
    "p",
    "p[0]",
    "p or []",
    "[] or p",
    "n and p",
    "p if n else []",
    "[] if n else p",
    "g(p)",
    "p.get(0)",
    "max(p)",
    "max(p, p)",
    "max(1, p)",
    "min(x for x in p)",
    "max([], default=p)",
    "max([1 for x in p], default=p)",
    "sum([], p)",
    "sum([], start=p)",
    "sum(*[[], p])",
    "1 if n else p",
    "p if n else 1",
    "p + p if n else p",
  )

  change = each("a.pop()", "a[0] = 1", "a += [1]", "a *= 2", "a ^= \{1}", "b = []; b = a; b += [1]")
  expect verdict("a = {alias}; {change}", "def g(x): return x").starts_with("2: `f` ")
}

test "a loop's or a key function's variable may hold a part of the argument" {
  expect verdict(each("for a in p: a.pop()", "a = []| max(p, key=lambda a: a.pop())"))
    .ends_with("changes `a`, which it didn't make")
  expect verdict("for a in p: a += [1]").contains("may change a shared value in place")
}

test "a list or a set that's made from numbers isn't taken for a number" {
  made = each(samples.listed("""
    [0] * n;  n * [0];  [n] + [n];  [n] + list(range(n));  \{n} & \{1};  \{n} - set()
    sum([[n]], []);  max([n], [0]);  n and [n]
    """))

  expect verdict_on("def f(n):| if n < 1: return {made}| a = f(n - 1)| a *= 2| return 0")
    .contains("may change a shared value in place")
}

test "a form that isn't understood is refused" {
  statement = each(
    "try: pass| finally: pass",
    "with p: pass",
    "match n:|  case 1: pass",
    "import os",
    "def g(): pass",
    "class C: pass",
    "yield n",
    "yield from p",
    "(x := 1)",
    "abs(**p)",
    "a = lambda x: x",
  )

  expect verdict(statement).starts_with("2: `f` uses ")
  expect verdict("max(p, key=lambda x, y=print(): x)").contains("held in a value")
}

// In Python, each `for` of a comprehension sets its name for all of it but the first source.
test "a name that a later `for` sets isn't taken for the file's" {
  file = "import math|def g(x): return x"
  expect verdict("[0 for x in (0, 1) for y in [x and math.pop()] for math in [p]]", file)
    .contains("changes `math`")
  expect verdict("[0 for x in (0, 1) if not x or g(n) for g in [p]]", file)
    .contains("held in a value")
}

test "a name that another function replaces is refused" {
  replacer = each("def loud():", "class Loud:") + "| global g| g = print"
  expect verdict("g(n)", "def g(x): return x|{replacer}")
    == "6: `g` is set more than once in the file"
  expect verdict("abs(n)", "def loud():| global abs| abs = print").contains("hides Python's own")
  expect verdict("g(n)", "def g(x): return x|def h():| global g| return g(1)") == "needs g f"
}

const exact = "import decimal as d|import fractions|from decimal import Decimal, ROUND_UP as UP|"
  + "from fractions import Fraction as F"

test "decimals and fractions can be made, rounded and added up, however they're imported" {
  made = each(samples.listed("""
    Decimal('1.20');  d.Decimal(n);  F(1, 3);  fractions.Fraction(n);  p.quantize(Decimal(1), UP)
    p.quantize(p, rounding=d.ROUND_HALF_EVEN);  F(0) if n else Decimal(1)
    """))

  expect verdict("a = {made}; a += p; a *= p", exact).starts_with("needs")
  expect verdict("a = max({made}, 0); a += p", exact).starts_with("needs")
  expect verdict("K, g(n, p)", "{exact}|n = p = 1|K = {made}|def g(n, p): return {made}")
    .starts_with("needs")
}

test "the decimal context is out of reach, in the function, a helper or a constant" {
  names = "BasicContext Context DefaultContext ExtendedContext getcontext localcontext setcontext"
  name = each(names.words().list())
  use = each("{name}", "{name}()", "d.{name}()", "Decimal(1).quantize(1, context=d.{name})")
  code = each("{use}", "g()", "K")
  file = "{exact}|from decimal import {name}|def g(): return {use}|K = {use}"
  expect verdict(code, file).contains("{name}` isn't known to be free of side effects")
    or verdict(code, file).contains("`.{name}`, which isn't known to be free of side effects")
  expect verdict("d.getcontext().prec = 3", exact).ends_with("it sets an attribute")
}

test "a way of rounding isn't taken for a number, and nor is what's only named like a decimal" {
  expect verdict(
    each("p += d.ROUND_UP", "p += UP", "a = Fraction(p); a += [1]"),
    "{exact}|def Fraction(x): return x",
  ).contains("may change a shared value in place")
}

test "the constants of math and sys are numbers" {
  expect verdict("a = m.inf; a += p; b = sys.maxsize; b *= 2", "import math as m, sys")
    == "needs m sys f"
}

test "a row can be made, read and returned, however its type is declared" {
  file = each(samples.row_types)
  expect verdict("return Cut(p.length, price=Cut(1, 2).price)", file).ends_with(" Cut f")
  expect verdict("p.length", file).ends_with(" Cut f")
  expect verdict("p.width", file).contains("uses `.width`")
  expect verdict(each("p.length = 1", "p.price += 1", "a = Cut(1, 2); a.length = 3"), file)
    == "2: `f` has a side effect: it sets an attribute"
}

const makers = "from dataclasses import dataclass, field, InitVar as Extra|import typing|"
  + "from collections import namedtuple|from typing import ClassVar, NamedTuple|"

test "a class with anything but fields is refused with its name, wherever it's met" {
  extra = each(samples.listed("""
    def size(self): return 1;  @property| def size(self): return 1;  size = 1;  print(1)
    def __post_init__(self): pass;  __post_init__: int = abs;  __slots__ = ();  class Size: pass
    size: ClassVar[int] = 1;  size: typing.ClassVar = 1;  size: 'ClassVar[int]' = 1;  size: Extra[int]
    (size): int = 1;  if 1: size: int = 1;  size: int = input();  size: int = property(abs)
    size: int = field(default=input());  size: int = field(default_factory=input)
    size: int = field(default_factory=lambda: input());  size: int = field(default_factory=zip)
    size: int = field(init=False);  size: int = field(metadata=input());  size: int = field(input())
    """))

  header = each("@dataclass|class Cut:", "class Cut(NamedTuple):")
  reason =
    verdict(each("Cut(1)", "p.length", "K"), "{makers}{header}| length: int| {extra}|K = Cut(1)")
  expect reason.contains("`Cut`")
}

test "a class that isn't made as a plain named tuple or data class is refused" {
  class = each(samples.listed("""
    class Cut: $;  class Cut(tuple): $;  class Cut(NamedTuple, Base): $;  @dataclass|class Cut(Base): $
    class Cut(NamedTuple, metaclass=Base): $;  @dataclass|class Cut(NamedTuple): $;  @Base|class Cut: $
    @Base|@dataclass|class Cut: $;  @dataclass(eq=False)|class Cut: $;  @dataclass(frozen=input())|class Cut: $
    @dataclass(**Base)|class Cut: $;  class Cut(namedtuple('Cut', 'length')): pass
    dataclass = Base|@dataclass|class Cut: $;  NamedTuple = Base|class Cut(NamedTuple): $
    Cut = namedtuple('Cut', input());  Cut = namedtuple(input(), 'length');  Cut = namedtuple('Cut', ['a', input()])
    Cut = namedtuple('Cut', 'length', defaults=[input()]);  Cut = namedtuple('Cut', 'length', module=input())
    Cut = namedtuple('Cut', 'length', input());  Cut = namedtuple('Cut', 'length', **Base)
    Cut = NamedTuple('Cut', [(input(), int)]);  Cut = namedtuple(input(), 'length', typename='Cut')
    """))

  expect verdict("Cut(1)", makers + class.replace("$", "length: int")).contains("`Cut`")
}

test "a method or a property that's used is refused with its class's name" {
  file = "class Cut:| def __init__(self): self.length = 1| def size(self): return 1"
  expect verdict(each("p.length", "p.size", "p.size()"), file).starts_with("4: `Cut` ")
}

test "a default may use constants, helpers and earlier defaults, and another class may be anything" {
  file = """
    class Other(NamedTuple): length: int = input()
    K = 1
    def g(): return []
    @dataclass
    class Cut: length: int = K; twice: int = 2 * length; tags: list = field(default_factory=g)
    """

  expect verdict("p.length", makers + file) == "needs dataclass field K g Cut f"
}

test "what makes a row type can't be used for anything else" {
  file = makers + "Cut = namedtuple('Cut', 'length')|class Row(typing.NamedTuple): cast: int"
  expect verdict("Cut(1); Row(1); {each("namedtuple('A', 'b')", "typing.cast")}", file)
    .ends_with("isn't known to be free of side effects")
}

test "what's in a field can't be changed or called" {
  file = makers + "Row = namedtuple('Row', 'tags get pop copy stdin')|def g(x): return x|import sys"
  change = each(samples.listed("""
    p.tags.append(1);  p.tags[0] = 1;  a = p.tags| a += [1];  a = p.tags| a *= 2;  p += p.tags
    math = p| a = math.tags| a += [1];  p.tags(1);  max(p, key=p.tags);  max(p, key=p.pop)
    Row(1, p.pop, 1, 1, 1).get();  a = Row(1, 1, 1, g, 1).copy(p)| a.append(1);  a = sys| list(a.stdin)
    """))

  reason = verdict(change, "{file}|import math")
  expect reason.contains("side effect") or reason.contains("may change a shared value")
}

test "a field may have the name of a method that's also used" {
  file = makers + "Row = namedtuple('Row', 'count items')"
  expect verdict("Row(p.count(1), p.items()).count + p.items", file) == "needs namedtuple Row f"
}

test "a method with a field's name can't be called if other code is kept in a value" {
  file =
    makers + "Row = namedtuple('Row', 'count get')|import math|def g(x): pass|def count(x): pass"
  held = each("g", "len", "Row", "math", "math.floor", "p.get", "type(p)")
  expect verdict("Row({held}, 1)| p.count(1)", file).contains("may call the field `.count`")
  expect verdict(each("Row(p.get, 1)| p.get(1)", "Row(count, 1)| p.count(1)"), file)
    .starts_with("needs")
}

test "a stand-in is only advised where it would help" {
  (code, file) = each(
    ("m.PRICES", "import prices as m"),
    ("m.PRICES", "from yard import m"),
    ("m(n)", "from prices import m"),
    ("m(n)", "@cache|def m(x): return x"),
    ("m", "if 1:| def m(x): return x"),
    ("m[0] = 1", "m = [input()]"),
    ("m.clear()", "from prices import m"),
  )

  expect not verdict(code, file).starts_with("needs") and not verdict(code, file).contains("--with")
}

test "a cache on a helper is refused, whether or not the function has one" {
  (use, advice) = each(("g(n)", ""), ("h(n)", ""), ("K", ", so give a stand-in by --with K=VALUE"))
  function = "{each("", "@cache")}|def f(n): return f(n - 1) + {use}"
  file = "from functools import cache|@cache|def g(x): return x|def h(x): return g(x)|K = g(1)"
  expect verdict_on("{file}|{function}") == "3: `g` has a decorator{advice}"
}

test "a function doesn't need its cache's import or arguments" {
  expect verdict_on(
    "import functools|N = input()|@functools.lru_cache(N)|def f(n): return f(n - 1)"
  ) == "needs f"
}

test "a method that isn't listed is refused, even if it's harmless" {
  name = each("sqrt()", "numerator", "_replace()")
  expect verdict("p.{name}").starts_with("2: `f` uses `.{name.trim_suffix("()")}`, which isn't")
}

test "`import *` is only allowed from functools, for a cached function, and hides no name" {
  (top, expected) = each(
    ("K = 1|from functools import *|@cache", "needs K f"),
    ("K = 1|from functools import *", "2: `import *` hides where names come from"),
    (
      "from functools import *|from os import *|@cache",
      "2: `import *` hides where names come from",
    ),
    (
      "def reduce(): return 1|from functools import *|K = reduce()|@cache",
      "2: `reduce` is set more than once in the file",
    ),
  )

  expect verdict_on("{top}|def f(n): return f(n - 1) + K").cut_text(", so give").0 == expected
}
