import ./runner { Runner }
import ./samples { function_in, listed, parse, unfolded }

const two = "def f(n): return f(n - 1)|def g(n): return g(n - 1)|def h(n): return f(n)|K = 1"

fn reason(source: Str, name: Str?) -> Text {
  _ = recursive_function(parse(source), name) catch Refusal(refusal) { return refusal.reason }
  "accepted"
}

test "the only recursive function is chosen" {
  expect function_in("def h(n): return f(n)|def f(n): return f(n - 1)").name == "f"
}

test "one of several recursive functions can be chosen by name" {
  expect recursive_function(parse(two), "g").name == "g"
  expect reason(two, none) == "several functions call themselves, so choose with --function: f, g"
}

test "a name that isn't a plain recursive function's is refused with the reason" {
  expect reason(two, "h") == "`h` doesn't call itself"
  expect reason(two, "K") == "`K` isn't a function that this file defines"
  expect reason(two, "z") == "there's no top-level function named `z`"
  expect reason("@cache|def f(n): return f(n - 1)", "f") == "`f` has a decorator"
  expect reason("def f(n): return f(n - 1)|f = 3", none) == "`f` is set more than once in the file"
  expect reason("", none).starts_with("no plain top-level function calls itself")
}

const recursive_f = "def f(n): return f(n - 1)"

test "a cache is known however it's imported, with or without arguments" {
  top = each(listed("""
    from functools import cache|@cache;  from functools import reduce, lru_cache|@lru_cache
    import functools|@functools.cache;  import sys, functools as tools|@tools.lru_cache
    from functools import lru_cache as remember|@remember;  import functools as cache|@cache.cache
    import functools|import functools|@functools.cache;  from functools import cache|def g(cache): cache = 1|@cache
    from functools import *|@lru_cache;  try: import numpy, functools|except ImportError: pass|@functools.cache
    if NEW: from functools import cache|else: from functools import lru_cache as cache|@cache
    try: from functools import cache|except ImportError:| from functools import lru_cache| cache = lru_cache(None)|@cache
    """))

  arguments = each("", "()", "(None)", "(maxsize=2 ** 16, typed=True)", "(**OPTIONS)")
  expect function_in("{top}{arguments}|{recursive_f}").is_cached()
}

test "a decorator that isn't a lone cache is refused, even if it's spelled like one" {
  top = each(listed("""
    from functools import cache|@timed|@cache;  from functools import cache|@cache|@timed
    from functools import cache|@cache|@cache;  from functools import lru_cache|@lru_cache()(timed)
    from functools import singledispatch as cache|@cache;  import functools|@functools.wraps(g)
    from yard import cache|@cache;  from .functools import cache|@cache;  import functools|@functools
    import yard as functools|@functools.cache;  import functools|@yard.functools.cache
    from functools import cache|from yard import cache|@cache;  from functools import cache|@cache.cache
    from functools import cache|def cache(g): return timed(g)|@cache;  import functools|@cache
    from functools import cache|if DEBUG: cache = timed|@cache;  def g(): from functools import cache|@cache
    from functools import cache|def g():| global cache| cache = timed|g()|@cache
    import functools|functools = yard|@functools.cache;  import functools|@functools.lru_cache(N := 9)
    from functools import lru_cache|remember = lru_cache(None)|@remember
    from yard import *|@cache;  from .functools import *|@cache;  from functools import *|@singledispatch
    if NEW: from functools import cache|else: from yard import cache|@cache
    try: from yard import cache|except ImportError: from functools import cache|@cache
    try:| from functools import cache| import yard|except ImportError: cache = timed|@cache
    try: from functools import cache|except ImportError: pass|else: cache = timed|@cache
    """))

  expect reason("{top}|{recursive_f}", "f") == "`f` has a decorator"
  expect reason("{top}|{recursive_f}", none).starts_with("no plain top-level function calls itself")
}

type Kind = plain | cached | plain_helper | cached_helper | timed

test "a cached function is chosen only if no plain one calls itself" {
  kinds = [each(Kind.all), each(Kind.all), each(Kind.all)]
  var file = "from functools import cache", plain = List<Text>(), cached = List<Text>()
  for at, kind in kinds {
    if kind is :cached | :cached_helper { file.add("|@cache") }
    if kind is :timed { file.add("|@timed") }
    file.add(
      "|def f{at}(n): return {if kind is :plain_helper | :cached_helper { "g" } else { "f{at}" }}(n - 1)"
    )
    if kind is :plain { plain.push("f{at}") }
    if kind is :cached { cached.push("f{at}") }
  }

  match (plain[..], cached[..]) {
    ([], []) => expect reason(file, none).starts_with("no plain top-level function calls itself")
    ([name], _) | ([], [name]) => expect function_in(file).name == name
    ([], names) | (names, _) =>
      expect reason(file, none).ends_with("--function: {names.join(", ")}")
  }
}

// `f` and `g` have caches, and the rest starts on line 6.
fn cache_refusal(rest: Str) -> Text {
  file = "from functools import cache|@cache|{recursive_f}|@cache|def g(n): return n|{rest}"
  _ = recursive_function(parse(file), none) catch Refusal(refusal) {
    return "{refusal.line else 0}: {refusal.reason.cut_text(" would stop working once `f` ").0}"
  }

  "accepted"
}

// Places on the second line where `$` sees the file's own `f` and `g`.
const places = listed("""
  pass|$;  pass|x = $;  if __name__ == '__main__':| print(f'\{$}');  def h():| return $();  pass|h = lambda: $
  class C:| def f(self): $;  def h(f): pass|def k(): $;  def h():| def k(f=$, g=1): pass;  async def h():| $
  def h(): f = g = 1|$;  [f for f in []]|$;  import atexit|atexit.register($)
  """)

const members = ["cache_clear", "cache_info", "cache_parameters", "__wrapped__"]

test "a use of the function's cache is refused wherever it is, with its name and its line" {
  use = "f.{each(members)}"
  expect cache_refusal(each(places).replace("$", use) + "|f.cache_clear()") == "7: `{use}`"
}

test "a use of the cache by getattr, or through a variable that may hold the function, is refused" {
  (rest, use) = each(
    ("getattr(f, 'cache_info')()", "getattr(f, 'cache_info')"),
    ("h = f; h.cache_clear()", "h.cache_clear"),
    ("for h in (g, f): h.cache_clear()", "h.cache_clear"),
    ("def reset(h): h.cache_clear()|reset(f)", "h.cache_clear"),
    ("reset = lambda h: h.cache_clear()|reset(f)", "h.cache_clear"),
    ("def reset(): h.cache_clear()|def pick():| global h| h = f", "h.cache_clear"),
    ("def reset(f=f): f.cache_clear()", "f.cache_clear"),
  )

  expect cache_refusal(rest) == "6: `{use}`"
}

// Ways to keep the function `$` on one line, and then to get it back.
const holders = [
  ("pass", "$"),
  ("h = $", "h"),
  ("D = \{1: [$]}", "D[1][0]"),
  ("class C: solve = $", "C.solve"),
  ("import types; box = types.SimpleNamespace(g=$)", "box.g"),
  ("def pick(): return $", "pick()"),
  ("def pick(h=$): return h", "pick()"),
  ("import sys; sys.modules['yard'] = $", "__import__('yard')"),
  ("import sys; sys.kept = $; from sys import kept", "kept"),
  ("pass", "($ if g else None)"),
  ("pass", "(None or $)"),
  ("pass", "[$].pop()"),
]

// Ways to use the member `#` of `$`.
const uses = listed("""
  $.#;  getattr($, '#');  assert hasattr($, '#');  attrgetter('#')($);  operator.attrgetter('#.__call__')($)
  exec("$.#");  exec(b"x = $ . #");  eval("$" ".#");  eval(f"\{0} or $.#");  eval("getattr($, '#')")
  """)

// Python says which files use the cache, by running them with and without it.
test "a file is refused if it would stop working with no cache, and not for using another's" {
  (keep, get) = each(holders)
  use = each(uses).replace("#", each(members)).replace("$", get)
  rest =
    "import operator; from operator import attrgetter|{keep}|{use}".replace("$", each("f", "g"))
  works = ["@cache|", ""].map(decorator => {
    file = "from functools import cache|{decorator}{recursive_f}|@cache|def g(n): return n|{rest}"
    Runner.run(samples.job(unfolded(file))) is :ok(_)
  })

  expect works[0]
  expect cache_refusal(rest).cut(' ').0 == if works[1] { "accepted" } else { "8:" }
}

test "a use inside a long string is named with its own line" {
  expect cache_refusal("SETUP = '''|import time|f.cache_info()|'''") == "8: `f.cache_info`"
}

test "another top-level function's cache may be used even if the function is passed around" {
  use = each(uses.filter(each => not each.contains("attrgetter"))).replace("#", each(members))
  expect cache_refusal("S = [f]|{use.replace("$", "g")}") == "accepted"
  expect cache_refusal("S = [f]|if S:| def h(): pass|{use.replace("$", "h")}") == "accepted"
  expect cache_refusal("S = [f]|{each("'cache_clear'", "x = 'cache_clear'", "cache_clear(f)")}")
    == "accepted"
}

test "a string that stands alone isn't a use of a cache, and nor is a longer name in a string" {
  expect cache_refusal(
    "S = [f]|" + each(listed("""
      'f.cache_clear()';  def h():| pass| '''f.cache_info()''';  class C: 'S[0].cache_clear()'
      f'\{S} f.cache_clear()';  print('f.cache_cleared')
      """))
  ) == "accepted"
  expect cache_refusal("print('{each("elf", "_f", "f2", "éf")}.cache_clear()')") == "accepted"
}

test "another function's cache may be used, and so may words that only look like a use" {
  expect cache_refusal(each(places).replace("$", "g.{each(members)}") + "|map(f, [])") == "accepted"
  expect cache_refusal(each(listed("""
    'f.cache_clear()'  # f.cache_info();  f.__name__;  yard.f.cache_clear();  cache_clear(f)
    def reset(f): f.cache_clear()|reset(g);  for h in [g]: h.cache_clear()|f(f.__doc__)
    def h():| f = g| f.cache_clear()| return f
    """)))
    == "accepted"
}

test "a function with no cache is chosen whatever the file asks of it" {
  expect reason("from functools import cache|{recursive_f}|f.cache_clear()", none) == "accepted"
}
