import ./definitions
import ./planner
import ./runner { Run }
import ./samples { unfolded }

fn converted(source: Str) -> Text {
  module = samples.parse(source)
  function = definitions.recursive_function(module, none)
  convert(unfolded(source), module, function, planner.plan_for(function, module.definitions)).file
}

test "the body and the rest of the file are kept word for word" {
  source =
    "# Top|def c(n, k):|\tif k in (0, n): return 1  # Edge|\treturn c(n-1, k-1) + c(n-1, k)|x = 1|"
  expect converted(source) == """
    # Top
    # Works out one cell. The first parameter answers the recursive calls.
    def _c_cell(c, n, k):
    \tif k in (0, n): return 1  # Edge
    \treturn c(n-1, k-1) + c(n-1, k)


    # Returns whether the table is proved for this call, and if so, the answer.
    def _c_by_table(n, k):
        fits_table = all(type(item) is int for item in [n, k]) and n >= k and k >= 0
        if not fits_table:
            return False, None

        table = \{}

        def read(n, k):
            value, error = table[n][k]
            if error is not None:
                raise error
            return value

        start_n = n
        start_k = k
        rows_kept = 2
        for n in range(0, start_n + 1):
            table.pop(n - rows_kept, None)
            table[n] = \{}
            for k in range(0, start_k + 1):
                if not n >= k:
                    continue
                try:
                    table[n][k] = _c_cell(read, n, k), None
                except Exception as error:  # It only matters if this cell is ever read.
                    table[n][k] = None, error.with_traceback(None)
        return True, read(start_n, start_k)


    def c(n, k):
    \tis_answered, answer = _c_by_table(n, k)
    \tif is_answered:
    \t\treturn answer

    \t# Otherwise take one step of the recursion. Keep this the same as _c_cell.
    \tif k in (0, n): return 1  # Edge
    \treturn c(n-1, k-1) + c(n-1, k)
    x = 1

    """
}

test "the rows to keep are worked out from the data" {
  file = converted("def f(n, p): return max([0] + [b + f(n - a, p) for a, b in p if a <= n])")
  expect file.contains("p_numbers = [item[0] for item in p]")
  expect file.contains("and p_least >= 1") and file.contains("rows_kept = p_most + 1")
}

test "new names keep clear of the file's" {
  file = converted("def f(table, read): return read if table < 1 else f(table - 1, read)")
  expect file.contains("table_[table] = _f_cell(read_, table, read), None")
}

test "no builtin that the loops call can be hidden" {
  name = each("Exception all dict int isinstance len max min range type".words().list())
  expect converted("def f(n, {name}): return 0 if n < 1 else f(n - 1, {name})") fails Refusal(_)
}

test "a file that hides a name that the loops need is refused" {
  expect converted("def f(n, max): return max if n < 1 else f(n - 1, max)") fails Refusal {
    line: 1,
    ..,
  }

  expect converted("def f(n): return 0 if n < 1 else f(n - 1)|range = 3") fails Refusal {
    line: 2,
    ..,
  }
}

test "a file that hides a builtin by a `case` or a comprehension's `:=` is refused" {
  hider =
    each("match [3, 9]:| case [min, high]: pass", "print([0 for x in '3' if (min := int(x))])")
  expect converted("def f(n): return 0 if n < 1 else f(n - 1)|{hider}") fails Refusal {
    line: 2,
    ..,
  }
}

// Its `calls` are the reads of the table.
fn run_of(program: Str, input: Str) -> Run { samples.run_of(program, input, watched: "read") }

// Whether the looping version reads its table for this call. It has to give the original's answer.
fn uses_table(source: Str, input: Str) -> Bool {
  original = run_of(unfolded(source), input)
  looping = run_of(converted(source), input)
  expect original.ending is :returned(_) and looping.ending == original.ending
  expect looping.missed_reads == 0
  looping.calls > 0
}

// No whole number is between 0 and 1, so the plan keeps no rows for `f(n - 5, p)`, and has no need
// to mention the data.
test "data that only the proof takes to be whole numbers is tested at each call" {
  (clause, data) = each(
    ("x in [p]", "$"),
    ("x in [p[1]]", "[2, $]"),
    ("x in [p['step']]", "\{'step': $}"),
    ("x in [p[n % 2]]", "[2, $]"),
    ("x in [p[n % 2]]", "\{0: 2, 1: $}"),
    ("x in [p[n % 2][n % 1]]", "[[2], [$]]"),
    ("x in p", "[2, $]"),
    ("x in p", "\{2: 1, $: 1}"),
    ("x in p.values()", "\{1: 2, 2: $}"),
    ("x, _ in p.items()", "\{2: 1, $: 1}"),
    ("_, x in p.items()", "\{1: 2, 2: $}"),
    ("_, x in p", "[(1, 2), (2, $)]"),
    ("row in p for x in row", "[[2], [2, $]]"),
  )

  source = "def f(n, p): return n < 1 or f(n - 1, p) + sum(f(n - 5, p) for {clause} if 0 < x < 1)"
  expect uses_table(source, "f(9, {data.replace("$", "1")})")
  expect not uses_table(source, "f(9, {data.replace("$", "0.5")})")
}

test "a constant that the proof takes to be a whole number is tested at each call" {
  source = "def f(n): return n < 1 or f(n - 1) + (f(n - 5) if 0 < K < 1 else 0)|K = "
  expect uses_table(source + "1", "f(9)") and not uses_table(source + "0.5", "f(9)")
}

test "a dict that's written out in the function is tested like any other data" {
  source = "def f(n): return n < 1 or f(n - 1) + sum(f(n - 5) for x in \{2: 1, $: 1} if 0 < x < 1)"
  expect uses_table(source.replace("$", "1"), "f(9)")
  expect not uses_table(source.replace("$", "0.5"), "f(9)")
}

// True would come back from the table as 1.
test "a bool is left to the recursion" {
  source = "def f(n): return n if n < 2 else f(n - 1)"
  expect uses_table(source, "f(1)") and not uses_table(source, "f(True)")
}

test "a call outside the table uses it for each of its own calls that can" {
  source = "def f(n, k): return k if n < 2 else f(n - 1, 0) + f(n - 2, k)"
  expect uses_table(source, "f(9, 0.5)")
  expect run_of(converted(source), "f(90, True)").ending is :returned(_)
}

test "a body means the same outside the table, however it's laid out" {
  source = each(
    "def f(n): return n > 0 and 1 + f(n - 1)",
    "def f(n): 'Doc'; k = 1; return (n > 0 and|1 + f(n - k))",
    "def f(|  n,  # é: a note|) -> 'é': 'é'; return n > 0 and 1 + f(n - 1)",
    "def f(n): \\|return n > 0 and 1 + f(n - 1)",
    "def f(n):|\t'''Doc|two'''; k = 1|\treturn n > 0 and 1 + f(n - k)  # End",
    "def f(n):|  'Doc'|# A note|  if n > 0:|      return f(n - 1) + '''a|  b|c'''|  return ''",
    "def f(n):|  ('Doc'|  'two')|  (k) = 1|  return n > 0 and 1 + f(n - k);",
    "def f(n):| if n > 0: return [f(n - 1)]",
    "def f(n):| pass| max = range = type = all = 1| return n > 0 and max + f(n - 1)",
  )

  expect uses_table(source, "f(3)") and not uses_table(source, "f(3.0)")
}

test "enough rows are kept for whichever call reaches furthest" {
  source = "def f(n, p): return 1 if n < 1 else f(n - 3, p) + sum(f(n - x, p) for x in p)"
  expect uses_table(source, "f(9, {each("[]", "[1]", "[2, 7]")})")
}

// The proof takes an empty column's least and most to be 1.
test "the least and the most of no numbers are both 1" {
  file = converted("def f(n, p): return 1 if n < 1 else sum(f(n - x, p) for x in p)")
  expect file.contains("min(p_numbers, default=1)") and file.contains("max(p_numbers, default=1)")
}

test "a cell is skipped if it breaks an assumption that's also about the data" {
  source = """
    def f(i, j, p):
      if i + j == len(p): return 1
      return f(i + 1, j, p) + f(i, j + 1, p)
    """

  expect uses_table(source, "f(0, 1, [0] * 6)")
}

test "a call that leaves an argument out reads its default's cell" {
  source = "def f(n, *, k=2): return k if n < 1 else f(n - 1) + f(n - 1, k=0)"
  expect uses_table(source, "f(4, k=1)")
}

// The runner skips a program's annotations, but Python runs those of a file.
fn with_annotations(file: Str) -> Text {
  "exec(compile(r'''{file}\n''', 'file', 'exec', dont_inherit=True))"
}

// Each `$` takes the next of some numbers, so its value shows what was worked out before it.
test "each default is worked out once, and has the value that it has in the original" {
  (parameters, passed) = each(
    ("n, a=$, b=$", "a, b"),
    ("n=$, a=$, /, b=[$]", "a, b"),
    ("n=5, *, a=$, b=\{$: ($)}", "a=a, b=b"),
    ("n: $, a: $ = $, *, b: $ = (|  $  # b=1):|)", "a, b=b"),
    ("|  n,|  a=f'\{$}=):',|  b=[$ for _ in 'ab'],|", "b=b, a=a"),
  )

  top = "from functools import cache|NUMBERS = iter(range(99))|{each("", "@cache|")}"
  between = each(" ", "| 'Doc'| # A note| ")
  function = "def f({parameters}):{between}return [a, b] if n < 1 else f(n - 1, {passed})"
  source = top + function.replace("$", "next(NUMBERS)")

  call = "f({each("3", "3.0")}), next(NUMBERS)"
  original = run_of(with_annotations(unfolded(source.replace("@cache|", ""))), call)
  expect original.ending is :returned(_)
  expect run_of(with_annotations(converted(source)), call).ending == original.ending
}

test "a parameter that needs its name can follow one with a default" {
  expect uses_table("def f(n=1, *, p): return p if n < 1 else f(n - 1, p=p)", "f(4, p=2)")
}

test "a table is used only for whole arguments that meet every assumption" {
  source = "def f(n, k, p): return k if n == 0 or k > 4 else sum(f(n - 1, k + x, p) for x in p)"
  expect uses_table(source, "f(3, 0, [1, 2])")
  expect not uses_table(source, each("f(3.0, 0, [1])", "f(3, 0.5, [1])", "f(3, 0, [1, 0.5])"))
  expect not uses_table(source, "f(-1, 0, [1, 2])")
}

test "a cut of 0, or prices that can't be listed, are left to the recursion" {
  source = "def f(n, p): return 0 if n < 1 else f(n - p[n], p) + 1"
  expect uses_table(source, each("f(3, [1, 1, 1, 2])", "f(3, \{1: 1, 3: 2})", "f(0, [])"))
  expect not uses_table(source, each("f(3, [0, 1, 1, 2])", "f(3, [None, 1, 1, 2])", "f(0, None)"))
}

test "the runner sees a read of a row that was discarded, even in a cell that isn't needed" {
  file = converted("def f(n): return 1 if n < 2 or n == 5 else f(n - 1) + f(n - 2)")
  run = run_of(file.replace("rows_kept = 3", "rows_kept = 2"), "f(5)")
  expect run.ending == :returned("1") and run.missed_reads == 1
}

// `a, b = x` gives a dict's keys, where the plan is about `x[0]` and `x[1]`.
test "a dict that's unpacked like a pair is left to the recursion" {
  (body, data) = each(
    ("return sum(f(n - a, p) for a, b in p)", "[$]"),
    ("a, b = p| return f(n - a, p)", "$"),
    ("return sum(f(n - a, p) for _, (a, b) in p.items())", "\{1: $}"),
  )

  source = "def f(n, p):| if n < 1: return 1| {body}"
  expect uses_table(source, "f(9, {data.replace("$", each("(3, 0)", "[3, 0]"))})")
  expect not uses_table(source, "f(9, {data.replace("$", "\{3: 1, 0: 2}")})")
}

const exact = "from decimal import Decimal|from fractions import Fraction|"

test "exact prices use the table, but a step that's a decimal or a fraction doesn't" {
  source =
    exact + "def f(n, p): return max([0] + [b + f(n - a, p) for a, b in p if 0 < a <= n and b > 0])"
  number = each("Decimal(3)", "Decimal('3.0')", "Fraction(3)", "Fraction(5, 2)")
  expect uses_table(source, "f(9, [(2, 1), (3, {number})])")
  expect not uses_table(source, each("f(9, [(2, 1), ({number}, 4)])", "f({number}, [(2, 1)])"))
}

test "a dict of exact prices can be written out in the function" {
  prices = "\{2: Decimal('1.20'), $: Decimal(2)}"
  source =
    exact + "def f(n): return max([0] + [b + f(n - a) for a, b in {prices}.items() if a <= n])"
  expect uses_table(source.replace("$", "3"), "f(9)")
  expect not uses_table(source.replace("$", "Decimal(3)"), "f(9)")
}

test "a field is a step wherever a part of a pair can be, and as few rows are kept" {
  (clause, data) = each(
    ("x in [c$ for c in p]", "[Cut(2, 0.5), #]"),
    ("x in [p$]", "#"),
    ("x in [p[int(n) % 2]$]", "[Cut(2, 0.5), #]"),
    ("x in [p[k]$ for k in p]", "\{'a': Cut(2, 0.5), 'b': #}"),
    ("x in [c$ + K$ for c in p.values()]", "\{'a': #}"),
    ("c in p for x in c$", "[Cut([2, #$], 0)]"),
    ("x in [c$$ for c in p]", "[Cut(#, 0)]"),
  )

  function = "def f(n, p): return n < 1 or sum(f(n - x, p) for {clause})"
  with_fields = "{each(samples.row_types)}|K = Cut(1, 0)|{function.replace("$", ".length")}"
  call = "f(9, {data.replace("$", ".length")})"
  expect uses_table(with_fields, call.replace("#", "Cut(3, 'any price')"))
  expect not uses_table(with_fields, call.replace("#", "Cut(2.5, 1)"))

  with_pairs = function.replace("$", "[0]")
  reach = samples.plan_in(with_fields).plan.reach
  expect reach is not none and reach == samples.plan_in(with_pairs).plan.reach
}

test "a number that only says where the recursion ends can't be a computed field either" {
  source = """
    class Saw:
      def __init__(self): self.least = 2
    class Worn:
      reads = 0
      @property
      def least(self): self.reads += 1; return 2 if self.reads < 9 else -5
    def f(n, saw): return 1 if n < saw.least else f(n - 1, saw) + 1
    """

  expect uses_table(source, "f(20, Saw())")
  expect run_of(converted(source), "f(20, Worn())")
    is Run { ending: :returned(_), calls: 0, missed_reads: 0 }
}

test "what's in math or sys isn't taken for a field" {
  file = converted("import sys|def f(n): return 0 if n < 1 or n > sys.maxsize else f(n - 1)")
  expect file.contains("fits_table = type(n) is int\n")
}

// The runner leaves a call unfinished long before such a table is filled.
test "a call that's over a limit raises the error without waiting for a table" {
  body = each(
    "if n > 99: raise ValueError(n)| return n < 1 or f(n - 1, k)",
    "if n < 1: return 1| if not n <= LIMIT: raise KeyError(k)| return sum(f(n - x, k) for x in (1, 2))",
    "if k < 1 or n < 1: return 1| if n + k <= 99: return f(n - 1, k) + f(n, k - 1)| raise ValueError",
    "if n > 99: raise ValueError| return 1 if n < 1 else n // (k - 3) + f(n - 1, k)",
  )

  source = "LIMIT = 1e2|def f(n, k):| {body}"
  expected = run_of(unfolded(source), "f(10 ** 18, 3)").ending
  expect expected is :raised(_) and run_of(converted(source), "f(10 ** 18, 3)").ending == expected
  expect uses_table(source, "f(9, 4)")
}

test "a cache's own lines are taken off, and no others" {
  decorator = each(
    "@c",
    "@c(None)  # Don't @ me (really)",
    "@c(|  maxsize=None,|  # No limit|)",
    "@ \\|  c",
    "@(  # Why not?|  c|  # )|)",
    "@((c|)||)",
    "@c(2|@ 3)",
    "@c('''|# ''')",
    "\u{c}@c",
  )

  above = "from functools import lru_cache as c|@c|def g(): pass|# Above|"
  below = each("", "|# (Between|# @c)||") + "def f(n): return n < 1 or f(n - 1)|@c|def h(): pass|"
  (cached, plain) = (converted("{above}{decorator}|{below}"), converted(above + below))

  // The two differ only in what they do when the table can't be used.
  expect cached.cut_text("# What tells one call from another").0 == plain.cut_text("def f(").0
  expect cached.cut_text("raise\n        return answer\n").1
    == plain.split_text("f(n - 1)\n").last()
}
