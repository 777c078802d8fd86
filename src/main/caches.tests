// Tests of the whole command: functions that have a cache.
import server/scenarios { CommandResult, read_file, run_command, write_file }
import ../main { fibonacci, unequal_twins, with_file }
import ./stand_ins { price_list, some_cuts }

const cached_best = """
  from functools import cache

  PRICES = \{30: 120, 45: 195, 60: 270, 90: 410}


  @cache
  def best(length):
      return max([0] + [price + best(length - cut) for cut, price in PRICES.items() if cut <= length])

  """

const cached_common = """
  import functools

  A, B = "larch", "birch"


  @functools.lru_cache(maxsize=None)
  def common(i, j):
      if i <= 0 or j <= 0:
          return 0
      if A[i - 1] == B[j - 1]:
          return 1 + common(i - 1, j - 1)
      return max(common(i - 1, j), common(i, j - 1))

  """

const cached_fewest = """
  from functools import lru_cache as remember


  @remember
  def fewest(n, lengths):
      if n <= 0:
          return 0
      return 1 + min(fewest(n - length, lengths) for length in lengths)

  """

const cached_price_list = price_list
  .replace("from typing", "from functools import lru_cache\nfrom typing")
  .replace("def best", "@lru_cache(4096)\ndef best")

test "a cached function gets the table that it would without that line, and the summary says so"
    with scenarios {
  (source, options, expected) = each(
    (
      cached_best,
      "",
      "used when: length and all of PRICES are ints, min(PRICES) >= 1\ncache:     removed\ncompared:",
    ),
    (cached_common, "", "rows kept: 2\n"),
    (cached_fewest, "--with 'lengths=(3, 5)'", "rows kept: max(lengths) + 1\n"),
    (cached_fewest, "", "rows kept: max(lengths) + 1\n"),  // A cache can't take a guessed list.
    (cached_price_list, some_cuts, "stand-ins: CUTS\ncache:     removed\ncompared:"),
  )

  with_file(source, () => {
    run = run_command("in.py {options} --out fast.py")
    expect run.exit_code == 0 and run.stdout == "" and run.stderr.contains(expected)

    write_file("plain.py", source.split('\n').filter(line => not line.starts_with("@")).join("\n"))
    plain = run_command("plain.py {options}")
    expect not plain.stderr.contains("cache:")
    expect read_file("fast.py")?.cut_text("# What tells one call from another").0
      == plain.stdout.cut_text("def {run.stderr.lines()[0].trim_prefix("converted: ")}(").0
    expect run.stderr == plain.stderr.replace("compared:", "cache:     removed\ncompared:")
  })
}

const converted_best: [u8] = embed "expected/best.txt"

test "a cached function with rows, a default and a limit is converted to exactly this file"
    with scenarios {
  source = """
    from functools import cache
    from typing import NamedTuple


    class Cut(NamedTuple):
        length: int
        price: int


    CUTS = (Cut(30, 120), Cut(45, 195), Cut(90, 410))


    @cache
    def best(length, cuts=CUTS):
        if length > 50_000:
            raise ValueError("too long")
        return max([0] + [cut.price + best(length - cut.length, cuts) for cut in cuts if cut.length <= length])

    """

  with_file(source, () => {
    run = run_command("in.py")
    expect run.exit_code == 0 and run.stdout.bytes == converted_best
    expect run.stderr.lines()[2..5] == [
      "rows kept: max(cuts[*].length) + 1",
      "used when: length and all of cuts[*].length are ints, min(cuts[*].length) >= 1",
      "cache:     removed",
    ]
  })
}

test "a cache may come from `import *`, which stays in the file" with scenarios {
  with_file(cached_best, () => {
    write_file("star.py", cached_best.replace("import cache", "import *"))
    named = run_command("in.py")
    expect run_command("star.py")
      == CommandResult { ..named, stdout: named.stdout.replace("import cache", "import *") }
  })
}

test "a cache's arguments are never run, and need no stand-in" with scenarios {
  with_file("from functools import lru_cache\n@lru_cache(SIZE // 0)\n{fibonacci}", () => {
    expect run_command("in.py").exit_code == 0 and run_command("in.py --with SIZE=1").exit_code == 2
  })
}

test "a plain function is chosen before a cached one, which keeps its cache" with scenarios {
  ways = "\n\ndef ways(n):\n    return 1 if n <= 1 else ways(n - 1) + ways(n - 2)\n"
  with_file(cached_best + ways, () => {
    run = run_command("in.py")
    expect run.exit_code == 0 and run.stdout.starts_with(cached_best)
    expect run.stderr.starts_with("converted: ways\n") and not run.stderr.contains("cache")
    expect run_command("in.py --function best").stderr.contains("\ncache:     removed\n")
  })
}

test "a cached function is refused for all that a plain one would be" with scenarios {
  collatz = """
    from functools import cache


    @cache
    def steps(n):
        if n == 1:
            return 0
        return 1 + steps(n // 2 if n % 2 == 0 else 3 * n + 1)

    """

  timed = cached_best
    .replace("PRICES = ", "from stopwatch import timed\n\nPRICES = ")
    .replace("@cache", "@timed\n@cache")
  cached = "from functools import cache\n@cache\n"
  (source, options, reason) = each(
    (collatz, "", "no provable filling order"),
    (timed, "--function best", "`best` has a decorator"),
    (cached + "def f(n): return n and f(n - 1) or print(n)", "", "side effects"),
    (cached + "def f(n, *p): return n and f(n - 1)", "--function f", "takes `*`"),
    (cached + unequal_twins, "", "the versions disagree"),
    (cached + "def f(n):\n  M[n] = n and f(n - 1)\n  return M[n]\nM = \{}", "", "it changes `M`"),
  )

  with_file(source, () => {
    run = run_command("in.py {options} --out fast.py")
    expect run.exit_code == 1 and run.stdout == "" and read_file("fast.py") is none
    expect run.stderr.contains(reason)
  })
}

test "a file that uses the function's cache is refused, with that name and its line"
    with scenarios {
  set_price = "\n\ndef set_price(cut, price):\n    PRICES[cut] = price\n    best.cache_clear()\n"
  with_file(cached_best + set_price, () => {
    expect run_command("in.py --out fast.py") == CommandResult {
      exit_code: 1,
      stderr: "tabulate: in.py:13: refused: `best.cache_clear` would stop working once `best` has no cache, so take it out first\n",
    }

    expect read_file("fast.py") is none
  })
}

test "a file that uses the function's cache through a field, a subscript or a string is refused"
    with scenarios {
  yard = """
    class Yard:
        def __init__(self):
            self.solve = best

        def set_price(self, cut, price):
            PRICES[cut] = price
            self.solve.cache_clear()
    """

  solvers = "SOLVERS = \{\"timber\": best}\ndef reset(kind): SOLVERS[kind].cache_clear()"
  bench = """
    def bench():
        import timeit
        return timeit.timeit("best(900)", setup="best.cache_clear()", globals=globals(), number=1)
    """

  (rest, expected) = each(
    (yard, "in.py:17: refused: `self.solve.cache_clear`"),
    (solvers, "in.py:12: refused: `SOLVERS[kind].cache_clear`"),
    (bench, "in.py:13: refused: `best.cache_clear`"),
  )

  with_file("{cached_best}\n\n{rest}\n", () => {
    run = run_command("in.py --out fast.py")
    expect run.exit_code == 1 and run.stderr.contains(expected) and read_file("fast.py") is none
  })
}

test "a file that passes the function around may still clear another function's cache"
    with scenarios {
  rest = """
    @cache
    def label(cut):
        return f"\{cut} cm"


    SOLVERS = \{"timber": best}


    def reset():
        \"\"\"Forgets the labels. It used to call best.cache_clear() too.\"\"\"
        label.cache_clear()  # Not best.cache_clear().
    """

  with_file("{cached_best}\n\n{rest}\n", () => {
    run = run_command("in.py --out fast.py")
    expect run.exit_code == 0 and run.stderr.starts_with("converted: best\n")
  })
}
