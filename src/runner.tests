import ./samples { runs_of, unfolded }

// Its limits are small enough for a test to reach.
fn job(program: Str, inputs: [Text] = []) -> Job {
  samples.job(program, inputs, "f", max_lines_each: 1_000, max_lines_in_all: 2_500, max_frames: 50)
}

fn endings(program: Str, inputs: [Text]) -> List<Ending> {
  runs_of(job(program, inputs)).map(each => each.ending)
}

test "values that Python calls equal are told apart" {
  expect endings("", ["1", "1.0", "True", "'1'", "[1]", "(1,)", "\{2, 1}", "\{1: -0.0}"])
    == ["1", "1.0", "True", "'1'", "[1]", "(1)", "set(1, 2)", "\{1: -0.0}"].map(
      text => Ending.returned(text)
    )
}

const exact = "from decimal import Decimal\nfrom fractions import Fraction\n"

test "the smallest difference between two values or errors shows" {
  (one, other) = each(
    ("0.1 + 0.2", "0.3"),
    ("2 ** 5000", "2 ** 5000 + 1"),
    ("'a' * 9000 + 'b'", "'a' * 9000 + 'c'"),
    ("[0] * 100 + [1]", "[0] * 100 + [2]"),
    ("\{1: 0, 2: 0}", "\{2: 0, 1: 0}"),
    ("[\{1: (\{1},)}]", "[\{1: (\{True},)}]"),
    ("\{1}", "frozenset([1])"),
    ("\{}[1]", "\{}[2]"),
    ("Decimal('1.2')", "Decimal('1.20')"),
    ("[\{Decimal('1.2'): 0}]", "[\{Decimal('1.20'): 0}]"),
    ("Decimal(3)", "3"),
    ("Fraction(3)", "3"),
    ("Fraction(1, 3)", "(1, 3)"),
    ("Fraction(1, 3 ** 10000)", "Fraction(2, 3 ** 10000)"),
  )

  [first, second, again] = endings(exact, [one, other, one])[..] else panic("one for each input")
  expect first != second and first == again and second is not :unfinished
  expect (second is :raised(_)) == (other == "\{}[2]")
}

test "rows differ if their types or any of their fields do" {
  rows = "{each(samples.row_types)}|import collections as c|Other = c.namedtuple('Other', 'a b')"
  done = runs_of(samples.job(exact + unfolded(rows), [
    "Cut(1, Decimal('1.2'))",
    "Cut(1, Decimal('1.20'))",
    "Cut(1, 2)",
    "Other(1, 2)",
    "(1, 2)",
    "Cut(1, 3 ** 10000)",
  ]))

  expect Set.of(done.filter_map(run => if run.ending is :returned(text) {
    text
  } else {
    none
  })).size == 6
}

test "an error is an ending" {
  expect endings("", ["[][0]"]) == [:raised("IndexError: list index out of range")]
}

test "calls and missed reads are counted" {
  program = "def f(n):\n  x = \{0: 1, 1: 1}[n]\n  return n and f(n - 1) + \{}[0]"
  expect runs_of(job(program, ["f(1)", "f(2)"])).map(each => (each.calls, each.missed_reads))
    == [(2, 0), (1, 1)]
}

test "too many lines, frames or digits leave a run unfinished" {
  program =
    "def f(n): return 3 if n < 1 else f(n - 1) ** 2\ndef g(n): return [0 for _ in range(n)] and 1"
  expect endings(program, ["g(5000)", "f(60)", "f(40)", "f(1)"])
    == [:unfinished, :unfinished, :unfinished, :returned("9")]
  expect endings(program, List.filled(4, "g(900)")).count(ending => ending is :returned(_)) == 2
}

test "a fraction with too many digits leaves a run unfinished" {
  program = "{exact}def f(n): return Fraction(1, 3) if n < 1 else f(n - 1) ** 2"
  expect endings(program, ["f(30)", "f(1)"]) == [:unfinished, :returned("Fraction(1, 9)")]
}

test "a function in Python's own library isn't taken for the watched one" {
  adding = Job { ..job(exact, ["Fraction(1, 2) + 1"]), watched: "forward" }
  expect Runner.run(adding) is :ok([Run { ending: :returned(_), calls: 0, .. }])
}

type Costs = List<Int> where it.size <= 30

test "a cheap input is finished, whatever the others cost and wherever it stands" (
  before: Costs,
  after: Costs,
) {
  inputs = (before + [5] + after).map(cost => "g({cost.floor_mod(3_000)})")
  expect endings("def g(n): return len([0 for _ in range(n)])", inputs)[before.size]
    == :returned("5")
}

test "annotations aren't run, and a constant that raises is reported" {
  expect endings("def f(n: 1 / 0): return n", ["f(2)"]) == [:returned("2")]
  expect Runner.run(job("K = 1 // 0")) == :failed(BadProgram {
    message: "its definitions raise ZeroDivisionError: integer division or modulo by zero",
    raised: ("K = 1 // 0", "ZeroDivisionError: integer division or modulo by zero"),
  })
}

// `$` makes a value of that many bytes. None is returned, so their sizes don't show in a result.
test "a run that needs too much memory is left unfinished, wherever it holds it" {
  body = each(
    "return len($ * 2)",
    "return len([$ for _ in range(2)])",
    "a = $| b = $| return 0",
    "return n and len(($, f(n - 1)))",

    // A table's cell stores any Exception, and the loops go on.
    "try: len($ * 2)| except Exception: pass| return 0",
  )

  program = unfolded("def f(n):| {body}").replace("$", "('a' * (size + n))")
  expect endings("size = 1_000_000\n{program}", ["f(2)"]) is [:returned(_)]
  expect endings("size = 600_000_000\n{program}", ["f(2)", "1"]) == [:unfinished, :returned("1")]
}

test "a constant that needs too much memory is reported" {
  expect Runner.run(job("K = len('a' * 1_200_000_000)")) is :failed(_)
}
