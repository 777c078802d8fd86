// Tests of the whole command: which inputs the versions are compared on, and the warnings.
import server/scenarios { CommandResult, read_file, run_command }
import ../main { unequal_twins, with_file }

test "a looping version that gives another answer isn't given out" with scenarios {
  with_file(unequal_twins, () => {
    expect run_command("in.py") == CommandResult {
      exit_code: 1,
      stderr: "tabulate: in.py: refused: the versions disagree: f(1) returns [False], but with loops it returns [True]\n",
    }
  })
}

test "a disagreement names the function, the input and both answers" with scenarios {
  source = """
    def same(n):
        if n <= 0:
            return [float('nan')]
        return [same(n - 1) == same(n - 1)]

    """

  with_file(source, () => {
    expect run_command("in.py") == CommandResult {
      exit_code: 1,
      stderr: "tabulate: in.py: refused: the versions disagree: same(1) returns [False], but with loops it returns [True]\n",
    }
  })
}

test "versions that differ only in a decimal's places disagree" with scenarios {
  source = """
    from decimal import Decimal
    def f(n):
      if n <= 0: return [float('nan')]
      return Decimal('1.2') if f(0) == f(0) else Decimal('1.20')
    """

  with_file(source, () => {
    expect run_command("in.py").stderr
      .ends_with("f(1) returns Decimal('1.20'), but with loops it returns Decimal('1.2')\n")
  })
}

test "the versions are compared near a number that's in a constant" with scenarios {
  source = """
    LONG = 25
    def f(n):
      if n <= 0: return [float('nan')]
      return [f(n - 1) == f(n - 1)] if n == LONG else f(n - 1)
    """

  with_file(source, () => {
    expect run_command("in.py").stderr.contains("the versions disagree: f(25)")
  })
}

test "small inputs are compared even if the code has many numbers that are too large"
    with scenarios {
  source = """
    CUTS = [1, 2, 3, 20, 22, 24, 26, 28, 30, 32, 34, 36, 38, 40, 42]
    def f(n, label):
      if n == 0: return float('nan')
      best = max([0] + [cut + f(n - cut, label) for cut in CUTS if cut <= n])
      return [f(0, label)] == [f(0, label)] if n == 4 else best
    """

  with_file(source, () => {
    expect run_command("in.py").stderr.contains("the versions disagree: f(4, ")
  })
}

test "agreeing only by plain recursion isn't enough" with scenarios {
  with_file("CUT = 1.5\ndef f(n): return 0 if n <= 0 else f(n - CUT) + 1", () => {
    run = run_command("in.py")
    expect run.exit_code == 1 and run.stderr.contains("no small input put the table to work")
  })
}

test "a constant that breaks the plan's assumptions is refused" with scenarios {
  with_file("C = [0, 2]\ndef f(n): return sum(f(n - c) for c in C if c <= n)", () => {
    run = run_command("in.py")
    expect run.exit_code == 1 and run.stderr.contains("min(C) >= 1")
  })
}

// For n = 60000, the table has 60,001 cells, and a cut of 400.0 takes 150 frames of recursion.
test "an input is compared if the loops can reasonably finish it" with scenarios {
  source =
    "def count(n, cut):\n    if n < cut:\n        return 0\n    return 1 + count(n - cut, cut)\n"
  with_file(source, () => {
    run = run_command("in.py --with cut=400 --with cut=400.0 --with n=60000 --out fast.py")
    expect run.exit_code == 0 and run.stderr.contains("the same on all 50 inputs,")
    expect not run.stderr.contains("warning")
  })
}

const power = """
  def power(n):
      if n <= 0:
          return 1
      half = power(n // 2)
      return half * half * (3 if n % 2 else 1) % 1000003

  """

const skips_cells =
  "warning:   this recursion skips cells, so the loops may be far slower than the original"

test "a recursion that divides its argument is converted, with a warning" with scenarios {
  gcd = "def gcd(a, b):\n    if b <= 0 or a < 0:\n        return a\n    return gcd(b, a % b)\n"
  with_file(each(power, gcd), () => {
    run = run_command("in.py --out fast.py")
    expect run.exit_code == 0 and read_file("fast.py") is not none
    expect run.stderr.lines()[4].starts_with("compared:")
      and run.stderr.lines()[5..] == [skips_cells]
  })
}

test "an input that only the loops can't finish is named, and isn't counted" with scenarios {
  with_file(power, () => {
    run = run_command("in.py --with n=900000000 --out fast.py")
    expect run.exit_code == 0
      and run.stderr.lines()[4..] == [
        "compared:  the same on all 20 inputs, of which 18 put the table to work",
        skips_cells,
        "warning:   the loops were too slow to compare on power(900000000), which the recursion finishes",
        "warning:   n=900000000 wasn't compared, as every call with it took too much work",
      ]
  })
}
