// These tests run the real main, and the real Python, on a simulated machine. Those here are of
// what's read, printed and saved, and of the kinds of data. main/ has a file for each other topic.
import server/scenarios { CommandResult, read_file, run_command, write_file }
import ./samples

// The machine starts with this source, unfolded, in in.py.
pub fn with_file(source: Str, scene: fn()) {
  scenarios.run(main, autostart: false, files: [("in.py", samples.unfolded(source))], scene)
}

pub const fibonacci = "def fib(n):\n  return n if n < 2 else fib(n - 1) + fib(n - 2)\n"

// A table shares each result, and Python takes a list's item to equal itself, even if it's NaN.
pub const unequal_twins = "def f(n): return [float('nan')] if n <= 0 else [f(n - 1) == f(n - 1)]\n"

test "the converted file is printed, and the summary goes to standard error" with scenarios {
  with_file(fibonacci, () => {
    run = run_command("in.py")
    expect run.exit_code == 0 and run.stdout.contains("    return True, read(start_n)\n")
    expect run.stdout.ends_with("\n  return n if n < 2 else fib(n - 1) + fib(n - 2)\n")
    expect run.stderr == """
      converted: fib
      order:     n from min(start_n, 0) up to start_n
      rows kept: 3
      used when: n is an int
      compared:  the same on all 20 inputs, of which 17 put the table to work

      """
  })
}

const converted_paths: [u8] = embed "main/expected/paths.txt"

test "a function of two arguments is converted to exactly this file" with scenarios {
  source = """
    def paths(across, down):
        \"\"\"The ways through a grid of streets.\"\"\"
        if across <= 0 or down <= 0:
            return 1
        return paths(across - 1, down) + paths(across, down - 1)


    print(paths(3, 2))

    """

  with_file(source, () => {
    run = run_command("in.py")
    expect run.exit_code == 0 and run.stdout.bytes == converted_paths
    expect run.stderr.lines()[1..4] == [
      "order:     across from min(start_across, 0) up to start_across, and in each turn down from min(start_down, 0) up to start_down",
      "rows kept: 2",
      "used when: across and down are ints",
    ]
  })
}

test "--out saves what would be printed, in the file's own style" with scenarios {
  with_file("\u{feff}" + fibonacci.replace("\n", "\r\n"), () => {
    printed = run_command("in.py").stdout
    expect printed.starts_with("\u{feff}# Works") and printed.count("\n") == printed.count("\r\n")
    expect run_command("in.py --out out.py").stdout == "" and read_file("out.py") == printed
  })
}

test "all of a long file is given out" with scenarios {
  rest = "# A line that has nothing to do with it.\n".repeat(5_000)
  with_file(fibonacci, () => {
    write_file("long.py", rest + fibonacci + rest)
    expected = rest + run_command("in.py").stdout + rest
    expect run_command("long.py").stdout == expected
    expect run_command("long.py --out out.py").exit_code == 0 and read_file("out.py") == expected
  })
}

// The looping version spells '\xa3' as '£', which Python would read from this file as 'Â£'.
test "no text is taken or given out that Python would read in another encoding" with scenarios {
  (encoding, sign, exit_code) = each(
    ("latin-1", `\xa3`, 2),
    ("ascii", `\xa3`, 2),
    ("cp1252", "£", 2),
    ("utf-7", "+AKM-", 2),
    ("hex", "$", 2),
    ("latin-1", "$", 0),
    ("utf-8", "£", 0),
  )

  function = "def f(n, sign='{sign}'): return n and sign * len(str(f(n - 1, sign)))"
  with_file("# coding: {encoding}\n{function}\n", () => {
    run = run_command("in.py")
    expect run.exit_code == exit_code
    if exit_code == 2 {
      expect run.stdout == "" and run.stderr.contains("has to be UTF-8")
    }
  })
}

test "a file that's missing or isn't Python exits with 2" with scenarios {
  with_file("x = 1\ndef f(:\n", () => {
    expect run_command("in.py")
      == CommandResult { exit_code: 2, stderr: "tabulate: in.py:2: invalid syntax\n" }
    expect run_command("no.py")
      == CommandResult { exit_code: 2, stderr: "tabulate: \"no.py\": no such file or folder\n" }
  })
}

test "a syntax error is given in Python's own words, with its line" with scenarios {
  with_file("PRICES = \{30: 120}\n\ndef best(length)\n    return best(length - 30)\n", () => {
    expect run_command("in.py")
      == CommandResult { exit_code: 2, stderr: "tabulate: in.py:3: expected ':'\n" }
  })
}

test "a refusal exits with 1, and says where and why" with scenarios {
  with_file("def f(n):\n  print(n)\n  return f(n - 1)", () => {
    expect run_command("in.py") == CommandResult {
      exit_code: 1,
      stderr: "tabulate: in.py:2: refused: `print` isn't known to be free of side effects\n",
    }
  })
}

test "a file with several recursive functions is refused, and they're listed" with scenarios {
  source = """
    def fib(n):
        return n if n < 2 else fib(n - 1) + fib(n - 2)


    def total(n):
        return 0 if n <= 0 else n + total(n - 1)

    """

  with_file(source, () => {
    expect run_command("in.py") == CommandResult {
      exit_code: 1,
      stderr: "tabulate: in.py: refused: several functions call themselves, so choose with --function: fib, total\n",
    }
  })
}

test "--out can't name the file that's being converted" with scenarios {
  with_file("def fib(n):\n    return n if n < 2 else fib(n - 1) + fib(n - 2)\n", () => {
    expect run_command("in.py --out ./in.py") == CommandResult {
      exit_code: 2,
      stderr: "tabulate: --out would overwrite the file that's being converted\n",
    }
  })
}

test "the input is never overwritten, and a refusal leaves the output alone" with scenarios {
  with_file(fibonacci, () => {
    expect run_command("in.py --out ./in.py").exit_code == 2 and read_file("in.py") == fibonacci
    write_file("bad.py", "def f(n): return f(n)")
    expect run_command("bad.py --out in.py").exit_code == 1 and read_file("in.py") == fibonacci
  })
}

test "no kind of refusal prints, saves or changes anything" with scenarios {
  (source, reason) = each(
    ("def f(n): return n", "no plain top-level function calls itself"),
    ("def f(n): return n and f(n - 1) or print(n)", "side effects"),
    ("def f(n): return n < 2 or f(3 * n + 1 if n % 2 else n // 2)", "no provable filling order"),
    ("def f(n, max): return n and f(n - 1, max)", "the loops need Python's own `max`"),
    ("def f(n): return f(n - 1) if n > 0 else 1 // 0", "no small input put the table to work"),
    (unequal_twins, "the versions disagree"),
  )

  with_file(source, () => {
    write_file("old.py", "kept")
    for options in ["", " --out old.py", " --out new.py"] {
      run = run_command("in.py{options}")
      expect run.exit_code == 1 and run.stdout == "" and run.stderr.contains(reason)
    }

    expect read_file("in.py") == source and read_file("old.py") == "kept"
    expect read_file("new.py") is none
  })
}

test "a function of fractions is converted" with scenarios {
  source = """
    from fractions import Fraction


    def rolls(n):
        if n <= 0:
            return Fraction(0)
        return 1 + sum(rolls(n - face) for face in range(1, 7)) / 6

    """

  with_file(source, () => {
    run = run_command("in.py --out fast.py")
    expect run.exit_code == 0 and run.stdout == "" and run.stderr.contains("converted: rolls")
  })
}

test "a function may make rows and return them" with scenarios {
  function = "def f(n): return Cut(0, 0) if n < 1 else Cut(n, f(n - 1).price + f(n - 2).length)"
  with_file("{each(samples.row_types)}|{function}", () => {
    expect run_command("in.py").exit_code == 0
  })
}

test "a field of a constant's rows is a step" with scenarios {
  source = """
    from dataclasses import dataclass
    from decimal import ROUND_HALF_UP, Decimal


    @dataclass(frozen=True)
    class Cut:
        \"\"\"A length that the yard sells.\"\"\"

        length: int
        price: Decimal
        tax: Decimal = Decimal("0.20")


    CUTS = [Cut(30, Decimal("1.20")), Cut(45, Decimal("1.95")), Cut(60, price=Decimal("2.72"))]


    def with_tax(cut):
        return (cut.price * (1 + cut.tax)).quantize(Decimal("0.01"), rounding=ROUND_HALF_UP)


    def best(n):
        return max([Decimal(0)] + [with_tax(cut) + best(n - cut.length) for cut in CUTS if cut.length <= n])

    """

  with_file(source, () => {
    run = run_command("in.py --out fast.py")
    expect run.exit_code == 0 and run.stdout == ""
    expect run.stderr.lines()[2..4] == [
      "rows kept: max(CUTS[*].length) + 1",
      "used when: n and all of CUTS[*].length are ints, min(CUTS[*].length) >= 1",
    ]
  })
}

test "a class with a method is refused with its name" with scenarios {
  source = """
    from dataclasses import dataclass


    @dataclass
    class Offcut:
        length: int
        price: int

        def __post_init__(self):
            print("made", self.length)


    CUTS = [Offcut(3, 4), Offcut(5, 7)]


    def best(n):
        return max([0] + [cut.price + best(n - cut.length) for cut in CUTS if cut.length <= n])

    """

  with_file(source, () => {
    run = run_command("in.py --out fast.py")
    expect run.exit_code == 1 and run.stdout == "" and read_file("fast.py") is none
    expect run.stderr.starts_with("tabulate: in.py:5: refused: `Offcut` has `__post_init__`, ")
  })
}
