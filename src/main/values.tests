// Tests of the whole command: `--with` for a parameter, and what any `--with` value may hold.
import server/scenarios { CommandResult, read_file, run_command }
import ../main { fibonacci, with_file }
import ../samples

test "data of a shape that can't be guessed is given by --with" with scenarios {
  source = "def f(n, s):\n  return max([0] + [x['p'] + f(n - x['n'], s) for x in s if x['n'] <= n])"
  with_file(source, () => {
    refused = run_command("in.py")
    expect refused.exit_code == 1
      and refused.stdout == ""
      and refused.stderr.contains("--with NAME=VALUE")
    expect run_command("in.py --with \"s=[\{'n': 600, 'p': 2.5}]\"").exit_code == 0
  })
}

const by_rows =
  "def f(n, p): return max([0] + [x.price + f(n - x.length, p) for x in p if x.length <= n])"

test "a parameter's rows are guessed, or can be given, with exact numbers and no import"
    with scenarios {
  with_file("{each(samples.row_types)}|{by_rows}", () => {
    for options in [
      "",
      "--with \"p=[Cut(3, price=Decimal('1.20')), Cut(5, -Decimal(2))]\"",
      "--with 'p=(Cut(3, Fraction(Decimal(1))),)'",
    ] {
      run = run_command("in.py {options}")
      expect run.exit_code == 0 and run.stderr.contains("rows kept: max(p[*].length) + 1\n")
    }
  })
}

test "the versions are compared on the values that are given" with scenarios {
  source = """
    def f(n, p):
      if n <= 0: return [float('nan')]
      return [f(n - 1, p) == f(n - 1, p)] if n == len(p) * 5 * 5 else f(n - 1, p)
    """

  with_file(source, () => {
    expect run_command("in.py --with p=[1]").exit_code == 0
    expect run_command("in.py --with p=[1] --with n=25").stderr
      .contains("the versions disagree: f(25, [1])")
  })
}

test "each of several given lists is compared, beside a parameter that's guessed" with scenarios {
  source = """
    def f(n, p, label):
      if n <= 0: return [float('nan')]
      return [f(n - 1, p, label) == f(n - 1, p, label)] if len(p) == 3 else f(n - 1, p, label)
    """

  with_file(source, () => {
    expect run_command("in.py --with p=[1] --with p=[1,2] --with p=[1,2,3]").stderr
      .contains("the versions disagree: f(1, [1, 2, 3], ")
  })
}

test "a given value that the original can't finish is named in a warning" with scenarios {
  with_file(fibonacci, () => {
    run = run_command("in.py --with n=40 --with n=10")
    expect run.exit_code == 0
      and run.stderr.lines()[5..]
        == ["warning:   n=40 wasn't compared, as every call with it took too much work"]
  })
}

test "a given value is named if no call with it was compared, whatever stopped it" with scenarios {
  source = """
    def f(n, k):
      if k == 1: return f(n - 1, k) + 1 if n > 0 else 0
      if k == 2: return 1 << 200_000
      if k == 3: return len([0 for _ in range(10 ** 6)])
      return n > 0 and f(n // 2 if n < 30 else 0, k)
    """

  (options, value) = each(
    ("k=1 --with n=900", "n=900"),
    ("k=0 --with k=2", "k=2"),
    ("k=0 --with k=3", "k=3"),
    ("k=0 --with n=900_000_000", "n=900000000"),
  )

  with_file(source, () => {
    run = run_command("in.py --with {options}")
    expect run.exit_code == 0 and run.stderr.count("wasn't compared") == 1
    expect run.stderr.contains("warning:   {value} wasn't compared")
  })
}

test "a --with that isn't a parameter and a literal exits with 2" with scenarios {
  with_file(fibonacci, () => {
    for value in ["n", "k=1", "n=abs(1)", "n=1.5", "n=1;n=2", "n=("] {
      run = run_command("in.py --with '{value}'")
      expect run.exit_code == 2 and run.stderr.starts_with("tabulate: --with {value}: ")
    }
  })
}

test "a decimal or a fraction isn't a whole number for a changing argument" with scenarios {
  with_file(fibonacci, () => {
    expect run_command("in.py --with 'n={each("Decimal(3)", "Fraction(3)")}'").exit_code == 2
  })
}

test "no code in a --with is run" with scenarios {
  with_file("def f(n, p): return n and f(n - 1, p)", () => {
    for value in ["p=print(1)", "p=[-print(1)]", "p=\{1: print(1)}", "p: 'x = print(1)) #' = 1"] {
      run = run_command("in.py --with \"{value}\"")
      expect run.exit_code == 2 and run.stderr.starts_with("tabulate: --with {value}: ")
    }
  })
}

test "a --with that's more than literals, exact numbers and rows, or can't be made, exits with 2"
    with scenarios {
  source = """
    import decimal
    from typing import NamedTuple
    class Cut(NamedTuple): length: int; price: int
    class Loud(NamedTuple):
      length: int
      def show(self): print(self)
    K = 1
    def g(x): return x
    """

  value = each(samples.listed("""
    Cut(3, K);  Cut(3, g(1));  Cut(3, price=print(1));  Cut(*[3, 4]);  Cut(**\{'length': 3});  Cut
    Cut(3, 4).price;  Cut(3, 1 + 1);  Loud(3);  decimal.Decimal(1);  Decimal(1).sqrt();  Decimal(1)(2)
    Decimal(open('prices.csv').read());  Decimal('x');  Fraction(1, 0);  Cut(3);  Cut(3, 4, width=5)
    """))

  with_file("{source}\n{by_rows}", () => {
    run = run_command("in.py --with \"p=[{value}]\"")
    expect run.exit_code == 2 and run.stdout == ""
    expect run.stderr.starts_with("tabulate: --with p=[{value}]: ")
  })
}

test "a given Fraction is never the file's function of that name" with scenarios {
  (answer, exit_code) = each(("p.copy()", 0), ("Fraction(p)", 2))
  with_file(
    "def Fraction(x): return x\ndef f(n, p): return f(n - 1, p) if n > 0 else {answer}",
    () => {
      expect run_command("in.py --with 'p=[Fraction(1, 3)]'").exit_code == exit_code
    },
  )
}

const rod = "def rod(n, prices):\n    return max([0] + [p + rod(n - c, prices) for c, p in prices if c <= n])\n"

test "a literal that can't be made exits with 2, alone or with others" with scenarios {
  (good, bad) = ("--with 'prices=[(2, 5), (3, 8)]'", "--with 'prices=\{[2, 5], [3, 9]}'")
  with_file(rod, () => {
    expect run_command("in.py {each("{good} {bad}", "{bad} {good}", bad)} --out fast.py")
      == CommandResult {
        exit_code: 2,
        stderr: "tabulate: --with prices=\{[2, 5], [3, 9]}: it raises TypeError: unhashable type: 'list'\n",
      }

    expect read_file("fast.py") is none
  })
}

// Python says which values can be made, from each kind of value inside each kind of place.
test "a --with exits with 2 just when its value can't be made" with scenarios {
  inner = each("1", "'a'", "None", "[1]", "(1, [2])", "\{1: 2}", "\{1}", "Fraction(1, 0)")
  value = each("$", "-$", "\{$}", "\{$: 1}", "[\{**$}]").replace("$", inner)
  made = samples.run_of("", value)

  name = each("p", "DATA")
  with_file("def f(n, p): return DATA if n < 1 else f(n - 1, p)\nDATA = 1", () => {
    run = run_command("in.py --with p=0 --with \"{name}={value}\"")
    if made.ending is :returned(_) {
      expect run.exit_code == 0
    } else {
      expect run.exit_code == 2 and run.stdout == ""
      expect run.stderr.starts_with("tabulate: --with {name}={value}: ")
    }
  })
}

test "a --with that only fails after more work than a comparison allows exits with 2"
    with scenarios {
  with_file(rod, () => {
    run = run_command("in.py --with 'prices=[{"Fraction(1, 3), ".repeat(5_000)}Fraction(1, 0)]'")
    expect run.exit_code == 2
  })
}
