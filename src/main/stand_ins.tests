// Tests of the whole command: `--with` as a stand-in for the file's data.
import server/scenarios { CommandResult, read_file, run_command, write_file }
import ../main { with_file }
import ../samples

pub const price_list = """
  import csv
  from decimal import Decimal
  from typing import NamedTuple


  class Cut(NamedTuple):
      length: int
      price: Decimal


  with open("prices.csv") as file:
      CUTS = [Cut(int(length), Decimal(price)) for length, price in csv.reader(file)]
  KERF = 3


  def best(length):
      value = Decimal("0.00")
      for cut in CUTS:
          if cut.length <= length:
              value = max(value, cut.price + best(length - cut.length - KERF))
      return value

  """

pub const some_cuts = "--with \"CUTS=[Cut(3, Decimal('1.20')), Cut(5, price=Decimal('2.05'))]\""

test "a loaded price list is converted with stand-ins, which the summary names in order"
    with scenarios {
  with_file(price_list, () => {
    run = run_command("in.py {some_cuts} --with KERF=1 --out fast.py")
    expect run.exit_code == 0 and run.stdout == ""
    expect run.stderr.lines()[3].starts_with("used when: ")
      and run.stderr.lines()[4] == "stand-ins: CUTS, KERF"

    other = run_command("in.py --with KERF=0 --with 'CUTS=(Cut(700, 1),)'")
    expect other.stderr.lines()[4] == "stand-ins: KERF, CUTS"
    expect read_file("fast.py") == other.stdout
      and run_command("in.py {some_cuts}").stdout == other.stdout
    expect other.stdout.starts_with(price_list.cut_text("def best").0)
  })
}

test "a stand-in's value can't load anything" with scenarios {
  with_file(price_list, () => {
    write_file("prices.csv", "600,2.10\n900,3.35\n")
    run = run_command(
      "in.py --with \"CUTS=[Cut(3, Decimal(open('prices.csv').read()))]\" --out fast.py"
    )
    expect run.exit_code == 2 and run.stdout == "" and run.stderr.contains("--with")
  })
}

test "a loaded price list with no stand-in is refused" with scenarios {
  with_file(price_list, () => {
    expect run_command("in.py --out fast.py") == CommandResult {
      exit_code: 1,
      stderr: "tabulate: in.py:11: refused: `CUTS` isn't a plain function or constant, so give a stand-in by --with CUTS=VALUE\n",
    }
  })
}

// Ways to set `PRICES`, each of which raises an error if it's run.
const settings = samples.listed("""
  from prices import PRICES;  from . import LIST as PRICES;  PRICES = dict(open('no'));  PRICES = \{1 // 0: 1}
  import json|with open('no') as file: PRICES = json.load(file);  PRICES = \{}|PRICES[1 // 0] = 1
  PRICES = \{}|PRICES = \{1 // 0: 1};  PRICES = OTHER = \{1 // 0: 1};  for PRICES in 1: pass
  def load(): return open('no')|PRICES = load();  from prices import load|PRICES = load()
  def load():| global PRICES| PRICES = 1 // 0|load();  PRICES = None|def load():| global PRICES| PRICES = 1 // 0
  import collections|PRICES = collections.defaultdict(1);  PRICES = \{}|def fill(): PRICES.update(1)|fill()
  """)

const by_prices = """
  SHORTEST = min(PRICES)


  def best(n):
      if n < SHORTEST:
          return 0
      return max(price + best(n - cut) for cut, price in PRICES.items() if cut <= n)

  """

const some_prices = "--with \"PRICES=\{3: Decimal('1.20'), 5: Decimal('2.05')}\""

test "data has a stand-in however it's set, and none of its own lines is run" with scenarios {
  with_file("{each(settings)}\n\n{by_prices}", () => {
    write_file("prices.py", "raise SystemExit('the price list was loaded')\n")
    run = run_command("in.py {some_prices} --out fast.py")
    expect run.exit_code == 0 and run.stdout == "" and run.stderr.contains("\nstand-ins: PRICES\n")
  })
}

test "data that's refused for the way it's set is named at the end of the reason" with scenarios {
  function = each(by_prices, by_prices.replace("SHORTEST = min(PRICES)", "SHORTEST = 3"))
  with_file("{each(settings)}\n\n{function}", () => {
    run = run_command("in.py --out fast.py")
    expect run.exit_code == 1 and run.stderr.ends_with(" give a stand-in by --with PRICES=VALUE\n")
  })
}

test "data that the file never sets by name can have a stand-in" with scenarios {
  with_file("exec(open('prices.py').read())\n{by_prices}", () => {
    expect run_command("in.py {some_prices}").stderr.contains("\nstand-ins: PRICES\n")
  })
}

test "a constant that's added to later still converts on its first value" with scenarios {
  with_file("PRICES = \{3: 4}\nPRICES[5] = 7\n{by_prices}", () => {
    run = run_command("in.py")
    expect run.exit_code == 0 and not run.stderr.contains("stand-in")
  })
}

test "the comparison sees the stand-in, in each constant that's worked out from it" with scenarios {
  source = """
    from prices import CUTS, TAX
    from typing import NamedTuple
    LONG = CUTS[0].length + CUTS[0].tax
    def f(n):
      if n <= 0: return [float('nan')]
      return [f(n - 1) == f(n - 1)] if n == LONG else f(n - 1)
    class Cut(NamedTuple): length: int; tax: int = TAX
    """

  with_file(source, () => {
    expect run_command("in.py --with 'CUTS=[Cut(40)]' --with TAX=41").stderr
      .contains("disagree: f(81)")
  })
}

test "a line that sets a stand-in's name isn't run for another name" with scenarios {
  with_file("A, B = 1, 2\ndef f(n): return B if n < 1 else f(n - A)", () => {
    expect run_command("in.py --with A=3").stderr.contains("`B` is set along with `A`")
    expect run_command("in.py --with A=3 --with B=4").exit_code == 0
  })
}

test "a parameter wins over data of the same name" with scenarios {
  with_file("p = input()\ndef f(n, p): return p if n < 1 else f(n - 1, p)", () => {
    run = run_command("in.py --with p=1 --with p=2")
    expect run.exit_code == 0 and not run.stderr.contains("stand-ins")
  })
}

test "a parameter that hides loaded data wins, and the refusal says to rename it" with scenarios {
  with_file("from saw import K\ndef f(n, K=K): return K if n < 1 else f(n - 1, K)", () => {
    expect run_command("in.py --with K=1").stderr
      .ends_with("rename the parameter `K` and give a stand-in by --with K=VALUE\n")
  })
}

test "data that has a stand-in still can't be changed or called" with scenarios {
  use = each(samples.listed("""
    PRICES[1] = 0;  PRICES.clear();  a = PRICES| a.pop(3);  a = PRICES| a ^= \{3};  PRICES.size = 1
    PRICES(n);  PRICES[3](n);  max([1], key=PRICES);  global PRICES| PRICES = \{}
    """))

  (body, helper) = each((use, "pass"), ("g(n)", use))
  source = "PRICES = \{}|PRICES[3] = 4|def g(n):| {helper}|def best(n):| {body}| "
    + "return max([0] + [price + best(n - cut) for cut, price in PRICES.items() if cut <= n])"
  with_file(source, () => {
    run = run_command("in.py --with 'PRICES=\{3: 4, 5: 7}' --out fast.py")
    expect run.exit_code == 1 and run.stdout == "" and read_file("fast.py") is none
    expect run.stderr.contains(
      if use.contains("^=") {
        "in place"
      } else if use.starts_with("global") {
        "`global`"
      } else {
        "side effect"
      }
    )
  })
}

test "a stand-in that's repeated, isn't needed, isn't for data or can't be made exits with 2"
    with scenarios {
  source = """
    import math
    from decimal import Decimal
    from collections import namedtuple
    from math import floor
    Cut = namedtuple('Cut', 'length')
    if math: import os
    class Other: pass
    RAW, UNUSED = input(), 1
    CUTS = [Cut(int(RAW))]
    def g(x: UNUSED): return floor(x + math.pi + Decimal(0).is_signed) + os + Other
    def f(n):
      local = 1
      return 0 if n < 1 else sum(f(n - c.length) + local + g(n) for c in CUTS)
    """

  // The first has no helper, and so passes. The second is refused, but a wrong option comes first.
  names = "CUTS RAW f Cut namedtuple len nothing"
  (file, wrong) = each(
    (source.replace(" + g(n)", ""), names + " UNUSED local length n_"),
    (source, names + " g math floor Decimal os Other"),
  )

  with_file(file, () => {
    expect run_command("in.py --with 'CUTS=[Cut(2)]'").exit_code
      == if file == source { 1 } else { 0 }
    for name in wrong.words() {
      run = run_command("in.py --with 'CUTS=[Cut(2)]' --with {name}=1")
      expect run.exit_code == 2
        and run.stdout == ""
        and run.stderr.starts_with("tabulate: --with {name}=1: ")
    }
  })

  with_file(price_list, () => {
    for value in ["[Cut(3)]", "Decimal('x')", "\{[1]: 2}"] {
      run = run_command("in.py --with KERF=1 --with \"CUTS={value}\"")
      expect run.exit_code == 2
        and run.stderr.starts_with("tabulate: --with CUTS={value}: it raises ")
    }
  })
}
