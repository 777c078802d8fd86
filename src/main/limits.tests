// Tests of the whole command: functions that check an upper limit on an argument.
import server/scenarios { run_command }
import ../main { with_file }
import ../samples

test "an upper limit on the length doesn't add to the rows that are kept" with scenarios {
  (top, check) = each(("", "length > 10_000_000"), ("LIMIT = 1e6", "length >= LIMIT"))
  source = """
    PRICES = \{30: 120, 45: 195, 60: 270, 90: 410}
    {top}

    def best(length):
        if {check}:
            raise ValueError("too long")
        return max([0] + [price + best(length - cut) for cut, price in PRICES.items() if cut <= length])

    """

  with_file(source, () => {
    run = run_command("in.py --out fast.py")
    expect run.exit_code == 0
      and run.stderr.lines()[2..4] == [
        "rows kept: max(PRICES) + 1",
        "used when: length and all of PRICES are ints, min(PRICES) >= 1",
      ]
  })
}

test "an upper limit on a position doesn't move the table's edge" with scenarios {
  source = """
    def take(i, values):
        if i > {each("100_000", "1_000_000")}:
            raise ValueError("too many boards")
        if i >= len(values):
            return 0
        return max(take(i + 1, values), values[i] + take(i + 2, values))

    """

  with_file(source, () => {
    run = run_command("in.py --with 'values=[1, 2, 3]' --out fast.py")
    expect run.exit_code == 0
      and run.stderr.lines()[1..3]
        == ["order:     i from max(start_i, len(values) + 1) down to start_i", "rows kept: 3"]
  })
}

test "a limit is the table's edge if the base case's number isn't whole" with scenarios {
  end = each(samples.listed("""
    END = 50.0;  END = 0.5 * 100;  END = float('inf');  import math|END = math.inf
    from math import inf as END
    """))

  function = "def f(i):| if i > 99: raise ValueError| return i if i >= END or i == 9 else f(i + 1)"
  with_file("{end}|{function}", () => {
    run = run_command("in.py")
    expect run.exit_code == 0 and run.stderr.contains("used when: i is an int\n")
  })
}

test "a function whose own data needs its limit converts, and a stand-in doesn't change how"
    with scenarios {
  source = """
    SALE = -1
    def f(day, stock):
      if stock > 5: raise ValueError
      return stock if day < 1 or stock < 0 else f(day - 1, stock - SALE)
    """

  with_file(source, () => {
    run = run_command("in.py")
    expect run.exit_code == 0 and run_command("in.py --with SALE=3").stdout == run.stdout
  })
}

test "a limit that the file's data needs is kept, even if its stand-in doesn't need it"
    with scenarios {
  source = """
    SALE = -1


    def left(day, stock):
        if stock > 5:
            raise ValueError("the rack is full")
        if day < 1 or stock < 0:
            return stock
        return left(day - 1, stock - SALE)

    """

  with_file(source, () => {
    run = run_command("in.py --with SALE=3 --out fast.py")
    expect run.exit_code == 0 and run.stdout == ""
    expect run.stderr.lines()[1].ends_with("up to max(start_stock, -SALE + 5)")
    expect run.stderr.lines()[2..5]
      == ["rows kept: 2", "used when: day and stock and SALE are ints", "stand-ins: SALE"]
  })
}

test "a limit that returns is a base case, and stays the table's edge" with scenarios {
  source = """
    def take(day, values):
        if day > 30:
            return 0
        if day >= len(values):
            return 0
        return max(take(day + 1, values), values[day] + take(day + 2, values))

    """

  with_file(source, () => {
    run = run_command("in.py --out fast.py")
    expect run.exit_code == 0 and run.stdout == ""
    expect run.stderr.lines()[1..3]
      == ["order:     day from max(start_day, 32) down to start_day", "rows kept: 3"]
  })
}

test "a limit isn't used for data that no table can take" with scenarios {
  function = "def f(n):| if n > 99: raise ValueError| return n > END or sum(f(n + x) for x in CUTS)"
  with_file("END = 8|CUTS = [0.5]|{function}", () => {
    run = run_command("in.py --with CUTS=[2]")
    expect run.exit_code == 0 and run.stderr.lines()[1].contains("END")
  })
}
