# Reviews
Each review says what it saw at the time. Since then, the first one's bugs 1, 2 and 4 and the second one's
bug 2 have been fixed. So has the lost speed of a cached function on a call outside the table, which was
the harm in the second one's bug 1, and the long wait for a call that's over a limit.

## 2027-01-09, at 451c210, with Python 3.11
I read the code, and ran the built program on about 100 files of my own: well-known recursions, ways to
import and use a cache, stand-ins, odd text, many branches, 20,000 prices and 8,000 functions. I tried
`--out` through links and on a full disk, a file that's cut short or doubled, and converting a result
again. I also ran test/random_functions.py on 500 new seeds, from 5000. No table was read wrongly, and
no input file was changed.

### Bugs, worst first
**1. A wrong answer with no warning, if a default is worked out from loaded rows.** prices.csv has the
lines `30,120`, `45,195` and `90,410`. Convert this with `--with 'ROWS=[("3", "12"), ("5", "21")]'`:

    import csv

    ROWS = csv.reader(open("prices.csv"))

    def best(n, prices={int(cut): int(price) for cut, price in ROWS}):
        return max([0] + [price + best(n - cut, prices) for cut, price in prices.items() if cut <= n])

- Right: `best(90)` is 410, as in the original, or else the function is refused. README.md says that the
  result keeps your lines for loading data, and that an iterator isn't touched first.
- Seen: it exits with 0 and says "the same on all 55 inputs". In the result, `best(90)` is **0**.
- Likewise, with `CUTS = map(int, "30 45".split())` and a cached `ways(n, cuts=tuple(CUTS))` that counts
  the ways to cut `n`, `ways(90)` goes from 2 to 0.

**2. A file that uses its cache is converted, and then crashes.** Take the cached `best(length)` of the
ticket's first case, and add any one of these:

    SOLVERS = {"timber": best}
    def set_price(kind, cut, price):
        PRICES[cut] = price
        SOLVERS[kind].cache_clear()

    class Yard:
        def __init__(self):
            self.solve = best
        def set_price(self, cut, price):
            PRICES[cut] = price
            self.solve.cache_clear()

    def bench():
        import timeit
        return timeit.timeit("best(900)", setup="best.cache_clear()", globals=globals(), number=1)

- Right: a refusal that names the line. README.md and NOTES.md say that it's refused if the file uses
  its cache, and leave out only other files. The ticket asks only about a use by name, so the owner may
  prefer to narrow that rule.
- Seen: it exits with 0, with no warning. Each of the three works in the original, and in the result
  raises `AttributeError: 'function' object has no attribute 'cache_clear'`.

**3. A valid file is rejected for a character in a line that has nothing to do with the function.** Add
this to a file that converts, with a real no-break space (U+00A0) in place of `<NBSP>`:

    def show(n):
        print(f"Value: {format(best(n), ',').replace(',', '<NBSP>')} kr")

- Right: it's converted, as it is with a plain space. Python runs the file, and prints `Value: 1 360 kr`.
- Seen: it exits with 2 and says `Unable to avoid backslash in f-string expression part`, with no line
  number. The file has no backslash. An emoji with a joiner (U+200D) in that place does the same.

**4. A `--with` value that can't be made is counted as compared.** Convert this with
`--with 'prices=[(2,5),(3,8)]' --with 'prices={[2,5],[3,9]}'`, where the second has braces by mistake:

    def rod(n, prices):
        return max([0] + [p + rod(n - c, prices) for c, p in prices if c <= n])

- Right: it exits with 2, as NOTES.md says, and as it does for `prices={[2,Decimal(5)],[3,9]}`. By rule 8,
  the summary never counts an input that wasn't compared.
- Seen: it exits with 0 and says "the same on all 42 inputs", where the first value alone gives 20.
  Neither version can have been called with the second, and there's no warning. With just the second, it
  exits with 1.

**5. A cache isn't recognized if its `try` imports anything else.** Start the ticket's first case with:

    try:
        from functools import cache, reduce
    except ImportError:
        from functools import lru_cache, reduce
        cache = lru_cache(None)

- Right: it's converted, as it is without `reduce`. The ticket says "however it's imported", and NOTES.md
  says that a fallback is ignored.
- Seen: it exits with 1 and says "no plain top-level function calls itself". So it does if the same
  fallback is in the `else` of `if sys.version_info >= (3, 9)`.

### For the owner to decide
README.md or NOTES.md allows each of these, but they could hurt, and the summary warns of none.
- **A cached function can go from instant to stuck.** In the ticket's first case, `best(1500.0)` answers
  at once before converting, and I stopped it after 20 s afterwards. The same goes for a plain
  `best(1500)` once the price list has one length of 22.5. This is the open question in NOTES.md.
- **Prices in a `defaultdict` are changed more than they were.** With `max(prices[n], prices[10] +
  best(n - 10, prices))`, `best(30, prices)` leaves 3 keys in the original and 30 in the result, so a price
  list gains lengths that cost 0. If the function also uses `len(prices)`, the answer differs: I saw 9
  become 12. Only data that the steps come from is tested for this.
- **A quick answer can become a long wait.** If `best` starts with `if n > 1200: raise ValueError(...)`,
  `best(10 ** 9)` no longer raises at once, and I stopped it after 20 s. So I did for listing the 30 ways
  to choose 29 things of 30. A palindrome test of 10,000 letters went from instant to 16 s.
- **Parts of a result are shared.** With `return [plan(n - 1), plan(n - 1)]`, adding to one half of the
  answer now adds to the other.
- **A dozen `if`s can get a simple function refused.** `if n >= C0: value = max(value, 120 + best(n - C0))`
  converts with 11 such named lengths. With 12, it has "no provable filling order". So has a function
  whose only call is `f(n - 1)`, after 12 lines like `if n % 2 == 0: fee += 1`. With 30, it's told that
  "nothing shows how low `n` can go", though it starts with `if n <= 0: return 0`. With 150, that takes 90 s.
- **One slow built-in call costs two minutes, and the conversion.** `return 1 if n <= 0 else 2 ** t(n - 1)`
  is refused after 129 s, though it could be compared up to `t(5)`.

## 2027-01-09, a second review, at d917efa, with Python 3.11
The code is the same as above, so I looked elsewhere. I ran the built program on about 90 files of my own:
optional parameters, upper limits, up to five changing arguments, numbers near 2 ** 63, and recursion inside
statements that are refused. I added the timber function to each of 511 files of Python's own library: 476
converted with the code above it untouched, and 35 were refused for `import *`. I made up 1,500 functions with
`break`, `for`/`else`, `enumerate`, `zip`, slices, `in` and key lambdas, and ran the 473 that were accepted on
other data. None read its table wrongly or gave a different answer. Six runs at once with one `--out`, an
interrupted run, a piped file, and a `decimal.py` beside the file did no harm.

### Bugs, worst first
**1. An optional limit that's tested with `<` turns an instant call into an endless one.**

    from functools import cache

    PRICES = {3: 12, 5: 21, 9: 41}

    @cache
    def best(n, under=None):
        return max([0] + [price + best(n - cut, under) for cut, price in PRICES.items()
                          if cut <= n and (under is None or cut < under)])

- Right: `best(200)` is 906 at once, as it is in the original, and in the result if `<` is changed to `<=`.
  `under` only leaves cuts out, so the order and the rows to keep don't depend on it.
- Seen: it exits with 0 and no warning. In the result, I stopped `best(200)` after two minutes, though
  `best(200, 1000)` is instant. The only hint is that "used when" now asks for `under` to be an int, which its
  own default isn't. With `--with under=None`, it's refused, as "no small input put the table to work".

**2. An upper limit on an argument makes the table as large as that limit.** It shows in two ways.

    PRICES = {30: 120, 45: 195, 60: 270, 90: 410}

    def best(n):
        if n > 10_000_000:
            raise ValueError("too long")
        return max([0] + [price + best(n - cut) for cut, price in PRICES.items() if cut <= n])

- Right: `rows kept: max(PRICES) + 1`, which is 91, as it is without the `if`. SPEC.md says that it keeps only
  recent rows where possible, and NOTES.md that it does so if the data limits how far back a call reaches.
- Seen: `rows kept: 10000001`, so no row is ever discarded. `best(5_000_000)` takes **786 MB**, against 13 MB
  without the `if`. With `if n >= LIMIT` and `LIMIT = 1e6`, the function is refused.

Convert this one with `--with 'values=[1, 2, 3]'`:

    def take(i, values):
        if i > 100_000:
            raise ValueError("too many boards")
        if i >= len(values):
            return 0
        return max(take(i + 1, values), values[i] + take(i + 2, values))

- Right: the table ends at `len(values) + 1`, as it does without the first `if`, since no call can go further.
- Seen: it ends at 100002, with no warning. A thousand calls on lists of three take 12 s, where the original
  takes under 0.1 s. With a limit of `1_000_000`, it's refused, as "take(0, [1, 2, 3]) doesn't finish".

**3. A recursive function is told that it doesn't call itself.** Convert this with `--function best`:

    def best(n):
        value, cut = 0, 1
        while cut <= n:
            value = max(value, cut + best(n - cut))
            cut += 1
        return value

- Right: a refusal that names the `while` and its line, as there is if the function also calls itself outside
  the loop. SPEC.md promises a reason, and this one would tell the user what to rewrite.
- Seen: it exits with 1 and says "`best` doesn't call itself", which is false. Without `--function`, it says to
  use that option to see why. It's the same if the calls are all inside a `match`, a `with`, a `:=`, or a `try`,
  as in a memo dict with `except KeyError`.
- If the file has one other recursive function, that one is converted, and the user isn't asked to choose.

**4. A valid file is rejected for a long definition that the function doesn't use.** To a file that converts, add
`HELP = ("line 0" + "line 1" + ... + "line 339")`, or a function with 600 `elif`s.

- Right: it's converted, as it is with 320 strings or 400 `elif`s. Those are past NOTES.md's 120 levels too, and
  are left alone since they aren't needed. Python runs the file with 340 strings.
- Seen: it exits with 2 and says "the code is nested too deeply", with no line or name.

### For the owner to decide
These are new. README.md or NOTES.md allows each, but they could hurt, and the summary warns of none.
- **A loop over a cached function becomes far slower.** With the ticket's prices, `best(n)` for each `n` up to
  15,000, as for a printed list, went from 0.02 s to 102 s. That follows from rule 11, but README.md only
  warns of lost speed for calls that don't meet "used when".
- **An iterator that the steps don't come from gives a wrong answer.** Take `cost(n, fees)`, which returns
  `sum(fees)` if `n <= 0`, and else `10 + cost(n - 2, fees)`. `cost(6, map(int, "5 7".split()))` went from 42
  to 30, though the original reads `fees` just once.
- **A function's own default can fail "used when".** With `longest=math.inf`, and steps of
  `for k in range(1, n + 1) if k <= longest`, a cached `best(300)` went from instant to over 20 s. Unlike in
  bug 1, the limit does save rows here. A warning when a default can't use the table would cover both.
