#!/usr/bin/env python3
"""Makes each kind of call that can't use the table, on functions that had a cache.

The original, with its cache on, says what the answer is, how much work it takes and how deep it goes.
"""
import gc
import sys
import weakref
from collections import UserDict, defaultdict
from concurrent.futures import ThreadPoolExecutor
from decimal import Decimal
from fractions import Fraction
from itertools import product

sys.dont_write_bytecode = True
from audit import TooSlow, converted, deepest, loaded, outcome

CUTS = {2: 3, 3: 5, 7: 13}


class Versions:
    """`original` has its cache, which is emptied for each call, and `plain` has none."""

    def __init__(self, function, *options):
        source = f"from functools import cache\nP = {CUTS}\n@cache\n{function}\n"
        self.files = [loaded(text) for text in [source, source.replace("@cache\n", ""), converted(source, *options)]]
        self.cached, self.plain, self.looping = (names["f"] for names in self.files)
        self.source = source

    @property
    def original(self):
        self.cached.cache_clear()
        return self.cached

    def set_data(self, data):
        for names in self.files:
            names["P"] = data


def work(function, arguments, most=10 ** 7):
    """The outcome, and the lines of Python that it took."""
    lines = 0

    def count(*_):
        nonlocal lines
        lines += 1
        if lines > most:
            raise TooSlow(f"over {most} lines for {arguments}")
        return count

    sys.settrace(count)
    try:
        return outcome(function, *arguments), lines
    finally:
        sys.settrace(None)


def check_like_original(versions, *arguments):
    expected, lines = work(versions.original, arguments)
    assert work(versions.looping, arguments, 20 * lines + 200)[0] == expected, (arguments, versions.source)


def answers(function, arguments):
    try:
        function(*arguments)
        return True
    except RecursionError:
        return False


def check_depth(versions, arguments):
    def with_empty_cache(levels):
        versions.cached.cache_clear()
        return arguments(levels)

    # `deepest` and `answers` each take one frame, so both versions have the same room.
    levels, _ = deepest(versions.cached, with_empty_cache)
    assert levels > 150 and answers(versions.looping, arguments(levels)), (levels, versions.source)


# The ways for a body to end. Each asks for the same cells many times over.
BODIES = [
    "def f(n, k=0): return max([k] + [price + f(n - cut, k + 0) for cut, price in P.items() if cut <= n])",
    """def f(n, k=0):
    'Doc'
    if n < 1: return(k), 'é', '''a
    return'''
    for cut in P:
        if cut <= n and f(n - cut, k=k + 0)[0] < 0:
            return-1, 0
    n -= 1; é = [n]; return *é, (
        k  # return
    )  # A note""",
    "def f(n, k=0):\n\tfor cut in P:\n\t\tif cut <= n and f(n - cut, k + 0): return True",
    "def f(n, k=0):\n  if n < 1 or not any(f(n - cut) for cut in P): return;\n  raise ValueError(n)",
]

# The reasons not to use the table: a number of some kind, the other argument, and the data.
REASONS = [
    *((kind, 0, CUTS) for kind in [float, Decimal, Fraction, lambda n: n + 0.5]),
    *((int, k, CUTS) for k in [0.5, False, Decimal("0.0")]),
    *((int, 0, data) for data in [{**CUTS, 2.5: 4}, {Decimal(2): 3, 3: 5}, defaultdict(int, CUTS), UserDict(CUTS)]),
]

for body in BODIES:
    versions = Versions(body)
    for kind, k, data in REASONS:
        versions.set_data(data)
        check_like_original(versions, kind(200), k)
        check_depth(versions, lambda levels: [kind(levels), k])

# These are whole numbers that break an assumption, a limit that's left out, and an iterator.
check_like_original(Versions("def f(n, k): return 1 if n == 0 or k > 30 else f(n - 1, k + 1) + f(n - 2, k + 1) if n != 1 else 2"), -1, 0)
check_like_original(Versions("def f(n, under=None): return sum([1] + [f(n - c, under) for c in P if c <= n and (under is None or c < under)])"), 200)
versions = Versions("def f(n, cuts): return max([0] + [1 + f(n - c, cuts) for c in cuts if c <= n])")
assert versions.looping(9, iter([2, 3])) == versions.original(9, iter([2, 3])) == 2

# A list will do for a parameter, and it needn't be hashed or compared at each step.
for cuts in [[2, 3, 7], {2, 3, 7}, CUTS]:
    expected, lines = work(versions.original, [200.0, (2, 3, 7)])
    assert work(versions.looping, [200.0, cuts], 20 * lines)[0] == expected
versions = Versions("def f(n, trail): return trail if n < 1 else f(n - 1, trail * 1) + f(n - 1, trail * 0) + trail")
assert versions.looping(4, [1]) == versions.plain(4, [1])

# Its own calls could use the table, but a table for each would be far more work. They only do if they must.
versions = Versions("def f(n, k): return k if n < 1 else f(n - 1, k) + f(n - 1, 0) + 1 if k else f(n - 1, 0) + 1")
check_like_original(versions, 300, 0.5)
versions = Versions("def f(n): return 1 if n < 1 else f(int(n) // 2) + 1")
check_like_original(versions, 1e15)
versions = Versions("def f(n): return 1 if n < 1 else f(int(n) - 1) + 1")
assert versions.looping(20_000.0) == 20_001

# A call that never ends, or that's too deep, fails as it did, even if it has used up its data by then.
versions = Versions("def f(n, cuts): return max([0] + [1 + f(n - c, cuts) for c in cuts if c <= n])")
assert not answers(versions.looping, [5, [1, 0]]) and not answers(versions.looping, [5000, iter([1] * 700)])

# Arguments that are equal can have different answers.
versions = Versions("def f(n, k): return [k] if n < 1 else f(0, P[2]) + f(0, P[3])")
NUMBERS = [1, 1.0, Fraction(1), Decimal(1), Decimal("1.0"), 0, 0.0, -0.0]
for first, second in product(NUMBERS, NUMBERS):
    versions.set_data({2: first, 3: second})
    assert outcome(versions.looping, 1.5, 1) == outcome(versions.plain, 1.5, 1), (first, second)


class Price(int):
    """What's added to one is a Total, so that a test can see who still holds those."""

    def __add__(self, other):
        return Total(int(self) + other)


class Total(float):
    alive = weakref.WeakValueDictionary()

    def __init__(self, _):
        self.alive[id(self)] = self


# Nothing is kept after a call, however it ends.
gc.disable()
versions = Versions("def f(n): return max([0] + [price + f(n - cut) for cut, price in P.items() if cut <= n])")
for data in [{2: Price(3)}, {2: Price(3), 30: None}, {2: Price(3), 0: 1}]:
    versions.set_data(data)
    try:
        versions.looping(40.0)
    except (TypeError, RecursionError):
        pass
    assert not Total.alive, data
    versions.set_data({2: 4})
    assert versions.looping(40.0) == 80
gc.enable()

# Nor is anything shared by calls that are made at the same time.
sys.setswitchinterval(1e-5)
looping = Versions("def f(n, price): return 0 if n < 1 else price + max(f(n - 1, price), f(n - 2, price))").looping
with ThreadPoolExecutor(8) as pool:
    assert list(pool.map(lambda price: looping(300.0, price), range(200))) == [300 * price for price in range(200)]
