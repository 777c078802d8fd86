#!/usr/bin/env python3
"""Checks how deep a call outside the table can go, with Python's usual limit on recursion."""
import contextlib
import io
import sys
from types import MappingProxyType

sys.dont_write_bytecode = True
from audit import converted, deepest, loaded


def versions(source, name):
    """The original function and the looping one."""
    return loaded(source)[name], loaded(converted(source))[name]


_, total = versions("def total(n):\n    if n <= 0:\n        return 0\n    return n + total(n - 1)\n", "total")
assert total(700.0) == 245350.0 and total(900.0) == 405450.0

# Each reason not to use the table, in bodies that take one frame or more for each level.
CASES = [
    ("def f(n): return 0 if n <= 0 else 1 + f(n - 1)", lambda levels: [float(levels)]),
    ("def f(n): return 0 if n <= 0 else 1 + sum([f(n - c) for c in [1]])", lambda levels: [float(levels)]),
    ("def f(n, k): return 0 if n == 0 or k > 0 else 1 + f(n - 1, k + 1)", lambda levels: [-1, -levels]),
    ("def f(n, p): return 0 if n <= 0 else 1 + f(n - p[n % 1], p)", lambda levels: [levels, [1, 0]]),
    ("def f(n, p): return 0 if n <= 0 else 1 + f(n - p[n % 1], p)", lambda levels: [levels, [1, None]]),
    ("def f(n, p): return 0 if n <= 0 else 1 + f(n - p[0], p)", lambda levels: [levels, MappingProxyType({0: 1})]),
    ("def f(n, p): return 0 if n <= 0 else 1 + max(f(n - c, p) for c, _ in p)", lambda levels: [levels, [{1: 0, 2: 0}]]),
    # This one reaches the table only at its deepest.
    ("def f(n, k): return k if n <= 0 else 1 + f(n - 1, k if n > 3 else 0)", lambda levels: [levels, 0.5]),
]

for source, arguments in CASES:
    original, looping = versions(source, "f")
    limit = sys.getrecursionlimit()
    with contextlib.redirect_stdout(io.StringIO()) as printed, contextlib.redirect_stderr(printed):
        (levels, answer), (original_levels, _) = deepest(looping, arguments), deepest(original, arguments)
    assert 200 < original_levels - 10 <= levels, f"{levels} levels for {original_levels}: {source}"
    assert answer == original(*arguments(levels)), source
    assert printed.getvalue() == "" and sys.getrecursionlimit() == limit, source
