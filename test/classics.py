#!/usr/bin/env python3
"""Converts each example, and checks its answers and the rows it keeps on larger inputs."""
import sys

sys.dont_write_bytecode = True
sys.setrecursionlimit(10_000)
from audit import EXAMPLES, Audited, converted, outcome, remembering

NUMBERS = [(7 * i * i + 3) % 23 + 1 for i in range(30)]
GRID = [NUMBERS[i:i + 12] for i in range(15)]
TRIANGLE = [NUMBERS[:i + 1] for i in range(25)]

# The most rows that may be held at once, and the calls. The later calls are ones that the table
# doesn't cover, or that raise an error.
CASES = {
    "cut_rod": (5, [([1, 5.5, 8, 9], 400), ([], 3), ([1], -1), ([1, 2], "x")]),
    "best_cuts": (10, [(300,), (-4,), (20.5,)]),
    "with_sawdust": (2404, [(30_000,), (599,), (1803.5,)]),
    "knapsack": (2, [(150, NUMBERS, NUMBERS[::-1], 30), (5, [0, 2], [3, 4], 2), (5, [-1, 2.5], [3, 4], 2), (5, [1], [1], 3)]),
    "ways_to_pay": (2, [([1, 2, 5, 10, 20, 50], 200), ([], 4), ([0.5, 2], 4)]),
    "edit_distance": (2, [("the quick brown fox" * 3, "a quick brawn fix" * 3), ("", ""), ("ab", "b", 3, 0)]),
    "matrix_chain": (29, [(NUMBERS, 1, 29), (NUMBERS, 5, 2)]),
    "cheapest_path": (2, [(GRID, 0, 0), ([], 0, 0), (GRID, 99, 0)]),
    "triangle_path": (2, [(TRIANGLE, 0, 0), (TRIANGLE, 3, 9)]),
    "splits_into_words": (4, [("aab" * 60, ["a", "aa", "aab"], 0), ("aab" * 60 + "c", ["a", "ab"], 0), ("b", [], 0)]),
    "best_trades": (2, [(NUMBERS, 0, 5, 0), (NUMBERS[:8], 0, -1, True)]),
    "every_other": (3, [(200,), (201,)]),
}

source = (EXAMPLES / "classics.py").read_text()
for name, (rows, calls) in CASES.items():
    original, looping = remembering(source, name), Audited(converted(source, "--function", name), name)
    for args in calls:
        assert outcome(looping.function, *args) == outcome(original, *args), (name, args)
    assert not looping.bad_reads, name
    assert looping.most_rows == rows, (name, looping.most_rows)
