#!/usr/bin/env python3
"""Converts files with real price lists, and runs the results on data that the comparison never saw."""
import sys
from decimal import Decimal
from fractions import Fraction
from itertools import product
from pathlib import Path

sys.dont_write_bytecode = True
sys.setrecursionlimit(10_000)
from audit import EXAMPLES, Audited, converted, loaded, outcome, remembering


def check_by_table(looping, argument, answer, rows):
    looping.plain_steps_left = 0
    assert outcome(looping.function, argument) == repr(answer)
    assert looping.most_rows == rows and not looping.bad_reads, looping.most_rows


# There's no prices.csv yet, so nothing can have read it.
PRICE_LIST = (EXAMPLES / "price_list.py").read_text()
file = converted(PRICE_LIST, "--with", "CUTS=[Cut(3, Decimal('1.20')), Cut(5, price=Decimal('2.05'))]", "--with", "KERF=1")
Path("prices.csv").write_text("600,2.10\n900,3.35\n")
check_by_table(Audited(file, "best"), 6000, Decimal("20.95"), 904)

# The data is read at each call, whatever it has turned into since the last.
original, looping = loaded(PRICE_LIST), Audited(file, "best")
names = looping.function.__globals__
LENGTHS = [[], [4], [7, 4, 4], [12, 0], [9, -1], [4, 5.5], [4, Decimal(5)], [Fraction(9, 2)], [True, 6], [4, None], [10 ** 30]]
for lengths, kerf, kind in product(LENGTHS, [0, 2, -3, 1.5, Decimal(2), Fraction(2), "2"], [list, set, iter]):
    for each in [original, names]:
        rows = [original["Cut"](length, Decimal("1.5") * at) for at, length in enumerate(lengths, 1)]
        each.update(CUTS=kind(rows), KERF=kerf)
    try:
        expected = outcome(original["best"], 14)
    except RecursionError:  # The original never ends on such data.
        continue
    assert outcome(looping.function, 14) == expected and not looping.bad_reads, (lengths, kerf, kind)

TAXED = """
from dataclasses import dataclass
from decimal import ROUND_HALF_UP, Decimal

@dataclass(frozen=True)
class Cut:
    length: int
    price: Decimal
    tax: Decimal = Decimal("0.20")

CUTS = [Cut(30, Decimal("1.20")), Cut(45, Decimal("1.95")), Cut(60, price=Decimal("2.72"))]

def with_tax(cut):
    return (cut.price * (1 + cut.tax)).quantize(Decimal("0.01"), rounding=ROUND_HALF_UP)

def best(n):
    return max([Decimal(0)] + [with_tax(cut) + best(n - cut.length) for cut in CUTS if cut.length <= n])
"""
check_by_table(Audited(converted(TAXED), "best"), 700, Decimal("37.30"), 61)

ROLLS = """
from fractions import Fraction

def rolls(n):
    if n <= 0:
        return Fraction(0)
    return 1 + sum(rolls(n - face) for face in range(1, 7)) / 6
"""
file = converted(ROLLS)
check_by_table(Audited(file, "rolls"), 3, Fraction(49, 36), 7)
check_by_table(Audited(file, "rolls"), 200, remembering(ROLLS, "rolls")(200), 7)

# The rows of a file can only be read once, and here it's a default that reads them.
DEFAULTED = """
import csv

ROWS = csv.reader(open("prices.csv"))

def best(n, prices={int(cut): int(price) for cut, price in ROWS}):
    return max([0] + [price + best(n - cut, prices) for cut, price in prices.items() if cut <= n])
"""
Path("prices.csv").write_text("30,120\n45,195\n90,410\n")
check_by_table(Audited(converted(DEFAULTED, "--with", 'ROWS=[("3", "12"), ("5", "21")]'), "best"), 90, 410, 91)
