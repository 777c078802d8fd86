#!/usr/bin/env python3
"""Takes steps from the fields of each kind of object, and checks the answer, the data and every read."""
import sys
from collections import namedtuple
from dataclasses import make_dataclass
from decimal import Decimal
from fractions import Fraction
from functools import cached_property
from types import ModuleType, SimpleNamespace

sys.dont_write_bytecode = True
from audit import Audited, converted, loaded, outcome

Row = namedtuple("Row", "length price")
Data = make_dataclass("Data", ["length", "price"])
reads = []


def drifting(row, *_):
    """Is small at first, so that a table made for it would keep too few rows."""
    reads.append(row)
    return 2 if len(reads) < 4 else 5


def subclass(base, **members):
    kind = type(f"{base.__name__} with its own {', '.join(members)}", (base,), members)
    return lambda length: kind(length, 1)


def bare(**members):
    kind = type(f"object with {', '.join(members)}", (), {"price": 1, **members})
    return lambda length: kind()


def module(length):
    made = ModuleType("rows")
    made.__getattr__ = drifting
    return made


def growing(row):
    row.length += row.length < 5
    return 1


Drifting = type("Drifting", (), {"__get__": drifting})
STORED = [
    lambda length: Row(length, 1), lambda length: Data(length, Decimal("1.20")),
    lambda length: SimpleNamespace(length=length, price=1),
    *(subclass(make_dataclass("Data", ["length", "price"], **{option: True})) for option in ["frozen", "slots"]),
    subclass(Row, show=lambda self: "", make=classmethod(lambda kind: 0)), bare(length=3),
]
COMPUTED = [
    subclass(Row, length=property(drifting)), subclass(Row, length=Drifting()),
    subclass(Row, __getattribute__=drifting), subclass(Data, __getattribute__=drifting),
    subclass(Data, price=property(growing, lambda row, price: None)),
    bare(length=property(drifting)), bare(length=cached_property(drifting)), bare(__getattr__=drifting),
    bare(length=classmethod(property(drifting))), module,
    lambda length: type("Meta", (type,), {"length": property(drifting)})("Class", (), {"price": 1}),
]
NOT_WHOLE = [bare(), lambda length: None, *(lambda length, kind=kind: Row(kind(length), 1) for kind in [float, Decimal, Fraction])]

# Each clause sets the step `c`. In the data, `a` is a named tuple and `b` is of the kind that's tried.
STEPS = [
    ("x in p if x.price for c in [x.length]", "[a, b]"), ("c in [p.length] if p.price", "b"),
    ("c in [p[n % 2].length]", "[a, b]"), ("c in [p['b'].length]", "{'a': a, 'b': b}"),
    ("x in p.values() for c in range(1, x.length)", "{1: a, 2: b}"), ("x in p.price for c in [x.length]", "Row(0, [a, b])"),
    ("c in [{2: 1, 3: 2, 5: 4}[x.length] for x in p]", "[a, b]"),
]


def effects(function, data, make):
    """The answer, and how often a field was computed."""
    reads.clear()
    return outcome(function, 12, eval(data, {"a": Row(2, 1), "b": make(3), "Row": Row})), len(reads)


failures = []
for clause, data in STEPS:
    source = (
        "from collections import namedtuple\nRow = namedtuple('Row', 'length price')\na, b = Row(2, 1), Row(3, 1)\n"
        f"def f(n, p={data}): return 1 if n < 1 else 1 + sum(f(n - c, p) for {clause})"
    )
    file, original = converted(source), loaded(source)
    for at, make in enumerate(STORED + COMPUTED + NOT_WHOLE):
        looping = Audited(file, "f")
        expected, got = effects(original["f"], data, make), effects(looping.function, data, make)
        uses_table = make in STORED or (make in NOT_WHOLE and "[x.length] for" in clause)  # A key can be anything.
        if got != expected or looping.bad_reads or uses_table != (looping.most_rows > 0):
            failures.append(f"{clause}, with kind {at}: {got} for {expected}, {looping.most_rows} rows")
assert not failures, f"{len(failures)} failures:\n" + "\n".join(failures[:20])

# A table with two changing arguments has rows too, and the audit mustn't take the file's `Row` for those.
source = """
from collections import namedtuple
Row = namedtuple('Row', 'length price')
CUTS = [Row(2, 3), Row(3, 5)]
def f(n, k): return max([0] + [x.price + f(n - x.length, k - 1) for x in CUTS if x.length <= n and k > 0])
"""
looping = Audited(converted(source), "f")
assert looping.function(12, 3) == 15 and looping.most_rows == 2 and not looping.bad_reads
