#!/usr/bin/env python3
"""Calls looping versions with kinds of data that the comparison, which has only literals, can't."""
import sys
from collections import ChainMap, Counter, OrderedDict, UserDict, UserList, defaultdict, deque, namedtuple
from itertools import product
from types import MappingProxyType

sys.dont_write_bytecode = True
from audit import Audited, converted, loaded, outcome

PIECES = """
def pieces(n, lengths):
    return max([0] + [1 + pieces(n - lengths[code], lengths) for code in lengths if lengths[code] <= n])
"""
WAYS = """
def ways(n, step):
    if n <= 0:
        return 1
    return sum(ways(n - step[k], step) for k in ["short", "long"])
"""
MOST = """
def most(n, cuts):
    return max([0] + [1 + most(n - c, cuts) for c in cuts if c <= n])
"""

pieces = Audited(converted(PIECES, "--with", "lengths={1: 30, 2: 45}"), "pieces").function
ways = Audited(converted(WAYS, "--with", "step={'short': 2, 'long': 5}"), "ways").function
most = Audited(converted(MOST), "most").function
answers = [outcome(pieces, 100, kind({1: 30, 2: 45})) for kind in [MappingProxyType, ChainMap, UserDict]]
answers += [outcome(ways, 20, defaultdict(lambda: 5, short=2)), outcome(most, 9, map(int, ["2", "3"]))]
assert answers == ["3", "3", "3", "97", "2"], answers


# The rest tries each way to take a step from data, with each kind of container at each level.
Pair = namedtuple("Pair", "items values")  # These are fields, and not a dict's methods.


def overriding(base, **methods):
    kind = type(f"{base.__name__} with its own {', '.join(methods)}", (base,), methods)
    return kind._make if base is Pair else kind


def grow(self, at):
    if len(self) < 6:
        self.append(self.copy()[0])
    return self.copy()[at % len(self)]


# A list or a dict in the data below can be made into any of these. The first have to use the table.
PLAIN = {
    list: [
        list, tuple, Pair._make, deque, bytes, bytearray, lambda items: range(items[0], items[1] + 1),
        # What can't be sorted may be hashed by its address, and so be in another order for each version.
        lambda items: set(sorted(items)), lambda items: frozenset(sorted(items)),
        *(make for kind in [dict, OrderedDict] for make in [
            lambda items, kind=kind: kind.fromkeys(items).keys(),
            lambda items, kind=kind: kind(enumerate(items)).values(),
            lambda items, kind=kind: kind(items).items(),
        ]),
    ],
    dict: [dict, OrderedDict],
}
OTHER = {
    list: [
        iter, lambda items: (item for item in items), UserList, overriding(list, __getitem__=grow),
        lambda items: MappingProxyType(dict(enumerate(items))), lambda items: defaultdict(lambda: items[1], {0: items[0]}),
        *(overriding(base, **{name: method}) for base in [list, Pair] for name, method in [
            ("__getitem__", lambda self, at: 7), ("__iter__", lambda self: iter([7, 1])), ("__len__", lambda self: 1),
            ("__reversed__", lambda self: iter([7, 1])), ("__contains__", lambda self, item: True),
        ]),
    ],
    dict: [
        MappingProxyType, ChainMap, UserDict, Counter, lambda data: defaultdict(lambda: 7, data),
        lambda data: defaultdict(lambda: 7, list(data.items())[:1]), lambda data: defaultdict(lambda: [7, 1]),
        lambda data: MappingProxyType(defaultdict(lambda: 7, data)),
        overriding(dict, __missing__=lambda self, key: 7), overriding(dict, __getitem__=lambda self, key: 7),
        lambda data: overriding(Pair, keys=lambda self: [7], values=lambda self: [7], items=lambda self: [(7, 7)])([1, 1]),
    ],
}

# Each clause sets the step `c`. The comparison is given the data as it's written here.
STEPS = [
    ("c in p", [2, 3]), ("c in reversed(p)", [2, 3]), ("c in sorted(p)", [2, 3]), ("c in p[1:]", [2, 3]),
    ("c in range(1, n + 1) if c in p", [2, 3]), ("c, _ in zip(p, 'ab')", [2, 3]), ("c, _ in enumerate(p, 1)", [2, 3]),
    ("c in [p[n % 2]]", [2, 3]), ("c in [p[0], p[1]]", [2, 3]),
    ("c in p", {2: 5, 3: 1}), ("c in p.keys()", {2: 5, 3: 1}), ("c in p.values()", {1: 2, 2: 3}),
    ("c, _ in p.items()", {2: 5, 3: 1}), ("_, c in p.items()", {1: 2, 2: 3}),
    ("c in [p[k] for k in p]", {1: 2, 2: 3}), ("c in [p[n % 3] if n > 5 else 1]", {0: 2, 1: 3}),
    ("c in [p[n % 2]]", {0: 2, 1: 3}), ("c in [p['a'] if n < 99 else p['b']]", {"a": 2, "b": 3}),
    ("c, _ in p", [(2, 5), (3, 1)]), ("row in p for c in row", [[2, 3], [3, 4]]), ("c in [p[n % 2][1]]", [[2, 3], [3, 4]]),
    ("c in p[n % 2]", {0: [2, 3], 1: [3, 4]}), ("c in [x['n'] for x in p]", [{"n": 2}, {"n": 3}]),
    ("c in [p[n % 2][n % 3]]", {0: {0: 1, 1: 2, 2: 3}, 1: {0: 1, 1: 2, 2: 3}}),
    ("c in [{2: 1, 3: 4}[k] for k in p]", [2, 3]), ("c in [{1: 2, 4: 3}[{0: 1, 1: 4}[k % 2]] for k in p]", [2, 3]),
    ("c in [len(p)] if p[n % 2] != 9", [2, 3]), ("c in range(1, len(p) + 1) if p[n % 2] != 9", {0: 2, 1: 3}),
    ("c in range(1, len(p) + 1) if n < 5 or p[n] != 9", {0: 2}), ("c in [len(x) for x in p]", [[2, 3], [3, 4]]),
]


def levels(data):
    """The kind of container at each level of the data."""
    if not isinstance(data, (list, tuple, dict)):
        return []
    return [dict, *levels(next(iter(data.values())))] if type(data) is dict else [list, *levels(data[0])]


def build(data, makers, made):
    """The data in other containers, each of which is added to `made`."""
    if not makers:
        return data
    if type(data) is dict:
        made.append(makers[0]({key: build(value, makers[1:], made) for key, value in data.items()}))
    else:
        made.append(makers[0]([build(item, makers[1:], made) for item in data]))
    return made[-1]


def effects(function, data, makers):
    """The answer, and how much is in each container after the call."""
    made = []
    return outcome(function, 9, build(data, makers, made)), [len(list(each)) for each in made]


def is_sure(clause, data, makers):
    """Whether the table has to be used."""
    made = []
    build(data, makers, made)
    has_ordered_pairs = clause != "c, _ in p" or hasattr(made[0], "__getitem__")
    return has_ordered_pairs and all(make in PLAIN[kind] for make, kind in zip(makers, levels(data)))


failures, with_table = [], 0
for clause, data in STEPS:
    source = f"def f(n, p): return 1 if n < 1 else 1 + sum(f(n - c, p) for {clause})"
    file, original = converted(source, "--with", f"p={data}"), loaded(source)
    for makers in product(*(PLAIN[kind] + OTHER[kind] for kind in levels(data))):
        try:
            expected = effects(original["f"], data, makers)
        except (TypeError, ValueError, RecursionError):  # Such data can't be made, or the original never ends on it.
            continue
        looping = Audited(file, "f")
        got = effects(looping.function, data, makers)
        needs_table = is_sure(clause, data, makers) and not expected[0].startswith("raises")
        with_table += needs_table
        if got != expected or looping.bad_reads or (needs_table and not looping.most_rows):
            failures.append(f"{clause}, with {build(data, makers, [])!r}: {got} for {expected}, {looping.most_rows} rows")
assert not failures, f"{len(failures)} failures:\n" + "\n".join(failures[:20])
assert with_table > 300, with_table

# The steps don't come from these prices, from this stock or from where the table ends.
for body, data in [
    ("0 if n < 2 else p[n] + f(n - 1, p) + f(n - 2, p)", defaultdict(lambda: 3)),
    ("sum(1 + f(n - c, p) for c in (2, 3) if c <= n and p[c] > 0 and len(p) > 1)", Counter([2, 3])),
    ("0 if n >= len(p) else p[n] + f(n + 1, p) + f(n + 2, p)", UserList(range(20))),
    ("0 if n >= len(p[0]) else 1 + f(n + 1, p) + f(n + 2, p)", UserList([UserList(range(20))])),
    ("0 if n < p[0] else 1 + f(n - 1, p) + f(n - 2, p)", MappingProxyType({0: 2})),
]:
    source = f"def f(n, p): return {body}"
    original, looping = loaded(source), Audited(converted(source), "f")
    assert looping.function(9, data) == original["f"](9, data) and looping.most_rows, body
