#!/usr/bin/env python3
"""Makes up recursive functions, and checks each one that's accepted on inputs of its own.

The proofs start from what the program read out of the Python, so this is the check on that
reading, and on the Python that it writes. Give a first seed and a count to try more functions.
"""
import random
import sys
from collections import Counter
from multiprocessing import Pool
from pathlib import Path

sys.dont_write_bytecode = True
from audit import Audited, TooSlow, convert, outcome, remembering


class Shape:
    """One way to keep the cuts, and perhaps their prices, in `p`. `{}` stands for a number."""

    def __init__(self, name, make, lookups, collections, clauses):
        self.name, self.make = name, make
        self.lookups, self.collections, self.clauses = lookups, collections, clauses


SHAPES = [
    Shape(
        "list", lambda pairs: [cut for cut, _ in pairs], ["p[{} % len(p)]"], ["p"],
        ["k in p", "k in p", "k, _ in enumerate(p, 1)", "k, _ in enumerate(p[:{}], 1)", "_, k in zip(p, reversed(p))"],
    ),
    Shape(
        "dict", dict, ["({0} if {0} in p else 1)", "(p[{0}] if {0} in p else 1)"], ["p", "p.values()"],
        ["k, price in p.items()", "k, price in p.items()", "k in p", "k in sorted(p.keys())", "price, k in enumerate(p)"],
    ),
    Shape(
        "pairs", list, ["p[{} % len(p)][0]", "p[0][0]", "p[-1][1]"], ["[cut for cut, _ in p]", "p[0]"],
        ["k, price in p", "k, price in p", "k, price in p[:{}]", "_, (k, price) in enumerate(p)", "k in [x[0] for x in p]"],
    ),
]


class Maker:
    def __init__(self, seed):
        self.random = random.Random(seed)
        self.shape = SHAPES[seed % 3]
        self.signs = {name: self.pick("--+") for name in "abc"[:[1, 2, 2, 3][seed % 4]]}

    def pick(self, options):
        return self.random.choice(list(options))

    def number(self, names):
        x, y, k = self.pick(names), self.pick(names), self.pick([0, 1, 2, 3])
        return self.pick([
            k, k, x, x, "len(p)", "K", f"{x} - {y}", f"{x} // 2", f"{x} % 3", f"abs({x})", f"min({x}, {k})",
            f"max({x}, {y} - {k})", f"({k} if {x} > {y} else 1)", f"{x} * {y}", f"{x} % K",
            self.pick(self.shape.lookups).format(x),
        ])

    def test(self, names):
        def simple():
            return f"{self.pick(names)} {self.pick(['<', '<=', '==', '!=', '>', '>='])} {self.number(names)}"

        return self.pick([
            simple(), simple(), f"{simple()} and {simple()}", f"not ({simple()} or {simple()})",
            f"{self.pick(names)} in {self.pick([*self.shape.collections, '(0, 2)', 'range(1, 4)'])}",
            f"0 < {self.pick(names)} <= 3",
        ])

    def call(self, names):
        steps = [1, 1, 2, 3, "K"] + [name for name in names if name not in self.signs] * 3
        moving = self.pick(self.signs)
        arguments = [
            f"{name} {sign} {self.pick(steps)}" if name == moving
            else self.pick([name, name, name, f"{name} {sign} 1", f"{name} - 1", self.number(names)])
            for name, sign in self.signs.items()
        ]
        return f"f({', '.join(map(str, arguments))}, p)"

    def items(self, names):
        limit = self.number(names)
        return self.pick([*self.shape.clauses, "k in (1, 3)", "k in range(1, {})", "k in range({}, 0, -1)"]).format(limit)

    def over_items(self, names):
        """The inside of a comprehension that makes a call for some of the items."""
        items, inner = self.items(names), names + ["k"]
        return f"{'price + ' if 'price' in items else ''}{self.call(inner)} for {items} if {self.test(inner)}"

    def statement(self, names, depth):
        local = f"v{depth}"
        match self.pick(range(11 if depth < 2 else 3)):
            case 0:
                return [f"total = 3 * total + {self.call(names)}"]
            case 1:
                return [f"total += {self.call(names)} if {self.test(names)} else 12 // ({self.pick(names)} - 5)"]
            case 2:
                return [f"total += sum({self.over_items(names)})"]
            case 3:
                return [f"if {self.test(names)}:", *self.block(names, depth), "else:", *self.block(names, depth)]
            case 4:
                leave = f"    if {self.test(names + ['k'])}: {self.pick(['break', 'continue', 'return total'])}"
                return [f"for {self.items(names)}:", leave, *self.block(names + ["k"], depth)]
            case 5:
                change = f"if {self.test(names)}: {local} += {self.number(names)}"
                return [f"{local} = 1", change, *self.statement(names + [local], depth + 1)]
            case 6:
                return [f"if {self.test(names)}: {self.pick(['return total', 'raise ValueError(total)'])}"]
            case 7:
                name = self.pick(self.signs)
                return [f"if {self.test(names)}: {name} {self.signs[name]}= 1"]
            case 8:
                search = f"    if {self.test(names + ['k'])}: break"
                return [f"for {self.items(names)}:", search, "else:", *self.block(names, depth)]
            case 9:
                return [f"total += max([{self.over_items(names)}], default={self.call(names)})"]
            case 10:
                return [f"total += max((1, 2), key=lambda k: {self.call(names + ['k'])})"]

    def data(self):
        """Mostly what a table is for, but sometimes a cut of 0, or one that isn't whole."""
        cuts = [1, 1, 1, 2, 2, 2, 3, 3, 4, 6, 0, -1, 1.5]
        return self.shape.make((self.pick(cuts), self.pick([1, 2, 5, 0.5, 2.25])) for _ in range(self.pick(range(1, 5))))

    def block(self, names, depth):
        return ["    " + line for _ in range(self.pick([1, 1, 2])) for line in self.statement(names, depth + 1)]

    def source(self):
        names = list(self.signs)
        edges = {"-": ["<= 0", "< 2", "== 0", "< K"], "+": [">= 9", "> len(p)", "== 7"]}
        bases = [f"    if {name} {self.pick(edges[sign])}: return {' - '.join(names)} + 1" for name, sign in self.signs.items()]
        lines = ["K = 2", f"def f({', '.join(names)}, p):", *bases, "    total = 1", *self.block(names, -1)]
        return "\n".join(lines + [f"    return (total + {self.call(names)}) % 1009\n"])


def check(seed):
    """Returns the kinds of function that this one is, if it was accepted and its table was used."""
    maker = Maker(seed)
    source = maker.source()
    path = Path(f"random_{seed}.txt")
    path.write_text(source)
    run = convert(path, "--with", f"p={maker.shape.make([(2, 3), (1, 1), (3, 4)])}")
    path.unlink()
    if run.returncode != 0:
        is_fair = "no provable filling order" in run.stderr or "no small input" in run.stderr
        assert run.returncode == 1 and is_fair, f"seed {seed}: {run.stderr}\n{source}"
        return []

    original, looping = remembering(source, "f"), Audited(run.stdout, "f")
    for _ in range(40):
        args = [maker.pick(range(-3, 12)) for _ in maker.signs] + [maker.data()]
        looping.plain_steps_left = 20_000
        try:
            expected = outcome(original, *args)
        except RecursionError:  # The original never ends on this input.
            continue
        try:
            assert outcome(looping.function, *args) == expected, f"seed {seed}: f{tuple(args)}\n{run.stdout}"
        except TooSlow:
            pass  # A call that the table doesn't cover is as slow as the original without its cache.
        assert not looping.bad_reads, f"seed {seed}: a bad read in f{tuple(args)}\n{run.stdout}"
    return ["any", maker.shape.name, f"{len(maker.signs)} changing"] if looping.most_rows > 1 else []


if __name__ == "__main__":
    first, count = map(int, sys.argv[1:] or [0, 60])
    with Pool(4) as pool:
        accepted = Counter(kind for kinds in pool.imap_unordered(check, range(first, first + count)) for kind in kinds)
    print(f"of {count} functions, these were accepted: {dict(accepted)}")
    assert accepted["any"] >= count // 4
    for kind in ["list", "dict", "pairs", "1 changing", "2 changing", "3 changing"]:
        assert accepted[kind] >= count // 20, kind
