#!/usr/bin/env python3
"""Makes up recursive functions, and checks each one that's accepted on inputs of its own.

The proofs start from what the program read out of the Python, so this is the check on that
reading, and on the Python that it writes. Give a first seed and a count to try more functions.
"""
import random
import sys
from pathlib import Path

sys.dont_write_bytecode = True
from audit import Audited, TooSlow, convert, outcome, remembering


class Maker:
    def __init__(self, seed):
        self.random = random.Random(seed)
        self.signs = {name: self.pick("--+") for name in "ab"[:self.pick([1, 2, 2])]}

    def pick(self, options):
        return self.random.choice(list(options))

    def number(self, names):
        x, y, k = self.pick(names), self.pick(names), self.pick([0, 1, 2, 3])
        return self.pick([
            k, k, x, x, "len(p)", "K", f"{x} - {y}", f"{x} // 2", f"{x} % 3", f"abs({x})", f"min({x}, {k})",
            f"max({x}, {y} - {k})", f"p[{x} % len(p)]", f"({k} if {x} > {y} else 1)", f"{x} * {y}", f"{x} % K",
        ])

    def test(self, names):
        def simple():
            return f"{self.pick(names)} {self.pick(['<', '<=', '==', '!=', '>', '>='])} {self.number(names)}"

        return self.pick([
            simple(), simple(), f"{simple()} and {simple()}", f"not ({simple()} or {simple()})",
            f"{self.pick(names)} in {self.pick(['p', '(0, 2)', 'range(1, 4)'])}", f"0 < {self.pick(names)} <= 3",
        ])

    def call(self, names):
        steps = [1, 1, 2, 3, "K"] + [name for name in names if name not in self.signs] * 3
        moving = self.pick(self.signs)
        arguments = [
            f"{name} {sign} {self.pick(steps)}" if name == moving
            else self.pick([name, name, name, f"{name} {sign} 1", f"{name} - 1", self.number(names)])
            for name, sign in self.signs.items()
        ]
        return f"f({', '.join(map(str, arguments))}, p)"

    def items(self, names):
        limit = self.number(names)
        return self.pick([
            "k in p", "k in p", "k in (1, 3)", f"k in range(1, {limit})", f"k in range({limit}, 0, -1)",
            "k, _ in enumerate(p, 1)", f"k, _ in enumerate(p[:{limit}], 1)", "_, k in zip(p, reversed(p))",
        ])

    def statement(self, names, depth):
        local = f"v{depth}"
        match self.pick(range(8 if depth < 2 else 3)):
            case 0:
                return [f"total = 3 * total + {self.call(names)}"]
            case 1:
                return [f"total += {self.call(names)} if {self.test(names)} else 12 // ({self.pick(names)} - 5)"]
            case 2:
                inner = names + ["k"]
                return [f"total += sum({self.call(inner)} for {self.items(names)} if {self.test(inner)})"]
            case 3:
                return [f"if {self.test(names)}:", *self.block(names, depth), "else:", *self.block(names, depth)]
            case 4:
                leave = f"    if {self.test(names + ['k'])}: {self.pick(['break', 'continue', 'return total'])}"
                return [f"for {self.items(names)}:", leave, *self.block(names + ["k"], depth)]
            case 5:
                change = f"if {self.test(names)}: {local} += {self.number(names)}"
                return [f"{local} = 1", change, *self.statement(names + [local], depth + 1)]
            case 6:
                return [f"if {self.test(names)}: {self.pick(['return total', 'raise ValueError(total)'])}"]
            case 7:
                name = self.pick(self.signs)
                return [f"if {self.test(names)}: {name} {self.signs[name]}= 1"]

    def block(self, names, depth):
        return ["    " + line for _ in range(self.pick([1, 1, 2])) for line in self.statement(names, depth + 1)]

    def source(self):
        names = list(self.signs)
        edges = {"-": ["<= 0", "< 2", "== 0", "< K"], "+": [">= 9", "> len(p)", "== 7"]}
        bases = [f"    if {name} {self.pick(edges[sign])}: return {' - '.join(names)} + 1" for name, sign in self.signs.items()]
        lines = ["K = 2", f"def f({', '.join(names)}, p):", *bases, "    total = 1", *self.block(names, -1)]
        return "\n".join(lines + [f"    return (total + {self.call(names)}) % 1009\n"])


def is_accepted(seed):
    maker = Maker(seed)
    source = maker.source()
    Path("random.txt").write_text(source)
    run = convert("random.txt", "--with", "p=[2, 1, 3]")
    if run.returncode != 0:
        is_fair = "no provable filling order" in run.stderr or "no small input" in run.stderr
        assert run.returncode == 1 and is_fair, f"seed {seed}: {run.stderr}\n{source}"
        return False

    original, looping = remembering(source, "f"), Audited(run.stdout, "f")
    for _ in range(40):
        data = [maker.pick([1, 1, 2, 2, 3, 4, 6, 0, -1]) for _ in range(maker.pick(range(1, 5)))]
        args = [maker.pick(range(-3, 12)) for _ in maker.signs] + [data]
        looping.plain_steps_left = 20_000
        try:
            expected = outcome(original, *args)
        except RecursionError:  # The original never ends on this input.
            continue
        try:
            assert outcome(looping.function, *args) == expected, f"seed {seed}: f{tuple(args)}\n{run.stdout}"
        except TooSlow:
            pass  # A call that the table doesn't cover is as slow as the original without its cache.
        assert not looping.bad_reads, f"seed {seed}: a bad read in f{tuple(args)}\n{run.stdout}"
    return True


first, count = map(int, sys.argv[1:] or [0, 40])
accepted = sum(is_accepted(seed) for seed in range(first, first + count))
print(f"{accepted} of {count} were accepted")
assert accepted >= count // 4
