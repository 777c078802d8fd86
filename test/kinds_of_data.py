#!/usr/bin/env python3
"""Calls looping versions with kinds of data that the comparison, which has only literals, can't."""
import sys
from collections import ChainMap, UserDict, defaultdict
from pathlib import Path
from types import MappingProxyType

sys.dont_write_bytecode = True
from audit import Audited, convert, outcome


def converted(source, *options):
    Path("in.py").write_text(source)
    run = convert("in.py", *options)
    assert run.returncode == 0, f"{run.stderr}\n{source}"
    return run.stdout


PIECES = """
def pieces(n, lengths):
    return max([0] + [1 + pieces(n - lengths[code], lengths) for code in lengths if lengths[code] <= n])
"""
WAYS = """
def ways(n, step):
    if n <= 0:
        return 1
    return sum(ways(n - step[k], step) for k in ["short", "long"])
"""
MOST = """
def most(n, cuts):
    return max([0] + [1 + most(n - c, cuts) for c in cuts if c <= n])
"""

pieces = Audited(converted(PIECES, "--with", "lengths={1: 30, 2: 45}"), "pieces").function
ways = Audited(converted(WAYS, "--with", "step={'short': 2, 'long': 5}"), "ways").function
most = Audited(converted(MOST), "most").function
answers = [outcome(pieces, 100, kind({1: 30, 2: 45})) for kind in [MappingProxyType, ChainMap, UserDict]]
answers += [outcome(ways, 20, defaultdict(lambda: 5, short=2)), outcome(most, 9, map(int, ["2", "3"]))]
assert answers == ["3", "3", "3", "97", "2"], answers
