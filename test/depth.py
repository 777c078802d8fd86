#!/usr/bin/env python3
"""Checks how deep a call outside the table can go, with Python's usual limit on recursion."""
import sys
from pathlib import Path

sys.dont_write_bytecode = True
from audit import convert


def versions(source, name):
    """The original function and the looping one."""
    Path("in.py").write_text(source)
    run = convert("in.py")
    assert run.returncode == 0, f"{run.stderr}\n{source}"
    original, looping = {}, {}
    exec(source, original)
    exec(run.stdout, looping)
    return original[name], looping[name]


_, total = versions("def total(n):\n    if n <= 0:\n        return 0\n    return n + total(n - 1)\n", "total")
assert total(700.0) == 245350.0 and total(900.0) == 405450.0
