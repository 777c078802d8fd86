#!/usr/bin/env python3
"""Runs functions that check an upper limit on an argument, at their real size."""
import resource
import signal
import sys

sys.dont_write_bytecode = True
from audit import Audited, converted, loaded, outcome

TAKE = """
def take(i, values):
    if i > 100_000:
        raise ValueError("too many boards")
    if i >= len(values):
        return 0
    return max(take(i + 1, values), values[i] + take(i + 2, values))
"""
take = Audited(converted(TAKE, "--with", "values=[1, 2, 3]"), "take").function
assert take(0, [1, 2, 3]) == 4 and take(0, [1] * 99_999) == 50_000
for arguments in [(100_001, []), (0, [1] * 100_000)]:
    assert outcome(take, *arguments) == "raises ValueError('too many boards')"

BEST = """
PRICES = {30: 120, 45: 195, 60: 270, 90: 410}

def best(length):
    if length > 10_000_000:
        raise ValueError("too long")
    return max([0] + [price + best(length - cut) for cut, price in PRICES.items() if cut <= length])
"""
best = loaded(converted(BEST))["best"]
before = resource.getrusage(resource.RUSAGE_SELF).ru_maxrss
assert best(5_000_000) == 22777745
assert resource.getrusage(resource.RUSAGE_SELF).ru_maxrss < 2 * before

# No table this long could ever be filled. The signal ends the script.
signal.setitimer(signal.ITIMER_VIRTUAL, 1)
for length in [10_000_001, 10 ** 18, 1e18]:
    assert outcome(best, length) == "raises ValueError('too long')"
