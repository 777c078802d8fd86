#!/usr/bin/env python3
"""Converts cached functions, and checks that the results take long inputs and remember nothing."""
import signal
import sys

sys.dont_write_bytecode = True
from audit import converted, loaded

BEST = """
from functools import cache, lru_cache

PRICES = {30: 120, 45: 195, 60: 270, 90: 410}


DECORATOR
def best(length):
    return max([0] + [price + best(length - cut) for cut, price in PRICES.items() if cut <= length])
"""
for decorator in ["@cache", "@lru_cache", "@lru_cache(\n    maxsize=None,\n)"]:
    names = loaded(converted(BEST.replace("DECORATOR", decorator)))
    best, prices = names["best"], names["PRICES"]
    assert best(15000) == 68330

    # The second length goes by recursion.
    assert (best(90), best(90.5)) == (410, 410)
    prices[90] = 500
    assert (best(90), best(90.5)) == (500, 500)
    prices[7] = 100
    assert (best(90), best(90.5)) == (1200, 1200)


def within_a_second(function, *arguments):
    """The signal ends the script. It counts this process's own time, so a busy machine doesn't matter."""
    signal.setitimer(signal.ITIMER_VIRTUAL, 1)
    answer = function(*arguments)
    signal.setitimer(signal.ITIMER_VIRTUAL, 0)
    return answer


# Neither of these calls can use the table.
names = loaded(converted(BEST.replace("DECORATOR", "@cache")))
assert within_a_second(names["best"], 1500.0) == 6830
names["PRICES"][22.5] = 110
assert within_a_second(names["best"], 1500) == 7310

FEWEST = """
from functools import lru_cache as remember


@remember
def fewest(n, lengths):
    if n <= 0:
        return 0
    return 1 + min(fewest(n - length, lengths) for length in lengths)
"""
assert loaded(converted(FEWEST, "--with", "lengths=(3, 5)"))["fewest"](30001, (3, 5)) == 6001
