#!/usr/bin/env python3
"""Checks the memory that a conversion takes, when a guess at the data makes huge values."""
import ctypes
import os
import resource
import sys
from pathlib import Path

sys.dont_write_bytecode = True
from audit import converted

if sys.platform != "linux":
    Path(os.environ["SKIP_FILE"]).write_text("memory is only limited on Linux")
    sys.exit()

# The program doesn't wait for its Python processes. This makes them our children when it ends.
PR_SET_CHILD_SUBREAPER = 36
assert ctypes.CDLL(None).prctl(PR_SET_CHILD_SUBREAPER, 1) == 0

# One guess at `rate` is a list, which makes each frame hold a long one.
converted("""
def cost(length, rate):
    return 0 if length <= 0 else length * 10 * rate + cost(length - 1, rate) + (length > 12000)
""")

try:
    while True:
        os.wait()
except ChildProcessError:
    megabytes = resource.getrusage(resource.RUSAGE_CHILDREN).ru_maxrss // 1024

# Under 100 would mean that the wrong process was measured.
assert 100 < megabytes < 1200, megabytes
