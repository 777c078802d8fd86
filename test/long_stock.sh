#!/bin/sh
# The yard's function, on a length that the recursion could never finish, or even fit on its stack.
set -eu
"$PROGRAM" "$(dirname "$0")/../examples/timber.py" --out fast.py

# 180 cm fetches the most for its length, and 5,000 of those use up all 9 km.
test "$(python3 fast.py 900000)" = 42000.00
