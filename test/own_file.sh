#!/bin/sh
# The file that's being converted is left alone, under whichever of its names it's given to --out.
set -eu
original="$(dirname "$0")/../examples/timber.py"
mkdir yard
cp "$original" yard/timber.py
ln yard/timber.py hard.py
ln -s yard/timber.py soft.py
ln -s yard linked

for name in "$PWD/yard/timber.py" yard/../yard/timber.py hard.py soft.py linked/timber.py; do
  code=0
  "$PROGRAM" yard/timber.py --out "$name" 2> error.txt || code=$?
  test "$code" = 2
  grep -q "would overwrite" error.txt
  cmp "$original" yard/timber.py
done

"$PROGRAM" soft.py --out fast.py
cmp "$original" yard/timber.py
