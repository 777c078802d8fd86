#!/bin/sh
# Goes on where test/random_functions.py stops, and takes five minutes or more. Run `stet build` first.
set -eu
project="$(cd "$(dirname "$0")/.." && pwd)"
cd "$project/tmp"
PROGRAM="$project/tmp/main" "$project/test/random_functions.py" 60 800
