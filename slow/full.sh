#!/bin/sh
# Runs test/history.py and test/backlog.py at the default capacity, which takes about ten minutes, and
# then test/low_memory.py with a backlog that needs the smaller program that `stet build` writes.
# Usage: PROGRAM=/path/to/windrow PORT=7100 slow/full.sh
set -e
project=$(cd "$(dirname "$0")/.." && pwd)
folder=$(mktemp -d)
trap 'rm -r "$folder"' EXIT
cd "$folder"
python3 "$project/test/history.py" 1000000
rm -r data
python3 "$project/test/backlog.py" 1000000
rm -r data
python3 "$project/test/low_memory.py" 200000
