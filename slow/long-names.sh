#!/bin/sh
# The same as test/largest.py, with the longest names. It needs about 6 GB of memory.
# Run it in an empty folder, with PROGRAM and PORT set.
set -e
exec "$(dirname "$0")/../test/largest.py" --long-names
