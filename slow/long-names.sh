#!/bin/sh
# The same as test/largest*.py, with the longest names. It needs about 6 GB of memory.
# Run it in an empty folder, with PROGRAM and PORT set.
set -e
scripts="$(cd "$(dirname "$0")/../test" && pwd)"
for script in largest largest-lift largest-pool; do
  mkdir "$script"
  (cd "$script" && "$scripts/$script.py" --long-names)
done
