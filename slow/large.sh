#!/bin/sh
# The tests of kills and of costs, on files of 3 and 4.3 GiB. They take several minutes. Run this in an
# empty folder, with the built program's path in PROGRAM.
set -e
"$(dirname "$0")/../test/kills.py" --large
"$(dirname "$0")/../test/costs.py" --large
