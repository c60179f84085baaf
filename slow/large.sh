#!/bin/sh
# The kill test, on files of 3 and 4.3 GiB. It takes several minutes. Run it in an empty folder, with
# the built program's path in PROGRAM.
set -e
exec "$(dirname "$0")/../test/kills.py" --large
