#!/bin/sh
# Tries the built program, $PROGRAM, on a real disk. It runs in an empty folder.
set -eu

# Runs the program, saves what it prints in the files out and err, and checks its exit code.
expect_exit() {
  expected_code=$1
  shift
  code=0
  timeout 60 "$PROGRAM" "$@" > out 2> err || code=$?
  if [ "$code" != "$expected_code" ]; then
    echo "$*: expected exit code $expected_code, but got $code: $(cat err)"
    exit 1
  fi
}

expect_text() {
  grep -qF -- "$2" "$1" || { echo "expected '$2' in $1, but got: $(cat "$1")"; exit 1; }
}

# An array outside the working folder.
mkdir results elsewhere
printf 'abcdefghijkl' > results/a
(cd elsewhere && expect_exit 0 run ../results/a --shape 3,4 --cell 1 --order 1,0)
expect_text results/a aeibfjcgkdhl

# A sparse file's holes count as scratch space.
truncate -s 1M sparse
expect_exit 4 run sparse --shape 32,32 --cell 1024 --order 1,0 --scratch 1M
expect_text err 'the file is sparse'
test ! -e sparse.transpose
expect_exit 0 run sparse --shape 32,32 --cell 1024 --order 1,0 --scratch 3M

# No command waits for a named pipe that has the journal's name, or that a link there leads to.
printf 'abcdef' | tee piped > linked
mkfifo piped.transpose
ln -s piped.transpose linked.transpose
for name in piped linked; do
  for command in "status $name" "get $name 0,1" "get $name 0,1 --shape 2,3 --cell 1" \
    "run $name --shape 2,3 --cell 1 --order 1,0" "resume $name" "forget $name"; do
    expect_exit 1 $command
    expect_text err "$name.transpose: it's a pipe"
  done
done

expect_exit 0 --help
expect_text out usage
