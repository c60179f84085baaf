#!/bin/sh
# Tries the built program, $PROGRAM, on a real disk. It runs in an empty folder.
set -eu

# Runs the program, saves what it prints in the files out and err, and checks its exit code.
expect_exit() {
  expected_code=$1
  shift
  code=0
  timeout 60 "$PROGRAM" "$@" > out 2> err || code=$?
  if [ "$code" != "$expected_code" ]; then
    echo "$*: expected exit code $expected_code, but got $code: $(cat err)"
    exit 1
  fi
}

expect_text() {
  grep -qF -- "$2" "$1" || { echo "expected '$2' in $1, but got: $(cat "$1")"; exit 1; }
}

# An array outside the working folder.
mkdir results elsewhere
printf 'abcdefghijkl' > results/a
(cd elsewhere && expect_exit 0 run ../results/a --shape 3,4 --cell 1 --order 1,0)
expect_text results/a aeibfjcgkdhl

# A sparse file's holes count as scratch space.
truncate -s 1M sparse
expect_exit 4 run sparse --shape 32,32 --cell 1024 --order 1,0 --scratch 1M
expect_text err 'the file is sparse'
expect_text err ' 1048576 bytes'
test ! -e sparse.transpose
expect_exit 0 run sparse --shape 32,32 --cell 1024 --order 1,0 --scratch 3M

# A job with no passes fills none of them.
truncate -s 1M still
expect_exit 0 run still --shape 32,32 --cell 1024 --order 0,1 --scratch 1M

# Nor does one that only has a .npy header to write. But a header's blocks don't make up for holes.
printf '\223NUMPY\1\0\166\0%-117s\n' "{'descr': '|u1', 'fortran_order': True, 'shape': (512, 2048)}" > holes.npy
truncate -s $((128 + 1048576)) holes.npy
expect_exit 4 run holes.npy --order 0,1 --scratch 512K
expect_text err " $((128 + 1048576 - 512 * $(stat -c %b holes.npy))) bytes"
expect_exit 0 run holes.npy --order 1,0 --scratch 512K
expect_text holes.npy "'fortran_order': False, 'shape': (2048, 512)"

# They count in a sparse copy of an unfinished job too.
job='--shape 8192,8192 --cell 1 --order 1,0'
{ printf 'cells'; head -c $((64 * 1048576 - 5)) /dev/zero; } > zeros
expect_exit 0 run zeros $job --scratch 4M --batches 1
for name in allowed filled; do
  cp --sparse=always zeros $name
  cp zeros.transpose $name.transpose
done

blocks=$(stat -c %b allowed)
holes=$((64 * 1048576 - 512 * blocks))
enough=$((holes + $(stat -c %s allowed.transpose)))
for command in 'resume allowed' 'resume allowed --accept-changes' \
  "run allowed $job --scratch $((enough - 1))"; do
  expect_exit 4 $command
  expect_text err " $holes bytes"
  test "$(stat -c %b allowed)" = "$blocks"
  cmp allowed.transpose zeros.transpose
done

expect_exit 0 run allowed $job --scratch $enough
dd if=filled of=filled bs=1M conv=notrunc,fsync 2> err  # as README.md says
expect_exit 0 resume filled
expect_exit 0 resume zeros
cmp zeros allowed
cmp zeros filled

# They don't once the job is finished.
cp --sparse=always zeros finished
cp zeros.transpose finished.transpose
expect_exit 0 resume finished

# A renamed file's journal is found in its folder, even if it's a link that leads out of there.
job='--shape 3,4 --cell 1 --order 1,0'
printf 'abcdefghijkl' > results/old
expect_exit 0 run results/old $job --batches 0
mv results/old results/new
mv results/old.transpose elsewhere/journal
ln -s ../elsewhere/journal results/old.transpose
mkfifo results/named-pipe.transpose
expect_exit 4 run results/new $job
expect_text err ' results/old.transpose is'
mv results/old.transpose results/new.transpose
expect_exit 0 run results/new $job
expect_text results/new aeibfjcgkdhl

# A cell that's larger than any buffer is printed whole, before, during and after its job.
head -c $((6 * 1100003)) /dev/urandom > large
od -An -v -tx1 large | tr -d ' \n' | fold -w $((2 * 1100003)) > expected
echo >> expected
for batches in 1 100 0; do
  expect_exit 0 get large 0,0 0,1 0,2 1,0 1,1 1,2 --shape 2,3 --cell 1100003
  cmp out expected
  expect_exit 0 run large --shape 2,3 --cell 1100003 --order 1,0 --scratch 3M --batches $batches
done

# No command waits for a named pipe that has the journal's name, or that a link there leads to.
printf 'abcdef' | tee piped > linked
mkfifo piped.transpose
ln -s piped.transpose linked.transpose
for name in piped linked; do
  for command in "status $name" "get $name 0,1" "get $name 0,1 --shape 2,3 --cell 1" \
    "run $name --shape 2,3 --cell 1 --order 1,0" "resume $name" "forget $name"; do
    expect_exit 1 $command
    expect_text err "$name.transpose: it's a pipe"
  done
done

expect_exit 0 --help
expect_text out usage
