# Reviews

## 2027-01-07, at d473c19
Two bugs, both seen in the built program.

### Bugs, worst first
**1. A run that's starting destroys another job's journal, and leaves that job's file half moved for
good.** It takes new results that arrive under the file's name during a run's first read. That read
took about half a minute on a 37 GiB file. With two .npy files of shape (8760, 181, 240) and `<f8`:

    ./transpose run a --order 1,2,0 --scratch 16M &
    sleep 0.1; mv a old; mv new a        # there's no journal yet to rename with it
    sleep 0.3; ./transpose run a --order 1,2,0 --scratch 16M

- Right: either run may be refused or stop with an error, but a file whose cells have begun to move
  keeps its journal, and can be read and resumed (SPEC.md, and rules 1 and 2 in NOTES.md).
- Seen, 3 times in 3, with no kill: the second run finishes. The first exits with 1 and
  "a.transpose: no such file or folder". `old` begins with `MOVING`, is half moved, and has no journal.

The loss can also fall on the new file, with no file moved aside. Start the first run on a plain file
of that shape, and after 0.1 s `mv new a`, where `new` has 3001 x 2999 distinct cells of 8 bytes. Give
`run a --shape 3001,2999 --cell 8 --order 1,0 --scratch 4M --batches 5`, which exits with 0. The first
run then exits with 1, and from then on `resume a` is refused, even with `--accept-changes`. 2,999 of
the new cells are no longer in the file, and the journal that held them is gone.

Likewise, `forget` drops a job that's running. Give `run a --batches 0` on the .npy file, start
`resume a`, do the two `mv`s after 0.1 s, and `forget a`. It should exit with 4, as it does without the
`mv`s. It exits with 0, the `resume` fails, and `old` is left with `MOVING` and no journal.

**2. `get` takes minutes to read one location's time series, and the run waits all that time.** With
the default limits, on a 37 GiB file that `fallocate -l 40000000000 a` made:

    ./transpose run a --shape 10000,1000,1000 --cell 4 --order 1,2,0 --batches 1
    ./transpose get a $(seq -f %g,207,42 0 9999)

- Right: seconds at most. Reading by location while the job is unfinished is SPEC.md's own case, and
  the same `get` took 0.02 s before the job. The preview doesn't warn of it.
- Seen: 199 s, or 20 ms a cell. It depends on the shape: 8760,721,720 with 8-byte cells took 2 ms a cell.
- On a file of 5,000,000 bytes: give `run a --shape 10000,500 --cell 1 --order 1,0 --scratch 12290
  --batches 1`, and then `get a $(seq -f %g,103 0 999)`. A `resume a --batches 1` beside it waited 20 s,
  and printed Stet's own advice to "end the run that has it".

### Known gaps that could hurt, for the owner to decide
README.md or NOTES.md names most of each. All were reproduced, on 365 x 120 x 181 doubles unless stated.
1. **Following "Dropping a job" can destroy new results.** Ctrl-C a plain file's job in its first batch,
   which here was 0.13 s after the start. The status says "0 done". Write new results into the file.
   `forget` refuses, and that section says to `resume`. That replaces every new cell with the old
   results, and says "finished". The warning is in another section.
2. **`forget` can make a half-moved .npy file loadable.** Put such a file beside a "0 done" journal for
   the same header. `status` refuses it as changed, but `forget` exits with 0 and takes `MOVING` off,
   with a third of the cells out of place. README.md warns of another job's file. It also happens
   with an older copy of the job's own journal, as from a backup.
3. **A half-moved plain file that's moved to another folder is scrambled.** `run` there says "finished",
   with a third of the cells wrong.
4. **`--batches 0` and `forget` don't always give the file back.** On a Fortran .npy file of shape
   (2, 3, 4), `--order 2,1,0 --batches 0` finishes the job. `forget` exits with 0 and leaves the shape
   (4, 3, 2), so the next `--order` means other axes. "Dropping a job" doesn't mention that.
5. **`forget` can leave its own mark on.** After `--batches 0`, append a time step and update the
   header's `shape` behind `MOVING`. `forget` exits with 0 and says nothing. The file still begins with
   `MOVING`, and `run` now says that its journal is missing, against rule 12.
6. **A copy shares a journal that's a symbolic link.** After `cp -a` of the folder, finishing one copy
   leaves the other half moved and refused. `forget` and `run`, as README.md advises for a finished job,
   then scramble it if it's a plain file, and say "finished".
7. **`get` can print another cell's bytes,** with exit code 0, once a finished job's file holds new
   results that are mostly the same, such as zeros.
8. **`--shape` with no `--header` shuffles a .npy header** among the cells, if the sizes happen to agree.
9. **`plan FILE` may preview a plan that `run` won't use.** On a job that was begun with `--scratch 64K`,
   `plan` with the default limits says 1 batch. `run` with those same limits goes on with up to 4,230.
10. **Blocks past a file's end hide its holes.** After `fallocate -n` of 64 MiB there, a sparse file grew
    by 60 MiB under `--scratch 4M`.

### Tried, with nothing found
- About 28,000 small jobs against a model, on plain, `--header` and .npy files of both orders. They mixed
  `run`, `resume`, `--accept-changes`, `forget` and new results, with 22,000 kills and I/O errors at
  system calls. Cells were read back after each step, and each refusal had to change nothing.
- Peak memory in 5,500 runs, with tight limits and up to 15,000 axes. It was always 2.7 MiB or more below
  the limit.
- Jobs of up to 1.1 GiB with 28 axes, prime axes or one very short axis. Each beat its preview's time.
- Previews at 64 PiB, odd .npy headers, odd file names, and paths through links and `..`. A name of 240
  bytes or more can't be run, but the file is untouched.

Not tried: real power cuts, a full disk, a user who isn't root, and NumPy itself.
