# Reviews

The four bugs below, and the first review's gaps 1 and 2, have since been fixed.

## 2027-01-07, at d473c19
Two bugs, both seen in the built program.

### Bugs, worst first
**1. A run that's starting destroys another job's journal, and leaves that job's file half moved for
good.** It takes new results that arrive under the file's name during a run's first read. That read
took about half a minute on a 37 GiB file. With two .npy files of shape (8760, 181, 240) and `<f8`:

    ./transpose run a --order 1,2,0 --scratch 16M &
    sleep 0.1; mv a old; mv new a        # there's no journal yet to rename with it
    sleep 0.3; ./transpose run a --order 1,2,0 --scratch 16M

- Right: either run may be refused or stop with an error, but a file whose cells have begun to move
  keeps its journal, and can be read and resumed (SPEC.md, and rules 1 and 2 in NOTES.md).
- Seen, 3 times in 3, with no kill: the second run finishes. The first exits with 1 and
  "a.transpose: no such file or folder". `old` begins with `MOVING`, is half moved, and has no journal.

The loss can also fall on the new file, with no file moved aside. Start the first run on a plain file
of that shape, and after 0.1 s `mv new a`, where `new` has 3001 x 2999 distinct cells of 8 bytes. Give
`run a --shape 3001,2999 --cell 8 --order 1,0 --scratch 4M --batches 5`, which exits with 0. The first
run then exits with 1, and from then on `resume a` is refused, even with `--accept-changes`. 2,999 of
the new cells are no longer in the file, and the journal that held them is gone.

Likewise, `forget` drops a job that's running. Give `run a --batches 0` on the .npy file, start
`resume a`, do the two `mv`s after 0.1 s, and `forget a`. It should exit with 4, as it does without the
`mv`s. It exits with 0, the `resume` fails, and `old` is left with `MOVING` and no journal.

**2. `get` takes minutes to read one location's time series, and the run waits all that time.** With
the default limits, on a 37 GiB file that `fallocate -l 40000000000 a` made:

    ./transpose run a --shape 10000,1000,1000 --cell 4 --order 1,2,0 --batches 1
    ./transpose get a $(seq -f %g,207,42 0 9999)

- Right: seconds at most. Reading by location while the job is unfinished is SPEC.md's own case, and
  the same `get` took 0.02 s before the job. The preview doesn't warn of it.
- Seen: 199 s, or 20 ms a cell. It depends on the shape: 8760,721,720 with 8-byte cells took 2 ms a cell.
- On a file of 5,000,000 bytes: give `run a --shape 10000,500 --cell 1 --order 1,0 --scratch 12290
  --batches 1`, and then `get a $(seq -f %g,103 0 999)`. A `resume a --batches 1` beside it waited 20 s,
  and printed Stet's own advice to "end the run that has it".

### Known gaps that could hurt, for the owner to decide
README.md or NOTES.md names most of each. All were reproduced, on 365 x 120 x 181 doubles unless stated.
1. **Following "Dropping a job" can destroy new results.** Ctrl-C a plain file's job in its first batch,
   which here was 0.13 s after the start. The status says "0 done". Write new results into the file.
   `forget` refuses, and that section says to `resume`. That replaces every new cell with the old
   results, and says "finished". The warning is in another section.
2. **`forget` can make a half-moved .npy file loadable.** Put such a file beside a "0 done" journal for
   the same header. `status` refuses it as changed, but `forget` exits with 0 and takes `MOVING` off,
   with a third of the cells out of place. README.md warns of another job's file. It also happens
   with an older copy of the job's own journal, as from a backup.
3. **A half-moved plain file that's moved to another folder is scrambled.** `run` there says "finished",
   with a third of the cells wrong.
4. **`--batches 0` and `forget` don't always give the file back.** On a Fortran .npy file of shape
   (2, 3, 4), `--order 2,1,0 --batches 0` finishes the job. `forget` exits with 0 and leaves the shape
   (4, 3, 2), so the next `--order` means other axes. "Dropping a job" doesn't mention that.
5. **`forget` can leave its own mark on.** After `--batches 0`, append a time step and update the
   header's `shape` behind `MOVING`. `forget` exits with 0 and says nothing. The file still begins with
   `MOVING`, and `run` now says that its journal is missing, against rule 12.
6. **A copy shares a journal that's a symbolic link.** After `cp -a` of the folder, finishing one copy
   leaves the other half moved and refused. `forget` and `run`, as README.md advises for a finished job,
   then scramble it if it's a plain file, and say "finished".
7. **`get` can print another cell's bytes,** with exit code 0, once a finished job's file holds new
   results that are mostly the same, such as zeros.
8. **`--shape` with no `--header` shuffles a .npy header** among the cells, if the sizes happen to agree.
9. **`plan FILE` may preview a plan that `run` won't use.** On a job that was begun with `--scratch 64K`,
   `plan` with the default limits says 1 batch. `run` with those same limits goes on with up to 4,230.
10. **Blocks past a file's end hide its holes.** After `fallocate -n` of 64 MiB there, a sparse file grew
    by 60 MiB under `--scratch 4M`.

### Tried, with nothing found
- About 28,000 small jobs against a model, on plain, `--header` and .npy files of both orders. They mixed
  `run`, `resume`, `--accept-changes`, `forget` and new results, with 22,000 kills and I/O errors at
  system calls. Cells were read back after each step, and each refusal had to change nothing.
- Peak memory in 5,500 runs, with tight limits and up to 15,000 axes. It was always 2.7 MiB or more below
  the limit.
- Jobs of up to 1.1 GiB with 28 axes, prime axes or one very short axis. Each beat its preview's time.
- Previews at 64 PiB, odd .npy headers, odd file names, and paths through links and `..`. A name of 240
  bytes or more can't be run, but the file is untouched.

Not tried: real power cuts, a full disk, a user who isn't root, and NumPy itself.

## 2027-01-07, at 5116613
The code is the same as in the review above, so what that found still stands. Two more bugs, both seen
in the built program. The commands use a plain file of 2.8 GiB with distinct cells, and

    job="--shape 8760,181,240 --cell 8 --order 1,2,0"

### Bugs, worst first
**1. If the path stops leading to the file during a run's first read, the journal is made in the wrong
place.** That can lose cells, scramble the file, or show its cells to other users. It's the same window
as bug 1 above, but it takes only one command, and no file has to be replaced or even renamed. Here
`latest` is a symbolic link to the folder `run1`, and is pointed at the next simulation's:

    ./transpose run latest/a $job --batches 5 &
    sleep 0.1; ln -sfn run2 latest; wait
    ./transpose run run1/a $job

- Right: the first run stops before any cell moves, or its journal is beside `run1/a`. Either way, the
  second leaves that file in the new order (rules 2, 6 and 8 in NOTES.md).
- Seen, with `run2` empty: the first run says "5 done" and gives no warning, but its journal is
  `run2/a.transpose`. `status run1/a` says that there's no job. The second run says "finished", with
  79,270,760 of the 380,534,400 cells wrong.
- Seen, with no `--batches`, where `run2/a` already had a stopped job of its own (`--shape 3001,2999
  --cell 8 --order 1,0 --scratch 4M --batches 5`): the first run replaces that job's journal, and exits
  with 1. `resume run2/a` is refused, even with `--accept-changes`, and 2,999 of its cells are gone.

A plain rename in that window also exposes a private file. With a umask of 022:

    chmod 600 a; ./transpose run a $job --batches 5 &
    sleep 0.1; mv a b; wait              # there's no journal yet to rename with it

- Right: any journal has mode 600, since "the journal has the array's permissions" (NOTES.md).
- Seen: exit code 0, and `a.transpose` has mode 644 and holds a batch of `b`'s cells, about 120 MiB.
- With no `--batches`, on a 60 MiB file, that run exited with 0 and left its finished journal under the
  old name. The same command on `b` then reordered it a second time, and said "finished" (3 times in 3).

**2. Two programs that keep reading cells stop the job for as long as they go on.** No one `get` has to
be slow, so this isn't bug 2 above. With the default limits:

    ./transpose run a $job --batches 1
    cells=$(seq -f %g,7,42 0 8759)
    for reader in 1 2; do while ./transpose get a $cells; do :; done > /dev/null & sleep 0.3; done
    timeout 300 ./transpose resume a

- Right: the run gets its turns, and finishes. README.md says that `get` works "while a run is going".
  NOTES.md lets a `get` hold up the run "while it reads", which here is about 2 s.
- Seen: not one batch in 300 s, while 282 `get`s began and ended. The run printed only Stet's own advice
  to "end the run that has it". Once the readers were stopped, it finished in 21 s.
- It also happens on README.md's own 60 MiB example, where a `get` of 365 cells takes 5 to 20 ms. On four
  cores, the `resume` took 0.6 s alone, 1 s beside one reader, and 6 to 12 s beside four. Beside eight,
  it did no batch in 300 s.

### Gaps that could hurt, for the owner to decide
1. **Moving a file and its journal to another disk during a run loses cells.** `mv` copies them as they
   change, and then removes the originals. The run exits with 1, and the copy is refused. After
   `--accept-changes`, 1.9 million of its 63 million bytes were wrong. README.md doesn't warn of it, and
   "It's fine to touch the file, even during a run, or to copy it elsewhere" can be read as allowing it.
2. **The default limits can give a plan that's 20 times slower than it need be.** `--shape
   65,257,194,181,33 --cell 2 --order 4,3,2,1,0` (36 GiB) is previewed at 17 hours. With `--scratch 256M`
   it's 41 minutes. Within the default limits, two jobs (orders 3,4,2,0,1 and then 1,0,2,4,3) add up to
   48 minutes. The preview hints at neither. Those are the previews' times, and I didn't run them.
3. **A `get` or `status` that races a `forget` and a new `run` can say that the file "was changed or
   replaced",** though no other program touched it. That was 32 of about 45,000, and none without `forget`.

### Tried, with nothing found
- About 18,000 draws of small jobs that six earlier versions began and handed on, with 6,300 kills.
  This version read their cells, and finished or dropped them.
- 44,000 journals with flipped bits, zeroed blocks, a cut or added end, or blocks from another stage of
  the job. Each `resume` either finished exactly, or was refused and changed nothing.
- 143,000 real commands, four at a time on one file, with signals and pauses. No cell was wrong.
- A batch of 4.5 GiB that was killed and resumed, and cells of 2.1 GiB. Both kept to `--memory`.
- 54,000 previews of likely shapes, a limit on file size, closed standard streams, a full standard output,
  another owner's file, folder names that aren't UTF-8, and renaming both files once the journal exists.

Not tried: real power cuts, a full disk, a user who isn't root, network disks, and NumPy itself.
