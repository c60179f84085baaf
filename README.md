# Transpose Without a Copy

Reorders the axes of a huge array inside its own file, in the memory and scratch space that you
allow. It resumes after a kill or a power cut, and can read any cell while the job is unfinished.

Build it with `stet build -o transpose`.

## Using it
The file holds only cells, all of one size, with the last axis varying fastest. `--order` lists the
old axes in their new order, as NumPy's `transpose` does. Here, 365 time steps on a 120 by 181 grid
of doubles become a time series for each location:

    head -c $((365 * 120 * 181 * 8)) /dev/urandom > results.bin
    job="--shape 365,120,181 --cell 8 --order 1,2,0 --memory 16M --scratch 4M"

    ./transpose plan $job                          # preview the passes and their cost
    ./transpose run results.bin $job --batches 5   # start, and stop early as a kill would
    ./transpose status results.bin
    ./transpose get results.bin 200,7,42           # a cell in hex, by its original index
    ./transpose resume results.bin                 # or give the run command again
    ./transpose get results.bin 200,7,42           # the same bytes
    ./transpose forget results.bin                 # remove the finished job's journal

- `--memory` (256M by default) covers the whole process. `--scratch` (128M) covers the journal,
  `results.bin.transpose`. Look at the preview first: tight limits can make a job far slower, and
  a job keeps the plan that it started with.
- **Until the job is finished, keep the journal with the file,** and read the file only with `get`.
  The cells are in neither order, and some may be in the journal.
- A finished job's journal shrinks to 12 KiB. It stays until you `forget` it, so that repeating the
  command can't reorder the file twice.
- `get` and `status` work while a run is going. To use `get` before a job has started, add `--shape`
  and `--cell`.
- The exit code is 1 for an I/O error, 2 for a wrong argument, 3 if no plan fits, and 4 if the state
  of the file or its journal rules the command out.

## If the file is changed
`run` and `resume` read the array once before they write anything, and the preview counts that. If
even one cell that the job needs isn't as the job left it, they refuse with exit code 4. It's fine to
touch the file, or to copy it elsewhere with its journal.

- If there are new results in a finished job's file, `forget` that job and run again.
- If you put a backup in an unfinished job's place, delete the journal and run again.
- If a stray write hit your only copy, `resume FILE --accept-changes` takes an unfinished job's cells
  as they now are, and later commands don't need the flag. It repairs nothing, it excuses no wrong
  size or damaged journal, and it makes no difference to a finished job.

These are the limits of the check:
- `get` and `status` only go by the file's size and a few dozen sampled cells, so that they're quick.
  On a changed file that agrees on those, they may print changed cells or say "finished".
- A job that was begun by the first version, whose journal has no digest, is only checked that way by
  any command. That version can't read a journal once this one has written to it.
- A run doesn't notice a write that another program makes while it's going. If that changed a cell in
  the file, the next `run` or `resume` refuses it, even once the job is finished.

## How it works
The planner tries tiles of many shapes, and takes the cheapest that fits. **Page moves** around
permutation cycles bring each tile's cells together, a **shuffle** reorders each tile in memory, and
more page moves take the tiles apart in the new order. An axis that doesn't divide into tiles, such
as a prime one, is padded first and trimmed afterward, with the overflow kept in the journal. A pass
that would move nothing is left out.

Each batch of a pass goes to the journal before it overwrites anything, so a pass writes the data
twice. A few numbers record the progress, and any cell's place is worked out from them. Beside them
is a digest of the cells that the job still needs, which each batch updates from the bytes in hand.

## What's proved, and what's tested
Proved:
- The memory and the journal that a plan counts on are within your limits, and every batch fits the
  room that's set aside for it. That the process really stays within them is only tested.
- If the planner finds no plan, `run` opens no file.
- The moves chosen for a batch fill exactly the pages that they empty. Trimming takes each padded
  position back to where it was, and padding never takes one toward the start. Copying the bytes to
  match is only tested.
- A batch is written to the journal and synced before a record names it. The array is synced before
  the batch is marked as done, and before changes are accepted.
- Unless you accept changes, `run` and `resume` write nothing to a job that was begun earlier, and
  don't succeed, until the digest that they work out matches the journal's, if it has one. That the
  digest covers the right bytes, and shows a change to them, is only tested.

Checked on every call: a batch is only written to its place while the record names one as pending.

Only tested:
- Each cell ends up in the right place and reads back at every stage. This is compared with a plain
  model, on generated shapes, tiles and limits.
- Resuming works after a power cut or a failure at each write and sync of a job, on a simulated disk,
  and after random kills of the built program. slow/large.sh does that on files of up to 4.3 GiB.
- After a stop of any kind, a changed cell is refused or does no harm, and an unchanged file goes on.
  Accepted cells stay as they were found. A job that the first version began still finishes.
- Runs and readers that overlap, the preview's bounds, and each refusal.

A damaged description, record or pending batch is found by its checksum, and a changed cell by the
digest, which is a 64-bit CRC. It catches accidents, but someone could forge a match.
