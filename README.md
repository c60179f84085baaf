# Transpose Without a Copy

Reorders the axes of a huge array inside its own file, in the memory and scratch space that you
allow. It resumes after a kill or a power cut, and can read any cell while the job is unfinished.
It's for Linux and a local disk.

Build it with `stet build -o transpose`.

## Using it
A plain file holds only cells, all of one size, with the last axis varying fastest. `--order` lists
the old axes in their new order, as NumPy's `transpose` does. Here, 365 time steps on a 120 by 181 grid
of doubles become a time series for each location:

    head -c $((365 * 120 * 181 * 8)) /dev/urandom > results.bin
    job="--shape 365,120,181 --cell 8 --order 1,2,0 --memory 16M --scratch 4M"

    ./transpose plan $job                          # preview the passes and their cost
    ./transpose run results.bin $job --batches 5   # start, and stop early as a kill would
    ./transpose status results.bin
    ./transpose get results.bin 200,7,42           # a cell in hex, by its original index
    ./transpose resume results.bin                 # or give the run command again
    ./transpose get results.bin 200,7,42           # the same bytes
    ./transpose forget results.bin                 # remove the finished job's journal

- `--memory` (256M by default) covers the whole process. `--scratch` (128M) covers the journal,
  `results.bin.transpose`. Look at the preview first: tight limits can make a job far slower, and
  a job keeps the plan that it started with. It can be dropped only until it moves something.
- **Until the job is finished, keep the journal with the file,** and read the file only with `get`.
  The cells are in neither order, and some may be in the journal. If you rename one, rename both.
- `run` and `get` refuse a file that has no job if its folder holds the journal of an unfinished job
  on a file of the same size, and nothing has that job's file name. Rename that journal to match its
  file, or delete it if the file is gone for good. **That's all that they can see.** If the file was
  moved to another folder, something else took its old name, or the journal or the folder can't be
  read, `run` starts a new job on the half-moved cells. A .npy file is safe from that (see below).
- A finished job's journal shrinks to 12 KiB. It stays until you `forget` it, so that repeating the
  command can't reorder the file twice.
- `get` and `status` work while a run is going. At each step the run waits for the reads that are under
  way, and new ones wait for it, so any number of readers only slow it down.
- To use `get` on a plain file before its job has started, add `--shape` and `--cell`. Once it has, `run`
  and `plan FILE` can do without them too.
- The exit code is 1 for an I/O error, or a file or a name that changed during a run, 2 for a wrong
  argument, 3 if no plan fits, and 4 if the state of the file or its journal rules the command out.

## Dropping a job
If the order or a limit was wrong, `forget` also drops an unfinished job that **hasn't moved anything
yet**, such as one that was started with `--batches 0`:

    ./transpose run results.bin $job --batches 0   # its status says "0 done"
    ./transpose forget results.bin                 # now any other job can be started

The journal goes, and the file is as it was before the job. Any new results that you've put in the
file stay as you wrote them. If `forget` is stopped, give it again.

A .npy file loses its `MOVING`, but only if its size and every cell are as the job found or accepted
them. For that alone, `forget` reads the array once. If they aren't, the cells may be half moved, so it
refuses with exit code 4 and says that the file changed. To keep cells that you changed on purpose:

    ./transpose resume results.npy --accept-changes --batches 0
    ./transpose forget results.npy

It also refuses with exit code 4, and changes nothing, if the job is running, its journal is damaged or
it has moved something. If it has, there are two ways on:

- If the file still holds the job's cells, `resume` the job, and `forget` it once it's finished.
- **If the file holds new results, delete the journal. Resuming could overwrite them.**

These are the limits:
- A job has moved something as soon as it begins to write its first batch. **If it stopped in that
  batch, it can't be dropped, though its status still says "0 done".** The refusal then says that
  writing had begun. A .npy job with no cell to move can be dropped until it begins to write its
  header's `shape`.
- A change of size can't be accepted. Put the file's size back, or write it afresh without `MOVING`.
- After `--accept-changes`, a .npy header says what it did before the job, but is laid out afresh.

## Files with a header
`--header SIZE`, with `--shape` and `--cell`, says that the cells follow that many bytes. Those are
never written or compared, so you can edit them at any time, as long as their size stays the same.

A **.npy file** needs none of the three. After `np.save("results.npy", np.zeros((365, 120, 181)))`:

    job="--order 1,2,0 --memory 16M --scratch 4M"

    ./transpose plan results.npy $job              # preview, and change nothing
    ./transpose run results.npy $job --batches 5   # it now begins with MOVING
    ./transpose get results.npy 200,7,42
    ./transpose resume results.npy                 # its shape is now (120, 181, 365)
    ./transpose forget results.npy

- Axes and indexes follow the header's `shape`, even if `fortran_order` is True. The result has the
  new `shape` and `fortran_order` False, so order 0,1,2 converts such a file. The header keeps its
  `descr`, version and length.
- While cells are moving, the file begins with `MOVING`, so NumPy won't load it. Even after a kill or
  a power cut, it's the original array, or the reordered one, or can't be loaded.
- If such a file is parted from its journal, every command but `forget` says that the journal is
  missing, wherever the file is. Put the journal beside it again. **Don't give it a `--shape` with no
  `--header`,** which takes every byte of any file for a cell.

These are the limits. Any other file is refused with exit code 4 and the reason, and is untouched.
- The version is 1.0, 2.0 or 3.0, and the whole header takes at most 64 KiB.
- `descr` is one of the kinds b, i, u, f, c, m, M, S, V and U with its size, as in `<f8` or
  `<M8[ns]`. So there are no objects or named fields.
- There's at least one axis, none is empty, and the cells fill the rest of the file exactly.
- The new header fits in the old one's length. It always does unless the old one has almost no
  spaces, and NumPy writes none like that.

`--memory`, `--scratch` and the preview cover the header's handling.

## If the file has holes
Moving cells into a sparse file's holes takes more of the disk. So they count against `--scratch`,
with the journal, when a job starts and whenever it goes on, unless it has nothing to move. `resume`
goes by the job's first `--scratch`, and `run` by its own. A refusal gives the holes' size in bytes.
Either `run` with a larger `--scratch`, or fill them while no run is going. This changes no cell:

    dd if=results.bin of=results.bin bs=1M conv=notrunc,fsync

A disk that compresses files looks the same, and there only a larger `--scratch` helps.

## If the file is changed
`run` and `resume` read the array once before they write anything. If even one cell that the job needs
isn't as the job left it, they refuse with exit code 4. The one that writes the job's last batch reads
the array again afterward. If its size or a cell is wrong then, it says that the file changed, prints
no status and exits with 1, and the next is refused. The preview counts both reads. It's fine to touch
the file, even during a run, or to copy it elsewhere with its journal.

A .npy job's header is checked like its cells, and by `get` and `status` too. A run reads both back
before it takes `MOVING` off, so a change that it finds then leaves the job unfinished.

- If there are new results in a finished job's file, `forget` that job and run again.
- If you put a backup in an unfinished job's place, delete the journal and run again. `forget` does
  that if the job hasn't moved anything.
- If a stray write hit your only copy, `resume FILE --accept-changes` takes an unfinished job's cells
  as they now are, and later commands don't need the flag. It repairs nothing, it excuses no wrong
  size or damaged journal, and it makes no difference to a finished job. A .npy header is the
  exception: it's written afresh from the job.

These are the limits of the checks:
- `get` and `status` only go by the file's size and a few dozen sampled cells, so that they're quick.
  On a changed file that agrees on those, they may print changed cells or say "finished".
- A job that was begun by the first version, whose journal has no digest, is only checked that way by
  any command. No earlier version can read a journal once this one has written to it.
- A job that any earlier version began, or whose changes were accepted, has no tally (see below). It
  can miss two writes in one run that flip the same bits at the same place.
- If a job stopped while it was writing a batch, that batch is written again over whatever is in its
  place, and a small array may be all one batch. So before you put new results in an unfinished job's
  file, delete its journal. The same goes for the part of a .npy header that was being written.
- A write to a place that the last read has passed counts as one after the job. That run says
  "finished", and it's the next `run` or `resume` that refuses the file.

## If a name changes
A name stops leading to its file if that's renamed or replaced, or if a folder or a link on the way is.
If that happens before the journal exists, the run says so and exits with 1. It leaves the file
untouched, and no journal. Once a job is running, it keeps to the file and the journal that it has open.
`run`, `resume` and `forget` refuse it with exit code 4, whichever file has its name.

These limits remain:
- A journal doesn't follow its file. If you rename only the file once the journal exists, the run goes
  on, and its journal keeps the old name. Rename that too, or a later `run` may reorder the file twice.
- A job that isn't running is known only by its name. `forget` drops it by the rules above, whichever
  file has that name by then.
- `forget` checks that the journal is still the one that it read, and removes it with its next system
  call. Another journal that's moved to that very name in between would be removed.
- A run that's killed just as its name changes may leave a journal that has moved nothing, or a draft.
- An earlier version's run doesn't lock its journal, so it's only safe while its file keeps its name.
- A journal has both an `flock` and locks on single bytes, which have to be independent, as on Linux's
  local disks. On macOS they aren't, so a run would wait forever. A network disk may merge them too.

## How it works
The planner tries tiles of many shapes, and takes the cheapest that fits. **Page moves** around
permutation cycles bring each tile's cells together, a **shuffle** reorders each tile in memory, and
more page moves take the tiles apart in the new order. An axis that doesn't divide into tiles, such
as a prime one, is padded first and trimmed afterward, with the overflow kept in the journal. A pass
that would move nothing is left out.

Each batch of a pass goes to the journal before it overwrites anything, so a pass writes the data
twice. A few numbers record the progress, and any cell's place is worked out from them. A `get` looks
for all its cells together, so it goes round each cycle once at most. Beside those numbers is a digest
of the cells that the job still needs, which each batch updates from the bytes in hand.
There's also a tally, which hashes each original cell with the place where it belongs. The finished
file has to match both.

A .npy header is changed in three synced writes: `MOVING` before the first batch, the new shape once
the cells have been read back, and then the magic string. The journal names each before it's made.
To drop such a job, `forget` records that the mark is still to be written, puts the magic string
back, and only then removes the journal.

## What's proved, and what's tested
Proved, for every shape, order and limit. No proof covers a crash, or says that a run won't panic.
The proofs take three things on trust, which are only tested: that your options and any .npy header
are read correctly, that the journal gives back what was saved in it, and that it belongs to this file.
- **Every cell ends up in its place.** A plan's passes take each cell to where NumPy's `transpose`
  puts it. Each batch carries every cell from where it's looked for before that batch to where it's
  looked for afterward, and overwrites no other. In memory, every byte of a cell is copied to match.
  Moving the bytes between the disk and memory is only tested. So is where a file in Fortran's order
  has its cells to begin with.
- **The limits.** The memory and the journal that a plan counts on are within your limits. The two
  batch buffers and a fixed allowance add up to that memory, and every batch fits them. That all
  else fits the allowance is only tested.
- **The sizes.** A run never resizes the array or writes past its end, and no batch reaches past the
  overflow that's kept in the journal. No write or resize takes the journal past its stated size,
  though for its cells and records that rests on a check at each write.
- **Headers.** No batch is written over a header, and one that isn't .npy is never written at all.
  That it's never compared is only tested.
- **The mark on a .npy file.** No cell moves until `MOVING` has been written and synced, though that
  rests on a check at each batch. A run only takes it off once every cell is in order, any that the
  run moved have been checked, and the rest of the header has been written and synced. The job is only
  finished once the magic string is synced too. What the new header says is only tested.
- **Dropping a job.** `forget` refuses an unfinished job if its journal shows a batch done or begun.
  It writes only to the journal and the job's .npy header, and only if it takes the mark for the job's
  own. Then the mark is off, and synced, before the journal goes. Unless the file begins as .npy
  already, it's only written once its size, and a read of the array, have matched the job's size,
  digest and any tally. That any other file with `MOVING` is refused, and that the header says what it
  did before the job, is only tested.
- **A refusal changes nothing.** A command that's refused, finds no plan or has a wrong argument has
  written, resized, created, renamed and removed nothing, and nor has `plan`, `status` or `get`. If
  there's no plan for the shape that it's given, `run` opens no file.
- **What's checked first.** No cell is written if the file is a link or has the wrong size, or until
  an interrupted batch has been checked. `run` doesn't go on with a job for another shape, cell, header
  size or order, or one that's above its limits. Nor does a job with cells to move start or go on
  unless the file's holes, going by the blocks that it takes, fit the scratch limit. Telling that a
  journal is damaged, and comparing the order for a file in Fortran's order, is only tested.
- **One run at a time.** A command holds the file's lock whenever it changes the file or the journal,
  and reads the journal that it acts on under that lock. A job only starts if no journal was there
  before its first read, and its own gets its name by a rename that replaces nothing. Nothing is written
  there until the open file's permissions have been copied to it. Apart from a run that's making one,
  only `forget` removes a journal, if the job that it read is finished or has moved nothing. That the
  locks keep others out, that readers see no half-moved cell, and what happens when a name changes, is
  only tested.
- **The order of syncs.** A batch is written to the journal and synced before a record names it. The
  array is synced before the batch is marked as done, and before changes are accepted.
- **The check for changes.** For a job that has a digest:
  - `run` and `resume` only go on with it if the digest matches, or you accept changes. They work it
    out from every place that the job still needs, and no other. A batch only reads such places,
    and overwrites none that it hasn't read.
  - The run that writes the last batch only succeeds if the size, the digest and any tally are right
    after its last write of a cell.

  That the saved digest keeps up with the cells, and that it and the tally show a change to them, is
  only tested.
- **What `get` prints.** It prints a line of hex for each index, as long as a whole cell. That those
  are the cell's own bytes is only tested.
- **The preview.** No pass takes more batches, or moves more cells, than the preview allows for, and
  saving and applying a batch takes at most seven syncs. The totals, with the journal's records and
  the checks, are only tested. A preview is for a new job: one that has begun keeps its first plan.

The claims are in the modules that they're about, and those for the whole program are in
src/main.stet. src/layout.stet, src/passes_spec.stet and src/plan_spec.stet define their terms, and
src/proofs/ has the lemmas.

Checked on every call: a batch is only written to its place while the record names one as pending,
and says that any .npy header has its mark. A write to a header stays inside a .npy one.

Only tested:
- Each cell reads back from the files at every stage, and ends up in the right place there. This is
  compared with a plain model, on generated shapes, tiles and limits.
- Resuming works after a power cut or a failure at each write and sync of a job, on a simulated disk,
  and after random kills of the built program, whose memory and journal are watched throughout.
- The built program's reads, writes and syncs are within its printed preview. test/costs.py counts
  them with strace, and is skipped without it.
- slow/large.sh tries the kills and the costs on files of up to 4.3 GiB.
- After a stop of any kind, a changed cell is refused or does no harm, and an unchanged file goes on.
  Accepted cells stay as they were found. A job that an earlier version began still finishes.
- Within the limits above, writes to the file or to the journal's cells during a run are reported or
  do no harm, and a `touch` stops nothing.
- Reading and writing .npy headers, against ones that the tests spell out. NumPy itself isn't run.
  After a power cut or a failure at each write and sync, the file is whole or can't be loaded, and a
  change to its header is refused or does no harm.
- A dropped job leaves the original file, or the new results that were put there. After a power cut
  or a failure at each write and sync of a `forget`, the job is gone, or can be dropped or finished.
  test/costs.py also holds `forget` to a few blocks, and one read of a marked file.
- A `get` of 10,000 cells takes under five seconds in a job with millions of pages, and a job
  finishes beside loops of readers, which all get their own cells (test/readers.py).
- A name that changes before any file operation of a `run`, a `resume`, a `forget` or a `get` does no
  harm to either file's job, within the limits above.
- Finding the journal that a renamed file left behind.
- Runs, readers and `forget` that overlap, each refusal's message, and that a fair request isn't
  refused.

A damaged description, record or pending batch is found by its checksum, and a changed cell by the
digest, which is a 64-bit CRC, or the 64-bit tally. They catch accidents, but someone could forge a match.
