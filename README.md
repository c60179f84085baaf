# Transpose Without a Copy

This program reorders the axes of a huge array inside its own file, for when the disk has no room for
a second copy. It keeps to the memory and scratch space that you allow, and resumes after a kill or a
power cut. You can read any cell while the job is unfinished.

It's for Linux and a local disk. Don't use it on macOS or a network disk, where a run may wait forever.

## Reordering a file
Suppose that a simulation wrote 365 time steps on a 120 by 181 grid of doubles, and you want a time
series for each location. This example builds the program, makes such a file and reorders it.

    stet build -o transpose
    head -c $((365 * 120 * 181 * 8)) /dev/urandom > results.bin

    ./transpose plan --shape 365,120,181 --cell 8 --order 1,2,0 --scratch 4M
    ./transpose run results.bin --shape 365,120,181 --cell 8 --order 1,2,0 --scratch 4M --batches 5
    ./transpose status results.bin
    ./transpose get results.bin 200,7,42
    ./transpose resume results.bin
    ./transpose get results.bin 200,7,42
    ./transpose forget results.bin

- `plan` previews the job's cost. Look at it first, since a job keeps the plan that it starts with.
- `run` does the job. Here `--batches 5` stops it early, as a kill would. Leave that out to do it all.
- `status` says how far the job has got, and `get` prints a cell in hex by its original index. Both
  work during a run, and `get` prints the same bytes at every stage. Before there's a job, it needs
  `--shape` and `--cell` too.
- `resume` finishes a job that stopped, and so does giving the `run` command again.
- `forget` removes the job's journal, `results.bin.transpose`. Until then, repeating a command can't
  reorder the file twice.

`--shape` gives the axes' lengths, with the last varying fastest, and `--cell` gives the bytes in one
cell. `--order` lists the old axes in their new order, as NumPy's `transpose` does. `--memory` limits
the whole process, to 256M by default, and `--scratch` limits the journal, to 128M. If the cells follow
a header, give its size with `--header`, and it's left alone.

A **.npy file** needs no `--shape`, `--cell` or `--header`, so `run results.npy --order 1,2,0` is enough.
Its header gets the new shape, with `fortran_order` False. While its cells are moving it begins with
`MOVING`, so that NumPy won't load it.

The exit code is 1 for an I/O error or a change during a run, 2 for a wrong argument, and 3 if no plan
fits. It's 4 if the state of the file or its journal rules the command out.

## Limits
### These can lose data
- **Keep the journal with the file until the job is finished,** and read the file only with `get`. Its
  cells are in neither order, and some may be in the journal. Without its journal, `run` may take a
  plain file for a new one and scramble it. A half-moved .npy file is refused instead.
- **If you rename the file, rename its journal too,** even once the job is finished. Otherwise a later
  `run` may reorder the file twice.
- **Stop the run before you move or copy the file and its journal.** Doing that during a run can lose
  cells.
- **Delete an unfinished job's journal before you put new results or a backup in its file.** Resuming
  could overwrite them, even if the status says "0 done".
- **A copied folder shares a journal that's a symbolic link,** so finishing one copy strands the other.
- **Don't give a .npy file a `--shape` with no `--header`.** That takes every byte for a cell.
- **Let nothing else write to the file during its job.** `run` and `resume` check every cell, but they
  repair nothing. `get` and `status` check only a few dozen, so they may print changed cells or say
  "finished". The checks are weaker if you accepted changes, or an earlier version began the job.
- **Don't move another journal to a name that's being forgotten.** If it arrives in the instant after
  the last check, `forget` removes it.
- **Don't rename or replace a file while an earlier version is running on it.** That version doesn't
  lock its journal, so another command could remove it.

### These can surprise you
- Even the default limits can give a slow plan. Reversing the shape 65,257,194,181,33 with 2-byte cells
  is previewed at 17 hours, and at 41 minutes with `--scratch 256M`.
- `--batches 0` finishes a .npy job that has no cell to move, so `forget` leaves the new shape.
- A sparse file's holes count against `--scratch`, since moving cells fills them. But blocks that are
  reserved past a file's end hide its holes, and then the job can take more than you allowed.
- A file whose name has 240 bytes or more can't be run. Nor can a symbolic link, or a file with several
  hard links.
- A .npy file has to hold cells of a fixed size, with no objects or named fields.

## If something goes wrong
**The order or a limit was wrong.** `forget` drops a job that hasn't begun to write its first batch, and
leaves the file as it was. Any other job has to be finished first.

**The file was changed.** If a finished job's file holds new results, `forget` that job and run again. If
a stray write hit an unfinished job, `resume FILE --accept-changes` takes its cells as they now are.

**The file is sparse.** Give `run` a larger `--scratch`, or fill the holes while no run is going. This
changes no cell, but it won't help on a disk that compresses files.

    dd if=results.bin of=results.bin bs=1M conv=notrunc,fsync

## What's proved, and what's only tested
These are proved for every shape, order and limit. The proofs assume that your options and any .npy
header are read correctly, and that the journal is this file's and gives back what was saved in it. No
proof covers a crash, or says that a run won't panic.

- **Every cell ends up in its place.** A plan takes each cell to where NumPy's `transpose` puts it, and
  no batch loses a cell or overwrites another. Moving the bytes between the disk and memory is only
  tested, and so is where the cells of a file in Fortran's order begin.
- **A plan fits your limits.** Its buffers, a fixed allowance of memory and its journal are within them.
  That everything else fits the allowance is only tested. The file never changes size. That the journal
  keeps to its size rests on a check at each write.
- **A refusal changes nothing.** Nor does a wrong argument or a job that doesn't fit, and `plan`,
  `status` and `get` never write.
- **Writes are synced in a safe order.** A batch is synced to the journal before it's marked as begun,
  and the file is synced before it's marked as done. That a batch is marked as begun before it
  overwrites anything is checked on every call.
- **Headers are protected.** No cell is written over a header, and one that isn't .npy is never written.
  That `MOVING` is on before a cell moves is checked at each batch. A run only takes it off once the
  cells are in order and the rest of the header is synced. What the new header says is only tested.
- **The file is checked for changes.** Unless you accept them, a job only goes on if a checksum of the
  cells that it still needs is right. The run that moves the last cell only succeeds if the result
  matches too. This leaves out jobs that the first version began. That the checksums keep up with the
  cells, and show a change to them, is only tested.
- **`forget` keeps a job that's halfway.** It refuses an unfinished job whose journal shows that a batch
  has begun. It only makes a .npy file loadable once its size and checksums have matched the job's.
- **Runs take turns.** A command holds the file's lock whenever it changes anything, and a new journal
  replaces no other. That the locks keep others out is only tested.
- **`get` prints a whole cell for each index.** That those are the cell's own bytes is only tested.
- **The preview covers each pass.** None takes more batches, or moves more cells, than it allows for.
  The preview's totals are only tested.

The following are only tested.

- Each cell reads back at every stage and ends up in its place in real and simulated files, as compared
  with a plain model.
- A job can be resumed after a power cut or a failure at each write and sync on a simulated disk, and
  after random kills of the built program. A .npy file is whole or can't be loaded after each of them.
- The built program keeps to its memory, its scratch space and its preview, on files of up to 4.3 GiB.
  The test of the preview needs strace, and is skipped without it.
- A changed cell, a damaged journal or a changed name is reported or does no harm, within the limits
  above. A dropped job leaves the original file, or the new results that were put there.
- A job finishes beside many readers, and a `get` of 10,000 cells takes under five seconds.
- A fair request isn't refused, and a job that an earlier version began still finishes.

NumPy itself and real power cuts haven't been tried.

## For programmers
The planner tries tiles of many shapes, and takes the cheapest that fits. Page moves around permutation
cycles bring each tile's cells together, a shuffle reorders each tile in memory, and more page moves
take the tiles apart. An axis that doesn't divide into tiles is padded first and trimmed afterward. Each
batch goes to the journal before it overwrites anything, and any cell's place is worked out from the few
numbers that record the progress.

| To find | Look in |
|-|-|
| The rules in full | NOTES.md |
| The options, and the claims about the whole program | src/main.stet |
| What each command does | src/engine.stet and its parts |
| How a plan is chosen, and what it means | src/planner.stet, src/plan.stet and src/passes.stet |
| How cells are moved and checked | src/store.stet and its parts, and src/array_file.stet |
| The journal's format, locks and name | src/journal.stet and its parts |
| How a .npy header is read and changed | src/npy.stet, src/marking.stet and src/npy_file.stet |
| The claims' terms, and the lemmas | src/layout.stet, src/*_spec.stet and src/proofs/ |
| The tests of each rule | src/tests/ |
| The tests of the built program | test/, and slow/large.sh for the largest files |

Check a change with `stet prove --thorough`, and then `stet test --thorough --scripts`.
