# Notes

## Rules that must always hold
1. Whenever I read a cell, before, during or after the job, I get the bytes that it began with, or
   those that I accepted. However many programs read, the job finishes.
2. However the job is stopped, even while it writes a header or is being forgotten, I can resume it
   until it's dropped, and the file ends up exactly in the order I asked for. No kill or power cut
   makes my own file look changed.
3. The job never uses more memory or scratch space than I allowed, or more reads, writes and syncs
   than its preview said. My file never changes size. README.md gives an exception for hidden holes.
4. If no plan fits, or the job or a `forget` is refused for any other reason, my file, its header and
   every journal are untouched.
5. Running a command twice, or two at once, never reorders my file twice.
6. No command replaces another job's journal, or removes a running job's. README.md gives the two
   exceptions.
7. A journal whose bookkeeping is damaged, or that's beside the wrong file, is reported and not
   acted on, unless I accept that file's cells. The exception is a batch, or a part of a .npy
   header, that was being written when the job stopped. It's written again over whatever is there,
   since rule 2 matters more. And `forget` drops a job whatever its file holds by now, unless rule 9
   stops it.
8. Unless I accept changes, `run` and `resume` say "finished" only when the file holds exactly my
   cells in the order I asked for. A cell that another program changes before the run's last read of
   it is reported, or does no harm. A write to a place that this read has passed counts as one after
   the job. The same goes for a .npy header. The exception is a job with no tally, whose changes were
   accepted or that an earlier version began. It has only its digest, so two writes in one run that
   flip the same bits at the same place can hide each other.
9. At any moment, even after a kill or a power cut, my .npy file is the original array, or the
   reordered one, or can't be loaded. It begins with `MOVING` from before any cell moves until every
   cell and the rest of the header are in place, and only then is its job finished. Nor does `forget`
   make half-moved cells loadable, unless I accepted them.
10. The bytes that `--header` passes over are never written or compared.
11. Once `forget` has dropped a job that hadn't moved anything, every command treats my file as if
    that job had never been started. New results that I put in it stay as I wrote them.

## Other rules
### Plans and limits
- "Any kill" includes a power cut, so every step is synced. That assumes a disk that honors a sync,
  and that doesn't harm the bytes next to a write that it tears.
- An axis has a length of at least 1, and an array has at most 64 PiB. The units in a size are powers
  of 1,024.
- A plan fits whenever there's room for two cells in the journal and four in memory, beyond the fixed
  12 KiB and about 4 MiB. Otherwise the refusal names the least limits that would do.
- The limits and the preview cover a header's handling. The memory limit doesn't cover the system's
  file cache. The journal is the only file that's made, and a finished job's shrinks to 12 KiB.
- A preview is for a new job that runs with no stops, and its bounds are rounded up. Each resume checks
  the array again, with its padding, and may write one batch again. The time is an estimate for a disk
  of 500 MB/s, with 0.1 ms for a request and 2 ms for a sync. The checks have no say in which plan is
  chosen.
- Holes count whenever a job that has cells to move starts or goes on, even with `--batches 0`. `resume`
  goes by the job's first `--scratch`, and `run` by its own. They're the file's whole size, with any
  header, less the blocks that it takes, and a refusal gives them in bytes. Blocks that are shared with
  a snapshot or a clone can't be seen. The plan may take nearly all of `--scratch`, so a file can be
  refused for holes that a smaller plan would have left room for.

### Options
- `--header` needs `--shape` and `--cell`, even if it's 0. `plan` takes either those or a file.
- Given none of the three, `run`, `get` and `plan FILE` take them from the file's job, even a finished
  one, or else from its .npy header. Given those that a .npy job has, `run` and `get` use that job.
- With no job, a `--header` above 0 is refused on a file that begins as .npy or with `MOVING`.
- `run` on a job that has been started is refused if the shape, cell, header size or order differs, or
  if the job is unfinished and its plan is above the new limits.

### Commands at once
- While a job is running, another `run`, `resume` or `forget` is refused at once, whichever file has its
  name by then. A job that isn't running is known only by its name.
- A `get` or a `status` holds up the run while it reads, even if it's suspended. A new one lets a
  waiting run go first. After a second it reads anyway, without holding that up, and reads again if the
  run moves on meanwhile. An earlier version's readers don't give way.
- A `get` is refused if its job is forgotten while it reads. With no job, it's refused if the file's
  size or time changes, even by an edit to its header. So it could only miss a job that came and went
  within one tick of that time.

### Changed files
- A job's cells are those that its first read found, so a write to a place that this read hasn't
  reached counts as one before the job. A job with no passes has no other read. Touching the file
  stops nothing, even during a run, and nor does copying a stopped job's file with its journal.
- `run` and `resume` refuse a changed file before they write anything. Once a run has made a journal or
  written a cell, a change that it finds is an error (exit code 1), it prints no status, and the next
  is refused. That includes a new size, another file that has taken the array's name by the end, and a
  read of the file or the journal that comes up short.
- A change to a cell that overflows into the journal, or to padding that's still to be moved, is refused
  or accepted like one in the file. If the journal's cells are changed during a run, that run stops
  with an I/O error before it finishes. To be sure of that, a job whose padding was changed and
  accepted reads what's left of it once more.
- Once changes are accepted, later commands don't need the flag. It excuses no wrong size or damaged
  journal, and makes no difference to a finished job. A change to the bytes that an interrupted batch
  overwrites is lost even so.
- A job that the first version began has no digest, so it's checked by samples to its end, even after
  `--accept-changes`. No earlier version can read a journal once this one has written to it.
- The checksums have 64 bits. They catch accidents, but someone could forge a match.

### .npy files
- The version is 1.0, 2.0 or 3.0. `descr` is one of the kinds b, i, u, f, c, m, M, S, V and U with its
  size, as in `<f8` or `<M8[ns]`. There's at least one axis, none is empty, and the cells fill the rest
  of the file exactly. Any other file is refused with the reason.
- A header takes at most 64 KiB. Its size counts every byte before the cells, there and in the preview.
  A key that's repeated or unknown makes it malformed, but a missing final newline doesn't.
- Axes and indexes follow the header's `shape`, even if `fortran_order` is True. So order 0,1,2 converts
  such a file.
- The finished header keeps its `descr`, version and length. It's laid out as NumPy does it, or with no
  spaces if only that fits, and ends in a newline. If even that can't fit, `run` and `plan` refuse the
  file, and `get` still reads it.
- Writing a header isn't a batch, so `--batches 0` leaves a file with cells to move marked `MOVING`.
- A job's header is checked like its cells, and by `get` and `status` too. A run reads both back before
  it takes `MOVING` off. If it finds a change, the job stays unfinished, so that this can be accepted.
- `--accept-changes` gives an unfinished job's header its old `shape` and `fortran_order` again, behind
  `MOVING`, before any more cells move. It's laid out like a finished header, and stays so if the job is
  then dropped.
- If a file begins with `MOVING` and has no job, every command but `forget` says that its journal is
  missing, unless it's given a shape and no header.

### Forgetting
- `forget` refuses a damaged journal, and an unfinished job that has begun to write a batch, even if it
  only wrote to the journal. A .npy job with no cell to move is refused once it has begun to write its
  header's `shape`. The refusal says to resume the job, or to delete the journal if the file holds new
  results. If no batch is done, it says that writing had begun.
- It reads a marked file once, and takes `MOVING` off and syncs it only if its size and every cell are as
  the job found or accepted them. If the header alone was edited, it leaves the edit. Otherwise it
  refuses, and `resume --accept-changes --batches 0` keeps cells that were changed on purpose.
- It checks the cells before it mends a mark that a stop has torn, too. If they changed, it drops the job
  and leaves the file as it is. It never looks at a finished job's file, or at one that isn't .npy.
- If it's stopped, it may leave a .npy file with its job and without its mark. The next `forget` drops
  that job, or the next `run` or `resume` marks the file again.

### Names
- The journal has its array's permissions, or is private if this user can't give it that group. It's
  made as FILE.transpose-draft, and the next `run` or `forget` removes one that a kill left. While a run
  whose file has lost the name is still writing one, `run` is refused and `forget` leaves it.
- If the journal is a symbolic link that leads nowhere, every command on the file is refused. `forget`
  removes only the link.
- If a file has no job, `run`, `get` and `plan FILE` first look in its folder for an unfinished job's
  journal whose file is missing and had the same size, with any header. They refuse the file if there is
  one, and name the first by the bytes of its name. Anything at all that has a job's file name counts as
  its file, even a broken link. They pass over a folder or a journal that they can't read. That look
  isn't in the preview.
- A name stops leading to its file if that's renamed or replaced, or if a folder or a link on the way
  is. If that happens before `run`, `resume` or `forget` has made or opened the journal, it exits with 1
  and leaves the file untouched, with no new journal. `get`, `status` and `plan FILE` are refused. If no
  file has the name, every command exits with 1.
- After that, a run keeps to the file and the journal that it has open, and the journal keeps its old
  name. A run that's killed just as its name changes may leave a journal that has moved nothing, or a
  draft.
