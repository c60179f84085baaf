# Notes

## Rules that must always hold
1. Whenever I read a cell, before, during or after the job, I get the bytes that it began with, or
   those that I accepted. However many programs read, the job finishes.
2. However the job is stopped, even while it writes a header or is being forgotten, I can resume it
   until it's dropped, and the file ends up exactly in the order I asked for. No kill or power cut
   makes my own file look changed.
3. The job never uses more memory or scratch space than I allowed, or more reads, writes and syncs
   than its preview said. My file never changes size.
4. If no plan fits, or the job or a `forget` is refused for any other reason, my file, its header and
   every journal are untouched.
5. Running a command twice, or two at once, never reorders my file twice.
6. No command replaces another job's journal, or removes a running job's. README.md gives the two
   exceptions: a rename in the instant before `forget` removes a journal, and an earlier version's run.
7. A journal whose bookkeeping is damaged, or that's beside the wrong file, is reported and not
   acted on, unless I accept that file's cells. The exception is a batch, or a part of a .npy
   header, that was being written when the job stopped. It's written again over whatever is there,
   since rule 2 matters more. And `forget` drops a job whatever its file holds by now, unless rule 9
   stops it.
8. Unless I accept changes, `run` and `resume` say "finished" only when the file holds exactly my
   cells in the order I asked for. A cell that another program changes before the run's last read of
   it is reported, or does no harm. A write to a place that this read has passed counts as one after
   the job. The same goes for a .npy header. The exception is a job with no tally, whose changes were
   accepted or that an earlier version began. It has only its digest, so two writes in one run that
   flip the same bits at the same place can hide each other.
9. At any moment, even after a kill or a power cut, my .npy file is the original array, or the
   reordered one, or can't be loaded. It begins with `MOVING` from before any cell moves until every
   cell and the rest of the header are in place, and only then is its job finished. Nor does `forget`
   make half-moved cells loadable, unless I accepted them.
10. The bytes that `--header` passes over are never written or compared.
11. Once `forget` has dropped a job that hadn't moved anything, every command treats my file as if
    that job had never been started. New results that I put in it stay as I wrote them.

## Other rules
- "Any kill" includes a power cut, so every step is synced. That assumes a disk that honors a sync,
  and that doesn't harm the bytes next to a write that it tears.
- The memory limit doesn't cover the system's file cache.
- The journal is the only file that's made. A sparse or compressed array could grow as it's
  rewritten, so the scratch limit counts that too, even with `--batches 0`. Its holes are its whole
  size, with any header, less the blocks that it takes. Blocks that are shared with a snapshot or a
  clone can't be seen, and aren't counted.
- The plan is chosen from the shape alone, and may take nearly all of `--scratch`. So a file can be
  refused for holes that a smaller plan would have left room for.
- A cell is named by its index in the original shape, even once the job is finished.
- A plan fits whenever there's room for two cells in the journal and four in memory, beyond the fixed
  12 KiB and about 4 MiB. Otherwise the refusal names the least limits that would do.
- An axis has a length of at least 1, and an array has at most 64 PiB.
- The units in a size are powers of 1,024.
- `run` on a job that has been started goes on with its first plan. It's refused if the shape, cell,
  header size or order differs, or if that plan is above the new limits.
- A second `run`, `resume` or `forget` on a file is refused at once.
- A `get` or a `status` holds up the run while it reads, even if it's suspended. A new one lets a
  waiting run go first. After a second it reads anyway, without holding that up, and reads again if the
  run moves on meanwhile. An earlier version's readers don't give way.
- A `get` is refused if its job is forgotten while it reads. With no job, it's refused if the file's
  size or time changes, even by an edit to its header. So it could only miss a job that came and went
  within one tick of that time.
- A symbolic link, or a file with several hard links, is refused, since the journal is found by name.
- The journal itself may be a symbolic link. If that leads nowhere, every command on the file is
  refused. `forget` removes only the link.
- If a file has no job, `run` and `get` look at the other journals in its folder, before they compare
  its size with the shape. They go by the whole file's size, with any header, and `plan FILE` looks
  too. Anything at all that has a job's file name counts as its file, even a broken link. Of several
  journals whose files are missing, the first by the bytes of its own name is reported. That look
  comes before the job, and isn't in its preview.
- The journal has its own array's permissions, or is private if this user can't give it that group.
  It's made as FILE.transpose-draft, and the next `run` or `forget` removes one that a kill left. While
  a run whose file has lost the name is still writing one, `run` is refused and `forget` leaves it.
- If a name changes before `resume` or `forget` has opened the journal, that's exit code 1 too. `get`,
  `status` and `plan FILE` are refused. If no file has the name, every command exits with 1.
- `forget` drops a job that's finished or hasn't moved anything. It refuses any other job, and a
  damaged journal. If the array has been restored from a backup, delete that journal by hand. A batch
  counts as a move even if it only wrote to the journal.
- A refusal for having moved something says that writing had begun whenever no batch is done. That
  includes a .npy job with no cell to move, once it has begun to write its header's `shape`.
- `forget` takes `MOVING` off a file whose header alone was edited, and leaves the edit.
- `forget` checks the cells before it mends a mark that a stop has torn, too. If they changed, it drops
  the job and leaves the file as it is. It never looks at a finished job's file, or at one that isn't
  .npy. Taking the mark off syncs the file.
- A `forget` that's stopped may leave a .npy file with its job and without its mark. The next `forget`
  drops that job, or the next `run` or `resume` marks the file again.
- On a file that begins with `MOVING` and has no job, `resume` and `status` say that its journal is
  missing, in the same words as `run`.
- The preview's bounds are for a run with no stops, and are rounded up. Each resume checks the array
  again, with its padding, and may write one batch again. Its time is an estimate for a disk of
  500 MB/s, with 0.1 ms for a request and 2 ms for a sync. The checks have no say in which plan is
  chosen.
- A job's cells are those that its first read found, so a write to a place that this read hasn't
  reached counts as one before the job. A job with no passes has no other read.
- Once a run has made a journal or written a cell, a change that it finds is an error (exit code 1)
  and not a refusal. So is another file that has taken the array's name by the end.
- If another program cuts the file or the journal short during a run, a read that comes up short is
  an I/O error and not a refusal, since cells may have moved by then.
- A change to a cell that overflows into the journal is refused, or accepted, like one in the file.
  So is a change to padding that's still to be moved. If the journal's cells are changed during a
  run, that run stops with an I/O error before it finishes, and the next is refused. To be sure of
  that, a job whose padding was changed and accepted reads what's left of it once more.
- A change to the bytes that an interrupted batch overwrites is lost, even with `--accept-changes`.
- A job that has no digest is checked by samples to its end, even after `--accept-changes`.
- `--header` needs `--shape` and `--cell`, even if it's 0. `plan` takes either those or a file.
- Given none of the three, `run`, `get` and `plan FILE` take them from the file's job, even a finished
  one, or else from its .npy header. Given those that a .npy job has, `run` and `get` use that job.
- With no job, a `--header` above 0 is refused on a file that begins as .npy or with `MOVING`. With a
  shape and no header, every byte is a cell, whatever the file begins with.
- A .npy header's size counts every byte before the cells, both in the preview and for its limit of
  64 KiB. A key that's repeated or unknown makes it malformed, but a missing final newline doesn't.
- A .npy file's axes and indexes follow its header's `shape`, even if `fortran_order` is True.
- The finished header has the new `shape`, `fortran_order` False, and its old `descr`, version and
  length. It's laid out as NumPy does it, or with no spaces if only that fits. It ends in a newline.
  If even that can't fit, `run` and `plan` refuse the file, and `get` still reads it.
- Writing a .npy header isn't a batch. `--batches 0` leaves the file marked `MOVING`, or finishes a job
  that has no cell to move. Holes don't count once only the header is left.
- A .npy job's last read of its cells comes before `MOVING` is taken off. If it finds a change, the job
  stays unfinished, so that the change can be accepted.
- `--accept-changes` gives an unfinished .npy job's header its old `shape` and `fortran_order` again,
  behind `MOVING`, before any more cells move. It's laid out like a finished header, and stays so if
  the job is then dropped.
