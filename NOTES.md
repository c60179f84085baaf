# Notes

## Open questions
- **Is the digest alone enough for a job whose changes were accepted?** Such a job has no tally, and
  nor has one that an earlier version began. There, two writes in one run that flip the same bits at
  the same place can hide each other, though rule 8 says that they're reported. Working out a new
  tally from half-moved cells would take a read for each cell.

## Rules that must always hold
1. Whenever I read a cell, before, during or after the job, I get the bytes that it began with,
   or those that I accepted.
2. However the job is stopped, I can resume it, and the file ends up exactly in the order I asked for.
3. The job never uses more memory or scratch space than I allowed, and my file never changes size.
4. If no plan fits, or the job is refused for any other reason, my file and every journal are
   untouched.
5. The job costs no more reads, writes and syncs than its preview said.
6. Running a command twice, or two at once, never reorders my file twice.
7. A journal whose bookkeeping is damaged, or that's beside the wrong file, is reported and not
   acted on, unless I accept that file's cells. The exception is a batch that was being written when
   the job stopped. It's written again over whatever is there, since rule 9 matters more.
8. Unless I accept changes, `run` and `resume` say "finished" only when the file holds exactly my
   cells in the order I asked for. A cell that another program changes before the run's last read of
   it is reported, or does no harm. A write to a place that this read has passed counts as one after
   the job.
9. No kill or power cut makes my own file look changed.

## Other rules
- "Any kill" includes a power cut, so every step is synced. That assumes a disk that honors a sync,
  and that doesn't harm the bytes next to a write that it tears.
- The memory limit doesn't cover the system's file cache.
- The journal is the only file that's made. A sparse or compressed array could grow as it's
  rewritten, so the scratch limit counts that too, even with `--batches 0`. Its holes are its size
  less the blocks that it takes. Blocks that are shared with a snapshot or a clone can't be seen, and
  aren't counted.
- The plan is chosen from the shape alone, and may take nearly all of `--scratch`. So a file can be
  refused for holes that a smaller plan would have left room for.
- A cell is named by its index in the original shape, even once the job is finished.
- A plan fits whenever there's room for two cells in the journal and four in memory, beyond the fixed
  12 KiB and about 4 MiB. Otherwise the refusal names the least limits that would do.
- An axis has a length of at least 1, and an array has at most 64 PiB.
- The units in a size are powers of 1,024.
- `run` on a job that has been started goes on with its first plan. It's refused if the shape, cell
  or order differs, or if that plan is above the new limits.
- A second `run`, `resume` or `forget` on a file is refused at once. A `get` or a `status` holds up
  the run while it reads.
- A `get` is refused if its job is forgotten while it reads. With no job, it's refused if the file's
  size or time changes. So it could only miss a job that came and went within one tick of that time.
- A symbolic link, or a file with several hard links, is refused, since the journal is found by name.
- The journal itself may be a symbolic link. If that leads nowhere, every command on the file is
  refused. `forget` removes only the link.
- If a file has no job, `run` and `get` look at the other journals in its folder, before they compare
  its size with the shape. Anything at all that has a job's file name counts as its file, even a
  broken link. Of several journals whose files are missing, the first by the bytes of its own name is
  reported. That look comes before the job, and isn't in its preview.
- The journal has the array's permissions. It's made as FILE.transpose-draft, and the next `run` or
  `forget` removes one that a kill left.
- `forget` refuses an unfinished job or a damaged journal. If the array has been restored from a
  backup, delete the journal by hand.
- The preview's bounds are for a run with no stops, and are rounded up. Each resume checks the array
  again, with its padding, and may write one batch again. Its time is an estimate for a disk of
  500 MB/s, with 0.1 ms for a request and 2 ms for a sync. The checks have no say in which plan is
  chosen.
- A job's cells are those that its first read found, so a write to a place that this read hasn't
  reached counts as one before the job. A job with no passes has no other read.
- Once a run has made a journal or written a cell, a change that it finds is an error (exit code 1)
  and not a refusal. So is another file that has taken the array's name by the end.
- If another program cuts the file or the journal short during a run, a read that comes up short is
  an I/O error and not a refusal, since cells may have moved by then.
- A change to a cell that overflows into the journal is refused, or accepted, like one in the file.
  So is a change to padding that's still to be moved. If the journal's cells are changed during a
  run, that run stops with an I/O error before it finishes, and the next is refused. To be sure of
  that, a job whose padding was changed and accepted reads what's left of it once more.
- A change to the bytes that an interrupted batch overwrites is lost, even with `--accept-changes`.
- A job that has no digest is checked by samples to its end, even after `--accept-changes`.
