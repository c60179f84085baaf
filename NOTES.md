# Notes

## Open questions
- **Should a run notice a write that another program makes to the file while it's going?** Rule 8
  asks for that, but it would take a second read of the array, at the end, and only one is allowed.
  That one has to come first, so that a refusal writes nothing. So such a run may say "finished",
  even of a file that has grown, and it's the next `run` or `resume` that refuses the file. A run
  could watch the file's size and time between batches. That would catch most such writes with no
  read, but a `touch` would stop it too.
- **Should new results be overwritten when a job stopped while it was writing a batch?** That batch
  is written again, whatever is in its place. With the default limits, an array of up to about
  126 MiB can be one batch. So if the simulation is run again after such a stop, `run` puts the old
  results back and says "finished". Refusing that would also refuse a write that a power cut garbled,
  against rule 9.

## Rules that must always hold
1. Whenever I read a cell, before, during or after the job, I get the bytes that it began with,
   or those that I accepted.
2. However the job is stopped, I can resume it, and the file ends up exactly in the order I asked for.
3. The job never uses more memory or scratch space than I allowed, and my file never changes size.
4. If no plan fits, or the job is refused for any other reason, my file is untouched.
5. The job costs no more reads, writes and syncs than its preview said.
6. Running a command twice, or two at once, never reorders my file twice.
7. A journal whose bookkeeping is damaged, or that's beside the wrong file, is reported and not
   acted on, unless I accept that file's cells.
8. Unless I accept changes, `run` and `resume` say "finished" only when the file holds exactly my
   cells in the order I asked for.
9. No kill or power cut makes my own file look changed.

## Other rules
- "Any kill" includes a power cut, so every step is synced. That assumes a disk that honors a sync,
  and that doesn't harm the bytes next to a write that it tears.
- The memory limit doesn't cover the system's file cache.
- The journal is the only file that's made. A sparse or compressed array could grow as it's
  rewritten, so the scratch limit counts that too, even with `--batches 0`. Its holes are its size
  less the blocks that it takes. Blocks that are shared with a snapshot or a clone can't be seen, and
  aren't counted.
- The plan is chosen from the shape alone, and may take nearly all of `--scratch`. So a file can be
  refused for holes that a smaller plan would have left room for.
- A cell is named by its index in the original shape, even once the job is finished.
- A plan fits whenever there's room for two cells in the journal and four in memory, beyond the fixed
  12 KiB and about 4 MiB. Otherwise the refusal names the least limits that would do.
- An axis has a length of at least 1, and an array has at most 64 PiB.
- The units in a size are powers of 1,024.
- `run` on a job that has been started goes on with its first plan. It's refused if the shape, cell
  or order differs, or if that plan is above the new limits.
- A second `run`, `resume` or `forget` on a file is refused at once. A `get` or a `status` holds up
  the run while it reads.
- A `get` is refused if its job is forgotten while it reads. With no job, it's refused if the file's
  size or time changes. So it could only miss a job that came and went within one tick of that time.
- A symbolic link, or a file with several hard links, is refused, since the journal is found by name.
- The journal itself may be a symbolic link. If that leads nowhere, every command on the file is
  refused. `forget` removes only the link.
- If a file has no job, `run` and `get` look at the other journals in its folder, before they compare
  its size with the shape. Anything at all that has a job's file name counts as its file, even a
  broken link. Of several journals whose files are missing, the first by the bytes of its own name is
  reported. That look comes before the job, and isn't in its preview.
- The journal has the array's permissions. It's made as FILE.transpose-draft, and the next `run` or
  `forget` removes one that a kill left.
- `forget` refuses an unfinished job or a damaged journal. If the array has been restored from a
  backup, delete the journal by hand.
- The preview's bounds are for a run with no stops, and are rounded up. Each resume checks the array
  again, with its padding, and may write one batch again. Its time is an estimate for a disk of
  500 MB/s, with 0.1 ms for a request and 2 ms for a sync. The check has no say in which plan is chosen.
- If another program cuts the file or the journal short during a run, a read that comes up short is
  an I/O error and not a refusal, since cells may have moved by then.
- A change to a cell that overflows into the journal is refused, or accepted, like one in the file.
  So is a change to padding that's still to be moved. If the journal's cells are changed during a
  run, that run stops with an I/O error before it finishes, and the next is refused. To be sure of
  that, a job whose padding was changed and accepted reads what's left of it once more.
- If a job stopped while it was writing a batch, that batch is written again from the journal. A
  change to the bytes that it overwrites passes and is lost, even with `--accept-changes`.
- A job that has no digest is checked by samples to its end, even after `--accept-changes`.
