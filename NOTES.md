# Notes

## Open questions
SPEC.md is a brief, so these were decided without the owner.

- **What is in the file?** Only the cells, all of one size, with the last axis varying fastest. The
  user states the shape. A format with a header, such as .npy or HDF5, isn't read.
- **Does "any kill" include a power cut?** It's taken to, so every step is synced. That assumes a
  disk that honors a sync, and that doesn't harm the bytes next to a write that it tears.
- **What does the memory limit cover?** The whole process, but not the system's file cache.
- **What does the scratch limit cover?** The size of the journal, which is the only file that's made.
  A sparse or compressed array could grow as it's rewritten, so that's counted too when a job starts.
  Blocks that are shared with a snapshot or a clone can't be seen, and aren't counted.
- **Which index names a cell?** Its index in the original shape, even once the job is finished.

## Rules that must always hold
1. Whenever I read a cell, before, during or after the job, I get the bytes that it began with.
2. However the job is stopped, I can resume it, and the file ends up exactly in the order I asked for.
3. The job never uses more memory or scratch space than I allowed, and my file never changes size.
4. If no plan fits, or the job is refused for any other reason, my file is untouched.
5. The job costs no more reads, writes and syncs than its preview said.
6. Running a command twice, or two at once, never reorders my file twice.
7. A journal whose bookkeeping is damaged, or that's beside the wrong file, is reported and not
   acted on.

## Other rules
- A plan fits whenever there's room for two cells in the journal and four in memory, beyond the fixed
  12 KiB and about 4 MiB. Otherwise the refusal names the least limits that would do.
- An axis has a length of at least 1, and an array has at most 64 PiB.
- The units in a size are powers of 1,024.
- `run` on a job that has been started goes on with its first plan. It's refused if the shape, cell
  or order differs, or if that plan is above the new limits.
- A second `run`, `resume` or `forget` on a file is refused at once. A `get` or a `status` holds up
  the run while it reads.
- A symbolic link, or a file with several hard links, is refused, since the journal is found by name.
- The journal has the array's permissions. It's made as FILE.transpose-draft, and the next `run` or
  `forget` removes one that a kill left.
- `forget` refuses an unfinished job or a damaged journal. If the array has been restored from a
  backup, delete the journal by hand.
- The preview's bounds are for a run with no stops. Each resume may write one batch again. Its time is
  an estimate for a disk of 500 MB/s, with 0.1 ms for a request and 2 ms for a sync.
