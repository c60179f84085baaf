# Notes

## Open questions
SPEC.md is a brief, so these were decided without the owner.

- **What is in the file?** Only the cells, all of one size, with the last axis varying fastest. The
  user states the shape. A format with a header, such as .npy or HDF5, isn't read.
- **Does "any kill" include a power cut?** It's taken to, so every step is synced. That assumes a
  disk that honors a sync, and that doesn't harm the bytes next to a write that it tears.
- **What does the memory limit cover?** The whole process, but not the system's file cache.
- **What does the scratch limit cover?** The size of the journal, which is the only file that's made.
  A sparse or copy-on-write array can take more of the disk when it's rewritten. That isn't counted.

## Rules that must always hold
1. Whenever I read a cell, before, during or after the job, I get the bytes that it began with.
2. However the job is stopped, I can resume it, and the file ends up exactly in the order I asked for.
3. The job never uses more memory or scratch space than I allowed, and my file never changes size.
4. If no plan fits, or the job is refused for any other reason, my file is untouched.
5. The job costs no more reads, writes and syncs than its preview said.
6. Running a command twice, or two at once, never reorders my file twice.
7. A damaged journal, or one beside the wrong file, is reported and not acted on.
