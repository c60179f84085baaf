// Moves the cells a batch at a time. Each batch is saved in the journal before it overwrites
// anything.
part of store

// Works until the cells are in order, or it has done `max_batches`.
fn Store.advance(edit self, max_batches: Size?) {
  // Cells are only overwritten by `apply`, which checks that their batch is in the journal.
  claim never uses Store.write_padded except [Store.apply]

  // No batch moves a .npy header on to another stage.
  claim before Journal.commit(_, record) { record.stage == old @journal.record.stage }
  claim @journal.record.stage == old @journal.record.stage

  // The two buffers and the fixed allowance add up to the memory that the plan states.
  spec plan = old @journal.plan
  claim before Store.stage_next(_, input, output) {
    base_memory(plan.request.array) + input.size + output.size == plan.memory_bytes()
  }

  size = if @journal.is_in_order() { 0 } else { @journal.plan.batch_bytes }
  var input = List.filled(size, u8(0)), output = List.filled(size, u8(0)), done = 0
  while not @journal.is_in_order() and max_batches != done {
    invariant @journal.is_in_order() or size == plan.batch_bytes

    batch = if @pending.take() is some(saved) {
      @journal.load_batch(edit output[..@bytes_of(saved.targets)])
      saved
    } else {
      @stage_next(edit input, edit output)
    }

    @apply(batch, output[..@bytes_of(batch.targets)])
    done += 1
  }

  if @journal.is_in_order() { @journal.shrink() }
}

// Works out the next batch in `output`, and saves it in the journal.
fn Store.stage_next(edit self, edit input: [u8], edit output: [u8]) -> Batch {
  proved require @pending is none
  claim @pending is none
  claim if succeeds {
    is_next_batch(@journal.plan, @journal.record.progress, result)
  }

  // The record only names a batch that's safely in the journal.
  claim before Journal.commit(_, record) {
    last Journal.save_batch returned checksum and record.pending == checksum
  }

  claim if succeeds { Journal.commit returned _ }
  claim Store.write_padded never called
  claim io.File.sync.calls.size <= 3  // The preview counts on this, and on the 4 of `apply`.

  // The job is no further on yet, and the batch's sources have been taken out of the digest.
  claim before Journal.commit(_, record) { record.progress == old @journal.record.progress }
  claim before Journal.commit(_, record) { Store.toggled_digest returned record.digest }
  claim if succeeds { Store.toggled_digest(_, result.sources, _) returned _ }

  progress = @journal.record.progress
  cell_size = @journal.plan.request.array.cell_size
  pass = @journal.plan.passes[progress.pass]
  batch = pass.batch(progress.cursor)

  run_bytes = batch.sources.size * cell_size
  for at, start in batch.sources.starts {
    read_padded(@file, @journal, start * cell_size, edit input[at * run_bytes..][..run_bytes])
  }

  sources = input[..@bytes_of(batch.sources)]
  digest = @toggled_digest(batch.sources, sources)
  is_last = progress.after(batch).pass == @journal.plan.passes.size
  if is_last and digest is some(left) {
    @check_spill(pass.counted(progress.cursor, batch.sources), left, edit output)
  }

  edit cells = output[..@bytes_of(batch.targets)]
  pass.rearrange(batch, cell_size, sources, edit cells)
  @samples.note_write(batch.targets, cells)
  checksum = @journal.save_batch(cells)
  @journal.commit(Record {
    ..@journal.record,
    pending: checksum,
    fingerprint: @samples.fingerprint(),
    digest,
  })

  batch
}

// Writes the journal's pending batch to its place. That can be done any number of times.
fn Store.apply(edit self, batch: Batch, cells: [u8]) {
  require @journal.record.pending is not none
  require @journal.plan.request.array.npy() is none
    or @journal.record.stage is some(:marked | :restored)
  proved require @pending is none, is_next_batch(@journal.plan, @journal.record.progress, batch)
  claim @pending is none
  claim io.File.sync.calls.size <= 4

  // The record only moves on by this batch, once each of its runs has been written to its target.
  spec width = old @journal.plan.request.array.cell_size
  claim before Store.write_padded(_, at, run) {
    run.size == batch.targets.size * width
      and any start in batch.targets.starts { at == start * width }
  }

  claim before Journal.commit(_, record) {
    record.progress == (old @journal.record.progress).after(batch)
      and record.pending is none
      and Store.toggled_digest(_, batch.targets, cells) returned record.digest
      and every start in batch.targets.starts { Store.write_padded(_, start * width, _) returned _ }
  }

  // A batch is only marked as done once all that it wrote has been synced.
  claim before Journal.commit(_, _) {
    any io.File.sync(file) returned _ { file.name == old @file.name }
  }

  claim before Journal.commit(_, _) { Journal.sync_spill returned _ }
  claim before Store.write_padded(_, _, _) { io.File.sync never called }

  cell_size = @journal.plan.request.array.cell_size
  run_bytes = batch.targets.size * cell_size
  for at, start in batch.targets.starts {
    invariant every earlier in batch.targets.starts[..at] {
      Store.write_padded(_, earlier * width, _) returned _
    }

    @write_padded(start * cell_size, cells[at * run_bytes..][..run_bytes])
  }

  @file.sync()
  @journal.sync_spill()
  record = @journal.record
  digest = @toggled_digest(batch.targets, cells)
  @journal.commit(Record {
    ..record,
    progress: record.progress.after(batch),
    pending: none,
    digest,
  })
}

fn Store.write_padded(self, at: Size, cells: [u8]) {
  // No cell is written over a header of any kind.
  claim before io.File.write_at(file, start, _) {
    identical(file, @journal.file) or start == @journal.plan.request.array.header_bytes() + at
  }

  end = @journal.plan.request.array.bytes()
  in_file = (end - at).clamp(0, cells.size)
  if in_file > 0 {
    @file.write_at(@journal.plan.request.array.header_bytes() + at, cells[..in_file])
  }

  if in_file < cells.size { @journal.write_spill(at + in_file - end, cells[in_file..]) }
}

// The record's digest, with the cells of these runs added to it or taken out.
fn Store.toggled_digest(self, runs: Runs, cells: [u8]) -> Digest? {
  var digest = try @journal.record.digest
  cell_size = @journal.plan.request.array.cell_size
  run_bytes = runs.size * cell_size
  for at, start in runs.starts {
    digest.toggle(@journal.plan, start * cell_size, cells[at * run_bytes..][..run_bytes])
  }

  digest
}

fn Store.bytes_of(self, runs: Runs) -> Size { runs.total() * @journal.plan.request.array.cell_size }
