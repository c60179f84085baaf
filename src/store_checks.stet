// Finds the changes that another program has made to a job's cells, or accepts them.
part of store

// Refuses the file unless every cell that the job still needs is as the job left it. It writes
// nothing.
pub fn Store.scan_for_changes(self) {
  claim io.File.write_at never called
  claim if succeeds and @journal.record.digest is some(saved) {
    if @journal.is_in_order() {
      is_as_recorded(@journal.record)
    } else {
      Store.read_digest returned saved
    }
  }

  expected = @journal.record.digest else return
  is_same = if @journal.is_in_order() {
    array_file.scan_matches_record(@file, @journal)
  } else {
    @read_digest() == expected
  }

  if not is_same { fail Refusal.wrong_file }
}

// Fails if another program wrote to the file during the job, or put another file in its place.
// Cells have moved by now, so that's an error and not a refusal.
fn Store.scan_after_last_batch(self, path: Path) {
  if @journal.record.digest is none { return }

  @scan_for_changes() catch Refusal(_) { fail ChangedDuringRun {} }
  @check_name_and_size(path)
}

// It reads no cell, so it's cheap enough to repeat once a .npy header is finished.
fn Store.check_name_and_size(self, path: Path) {
  if journal.is_replaced(path, @file) or @file.size() != @journal.plan.request.array.file_bytes() {
    fail ChangedDuringRun {}
  }
}

// A cell that was changed in the spill leaves a trace in the digest once it has been read back.
// Nothing looks there when the job is finished, so this does, when only `spans` are left unread.
fn Store.check_spill(self, spans: [Span], expected: Digest, edit buffer: [u8]) {
  // Only padding is left there, which is zeros unless a change to it was accepted.
  if expected.spill == 0 { return }

  array = @journal.plan.request.array
  var found = Digest {}
  for span in spans {
    start = max(span.start, array.cells())
    @count_bytes(start * array.cell_size, span.end * array.cell_size, edit buffer, edit found)
  }

  if found.spill != expected.spill { fail @journal.file.error(:changed) }
}

// Records an unfinished job's cells as they now are, and that any .npy header is to be written
// afresh. The journal has to have been settled.
fn Store.accept_changes(edit self) {
  require not @journal.is_finished()
  claim before Journal.commit(_, record) {
    record.progress == old @journal.record.progress
      and record.pending == old @journal.record.pending
      and (record.stage is some(:restoring) or record.stage == old @journal.record.stage)
  }

  // Whoever changed the cells may not have synced them, and a power cut would change them back.
  claim before Journal.commit(_, _) {
    any io.File.sync(file) returned _ { file.name == old @file.name }
  }

  claim before Journal.commit(_, _) { Journal.sync_spill returned _ }

  @file.sync()
  @journal.sync_spill()
  record = @journal.record
  digest = record.digest.map(_ => if @journal.is_in_order() {
    array_file.scan(@file, @journal.plan, is_in_order: true).digest
  } else {
    @read_digest()
  })

  stage = record.stage.map(_ => Stage.restoring)
  @journal.commit(Record {
    ..record,
    fingerprint: @samples.fingerprint(),
    digest,
    tally: none,
    stage,
  })
}

// Whether an unfinished job will read this place again, before it writes there.
spec fn Store.needs(self, place: Int) -> Bool {
  progress = @journal.record.progress
  @journal.plan.passes.get(progress.pass) is some(pass)
    and pass.occupies(progress.cursor, place)
    and if @pending is some(batch) { not batch.sources.covers(place) }
}

// The digest for an unfinished job, from its cells as they now are.
fn Store.read_digest(self) -> Digest {
  // It takes in every place that the job still needs, and no other.
  claim never uses Digest.toggle except [Store.count_bytes]
  spec width = @journal.plan.request.array.cell_size
  claim before Store.count_bytes(_, start, end, _, _) {
    start % width == 0
      and end % width == 0
      and every place in start / width..end / width { @needs(place) }
  }

  claim if succeeds {
    every place: Size {
      if @needs(place) {
        any Store.count_bytes(_, start, end, _, _) returned _ {
          start <= place * width and (place + 1) * width <= end
        }
      }
    }
  }

  plan = @journal.plan
  progress = @journal.record.progress
  cell_size = plan.request.array.cell_size
  emptied = if @pending is some(batch) { batch.sources } else { Runs { starts: [], size: 0 } }
  var digest = Digest {}
  var buffer = List.filled(min(piece_bytes, plan.request.array.bytes()), u8(0))
  spans = plan.passes[progress.pass].counted(progress.cursor, emptied)
  for done, span in spans {
    invariant every earlier in spans[..done] {
      Store.count_bytes(_, earlier.start * cell_size, earlier.end * cell_size) returned _
    }

    @count_bytes(span.start * cell_size, span.end * cell_size, edit buffer, edit digest)
  }

  digest
}

// Adds these bytes of the padded array to a digest, a piece at a time.
fn Store.count_bytes(self, start: Size, end: Size, edit buffer: [u8], edit digest: Digest) {
  claim before Digest.toggle(_, _, at, piece) { is_within(at, piece, start, end) }
  claim if succeeds {
    every byte in start..end {
      any Digest.toggle(_, _, at, piece) returned _ { at <= byte < at + piece.size }
    }
  }

  var at = start
  while at < end {
    edit piece = buffer[..min(buffer.size, end - at)]
    read_padded(@file, @journal, at, edit piece)
    digest.toggle(@journal.plan, at, piece)
    at += piece.size
  }
}
