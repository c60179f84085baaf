// An array and its journal, which between them hold every cell at every moment.
part store_batches, store_checks

import io
import ./array_file { ChangedDuringRun, has_size, is_as_recorded, piece_bytes }
import ./digest { Digest }
import ./journal { Journal, Record, is_within }
import ./marking { Stage }
import ./npy_file
import ./passes { Batch, Runs, Span }
import ./plan { Plan, Progress, base_memory }
import ./refusal { Refusal }
import ./samples { Samples }

pub type Store {
  pub readonly file: io.File,
  pub readonly journal: Journal,
  pending: Batch?,  // a batch that an earlier run saved in the journal, and may have partly written
  samples: Samples,
}
  claim if @pending is some(batch) {
    is_next_batch(@journal.plan, @journal.record.progress, batch)
  }

// Whether this batch is a sound step from there, if a job could have got that far.
spec fn is_next_batch(plan: Plan, progress: Progress, batch: Batch) -> Bool {
  opaque

  plan.passes.get(progress.pass) is some(pass) and pass.is_sound(progress.cursor, batch)
}

// Checks that the two belong together, but only by samples and any .npy header. It writes nothing.
pub fn open(take file: io.File, take journal: Journal) -> Store {
  claim if succeeds { identical(result.journal.plan, journal.plan) }

  store = open_changed(file, journal)
  if store.samples.fingerprint() != store.journal.record.fingerprint { fail Refusal.wrong_file }
  if not npy_file.has_right_header(store.file, store.journal, is_written: false) {
    fail Refusal.wrong_file
  }

  store
}

// The same, for a file whose cells may be anything. Its size and any pending batch still count.
pub fn open_changed(take file: io.File, take journal: Journal) -> Store {
  claim if succeeds { identical(result.journal.plan, journal.plan) }

  array = journal.plan.request.array
  if file.size() != array.file_bytes() { fail Refusal.wrong_file }

  var pending: Batch? = none
  if journal.record.pending is not none {
    progress = journal.record.progress
    batch = journal.plan.passes[progress.pass].batch(progress.cursor)
    journal.check_batch(batch.targets.total() * array.cell_size)
    pending = batch
  }

  samples = samples.collect(
    array,
    (place, edit into) => read_place(file, journal, pending, place, edit into),
  )
  Store { file, journal, pending, samples }
}

// Takes up the job where the last run left it. No other method that's public changes anything.
pub fn Store.work(edit self, path: Path, accepts_changes: Bool, max_batches: Size?) {
  claim before Journal.commit(_, _) { Journal.settle returned _ }
  claim before Store.write_padded(_, _, _) { Journal.settle returned _ }

  // The file never changes size, and the journal never outgrows its plan. A header is only written
  // if it's .npy.
  spec plan = old @journal.plan
  spec start = if plan.request.array.npy() is none { plan.request.array.header_bytes() } else { 0 }
  claim before io.File.write_at(file, at, data) {
    (identical(file, old @file) and is_within(at, data, start, plan.request.array.file_bytes()))
      or (identical(file, old @journal.file) and is_within(at, data, 0, plan.journal_bytes()))
  }

  claim before io.File.resize(file, size) {
    identical(file, old @journal.file) and size <= plan.journal_bytes()
  }

  claim io.Folder.create_new never called
    and io.Folder.rename_new never called
    and io.Folder.remove never called

  // If this moves the last cell, the file is read afterward, and has to be as recorded. Only the
  // stages of a .npy header write anything after that read.
  claim before Store.write_padded(_, _, _) { array_file.scan never called }
  claim before io.File.write_at(_, _, _) {
    array_file.scan never called or (old @journal.record.stage) is not none
  }

  claim if succeeds and @journal.is_in_order() and not (old @journal).is_in_order() {
    @journal.record.digest is none
      or (has_size(@file, plan.request.array) and is_as_recorded(@journal.record))
  }

  // Nothing but the mark is written at a header's start until every cell is in its place, and any
  // that this run moved have been checked.
  claim before npy_file.write_header(_, current, at, part) {
    if at < 6 and part != "MOVING".bytes {
      current.is_in_order()
        and ((old @journal).is_in_order() or Store.scan_after_last_batch returned _)
    }
  }

  claim never uses io.File.write_at except [Journal.save_copy, Store.advance, npy_file.write_header]

  was_in_order = @journal.is_in_order()
  @journal.settle(path)
  if accepts_changes { @accept_changes() }
  if @journal.record.stage is some(:marking | :restoring) {
    npy_file.finish_stage(@file, edit @journal)
  }

  @advance(max_batches)
  if not @journal.is_in_order() { return }

  // A .npy file keeps its mark unless the cells pass this check.
  if not was_in_order { @scan_after_last_batch(path) }
  if @journal.is_finished() { return }

  npy_file.finish_header(@file, edit @journal)
  @check_name_and_size(path)
}

// Where these cells of the original array are, once any pending batch is written.
pub fn Store.locate(self, cells: [Size]) -> List<Size> {
  saved = @journal.record.progress
  @journal.plan.locate(if @pending is some(batch) { saved.after(batch) } else { saved }, cells)
}

// Reads the cell at a place that `locate` gave.
pub fn Store.read_cell(self, place: Size, edit into: [u8]) {
  read_place(@file, @journal, @pending, place, edit into)
}

// Reads a cell as it will be once the pending batch is written.
fn read_place(file: io.File, journal: Journal, pending: read Batch?, place: Size, edit into: [u8]) {
  cell_size = journal.plan.request.array.cell_size
  if pending is some(batch) and batch.targets.offset_of(place) is some(offset) {
    journal.read_batch(offset * cell_size, edit into)
  } else {
    read_padded(file, journal, place * cell_size, edit into)
  }
}

// The padded array is the file's cells, followed by the journal's spill.
fn read_padded(file: io.File, journal: Journal, at: Size, edit into: [u8]) {
  end = journal.plan.request.array.bytes()
  in_file = (end - at).clamp(0, into.size)
  if in_file > 0 {
    array_file.read_at(file, journal.plan.request.array, at, edit into[..in_file])
  }

  if in_file < into.size { journal.read_spill(at + in_file - end, edit into[in_file..]) }
}
