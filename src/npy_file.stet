// Changes a .npy header on the disk, in the stages that src/marking.stet gives, and takes the mark
// off when a job is dropped.
import io
import ./array_file { ChangedDuringRun, has_size, is_as_recorded }
import ./journal { Journal, Record, is_within }
import ./marking { Stage }
import ./npy
import ./plan { Progress }
import ./refusal { Refusal }
import ./request { Request }

// A header that isn't .npy is never compared.
pub fn has_right_header(file: io.File, journal: Journal, is_written: Bool) -> Bool {
  array = journal.plan.request.array
  if array.npy() is none { return true }

  header = file.read_exact(0, array.header_bytes()) else fail file.error(:changed)
  marking.is_right(header, journal.plan.request, journal.record.stage, is_written)
}

// Goes through the stages that are left once every cell is in its place.
pub fn finish_header(file: io.File, edit journal: Journal) {
  claim if succeeds { journal.is_finished() }
  claim journal.record == Record { ..old journal.record, stage: journal.record.stage }
  claim identical(journal.plan, old journal.plan) and identical(journal.file, old journal.file)

  while not journal.is_finished() {
    invariant journal.record == Record { ..old journal.record, stage: journal.record.stage }

    finish_stage(file, edit journal)
  }
}

// Writes the part of the .npy header that the record's stage names, and moves on to the next. That
// can be done any number of times.
pub fn finish_stage(file: io.File, edit journal: Journal) {
  claim journal.record == Record { ..old journal.record, stage: journal.record.stage }
  claim identical(journal.plan, old journal.plan) and identical(journal.file, old journal.file)

  // Cells can't move until the mark is on the disk, the mark isn't taken off until the rest is, and
  // the job isn't finished until the magic string is. Each time, the header is read back first.
  claim before Journal.commit(_, record) {
    has_right_header(_, _, true) returned true and match record.stage {
      some(:marked | :restored) => write_header(_, _, 0, "MOVING".bytes) returned _
      some(:unmarking) => write_header(_, _, 6, _) returned _
      none => write_header(_, _, 0, npy.magic) returned _
      else => true
    }
  }

  claim before write_header(_, _, at, part) {
    if at < 6 and part != "MOVING".bytes { (old journal.record.stage) is some(:unmarking) }
  }

  // The rest is only written while the mark is on.
  claim before write_header(_, _, at, _) {
    at == 0
      or (old journal.record.stage) is some(:rewriting)
      or write_header(_, _, 0, "MOVING".bytes) returned _
  }

  stage = journal.record.stage else panic("the header is unfinished")
  if stage.writes_start { write_header(file, journal, 0, marking.start_at(stage)) }
  if stage.writes_rest {
    rest = marking.rest_at(journal.plan.request, stage) else panic("it's known if it's written")
    write_header(file, journal, npy.magic.size, rest)
  }

  if not has_right_header(file, journal, is_written: true) { fail ChangedDuringRun {} }
  journal.commit(Record { ..journal.record, stage: marking.next(stage) })
}

fn write_header(file: io.File, journal: Journal, at: Size, part: [u8]) {
  require journal.plan.request.array.npy() is not none
  require at + part.size <= journal.plan.request.array.header_bytes()
  claim if succeeds { io.File.write_at(_, at, part) returned _ }
  claim if succeeds {
    after io.File.write_at(written, _, _) returned _ {
      any io.File.sync(synced) returned _ { identical(synced, written) }
    }
  }

  file.write_at(at, part)
  file.sync()
}

// Takes a job's mark off its .npy file, so that the job can be dropped. If this is stopped, it can
// be done again, or the job can go on. The file may hold anything by now.
pub fn remove_mark(path: Path, file: io.File, edit journal: Journal) {
  // The file can't become loadable with a cell out of place, or with the job's new shape.
  proved require journal.record.progress == Progress {}, journal.record.pending is none
  proved require not journal.is_in_order() or journal.record.stage is some(:marking | :marked)

  // Only a .npy header has stages.
  require journal.record.stage is none
    or (journal.plan.request.array.npy() is not none
      and journal.plan.request.array.header_bytes() >= npy.mark.size)

  // It writes only the journal's records and a .npy header, and only if that has the job's mark.
  spec plan = old journal.plan
  claim before io.File.write_at(written, at, data) {
    scan_allows_unmarking returned true
      and plan.request.array.npy() is not none
      and ((identical(written, file) and is_within(at, data, 0, plan.request.array.header_bytes()))
        or (identical(written, old journal.file) and is_within(at, data, 0, plan.head_bytes())))
  }

  // The record may be out of date, or another file's. So the file is only written if it's loadable
  // already, or has been read and has just the cells that the record names.
  claim before write_header(_, _, _, _) {
    (any io.File.read_exact(source, at, _) returned some(first) {
      identical(source, file) and at == 0 and first == npy.magic
    }) or (has_size(file, plan.request.array) and is_as_recorded(old journal.record))
  }

  claim io.File.resize never called
    and io.Folder.create_new never called
    and io.Folder.rename_new never called
    and io.Folder.remove never called

  // First the record goes back to a stage at which the mark is still to be written, so that no cell
  // can move without it.
  claim never uses io.File.write_at except [Journal.settle, Journal.commit, write_header]
  claim before write_header(_, _, _, _) { Journal.commit returned _ }
  claim before Journal.commit(_, record) {
    Journal.settle returned _
      and record == Record { ..old journal.record, stage: record.stage }
      and record.stage is some(:marking | :restoring)
  }

  claim if succeeds {
    after scan_allows_unmarking(_, _, _, _) returned true {
      any write_header(written, _, at, part) returned _ {
        identical(written, file) and at == 0 and part == npy.magic
      }
    }
  }

  request = journal.plan.request
  stage = journal.record.stage else return
  start = file.read_exact(0, npy.mark.size) else return
  if not scan_allows_unmarking(file, journal, stage, start) {
    if start == npy.mark { fail Refusal.changed_behind_mark }
    return
  }

  journal.settle(path)
  journal.commit(Record { ..journal.record, stage: marking.before_mark(stage) })

  // The last run may have torn the rest, which is only written once the mark is on the disk.
  if stage.writes_rest and start == npy.mark {
    rest = marking.rest_at(request, :restored) else panic("it's known if it's written")
    file.sync()
    write_header(file, journal, npy.magic.size, rest)
  }

  write_header(file, journal, 0, npy.magic)
}

// Whether the magic string should be written over the file's `start`. Any job writes the same mark,
// and keeps it on as cells move, so only a read of every cell can tell whose it is.
fn scan_allows_unmarking(file: io.File, journal: Journal, stage: Stage, start: [u8]) -> Bool {
  request = journal.plan.request
  if start != npy.mark and not was_writing_start(file, request, stage) { return false }

  // The file is loadable already, but that may only read back and not be on the disk.
  if start == npy.magic { return true }

  file.size() == request.array.file_bytes() and array_file.scan_matches_record(file, journal)
}

// Whether this is the job's own header, and the job stopped as it wrote the start. That may be
// torn.
fn was_writing_start(file: io.File, request: Request, stage: Stage) -> Bool {
  header = file.read_exact(0, request.array.header_bytes()) else return false
  stage.writes_start and marking.has_old_rest(header, request)
}
