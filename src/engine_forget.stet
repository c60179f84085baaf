// The command `forget`.
part of engine

// Drops a job that's finished or has moved nothing. Its journal is all that keeps it from being run
// again. The file needn't match that, since it may hold a new array by now.
pub fn forget(path: Path) { remove_journal(path, own(path)) }

// Borrowing the file keeps it locked until the journal is gone.
fn remove_journal(path: Path, file: io.File) {
  claim never uses files except [
    files.read,
    Home.of,
    journal.open_to_write,
    npy_file.remove_mark,
    Home.remove,
  ]

  // An unfinished job's journal stays until any mark is off.
  claim before Home.remove(_) {
    every journal.open_to_write(_) returned found {
      if found is some(existing) { existing.is_finished() or npy_file.remove_mark returned _ }
    }
  }

  // Once its journal has been read, a job that has yet to move its cells is only refused for a mark
  // that isn't its own.
  claim if succeeds { Home.remove returned _ }
  claim if fails Refusal(_) and npy_file.scan_allows_unmarking never returned false {
    every journal.open_to_write(_) returned found {
      found is some(existing)
        and (existing.is_in_order()
          or existing.record.progress != Progress {}
          or existing.record.pending is not none)
    }
  }

  home = Home.of(path, file)
  var owned = own_journal(path, file)
  if edit owned is some(existing) and not existing.is_finished() {
    if not existing.has_moved_nothing() {
      fail Refusal.unfinished(existing.record.progress.batches)
    }

    npy_file.remove_mark(path, file, edit existing)
  }

  home.remove(owned)
}
