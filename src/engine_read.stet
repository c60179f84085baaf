// The commands that only read: `plan FILE`, `status` and `get`. They don't take the file's lock, so
// a job may begin, move on or be forgotten at any point in them.
part of engine

// The plan for the array that the file's job, or else its .npy header, describes.
pub fn preview(path: Path, order: [Size], limits: Limits) -> Plan {
  file = open_to_read(path)
  array = match take read_unless_job(path, file, () => read_npy_array(path, file)) {
    :no_job(found) => found
    :has_job => status(path).plan.request.array
  }

  plan_for(array, order, limits)
}

pub fn status(path: Path) -> Status {
  open_until_done(path, file => {
    existing = read_journal(path, file) else fail why_no_job(path, file)
    read_job(path, file, existing, opened => status_of(opened.journal))
  })
}

// Reads cells by their indexes in the original shape, even while a run is moving them. Until a job
// has been started, that shape has to be `stated`, or else be in a .npy header.
pub fn read_cells(path: Path, stated: read Array?, indexes: [List<Size>]) -> List<List<u8>> {
  claim if succeeds { result.size == indexes.size and gather returned result }

  open_until_done(path, file => {
    unmoved = read_unless_job(path, file, () => {
      if stated is some(array) { check_stated_array(path, file, array) }
      array = stated else read_npy_array(path, file)
      gather(
        array,
        cells_at(array, indexes),
        (cell, edit into) => array_file.read_at(file, array, cell * array.cell_size, edit into),
      )
    })

    if take unmoved is :no_job(found) { return :done(found) }

    existing = read_journal(path, file) else fail Refusal.no_job
    read_job(path, file, existing, opened => read_moved(path, opened, stated, indexes))
  })
}

fn read_moved(
  path: Path,
  opened: Store,
  stated: read Array?,
  indexes: [List<Size>],
) -> List<List<u8>> {
  array = opened.journal.plan.request.array
  if stated is some(other) and other != array.as_stated() {
    if other.header_bytes() != array.header_bytes() { fail Refusal.other_header }
    fail Refusal.other_shape
  }

  places = opened.locate(cells_at(array, indexes))
  cells = gather(array, places, (place, edit into) => opened.read_cell(place, edit into))

  // The journal's lock only holds up its own job, and not one that starts once that's forgotten.
  if not opened.journal.is_current(path) { fail Refusal.overtaken }
  cells
}

type Attempt<T> =
  | done(T)
  | try_again  // a run got ahead of the read

// Each attempt gets the file afresh, since its job may be gone or be another one by then.
fn open_until_done<T: Owned>(
  path: Path,
  attempt: fn(take io.File) -> Attempt<T> fails io.Error | Refusal,
) -> T {
  loop {
    if take attempt(open_to_read(path)) is :done(found) { return found }
  }
}

fn read_job<T: Owned>(
  path: Path,
  take file: io.File,
  take existing: Journal,
  read_store: fn(Store) -> T fails io.Error | Refusal,
) -> Attempt<T> {
  if not existing.may_move_on { return :done(read_store(store.open(file, existing))) }

  record = existing.record
  found = read_store(store.open(file, existing)) catch e {
    if journal.has_moved_on(path, record) { return :try_again }
    fail e
  }

  if journal.has_moved_on(path, record) { :try_again } else { :done(found) }
}

type Unmoved<T> =
  | no_job(T)
  | has_job  // even one that began while the file was being read

fn read_unless_job<T>(
  path: Path,
  file: io.File,
  read_file: fn() -> T fails io.Error | Refusal,
) -> Unmoved<T> {
  at_first = file.stat()
  if io.exists(journal.path_for(path)) { return :has_job }

  found = read_file() catch Refusal(reason) {
    if has_job_begun(path, file, at_first) { return :has_job }
    fail reason
  }

  if has_job_begun(path, file, at_first) { :has_job } else { :no_job(found) }
}

// A job that started since `at_first` may have marked the header or moved cells. If it has been
// forgotten by now, the read is refused. The journal is looked for last, so that a job which is
// still there gets no read refused.
fn has_job_begun(path: Path, file: io.File, at_first: io.Stat) -> Bool {
  is_changed = file.stat() != at_first
  if io.exists(journal.path_for(path)) { return true }
  if is_changed or not journal.leads_to(path, file) { fail Refusal.overtaken }
  false
}

fn cells_at(array: Array, indexes: [List<Size>]) -> List<Size> {
  indexes.map(index => array.cell_at(array.stored_index(index)) else fail Refusal.no_such_cell)
}

fn gather(
  array: Array,
  places: [Size],
  read_cell: fn(Size, edit [u8]) fails io.Error,
) -> List<List<u8>> {
  claim if succeeds {
    result.size == places.size and every cell in result { cell.size == array.cell_size }
  }

  places.map(place => {
    var bytes = List.filled(array.cell_size, u8(0))
    read_cell(place, edit bytes)
    bytes
  })
}

fn open_to_read(path: Path) -> io.File {
  check_name(path)
  io.open(path)
}

fn read_journal(path: Path, file: io.File) -> Journal? {
  found = journal.open_to_read(path)
  if not journal.leads_to(path, file) { fail Refusal.overtaken }
  found
}
