// Helpers for tests that call the engine or the store on a fake disk, where the array is `a`.
import io
import system { FakeDisk }
import /src/engine { forget }
import /src/journal { Journal }
import /src/model
import /src/plan
import /src/refusal { Refusal }
import /src/request { Array, Limits, Request }
import /src/store { Store }

with Fs, Disk, FileInfo, FileControl = FakeDisk.new()

// The side of a small tile.
pub type Side = Int where 1 <= it <= 3

pub fn original(array: Array) -> List<u8> {
  model.cell_bytes(model.numbers(array.cells()), array.cell_size)
}

pub fn put_original(array: Array) { io.save("a", original(array)) }

pub fn expect_reordered(request: Request) {
  array = request.array
  expect Fs.files["a"]
    == model.cell_bytes(model.reordered(array.shape, request.order), array.cell_size)
}

pub fn expect_untouched(action: fn()) {
  before = copy Fs.files
  writes = Disk.write_at.calls.size
  action()
  expect Fs.files == before and Disk.write_at.calls.size == writes
}

pub fn journal_to_read() -> Journal { journal.open_to_read("a") else panic("it began") }

pub fn journal_to_write() -> Journal { journal.open_to_write("a") else panic("it began") }

pub fn store_to_read() -> Store { store.open(io.open("a"), journal_to_read()) }

// It holds the file's lock, as a run does.
pub fn store_to_write() -> Store {
  file = io.open_to_write("a", create: false)
  file.lock(0s)
  store.open(file, journal_to_write())
}

// The disk counts each write and each sync as a change. These are the changes in a resume's steps.
pub const settling = 3     // the folder is synced, and a copy of the record is written and synced
const saving_batch = 2     // the batch is written to the journal and synced
pub const saving_copy = 2  // one copy of the record is written and synced
pub const committing = 2 * saving_copy

// A resume's first write of a cell to its place comes once the record names the batch as pending.
pub const first_cell_write = settling + saving_batch + committing

// Resumes the job with a disk that lets this many changes through, and fails the next.
pub fn fail_resume_at(change: Int, accepts_changes: Bool = false) {
  Fs.failing_changes = [change]
  expect engine.resume("a", none, accepts_changes) fails io.Error { .. }
}

pub const five_by_seven = Array { shape: [5, 7], cell_size: 3 }

pub const matrix = Request {
  array: five_by_seven,
  order: [1, 0],
  limits: Limits { memory: plan.base_memory(five_by_seven) + 60, scratch: 1 << 20 },
}

// Returns false if it's refused, which has to change nothing.
pub fn is_forgotten() -> Bool {
  (found, earlier_changes) = (copy Fs.files, Fs.changes_tried)
  forget("a") catch Refusal.unfinished(_) {
    expect Fs.files == found and Fs.changes_tried == earlier_changes
    return false
  }

  expect Fs.files.keys() == ["a"]
  true
}
