// Helpers for tests that run the real main on a simulated machine, where the array is `a`.
import codec
import server/scenarios { CommandResult, main_host, read_file_bytes, run_command, write_file }
import /src/model

// A 5 by 7 matrix of 3-byte cells, with room for 16 of them in a batch.
pub const job = "--shape 5,7 --cell 3 --order 1,0 --scratch 12336"

pub fn original() -> List<u8> { model.cell_bytes(model.numbers(35), 3) }

pub fn transposed() -> List<u8> { model.cell_bytes(model.reordered([5, 7], [1, 0]), 3) }

pub fn expect_every_cell(options: Str = "--shape 5,7 --cell 3") {
  indexes = model.indexes([5, 7]).map(index => "{index[0]},{index[1]}").join(" ")
  stdout = original().chunks(3).map(cell => "{codec.hex(cell)}\n").join("")
  expect run_command("get a {options} {indexes}") == CommandResult { stdout }
}

// The same matrix as `job` has, and the same room.
pub const npy_job = "--order 1,0 --scratch 12336"

pub fn original_npy() -> List<u8> {
  model.npy_header(model.npy_text("|S3", false, [5, 7])) + original()
}

pub fn transposed_npy() -> List<u8> {
  model.npy_header(model.npy_text("|S3", false, [7, 5])) + transposed()
}

pub fn marked(file: [u8]) -> List<u8> { concat(["MOVING", file[6..]]) }

pub const small_job = "--shape 2,3 --cell 1 --order 1,0"
pub const small_heading = "array    2 x 3 cells of 1 B, 6 B in all\nbecomes  3 x 2\n"

pub fn small_npy(is_fortran: Bool, shape: [Int], cells: Str) -> List<u8> {
  concat([model.npy_header(model.npy_text("|u1", is_fortran, shape)), cells])
}

// A job on 24 cells of one byte.
pub const plume_job = "--shape 4,6 --cell 1 --order 1,0"
pub const plume_heading = "array    4 x 6 cells of 1 B, 24 B in all\nbecomes  6 x 4\n"

pub fn plume_moving(batches: Int) -> CommandResult {
  CommandResult {
    stdout: plume_heading
      + "state    unfinished, in pass 1 of 1\n"
      + "pass 1   move 24 pages of 1 B around cycles\n"
      + "batches  {batches} done, of at most 8\n",
  }
}

pub fn refused(exit_code: Int, message: Str) -> CommandResult {
  CommandResult { exit_code, stderr: "transpose: {message}\n" }
}

pub fn no_job() -> CommandResult { refused(4, "no job has been started on the file") }

pub fn not_npy() -> CommandResult {
  refused(4, "it isn't a .npy file, so give its --shape and --cell")
}

pub fn changed() -> CommandResult {
  refused(4, "the file isn't as its journal left it, so it was changed or replaced")
}

pub fn changed_during_run() -> CommandResult {
  refused(1, "the file changed during the run, so its cells may be wrong")
}

pub fn unfinished() -> CommandResult {
  refused(
    4,
    "the job is unfinished, and the cells can't be put in order without its journal: resume it, "
      + "or delete the journal if the file holds new results, which resuming could overwrite",
  )
}

pub fn name_lost() -> CommandResult {
  refused(1, "the name no longer leads to the file that was opened, so no cell was changed")
}

pub fn stranded(journal: Str) -> CommandResult {
  refused(
    4,
    "{journal} is the journal of an unfinished job whose file is missing, and may be this one: "
      + "rename the journal to match its file, or delete it if that file is gone for good",
  )
}

// A file's bytes, and its journal's.
pub fn files_of(name: Str) -> (List<u8>?, List<u8>?) {
  (read_file_bytes(name), read_file_bytes("{name}.transpose"))
}

pub fn both_files() -> (List<u8>?, List<u8>?) { files_of("a") }

pub fn expect_refused(command: Str, refusal: CommandResult) {
  before = both_files()
  expect run_command(command) == refusal
  expect both_files() == before
}

pub fn rename(from: Path, to: Path) {
  main_host().edit_disk(disk => {
    with Fs = edit disk { expect Fs.rename(:path(from), :path(to)) is :done }
  })
}

// What another program does to the file while a run is going.
pub type Intrusion = touch | flip_first | flip_middle | grow | cut | replace | replace_and_keep

pub fn Intrusion.make(self) {
  var bytes = read_file_bytes("a") else panic("it's there")
  match self {
    :touch => {}
    :flip_first => bytes[3] ^= 1
    :flip_middle => bytes[50] ^= 1
    :grow => bytes.push(0)
    :cut => bytes.truncate(50)
    :replace | :replace_and_keep => {
      write_file("new", bytes.reversed())
      if self is :replace_and_keep { rename("a", "backup") }
      return rename("new", "a")
    }
  }

  write_file("a", bytes)
}
