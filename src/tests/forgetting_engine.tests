// Which stopped jobs are dropped, and what's left of the file then.
import io
import system { FakeDisk }
import /src/engine { forget, hold_lock, resume, start_planned, status }
import /src/journal { Record }
import /src/marking { Stage }
import /src/model { Sample }
import /src/npy
import /src/refusal { Refusal }
import /src/report
import ./helpers/disk {
  Side, committing, expect_untouched, fail_resume_at, first_cell_write, is_forgotten,
  journal_to_read, journal_to_write, saving_copy, settling,
}
import ./helpers/jobs { Change, Job, Stop, max_npy_changes, padded_job, small_npy_job }

with Fs, Disk, FileInfo, FileControl = FakeDisk.new()

test "after any stop, a job is only forgotten if that leaves the original file or the reordered one" (
  job: Job,
  stop: Stop,
) {
  job.start(stop)
  is_finished = journal_to_read().is_finished()
  if is_forgotten() {
    expect Fs.files["a"] == if is_finished { job.reordered() } else { job.original() }
  } else {
    _ = resume("a", none)
    expect Fs.files["a"] == job.reordered()
  }
}

test "a job that's running isn't dropped" {
  padded_job.start(:pause(0))
  _owner = hold_lock()
  expect_untouched(() => { expect forget("a") fails Refusal.busy })
}

test "a job that stopped in its first batch isn't dropped, though it has none done" {
  job = Job { ..padded_job, sides: [1, 1, 1, 1] }
  job.start(:pause(0))
  fourth_cell_write = first_cell_write + 3  // Each cell is a page, with a write of its own.
  fail_resume_at(fourth_cell_write)
  expect status("a").record.progress.batches == 0 and Fs.files["a"] != job.original()
  expect not is_forgotten()
}

test "a job with no cell to move isn't dropped once it may have written the new shape" {
  job = Job { ..padded_job, sample: Sample { axes: [(2, 1), (3, 0)] }, heading: :npy(true) }
  job.stop_at(:unmarking)

  // That stop left one copy of the record to be saved again. Accepting then syncs the file, and
  // commits a record.
  last_sync_of_accepted_record = settling + saving_copy + 1 + committing - 1
  fail_resume_at(last_sync_of_accepted_record, accepts_changes: true)
  expect status("a").record.stage == :restoring and Fs.files["a"][6..] == job.reordered()[6..]
  expect not is_forgotten()
}

test "a power cut or a failure at any change of a .npy job leaves it droppable, or able to finish" {
  set_time_limit(120s)
  job = small_npy_job()
  io.save("a", job.original())
  Fs.garbles_torn_writes = true
  stop_at = each(0..=max_npy_changes)
  is_cut = each(false, true)

  if is_cut { Disk.power_loss_after = stop_at } else { Fs.failing_changes = [stop_at] }
  _ = job.run_unstated()
  Fs.failing_changes = []
  if is_cut { Disk.restart(3 * stop_at + each(0..3)) }

  record = journal.open_to_read("a")?.record else return
  if record.stage is none { return }
  is_unmoved = record.progress.batches == 0
    and record.pending is none
    and record.stage is some(:marking | :marked)
  expect is_forgotten() == is_unmoved
  Disk.restart(0)
  if is_unmoved { expect Fs.files["a"] == job.original() }
  expect job.run_unstated()
  expect Fs.files["a"] == job.reordered()
}

// Returns none if the job is dropped.
fn forget_refusal() -> Text? {
  forget("a") catch Refusal(refusal) { return refusal.message() }
  none
}

test "a job that stopped in its only batch isn't dropped, and its refusal warns about new results" {
  job = Job { ..padded_job, sample: Sample { axes: [(2, 1), (3, 0)] }, sides: [2, 3, 1, 1] }
  job.start(:pause(0))
  fail_resume_at(first_cell_write)
  expect report.status(status("a")).ends_with("batches  0 done, of at most 1\n")

  io.save("a", "uvwxyz")
  expect forget_refusal()
    == "the job is unfinished, and writing had begun though no batch is done: resume it, "
      + "or delete the journal if the file holds new results, which resuming could overwrite"
}

test "after any stop, a refused forget gives both ways on, and each keeps the cells that it's for" (
  job: Job,
  stop: Stop,
  has_new_results: Bool,
) {
  job.start(stop)
  batches = status("a").record.progress.batches
  wanted = if has_new_results { Job { ..job, spacing: 1 + job.spacing % 7 } } else { job }
  if has_new_results { io.save("a", wanted.original()) }

  message = forget_refusal() else return
  for advice in [
    "unfinished",
    "resume it",
    "delete the journal if the file holds new results",
    "resuming could overwrite",
  ] {
    expect message.contains(advice)
  }

  expect message.contains("writing had begun") == (batches == 0)
  if has_new_results {
    io.remove("a.transpose")
    _ = start_planned(wanted.plan(), none)
  } else {
    _ = resume("a", none)
  }

  expect Fs.files["a"] == wanted.reordered()
}

const small_square = Job {
  ..padded_job,
  sample: Sample { axes: [(3, 1), (3, 0)] },
  heading: :npy(false),
}

fn unmoved_stage() -> Stage { each(:marking, :marked, :restoring, :restored) }

// Starts a job that has cells to move, and stops it at this stage before it moves one.
fn Job.stop_unmoved(self, stage: Stage) {
  @stop_at(if stage is :marking { :marking } else { :marked })
  if stage is :restoring | :restored { _ = resume("a", 0, accepts_changes: true) }
  if stage is :restoring {
    var opened = journal_to_write()
    opened.commit(Record { ..opened.record, stage })
    io.open_to_write("a").write_at(20, "torn")
    io.sync("a")
  }
}

// No `forget` makes more writes and syncs than this.
const max_forget_changes = 18

test "after a power cut or a failure at any change of a forget, the job can be dropped or finished" {
  set_time_limit(120s)
  job = small_square
  job.stop_unmoved(unmoved_stage())
  Fs.garbles_torn_writes = true
  stop_at = each(0..=max_forget_changes)
  seed = 4 * stop_at + each(0..4)
  is_cut = each(false, true)

  if is_cut { Disk.power_loss_after = stop_at } else { Fs.failing_changes = [stop_at] }
  is_dropped = is_forgotten() catch io.Error(_) { false }
  if stop_at == max_forget_changes { expect is_dropped }  // So no change was left out.
  Fs.failing_changes = []
  if is_cut { Disk.restart(seed) }
  if not Fs.files.has("a.transpose") { expect Fs.files["a"] == job.original() }
  job.expect_every_cell()

  if each(false, true) {
    expect is_forgotten()
    Disk.restart(seed)
    expect Fs.files.keys() == ["a"] and Fs.files["a"] == job.original()
  }

  expect job.run_unstated()
  expect Fs.files["a"] == job.reordered()
}

test "a file that takes a marked one's place stays as it is when the job is dropped" {
  job = small_square
  job.stop_unmoved(unmoved_stage())
  header = job.header()
  other_header = model.npy_header(model.npy_text("|u1", false, [9]))
  results = each(
    concat([header, "123456789"]),
    concat([other_header, job.original()[header.size..]]),
    concat([model.npy_header(model.npy_text("|u1", false, [2])), "12"]),
    List.filled(job.original().size, u8(0)),
    concat(["MOVIN"]),
    List<u8>(),
  )
  io.save("a", results)
  expect is_forgotten()
  expect Fs.files["a"] == results
}

test "a marked file that takes a marked one's place keeps the job from being dropped" {
  job = small_square
  job.stop_unmoved(unmoved_stage())
  other_header = model.npy_header(model.npy_text("|u1", false, [9]))
  other = each(
    concat(["MOVING", other_header[6..], "123456789"]),
    concat(["MOVING", other_header[6..], job.original()[job.header().size..], "0"]),
    concat(["MOVING", job.original()[6..130], "more than there was before"]),
    concat(["MOVING"]),
  )
  io.save("a", other)
  expect_untouched(() => { expect forget("a") fails Refusal.changed_behind_mark })
}

test "what's written behind a job's mark stays when it's dropped, but cells have to be accepted" {
  job = small_square
  job.stop_unmoved(each(:marked, :restored))
  (at, written) = each((128, "123456789"), (22, "S"))
  io.open_to_write("a").write_at(at, written)
  left = copy Fs.files["a"]
  if at >= job.header().size {
    expect_untouched(() => { expect forget("a") fails Refusal.changed_behind_mark })
    _ = resume("a", 0, accepts_changes: true)
  }

  expect is_forgotten()
  expect Fs.files["a"] == job.original()[..6] + left[6..]
}

// What the first bytes of a .npy job's file may be when the job is to be dropped.
table Start | bytes: Str {
  marked    | "MOVING"
  torn      | "MOVMPY"
}

test "forget makes a file loadable only with the cells that its job found or accepted" (
  drawn: Job,
  is_fortran: Bool,
  accepted: Change?,
  is_marking: Bool,
  other_sides: [Side; 4],
  stop: Stop?,
  change: Change,
  growth: Side?,
  start: Start,
) {
  job = Job { ..drawn, heading: :npy(is_fortran) }
  if job.plan().passes.is_empty() { return }
  job.start(:pause(0))
  if accepted is some(edits) {
    job.make(edits)
    _ = resume("a", 0, accepts_changes: true)
  }

  if is_marking {
    var opened = journal_to_write()
    opened.commit(Record { ..opened.record, stage: opened.record.stage.map(marking.before_mark) })
  }

  // The journal is put back once a job of any tiling has worked on the file.
  first_cell = job.header().size
  (cells, backup) = (copy Fs.files["a"][first_cell..], copy Fs.files["a.transpose"])
  if stop is some(later) {
    io.remove("a.transpose")
    Job { ..job, sides: other_sides }.start(later)
  }

  job.make(change)
  var file = concat([start.bytes, Fs.files["a"][6..], [0]])
  file.truncate(file.size - (growth else 2) + 1)
  io.save("a", file)
  io.save("a.transpose", backup)

  is_same = file[first_cell..] == cells
  if start is :marked and not is_same {
    return expect_untouched(() => { expect forget_refusal()?.contains("file changed") == true })
  }

  // A header that was being written afresh is written again.
  is_restored = is_marking and accepted is not none and start is :marked
  loadable = if is_restored { job.header() + cells } else { concat([npy.magic, file[6..]]) }
  expect is_forgotten()
  expect (is_same and Fs.files["a"] == loadable) or (start is :torn and Fs.files["a"] == file)
}
