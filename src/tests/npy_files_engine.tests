// A .npy file is whole or can't be loaded, whichever stage of its header a job stops at.
import io
import system { FakeDisk }
import /src/array_file { ChangedDuringRun }
import /src/engine { Status, forget, resume, run_unstated }
import /src/marking { Stage }
import /src/refusal { Refusal }
import /src/report
import ./helpers/disk { expect_untouched, journal_to_read, store_to_write }
import ./helpers/jobs { Job, Stop, max_npy_changes, padded_job, small_npy_job }

with Fs, Disk, FileInfo, FileControl = FakeDisk.new()

// Only a write of the first six bytes can be torn, and then no cell is out of place.
fn Job.expect_whole_or_unloadable(self) {
  file = Fs.files["a"]
  is_whole = file[6..] == @original()[6..] or file[6..] == @reordered()[6..]
  expect is_whole or file.starts_with("MOVING")
}

test "after any stop, a .npy file's cells read back, and it's whole or can't be loaded" (
  job: Job,
  is_fortran: Bool,
  stop: Stop,
) {
  npy_job = Job { ..job, heading: :npy(is_fortran) }
  npy_job.start(stop)
  npy_job.expect_whole_or_unloadable()
  npy_job.expect_every_cell()
  _ = run_unstated("a", job.sample.order(), npy_job.plan().request.limits, none)
  expect Fs.files["a"] == npy_job.reordered()
  npy_job.expect_every_cell()
}

test "a power cut or a failure at any change of a .npy job, and then another cut, does no harm" {
  set_time_limit(120s)
  job = small_npy_job()
  io.save("a", job.original())
  Fs.garbles_torn_writes = true
  stop_at = each(0..=max_npy_changes)
  seed = 5 * stop_at + each(0..5)
  is_cut = each(false, true)

  if is_cut { Disk.power_loss_after = stop_at } else { Fs.failing_changes = [stop_at] }
  is_finished = job.run_unstated()
  if stop_at == max_npy_changes { expect is_finished }  // So no change was left out.
  Fs.failing_changes = []
  if is_cut { Disk.restart(seed) }
  job.expect_whole_or_unloadable()
  job.expect_every_cell()
  if is_finished { expect Fs.files["a"] == job.reordered() }

  Disk.power_loss_after = seed % 19
  _ = job.run_unstated()
  Disk.restart(seed)
  job.expect_whole_or_unloadable()
  job.expect_every_cell()

  expect job.run_unstated() and job.run_unstated()
  Disk.restart(0)
  expect Fs.files["a"] == job.reordered()
}

test "a power cut while a header is written afresh doesn't make the file look changed" {
  set_time_limit(120s)
  job = small_npy_job()
  job.stop_at(each(:marking, :marked, :rewriting, :unmarking))
  Fs.garbles_torn_writes = true
  cut_at = each(0..=max_npy_changes)
  Disk.power_loss_after = cut_at
  is_finished = (resume("a", none, accepts_changes: true).record.stage is none) catch io.Error(_) {
    false
  }

  if cut_at == max_npy_changes { expect is_finished }  // So no change was left out.
  Disk.restart(cut_at)
  job.expect_whole_or_unloadable()
  job.expect_every_cell()
  expect job.run_unstated()
  expect Fs.files["a"] == job.reordered()
}

test "at each stage, a change to a .npy header is refused, unless that part is being written" {
  job = small_npy_job()
  (stage, at, is_written) = each(
    (Stage.marking, 0, true),
    (Stage.marking, 6, false),
    (Stage.marked, 5, false),
    (Stage.marked, 127, false),
    (Stage.rewriting, 5, false),
    (Stage.rewriting, 6, true),
    (Stage.unmarking, 5, true),
    (Stage.unmarking, 6, false),
  )
  job.stop_at(stage)
  if stage is :rewriting | :unmarking {
    expect_untouched(() => { expect forget("a") fails Refusal.unfinished(_) })
  }

  Fs.files["a"][at] ^= 1
  if not is_written {
    expect_untouched(() => { expect resume("a", none) fails Refusal.wrong_file })
  }

  _ = resume("a", none, accepts_changes: not is_written)
  expect Fs.files["a"] == job.reordered()
}

test "a .npy file whose cells or header change during a run keeps its mark until that's accepted" {
  job = Job { ..padded_job, heading: :npy(false) }
  job.start(:pause(0))
  at = each(20, 128)
  {
    var opened = store_to_write()
    Fs.files["a"][at] ^= 1
    expect opened.work("a", false, none) fails ChangedDuringRun {}
  }

  expect Fs.files["a"].starts_with("MOVING")
  expect report.status(Status { plan: job.plan(), record: journal_to_read().record })
    .ends_with("state    unfinished, with only the header left\n")

  expect_untouched(() => { expect resume("a", none) fails Refusal.wrong_file })
  _ = resume("a", none, accepts_changes: true)
  var expected = job.reordered()
  if at == 128 { expected[at] ^= 1 }
  expect Fs.files["a"] == expected
  expect resume("a", none) succeeds
}
