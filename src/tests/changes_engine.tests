// In a job of any tiling, a change is reported, does no harm or is kept as it was accepted.
import io
import system { FakeDisk }
import /src/array_file { ChangedDuringRun }
import /src/engine { read_cells, resume, run, run_planned, status }
import /src/model
import /src/refusal { Refusal }
import ./helpers/disk {
  Side, expect_reordered, expect_untouched, fail_resume_at, first_cell_write, journal_to_read,
  matrix, put_original, store_to_write,
}
import ./helpers/jobs { Change, Job, Stop, padded_job }

with Fs, Disk, FileInfo, FileControl = FakeDisk.new()

test "a job goes on if it's touched, or copied elsewhere with its journal" {
  put_original(matrix.array)
  _ = run("a", matrix, each(0, 2, 100))
  io.make_folders("elsewhere")
  for name in ["a", "a.transpose"] {
    io.copy_file("./{name}", "elsewhere/{name}")
    io.open_to_write("./{name}").write_at(0, io.read("./{name}"))
  }

  expect resume("a", none).record == resume("elsewhere/a", none).record
  expect_reordered(matrix)
  expect Fs.files["elsewhere/a"] == Fs.files["a"]
}

test "whatever is done to a stopped job's cells, it's refused or it ends with the right ones" (
  job: Job,
  stop: Stop,
  change: Change,
  repeats_run: Bool,
) {
  job.start(stop)
  left = copy Fs.files
  job.make(change)
  (found, earlier_changes) = (copy Fs.files, Fs.changes_tried)

  ended = (if repeats_run {
    run_planned(job.plan(), none)
  } else {
    resume("a", none)
  }) catch Refusal.wrong_file {
    expect found != left
    expect Fs.files == found and Fs.changes_tried == earlier_changes
    return
  }

  expect ended.record.progress.pass == ended.plan.passes.size and ended.record.stage is none
  expect Fs.files["a"] == job.reordered()
}

test "whatever is done to the journal's cells during a run, it stops or it ends with the right ones" (
  job: Job,
  stop: Stop,
  batches: Side?,
  at: u16,
) {
  job.start(stop)
  chosen = job.plan()
  is_finished = {
    var opened = store_to_write()
    opened.scan_for_changes()
    opened.work("a", false, batches else 0)
    if opened.journal.is_finished() { return }

    cell_bytes = chosen.journal_bytes() - chosen.head_bytes()
    Fs.files["a.transpose"][chosen.head_bytes() + at % cell_bytes] ^= 1
    opened.work("a", false, none)
    true
  } catch io.Error { reason: :changed, .. } {
    false
  }

  if is_finished {
    expect Fs.files["a"] == job.reordered()
  } else {
    expect_untouched(() => {
      expect resume("a", none) fails Refusal.wrong_file | Refusal.damaged
    })
  }
}

// A bit that's flipped in one of a few neighboring bytes, after some more batches.
data Flip { batches: Side, offset: Side }

type Flips = List<Flip> where it.size <= 6

test "however often a run's file is written to, that's reported or it ends with the right cells" (
  job: Job,
  stop: Stop,
  at: u16,
  flips: Flips,
  is_resumed: Bool,
) {
  job.start(stop)
  {
    var opened = store_to_write()
    for flip in flips {
      opened.work("a", false, flip.batches - 1)
      if opened.journal.is_finished() { break }
      Fs.files["a"][job.cell_byte(Int(at) + flip.offset)] ^= 1
    }

    if is_resumed {
      _ = take opened
      _ = resume("a", none)
    } else {
      opened.work("a", false, none)
    }
  } catch e {
    expect e is ChangedDuringRun(_) | Refusal(:wrong_file)
    expect_untouched(() => { expect resume("a", none) fails Refusal.wrong_file })
    return
  }

  expect Fs.files["a"] == job.reordered()
}

test "the same write, made twice in one run, isn't called finished" {
  io.save("a", List.filled(35, u8(0)))
  _ = run_planned(padded_job.plan(), 0)
  {
    var opened = store_to_write()
    Fs.files["a"][20] = 1
    while Fs.files["a"][20] == 1 { opened.work("a", false, 1) }
    Fs.files["a"][20] = 1
    expect opened.work("a", false, none) fails ChangedDuringRun {}
  }

  expect_untouched(() => { expect resume("a", none) fails Refusal.wrong_file })
}

test "accepted cells stay as they were found, and need no accepting again" (
  job: Job,
  stop: Stop,
  change: Change,
) {
  job.start(stop)
  if journal_to_read().is_finished() { return }
  job.make(change)
  found = copy Fs.files["a"]
  _ = resume("a", 0, accepts_changes: true)
  kept = if job.heading is :npy(_) { job.header().size } else { 0 }
  expect Fs.files["a"][kept..] == found[kept..]

  indexes = model.indexes(job.sample.shape()).map(index => index.map(at => Size(at)))
  cells = read_cells("a", none, indexes)
  _ = resume("a", none)
  expect Fs.files["a"]
    == job.header(is_reordered: true)
      + model.reordered(job.sample.shape(), job.sample.order()).flat_map(cell => cells[cell])
  expect resume("a", none).record == status("a").record
}

test "changes to padding that were accepted don't make the finished file look changed" {
  padded_job.start(:pause(10 * each(0..8)))
  chosen = padded_job.plan()
  Fs.files["a"].fill(9)
  Fs.files["a.transpose"][chosen.head_bytes()..][..chosen.spill_bytes].fill(9)
  expect resume("a", none) fails Refusal.wrong_file
  _ = resume("a", none, accepts_changes: true)
  expect resume("a", none) succeeds
  expect Fs.files["a"] == List.filled(35, u8(9))
}

test "changes that nobody synced outlast a power cut once they're accepted" {
  padded_job.start(:pause(0))
  io.open_to_write("a").write_at(3, "x")
  io.open_to_write("a.transpose").write_at(padded_job.plan().head_bytes(), "y")
  _ = resume("a", 0, accepts_changes: true)
  Disk.restart(0)
  expect resume("a", none) succeeds
  expect read_cells("a", none, [[0, 3]]) == [['x']]
}

test "accepting changes doesn't excuse a damaged batch" {
  padded_job.start(:pause(0))
  last_sync_of_pending_record = first_cell_write - 1
  fail_resume_at(last_sync_of_pending_record)
  expect status("a").record.pending is not none
  chosen = padded_job.plan()
  Fs.files["a.transpose"][chosen.head_bytes() + chosen.spill_bytes] ^= 1
  expect_untouched(() => {
    expect resume("a", none, accepts_changes: true) fails Refusal.damaged
  })
}
