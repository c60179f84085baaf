// When a job starts or goes on, and the journal that it makes.
import file_details
import io
import system { FakeDisk }
import /src/engine { forget, hold_lock, resume, run, status }
import /src/plan
import /src/planner { NoPlanFits }
import /src/refusal { Refusal }
import /src/request { Array, Limits, Request }
import ./helpers/disk {
  expect_reordered, expect_untouched, five_by_seven, is_forgotten, matrix, put_original,
}

with Fs, Disk, FileInfo, FileControl = FakeDisk.new()

test "running a job again never reorders the file twice" {
  square = Request { ..matrix, array: Array { shape: [6, 6], cell_size: 3 } }
  put_original(square.array)
  for max_batches in [0, 1, 1, 100, 100] { _ = run("a", square, max_batches) }
  expect resume("a", none).record == status("a").record
  expect_reordered(square)
}

test "a job that can't start leaves the file untouched" {
  put_original(matrix.array)
  expect_untouched(() => {
    expect run(
      "a",
      Request { ..matrix, limits: Limits { memory: 1 << 30, scratch: 100 } },
      none,
    ) fails NoPlanFits { .. }
    expect run(
      "a",
      Request { ..matrix, array: Array { shape: [5, 7], cell_size: 4 } },
      none,
    ) fails Refusal.wrong_size
    expect resume("a", none) fails Refusal.no_job
    expect status("a") fails Refusal.no_job
    expect run("b", matrix, none) fails io.Error { reason: :missing, .. }
    expect run(".", matrix, none) fails io.Error { reason: :not_file, .. }

    _owner = hold_lock()
    expect run("a", matrix, none) fails Refusal.busy
  })
}

test "a job isn't replaced by another, or resumed above new limits" {
  other = Request { ..matrix, array: Array { shape: [7, 5], cell_size: 3 } }
  tighter = Request {
    ..matrix,
    limits: Limits { ..matrix.limits, memory: plan.base_memory(five_by_seven) + 12 },
  }

  put_original(matrix.array)
  _ = run("a", matrix, 1)
  expect_untouched(() => {
    expect run("a", other, none) fails Refusal.other_job
    expect run("a", tighter, none) fails Refusal.lower_limits
  })

  _ = run("a", Request { ..matrix, limits: Limits { memory: 1 << 30, scratch: 1 << 30 } }, none)
  expect_untouched(() => {
    expect run("a", other, none) fails Refusal.other_job_finished
  })

  expect_reordered(matrix)
}

test "a private array has a private journal" {
  put_original(matrix.array)
  file_details.chmod("a", 0o600)
  _ = run("a", matrix, 1)
  expect file_details.metadata("a.transpose", false)?.mode == 0o600
}

test "a job is made and dropped on a disk that lacks modes, links or folder syncs" {
  match each(0..3) {
    0 => Fs.fixed_mode = 0o755
    1 => (Fs.supports_links, Fs.supports_new_renames) = (false, false)
    else => Fs.can_sync_folders = false
  }

  put_original(matrix.array)
  _ = run("a", matrix, none)
  expect is_forgotten()
  expect_reordered(matrix)
}

test "a draft that a kill left is removed, even if it can't be opened" {
  put_original(matrix.array)
  io.save("a.transpose-draft", "part of one")
  file_details.chmod("a.transpose-draft", each(0, 0o644))
  if each(false, true) { _ = run("a", matrix, 0) } else { forget("a") }
  expect not io.exists("a.transpose-draft")
}
