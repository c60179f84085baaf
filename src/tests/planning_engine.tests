// A job keeps to its limits, and costs no more than its preview says.
import io
import system { FakeDisk }
import /src/cost
import /src/engine { preview, run, run_unstated }
import /src/model { Sample, SmallLength }
import /src/plan
import /src/request { Array, Header, Limits, Request }
import ./helpers/disk { expect_reordered, put_original }

with Fs, Disk, FileInfo, FileControl = FakeDisk.new()

fn bytes_read() -> Int {
  Disk.read_at.calls.sum(call => if call.result is :ok(n) { n } else { 0 })
    + Disk.read_at_yielding.calls.sum(call => if call.result is :ok(n) { n } else { 0 })
}

fn sync_count() -> Int {
  Disk.sync.calls.size + Disk.sync_yielding.calls.size + Disk.sync_parent.calls.size
}

test "a job reorders its file, within its limits and its preview" (
  sample: Sample,
  cell_size: SmallLength,
  spare_memory: u8,
  spare_scratch: u8,
) {
  array = Array { shape: sample.shape(), cell_size }
  room = 2 * cell_size + array.bytes() / 32
  limits = Limits {
    memory: plan.base_memory(array) + 2 * room + spare_memory,
    scratch: 3 * 4096 + room + spare_scratch,
  }

  request = Request { array, order: sample.order(), limits }
  put_original(array)
  Fs.free_bytes = limits.scratch
  (earlier_writes, earlier_syncs) = (Disk.write_at.calls.size, sync_count())

  price = cost.of(run("a", request, none).plan)
  expect_reordered(request)
  expect Fs.files.keys().sorted() == ["a", "a.transpose"]

  written = Disk.write_at.calls[earlier_writes..].sum(call => call.args.data.size)
  expect 0 < bytes_read() <= price.bytes_read
  expect 0 < written <= price.bytes_written
  expect 0 < sync_count() - earlier_syncs <= price.syncs
}

// The array is much larger than the journal's head, so that the preview has no slack to hide it in.
test "a run or a resume reads the array just once before and once after, as its preview says" {
  array = Array { shape: [3, 2], cell_size: 50_000 }
  request = Request { array, order: [1, 0], limits: Limits { memory: 1 << 30, scratch: 1 << 30 } }
  io.save("a", List.filled(array.bytes(), u8(1)))
  is_resumed = each(false, true)
  if is_resumed { _ = run("a", request, 0) }

  earlier = bytes_read()
  chosen = run("a", request, none).plan
  expect bytes_read() - earlier <= cost.of(chosen).bytes_read
  expect cost.of(chosen).bytes_read
    == cost.without_checks_or_header(chosen).bytes_read + 2 * array.bytes()
}

test "a run that doesn't write a last batch reads the array just once" {
  array = Array { shape: [3, 2], cell_size: 50_000 }
  limits = Limits { memory: 1 << 30, scratch: 1 << 30 }
  request = Request { array, order: each([1, 0], [0, 1]), limits }
  io.save("a", List.filled(array.bytes(), u8(1)))
  if each(false, true) { _ = run("a", request, none) }

  earlier = bytes_read()
  chosen = run("a", request, 0).plan
  expect (bytes_read() - earlier) / array.bytes() == 1
  if chosen.passes.is_empty() { expect cost.of(chosen).bytes_read < 2 * array.bytes() }
}

test "the preview covers a header, even one that's far larger than its array" {
  size = each(128, 65_536)
  order: List<Size> = each([1, 0], [0, 1])
  is_npy = each(false, true)
  header = model.npy_header(model.npy_text("|u1", false, [2, 3]), 2, size)
  io.save("a", concat([if is_npy { header } else { List.filled(size, u8(0)) }, "abcdef"]))
  limits = Limits { memory: 1 << 30, scratch: 3 * 4096 + 6 }
  Fs.free_bytes = limits.scratch
  (earlier_writes, earlier_syncs) = (Disk.write_at.calls.size, sync_count())

  array = Array { shape: [2, 3], cell_size: 1, header: Header { size } }
  ended = if is_npy {
    run_unstated("a", order, limits, none)
  } else {
    run("a", Request { array, order, limits }, none)
  }

  price = cost.of(ended.plan)
  written = Disk.write_at.calls[earlier_writes..].sum(call => call.args.data.size)
  expect bytes_read() <= price.bytes_read and written <= price.bytes_written
  expect sync_count() - earlier_syncs <= price.syncs
  if is_npy { expect preview("a", order, limits) == ended.plan }
}
