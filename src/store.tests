import system { FakeDisk }
import xxh
import ./cost
import ./model { Sample, SmallLength }
import ./permutation { Length }
import ./plan { Plan, Tiling }
import ./request { Limits, Request }

with Fs, Disk, FileInfo, FileControl = FakeDisk.new()

// The memory limit leaves room for batches of just `capacity` cells.
fn request_for(array: Array, order: [Size], capacity: Int) -> Request {
  Request {
    array,
    order,
    limits: Limits {
      memory: plan.base_memory(array) + 2 * capacity * array.cell_size,
      scratch: 1 << 30,
    },
  }
}

// Has every kind of pass, and a spill.
fn five_passes() -> Plan {
  request = request_for(Array { shape: [5, 7], cell_size: 3 }, [1, 0], 16)
  Plan.of(request, Tiling { tile: [3, 2], sorts_first: false }) else panic("a tile fits")
}

fn original(array: Array) -> List<u8> {
  model.cell_bytes(model.numbers(array.cells()), array.cell_size)
}

fn begin(plan: Plan) {
  io.save("a", original(plan.request.array))
  journal.create("a", plan, fingerprint(io.open("a"), plan.request.array))
}

fn resume(max_batches: Size? = none) -> Bool {
  var store =
    open(io.open_to_write("a", create: false), journal.open_to_write("a") else panic("it began"))
  store.journal.settle("a")
  store.advance(max_batches)
  store.journal.is_finished()
}

fn expect_every_cell(array: Array) {
  store = open(io.open("a"), journal.open_to_read("a") else panic("it began"))
  var seen = List.filled(array.bytes(), u8(0))
  for cell in 0..array.cells() {
    store.read_cell(cell, edit seen[cell * array.cell_size..][..array.cell_size])
  }

  expect seen == original(array)
}

fn expect_reordered(request: Request) {
  array = request.array
  expect Fs.files["a"]
    == model.cell_bytes(model.reordered(array.shape, request.order), array.cell_size)
  expect Fs.files["a.transpose"].size == 3 * 4096
}

type Side = Int where 1 <= it <= 3

test "under any tiling, every cell reads back between runs, and ends up in its place" (
  sample: Sample,
  cell_size: SmallLength,
  sides: [Side; 4],
  sorts_first: Bool,
  spare: u8,
) {
  array = Array { shape: sample.shape(), cell_size }
  rank = plan.merged_axes(request_for(array, sample.order(), 2)).lengths.size
  tile = sides[..rank].map(side => Length(side))
  tile_size = permutation.product(tile) else panic("it's small")
  request = request_for(array, sample.order(), tile_size + 1 + array.cells() / 16 + spare)
  chosen = Plan.of(request, Tiling { tile, sorts_first }) else panic("a tile fits")

  begin(chosen)
  while not resume(1 + Int(cost.of(chosen).batches) / 8) {
    expect Fs.files["a"].size == array.bytes()
      and Fs.files["a.transpose"].size == chosen.journal_bytes()
    expect_every_cell(array)
  }

  expect_every_cell(array)
  expect_reordered(request)
}

const max_changes = 320

test "a power cut at any change loses no cell, and nor does another while resuming" {
  set_time_limit(120s)
  chosen = five_passes()
  begin(chosen)
  Fs.garbles_torn_writes = true
  cut_at = each(0..=max_changes)
  seed = 3 * cut_at + each(0..3)

  for attempt, changes in [cut_at, seed % 17] {
    Disk.power_loss_after = changes
    is_finished = resume() catch io.Error(_) { false }
    if changes == max_changes { expect is_finished }  // So no change was left out.
    Disk.restart(seed + attempt)
    expect_every_cell(chosen.request.array)
  }

  expect resume()
  expect_reordered(chosen.request)
}

// The writes that a failed sync lost still read back, until the power goes.
test "a failed write or sync, and then a power cut while resuming, loses no cell" {
  set_time_limit(120s)
  chosen = five_passes()
  begin(chosen)
  Fs.garbles_torn_writes = true
  fail_at = each(0..=max_changes)
  seed = 3 * fail_at + each(0..3)

  Fs.failing_changes = [fail_at]
  _ = resume() catch io.Error(_) { false }
  Fs.failing_changes = []
  expect_every_cell(chosen.request.array)

  Disk.power_loss_after = seed % 23
  _ = resume() catch io.Error(_) { false }
  Disk.restart(seed)
  expect_every_cell(chosen.request.array)
  expect resume()
  expect_reordered(chosen.request)
}

test "a journal is refused beside a file that was put back, or that has another size" {
  chosen = five_passes()
  begin(chosen)
  expect not resume(each(2..12))
  var other = original(chosen.request.array)
  if each(false, true) { other = Fs.files["a"] + [0] }
  Fs.files["a"] = other
  expect resume() fails Refusal.wrong_file
  expect Fs.files["a"] == other
}

// If this changes, a job that an earlier build began can't be resumed by this one. Keep the old
// behavior for such jobs, or give the journal's first line a new number.
test "the file and the journal are the same at each stage as in the first version" {
  begin(five_passes())
  var stages = xxh.Xxh64.new()
  while not resume(1) {
    stages.add(Fs.files["a"])
    stages.add(Fs.files["a.transpose"])
  }

  expect stages.digest() == 11990949886645267251
}
