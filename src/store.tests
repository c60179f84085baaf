import bytes { Bytes }
import system { FakeDisk }
import xxh
import ./cost
import ./model { Sample, SmallLength }
import ./permutation { Length }
import ./plan { Plan, Progress, Tiling }
import ./request { Array, Limits, Request }
import ./tests/helpers/disk {
  Side, expect_reordered, journal_to_read, journal_to_write, original, put_original, store_to_read,
  store_to_write,
}

with Fs, Disk, FileInfo, FileControl = FakeDisk.new()

// The memory limit leaves room for batches of just `capacity` cells.
fn request_for(array: Array, order: [Size], capacity: Int) -> Request {
  Request {
    array,
    order,
    limits: Limits {
      memory: plan.base_memory(array) + 2 * capacity * array.cell_size,
      scratch: 1 << 30,
    },
  }
}

// Has every kind of pass, and a spill.
fn five_passes() -> Plan {
  request = request_for(Array { shape: [5, 7], cell_size: 3 }, [1, 0], 16)
  Plan.of(request, Tiling { tile: [3, 2], sorts_first: false }) else panic("a tile fits")
}

fn begin(plan: Plan) {
  put_original(plan.request.array)
  file = io.open("a")
  fingerprint = array_file.fingerprint(file, plan.request.array)
  _ = journal.create("a", file, plan, fingerprint, array_file.scan(file, plan, is_in_order: false))
}

fn resume(max_batches: Size? = none) -> Bool {
  var store = store_to_write()
  store.scan_for_changes()
  store.journal.settle("a")
  store.advance(max_batches)
  store.journal.is_finished()
}

fn every_cell(array: Array) -> List<u8> {
  store = store_to_read()
  var seen = List.filled(array.bytes(), u8(0))
  for cell, place in store.locate(List.filled_by(array.cells(), at => Size(at))) {
    store.read_cell(place, edit seen[cell * array.cell_size..][..array.cell_size])
  }

  seen
}

fn expect_every_cell(array: Array) { expect every_cell(array) == original(array) }

// A finished job has also given back its scratch space.
fn expect_finished(request: Request) {
  expect_reordered(request)
  expect Fs.files["a.transpose"].size == 3 * 4096
}

test "under any tiling, every cell reads back between runs, and ends up in its place" (
  sample: Sample,
  cell_size: SmallLength,
  sides: [Side; 4],
  sorts_first: Bool,
  spare: u8,
) {
  array = Array { shape: sample.shape(), cell_size }
  rank = plan.merged_axes(request_for(array, sample.order(), 2)).lengths.size
  tile = sides[..rank].map(side => Length(side))
  tile_size = permutation.product(tile) else panic("it's small")
  request = request_for(array, sample.order(), tile_size + 1 + array.cells() / 16 + spare)
  chosen = Plan.of(request, Tiling { tile, sorts_first }) else panic("a tile fits")

  begin(chosen)
  while not resume(1 + Int(cost.of(chosen).batches) / 8) {
    expect Fs.files["a"].size == array.bytes()
      and Fs.files["a.transpose"].size == chosen.journal_bytes()
    expect_every_cell(array)
  }

  expect_every_cell(array)
  expect_finished(request)
}

// The job of `five_passes` makes no more writes and syncs than this.
const max_five_pass_changes = 320

test "a power cut at any change loses no cell, and nor does another while resuming" {
  set_time_limit(120s)
  chosen = five_passes()
  begin(chosen)
  Fs.garbles_torn_writes = true
  cut_at = each(0..=max_five_pass_changes)
  seed = 3 * cut_at + each(0..3)

  for attempt, changes in [cut_at, seed % 17] {
    Disk.power_loss_after = changes
    is_finished = resume() catch io.Error(_) { false }
    if changes == max_five_pass_changes { expect is_finished }  // So no change was left out.
    Disk.restart(seed + attempt)
    expect_every_cell(chosen.request.array)
  }

  expect resume()
  expect_finished(chosen.request)
}

// The writes that a failed sync lost still read back, until the power goes.
test "a failed write or sync, and then a power cut while resuming, loses no cell" {
  set_time_limit(120s)
  chosen = five_passes()
  begin(chosen)
  Fs.garbles_torn_writes = true
  fail_at = each(0..=max_five_pass_changes)
  seed = 3 * fail_at + each(0..3)

  Fs.failing_changes = [fail_at]
  _ = resume() catch io.Error(_) { false }
  Fs.failing_changes = []
  expect_every_cell(chosen.request.array)

  Disk.power_loss_after = seed % 23
  _ = resume() catch io.Error(_) { false }
  Disk.restart(seed)
  expect_every_cell(chosen.request.array)
  expect resume()
  expect_finished(chosen.request)
}

test "a journal is refused beside a file that was put back, or that has another size" {
  chosen = five_passes()
  begin(chosen)
  expect not resume(each(2..12))
  var other = original(chosen.request.array)
  if each(false, true) { other = Fs.files["a"] + [0] }
  Fs.files["a"] = other
  expect resume() fails Refusal.wrong_file
  expect Fs.files["a"] == other
}

// The bytes of every cell, or none if the check refuses them.
fn checked_cells(array: Array) -> List<u8>? {
  { store_to_read().scan_for_changes() } catch Refusal.wrong_file { return none }

  every_cell(array)
}

test "at every stage, a change to any one cell is refused, unless the job no longer needs it" {
  set_time_limit(120s)
  chosen = five_passes()
  array = chosen.request.array
  begin(chosen)
  Fs.garbles_torn_writes = true

  // A batch takes at least 12 changes, and is pending for at least 6 of them.
  cut_at = 5 * each(0..=max_five_pass_changes / 5)
  Disk.power_loss_after = cut_at
  _ = resume() catch io.Error(_) { false }
  Disk.restart(cut_at)
  expect checked_cells(array) == original(array)

  spill_bytes = min(chosen.spill_bytes, Fs.files["a.transpose"].size - chosen.head_bytes())
  for (name, start, size) in [
    ("a", 0, array.bytes()),
    ("a.transpose", chosen.head_bytes(), spill_bytes),
  ] {
    for at in start + cut_at % 3..start + size by array.cell_size {
      Fs.files[name][at] ^= 1
      if checked_cells(array) is some(seen) { expect seen == original(array) }
      Fs.files[name][at] ^= 1
    }
  }
}

test "a cell that's changed while a run is going is refused by the next" {
  chosen = five_passes()
  begin(chosen)
  {
    var store = store_to_write()
    store.advance(each(0, 5, 10, 100))
    place = store.locate([1])[0]
    Fs.files["a"][place * chosen.request.array.cell_size] ^= 1
    store.advance(none)
  }

  expect resume() fails Refusal.wrong_file
}

test "a cell that's changed in the spill while a run is going keeps the job from finishing" {
  chosen = five_passes()
  array = chosen.request.array
  begin(chosen)
  {
    var store = store_to_write()
    while store.journal.record.progress.pass == 0 { store.advance(1) }
    place = store.locate([array.cells() - 1])[0]
    Fs.files["a.transpose"][chosen.head_bytes() + (place - array.cells()) * array.cell_size] ^= 1
    expect store.advance(none) fails io.Error { reason: :changed, .. }
  }

  expect resume() fails Refusal.wrong_file
}

// A refusal would tell the user that nothing was changed.
test "a journal that's cut short while a run is going is an error, and not a refusal" {
  chosen = five_passes()
  begin(chosen)
  var store = store_to_write()
  store.advance(3)
  Fs.files["a.transpose"].truncate(chosen.head_bytes())
  expect store.advance(none) fails io.Error { reason: :changed, .. }
}

data EarlyArray { shape: List<Length>, cell_size: Length }
data EarlyRequest { array: EarlyArray, order: List<Size>, limits: Limits }
data EarlyDescription { request: EarlyRequest, tiling: Tiling }
data FirstRecord { progress: Progress, pending: u64?, fingerprint: u64 }
data SecondRecord { progress: Progress, pending: u64?, fingerprint: u64, digest: Digest? }

data ThirdRecord {
  progress: Progress,
  pending: u64?,
  fingerprint: u64,
  digest: Digest?,
  tally: u64?,
}

EarlyDescription is Bytes
ThirdRecord is Bytes
FirstRecord is Bytes
SecondRecord is Bytes

fn sealed(contents: [u8], seed: u64, room: Size) -> List<u8> {
  var block = List<u8>()
  block.put_le64(xxh.xxh64(contents, seed))
  block.put_le32(u32(contents.size))
  block.extend(contents)
  block.grow_to(room, 0)
  block
}

// Rewrites the description and both records as an earlier version wrote them. The first had no
// digest, the second had no tally, and the third knew of no header.
fn write_version(version: Int) {
  found = journal_to_read()
  Request { array, order, limits } = found.plan.request
  early = EarlyArray { shape: array.shape, cell_size: array.cell_size }
  description = bytes.encode(EarlyDescription {
    request: EarlyRequest { array: early, order, limits },
    tiling: found.plan.tiling,
  })

  Record { progress, pending, fingerprint: sampled, digest, tally, .. } = found.record
  contents = match version {
    1 => bytes.encode(FirstRecord { progress, pending, fingerprint: sampled })
    2 => bytes.encode(SecondRecord { progress, pending, fingerprint: sampled, digest })
    else => bytes.encode(ThirdRecord { progress, pending, fingerprint: sampled, digest, tally })
  }

  block = sealed(contents, xxh.xxh64(description), 4096)
  io.open_to_write("a.transpose").write_at(20, sealed(description, 0, 4076) + block + block)
}

// If a number here changes, a job that an earlier build began can't be resumed by this one. Keep
// the old behavior for such jobs, or give the journal's first line a new number.
test "the file and the journal are the same at each stage as in earlier versions" {
  (version, expected) =
    each((1, u64(11990949886645267251)), (2, 7580555455300503549), (3, 14205972020388815430))
  chosen = five_passes()
  begin(chosen)
  write_version(version)
  var stages = xxh.Xxh64.new()
  while not resume(1) {
    write_version(version)
    stages.add(Fs.files["a"])
    stages.add(Fs.files["a.transpose"])
  }

  expect stages.digest() == expected
  expect_finished(chosen.request)
}

test "a job that the first version began goes on from any stop, and is checked by samples" {
  chosen = five_passes()
  begin(chosen)
  Disk.power_loss_after = 20 * each(0..=max_five_pass_changes / 20)
  _ = resume() catch io.Error(_) { false }
  Disk.restart(1)
  write_version(1)
  expect resume() and resume()
  expect_finished(chosen.request)

  Fs.files["a"] = original(chosen.request.array)
  expect resume() fails Refusal.wrong_file
}

test "changes can be accepted in a job that the first version began" {
  chosen = five_passes()
  array = chosen.request.array
  begin(chosen)
  write_version(1)
  Fs.files["a"].fill(9)
  expect resume() fails Refusal.wrong_file

  open_changed(io.open_to_write("a", create: false), journal_to_write()).accept_changes()
  expect resume()
  expect every_cell(array) == List.filled(array.bytes(), u8(9))
}

test "a run that finishes an earlier version's job checks the result by its digest, if it has one" {
  version = each(1, 2, 3)
  is_changed = each(false, true)
  begin(five_passes())
  write_version(version)
  var store = store_to_write()
  store.work("a", false, 3)
  if is_changed { Fs.files["a"].fill(9) }
  if is_changed and version > 1 {
    expect store.work("a", false, none) fails ChangedDuringRun {}
  } else {
    expect store.work("a", false, none) succeeds
  }
}
