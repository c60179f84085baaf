import system { FakeDisk }
import ./permutation { Length }
import ./request { Array, Header, Limits, Npy }

fn disk_with_array() -> FakeDisk {
  var disk = FakeDisk.new()
  disk.files["a"] = List.filled(35, 0)
  disk.garbles_torn_writes = true
  disk
}

with Fs, Disk, FileInfo, FileControl = disk_with_array()

fn sample_plan() -> Plan {
  limits = Limits { memory: 1 << 30, scratch: 1 << 30 }
  request = Request { array: Array { shape: [5, 7], cell_size: 1 }, order: [1, 0], limits }
  Plan.of(request, Tiling { tile: [3, 2], sorts_first: false }) else panic("the limits are ample")
}

const no_checksums = Checksums { digest: Digest {}, tally: 0 }

fn reopen() -> Journal { open_to_write("a") else panic("it was created") }

fn created() -> Journal { create("a", io.open("a"), sample_plan(), 0, no_checksums) }

fn record_of(pass: Size) -> Record {
  Record { progress: Progress { pass }, pending: none, fingerprint: 0, digest: Digest {}, tally: 0 }
}

fn flip(at: Int) { Fs.files["a.transpose"][at] ^= 1 }

test "a journal has its full size at once, and reads back" {
  expect open_to_read("a") is none
  var journal = created()
  expect Fs.files["a.transpose"].size == sample_plan().journal_bytes()
  expect journal.plan.passes == sample_plan().passes and journal.record == record_of(0)

  journal.commit(record_of(5))
  journal.shrink()
  expect Fs.files["a.transpose"].size == 3 * 4096
  _ = take journal
  expect reopen().is_finished()
}

test "a disk with no room for the journal is left as it was" {
  Fs.free_bytes = sample_plan().journal_bytes() - 1
  expect created() fails io.Error { reason: :full, .. }
  expect Fs.files.keys() == ["a"]
}

test "a journal doesn't replace one that has appeared since it was looked for" {
  io.save("a.transpose", "another job's")
  expect created() fails io.Error { reason: :exists, .. }
  expect io.list_names(".") == ["a", "a.transpose"]
    and io.read_text("a.transpose") == "another job's"
}

test "a power cut leaves the old record or the new one, even while an earlier failure is settled" {
  var journal = created()
  Fs.failing_changes = [each(0..5)]
  journal.commit(record_of(1)) catch _ {}
  Fs.failing_changes = []
  _ = take journal

  seen = reopen().record
  Disk.power_loss_after = each(0..7)
  is_settled = {
    reopen().settle("a")
    true
  } catch _ {
    false
  }

  Disk.restart(each(0..6))
  left = reopen().record
  expect left == seen or (not is_settled and left == record_of(0))
}

test "one copy of the record is enough, and none is refused" {
  var journal = created()
  journal.commit(record_of(2))
  _ = take journal
  (first, second) = each((4096, 8192), (8192, 4096))
  within = each(0, 8, 11, 12)
  flip(first + within)
  expect reopen().record == record_of(2)
  flip(second + within)
  expect reopen() fails Refusal.damaged
}

test "a damaged description or batch is refused" {
  var journal = created()
  journal.commit(Record { ..record_of(0), pending: journal.save_batch("cells") })
  expect journal.check_batch(5) succeeds
  flip(journal.batch_at() + 4)
  expect journal.check_batch(5) fails Refusal.damaged
  _ = take journal
  flip(each(20, 28, 31, 35))
  expect reopen() fails Refusal.damaged
  flip(0)
  expect reopen() fails Refusal.not_a_journal
}

test "a journal that was cut short is refused" {
  _ = created()
  Fs.files["a.transpose"].truncate(sample_plan().journal_bytes() - 1)
  expect reopen() fails Refusal.damaged
}

test "a description fits its room, however long its numbers and its descr" {
  rank = each(1, 100, 112, 113, 120, 121)
  npy = Npy { version: 3, descr: "x".repeat(64), is_fortran: true, checksum: u64.max_value() }
  shape: List<Length> = List.filled_by(rank, axis => if axis == 0 { 1 << 28 } else { 1 })
  array = Array { shape, cell_size: 1 << 28, header: Header { size: 1 << 56, npy } }
  limits = Limits { memory: 1 << 56, scratch: 1 << 56 }
  request = Request { array, order: List.filled_by(rank, axis => Size(axis)), limits }
  chosen = Plan.of(request, Tiling { tile: [1], sorts_first: false }) else panic("it has no pass")
  _ = create("a", io.open("a"), chosen, 0, no_checksums)
  expect reopen().plan == chosen
}
