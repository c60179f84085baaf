// The journal, FILE.transpose, holds these in order:
//
//   the job's description, which never changes
//   two copies of the record, which says how far the job has got
//   the spill, which is the part of the padded array that runs past the end of FILE
//   the batch that's being written
//
// It has its full size before any cell moves. A finished job keeps only the first two parts.
part journal_home, journal_locks, journal_names

import bytes { Bytes }
import file_details
import io
import system { Disk }
import unix { FileInfo }
import xxh
import ./digest { Digest }
import ./marking { Stage }
import ./plan { Plan, Progress, Tiling, block_bytes }
import ./refusal { Refusal }
import ./request { Request }

// The passes are worked out again from the description. So a change in how they're listed or cut
// into batches needs a new number here.
const magic = "transpose journal 1\n"

const zeros_bytes = 256 << 10

data Description { request: Request, tiling: Tiling }

pub data Record {
  progress: Progress,
  // If this is set, the next batch is in the journal with this checksum, and may be partly written.
  pending: u64?,
  // Of cells sampled from the file, as it will be once any pending batch is written.
  fingerprint: u64,
  // Of the occupied places, apart from a pending batch's sources. So it covers nothing that a crash
  // could tear. A job that was begun before there were digests has none.
  digest: Digest? = none,
  // Of the cells that the job began with. It has none if it was begun before there were tallies, or
  // once changes have been accepted.
  tally: u64? = none,
  // How far an unfinished job has got with its .npy header.
  stage: Stage? = none,
}

// Of a whole array, before any cell has moved or once they all have.
pub data Checksums { digest: Digest, tally: u64 }

Description is Bytes { is_saved = true }
Record is Bytes { is_saved = true }

pub type Journal {
  pub readonly file: io.File,
  seed: u64,                    // ties the records to their description
  is_first_copy_suspect: Bool,  // whether the last run may have stopped while saving that copy
  pub readonly plan: Plan,
  pub readonly record: Record,
  pub readonly may_move_on: Bool = false,  // whether a run can change the record while this is open
}

// Whether a write stays between these two offsets.
pub spec fn is_within(at: Int, data: [u8], start: Int, end: Int) -> Bool {
  start <= at and at + data.size <= end
}

fn write_draft(take file: io.File, plan: Plan, fingerprint: u64, checksums: Checksums) -> Journal {
  claim before io.File.write_at(written, at, data) {
    written.name == file.name and is_within(at, data, 0, plan.journal_bytes())
  }

  // A .npy job starts with its mark still to be written.
  claim before bytes.encode<Record>(first) {
    plan.request.array.npy() is none or first.stage is some(:marking)
  }

  description = bytes.encode(Description { request: plan.request, tiling: plan.tiling })
  room = plan.description_bytes() - magic.size
  stage: Stage? = if plan.request.array.npy() is none { none } else { :marking }
  record = Record {
    progress: Progress {},
    pending: none,
    fingerprint,
    digest: checksums.digest,
    tally: checksums.tally,
    stage,
  }

  seed = xxh.xxh64(description)
  block = seal(bytes.encode(record), seed, block_bytes)
  head = concat([magic, seal(description, 0, room), block, block])
  file.write_at(0, head)

  // Writing the zeros takes the space now, so that a full disk is found before any cell moves.
  zeros = List.filled(min(zeros_bytes, plan.journal_bytes() - head.size), u8(0))
  for at in head.size..plan.journal_bytes() by zeros_bytes {
    file.write_at(at, zeros.first_items(plan.journal_bytes() - at))
  }

  file.sync()
  Journal { file, seed, is_first_copy_suspect: false, plan, record }
}

// A link that leads nowhere may be to a disk that's away, so it doesn't mean that there's no job.
fn exists(array: Path) -> Bool {
  path = path_for(array)
  found = file_details.metadata(path, false) else return false
  if found.kind is :link and io.stat(path) is none { fail Refusal.broken_link }
  true
}

// Returns none if there's no journal. Until the result is dropped, no other command can run the job
// or drop it.
pub fn open_to_write(array: Path) -> Journal? {
  if not exists(array) { return none }

  file = io.open_to_write(path_for(array), create: false)
  if not try_own(file) { fail Refusal.busy }
  load(file)
}

// Returns none if there's no journal. Until the result is dropped, a job that's running can't
// change the record, so it can't overwrite anything that the record points to. But a run that's
// stuck behind earlier readers isn't held up any further, and then the result `may_move_on`.
pub fn open_to_read(array: Path) -> Journal? {
  file = try open_if_there(array)
  has_turn = give_way(file)
  file.lock(shared: true)
  found = load(file)
  if not has_turn { found.file.unlock() }
  Journal { ..found, may_move_on: not has_turn }
}

// Whether the job has changed this record. If not, it has overwritten nothing that this points to.
pub fn has_moved_on(array: Path, record: Record) -> Bool {
  file = open_if_there(array) else return true
  file.lock(shared: true)
  load(file).record != record
}

fn open_if_there(array: Path) -> io.File? {
  if not exists(array) { return none }

  // It may have been forgotten since.
  file_details.open_regular_file(path_for(array)) catch io.Error { reason: :missing, .. } { none }
}

fn load(take file: io.File) -> Journal {
  if file.read_exact(0, magic.size) != magic.bytes { fail Refusal.not_a_journal }
  description = read_sealed(file, magic.size, 0) else fail Refusal.damaged
  job = bytes.try_decode<Description>(description) else fail Refusal.damaged
  plan = Plan.of(job.request, job.tiling) else fail Refusal.damaged

  seed = xxh.xxh64(description)
  first = read_sealed(file, record_at(plan, 0), seed)
  second = read_sealed(file, record_at(plan, 1), seed)
  is_first_copy_suspect = second is not none and first != second
  record =
    bytes.try_decode<Record>(first else second else fail Refusal.damaged) else fail Refusal.damaged

  is_cut_short = record.progress.pass < plan.passes.size and file.size() < plan.journal_bytes()
  if record.progress.pass > plan.passes.size or is_cut_short { fail Refusal.damaged }
  Journal { file, seed, is_first_copy_suspect, plan, record }
}

fn record_at(plan: Plan, index: Int) -> Int { plan.description_bytes() + index * block_bytes }

// Whether every cell is in its place. A .npy header may not be yet.
pub fn Journal.is_in_order(self) -> Bool { @record.progress.pass == @plan.passes.size }

pub fn Journal.is_finished(self) -> Bool { @is_in_order() and @record.stage is none }

// A pending batch may be partly written. If there are no cells to move, what counts is the .npy
// header's shape, which may be the new one at any later stage than these.
pub fn Journal.has_moved_nothing(self) -> Bool {
  @record.progress == Progress {}
    and @record.pending is none
    and (not @is_in_order() or @record.stage is some(:marking | :marked))
}

// What the last run wrote may read back and still not be on the disk, if it was killed before a
// sync or the sync failed. So a run calls this before it builds on the record.
pub fn Journal.settle(self, array: Path) {
  io.sync_parent(path_for(array))
  if @is_first_copy_suspect { @save_copy(0, @record) }
  @save_copy(1, @record)
}

// The copies are saved one after the other, so a crash can tear only one. Nothing acts on a record
// until both have it, so it's safe to resume from either.
pub fn Journal.commit(edit self, record: Record) {
  claim if succeeds {
    Journal.save_copy(_, 0, record) returned _ and Journal.save_copy(_, 1, record) returned _
  }

  @save_copy(0, record)
  @save_copy(1, record)
  @record = record
}

fn Journal.save_copy(self, index: Int, record: Record) {
  proved require 0 <= index <= 1
  claim before io.File.write_at(file, at, data) {
    identical(file, @file) and is_within(at, data, @plan.description_bytes(), @plan.head_bytes())
  }

  claim if succeeds {
    after io.File.write_at(_, _, _) returned _ { io.File.sync returned _ }
  }

  claim if succeeds { io.File.write_at returned _ }

  lock_record(@file)
  @file.write_at(record_at(@plan, index), seal(bytes.encode(record), @seed, block_bytes))
  unlock_record(@file)
  @file.sync()
}

fn Journal.batch_at(self) -> Int { @plan.head_bytes() + @plan.spill_bytes }

// Returns the checksum for the record.
pub fn Journal.save_batch(self, cells: [u8]) -> u64 {
  require @record.pending is none, cells.size <= @plan.batch_bytes
  claim before io.File.write_at(file, at, data) {
    identical(file, @file)
      and is_within(at, data, @plan.head_bytes() + @plan.spill_bytes, @plan.journal_bytes())
  }

  claim if succeeds {
    after io.File.write_at(_, _, _) returned _ { io.File.sync returned _ }
  }

  claim if succeeds { io.File.write_at(_, _, cells) returned _ }

  @file.write_at(@batch_at(), cells)
  @file.sync()
  xxh.xxh64(cells)
}

// Fails unless the first `size` bytes of the batch are the ones that the record names.
pub fn Journal.check_batch(self, size: Size) {
  var checksum = xxh.Xxh64.new()
  @file.read_with(at: @batch_at(), max_bytes: size, chunk => checksum.add(chunk))
  if @record.pending != checksum.digest() { fail Refusal.damaged }
}

// Reads the whole of the pending batch, which may have been changed since `check_batch` saw it.
pub fn Journal.load_batch(self, edit cells: [u8]) {
  @read_batch(0, edit cells)
  if @record.pending != xxh.xxh64(cells) { fail @file.error(:changed) }
}

// The journal had its full size when it was opened, so a short read means that someone has cut it
// since. That's no refusal, as cells may have moved by now.
pub fn Journal.read_batch(self, at: Size, edit into: [u8]) {
  if @file.read_at(@batch_at() + at, edit into) < into.size { fail @file.error(:changed) }
}

pub fn Journal.read_spill(self, at: Size, edit into: [u8]) {
  if @file.read_at(@plan.head_bytes() + at, edit into) < into.size { fail @file.error(:changed) }
}

pub fn Journal.write_spill(self, at: Size, cells: [u8]) {
  require at + cells.size <= @plan.spill_bytes
  claim before io.File.write_at(file, start, data) {
    identical(file, @file)
      and is_within(start, data, @plan.head_bytes(), @plan.head_bytes() + @plan.spill_bytes)
  }

  @file.write_at(@plan.head_bytes() + at, cells)
}

pub fn Journal.sync_spill(self) {
  claim if succeeds and @plan.spill_bytes > 0 { io.File.sync returned _ }

  if @plan.spill_bytes > 0 { @file.sync() }
}

// Gives back the scratch space.
pub fn Journal.shrink(self) {
  require @is_in_order()
  claim before io.File.resize(file, size) { identical(file, @file) and size == @plan.head_bytes() }

  @file.resize(@plan.head_bytes())
  @file.sync()
}

// A sealed part has a checksum, a size and the contents, and then zeros to fill its room.
const seal_bytes = 12

fn seal(contents: [u8], seed: u64, room: Size) -> List<u8> {
  require seal_bytes + contents.size <= room
  claim result.size == room

  var sealed = List<u8>()
  sealed.put_le64(xxh.xxh64(contents, seed))
  sealed.put_le32(u32(contents.size))
  sealed.extend(contents)
  sealed.grow_to(room, 0)
  sealed
}

// Returns none if it's torn or damaged.
fn read_sealed(file: io.File, at: Int, seed: u64) -> List<u8>? {
  head = try file.read_exact(at, seal_bytes)
  size = Int(head.load_le32(8))

  // The size may be damaged too, so no memory is taken for it until the checksum has matched.
  var checksum = xxh.Xxh64.new(seed)
  file.read_with(at: at + seal_bytes, max_bytes: size, chunk => checksum.add(chunk))
  if checksum.digest() != head.load_le64(0) { return none }
  file.read_exact(at + seal_bytes, size)
}
