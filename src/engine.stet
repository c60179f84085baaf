// What each command does to an array and its journal. The commands are in the parts, and this file
// has what they share: opening the two, and finding out what array a file holds.
part engine_forget, engine_read, engine_run

import file_details
import io
import ./array_file { ChangedDuringRun }
import ./journal { Home, Journal, NameLost, Record }
import ./npy
import ./npy_file
import ./plan { Plan, Progress }
import ./planner { NoPlanFits }
import ./refusal { Refusal }
import ./request { Array, Limits, Request }
import ./store { Store }

pub data Status { plan: Plan, record: Record }

fn status_of(journal: Journal) -> Status { Status { plan: journal.plan, record: journal.record } }

pub spec fn changed_nothing() -> Bool {
  io.File.write_at never called
    and io.File.resize never called
    and io.Folder.create_new never called
    and io.Folder.rename_new never called
    and io.Folder.remove never called
    and file_details.copy_permissions never called
}

fn plan_for(array: Array, order: [Size], limits: Limits) -> Plan {
  request = Request.of(array, order, limits)
  if array.npy() is some(old_header)
      and npy.write(old_header, array.header_bytes(), request.new_shape(), false) is none {
    fail Refusal.npy(:no_room)
  }

  planner.choose(request)
}

// The refusal for a file whose journal wasn't found.
fn why_no_job(path: Path, file: io.File) -> Refusal {
  if not is_marked(file) { return :no_job }

  // The mark may be that of a job which has begun since.
  if read_unless_job(path, file, () => is_marked(file)) is not :no_job(true) { return :no_job }
  :lost_journal(stranded_name(path, file))
}

fn is_marked(file: io.File) -> Bool { read_start(file, npy.mark.size) == npy.mark }

// A journal is found by its array's name, so a second name would hide a job that's under way.
fn check_name(path: Path) {
  metadata = file_details.metadata(path, false) else fail io.error(path, :missing)
  if metadata.kind is :link { fail Refusal.symbolic_link }
  if metadata.kind is not :file { fail io.error(path, :not_file) }
  if metadata.links > 1 { fail Refusal.hard_link }
}

// The array in a file that has no job, as its .npy header says.
fn read_npy_array(path: Path, file: io.File) -> Array {
  start = read_start(file, npy.start_bytes)
  check_for_lost_job(path, file, start)
  npy.parse(read_start(file, npy.size_of(start)), file.size()) catch npy.Fault(fault) {
    fail Refusal.npy(fault)
  }
}

// Refuses a file that has no job, unless it can hold the array that the user stated.
fn check_stated_array(path: Path, file: io.File, array: Array) {
  // With no header, the file's first bytes are cells, and may be anything.
  start = if array.header is none { List<u8>() } else { read_start(file, npy.start_bytes) }
  check_for_lost_job(path, file, start)
  if start.starts_with(npy.magic) { fail Refusal.header_on_npy }
  check_size(file, array)
}

// A file's cells may be half moved though it has no job, if it was renamed without its journal.
fn check_for_lost_job(path: Path, file: io.File, start: [u8]) {
  stranded = stranded_name(path, file)
  if start.starts_with(npy.mark) { fail Refusal.lost_journal(stranded) }
  if stranded is some(name) { fail Refusal.stranded(name) }
}

fn stranded_name(path: Path, file: io.File) -> Text? {
  journal.find_stranded(path, file.size()).map(found => Text(found.display()))
}

// It gives fewer bytes if the file is shorter.
fn read_start(file: io.File, size: Size) -> List<u8> {
  var bytes = List.filled(size, u8(0))
  found = file.read_at(0, edit bytes)
  bytes.truncate(found)
  bytes
}

// Whether this is the file at `path`, and it was locked against other runs.
pub spec fn is_owned(path: Path, file: io.File) -> Bool {
  file.name == path.display()
    and any io.File.lock(locked, _, shared) returned _ { identical(locked, file) and not shared }
}

// Keeps out other runs until the file is dropped. It doesn't keep out readers.
fn own(path: Path) -> io.File {
  claim before io.open_to_write(_, _, _) {
    any file_details.metadata(name, follows) returned found {
      name == path and not follows and found is some(it) and it.kind is :file and it.links <= 1
    }
  }

  check_name(path)
  file = io.open_to_write(path, create: false)
  file.lock(0s) catch io.Error { reason: :busy, .. } { fail Refusal.busy }
  file
}

// What's found beside a path is only the file's own journal if that path still leads to the file.
fn own_journal(path: Path, file: io.File) -> Journal? {
  found = journal.open_to_write(path)
  if not journal.leads_to(path, file) { fail NameLost {} }
  if found is some(existing) and not existing.is_current(path) { fail NameLost {} }
  found
}

fn check_size(file: io.File, array: Array) {
  if file.size() == array.file_bytes() { return }
  fail if array.header is none { Refusal.wrong_size } else { Refusal.wrong_size_with_header }
}
