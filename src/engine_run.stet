// The commands that move cells: `run` and `resume`.
part of engine

// Starts the job, or goes on with it if it has been started. A finished job is left as it is.
pub fn run(path: Path, request: Request, max_batches: Size?) -> Status {
  // If no plan fits, no file is even opened.
  claim before run_wanted(_, _, _) { planner.choose(request) returned _ }
  claim never uses files except [run_wanted]
  claim if fails NoPlanFits(_) { changed_nothing() }
  claim if fails Refusal(_) { Store.work never called }
  claim if fails Refusal(_) { changed_nothing() }

  run_wanted(path, :planned(planner.choose(request)), max_batches)
}

// The same, for the array that the file's job, or else its .npy header, describes.
pub fn run_unstated(path: Path, order: [Size], limits: Limits, max_batches: Size?) -> Status {
  run_wanted(path, :unstated(order, limits), max_batches)
}

// The job that `run` is asked for. If its array isn't stated, it can't be planned until the file is
// open.
type Wanted = planned(Plan) | unstated(order: [Size], limits: Limits)

fn run_wanted(path: Path, take wanted: Wanted, max_batches: Size?) -> Status {
  file = own(path)
  existing = own_journal(path, file)
  plan = match take wanted {
    :planned(chosen) => {
      if existing is none { check_stated_array(path, file, chosen.request.array) }
      chosen
    }
    :unstated(order, limits) => {
      array = existing?.plan.request.array else read_npy_array(path, file)
      plan_for(array, order, limits)
    }
  }

  run_owned(path, file, existing, plan, max_batches)
}

fn run_owned(
  path: Path,
  take file: io.File,
  take existing: Journal?,
  plan: Plan,
  max_batches: Size?,
) -> Status {
  // A job that an earlier run began has its cells checked before anything is written.
  claim before io.File.write_at(_, _, _) { existing is none or Store.scan_for_changes returned _ }

  // Nor is anything else changed, and that job has to be the one that's asked for.
  claim before Store.work(_, _, _, _) {
    begin returned _
      or (check_same_job(_, plan.request) returned _ and Store.scan_for_changes returned _)
  }

  // Holes count against this run's own limit, whenever there are cells to move.
  claim before Store.work(opened, _, _, _) {
    opened.journal.is_in_order()
      or begin returned _
      or has_room(opened.file, opened.journal.plan, plan.request.limits.scratch)
  }

  claim if fails Refusal(_) { Store.work never called }
  claim if fails Refusal(_) { changed_nothing() }
  claim if succeeds { begin returned _ or Store.scan_for_changes returned _ }

  if take existing is some(started) {
    check_same_job(started, plan.request)
    return proceed(path, file, started, :check(plan.request.limits.scratch), max_batches)
  }

  begun = begin(path, file, plan) catch e {
    // A file or a folder that has gone makes other calls fail first.
    if not journal.leads_to(path, file) { fail NameLost {} }
    fail e
  }

  proceed(path, file, begun, :just_begun, max_batches) catch Refusal(_) { fail ChangedDuringRun {} }
}

pub fn resume(path: Path, max_batches: Size?, accepts_changes: Bool = false) -> Status {
  // Unless changes are accepted, the cells are checked before anything is written.
  claim before io.File.write_at(_, _, _) { accepts_changes or Store.scan_for_changes returned _ }
  claim before Store.work(_, _, _, _) { accepts_changes or Store.scan_for_changes returned _ }
  claim never uses files except [files.read, own, journal.open_to_write, Store.work]
  claim if succeeds { accepts_changes or Store.scan_for_changes returned _ }
  claim accepts_changes or Store.accept_changes never called
  claim if fails Refusal(_) { changed_nothing() and Store.work never called }

  // Holes count against the limit that the job began with.
  claim before Store.work(opened, _, _, _) {
    started = opened.journal.plan
    opened.journal.is_in_order() or has_room(opened.file, started, started.request.limits.scratch)
  }

  file = own(path)
  existing = own_journal(path, file) else fail why_no_job(path, file)
  scratch = existing.plan.request.limits.scratch
  mode: Mode = if accepts_changes { :accept_changes(scratch) } else { :check(scratch) }
  proceed(path, file, existing, mode, max_batches)
}

fn check_same_job(existing: Journal, request: Request) {
  spec started = existing.plan
  claim succeeds
    == (started.request.as_stated().array == request.as_stated().array
      and started.request.as_stated().order == request.as_stated().order
      and (existing.is_finished() or started.memory_bytes() <= request.limits.memory)
      and (existing.is_finished() or started.journal_bytes() <= request.limits.scratch))

  // Whatever `as_stated` does, it hides no difference in the array, and none in a plain one's
  // order.
  spec own_array = started.request.array
  spec given = request.array
  claim if succeeds {
    own_array.stated_shape() == given.stated_shape()
      and own_array.cell_size == given.cell_size
      and own_array.header_bytes() == given.header_bytes()
      and (own_array.is_fortran() or given.is_fortran() or started.request.order == request.order)
  }

  plan = existing.plan
  (first, again) = (plan.request.as_stated(), request.as_stated())
  if first.array != again.array or first.order != again.order {
    fail if existing.is_finished() { Refusal.other_job_finished } else { Refusal.other_job }
  }

  is_over =
    plan.memory_bytes() > request.limits.memory or plan.journal_bytes() > request.limits.scratch
  if is_over and not existing.is_finished() { fail Refusal.lower_limits }
}

fn begin(path: Path, file: io.File, plan: Plan) -> Journal {
  claim never uses files except [files.read, io.File.sync, journal.create]
  claim before journal.create(_, _, _, _) {
    plan.passes.is_empty() or has_room(file, plan, plan.request.limits.scratch)
  }

  array = plan.request.array

  // Whoever wrote the cells may not have synced them.
  file.sync()

  if not plan.passes.is_empty() { check_holes(file, plan, plan.request.limits.scratch) }

  fingerprint = array_file.fingerprint(file, array)
  checksums = array_file.scan(file, plan, is_in_order: false)
  journal.create(path, file, plan, fingerprint, checksums)
}

// Whether the file was found to take enough of the disk already that it and the whole journal
// can't add more than `scratch`, even if every hole is filled.
spec fn has_room(file: io.File, plan: Plan, scratch: Int) -> Bool {
  any file_details.metadata_of<io.File>(measured) returned found {
    identical(measured, file)
      and plan.request.array.file_bytes() + plan.journal_bytes() <= 512 * found.blocks + scratch
  }
}

// Moving cells into a hole takes more of the disk.
fn check_holes(file: io.File, plan: Plan, scratch: Size) {
  holes = plan.request.array.file_bytes() - 512 * file_details.metadata_of(file).blocks
  if holes > scratch - plan.journal_bytes() { fail Refusal.sparse(holes) }
}

// How a run takes up a job. The file's holes count against `scratch`.
type Mode =
  | just_begun  // by this run, which has read the cells and counted the holes already
  | check(scratch: Size)
  | accept_changes(scratch: Size)  // A finished job is checked all the same.

fn proceed(
  path: Path,
  take file: io.File,
  take existing: Journal,
  mode: Mode,
  max_batches: Size?,
) -> Status {
  // Even if changes are accepted, the file's size is right and a pending batch is whole.
  claim before Store.work(opened, _, _, _) {
    array_file.has_size(opened.file, opened.journal.plan.request.array)
      and (opened.journal.record.pending is none or Journal.check_batch returned _)
  }

  claim before Store.work(opened, name, _, _) { name == path and identical(opened.file, file) }
  claim before Store.work(opened, _, is_accepted, _) {
    not (is_accepted and opened.journal.is_finished())
  }

  claim if fails Refusal(_) { changed_nothing() and Store.work never called }

  is_accepted = mode is :accept_changes(_) and not existing.is_finished()
  var opened = if is_accepted {
    store.open_changed(file, existing)
  } else {
    store.open(file, existing)
  }

  if mode is :check(scratch) | :accept_changes(scratch) {
    if not opened.journal.is_in_order() { check_holes(opened.file, opened.journal.plan, scratch) }
    if not is_accepted { opened.scan_for_changes() }
  }

  opened.work(path, is_accepted, max_batches)
  status_of(opened.journal)
}
