import cli
import file_details
import io
import system { Disk }
import ./arguments { ByteCount, Numbers, stated_array }
import ./array_file { ChangedDuringRun }
import ./engine { changed_nothing, is_owned }
import ./journal { Home, Journal, NameLost }
import ./permutation { Length }
import ./plan { Progress }
import ./planner { NoPlanFits }
import ./refusal { Refusal }
import ./report
import ./request { Limits, Misuse, Request }
import ./store { Store }

// Only these three functions change anything on the disk.
claim never uses files except [
  files.read,
  io.open_to_write,
  io.File.lock,
  Disk.lock,
  io.File.unlock,
  engine.begin,
  engine.remove_journal,
  Store.work,
]

// A file is changed in no way but these six, which are those that `changed_nothing` names.
claim never uses files except [
  files.read,
  io.open_to_write,
  io.File.lock,
  Disk.lock,
  io.File.unlock,
  io.File.sync,
  io.sync_parent,
  io.Folder.open_to_edit,
  io.Folder.open_to_write,
  io.Folder.sync,
  io.File.write_at,
  io.File.resize,
  io.Folder.create_new,
  io.Folder.rename_new,
  io.Folder.remove,
  file_details.copy_permissions,
]

claim before io.open_to_write(_, create, _) { not create }
claim before io.Folder.open_to_write(_, _, create) { not create }

// Each of them borrows the array's locked file, or the store that holds it. So the file can't be
// closed until they return, and only the journal is ever unlocked.
claim before engine.begin(path, file, _) { is_owned(path, file) }
claim before engine.remove_journal(path, file) { is_owned(path, file) }
claim before Store.work(store, path, _, _) { is_owned(path, store.file) }
claim never uses io.File.unlock except [Journal.save_copy, journal.open_to_read]

claim never uses io.File.lock except [
  engine.own,
  Journal.save_copy,
  journal.open_to_read,
  journal.has_moved_on,
]

// A job only begins on a file of the right size, whose journal wasn't found under another name.
claim before engine.begin(path, file, plan) {
  array_file.has_size(file, plan.request.array) and journal.find_stranded(path, _) returned none
}

// The journal that a run acts on is read under that lock, so no other run has changed it since.
claim before journal.open_to_write(path) {
  engine.own(path) returned _ and engine.own.calls.size == 1
}

// That journal's own lock keeps out commands on any other file that takes the name.
claim before Store.work(_, _, _, _) {
  journal.lock_byte(_, journal.owner_byte, :exclusive) returned _
}

claim before Home.remove(_, owned) {
  owned is none or journal.lock_byte(_, journal.owner_byte, :exclusive) returned _
}

// A job's journal is all that keeps it from being run twice. It's never replaced, and it's only
// removed by `forget`, once the job is finished or before any batch may have been written, or by
// the run that's making it.
claim before journal.create(path, _, _, _) {
  journal.open_to_write(path) returned none and journal.is_name_free(path)
}

claim before Home.remove(home, owned) {
  any journal.open_to_write(array) returned found {
    array == home.path
      and if found is some(existing) {
        existing.is_finished()
          or (existing.record.progress == Progress {} and existing.record.pending is none)
      } else {
        owned is none and journal.is_name_free(array)
      }
  }
}

claim never uses Home.remove except [engine.forget]
claim never uses io.Folder.remove except [Home.remove_file]
claim never uses Home.remove_file except [journal.create, Home.remove]

// Reorders the axes of an array inside its own file, and resumes after any kill.
type Command =
  | plan(file: cli.File?, Job)  // preview a job's passes and cost
  | run(file: cli.File, Job, Pace)  // start a job, or go on with it
  | resume(file: cli.File, Pace, Resume)  // go on with a job, as it was started
  | status(file: cli.File)  // say how far a job has got
  | get(file: cli.File, index: Indexes, Get)  // print cells in hex, by their original indexes
  | forget(file: cli.File)  // drop a job that's finished or has moved nothing, to allow another

type Indexes = List<Numbers> where it.size > 0

// `Job` and `Get` each declare --shape, --cell and --header, and `stated_array` reads them for
// both. A field's comment is its help, so a shared record would change what `get --help` says.
data Job {
  // the length of each axis, with the last varying fastest, unless it's a .npy file
  shape: Numbers?,
  cell: Length?,  // the bytes in one cell, likewise
  header: ByteCount?,  // the bytes before the first cell, which are left alone (0 by default)
  order: Numbers,  // the old axes in their new order, counting from 0
  memory: ByteCount = ByteCount { bytes: 256 << 20 },  // the most memory to use
  scratch: ByteCount = ByteCount { bytes: 128 << 20 },  // the most disk space to add
}
  where (shape is none) == (cell is none), "--shape and --cell go together",
    header is none or shape is not none, "--header needs --shape and --cell"

data Pace {
  batches: Size?,  // stop after this many batches
}

data Resume {
  // take an unfinished job's cells as they now are, even if they were changed
  accept_changes: Bool,
}

data Get {
  shape: Numbers?,     // the original shape, unless the file has a job or is .npy
  cell: Length?,       // the bytes in one cell, likewise
  header: ByteCount?,  // the bytes before the first cell, likewise
}
  where (shape is none) == (cell is none), "--shape and --cell go together",
    header is none or shape is not none, "--header needs --shape and --cell"

Command is cli.Cli

Get is cli.Cli {
  shape as "--shape N,N,...", cell as "--cell BYTES", header as "--header SIZE"
}

Job is cli.Cli {
  shape as "--shape N,N,...",
  cell as "--cell BYTES",
  header as "--header SIZE",
  order as "--order A,B,...",
  memory as "--memory SIZE",
  scratch as "--scratch SIZE"
}

fn Job.limits(self) -> Limits { Limits { memory: @memory.bytes, scratch: @scratch.bytes } }

// Returns none if the shape is left to the file.
fn Job.request(self) -> Request? {
  Request.of(try stated_array(@shape, @cell, @header), @order.values, @limits())
}

fn perform(command: Command) -> Text {
  claim if command is :plan(_, _) | :status(_) | :get(_, _, _) { changed_nothing() }
  claim if fails Misuse(_) or fails NoPlanFits(_) or fails Refusal(_) { changed_nothing() }
  claim if fails Refusal(_) { Store.work never called }

  // `get` reads a cell for each index, and gives all that it read and nothing else.
  claim if succeeds and command is :get(_, indexes, _) {
    any engine.read_cells(_, _, _) returned cells {
      cells.size == indexes.size and result.bytes == report.hex_lines(cells)
    }
  }

  match command {
    :plan(file, job) => report.preview(match (file, job.request()) {
      (some(named), none) => engine.preview(named.path(), job.order.values, job.limits())
      (none, some(stated)) => planner.choose(stated)
      else => fail Misuse.file_or_shape
    })
    :run(file, job, pace) => report.status(
      if job.request() is some(stated) {
        engine.run(file.path(), stated, pace.batches)
      } else {
        engine.run_unstated(file.path(), job.order.values, job.limits(), pace.batches)
      }
    )
    :resume(file, pace, resume) => {
      report.status(engine.resume(file.path(), pace.batches, resume.accept_changes))
    }
    :status(file) => report.status(engine.status(file.path()))
    :get(file, indexes, get) => {
      stated = stated_array(get.shape, get.cell, get.header)
      cells = engine.read_cells(file.path(), stated, indexes.map(index => index.values))
      prove cells.size == indexes.size
      report.cells(cells)
    }
    :forget(file) => {
      engine.forget(file.path())
      ""
    }
  }
}

fn complain(exit_code: u8, message: Str) -> u8 {
  io.report(exit_code, "transpose: {system.unquoted_line(message)}")
}

fn main() -> u8 {
  claim before io.write_stdout(printed) {
    any perform(_) returned output { printed == output.bytes }
  }

  command = cli.read<Command>("transpose") catch e { return cli.report(e) }
  output = perform(command) catch e {
    return match e {
      io.Error(error) => complain(1, error.unquoted())
      ChangedDuringRun(_) =>
        complain(1, "the file changed during the run, so its cells may be wrong")
      NameLost(_) =>
        complain(1, "the name no longer leads to the file that was opened, so no cell was changed")
      Misuse(misuse) => complain(2, misuse.message)
      NoPlanFits(least) => complain(
        3,
        "no plan fits: it takes at least --memory {least.memory} --scratch {least.scratch}",
      )
      Refusal(refusal) => complain(4, refusal.message())
    }
  }

  io.write_stdout(output) catch e { return complain(1, "the output was lost: {e}") }
  0
}
