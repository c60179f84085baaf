// What a plan costs if it runs without a stop. All but the time are upper bounds.
import ./npy
import ./passes { Cursor, Pass }
import ./plan as plans { Plan, block_bytes }
import ./request { Array }
import ./samples

// The disk that times are estimated for, which is a modest SSD.
const bytes_per_second = 500e6
const seconds_per_request = 0.0001
const seconds_per_sync = 0.002

// A batch syncs its copy in the journal, the array, the spill, and two copies of two records.
const syncs_per_batch = 7

// Starting and finishing sync the array, the journal and their folder.
const syncs_per_job = 8

// A .npy header goes through this many stages, and each ends with two copies of a record.
const header_stages = 4

pub data Cost { batches: i128, bytes_read: i128, bytes_written: i128, syncs: i128, seconds: F64 }

// A run reads every cell once before it moves any. That may take in the spill, if it's a resume.
// It reads them again after the last batch, if there are any batches.
pub fn of(plan: Plan) -> Cost {
  // It allows for every batch that the passes can take, and every cell that those can move.
  spec moved = most_cells(plan.passes) * plan.request.array.cell_size
  claim result.batches >= most_batches(plan.passes) and result.syncs >= 7 * result.batches
  claim result.bytes_read >= moved and result.bytes_written >= 2 * moved

  price = without_checks_or_header(plan)
  reads = if plan.passes.is_empty() { 1 } else { 2 }
  checked = reads * plan.request.array.bytes() + plan.spill_bytes
  header = of_header(plan.request.array)
  Cost {
    batches: price.batches,
    bytes_read: price.bytes_read + checked + header.bytes_read,
    bytes_written: price.bytes_written + header.bytes_written,
    syncs: price.syncs + header.syncs,
    seconds: price.seconds + F64(checked) / bytes_per_second + header.seconds,
  }
}

fn of_header(array: Array) -> Cost {
  // The start of any header is read, to tell whether it's .npy.
  var bytes_read = if array.header is none { 0 } else { npy.start_bytes }
  var bytes_written = 0, syncs = 0
  if array.npy() is not none {
    // It's parsed, checked when the journal is opened, and checked again at each stage.
    bytes_read += (2 + header_stages) * array.header_bytes()

    // The mark, the rest and the magic string each take a write and a sync.
    bytes_written = npy.mark.size + array.header_bytes() + 2 * header_stages * block_bytes
    syncs = 3 + 2 * header_stages
  }

  seconds = F64(bytes_read + bytes_written) / bytes_per_second + F64(syncs) * seconds_per_sync
  Cost { batches: 0, bytes_read, bytes_written, syncs, seconds }
}

// Plans are compared by this, so that the checks and the header have no say in which is chosen.
pub fn without_checks_or_header(plan: Plan) -> Cost {
  var batches: i128 = 0, bytes: i128 = 0, runs: i128 = 0
  for at, pass in plan.passes {
    invariant batches >= max(most_batches(plan.passes[..at]), 0)
    invariant bytes >= most_cells(plan.passes[..at]) * plan.request.array.cell_size

    work = pass.work()
    batches += work.batches
    bytes += i128(work.cells) * plan.request.array.cell_size
    runs += work.runs
  }

  // The file is sampled once for the new journal, and again when that's opened.
  bytes_read = bytes + plan.head_bytes() + 2 * samples.size(plan.request.array)

  // Each batch goes to the journal and then to its place, and writes two copies of two records.
  // Opening the journal writes one more.
  bytes_written = plan.journal_bytes() + 2 * bytes + (4 * batches + 1) * block_bytes
  syncs = syncs_per_job + batches * syncs_per_batch
  seconds = F64(bytes_read + bytes_written) / bytes_per_second
    + F64(2 * runs) * seconds_per_request
    + F64(syncs) * seconds_per_sync
  Cost { batches, bytes_read, bytes_written, syncs, seconds }
}

spec fn most_batches(list: [Pass]) -> Int { list.sum(pass => pass.batches_left(Cursor {})) }

spec fn most_cells(list: [Pass]) -> Int { list.sum(pass => pass.cells_left(Cursor {})) }
