// Reads an array's own file, apart from any cells in its journal. Wherever a function's name says
// "scan", it may read every cell.
import io
import ./digest { Digest }
import ./journal { Checksums, Journal, Record }
import ./plan { Plan }
import ./request { Array }
import ./samples
import ./tally { Tally }

// Cells are checked in pieces of this size, which the plan's fixed allowance of memory covers.
pub const piece_bytes = 128 << 10

// Another program got in after this run had begun to write, so it's too late for a refusal.
pub data ChangedDuringRun {}

// Whether this file was found to be as large as the array and its header.
pub spec fn has_size(file: io.File, array: Array) -> Bool {
  any io.File.size(measured) returned size {
    identical(measured, file) and size == array.file_bytes()
  }
}

// `at` counts from the first cell.
pub fn read_at(file: io.File, array: Array, at: Size, edit into: [u8]) {
  if file.read_at(array.header_bytes() + at, edit into) < into.size { fail file.error(:changed) }
}

pub fn fingerprint(file: io.File, array: Array) -> u64 {
  samples
    .collect(array, (place, edit into) => read_at(file, array, place * array.cell_size, edit into))
    .fingerprint()
}

// Reads the cells of a job that hasn't moved one yet, or has moved them all.
pub fn scan(file: io.File, plan: Plan, is_in_order: Bool) -> Checksums {
  end = plan.request.array.bytes()
  var digest = Digest {}, tally = Tally(plan.request, is_in_order)
  var buffer = List.filled(min(piece_bytes - piece_bytes % tally.width, end), u8(0))
  for at in 0..end by buffer.size {
    edit piece = buffer[..min(buffer.size, end - at)]
    read_at(file, plan.request.array, at, edit piece)
    digest.toggle(plan, at, piece)
    tally.add(piece)
  }

  Checksums { digest, tally: tally.sum }
}

// Whether the whole file was read, and found to be as the record says.
pub spec fn is_as_recorded(record: Record) -> Bool {
  any scan(_, _, _) returned found {
    (record.digest is some(saved) and found.digest.file == saved.file)
      and if record.tally is some(tally) { found.tally == tally }
  }
}

// Reads the whole of a file whose job hasn't moved a cell yet, or has moved them all.
pub fn scan_matches_record(file: io.File, journal: Journal) -> Bool {
  found = scan(file, journal.plan, journal.is_in_order())
  journal.record.digest?.file == found.digest.file
    and (journal.record.tally else found.tally) == found.tally
}
