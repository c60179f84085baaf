import ./plan { Tiling }
import ./request { Array, Limits, Request }

// A file of 35 bytes, and a spill of 13.
fn padded_plan() -> Plan {
  limits = Limits { memory: 1 << 30, scratch: 1 << 30 }
  request = Request { array: Array { shape: [5, 7], cell_size: 1 }, order: [1, 0], limits }
  Plan.of(request, Tiling { tile: [3, 2], sorts_first: false }) else panic("the limits are ample")
}

type Place = Int where 0 <= it <= 48

test "however its runs are cut, a digest is the CRC of the bytes that are counted" (
  bytes: [u8; 48],
  runs: List<(Place, Place)>,
) {
  var digest = Digest {}, counted = List.filled(48, u8(0))
  for (first, second) in runs {
    (start, end) = (min(first, second), max(first, second))
    digest.toggle(padded_plan(), start, bytes[start..end])
    for at in start..end { counted[at] ^= bytes[at] }
  }

  expect digest
    == Digest { file: nvme.update_raw(0, counted[..35]), spill: nvme.update_raw(0, counted[35..]) }
}

test "a share is right at any distance from the end" (bytes: List<u8>, zeros: Size) {
  expect share(bytes, zeros) == nvme.combine(nvme.update_raw(0, bytes), 0, zeros)
}

// Digests are saved, so this can't change while a job may be in progress.
expect share("cell", 1 << 56) == 1724575217720177416
