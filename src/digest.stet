// A checksum of every cell that a job still needs, which keeps up with a batch without reading
// any other cell.
//
// It's the CRC of the array with zeros in all other places. A CRC is linear, so each run of bytes
// has a share in it that depends only on those bytes and where they are, however the runs are cut.
import crc
import ./plan { Plan }

// NVMe's polynomial, with its bits reversed. Unlike xz's, its shares don't repeat every 1 GiB or
// so, which would hide a swap of two cells that far apart.
const polynomial: u64 = 0x9a6c_9329_ac4b_c9b5
const nvme = crc.Crc64.of(polynomial)

// The spill is kept apart, as a finished job gives it back with whatever padding is left there.
pub data Digest { file: u64 = 0, spill: u64 = 0 }

// Counts the bytes that are at `at` in the padded array, or takes them out if they're counted.
pub fn Digest.toggle(edit self, plan: Plan, at: Size, bytes: [u8]) {
  end = plan.request.array.bytes()
  in_file = (end - at).clamp(0, bytes.size)
  if in_file > 0 { @file ^= share(bytes[..in_file], end - at - in_file) }
  if in_file < bytes.size {
    @spill ^= share(bytes[in_file..], end + plan.spill_bytes - at - bytes.size)
  }
}

// The CRC of these bytes followed by this many zeros. `Crc64.combine` gives the same, but is slower
// than moving a small page.
fn share(bytes: [u8], zeros: Size) -> u64 {
  var register = nvme.update_raw(0, bytes)
  for bit in 0..u64(zeros).bit_width() {
    if (zeros >> bit) & 1 == 0 { continue }
    before = replace(edit register, 0)
    for place in 0..16 {
      register ^= zero_tables[bit][16 * place + Int((before >> (4 * place)) & 15)]
    }
  }

  register
}

// Table n says what 2^n zero bytes turn each hex digit of a CRC into, by its place and its value.
const zero_tables: List<List<u64>> = List.filled_by(57, bit => zero_table(1 << bit))

fn zero_table(zeros: Size) -> List<u64> {
  factor = nvme.combine(1 << 63, 0, zeros)  // The top bit is the polynomial 1.
  List.filled_by(256, at => multiply(u64(at % 16) << (4 * (at / 16)), factor))
}

// Multiplies two polynomials, modulo the CRC's.
fn multiply(first: u64, second: u64) -> u64 {
  var product: u64 = 0, shifted = second
  for bit in reverse 0..64 {
    product ^= shifted * ((first >> bit) & 1)
    shifted = (shifted >> 1) ^ (polynomial * (shifted & 1))
  }

  product
}
