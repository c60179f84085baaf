// The header of a NumPy .npy file. It has a magic string, a version and the length of what follows,
// which is a Python dictionary that's padded with spaces:
//
//   {'descr': '<f8', 'fortran_order': False, 'shape': (365, 120, 181), }
import scan { Scanner }
import xxh
import ./permutation { Length }
import ./request { Array, Descr, Header, Npy, Version }

pub const magic: [u8] = [0x93, 'N', 'U', 'M', 'P', 'Y']

// This takes the magic string's place while a job is unfinished, so that nothing loads the file.
pub const mark: [u8] = "MOVING".bytes

// So many bytes are enough to tell a header's size.
pub const start_bytes = 12

const max_bytes = 64 << 10

pub table Fault | message: Str {
  not_npy       | "it isn't a .npy file, so give its --shape and --cell"
  version       | "the .npy version isn't 1.0, 2.0 or 3.0"
  malformed     | "the .npy header is malformed"
  too_long      | "the .npy header is above 64 KiB"
  objects       | "the .npy file holds Python objects"
  named_fields  | "the .npy file's cells have named fields"
  other_kind    | "the .npy descr isn't a kind and a size that can be reordered, such as <f8"
  no_axes       | "the .npy array has no axes"
  empty_axis    | "the .npy array has an empty axis"
  wrong_size    | "the file's size disagrees with its .npy header"
  no_room       | "the .npy header is too short to hold the new shape and fortran_order"
}

// The bytes before the dictionary.
fn prefix_bytes(version: Version) -> Size {
  if version == 1 { 10 } else { 12 }
}

fn version_of(start: [u8]) -> Version {
  if not start.starts_with(magic) { fail Fault.not_npy }
  [major, minor, ..] = start[magic.size..] else fail Fault.malformed
  if minor != 0 { fail Fault.version }
  Version.of(major) else fail Fault.version
}

// The size of the whole header, from the first bytes of its file.
pub fn size_of(start: [u8]) -> Length {
  claim if succeeds { result <= 65_536 }

  version = version_of(start)
  length = if version == 1 {
    Int(start.le16(8) else fail Fault.malformed)
  } else {
    Int(start.le32(8) else fail Fault.malformed)
  }

  if prefix_bytes(version) + length > max_bytes { fail Fault.too_long }
  prefix_bytes(version) + length
}

// Of all but the magic string, which a job replaces.
pub fn checksum(header: [u8]) -> u64 { xxh.xxh64(header[magic.size..]) }

// The array in a file of this size that begins with these bytes.
pub fn parse(start: [u8], file_size: Int) -> Array {
  claim if succeeds { result.file_bytes() == file_size }

  version = version_of(start)
  header = start.slice(0, size_of(start)) else fail Fault.malformed
  Entries { descr, is_fortran, shape } = read_entries(
    header[prefix_bytes(version)..].utf8_lossy()
  ) catch scan.ParseError(_) {
    fail Fault.malformed
  }

  cell_size = cell_size_of(descr)
  if shape.is_empty() { fail Fault.no_axes }
  var lengths = List<Length>()
  for length in shape { lengths.push(Length.of(length) else fail Fault.empty_axis) }
  if is_fortran { lengths.reverse() }
  if not request.fits(lengths, cell_size) { fail Fault.wrong_size }

  npy = Npy { version, descr: Descr(descr), is_fortran, checksum: checksum(header) }
  array = Array { shape: lengths, cell_size, header: Header { size: header.size, npy } }
  if array.file_bytes() != file_size { fail Fault.wrong_size }
  array
}

// A header for this shape, with the version, length and descr of the one that was read. It's laid
// out as NumPy does it if there's room, and otherwise as tightly as it can be.
pub fn write(npy: Npy, size: Length, shape: [Length], is_fortran: Bool) -> List<u8>? {
  claim if result is some(header) { header.size == size and header.starts_with(magic) }

  flag = if is_fortran { "True" } else { "False" }
  lengths = shape.map(length => "{length}").join(", ") + if shape.size == 1 { "," } else { "" }
  entries = "'descr': '{npy.descr}', 'fortran_order': {flag}, 'shape': ({lengths})"
  room = size - prefix_bytes(npy.version)
  var text = "\{{entries}, }"
  if text.size >= room { text = "\{{entries.replace(" ", "")}}" }
  if text.size >= room { return none }

  var header: List<u8> = magic + [u8(npy.version), 0]
  if npy.version == 1 { header.put_le16(u16(room)) } else { header.put_le32(u32(room)) }
  header.extend(text)
  header.grow_to(size - 1, ' ')
  header.push('\n')
  header
}

data Entries { descr: Text, is_fortran: Bool, shape: List<Size> }

fn read_entries(text: Str) -> Entries {
  var descr: Text? = none, is_fortran: Bool? = none, shape: List<Size>? = none
  var scanner = scan.new(text)
  scanner.expect_token("\{")
  while not scanner.eat_token("}") {
    key = read_string(edit scanner)
    scanner.expect_token(":")
    match key {
      "descr" if descr is none => {
        if scanner.eat_token("[") { fail Fault.named_fields }
        descr = read_string(edit scanner)
      }
      "fortran_order" if is_fortran is none => is_fortran = read_bool(edit scanner)
      "shape" if shape is none => shape = read_tuple(edit scanner)
      else => fail Fault.malformed
    }

    if scanner.skip_to_token() != '}' { scanner.expect_token(",") }
  }

  scanner.expect_end()
  (some(kind), some(flag), some(lengths)) = (descr, is_fortran, shape) else fail Fault.malformed
  Entries { descr: kind, is_fortran: flag, shape: lengths }
}

fn read_string(edit scanner: Scanner) -> Text {
  for quote in ["'", "\""] {
    if not scanner.eat_token(quote) { continue }
    contents: Text = scanner.eat_until_text(quote)
    scanner.expect_token(quote)
    return contents
  }

  fail Fault.malformed
}

fn read_bool(edit scanner: Scanner) -> Bool {
  if scanner.eat_token("True") { return true }
  scanner.expect_token("False")
  false
}

const digits = ascii_set("0123456789")

fn read_tuple(edit scanner: Scanner) -> List<Size> {
  var all = List<Size>()
  scanner.expect_token("(")
  while not scanner.eat_token(")") {
    number = scanner.eat_word(digits)
    if not is_number(number) { fail Fault.malformed }
    all.push(to_size(number) else fail Fault.wrong_size)
    _ = scanner.eat("L")  // Python 2 wrote this.

    // Without its comma, a single number isn't a tuple.
    if all.size == 1 or scanner.skip_to_token() != ')' { scanner.expect_token(",") }
  }

  all
}

// Python allows no leading zero.
fn is_number(text: Str) -> Bool {
  text == "0" or (text.get(0) is some('1'..='9') and text.skip(0, digits) == text.size)
}

fn to_size(text: Str) -> Size? {
  if is_number(text) { Size.of(try text.parse_digits(10)) } else { none }
}

// A descr has a byte order, a kind and a size, and a time may have a unit, as in <M8[10ns].
fn cell_size_of(descr: Str) -> Length {
  var scanner = scan.new(descr)
  _ = scanner.eat("<") or scanner.eat(">") or scanner.eat("|") or scanner.eat("=")
  kind = scanner.next() else fail Fault.other_kind
  if kind == 'O' { fail Fault.objects }
  if kind is not 'b' | 'i' | 'u' | 'f' | 'c' | 'm' | 'M' | 'S' | 'V' | 'U' { fail Fault.other_kind }

  count = to_size(scanner.eat_while(digits)) else fail Fault.other_kind
  if not (scanner.is_at_end() or (kind is 'm' | 'M' and is_time_unit(scanner.rest))) {
    fail Fault.other_kind
  }

  Length.of(if kind == 'U' { 4 * count } else { count }) else fail Fault.other_kind
}

fn is_time_unit(text: Str) -> Bool {
  var scanner = scan.new(text)
  if not scanner.eat("[") { return false }
  multiple = scanner.eat_while(digits)
  unit = scanner.eat_until(']')
  (multiple.is_empty() or to_size(multiple) is not none)
    and "Y M W D h m s ms us ns ps fs as generic".words().has(unit)
    and scanner.rest == "]"
}
