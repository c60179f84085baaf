// Values on the command line.
import settings
import ./permutation { Length }
import ./request { Array, Header, Misuse }

// Whole numbers with commas between them, as in 1000,20,30.
pub data Numbers { values: List<Size> }

pub Numbers is Shown {
  fn text(self) -> Text { @values.map(value => "{value}").join(",") }
}

pub Numbers is FromText {
  misfit = "must be whole numbers with commas between them, such as 2,0,1"

  fn read(text: Str) -> Numbers? {
    var values = List<Size>()
    for part in text.split(',') { values.push(try Size.of(try part.parse_digits(10))) }
    Numbers { values }
  }
}

// A number of bytes, as in 4096, 64K or 1.5G. The units are powers of 1,024.
pub data ByteCount { bytes: Size }

pub ByteCount is Shown {
  fn text(self) -> Text { "{@bytes}" }
}

pub ByteCount is FromText {
  misfit = "must be a size, such as 4096, 64M or 2G"

  fn read(text: Str) -> ByteCount? {
    ByteCount { bytes: try Size.of(try settings.SizeBase.binary.parse_size(text)) }
  }
}

// The array that --shape, --cell and --header state, or none if that's left to the file.
pub fn stated_array(shape: read Numbers?, cell: Length?, header: ByteCount?) -> Array? {
  (numbers, cell_size) = (try shape, try cell)
  var lengths = List<Length>()
  for length in numbers.values { lengths.push(Length.of(length) else fail Misuse.empty_axis) }
  if not request.fits(lengths, cell_size) { fail Misuse.too_large }
  header_size = Length.of(header?.bytes else 0)
  Array { shape: lengths, cell_size, header: header_size.map(size => Header { size }) }
}

expect Numbers.read("10,0,3") == Numbers { values: [10, 0, 3] }
expect Numbers.read(each("", "1,", "1,-2", "1 2", "99999999999999999999")) is none
expect ByteCount.read("1.5K") == ByteCount { bytes: 1536 }
expect ByteCount.read(each("", "-1", "big", "1000P")) is none
