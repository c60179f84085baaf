// A few cells of a file, by which a journal can tell that it's beside the wrong one.
import splitmix
import xxh
import ./passes { Runs }
import ./request { Array }

// Only the start of a large cell is sampled.
const max_width = 64

pub type Samples { places: List<Size>, cell_size: Size, width: Size, bytes: List<u8> }

// Every pass begins at one end of the file, so the samples are densest there. Then even a job that
// has hardly begun notices that the original file was put back.
fn places(array: Array) -> List<Size> {
  var all = List<Size>(), distance = 1
  while 2 * distance <= array.cells() {
    place = distance + Int(splitmix.mix(u64(distance)) % u64(distance))
    all.extend([place, array.cells() - 1 - place])
    distance *= 2
  }

  all
}

// The bytes that `collect` reads.
pub fn size(array: Array) -> Size { places(array).size * min(array.cell_size, max_width) }

pub fn collect<E>(array: Array, read_cell: fn(Size, edit [u8]) fails E) -> Samples {
  width = min(array.cell_size, max_width)
  var bytes = List.filled(size(array), u8(0))
  for at, place in places(array) { read_cell(place, edit bytes[at * width..][..width]) }
  Samples { places: places(array), cell_size: array.cell_size, width, bytes }
}

// Keeps up with a write to the file, without reading it again.
pub fn Samples.note_write(edit self, targets: Runs, cells: [u8]) {
  require cells.size == targets.total() * @cell_size

  for at, place in @places {
    offset = targets.offset_of(place) else continue
    @bytes[at * @width..][..@width].copy_from(cells[offset * @cell_size..][..@width])
  }
}

pub fn Samples.fingerprint(self) -> u64 { xxh.xxh64(@bytes) }
