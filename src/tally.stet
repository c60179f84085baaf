// A checksum that ties each cell to the place where it belongs, so it's the same before a job as
// after it.
//
// A digest can't stand in for this. It follows places and not cells, so if the same bits are
// flipped at one place twice, with a move in between, two cells are wrong and it shows neither.
import splitmix
import ./permutation { Axis, Length, Permutation }
import ./request { Request }

// Any odd number with well mixed bits would do.
const multiplier: u64 = 0xbf58_476d_1ce4_e5b9

type Width = Int where 1 <= it <= 8

// The file is cut into words of `width` bytes, which the job keeps whole. The sum has a hash of
// each word with the offset where it belongs.
pub type Tally {
  pub readonly width: Width,
  pub readonly sum: u64 = 0,
  axes: List<Axis>,   // of the words, as they lie in the file
  index: List<Size>,  // of the next word
  place: Int = 0,     // where that one belongs
}

// For the file as it is before the job, or after it.
pub fn Tally.new(request: Request, is_reordered: Bool) -> Tally {
  array = request.array
  bytes = Permutation(array.shape + [array.cell_size], request.order + [array.shape.size])
  page_bytes = bytes.page_size()
  var width: Width = 8
  while page_bytes % width != 0 { width -= 1 }

  var axes = bytes.of_pages().axes.map(axis => Axis { ..axis, stride: axis.stride * page_bytes })
  if is_reordered or axes.is_empty() {
    axes = [Axis { length: array.bytes() / width, stride: width }]
  } else if page_bytes > width {
    axes.push(Axis { length: page_bytes / width, stride: width })
  }

  Tally { width, index: List.filled(axes.size, Size(0)), axes }
}

// Takes in the next bytes of the file.
pub fn Tally.add(edit self, bytes: [u8]) {
  require bytes.size % @width == 0

  inner = @axes.size - 1
  Axis { length, stride } = @axes[inner]
  step = u64(stride) *% splitmix.increment
  width = @width
  mask = u64.max_value() >> (64 - 8 * width)
  var at = 0, words = bytes.size / width, sum = @sum
  while words > 0 {
    count = min(length - @index[inner], words)
    var key = u64(@place) *% splitmix.increment
    for _ in 0..count {
      keyed = ((bytes.le64(at) else last_word(bytes[at..])) & mask) +% key
      sum +%= keyed.mul_high(multiplier) ^ (keyed *% multiplier)
      key +%= step
      at += width
    }

    words -= count
    @advance(count)
  }

  @sum = sum
}

fn last_word(bytes: [u8]) -> u64 {
  var word: u64 = 0
  for byte in reverse bytes { word = (word <<% 8) | u64(byte) }
  word
}

// Moves along the last axis, at most to its end.
fn Tally.advance(edit self, count: Size) {
  var steps = count
  for at, axis in reverse @axes {
    @index[at] += steps
    @place += steps * axis.stride
    if @index[at] < axis.length { return }

    @index[at] = 0
    @place -= axis.length * axis.stride
    steps = 1
  }
}
