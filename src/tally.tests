import ./model { Sample }
import ./request { Array, Limits }

type CellSize = Int where 1 <= it <= 20
type Words = Int where 1 <= it <= 40

fn request_for(shape: [Length], cell_size: Length, order: [Size]) -> Request {
  Request { array: Array { shape, cell_size }, order, limits: Limits { memory: 0, scratch: 0 } }
}

fn sum_of(request: Request, is_reordered: Bool, bytes: [u8], piece: Words) -> u64 {
  var tally = Tally(request, is_reordered)
  for chunk in bytes.chunks(piece * tally.width) { tally.add(chunk) }
  tally.sum
}

test "however the file is cut, its tally is the same in both orders, unless a bit has changed" (
  sample: Sample,
  cell_size: CellSize,
  pieces: (Words, Words),
  bit: u32,
) {
  request = request_for(sample.shape(), cell_size, sample.order())
  before = model.cell_bytes(model.numbers(request.array.cells()), cell_size)
  var after = model.cell_bytes(model.reordered(sample.shape(), sample.order()), cell_size)
  expected = sum_of(request, false, before, pieces.0)
  expect sum_of(request, true, after, pieces.1) == expected

  after[bit / 8 % after.size] ^= 1 << (bit % 8)
  expect sum_of(request, true, after, pieces.1) != expected
}

test "no two arrays of zeros with a bit or two set have the same tally" {
  request = request_for([2, 3], each(1, 3, 8), [1, 0])
  bits = 8 * request.array.bytes()
  var bytes = List.filled(request.array.bytes(), u8(0))
  var seen = Set.of([sum_of(request, true, bytes, 40)])
  for first in 0..bits {
    for second in first..bits {
      bytes.fill(0)
      for bit in [first, second] { bytes[bit / 8] |= 1 << (bit % 8) }
      seen.add(sum_of(request, true, bytes, 40))
    }
  }

  expect seen.size == 1 + bits * (bits + 1) / 2
}

// Tallies are saved, so this can't change while a job may be in progress.
expect sum_of(request_for([2, 3], 12, [1, 0]), false, "cells!".repeat(12), 5) == 7063429234717067853
