// Reorders the axes of an array that's in memory.
import ./permutation { Length, Permutation }

// A square of this many pages on a side is copied at a time, so that both ends stay in the cache.
const square = 16

// An axis, with the bytes between its neighbors in the input and in the output.
data Step { length: Length, input: Size, output: Size }

pub fn shuffle(permutation: Permutation, cell_size: Length, input: [u8], edit output: [u8]) {
  require input.size == permutation.size() * cell_size, output.size == input.size

  if permutation.is_identity() {
    output.copy_from(input)
    return
  }

  page_bytes = permutation.page_size() * cell_size
  var steps = List<Step>(), stride = page_bytes
  for axis in reverse permutation.of_pages().axes {
    steps.push(Step { length: axis.length, input: stride, output: axis.stride * page_bytes })
    stride *= axis.length
  }

  // The axes that vary fastest in the input and in the output go last.
  steps.sort_by(step => -min(step.input, step.output))
  copy_planes(steps, page_bytes, input, edit output)
}

fn copy_planes(steps: [Step], page_bytes: Size, input: [u8], edit output: [u8]) {
  if steps is [columns, rows] {
    // With a constant width, copying a page takes one load and one store.
    match page_bytes {
      1 => copy_plane(columns, rows, 1, input, edit output)
      2 => copy_plane(columns, rows, 2, input, edit output)
      4 => copy_plane(columns, rows, 4, input, edit output)
      8 => copy_plane(columns, rows, 8, input, edit output)
      16 => copy_plane(columns, rows, 16, input, edit output)
      else => copy_plane(columns, rows, page_bytes, input, edit output)
    }

    return
  }

  step = steps[0]
  for at in 0..step.length {
    copy_planes(steps[1..], page_bytes, input[at * step.input..], edit output[at * step.output..])
  }
}

inline fn copy_plane(columns: Step, rows: Step, width: Size, input: [u8], edit output: [u8]) {
  for left in 0..columns.length by square {
    for top in 0..rows.length by square {
      for column in left..min(left + square, columns.length) {
        var from = column * columns.input + top * rows.input
        var to = column * columns.output + top * rows.output
        for _ in top..min(top + square, rows.length) {
          output[to..to + width].copy_from(input[from..from + width])
          from += rows.input
          to += rows.output
        }
      }
    }
  }
}
