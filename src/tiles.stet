// Reorders the axes of an array that's in memory.
part proofs/tiles

import ./permutation as permutations { Axis, Length, Permutation, place_of, size_of }
import ./proofs/arithmetic { divide_in_turn }

// A square of this many pages on a side is copied at a time, so that both ends stay in the cache.
const square = 16

// An axis, with the bytes between its neighbors in the input and in the output.
data Step { length: Length, input: Size, output: Size }

pub fn shuffle(permutation: Permutation, cell_size: Length, input: [u8], edit output: [u8]) {
  require input.size == permutation.size() * cell_size, output.size == input.size
  claim permutation.moves_bytes(cell_size, input, output)

  if permutation.is_identity() {
    output.copy_from(input)
    return
  }

  page_bytes = permutation.page_size() * cell_size
  var steps = List<Step>(), stride = page_bytes
  pages = permutation.of_pages()
  for at, axis in reverse pages.axes {
    invariant steps.size == pages.axes.size - at
      and stride == size_of(pages.axes[at..]) * page_bytes
    invariant every i in 0..steps.size {
      is_step_for(steps[i], pages.axes, pages.axes.size - 1 - i, page_bytes)
    }

    proof permutations.place_of_join([axis], pages.axes[at + 1..], 0)
    steps.push(Step { length: axis.length, input: stride, output: axis.stride * page_bytes })
    stride *= axis.length
  }

  spec plain = steps.reversed()

  // The axes that vary fastest in the input and in the output go last.
  steps.sort_by(step => -min(step.input, step.output))
  copy_planes(steps, page_bytes, input, edit output)
  proof copies_are_right(pages, page_bytes, plain, steps, input, output)
  prove every byte in 0..input.size {
    permutation.byte_place(cell_size, byte) == pages.byte_place(page_bytes, byte)
  } by {
    pages_are_cells(permutation, pages, permutation.page_size(), cell_size, byte)
  }
}

fn copy_planes(steps: [Step], page_bytes: Size, input: [u8], edit output: [u8]) {
  claim has_only_copies(steps, page_bytes, input, old output, output)
  claim has_all_copies(steps, page_bytes, input, output)

  if steps is [columns, rows] {
    // With a constant width, copying a page takes one load and one store.
    match page_bytes {
      1 => copy_plane(columns, rows, 1, input, edit output)
      2 => copy_plane(columns, rows, 2, input, edit output)
      4 => copy_plane(columns, rows, 4, input, edit output)
      8 => copy_plane(columns, rows, 8, input, edit output)
      16 => copy_plane(columns, rows, 16, input, edit output)
      else => copy_plane(columns, rows, page_bytes, input, edit output)
    }

    return
  }

  step = steps[0]
  for at in 0..step.length {
    // A later slice may overlap an earlier one, but it only writes bytes that belong there.
    invariant has_only_copies(steps, page_bytes, input, old output, output)
    invariant has_first_copies(steps, page_bytes, input, output, at)

    spec before = output
    copy_planes(steps[1..], page_bytes, input[at * step.input..], edit output[at * step.output..])
    proof copy_one_more(steps, page_bytes, input, old output, before, output, at)
  }
}

inline fn copy_plane(columns: Step, rows: Step, width: Size, input: [u8], edit output: [u8]) {
  claim has_only_copies([columns, rows], width, input, old output, output)
  claim has_all_copies([columns, rows], width, input, output)

  for left in 0..columns.length by square {
    for top in 0..rows.length by square {
      invariant is_copied_to(columns, rows, width, input, old output, output, Corner {
        left,
        top,
        column: left,
        row: top,
      })

      for column in left..min(left + square, columns.length) {
        invariant is_copied_to(columns, rows, width, input, old output, output, Corner {
          left,
          top,
          column,
          row: top,
        })

        var from = column * columns.input + top * rows.input
        var to = column * columns.output + top * rows.output
        for row in top..min(top + square, rows.length) {
          invariant from == column * columns.input + row * rows.input
            and to == column * columns.output + row * rows.output
          invariant is_copied_to(columns, rows, width, input, old output, output, Corner {
            left,
            top,
            column,
            row,
          })

          output[to..to + width].copy_from(input[from..from + width])
          proof page_is_copy(columns, rows, width, input, column, row)
          from += rows.input
          to += rows.output
        }
      }
    }
  }
}
