// Why a shuffle puts every byte in its place, whatever order its loops are in. Each write is a copy
// that belongs there, and every place gets one.
part of tiles

// Whether these steps copy the byte at `from` to `to`.
spec fn reaches(steps: [Step], width: Int, from: Int, to: Int) -> Bool {
  claim if result { from >= 0 and to >= 0 }

  if steps.size == 0 { return from == to and 0 <= to and to < width }
  step = steps[0]
  any at in 0..step.length {
    reaches(steps[1..], width, from - at * step.input, to - at * step.output)
  }
}

spec fn is_copy(steps: [Step], width: Int, input: [u8], to: Int, value: u8) -> Bool {
  opaque

  any from in 0..input.size { reaches(steps, width, from, to) and input[from] == value }
}

// Whether all that has been written is such copies.
spec fn has_only_copies(
  steps: [Step],
  width: Int,
  input: [u8],
  before: [u8],
  output: [u8],
) -> Bool {
  output.size == before.size and every to in 0..output.size {
    output[to] == before[to] or is_copy(steps, width, input, to, output[to])
  }
}

spec fn has_all_copies(steps: [Step], width: Int, input: [u8], output: [u8]) -> Bool {
  every to in 0..output.size {
    every from in 0..input.size {
      if reaches(steps, width, from, to) { is_copy(steps, width, input, to, output[to]) }
    }
  }
}

// Whether one page of a plane has been copied.
spec fn has_page(
  columns: Step,
  rows: Step,
  width: Int,
  input: [u8],
  output: [u8],
  column: Int,
  row: Int,
) -> Bool {
  start = column * columns.output + row * rows.output
  every to in max(start, 0)..min(start + width, output.size) {
    is_copy([columns, rows], width, input, to, output[to])
  }
}

// How far the copy of a plane has got: to this square, and to this page in it.
spec data Corner { left: Int, top: Int, column: Int, row: Int }

spec fn Corner.is_past(self, column: Int, row: Int) -> Bool {
  column < @left
    or (column < @left + square
      and (row < @top
        or (row < @top + square and (column < @column or (column == @column and row < @row)))))
}

spec fn is_copied_to(
  columns: Step,
  rows: Step,
  width: Int,
  input: [u8],
  before: [u8],
  output: [u8],
  corner: Corner,
) -> Bool {
  has_only_copies([columns, rows], width, input, before, output)
    and every column in 0..columns.length {
      every row in 0..rows.length {
        if corner.is_past(column, row) {
          has_page(columns, rows, width, input, output, column, row)
        }
      }
    }
}

proof fn page_is_copy(columns: Step, rows: Step, width: Int, input: [u8], column: Int, row: Int) {
  spec from = column * columns.input + row * rows.input
  spec to = column * columns.output + row * rows.output

  require 0 <= column < columns.length, 0 <= row < rows.length, from + width <= input.size

  claim every byte in to..to + width {
    is_copy([columns, rows], width, input, byte, input[from + byte - to])
  }
}

// Whether the first `count` positions along the outermost step have been copied.
spec fn has_first_copies(steps: [Step], width: Int, input: [u8], output: [u8], count: Int) -> Bool {
  steps.first() is some(step) and every to in 0..output.size {
    every from in 0..input.size {
      every at in 0..count {
        if reaches(steps[1..], width, from - at * step.input, to - at * step.output) {
          is_copy(steps, width, input, to, output[to])
        }
      }
    }
  }
}

proof fn copy_one_more(
  steps: [Step],
  width: Int,
  input: [u8],
  first: [u8],
  before: [u8],
  output: [u8],
  at: Int,
) {
  require steps.size > 0, 0 <= at < steps[0].length

  spec skipped = at * steps[0].input
  spec start = at * steps[0].output

  require skipped <= input.size,
    start <= output.size == before.size,
    output[..start] == before[..start]
  require has_only_copies(steps, width, input, first, before),
    has_first_copies(steps, width, input, before, at)
  require has_only_copies(steps[1..], width, input[skipped..], before[start..], output[start..])
  require has_all_copies(steps[1..], width, input[skipped..], output[start..])

  claim has_only_copies(steps, width, input, first, output)
    and has_first_copies(steps, width, input, output, at + 1)

  prove every to in 0..output.size {
    output[to] == before[to] or is_copy(steps, width, input, to, output[to])
  }
}

// Any step can be taken first.
proof fn take_first(steps: [Step], width: Int, from: Int, to: Int, chosen: Int) {
  require 0 <= chosen < steps.size

  spec step = steps[chosen]
  claim reaches(steps, width, from, to) == any at in 0..step.length {
    reaches(steps.without(chosen), width, from - at * step.input, to - at * step.output)
  }

  decreases chosen

  if chosen == 0 {} else {
    (outer, rest) = (steps[0], steps[1..].without(chosen - 1))
    prove steps.without(chosen)[1..] == rest and steps.without(chosen)[0] == outer
    prove every first in 0..outer.length {
      reaches(steps[1..], width, from - first * outer.input, to - first * outer.output)
        == any at in 0..step.length {
          reaches(
            rest,
            width,
            from - first * outer.input - at * step.input,
            to - first * outer.output - at * step.output,
          )
        }
    } by {
      take_first(
        steps[1..],
        width,
        from - first * outer.input,
        to - first * outer.output,
        chosen - 1,
      )
    }
  }
}

proof fn any_order(first: [Step], second: [Step], width: Int, from: Int, to: Int) {
  require is_permutation(first, second)
  claim reaches(first, width, from, to) == reaches(second, width, from, to)
  decreases first.size

  if first.first() is some(step) {
    if second.find(step) is some(chosen) {
      take_first(second, width, from, to, chosen)
      prove every at in 0..step.length {
        reaches(first[1..], width, from - at * step.input, to - at * step.output)
          == reaches(second.without(chosen), width, from - at * step.input, to - at * step.output)
      } by {
        any_order(
          first[1..],
          second.without(chosen),
          width,
          from - at * step.input,
          to - at * step.output,
        )
      }
    }
  }
}

spec fn is_step_for(step: Step, axes: [Axis], at: Int, width: Int) -> Bool {
  0 <= at < axes.size
    and step.length == axes[at].length
    and step.input == size_of(axes[at + 1..]) * width
    and step.output == axes[at].stride * width
}

// Where a byte goes when these axes move pages of this width.
spec fn byte_place(axes: [Axis], width: Int, from: Int) -> Int {
  require width >= 1, from >= 0

  place_of(axes, from / width) * width + from % width
}

proof fn outermost_axis(axes: [Axis], width: Int, at: Int, rest: Int) {
  require axes.size > 0,
    width >= 1,
    0 <= at < axes[0].length,
    0 <= rest < size_of(axes[1..]) * width

  spec from = at * (size_of(axes[1..]) * width) + rest
  claim 0 <= from < size_of(axes) * width
  claim byte_place(axes, width, from)
    == at * (axes[0].stride * width) + byte_place(axes[1..], width, rest)

  inner = size_of(axes[1..])
  division_is_unique(from, width, at * inner + rest / width, rest % width)
  index_splits(at, rest / width, inner)
  permutations.place_of_join(axes[..1], axes[1..], from / width)
  permutations.place_wraps(axes[1..], from / width)
  prove size_of(axes[..1]) == axes[0].length and place_of(axes[..1], at) == at * axes[0].stride
}

proof fn steps_follow_axes(steps: [Step], axes: [Axis], width: Int, from: Int, to: Int) {
  require width >= 1,
    steps.size == axes.size,
    every at in 0..steps.size { is_step_for(steps[at], axes, at, width) }
  claim reaches(steps, width, from, to)
    == (0 <= from < size_of(axes) * width and to == byte_place(axes, width, from))
  decreases steps.size

  if steps.first() is some(step) {
    prove is_step_for(step, axes, 0, width)

    prove every at in 0..step.length {
      if reaches(steps[1..], width, from - at * step.input, to - at * step.output) {
        0 <= from < size_of(axes) * width and to == byte_place(axes, width, from)
      }
    } by {
      steps_follow_axes(steps[1..], axes[1..], width, from - at * step.input, to - at * step.output)
      outermost_axis(axes, width, at, from - at * step.input)
    }

    if 0 <= from < size_of(axes) * width and to == byte_place(axes, width, from) {
      at = from / step.input
      permutations.place_of_join(axes[..1], axes[1..], 0)
      prove axes[..1] + axes[1..] == axes and size_of(axes[..1]) == step.length
      quotient_bound(from, step.input, step.length)
      outermost_axis(axes, width, at, from % step.input)
      steps_follow_axes(steps[1..], axes[1..], width, from - at * step.input, to - at * step.output)
      prove reaches(steps[1..], width, from - at * step.input, to - at * step.output)
    }
  }
}

proof fn one_source(pages: Permutation, width: Int, first: Int, second: Int) {
  require width >= 1, 0 <= first < pages.count() * width, 0 <= second < pages.count() * width
  claim 0 <= pages.byte_place(width, first) < pages.count() * width
  claim if pages.byte_place(width, first) == pages.byte_place(width, second) { first == second }

  permutations.places_are_distinct(pages, first / width, second / width)
}

// `plain` has a step for each axis, in their order, and `steps` has the same ones in any order.
proof fn copies_are_right(
  pages: Permutation,
  width: Int,
  plain: [Step],
  steps: [Step],
  input: [u8],
  output: [u8],
) {
  require width >= 1,
    input.size == output.size == pages.count() * width,
    is_permutation(steps, plain)
  require plain.size == pages.axes.size,
    every at in 0..plain.size { is_step_for(plain[at], pages.axes, at, width) }
  require has_all_copies(steps, width, input, output)
  claim pages.moves_bytes(width, input, output)

  prove every from in 0..input.size {
    every to in 0..output.size {
      reaches(steps, width, from, to) == (to == pages.byte_place(width, from))
    }
  } by {
    any_order(steps, plain, width, from, to)
    steps_follow_axes(plain, pages.axes, width, from, to)
  }

  prove every from in 0..input.size {
    output.get(pages.byte_place(width, from)) == input[from]
  } by {
    to = pages.byte_place(width, from)
    prove every other in 0..input.size {
      if reaches(steps, width, other, to) { other == from }
    } by {
      one_source(pages, width, other, from)
    }
  }
}

// A page's cells move together.
proof fn pages_are_cells(
  cells: Permutation,
  pages: Permutation,
  page: Int,
  cell_size: Int,
  from: Int,
) {
  require page >= 1, cell_size >= 1, 0 <= from < cells.count() * cell_size
  require every index in 0..cells.count() {
    cells.place(index) == pages.place(index / page) * page + index % page
  }

  claim cells.byte_place(cell_size, from) == pages.byte_place(page * cell_size, from)
}
