// How places with padding compare with places without it.
part of padding

pub proof fn widen_row(rows: Rows, row: Int, column: Int) {
  require 0 <= row < rows.count, 0 <= column < rows.narrow
  claim 0 <= row * rows.narrow + column < rows.count * rows.narrow
  claim rows.widened(row * rows.narrow + column) == row * rows.wide + column
}

pub proof fn is_trimmed_back(rows: Rows, cell: Int) {
  require cell >= 0

  spec place = rows.widened(cell)
  claim place % rows.wide < rows.narrow and rows.narrowed(place) == cell
  claim if cell < rows.count * rows.narrow { place < rows.count * rows.wide }
}

// The run that begins `wide_at` bytes into a window, in this column of its row.
spec fn Rows.is_run_at(
  self,
  start: Size,
  cell_size: Length,
  column: Int,
  narrow_at: Int,
  wide_at: Int,
) -> Bool {
  wide_at >= 0
    and wide_at % cell_size == 0
    and column == (start + wide_at / cell_size) % @wide
    and narrow_at == (@narrowed(start + wide_at / cell_size) - @narrowed(start)) * cell_size
}

proof fn byte_of_run(
  rows: Rows,
  start: Size,
  cell_size: Length,
  column: Int,
  narrow_at: Int,
  wide_at: Int,
  byte: Int,
) {
  require rows.is_run_at(start, cell_size, column, narrow_at, wide_at)
  require wide_at <= byte < wide_at + (rows.wide - column) * cell_size
  claim rows.cell_byte(start, cell_size, byte)
    == if byte - wide_at < (rows.narrow - column) * cell_size {
      narrow_at + byte - wide_at
    } else {
      -1
    }

  place = start + wide_at / cell_size
  cells = (byte - wide_at) / cell_size
  division_is_unique(byte, cell_size, wide_at / cell_size + cells, (byte - wide_at) % cell_size)
  quotient_bound(byte - wide_at, cell_size, rows.wide - column)
  quotient_bound(byte - wide_at, cell_size, rows.narrow - column)
  prove if column + cells < rows.narrow {
    rows.narrowed(place + cells) == rows.narrowed(place) + cells
  }
}

proof fn next_run(
  rows: Rows,
  start: Size,
  cell_size: Length,
  column: Int,
  narrow_at: Int,
  wide_at: Int,
) {
  require rows.is_run_at(start, cell_size, column, narrow_at, wide_at)

  spec end = wide_at + (rows.wide - column) * cell_size
  claim rows.is_run_at(
    start,
    cell_size,
    0,
    narrow_at + max(rows.narrow - column, 0) * cell_size,
    end,
  )
  claim every byte in wide_at..end {
    rows.cell_byte(start, cell_size, byte)
      == if byte - wide_at < (rows.narrow - column) * cell_size {
        narrow_at + byte - wide_at
      } else {
        -1
      }
  } by {
    byte_of_run(rows, start, cell_size, column, narrow_at, wide_at, byte)
  }

  division_is_unique(end, cell_size, wide_at / cell_size + rows.wide - column, 0)
}
