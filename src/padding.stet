// Lengthens or shortens every row of an array, so that an axis of any length divides into tiles.
import ./permutation { Length, max_size }

// Rows of `narrow` cells, which take `wide` cells each when they're padded.
pub data Rows { count: Length, narrow: Length, wide: Length }
  where narrow < wide and count <= max_size / wide

pub fn Rows.padded_size(self) -> Length { @count * @wide }

// Where a cell is once the rows are padded.
pub fn Rows.padded_place(self, cell: Size) -> Size {
  claim result == @widened(cell)

  cell / @narrow * @wide + cell % @narrow
}

// The number of cells before a place in the padded rows, not counting padding.
pub fn Rows.cells_before(self, place: Size) -> Size {
  claim result == @narrowed(place)

  place / @wide * @narrow + min(place % @wide, @narrow)
}

// Fills `padded`, a window on the padded rows that begins at `start`, from the cells that it holds.
pub fn Rows.pad(self, start: Size, cell_size: Length, cells: [u8], edit padded: [u8]) {
  padded.fill(0)
  @each_run(start, cell_size, padded.size, (narrow_at, wide_at, size) => {
    padded[wide_at..wide_at + size].copy_from(cells[narrow_at..narrow_at + size])
  })
}

// The reverse of `pad`.
pub fn Rows.trim(self, start: Size, cell_size: Length, padded: [u8], edit cells: [u8]) {
  @each_run(start, cell_size, padded.size, (narrow_at, wide_at, size) => {
    cells[narrow_at..narrow_at + size].copy_from(padded[wide_at..wide_at + size])
  })
}

// Visits each row's part of a window, with its offset without padding and with it, and its size.
// Those are all in bytes.
fn Rows.each_run(
  self,
  start: Size,
  cell_size: Length,
  window_bytes: Size,
  visit: fn(Size, Size, Size),
) {
  var column = start % @wide, narrow_at = 0, wide_at = 0
  while wide_at < window_bytes {
    if column < @narrow {
      size = min((@narrow - column) * cell_size, window_bytes - wide_at)
      visit(narrow_at, wide_at, size)
      narrow_at += size
    }

    wide_at += (@wide - column) * cell_size
    column = 0
  }
}

// A padded cell is found again, and counts as one cell.
pub proof fn trimming_undoes_padding(rows: Rows, cell: Size) {
  require cell < rows.count * rows.narrow

  claim rows.cells_before(rows.padded_place(cell)) == cell
  claim rows.cells_before(rows.padded_place(cell) + 1) == cell + 1
}

// Padding works from the end, so once it has written from `place` on, the cells that it hasn't
// moved must all be before `place`. Trimming works from the start, and needs the same to be true.
pub proof fn unmoved_cells_are_spared(rows: Rows, place: Size) {
  claim rows.cells_before(place) <= place
}

// `padded_place` and `cells_before`, for claims.
pub spec fn Rows.widened(self, cell: Int) -> Int {
  opaque

  require cell >= 0
  claim result >= cell

  cell / @narrow * @wide + cell % @narrow
}

pub spec fn Rows.narrowed(self, place: Int) -> Int {
  opaque

  require place >= 0
  claim 0 <= result <= place

  place / @wide * @narrow + min(place % @wide, @narrow)
}

// Whether a place is in use when the rows are padded from `edge` on, and not before it.
pub spec fn Rows.occupies(self, edge: Int, place: Int) -> Bool {
  require edge >= 0

  0 <= place < @narrowed(edge) or edge <= place < @count * @wide
}

pub proof fn whole_rows(rows: Rows) {
  claim rows.narrowed(rows.count * rows.wide) == rows.count * rows.narrow

  index_splits(rows.count, 0, rows.wide)
}

pub proof fn narrowing_keeps_order(rows: Rows, first: Int, second: Int) {
  require 0 <= first <= second
  claim rows.narrowed(first) <= rows.narrowed(second)

  prove first / rows.wide <= second / rows.wide
}

pub proof fn is_cell(rows: Rows, place: Int) {
  require place >= 0, place % rows.wide < rows.narrow
  claim rows.widened(rows.narrowed(place)) == place

  index_splits(place / rows.wide, place % rows.wide, rows.narrow)
}

pub proof fn is_before(rows: Rows, cell: Int, edge: Int) {
  require cell >= 0, edge >= 0
  claim (rows.widened(cell) < edge) == (cell < rows.narrowed(edge))

  place = rows.widened(cell)
  index_splits(cell / rows.narrow, cell % rows.narrow, rows.wide)
  index_splits(cell / rows.narrow, cell % rows.narrow + 1, rows.wide)
  prove rows.narrowed(place) == cell and rows.narrowed(place + 1) == cell + 1
  if place < edge {
    narrowing_keeps_order(rows, place + 1, edge)
  } else {
    narrowing_keeps_order(rows, edge, place)
  }
}

pub proof fn widen_row(rows: Rows, row: Int, column: Int) {
  require 0 <= row < rows.count, 0 <= column < rows.narrow
  claim 0 <= row * rows.narrow + column < rows.count * rows.narrow
  claim rows.widened(row * rows.narrow + column) == row * rows.wide + column

  index_splits(row, column, rows.narrow)
  quotient_bound(row * rows.narrow + column, rows.narrow, rows.count)
}

pub proof fn is_trimmed_back(rows: Rows, cell: Int) {
  require 0 <= cell < rows.count * rows.narrow

  spec place = rows.widened(cell)
  claim place < rows.count * rows.wide
    and place % rows.wide < rows.narrow
    and rows.narrowed(place) == cell

  whole_rows(rows)
  is_before(rows, cell, rows.count * rows.wide)
  index_splits(cell / rows.narrow, cell % rows.narrow, rows.wide)
}
