// Lengthens or shortens every row of an array, so that an axis of any length divides into tiles.
import ./permutation { Length, max_size }

// Rows of `narrow` cells, which take `wide` cells each when they're padded.
pub data Rows { count: Length, narrow: Length, wide: Length }
  where narrow < wide and count <= max_size / wide

pub fn Rows.padded_size(self) -> Length { @count * @wide }

// Where a cell is once the rows are padded.
pub fn Rows.padded_place(self, cell: Size) -> Size { cell / @narrow * @wide + cell % @narrow }

// The number of cells before a place in the padded rows, not counting padding.
pub fn Rows.cells_before(self, place: Size) -> Size {
  place / @wide * @narrow + min(place % @wide, @narrow)
}

// Fills `padded`, a window on the padded rows that begins at `start`, from the cells that it holds.
pub fn Rows.pad(self, start: Size, cell_size: Length, cells: [u8], edit padded: [u8]) {
  padded.fill(0)
  @each_run(start, cell_size, padded.size, (narrow_at, wide_at, size) => {
    padded[wide_at..wide_at + size].copy_from(cells[narrow_at..narrow_at + size])
  })
}

// The reverse of `pad`.
pub fn Rows.trim(self, start: Size, cell_size: Length, padded: [u8], edit cells: [u8]) {
  @each_run(start, cell_size, padded.size, (narrow_at, wide_at, size) => {
    cells[narrow_at..narrow_at + size].copy_from(padded[wide_at..wide_at + size])
  })
}

// Visits each row's part of a window, with its offset without padding and with it, and its size.
// Those are all in bytes.
fn Rows.each_run(
  self,
  start: Size,
  cell_size: Length,
  window_bytes: Size,
  visit: fn(Size, Size, Size),
) {
  var column = start % @wide, narrow_at = 0, wide_at = 0
  while wide_at < window_bytes {
    if column < @narrow {
      size = min((@narrow - column) * cell_size, window_bytes - wide_at)
      visit(narrow_at, wide_at, size)
      narrow_at += size
    }

    wide_at += (@wide - column) * cell_size
    column = 0
  }
}

// A padded cell is found again, and counts as one cell.
pub proof fn trimming_undoes_padding(rows: Rows, cell: Size) {
  require cell < rows.count * rows.narrow

  claim rows.cells_before(rows.padded_place(cell)) == cell
  claim rows.cells_before(rows.padded_place(cell) + 1) == cell + 1
}

// Padding works from the end, so once it has written from `place` on, the cells that it hasn't
// moved must all be before `place`. Trimming works from the start, and needs the same to be true.
pub proof fn unmoved_cells_are_spared(rows: Rows, place: Size) {
  claim rows.cells_before(place) <= place
}
