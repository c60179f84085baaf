// Lengthens or shortens every row of an array, so that an axis of any length divides into tiles.
part proofs/padding

import ./permutation { Length, max_size }

// Rows of `narrow` cells, which take `wide` cells each when they're padded.
pub data Rows { count: Length, narrow: Length, wide: Length }
  where narrow < wide and count <= max_size / wide

pub fn Rows.padded_size(self) -> Length { @count * @wide }

// Where a cell is once the rows are padded.
pub fn Rows.padded_place(self, cell: Size) -> Size {
  claim result == @widened(cell)

  cell / @narrow * @wide + cell % @narrow
}

// The number of cells before a place in the padded rows, not counting padding.
pub fn Rows.cells_before(self, place: Size) -> Size {
  claim result == @narrowed(place)

  place / @wide * @narrow + min(place % @wide, @narrow)
}

// Fills `padded`, a window on the padded rows that begins at `start`, from the cells that it holds.
pub fn Rows.pad(self, start: Size, cell_size: Length, cells: [u8], edit padded: [u8]) {
  claim @agree(start, cell_size, cells, padded, padded.size)

  padded.fill(0)
  @each_run(start, cell_size, padded.size, (narrow_at, wide_at, size) => {
    padded[wide_at..wide_at + size].copy_from(cells[narrow_at..narrow_at + size])
  })
}

// The reverse of `pad`.
pub fn Rows.trim(self, start: Size, cell_size: Length, padded: [u8], edit cells: [u8]) {
  claim @agree(start, cell_size, cells, padded, padded.size)

  @each_run(start, cell_size, padded.size, (narrow_at, wide_at, size) => {
    cells[narrow_at..narrow_at + size].copy_from(padded[wide_at..wide_at + size])
  })
}

// Visits each row's part of a window, with its offset without padding and with it, and its size.
// Those are all in bytes.
fn Rows.each_run(
  self,
  start: Size,
  cell_size: Length,
  window_bytes: Size,
  visit: fn(Int, Int, Int),
) {
  var column = start % @wide, narrow_at = 0, wide_at = 0
  while wide_at < window_bytes {
    invariant wide_at >= window_bytes or @is_run_at(start, cell_size, column, narrow_at, wide_at)
    invariant every byte in 0..min(wide_at, window_bytes) {
      @cell_byte(start, cell_size, byte) < narrow_at
    }

    proof next_run(self, start, cell_size, column, narrow_at, wide_at)
    if column < @narrow {
      size = min((@narrow - column) * cell_size, window_bytes - wide_at)
      visit(narrow_at, wide_at, size)
      narrow_at += size
    }

    wide_at += (@wide - column) * cell_size
    column = 0
  }
}

// `padded_place` and `cells_before`, for claims.
pub spec fn Rows.widened(self, cell: Int) -> Int {
  opaque

  require cell >= 0
  claim result >= cell

  cell / @narrow * @wide + cell % @narrow
}

pub spec fn Rows.narrowed(self, place: Int) -> Int {
  opaque

  require place >= 0
  claim 0 <= result <= place

  place / @wide * @narrow + min(place % @wide, @narrow)
}

// Whether a place is in use when the rows are padded from `edge` on, and not before it.
pub spec fn Rows.occupies(self, edge: Int, place: Int) -> Bool {
  require edge >= 0

  0 <= place < @narrowed(edge) or edge <= place < @count * @wide
}

// Where a byte of a window that begins at `start` is among the window's cells, or -1 if it's
// padding.
pub spec fn Rows.cell_byte(self, start: Size, cell_size: Length, byte: Int) -> Int {
  opaque

  require byte >= 0

  place = start + byte / cell_size
  if place % @wide >= @narrow { return -1 }
  (@narrowed(place) - @narrowed(start)) * cell_size + byte % cell_size
}

// Whether the first `count` bytes of a window are these cells, apart from its padding.
pub spec fn Rows.agree(
  self,
  start: Size,
  cell_size: Length,
  cells: [u8],
  padded: [u8],
  count: Int,
) -> Bool {
  every byte in 0..min(count, padded.size) {
    at = @cell_byte(start, cell_size, byte)
    at == -1 or cells.get(at) == padded[byte]
  }
}
