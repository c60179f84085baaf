import ./model { SmallLength }

test "any window is padded with zeros, and trimmed back" (
  narrow: SmallLength,
  extra: SmallLength,
  cell_size: SmallLength,
  from: u8,
  to: u8,
) {
  rows = Rows { count: 4, narrow, wide: narrow + extra }
  cells = model.cell_bytes(model.numbers(4 * narrow), cell_size)
  var whole = List<u8>()
  for row in cells.chunks(narrow * cell_size) {
    whole.extend(row)
    whole.grow_by(extra * cell_size, 0)
  }

  start = Int(from) % rows.padded_size()
  end = rows.padded_size() - Int(to) % (rows.padded_size() - start)
  held = cells[rows.cells_before(start) * cell_size..rows.cells_before(end) * cell_size]

  var padded = List.filled((end - start) * cell_size, u8(255))
  rows.pad(start, cell_size, held, edit padded)
  expect padded == whole[start * cell_size..end * cell_size]

  var trimmed = List.filled(held.size, u8(255))
  rows.trim(start, cell_size, padded, edit trimmed)
  expect trimmed == held
}
