// The slow and obvious way to reorder an array, for other tests to compare with.
import ./permutation { Length }

pub type SmallLength = Int where 1 <= it <= 7
pub type SmallAxes = List<(SmallLength, u8)> where 1 <= it.size <= 4

// A generated array. Each axis has a length, and a key that sorts it into its new place.
pub data Sample { axes: SmallAxes }

pub fn Sample.shape(self) -> List<Length> { @axes.map(axis => Length(axis.0)) }

pub fn Sample.order(self) -> List<Size> {
  // Ties are broken backward, so that keys which are all zero reverse the axes.
  List.filled_by(@axes.size, axis => Size(axis)).sorted_by(axis => (@axes[axis].1, -axis))
}

// Every index of an array, in the order of its cells.
pub fn indexes(shape: [Length]) -> List<List<Int>> {
  var all: List<List<Int>> = [[]]
  for length in shape {
    all = all.flat_map(index => List.filled_by(length, step => index + [step]))
  }

  all
}

// For each place in the reordered array, the old position of the cell that belongs there.
pub fn reordered(shape: [Length], order: [Size]) -> List<Int> {
  all = indexes(shape)
  List.filled_by(all.size, at => at).sorted_by(at => order.map(axis => all[at][axis]))
}

// The bytes of cells that are told apart by their numbers.
pub fn cell_bytes(cells: [Int], cell_size: Int) -> List<u8> {
  cells.flat_map(
    cell => List.filled_by(cell_size, at => u8((cell * (at + 1) + cell / 251 + at) % 251))
  )
}

pub fn numbers(count: Int) -> List<Int> { List.filled_by(count, at => at) }

// A .npy header that holds this text, padded to `size` bytes or else as NumPy pads it.
pub fn npy_header(text: Str, version: u8 = 1, size: Size? = none) -> List<u8> {
  width = if version == 1 { 2 } else { 4 }
  length = (size else (9 + width + text.size).round_up(64)) - 8 - width
  start: List<u8> = concat([[0x93], "NUMPY", [version, 0], u32(length).le_bytes()[..width]])
  concat([start, text, " ".repeat(length - text.size - 1), "\n"])
}

// A header's text, as NumPy writes it.
pub fn npy_text(descr: Str, is_fortran: Bool, shape: [Int]) -> Text {
  flag = if is_fortran { "True" } else { "False" }
  lengths = shape.map(length => "{length}").join(", ") + if shape.size == 1 { "," } else { "" }
  "\{'descr': '{descr}', 'fortran_order': {flag}, 'shape': ({lengths}), }"
}
