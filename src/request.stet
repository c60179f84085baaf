// What the user asks for.
import ./layout { Point, is_index, offset, product_of }
import ./permutation { Length, is_order, product }

// The bytes that come before a file's cells. Unless they're a .npy header, they're left alone.
pub data Header { size: Length, npy: Npy? = none }

pub type Version = Int where 1 <= it <= 3

// No kind, size and unit of time add up to more than this.
pub type Descr = Text where it.size <= 64

// What a .npy header said when it was read, apart from the shape.
pub data Npy { version: Version, descr: Descr, is_fortran: Bool, checksum: u64 }

// The shape is that of the cells as they're stored, with the last axis varying fastest. For a .npy
// file in Fortran's order, that's the reverse of the one that the user goes by.
pub data Array { shape: List<Length>, cell_size: Length, header: Header? = none }
  where fits(shape, cell_size)

pub fn fits(shape: [Length], cell_size: Length) -> Bool {
  product(shape) is some(cells) and cells <= permutation.max_size / cell_size
}

pub fn Array.cells(self) -> Length {
  claim result == product_of(@shape)

  product(@shape) else panic("an Array's size is in range")
}

pub fn Array.bytes(self) -> Length {
  claim result == product_of(@shape) * @cell_size

  @cells() * @cell_size
}

pub fn Array.header_bytes(self) -> Size { @header?.size else 0 }

pub fn Array.file_bytes(self) -> Int { @header_bytes() + @bytes() }

pub fn Array.npy(self) -> read Npy? { (try @header).npy }

pub fn Array.is_fortran(self) -> Bool { @npy() is some(npy) and npy.is_fortran }

// The shape that the user goes by.
pub fn Array.stated_shape(self) -> List<Length> {
  if @is_fortran() { @shape.reversed() } else { @shape }
}

pub spec fn Array.stored(self, index: [Int]) -> [Int] {
  if @is_fortran() { index.reversed() } else { index }
}

// Turns an index that the user gave into one for the stored shape.
pub fn Array.stored_index(self, index: [Size]) -> List<Size> {
  claim result == @stored(index)

  if @is_fortran() { index.reversed() } else { index }
}

// The array as --shape, --cell and --header would give it.
pub fn Array.as_stated(self) -> Array {
  Array {
    shape: @stated_shape(),
    cell_size: @cell_size,
    header: @header.map(header => Header { size: header.size, npy: none }),
  }
}

// The position of a cell in the original file, or none if the array has no such cell.
pub fn Array.cell_at(self, index: [Size]) -> Size? {
  claim (result is not none) == is_index(index, @shape)
  claim if result is some(found) { found == offset(@shape, range_list(0, @shape.size), index) }

  if index.size != @shape.size { return none }

  var cell = 0
  for axis, length in @shape {
    if index[axis] >= length { return none }
    cell = cell * length + index[axis]
  }

  cell
}

// In bytes.
pub data Limits { memory: Size, scratch: Size }

// Axis `order[i]` of the array, as it's stored, is to become axis `i`.
pub data Request { array: Array, order: List<Size>, limits: Limits }
  where is_order(order, array.shape.size)

pub table Misuse | message: Str {
  empty_axis     | "an axis can't have a length of 0"
  too_large      | "the array can't be larger than 64 PiB"
  bad_order      | "--order has to name each axis once, counting from 0"
  file_or_shape  | "plan takes either a file, or --shape and --cell"
}

// `order` is the one that the user gave.
pub fn Request.of(array: Array, order: [Size], limits: Limits) -> Request {
  claim succeeds == is_order(order, array.shape.size)
  claim if succeeds { result.array == array and result.limits == limits }

  // Each cell is to end up where the user's own shape, order and index put it.
  claim if succeeds {
    every point: Point {
      if is_index(point.index, array.stated_shape()) {
        offset(array.shape, result.order, array.stored(point.index))
          == offset(array.stated_shape(), order, point.index)
      }
    }
  } by {
    if array.is_fortran() { layout.mirrored(array.shape, order, result.order) }
  }

  if not is_order(order, array.shape.size) { fail Misuse.bad_order }
  Request { array, order: array.renumbered(order), limits }
}

// Turns the user's numbers for some axes into those of the stored shape, or back.
pub fn Array.renumbered(self, axes: [Size]) -> List<Size> {
  if @is_fortran() { axes.map(axis => @shape.size - 1 - axis) } else { axes }
}

// The request as the command line would give it.
pub fn Request.as_stated(self) -> Request {
  Request { array: @array.as_stated(), order: @array.renumbered(@order), limits: @limits }
}

pub fn Request.new_shape(self) -> List<Length> { @order.map(axis => @array.shape[axis]) }

test "a cell is found by its index, with the last axis varying fastest" {
  array = Array { shape: [2, 3, 4], cell_size: 8 }
  expect array.cell_at([0, 0, 1]) == 1 and array.cell_at([1, 2, 3]) == 23
  expect array.cell_at([0, 3, 0]) is none and array.cell_at([1, 2]) is none
}
