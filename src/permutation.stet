// Where each item of an array goes when its axes are reordered. The last axis varies fastest.

// The most bytes that the language can count in a size, and so the largest array.
pub const max_size = 1 << 56

pub type Length = Int where 1 <= it <= max_size

// `stride` is how far apart two neighbors along this axis end up.
pub data Axis { length: Length, stride: Length }

// The axes are in their old order. None has a length of 1, and neighbors that stay together are
// merged, so a permutation has only one form.
pub type Permutation { pub readonly axes: List<Axis> }

// Axis `order[i]` becomes axis `i`, as in NumPy's `transpose`.
pub fn Permutation.new(lengths: [Length], order: [Size]) -> Permutation {
  require is_order(order, lengths.size)

  var strides = List.filled(lengths.size, 1), stride = 1
  for axis in reverse order {
    strides[axis] = stride
    stride *= lengths[axis]
  }

  var axes = List<Axis>()
  for at, length in lengths { add_axis(edit axes, Axis { length, stride: strides[at] }) }
  Permutation { axes }
}

fn add_axis(edit axes: List<Axis>, axis: Axis) {
  if axis.length == 1 { return }
  if axes.last() is some(outer) and outer.stride == axis.length * axis.stride {
    axes[axes.size - 1] = Axis { length: outer.length * axis.length, stride: axis.stride }
  } else {
    axes.push(axis)
  }
}

// Whether `order` names each of `rank` axes exactly once.
pub fn is_order(order: [Size], rank: Size) -> Bool {
  order.size == rank and order.all(axis => axis < rank) and Set.of(order).size == rank
}

// Returns none if the product is above `max_size`.
pub fn product(lengths: [Length]) -> Length? {
  var total: Length = 1
  for length in lengths { total = try Length.of(try total.checked_mul(length)) }
  total
}

pub fn Permutation.size(self) -> Length {
  product(@axes.map(axis => axis.length)) else panic("the strides were in range")
}

pub fn Permutation.is_identity(self) -> Bool { @axes.size <= 1 }

pub fn Permutation.destination(self, index: Size) -> Size {
  var rest = index, place = 0
  for axis in reverse @axes {
    place += rest % axis.length * axis.stride
    rest /= axis.length
  }

  place
}

// A page is the longest run of items that stays in one piece.
pub fn Permutation.page_size(self) -> Length {
  if @axes.last() is some(axis) and axis.stride == 1 { axis.length } else { 1 }
}

// The same permutation, with each page counted as one item.
pub fn Permutation.of_pages(self) -> Permutation {
  page = @page_size()
  outer = if page == 1 { @axes[..] } else { @axes[..@axes.size - 1] }
  Permutation { axes: outer.map(axis => Axis { ..axis, stride: axis.stride / page }) }
}

// Applies this permutation to each of `count` arrays that lie end to end.
pub fn Permutation.repeated(self, count: Length) -> Permutation {
  var axes = List<Axis>()
  add_axis(edit axes, Axis { length: count, stride: @size() })
  for axis in @axes { add_axis(edit axes, axis) }
  Permutation { axes }
}
