// Where each item of an array goes when its axes are reordered. The last axis varies fastest.
part proofs/permutation

import ./layout {
  Point, is_index, is_ordering, is_shape, names_axes, offset, offset_is_inside,
  ordering_has_every_axis, ordering_is_permutation, product_of, volume, volume_around,
  volume_ignores_order, volume_is_product,
}
import ./proofs/arithmetic {
  add_multiple, divide_in_turn, divides, divides_in_turn, divides_product, divides_scaled,
}

// The most bytes that the language can count in a size, and so the largest array.
pub const max_size = 1 << 56

pub type Length = Int where 1 <= it <= max_size

// `stride` is how far apart two neighbors along this axis end up.
pub data Axis { length: Length, stride: Length }

// The axes are in their old order. None has a length of 1, and neighbors that stay together are
// merged, so a permutation has only one form.
pub type Permutation { pub readonly axes: List<Axis> }
  claim are_digits(@axes, size_of(@axes))
  claim every axis in @axes { axis.length > 1 }

// `size` and `destination`, for claims.
pub spec fn Permutation.count(self) -> Int {
  opaque

  claim result >= 1

  size_of(@axes)
}

pub spec fn Permutation.place(self, index: Int) -> Int {
  opaque

  require index >= 0
  claim result >= 0
  claim result < @count() by { place_is_inside(@axes, size_of(@axes), index) }

  place_of(@axes, index)
}

// Where a byte goes, if each item has `width` of them.
pub spec fn Permutation.byte_place(self, width: Int, byte: Int) -> Int {
  require width >= 1, byte >= 0

  @place(byte / width) * width + byte % width
}

pub spec fn Permutation.moves_bytes(self, width: Int, input: [u8], output: [u8]) -> Bool {
  require width >= 1

  every byte in 0..input.size { output.get(@byte_place(width, byte)) == input[byte] }
}

// No two items go to one place.
pub proof fn places_are_distinct(permutation: Permutation, first: Int, second: Int) {
  require 0 <= first < permutation.count(), 0 <= second < permutation.count()
  claim (permutation.place(first) == permutation.place(second)) == (first == second)

  if permutation.place(first) == permutation.place(second) {
    places_differ(permutation.axes, size_of(permutation.axes), first, second)
  }
}

// Whether it takes each cell of an array from one order of the axes to another.
pub spec fn Permutation.reorders(
  self,
  lengths: [Int],
  from: [Int],
  to: [Int],
  index: [Int],
) -> Bool {
  require is_index(index, lengths), names_axes(from, lengths.size), names_axes(to, lengths.size)

  start = offset(lengths, from, index)
  0 <= start < @count() and @place(start) == offset(lengths, to, index)
}

// Axis `order[i]` becomes axis `i`, as in NumPy's `transpose`.
pub fn Permutation.new(lengths: [Length], order: [Size]) -> Permutation {
  require is_order(order, lengths.size)
  claim result.count() == volume(lengths, order) == product_of(lengths)
  claim every point: Point {
    if is_index(point.index, lengths) {
      result.reorders(lengths, range_list(0, lengths.size), order, point.index)
    }
  }

  var strides = List.filled(lengths.size, 1), stride = 1
  for at, axis in reverse order {
    invariant stride == volume(lengths, order[at..])
    invariant every done in at..order.size {
      strides[order[done]] == volume(lengths, order[done + 1..])
    }

    proof volume_around(lengths, order[at..], 0)
    strides[axis] = stride
    stride *= lengths[axis]
  }

  axes = List.filled_by(lengths.size, at => Axis { length: lengths[at], stride: strides[at] })
  proof volume_is_product(lengths, order)
  proof strides_are_digits(axes, lengths, order, strides)
  permutation = merged(axes)
  prove every point: Point {
    if is_index(point.index, lengths) {
      permutation.reorders(lengths, range_list(0, lengths.size), order, point.index)
    }
  } by {
    strides_reorder(axes, lengths, order, strides, point.index)
  }

  permutation
}

fn merged(plain: [Axis]) -> Permutation {
  proved require are_digits(plain, size_of(plain))
  claim stand_for(result.axes, plain)

  var axes = List<Axis>()
  for at, axis in plain {
    invariant stand_for(axes, plain[..at]) and are_digits(axes, size_of(plain))

    prove avoids(plain[..at], axis) and plain[..at + 1][..at] == plain[..at]
    add_axis(edit axes, axis)
  }

  Permutation { axes }
}

fn add_axis(edit axes: List<Axis>, axis: Axis) {
  proved require every each in axes { each.length > 1 }
  claim every each in axes { each.length > 1 }
  claim size_of(axes) == size_of(old axes) * axis.length
  claim every index in 0..size_of(axes) {
    place_of(axes, index)
      == place_of(old axes, index / axis.length) + index % axis.length * axis.stride
  }

  claim every other: Axis {
    if other.length > 1 and avoids(old axes, other) and are_apart(axis, other) {
      avoids(axes, other)
    }
  }

  claim if axis.length == 1 { axes == old axes }
  claim if avoids(old axes, axis) and are_separate(old axes) { are_separate(axes) }
  claim every each in axes {
    each.span() == axis.span() or any earlier in old axes { each.span() == earlier.span() }
  }

  if axis.length == 1 { return }
  if axes.last() is some(outer) and outer.stride == axis.length * axis.stride {
    axes[axes.size - 1] = Axis { length: outer.length * axis.length, stride: axis.stride }
  } else {
    axes.push(axis)
  }
}

// Whether `order` names each of `rank` axes exactly once.
pub fn is_order(order: [Size], rank: Size) -> Bool {
  claim result == is_ordering(order, rank)

  order.size == rank and order.all(axis => axis < rank) and Set.of(order).size == rank
}

// Returns none if the product is above `max_size`.
pub fn product(lengths: [Length]) -> Length? {
  claim if result is some(total) { total == product_of(lengths) }

  var total: Length = 1
  for length in lengths { total = try Length.of(try total.checked_mul(length)) }
  total
}

pub fn Permutation.size(self) -> Length {
  claim result == @count()

  proof size_is_product(@axes, @axes.map(axis => axis.length))
  product(@axes.map(axis => axis.length)) else panic("the strides were in range")
}

pub fn Permutation.is_identity(self) -> Bool {
  claim if result {
    every index in 0..@count() { @place(index) == index }
  }

  @axes.size <= 1
}

pub fn Permutation.destination(self, index: Size) -> Size {
  claim result == @place(index)

  var rest = index, place = 0
  for axis in reverse @axes {
    place += rest % axis.length * axis.stride
    rest /= axis.length
  }

  place
}

// A page is the longest run of items that stays in one piece.
pub fn Permutation.page_size(self) -> Length {
  if @axes.last() is some(axis) and axis.stride == 1 { axis.length } else { 1 }
}

// The same permutation, with each page counted as one item.
pub fn Permutation.of_pages(self) -> Permutation {
  spec width = @page_size()
  claim result.count() * width == @count()
  claim every index in 0..@count() {
    @place(index) == result.place(index / width) * width + index % width
  }

  page = @page_size()
  outer = if page == 1 { @axes[..] } else { @axes[..@axes.size - 1] }
  axes = outer.map(axis => Axis { ..axis, stride: axis.stride / page })
  prove every axis in outer { divides(page, axis.stride) }
  proof scaled_digits(axes, outer, page)
  prove every index in 0..size_of(@axes) {
    place_of(@axes, index) == place_of(axes, index / page) * page + index % page
  } by {
    scaled_places(axes, outer, page, index / page)
  }

  Permutation { axes }
}

// Applies this permutation to each of `count` arrays that lie end to end.
pub fn Permutation.repeated(self, count: Length) -> Permutation {
  claim result.count() == count * @count()
  claim every index in 0..result.count() {
    result.place(index) == index / @count() * @count() + @place(index % @count())
  }

  front = Axis { length: count, stride: @size() }
  var plain: List<Axis> = [front]
  plain.extend(@axes)
  proof repeated_digits(front, @axes)
  proof place_of_join([front], @axes, 0)
  prove every index in 0..size_of(plain) {
    place_of(plain, index) == index / @count() * @count() + @place(index % @count())
  } by {
    place_of_join([front], @axes, index)
    quotient_bound(index, @count(), count)
    place_wraps(@axes, index)
  }

  merged(plain)
}
