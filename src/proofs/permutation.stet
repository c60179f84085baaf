// Why a permutation gives each item a place of its own. Each axis is one digit of a place, and no
// two digits overlap.
part of permutation

pub spec fn size_of(axes: [Axis]) -> Int {
  claim result >= 1

  axis = axes.last() else return 1
  size_of(axes[..axes.size - 1]) * axis.length
}

pub spec fn place_of(axes: [Axis], index: Int) -> Int {
  require index >= 0
  claim result >= 0

  axis = axes.last() else return 0
  place_of(axes[..axes.size - 1], index / axis.length) + index % axis.length * axis.stride
}

spec fn Axis.span(self) -> Int { @length * @stride }

spec fn Axis.digit(self, place: Int) -> Int { place / @stride % @length }

spec fn are_apart(first: Axis, second: Axis) -> Bool {
  divides(first.span(), second.stride) or divides(second.span(), first.stride)
}

spec fn avoids(axes: [Axis], other: Axis) -> Bool {
  every axis in axes { are_apart(axis, other) }
}

spec fn are_separate(axes: [Axis]) -> Bool {
  every j in 0..axes.size {
    every i in 0..j { are_apart(axes[i], axes[j]) }
  }
}

// Whether these axes are separate digits of the places below `total`.
spec fn are_digits(axes: [Axis], total: Int) -> Bool {
  are_separate(axes) and every axis in axes { divides(axis.span(), total) }
}

// Filling in a digit that was 0 carries nothing.
proof fn fill_digit(place: Int, axis: Axis, value: Int) {
  require place >= 0, axis.digit(place) == 0, 0 <= value < axis.length
  claim axis.digit(place + value * axis.stride) == value
  claim (place + value * axis.stride) / axis.span() == place / axis.span()
}

proof fn fill_digit_below(place: Int, axis: Axis, value: Int, above: Int) {
  require place >= 0, axis.digit(place) == 0, 0 <= value < axis.length
  require above >= 1, divides(axis.span(), above)
  claim (place + value * axis.stride) / above == place / above

  fill_digit(place, axis, value)
  divide_in_turn(place, axis.span(), above / axis.span())
}

proof fn fill_other_digit(place: Int, axis: Axis, value: Int, other: Axis) {
  require place >= 0, axis.digit(place) == 0, 0 <= value < axis.length, are_apart(axis, other)
  claim other.digit(place + value * axis.stride) == other.digit(place)

  if divides(axis.span(), other.stride) {
    fill_digit_below(place, axis, value, other.stride)
  } else {
    times = value * (axis.stride / other.span())
    prove value * axis.stride == times * other.length * other.stride
    add_multiple(place, times * other.length, other.stride)
  }
}

proof fn unused_digit(axes: [Axis], total: Int, other: Axis, index: Int) {
  require are_digits(axes, total), avoids(axes, other), index >= 0
  claim other.digit(place_of(axes, index)) == 0

  if axes.last() is some(axis) {
    outer = axes[..axes.size - 1]
    unused_digit(outer, total, other, index / axis.length)
    unused_digit(outer, total, axis, index / axis.length)
    fill_other_digit(place_of(outer, index / axis.length), axis, index % axis.length, other)
  }
}

proof fn place_is_inside(axes: [Axis], total: Int, index: Int) {
  require are_digits(axes, total), total >= 1, index >= 0
  claim place_of(axes, index) < total

  if axes.last() is some(axis) {
    outer = axes[..axes.size - 1]
    place_is_inside(outer, total, index / axis.length)
    unused_digit(outer, total, axis, index / axis.length)
    fill_digit_below(place_of(outer, index / axis.length), axis, index % axis.length, total)
  }
}

proof fn places_differ(axes: [Axis], total: Int, first: Int, second: Int) {
  require are_digits(axes, total), 0 <= first < size_of(axes), 0 <= second < size_of(axes)
  require place_of(axes, first) == place_of(axes, second)
  claim first == second

  if axes.last() is some(axis) {
    outer = axes[..axes.size - 1]
    unused_digit(outer, total, axis, first / axis.length)
    fill_digit(place_of(outer, first / axis.length), axis, first % axis.length)
    fill_digit(place_of(outer, second / axis.length), axis, second % axis.length)
    places_differ(outer, total, first / axis.length, second / axis.length)
  }
}

// Whether `axes` do what `plain` do, with fewer.
spec fn stand_for(axes: [Axis], plain: [Axis]) -> Bool {
  size_of(axes) == size_of(plain)
    and (every axis in axes { axis.length > 1 })
    and (every index in 0..size_of(plain) { place_of(axes, index) == place_of(plain, index) })
    and every other: Axis {
      if other.length > 1 and avoids(plain, other) { avoids(axes, other) }
    }
}

// Whether each axis has the stride that lays the array out in this order.
spec fn are_strides(strides: [Int], lengths: [Int], order: [Int]) -> Bool {
  require is_shape(lengths), is_ordering(order, lengths.size)

  strides.size == lengths.size
    and every at in 0..order.size { strides[order[at]] == volume(lengths, order[at + 1..]) }
}

spec fn have_lengths(axes: [Axis], lengths: [Int]) -> Bool {
  axes.size == lengths.size and every at in 0..axes.size { axes[at].length == lengths[at] }
}

spec fn have_strides(axes: [Axis], strides: [Int]) -> Bool {
  axes.size == strides.size and every at in 0..axes.size { axes[at].stride == strides[at] }
}

proof fn size_is_volume(axes: [Axis], lengths: [Int], count: Int) {
  require is_shape(lengths), have_lengths(axes, lengths), 0 <= count <= axes.size
  claim size_of(axes[..count]) == volume(lengths, range_list(0, count))

  if count > 0 { size_is_volume(axes, lengths, count - 1) }
}

// An axis spans a whole number of any axis that comes after it.
proof fn span_divides(lengths: [Int], order: [Int], from: Int, at: Int) {
  require is_shape(lengths), names_axes(order, lengths.size), 0 <= from <= at < order.size
  claim divides(
    lengths[order[at]] * volume(lengths, order[at + 1..]),
    volume(lengths, order[from..]),
  )
}

proof fn strides_are_digits(axes: [Axis], lengths: [Int], order: [Int], strides: [Int]) {
  require is_shape(lengths), is_ordering(order, lengths.size), are_strides(strides, lengths, order)
  require have_lengths(axes, lengths), have_strides(axes, strides)
  claim size_of(axes) == volume(lengths, order)
  claim are_digits(axes, volume(lengths, order))

  size_is_volume(axes, lengths, axes.size)
  ordering_is_permutation(order, lengths.size)
  volume_ignores_order(lengths, order, range_list(0, lengths.size))
  ordering_has_every_axis(order, lengths.size)
  prove every at in 0..order.size { divides(axes[order[at]].span(), volume(lengths, order)) } by {
    span_divides(lengths, order, 0, at)
  }

  prove every j in 0..order.size {
    every i in 0..j { divides(axes[order[j]].span(), axes[order[i]].stride) }
  } by {
    span_divides(lengths, order, i + 1, j)
  }
}

proof fn offset_by_strides(lengths: [Int], order: [Int], strides: [Int], index: [Int], count: Int) {
  require is_shape(lengths), is_ordering(order, lengths.size), are_strides(strides, lengths, order)
  require index.size == lengths.size, 0 <= count <= order.size
  claim offset(lengths, order[..count], index) * volume(lengths, order[count..])
    == order[..count].sum(axis => term(index, strides, axis))

  if count > 0 {
    offset_by_strides(lengths, order, strides, index, count - 1)
    volume_around(lengths, order[count - 1..], 0)
  }
}

spec fn term(index: [Int], strides: [Int], axis: Int) -> Int {
  (index.get(axis) else 0) * (strides.get(axis) else 0)
}

proof fn place_by_strides(axes: [Axis], lengths: [Int], strides: [Int], index: [Int], count: Int) {
  require is_shape(lengths), have_lengths(axes, lengths), have_strides(axes, strides)
  require is_index(index, lengths), 0 <= count <= axes.size
  claim offset(lengths, range_list(0, count), index) >= 0
    and place_of(axes[..count], offset(lengths, range_list(0, count), index))
      == range_list(0, count).sum(axis => term(index, strides, axis))

  if count > 0 {
    place_by_strides(axes, lengths, strides, index, count - 1)
    prove range_list(0, count)[..count - 1] == range_list(0, count - 1)
  }
}

proof fn strides_reorder(axes: [Axis], lengths: [Int], order: [Int], strides: [Int], index: [Int]) {
  require is_shape(lengths), is_ordering(order, lengths.size), are_strides(strides, lengths, order)
  require have_lengths(axes, lengths), have_strides(axes, strides), is_index(index, lengths)
  claim 0 <= offset(lengths, range_list(0, lengths.size), index) < size_of(axes)
    and place_of(axes, offset(lengths, range_list(0, lengths.size), index))
      == offset(lengths, order, index)

  size_is_volume(axes, lengths, axes.size)
  offset_is_inside(lengths, range_list(0, lengths.size), index)
  place_by_strides(axes, lengths, strides, index, axes.size)
  offset_by_strides(lengths, order, strides, index, order.size)
  ordering_is_permutation(order, lengths.size)
}

proof fn size_is_product(axes: [Axis], lengths: [Int]) {
  require have_lengths(axes, lengths)
  claim size_of(axes) == product_of(lengths)

  if axes.size > 0 {
    size_is_product(axes[..axes.size - 1], lengths[..axes.size - 1])
  }
}

// Splitting an index between the outer axes and the inner ones.
pub proof fn place_of_join(outer: [Axis], inner: [Axis], index: Int) {
  require index >= 0
  claim size_of(outer + inner) == size_of(outer) * size_of(inner)
  claim place_of(outer + inner, index)
    == place_of(outer, index / size_of(inner)) + place_of(inner, index)

  if inner.last() is some(axis) {
    rest = inner[..inner.size - 1]
    place_of_join(outer, rest, index / axis.length)
    divide_in_turn(index, axis.length, size_of(rest))
  }
}

// Whether `cells` are the same axes as `pages`, counted in cells.
spec fn are_scaled(pages: [Axis], cells: [Axis], page: Int) -> Bool {
  pages.size == cells.size and every at in 0..pages.size {
    cells[at].length == pages[at].length and cells[at].stride == pages[at].stride * page
  }
}

proof fn scaled_places(pages: [Axis], cells: [Axis], page: Int, index: Int) {
  require are_scaled(pages, cells, page), index >= 0
  claim size_of(cells) == size_of(pages)
  claim place_of(cells, index) == place_of(pages, index) * page

  if pages.last() is some(axis) {
    scaled_places(pages[..pages.size - 1], cells[..pages.size - 1], page, index / axis.length)
  }
}

proof fn scaled_digits(pages: [Axis], cells: [Axis], page: Int) {
  require page >= 1, are_scaled(pages, cells, page), are_digits(cells, size_of(cells) * page)
  claim are_digits(pages, size_of(pages))

  prove every at in 0..pages.size { cells[at].span() == pages[at].span() * page }
  prove every at in 0..pages.size { divides(pages[at].span(), size_of(pages)) } by {
    divides_scaled(pages[at].span(), size_of(pages), page)
  }

  prove every j in 0..pages.size {
    every i in 0..j { are_apart(pages[i], pages[j]) }
  } by {
    divides_scaled(pages[i].span(), pages[j].stride, page)
    divides_scaled(pages[j].span(), pages[i].stride, page)
  }
}

proof fn repeated_digits(front: Axis, axes: [Axis]) {
  require are_digits(axes, size_of(axes)), front.stride == size_of(axes)
  claim are_digits([front] + axes, size_of([front] + axes))

  place_of_join([front], axes, 0)
}

pub proof fn place_wraps(axes: [Axis], index: Int) {
  require index >= 0
  claim place_of(axes, index) == place_of(axes, index % size_of(axes))

  if axes.last() is some(axis) {
    outer = axes[..axes.size - 1]
    place_wraps(outer, index / axis.length)
    divide_in_turn(index, axis.length, size_of(outer))
  }
}

// Whether these are its axes' lengths, and `order` lists the axes from the longest stride down.
pub spec fn Permutation.has_axes(self, lengths: [Int], order: [Int]) -> Bool {
  have_lengths(@axes, lengths)
    and is_ordering(order, lengths.size)
    and every at in 1..order.size { @axes[order[at - 1]].stride >= @axes[order[at]].stride }
}

// A stride has room for the axes inside it.
proof fn stride_at_least(permutation: Permutation, lengths: [Int], order: [Int], at: Int) {
  require permutation.has_axes(lengths, order), 0 <= at < order.size
  claim permutation.axes[order[at]].stride >= volume(lengths, order[at + 1..])
  decreases order.size - at

  if at + 1 < order.size {
    stride_at_least(permutation, lengths, order, at + 1)
    next_span_fits(permutation, lengths, order, at + 1)
    volume_around(lengths, order[at + 1..], 0)
  }
}

// The axes outside it have to fit in the array.
proof fn stride_at_most(permutation: Permutation, lengths: [Int], order: [Int], at: Int) {
  require permutation.has_axes(lengths, order), 0 <= at < order.size
  claim volume(lengths, order[..at]) * permutation.axes[order[at]].span()
    <= size_of(permutation.axes)

  if at > 0 {
    stride_at_most(permutation, lengths, order, at - 1)
    next_span_fits(permutation, lengths, order, at)
  }
}

proof fn next_span_fits(permutation: Permutation, lengths: [Int], order: [Int], at: Int) {
  require permutation.has_axes(lengths, order), 1 <= at < order.size
  claim permutation.axes[order[at]].span() <= permutation.axes[order[at - 1]].stride

  (outer, inner) = (permutation.axes[order[at - 1]], permutation.axes[order[at]])
  prove are_apart(outer, inner) and outer.span() > inner.stride
}

// So the merged axes, sorted by their strides, describe the same job.
pub proof fn sorted_axes_reorder(
  permutation: Permutation,
  lengths: [Int],
  order: [Int],
  index: [Int],
) {
  require permutation.has_axes(lengths, order), is_index(index, lengths)
  claim permutation.count() == product_of(lengths)
  claim permutation.reorders(lengths, range_list(0, lengths.size), order, index)

  axes = permutation.axes
  strides = axes.map(axis => axis.stride)
  size_is_product(axes, lengths)
  volume_is_product(lengths, order)
  prove every at in 0..order.size { strides[order[at]] == volume(lengths, order[at + 1..]) } by {
    stride_at_least(permutation, lengths, order, at)
    stride_at_most(permutation, lengths, order, at)
    volume_around(lengths, order, at)
  }

  strides_reorder(axes, lengths, order, strides, index)
}

proof fn ends_are_extreme(axes: [Axis], index: Int) {
  require index >= 0
  claim place_of(axes, 0) == 0 and place_of(axes, index) <= place_of(axes, size_of(axes) - 1)

  if axes.last() is some(axis) {
    outer = axes[..axes.size - 1]
    ends_are_extreme(outer, index / axis.length)
  }
}

pub proof fn last_goes_farthest(permutation: Permutation, index: Int) {
  require index >= 0
  claim permutation.place(0) == 0
    and permutation.place(index) <= permutation.place(permutation.count() - 1)

  ends_are_extreme(permutation.axes, index)
}
