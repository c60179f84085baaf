part of layout

pub proof fn offset_is_inside(lengths: [Int], order: [Int], index: [Int]) {
  require is_shape(lengths), names_axes(order, lengths.size), is_index(index, lengths)
  claim 0 <= offset(lengths, order, index) < volume(lengths, order)

  if order.size > 0 { offset_is_inside(lengths, order[..order.size - 1], index) }
}

pub proof fn volume_of_join(lengths: [Int], outer: [Int], inner: [Int]) {
  require is_shape(lengths), names_axes(outer, lengths.size), names_axes(inner, lengths.size)
  claim volume(lengths, outer + inner) == volume(lengths, outer) * volume(lengths, inner)

  if inner.size > 0 { volume_of_join(lengths, outer, inner[..inner.size - 1]) }
}

// Takes any one axis out of a volume.
pub proof fn volume_around(lengths: [Int], order: [Int], at: Int) {
  require is_shape(lengths), names_axes(order, lengths.size), 0 <= at < order.size
  claim volume(lengths, order)
    == volume(lengths, order[..at]) * lengths[order[at]] * volume(lengths, order[at + 1..])
}

pub proof fn volume_ignores_order(lengths: [Int], first: [Int], second: [Int]) {
  require is_shape(lengths), names_axes(first, lengths.size), names_axes(second, lengths.size)
  require is_permutation(first, second)
  claim volume(lengths, first) == volume(lengths, second)
  decreases first.size

  if first.last() is some(axis) {
    if second.find(axis) is some(at) {
      volume_ignores_order(lengths, first[..first.size - 1], second[..at] + second[at + 1..])
      volume_around(lengths, second, at)
      volume_of_join(lengths, second[..at], second[at + 1..])
    }
  }
}

pub proof fn ordering_has_every_axis(order: [Int], rank: Int) {
  require is_ordering(order, rank)
  claim every axis in 0..rank { order.has(axis) }

  pigeonhole_in_range(order, axis => axis, 0, rank)
}

proof fn distinct_count(items: [Int], item: Int) {
  require items.all_distinct(each => each)
  claim items.count_of(item) == Int(items.has(item))

  if items.size > 0 { distinct_count(items[..items.size - 1], item) }
}

pub proof fn ordering_is_permutation(order: [Int], rank: Int) {
  require is_ordering(order, rank)
  claim is_permutation(order, range_list(0, rank))

  ordering_has_every_axis(order, rank)
  prove every axis in order + range_list(0, rank) {
    order.count_of(axis) == range_list(0, rank).count_of(axis)
  } by {
    distinct_count(order, axis)
    distinct_count(range_list(0, rank), axis)
  }
}

// An offset only depends on the lengths and the positions that its order picks out.
pub proof fn same_offset(
  lengths: [Int],
  order: [Int],
  index: [Int],
  other_lengths: [Int],
  other_order: [Int],
  other_index: [Int],
) {
  require names_axes(order, lengths.size), names_axes(other_order, other_lengths.size)
  require index.size == lengths.size,
    other_index.size == other_lengths.size,
    order.size == other_order.size
  require every at in 0..order.size {
    lengths[order[at]] == other_lengths[other_order[at]]
      and index[order[at]] == other_index[other_order[at]]
  }

  claim offset(lengths, order, index) == offset(other_lengths, other_order, other_index)

  if order.size > 0 {
    same_offset(
      lengths,
      order[..order.size - 1],
      index,
      other_lengths,
      other_order[..order.size - 1],
      other_index,
    )
  }
}

pub proof fn same_volume(lengths: [Int], order: [Int], other_lengths: [Int], other_order: [Int]) {
  require is_shape(lengths), names_axes(order, lengths.size), order.size == other_order.size
  require is_shape(other_lengths), names_axes(other_order, other_lengths.size)
  require every at in 0..order.size { lengths[order[at]] == other_lengths[other_order[at]] }
  claim volume(lengths, order) == volume(other_lengths, other_order)

  if order.size > 0 {
    same_volume(lengths, order[..order.size - 1], other_lengths, other_order[..order.size - 1])
  }
}

pub proof fn volume_grows(lengths: [Int], longer: [Int], order: [Int]) {
  require is_shape(lengths),
    is_shape(longer),
    names_axes(order, lengths.size),
    longer.size == lengths.size
  require every axis in 0..lengths.size { lengths[axis] <= longer[axis] }
  claim volume(lengths, order) <= volume(longer, order)

  if order.size > 0 { volume_grows(lengths, longer, order[..order.size - 1]) }
}

pub proof fn offset_of_join(lengths: [Int], outer: [Int], inner: [Int], index: [Int]) {
  require is_shape(lengths), names_axes(outer, lengths.size), names_axes(inner, lengths.size)
  require index.size == lengths.size
  claim offset(lengths, outer + inner, index)
    == offset(lengths, outer, index) * volume(lengths, inner) + offset(lengths, inner, index)

  if inner.size > 0 {
    offset_of_join(lengths, outer, inner[..inner.size - 1], index)
  }
}

proof fn product_of_first(lengths: [Int], count: Int) {
  require is_shape(lengths), 0 <= count <= lengths.size
  claim product_of(lengths[..count]) == volume(lengths, range_list(0, count))

  if count > 0 { product_of_first(lengths, count - 1) }
}

pub proof fn volume_is_product(lengths: [Int], order: [Int]) {
  require is_shape(lengths), is_ordering(order, lengths.size)
  claim volume(lengths, order) == product_of(lengths)

  product_of_first(lengths, lengths.size)
  ordering_is_permutation(order, lengths.size)
  volume_ignores_order(lengths, order, range_list(0, lengths.size))
}

// The index of the cell at this offset, when the axes are in their first order.
pub spec fn index_at(lengths: [Int], cell: Int) -> [Int] {
  require is_shape(lengths), cell >= 0
  claim is_index(result, lengths)

  length = lengths.last() else return []
  index_at(lengths[..lengths.size - 1], cell / length) + [cell % length]
}

pub proof fn every_cell_has_an_index(lengths: [Int], cell: Int) {
  require is_shape(lengths), 0 <= cell < product_of(lengths)
  claim offset(lengths, range_list(0, lengths.size), index_at(lengths, cell)) == cell

  if lengths.last() is some(length) {
    outer = lengths[..lengths.size - 1]
    order = range_list(0, outer.size)
    every_cell_has_an_index(outer, cell / length)
    same_offset(
      outer,
      order,
      index_at(outer, cell / length),
      lengths,
      order,
      index_at(lengths, cell),
    )
  }
}

// Numbering the axes from the other end moves no cell.
pub proof fn mirrored(lengths: [Int], order: [Int], mirror: [Int]) {
  require names_axes(order, lengths.size), mirror.size == order.size
  require every at in 0..order.size { mirror[at] == lengths.size - 1 - order[at] }
  claim every point: Point {
    if point.index.size == lengths.size {
      offset(lengths, mirror, point.index.reversed())
        == offset(lengths.reversed(), order, point.index)
    }
  }

  if order.size > 0 {
    mirrored(lengths, order[..order.size - 1], mirror[..order.size - 1])
  }
}
