part of layout

pub proof fn offset_is_inside(lengths: [Int], order: [Int], index: [Int]) {
  require is_shape(lengths), names_axes(order, lengths.size), is_index(index, lengths)
  claim 0 <= offset(lengths, order, index) < volume(lengths, order)

  if order.size > 0 { offset_is_inside(lengths, order[..order.size - 1], index) }
}

pub proof fn volume_of_join(lengths: [Int], outer: [Int], inner: [Int]) {
  require is_shape(lengths), names_axes(outer, lengths.size), names_axes(inner, lengths.size)
  claim volume(lengths, outer + inner) == volume(lengths, outer) * volume(lengths, inner)

  if inner.size > 0 {
    volume_of_join(lengths, outer, inner[..inner.size - 1])
    prove (outer + inner)[..outer.size + inner.size - 1] == outer + inner[..inner.size - 1]
  }
}

// Takes any one axis out of a volume.
pub proof fn volume_around(lengths: [Int], order: [Int], at: Int) {
  require is_shape(lengths), names_axes(order, lengths.size), 0 <= at < order.size
  claim volume(lengths, order)
    == volume(lengths, order[..at]) * lengths[order[at]] * volume(lengths, order[at + 1..])

  volume_of_join(lengths, order[..at + 1], order[at + 1..])
  prove order[..at + 1] + order[at + 1..] == order
  prove order[..at + 1][..at] == order[..at]
}

pub proof fn volume_ignores_order(lengths: [Int], first: [Int], second: [Int]) {
  require is_shape(lengths), names_axes(first, lengths.size), names_axes(second, lengths.size)
  require is_permutation(first, second)
  claim volume(lengths, first) == volume(lengths, second)
  decreases first.size

  permutation_size(first, second)
  if first.last() is some(axis) {
    prove second.has(axis)
    if second.find(axis) is some(at) {
      prove is_permutation(first[..first.size - 1], second[..at] + second[at + 1..])
      volume_ignores_order(lengths, first[..first.size - 1], second[..at] + second[at + 1..])
      volume_around(lengths, second, at)
      volume_of_join(lengths, second[..at], second[at + 1..])
    }
  }
}

pub proof fn ordering_has_every_axis(order: [Int], rank: Int) {
  require is_ordering(order, rank)
  claim every axis in 0..rank { order.has(axis) }

  pigeonhole_in_range(order, axis => axis, 0, rank)
}

proof fn distinct_count(items: [Int], item: Int) {
  require items.all_distinct(each => each)
  claim items.count_of(item) == Int(items.has(item))

  if items.size > 0 { distinct_count(items[..items.size - 1], item) }
}

pub proof fn ordering_is_permutation(order: [Int], rank: Int) {
  require is_ordering(order, rank)
  claim is_permutation(order, range_list(0, rank))

  ordering_has_every_axis(order, rank)
  prove every axis in order + range_list(0, rank) {
    order.count_of(axis) == range_list(0, rank).count_of(axis)
  } by {
    distinct_count(order, axis)
    distinct_count(range_list(0, rank), axis)
  }
}
