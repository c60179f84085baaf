// What it means for an array's axes to lie in some order. Only claims use this, and it shares
// nothing with the code that they judge.
part proofs/layout

// Whether `order` names each of `rank` axes exactly once.
pub spec fn is_ordering(order: [Int], rank: Int) -> Bool {
  order.size == rank and names_axes(order, rank) and order.all_distinct(axis => axis)
}

pub spec fn names_axes(order: [Int], rank: Int) -> Bool {
  every axis in order { 0 <= axis < rank }
}

pub spec fn is_shape(lengths: [Int]) -> Bool {
  every length in lengths { length >= 1 }
}

// For `every point: Point`, since a list of code's couldn't hold every index that a proof builds.
pub spec data Point { index: List<Int> }

// Whether `index` names a cell, by its position along each axis.
pub spec fn is_index(index: [Int], lengths: [Int]) -> Bool {
  index.size == lengths.size and every axis in 0..lengths.size { 0 <= index[axis] < lengths[axis] }
}

pub spec fn product_of(lengths: [Int]) -> Int {
  length = lengths.last() else return 1
  product_of(lengths[..lengths.size - 1]) * length
}

// The number of cells that these axes span.
pub spec fn volume(lengths: [Int], order: [Int]) -> Int {
  require is_shape(lengths), names_axes(order, lengths.size)
  claim result >= 1

  axis = order.last() else return 1
  volume(lengths, order[..order.size - 1]) * lengths[axis]
}

// Where a cell is when the axes lie in this order, with the last varying fastest.
pub spec fn offset(lengths: [Int], order: [Int], index: [Int]) -> Int {
  require names_axes(order, lengths.size), index.size == lengths.size

  axis = order.last() else return 0
  offset(lengths, order[..order.size - 1], index) * lengths[axis] + index[axis]
}
