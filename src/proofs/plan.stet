// Why a plan's passes add up to the reordering that was asked for.
part of plan

proof fn takes_in_turn(first: [Pass], second: [Pass], from: Int, between: Int, to: Int) {
  require takes(first, from, between), takes(second, between, to)
  claim takes(first + second, from, to)
  decreases second.size

  if second.size > 0 {
    rest = second[..second.size - 1]
    takes_in_turn(first, rest, from, between, place_after(rest, between))
  }
}

proof fn kept_by_each(list: [Pass], at: Int, cell: Int) {
  require cell >= 0, keep(list, cell), 0 <= at < list.size
  claim list[at].keeps(place_after(list[..at], cell))

  if at < list.size - 1 { kept_by_each(list[..list.size - 1], at, cell) }
}

proof fn is_kept(plan: Plan, at: Int, cell: Int) {
  spec shape = plan.request.array.shape

  require 0 <= cell < product_of(shape)

  claim if 0 <= at < plan.passes.size {
    plan.passes[at].keeps(place_after(plan.passes[..at], cell))
  }

  layout.every_cell_has_an_index(shape, cell)
  if 0 <= at < plan.passes.size { kept_by_each(plan.passes, at, cell) }
}

// Whether reordering these axes moves each cell just as reordering the array's own would.
spec fn Axes.stand_for(self, shape: [Int], order: [Int]) -> Bool {
  is_ordering(@order, @lengths.size)
    and names_axes(order, shape.size)
    and product_of(@lengths) == product_of(shape)
    and every point: Point {
      if is_index(point.index, shape) {
        @take_cell(
          offset(shape, range_list(0, shape.size), point.index),
          offset(shape, order, point.index),
        )
      }
    }
}

spec fn Axes.take_cell(self, from: Int, to: Int) -> Bool {
  require names_axes(@order, @lengths.size)

  0 <= from < product_of(@lengths)
    and offset(@lengths, @order, layout.index_at(@lengths, from)) == to
}

proof fn merging_keeps_the_job(whole: Permutation, shape: [Int], order: [Int], axes: Axes) {
  require whole.has_axes(axes.lengths, axes.order), names_axes(order, shape.size)
  require whole.count() == product_of(shape)
  require every point: Point {
    if is_index(point.index, shape) {
      whole.reorders(shape, range_list(0, shape.size), order, point.index)
    }
  }

  claim axes.stand_for(shape, order)

  prove every cell in 0..whole.count() { axes.take_cell(cell, whole.place(cell)) } by {
    layout.every_cell_has_an_index(axes.lengths, cell)
    permutation.sorted_axes_reorder(
      whole,
      axes.lengths,
      axes.order,
      layout.index_at(axes.lengths, cell),
    )
  }
}

proof fn one_axis_is_in_order(axes: Axes) {
  require axes.lengths.size <= 1, is_ordering(axes.order, axes.lengths.size)
  claim reorders([], axes.lengths, axes.order)
}

proof fn same_job(list: [Pass], axes: Axes, shape: [Int], order: [Int]) {
  require axes.stand_for(shape, order), reorders(list, axes.lengths, axes.order)
  claim reorders(list, shape, order)

  prove every cell in 0..product_of(axes.lengths) {
    takes(list, cell, offset(axes.lengths, axes.order, layout.index_at(axes.lengths, cell)))
  } by {
    layout.every_cell_has_an_index(axes.lengths, cell)
  }
}

spec fn are_longer(lengths: [Int], padded: [Int]) -> Bool {
  padded.size == lengths.size
    and every axis in 0..lengths.size { 1 <= lengths[axis] <= padded[axis] }
}

spec fn are_padded(lengths: [Int], padded: [Int], tile: [Int]) -> Bool {
  are_longer(lengths, padded)
    and tile.size == lengths.size
    and every axis in 0..tile.size { tile[axis] >= 1 and padded[axis] % tile[axis] == 0 }
}

// Where a cell is once the first `done` axes of this order are padded.
spec fn part_padded(lengths: [Int], padded: [Int], order: [Int], done: Int, index: [Int]) -> Int {
  require are_longer(lengths, padded),
    names_axes(order, lengths.size),
    0 <= done <= order.size,
    index.size == lengths.size

  offset(padded, order[..done], index) * volume(lengths, order[done..])
    + offset(lengths, order[done..], index)
}

spec fn widened_by(list: [Rows], cell: Int) -> Int {
  require cell >= 0
  claim result >= 0

  last = list.last() else return cell
  last.widened(widened_by(list[..list.size - 1], cell))
}

spec fn is_in_rows(list: [Rows], cell: Int) -> Bool {
  require cell >= 0

  last = list.last() else return true
  is_in_rows(list[..list.size - 1], cell)
    and widened_by(list[..list.size - 1], cell) < last.count * last.narrow
}

spec fn widen(list: [Rows], from: Int, to: Int) -> Bool {
  from >= 0 and is_in_rows(list, from) and widened_by(list, from) == to
}

// Whether these paddings follow on from each other, from at least `least` cells up to `size`.
spec fn grow_to(list: [Rows], least: Int, size: Int) -> Bool {
  (every at in 1..list.size {
    list[at - 1].count * list[at - 1].wide == list[at].count * list[at].narrow
  })
    and (every rows in list {
      least <= rows.count * rows.narrow <= rows.count * rows.wide <= size
    })
    and if list.last() is some(last) { last.count * last.wide == size }
}

spec fn pad_axes(list: [Rows], lengths: [Int], padded: [Int], order: [Int], done: Int) -> Bool {
  opaque

  require are_longer(lengths, padded), names_axes(order, lengths.size), 0 <= done <= order.size

  (list.size == 0 or volume(padded, order[..done]) > 1)
    and grow_to(
      list,
      volume(lengths, order),
      volume(padded, order[..done]) * volume(lengths, order[done..]),
    )
    and every point: Point {
      if is_index(point.index, lengths) {
        widen(
          list,
          offset(lengths, order, point.index),
          part_padded(lengths, padded, order, done, point.index),
        )
      }
    }
}

proof fn no_axis_padded(lengths: [Int], padded: [Int], order: [Int]) {
  require are_longer(lengths, padded), names_axes(order, lengths.size)
  claim pad_axes([], lengths, padded, order, 0)
}

proof fn split_at_axis(lengths: [Int], padded: [Int], order: [Int], at: Int) {
  require are_longer(lengths, padded), names_axes(order, lengths.size), 0 <= at < order.size
  claim volume(padded, order[..at + 1]) == volume(padded, order[..at]) * padded[order[at]]
  claim volume(lengths, order[at..]) == lengths[order[at]] * volume(lengths, order[at + 1..])
  claim volume(lengths, order[at..]) / lengths[order[at]] == volume(lengths, order[at + 1..])
}

// Whether `list` is `earlier` with any padding that the axis at `at` needs.
spec fn adds_axis(
  earlier: [Rows],
  list: [Rows],
  lengths: [Int],
  padded: [Int],
  order: [Int],
  at: Int,
) -> Bool {
  require are_longer(lengths, padded), names_axes(order, lengths.size), 0 <= at < order.size

  (count, inner, axis) = (volume(padded, order[..at]), volume(lengths, order[at + 1..]), order[at])
  if count == 1 or padded[axis] == lengths[axis] { return list == earlier }
  list.last() is some(rows)
    and list[..list.size - 1] == earlier
    and rows.count == count
    and rows.narrow == lengths[axis] * inner
    and rows.wide == padded[axis] * inner
}

proof fn pad_one_cell(
  earlier: [Rows],
  list: [Rows],
  lengths: [Int],
  padded: [Int],
  order: [Int],
  at: Int,
  index: [Int],
) {
  require are_longer(lengths, padded), names_axes(order, lengths.size), 0 <= at < order.size
  require adds_axis(earlier, list, lengths, padded, order, at), is_index(index, lengths)
  require widen(
    earlier,
    offset(lengths, order, index),
    part_padded(lengths, padded, order, at, index),
  )
  claim widen(
    list,
    offset(lengths, order, index),
    part_padded(lengths, padded, order, at + 1, index),
  )

  (row, column) = (offset(padded, order[..at], index), offset(lengths, order[at..], index))
  (inner, axis) = (volume(lengths, order[at + 1..]), order[at])
  split_at_axis(lengths, padded, order, at)
  layout.offset_is_inside(padded, order[..at], index)
  layout.offset_of_join(lengths, [axis], order[at + 1..], index)
  prove [axis] + order[at + 1..] == order[at..] and order[..at + 1][..at] == order[..at]
  prove offset(lengths, [axis], index) == index[axis]
  prove part_padded(lengths, padded, order, at + 1, index) == row * (padded[axis] * inner) + column
  if list.size > earlier.size { padding.widen_row(list[list.size - 1], row, column) }
}

proof fn pad_next_axis(
  earlier: [Rows],
  list: [Rows],
  lengths: [Int],
  padded: [Int],
  order: [Int],
  at: Int,
) {
  require are_longer(lengths, padded), names_axes(order, lengths.size), 0 <= at < order.size
  require pad_axes(earlier, lengths, padded, order, at),
    adds_axis(earlier, list, lengths, padded, order, at)
  claim pad_axes(list, lengths, padded, order, at + 1)

  unfold pad_axes(earlier, lengths, padded, order, at)
  split_at_axis(lengths, padded, order, at)
  layout.volume_grows(lengths, padded, order[..at])
  layout.volume_of_join(lengths, order[..at], order[at..])
  prove order[..at] + order[at..] == order
  size = volume(padded, order[..at]) * volume(lengths, order[at..])
  grown = volume(padded, order[..at + 1]) * volume(lengths, order[at + 1..])
  prove volume(lengths, order) <= size <= grown
  prove if padded[order[at]] == lengths[order[at]] { size == grown }
  prove if list.size > earlier.size and list.last() is some(rows) {
    rows.count * rows.narrow == size and rows.count * rows.wide == grown
  }

  prove grow_to(list, volume(lengths, order), grown)
  prove every point: Point {
    if is_index(point.index, lengths) {
      widen(
        list,
        offset(lengths, order, point.index),
        part_padded(lengths, padded, order, at + 1, point.index),
      )
    }
  } by {
    pad_one_cell(earlier, list, lengths, padded, order, at, point.index)
  }
}

spec fn are_pads(pads: [Pass], list: [Rows]) -> Bool {
  pads.size == list.size
    and every at in 0..list.size { pads[at] is :pad(pass) and pass.rows == list[at] }
}

spec fn are_trims(trims: [Pass], list: [Rows]) -> Bool {
  trims.size == list.size and every at in 0..list.size {
    trims[at] is :trim(pass) and pass.rows == list[list.size - 1 - at]
  }
}

proof fn pads_widen(pads: [Pass], list: [Rows], cell: Int) {
  require are_pads(pads, list), cell >= 0, is_in_rows(list, cell)
  claim takes(pads, cell, widened_by(list, cell))

  if list.size > 0 {
    pads_widen(pads[..list.size - 1], list[..list.size - 1], cell)
  }
}

proof fn trims_narrow(trims: [Pass], list: [Rows], cell: Int) {
  require are_trims(trims, list), cell >= 0, is_in_rows(list, cell)
  claim takes(trims, widened_by(list, cell), cell)
  decreases list.size

  if list.last() is some(rows) {
    place = widened_by(list[..list.size - 1], cell)
    trims_narrow(trims[1..], list[..list.size - 1], cell)
    takes_in_turn(trims[..1], trims[1..], rows.widened(place), place, cell)
  }
}

spec fn keep_size(list: [Pass], size: Int) -> Bool {
  every pass in list { pass.size_before() == size and pass.size_after() == size }
}

proof fn sizes_follow_on(
  widening: [Rows],
  narrowing: [Rows],
  pads: [Pass],
  middle: [Pass],
  trims: [Pass],
  least: Int,
  most: Int,
) {
  require grow_to(widening, least, most), grow_to(narrowing, least, most), least <= most
  require are_pads(pads, widening), keep_size(middle, most), are_trims(trims, narrowing)
  claim fill(pads + middle + trims, least, most)
}

proof fn whole_job(
  axes: Axes,
  padded: [Int],
  widening: [Rows],
  narrowing: [Rows],
  pads: [Pass],
  middle: [Pass],
  trims: [Pass],
) {
  spec lengths = axes.lengths
  spec old_order = range_list(0, lengths.size)

  require are_longer(lengths, padded), is_ordering(axes.order, lengths.size)
  require pad_axes(widening, lengths, padded, old_order, lengths.size), are_pads(pads, widening)
  require pad_axes(narrowing, lengths, padded, axes.order, lengths.size),
    are_trims(trims, narrowing)
  require reorders(middle, padded, axes.order), keep_size(middle, product_of(padded))

  claim reorders(pads + middle + trims, lengths, axes.order)
  claim fill(pads + middle + trims, product_of(lengths), product_of(padded))

  unfold pad_axes(narrowing, lengths, padded, axes.order, lengths.size)
  layout.volume_is_product(lengths, old_order)
  layout.volume_is_product(padded, old_order)
  layout.volume_grows(lengths, padded, old_order)
  sizes_follow_on(widening, narrowing, pads, middle, trims, product_of(lengths), product_of(padded))
  prove every point: Point {
    if is_index(point.index, lengths) {
      takes(
        pads + middle + trims,
        offset(lengths, old_order, point.index),
        offset(lengths, axes.order, point.index),
      )
    }
  } by {
    (from, to) = (offset(lengths, old_order, point.index), offset(lengths, axes.order, point.index))
    prove widen(widening, from, offset(padded, old_order, point.index))
    prove widen(narrowing, to, offset(padded, axes.order, point.index))
    pads_widen(pads, widening, from)
    trims_narrow(trims, narrowing, to)
    takes_in_turn(
      pads,
      middle,
      from,
      offset(padded, old_order, point.index),
      offset(padded, axes.order, point.index),
    )
  }
}

proof fn for_one_index(
  permutation: Permutation,
  lengths: [Int],
  from: [Int],
  to: [Int],
  index: [Int],
) {
  require names_axes(from, lengths.size), names_axes(to, lengths.size), is_index(index, lengths)
  require every point: Point {
    if is_index(point.index, lengths) { permutation.reorders(lengths, from, to, point.index) }
  }

  claim permutation.reorders(lengths, from, to, index)
}

spec fn is_between(permutation: Permutation, parts: [Int], from: [Int], to: [Int]) -> Bool {
  is_shape(parts)
    and names_axes(from, parts.size)
    and names_axes(to, parts.size)
    and permutation.count() == volume(parts, from) == volume(parts, to)
    and every point: Point {
      if is_index(point.index, parts) { permutation.reorders(parts, from, to, point.index) }
    }
}

// `lengths` and `order` number the parts by where they are in `from`.
proof fn renumbering(
  permutation: Permutation,
  parts: [Int],
  from: [Int],
  to: [Int],
  lengths: [Int],
  order: [Int],
) {
  spec old_order = range_list(0, lengths.size)

  require is_shape(parts), names_axes(from, parts.size), names_axes(to, parts.size)
  require lengths.size == from.size, every at in 0..from.size { lengths[at] == parts[from[at]] }
  require is_ordering(order, from.size),
    to.size == order.size,
    every at in 0..to.size { from[order[at]] == to[at] }
  require permutation.count() == product_of(lengths)
  require every point: Point {
    if is_index(point.index, lengths) {
      permutation.reorders(lengths, old_order, order, point.index)
    }
  }

  claim is_between(permutation, parts, from, to)

  layout.volume_is_product(lengths, old_order)
  layout.volume_is_product(lengths, order)
  layout.same_volume(lengths, old_order, parts, from)
  layout.same_volume(lengths, order, parts, to)
  prove every point: Point {
    if is_index(point.index, parts) { permutation.reorders(parts, from, to, point.index) }
  } by {
    renumbered = from.map(part => point.index[part])
    for_one_index(permutation, lengths, old_order, order, renumbered)
    layout.same_offset(lengths, old_order, renumbered, parts, from, point.index)
  }
}

spec fn are_parts(parts: [Int], lengths: [Int], tile: [Int]) -> Bool {
  parts.size == 2 * lengths.size and tile.size == lengths.size and every axis in 0..lengths.size {
    parts[2 * axis] * tile[axis] == lengths[axis] and parts[2 * axis + 1] == tile[axis]
  }
}

spec fn inner_order(order: [Int]) -> [Int] { order.map(axis => 2 * axis + 1) }

spec fn split_order(order: [Int]) -> [Int] {
  claim every part in result { order.has(part.floor_div(2)) }

  axis = order.last() else return []
  split_order(order[..order.size - 1]) + [2 * axis, 2 * axis + 1]
}

// A cell's tile along each axis, and its position in that tile.
spec fn split_index(index: [Int], tile: [Int]) -> [Int] {
  require is_shape(tile), index.size == tile.size
  claim result.size == 2 * index.size
  claim every axis in 0..index.size {
    result[2 * axis] == index[axis] / tile[axis]
      and result[2 * axis + 1] == index[axis] % tile[axis]
  }

  last = index.last() else return []
  side = tile[tile.size - 1]
  split_index(index[..index.size - 1], tile[..index.size - 1]) + [last / side, last % side]
}

proof fn splitting_moves_nothing(
  lengths: [Int],
  order: [Int],
  tile: [Int],
  parts: [Int],
  index: [Int],
) {
  require is_shape(lengths), is_shape(tile), is_shape(parts), are_parts(parts, lengths, tile)
  require names_axes(order, lengths.size), index.size == lengths.size
  claim names_axes(split_order(order), parts.size)
  claim volume(parts, split_order(order)) == volume(lengths, order)
  claim offset(parts, split_order(order), split_index(index, tile)) == offset(lengths, order, index)

  if order.last() is some(axis) {
    outer = order[..order.size - 1]
    pair = [2 * axis, 2 * axis + 1]
    splitting_moves_nothing(lengths, outer, tile, parts, index)
    layout.volume_of_join(parts, split_order(outer), pair)
    layout.offset_of_join(parts, split_order(outer), pair, split_index(index, tile))
    prove volume(parts, pair[..1]) == parts[2 * axis]
      and offset(parts, pair[..1], split_index(index, tile)) == index[axis] / tile[axis]
    prove volume(parts, pair) == lengths[axis]
      and offset(parts, pair, split_index(index, tile)) == index[axis]
  }
}

proof fn tiling_sizes(lengths: [Int], order: [Int], tile: [Int], parts: [Int], tile_order: [Int]) {
  spec old_order = range_list(0, lengths.size)

  require is_shape(lengths), is_shape(tile), is_shape(parts), are_parts(parts, lengths, tile)
  require is_ordering(order, lengths.size), names_axes(tile_order, parts.size)

  claim volume(parts, split_order(old_order))
    == product_of(lengths)
    == volume(parts, split_order(order))
  claim volume(parts, inner_order(old_order))
    == product_of(tile)
    == volume(parts, inner_order(order))
  claim volume(parts, tile_order + inner_order(old_order))
    == volume(parts, tile_order) * product_of(tile)
  claim product_of(tile) >= 1
    and volume(parts, tile_order + inner_order(old_order)) / product_of(tile)
      == volume(parts, tile_order)

  splitting_moves_nothing(lengths, old_order, tile, parts, lengths)
  splitting_moves_nothing(lengths, order, tile, parts, lengths)
  layout.volume_is_product(lengths, old_order)
  layout.volume_is_product(lengths, order)
  layout.volume_is_product(tile, old_order)
  layout.same_volume(tile, old_order, parts, inner_order(old_order))
  layout.same_volume(tile, order, parts, inner_order(order))
  layout.volume_of_join(parts, tile_order, inner_order(old_order))
}

// Whether `list` is a pass of moves for this permutation, or none because nothing would move.
spec fn are_moves(list: [Pass], cells: Permutation) -> Bool {
  if list is [pass] {
    pass is :move(_)
      and pass.size_before() == cells.count()
      and every place in 0..cells.count() { pass.end_place(place) == cells.place(place) }
  } else {
    list.size == 0 and every place in 0..cells.count() { cells.place(place) == place }
  }
}

spec fn are_shuffles(list: [Pass], tile: Permutation, count: Int) -> Bool {
  if list is [pass] {
    pass is :shuffle(it) and it.tile == tile and it.count == count
  } else {
    list.size == 0 and every place in 0..tile.count() { tile.place(place) == place }
  }
}

proof fn moves_take(list: [Pass], cells: Permutation, place: Int) {
  require are_moves(list, cells), 0 <= place < cells.count()
  claim takes(list, place, cells.place(place))
}

proof fn shuffles_take(list: [Pass], tile: Permutation, count: Int, at: Int, within: Int) {
  require are_shuffles(list, tile, count), 0 <= at < count, 0 <= within < tile.count()
  claim takes(list, at * tile.count() + within, at * tile.count() + tile.place(within))

  quotient_bound(at * tile.count() + within, tile.count(), count)
}

proof fn tiling_reorders(
  lengths: [Int],
  order: [Int],
  sides: [Int],
  parts: [Int],
  tile_order: [Int],
  gather: Permutation,
  tile: Permutation,
  scatter: Permutation,
  gathers: [Pass],
  shuffles: [Pass],
  scatters: [Pass],
  index: [Int],
) {
  spec old_order = range_list(0, lengths.size)

  require is_shape(lengths), is_shape(sides), is_shape(parts), are_parts(parts, lengths, sides)
  require is_ordering(order, lengths.size),
    names_axes(tile_order, parts.size),
    is_index(index, lengths)
  require is_between(gather, parts, split_order(old_order), tile_order + inner_order(old_order))
  require is_between(scatter, parts, tile_order + inner_order(order), split_order(order))
  require tile.count() == product_of(sides)
  require every point: Point {
    if is_index(point.index, sides) { tile.reorders(sides, old_order, order, point.index) }
  }

  require are_moves(gathers, gather),
    are_shuffles(shuffles, tile, volume(parts, tile_order)),
    are_moves(scatters, scatter)

  claim takes(
    gathers + shuffles + scatters,
    offset(lengths, old_order, index),
    offset(lengths, order, index),
  )

  split = split_index(index, sides)
  within = old_order.map(axis => index[axis] % sides[axis])
  prove every part in 0..parts.size { 0 <= split[part] < parts[part] } by {
    quotient_bound(index[part / 2], sides[part / 2], parts[2 * (part / 2)])
  }

  prove is_index(split, parts) and is_index(within, sides)
  tiling_sizes(lengths, order, sides, parts, tile_order)
  splitting_moves_nothing(lengths, old_order, sides, parts, index)
  splitting_moves_nothing(lengths, order, sides, parts, index)
  layout.same_offset(sides, old_order, within, parts, inner_order(old_order), split)
  layout.same_offset(sides, order, within, parts, inner_order(order), split)
  layout.offset_of_join(parts, tile_order, inner_order(old_order), split)
  layout.offset_of_join(parts, tile_order, inner_order(order), split)
  layout.offset_is_inside(parts, tile_order, split)
  for_one_index(gather, parts, split_order(old_order), tile_order + inner_order(old_order), split)
  for_one_index(scatter, parts, tile_order + inner_order(order), split_order(order), split)

  from = offset(lengths, old_order, index)
  gathered = offset(parts, tile_order + inner_order(old_order), split)
  shuffled = offset(parts, tile_order + inner_order(order), split)
  moves_take(gathers, gather, from)
  shuffles_take(
    shuffles,
    tile,
    volume(parts, tile_order),
    offset(parts, tile_order, split),
    offset(sides, old_order, within),
  )
  moves_take(scatters, scatter, shuffled)
  takes_in_turn(gathers, shuffles, from, gathered, shuffled)
}
