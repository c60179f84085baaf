// Turns a choice of tile into passes that keep to the user's limits.
//
// Each axis is padded to a whole number of tiles. Page moves bring each tile's cells together, a
// shuffle reorders each tile, and more page moves take the tiles apart in the new order. Then the
// padding is trimmed. Any pass that would move nothing is left out.
part plan_spec, proofs/plan

import ./layout { Point, is_index, is_ordering, is_shape, names_axes, offset, product_of, volume }
import ./padding { Rows }
import ./passes { Capacity, Pass }
import ./permutation { Length, Permutation, product }
import ./request { Array, Request }

// Generous allowances for the memory that the program needs apart from its two batch buffers.
const program_bytes = 4 << 20
const bytes_per_axis = 256

// The journal's description and each copy of its record have blocks of the disk to themselves.
pub const block_bytes = 4096
const record_copies = 2

// Larger batches than this are no faster, so more room is only taken for the sake of a tile.
const ample_batch_bytes = 32 << 20

// `tile` has a length for each of the axes that `merged_axes` gives.
pub data Tiling {
  tile: List<Length>,
  sorts_first: Bool,  // whether the tiles take their new order before the shuffle, and not after
}

pub type Plan {
  pub readonly request: Request,
  pub readonly tiling: Tiling,
  pub readonly passes: List<Pass>,
  pub readonly batch_bytes: Size,  // the room for one batch, in each buffer and in the journal
  pub readonly spill_bytes: Size,  // how far the padded array runs past its file, into the journal
}
  // No plan needs more memory or scratch space than its request allows.
  claim @memory_bytes() <= @request.limits.memory
  claim @journal_bytes() <= @request.limits.scratch
  claim every pass in @passes { pass.batch_size() * @request.array.cell_size <= @batch_bytes }

  // The passes take every cell to its place in the order that was asked for.
  claim reorders(@passes, @request.array.shape, @request.order)

  // Each starts with the places that the last one left occupied. Those take in the whole file, and
  // never run past the spill.
  claim fill(@passes, product_of(@request.array.shape), @padded_cells())

pub fn Plan.memory_bytes(self) -> Int { base_memory(@request.array) + 2 * @batch_bytes }

pub fn base_memory(array: Array) -> Size { program_bytes + bytes_per_axis * array.shape.size }

pub fn Plan.journal_bytes(self) -> Int { head_bytes(@request.array) + @spill_bytes + @batch_bytes }

// The room for the job's description, which has at most three numbers for each axis.
fn description_bytes(array: Array) -> Size {
  fixed = if array.header is none { 256 } else { 512 }
  (fixed + 32 * array.shape.size).round_up(block_bytes)
}

// The part of the journal that holds no cells.
pub fn head_bytes(array: Array) -> Size { description_bytes(array) + record_copies * block_bytes }

pub fn Plan.description_bytes(self) -> Size { description_bytes(@request.array) }

pub fn Plan.head_bytes(self) -> Size { head_bytes(@request.array) }

// The same job with as few axes as it can have.
pub data Axes { lengths: List<Length>, order: List<Size> }

pub fn merged_axes(request: Request) -> Axes {
  claim result.stand_for(request.array.shape, request.order)

  whole = Permutation(request.array.shape, request.order)
  axes = whole.axes
  order = List.filled_by(axes.size, axis => Size(axis)).sorted_by(axis => -axes[axis].stride)
  merged = Axes { lengths: axes.map(axis => axis.length), order }
  proof merging_keeps_the_job(whole, request.array.shape, request.order, merged)
  merged
}

// Returns none if this tiling doesn't fit the limits.
pub fn Plan.of(request: Request, tiling: Tiling) -> Plan? {
  axes = merged_axes(request)
  if tiling.tile.size != axes.lengths.size { return none }

  var padded = List<Length>()
  for axis, length in axes.lengths {
    invariant are_padded(axes.lengths[..axis], padded, tiling.tile[..axis])

    padded.push(try Length.of(length.round_up(tiling.tile[axis])))
  }

  cell_size = request.array.cell_size
  padded_bytes = try Length.of(try (try product(padded)).checked_mul(cell_size))
  spill_bytes = padded_bytes - request.array.bytes()
  room = try Size.of(
    min(
      (request.limits.memory - base_memory(request.array)).floor_div(2),
      request.limits.scratch - head_bytes(request.array) - spill_bytes,
    )
  )

  var all = List<Pass>()
  if axes.lengths.size > 1 {
    tile_size = try product(tiling.tile)
    if tile_size > room / cell_size { return none }
    wanted = max(max(tile_size, 2), ample_batch_bytes / cell_size)
    all = list_passes(axes, padded, tiling, try Capacity.of(min(wanted, room / cell_size)))
  }

  proof if axes.lengths.size <= 1 { one_axis_is_in_order(axes) }
  proof same_job(all, axes, request.array.shape, request.order)
  prove product_of(padded) == product_of(request.array.shape) + spill_bytes / cell_size
  batch_bytes = (all.map(pass => pass.batch_size()).max() else 0) * cell_size
  Plan { request, tiling, passes: all, batch_bytes, spill_bytes }
}

fn list_passes(axes: Axes, padded: [Length], tiling: Tiling, capacity: Capacity) -> List<Pass> {
  proved require is_ordering(axes.order, padded.size), are_padded(axes.lengths, padded, tiling.tile)
  claim every pass in result { pass.batch_size() <= capacity }
  claim reorders(result, axes.lengths, axes.order)
  claim fill(result, product_of(axes.lengths), product_of(padded))

  old_order = List.filled_by(padded.size, axis => Size(axis))
  widening = paddings(axes.lengths, padded, old_order)
  narrowing = paddings(axes.lengths, padded, axes.order)
  pads = widening.map(rows => passes.pad(rows, capacity))
  middle = reordering_passes(padded, axes.order, tiling, capacity)
  trims = narrowing.reversed().map(rows => passes.trim(rows, capacity))
  proof whole_job(axes, padded, widening, narrowing, pads, middle, trims)
  pads + middle + trims
}

// The passes for an array whose axes divide into tiles.
fn reordering_passes(
  lengths: [Length],
  order: [Size],
  tiling: Tiling,
  capacity: Capacity,
) -> List<Pass> {
  proved require is_ordering(order, lengths.size), are_padded(lengths, lengths, tiling.tile)
  claim every pass in result { pass.batch_size() <= capacity }
  claim reorders(result, lengths, order)
  claim keep_size(result, product_of(lengths))

  // Axis i is split into part 2i, which counts tiles, and part 2i + 1, which runs within one.
  var parts = List<Length>()
  for axis, length in lengths {
    invariant are_parts(parts, lengths[..axis], tiling.tile[..axis])

    parts.extend([length / tiling.tile[axis], tiling.tile[axis]])
  }

  old_order = List.filled_by(lengths.size, axis => Size(axis))
  prove old_order == range_list(0, lengths.size)
  tile_order = outer_parts(if tiling.sorts_first { order } else { old_order })

  spec outer = tile_order
  gather = between(parts, both_parts(old_order), tile_order + inner_parts(old_order))
  tile = Permutation(tiling.tile, order)
  scatter = between(parts, tile_order + inner_parts(order), both_parts(order))

  spec inner = tile
  var gathers = List<Pass>(), shuffles = List<Pass>(), scatters = List<Pass>()
  if not gather.is_identity() { gathers.push(passes.move(gather, capacity)) }
  if not tile.is_identity() {
    shuffles.push(passes.shuffle(tile, gather.size() / tile.size(), capacity))
  }

  if not scatter.is_identity() { scatters.push(passes.move(scatter, capacity)) }
  proof tiling_sizes(lengths, order, tiling.tile, parts, outer)
  prove every point: Point {
    if is_index(point.index, lengths) {
      takes(
        gathers + shuffles + scatters,
        offset(lengths, old_order, point.index),
        offset(lengths, order, point.index),
      )
    }
  } by {
    tiling_reorders(
      lengths, order, tiling.tile, parts, outer, gather, inner, scatter, gathers, shuffles,
      scatters, point.index,
    )
  }

  gathers + shuffles + scatters
}

fn outer_parts(order: [Size]) -> List<Size> { order.map(axis => 2 * axis) }

fn inner_parts(order: [Size]) -> List<Size> {
  claim result == inner_order(order)

  order.map(axis => 2 * axis + 1)
}

fn both_parts(order: [Size]) -> List<Size> {
  claim result == split_order(order)

  var all = List<Size>()
  for axis in order { all.extend([2 * axis, 2 * axis + 1]) }

  all
}

// The permutation from one order of the parts to another.
fn between(parts: [Length], from: [Size], to: [Size]) -> Permutation {
  proved require names_axes(from, parts.size), names_axes(to, parts.size)
  claim is_between(result, parts, from, to)

  order: List<Size> = to.map(part => from.find(part) else panic("both orders have every part"))
  lengths = from.map(part => parts[part])
  permutation = Permutation(lengths, order)
  proof renumbering(permutation, parts, from, to, lengths, order)
  permutation
}

// Pads one axis at a time, for an array whose axes lie in this order. The outermost axis needs no
// pass, as its padding only follows the array's end.
fn paddings(lengths: [Length], padded: [Length], order: [Size]) -> List<Rows> {
  proved require is_ordering(order, lengths.size), are_longer(lengths, padded)
  claim pad_axes(result, lengths, padded, order, order.size)

  var all = List<Rows>(), count = 1
  var inner: Int = product(lengths) else panic("merging axes keeps the array's size")
  proof layout.volume_is_product(lengths, order)
  proof no_axis_padded(lengths, padded, order)
  for at, axis in order {
    invariant count == volume(padded, order[..at]) and inner == volume(lengths, order[at..])

    // The rows so far take each cell to where it is once the axes before this one are padded.
    invariant pad_axes(all, lengths, padded, order, at)

    proof split_at_axis(lengths, padded, order, at)
    spec earlier = all
    inner /= lengths[axis]
    if count > 1 and padded[axis] > lengths[axis] {
      all.push(Rows { count, narrow: lengths[axis] * inner, wide: padded[axis] * inner })
    }

    proof pad_next_axis(earlier, all, lengths, padded, order, at)
    count *= padded[axis]
  }

  all
}

pub data Progress {
  pass: Size = 0,                            // the number of passes that are finished
  cursor: passes.Cursor = passes.Cursor {},  // in the next one
  batches: Size = 0,                         // in all, to show the user
}

pub fn Progress.after(self, batch: passes.Batch) -> Progress {
  batches = @batches + 1
  cursor = batch.next else return Progress { pass: @pass + 1, batches }
  Progress { pass: @pass, cursor, batches }
}

// Where these cells of the original array are now.
pub fn Plan.locate(self, progress: Progress, cells: [Size]) -> List<Size> {
  claim result.size == cells.size
  claim every at in 0..cells.size {
    if @is_at(progress) and cells[at] < product_of(@request.array.shape) {
      result[at] == @position(progress, cells[at])
    }
  }

  places = cells.map(cell => @destination(progress.pass, cell))
  if @passes.get(progress.pass) is some(pass) {
    pass.locate(progress.cursor, places)
  } else {
    places
  }
}

// Where a cell is once this many passes are finished.
fn Plan.destination(self, finished: Size, cell: Size) -> Size {
  require finished <= @passes.size
  claim result == place_after(@passes[..finished], cell)
  claim if cell < product_of(@request.array.shape) and @passes.get(finished) is some(next) {
    next.keeps(result)
  }

  var place = cell
  for at, pass in @passes[..finished] {
    invariant place == place_after(@passes[..at], cell)

    place = pass.destination(place)
  }

  proof if cell < product_of(@request.array.shape) { is_kept(self, finished, cell) }
  place
}
