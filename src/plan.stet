// Turns a choice of tile into passes that keep to the user's limits.
//
// Each axis is padded to a whole number of tiles. Page moves bring each tile's cells together, a
// shuffle reorders each tile, and more page moves take the tiles apart in the new order. Then the
// padding is trimmed. Any pass that would move nothing is left out.
import ./padding { Rows }
import ./passes { Capacity, Pass }
import ./permutation { Length, Permutation, product }
import ./request { Array, Request }

// Generous allowances for the memory that the program needs apart from its two batch buffers.
const program_bytes = 4 << 20
const bytes_per_axis = 256

// The parts of the journal that are rewritten separately don't share a block of the disk.
pub const block_bytes = 4096
const record_copies = 2

// Larger batches than this are no faster, so more room is only taken for the sake of a tile.
const ample_batch_bytes = 32 << 20

// `tile` has a length for each of the axes that `merged_axes` gives.
pub data Tiling {
  tile: List<Length>,
  sorts_first: Bool,  // whether the tiles take their new order before the shuffle, and not after
}

pub type Plan {
  pub readonly request: Request,
  pub readonly tiling: Tiling,
  pub readonly passes: List<Pass>,
  pub readonly batch_bytes: Size,  // the room for one batch, in each buffer and in the journal
  pub readonly spill_bytes: Size,  // how far the padded array runs past its file, into the journal
}
  // No plan needs more memory or scratch space than its request allows.
  claim @memory_bytes() <= @request.limits.memory
  claim @journal_bytes() <= @request.limits.scratch
  claim every pass in @passes { pass.batch_size() * @request.array.cell_size <= @batch_bytes }

pub fn Plan.memory_bytes(self) -> Int { base_memory(@request.array) + 2 * @batch_bytes }

pub fn base_memory(array: Array) -> Size { program_bytes + bytes_per_axis * array.shape.size }

pub fn Plan.journal_bytes(self) -> Int { head_bytes(@request.array) + @spill_bytes + @batch_bytes }

// The room for the job's description, which has at most three numbers for each axis.
fn description_bytes(array: Array) -> Size { (256 + 32 * array.shape.size).round_up(block_bytes) }

// The part of the journal that holds no cells.
pub fn head_bytes(array: Array) -> Size { description_bytes(array) + record_copies * block_bytes }

pub fn Plan.description_bytes(self) -> Size { description_bytes(@request.array) }

pub fn Plan.head_bytes(self) -> Size { head_bytes(@request.array) }

// The same job with as few axes as it can have.
pub data Axes { lengths: List<Length>, order: List<Size> }

pub fn merged_axes(request: Request) -> Axes {
  axes = Permutation(request.array.shape, request.order).axes
  order = List.filled_by(axes.size, axis => Size(axis)).sorted_by(axis => -axes[axis].stride)
  Axes { lengths: axes.map(axis => axis.length), order }
}

// Returns none if this tiling doesn't fit the limits.
pub fn Plan.of(request: Request, tiling: Tiling) -> Plan? {
  axes = merged_axes(request)
  if tiling.tile.size != axes.lengths.size { return none }

  var padded = List<Length>()
  for axis, length in axes.lengths {
    padded.push(try Length.of(length.round_up(tiling.tile[axis])))
  }

  cell_size = request.array.cell_size
  padded_bytes = try Length.of(try (try product(padded)).checked_mul(cell_size))
  spill_bytes = padded_bytes - request.array.bytes()
  room = try Size.of(
    min(
      (request.limits.memory - base_memory(request.array)).floor_div(2),
      request.limits.scratch - head_bytes(request.array) - spill_bytes,
    )
  )

  var all = List<Pass>()
  if axes.lengths.size > 1 {
    tile_size = try product(tiling.tile)
    if tile_size > room / cell_size { return none }
    wanted = max(max(tile_size, 2), ample_batch_bytes / cell_size)
    all = list_passes(axes, padded, tiling, try Capacity.of(min(wanted, room / cell_size)))
  }

  batch_bytes = (all.map(pass => pass.batch_size()).max() else 0) * cell_size
  Plan { request, tiling, passes: all, batch_bytes, spill_bytes }
}

fn list_passes(axes: Axes, padded: [Length], tiling: Tiling, capacity: Capacity) -> List<Pass> {
  claim every pass in result { pass.batch_size() <= capacity }

  // Axis i is split into part 2i, which counts tiles, and part 2i + 1, which runs within one.
  var parts = List<Length>()
  for axis, length in padded {
    parts.extend([length / tiling.tile[axis], tiling.tile[axis]])
  }

  old_order = List.filled_by(padded.size, axis => Size(axis))
  tile_order = outer_parts(if tiling.sorts_first { axes.order } else { old_order })

  gather = between(parts, both_parts(old_order), tile_order + inner_parts(old_order))
  tile = Permutation(tiling.tile, axes.order)
  scatter = between(parts, tile_order + inner_parts(axes.order), both_parts(axes.order))

  var all = List<Pass>()
  for rows in paddings(axes.lengths, padded, old_order) { all.push(passes.pad(rows, capacity)) }
  if not gather.is_identity() { all.push(passes.move(gather, capacity)) }
  if not tile.is_identity() {
    all.push(passes.shuffle(tile, gather.size() / tile.size(), capacity))
  }

  if not scatter.is_identity() { all.push(passes.move(scatter, capacity)) }
  for rows in reverse paddings(axes.lengths, padded, axes.order) {
    all.push(passes.trim(rows, capacity))
  }

  all
}

fn outer_parts(order: [Size]) -> List<Size> { order.map(axis => 2 * axis) }
fn inner_parts(order: [Size]) -> List<Size> { order.map(axis => 2 * axis + 1) }

fn both_parts(order: [Size]) -> List<Size> {
  order.flat_map(axis => outer_parts([axis]) + inner_parts([axis]))
}

// The permutation from one order of the parts to another.
fn between(parts: [Length], from: [Size], to: [Size]) -> Permutation {
  order: List<Size> = to.map(part => from.find(part) else panic("both orders have every part"))
  Permutation(from.map(part => parts[part]), order)
}

// Pads one axis at a time, for an array whose axes lie in this order. The outermost axis needs no
// pass, as its padding only follows the array's end.
fn paddings(lengths: [Length], padded: [Length], order: [Size]) -> List<Rows> {
  var all = List<Rows>(), count = 1
  var inner: Int = product(lengths) else panic("merging axes keeps the array's size")
  for axis in order {
    inner /= lengths[axis]
    if count > 1 and padded[axis] > lengths[axis] {
      all.push(Rows { count, narrow: lengths[axis] * inner, wide: padded[axis] * inner })
    }

    count *= padded[axis]
  }

  all
}

pub data Progress {
  pass: Size = 0,                            // the number of passes that are finished
  cursor: passes.Cursor = passes.Cursor {},  // in the next one
  batches: Size = 0,                         // in all, to show the user
}

pub fn Progress.after(self, batch: passes.Batch) -> Progress {
  batches = @batches + 1
  cursor = batch.next else return Progress { pass: @pass + 1, batches }
  Progress { pass: @pass, cursor, batches }
}

// Where a cell of the original array is now.
pub fn Plan.locate(self, progress: Progress, cell: Size) -> Size {
  var place = cell
  for pass in @passes[..progress.pass] { place = pass.destination(place) }
  if @passes.get(progress.pass) is some(pass) { pass.locate(progress.cursor, place) } else { place }
}
