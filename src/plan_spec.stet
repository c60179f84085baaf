// What a plan has to do, for claims.
part of plan

// Where these passes leave a cell.
pub spec fn place_after(list: [Pass], cell: Int) -> Int {
  require cell >= 0
  claim result >= 0

  last = list.last() else return cell
  last.end_place(place_after(list[..list.size - 1], cell))
}

// Whether none of them drops it.
spec fn keep(list: [Pass], cell: Int) -> Bool {
  require cell >= 0

  last = list.last() else return true
  keep(list[..list.size - 1], cell) and last.keeps(place_after(list[..list.size - 1], cell))
}

spec fn takes(list: [Pass], from: Int, to: Int) -> Bool {
  from >= 0 and keep(list, from) and place_after(list, from) == to
}

// Whether the passes take every cell of an array to where it is when the axes lie in this order.
spec fn reorders(list: [Pass], lengths: [Int], order: [Int]) -> Bool {
  opaque

  names_axes(order, lengths.size) and every point: Point {
    if is_index(point.index, lengths) {
      takes(
        list,
        offset(lengths, range_list(0, lengths.size), point.index),
        offset(lengths, order, point.index),
      )
    }
  }
}

// Whether each pass takes up where the last left off, and all are between these sizes.
spec fn fill(list: [Pass], least: Int, most: Int) -> Bool {
  opaque

  (every at in 1..list.size { list[at - 1].size_after() == list[at].size_before() })
    and every pass in list {
      least <= pass.size_before() <= most and least <= pass.size_after() <= most
    }
}

// The places in the file and in the spill.
spec fn Plan.padded_cells(self) -> Int {
  product_of(@request.array.shape) + @spill_bytes / @request.array.cell_size
}

// Whether a job could have got this far.
pub spec fn Plan.is_at(self, progress: Progress) -> Bool {
  progress.pass <= @passes.size
    and if @passes.get(progress.pass) is some(pass) { pass.is_at(progress.cursor) }
}

// Where a cell of the original array is by then. `locate` returns this.
pub spec fn Plan.position(self, progress: Progress, cell: Int) -> Int {
  require progress.pass <= @passes.size, cell >= 0

  place = place_after(@passes[..progress.pass], cell)
  if @passes.get(progress.pass) is some(pass) {
    pass.position(progress.cursor, place)
  } else {
    place
  }
}

// A job starts with every cell where it was.
pub proof fn job_starts_unmoved(plan: Plan, cell: Size) {
  require cell < product_of(plan.request.array.shape)
  claim plan.is_at(Progress {}) and plan.position(Progress {}, cell) == cell

  if plan.passes.first() is some(pass) { passes.starts_unmoved(pass, cell) }
}

// Each batch carries it from where it's found before to where it's found afterward.
pub proof fn batch_keeps_every_cell(plan: Plan, progress: Progress, cell: Size) {
  require progress.pass < plan.passes.size,
    plan.is_at(progress),
    cell < product_of(plan.request.array.shape)

  spec pass = plan.passes[progress.pass]
  claim if pass.batch(progress.cursor) returns batch and progress.after(batch) returns next {
    plan.is_at(next)
      and pass.carries(batch, plan.position(progress, cell), plan.position(next, cell))
  }

  is_kept(plan, progress.pass, cell)
  is_kept(plan, progress.pass + 1, cell)
  prove plan.passes[..progress.pass + 1][..progress.pass] == plan.passes[..progress.pass]
  if plan.passes.get(progress.pass + 1) is some(later) {
    passes.starts_unmoved(later, place_after(plan.passes[..progress.pass + 1], cell))
  }
}

// When the passes are done, it's in its place in the order that was asked for.
pub proof fn job_ends_in_order(plan: Plan, progress: Progress, index: List<Int>) {
  spec shape = plan.request.array.shape

  require progress.pass == plan.passes.size, is_index(index, shape)

  spec cell = offset(shape, range_list(0, shape.size), index)
  claim cell >= 0 and plan.position(progress, cell) == offset(shape, plan.request.order, index)
}

// A batch reads and writes nothing past the end of the spill.
pub proof fn batch_stays_inside(plan: Plan, progress: Progress, place: Size) {
  require progress.pass < plan.passes.size, plan.is_at(progress)

  spec pass = plan.passes[progress.pass]
  claim if pass.batch(progress.cursor) returns batch {
    place < plan.padded_cells() or not (batch.sources.covers(place) or batch.targets.covers(place))
  }
}
