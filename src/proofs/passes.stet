// Why each kind of batch keeps every cell.
part of passes

// A pass starts with every cell where the last one left it.
pub proof fn starts_unmoved(pass: Pass, place: Int) {
  claim pass.is_at(Cursor {})
  claim if pass.keeps(place) { pass.position(Cursor {}, place) == place }
  claim pass.occupies(Cursor {}, place) == (0 <= place < pass.size_before())

  if pass is :move(it) { cycles.pages_start_unmoved(it.pages, 0) }
}

// A cell is always at an occupied place, and no occupied place is outside the padded array.
// No proof calls this, but no other claim says that the places which are checked for changes take
// in every cell.
pub proof fn cells_are_occupied(pass: Pass, cursor: Cursor?, place: Int) {
  require if cursor is some(at) { pass.is_at(at) }
  claim if pass.keeps(place) { pass.occupies(cursor, pass.position(cursor, place)) }
  claim if pass.occupies(cursor, place) { 0 <= place < max(pass.size_before(), pass.size_after()) }
}

proof fn split_place(page: Int, within: Int, page_size: Int, count: Int) {
  require 0 <= page < count, 0 <= within < page_size
  claim 0 <= page * page_size + within < count * page_size
  claim (page * page_size + within) / page_size == page
    and (page * page_size + within) % page_size == within
}

spec fn resumes_at(next: Cursor?, done: Int, total: Int) -> Bool {
  if next is some(cursor) {
    cursor.done == done < total and cursor.cycle == cycles.Cursor {}
  } else {
    done >= total
  }
}

proof fn shuffle_step(it: Shuffle, cursor: Cursor, batch: Batch, end: Int) {
  require cursor.done < end <= it.count, resumes_at(batch.next, end, it.count)
  require batch.sources.is_span(cursor.done * it.tile_size, end * it.tile_size),
    batch.targets == batch.sources
  claim Pass.shuffle(it).is_step(cursor, batch)
  claim every place: Int { Pass.shuffle(it).accounts_for(cursor, batch, place) }
}

// `start` and `end` are the ends of the batch's window on the padded rows.
proof fn pad_step(it: Padding, cursor: Cursor, batch: Batch, start: Int, end: Int) {
  spec size = it.rows.count * it.rows.wide

  require 0 <= start < end == size - cursor.done, resumes_at(batch.next, size - start, size)
  require batch.sources.is_span(it.rows.narrowed(start), it.rows.narrowed(end)),
    batch.targets.is_span(start, end)

  claim Pass.pad(it).is_step(cursor, batch)
  claim every place: Int { Pass.pad(it).accounts_for(cursor, batch, place) }
}

proof fn trim_step(it: Padding, cursor: Cursor, batch: Batch, end: Int) {
  spec size = it.rows.count * it.rows.wide
  spec start = cursor.done

  require start < end <= size, resumes_at(batch.next, end, size)
  require batch.sources.is_span(start, end),
    batch.targets.is_span(it.rows.narrowed(start), it.rows.narrowed(end))

  claim Pass.trim(it).is_step(cursor, batch)
  claim every place: Int { Pass.trim(it).accounts_for(cursor, batch, place) }
}

// Whether the runs are the lane that begins at `done`, in each of these pages.
spec fn Move.is_lane(self, runs: Runs, pages: [Int], done: Int) -> Bool {
  0 <= done < @page_size
    and runs.size == min(@lane, @page_size - done)
    and runs.starts.size == pages.size
    and cycles.are_pages(@pages, pages)
    and every at in 0..pages.size { runs.starts[at] == pages[at] * @page_size + done }
}

proof fn lane_covers(it: Move, runs: Runs, pages: [Int], done: Int, place: Int) {
  require it.is_lane(runs, pages, done), place >= 0
  claim every at in 0..pages.size {
    (runs.starts[at] <= place < runs.starts[at] + runs.size)
      == (place / it.page_size == pages[at] and done <= place % it.page_size < done + runs.size)
  }

  claim runs.covers(place)
    == (pages.has(place / it.page_size) and done <= place % it.page_size < done + runs.size)
}

// Whether a batch makes these moves in the cursor's lane.
spec fn Move.makes(self, moves: cycles.Moves, cursor: Cursor, batch: Batch) -> Bool {
  Pass.move(self).is_at(cursor)
    and cycles.lead_to(@pages, cursor.cycle, moves.next, moves.sources, moves.targets)
    and is_permutation(moves.sources, moves.targets)
    and @is_lane(batch.sources, moves.sources, cursor.done)
    and @is_lane(batch.targets, moves.targets, cursor.done)
    and if moves.next is some(cycle) {
      cycle.is_in(@pages) and batch.next == Cursor { done: cursor.done, cycle }
    } else {
      resumes_at(batch.next, cursor.done + batch.sources.size, @page_size)
    }
}

proof fn move_carries(it: Move, moves: cycles.Moves, cursor: Cursor, batch: Batch, place: Int) {
  spec pass = Pass.move(it)

  require it.makes(moves, cursor, batch), 0 <= place < pass.size_before()

  claim pass.carries(batch, pass.position(cursor, place), pass.position(batch.next, place))

  (page, within) = (place / it.page_size, place % it.page_size)
  cycles.pages_start_unmoved(it.pages, page)

  is_in_lane = cursor.done <= within < cursor.done + it.lane
  from = if is_in_lane {
    cycles.position(it.pages, cursor.cycle, page)
  } else if within < cursor.done {
    it.pages.place(page)
  } else {
    page
  }

  lane_covers(it, batch.sources, moves.sources, cursor.done, from * it.page_size + within)
}

proof fn move_step(it: Move, moves: cycles.Moves, cursor: Cursor, batch: Batch) {
  require it.makes(moves, cursor, batch)
  claim Pass.move(it).is_step(cursor, batch)
  claim every place: Int { Pass.move(it).accounts_for(cursor, batch, place) } by {
    if place >= 0 {
      lane_covers(it, batch.sources, moves.sources, cursor.done, place)
      lane_covers(it, batch.targets, moves.targets, cursor.done, place)
    }
  }

  pass = Pass.move(it)
  prove every place in 0..pass.size_before() {
    pass.carries(batch, pass.position(cursor, place), pass.position(batch.next, place))
  } by {
    move_carries(it, moves, cursor, batch, place)
  }
}

proof fn one_batch_fewer(before: Int, after: Int, per_batch: Int) {
  require per_batch >= 1, after <= before - per_batch
  claim after.ceil_div(per_batch) <= before.ceil_div(per_batch) - 1
}

proof fn lane_at_most(it: Move) {
  spec left = cycles.pages_left(it.pages, cycles.Cursor {})
  claim it.batches_for(left) <= it.batches_for(it.pages.count() - 2)
  claim 0 <= it.moves_for(left) <= it.moves_for(it.pages.count() - 2)

  cycles.pages_left_at_most(it.pages, cycles.Cursor {})
}

// The bounds at the start of any lane.
proof fn whole_lanes(it: Move, cursor: Cursor) {
  spec pass = Pass.move(it)
  spec width = it.page_size - cursor.done

  require width >= 1, cursor.cycle == cycles.Cursor {}

  claim 0
    <= pass.batches_left(cursor)
    <= width.ceil_div(it.lane) * it.batches_for(it.pages.count() - 2)
  claim 0 <= pass.cells_left(cursor) <= it.moves_for(it.pages.count() - 2) * width

  lane_at_most(it)
}

proof fn whole_move(it: Move) {
  spec batches = (it.pages.count() - 2).ceil_div(it.per_batch - 1)
  claim Pass.move(it).batches_left(Cursor {}) <= batches * it.page_size.ceil_div(it.lane)
  claim Pass.move(it).cells_left(Cursor {}) <= (it.pages.count() - 2 + batches - 1) * it.page_size

  whole_lanes(it, Cursor {})
}

proof fn move_is_paid(it: Move, moves: cycles.Moves, cursor: Cursor, batch: Batch) {
  spec left = cycles.pages_left(it.pages, cursor.cycle)
  spec settled = left - cycles.pages_left(it.pages, moves.next)

  require it.makes(moves, cursor, batch), moves.sources.size == moves.targets.size
  require if moves.next is none {
    moves.sources.size == left
  } else {
    moves.sources.size - 1 <= settled and it.per_batch - 1 <= settled < left
  }

  claim Pass.move(it).pays_for(cursor, batch)

  width = batch.sources.size
  lanes = (it.page_size - cursor.done).ceil_div(it.lane)
  prove lanes >= 1 and (lanes - 1) * it.batches_for(it.pages.count() - 2) >= 0
  prove it.moves_for(it.pages.count() - 2) * (it.page_size - cursor.done - width) >= 0
  if moves.next is not none {
    one_batch_fewer(left, left - settled, it.per_batch - 1)
    prove 0
      <= it.moves_for(left - settled) * width
      <= it.moves_for(left) * width - moves.sources.size * width
  } else {
    prove moves.sources.size * width <= it.moves_for(left) * width
    if batch.next is some(next) {
      whole_lanes(it, next)
      one_batch_fewer(it.page_size - cursor.done, it.page_size - next.done, it.lane)
    }
  }
}

// What `rearrange` knows of the bytes, by the kind of pass.
spec fn Pass.has_copied(self, batch: Batch, cell_size: Length, input: [u8], output: [u8]) -> Bool {
  require @is_cut(batch)

  input.size == batch.sources.starts.size * batch.sources.size * cell_size
    and output.size == batch.targets.starts.size * batch.targets.size * cell_size
    and match self {
      :shuffle(_) => every byte in 0..input.size {
        output.get(@end_place(byte / cell_size) * cell_size + byte % cell_size) == input[byte]
      }
      :move(_) => output == input
      :pad(pass) => pass.rows.agree(batch.targets.starts[0], cell_size, input, output, output.size)
      :trim(pass) => pass.rows.agree(batch.sources.starts[0], cell_size, output, input, input.size)
    }
}

proof fn byte_has_landed(
  pass: Pass,
  batch: Batch,
  cell_size: Length,
  input: [u8],
  output: [u8],
  at: Int,
  offset: Int,
  byte: Int,
) {
  require pass.is_cut(batch), pass.has_copied(batch, cell_size, input, output)
  require 0 <= at < batch.sources.starts.size,
    0 <= offset < batch.sources.size,
    0 <= byte < cell_size

  spec source = batch.sources.starts[at]
  spec target = batch.targets.starts[at]
  spec from = at * batch.sources.size + offset
  spec to = at * batch.targets.size + pass.landing(source, target, offset)
  claim (pass is :trim(it) and (source + offset) % it.rows.wide >= it.rows.narrow)
    or (input.get(from * cell_size + byte) is some(value)
      and output.get(to * cell_size + byte) == value)

  split_place(from, byte, cell_size, batch.sources.starts.size * batch.sources.size)
  if pass is :pad(it) {
    padding.is_trimmed_back(it.rows, source + offset)
    prove at == 0 and to == it.rows.widened(source + offset) - target
    split_place(to, byte, cell_size, batch.targets.size)
    prove it.rows.cell_byte(target, cell_size, to * cell_size + byte) == from * cell_size + byte
  }

  if pass is :trim(it) and (source + offset) % it.rows.wide < it.rows.narrow {
    prove at == 0 and to == it.rows.narrowed(source + offset) - target
    prove it.rows.cell_byte(source, cell_size, from * cell_size + byte)
      == to * cell_size + byte
      >= 0
  }
}

proof fn all_have_landed(pass: Pass, batch: Batch, cell_size: Length, input: [u8], output: [u8]) {
  require pass.is_cut(batch), pass.has_copied(batch, cell_size, input, output)
  claim every at in 0..batch.sources.starts.size {
    every offset in 0..batch.sources.size {
      pass.has_landed(batch, cell_size, input, output, at, offset)
    }
  } by {
    has_landed(pass, batch, cell_size, input, output, at, offset)
  }
}

proof fn has_landed(
  pass: Pass,
  batch: Batch,
  cell_size: Length,
  input: [u8],
  output: [u8],
  at: Int,
  offset: Int,
) {
  require pass.is_cut(batch), pass.has_copied(batch, cell_size, input, output)
  require 0 <= at < batch.sources.starts.size, 0 <= offset < batch.sources.size
  claim pass.has_landed(batch, cell_size, input, output, at, offset)

  source = batch.sources.starts[at]
  from = at * batch.sources.size + offset
  to = at * batch.targets.size + pass.landing(source, batch.targets.starts[at], offset)
  if not (pass is :trim(it) and (source + offset) % it.rows.wide >= it.rows.narrow) {
    prove every byte in 0..cell_size {
      input.get(from * cell_size + byte) is some(value)
        and output.get(to * cell_size + byte) == value
    } by {
      byte_has_landed(pass, batch, cell_size, input, output, at, offset, byte)
    }
  }
}
