// What a pass and its batches have to do, for claims. A cursor of none means that the pass is over.
part of passes

pub spec fn Runs.covers(self, place: Int) -> Bool {
  any start in @starts { start <= place < start + @size }
}

pub spec fn Runs.are_apart(self) -> Bool {
  every j in 0..@starts.size {
    every i in 0..j {
      @starts[i] + @size <= @starts[j] or @starts[j] + @size <= @starts[i]
    }
  }
}

spec fn Runs.is_span(self, start: Int, end: Int) -> Bool {
  @starts.size == 1 and @starts[0] == start and @size == end - start
}

pub spec fn Span.has(self, place: Int) -> Bool { @start <= place < @end }

pub spec fn times_in(spans: [Span], place: Int) -> Int { spans.count(span => span.has(place)) }

// The places that the array takes up before the pass, with any padding.
pub spec fn Pass.size_before(self) -> Int {
  match self {
    :shuffle(pass) => pass.count * pass.tile_size
    :move(pass) => pass.pages.count() * pass.page_size
    :pad(pass) => pass.rows.count * pass.rows.narrow
    :trim(pass) => pass.rows.count * pass.rows.wide
  }
}

pub spec fn Pass.size_after(self) -> Int {
  match self {
    :shuffle(_) | :move(_) => @size_before()
    :pad(pass) => pass.rows.count * pass.rows.wide
    :trim(pass) => pass.rows.count * pass.rows.narrow
  }
}

// Whether the pass keeps what's at this place before it. It only drops the padding that it trims.
pub spec fn Pass.keeps(self, place: Int) -> Bool {
  0 <= place < @size_before()
    and if self is :trim(pass) { place % pass.rows.wide < pass.rows.narrow }
}

// Whether the pass could be at this cursor.
pub spec fn Pass.is_at(self, cursor: Cursor) -> Bool {
  match self {
    :shuffle(pass) => cursor.done < pass.count
    :move(pass) => cursor.done < pass.page_size and cursor.cycle.is_in(pass.pages)
    :pad(pass) | :trim(pass) => cursor.done < pass.rows.count * pass.rows.wide
  }
}

// Where the cell that was at `place` is after the pass.
pub spec fn Pass.end_place(self, place: Int) -> Int {
  require place >= 0
  claim result >= 0

  match self {
    :shuffle(pass) =>
      place / pass.tile_size * pass.tile_size + pass.tile.place(place % pass.tile_size)
    :move(pass) =>
      pass.pages.place(place / pass.page_size) * pass.page_size + place % pass.page_size
    :pad(pass) => pass.rows.widened(place)
    :trim(pass) => pass.rows.narrowed(place)
  }
}

// Where it is partway through.
pub spec fn Pass.position(self, cursor: Cursor?, place: Int) -> Int {
  require place >= 0

  at = cursor else return @end_place(place)
  is_moved = match self {
    :shuffle(pass) => place < at.done * pass.tile_size
    :move(pass) => place % pass.page_size < at.done
    :pad(_) => @end_place(place) >= @size_after() - at.done
    :trim(_) => place < at.done
  }

  if self is :move(pass) and at.done <= place % pass.page_size < at.done + pass.lane {
    return cycles.position(pass.pages, at.cycle, place / pass.page_size) * pass.page_size
      + place % pass.page_size
  }

  if is_moved { @end_place(place) } else { place }
}

// Whether a place holds a cell, or padding that a later batch reads.
pub spec fn Pass.occupies(self, cursor: Cursor?, place: Int) -> Bool {
  at = cursor else return 0 <= place < @size_after()
  match self {
    :shuffle(_) | :move(_) => 0 <= place < @size_before()
    :pad(pass) => pass.rows.occupies(max(@size_after() - at.done, 0), place)
    :trim(pass) => pass.rows.occupies(at.done, place)
  }
}

// Where `rearrange` puts a cell in a target run, given its offset in the source run.
pub spec fn Pass.landing(self, source: Size, target: Size, offset: Int) -> Int {
  require offset >= 0

  match self {
    :shuffle(_) => @end_place(offset)
    :move(_) => offset
    :pad(_) | :trim(_) => @end_place(source + offset) - target
  }
}

// Whether a batch's runs are cut as this kind of pass cuts them.
pub spec fn Pass.is_cut(self, batch: Batch) -> Bool {
  Batch { sources, targets, .. } = batch
  match self {
    :shuffle(pass) =>
      sources.starts.size == 1 and sources.size % pass.tile_size == 0 and targets == sources
    :move(_) => sources.starts.size == targets.starts.size and sources.size == targets.size
    :pad(pass) => pass.is_window(targets, sources)
    :trim(pass) => pass.is_window(sources, targets)
  }
}

spec fn Padding.is_window(self, padded: Runs, cells: Runs) -> Bool {
  padded.starts is [start]
    and cells.is_span(@rows.narrowed(start), @rows.narrowed(start + padded.size))
}

// Whether a cell of a batch's source run `at` has been copied to its landing, unless it's trimmed
// off.
spec fn Pass.has_landed(
  self,
  batch: Batch,
  cell_size: Length,
  input: [u8],
  output: [u8],
  at: Int,
  offset: Int,
) -> Bool {
  require 0 <= at < batch.sources.starts.size, at < batch.targets.starts.size, offset >= 0

  source = batch.sources.starts[at]
  from = at * batch.sources.size + offset
  to = at * batch.targets.size + @landing(source, batch.targets.starts[at], offset)
  (self is :trim(pass) and (source + offset) % pass.rows.wide >= pass.rows.narrow)
    or every byte in 0..cell_size {
      input.get(from * cell_size + byte) is some(value)
        and output.get(to * cell_size + byte) == value
    }
}

// Whether a batch leaves the cell that was at `from` at `to`. Either it's read and written there,
// or it was there already and isn't overwritten.
pub spec fn Pass.carries(self, batch: Batch, from: Int, to: Int) -> Bool {
  Batch { sources, targets, .. } = batch
  sources.starts.size == targets.starts.size
    and (sources.covers(from) or (to == from and not targets.covers(to)))
    and every at in 0..sources.starts.size {
      if sources.starts[at] <= from < sources.starts[at] + sources.size {
        landing = @landing(sources.starts[at], targets.starts[at], from - sources.starts[at])
        0 <= landing < targets.size and to == targets.starts[at] + landing
      }
    }
}

// Whether a batch takes every cell from where it is at `cursor` to where it is at the next one.
pub spec fn Pass.is_step(self, cursor: Cursor, batch: Batch) -> Bool {
  @is_cut(batch)
    and batch.sources.are_apart()
    and batch.targets.are_apart()
    and (if batch.next is some(next) { @is_at(next) })
    and every place in 0..@size_before() {
      if @keeps(place) {
        @carries(batch, @position(cursor, place), @position(batch.next, place))
      }
    }
}

// Whether a batch empties this place only if it's occupied, and fills it only if it's free by then,
// and nothing else changes whether it's occupied.
pub spec fn Pass.accounts_for(self, cursor: Cursor, batch: Batch, place: Int) -> Bool {
  is_left = @occupies(cursor, place) and not batch.sources.covers(place)
  (@occupies(cursor, place) or not batch.sources.covers(place))
    and not (is_left and batch.targets.covers(place))
    and @occupies(batch.next, place) == (is_left or batch.targets.covers(place))
}

// Whether a batch does both, if the pass could be at that cursor.
pub spec fn Pass.is_sound(self, cursor: Cursor, batch: Batch) -> Bool {
  if @is_at(cursor) {
    @is_step(cursor, batch) and every place: Int { @accounts_for(cursor, batch, place) }
  }
}

// Upper bounds on the batches that are still to come, and on the cells that they read, or write.
pub spec fn Pass.batches_left(self, cursor: Cursor?) -> Int {
  at = cursor else return 0
  match self {
    :shuffle(pass) => (pass.count - at.done).ceil_div(pass.per_batch)
    :move(pass) => pass.batches_for(cycles.pages_left(pass.pages, at.cycle))
      + ((pass.page_size - at.done).ceil_div(pass.lane) - 1) * pass.batches_for(
        pass.pages.count() - 2
      )
    :pad(pass) | :trim(pass) => (pass.rows.count * pass.rows.wide - at.done).ceil_div(pass.window)
  }
}

pub spec fn Pass.cells_left(self, cursor: Cursor?) -> Int {
  at = cursor else return 0
  match self {
    :shuffle(pass) => (pass.count - at.done) * pass.tile_size
    :move(pass) => {
      width = min(pass.lane, pass.page_size - at.done)
      pass.moves_for(cycles.pages_left(pass.pages, at.cycle)) * width
        + pass.moves_for(pass.pages.count() - 2) * (pass.page_size - at.done - width)
    }
    :pad(pass) | :trim(pass) => pass.rows.count * pass.rows.wide - at.done
  }
}

// What it takes to put one lane of this many pages in place.
spec fn Move.batches_for(self, pages: Int) -> Int {
  claim result >= 1

  max(pages.ceil_div(@per_batch - 1), 1)
}

spec fn Move.moves_for(self, pages: Int) -> Int { pages + @batches_for(pages) - 1 }

// Whether a batch takes what it costs off both bounds, and leaves neither below zero.
pub spec fn Pass.pays_for(self, cursor: Cursor, batch: Batch) -> Bool {
  cells = max(
    batch.sources.starts.size * batch.sources.size,
    batch.targets.starts.size * batch.targets.size,
  )
  0 <= @batches_left(batch.next) <= @batches_left(cursor) - 1
    and 0 <= @cells_left(batch.next) <= @cells_left(cursor) - cells
}
