// A pass is one sweep through the array, cut into batches. Sizes and places here count cells.
part passes_spec, proofs/passes

import ./cycles
import ./padding { Rows }
import ./permutation { Length, Permutation }
import ./proofs/arithmetic { add_multiple }
import ./tiles

// This bounds the lists of places in a batch, which are held in memory beside its cells.
pub const max_batch_pages = 16_384

// A page that's too large for a batch to hold this many is moved in lanes, one after another.
const min_batch_pages = 16

// The number of cells that a batch may hold. It takes two to swap anything.
pub type Capacity = Int where 2 <= it <= permutation.max_size

pub type Shuffle {
  pub readonly tile: Permutation,
  pub readonly tile_size: Length,
  pub readonly count: Length,
  pub readonly per_batch: Length,
} where per_batch * tile_size <= permutation.max_size
  claim @tile_size == @tile.count()

pub data Move { pages: Permutation, page_size: Length, lane: Length, per_batch: Capacity }
  where per_batch * lane <= permutation.max_size
    and per_batch <= max_batch_pages
    and pages.size() > 2

pub data Padding { rows: Rows, window: Length }

pub type Pass =
  | shuffle(Shuffle)  // reorders each tile in memory, and puts it back where it was
  | move(Move)        // moves pages around cycles
  | pad(Padding)      // works from the end, since cells only move up
  | trim(Padding)     // works from the start, since cells only move down

// How far a pass has got. `done` counts tiles in a shuffle, each page's cells in a move, and padded
// cells otherwise.
pub data Cursor { done: Size = 0, cycle: cycles.Cursor = cycles.Cursor {} }

// Runs of cells that all have one size.
pub data Runs { starts: List<Size>, size: Size }

pub fn Runs.total(self) -> Size { @starts.size * @size }

// Where a cell would be if the runs were laid end to end, or none if it isn't in them.
pub fn Runs.offset_of(self, place: Size) -> Size? {
  claim (result is not none) == @covers(place)
  claim if result is some(offset) {
    any at in 0..@starts.size {
      0 <= place - @starts[at] < @size and offset == at * @size + place - @starts[at]
    }
  }

  at = try @starts.find_where(start => start <= place < start + @size)
  at * @size + (place - @starts[at])
}

// The places from `start` up to but not including `end`.
pub data Span { start: Size, end: Size }

// Adds the parts of `span` that are in none of the runs.
fn Runs.add_gaps(self, span: Span, edit gaps: List<Span>) {
  claim every place: Int {
    times_in(gaps, place) == times_in(old gaps, place) + Int(span.has(place) and not @covers(place))
  }

  runs = @starts.sorted()
  var start = span.start
  for at, run in runs {
    invariant start >= span.start
    invariant every i in 0..at { runs[i] + @size <= start or runs[i] >= span.end }
    invariant every place: Int {
      times_in(gaps, place)
        == times_in(old gaps, place) + Int(span.has(place) and place < start and not @covers(place))
    }

    if run < span.end and start < run + @size {
      if start < run { gaps.push(Span { start, end: run }) }
      start = run + @size
    }
  }

  if start < span.end { gaps.push(Span { start, end: span.end }) }
}

// A batch reads its sources, rearranges them in memory, and writes its targets.
pub data Batch {
  sources: Runs,
  targets: Runs,
  next: Cursor?,  // none if this finishes the pass
}

spec fn Batch.fits(self, cells: Int) -> Bool {
  @sources.starts.size * @sources.size <= cells and @targets.starts.size * @targets.size <= cells
}

pub fn shuffle(take tile: Permutation, count: Length, capacity: Capacity) -> Pass {
  require tile.size() <= capacity
  claim result.batch_size() <= capacity
  claim result is :shuffle(pass) and pass.tile == tile and pass.count == count

  tile_size = tile.size()
  :shuffle(Shuffle { tile, tile_size, count, per_batch: min(count, capacity / tile_size) })
}

pub fn move(cells: Permutation, capacity: Capacity) -> Pass {
  claim result.batch_size() <= capacity
  claim result is :move(_) and result.size_before() == cells.count()
  claim every place in 0..cells.count() { result.end_place(place) == cells.place(place) }

  page_size = cells.page_size()
  pages = cells.of_pages()
  widest = max(capacity / min(min_batch_pages, pages.size()), 1)
  lane = page_size.ceil_div(page_size.ceil_div(widest))
  per_batch = min(capacity / lane, min(pages.size(), max_batch_pages))
  :move(Move { pages, page_size, lane, per_batch })
}

pub fn pad(rows: Rows, capacity: Capacity) -> Pass {
  :pad(Padding { rows, window: min(capacity, rows.padded_size()) })
}

pub fn trim(rows: Rows, capacity: Capacity) -> Pass {
  :trim(Padding { rows, window: min(capacity, rows.padded_size()) })
}

// The most cells that one of its batches reads, or writes.
pub fn Pass.batch_size(self) -> Size {
  match self {
    :shuffle(pass) => pass.per_batch * pass.tile_size
    :move(pass) => pass.per_batch * pass.lane
    :pad(pass) | :trim(pass) => pass.window
  }
}

pub fn Pass.batch(self, cursor: Cursor) -> Batch {
  claim result.fits(@batch_size())
  claim result.sources.starts.size == result.targets.starts.size <= max_batch_pages

  // No cell is lost or overwritten, and `locate` finds each one afterward.
  claim if @is_at(cursor) { @is_step(cursor, result) }

  // So taking its sources out of a digest, and adding its targets, keeps that on the occupied
  // places.
  claim if @is_at(cursor) {
    every place: Int { @accounts_for(cursor, result, place) }
  }

  // With the claim on `work`, a pass of any size ends within its bounds.
  claim if @is_at(cursor) { @pays_for(cursor, result) }

  match self {
    :shuffle(pass) => pass.batch(cursor)
    :move(pass) => pass.batch(cursor)
    :pad(pass) => pass.pad_batch(cursor)
    :trim(pass) => pass.trim_batch(cursor)
  }
}

fn resume_at(done: Size, total: Size) -> Cursor? {
  if done < total { Cursor { done } } else { none }
}

fn Shuffle.batch(self, cursor: Cursor) -> Batch {
  claim result.fits(@per_batch * @tile_size)
  claim Pass.shuffle(self).is_sound(cursor, result)
  claim if Pass.shuffle(self).is_at(cursor) { Pass.shuffle(self).pays_for(cursor, result) }

  count = min(@per_batch, @count - cursor.done)
  runs = Runs { starts: [cursor.done * @tile_size], size: count * @tile_size }
  batch = Batch { sources: runs, targets: runs, next: resume_at(cursor.done + count, @count) }
  proof if count > 0 { shuffle_step(self, cursor, batch, cursor.done + count) }
  batch
}

fn Move.batch(self, cursor: Cursor) -> Batch {
  claim result.fits(@per_batch * @lane)
  claim result.sources.starts.size == result.targets.starts.size <= @per_batch
  claim Pass.move(self).is_sound(cursor, result)
  claim if Pass.move(self).is_at(cursor) { Pass.move(self).pays_for(cursor, result) }

  size = min(@lane, @page_size - cursor.done)
  var moves = cycles.next_moves(@pages, cursor.cycle, @per_batch)
  spec by_page = moves
  for edit start in moves.sources { start = start * @page_size + cursor.done }
  for edit start in moves.targets { start = start * @page_size + cursor.done }
  next = if moves.next is some(cycle) {
    Cursor { done: cursor.done, cycle }
  } else {
    resume_at(cursor.done + size, @page_size)
  }

  batch = Batch {
    sources: Runs { starts: moves.sources, size },
    targets: Runs { starts: moves.targets, size },
    next,
  }

  proof if Pass.move(self).is_at(cursor) {
    move_step(self, by_page, cursor, batch)
    move_is_paid(self, by_page, cursor, batch)
  }

  batch
}

fn Padding.pad_batch(self, cursor: Cursor) -> Batch {
  claim Pass.pad(self).is_sound(cursor, result)
  claim if Pass.pad(self).is_at(cursor) { Pass.pad(self).pays_for(cursor, result) }

  size = @window_size(cursor.done)
  start = @rows.padded_size() - cursor.done - size
  (padded, cells) = @runs(start, size)
  batch = Batch {
    sources: cells,
    targets: padded,
    next: resume_at(cursor.done + size, @rows.padded_size()),
  }

  proof if size > 0 { pad_step(self, cursor, batch, start, start + size) }
  batch
}

fn Padding.trim_batch(self, cursor: Cursor) -> Batch {
  claim Pass.trim(self).is_sound(cursor, result)
  claim if Pass.trim(self).is_at(cursor) { Pass.trim(self).pays_for(cursor, result) }

  size = @window_size(cursor.done)
  (padded, cells) = @runs(cursor.done, size)
  batch = Batch {
    sources: padded,
    targets: cells,
    next: resume_at(cursor.done + size, @rows.padded_size()),
  }

  proof if size > 0 { trim_step(self, cursor, batch, cursor.done + size) }
  batch
}

fn Padding.window_size(self, done: Size) -> Size { min(@window, @rows.padded_size() - done) }

// A window on the padded rows, and where its cells are when there's no padding.
fn Padding.runs(self, start: Size, size: Size) -> (Runs, Runs) {
  claim result.0.total() == size and result.1.total() <= size

  first = @rows.cells_before(start)
  (
    Runs { starts: [start], size },
    Runs { starts: [first], size: @rows.cells_before(start + size) - first },
  )
}

// Turns the bytes of a batch's sources into the bytes of its targets.
pub fn Pass.rearrange(self, batch: Batch, cell_size: Length, input: [u8], edit output: [u8]) {
  require input.size == batch.sources.total() * cell_size
  require output.size == batch.targets.total() * cell_size
  claim if @is_cut(batch) {
    every at in 0..batch.sources.starts.size {
      every offset in 0..batch.sources.size {
        @has_landed(batch, cell_size, input, output, at, offset)
      }
    }
  }

  match self {
    :shuffle(pass) => {
      whole = pass.tile.repeated(batch.sources.size / pass.tile_size)
      tiles.shuffle(whole, cell_size, input, edit output)
    }
    :move(_) => output.copy_from(input)
    :pad(pass) => pass.rows.pad(batch.targets.starts[0], cell_size, input, edit output)
    :trim(pass) => pass.rows.trim(batch.sources.starts[0], cell_size, input, edit output)
  }

  proof if @is_cut(batch) { all_have_landed(self, batch, cell_size, input, output) }
}

// Where the whole pass takes the cell that's at `place` before it.
pub fn Pass.destination(self, place: Size) -> Size {
  claim result == @end_place(place)

  match self {
    :shuffle(pass) => {
      within = place % pass.tile_size
      place - within + pass.tile.destination(within)
    }
    :move(pass) =>
      pass.pages.destination(place / pass.page_size) * pass.page_size + place % pass.page_size
    :pad(pass) => pass.rows.padded_place(place)
    :trim(pass) => pass.rows.cells_before(place)
  }
}

// Where such cells are once the pass has got as far as `cursor`. They're looked for together, since
// finding even one page can take a trip round a cycle of millions.
pub fn Pass.locate(self, cursor: Cursor, places: [Size]) -> List<Size> {
  claim result.size == places.size
  claim every at in 0..places.size {
    if @is_at(cursor) and @keeps(places[at]) { result[at] == @position(cursor, places[at]) }
  }

  var found = Map<Size, Size>()
  if self is :move(pass) {
    moving = places.filter(place => pass.is_in_lane(cursor, place))
    found = cycles.locate(
      pass.pages,
      cursor.cycle,
      Set.of(moving.map(place => Size(place / pass.page_size))),
    )
  }

  places.map(place => @locate_one(cursor, found, place))
}

fn Move.is_in_lane(self, cursor: Cursor, place: Size) -> Bool {
  cursor.done <= place % @page_size < cursor.done + @lane
}

// If the cell's lane is being moved, `found` has to say where its page is.
fn Pass.locate_one(self, cursor: Cursor, found: Map<Size, Size>, place: Size) -> Size {
  proved require if self is :move(pass) { cycles.are_found(pass.pages, cursor.cycle, found) }
  claim if @is_at(cursor) and @keeps(place) { result == @position(cursor, place) }

  is_moved = match self {
    :shuffle(pass) => place / pass.tile_size < cursor.done
    :move(pass) => {
      within = place % pass.page_size
      if pass.is_in_lane(cursor, place) {
        return found[place / pass.page_size] * pass.page_size + within
      }

      within < cursor.done
    }
    :pad(pass) => pass.rows.padded_place(place) >= pass.rows.padded_size() - cursor.done
    :trim(_) => place < cursor.done
  }

  if is_moved { @destination(place) } else { place }
}

// The places that a digest counts, each once: those that are occupied, apart from any that a
// pending batch has emptied.
pub fn Pass.counted(self, cursor: Cursor, emptied: Runs) -> List<Span> {
  claim every place: Int {
    times_in(result, place) == Int(@occupies(cursor, place) and not emptied.covers(place))
  }

  occupied = @occupied(cursor)
  var spans = List<Span>()
  spans.reserve(occupied.size + emptied.starts.size)
  for at, span in occupied {
    invariant every place: Int {
      times_in(spans, place)
        == if emptied.covers(place) { 0 } else { times_in(occupied[..at], place) }
    }

    emptied.add_gaps(span, edit spans)
  }

  spans
}

// The places that hold cells or padding once the pass has got as far as `cursor`. A batch empties
// its sources and fills its targets, and what's left anywhere else is never read again.
fn Pass.occupied(self, cursor: Cursor) -> List<Span> {
  claim every place: Int { times_in(result, place) == Int(@occupies(cursor, place)) }

  match self {
    :shuffle(pass) => [Span { start: 0, end: pass.count * pass.tile_size }]
    :move(pass) => [Span { start: 0, end: pass.pages.size() * pass.page_size }]
    :pad(pass) => pass.occupied(pass.rows.padded_size() - cursor.done)
    :trim(pass) => pass.occupied(cursor.done)
  }
}

// The rows are padded from `place` on, and not before it.
fn Padding.occupied(self, place: Size) -> List<Span> {
  [
    Span { start: 0, end: @rows.cells_before(place) },
    Span { start: place, end: @rows.padded_size() },
  ]
}

// Upper bounds on a pass's work. It reads `cells` in `runs` pieces, and writes as many.
pub data Work { batches: Int, cells: Int, runs: Int }

pub fn Pass.work(self) -> Work {
  claim @batches_left(Cursor {}) <= result.batches and @cells_left(Cursor {}) <= result.cells

  proof if self is :move(pass) { whole_move(pass) }
  match self {
    :shuffle(pass) => {
      batches = pass.count.ceil_div(pass.per_batch)
      Work { batches, cells: pass.count * pass.tile_size, runs: batches }
    }
    :move(pass) => {
      // A batch may spend one of its moves on parking a page. The first and last pages never move.
      batches = (pass.pages.size() - 2).ceil_div(pass.per_batch - 1)
      moves = pass.pages.size() - 2 + batches - 1
      lanes = pass.page_size.ceil_div(pass.lane)
      Work { batches: batches * lanes, cells: moves * pass.page_size, runs: moves * lanes }
    }
    :pad(pass) | :trim(pass) => {
      batches = pass.rows.padded_size().ceil_div(pass.window)
      Work { batches, cells: pass.rows.padded_size(), runs: batches }
    }
  }
}
