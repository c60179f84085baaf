import ./model { Sample, SmallLength }

const cell_size = 2

type SmallCapacity = Int where 2 <= it <= 100

fn cell_at(file: [u8], place: Int) -> [u8] { file[place * cell_size..(place + 1) * cell_size] }

// Runs a pass on a file in memory. The cells at `places` have to be found after each batch, and the
// pass has to keep to the work that it said it would do.
fn run_checked(pass: Pass, capacity: Int, places: [Int], edit file: [u8]) {
  original = copy file
  var next: Cursor? = Cursor {}, work = Work { batches: 0, cells: 0, runs: 0 }
  while next is some(cursor) {
    var wanted = List<Size>()
    for at in work.batches % (1 + places.size / 30)..places.size by 1 + places.size / 30 {
      wanted.push(places[at])
    }

    for at, found in pass.locate(cursor, wanted) {
      expect cell_at(file, found) == cell_at(original, wanted[at])
    }

    batch = pass.batch(cursor)
    cells = max(batch.sources.total(), batch.targets.total())
    expect cells <= pass.batch_size() <= capacity
    work = Work {
      batches: work.batches + 1,
      cells: work.cells + cells,
      runs: work.runs + batch.sources.starts.size,
    }

    var input = List<u8>(), output = List.filled(batch.targets.total() * cell_size, u8(0))
    for start in batch.sources.starts {
      input.extend(file[start * cell_size..][..batch.sources.size * cell_size])
    }

    pass.rearrange(batch, cell_size, input, edit output)
    size = batch.targets.size * cell_size
    for at, start in batch.targets.starts {
      file[start * cell_size..][..size].copy_from(output[at * size..][..size])
    }

    next = batch.next
  }

  for place in places {
    expect cell_at(file, pass.destination(place)) == cell_at(original, place)
  }

  bound = pass.work()
  expect work.batches <= bound.batches and work.cells <= bound.cells and work.runs <= bound.runs
}

fn expect_moves(shape: [Length], order: [Size], capacity: Capacity) {
  cells = Permutation(shape, order)
  places = model.numbers(cells.size())
  var file = model.cell_bytes(places, cell_size)
  if not cells.is_identity() {
    run_checked(move(cells, capacity), capacity, places, edit file)
  }

  expect file == model.cell_bytes(model.reordered(shape, order), cell_size)
}

test "a move reorders an array" (sample: Sample, capacity: SmallCapacity) {
  expect_moves(sample.shape(), sample.order(), capacity)
}

test "a page that's larger than a batch is moved in lanes" {
  expect_moves([2, 3, 101], [1, 0, 2], each(2, 3, 13, 50, 100, 605, 606))
}

test "a shuffle reorders each tile" (sample: Sample, count: SmallLength, spare: u8) {
  tile = Permutation(sample.shape(), sample.order())
  capacity = tile.size() + 1 + spare
  places = model.numbers(count * tile.size())
  var file = model.cell_bytes(places, cell_size)
  run_checked(shuffle(tile, count, capacity), capacity, places, edit file)

  reordered = model.reordered(sample.shape(), sample.order())
  expected = model.numbers(count).flat_map(at => reordered.map(cell => at * tile.size() + cell))
  expect file == model.cell_bytes(expected, cell_size)
}

test "trimming brings back the rows that were padded" (
  count: SmallLength,
  narrow: SmallLength,
  extra: SmallLength,
  capacity: SmallCapacity,
) {
  rows = Rows { count, narrow, wide: narrow + extra }
  original = model.cell_bytes(model.numbers(count * narrow), cell_size)
  var file = copy original
  file.grow_to(rows.padded_size() * cell_size, 255)
  run_checked(pad(rows, capacity), capacity, model.numbers(count * narrow), edit file)

  padded = model.numbers(rows.padded_size()).filter(place => place % rows.wide < narrow)
  run_checked(trim(rows, capacity), capacity, padded, edit file)
  expect file[..original.size] == original
}

fn places_in(runs: Runs) -> List<Int> {
  runs.starts.flat_map(start => model.numbers(runs.size).map(at => start + at))
}

fn occupied_outside(pass: Pass, cursor: Cursor, runs: Runs) -> List<Int> {
  var places = List<Int>()
  for span in pass.counted(cursor, runs) {
    for place in span.start..span.end { places.push(place) }
  }

  places
}

// Follows the first `before` places through a pass, which has to leave the first `after` occupied.
fn expect_occupied(pass: Pass, before: Int, after: Int) {
  var next: Cursor? = Cursor {}, places = model.numbers(before)
  while next is some(cursor) {
    expect occupied_outside(pass, cursor, Runs { starts: [], size: 0 }) == places
    batch = pass.batch(cursor)
    sources = Set.of(places_in(batch.sources))
    places.retain(place => not sources.has(place))
    expect occupied_outside(pass, cursor, batch.sources) == places
    places = (places + places_in(batch.targets)).sorted()
    next = batch.next
  }

  expect places == model.numbers(after)
}

test "the occupied places are those that were filled and not emptied since" (
  count: SmallLength,
  narrow: SmallLength,
  extra: SmallLength,
  capacity: SmallCapacity,
) {
  rows = Rows { count, narrow, wide: narrow + extra }
  expect_occupied(pad(rows, capacity), count * narrow, rows.padded_size())
  expect_occupied(trim(rows, capacity), rows.padded_size(), count * narrow)

  cells = Permutation([count + 1, narrow + 1, extra], [1, 0, 2])
  expect_occupied(move(cells, capacity), cells.size(), cells.size())
  expect_occupied(shuffle(cells, 3, cells.size() + capacity), 3 * cells.size(), 3 * cells.size())
}
