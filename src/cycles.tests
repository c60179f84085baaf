import ./model { Sample }

type MaxMoves = Int where 2 <= it <= 12

test "every page can be found after each batch, and ends up in its place" (
  sample: Sample,
  max_moves: MaxMoves,
  picks: List<u16>,
) {
  pages = Permutation(sample.shape(), sample.order())
  var file = model.numbers(pages.size()), next: Cursor? = Cursor {}

  // A large sample has only some looked for, and those that are picked come first.
  var wanted = Set.of(picks.map(pick => Size(pick % file.size)))
  for page in 0..file.size by 1 + file.size / 60 { wanted.add(page) }
  while next is some(cursor) {
    found = locate(pages, cursor, wanted)
    for page in wanted { expect file[found[page]] == page }

    moves = next_moves(pages, cursor, max_moves)
    expect moves.sources.size <= max_moves
    expect moves.sources.sorted() == moves.targets.sorted()
    held = moves.sources.map(source => file[source])
    for at, target in moves.targets { file[target] = held[at] }
    next = moves.next
  }

  expect file == model.reordered(sample.shape(), sample.order())
}

test "a batch that stops in a cycle parks a page in the leader's place" {
  pages = Permutation([2, 3], [1, 0])  // Its only cycle is 1, 2, 4, 3.
  parked = Cursor { leader: 1, parked: 4 }
  expect next_moves(pages, Cursor {}, 3)
    == Moves { sources: [1, 2, 4], targets: [2, 4, 1], next: parked }
  expect next_moves(pages, parked, 3) == Moves { sources: [1, 3], targets: [3, 1], next: none }
}
