// Moves pages around the cycles of a permutation, a batch at a time.
//
// A cycle's leader is its lowest page, and cycles are taken in the order of their leaders. A batch
// that stops partway round a cycle parks the page in hand in the leader's place. So between batches
// every page is in the file, and two numbers say where, with no map of what has been visited.
import ./permutation { Permutation }

// Cycles with lower leaders are finished. In this one, the pages from `leader` up to but not
// including `parked` have been moved, and page `parked` is in the leader's place.
pub data Cursor { leader: Size = 0, parked: Size = 0 }

// The page at `sources[i]` goes to `targets[i]`. All are read before any is written.
pub data Moves {
  sources: List<Size>,
  targets: List<Size>,
  next: Cursor?,  // none if no cycle is left
}

pub fn next_moves(pages: Permutation, cursor: Cursor, max_moves: Size) -> Moves {
  require max_moves >= 2
  claim result.sources.size == result.targets.size <= max_moves

  // No page is lost: each place that's written was read, and each that's read is filled again.
  claim is_permutation(result.sources, result.targets)

  count = pages.size()
  var sources = List<Size>(), targets = List<Size>()
  var next = if cursor.parked == cursor.leader {
    find_cycle(pages, count, cursor.leader)
  } else {
    cursor
  }

  // It takes one move to make progress, and another to park or to close the cycle.
  while next is some(Cursor { leader, parked }) and sources.size + 2 <= max_moves {
    invariant is_permutation(sources, targets)

    var in_hand = parked, target = pages.destination(parked)
    sources.push(leader)
    while target != leader and sources.size < max_moves {
      invariant is_permutation(sources, targets + [leader])

      targets.push(target)
      sources.push(target)
      in_hand = target
      target = pages.destination(target)
    }

    targets.push(leader)
    next = if target == leader {
      find_cycle(pages, count, leader + 1)
    } else {
      Cursor { leader, parked: in_hand }
    }
  }

  Moves { sources, targets, next }
}

// Finds the first cycle whose leader is at least `from`, leaving out pages that stay where they
// are.
fn find_cycle(pages: Permutation, count: Size, from: Size) -> Cursor? {
  for leader in from..count {
    var page = pages.destination(leader)
    if page == leader { continue }
    while page > leader { page = pages.destination(page) }
    if page == leader { return Cursor { leader, parked: leader } }
  }

  none
}

// Where `page` is now. This goes once round its cycle at most, and reads nothing.
pub fn locate(pages: Permutation, cursor: Cursor, page: Size) -> Size {
  if page == cursor.parked { return cursor.leader }

  destination = pages.destination(page)
  var ahead = destination
  loop {
    if ahead == cursor.leader { return page }
    if ahead < cursor.leader or ahead == cursor.parked { return destination }
    if ahead == page { return page }
    ahead = pages.destination(ahead)
  }
}
