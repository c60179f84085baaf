// Moves pages around the cycles of a permutation, a batch at a time.
//
// A cycle's leader is its lowest page, and cycles are taken in the order of their leaders. A batch
// that stops partway round a cycle parks the page in hand in the leader's place. So between batches
// every page is in the file, and two numbers say where, with no map of what has been visited.
part proofs/cycles

import ./permutation { Permutation, places_are_distinct }

// Cycles with lower leaders are finished. In this one, the pages from `leader` up to but not
// including `parked` have been moved, and page `parked` is in the leader's place.
pub data Cursor { leader: Size = 0, parked: Size = 0 }

// The first cursor is in its cycle, and so is each one that a batch leads to.
pub spec fn Cursor.is_in(self, pages: Permutation) -> Bool {
  @parked < pages.count() and leader_of(pages, @parked) == @leader
}

// Where a page is at this cursor, or once there's none.
pub spec fn position(pages: Permutation, cursor: Cursor?, page: Int) -> Int {
  require page >= 0

  at = cursor else return pages.place(page)
  if page == at.parked {
    at.leader
  } else if is_moved(pages, at, page) {
    pages.place(page)
  } else {
    page
  }
}

// Whether these pages are in these places, if a job could have got to this cursor.
pub spec fn are_found(pages: Permutation, cursor: Cursor, found: Map<Size, Size>) -> Bool {
  every page, place in found {
    if cursor.is_in(pages) and page < pages.count() { place == position(pages, cursor, page) }
  }
}

// The pages that have yet to be put in their places.
pub spec fn pages_left(pages: Permutation, cursor: Cursor?) -> Int {
  opaque

  claim result >= 0

  range_list(0, pages.count()).count(page => is_left(pages, cursor, page))
}

// Whether these moves leave what was at `from` at `to`. Either it's copied there and nothing else
// is, or it was there already and isn't overwritten.
pub spec fn carries(sources: [Int], targets: [Int], from: Int, to: Int) -> Bool {
  sources.size == targets.size
    and (from == to or sources.has(from))
    and every at in 0..sources.size { (sources[at] == from) == (targets[at] == to) }
}

// Whether these moves take every page from where it is at `start` to where it is at `now`.
pub spec fn lead_to(
  pages: Permutation,
  start: Cursor,
  now: Cursor?,
  sources: [Int],
  targets: [Int],
) -> Bool {
  every page in 0..pages.count() {
    carries(sources, targets, position(pages, start, page), position(pages, now, page))
  }
}

// Whether these are all different pages.
pub spec fn are_pages(pages: Permutation, places: [Int]) -> Bool {
  places.all_distinct(place => place) and every place in places { 0 <= place < pages.count() }
}

// The page at `sources[i]` goes to `targets[i]`. All are read before any is written.
pub data Moves {
  sources: List<Size>,
  targets: List<Size>,
  next: Cursor?,  // none if no cycle is left
}

pub fn next_moves(pages: Permutation, cursor: Cursor, max_moves: Size) -> Moves {
  require max_moves >= 2
  claim result.sources.size == result.targets.size <= max_moves

  // No page is lost: each place that's written was read, and each that's read is filled again.
  claim is_permutation(result.sources, result.targets)

  // The moves take every page from where it is at this cursor to where it is at the next.
  spec is_sound = cursor.is_in(pages)
  claim if is_sound {
    lead_to(pages, cursor, result.next, result.sources, result.targets)
      and are_pages(pages, result.sources)
      and are_pages(pages, result.targets)
      and if result.next is some(next) { next.is_in(pages) }
  }

  // All but one of them put a page in its place, and only the last batch is short.
  claim if is_sound {
    if result.next is none {
      result.sources.size == pages_left(pages, cursor)
    } else {
      settled = pages_left(pages, cursor) - pages_left(pages, result.next)
      result.sources.size - 1 <= settled and max_moves - 1 <= settled < pages_left(pages, cursor)
    }
  }

  count = pages.size()
  var sources = List<Size>(), targets = List<Size>()
  var next = if cursor.parked == cursor.leader {
    find_cycle(pages, count, cursor.leader)
  } else {
    cursor
  }

  proof if is_sound { start_batch(pages, cursor, next) }

  // It takes one move to make progress, and another to park or to close the cycle.
  while next is some(Cursor { leader, parked }) and sources.size + 2 <= max_moves {
    invariant if is_sound {
      is_at_rest(pages, cursor, next, sources, targets)
        or (sources.size == max_moves and is_parked(pages, cursor, next, sources, targets))
    }

    proof if is_sound {
      pick_up(pages, cursor, Cursor { leader, parked }, sources, targets)
    }

    var in_hand = parked, target = pages.destination(parked)
    sources.push(leader)
    while target != leader and sources.size < max_moves {
      spec now = Cursor { leader, parked: in_hand }

      invariant is_permutation(sources, targets + [leader]) and target == pages.place(in_hand)
      invariant if is_sound { is_carrying(pages, cursor, now, sources, targets) }

      proof if is_sound {
        swap_in_hand(pages, cursor, now, Cursor { leader, parked: target }, sources, targets)
      }

      targets.push(target)
      sources.push(target)
      in_hand = target
      target = pages.destination(target)
    }

    next = if target == leader {
      find_cycle(pages, count, leader + 1)
    } else {
      Cursor { leader, parked: in_hand }
    }

    proof if is_sound and target == leader {
      finish_cycle(pages, cursor, Cursor { leader, parked: in_hand }, next, sources, targets)
    }

    targets.push(leader)
  }

  proof if is_sound and next is some(now) { one_is_left(pages, now) }
  Moves { sources, targets, next }
}

// Finds the first cycle whose leader is at least `from`, leaving out pages that stay where they
// are.
fn find_cycle(pages: Permutation, count: Size, from: Size) -> Cursor? {
  proved require count == pages.count()
  claim is_next_cycle(pages, from, result)

  for leader in from..count {
    // Each page that was passed over is in an earlier cycle, or stays where it is.
    invariant every page in from..leader {
      leader_of(pages, page) < page or pages.place(page) == page
    }

    proof one_move(pages, leader)
    var page = pages.destination(leader)
    if page == leader { continue }
    while page > leader {
      invariant page < count and leader_of(pages, page) == leader_of(pages, leader)
      invariant leader_of(pages, leader) == leader
        or distance(pages, page) < distance(pages, leader)

      proof one_move(pages, page)
      page = pages.destination(page)
    }

    if page == leader { return Cursor { leader, parked: leader } }
  }

  none
}

// Where each of these pages is now. However many there are, this goes once round each cycle at
// most, and reads nothing.
pub fn locate(pages: Permutation, cursor: Cursor, wanted: Set<Size>) -> Map<Size, Size> {
  require wanted.all(page => page < pages.size())
  claim are_found(pages, cursor, result)

  var found = Map<Size, Size>()
  found[cursor.parked] = cursor.leader
  for page in wanted {
    invariant are_found(pages, cursor, found) and found.has(cursor.parked)

    if found.has(page) { continue }
    (are_moved, alike) = follow(pages, cursor, page, wanted, found)
    for other in alike {
      found[other] = if are_moved { pages.destination(other) } else { other }
    }
  }

  found
}

// Goes round a page's cycle until it can tell whether that page has been moved. It also returns the
// wanted pages that it passed, starting with that one, since the same is true of them.
fn follow(
  pages: Permutation,
  cursor: Cursor,
  page: Size,
  wanted: Set<Size>,
  found: Map<Size, Size>,
) -> (Bool, List<Size>) {
  proved require page != cursor.parked, are_found(pages, cursor, found)
  spec is_sound = cursor.is_in(pages) and page < pages.count()
  claim if is_sound { are_alike(pages, cursor, result.1, result.0) }

  proof if is_sound {
    one_move(pages, page)
    next_tells(pages, cursor, page)
  }

  var ahead = pages.destination(page), passed: List<Size> = [page]
  loop {
    invariant if is_sound {
      ahead < pages.count()
        and leader_of(pages, ahead) == leader_of(pages, page)
        and (leader_of(pages, page) > cursor.leader
          or distance(pages, ahead) <= distance(pages, pages.place(page)))
        and is_moved(pages, cursor, page) == is_filled(pages, cursor, ahead)
        and are_alike(pages, cursor, passed, is_moved(pages, cursor, page))
        and (ahead == page or pages.place(ahead) != ahead)
    }

    proof if is_sound {
      one_move(pages, ahead)
      next_tells(pages, cursor, ahead)
    }

    if ahead == cursor.leader { return (false, passed) }
    if ahead < cursor.leader or ahead == cursor.parked { return (true, passed) }
    if ahead == page { return (false, passed) }
    if wanted.has(ahead) {
      if found.get(ahead) is some(place) { return (place != ahead, passed) }
      passed.push(ahead)
    }

    ahead = pages.destination(ahead)
  }
}
