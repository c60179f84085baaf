// Why two numbers are enough to find every page. A page is known by its cycle's leader, and by how
// many moves it would take to get there.
part of cycles

spec fn ahead_by(pages: Permutation, page: Int, steps: Int) -> Int {
  require page >= 0, steps >= 0
  claim result >= 0 and if page < pages.count() { result < pages.count() }

  if steps == 0 { page } else { pages.place(ahead_by(pages, page, steps - 1)) }
}

// The first of these steps at which the page is lowest.
spec fn lowest_step(pages: Permutation, page: Int, steps: Int) -> Int {
  require page >= 0, steps >= 0
  claim 0 <= result <= steps
  claim every step in 0..steps + 1 { ahead_by(pages, page, result) <= ahead_by(pages, page, step) }
  claim every step in 0..result { ahead_by(pages, page, result) < ahead_by(pages, page, step) }

  if steps == 0 { return 0 }
  best = lowest_step(pages, page, steps - 1)
  if ahead_by(pages, page, steps) < ahead_by(pages, page, best) { steps } else { best }
}

spec fn distance(pages: Permutation, page: Int) -> Int {
  opaque

  require page >= 0
  claim result >= 0

  lowest_step(pages, page, pages.count())
}

spec fn leader_of(pages: Permutation, page: Int) -> Int {
  opaque

  require page >= 0
  claim 0 <= result <= page
  claim (result == page) == (distance(pages, page) == 0)

  prove ahead_by(pages, page, 0) == page

  ahead_by(pages, page, distance(pages, page))
}

proof fn steps_add_up(pages: Permutation, page: Int, first: Int, second: Int) {
  require page >= 0, first >= 0, second >= 0
  claim ahead_by(pages, ahead_by(pages, page, first), second)
    == ahead_by(pages, page, first + second)

  if second > 0 { steps_add_up(pages, page, first, second - 1) }
}

proof fn first_repeat_is_start(pages: Permutation, page: Int, first: Int, second: Int) {
  require 0 <= page < pages.count(), 0 <= first <= second
  require ahead_by(pages, page, first) == ahead_by(pages, page, second)
  claim ahead_by(pages, page, second - first) == page

  if first > 0 {
    places_are_distinct(pages, ahead_by(pages, page, first - 1), ahead_by(pages, page, second - 1))
    first_repeat_is_start(pages, page, first - 1, second - 1)
  }
}

spec fn period(pages: Permutation, page: Int) -> Int {
  require page >= 0

  1
    + (range_list(0, pages.count()).find_where(step => ahead_by(pages, page, step + 1) == page)
      else 0)
}

proof fn comes_back(pages: Permutation, page: Int) {
  require 0 <= page < pages.count()
  claim 1 <= period(pages, page) <= pages.count()
    and ahead_by(pages, page, period(pages, page)) == page

  steps = range_list(0, pages.count())
  if steps.find_where(step => ahead_by(pages, page, step + 1) == page) is none {
    prove every step in 1..pages.count() + 1 { ahead_by(pages, page, step) != page } by {
      prove steps[step - 1] == step - 1
    }

    prove every j in 0..pages.count() + 1 {
      every i in 0..j { ahead_by(pages, page, i) != ahead_by(pages, page, j) }
    } by {
      first_repeat_is_start(pages, page, i, j)
    }

    visited = range_list(0, pages.count() + 1).map(step => ahead_by(pages, page, step))
    pigeonhole_in_range(visited, place => place, 0, pages.count())
  }
}

proof fn leader_is_lowest(pages: Permutation, page: Int, steps: Int) {
  require 0 <= page < pages.count(), steps >= 0
  claim leader_of(pages, page) <= ahead_by(pages, page, steps)
  claim if steps < distance(pages, page) { leader_of(pages, page) < ahead_by(pages, page, steps) }
  claim leader_of(pages, page) == ahead_by(pages, page, distance(pages, page))
  decreases steps

  if steps > pages.count() {
    comes_back(pages, page)
    steps_add_up(pages, page, period(pages, page), steps - period(pages, page))
    leader_is_lowest(pages, page, steps - period(pages, page))
  }
}

// A move stays in its cycle, and gets one nearer to the leader unless it starts there.
proof fn one_move(pages: Permutation, page: Int) {
  require 0 <= page < pages.count()
  claim leader_of(pages, pages.place(page)) == leader_of(pages, page)
  claim page == leader_of(pages, page)
    or distance(pages, pages.place(page)) == distance(pages, page) - 1

  next = pages.place(page)
  comes_back(pages, page)
  steps_add_up(pages, page, 1, distance(pages, next))
  leader_is_lowest(pages, page, 1 + distance(pages, next))
  steps_add_up(pages, page, 1, period(pages, page) + distance(pages, page) - 1)

  // Going once round from `next` reaches the same leader.
  leader_is_lowest(pages, next, period(pages, page) + distance(pages, page) - 1)
  if distance(pages, page) > 0 { steps_add_up(pages, page, 1, distance(pages, page) - 1) }
}

proof fn same_distance(pages: Permutation, first: Int, second: Int) {
  require 0 <= first < pages.count(), 0 <= second < pages.count()
  claim if leader_of(pages, first) == leader_of(pages, second)
      and distance(pages, first) == distance(pages, second) {
    first == second
  }

  decreases distance(pages, first)

  if distance(pages, first) > 0 {
    one_move(pages, first)
    one_move(pages, second)
    same_distance(pages, pages.place(first), pages.place(second))
    places_are_distinct(pages, first, second)
  }
}

// No page has farther to go than the one just after its leader.
proof fn farthest(pages: Permutation, page: Int) {
  require 0 <= page < pages.count()
  claim leader_of(pages, leader_of(pages, page)) == leader_of(pages, page)
  claim distance(pages, page) <= distance(pages, pages.place(leader_of(pages, page)))
  decreases distance(pages, page)

  if distance(pages, page) > 0 {
    leader = leader_of(pages, page)
    one_move(pages, page)
    one_move(pages, leader)
    farthest(pages, pages.place(page))
    same_distance(pages, pages.place(page), pages.place(leader))
    places_are_distinct(pages, page, leader)
  }
}

// How two pages compare in the order that they're moved.
proof fn compare(pages: Permutation, first: Int, second: Int) {
  require 0 <= first < pages.count(), 0 <= second < pages.count()
  claim if leader_of(pages, first) == leader_of(pages, second) and first != second {
    distance(pages, pages.place(first)) != distance(pages, pages.place(second))
  }

  claim distance(pages, pages.place(first)) <= distance(pages, pages.place(leader_of(pages, first)))

  one_move(pages, first)
  one_move(pages, second)
  farthest(pages, pages.place(first))
  same_distance(pages, pages.place(first), pages.place(second))
  places_are_distinct(pages, first, second)
}

spec fn is_moved(pages: Permutation, cursor: Cursor, page: Int) -> Bool {
  require page >= 0

  leader_of(pages, page) < cursor.leader
    or (leader_of(pages, page) == cursor.leader
      and distance(pages, pages.place(page)) > distance(pages, pages.place(cursor.parked)))
}

// Whether the page that belongs in this place has been moved there.
spec fn is_filled(pages: Permutation, cursor: Cursor, place: Int) -> Bool {
  require place >= 0

  place != cursor.leader and (place == cursor.parked or is_moved(pages, cursor, place))
}

// So the next page round a cycle tells whether this one has been moved.
proof fn next_tells(pages: Permutation, cursor: Cursor, page: Int) {
  require cursor.is_in(pages), 0 <= page < pages.count()

  spec next = pages.place(page)
  claim is_moved(pages, cursor, page) == is_filled(pages, cursor, next)
  claim next == page or pages.place(next) != next

  one_move(pages, page)
  one_move(pages, next)
  farthest(pages, cursor.parked)
  compare(pages, next, cursor.parked)
  places_are_distinct(pages, page, next)
}

spec fn are_alike(pages: Permutation, cursor: Cursor, list: [Size], are_moved: Bool) -> Bool {
  every page in list {
    page != cursor.parked and is_moved(pages, cursor, page) == are_moved
  }
}

// Whether `next` is the first cycle from `from` on that has anything to move.
spec fn is_next_cycle(pages: Permutation, from: Int, next: Cursor?) -> Bool {
  require from >= 0

  end = if next is some(cursor) { cursor.leader } else { pages.count() }
  (every page in from..end { leader_of(pages, page) < page or pages.place(page) == page })
    and if next is some(cursor) {
      cursor.is_in(pages) and from <= cursor.leader == cursor.parked and pages.place(end) != end
    }
}

spec fn is_done(pages: Permutation, cursor: Cursor?, page: Int) -> Bool {
  require page >= 0

  if cursor is some(at) { is_moved(pages, at, page) } else { true }
}

// Passing over pages that stay where they are moves nothing.
proof fn skip_cycles(pages: Permutation, from: Int, next: Cursor?, page: Int) {
  require from >= 0, is_next_cycle(pages, from, next), 0 <= page < pages.count()
  claim position(pages, next, page)
    == if leader_of(pages, page) < from { pages.place(page) } else { page }
  claim pages.place(page) == page or is_done(pages, next, page) == (leader_of(pages, page) < from)
  claim is_done(pages, next, page) or leader_of(pages, page) >= from

  farthest(pages, page)
  compare(pages, page, page)
}

proof fn start_cycle(pages: Permutation, cursor: Cursor, page: Int) {
  require cursor.is_in(pages), cursor.parked == cursor.leader, 0 <= page < pages.count()
  claim is_moved(pages, cursor, page) == (leader_of(pages, page) < cursor.leader)

  compare(pages, page, page)
}

proof fn close_cycle(pages: Permutation, cursor: Cursor, next: Cursor?, page: Int) {
  require cursor.is_in(pages), pages.place(cursor.parked) == cursor.leader
  require is_next_cycle(pages, cursor.leader + 1, next), 0 <= page < pages.count()
  claim position(pages, next, page) == position(pages, cursor, page)
  claim is_done(pages, next, page) or not (page == cursor.parked or is_moved(pages, cursor, page))
  claim pages.place(page) == page
    or is_done(pages, next, page) == (page == cursor.parked or is_moved(pages, cursor, page))

  skip_cycles(pages, cursor.leader + 1, next, page)
  compare(pages, page, cursor.parked)
  farthest(pages, cursor.parked)
}

// Whether `next` has gone one page further round the same cycle.
spec fn is_step(pages: Permutation, cursor: Cursor, next: Cursor) -> Bool {
  cursor.is_in(pages)
    and next.leader == cursor.leader
    and next.parked == pages.place(cursor.parked)
    and next.parked != next.leader
}

// The page in hand swaps with the one that's in its place.
proof fn take_step(pages: Permutation, cursor: Cursor, next: Cursor, page: Int) {
  require is_step(pages, cursor, next), 0 <= page < pages.count()
  claim next.is_in(pages)
    and next.parked != cursor.parked
    and not is_moved(pages, cursor, next.parked)
  claim is_moved(pages, next, page) == (page == cursor.parked or is_moved(pages, cursor, page))

  one_move(pages, cursor.parked)
  one_move(pages, next.parked)
  compare(pages, page, cursor.parked)
}

// Whether no page that's still to be moved has been picked up, unless it's the one in hand.
spec fn are_spared(
  pages: Permutation,
  start: Cursor,
  now: Cursor?,
  sources: [Int],
  in_hand: Int,
) -> Bool {
  every page in 0..pages.count() {
    page == in_hand or is_done(pages, now, page) or not sources.has(position(pages, start, page))
  }
}

proof fn pick_up(pages: Permutation, start: Cursor, now: Cursor, sources: [Int], targets: [Int]) {
  require start.is_in(pages), is_at_rest(pages, start, now, sources, targets)
  claim is_carrying(pages, start, now, sources + [now.leader], targets)

  prove every page in 0..pages.count() {
    (position(pages, start, page) == now.leader) == (page == now.parked)
      and (position(pages, now, page) == now.leader) == (page == now.parked)
  } by {
    positions_differ(pages, now, page, now.parked)
  }
}

proof fn swap_in_hand(
  pages: Permutation,
  start: Cursor,
  now: Cursor,
  next: Cursor,
  sources: [Int],
  targets: [Int],
) {
  require start.is_in(pages),
    is_step(pages, now, next),
    is_carrying(pages, start, now, sources, targets)
  claim is_carrying(pages, start, next, sources + [next.parked], targets + [next.parked])

  count_step(pages, now, next)
  take_step(pages, now, next, next.parked)
  prove every at in 0..targets.size { targets[at] != next.parked and targets[at] != now.leader }

  prove every page in 0..pages.count() {
    carries(
      sources + [next.parked],
      targets + [next.parked] + [now.leader],
      position(pages, start, page),
      position(pages, next, page),
    )
      and (page == next.parked
        or is_moved(pages, next, page)
        or not (sources + [next.parked]).has(position(pages, start, page)))
  } by {
    take_step(pages, now, next, page)
    positions_differ(pages, now, page, now.parked)
    positions_differ(pages, now, page, next.parked)
  }
}

pub proof fn pages_start_unmoved(pages: Permutation, page: Int) {
  require 0 <= page < pages.count()
  claim Cursor {}.is_in(pages) and position(pages, Cursor {}, page) == page

  start_cycle(pages, Cursor {}, page)
}

pub proof fn positions_differ(pages: Permutation, cursor: Cursor, first: Int, second: Int) {
  require cursor.is_in(pages), 0 <= first < pages.count(), 0 <= second < pages.count()
  claim 0 <= position(pages, cursor, first) < pages.count()
  claim (position(pages, cursor, first) == position(pages, cursor, second)) == (first == second)

  places_are_distinct(pages, first, second)
  farthest(pages, cursor.parked)
  one_move(pages, first)
  one_move(pages, second)
  compare(pages, first, cursor.parked)
  compare(pages, second, cursor.parked)
}

spec fn is_left(pages: Permutation, cursor: Cursor?, page: Int) -> Bool {
  page >= 0 and pages.place(page) != page and not is_done(pages, cursor, page)
}

// The first and last pages never move.
pub proof fn pages_left_at_most(pages: Permutation, cursor: Cursor) {
  require pages.count() >= 2
  claim pages_left(pages, cursor) <= pages.count() - 2

  last = pages.count() - 1
  comes_back(pages, last)
  permutation.last_goes_farthest(pages, ahead_by(pages, last, period(pages, last) - 1))
  prove range_list(0, last + 1) == [0] + range_list(1, last) + [last]
}

proof fn one_is_left(pages: Permutation, cursor: Cursor) {
  require cursor.is_in(pages), pages.place(cursor.parked) != cursor.parked
  claim pages_left(pages, cursor) >= 1

  prove range_list(0, pages.count())[cursor.parked] == cursor.parked
    and is_left(pages, cursor, cursor.parked)
}

// Whether a batch that began at `start` has put this many pages in their places.
spec fn is_counted(pages: Permutation, start: Cursor, now: Cursor?, moves: Int) -> Bool {
  pages_left(pages, now) + moves == pages_left(pages, start)
    and if now is some(at) { pages.place(at.parked) != at.parked }
}

proof fn start_batch(pages: Permutation, cursor: Cursor, next: Cursor?) {
  require cursor.is_in(pages)
  require if cursor.parked == cursor.leader {
    is_next_cycle(pages, cursor.leader, next)
  } else {
    next == cursor
  }

  claim lead_to(pages, cursor, next, [], []) and is_counted(pages, cursor, next, 0)

  one_move(pages, cursor.parked)
  prove every page in 0..pages.count() {
    position(pages, next, page) == position(pages, cursor, page)
      and is_left(pages, next, page) == is_left(pages, cursor, page)
  } by {
    if cursor.parked == cursor.leader { skip_cycles(pages, cursor.leader, next, page) }
  }
}

proof fn one_fewer(pages: Permutation, now: Cursor, next: Cursor?) {
  require now.is_in(pages), pages.place(now.parked) != now.parked
  require every page in 0..pages.count() {
    is_left(pages, next, page) == (page != now.parked and is_left(pages, now, page))
  }

  claim pages_left(pages, next) == pages_left(pages, now) - 1

  count_differs_at(
    range_list(0, pages.count()),
    now.parked,
    page => is_left(pages, now, page),
    page => is_left(pages, next, page),
  )
}

proof fn count_step(pages: Permutation, now: Cursor, next: Cursor) {
  require is_step(pages, now, next)
  claim pages_left(pages, next) == pages_left(pages, now) - 1
    and pages.place(next.parked) != next.parked

  take_step(pages, now, next, now.parked)
  prove every page in 0..pages.count() {
    is_left(pages, next, page) == (page != now.parked and is_left(pages, now, page))
  } by {
    take_step(pages, now, next, page)
  }

  one_fewer(pages, now, next)
}

proof fn finish_cycle(
  pages: Permutation,
  start: Cursor,
  now: Cursor,
  next: Cursor?,
  sources: [Int],
  targets: [Int],
) {
  require is_carrying(pages, start, now, sources, targets), pages.place(now.parked) == now.leader
  require is_next_cycle(pages, now.leader + 1, next)
  claim is_at_rest(pages, start, next, sources, targets + [now.leader])

  prove every page in 0..pages.count() {
    position(pages, next, page) == position(pages, now, page)
      and (is_done(pages, next, page) or not sources.has(position(pages, start, page)))
      and is_left(pages, next, page) == (page != now.parked and is_left(pages, now, page))
  } by {
    close_cycle(pages, now, next, page)
  }

  one_fewer(pages, now, next)
}

// The state of a batch between cycles.
spec fn is_at_rest(
  pages: Permutation,
  start: Cursor,
  now: Cursor?,
  sources: [Int],
  targets: [Int],
) -> Bool {
  (if now is some(at) { at.is_in(pages) })
    and lead_to(pages, start, now, sources, targets)
    and are_pages(pages, sources)
    and are_spared(pages, start, now, sources, -1)
    and is_counted(pages, start, now, sources.size)
}

// Its state partway round one, when the page in hand has no target yet.
spec fn is_carrying(
  pages: Permutation,
  start: Cursor,
  now: Cursor,
  sources: [Int],
  targets: [Int],
) -> Bool {
  now.is_in(pages)
    and lead_to(pages, start, now, sources, targets + [now.leader])
    and are_pages(pages, sources)
    and are_spared(pages, start, now, sources, now.parked)
    and is_counted(pages, start, now, sources.size - 1)
}

// Its state once that page is parked.
spec fn is_parked(
  pages: Permutation,
  start: Cursor,
  now: Cursor?,
  sources: [Int],
  targets: [Int],
) -> Bool {
  now is some(at)
    and at.is_in(pages)
    and lead_to(pages, start, now, sources, targets)
    and are_pages(pages, sources)
    and is_counted(pages, start, now, sources.size - 1)
}
