// Chooses the cheapest plan that it can find for a request.
//
// Pages are long when a tile covers the last axes of both the old order and the new. So a tile
// takes some of the last axes of each order whole, and a part of the axis before those.
import ./cost
import ./permutation { Length }
import ./plan { Plan, Tiling }
import ./request { Request }

// The least that the job could run in.
pub data NoPlanFits { memory: Int, scratch: Int }

pub fn choose(request: Request) -> Plan {
  claim if succeeds { result.request == request }

  axes = plan.merged_axes(request)
  rank = axes.lengths.size

  // With tiles of one cell, the plan is a single pass of moves. No plan needs less room.
  single_cells = Tiling { tile: List.filled(rank, Length(1)), sorts_first: false }
  var best = Plan.of(request, single_cells) else fail least_room(request)
  var best_seconds = cost.without_checks_or_header(best).seconds

  sides = axes.lengths.map(length => tile_sides(length))
  new_ends = tile_ends(axes.lengths, axes.order, sides)
  for old_end in tile_ends(axes.lengths, List.filled_by(rank, axis => Size(axis)), sides) {
    for new_end in new_ends {
      tile: List<Length> = List.filled_by(rank, axis => max(old_end[axis], new_end[axis]))
      for sorts_first in [false, true] {
        candidate = Plan.of(request, Tiling { tile: copy tile, sorts_first }) else continue
        seconds = cost.without_checks_or_header(candidate).seconds
        if seconds < best_seconds { (best, best_seconds) = (candidate, seconds) }
      }
    }
  }

  best
}

fn least_room(request: Request) -> NoPlanFits {
  batch_bytes = if plan.merged_axes(request).lengths.size > 1 {
    2 * request.array.cell_size
  } else {
    0
  }

  NoPlanFits {
    memory: plan.base_memory(request.array) + 2 * batch_bytes,
    scratch: plan.head_bytes(request.array) + batch_bytes,
  }
}

// The tiles whose cells lie together when the axes are in this order.
fn tile_ends(lengths: [Length], order: [Size], sides: [List<Length>]) -> List<List<Length>> {
  var tile = List.filled(lengths.size, Length(1))
  var ends: List<List<Length>> = [tile]
  for axis in reverse order {
    for side in sides[axis] {
      tile[axis] = side
      ends.push(tile)
    }
  }

  ends
}

// The sides above 1 that a tile might have along an axis, in rising order and ending with the whole
// axis. Between each power of two and the next, it's the side that needs the least padding.
fn tile_sides(length: Length) -> List<Length> {
  var best = List.filled(u64(length).bit_width() + 1, Length(1))
  for small in 1..=length.isqrt() + 1 {
    for side in [small, length.ceil_div(small)] {
      if side == 1 or side > length { continue }
      edit kept = best[u64(side).bit_width()]
      if kept == 1 or (length.round_up(side), -side) < (length.round_up(kept), -kept) {
        kept = side
      }
    }
  }

  best.filter(side => side > 1)
}
