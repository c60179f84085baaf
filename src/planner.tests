import ./model { Sample, SmallLength }
import ./request { Array, Limits }

const usual = Limits { memory: 256 << 20, scratch: 128 << 20 }

fn doubles(shape: [Length], order: [Size], limits: Limits = usual) -> Request {
  Request { array: Array { shape, cell_size: 8 }, order, limits }
}

test tile_sides {
  2   => [2]
  12  => [3, 6, 12]
  101 => [3, 6, 13, 17, 51, 101]
}

test "a plan keeps to the limits, and is refused only below the room that the refusal names" (
  sample: Sample,
  cell_size: SmallLength,
  memory: u8,
  scratch: u8,
) {
  array = Array { shape: sample.shape(), cell_size }
  limits = Limits { memory: plan.base_memory(array) + memory, scratch: 3 * 4096 + scratch }
  request = Request { array, order: sample.order(), limits }
  chosen = choose(request) catch least {
    expect limits.memory < least.memory or limits.scratch < least.scratch
    enough = Limits { memory: least.memory, scratch: least.scratch }
    expect choose(Request { ..request, limits: enough }) succeeds
    return
  }

  expect chosen.memory_bytes() <= limits.memory and chosen.journal_bytes() <= limits.scratch
  for pass in chosen.passes { expect pass.batch_size() * cell_size <= chosen.batch_bytes }
}

test "the plan follows the shape" {
  expect choose(doubles([1000, 1000], [1, 0])).passes is [:shuffle(_)]
  expect choose(doubles([5000, 300, 300], [0, 2, 1])).passes is [:shuffle(_)]
  expect choose(doubles([100, 200, 1_000_000], [1, 0, 2])).passes is [:move(_)]
  expect choose(doubles([100, 10_000_000], [1, 0])).passes is [:move(_), :shuffle(_)]
  expect choose(doubles([10_000_000, 100], [1, 0])).passes is [:shuffle(_), :move(_)]
  expect choose(doubles([1, 10_000_000, 1], [2, 1, 0])).passes is []
}

// Moving single cells would take thousands of times as long as a sweep.
test "awkward shapes of up to a terabyte cost only a few sweeps" {
  set_time_limit(120s)
  request = each(
    doubles([100_003, 99_991], [1, 0]),
    doubles([370_003, 369_997], [1, 0]),
    doubles([7, 1_000_000_007], [1, 0]),
    doubles([2003, 1999, 1997], [2, 1, 0]),
    doubles([8761, 37, 721, 359], [2, 3, 1, 0]),
  )
  sweep_seconds = 3.0 * F64(request.array.bytes()) / 500e6
  expect cost.of(choose(request)).seconds < 12.0 * sweep_seconds
}
