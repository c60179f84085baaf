import ./model { Sample, SmallLength }
import ./request { Limits }

const ample = Limits { memory: 1 << 30, scratch: 1 << 30 }

fn matrix(rows: Length, columns: Length, limits: Limits = ample) -> Request {
  Request { array: Array { shape: [rows, columns], cell_size: 8 }, order: [1, 0], limits }
}

fn kinds(request: Request, tile: [Length], sorts_first: Bool = false) -> Text? {
  plan = try Plan.of(request, Tiling { tile, sorts_first })
  plan.passes
    .map(pass => match pass {
      :shuffle(_) => "shuffle"
      :move(_) => "move"
      :pad(_) => "pad"
      :trim(_) => "trim"
    })
    .join(" ")
}

test "any tiling takes each cell to its place" (
  sample: Sample,
  tile: [SmallLength; 4],
  sorts_first: Bool,
) {
  array = Array { shape: sample.shape(), cell_size: 1 }
  request = Request { array, order: sample.order(), limits: ample }
  tiling = Tiling {
    tile: tile[..merged_axes(request).lengths.size].map(n => Length(n)),
    sorts_first,
  }

  plan = Plan.of(request, tiling) else panic("the limits are ample")
  for place, cell in model.reordered(sample.shape(), sample.order()) {
    expect plan.locate(Progress {}, [cell]) == [cell]
    expect plan.locate(Progress { pass: plan.passes.size }, [cell]) == [place]
  }
}

test "passes that would move nothing are left out" {
  expect kinds(matrix(6, 8), [6, 8]) == "shuffle"
  expect kinds(matrix(6, 8), [1, 1]) == "move"
  expect kinds(matrix(6, 8), [3, 8]) == "shuffle move"
  expect kinds(matrix(6, 8), [6, 2]) == "move shuffle"
  expect kinds(matrix(6, 8), [3, 2]) == "move shuffle move"
  expect kinds(matrix(5, 8), [3, 8]) == "shuffle move trim"
  expect kinds(matrix(5, 7), [3, 2]) == "pad move shuffle move trim"
  expect kinds(matrix(1, 7), [1]) == ""
}

test "a tiling fits its limits to the byte" {
  // A tile is 3 by 8 cells, and one row is padding.
  memory = base_memory(matrix(5, 8).array) + 2 * 192
  scratch = 3 * 4096 + 192 + 64
  expect kinds(matrix(5, 8, Limits { memory, scratch }), [3, 8]) is not none
  expect kinds(matrix(5, 8, Limits { memory: memory - 1, scratch }), [3, 8]) is none
  expect kinds(matrix(5, 8, Limits { memory, scratch: scratch - 1 }), [3, 8]) is none
}

expect kinds(matrix(6, 8), [6]) is none
expect kinds(matrix(6, 8), [1 << 56, 1 << 56]) is none
