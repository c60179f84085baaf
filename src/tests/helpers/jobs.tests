// Jobs of any tiling on a fake disk, the ways in which they stop, and what may be done to them
// then.
import io
import system { FakeDisk }
import /src/cost
import /src/engine { read_cells, run_planned, run_unstated, start_planned }
import /src/journal
import /src/marking { Stage }
import /src/model { Sample, SmallLength }
import /src/npy
import /src/permutation { Length }
import /src/plan { Plan, Tiling }
import /src/request { Array, Header, Limits, Request }
import ./disk { Side }

with Fs, Disk, FileInfo, FileControl = FakeDisk.new()

pub type Percent = Int where 0 <= it <= 100

pub type Heading = bare | other(size: SmallLength) | npy(is_fortran: Bool)

// A job of any tiling, on results in which only one cell in `spacing` stands out.
pub data Job {
  sample: Sample,
  cell_size: Side,
  sides: [Side; 4],
  sorts_first: Bool,
  spacing: SmallLength,
  heading: Heading = :bare,
}

fn Job.array(self) -> Array {
  bare = Array { shape: @sample.shape(), cell_size: @cell_size }
  match @heading {
    :bare => bare
    :other(size) => Array { ..bare, header: Header { size } }
    :npy(_) => npy.parse(@header(), @header().size + bare.bytes()) catch _ { panic("it's valid") }
  }
}

pub fn Job.plan(self) -> Plan {
  array = @array()
  ample = Request.of(array, @sample.order(), Limits { memory: 1 << 30, scratch: 1 << 30 }) catch _ {
    panic("it's an order")
  }

  tile = @sides[..plan.merged_axes(ample).lengths.size].map(side => Length(side))
  capacity = (permutation.product(tile) else panic("it's small")) + 1 + array.cells() / 4
  limits = Limits { ..ample.limits, memory: plan.base_memory(array) + 2 * capacity * @cell_size }
  Plan.of(Request { ..ample, limits }, Tiling { tile, sorts_first: @sorts_first })
    else panic("a tile fits")
}

fn Job.bytes_of(self, cells: [Int]) -> List<u8> {
  model.cell_bytes(cells.map(cell => if cell % @spacing == 0 { cell } else { 0 }), @cell_size)
}

pub fn Job.header(self, is_reordered: Bool = false) -> List<u8> {
  match @heading {
    :bare => []
    :other(size) => List.filled(size, u8('#'))
    :npy(is_fortran) => {
      old_shape = @sample.shape().map(length => Int(length))
      shape = if is_reordered { @sample.order().map(axis => old_shape[axis]) } else { old_shape }
      model.npy_header(model.npy_text("|V{@cell_size}", is_fortran and not is_reordered, shape))
    }
  }
}

// In Fortran's order, the first axis varies fastest.
pub fn Job.original(self) -> List<u8> {
  axes = List.filled_by(@sample.axes.size, axis => Size(axis))
  stored = if @heading is :npy(true) { axes.reversed() } else { axes }
  @header() + @bytes_of(model.reordered(@sample.shape(), stored))
}

pub fn Job.reordered(self) -> List<u8> {
  @header(is_reordered: true) + @bytes_of(model.reordered(@sample.shape(), @sample.order()))
}

// Turns any number into the offset of a byte in one of the file's cells.
pub fn Job.cell_byte(self, at: Int) -> Int { @header().size + at % @array().bytes() }

pub fn Job.expect_every_cell(self) {
  indexes = model.indexes(@sample.shape()).map(index => index.map(at => Size(at)))
  expect read_cells("a", none, indexes).flat_map(cell => cell)
    == @bytes_of(model.numbers(indexes.size))
}

// The result ends with a row of padding, which is in the spill when that's given back.
pub const padded_job = Job {
  sample: Sample { axes: [(5, 1), (7, 0)] },
  cell_size: 1,
  sides: [3, 2, 1, 1],
  sorts_first: false,
  spacing: 1,
}

// A square keeps its header, and the last has no cell to move.
pub fn small_npy_job() -> Job {
  (axes, is_fortran): (model.SmallAxes, Bool) =
    each(([(2, 1), (3, 0)], false), ([(3, 1), (3, 0)], false), ([(2, 1), (3, 0)], true))
  Job { ..padded_job, sample: Sample { axes }, heading: :npy(is_fortran) }
}

pub fn Job.run_unstated(self) -> Bool {
  limits = Limits { memory: 1 << 30, scratch: 1 << 30 }
  _ = run_unstated("a", @sample.order(), limits, none) catch io.Error(_) { return false }
  true
}

// How a job stops, and how far through it is by then.
pub type Stop = pause(Percent) | power_cut(Percent, seed: u8) | disk_error(Percent)

pub fn Job.start(self, stop: Stop) {
  chosen = @plan()
  io.save("a", @original())
  _ = start_planned(chosen, 0)

  price = cost.of(chosen)
  changes = Int(price.syncs) + chosen.passes.sum(pass => pass.work().runs + 5 * pass.work().batches)
  var max_batches: Size? = none
  Fs.garbles_torn_writes = true
  match stop {
    :pause(percent) => max_batches = Int(price.batches) * percent / 100
    :power_cut(percent, _) => Disk.power_loss_after = changes * percent / 100
    :disk_error(percent) => Fs.failing_changes = [changes * percent / 100]
  }

  _ = run_planned(chosen, max_batches) catch io.Error(_) {}
  Fs.failing_changes = []
  if stop is :power_cut(_, seed) { Disk.restart(seed) }
}

// No small .npy job makes more writes and syncs than this.
pub const max_npy_changes = 50

// Stops a job with a failure, as soon as its record names this stage.
pub fn Job.stop_at(self, stage: Stage) {
  io.save("a", @original())
  for changes in 0..max_npy_changes {
    Fs.failing_changes = [changes]
    _ = @run_unstated()
    Fs.failing_changes = []
    if journal.open_to_read("a")?.record.stage == stage { return }
    io.remove("a.transpose")
    io.save("a", @original())
  }

  panic("every job has that stage")
}

// What someone else does while the job is stopped.
pub type Change =
  | nothing
  | flip_in_file(u16)
  | flip_in_npy_header(u8)
  | flip_in_spill(u16)
  | swap_cells(u16, u16)
  | put_backup_back

pub fn Job.make(self, change: Change) {
  chosen = @plan()
  var file = io.read("a")
  match change {
    :nothing => return
    :flip_in_file(at) => file[@cell_byte(at)] ^= 1
    :flip_in_npy_header(at) => if @heading is :npy(_) { file[at % @header().size] ^= 1 }
    :flip_in_spill(at) => {
      if chosen.spill_bytes == 0 { return }
      var saved = io.read("a.transpose")
      edit byte = saved.get(chosen.head_bytes() + at % chosen.spill_bytes) else return
      byte ^= 1
      io.save("a.transpose", saved)
    }
    :swap_cells(first, second) => for within in 0..@cell_size {
      file.swap(
        @cell_byte(Int(first) * @cell_size + within),
        @cell_byte(Int(second) * @cell_size + within),
      )
    }
    :put_backup_back => file = @original()
  }

  io.save("a", file)
}
