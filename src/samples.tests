import ./model

fn of_file(array: Array, file: [u8]) -> Samples {
  collect(array, (place, edit into) => into.copy_from(file[place * array.cell_size..][..into.size]))
}

test "noting a write is the same as sampling again, and a write at either end is noticed" {
  cell_size = each(1, 70)
  array = Array { shape: [10, 10], cell_size }
  var file = model.cell_bytes(model.numbers(100), cell_size)
  var samples = of_file(array, file)
  before = samples.fingerprint()

  targets = Runs { starts: [50, each(0, 96)], size: 4 }
  cells = model.cell_bytes(model.numbers(8).map(cell => cell + 200), cell_size)
  run_bytes = 4 * cell_size
  for at, start in targets.starts {
    file[start * cell_size..][..run_bytes].copy_from(cells[at * run_bytes..][..run_bytes])
  }

  samples.note_write(targets, cells)
  expect samples.fingerprint() == of_file(array, file).fingerprint()
  expect samples.fingerprint() != before
}
