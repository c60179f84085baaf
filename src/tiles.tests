import ./model { Sample }

fn expect_shuffles(shape: [Length], order: [Size], cell_size: Length) {
  expected = model.reordered(shape, order)
  input = model.cell_bytes(model.numbers(expected.size), cell_size)
  var output = List.filled(input.size, u8(0))
  shuffle(Permutation(shape, order), cell_size, input, edit output)
  expect output == model.cell_bytes(expected, cell_size)
}

test "a shuffle agrees with the model" (sample: Sample, cell_size: model.SmallLength) {
  expect_shuffles(sample.shape(), sample.order(), cell_size)
}

test "every width of cell, in planes that don't divide into squares" {
  expect_shuffles([35, 2, 17], [2, 1, 0], each(1, 2, 3, 4, 8, 16, 24))
}
