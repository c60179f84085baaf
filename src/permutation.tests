import ./model { Sample }

fn of_sample(sample: Sample) -> Permutation { Permutation(sample.shape(), sample.order()) }

expect model.reordered([2, 3], [1, 0]) == [0, 3, 1, 4, 2, 5]
expect model.reordered([2, 2, 2], [2, 0, 1]) == [0, 2, 4, 6, 1, 3, 5, 7]

test "each item goes where the model puts it" (sample: Sample) {
  permutation = of_sample(sample)
  expected = model.reordered(sample.shape(), sample.order())
  expect permutation.size() == expected.size
  expect permutation.is_identity() == expected.is_sorted()
  for place, item in expected { expect permutation.destination(item) == place }
}

test "a page stays in one piece" (sample: Sample) {
  permutation = of_sample(sample)
  page = permutation.page_size()
  pages = permutation.of_pages()
  for item in 0..permutation.size() {
    expect permutation.destination(item) == pages.destination(item / page) * page + item % page
  }
}

test "repeating is the same as adding an axis that stays in front" (sample: Sample) {
  count = each(1, 3)
  var shape: List<Length> = [count], order: List<Size> = [0]
  shape.extend(sample.shape())
  for axis in sample.order() { order.push(axis + 1) }
  expect of_sample(sample).repeated(count) == Permutation(shape, order)
}

expect Permutation([2, 3, 1, 5, 7], [1, 0, 3, 4, 2]).page_size() == 35
expect product([1 << 28, 1 << 28]) == max_size
expect product([1 << 28, 1 << 28, 2]) is none
expect product([max_size, max_size]) is none

test is_order {
  [2, 0, 1], 3 => true
  [0, 0, 1], 3 => false
  [0, 1, 3], 3 => false
  [0, 1], 3    => false
}
