// Facts about multiples and digits, which the proofs about places rest on.

pub spec fn divides(factor: Int, multiple: Int) -> Bool { factor >= 1 and multiple % factor == 0 }

pub proof fn divides_product(factor: Int, other: Int) {
  require factor >= 1, other >= 0
  claim divides(factor, factor * other)

  index_splits(other, 0, factor)
}

pub proof fn divides_in_turn(small: Int, middle: Int, large: Int) {
  require divides(small, middle), divides(middle, large), large >= 0
  claim divides(small, large)

  prove large == small * (middle / small * (large / middle))

  divides_product(small, middle / small * (large / middle))
}

pub proof fn divides_scaled(factor: Int, multiple: Int, scale: Int) {
  require factor >= 1, multiple >= 0, scale >= 1
  claim divides(factor * scale, multiple * scale) == divides(factor, multiple)

  division_is_unique(multiple * scale, factor * scale, multiple / factor, multiple % factor * scale)
}

pub proof fn divide_in_turn(n: Int, first: Int, second: Int) {
  require n >= 0, first >= 1, second >= 1
  claim n / (first * second) == n / first / second
  claim n % (first * second) == n / first % second * first + n % first

  prove n / first % second * first <= (second - 1) * first

  division_is_unique(n, first * second, n / first / second, n / first % second * first + n % first)
}

pub proof fn add_multiple(n: Int, times: Int, divisor: Int) {
  require n >= 0, times >= 0, divisor >= 1
  claim (n + times * divisor) / divisor == n / divisor + times
  claim (n + times * divisor) % divisor == n % divisor

  division_is_unique(n + times * divisor, divisor, n / divisor + times, n % divisor)
}
