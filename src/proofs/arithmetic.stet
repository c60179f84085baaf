// Facts about multiples and digits, which the proofs about places rest on.

pub spec fn divides(factor: Int, multiple: Int) -> Bool { factor >= 1 and multiple % factor == 0 }

pub proof fn divides_product(factor: Int, other: Int) {
  require factor >= 1, other >= 0
  claim divides(factor, factor * other)
}

pub proof fn divides_in_turn(small: Int, middle: Int, large: Int) {
  require divides(small, middle), divides(middle, large), large >= 0
  claim divides(small, large)
}

pub proof fn divides_scaled(factor: Int, multiple: Int, scale: Int) {
  require factor >= 1, multiple >= 0, scale >= 1
  claim divides(factor * scale, multiple * scale) == divides(factor, multiple)
}

pub proof fn divide_in_turn(n: Int, first: Int, second: Int) {
  require n >= 0, first >= 1, second >= 1
  claim n / (first * second) == n / first / second
  claim n % (first * second) == n / first % second * first + n % first
}

pub proof fn add_multiple(n: Int, times: Int, divisor: Int) {
  require n >= 0, times >= 0, divisor >= 1
  claim (n + times * divisor) / divisor == n / divisor + times
  claim (n + times * divisor) % divisor == n % divisor
}
