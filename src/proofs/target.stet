// Why dividing a limit by the factors of a match's index never rules that match out.
part of target

proof fn is_within_enlargement(lattice: Lattice, final: Lattice, a: Int, b: Int, c: Int) {
  require a == final.basis[0][0] / lattice.basis[0][0]
  require b == final.basis[1][1] / lattice.basis[1][1]
  require c == final.basis[2][2] / lattice.basis[2][2]
  claim every enlargement: Int {
    if final.exact_volume() == enlargement * lattice.exact_volume() { a * b * c <= enlargement }
  }

  (small, large) = (lattice.basis, final.basis)
  multiplies_bounds(a * small[0][0], large[0][0], b * small[1][1], large[1][1])
  multiplies_bounds(
    a * small[0][0] * (b * small[1][1]),
    large[0][0] * large[1][1],
    c * small[2][2],
    large[2][2],
  )
}

proof fn multiplies_bounds(first: Int, first_bound: Int, second: Int, second_bound: Int) {
  require 0 <= first <= first_bound, 0 <= second <= second_bound
  claim 0 <= first * second <= first_bound * second_bound
}

proof fn divides_in_turn(limit: Int, least_ratio: Int, a: Int, b: Int, c: Int) {
  claim every ratio: Int, enlargement: Int {
    if 1 <= least_ratio <= ratio
        and a >= 1
        and b >= 1
        and c >= 1
        and a * b * c <= enlargement
        and ratio * enlargement <= limit {
      limit / least_ratio / a / b / c >= 1
    }
  } by {
    if 1 <= least_ratio <= ratio and 0 <= a * b * c <= enlargement {
      // Each division leaves at least the product of the factors that are still to come.
      multiplies_bounds(least_ratio, ratio, a * b * c, enlargement)
      leaves_rest(limit, least_ratio, a * b * c)
      leaves_rest(limit / least_ratio, a, b * c)
      if a >= 1 { leaves_rest(limit / least_ratio / a, b, c) }
    }
  }
}

proof fn leaves_rest(number: Int, divisor: Int, rest: Int) {
  claim if divisor >= 1 and rest >= 0 and divisor * rest <= number { rest <= number / divisor }
}
