// Why a lattice has one basis, and a coset of it one reduced vector.
part of lattice

pub proof fn contains_combination(lattice: Lattice, multiples: Point) {
  claim lattice.contains(linear(lattice.basis).combination(multiples))
}

pub proof fn contains_basis(lattice: Lattice) {
  claim lattice.contains(origin()) and lattice.includes(lattice)

  contains_combination(lattice, Point { x: 1, y: 0, z: 0 })
  contains_combination(lattice, Point { x: 0, y: 1, z: 0 })
  contains_combination(lattice, Point { x: 0, y: 0, z: 1 })
}

pub proof fn contains_sum(lattice: Lattice, base: Point, factor: Int, step: Point) {
  require lattice.contains(base), lattice.contains(step)
  claim lattice.contains(base.plus(step.times(factor)))

  rows = linear(lattice.basis)
  prove every m: Point {
    every n: Point {
      if rows.combination(m) == base and rows.combination(n) == step {
        lattice.contains(base.plus(step.times(factor)))
      }
    }
  } by {
    geometry.combination_is_linear(rows, m, factor, n)
  }
}

pub proof fn contains_opposite(lattice: Lattice, vector: Point) {
  claim lattice.contains(origin().minus(vector)) == lattice.contains(vector)

  if lattice.contains(vector) { contains_sum(lattice, origin(), -1, vector) }
  if lattice.contains(origin().minus(vector)) {
    contains_sum(lattice, origin(), -1, origin().minus(vector))
  }
}

// Of the points in a cell, only its corner is in the lattice.
proof fn differ_by_nothing(lattice: Lattice, first: Vector, second: Vector) {
  require lattice.is_reduced(first), lattice.is_reduced(second)
  require lattice.contains(point(first).minus(point(second)))
  claim first == second
}

// Two reduced vectors that differ from one point by vectors of the lattice are the same.
pub proof fn has_one_remainder(lattice: Lattice, vector: Point, first: Vector, second: Vector) {
  require lattice.is_reduced(first), lattice.contains(point(first).minus(vector))
  require lattice.is_reduced(second)
  claim (first == second) == lattice.contains(point(second).minus(vector))

  if lattice.contains(point(second).minus(vector)) {
    contains_sum(lattice, point(first).minus(vector), -1, point(second).minus(vector))
    differ_by_nothing(lattice, first, second)
  }
}

// Two lattices that have the same vectors have the same basis.
pub proof fn has_one_basis(first: Lattice, second: Lattice) {
  require first.includes(second), second.includes(first)
  claim first == second
}

// Adding a multiple of a member leaves a point in or out.
pub proof fn preimage_sum(set: Preimage, base: Point, factor: Int, step: Point) {
  require set.has(step)
  claim set.has(base.plus(step.times(factor))) == set.has(base)

  moved = base.plus(step.times(factor))
  geometry.apply_is_linear(set.map, base, factor, step)
  if set.has(base) {
    contains_sum(set.lattice, set.map.apply(base), factor, set.map.apply(step))
  }

  if set.has(moved) {
    contains_sum(set.lattice, set.map.apply(moved), -factor, set.map.apply(step))
  }
}

pub proof fn preimage_origin(set: Preimage) { claim set.has(origin()) }

pub proof fn preimage_of_lattice(set: Preimage, lattice: Lattice, vector: Point) {
  require set.has_rows(lattice.basis), lattice.contains(vector)
  claim set.has(vector)

  rows = linear(lattice.basis)
  prove every m: Point {
    if rows.combination(m) == vector { set.has(vector) }
  } by {
    preimage_origin(set)
    first = origin().plus(rows.a.times(m.x))

    // This adds the multiples of the rows one at a time.
    preimage_sum(set, origin(), m.x, rows.a)
    preimage_sum(set, first, m.y, rows.b)
    preimage_sum(set, first.plus(rows.b.times(m.y)), m.z, rows.c)
  }
}

pub proof fn is_own_preimage(lattice: Lattice) {
  claim every vector: Point {
    lattice.as_preimage().has(vector) == lattice.contains(vector)
  }
}

pub proof fn includes_all(larger: Lattice, smaller: Lattice, vector: Point) {
  require larger.includes(smaller), smaller.contains(vector)
  claim larger.contains(vector)

  is_own_preimage(larger)
  preimage_of_lattice(larger.as_preimage(), smaller, vector)
}

proof fn preimage_opposite(set: Preimage, vector: Point) {
  claim set.has(origin().minus(vector)) == set.has(vector)

  preimage_origin(set)
  if set.has(vector) { preimage_sum(set, origin(), -1, vector) }
  if set.has(origin().minus(vector)) { preimage_sum(set, origin(), -1, origin().minus(vector)) }
}

// Adding a multiple of one row to another, and swapping them, keeps the lattice and the volume.
proof fn euclid_step(before: Matrix, after: Matrix, row: Int, axis: Int, times: Int) {
  require 0 <= row < axis < 3
  require after[axis] == before[row], after[3 - row - axis] == before[3 - row - axis]
  require point(after[row]) == point(before[axis]).plus(point(before[row]).times(times))
  claim exact.exact_determinant(after) == -exact.exact_determinant(before)
  claim span_same(after, before)

  prove every set: Preimage {
    if set.has(point(before[row])) { set.has(point(after[row])) == set.has(point(before[axis])) }
  } by {
    preimage_sum(set, point(before[axis]), times, point(before[row]))
  }
}

proof fn preimage_of_rows(set: Preimage, rows: Matrix, multiples: Vector, vector: Vector) {
  require set.has_rows(rows), is_combination(vector, multiples, rows)
  claim set.has(point(vector))

  preimage_origin(set)
  first = origin().plus(point(rows[0]).times(multiples[0]))

  // This adds the multiples of the rows one at a time.
  preimage_sum(set, origin(), multiples[0], point(rows[0]))
  preimage_sum(set, first, multiples[1], point(rows[1]))
  preimage_sum(set, first.plus(point(rows[1]).times(multiples[1])), multiples[2], point(rows[2]))
}

proof fn spans_combinations(
  larger: Lattice,
  rows: Matrix,
  smaller: Lattice,
  sums: Matrix,
  multiples: Matrix,
) {
  require span_same(larger.basis, rows), span_same(smaller.basis, sums)
  require every row in 0..3 { is_combination(sums[row], multiples[row], rows) }
  claim larger.includes(smaller)

  is_own_preimage(larger)
  contains_basis(larger)
  set = larger.as_preimage()
  preimage_of_rows(set, rows, multiples[0], sums[0])
  preimage_of_rows(set, rows, multiples[1], sums[1])
  preimage_of_rows(set, rows, multiples[2], sums[2])
}
