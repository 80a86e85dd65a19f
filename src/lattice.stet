part proofs/lattice

import big
import ./exact { Matrix, Vector, WideVector }
import ./proofs/geometry { Linear, Point, linear, origin, point }

// A lattice of translations. Its basis is in Hermite normal form, so equal lattices have equal
// bases: the rows are (p, 0, 0), (s, q, 0) and (t, u, r), with 0 <= s, t < p and 0 <= u < q.
pub type Lattice { pub readonly basis: Matrix }
  claim is_normal(@basis)

spec fn is_triangular(basis: Matrix) -> Bool {
  basis[0][1] == 0
    and basis[0][2] == 0
    and basis[1][2] == 0
    and basis[0][0] > 0
    and basis[1][1] > 0
    and basis[2][2] > 0
}

spec fn is_normal(basis: Matrix) -> Bool {
  is_triangular(basis)
    and 0 <= basis[1][0] < basis[0][0]
    and 0 <= basis[2][0] < basis[0][0]
    and 0 <= basis[2][1] < basis[1][1]
}

// Whether `vector` is the sum of these multiples of the basis's rows.
pub spec fn is_combination(vector: Vector, multiples: Vector, basis: Matrix) -> Bool {
  every axis in 0..3 {
    vector[axis]
      == multiples[0] * basis[0][axis]
        + multiples[1] * basis[1][axis]
        + multiples[2] * basis[2][axis]
  }
}

// Whether the vector is a sum of whole multiples of the basis vectors.
pub spec fn Lattice.contains(self, vector: Point) -> Bool {
  opaque

  any multiples: Point { linear(@basis).combination(multiples) == vector }
}

pub spec fn Lattice.includes(self, other: Lattice) -> Bool {
  rows = linear(other.basis)
  @contains(rows.a) and @contains(rows.b) and @contains(rows.c)
}

// Whether the vector is in the box that has one point of each coset.
pub spec fn Lattice.is_reduced(self, vector: Vector) -> Bool {
  0 <= vector[0] < @basis[0][0] and 0 <= vector[1] < @basis[1][1] and 0 <= vector[2] < @basis[2][2]
}

// The points that a map takes into a lattice. Sums and multiples of its points are in it too.
pub spec data Preimage { map: Linear, lattice: Lattice }

pub spec fn Preimage.has(self, vector: Point) -> Bool {
  opaque

  @lattice.contains(@map.apply(vector))
}

pub spec fn Preimage.has_rows(self, rows: Matrix) -> Bool {
  @has(point(rows[0])) and @has(point(rows[1])) and @has(point(rows[2]))
}

spec fn Preimage.has_first(self, rows: Matrix, count: Int) -> Bool {
  (count < 1 or @has(point(rows[0])))
    and (count < 2 or @has(point(rows[1])))
    and (count < 3 or @has(point(rows[2])))
}

// Whether it's inside just the sets that have both the other lattice and the vector.
pub spec fn Lattice.is_spanned_by(self, other: Lattice, vector: Point) -> Bool {
  every set: Preimage {
    set.has_rows(@basis) == (set.has_rows(other.basis) and set.has(vector))
  }
}

pub spec fn Lattice.as_preimage(self) -> Preimage {
  Preimage { map: geometry.unchanged(), lattice: self }
}

Lattice is Equal

// Returns the lattice that has these rows as a basis.
pub fn Lattice.with_basis(rows: Matrix) -> Lattice {
  require not exact.wide_determinant(rows).is_zero()
  claim if succeeds { span_same(result.basis, rows) }

  // A lattice's own basis, which the cell column shows, gives it back however large it is.
  claim if is_normal(rows) { succeeds and result.basis == rows }

  var basis = triangular(rows)
  basis[1] = reduce_first(basis, 1, basis[1])
  basis[2] = reduce_first(basis, 2, basis[2])
  Lattice { basis }
}

// Two bases give one lattice if each one's vectors are sums of the other's, whatever their hands.
pub proof fn any_basis_will_do(first: Matrix, second: Matrix, there: Matrix, back: Matrix) {
  require exact.exact_determinant(first) != 0, exact.exact_determinant(second) != 0
  require every row in 0..3 { is_combination(second[row], there[row], first) }
  require every row in 0..3 { is_combination(first[row], back[row], second) }
  claim if Lattice.with_basis(first) returns a and Lattice.with_basis(second) returns b {
    a == b
  } by {
    if Lattice.with_basis(first) returns a and Lattice.with_basis(second) returns b {
      spans_combinations(a, first, b, second, there)
      spans_combinations(b, second, a, first, back)
      has_one_basis(a, b)
    }
  }
}

// Whether two bases span the same lattice.
spec fn span_same(basis: Matrix, other: Matrix) -> Bool {
  every set: Preimage { set.has_rows(basis) == set.has_rows(other) }
}

// Returns a triangular basis of the same lattice.
fn triangular(rows: Matrix) -> Matrix {
  proved require exact.exact_determinant(rows) != 0
  claim if succeeds { is_triangular(result) and span_same(result, rows) }
  claim if is_triangular(rows) { succeeds and result == rows }

  var basis = rows
  clear(edit basis, 0, 2)
  clear(edit basis, 1, 2)
  clear(edit basis, 0, 1)
  [facing(basis[0], 0), facing(basis[1], 1), facing(basis[2], 2)]
}

// Returns the vector or its opposite, whichever points up the axis.
fn facing(vector: Vector, axis: Int) -> Vector {
  proved require 0 <= axis < 3
  claim if succeeds {
    every set: Preimage { set.has(point(result)) == set.has(point(vector)) }
  } by {
    preimage_opposite(set, point(vector))
  }

  if vector[axis] < 0 { exact.scale(-1, vector) } else { vector }
}

// Clears one row's entry on a later axis, by Euclid's algorithm with that axis's own row.
fn clear(edit basis: Matrix, row: Int, axis: Int) {
  proved require 0 <= row < axis < 3
  claim if (old basis)[row][axis] == 0 { succeeds and basis == old basis }
  claim if succeeds {
    basis[row][axis] == 0 and is_recombined(basis, old basis, row, axis)
  }

  while basis[row][axis] != 0 {
    times = -(basis[axis][axis] / basis[row][axis])
    spec before = basis
    basis[axis] = exact.add_multiple(basis[axis], times, basis[row])
    basis.swap(axis, row)
    proof euclid_step(before, basis, row, axis, times)
  }
}

// Whether just two rows have changed, in a way that keeps the lattice and the zeros that they
// share.
spec fn is_recombined(basis: Matrix, before: Matrix, first: Int, second: Int) -> Bool {
  span_same(basis, before)
    and (exact.exact_determinant(basis) == 0) == (exact.exact_determinant(before) == 0)
    and (every row in 0..3 {
      if row != first and row != second { basis[row] == before[row] }
    })
    and if before[first][2] == 0 and before[second][2] == 0 {
      basis[first][2] == 0 and basis[second][2] == 0
    }
}

pub fn Lattice.scaled(self, factor: Int) -> Lattice {
  require factor > 0

  Lattice { basis: exact.scale_rows(factor, @basis) }
}

// The volume of a primitive cell. A triangular matrix's determinant is the product of its diagonal.
pub spec fn Lattice.exact_volume(self) -> Int { @basis[0][0] * @basis[1][1] * @basis[2][2] }

// Returns the same vector for any two that differ by a vector of the lattice.
pub fn Lattice.reduce(self, vector: Vector) -> Vector {
  claim if succeeds {
    @is_reduced(result) and @contains(point(result).minus(point(vector)))
  }

  proof is_own_preimage(self)
  proof contains_basis(self)
  reduce_first(@basis, 3, vector)
}

pub fn Lattice.has(self, vector: Vector) -> Bool {
  claim if succeeds { result == @contains(point(vector)) }

  reduced = @reduce(vector)
  proof {
    moved = point(reduced).minus(point(vector))
    contains_sum(self, origin(), -1, moved)
    if @contains(point(vector)) {
      contains_sum(self, moved, 1, point(vector))
      differ_by_nothing(self, reduced, exact.zero)
    }
  }

  reduced == exact.zero
}

// Returns how many of each basis vector add up to `vector`, or none if it isn't in the lattice.
pub fn Lattice.coordinates(self, vector: Vector) -> Vector? {
  claim if succeeds and result is some(found) { is_combination(vector, found, @basis) }

  var coordinates = exact.zero, rest = vector
  for axis in reverse 0..3 {
    coordinates[axis] = rest[axis] / @basis[axis][axis]
    rest = exact.add_multiple(rest, -coordinates[axis], @basis[axis])
  }

  if rest == exact.zero { coordinates } else { none }
}

// The same as `coordinates`, for numbers of any size.
pub fn Lattice.wide_coordinates(self, take vector: WideVector) -> WideVector? {
  // From the last axis to the first, what's left of the vector gives way to its coordinate.
  var parts = vector
  for axis in reverse 0..3 {
    if parts[axis].is_zero() { continue }

    edge = @basis[axis]
    big.Division { quotient: count, remainder } = exact.wide_divide(parts[axis], edge[axis])
    if not remainder.is_zero() { return none }

    for earlier in 0..axis {
      parts[earlier] = parts[earlier].sub(count.mul_int(edge[earlier]))
    }

    parts[axis] = count
  }

  parts
}

// Returns whether the rotation takes the lattice to itself. It can't overflow.
pub fn Lattice.is_kept_by(self, rotation: Matrix) -> Bool {
  @basis.all(edge => @wide_coordinates(exact.wide_apply(rotation, exact.widened(edge))) is not none)
}

// Returns the coordinates of each row, or none unless they're all in the lattice.
pub fn Lattice.coordinates_of_rows(self, rows: Matrix) -> Matrix? {
  [try @coordinates(rows[0]), try @coordinates(rows[1]), try @coordinates(rows[2])]
}

// Returns another lattice's basis in terms of this one's, or none if it isn't inside this one.
pub fn Lattice.transformation_to(self, sublattice: Lattice) -> Matrix? {
  claim if succeeds and result is some(rows) {
    (every row in 0..3 { is_combination(sublattice.basis[row], rows[row], @basis) })
      and sublattice.exact_volume() == exact.exact_determinant(rows) * @exact_volume()
  }

  @coordinates_of_rows(sublattice.basis)
}

// Returns the diagonal of the transformation to a lattice that's inside this one. The factors'
// product is the cell's enlargement, which may not fit in 64 bits.
pub fn Lattice.edge_factors_to(self, sublattice: Lattice) -> Vector {
  [
    sublattice.basis[0][0] / @basis[0][0],
    sublattice.basis[1][1] / @basis[1][1],
    sublattice.basis[2][2] / @basis[2][2],
  ]
}

// Returns the vector that has these coordinates in the lattice's basis.
pub fn Lattice.vector_at(self, coordinates: Vector) -> Vector {
  exact.apply(exact.transpose(@basis), coordinates)
}

// Returns the smallest lattice that has both this one and `vector`.
pub fn Lattice.including(self, vector: Vector) -> Lattice {
  claim if succeeds { result.includes(self) and result.contains(point(vector)) } by {
    is_own_preimage(result)
    contains_basis(result)
    prove result.as_preimage().has_rows(result.basis)
  }

  claim if succeeds { result.is_spanned_by(self, point(vector)) }

  var basis = @basis, extra = reduce_first(@basis, 3, vector)
  for axis in reverse 0..3 {
    invariant is_triangular(basis) and every later in axis..3 { extra[later] == 0 }
    invariant every at in 0..3 { extra[at] >= 0 }
    invariant span_alike(basis, extra, @basis, vector)

    // This is Euclid's algorithm on one coordinate. Reducing the others keeps them small.
    while extra[axis] != 0 {
      swap(edit basis[axis], edit extra)
      extra = reduce_first(basis, axis + 1, extra)
    }
  }

  prove every set: Preimage { set.has(point(extra)) } by { preimage_origin(set) }
  basis[1] = reduce_first(basis, 1, basis[1])
  basis[2] = reduce_first(basis, 2, basis[2])
  Lattice { basis }
}

// Whether two bases, each with one more vector, span the same lattice.
spec fn span_alike(basis: Matrix, extra: Vector, other: Matrix, other_extra: Vector) -> Bool {
  every set: Preimage {
    (set.has_rows(basis) and set.has(point(extra)))
      == (set.has_rows(other) and set.has(point(other_extra)))
  }
}

// Subtracts multiples of a triangular basis's first `count` rows, until each of the vector's first
// `count` coordinates is at least 0 and less than the diagonal's.
fn reduce_first(basis: Matrix, count: Int, vector: Vector) -> Vector {
  claim if succeeds and is_triangular(basis) and 0 <= count <= 3 {
    every axis in 0..3 {
      if axis < count {
        0 <= result[axis] < basis[axis][axis]
      } else {
        result[axis] == vector[axis]
      }
    }
  }

  claim if succeeds and 0 <= count <= 3 {
    every set: Preimage {
      if set.has_first(basis, count) {
        set.has(point(result).minus(point(vector)))
          and set.has(point(result)) == set.has(point(vector))
      }
    }
  }

  var rest = vector
  prove every set: Preimage { set.has(origin()) }
  for axis in reverse 0..count {
    invariant if is_triangular(basis) and 0 <= count <= 3 {
      (every done in axis..count { 0 <= rest[done] < basis[done][done] })
        and every later in count..3 { rest[later] == vector[later] }
    }

    factor = -rest[axis].floor_div(basis[axis][axis])
    spec before = point(rest)
    rest = exact.add_multiple(rest, factor, basis[axis])
    prove every set: Preimage {
      if set.has(point(basis[axis])) {
        set.has(point(rest)) == set.has(before)
          and set.has(point(rest).minus(point(vector))) == set.has(before.minus(point(vector)))
      }
    } by {
      preimage_sum(set, before, factor, point(basis[axis]))
      preimage_sum(set, before.minus(point(vector)), factor, point(basis[axis]))
    }
  }

  rest
}
