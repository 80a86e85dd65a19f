import ./exact { Matrix, Vector }

// A lattice of translations. Its basis is in Hermite normal form, so equal lattices have equal
// bases: the rows are (p, 0, 0), (s, q, 0) and (t, u, r), with 0 <= s, t < p and 0 <= u < q.
pub type Lattice { pub readonly basis: Matrix }
  claim is_triangular(@basis)

spec fn is_triangular(basis: Matrix) -> Bool {
  basis[0][1] == 0
    and basis[0][2] == 0
    and basis[1][2] == 0
    and basis[0][0] > 0
    and basis[1][1] > 0
    and basis[2][2] > 0
}

// Whether `vector` is the sum of these multiples of the basis's rows.
pub spec fn is_combination(vector: Vector, multiples: Vector, basis: Matrix) -> Bool {
  every axis in 0..3 {
    vector[axis]
      == multiples[0] * basis[0][axis]
        + multiples[1] * basis[1][axis]
        + multiples[2] * basis[2][axis]
  }
}

Lattice is Equal

// Returns the lattice of the vectors whose coordinates are all multiples of `edge`.
pub fn Lattice.multiples_of(edge: Int) -> Lattice {
  require edge > 0

  Lattice { basis: [[edge, 0, 0], [0, edge, 0], [0, 0, edge]] }
}

pub fn Lattice.scaled(self, factor: Int) -> Lattice {
  require factor > 0

  [a, b, c] = @basis
  Lattice { basis: [exact.scale(factor, a), exact.scale(factor, b), exact.scale(factor, c)] }
}

// The volume of a primitive cell. A triangular matrix's determinant is the product of its diagonal.
pub spec fn Lattice.exact_volume(self) -> Int { @basis[0][0] * @basis[1][1] * @basis[2][2] }

// Returns the same vector for any two that differ by a vector of the lattice.
pub fn Lattice.reduce(self, vector: Vector) -> Vector { reduce_first(@basis, 3, vector) }

pub fn Lattice.has(self, vector: Vector) -> Bool { @reduce(vector) == exact.zero }

// Returns how many of each basis vector add up to `vector`, or none if it isn't in the lattice.
pub fn Lattice.coordinates(self, vector: Vector) -> Vector? {
  claim if succeeds and result is some(found) { is_combination(vector, found, @basis) }

  var coordinates = exact.zero, rest = vector
  for axis in reverse 0..3 {
    coordinates[axis] = rest[axis] / @basis[axis][axis]
    rest = exact.add_multiple(rest, -coordinates[axis], @basis[axis])
  }

  if rest == exact.zero { coordinates } else { none }
}

// Returns the coordinates of each row, or none unless they're all in the lattice.
pub fn Lattice.coordinates_of_rows(self, rows: Matrix) -> Matrix? {
  [try @coordinates(rows[0]), try @coordinates(rows[1]), try @coordinates(rows[2])]
}

// Returns another lattice's basis in terms of this one's, or none if it isn't inside this one.
pub fn Lattice.transformation_to(self, sublattice: Lattice) -> Matrix? {
  claim if succeeds and result is some(rows) {
    (every row in 0..3 { is_combination(sublattice.basis[row], rows[row], @basis) })
      and sublattice.exact_volume() == exact.exact_determinant(rows) * @exact_volume()
  }

  @coordinates_of_rows(sublattice.basis)
}

// Returns the vector that has these coordinates in the lattice's basis.
pub fn Lattice.vector_at(self, coordinates: Vector) -> Vector {
  exact.apply(exact.transpose(@basis), coordinates)
}

// Returns the smallest lattice that has both this one and `vector`.
pub fn Lattice.including(self, vector: Vector) -> Lattice {
  var basis = @basis, extra = @reduce(vector)
  for axis in reverse 0..3 {
    invariant is_triangular(basis) and every later in axis..3 { extra[later] == 0 }
    invariant every at in 0..3 { extra[at] >= 0 }

    // This is Euclid's algorithm on one coordinate. Reducing the others keeps them small.
    while extra[axis] != 0 {
      invariant is_triangular(basis) and every later in axis + 1..3 { extra[later] == 0 }

      swap(edit basis[axis], edit extra)
      extra = reduce_first(basis, axis + 1, extra)
    }
  }

  basis[1] = reduce_first(basis, 1, basis[1])
  basis[2] = reduce_first(basis, 2, basis[2])
  Lattice { basis }
}

// Subtracts multiples of a triangular basis's first `count` rows, until each of the vector's first
// `count` coordinates is at least 0 and less than the diagonal's.
fn reduce_first(basis: Matrix, count: Int, vector: Vector) -> Vector {
  claim if succeeds and is_triangular(basis) and 0 <= count <= 3 {
    every axis in 0..3 {
      if axis < count {
        0 <= result[axis] < basis[axis][axis]
      } else {
        result[axis] == vector[axis]
      }
    }
  }

  var rest = vector
  for axis in reverse 0..count {
    invariant if is_triangular(basis) and 0 <= count <= 3 {
      (every done in axis..count { 0 <= rest[done] < basis[done][done] })
        and every later in count..3 { rest[later] == vector[later] }
    }

    rest = exact.add_multiple(rest, -rest[axis].floor_div(basis[axis][axis]), basis[axis])
  }

  rest
}
