type Edge = Int where 1 <= it <= 6
type Coordinate = Int where -20 <= it <= 20
type SmallVector = [Coordinate; 3]

fn widened(vector: SmallVector) -> Vector { [vector[0], vector[1], vector[2]] }

// Returns the lattice of the vectors whose coordinates are all multiples of `edge`.
pub fn multiples_of(edge: Int) -> Lattice {
  require edge > 0

  Lattice { basis: [[edge, 0, 0], [0, edge, 0], [0, 0, edge]] }
}

fn spanned(edge: Int, vectors: [Vector]) -> Lattice {
  var lattice = multiples_of(edge)
  for vector in vectors { lattice = lattice.including(vector) }
  lattice
}

fn Lattice.volume(self) -> Int { exact.determinant(@basis) }

fn wrapped(vector: Vector, edge: Int) -> Vector {
  [vector[0].floor_mod(edge), vector[1].floor_mod(edge), vector[2].floor_mod(edge)]
}

// Finds the lattice's points in a cube, by adding the vectors until nothing new turns up.
fn points_in_cube(edge: Int, vectors: [Vector]) -> List<Vector> {
  var points: List<Vector> = [exact.zero], done = 0
  while done < points.size {
    for vector in vectors {
      points.push_unique(wrapped(exact.add(points[done], vector), edge))
    }

    done += 1
  }

  points
}

test "a face-centered lattice has a quarter of the volume" {
  lattice = spanned(2, [[0, 1, 1], [1, 0, 1]])
  expect lattice.basis == [[2, 0, 0], [1, 1, 0], [1, 0, 1]]
  expect lattice.volume() == 2
  expect lattice.coordinates([0, 1, 1]) == [-1, 1, 1]
  expect lattice.coordinates([1, 1, 1]) is none
  expect lattice.transformation_to(multiples_of(2)) == [[1, 0, 0], [-1, 2, 0], [-1, 0, 2]]
  expect multiples_of(2).transformation_to(lattice) is none
}

test "a lattice has just the sums of its vectors" (
  edge: Edge,
  given: [SmallVector; 2],
  probe: SmallVector,
) {
  vectors = given.map(widened)
  lattice = spanned(edge, vectors)
  points = points_in_cube(edge, vectors)
  expect lattice.volume() * points.size == edge.pow(3)
  expect points.all(point => lattice.has(point))

  vector = widened(probe)
  expect lattice.has(vector) == points.has(wrapped(vector, edge))
  expect (lattice.coordinates(vector) is not none) == lattice.has(vector)
  expect lattice.coordinates(lattice.vector_at(vector)) == vector
  expect lattice.has(exact.subtract(vector, lattice.reduce(vector)))
  expect points.all(point => lattice.reduce(exact.add(vector, point)) == lattice.reduce(vector))
}

test "the basis doesn't depend on which vectors span the lattice" (
  edge: Edge,
  given: [SmallVector; 2],
) {
  vectors = given.map(widened)
  expect spanned(edge, vectors) == spanned(edge, points_in_cube(edge, vectors).reversed())
}

// A lattice has the translations by its volume along each axis, so `spanned` can start from those.
test "three vectors with a volume give the lattice that they span" (given: [SmallVector; 3]) {
  rows: Matrix = [widened(given[0]), widened(given[1]), widened(given[2])]
  volume = exact.determinant(rows).abs()
  if volume > 0 { expect Lattice.with_basis(rows) == spanned(volume, rows) }
}

test "a lattice's own basis gives it back, even if its volume outgrows 64 bits" {
  edge = Int.max_value()
  basis: Matrix = [[edge, 0, 0], [edge - 1, edge, 0], [edge - 2, edge - 1, edge]]
  expect Lattice.with_basis(basis).basis == basis
}

test "a fourfold axis keeps a square net and not an oblong one, however large they are" {
  fourfold: Matrix = [[0, -1, 0], [1, 0, 0], [0, 0, 1]]
  edge = each(2, Int.max_value())
  expect multiples_of(edge).is_kept_by(fourfold)
  expect not Lattice.with_basis([[edge, 0, 0], [0, 1, 0], [0, 0, 1]]).is_kept_by(fourfold)
}
