// Tells a standard centering from other ways for a group to have a smaller cell than the given one.
// Nothing here can overflow, since a warning mustn't cost the user a tree.
import big
import ./closure { Closure, Generators }
import ./exact { Matrix, Vector }
import ./lattice { Lattice }

// The translations inside a cell other than zero, in sixths of its edges.
pub table Centering | sixths: List<Vector> {
  primitive         | []
  a_face            | [[0, 3, 3]]
  b_face            | [[3, 0, 3]]
  c_face            | [[3, 3, 0]]
  body              | [[3, 3, 3]]
  all_faces         | [[0, 3, 3], [3, 0, 3], [3, 3, 0]]
  r_obverse         | [[4, 2, 2], [2, 4, 4]]
  r_reverse         | [[2, 4, 2], [4, 2, 4]]
}

// Takes a small letter. R is obverse.
pub table centering_named(letter: Str) -> Centering? {
  "p"  => :primitive
  "a"  => :a_face
  "b"  => :b_face
  "c"  => :c_face
  "i"  => :body
  "f"  => :all_faces
  "r"  => :r_obverse
  else => none
}

// Returns whether the lattice has no translations inside the cell, or just a standard centering's.
// The cell's edges are the rows, and are translations of the lattice.
pub fn is_standard(lattice: Lattice, cell: Matrix) -> Bool {
  // A line's own cell is never warned of.
  claim if cell == lattice.basis { result }

  var inside: List<Vector> = [exact.zero]
  for vector in lattice.basis {
    invariant if cell == lattice.basis {
      every point in inside { point == exact.zero }
    }

    step = sixths_of(vector, cell) else return false
    inside = with_multiples(inside, step)
  }

  found = Set.of(inside.filter(sixths => sixths != exact.zero))
  Centering.all.any(centering => Set.of(centering.sixths) == found)
}

// Two lists of generators get the same verdict if each is inside the other's group.
pub proof fn group_has_one_verdict(first: Generators, second: Generators, cell: Matrix) {
  claim if Closure.of(first) returns a and Closure.of(second) returns b {
    if a.contains_all(second) and b.contains_all(first) {
      is_standard(a.lattice, cell) == is_standard(b.lattice, cell)
    }
  }

  closure.closures_go_by_members()
}

// Returns each point plus each multiple of the step, moved back inside the cell.
fn with_multiples(points: [Vector], step: Vector) -> List<Vector> {
  claim if step == exact.zero and every point in points { point == exact.zero } {
    every point in result { point == exact.zero }
  }

  points.flat_map(point => List.filled_by(6, times => [
    (point[0] + times * step[0]) % 6,
    (point[1] + times * step[1]) % 6,
    (point[2] + times * step[2]) % 6,
  ]))
}

// Returns where a vector lies once it's moved inside the cell, or none if that isn't in sixths.
fn sixths_of(vector: Vector, cell: Matrix) -> Vector? {
  [
    try sixths_along(0, vector, cell),
    try sixths_along(1, vector, cell),
    try sixths_along(2, vector, cell),
  ]
}

// By Cramer's rule, a coordinate is the share of the volume that's left with the vector for that
// edge.
fn sixths_along(edge: Int, vector: Vector, cell: Matrix) -> Int? {
  proved require 0 <= edge < 3
  claim if cell.has(vector) { result == 0 }

  var replaced = copy cell
  replaced[edge] = vector
  proof is_all_or_nothing(cell, edge, vector, replaced)
  share = exact.wide_determinant(replaced).mul_int(6).div_rem_floor(exact.wide_determinant(cell))
    else panic("a cell has a volume")
  prove if cell.has(vector) { share.quotient.value() == 0 or share.quotient.value() == 6 }
  if not share.remainder.is_zero() { return none }

  cells = share.quotient.div_rem_floor(big.Integer.from_int(6)) else panic("6 isn't zero")
  cells.remainder.to_int() else panic("a remainder is below 6")
}

// With one of the cell's own edges in place of another, there's no volume.
proof fn is_all_or_nothing(cell: Matrix, edge: Int, vector: Vector, replaced: Matrix) {
  require 0 <= edge < 3
  require every row in 0..3 {
    replaced[row] == if row == edge { vector } else { cell[row] }
  }

  claim if cell.has(vector) { replaced == cell or exact.exact_determinant(replaced) == 0 }
}
