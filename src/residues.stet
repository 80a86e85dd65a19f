// Rewrites a space group in small numbers that still tell its type. Nothing here can overflow,
// since naming a group mustn't cost the user a tree.
//
// The axes become the lattice's own basis, which has the hand of the input's. The origin moves to
// the mean of its images under one operation for each rotation. With n rotations, every translation
// is then a whole number of nths of the basis vectors. Other right-handed axes, or another origin,
// would only change the result by a right-handed basis of the same lattice, and a shift by such
// nths.
import big
import ./closure { Closure, Generators }
import ./exact { Matrix, Vector, WideVector }
import ./lattice { Lattice }
import ./operation { Operation }

// Every point group's order divides 48, so this keeps a translation modulo 12 cells.
pub const modulus = 12 * 48

// Returns one operation for each rotation, with the identity first. `key` is the group's canonical
// generators. The translations are in nths, and all the numbers are residues of the modulus.
pub fn operations_of(group: Closure, key: Generators) -> List<Operation> {
  total: WideVector = [total_along(0, group), total_along(1, group), total_along(2, group)]
  generators = key.operations.map(operation => rewritten(operation, group, total))

  // The rotations of a finite group stay distinct modulo any number above 2.
  var found: List<Operation> = [Operation { rotation: exact.identity, translation: exact.zero }]
  var done = 0
  while found.size < group.order() {
    for generator in generators {
      rotation = product(generator.rotation, found[done].rotation)
      if found.any(known => known.rotation == rotation) { continue }
      found.push(Operation { rotation, translation: moved(generator, found[done].translation) })
    }

    done += 1
  }

  found
}

fn total_along(axis: Int, group: Closure) -> big.Integer {
  big.Integer.from_i128(group.operations.sum(operation => i128(operation.translation[axis])))
}

// `total` is n times the new origin.
fn rewritten(operation: Operation, group: Closure, total: WideVector) -> Operation {
  images = group.lattice.basis.map(
    vector => coordinates(
      group.lattice,
      exact.wide_apply(operation.rotation, exact.widened(vector)),
    ) else panic("a group's rotations keep its lattice")
  )

  var shift = exact.wide_apply(operation.rotation, total)
  for axis, part in exact.widened(operation.translation) {
    shift[axis] = shift[axis].sub(total[axis]).add(part.mul_int(group.order()))
  }

  Operation {
    rotation: exact.transpose([images[0], images[1], images[2]]),
    translation: coordinates(group.lattice, shift) else panic("a translation is in whole nths"),
  }
}

// Returns the residues of a vector's coordinates in the lattice's basis, or none if it isn't in the
// lattice.
fn coordinates(lattice: Lattice, take vector: WideVector) -> Vector? {
  var residues = exact.zero
  for axis, count in try lattice.wide_coordinates(vector) {
    if count.is_zero() { continue }
    residues[axis] =
      exact.wide_divide(count, modulus).remainder.to_int() else panic("a residue is small")
  }

  residues
}

// These take residues, or other numbers as small, and return residues.

pub fn reduced(vector: Vector, divisor: Int = modulus) -> Vector {
  [vector[0].floor_mod(divisor), vector[1].floor_mod(divisor), vector[2].floor_mod(divisor)]
}

pub fn sum(a: Vector, b: Vector) -> Vector { reduced([a[0] + b[0], a[1] + b[1], a[2] + b[2]]) }

pub fn apply(matrix: Matrix, vector: Vector) -> Vector {
  reduced([dot(matrix[0], vector), dot(matrix[1], vector), dot(matrix[2], vector)])
}

fn dot(a: Vector, b: Vector) -> Int { a[0] * b[0] + a[1] * b[1] + a[2] * b[2] }

pub fn product(left: Matrix, right: Matrix) -> Matrix {
  columns = exact.transpose(right)
  [apply(columns, left[0]), apply(columns, left[1]), apply(columns, left[2])]
}

// Returns where the operation takes a point.
pub fn moved(operation: Operation, point: Vector) -> Vector {
  sum(apply(operation.rotation, point), operation.translation)
}

pub fn determinant(m: Matrix) -> Int {
  [a, b, c] = m
  cross: Vector = [b[1] * c[2] - b[2] * c[1], b[2] * c[0] - b[0] * c[2], b[0] * c[1] - b[1] * c[0]]
  dot(a, cross).floor_mod(modulus)
}
