// Tells a space group's type without looking for its standard setting.
//
// A fingerprint has only facts that don't depend on the origin, or on which right-handed basis the
// lattice is given. So all the groups of one type have one fingerprint. The facts were chosen so
// that the 230 types have 230 different ones, which a test checks.
import ./closure { Closure, Generators }
import ./exact { Matrix, Vector }
import ./group_type { GroupType }
import ./notation
import ./operation { Operation }
import ./residues

// `marks` has one for each rotation, and is sorted. `keeps_point` tells I222 from I2_12_12_1, and
// I23 from I2_13, whose axes only differ in whether they meet.
data Fingerprint { marks: List<Mark>, keeps_point: Bool }

// What's true of the operations that have one rotation. The first four are as in Element.
data Mark {
  is_proper: Bool,
  fold: Int,
  spacing: Int,
  pitch: Int,
  is_pure: Bool,  // whether zero is among its powers, as it isn't for a 2_1 screw or a glide
  axes_alike_by_2: Int,  // how many of the rotations have the same axis, modulo 2
  axes_alike_by_3: Int,  // and modulo 3
  powers_along_axis: Int,  // how many of them have that axis among their powers
}

Mark is Ordered

// The operations that have one rotation. Its turn is the rotation or its opposite, whichever is
// proper, so a mirror's axis is its normal. Vectors are in the lattice's basis.
data Element {
  is_proper: Bool,
  fold: Int,

  // How far apart the lattice's planes across the axis are, if the shortest translation along it
  // measures `fold`. So it's the fold itself, unless a centering lies between them.
  spacing: Int,

  // It's m if the operations are 3_m or 4_m screws, all with the same m, and otherwise 0.
  pitch: Int,

  // The shortest translation along the axis, modulo 2 and 3. It's zero if the fold is 1.
  axis_by_2: Int,
  axis_by_3: Int,

  // Which translations, modulo 2, come of repeating one of the operations until its rotation is
  // gone.
  powers: [Bool; 8],
}

const types = Map.of(GroupType.all, row => (fingerprint_of_row(row), row))

// The order of each type's point group.
const orders = Map.of_pairs(types.map((fingerprint, row) => (row, fingerprint.marks.size)))

pub fn order_of(group_type: GroupType) -> Int {
  orders.get(group_type) else panic("each type has a fingerprint")
}

fn fingerprint_of_row(row: GroupType) -> Fingerprint {
  {
    group = Closure.of(notation.parse(row.generators).generators)
    fingerprint_of(group, group.key())
  } catch _ {
    panic("each row has a space group's generators")
  }
}

// Returns the group's type. `key` is its canonical generators.
pub fn type_of(group: Closure, key: Generators) -> GroupType {
  types.get(fingerprint_of(group, key)) else panic("every space group is of one of the 230 types")
}

// Two lists of generators give the same type if each is inside the other's group.
pub proof fn group_has_one_type(first: Generators, second: Generators) {
  claim if Closure.of(first) returns a and Closure.of(second) returns b and a.key() returns key {
    if a.contains_all(second) and b.contains_all(first) { type_of(b, b.key()) == type_of(a, key) }
  }

  closure.closures_go_by_members()
}

fn fingerprint_of(group: Closure, key: Generators) -> Fingerprint {
  operations = residues.operations_of(group, key)
  elements = operations.map(operation => element_of(operation, operations.size))
  Fingerprint {
    marks: elements.map(element => element.mark(elements)).sorted(),
    keeps_point: keeps_point(operations),
  }
}

fn Element.mark(self, all: [Element]) -> Mark {
  Mark {
    is_proper: @is_proper,
    fold: @fold,
    spacing: @spacing,
    pitch: @pitch,
    is_pure: @powers[0],
    axes_alike_by_2: all.count(other => other.axis_by_2 == @axis_by_2),
    axes_alike_by_3: all.count(other => other.axis_by_3 == @axis_by_3),
    powers_along_axis: all.count(other => other.powers[@axis_by_2]),
  }
}

// The operation's translation is counted in parts of which `order` make a whole.
fn element_of(operation: Operation, order: Int) -> Element {
  rotation = operation.rotation
  is_proper = residues.determinant(rotation) == 1
  (sum, repeats) = sum_of_powers(rotation)
  (turn_sum, fold) = if is_proper {
    (sum, repeats)
  } else {
    sum_of_powers(residues.product(rotation, inversion))
  }

  // Adding up a vector's images under a turn leaves a multiple of the axis.
  var spacing = fold
  for row in turn_sum { spacing = spacing.gcd(row[0]).gcd(row[1]).gcd(row[2]) }
  along_axis = if fold == 1 { [exact.zero; 3] } else { exact.transpose(turn_sum) }

  // Adding a vector of the lattice to the operation adds the sum of that vector's images to its
  // power.
  power = divided(residues.apply(sum, operation.translation), order)
  var powers = [false; 8]
  for shift in corners {
    powers[code_of(residues.sum(power, residues.apply(sum, shift)), 2)] = true
  }

  has_pitch = is_proper and fold is 3 | 4 and spacing == fold
  Element {
    is_proper,
    fold,
    spacing,
    pitch: if has_pitch { pitch_of(rotation, power, fold) } else { 0 },
    axis_by_2: axis_code(along_axis, spacing, 2),
    axis_by_3: axis_code(along_axis, spacing, 3),
    powers,
  }
}

const inversion: Matrix = [[-1, 0, 0], [0, -1, 0], [0, 0, -1]]
const corners: List<Vector> = List.filled_by(8, at => [at % 2, at / 2 % 2, at / 4])

// Returns the sum of a rotation's different powers, and how many there are.
fn sum_of_powers(rotation: Matrix) -> (Matrix, Int) {
  var sum = exact.identity, power = rotation, count = 1
  while power != exact.identity {
    for axis, row in power { sum[axis] = residues.sum(sum[axis], row) }
    power = residues.product(power, rotation)
    count += 1
  }

  (sum, count)
}

// The divisor divides each coordinate, and the modulus. The result is right modulo 12.
fn divided(vector: Vector, divisor: Int) -> Vector {
  [vector[0] / divisor, vector[1] / divisor, vector[2] / divisor]
}

// Numbers the vectors modulo a prime, from 0 for zero.
fn code_of(vector: Vector, prime: Int) -> Int {
  [x, y, z] = residues.reduced(vector, prime)
  x + prime * (y + prime * z)
}

// Modulo 2 or 3, each multiple of the axis is zero, the axis or its opposite, and those two get one
// code. The multiples' greatest common divisor is `spacing`.
fn axis_code(multiples: Matrix, spacing: Int, prime: Int) -> Int {
  var code = 0
  for multiple in multiples {
    [x, y, z] = divided(multiple, spacing)
    code = max(code, max(code_of([x, y, z], prime), code_of([-x, -y, -z], prime)))
  }

  code
}

// This is the only fact that a mirror image changes. A vector, its image and the power of an n_m
// screw span m times the square of the vector's distance from the axis, in suitable units. Modulo n
// that square is 0 or 1, or else 2 for a fourfold axis, and it's 1 for some vector of any basis.
fn pitch_of(rotation: Matrix, power: Vector, fold: Int) -> Int {
  volumes = exact.identity.map(
    edge => residues.determinant([edge, residues.apply(rotation, edge), power]) % fold
  )
  volumes.max_by(volume => (volume % 2, volume)) else panic("a basis has three vectors")
}

// Returns whether the operations all keep some point. It looks at the points in nths, modulo as
// much of 4 as divides n, which for the classes 222 and 23 is enough to tell.
fn keeps_point(operations: [Operation]) -> Bool {
  side = operations.size.gcd(4)
  for at in 0..side.pow(3) {
    point: Vector = [at % side, at / side % side, at / side / side]
    if operations.all(
      operation => residues.reduced(residues.moved(operation, point), side) == point
    ) {
      return true
    }
  }

  false
}
