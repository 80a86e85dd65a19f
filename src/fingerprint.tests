import ./examples { Drawn, Example, mirrored }
import ./lattice { Lattice }

fn type_with(generators: Generators) -> GroupType {
  group = Closure.of(generators)
  type_of(group, group.key())
}

fn type_in(text: Str, cell: Str = "a,b,c") -> GroupType {
  type_with(notation.parse(text, notation.parse_cell(cell)).generators)
}

test "the 230 types have 230 fingerprints" {
  expect types.size == 230
  expect GroupType.all.filter(row => type_in(row.generators) != row) == []
}

test "the examples, which were written apart from the table, have their types" {
  expect Example.all.map(example => type_in(example.generators).name)
    == Example.all.map(example => example.name)
}

test "other settings and origins of the International Tables have the standard setting's type" {
  expect type_in("-x+1/2,y+1/2,-z+1/2; -x,-y,-z") == :p21_c            // P2_1/n
  expect type_in("-x+1/2,y,-z; -x,-y,-z; x+1/2,y+1/2,z+1/2") == :c2_c  // I2/a
  expect type_in("-x,-y,z+1/2; x+1/2,-y+1/2,-z; -x,-y,-z") == :pnma    // Pbnm
  expect type_in("z,x,y; y+1/2,x+1/2,z+1/2") == :r3c                   // on rhombohedral axes
  expect type_in("-y,x-y,z; x+1/3,y+2/3,z+1/3") == :r3                 // reverse
  expect type_in("-y,x-y,z; y,x,-z; x+2/3,y+1/3,z") == :p312           // H321
  expect type_in("y,-x,-z; x,-y,-z; x+1/2,y+1/2,z") == :p_4m2          // C-42m
  expect type_in("-y+1/2,x+1/2,z; -x+1/2,-y+1/2,-z") == :p4_n          // origin choice 1
}

test "the input's axes are right-handed, whatever the hand of the cell" {
  expect type_in("-y,x,z+1/4", each("a,b,c", "b,a,c", "a,b,-c")) == :p41
  expect type_in("-y,x,z+9/4", each("a,b,3c", "-a,-b,-3c")) == :p43
}

type Axis = Int where 0 <= it < 3
type Times = Int where -9 <= it <= 9

// A change of coordinates. A flip is the only one that changes their hand.
type Move = shear(to: Axis, is_from_next: Bool, times: Times) | flip(Axis) | shift([i16; 3])
type Moves = List<Move> where it.size <= 8

// Returns the change, or with a sign of -1 its inverse.
fn Move.operation(self, sign: Int) -> Operation {
  var change = Operation { rotation: exact.identity, translation: exact.zero }
  match self {
    :shear(to, is_from_next, times) =>
      change.rotation[to][(to + if is_from_next { 1 } else { 2 }) % 3] = sign * times
    :flip(axis) => change.rotation[axis][axis] = -1
    :shift([x, y, z]) => change.translation = exact.scale(sign, [x, y, z])
  }

  change
}

// Shifts are counted in these parts of the generators' unit.
const fineness = 420

fn after_moves(generators: Generators, moves: [Move]) -> Generators {
  var edges = exact.scale_rows(fineness, generators.lattice.basis)
  var operations = generators.operations.map(
    operation => operation.shifted(exact.scale(fineness - 1, operation.translation))
  )

  for move in moves {
    edges = exact.product(edges, exact.transpose(move.operation(1).rotation))
    for edit operation in operations {
      operation = move.operation(1).after(operation).after(move.operation(-1))
    }
  }

  Generators { lattice: Lattice.with_basis(edges), operations }
}

fn expected_after(group_type: GroupType, moves: [Move]) -> GroupType {
  if moves.count(move => move is :flip(_)) % 2 == 1 { mirrored(group_type) } else { group_type }
}

fn changed_types(moves: [Move]) -> List<GroupType> {
  GroupType.all.filter(row => {
    moved = after_moves(notation.parse(row.generators).generators, moves)
    type_with(moved) != expected_after(row, moves)
  })
}

test "a mirror image has the same type, except in the eleven pairs" {
  expect changed_types([:flip(each(0, 1, 2))]) == []
}

test "every type is the same in oblique axes, at an odd origin" {
  expect changed_types([
    :shear(0, true, 3),
    :shear(1, true, -2),
    :shift([17, -101, 59]),
    :shear(2, true, 5),
    :shear(1, false, 1),
    :shear(0, false, -1),
  ]) == []
}

test "every type is the same in any axes and at any origin, or else mirrored" (moves: Moves) {
  set_time_limit(120s)
  expect changed_types(moves) == []
}

test "any group's type is the same in any axes and at any origin, or else mirrored" (
  drawn: Drawn,
  moves: Moves,
) {
  generators = notation.parse(drawn.text()).generators
  expect type_with(after_moves(generators, moves)) == expected_after(type_with(generators), moves)
}

test "a type doesn't depend on the generators" (row: GroupType, picks: List<u8>) {
  group = examples.closure_of(row.generators)
  extra = picks.map(pick => group.operations[Int(pick) % group.order()])
  expect type_with(Generators {
    lattice: group.lattice,
    operations: extra + group.operations.reversed(),
  }) == row
}

test "a type's order is that of its point group" {
  expect GroupType.all.filter(row => order_of(row) != examples.closure_of(row.generators).order())
    == []
}
