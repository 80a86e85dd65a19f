// Reads each symbol as the International Tables define it, and looks for what it names among the
// operations of the row's group. Lengths here are in twelfths of the conventional cell's edges.

import ./exact { Matrix, Vector }
import ./examples { closure_of }
import ./notation
import ./operation { Operation }
import ./permutations
import ./point_group

test "the types are numbered from 1 to 230" {
  expect GroupType.all.map(group_type => group_type.number) == List.filled_by(230, at => at + 1)
}

expect GroupType.p21_c.title() == "P2_1/c (14)"

expect GroupType.all.map(group_type => copy group_type.symbol).filter(symbol => symbol.has('e'))
  == ["Aem2", "Aea2", "Cmce", "Cmme", "Ccce"]

// Each class, with the number of its last type.
const class_ends: List<(Text, Int)> = [
  ("1", 1),
  ("-1", 2),
  ("2", 5),
  ("m", 9),
  ("2/m", 15),
  ("222", 24),
  ("mm2", 46),
  ("mmm", 74),
  ("4", 80),
  ("-4", 82),
  ("4/m", 88),
  ("422", 98),
  ("4mm", 110),
  ("-42m", 122),
  ("4/mmm", 142),
  ("3", 146),
  ("-3", 148),
  ("32", 155),
  ("3m", 161),
  ("-3m", 167),
  ("6", 173),
  ("-6", 174),
  ("6/m", 176),
  ("622", 182),
  ("6mm", 186),
  ("-6m2", 190),
  ("6/mmm", 194),
  ("23", 199),
  ("m-3", 206),
  ("432", 214),
  ("-43m", 220),
  ("m-3m", 230),
]

test "each row's group is in the class that its number belongs to" {
  for row in GroupType.all {
    (class, _) = class_ends.first_where(((_, last)) => row.number <= last) else panic("230 is last")
    expect point_group.crystal_class(closure_of(row.generators).rotations()) == class
  }
}

// Returns the group's operations whose translations are inside one cell.
fn operations_in_cell(row: GroupType) -> List<Operation> {
  input = notation.parse(row.generators)
  generators = input.generators.operations.map(operation => Operation {
    ..operation,
    translation: exact.scale(12 / input.denominator, operation.translation),
  })

  permutations.FiniteGroup.of(generators, 12).elements
}

table centering_of(letter: u8) -> List<Vector> {
  'A'  => [[0, 6, 6]]
  'C'  => [[6, 6, 0]]
  'I'  => [[6, 6, 6]]
  'F'  => [[0, 6, 6], [6, 0, 6], [6, 6, 0]]
  'R'  => [[4, 8, 8], [8, 4, 4]]
  else => []
}

// The direction that each place in a symbol stands for.
table directions_of(number: Int) -> List<Vector> {
  3..=15    => [[0, 1, 0]]
  16..=74   => [[1, 0, 0], [0, 1, 0], [0, 0, 1]]
  195..=230 => [[0, 0, 1], [1, 1, 1], [1, -1, 0]]
  else      => [[0, 0, 1], [1, 0, 0], [1, -1, 0]]
}

// Returns the order of an operation's rotation, and how far it screws or glides.
fn order_and_travel(operation: Operation) -> (Int, Vector) {
  var power = operation, order = 1
  while power.rotation != exact.identity {
    power = power.after(operation)
    order += 1
  }

  [x, y, z] = power.translation
  (order, [x / order, y / order, z / order])
}

// Returns how far each operation travels that turns counterclockwise about the direction, by one
// turn over `fold`. With a sign of -1, they're the rotoinversions, of which a mirror is twofold.
fn travels(operations: [Operation], direction: Vector, sign: Int, fold: Int) -> List<Vector> {
  var found = List<Vector>()
  for operation in operations {
    turn = exact.scale_rows(sign, operation.rotation)
    across: Vector = [1, 2, 4]
    if exact.determinant(turn) != 1
        or exact.apply(turn, direction) != direction
        or order_and_travel(Operation { rotation: turn, translation: exact.zero }).0 != fold
        or exact.determinant([across, exact.apply(turn, across), direction]) < 0 {
      continue
    }

    for shift in [exact.zero, [12, 0, 0], [0, 12, 0], [-12, 0, 0], [0, -12, 0], [0, 0, -12]] {
      found.push(permutations.wrapped(order_and_travel(operation.shifted(shift)).1, one_cell))
    }
  }

  found
}

const one_cell: Matrix = [[12, 0, 0], [0, 12, 0], [0, 0, 12]]

// Returns whether the glides of the planes across a direction include what the letter stands for.
fn has_plane(glides: [Vector], direction: Vector, letter: u8) -> Bool {
  // A diagonal glide goes along every axis, unless one of them is the plane's normal.
  axes = if direction.has(-1) { 3 } else { 2 }
  match letter {
    'm' => glides.has(exact.zero)
    'a' => glides.has([6, 0, 0])
    'b' => glides.has([0, 6, 0])
    'c' => glides.has([0, 0, 6])
    'e' => "abc".bytes.count(each => has_plane(glides, direction, each)) == 2
    'n' => glides.any(glide => glide.count(part => part == 6) == axes)
    'd' => glides.any(glide => glide.count(part => part % 6 == 3) == axes)
    else => false
  }
}

fn eat_byte(edit symbol: Deque<u8>, byte: u8) -> Bool {
  symbol.first() == byte and symbol.pop_front() is not none
}

fn next_byte(edit symbol: Deque<u8>) -> u8 { symbol.pop_front() else panic("the symbol goes on") }

// Reads one place of a symbol, such as 4_2/m, -3 or c, and returns whether the group has that.
fn has_place(edit symbol: Deque<u8>, operations: [Operation], direction: Vector) -> Bool {
  if symbol[0].is_letter() {
    return has_plane(travels(operations, direction, -1, 2), direction, next_byte(edit symbol))
  }

  sign = if eat_byte(edit symbol, '-') { -1 } else { 1 }
  fold = Int(next_byte(edit symbol) - '0')
  screw = if eat_byte(edit symbol, '_') { Int(next_byte(edit symbol) - '0') } else { 0 }
  travel = permutations.wrapped(exact.scale(12 * screw / fold, direction), one_cell)
  has_axis = travels(operations, direction, sign, fold).has(travel)
  if eat_byte(edit symbol, '/') {
    return has_place(edit symbol, operations, direction) and has_axis
  }

  has_axis
}

// Returns whether the row's group has the centering, the axes and the planes that the symbol names.
fn fits(row: GroupType, symbol: Str) -> Bool {
  operations = operations_in_cell(row)
  var rest = Deque<u8>()
  for byte in symbol.bytes { rest.push_back(byte) }

  translations = operations
    .filter(operation => operation.rotation == exact.identity)
    .map(operation => operation.translation)
  if translations.sorted()[1..] != centering_of(next_byte(edit rest)) { return false }

  for direction in directions_of(row.number) {
    if not rest.is_empty() and not has_place(edit rest, operations, direction) { return false }
  }

  rest.is_empty()
}

test "each row's group has what its symbol names" {
  expect GroupType.all.filter(row => not fits(row, row.symbol)) == []
}

test "another setting's symbol doesn't fit, and nor does a mirror image's" {
  expect not fits(:pnma, "Pbnm")
  expect not fits(:p41212, "P4_32_12")
  expect not fits(:p3121, "P3_112")
  expect not fits(:p4132, "P4_332")
}

// Both of each pair have twofold axes and screws, so their symbols are a convention.
test "it's in I222 and I23 that the twofold axes meet" {
  expect GroupType.i222.generators == "-x,-y,z; x,-y,-z; x+1/2,y+1/2,z+1/2"
  expect GroupType.i23.generators == "-x,-y,z; z,x,y; x+1/2,y+1/2,z+1/2"
}

test "each type is found by its number, and by its symbol however that's spaced" {
  for row in GroupType.all {
    expect GroupType.named("{row.number}") == row
    expect GroupType.named(row.symbol) == row
    expect GroupType.named(row.symbol.replace("_", "").upper_ascii()) == row
    expect GroupType.named(" {row.symbol.replace("_", " _ ").lower_ascii()} ") == row
  }
}

// Returns the symbol with each choice of its underscores left out.
fn spellings(symbol: Str) -> List<Text> {
  (start, some(rest)) = symbol.cut('_') else return [symbol]
  spellings(rest).flat_map(end => ["{start}{end}", "{start}_{end}"])
}

test "a name with one more underscore, anywhere, is the same type's or is refused" {
  row = each(GroupType.all)
  accepted = spellings(row.symbol) + ["{row.number}"]
  for name in accepted {
    expect GroupType.named(name) == row
    for at in 0..=name.size {
      longer = "{name[..at]}_{name[at..]}"
      expect GroupType.named(longer) == if accepted.has(longer) { some(row) } else { none }
    }
  }
}

expect GroupType.named(each("P 21/c", "p2_1/C", " 1 4", "014")) == :p21_c

expect GroupType.named(
  each(
    "",
    "_",
    "0",
    "231",
    "-1",
    "+14",
    "14.0",
    "99999999999999999999",
    "Pbnm",
    "P21/n",
    "Cmca",
    "Pm3m",
    "P121/c1",
    "Pnma (62)",
  )
) is none
