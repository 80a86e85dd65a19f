import random
import ./closure { Closure }
import ./examples { Drawn, Example }
import ./notation
import ./operation { Operation }

fn is_quiet(text: Str, cell: Str = "a,b,c") -> Bool {
  input = notation.parse(text, notation.parse_cell(cell))
  is_standard(Closure.of(input.generators).lattice, input.cell)
}

expect is_quiet(each(Example.all).generators)

test "each standard centering is accepted" {
  expect is_quiet(
    each(
      "x,y+1/2,z+1/2",
      "x+1/2,y,z+1/2",
      "x+1/2,y+1/2,z",
      "x+1/2,y+1/2,z+1/2",
      "x,y+1/2,z+1/2; x+1/2,y,z+1/2",
      "x+2/3,y+1/3,z+1/3",
      "x+1/3,y+2/3,z+1/3",
    )
  )
}

test "a part of an edge, the H cell and two centerings at once aren't standard" {
  expect not is_quiet(
    each(
      "-y,x,z+1/3",
      "x+1/2,y,z",
      "x,y,z+1/7",
      "x+2/3,y+1/3,z",
      "x+1/3,y+1/3,z+1/3",
      "x+1/3,y+1/3,z+2/3",
      "x+1/2,y+1/2,z; x+1/2,y+1/2,z+1/2",
      "x+1/2,y+1/2,z; x+2/3,y+1/3,z+1/3",
      "x+2/3,y+1/3,z+1/3; x+1/3,y+2/3,z+1/3",
    )
  )
}

test "the fractions are of the cell's vectors as they're given" {
  expect not is_quiet("x,y,z+1/2", "a,b,c")
  expect is_quiet("x,y,z+1/2", "a,b,c-a")
  expect is_quiet("x+2/3,y+1/3,z+1/3", "b,a,c")
  expect not is_quiet("x+2/3,y+1/3,z+1/3", "c,b,a")
}

test "a volume beyond 64 bits is no trouble" {
  cell = "4000000000000000000a,4000000000000000000b,4000000000000000000c"
  expect is_quiet("x+2000000000000000000,y+2000000000000000000,z", cell)
  expect not is_quiet("x+1,y,z; z,x,y", cell)
}

// The model counts in twelfths, so that it has quarters too.
type Twelfths = Int where 0 <= it < 12
type Entry = Int where -4 <= it <= 4

const standard_twelfths: List<List<Vector>> = [
  [[0, 0, 0]],
  [[0, 0, 0], [0, 6, 6]],
  [[0, 0, 0], [6, 0, 6]],
  [[0, 0, 0], [6, 6, 0]],
  [[0, 0, 0], [6, 6, 6]],
  [[0, 0, 0], [0, 6, 6], [6, 0, 6], [6, 6, 0]],
  [[0, 0, 0], [4, 8, 8], [8, 4, 4]],
  [[0, 0, 0], [4, 8, 4], [8, 4, 8]],
]

fn twelfths_at(place: Int) -> Vector { [place / 144, place / 12 % 12, place % 12] }

// Adds translations at these twelfths of a cell, and then tries every twelfth to see what's inside.
fn expect_same_as_trying(cell: Matrix, added: [Vector]) {
  edges = exact.scale_rows(12, cell)
  axes = exact.transpose(cell)
  var lattice = Lattice.with_basis(edges)
  for twelfths in added { lattice = lattice.including(exact.apply(axes, twelfths)) }
  inside = List.filled_by(12 * 12 * 12, twelfths_at)
    .filter(twelfths => lattice.has(exact.apply(axes, twelfths)))
  expect is_standard(lattice, edges) == standard_twelfths.has(inside)
}

const oblique: Matrix = [[1, -2, 3], [2, 1, 0], [1, 4, -5]]

test "any one translation in sixths is judged as trying every point would" {
  expect_same_as_trying(oblique, [[2 * each(0..6), 2 * each(0..6), 2 * each(0..6)]])
}

test "any two translations in halves are judged as trying every point would" {
  halves: List<Vector> = List.filled_by(8, at => [at / 4 * 6, at / 2 % 2 * 6, at % 2 * 6])
  expect_same_as_trying(oblique, [halves[each(0..8)], halves[each(0..8)]])
}

test "any centering of any cell, with or without a slip, is judged as trying every point would" (
  entries: [Entry; 9],
  choice: u8,
  slip: [Twelfths; 3]?,
) {
  [a, b, c, d, e, f, g, h, i] = entries
  cell: Matrix = [[a, b, c], [d, e, f], [g, h, i]]
  if exact.determinant(cell) == 0 { return }

  var added = copy standard_twelfths[Int(choice) % standard_twelfths.size]
  if slip is some([x, y, z]) { added.push([x, y, z]) }
  expect_same_as_trying(cell, added)
}

test "the verdict doesn't depend on how the generators are listed or chosen" (
  drawn: Drawn,
  seed: u8,
  is_doubled: Bool,
) {
  cell = if is_doubled { "2a,2b,c" } else { "a,b,c" }
  var triplets = drawn.triplets() + drawn.triplets(), rng = random.new(seed)
  rng.shuffle(edit triplets)
  expect is_quiet(triplets.join("\n"), cell) == is_quiet(drawn.text(), cell)

  input = notation.parse(drawn.text(), notation.parse_cell(cell))
  key = Closure.of(input.generators).key()
  operations = key.operations
    + key.lattice.basis.map(translation => Operation { rotation: exact.identity, translation })
  listed = operations.map(operation => notation.operation_text(operation, input.denominator))
  expect is_quiet(listed.join(";"), cell) == is_quiet(drawn.text(), cell)
}
