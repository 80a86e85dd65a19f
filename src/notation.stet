// Reads and writes the notation of the International Tables, such as "-y,x-y,z+1/3".
import scan
import ./cell { Cell, CenteredCell, unit_cell }
import ./centering
import ./closure { Generators }
import ./exact { Matrix, Vector }
import ./fraction { Fraction, FractionVector }
import ./lattice { Lattice }
import ./operation { Operation }

// The generators that the user listed, and the cell's edges. `denominator` is the least common
// denominator of their translations, which is the same for all the sets of generators of one group.
// `cell` has the edges as they were given, where the generators' lattice has them in normal form.
pub data Input { generators: Generators, cell: Matrix, denominator: Int }

pub table Mistake | message: Str {
  not_a_triplet   | "expected three coordinates, as in -y,x,z+1/2"
  bad_term        | "expected terms such as x, -2y or +1/2"
  decimal         | "a decimal may not be exact, so write a fraction such as 1/3"
  zero_divisor    | "a fraction's denominator is zero"
  changes_volume  | "not a symmetry operation, since its determinant isn't 1 or -1"
  not_a_basis     | "expected three vectors, as in 2a,a+b,c"
  bad_edge_term   | "expected terms that end in a, b or c, such as a, -2b or +1/2c"
  no_volume       | "the three vectors lie in one plane, so the cell has no volume"
  bad_centering   | "expected P, A, B, C, I, F or R before the colon"
}

pub data BadGenerator { line: Int, text: Text, mistake: Mistake }
pub data NoGenerators {}
pub data BadCell { mistake: Mistake }

// One part of a triplet, such as "x-y+1/3".
data Coordinate { coefficients: Vector, constant: Fraction }

// A generator as it was written, before the run's denominator is known.
data Triplet { rotation: Matrix, translation: FractionVector }

const digits = ascii_set("0123456789")
const coordinate_names = ["x", "y", "z"]
const axis_names = ["a", "b", "c"]

// Unicode's line breaks, other than LF. CR LF is first, so that it counts as one.
const other_line_breaks = ["\r\n", "\r", "\u{b}", "\u{c}", "\u{85}", "\u{2028}", "\u{2029}"]

// Reads generators that are separated by newlines or semicolons. A # starts a comment. The
// translations by the cell's edges are implied.
pub fn parse(text: Str, cell: Cell = unit_cell) -> Input {
  var triplets = List<Triplet>()
  for at, line in with_line_feeds(text).lines() {
    for part in line.cut('#').0.split(';') {
      if part.is_blank() { continue }
      triplet = parse_triplet(part.lower_ascii()) catch Mistake(mistake) {
        fail BadGenerator { line: at + 1, text: part.trim(), mistake }
      }

      triplets.push(triplet)
    }
  }

  if triplets.is_empty() { fail NoGenerators {} }

  own_denominator = fraction.common_denominator(triplets.map(triplet => triplet.translation))
  denominator = fraction.least_common_multiple(own_denominator, cell.denominator)
  edges = cell.edges_over(denominator)
  operations = triplets.map(triplet => Operation {
    rotation: triplet.rotation,
    translation: fraction.numerators_over(triplet.translation, denominator),
  })

  Input {
    generators: Generators { lattice: Lattice.with_basis(edges), operations },
    cell: edges,
    denominator,
  }
}

// `lines` only splits at LF. A comment would run on past any other break, and hide generators.
fn with_line_feeds(text: Str) -> Text {
  var plain = copy text
  for line_break in other_line_breaks { plain = plain.replace(line_break, "\n") }
  plain
}

fn parse_triplet(text: Str) -> Triplet {
  [first, second, third] = text.split(',').list() else fail Mistake.not_a_triplet
  (x, y, z) = (parse_coordinate(first), parse_coordinate(second), parse_coordinate(third))
  rotation = [x.coefficients, y.coefficients, z.coefficients]
  if exact.determinant(rotation) is not 1 | -1 { fail Mistake.changes_volume }
  Triplet { rotation, translation: [x.constant, y.constant, z.constant] }
}

fn parse_coordinate(text: Str) -> Coordinate {
  var coordinate = Coordinate { coefficients: exact.zero, constant: fraction.zero }
  parse_sum(text, :bad_term, (sign, edit input) => coordinate.add_term(sign, edit input))
  coordinate
}

// Reads a term such as "x", "2y" or "1/2", whose sign has been read already.
fn Coordinate.add_term(edit self, sign: Int, edit input: scan.Scanner) {
  number = parse_number(edit input)
  if input.eat(".") { fail Mistake.decimal }

  if parse_axis(edit input, coordinate_names) is some(axis) {
    @coefficients[axis] = exact.multiply_add(sign, number else 1, @coefficients[axis])
    return
  }

  numerator = number else fail Mistake.bad_term
  denominator = parse_denominator(edit input) else fail Mistake.bad_term
  @constant = @constant.plus(Fraction(sign * numerator, denominator))
}

// Reads three vectors as `basis_text` writes them, such as "a,1/2a+3/2b,c".
pub fn parse_cell(text: Str) -> Cell {
  edges = parse_edges(text.lower_ascii()) catch Mistake(mistake) { fail BadCell { mistake } }
  cell = Cell.of(edges) else fail BadCell { mistake: :no_volume }
  cell
}

// Reads a cell that may have a centering's letter and a colon first, as in "I:a-b,a+b,2c".
pub fn parse_centered_cell(text: Str) -> CenteredCell {
  (letter, some(vectors)) = text.cut(':')
    else return CenteredCell { centering: :primitive, cell: parse_cell(text) }

  named = centering.centering_named(letter.trim().lower_ascii())
    else fail BadCell { mistake: :bad_centering }
  CenteredCell { centering: named, cell: parse_cell(vectors) }
}

fn parse_edges(text: Str) -> [FractionVector; 3] {
  [a, b, c] = text.split(',').list() else fail Mistake.not_a_basis
  [parse_edge(a), parse_edge(b), parse_edge(c)]
}

// Reads one vector of a cell, such as "1/2a+3/2b".
fn parse_edge(text: Str) -> FractionVector {
  if text.is_blank() { fail Mistake.not_a_basis }

  var edge = [fraction.zero; 3]
  parse_sum(text, :bad_edge_term, (sign, edit input) => add_edge_term(edit edge, sign, edit input))
  edge
}

// Reads a term such as "a", "2b" or "1/2c", whose sign has been read already.
fn add_edge_term(edit edge: FractionVector, sign: Int, edit input: scan.Scanner) {
  var factor = Fraction(sign, 1)
  if parse_number(edit input) is some(numerator) {
    denominator = parse_denominator(edit input) else fail Mistake.bad_edge_term
    factor = Fraction(sign * numerator, denominator)
  }

  if input.eat(".") { fail Mistake.decimal }

  axis = parse_axis(edit input, axis_names) else fail Mistake.bad_edge_term
  edge[axis] = edge[axis].plus(factor)
}

// Reads terms that have signs between them. `parse_term` gets each one's sign, and reads the rest
// of it. Anything but a sign after a term is refused as `bad_term`.
fn parse_sum<E>(text: Str, bad_term: Mistake, parse_term: fn(Int, edit scan.Scanner) fails E) {
  var input = scan.new(text)
  var sign = parse_sign(edit input) else 1
  loop {
    parse_term(sign, edit input)
    if input.skip_to_token() is none { return }
    sign = parse_sign(edit input) else fail bad_term
  }
}

// Reads one of the three names, and returns its position.
fn parse_axis(edit input: scan.Scanner, names: [Str; 3]) -> Int? {
  for axis, name in names {
    if input.eat_token(name) { return axis }
  }

  none
}

// Reads what follows a numerator. Returns 1 if there's no slash, and none if no number follows it.
fn parse_denominator(edit input: scan.Scanner) -> Int? {
  if not input.eat_token("/") { return 1 }
  denominator = try parse_number(edit input)
  if denominator == 0 { fail Mistake.zero_divisor }
  denominator
}

fn parse_sign(edit input: scan.Scanner) -> Int? {
  if input.eat_token("+") { 1 } else if input.eat_token("-") { -1 } else { none }
}

fn parse_number(edit input: scan.Scanner) -> Int? {
  word = input.eat_word(digits)
  if word.is_empty() { return none }
  number = word.to_int() else fail exact.Overflow {}
  number
}

// Writes an operation as a triplet, such as "-y,x,z+1/2".
pub fn operation_text(operation: Operation, denominator: Int) -> Text {
  var parts = List<Text>()
  for axis, row in operation.rotation {
    var sum = sum_text(row, 1, coordinate_names)
    append_term(edit sum, Fraction(operation.translation[axis], denominator), "")
    parts.push(sum)
  }

  parts.join(",")
}

// Writes three basis vectors, one for each row, such as "2a,a+b,c".
pub fn basis_text(basis: Matrix, denominator: Int = 1) -> Text {
  basis.map(vector => sum_text(vector, denominator, axis_names)).join(",")
}

fn sum_text(numerators: Vector, denominator: Int, names: [Str]) -> Text {
  var sum = ""
  for axis, name in names {
    append_term(edit sum, Fraction(numerators[axis], denominator), name)
  }

  sum
}

fn append_term(edit sum: Text, factor: Fraction, name: Str) {
  if factor.numerator == 0 { return }
  if factor.numerator < 0 { sum.add("-") } else if not sum.is_empty() { sum.add("+") }

  size = factor.numerator.abs()
  if factor.denominator > 1 {
    sum.add("{size}/{factor.denominator}")
  } else if size > 1 or name.is_empty() {
    sum.add("{size}")
  }

  sum.add(name)
}
