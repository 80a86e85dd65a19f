// Reads and writes generators as coordinate triplets, such as "-y,x-y,z+1/3".
part of notation

// The generators that the user listed, and the cell's edges. `denominator` is the least common
// denominator of their translations, which is the same for all the sets of generators of one group.
// `cell` has the edges as they were given, where the generators' lattice has them in normal form.
pub data Input { generators: Generators, cell: Matrix, denominator: Int }

pub data BadGenerator { line: Int, text: Text, mistake: Mistake }
pub data NoGenerators {}

// A generator as it was written, before the run's denominator is known.
data Triplet { rotation: Matrix, translation: FractionVector }

// One part of a triplet, such as "x-y+1/3".
data Coordinate { coefficients: Vector, constant: Fraction }

const coordinate_names = ["x", "y", "z"]

// Unicode's line breaks, other than LF. CR LF is first, so that it counts as one.
const other_line_breaks = ["\r\n", "\r", "\u{b}", "\u{c}", "\u{85}", "\u{2028}", "\u{2029}"]

// Reads generators that are separated by newlines or semicolons. A # starts a comment. The
// translations by the cell's edges are implied.
pub fn parse(text: Str, cell: Cell = unit_cell) -> Input {
  var triplets = List<Triplet>()
  for at, line in with_line_feeds(text).lines() {
    for part in line.cut('#').0.split(';') {
      if part.is_blank() { continue }
      triplet = parse_triplet(part.lower_ascii()) catch Mistake(mistake) {
        fail BadGenerator { line: at + 1, text: part.trim(), mistake }
      }

      triplets.push(triplet)
    }
  }

  if triplets.is_empty() { fail NoGenerators {} }

  own_denominator = fraction.common_denominator(triplets.map(triplet => triplet.translation))
  denominator = fraction.least_common_multiple(own_denominator, cell.denominator)
  edges = cell.edges_over(denominator)
  operations = triplets.map(triplet => Operation {
    rotation: triplet.rotation,
    translation: fraction.numerators_over(triplet.translation, denominator),
  })

  Input {
    generators: Generators { lattice: Lattice.with_basis(edges), operations },
    cell: edges,
    denominator,
  }
}

// `lines` only splits at LF. A comment would run on past any other break, and hide generators.
fn with_line_feeds(text: Str) -> Text {
  var plain = copy text
  for line_break in other_line_breaks { plain = plain.replace(line_break, "\n") }
  plain
}

fn parse_triplet(text: Str) -> Triplet {
  [first, second, third] = text.split(',').list() else fail Mistake.not_a_triplet
  (x, y, z) = (parse_coordinate(first), parse_coordinate(second), parse_coordinate(third))
  rotation = [x.coefficients, y.coefficients, z.coefficients]
  if exact.determinant(rotation) is not 1 | -1 { fail Mistake.changes_volume }
  Triplet { rotation, translation: [x.constant, y.constant, z.constant] }
}

fn parse_coordinate(text: Str) -> Coordinate {
  var coordinate = Coordinate { coefficients: exact.zero, constant: fraction.zero }
  parse_sum(text, :bad_term, (sign, edit input) => coordinate.add_term(sign, edit input))
  coordinate
}

// Reads a term such as "x", "2y" or "1/2", whose sign has been read already.
fn Coordinate.add_term(edit self, sign: Int, edit input: scan.Scanner) {
  number = parse_number(edit input)
  if input.eat(".") { fail Mistake.decimal }

  if parse_axis(edit input, coordinate_names) is some(axis) {
    @coefficients[axis] = exact.multiply_add(sign, number else 1, @coefficients[axis])
    return
  }

  numerator = number else fail Mistake.bad_term
  denominator = parse_denominator(edit input) else fail Mistake.bad_term
  @constant = @constant.plus(Fraction(sign * numerator, denominator))
}

// Writes an operation as a triplet, such as "-y,x,z+1/2".
pub fn operation_text(operation: Operation, denominator: Int) -> Text {
  var parts = List<Text>()
  for axis, row in operation.rotation {
    var sum = sum_text(row, 1, coordinate_names)
    append_term(edit sum, Fraction(operation.translation[axis], denominator), "")
    parts.push(sum)
  }

  parts.join(",")
}
