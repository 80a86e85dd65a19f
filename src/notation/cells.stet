// Reads and writes cells as three vectors, such as "a,1/2a+3/2b,c".
part of notation

pub data BadCell { mistake: Mistake }

const axis_names = ["a", "b", "c"]

// Reads three vectors as `basis_text` writes them, such as "a,1/2a+3/2b,c".
pub fn parse_cell(text: Str) -> Cell {
  edges = parse_edges(text.lower_ascii()) catch Mistake(mistake) { fail BadCell { mistake } }
  cell = Cell.of(edges) else fail BadCell { mistake: :no_volume }
  cell
}

// Reads a cell that may have a centering's letter and a colon first, as in "I:a-b,a+b,2c".
pub fn parse_centered_cell(text: Str) -> CenteredCell {
  (letter, some(vectors)) = text.cut(':')
    else return CenteredCell { centering: :primitive, cell: parse_cell(text) }

  named = centering.centering_named(letter.trim().lower_ascii())
    else fail BadCell { mistake: :bad_centering }
  CenteredCell { centering: named, cell: parse_cell(vectors) }
}

fn parse_edges(text: Str) -> [FractionVector; 3] {
  [a, b, c] = text.split(',').list() else fail Mistake.not_a_basis
  [parse_edge(a), parse_edge(b), parse_edge(c)]
}

// Reads one vector of a cell, such as "1/2a+3/2b".
fn parse_edge(text: Str) -> FractionVector {
  if text.is_blank() { fail Mistake.not_a_basis }

  var edge = [fraction.zero; 3]
  parse_sum(text, :bad_edge_term, (sign, edit input) => add_edge_term(edit edge, sign, edit input))
  edge
}

// Reads a term such as "a", "2b" or "1/2c", whose sign has been read already.
fn add_edge_term(edit edge: FractionVector, sign: Int, edit input: scan.Scanner) {
  var factor = Fraction(sign, 1)
  if parse_number(edit input) is some(numerator) {
    denominator = parse_denominator(edit input) else fail Mistake.bad_edge_term
    factor = Fraction(sign * numerator, denominator)
  }

  if input.eat(".") { fail Mistake.decimal }

  axis = parse_axis(edit input, axis_names) else fail Mistake.bad_edge_term
  edge[axis] = edge[axis].plus(factor)
}

// Writes three basis vectors, one for each row, such as "2a,a+b,c".
pub fn basis_text(basis: Matrix, denominator: Int = 1) -> Text {
  basis.map(vector => sum_text(vector, denominator, axis_names)).join(",")
}
