// Reads and writes the notation of the International Tables. Generators and cells each have a part.
// Both are written as three sums of terms, and this file has what those sums share.
part notation/generators, notation/cells

import scan
import ./cell { Cell, CenteredCell, unit_cell }
import ./centering
import ./closure { Generators }
import ./exact { Matrix, Vector }
import ./fraction { Fraction, FractionVector }
import ./lattice { Lattice }
import ./operation { Operation }

pub table Mistake | message: Str {
  not_a_triplet   | "expected three coordinates, as in -y,x,z+1/2"
  bad_term        | "expected terms such as x, -2y or +1/2"
  decimal         | "a decimal may not be exact, so write a fraction such as 1/3"
  zero_divisor    | "a fraction's denominator is zero"
  changes_volume  | "not a symmetry operation, since its determinant isn't 1 or -1"
  not_a_basis     | "expected three vectors, as in 2a,a+b,c"
  bad_edge_term   | "expected terms that end in a, b or c, such as a, -2b or +1/2c"
  no_volume       | "the three vectors lie in one plane, so the cell has no volume"
  bad_centering   | "expected P, A, B, C, I, F or R before the colon"
}

const digits = ascii_set("0123456789")

// Reads terms that have signs between them. `parse_term` gets each one's sign, and reads the rest
// of it. Anything but a sign after a term is refused as `bad_term`.
fn parse_sum<E>(text: Str, bad_term: Mistake, parse_term: fn(Int, edit scan.Scanner) fails E) {
  var input = scan.new(text)
  var sign = parse_sign(edit input) else 1
  loop {
    parse_term(sign, edit input)
    if input.skip_to_token() is none { return }
    sign = parse_sign(edit input) else fail bad_term
  }
}

// Reads one of the three names, and returns its position.
fn parse_axis(edit input: scan.Scanner, names: [Str; 3]) -> Int? {
  for axis, name in names {
    if input.eat_token(name) { return axis }
  }

  none
}

// Reads what follows a numerator. Returns 1 if there's no slash, and none if no number follows it.
fn parse_denominator(edit input: scan.Scanner) -> Int? {
  if not input.eat_token("/") { return 1 }
  denominator = try parse_number(edit input)
  if denominator == 0 { fail Mistake.zero_divisor }
  denominator
}

fn parse_sign(edit input: scan.Scanner) -> Int? {
  if input.eat_token("+") { 1 } else if input.eat_token("-") { -1 } else { none }
}

fn parse_number(edit input: scan.Scanner) -> Int? {
  word = input.eat_word(digits)
  if word.is_empty() { return none }
  number = word.to_int() else fail exact.Overflow {}
  number
}

fn sum_text(numerators: Vector, denominator: Int, names: [Str]) -> Text {
  var sum = ""
  for axis, name in names {
    append_term(edit sum, Fraction(numerators[axis], denominator), name)
  }

  sum
}

fn append_term(edit sum: Text, factor: Fraction, name: Str) {
  if factor.numerator == 0 { return }
  if factor.numerator < 0 { sum.add("-") } else if not sum.is_empty() { sum.add("+") }

  size = factor.numerator.abs()
  if factor.denominator > 1 {
    sum.add("{size}/{factor.denominator}")
  } else if size > 1 or name.is_empty() {
    sum.add("{size}")
  }

  sum.add(name)
}
