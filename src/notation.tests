fn rewritten(text: Str) -> Text {
  input = parse(text)
  input.generators.operations
    .map(operation => operation_text(operation, input.denominator))
    .join("; ")
}

expect rewritten("-y,x-y,z+1/3") == "-y,x-y,z+1/3"
expect rewritten(" 1/2 + X, -2x+Y , +z-2/8 ") == "x+1/2,-2x+y,z-1/4"
expect rewritten("# P2/m\r\n-x,y,-z;; -x,-y,-z # a center\n\n") == "-x,y,-z; -x,-y,-z"
expect rewritten("x+1/2+1/3,y+1,2z-z") == "x+5/6,y+1,z"
expect parse("x+2/4,y,z; x,y+1/3,z").denominator == 6
expect basis_text([[2, 0, 0], [1, 1, 0], [-2, 0, 4]], 2) == "a,1/2a+1/2b,-a+2c"

expect parse("# nothing\n") fails NoGenerators {}
expect parse("x,y,z\n x,y ") fails BadGenerator { line: 2, text: "x,y", mistake: :not_a_triplet }
expect parse("x,y,z+0.333") fails BadGenerator { mistake: :decimal, .. }
expect parse("x,y,z+1/0") fails BadGenerator { mistake: :zero_divisor, .. }
expect parse(each("x,x,z", "2x,y,z")) fails BadGenerator { mistake: :changes_volume, .. }
expect parse("x,y,z+1/99999999999999999999") fails exact.Overflow {}

test "a coordinate that isn't a sum of terms is refused" {
  coordinate = each("", "z+", "--z", "z z", "w", "1/2z", "z/2", "z+1/", "z+1 2", "é")
  expect parse("x,y,{coordinate}") fails BadGenerator { mistake: :bad_term, .. }
}

test "what's written reads back the same" (shear: [i8; 3], shift: [i8; 3], denominator: u8) {
  operation = Operation {
    rotation: [[1, shear[0], shear[1]], [0, -1, shear[2]], [0, 0, 1]],
    translation: [shift[0], shift[1], shift[2]],
  }

  input = parse(operation_text(operation, Int(denominator) + 1))
  [read] = input.generators.operations else panic("expected one operation")
  expect read.rotation == operation.rotation
  expect exact.scale(Int(denominator) + 1, read.translation)
    == exact.scale(input.denominator, operation.translation)
}

fn rewritten_cell(text: Str) -> Text {
  cell = parse_cell(text)
  basis_text(cell.edges, cell.denominator)
}

expect parse_cell("a,b,c") == unit_cell
expect rewritten_cell(" -B + A , +2/4 c,1 / 2a+1/3a+0b") == "a-b,1/2c,5/6a"
expect parse("x,y,z+1/4", parse_cell("a,1/6b,c")).denominator == 12

expect parse_cell(each("", "a", "a,b", "a,b,", "a, ,c", "a,b,c,a", "a;b;c")) fails BadCell {
  mistake: :not_a_basis,
}

expect parse_cell("a,b," + each("0.5c", ".5c", "2.c", "1/2.5c")) fails BadCell { mistake: :decimal }
expect parse_cell("a,b," + each("1/0c", "c+0/0a")) fails BadCell { mistake: :zero_divisor }

expect parse_cell(each("a,b,a+b", "a,b,c-c", "a,b,0c", "1/2a+b,a+2b,c")) fails BadCell {
  mistake: :no_volume,
}

test "a vector that isn't a sum of multiples of a, b and c is refused" {
  edge =
    each("c+1/2", "1+c", "0", "z", "c+", "-", "--c", "c c", "bc", "c2", "c/2", "/2c", "1/c", "é")
  expect parse_cell("a,b,{edge}") fails BadCell { mistake: :bad_edge_term }
}

test "a cell that's written reads back the same" (entries: [i8; 9], denominator: u8) {
  [a, b, c, d, e, f, g, h, i] = entries
  edges: Matrix = [[a, b, c], [d, e, f], [g, h, i]]
  text = basis_text(edges, Int(denominator) + 1)
  if exact.determinant(edges) == 0 {
    expect parse_cell(text) fails BadCell { .. }
    return
  }

  cell = parse_cell(text)
  expect exact.scale_rows(Int(denominator) + 1, cell.edges)
    == exact.scale_rows(cell.denominator, edges)
}

test "a damaged cell is refused or read, with no panic" (position: u16, new_byte: u8?) {
  var text = copy "-A + 2b,1/2a+3/2b-0c, 10c".bytes
  at = Int(position) % text.size
  if new_byte is some(byte) { text[at] = byte } else { text.truncate(at) }
  _ = parse("x,y,z", parse_cell(text.utf8_lossy()) catch BadCell(_) { return })
}

// These are all of the line breaks that Unicode has.
table Break           | characters: Str {
  line_feed           | "\n"
  windows             | "\r\n"
  carriage_return     | "\r"
  vertical_tab        | "\u{b}"
  form_feed           | "\u{c}"
  next_line           | "\u{85}"
  line_separator      | "\u{2028}"
  paragraph_separator | "\u{2029}"
}

table Remark | written: Str {
  absent     | ""
  empty      | "#"
  words      | "# Å, “glide”… # twice"
  triplets   | "# -x,y,z; x,-y,z"
}

// A line of a file, which has a generator for each shift.
data Line { shifts: List<u8>, remark: Remark, end: Break }

fn Line.triplets(self) -> List<Text> { @shifts.map(shift => "x,y,z+{Int(shift) + 1}") }

fn file_of(lines: [Line]) -> Text {
  lines
    .map(line => "{line.triplets().join(";")} {line.remark.written}{line.end.characters}")
    .join("")
}

test "just the generators outside comments are read, however the lines end" (
  lines: List<Line>,
  has_byte_order_mark: Bool,
) {
  mark = if has_byte_order_mark { "\u{feff}" } else { "" }
  listed = lines.flat_map(line => line.triplets()) + ["-x,-y,-z"]
  expect rewritten("{mark}{file_of(lines)}-x,-y,-z") == listed.join("; ")
}

test "a mistake is reported on its own line, however the lines end" (lines: List<Line>) {
  expect parse("{file_of(lines)}x,y") fails BadGenerator {
    line: lines.size + 1,
    text: "x,y",
    mistake: :not_a_triplet,
  }
}

expect parse_centered_cell(each("H", "", "II", "2", "a,b") + ":a,b,c") fails BadCell {
  mistake: :bad_centering,
}

expect parse_centered_cell("I:") fails BadCell { mistake: :not_a_basis }
expect parse_centered_cell(each("I:I:a,b,c", "Ia,b,c")) fails BadCell { mistake: :bad_edge_term }
expect parse_centered_cell("F:a,b,a+b") fails BadCell { mistake: :no_volume }
