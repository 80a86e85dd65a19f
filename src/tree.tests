import ./examples { Example }

// Returns how many lines are drawn, or none if the input is refused.
fn line_count(text: Str) -> Int? {
  var cache = Cache.new(1 << 16), count = 0
  draw(notation.parse(text), :depth(1), edit cache, _ => count += 1) catch failure {
    if failure is chain.Rejection(rejection) { panic("a step was rejected: {rejection.message}") }
    return none
  }

  count
}

test "damaged input is refused or drawn, with no panic" (position: u16, new_byte: u8?) {
  var input = copy "-y,x-y,z+1/3 # screw\n-x+2y-2y,-y,z; x+1/2,y,z".bytes
  at = Int(position) % input.size
  if new_byte is some(byte) { input[at] = byte } else { input.truncate(at) }
  _ = line_count(input.utf8_lossy())
}

test "P2 has as many subgroups in any setting, unless the numbers overflow" (
  shear: u64,
  numerator: u64,
  denominator: u64,
) {
  if line_count("-x+{i128(shear) * 2}z+{numerator}/{i128(denominator) + 1},-y,z") is some(count) {
    expect count == line_count("-x,-y,z")
  }
}

expect line_count("-x+2000z+1/999983,-y,z") == line_count("-x,-y,z")

// A subgroup's line, split where its branch is drawn.
data Line { margin: Text, branch: Text, columns: Text }

fn lines_of(text: Str, limits: Limits) -> List<Line> {
  var cache = Cache.new(1 << 16), lines = List<Line>()
  draw(notation.parse(text), limits, edit cache, line => {
    for branch in ["├─ ", "└─ "] {
      if line.cut_text(branch) is (margin, some(columns)) {
        lines.push(Line { margin, branch, columns })
      }
    }
  })

  lines
}

fn Line.depth(self) -> Int { @margin.char_count() / 3 + 1 }

// Returns the word after a column's name.
fn Line.column(self, name: Str) -> Str {
  words = @columns.words().list()
  words[(words.find(name) else panic("a line has every column")) + 1]
}

fn Line.number(self, name: Str) -> Int { @column(name).to_int() else panic("it's a number") }

// Returns whether the next line that's no deeper than `depth` is at that depth.
fn continues_at(depth: Int, later: [Line]) -> Bool {
  later.first_where(line => line.depth() <= depth) is some(next) and next.depth() == depth
}

test "a vertical line is drawn just where it leads to a later branch" {
  lines = lines_of(each(Example.p41, Example.p23, Example.r_3c).generators, :depth(3))
  expect lines.any(line => line.margin == "      ")
  for at, line in lines {
    later = lines[at + 1..]
    margin = List.filled_by(line.depth() - 1, level => if continues_at(level + 1, later) {
      "│  "
    } else {
      "   "
    })

    expect line.margin == margin.join("")
    expect line.branch == if continues_at(line.depth(), later) { "├─ " } else { "└─ " }
  }
}

test "each line's index, total, class and basis agree with the line that it hangs from" {
  lines = lines_of(each(Example.p41, Example.p23, Example.r_3c).generators, :depth(3))
  for at, line in lines {
    parent = lines[..at].last_where(earlier => earlier.depth() < line.depth()) else {
      expect line.number("total") == line.number("index")
      continue
    }

    expect line.number("total") == parent.number("total") * line.number("index")
    keeps_lattice = line.columns.starts_with("t ")
    expect (line.column("basis") == "a,b,c") == keeps_lattice
    expect (line.column("cell") == parent.column("cell")) == keeps_lattice
    expect (line.column("class") == parent.column("class")) == not keeps_lattice
  }
}

test "a rejection during the walk ends the drawing" {
  var cache = Cache.new(1 << 16)
  expect draw(notation.parse("-y,x,z"), :depth(2), edit cache, line => {
    if line.starts_with("│") { fail chain.Rejection.wrong_cell }
  }) fails chain.Rejection.wrong_cell
}
