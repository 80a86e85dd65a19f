import ./exact { Matrix }
import ./examples { Drawn, Example, mirrored }

// Returns how many lines are drawn, or none if the input is refused.
fn line_count(text: Str) -> Int? {
  var cache = Cache.new(1 << 16), count = 0
  draw(
    notation.parse(text),
    :small_steps(1),
    none,
    edit cache,
    _ => {},
    _ => count += 1,
  ) catch failure {
    if failure is chain.Rejection(rejection) { panic("a step was rejected: {rejection.message}") }
    return none
  }

  count
}

test "damaged input is refused or drawn, with no panic" (position: u16, new_byte: u8?) {
  var input = copy "-y,x-y,z+1/3 # screw\n-x+2y-2y,-y,z; x+1/2,y,z".bytes
  at = Int(position) % input.size
  if new_byte is some(byte) { input[at] = byte } else { input.truncate(at) }
  _ = line_count(input.utf8_lossy())
}

test "P2 has as many subgroups in any setting, unless the numbers overflow" (
  shear: u64,
  numerator: u64,
  denominator: u64,
) {
  if line_count("-x+{i128(shear) * 2}z+{numerator}/{i128(denominator) + 1},-y,z") is some(count) {
    expect count == line_count("-x,-y,z")
  }
}

expect line_count("-x+2000z+1/999983,-y,z") == line_count("-x,-y,z")

// A subgroup's line, split where its branch is drawn.
data Line { margin: Text, branch: Text, columns: Text }

data Drawing { warnings: List<Text>, tree: List<Text> }

fn drawing(
  text: Str,
  cell: Str,
  limits: Limits,
  request: Request? = none,
  max_bytes: Int = 1 << 16,
) -> Drawing {
  var cache = Cache.new(max_bytes), warnings = List<Text>(), tree = List<Text>()
  draw(
    notation.parse(text, notation.parse_cell(cell)),
    limits,
    request,
    edit cache,
    warning => warnings.push(warning),
    line => tree.push(line),
  )
  Drawing { warnings, tree }
}

fn lines_of(text: Str, limits: Limits, cell: Str = "a,b,c") -> List<Line> {
  lines_in(drawing(text, cell, limits).tree)
}

fn lines_in(tree: [Text]) -> List<Line> {
  var lines = List<Line>()
  for line in tree {
    for branch in ["├─ ", "└─ "] {
      if line.cut_text(branch) is (margin, some(columns)) {
        lines.push(Line { margin, branch, columns })
      }
    }
  }

  lines
}

fn Line.depth(self) -> Int { @margin.char_count() / 3 + 1 }

// Returns the word after a column's name.
fn Line.column(self, name: Str) -> Str {
  words = @columns.words().list()
  words[(words.find(name) else panic("a line has every column")) + 1]
}

fn Line.number(self, name: Str) -> Int { @column(name).to_int() else panic("it's a number") }

// Returns whether the next line that's no deeper than `depth` is at that depth.
fn continues_at(depth: Int, later: [Line]) -> Bool {
  later.first_where(line => line.depth() <= depth) is some(next) and next.depth() == depth
}

test "a vertical line is drawn just where it leads to a later branch" {
  lines = lines_of(each(Example.p41, Example.p23, Example.r_3c).generators, :small_steps(3))
  expect lines.any(line => line.margin == "      ")
  for at, line in lines {
    later = lines[at + 1..]
    margin = List.filled_by(line.depth() - 1, level => if continues_at(level + 1, later) {
      "│  "
    } else {
      "   "
    })

    expect line.margin == margin.join("")
    expect line.branch == if continues_at(line.depth(), later) { "├─ " } else { "└─ " }
  }
}

test "each line's index, total, class and basis agree with the line that it hangs from" {
  lines = lines_of(each(Example.p41, Example.p23, Example.r_3c).generators, :small_steps(3))
  for at, line in lines {
    parent = lines[..at].last_where(earlier => earlier.depth() < line.depth()) else {
      expect line.number("total") == line.number("index")
      continue
    }

    expect line.number("total") == parent.number("total") * line.number("index")
    keeps_lattice = line.columns.starts_with("t ")
    expect (line.column("basis") == "a,b,c") == keeps_lattice
    expect (line.column("cell") == parent.column("cell")) == keeps_lattice
    expect (line.column("class") == parent.column("class")) == not keeps_lattice
  }
}

test "a rejection during the walk ends the drawing" {
  var cache = Cache.new(1 << 16)
  expect draw(
    notation.parse("-y,x,z"),
    :small_steps(2),
    none,
    edit cache,
    _ => {},
    line => {
      if line.starts_with("│") { fail chain.Rejection.wrong_cell }
    },
  ) fails chain.Rejection.wrong_cell
}

// Returns the columns from this one on.
fn Line.starting_at(self, name: Str) -> Text {
  "{name} {@columns.cut_text("  {name} ").1 else panic("a line has every column")}"
}

fn Line.generators(self) -> Text { @starting_at("generators").trim_prefix("generators ") }

// Gives a line back as input, and expects no warning, the same group, and the lines that hung from
// it.
fn expect_to_go_on(line: Line, later: [Line]) {
  children = later[..later.find_where(next => next.depth() <= line.depth()) else later.size]
    .filter(next => next.depth() == line.depth() + 1)
    .map(child => {
      step = "{child.branch}{child.columns.cut(' ').0} index {child.number("index")}"
      "{step}  total {child.number("index")}  {child.starting_at("class")}"
    })

  top = "{line.starting_at("class").cut_text("  basis ").0}  {line.starting_at("cell")}"
  expect drawing(line.generators(), line.column("cell"), :small_steps(1))
    == Drawing { warnings: [], tree: [heading(:small_steps(1)), top] + children }
}

test "each of an example's maximal subgroups reads back, and has the same lines under it" {
  set_time_limit(120s)
  lines = lines_of(each(Example.all).generators, :small_steps(2))
  for at, line in lines {
    if line.depth() == 1 { expect_to_go_on(line, lines[at + 1..]) }
  }
}

test "a line further down any group's tree reads back, and has the same lines under it" (
  drawn: Drawn,
  choices: [u16; 2],
) {
  set_time_limit(120s)
  first = lines_of(drawn.text(), :small_steps(1))
  start = first[Int(choices[0]) % first.size]
  lines = lines_of(start.generators(), :small_steps(2), start.column("cell"))
  tops = List.filled_by(lines.size, at => at).filter(at => lines[at].depth() == 1)
  at = tops[Int(choices[1]) % tops.size]
  expect_to_go_on(lines[at], lines[at + 1..])
}

type Axis = Int where 0 <= it < 3

// A change of basis that keeps the lattice. A swap or a flip changes its hand.
type Move = shear(Axis, times: i8) | swap(Axis) | flip(Axis)
type Moves = List<Move> where it.size <= 6

// Leaves out any warning, which does depend on the basis.
fn tree_in_halves(text: Str, edges: Matrix) -> List<Text> {
  drawing(text, notation.basis_text(edges, 2), :small_steps(1)).tree
}

test "any basis of a lattice, of either hand, gives the same tree" (drawn: Drawn, moves: Moves) {
  set_time_limit(120s)
  halves: Matrix = [[4, 0, 0], [1, 3, 0], [2, 1, 6]]
  var edges = copy halves
  for move in moves {
    match move {
      :shear(axis, times) =>
        edges[axis] = exact.add_multiple(edges[axis], times, edges[(axis + 1) % 3])
      :swap(axis) => edges.swap(axis, (axis + 1) % 3)
      :flip(axis) => edges[axis] = exact.scale(-1, edges[axis])
    }
  }

  expect tree_in_halves(drawn.text(), edges) == tree_in_halves(drawn.text(), halves)
}

test "a warning comes once, and leaves the tree as it would be" {
  warned = drawing("-y,x,z+1/3", "a,b,c", :small_steps(2))
  expect warned.warnings.size == 1
  expect drawing("-y,x,z", "a,b,1/3c", :small_steps(2)) == Drawing { ..warned, warnings: [] }
}

// Returns the types of the maximal subgroups of one kind, up to index 4, as their numbers in order.
fn numbers_below(row: GroupType, kind: Str) -> List<Int> {
  lines = lines_of(row.generators, :small_steps(1)).filter(line => line.columns.starts_with(kind))
  lines.map(line => line.group_type().number).sorted()
}

fn Line.group_type(self) -> GroupType {
  found =
    GroupType.all.first_where(row => row.symbol == @column("type")) else panic("it's a symbol")
  found
}

test "the maximal subgroups have the types that the International Tables list" {
  expect numbers_below(:pnma, "t") == [11, 14, 14, 19, 26, 31, 33]
  expect numbers_below(:i41_amd, "t") == [70, 74, 88, 98, 109, 119, 122]
  expect numbers_below(:p63_mmc, "t") == [63, 63, 63, 163, 164, 176, 182, 186, 187, 190]
  expect numbers_below(:ia_3d, "t") == [142, 142, 142, 167, 167, 167, 167, 206, 214, 220]
  expect numbers_below(:fm_3m, "k") == [221, 221, 221, 221, 224, 224, 224, 224]
  expect numbers_below(:i4132, "k") == [212, 213]
}

// A slow model of a search, which takes the whole tree's lines. It marks the matches, leaves out
// each line that isn't one and has none under it, redraws the branches, and counts.
fn pruned(lines: [Line], is_match: fn(Line) -> Bool) -> List<Text> {
  marks = lines.map(line => is_match(line))
  var kept = List<Line>()
  for at, line in lines {
    under =
      lines[at + 1..].find_where(next => next.depth() <= line.depth()) else lines.size - at - 1
    if marks[at] {
      kept.push(Line { ..line, columns: "{line.columns}  # match" })
    } else if marks[at..=at + under].has(true) {
      kept.push(line)
    }
  }

  var texts = List<Text>()
  for at, line in kept {
    var text = ""
    for level in 1..line.depth() {
      text.add(if continues_at(level, kept[at + 1..]) { "│  " } else { "   " })
    }

    text.add(if continues_at(line.depth(), kept[at + 1..]) { "├─ " } else { "└─ " })
    texts.push(text + line.columns)
  }

  texts + ["Chains found: {marks.count(mark => mark)}"]
}

// Limits of each kind that keep any group's whole tree small.
table SmallLimits | limits: Limits {
  one_step        | :small_steps(1)
  two_steps       | :small_steps(2)
  up_to_8         | :index(8)
  two_up_to_10    | :both(2, 10)
}

test "a type leaves just the chains to it, whatever the memory limit" (
  drawn: Drawn,
  small: SmallLimits,
  choice: u16,
  max_bytes: u16,
) {
  set_time_limit(120s)
  lines = lines_of(drawn.text(), small.limits)
  group_type = lines[Int(choice) % lines.size].group_type()
  found = drawing(drawn.text(), "a,b,c", small.limits, Request { group_type }, max_bytes).tree
  expect found[2..] == pruned(lines, line => line.column("type") == group_type.symbol)
}

// The cell is one line's and the type may be another's, so there may be no match.
test "a cell, with or without a type, leaves just the chains to it, whatever the memory limit" (
  drawn: Drawn,
  small: SmallLimits,
  choices: [u16; 2],
  has_type: Bool,
  is_same_line: Bool,
  max_bytes: u16,
) {
  set_time_limit(120s)
  lines = lines_of(drawn.text(), small.limits)
  cell = lines[Int(choices[0]) % lines.size].column("cell")
  row = lines[Int(choices[if is_same_line { 0 } else { 1 }]) % lines.size].group_type()
  request = Request {
    group_type: if has_type { row } else { none },
    cell: notation.parse_centered_cell(cell),
  }

  found = drawing(drawn.text(), "a,b,c", small.limits, request, max_bytes).tree
  expect found[2..] == pruned(
    lines,
    line => line.column("cell") == cell and (not has_type or line.column("type") == row.symbol),
  )
}

// No subgroup with the cell has a larger index than the P1 that has it.
test "with no limits, a cell leaves the chains of every depth and index" {
  set_time_limit(120s)
  (text, cell, index) = each(
    ("-y,x,z+1/4", "5a,2a+b,c", 20),
    ("-y,x-y,z", "2a,2b,c", 12),
    ("-x,-y,-z", "2a,b,3c", 12),
    ("-x,y,-z; x+1/2,y+1/2,z", "a,b,2c", 8),
    ("-x,-y,z; z,x,y", "a,b,c", 12),
  )
  request = Request { cell: notation.parse_centered_cell(cell) }
  found = drawing(text, "a,b,c", :unlimited, request)
  expect found.warnings == []
  expect found.tree[2..]
    == pruned(lines_of(text, :index(index)), line => line.column("cell") == cell)
}

// A slow model of --distinct, which takes a target's tree. It marks each match whose cell and
// generators were on an earlier line, and counts the rest.
fn with_repeats_marked(lines: [Text]) -> List<Text> {
  var shown = Set<Text>(), marked = List<Text>()
  for line in lines {
    subgroup = line.cut_text("  cell ").1 else ""
    marked.push(
      if line.ends_with("  # match") and shown.has(subgroup) { "{line} again" } else { line }
    )
    shown.add(subgroup)
  }

  marked + ["Subgroups found: {marked.count(line => line.ends_with("# match"))}"]
}

fn expect_repeats_marked(text: Str, limits: Limits, request: Request, max_bytes: Int) {
  plain = drawing(text, "a,b,c", limits, request)
  expect drawing(text, "a,b,c", limits, Request { ..request, distinct: true }, max_bytes)
    == Drawing { ..plain, tree: with_repeats_marked(plain.tree) }
}

type Sought = type_alone | cell_alone | type_and_cell

test "just the matches that were shown before are marked, whatever the memory limit" (
  drawn: Drawn,
  small: SmallLimits,
  sought: Sought,
  choice: u16,
  max_bytes: u16,
) {
  set_time_limit(120s)
  lines = lines_of(drawn.text(), small.limits)
  line = lines[Int(choice) % lines.size]
  request = Request {
    group_type: if sought is :cell_alone { none } else { line.group_type() },
    cell: if sought is :type_alone {
      none
    } else {
      notation.parse_centered_cell(line.column("cell"))
    },
  }

  expect_repeats_marked(drawn.text(), small.limits, request, max_bytes)
}

// A cell grows in fewer steps while the point group is large, since its axes grow together. So the
// chain that would come first, with its t steps at the top, is often the one that a depth leaves
// out.
test "a subgroup's first line is the first within the limits" {
  set_time_limit(120s)
  (text, cell) = each(
    ("-y,x-y,z; -x,-y,-z", "2a,2b,2c"),
    ("-x,-y,z; z,x,y", "2a,2b,2c"),
    ("-x,-y,z; z,x,y", "3a,3b,3c"),
    ("-y,x,z+1/4", "3a,3b,3c"),
    ("x-y,x,z+1/2", "6a,4a+2b,c"),
  )
  limits: Limits = each(
    :small_steps(2),
    :small_steps(3),
    :small_steps(4),
    :any_steps(2),
    :any_steps(3),
    :both(2, 200),
    :both(3, 200),
    :both(4, 48),
    :index(36),
    :unlimited,
  )
  expect_repeats_marked(text, limits, Request { cell: notation.parse_centered_cell(cell) }, 1 << 20)
}

// Compares a search to a depth with the unlimited one, cut down afterward.
fn expect_shallow_chains(text: Str, request: Request, depth: Int, max_bytes: Int) {
  shallow =
    lines_in(drawing(text, "a,b,c", :unlimited, request).tree).filter(line => line.depth() <= depth)
  matches = Set.of(shallow.filter_map(line => line.columns.strip_suffix("  # match")))
  unmarked = shallow.map(line => Line { ..line, columns: line.columns.trim_suffix("  # match") })
  found = drawing(text, "a,b,c", :any_steps(depth), request, max_bytes).tree
  expect found[2..] == pruned(unmarked, line => matches.has(line.columns))
  expect_repeats_marked(text, :any_steps(depth), request, max_bytes)
}

type Depth = Int where 1 <= it <= 4

test "with a cell, a depth leaves just the unlimited search's chains that are that short" (
  drawn: Drawn,
  choice: u16,
  has_type: Bool,
  depth: Depth,
  max_bytes: u16,
) {
  set_time_limit(120s)
  lines = lines_of(drawn.text(), :both(2, 14))
  line = lines[Int(choice) % lines.size]

  // With no type, the chains go on down to P1, and a large point group has thousands.
  is_small = examples.closure_of(drawn.text()).order() <= 4
  request = Request {
    group_type: if has_type or not is_small { line.group_type() } else { none },
    cell: notation.parse_centered_cell(line.column("cell")),
  }

  expect_shallow_chains(drawn.text(), request, depth, max_bytes)
}

test "with a cell, a depth leaves the short chains whose steps are of index 5, 7, 9 and 27" {
  set_time_limit(120s)
  (text, cell) = each(
    ("-y,x,z+1/4", "5a,2a+b,7c"),
    ("-y,x,z; -x,-y,-z", "3a,3b,c"),
    ("-x,-y,z; z,x,y", "3a,3b,3c"),
    ("x-y,x,z+1/6", "7a,3a+b,5c"),
  )
  request = Request { cell: notation.parse_centered_cell(cell) }
  expect_shallow_chains(text, request, each(1..=4), 1 << 20)
}

test "no chain is lost that goes through a mirror image's type" {
  set_time_limit(120s)
  first = each(GroupType.all.filter(row => mirrored(row) != row))
  limits: Limits = if first.number >= 195 { :both(2, 54) } else { :both(2, 15) }
  lines = lines_of(first.generators, limits)
  for group_type in Set.of(lines.map(line => line.group_type())) {
    found = drawing(first.generators, "a,b,c", limits, Request { group_type })
    expect found.warnings == []
    expect found.tree[2..] == pruned(lines, line => line.column("type") == group_type.symbol)
  }
}
