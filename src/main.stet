// subgroups [--cell BASIS] [--depth N] [--index N] [--to TYPE] [--to-cell BASIS] [--distinct]
//   [--memory SIZE] [--stats] [FILE]
import cli
import io
import settings
import system
import ./cache { Cache }
import ./cell { Cell }
import ./chain
import ./closure
import ./exact
import ./group_type { GroupType }
import ./limits { Limits, Positive }
import ./notation
import ./target { Request }
import ./tree

// Prints a tree of a space group's maximal subgroups. It reads the group's generators, such as
// -y,x,z+1/2, from FILE or standard input. With neither --depth nor --index, the depth is 1,
// unless --to-cell is given, which searches every depth.
data Options {
  file: cli.File?,
  // imply the translations by three vectors, such as 2a,a+b,c (a,b,c by default)
  cell: cli.AnyText = cli.AnyText("a,b,c"),
  // stop after N steps; without --index or --to-cell, take only steps of index 4 or less
  depth: Positive?,
  index: Positive?,  // stop at a total index of N
  to: TypeName?,     // show only the chains to a type, such as Pnma or 62
  // show only the chains to the lattice of three vectors, which may be centered, as in I:a-b,a+b,2c
  to_cell: cli.AnyText?,
  distinct: Bool,  // mark each match that was shown before, and count the different subgroups
  // keep at most SIZE of closures, such as 512K or 2G
  memory: MemoryLimit = MemoryLimit { bytes: 64 * mebibyte },
  stats: Bool,  // say on standard error how well the closures were reused
}
  where to is none or to_cell is not none or depth is not none or index is not none,
    "--to needs --depth, --index or --to-cell",
    not distinct or names_target(to, to_cell), "--distinct needs --to or --to-cell"

Options is cli.Cli {
  file as "FILE",
  cell as "--cell BASIS",
  depth as "-d --depth",
  index as "-i --index",
  to as "--to TYPE",
  to_cell as "--to-cell BASIS",
  memory as "-m --memory SIZE"
}

const mebibyte = 1 << 20

data MemoryLimit { bytes: Int }

MemoryLimit is Shown {
  fn text(self) -> Text {
    if @bytes % mebibyte == 0 { "{@bytes / mebibyte}M" } else { "{@bytes}" }
  }
}

MemoryLimit is FromText {
  misfit = "must be a size such as 64M"

  fn read(text: Str) -> MemoryLimit? {
    MemoryLimit { bytes: try settings.SizeBase.binary.parse_size(text) }
  }
}

data TypeName { group_type: GroupType }

TypeName is Shown {
  fn text(self) -> Text { @group_type.symbol }
}

TypeName is FromText {
  misfit =
    "must be a standard setting's symbol, such as Pnma, or else give the number, from 1 to 230"

  fn read(text: Str) -> TypeName? { TypeName { group_type: try GroupType.named(text) } }
}

fn Options.limits(self) -> Limits {
  // Only the limits that I give can keep me from a cell that I name.
  claim every depth: Int, index: Int, step: Int {
    if @to_cell is not none and step <= Int.max_value() {
      result.allows(depth, index, step)
        == (depth <= (@depth else depth) and index <= (@index else index))
    }
  }

  match (@depth, @index) {
    (some(depth), some(index)) => :both(depth, index)
    (none, some(index)) => :index(index)
    (none, none) if @to_cell is not none => :unlimited
    (some(depth), none) if @to_cell is not none => :any_steps(depth)
    (depth, none) => :small_steps(depth else 1)
  }
}

data BadTargetCell { mistake: notation.Mistake }

fn names_target(to: TypeName?, to_cell: cli.AnyText?) -> Bool {
  to is not none or to_cell is not none
}

// Returns none if the whole tree is wanted.
fn Options.request(self) -> Request? {
  if not names_target(@to, @to_cell) { return none }

  group_type = @to?.group_type
  text = @to_cell else return Request { group_type, distinct: @distinct }
  cell = notation.parse_centered_cell(text.text()) catch notation.BadCell(bad) {
    fail BadTargetCell { mistake: bad.mistake }
  }

  Request { group_type, cell, distinct: @distinct }
}

fn read_generators(file: cli.File?, cell: Cell) -> notation.Input {
  notation.parse(io.reader_or_stdin(file?.path()).read_all().utf8_lossy(), cell)
}

fn run(options: Options) {
  claim if succeeds { tree.draw never failed }

  cell = notation.parse_cell(options.cell.text())
  request = options.request()
  input = read_generators(options.file, cell)
  var cache = Cache.new(options.memory.bytes)
  io.with_stdout(add => tree.draw(input, options.limits(), request, edit cache, warn, line => {
    add("{line}\n")

    // A search's next line may be minutes away. If this one is lost, `with_stdout` reports it.
    if request is not none { _ = Stdout.flush() }
  }))

  if options.stats {
    io.print_error(
      "closures: {cache.computed} computed, {cache.reused} reused, {cache.used_bytes()} bytes kept"
    )
  }
}

fn warn(message: Str) { io.print_error("subgroups: warning: {message}") }

// Prints the message on standard error, with any control characters escaped, and returns the code.
fn report_error(exit_code: u8, message: Str) -> u8 {
  io.report(exit_code, "subgroups: {system.unquoted_line(message)}")
}

fn report_rejection(rejection: chain.Rejection) -> u8 {
  report_error(3, "a step was rejected, since {rejection.message}; this is a bug")
}

fn main() -> u8 {
  // A rejected step has its own exit code, and an unfinished tree never looks like a success.
  claim (result == 3) == (run failed chain.Rejection(_))
  claim if result == 0 { run never failed }

  options = cli.read<Options>("subgroups") catch e { return cli.report(e) }
  run(options) catch failure {
    return match failure {
      notation.BadCell(bad) => report_error(2, "--cell: {bad.mistake.message}")
      BadTargetCell(bad) => report_error(2, "--to-cell: {bad.mistake.message}")
      target.CellOutsideGroup(_) =>
        report_error(2, "--to-cell: it has a translation that the first group lacks")
      notation.BadGenerator(bad) =>
        report_error(1, "line {bad.line}: {bad.text}: {bad.mistake.message}")
      notation.NoGenerators(_) => report_error(1, "there are no generators; for P1, write x,y,z")
      closure.InfinitePointGroup(_) =>
        report_error(1, "not a space group, since the rotations generate an infinite point group")
      exact.Overflow(_) => report_error(1, "the numbers are too large for exact 64-bit arithmetic")
      io.Error(e) => report_error(2, "{e}")
      chain.Rejection(rejection) => report_rejection(rejection)
    }
  }

  0
}
