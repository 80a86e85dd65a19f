// subgroups [FILE]
import cli
import io
import system
import ./closure { Closure }
import ./exact
import ./notation

// Reads a space group's generators, such as -y,x,z+1/2, from FILE or standard input.
data Options { file: cli.File? }

Options is cli.Cli { file as "FILE" }

fn read_generators(file: cli.File?) -> notation.Input {
  notation.parse(io.reader_or_stdin(file?.path()).read_all().utf8_lossy())
}

fn run(options: Options) {
  input = read_generators(options.file)
  for operation in Closure.of(input.generators).key().operations {
    Console.print(notation.operation_text(operation, input.denominator))
  }
}

// Prints the message on standard error, with any control characters escaped, and returns the code.
fn report_error(exit_code: u8, message: Str) -> u8 {
  io.report(exit_code, "subgroups: {system.unquoted_line(message)}")
}

fn main() -> u8 {
  options = cli.read<Options>("subgroups") catch e { return cli.report(e) }
  run(options) catch failure {
    return match failure {
      notation.BadGenerator(bad) =>
        report_error(1, "line {bad.line}: {bad.text}: {bad.mistake.message}")
      notation.NoGenerators(_) => report_error(1, "there are no generators; for P1, write x,y,z")
      closure.InfinitePointGroup(_) =>
        report_error(1, "not a space group, since the rotations generate an infinite point group")
      exact.Overflow(_) => report_error(1, "the numbers are too large for exact 64-bit arithmetic")
      io.Error(e) => report_error(2, "{e}")
    }
  }

  0
}
