// The command. Only this module reads input or prints.
import cli
import io
import system
import ./catalog
import ./report

// Prints the tents that no other beats on price, weight, space and waterproofing together.
//
// FILE, or else standard input, is CSV with the columns name, price, weight, space and
// waterproofing. Any units will do, as long as each column keeps to one. A listing with one of
// those cells blank is set aside, with a warning.
data Options { file: cli.FileOrDash? }

Options is cli.Cli { file as "FILE" }

fn run(options: Options) {
  list = catalog.parse(io.reader_or_stdin(options.file?.path()).read_all())
  for listing in list.incomplete { io.print_error("tents: {report.set_aside(listing)}") }
  io.with_stdout(print => print(report.shortlist_csv(list)))
}

fn complain(exit_code: u8, message: Str) -> u8 {
  io.report(exit_code, "tents: {system.unquoted_line(message)}")
}

fn main() -> u8 {
  options = cli.read<Options>("tents") catch e { return cli.report(e) }
  run(options) catch failure {
    return match failure {
      catalog.Mistake(mistake) => complain(1, mistake.message())
      io.Error(error) => complain(2, "{error}")
    }
  }

  0
}
