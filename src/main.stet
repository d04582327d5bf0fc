// The command. Only this module prints.
import cli
import io
import system
import ./catalog
import ./reading
import ./report

// Prints the tents that no other beats on price, weight, space and waterproofing together.
//
// FILE, or else standard input, is CSV with the columns name, price, weight, space and
// waterproofing. Any units will do, as long as each column keeps to one. A listing with one of
// those cells blank is set aside, with a warning.
data Options {
  file: cli.FileOrDash?,
  why: Text?,  // explain what became of this tent, in place of the shortlist
}

Options is cli.Cli { file as "FILE", why as "--why NAME" }

const warnings_per_write = 256

type UnknownTent { name: Text }
type LostWarning {}

fn run(options: Options) {
  list = reading.read(options.file?.path(), options.why)

  // The report has made the names safe to print.
  var has_warned = true
  for batch in list.incomplete.chunks(warnings_per_write) {
    if Stderr.write(report.warnings(batch)) is :failed(_) { has_warned = false }
  }

  output = match options.why {
    some(name) => report.explain(list, name) else fail UnknownTent { name }
    none => report.shortlist_csv(list)
  }

  io.with_stdout(print => print(output))
  if not has_warned { fail LostWarning {} }
}

fn complain(exit_code: u8, message: Str) -> u8 {
  io.report(exit_code, "tents: {system.unquoted_line(message)}")
}

fn main() -> u8 {
  options = cli.read<Options>("tents") catch e { return cli.report(e) }
  run(options) catch failure {
    return match failure {
      catalog.Mistake(mistake) => complain(1, mistake.message())
      UnknownTent(unknown) => complain(1, "no tent is called \"{unknown.name}\"")
      LostWarning(_) => complain(2, "a warning about an incomplete listing couldn't be written")
      io.Error(error) => complain(2, "{error}")
    }
  }

  0
}
