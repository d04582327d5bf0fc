// The command. Only this module prints.
import cli
import io
import system
import ./asked { AskedNames }
import ./mistakes
import ./name_set { NameSet }
import ./needs { Needs }
import ./numbers
import ./reading
import ./report
import ./spelling
import ./tent { Amount }
import ./trip

// Prints the tents that no other beats on price, weight, space and waterproofing together.
//
// FILE, or else standard input, is CSV with the columns name, price, weight, space and
// waterproofing. Any units will do, as long as each column keeps to one. A listing with one of
// those cells blank is set aside, with a warning. A price or a weight of 0 is a real amount, but
// gets a warning if it's on the shortlist.
//
// The limits are --max-price, --max-weight, --min-space and --min-waterproofing. A tent fits if it
// meets all that you give, or is exactly at them. One that doesn't is left out, and beats nothing.
// If no tent fits, standard error says which looser limits would help.
//
// The levels are the four options that end in -enough. An amount at or better than its level counts
// as the level, so more than you need wins nothing, unless two tents then tie on all four measures.
// Limits and the shortlist's order go by the real amounts.
//
// N is a number as in a cell, in its column's units. If you repeat a limit or a level, the last
// counts.
//
// --sold-out leaves out every listing with that whole name. Repeat it for each tent. A sold-out
// tent beats nothing, so others may take its place.
//
// --why may be repeated too, and answers for each name in turn. Both options match names ignoring
// case, invisible characters and the kind or number of spaces.
data Options {
  file: cli.FileOrDash?,
  why: List<Text>,                  // explain what became of this tent, in place of the shortlist
  sold_out: List<Name>,             // leave out every listing with this name
  max_price: List<Number>,          // leave out tents that cost more than N
  max_weight: List<Number>,         // leave out tents that weigh more than N
  min_space: List<Number>,          // leave out tents with less space than N
  min_waterproofing: List<Number>,  // leave out tents with less waterproofing than N
  cheap_enough: List<Number>,       // count any price below N as N
  light_enough: List<Number>,       // count any weight below N as N
  roomy_enough: List<Number>,       // count any space above N as N
  dry_enough: List<Number>,         // count any waterproofing above N as N
}

Options is cli.Cli {
  file as "FILE",
  why as "--why NAME",
  sold_out as "--sold-out NAME",
  max_price as "--max-price N",
  max_weight as "--max-weight N",
  min_space as "--min-space N",
  min_waterproofing as "--min-waterproofing N",
  cheap_enough as "--cheap-enough N",
  light_enough as "--light-enough N",
  roomy_enough as "--roomy-enough N",
  dry_enough as "--dry-enough N"
}

fn Options.needs(self) -> Needs {
  Needs {
    limits: [last(@max_price), last(@max_weight), last(@min_space), last(@min_waterproofing)],
    levels: [last(@cheap_enough), last(@light_enough), last(@roomy_enough), last(@dry_enough)],
  }
}

// The last use of an option counts. They're all collected so that cli checks the others too.
fn last(uses: [Number]) -> Amount? { uses.last()?.amount }

type Name = Text
  where not spelling.is_blank(it), "can't be blank",
    system.raw_name_bytes(it).utf8() is not none, "has to be UTF-8 text"

// An option's value, which is written as an amount in a cell is.
type Number { amount: Amount }

Number is Shown {
  fn text(self) -> Text { @amount.text() }
}

Number is FromText {
  misfit = "should be {numbers.valid_amount}"

  fn read(text: Str) -> Number? { Number { amount: try numbers.read_cell(text) } }
}

fn run(options: Options) {
  // A tent that I've said is sold out is never on my shortlist.
  claim before report.shortlist_csv(shown) {
    every listing in shown.finalists {
      every name in options.sold_out {
        spelling.canonical(listing.name) != spelling.canonical(name)
      }
    }
  }

  needs = options.needs()
  sold_out = NameSet(options.sold_out)
  var list = reading.read(options.file?.path(), AskedNames(options.why), sold_out)

  var remarks = Remarks {}
  remarks.warn_of(list.incomplete, batch => report.incomplete_warnings(batch))
  output = if options.why.is_empty() {
    advice = trip.advice(list.finalists, needs)
    trip.narrow(edit list.finalists, needs)
    remarks.warn_of(list.finalists, batch => report.zero_warnings(batch))
    if advice is some(loosenings) { remarks.write(:advice, report.nothing_fits(loosenings)) }
    report.shortlist_csv(list)
  } else {
    trip.narrow(edit list.finalists, needs)
    report.explain(list, options.why, needs, sold_out)
  }

  io.with_stdout(print => print(output))
  if remarks.first_lost is some(remark) { fail remark }
}

table Remark | if_lost: Str {
  warning    | "a warning about a listing couldn't be written"
  advice     | "no tent fits, and what would help couldn't be written"
}

// Writes to standard error. If that fails, the answer is still printed, and then the run fails.
type Remarks { first_lost: Remark? = none }

pub const warnings_per_write = 256

fn Remarks.warn_of<T>(edit self, listings: [T], warnings: fn([T]) -> Text) {
  for batch in listings.chunks(warnings_per_write) { @write(:warning, warnings(batch)) }
}

// The report has made the names in these lines safe to print.
fn Remarks.write(edit self, remark: Remark, lines: Str) {
  if not lines.is_empty() and Stderr.write(lines) is :failed(_) {
    @first_lost = @first_lost else remark
  }
}

fn complain(exit_code: u8, message: Str) -> u8 {
  io.report(exit_code, system.unquoted_line(report.prefix + message))
}

fn main() -> u8 {
  options = cli.read<Options>("tents") catch e { return cli.report(e) }
  run(options) catch failure {
    return match failure {
      mistakes.Mistake(mistake) => complain(1, mistake.message())
      report.UnknownTent(unknown) => complain(1, "no tent is called \"{unknown.name}\"")
      Remark(lost) => complain(2, lost.if_lost)
      io.Error(error) => complain(2, "{error}")
    }
  }

  0
}
