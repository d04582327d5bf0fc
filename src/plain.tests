// The whole command, written plainly, for the tuned one to be compared with. It holds all the
// input, reads every cell with the libraries, and compares the tents pair by pair.
import csv
import printf
import system
import unicode
import server/scenarios { CommandResult }
import ./needs { Needs }
import ./samples
import ./tent { Amount, Decimal6 }

const headings = ["name", "price", "weight", "space", "waterproofing"]

type Refusal { message: Text }
type Listing { name: Text, line: Size, amounts: List<Amount>, blank: List<Text>, row: Text }

// Of `needs`, only the numbers are used, and none of the methods.
pub fn answer(
  input: [u8],
  why: Str? = none,
  needs: Needs = Needs {},
  sold_out: [Text] = [],
) -> CommandResult {
  (header, all) = read_list(input) catch refusal {
    return CommandResult { exit_code: 1, stderr: complaint(refusal.message) }
  }

  complete = all.filter(listing => listing.blank.is_empty())
  incomplete = all.filter(listing => not listing.blank.is_empty())
  on_sale = complete.filter(listing => not listing.is_any_of(sold_out))
  finalists = shortlist(on_sale, needs)
  stderr = incomplete.map(listing => "tents: {listing.excuse()}\n").join("")
  name = why else return CommandResult {
    stdout: header + finalists.map(kept => copy kept.row).join(""),
    stderr: stderr
      + finalists.map(kept => kept.zero_warning()).join("")
      + if finalists.is_empty() { advice(on_sale, needs) } else { "" },
  }

  asked = (complete + incomplete).filter(listing => listing.is_called(name))
  if asked.is_empty() {
    return CommandResult {
      exit_code: 1,
      stderr: stderr + complaint("no tent is called \"{name}\""),
    }
  }

  CommandResult {
    stdout: asked.map(listing => listing.verdict(finalists, needs, sold_out)).join(""),
    stderr,
  }
}

fn shortlist(complete: [Listing], needs: Needs) -> List<Listing> {
  fitting = complete.filter(listing => listing.misses(needs).is_empty())
  fitting
    .filter(listing => not fitting.any(rival => rival.beats(listing, needs)))
    .sorted_by(
      kept => (kept.penalty(0), kept.penalty(1), kept.penalty(2), kept.name[..], kept.row[..])
    )
}

// Tries each listing's amount as each limit, from the tightest to the loosest.
fn advice(complete: [Listing], needs: Needs) -> Text {
  if needs.limits == [none; 4] { return "" }

  var text = "tents: no tent fits\n"
  for at, option in ["max-price", "max-weight", "min-space", "min-waterproofing"] {
    if needs.limits[at] is none { continue }
    var looser = needs
    for listing in complete.sorted_by(tried => tried.penalty(at)) {
      looser.limits[at] = listing.amounts[at]
      if shortlist(complete, looser).first() is some(first) {
        named = first.named_among(shortlist(complete, looser))
        text.add(
          "tents: with --{option} {number(listing.amounts[at])}, {named.label()} would fit\n"
        )
        break
      }
    }
  }

  text
}

pub fn complaint(message: Str) -> Text { "tents: {system.unquoted_line(message)}\n" }

fn read_list(input: [u8]) -> (Text, List<Listing>) {
  text = input.utf8() else fail Refusal { message: "the list isn't UTF-8 text" }
  var reader = csv.reader(text, ',')
  if not next_row(edit reader, none) {
    fail Refusal { message: "the list is empty, without even a header" }
  }

  header = copy reader.row
  var columns = List<Size>(), listings = List<Listing>()
  for heading in headings { columns.push(column_of(header, heading)) }
  while next_row(edit reader, header.size) {
    (cells, line) = (reader.row, reader.line)
    if cells.size != header.size {
      found = cells.size.with_noun("cell", "cells")
      fail Refusal { message: "line {line}: found {found}, but the header has {header.size}" }
    }

    name = visible(cells[columns[0]])
    var listing = Listing { name, line, amounts: [], blank: [], row: csv_line(cells) }
    for at, heading in headings {
      cell = visible(cells[columns[at]])
      if cell.is_empty() {
        listing.blank.push(heading)
      } else if at > 0 {
        listing.amounts.push(read_amount(cell) else fail Refusal {
          message: "line {line}: {heading} is \"{cell}\", but should be a plain number from 0 to "
            + "9223372036854.775807, with at most 6 decimal places",
        })
      }
    }

    listings.push(listing)
  }

  (csv_line(header), listings)
}

// `width` is the header's, unless that's still to come.
fn next_row(edit reader: csv.Reader, width: Size?) -> Bool {
  while (reader.next() catch e {
    fail Refusal { message: "line {e.line}: {e.kind.message()}" }
  }) {
    is_filled = not reader.row.all(cell => visible(cell).is_empty())
    if is_filled or width is not none { refuse_ditto(reader, width else reader.row.size) }
    if is_filled { return true }
  }

  false
}

// Writes the row out again with ordinary characters for one cell's quotes, and reads that. It
// doesn't know of rows with several marks, which reading.tests draws.
fn refuse_ditto(reader: csv.Reader, width: Size) {
  for at, cell in reader.row {
    if not cell.has('\n') { continue }
    (earlier, later) = (reader.row[..at], reader.row[at + 1..])
    inside = without_invisibles(cell.replace("\"", "'")).replace("\r\n", "\n").replace("\r", "'")
    text = "x,".repeat(earlier.size) + "^{inside}^" + ",x".repeat(later.size)
    rows = csv.rows(text, ',') catch _ { panic("it has no quotes") }
    if [rows[0], rows[rows.size - 1]].all(row => row.size == width and row.has("^")) {
      fail Refusal {
        message: "line {reader.line + earlier.sum(other => other.count("\n"))}: "
          + "a quote by itself looks like a ditto mark, so write out what it stands for",
      }
    }
  }
}

fn column_of(header: [Text], name: Str) -> Size {
  found = header.map(heading => tidied(heading).lower_ascii())
  if found.count(heading => heading == name) > 1 {
    fail Refusal { message: "the header has more than one column called {name}" }
  }

  found.find_where(heading => heading == name)
    else fail Refusal { message: "the header has no column called {name}" }
}

fn visible(cell: Str) -> Str {
  if tidied(cell).is_empty() { "" } else { unicode.trim(cell) }
}

fn without_invisibles(cell: Str) -> Text {
  var text = copy cell
  for invisible in samples.invisibles { text = text.replace(invisible, "") }
  text
}

fn tidied(name: Str) -> Text { unicode.words(without_invisibles(name)).join(" ") }

fn read_amount(cell: Str) -> Amount? { Amount.of(try Decimal6.read(tidied(cell))) }

fn csv_line(cells: [Text]) -> Text {
  var line = ""
  csv.add_exact_row(edit line, cells, ',', line_ending: :lf)
  line
}

fn Listing.is_called(self, name: Str) -> Bool {
  unicode.name_key(tidied(@name)) == unicode.name_key(tidied(name))
}

fn Listing.is_any_of(self, names: [Text]) -> Bool { names.any(name => @is_called(name)) }

fn Listing.penalty(self, at: Size) -> Int {
  if at < 2 { @amounts[at].units } else { -@amounts[at].units }
}

fn Listing.is_enough(self, at: Size, needs: Needs) -> Bool {
  level = needs.levels[at] else return false
  if at < 2 { @amounts[at] <= level } else { @amounts[at] >= level }
}

fn Listing.counted(self, needs: Needs) -> [Amount; 4] {
  var amounts: [Amount; 4] = [0; 4]
  for at in 0..4 {
    amounts[at] = if needs.levels[at] is some(level) and @is_enough(at, needs) {
      level
    } else {
      @amounts[at]
    }
  }

  amounts
}

fn Listing.beats(self, other: Listing, needs: Needs) -> Bool {
  (own, others) = (@counted(needs), other.counted(needs))
  wins(own, others) or (own == others and wins(@amounts, other.amounts))
}

fn wins(a: [Amount], b: [Amount]) -> Bool {
  a[0] <= b[0] and a[1] <= b[1] and a[2] >= b[2] and a[3] >= b[3] and a != b
}

// A line of `--why` for each limit that the listing misses.
fn Listing.misses(self, needs: Needs) -> List<Text> {
  var lines = List<Text>()
  for at, amount in @amounts {
    limit = needs.limits[at] else continue
    start = "  {headings[at + 1].pad_end(13)}  {number(amount)}"
    if at < 2 and amount > limit { lines.push("{start} is over {number(limit)}\n") }
    if at >= 2 and amount < limit { lines.push("{start} is under {number(limit)}\n") }
  }

  lines
}

fn number(amount: Amount) -> Text { amount.text().without_trailing_zeros() }

// Which of the finalists that tie with this one is named in a message.
fn Listing.named_among(self, finalists: [Listing]) -> Listing {
  finalists.filter(other => other.amounts == @amounts).sorted_by(other => tidied(other.name))[0]
}

fn Listing.label(self) -> Text {
  if @name.is_empty() { return "line {@line}" }
  "{printf.replace_control_chars(@name)} (line {@line})"
}

fn Listing.excuse(self) -> Text {
  "{@label()} wasn't compared, because it has no {@blank.join(" or ")}"
}

fn Listing.zero_warning(self) -> Text {
  zeros = [0, 1].filter(at => @amounts[at] == 0).map(at => "a {headings[at + 1]}")
  if zeros.is_empty() { return "" }
  "tents: {@label()} has {zeros.join(" and ")} of 0, which may mean unknown\n"
}

fn Listing.verdict(self, finalists: [Listing], needs: Needs, sold_out: [Text]) -> Text {
  if not @blank.is_empty() { return "{@excuse()}.\n" }
  if @is_any_of(sold_out) { return "{@label()} is sold out.\n" }
  misses = @misses(needs)
  if not misses.is_empty() { return "{@label()} doesn't fit:\n{misses.join("")}" }

  first = finalists.first_where(finalist => finalist.beats(self, needs))
    else return "{@label()} is on the shortlist: no tent beats it.\n"

  winner = first.named_among(finalists)
  var text = "{winner.label()} beats {@label()}:\n"
  for at in 0..4 {
    (won, lost) = (number(winner.amounts[at]), number(@amounts[at]))
    var comparison = if won == lost { "for both" } else { "against {lost}" }
    if won != lost and winner.is_enough(at, needs) and @is_enough(at, needs) {
      comparison.add(" (both enough)")
    }

    text.add("  {headings[at + 1].pad_end(13)}  {won} {comparison}\n")
  }

  text
}
