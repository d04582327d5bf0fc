// Reads a list of tents from CSV.
import csv
import ./tent { Amount, Decimal6, Measure, Tent }

// `row` is the listing as a line of CSV, with the columns that aren't compared too.
pub data Listing { name: Text, line: Size, tent: Tent, row: Text }

// A listing with blank cells can't be compared, so it neither wins nor loses.
pub data Incomplete { name: Text, line: Size, blank_columns: List<Text> }

pub data Catalog { header: Text, listings: List<Listing> = [], incomplete: List<Incomplete> = [] }

pub type Mistake =
  | not_utf8
  | not_csv(csv.ParseError)
  | no_header
  | missing_column(Text)
  | repeated_column(Text)
  | wrong_cell_count(line: Size, found: Size, expected: Size)
  | bad_amount(line: Size, measure: Measure, cell: Text)

pub fn Mistake.message(self) -> Text {
  match self {
    :not_utf8 => "the list isn't UTF-8 text"
    :not_csv(error) => "line {error.line}: {error.kind.message()}"
    :no_header => "the list is empty, without even a header"
    :missing_column(name) => "the header has no column called {name}"
    :repeated_column(name) => "the header has more than one column called {name}"
    :wrong_cell_count(line, found, expected) =>
      "line {line}: found {found.with_noun("cell", "cells")}, but the header has {expected}"
    :bad_amount(line, measure, cell) =>
      "line {line}: {measure.name} is \"{cell}\", but should be a plain number from 0 to "
        + "{Decimal6.units(Int.max_value())}, with at most 6 decimal places"
  }
}

// Where each needed cell is in a row. `measures` is in the order of `Measure.all`.
type Columns { count: Size, name: Size, measures: List<Size> }

pub fn parse(input: [u8]) -> Catalog {
  text = input.utf8() else fail Mistake.not_utf8
  var reader = csv.reader(text, ',')
  if not next_row(edit reader) { fail Mistake.no_header }

  columns = find_columns(reader.row)
  var catalog = Catalog { header: csv_line(reader.row) }
  while next_row(edit reader) { catalog.add(reader.row, reader.line, columns) }
  catalog
}

// Skips rows of blank cells, which spreadsheets often leave behind.
fn next_row(edit reader: csv.Reader) -> Bool {
  while (reader.next() catch error { fail Mistake.not_csv(error) }) {
    if not reader.row.all(cell => cell.is_blank()) { return true }
  }

  false
}

fn find_columns(header: [Text]) -> Columns {
  Columns {
    count: header.size,
    name: find_column(header, "name"),
    measures: Measure.all.map(measure => find_column(header, measure.name)),
  }
}

fn find_column(header: [Text], name: Str) -> Size {
  headings = header.map(heading => heading.trim().lower_ascii())
  if headings.count(heading => heading == name) > 1 { fail Mistake.repeated_column(name) }
  headings.find_where(heading => heading == name) else fail Mistake.missing_column(name)
}

fn Catalog.add(edit self, cells: [Text], line: Size, columns: Columns) {
  // A stray comma, as in 1,299, would move numbers into the wrong columns.
  if cells.size != columns.count {
    fail Mistake.wrong_cell_count(line, cells.size, columns.count)
  }

  name = cells[columns.name].trim()
  var amounts: [Amount?; 4] = [none; 4], blank_columns = List<Text>()
  if name.is_empty() { blank_columns.push("name") }
  for at, measure in Measure.all {
    cell = cells[columns.measures[at]].trim()
    if cell.is_empty() {
      blank_columns.push(measure.name)
    } else {
      amount = parse_amount(cell) else fail Mistake.bad_amount(line, measure, cell)
      amounts[at] = amount
    }
  }

  if amounts is [some(price), some(weight), some(space), some(waterproofing)]
      and not name.is_empty() {
    tent = Tent { price, weight, space, waterproofing }
    @listings.push(Listing { name, line, tent, row: csv_line(cells) })
  } else {
    @incomplete.push(Incomplete { name, line, blank_columns })
  }
}

fn parse_amount(cell: Str) -> Amount? { Amount.of(try Decimal6.read(cell)) }

fn csv_line(cells: [Text]) -> Text {
  var line = ""
  csv.add_exact_row(edit line, cells, ',', line_ending: :lf)
  line
}
