// Reads a list of tents from CSV.
import csv
import ./tent { Amount, Decimal6, Measure, Tent }

// `row` is the listing as a line of CSV, with the columns that aren't compared too.
pub data Listing { name: Text, line: Size, tent: Tent, row: Text }

pub data Catalog { header: Text, listings: List<Listing> = [] }

pub type Mistake =
  | not_utf8
  | not_csv(csv.ParseError)
  | no_header
  | missing_column(Text)
  | repeated_column(Text)
  | wrong_cell_count(line: Size, found: Size, expected: Size)
  | bad_amount(line: Size, measure: Measure, cell: Text)

pub fn Mistake.message(self) -> Text {
  match self {
    :not_utf8 => "the list isn't UTF-8 text"
    :not_csv(error) => "line {error.line}: {error.kind.message()}"
    :no_header => "the list is empty, without even a header"
    :missing_column(name) => "the header has no column called {name}"
    :repeated_column(name) => "the header has more than one column called {name}"
    :wrong_cell_count(line, found, expected) =>
      "line {line}: found {found.with_noun("cell", "cells")}, but the header has {expected}"
    :bad_amount(line, measure, cell) =>
      "line {line}: {measure.name} is \"{cell}\", but should be a plain number from 0 to "
        + "{Decimal6.units(Int.max_value())}, with at most 6 decimal places"
  }
}

// Where each needed cell is in a row. `measures` is in the order of `Measure.all`.
type Columns { count: Size, name: Size, measures: List<Size> }

pub fn parse(input: [u8]) -> Catalog {
  text = input.utf8() else fail Mistake.not_utf8
  var reader = csv.reader(text, ',')
  if not next_row(edit reader) { fail Mistake.no_header }

  columns = find_columns(reader.row)
  var catalog = Catalog { header: csv_line(reader.row) }
  while next_row(edit reader) { catalog.add(reader.row, reader.line, columns) }
  catalog
}

// Skips rows of blank cells, which spreadsheets often leave behind.
fn next_row(edit reader: csv.Reader) -> Bool {
  while (reader.next() catch error { fail Mistake.not_csv(error) }) {
    if not reader.row.all(cell => cell.is_blank()) { return true }
  }

  false
}

fn find_columns(header: [Text]) -> Columns {
  Columns {
    count: header.size,
    name: find_column(header, "name"),
    measures: Measure.all.map(measure => find_column(header, measure.name)),
  }
}

fn find_column(header: [Text], name: Str) -> Size {
  headings = header.map(heading => heading.trim().lower_ascii())
  if headings.count(heading => heading == name) > 1 { fail Mistake.repeated_column(name) }
  headings.find_where(heading => heading == name) else fail Mistake.missing_column(name)
}

fn Catalog.add(edit self, cells: [Text], line: Size, columns: Columns) {
  // A stray comma, as in 1,299, would move numbers into the wrong columns.
  if cells.size != columns.count {
    fail Mistake.wrong_cell_count(line, cells.size, columns.count)
  }

  var amounts: [Amount; 4] = [0; 4]
  for at, measure in Measure.all {
    cell = cells[columns.measures[at]].trim()
    amounts[at] = parse_amount(cell) else fail Mistake.bad_amount(line, measure, cell)
  }

  [price, weight, space, waterproofing] = amounts
  @listings.push(Listing {
    name: cells[columns.name].trim(),
    line,
    tent: Tent { price, weight, space, waterproofing },
    row: csv_line(cells),
  })
}

fn parse_amount(cell: Str) -> Amount? { Amount.of(try Decimal6.read(cell)) }

fn csv_line(cells: [Text]) -> Text {
  var line = ""
  csv.add_exact_row(edit line, cells, ',', line_ending: :lf)
  line
}
