// Says what a row of CSV means: the header, a listing, or a mistake.
import unicode
import ./catalog { headings }
import ./csv_text
import ./ditto
import ./mistakes { Mistake }
import ./numbers
import ./spelling { is_blank, tidied }
import ./tent { Amount, Measure, Tent }

// How many cells a row has, and where each of `headings` is among them.
pub data Columns { count: Size, places: [Size; 5] }
  where every later in 1..5 {
    every earlier in 0..later { places[earlier] != places[later] }
  }

pub data Header { row: Text, columns: Columns }

pub type Row = blank | incomplete(name: Str, blanks: u8) | complete(name: Str, tent: Tent)

// Returns none for a row of blank cells, which spreadsheets often leave behind.
pub fn read_header(row: Str, line: Size) -> Header? {
  cells = csv_text.parse(row, line).row
  if cells.all(cell => is_blank(cell)) { return none }

  if ditto.find_in_header(cells, headings.size) is some(at) { fail ditto_mark(cells, at, line) }

  var places: [Size; 5] = [0; 5]
  for at, heading in headings { places[at] = find_column(cells, heading) }

  // allow(slow-guard): it compares five numbers, once for each list.
  Header { row: csv_text.line_of(cells), columns: Columns { count: cells.size, places } }
}

fn find_column(header: [Text], name: Str) -> Size {
  claim if succeeds {
    result < header.size and tidied(header[result]).lower_ascii() == name
  }

  found = header.map(heading => tidied(heading).lower_ascii())
  if found.count(heading => heading == name) > 1 { fail Mistake.repeated_column(name) }
  found.find_where(heading => heading == name) else fail Mistake.missing_column(name)
}

// Passes `use` what the row holds.
pub fn Columns.read_row(self, row: Str, line: Size, use: fn(Row)) {
  split = csv_text.split(row, line)
  var cells = Cells {}
  match split {
    :simple(content) => for cell in content.split(',') { cells.add(cell, self) }
    :parsed(reader) => {
      if ditto.find(reader.row, @count) is some(at) { fail ditto_mark(reader.row, at, line) }
      for cell in reader.row { cells.add(cell, self) }
    }
  }

  use(@interpret(cells, line))
}

// `line` is the row's first, and the mark is the quote that opens `cells[at]`.
fn ditto_mark(cells: [Text], at: Size, line: Size) -> Mistake {
  :ditto_mark(line + cells[..at].sum(cell => cell.count("\n")))
}

// What matters of a row's cells. `needed` is in the order of `headings`.
type Cells { needed: [Str; 5] = [""; 5], count: Size = 0, are_blank: Bool = true }

fn Cells.add(edit self, cell: Str, columns: Columns) {
  from cell

  if columns.places.find(@count) is some(at) { @needed[at] = cell }
  @count += 1
  @are_blank = @are_blank and is_blank(cell)
}

fn Columns.interpret(self, cells: Cells, line: Size) -> Row {
  // A row is refused just if it has the wrong number of cells, or a number that's mistyped.
  claim fails
    == (not cells.are_blank
      and (cells.count != @count or any at in 1..5 {
        not is_blank(cells.needed[at]) and numbers.read_cell(cells.needed[at]) is none
      }))

  claim if succeeds {
    match result {
      :blank => cells.are_blank
      :incomplete(_, blanks) => blanks != 0
        and every at in 0..5 { has_bit(blanks, at) == is_blank(cells.needed[at]) }
      :complete(name, listed) => name == unicode.trim(cells.needed[0])
        and every at in 0..5 { not is_blank(cells.needed[at]) }
        and every measure: Measure {
          numbers.read_cell(cells.needed[Int(measure) + 1]) == listed.amount(measure)
        }
    }
  }

  if cells.are_blank { return :blank }

  // A stray comma, as in 1,299, would move numbers into the wrong columns.
  if cells.count != @count { fail Mistake.wrong_cell_count(line, cells.count, @count) }

  is_unnamed = is_blank(cells.needed[0])
  name = if is_unnamed { "" } else { unicode.trim(cells.needed[0]) }
  var amounts: [Amount; 4] = [0; 4], blanks = u8(is_unnamed)
  for at, measure in Measure.all {
    if is_blank(cells.needed[at + 1]) {
      blanks |= u8(2) << at
    } else {
      cell = cells.needed[at + 1]
      amounts[at] =
        numbers.read_cell(cell) else fail Mistake.bad_amount(line, measure, unicode.trim(cell))
    }
  }

  if blanks != 0 { return :incomplete(name, blanks) }
  [price, weight, space, waterproofing] = amounts
  :complete(name, Tent { price, weight, space, waterproofing })
}
