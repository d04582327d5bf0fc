// CSV as text: where a row ends, what its cells are, and how it's written out again.
import csv
import ./mistakes { Mistake }

pub const byte_order_mark = "\u{feff}"

// The number of bare line feeds that come first.
pub fn empty_lines(bytes: [u8]) -> Size { bytes.skip(0, "\n") }

// Returns none until all of the row is there. The input's last row needs no line ending.
pub fn first_row(bytes: [u8], is_last: Bool) -> Str? {
  size = row_size(bytes) else if is_last { bytes.size } else { 0 }
  if size == 0 { none } else { as_text(bytes[..size]) }
}

pub fn as_text(bytes: [u8]) -> Str { bytes.utf8() else fail Mistake.not_utf8 }

// Returns the size of the first row, with its line ending, or none if it doesn't end in `bytes`. A
// misplaced quote hides no line ending, so a row with that mistake is as short as any other.
fn row_size(bytes: [u8]) -> Size? {
  var at: Size = 0, closed_at: Size = 0
  loop {
    at += try bytes[at..].find_in(quote_or_newline)
    if bytes[at] == '\n' { return at + 1 }

    opens = at == closed_at or bytes[at - 1] == ','
    at += 1
    if opens {
      at += (try bytes[at..].find('"')) + 1
      closed_at = at
    }
  }
}

const quote_or_newline = ascii_set("\"\n")
const quote_or_return = ascii_set("\"\r")

// A row that has been read without a mistake, with its quoting and its line ending normalized.
pub fn normalized(row: Str) -> Text {
  // The CSV writer quotes a cell that starts with a byte order mark, so that no reader drops the
  // mark. A row that has one goes through it, to come out the same however it was quoted.
  if simple_content(row) is some(content) and not content.contains(byte_order_mark) {
    return "{content}\n"
  }

  reader = parse(row, 1) catch _ { panic("the row has been read already") }
  line_of(reader.row)
}

// A row's cells. Most rows are simple, and can be split at their commas with nothing copied.
pub type Split = simple(content: Str) | parsed(csv.Reader)

pub inline fn split(row: Str, line: Size) -> Split {
  if simple_content(row) is some(content) { :simple(content) } else { :parsed(parse(row, line)) }
}

// The row without its line ending, if commas are all the CSV that it has.
fn simple_content(row: Str) -> Str? {
  content = row.strip_suffix("\r\n") else row.trim_suffix("\n")
  if content.find_in(quote_or_return) is none { content } else { none }
}

// The cells are in the reader's `row`. They're left there, since copying them is slow.
pub fn parse(row: Str, line: Size) -> csv.Reader {
  var reader = csv.reader_with_blank_lines(row, ',')
  _ = reader.next() catch error {
    fail Mistake.not_csv(csv.ParseError { ..error, line: line + error.line - 1 })
  }

  reader
}

pub fn line_of(cells: [Text]) -> Text {
  var line = ""
  csv.add_exact_row(edit line, cells, ',', line_ending: :lf)
  line
}
