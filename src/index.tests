import csv
import random

const padding = " ".repeat(64 + margin)

fn indexed(text: [u8]) -> Index {
  var rows = Index()
  rows.build(concat([text, padding]), max_bytes)
  rows
}

// The number of cells in a line, if the library reads it as one whole row.
fn cell_count(line: [u8]) -> Size? {
  if line.replace("\r\n", "").has('\r') { return none }
  text = line.utf8_lossy()
  var reader = csv.reader_with_blank_lines(text, ',')
  _ = reader.next() catch _ { return none }
  reader.row.size
}

fn expect_right_index(text: [u8]) {
  rows = indexed(text)
  var count = 0, start = 0
  for line in text.split_inclusive('\n') {
    cells = cell_count(line) else break
    if not line.ends_with("\n") { break }

    expect count < rows.count and rows.starts[count] == start
    var separators = 0
    for at in start..start + line.size { separators += Int(rows.separators_from(at) & 1) }
    expect separators == cells + Int(line.ends_with("\r\n"))
    expect line.is_ascii() or not rows.is_ascii
    expect not line.has('\r') or rows.has_returns
    (count, start) = (count + 1, start + line.size)
  }

  expect (Int(rows.count), Int(rows.size), Int(rows.starts[count])) == (count, start, start)
}

test "it indexes the lines up to the first that isn't a whole valid row" (seed: u32) {
  var rng = random.new(seed), text = ""
  cells = ["a", "", "é", "\t", "\"b,c\"", "\"\"", "\"\"\"d\"\"\"", "123456789"]
  for _ in 0..rng.below(150) {
    text.add(cells[rng.below(cells.size)])
    if rng.below(80) == 0 { text.add(["\"", "\r", "x"][rng.below(3)]) }
    text.add([",", ",", "\n", "\r\n"][rng.below(4)])
  }

  expect_right_index(text)
}

test "a quote or a carriage return may be at either edge of a block" {
  cell = each("\"a\"", "\"a\"\"\"", "a\"b\"", "\"a\"b", "\"a\"\r", "a\rb", "\"a\nb\"", "\"a\r\nb\"")
  for size in 55..66 { expect_right_index("x\n{"x".repeat(size)},{cell}\ny\n") }
}

test "it stops when it's full of rows or of bytes" {
  line = each("\n", "a,b\n", "x".repeat(99) + "\n")
  rows = indexed(line.repeat(600))
  expect rows.size == rows.count * line.size
  expect rows.count > max_rows - 64 or rows.size > max_bytes - line.size
}
