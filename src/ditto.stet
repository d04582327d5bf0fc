// Finds ditto marks. CSV takes two of them for quotes, and all that's between for one cell.
//
// To tell them from real quotes, it counts the cells that the rows would have if the quotes were
// ordinary characters. They're marks if that makes a full row on each side of a line break.
import unicode
import ./spelling

// How many cells were written where CSV sees one, if lone quotes are marks. With a line break, the
// first mark's row has `above` of them, and the second mark's has `below`.
type Written = in_one_row(Size) | across_rows(above: Size, below: Size)

// Returns the first of a row's cells that has a line break, and whose quotes could each be a cell
// in a row of `width` cells.
pub fn find(cells: [Text], width: Size) -> Size? {
  // Nearly every row is let off here, and a line break is the quicker thing to look for.
  if not cells.any(cell => cell.has('\n') and has_lone_quotes(cell)) { return none }

  // Other cells with lone quotes may be real or may be marks too, so both are tried. If there are
  // no others, as with ditto marks in just one column, the two scans agree.
  row = cells.map(cell => as_written(cell))
  (alone, among_others) = (find_only_pair(row, width), find_among_pairs(row, width))
  if alone is some(at) { min(at, among_others else at) } else { among_others }
}

// Other rows are measured against the header, but marks in the header put its own width in doubt.
// So this tries the width that CSV sees, and then that of the header's first line, if that has room
// for a mark beside the `needed` headings.
pub fn find_in_header(cells: [Text], needed: Size) -> Size? {
  if find(cells, cells.size) is some(at) { return at }

  var width: Size = 0
  for cell in cells {
    match as_written(cell) {
      :in_one_row(count) => width += count
      :across_rows(above, _) => return if width + above > needed {
        find(cells, width + above)
      } else {
        none
      }
    }
  }

  none
}

// Supposes that every other cell is what it seems. That's needed for a row with a real cell such as
// `",x,"` beside a pair of marks.
fn find_only_pair(row: [Written], width: Size) -> Size? {
  for at, cell in row {
    :across_rows(above, below) = cell else continue
    if at + above == width and below + row[at + 1..].size == width { return at }
  }

  none
}

// Supposes that the other cells' lone quotes are marks too. That's needed for marks in several
// columns. In `",","`, the first two pass for one cell, and hide how long the row is.
fn find_among_pairs(row: [Written], width: Size) -> Size? {
  at = try end_of_row(row, width)
  some(:across_rows(_, below)) = row.get(at) else return none
  if end_of_row(row[at + 1..], width - below) is none { none } else { at }
}

// Returns where a row ends that has just `missing` cells still to come. That's at a line break in
// one of `cells`, or else at their end. Any earlier cell with a line break is taken for a real one.
fn end_of_row(cells: [Written], missing: Int) -> Size? {
  var left = missing
  for at, cell in cells {
    match cell {
      :in_one_row(count) => left -= count
      :across_rows(above, _) if above == left => return at
      :across_rows(_, _) => left -= 1
    }
  }

  if left == 0 { cells.size } else { none }
}

fn as_written(cell: Str) -> Written {
  if not has_lone_quotes(cell) { return :in_one_row(1) }

  (_, some(last_line)) = cell.cut_last('\n') else return :in_one_row(cells_in(cell))
  :across_rows(cells_in(cell.cut('\n').0), cells_in(last_line))
}

fn cells_in(line: Str) -> Size { line.count(",") + 1 }

// Whether the quotes around this text would each be a cell, if they were ordinary characters.
fn has_lone_quotes(cell: Str) -> Bool {
  text = unicode.trim_where(cell, c => spelling.is_invisible(c))
  (text.starts_with(",") or text.starts_with("\n") or text.starts_with("\r\n"))
    and (text.ends_with(",") or text.ends_with("\n"))
}
