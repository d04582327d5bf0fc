// Finds ditto marks. CSV takes two of them for quotes, and all that's between for one cell.
import unicode
import ./spelling

// Returns the first of a row's cells that has a line break, and whose quotes could each be a cell
// in a row of `width` cells.
pub fn find(cells: [Text], width: Size) -> Size? {
  if not cells.any(cell => has_lone_quotes(cell)) { return none }

  (alone, among_others) = (find_alone(cells, width), find_among_others(cells, width))
  if alone is some(at) { min(at, among_others else at) } else { among_others }
}

// Supposes that the other cells are what they seem.
fn find_alone(cells: [Text], width: Size) -> Size? {
  for at, cell in cells {
    if has_lone_quotes(cell)
        and cell.has('\n')
        and at + cells_on_first_line(cell) == width
        and cells_on_last_line(cell) + cells[at + 1..].size == width {
      return at
    }
  }

  none
}

// Supposes that the other cells' lone quotes are marks too. In `",","`, the first two would pass
// for one cell, and hide how long the row is.
fn find_among_others(cells: [Text], width: Size) -> Size? {
  var count = 0, suspect: Size? = none
  for at, cell in cells {
    if not has_lone_quotes(cell) {
      count += 1
    } else if not cell.has('\n') {
      count += cells_on_first_line(cell)
    } else if count + cells_on_first_line(cell) != width {
      count += 1
    } else if suspect is none {
      (suspect, count) = (at, cells_on_last_line(cell))
    } else {
      return suspect
    }
  }

  if count == width { suspect } else { none }
}

// How many cells the first row would have, if all lone quotes were marks.
pub fn first_row_width(cells: [Text]) -> Size {
  var width: Size = 0
  for cell in cells {
    width += if has_lone_quotes(cell) { cells_on_first_line(cell) } else { 1 }
    if has_lone_quotes(cell) and cell.has('\n') { break }
  }

  width
}

// Whether the quotes around this text would each be a cell, if they were ordinary characters.
fn has_lone_quotes(cell: Str) -> Bool {
  text = unicode.trim_where(cell, c => spelling.is_invisible(c))
  (text.starts_with(",") or text.starts_with("\n") or text.starts_with("\r\n"))
    and (text.ends_with(",") or text.ends_with("\n"))
}

fn cells_on_first_line(cell: Str) -> Int { cell.cut('\n').0.count(",") + 1 }
fn cells_on_last_line(cell: Str) -> Int { (cell.cut_last('\n').1 else cell).count(",") + 1 }
