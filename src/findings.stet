// Goes through a stretch of rows, and picks out the few that matter.
import unicode
import ./catalog { Columns, Incomplete, Listing, Mistake }
import ./index { Index }
import ./screen { Screen }
import ./skim { Role, Skimmer }
import ./survivors { Survivors }
import ./tent

// What a search knows as it starts. `name_key` is that of the name that --why gave, and `known` has
// the survivors of some earlier rows.
pub data Search {
  columns: Columns,
  name_key: Text?,
  known: Survivors,
  screen: Screen,
  roles: List<Role>,
}

pub fn Search.new(columns: Columns, take name_key: Text?, take known: Survivors) -> Search {
  screen = Screen(known.points().map(tent.of_point))
  Search { columns, name_key, known, screen, roles: skim.roles(columns) }
}

// `line` is that of the next row. The candidates include every listing that may be a finalist.
pub data Findings {
  line: Size,
  candidates: List<Listing> = [],
  asked: List<Listing> = [],
  incomplete: List<Incomplete> = [],
}

// Reads the whole rows that start in the first `limit` bytes, and returns their size. The last row
// of the input needs no line ending.
pub fn Findings.add_rows(
  edit self,
  edit skimmer: Skimmer,
  edit rows: Index,
  search: Search,
  bytes: [u8],
  limit: Size,
  is_last: Bool,
) -> Size {
  var at: Size = 0
  while at < limit {
    if search.name_key is none {
      size = @skim_rows(edit skimmer, edit rows, search, bytes[at..], limit - at)
      at += size
      if size > 0 { continue }
    }

    row = first_row(bytes[at..], is_last) else break
    @add_row(search, row, @line)
    @line += row.count("\n")
    at += row.size
  }

  at
}

fn Findings.skim_rows(
  edit self,
  edit skimmer: Skimmer,
  edit rows: Index,
  search: Search,
  bytes: [u8],
  limit: Size,
) -> Size {
  rows.build(bytes, limit)
  if rows.count == 0 { return 0 }
  if not rows.is_ascii and bytes[..rows.size].utf8() is none { fail Mistake.not_utf8 }
  skimmer.each_doubt(bytes, rows, search.roles, search.screen, row => {
    text = bytes[rows.starts[row]..rows.starts[row + 1]].utf8() else fail Mistake.not_utf8
    @add_row(search, text, @line + row)
  })

  @line += rows.count
  rows.size
}

pub fn first_row(bytes: [u8], is_last: Bool) -> Str? {
  size = catalog.row_size(bytes) else if is_last { bytes.size } else { 0 }
  if size == 0 { return none }
  bytes[..size].utf8() else fail Mistake.not_utf8
}

fn Findings.add_row(edit self, search: Search, row: Str, line: Size) {
  search.columns.read_row(row, line, content => match content {
    :blank => {}
    :incomplete(name, blanks) => @incomplete.push(Incomplete { name, line, blanks })
    :complete(name, listed) => {
      if not search.known.beats(listed.point()) {
        @candidates.push(Listing { name, line, tent: listed, row: catalog.normalized(row) })
      }

      if search.name_key is some(key) and unicode.name_key(name) == key {
        @asked.push(Listing { name, line, tent: listed, row: catalog.normalized(row) })
      }
    }
  })
}
