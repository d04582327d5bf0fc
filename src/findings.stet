// Goes through a stretch of rows, and picks out the few that matter.
import ./catalog { Columns, Incomplete, Listing, Mistake }
import ./index { Index }
import ./screen { Screen }
import ./skim { Role, Skimmer }
import ./survivors { Survivors }
import ./tent
import ./wanted { Wanted }

// What a search knows as it starts. `known` has the survivors of some earlier rows.
pub data Search {
  columns: Columns,
  wanted: Wanted?,
  known: Survivors,
  screen: Screen,
  roles: List<Role>,
}

pub fn Search.new(columns: Columns, take wanted: Wanted?, take known: Survivors) -> Search {
  screen = Screen(known.points().map(tent.of_point))
  Search { columns, wanted, known, screen, roles: skim.roles(columns) }
}

// `line` is that of the next row. The candidates include every listing that may be a finalist.
pub data Findings {
  line: Size,
  candidates: List<Listing> = [],
  asked: List<Listing> = [],
  incomplete: List<Incomplete> = [],
}

// Reads the whole rows that start in the first `limit` bytes, and returns their size. The last row
// of the input needs no line ending.
pub fn Findings.add_rows(
  edit self,
  edit skimmer: Skimmer,
  edit rows: Index,
  search: Search,
  bytes: [u8],
  limit: Size,
  is_last: Bool,
) -> Size {
  var at: Size = 0
  while at < limit {
    size = @skim_rows(edit skimmer, edit rows, search, bytes[at..], limit - at)
    at += size
    if size > 0 { continue }

    row = first_row(bytes[at..], is_last) else break
    @add_row(search, row, @line)
    @line += row.count("\n")
    at += row.size
  }

  at
}

fn Findings.skim_rows(
  edit self,
  edit skimmer: Skimmer,
  edit rows: Index,
  search: Search,
  bytes: [u8],
  limit: Size,
) -> Size {
  rows.build(bytes, limit)
  if rows.count == 0 { return 0 }
  if not rows.is_ascii and bytes[..rows.size].utf8() is none { fail Mistake.not_utf8 }
  skimmer.each_doubt(
    bytes,
    rows,
    search.roles,
    search.screen,
    search.wanted?.probes[..] else [],
    row => {
      text = bytes[rows.starts[row]..rows.starts[row + 1]].utf8() else fail Mistake.not_utf8
      @add_row(search, text, @line + row)
    },
  )

  @line += rows.count
  rows.size
}

pub fn first_row(bytes: [u8], is_last: Bool) -> Str? {
  size = catalog.row_size(bytes) else if is_last { bytes.size } else { 0 }
  if size == 0 { return none }
  bytes[..size].utf8() else fail Mistake.not_utf8
}

fn Findings.add_row(edit self, search: Search, row: Str, line: Size) {
  search.columns.read_row(row, line, content => match content {
    :blank => {}
    :incomplete(name, blanks) => @incomplete.push(Incomplete { name, line, blanks })
    :complete(name, listed) => {
      if not search.known.beats(listed.point()) {
        @candidates.push(Listing { name, line, tent: listed, row: catalog.normalized(row) })
      }

      if search.wanted is some(asked_for) and asked_for.matches(name) {
        @asked.push(Listing { name, line, tent: listed, row: catalog.normalized(row) })
      }
    }
  })
}
