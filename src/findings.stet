// Goes through a stretch of rows, and picks out the few that matter.
import unicode
import ./catalog { Columns, Incomplete, Listing, Mistake }
import ./survivors { Survivors }

// What a search knows as it starts. `name_key` is that of the name that --why gave, and `known` has
// the survivors of some earlier rows.
pub data Search { columns: Columns, name_key: Text?, known: Survivors }

// `line` is that of the next row. The candidates include every listing that may be a finalist.
pub data Findings {
  line: Size,
  candidates: List<Listing> = [],
  asked: List<Listing> = [],
  incomplete: List<Incomplete> = [],
}

// Reads the whole rows that start in the first `limit` bytes, and returns their size. The last row
// of the input needs no line ending.
pub fn Findings.add_rows(
  edit self,
  search: Search,
  bytes: [u8],
  limit: Size,
  is_last: Bool,
) -> Size {
  var at: Size = 0
  while at < limit and first_row(bytes[at..], is_last) is some(row) {
    @add_row(search, row, @line)
    @line += row.count("\n")
    at += row.size
  }

  at
}

pub fn first_row(bytes: [u8], is_last: Bool) -> Str? {
  size = catalog.row_size(bytes) else if is_last { bytes.size } else { 0 }
  if size == 0 { return none }
  bytes[..size].utf8() else fail Mistake.not_utf8
}

fn Findings.add_row(edit self, search: Search, row: Str, line: Size) {
  search.columns.read_row(row, line, content => match content {
    :blank => {}
    :incomplete(name, blanks) => @incomplete.push(Incomplete { name, line, blanks })
    :complete(name, tent) => {
      if not search.known.beats(tent.point()) {
        @candidates.push(Listing { name, line, tent, row: catalog.normalized(row) })
      }

      if search.name_key is some(key) and unicode.name_key(name) == key {
        @asked.push(Listing { name, line, tent, row: catalog.normalized(row) })
      }
    }
  })
}
