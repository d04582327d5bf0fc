// Goes through a stretch of rows, and picks out the few that matter.
import ./asked { AskedNames }
import ./catalog { Incomplete, Listing }
import ./columns { Columns, Row }
import ./csv_text
import ./index { Index }
import ./name_set { NameSet }
import ./screen { Screen }
import ./skim { Role, Skimmer }
import ./survivors { Survivors }
import ./tent

// What a search knows as it starts. `known` has the survivors of some earlier rows. Until
// there are some, there's no screen and every row is read closely.
pub type Search {
  columns: Columns,
  asked_names: read AskedNames,
  pub readonly sold_out: read NameSet,
  known: Survivors,
  screen: Screen?,
  roles: List<Role>,
}
  claim skim.has_every_role(@roles)
  // The screen never rejects a row for a tent that wasn't in the list.
  claim if @screen is some(screen) {
    every survivor in screen.survivors { @known.offered.has(survivor.point()) }
  }

pub fn Search.new(
  columns: Columns,
  asked_names: AskedNames,
  sold_out: NameSet,
  take known: Survivors,
) -> Search {
  claim result.known.offered == known.offered
  claim identical(result.sold_out, sold_out)

  screen = if known.size() > 0 { Screen(known.points().map(tent.of_point)) } else { none }
  Search { columns, asked_names, sold_out, known, screen, roles: skim.roles(columns) }
}

// `line` is that of the next row. The candidates include every listing that may be a finalist.
pub data Findings {
  line: Size,
  candidates: List<Listing> = [],
  asked: List<Listing> = [],
  incomplete: List<Incomplete> = [],
}

pub type Scratch { rows: Index, skimmer: Box<Skimmer> }

pub fn Scratch.new() -> Scratch { Scratch { rows: Index(), skimmer: Box.of(Skimmer()) } }

// Reads the whole rows that start in the first `limit` bytes, and returns their size. The last row
// of the input needs no line ending.
pub fn Findings.add_rows(
  edit self,
  edit scratch: Scratch,
  search: Search,
  bytes: [u8],
  limit: Size,
  is_last: Bool,
) -> Size {
  claim if search.sold_out.has_none_of(old @candidates) { search.sold_out.has_none_of(@candidates) }

  var at: Size = 0
  while at < limit {
    var size = csv_text.empty_lines(bytes[at..].first_items(limit - at))
    @line += size
    if size == 0 {
      size = @skim_rows(edit scratch, search, bytes[at..], limit - at)
    }

    if size == 0 {
      row = csv_text.first_row(bytes[at..], is_last) else break
      @add_row(search, row, @line)
      @line += row.count("\n")
      size = row.size
    }

    at += size
  }

  at
}

// Returns the size of the rows that it has dealt with, which is 0 if the first can't be skimmed.
fn Findings.skim_rows(
  edit self,
  edit scratch: Scratch,
  search: Search,
  bytes: [u8],
  limit: Size,
) -> Size {
  claim if search.sold_out.has_none_of(old @candidates) { search.sold_out.has_none_of(@candidates) }

  screen = search.screen else return 0
  scratch.rows.build(bytes, limit)
  rows = scratch.rows
  if rows.count == 0 { return 0 }
  if not rows.is_ascii { _ = csv_text.as_text(bytes[..rows.size]) }

  probes = search.asked_names.probes
  scratch.skimmer.value.each_doubt(bytes, rows, search.roles, screen, probes, row => {
    invariant if search.sold_out.has_none_of(old @candidates) {
      search.sold_out.has_none_of(@candidates)
    }

    @add_row(search, csv_text.as_text(bytes[rows.starts[row]..rows.starts[row + 1]]), @line + row)
  })

  @line += rows.count
  rows.size
}

fn Findings.add_row(edit self, search: Search, row: Str, line: Size) {
  claim if search.sold_out.has_none_of(old @candidates) { search.sold_out.has_none_of(@candidates) }

  search.columns.read_row(row, line, content => @add_content(search, content, row, line))
}

fn Findings.add_content(edit self, search: Search, content: Row, row: Str, line: Size) {
  claim @incomplete
    == old @incomplete
      + if content is :incomplete(name, blanks) { [Incomplete { name, line, blanks }] } else { [] }

  // A complete listing is a candidate unless it's sold out or an earlier one beats it.
  claim if content is :complete(name, listed)
      and not search.sold_out.has(name)
      and not survivors.is_beaten(listed.point(), search.known.offered) {
    @candidates
      == old @candidates + [Listing { name, line, tent: listed, row: csv_text.normalized(row) }]
  } else {
    @candidates == old @candidates
  }

  match content {
    :blank => {}
    :incomplete(name, blanks) => @incomplete.push(Incomplete { name, line, blanks })
    :complete(name, listed) => {
      // A sold-out listing is left out before any sifting, so that it knocks nothing off.
      is_candidate = not search.known.beats(listed.point()) and not search.sold_out.has(name)
      is_asked = search.asked_names.set.has(name)
      if not is_candidate and not is_asked { return }

      // The listing is copied only if both lists get it.
      listing = Listing { name, line, tent: listed, row: csv_text.normalized(row) }
      if is_candidate and is_asked { @asked.push(listing) }
      if is_candidate { @candidates.push(listing) } else { @asked.push(listing) }
    }
  }
}
